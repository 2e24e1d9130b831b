# Notes

## Open questions
- Should rules 10 and 12 have a second limit? They're missed in about two of a million random fills that are made to be hard, as README.md says. Ruling those out would take a search of every count of every stock, so for now they stay. REVIEWS.md ends with one.
- What if all the water that fits leaves a fill past a ceiling by under 0.0005 mg/L, so that it's still predicted on target and within a tenth? For now I take rule 17 to choose the dose, and not whether to drain, so that tank is drained, like any other that water can't get under a ceiling.

## Rules that must always hold
1. Advice never overfills my tank.
2. Advice never doses a nutrient past its ceiling, even partway through, in whatever order the pumps run.
3. Stocks that I marked incompatible never share a dosing step.
4. The predicted result is what the reply's water and whole pulses really make.
5. A dose never leaves my tank further from its targets, unless that is the price of getting under a ceiling or of reaching my level. A fill never ends further from them than water alone would.
6. A drain is only ever partial: it never takes the tank below its minimum level.
7. A stock that's too weak to feed my crop is never pumped, however much my tank needs diluting. It needs at least ten times the target, and more than the water has, of some nutrient whose target at that stage is above 0.
8. A tank that's on target, empty or too low to drain is never told to drain. If it's too low to drain and past a ceiling, it gets water whenever a step fits.
9. Asking again where a drain stops, with the same nutrients and level, gets a dose.
10. If a dose that keeps these rules can leave every nutrient within nine tenths of its tolerance, I get an on-target dose and no drain, short of README.md's limit on coarse pulses. The same goes for each mark that a drain could stop at, though my least drain may take it past one.
11. When I give a level, every dose reaches it: it never leaves my tank, stock included, a whole step of water or more short.
12. If a fill is due, and a dose that keeps these rules can reach the level without passing it and leave every nutrient within nine tenths of its tolerance, I get an on-target dose that doesn't pass it, short of README.md's limit on coarse pulses, taken at the level.
13. An empty tank gets at least one step of water before any stock.
14. A least drain never changes a dose, or whether to drain, and never makes a drain smaller.
15. A drain's `drain_l` and `down_to_l` add up to the volume that I reported.
16. No drain stops inside the margin, except at the minimum. Unless it was needed to get under a ceiling, the dose after a drain is on target, or closer than the one that was found without it.
17. A fill that water alone would leave on target, and within a tenth of every tolerance, is that water, and runs no pump.

## Other rules
- A fill is due when a step of water fits between the tank's volume and its level. If none is due, any dose is the one that the search finds with no level, and being above the level is no reason to drain.
- Stock counts toward the level, so a small top-up that rule 17 doesn't cover may be a few pulses and no water.
- A fill stays at its level whenever the search finds an on-target dose there, even near the edge of a tolerance.
- A fill that can't be on target at its level is chosen like any other dose, among those that reach the level, so it may go up to the capacity. If the stocks can't keep up, the tank is filled anyway.
- "Closer" means a smaller sum, over the nutrients, of the square of how many tolerances each is off target. So one nutrient may be moved away from its target to help the others.
- A tank that's past a ceiling gets no stock at all until water, or a drain and then water, has brought every nutrient back to its ceiling.
- Rule 5's price is what the least water that gets the tank under its ceilings, and reaches any level, would do by itself. Stock, or more water, is only added if that ends closer, and stays on target if the water alone would. If no water that fits is enough, the price is all that fits.
- Unless a fill is due, a tank that's already on target gets an empty dose, even if it's low or past its capacity. Water is then advised for the nutrients' sake, and never just to top up. That includes making a low tank large enough for a whole pulse.
- Apart from rule 17, the closest dose is advised if it's on target. If it isn't, the next choice is the closest that keeps every nutrient within about nine tenths of its tolerance, or as near to that as it can while on target. That too has to end closer than the tank was, or than rule 5's price.
- Of two doses that are about as close, the one with less water and stock wins, to leave room for rain. But if that leaves no on-target dose that ends closer, the room counts for nothing, so hard water may be advised up to the capacity for a small gain.
- A tank that's off target is drained only if no dose gets it under its ceilings, or if the dose that was found misses the targets and the closest dose after a drain to the minimum would lower that sum by more than 1. The doses that are weighed at each volume, including the marks and the minimum, are those for the request's level. At the minimum, that's the closest dose that reaches the level, even if it passes it.
- A tank's margin runs from its minimum up to and including a hundredth of the way to its capacity. A tank is too low to drain if it's at or below its minimum, or if it's inside the margin and a step of water fits.
- A drain stops at the highest twentieth of the capacity that's above the margin and from which no more draining is needed, or else at the minimum. It passes a mark inside the margin even if no step of water fits there.
- If that would let out less than the tank's least drain, it lets out exactly the least drain, with or without a level, and may stop between marks. One that would stop inside the margin goes on to the minimum, whether or not a step of water fits there, and one that would pass the minimum stops there. One that would stop above the margin, where the tank is drained again, stays as it would be with no least drain.
- A tank that's too low to drain, and that water can't bring under a ceiling, gets all the water that fits and no stock. It's then drained and watered in turns.
- Each stock's pulses go in one step: the first, in the tables' order, that has nothing incompatible with it. That isn't always the fewest steps.
- A volume of 0 is refused. It's more likely a failed sensor than an empty tank, and filling a full tank would flood it. An emptied tank is reported by `"empty":true` with a level, and neither `volume_l` nor `mg_per_l`. Any other use of `empty` is a `bad_request`.
- A level is from one step of water above the tank's minimum up to its capacity. Any other is a `bad_level`, unless another refusal applies.
- A request with an unknown or repeated field, a null, a negative number, or a number over 1,000,000 for its volume, its level or a nutrient is refused.
- A datagram gets no reply if it's over 8,192 bytes, isn't a JSON object with one readable `id`, or is itself a reply. A leading byte-order mark is skipped.
- One address gets 200 datagrams answered at once, and then 100 a second. It also gets two seconds of the server's time at once, and then a quarter of it. The rest are dropped.
- Tables are refused if a name is unknown or repeated, a stage lacks a nutrient, a target is above its ceiling, the water isn't below every ceiling, a tank has no room for a step of water above its minimum, a least drain isn't above 0 and at most its tank's capacity, or a pulse is over 100 L.
