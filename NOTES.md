# Notes
There are no open questions about the spec. README.md says what the words here mean.

## Rules that must always hold
1. Advice never overfills my tank.
2. Advice never doses a nutrient past its ceiling, even partway through, in whatever order the pumps run.
3. Stocks that I marked incompatible never share a dosing step.
4. The predicted result is what the reply's water and whole pulses really make.
5. A dose never leaves my tank further from its targets, unless that is the price of getting under a ceiling or of reaching my level. A fill never ends further from them than water alone would.
6. A drain is only ever partial: it stops above the margin, or exactly at the minimum.
7. A stock that's too weak to feed my crop is never pumped, however much my tank needs diluting. It needs at least ten times the target, and more than the water has, of some nutrient whose target at that stage is above 0.
8. A tank that's on target, empty or too low to drain is never told to drain. If it's too low to drain and past a ceiling, it gets water whenever a step fits.
9. Asking again where a drain stops, with the same nutrients and level, gets a dose. Unless the drain was needed to get under a ceiling, that dose is on target, or closer than the one that was found without it.
10. If a dose that keeps these rules can leave every nutrient within nine tenths of its tolerance, I get an on-target dose and no drain. If a fill is due, and such a dose can reach my level without passing it, mine doesn't pass it either. The same goes for each mark that a drain could stop at, though my least drain may take it past one. This rule has two limits, which README.md gives: coarse pulses, and a very rare fill that's missed.
11. When I give a level, every dose reaches it: it never leaves my tank, stock included, a whole step of water or more short.
12. An empty tank gets at least one step of water before any stock.
13. A least drain never changes a dose, or whether to drain, and never makes a drain smaller.
14. A drain's `drain_l` and `down_to_l` add up to the volume that I reported.
15. A fill that water alone would leave on target, and within a tenth of every tolerance, is that water, and runs no pump.

## Other rules
**Doses**
- Rule 5's price is what water alone would do. Stock, or more water, is only added if that ends closer, and stays on target if water alone would.
- If the closest dose is off target, the next choice is the closest that keeps every nutrient within about nine tenths of its tolerance, or as near to that as it can while on target. That too has to end closer than the tank was, or than rule 5's price.
- Of two doses that are about as close, the one with less water and stock wins, to leave room for rain. But if that leaves no on-target dose that ends closer, the room counts for nothing, so hard water may be advised up to the capacity for a small gain.
- Unless a fill is due, water is only advised for the nutrients' sake. That includes making a low tank large enough for a whole pulse.
- A small top-up that rule 15 doesn't cover may be a few pulses and no water.
- Each stock's pulses go in one step: the first, in the tables' order, that has nothing incompatible with it. That isn't always the fewest steps.

**Drains**
- A fill that water can't get under a ceiling is drained like any other tank, however small the excess, and even if it would be predicted on target. Rule 15 chooses the dose, and not whether to drain.
- What a drain would gain is judged by the closest dose at the minimum that reaches any level, even if it passes it.

**Requests and tables**
- A request with an unknown or repeated field, a null, a negative number, or a number over 1,000,000 for its volume, its level or a nutrient is refused.
- A datagram gets no reply if it's over 8,192 bytes, isn't a JSON object with one readable `id`, or is itself a reply. A leading byte-order mark is skipped.
- One address gets 200 datagrams answered at once, and then 100 a second. It also gets two seconds of the server's time at once, and then a quarter of it. The rest are dropped.
- Tables are refused if a name is unknown or repeated, a stage lacks a nutrient, a target is above its ceiling, the water isn't below every ceiling, a tank has no room for a step of water above its minimum, or a pulse is over 100 L.
