# Nutrient tank dose advice
Rain dilutes the open tanks on a rooftop lettuce farm, and hot afternoons concentrate them. This UDP server tells each tank's dosing controller how to put that right. The controller sends the tank's volume, its crop stage and its measured nutrients. The server replies with the water and the fertilizer to add, and predicts the result, or it advises a partial drain. It can also fill a tank to a level that the controller asks for.

These words come from [the grower's tables](#the-growers-tables), which the server reads when it starts:
- A **stock** is a concentrated solution of one or more nutrients. Each has its own pump.
- A **pulse** is the fixed amount that a pump delivers at a time, such as 5 mL. Water comes from a valve, in whole **steps of water,** such as half a liter.
- Each nutrient has a **target,** and a **tolerance** either side of it. It also has a **ceiling,** which no dose may take it past.
- A tank is **on target** if every nutrient is within its tolerance and not past its ceiling.
- A tank may be filled up to its **capacity,** and drained down to its **minimum.**

## Running it
Build the server, and start it on the sample tables. It keeps running until you press Ctrl-C.

    stet build
    tmp/main --listen 127.0.0.1:9000 --tables tables.json

Then open **a second shell,** which has to be bash, and ask about a tank that rain has diluted:

    exec 3<>/dev/udp/127.0.0.1/9000
    echo '{"id":7,"tank":"roof-1","stage":"heading","volume_l":800,"mg_per_l":{"N":105,"P":28,"K":140,"Ca":95,"Mg":25,"Fe":1.4}}' >&3
    timeout 1 cat <&3

That prints this reply, all on one line:

    {"advice":"dose","id":7,"water_l":0.000,
     "steps":[{"calcium_nitrate":192,"potassium_nitrate":225,"iron_chelate":177},
              {"potassium_phosphate":87,"magnesium_sulfate":82}],
     "predicted":{"volume_l":803.372500,
                  "mg_per_l":{"N":151.527,"P":40.174,"K":209.006,"Ca":128.658,"Mg":34.949,"Fe":2.000}},
     "on_target":true}

**There's no sign-in.** The server answers anyone who can reach it, so keep it on the farm's own network. It reads the tables only once. It exits with 2 if they're missing or wrong, and with 1 if its port is in use.

## Requests and replies
A request is one datagram of JSON. Volumes are in liters and nutrients in mg/L, with at most three decimal places. Every nutrient in the tables has to be measured. The reply is one of three kinds.

**A dose** is the kind above. Add the water first, and then run the pumps in each of its `steps` for their pulses, letting the tank mix between steps. A dose may be empty. `on_target` says whether the predicted result is on target.

**A drain** is what the same tank gets at 1012.5 L. Drain it, measure it, and ask again.

    {"advice":"drain","id":7,"drain_l":62.500,"down_to_l":950.000}

**A refusal** is what a reading with no iron gets. The other errors are `bad_request`, `unknown_tank`, `unknown_stage`, `unknown_nutrient` and `bad_level`.

    {"advice":"refused","id":7,"error":"missing_nutrient","detail":"Fe"}

Datagrams get lost and repeated. Give each reading a new `id`, a whole number from 0 up, and send it again if no reply comes. The same request always gets the same reply, so **act only on the first reply with your latest id.**

## Which dose is advised
A tank that's on target and due no fill gets an empty dose, even if it's low or past its capacity. Otherwise the server searches for the closest dose. It advises that one, unless it's off target and the search finds another that's on target. A fill has [two rules](#filling-to-a-level) that come first: a small top-up is water alone, and the room above the level is kept for rain.

**Closer** means closer overall: a smaller sum, over the nutrients, of the square of how many tolerances each is off target. So a closer dose may still move one nutrient away from its target.

A tank that's past a ceiling gets no stock until water has brought every nutrient back to its ceiling. **Water alone** means the least water that gets the tank under its ceilings and reaches any level, or else all that fits.

## Filling to a level
A request may have `fill_to_l`, its **level,** from one step of water above the tank's minimum up to its capacity. Any other level is refused as `bad_level`, unless something else is wrong too. A fill is **due** when a step of water fits between the tank's volume and the level. The dose then **reaches** the level: with its stock, it ends less than a step short, or higher. If no fill is due, the level changes no dose, and being above it is no reason to drain.

**A top-up** refills a tank that still holds something. This one is on target, but has lost 40 L:

    {"id":7,"tank":"roof-1","stage":"heading","volume_l":860,"fill_to_l":900,
     "mg_per_l":{"N":150,"P":40,"K":210,"Ca":130,"Mg":35,"Fe":2}}

    {"advice":"dose","id":7,"water_l":39.000,
     "steps":[{"calcium_nitrate":32,"potassium_nitrate":33,"iron_chelate":29},
              {"potassium_phosphate":14,"magnesium_sulfate":13}],
     "predicted":{"volume_l":899.532500,
                  "mg_per_l":{"N":150.056,"P":40.009,"K":210.085,"Ca":130.006,"Mg":34.972,"Fe":2.001}},
     "on_target":true}

**A small top-up is water alone,** if that's predicted on target, with every nutrient at most a tenth of its tolerance from its target. So the same tank at 895 L gets 5 L of water and no steps.

**A fresh fill** is for a tank that you've emptied. It has a level, and `"empty":true` in place of `volume_l` and `mg_per_l`. Any other use of `empty` is a `bad_request`. The server takes your word that the tank is empty, so **never send `empty` for a tank that holds anything.** A `volume_l` of 0 is refused, since it may be a failed sensor.

    {"id":7,"tank":"roof-1","stage":"seedling","empty":true,"fill_to_l":900}

    {"advice":"dose","id":7,"water_l":892.500,
     "steps":[{"calcium_nitrate":447,"potassium_nitrate":414,"iron_chelate":393},
              {"potassium_phosphate":198,"magnesium_sulfate":165}],
     "predicted":{"volume_l":899.602500,
                  "mg_per_l":{"N":89.287,"P":24.981,"K":120.403,"Ca":85.688,"Mg":20.051,"Fe":1.201}},
     "on_target":true}

The room above the level is kept for rain, so a fill stays at its level whenever the search finds an on-target dose there, even near the edge of a tolerance. But the nutrients come first: any other fill is chosen among all the doses that reach the level, so it may go up to the capacity. If the stocks can't keep up, the tank is filled anyway, and `on_target` is false. A tank that's off target may be told to drain first, so ask again with the same level.

## Drains
An outlet may stop a little short, so each tank has a **margin** above its minimum, of a hundredth of the way to its capacity. For roof-1 that's up to and including 208 L. A tank is **too low to drain** if it's at or below its minimum, or if it's inside the margin and a step of water fits.

A tank that's off target, and not too low to drain, is told to drain for either of two reasons, and for no other:
- The water that fits can't get it under its ceilings.
- The dose that was found misses the targets, and the closest one after a drain to the minimum would lower the sum of squares by more than 1. Both doses are for the request's level.

A **mark** is a whole number of twentieths of the tank's capacity, so roof-1 has one every 50 L. A drain stops at the highest mark above the margin where neither reason holds, or else at the minimum. Asking again at exactly `down_to_l` gets a dose, but if the outlet stops short, the reply may be another drain.

If a tank is too low to drain, and water can't get it under its ceilings, it gets all the water that fits and no stock. So a badly overdosed tank is drained and watered in turns.

### A least drain
Every drain means measuring the tank again, so a tank in the tables may have a `least_drain_l`, above 0 and at most its capacity:

    "roof-1": { "minimum_l": 200, "capacity_l": 1000, "least_drain_l": 20 }

A drain that would be smaller becomes exactly that much, with or without a level, and so may stop between marks. Where roof-1 at 803 L would be told to let out 3 L, it gets:

    {"advice":"drain","id":7,"drain_l":20.000,"down_to_l":783.000}

There are three exceptions, and in the last two **a drain can still be less than the least drain:**
- If it would stop inside the margin, it goes on to the minimum, whether or not a step of water fits there.
- If it would take the tank below its minimum, it stops at the minimum.
- If it would stop above the margin, where the tank is told to drain again, it stays as it would be with no least drain, so that a dose follows it. That can happen with pulses as coarse as the nursery's.

A least drain never changes a dose, or whether to drain, or a drain that's already large enough. But the dose after the larger drain may be worse than the one after the smaller.

## When a dose may be missed
If a dose that keeps the rules in NOTES.md can leave every nutrient within nine tenths of its tolerance, the reply is an on-target dose, and a drain goes no lower than the first mark where that's so, except to let out the tank's least drain. Where the only on-target doses are nearer the edge, the reply may be either.

With a level, that's among the doses that reach it. If a fill is due, and one of those doesn't pass the level, neither does the reply.

**The limit is coarse pulses.** A dose may be missed if one pulse of every stock, together, would add or dilute away more than a twentieth of some nutrient's tolerance in the tank at that volume, or for a fill, at its level. A large step of water is no obstacle by itself, since the whole steps on both sides of the ideal amount are tried, and stock can make up the last of a fill.

**A fill is still missed, very rarely,** though the pulses are fine: about two in a million random ones that were made to be hard. Either a step of water is so large that stock has to make up the last liters, and the ceilings leave less than a pulse to spare, or the dose is only closer by how its prediction is rounded. No such miss has been seen with roof-1 and its half-liter steps. The last test in src/tolerances.tests has one.

On the sample tables, roof-1 is covered at either stage and at any volume, since a low tank has room for the water that makes its pulses fine. For keeping to a level, it's covered from 394 L when heading and from 657 L for seedlings, though the tests have found no miss at lower levels either. The nursery isn't covered: even when it's full, a pulse of magnesium sulfate is a third of a seedling's tolerance.

## The grower's tables
[tables.json](tables.json) is a sample, whose numbers are only for illustration.

| Table | What it holds |
|-|-|
| `nutrients` | Up to 32 names. Every name in the tables is 1 to 32 bytes. |
| `tanks` | Each tank's `capacity_l`, which it may be filled to, and `minimum_l`, which it may be drained to. It may also have a `least_drain_l`. |
| `stages` | For each crop stage and each nutrient, a `target`, a `tolerance` either side of it, and a `ceiling`. A tighter tolerance gives a nutrient more weight. |
| `water` | `step_l`, the least that the valve delivers, and the nutrients that the supply already holds. |
| `stocks` | Up to 32, each with a `name`, its pump's `pulse_ml` and its nutrients in `mg_per_l`. |
| `incompatible` | Pairs of stocks that may not share a step. |

**A weak stock is never pumped.** For some nutrient whose target at the tank's stage is above 0, a stock has to have at least ten times that target, and more than the water has. Any other is passed over, though the tables are still accepted. So on the sample tables, an iron stock needs 20 mg/L for heading lettuces, and 12 mg/L for seedlings.

**An acid that passes that rule is dosed like any other stock,** since the tables can't say what a stock is for. pH isn't modeled, so check it yourself.

**There's no limit on a stock's amount,** other than the ceilings and the tank's capacity. One that only just passes the rule may be a tenth of the tank, or more.

## What's proved, and what's only tested
`stet prove` checks the proofs, and `stet test --scripts` runs the tests. NOTES.md numbers the rules, and src/rules.stet leads from each to its claims.

### The main promises
These hold from the bytes of a datagram to the bytes that are sent back, for any tables that the server accepts.

**Checked on every call.** It's proved that the check guarantees these, and that no dose is advised without it. If the search ever proposed a dose that failed, the server would log that and send nothing.
- **A dose never overfills the tank.** One that adds anything leaves it at or under its capacity.
- **A dose never takes a nutrient past its ceiling,** even partway through, in whatever order the pumps run.
- **A dose reaches the level,** and an empty tank gets at least a step of water before any stock.

**Proved**
- **Incompatible stocks never share a step,** and a weak stock is never pumped.
- **The prediction is exact.** It's what the reply's water and whole pulses make, with each nutrient rounded to 0.001 mg/L. `on_target` is judged by those rounded values.
- **A dose does no harm.** One that adds anything is predicted to end closer to the targets. If the tank is past a ceiling or due a fill, it ends no further from them than water alone would.
- **A drain is only ever partial.** It stops above the margin or exactly at the minimum, and a tank that's on target, empty or too low to drain is never told to drain.
- **A drain pays off.** Asking again where it stops, with the same nutrients and level, gets a dose. Unless the drain was needed to get under a ceiling, that dose is on target, or closer than the one that was found without it.

### Also proved
- **Doses and drains** follow [Which dose is advised](#which-dose-is-advised) and [Drains](#drains), given what the search finds. A dose names only the farm's stocks, its water is whole steps, and it ends under the ceilings whenever the water that fits can. A drain's two volumes add up to the one that was reported.
- **A fill's dose** is water alone if that ends on target and within a tenth of every tolerance. It's on target and doesn't pass its level whenever the search finds such a fill.
- **Water is tried first.** If water alone would get a tank under its ceilings and on target, however a tie is rounded, the tank gets an on-target dose and no drain. If a fill is due and that water fits under the level, the dose keeps to the level. Neither is proved of a tank that needs more water than this.
- **A reply** goes only to the datagram's sender, at most once, and has its `id`. The server sends nothing else. Advice is for the request's own tank, stage, volume, readings and level, and another tank's least drain doesn't change it.
- **A refusal** of a well-formed request is only for names that don't match the tables or a level that's out of range, and its reason is true. Such a level, or a misuse of `empty`, is always refused.
- **Tables** aren't served if two stocks share a name, an incompatible pair doesn't name two different stocks, a least drain is out of range, or a stock or the water holds a nutrient that some stage has no ceiling for.

### Where the proofs stop
- They cover the calls that finish. A well-formed request that's within its address's limits is proved to be answered unless the server panics on it, and that it doesn't is only tested.
- They take the search's word for what the best dose is. It isn't certain to find the best one, so a tank may be drained, or left off target, though a better dose exists. A search that never proposed any stock would pass them. So the promise under [When a dose may be missed](#when-a-dose-may-be-missed) is only tested, and has the rare misses that it names.
- They rely on what Stet's JSON library says a text means, and on the tank, valve and pumps being as the tables and the sensors say.

### Only tested
- Only tests show that the search finds a good dose and wastes no room. The same goes for its finding an on-target dose whenever nine tenths of every tolerance can be reached, and one at the level whenever that can be done there.
- Tests show that a stock which is passed over changes no reply, that a level which makes no fill due changes no dose, and which step a stock goes in.
- They cover the names of the JSON fields, and which malformed datagrams are refused and which are ignored.
- They cover reading the tables' file, its other checks, and the exit codes.
- They cover receiving datagrams and handling each just once, and the limits on an address.

A test compares the search with trying every mix in small tanks. Others work tanks out backward from a dose that ends within nine tenths, with and without a level, for roof-1 and for random farms with fine pulses, and with unwanted salts in the water and the stocks. Another has hard water, where a dose ends only a little closer. A model controller follows the advice through a year of weather, through months of large and small top-ups, on 3,000 random farms with no level and 3,000 with one, on 1,500 tanks with a least drain, and on generated readings, and checks the rules and its own tank for itself.
