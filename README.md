# Nutrient tank dose advice

A UDP server for a lettuce farm's dosing controllers. A controller sends its tank's volume, crop stage and measured nutrients. The server replies with the water and whole pump pulses that bring all the nutrients closer to their targets, and the predicted result, or it advises a partial drain. It can also fill a tank to a level that the controller asks for.

    stet build
    tmp/main --listen 127.0.0.1:9000 --tables tables.json

There's no sign-in. It answers anyone who can reach it, so keep it on the farm's own network. It reads the tables once, and exits with 2 if they're wrong.

## Asking for advice
A request is one datagram of JSON. Volumes are in liters and nutrients in mg/L, with at most three decimal places. Every nutrient in the tables has to be measured. From bash:

    exec 3<>/dev/udp/127.0.0.1/9000
    echo '{"id":7,"tank":"roof-1","stage":"heading","volume_l":800,"mg_per_l":{"N":105,"P":28,"K":140,"Ca":95,"Mg":25,"Fe":1.4}}' >&3
    timeout 1 cat <&3

The reply is one of three kinds.

**A dose.** Add the water first, and then run each step's pumps for their pulses, letting the tank mix between steps. A dose may be empty. `on_target` says whether every predicted nutrient is within its tolerance and not past its ceiling.

    {"advice":"dose","id":7,"water_l":0.000,
     "steps":[{"calcium_nitrate":192,"potassium_nitrate":225,"iron_chelate":177},
              {"potassium_phosphate":87,"magnesium_sulfate":82}],
     "predicted":{"volume_l":803.372500,
                  "mg_per_l":{"N":151.527,"P":40.174,"K":209.006,"Ca":128.658,"Mg":34.949,"Fe":2.000}},
     "on_target":true}

**A drain,** as for the same tank at 1012.5 L. Drain it, measure it, and ask again.

    {"advice":"drain","id":7,"drain_l":62.500,"down_to_l":950.000}

An outlet may stop a little short, so each tank has a margin above its minimum, of a hundredth of the way to its capacity. For roof-1 that's up to and including 208 L. A tank is **too low to drain** if it's at or below its minimum, or if it's inside the margin and a step of water fits.

**A refusal,** as for a reading with no iron. The other errors are `bad_request`, `unknown_tank`, `unknown_stage`, `unknown_nutrient` and `bad_level`.

    {"advice":"refused","id":7,"error":"missing_nutrient","detail":"Fe"}

Datagrams get lost and repeated. Give each reading a new `id`, a whole number from 0 up, and send it again if no reply comes. The same request always gets the same reply, so **act only on the first reply with your latest id.**

## Filling to a level
A request may have `fill_to_l`, its **level,** from one step of water above the tank's minimum up to its capacity. A fill is **due** when a step of water fits between the tank's volume and the level. The dose then **reaches** the level: with its stock, it ends less than a step short, or higher.

**A top-up,** for a tank that's on target but has lost 40 L:

    {"id":7,"tank":"roof-1","stage":"heading","volume_l":860,"fill_to_l":900,
     "mg_per_l":{"N":150,"P":40,"K":210,"Ca":130,"Mg":35,"Fe":2}}

    {"advice":"dose","id":7,"water_l":39.000,
     "steps":[{"calcium_nitrate":32,"potassium_nitrate":33,"iron_chelate":29},
              {"potassium_phosphate":14,"magnesium_sulfate":13}],
     "predicted":{"volume_l":899.532500,
                  "mg_per_l":{"N":150.056,"P":40.009,"K":210.085,"Ca":130.006,"Mg":34.972,"Fe":2.001}},
     "on_target":true}

**A small top-up is water alone,** if that's predicted on target, with every nutrient at most a tenth of its tolerance from its target. So the same tank at 895 L gets 5 L of water and no steps. **Water alone** means the least water that gets the tank under its ceilings and reaches any level, or else all that fits.

**A fresh fill,** for a tank that you've emptied. It has `"empty":true` in place of `volume_l` and `mg_per_l`. The server takes your word for that, so **never send it for a tank that holds anything.** A `volume_l` of 0 is refused, since it may be a failed sensor.

    {"id":7,"tank":"roof-1","stage":"seedling","empty":true,"fill_to_l":900}

    {"advice":"dose","id":7,"water_l":892.500,
     "steps":[{"calcium_nitrate":447,"potassium_nitrate":414,"iron_chelate":393},
              {"potassium_phosphate":198,"magnesium_sulfate":165}],
     "predicted":{"volume_l":899.602500,
                  "mg_per_l":{"N":89.287,"P":24.981,"K":120.403,"Ca":85.688,"Mg":20.051,"Fe":1.201}},
     "on_target":true}

The room above the level is kept for rain, but the nutrients come first: a fill that can't be on target at the level may go higher, up to the capacity. If the stocks can't keep up, the tank is filled anyway, and `on_target` is false. A tank that's off target may be told to drain first, so ask again with the same level.

## A least drain
Every drain means measuring the tank again, so a tank in the tables may have a `least_drain_l`, above 0 and at most its capacity:

    "roof-1": { "minimum_l": 200, "capacity_l": 1000, "least_drain_l": 20 }

A drain that would be smaller becomes exactly that much, with or without a level. So where roof-1 at 803 L would be told to let out 3 L, it gets:

    {"advice":"drain","id":7,"drain_l":20.000,"down_to_l":783.000}

If that would stop inside the margin, the drain goes on to the minimum, whether or not a step of water fits there.

A least drain never changes a dose, or whether to drain. **A drain can still be less than the least drain,** in two cases:
- It would take the tank below its minimum. It then stops at the minimum.
- It would stop above the margin, where the tank is told to drain again, which can happen with pulses as coarse as the nursery's. It then stays as it would be with no least drain, so that a dose follows it.

## When a dose may be missed
If a dose that keeps the rules in NOTES.md can leave every nutrient within nine tenths of its tolerance, the reply is an on-target dose, and a drain goes no lower than the first mark where that's so, except to let out the tank's least drain. Where the only on-target doses are nearer the edge, the reply may be either.

With a level, that's among the doses that reach it. If a fill is due, and one of those doesn't pass the level, neither does the reply.

**The limit is coarse pulses.** A dose may be missed if one pulse of every stock, together, would add or dilute away more than a twentieth of some nutrient's tolerance in the tank at that volume, or for a fill, at its level. A large step of water is no obstacle by itself, since the whole steps on both sides of the ideal amount are tried, and stock can make up the last of a fill.

**A fill is still missed, very rarely,** though the pulses are fine: about two in a million random ones that were made to be hard. Either a step of water is so large that stock has to make up the last liters, and the ceilings leave less than a pulse to spare, or the dose is only closer by how its prediction is rounded. No such miss has been seen with roof-1 and its half-liter steps.

On the sample tables, roof-1 is covered at either stage and at any volume, since a low tank has room for the water that makes its pulses fine. For keeping to a level, it's covered from 394 L when heading and from 657 L for seedlings, though the tests have found no miss at lower levels either. The nursery isn't covered: even when it's full, a pulse of magnesium sulfate is a third of a seedling's tolerance.

## The grower's tables
[tables.json](tables.json) is a sample, whose numbers are only for illustration.

| Table | What it holds |
|-|-|
| `nutrients` | Up to 32 names. Every name in the tables is 1 to 32 bytes. |
| `tanks` | Each tank's `capacity_l`, which it may be filled to, and `minimum_l`, which it may be drained to. It may also have a `least_drain_l`. |
| `stages` | For each crop stage and each nutrient, a `target`, a `tolerance` either side of it, and a `ceiling`. A tighter tolerance gives a nutrient more weight. |
| `water` | `step_l`, the least that the valve delivers, and the nutrients that the supply already holds. |
| `stocks` | Up to 32, each with a `name`, its pump's `pulse_ml` and its nutrients in `mg_per_l`. |
| `incompatible` | Pairs of stocks that may not share a step. |

**A weak stock is never pumped.** For some nutrient whose target at the tank's stage is above 0, a stock has to have at least ten times that target, and more than the water has. Any other is passed over, though the tables are still accepted. So on the sample tables, an iron stock needs 20 mg/L for heading lettuces, and 12 mg/L for seedlings.

**An acid that passes that rule is dosed like any other stock,** since the tables can't say what a stock is for. pH isn't modeled, so check it yourself.

**There's no limit on a stock's amount,** other than the ceilings and the tank's capacity. One that only just passes the rule may be a tenth of the tank, or more.

## What's proved, and what's tested
src/rules.stet states the rules. The proofs run from the bytes of a datagram to the bytes that are sent back, for any tables that the server accepts.

Below, **closer** means closer overall: a smaller sum, over the nutrients, of the square of how many tolerances each is off target. So a closer dose may still move one nutrient away from its target.

**Proved of each reply**
- Handling a datagram sends at most one reply, which goes to its sender and has its `id`. The server sends no other datagram.
- Advice is for the request's own tank, stage, volume, readings and level. A well-formed request is only refused if its names don't match the tables or its level is out of range, and the reason that's given is true.
- A level that's out of range is always refused, and `bad_level` is only given if nothing else is wrong. `empty` is a `bad_request` unless it's true, with a level and no volume or readings.

**Proved of a dose**
- Stocks that are marked incompatible never share a step, and a step names only the farm's stocks.
- Its water is a whole number of the valve's steps.
- The predicted volume is exactly what the reply's water and pulses make, and each predicted nutrient is the exact value rounded to 0.001 mg/L. `on_target` is judged by those rounded values.
- A tank that's on target and due no fill gets an empty dose. A fill is water alone, with no stock, if that's predicted on target and within a tenth of every tolerance, however a tie is rounded. Any other dose is the one that the search settled on.
- A fill is on target and doesn't pass its level whenever the search finds such a fill, or water alone makes one, however a tie is rounded. Only otherwise may it go up to the capacity.
- The search settles on the closest dose that it finds, unless that one is off target and another is on target. For a fill that keeps to its level, only doses that do so are compared.
- Each stock in it has at least ten times a target that's above 0, and more of that nutrient than the water has.
- If the tank is under its ceilings and due no fill, a dose that adds anything is predicted to end closer to the targets.
- If it's past a ceiling or due a fill, the dose is predicted to end no further from the targets than water alone would.
- The dose ends under the ceilings whenever the water that fits can. If water can't, the tank only gets a dose when it's too low to drain, and that's all the water that fits and no stock.

**Proved of a drain**
- It lowers the tank, and stops above the margin or exactly at the minimum. Its `drain_l` and `down_to_l` add up to the reported volume.
- A tank that's on target, empty or too low to drain is never told to. If it's too low to drain and past a ceiling, it gets water whenever a step fits.
- If water alone would get a tank under its ceilings and put it on target, however a tie is rounded, it gets an on-target dose and no drain. That isn't proved of a tank that needs more water than this to be on target.
- A tank that's off target, and not too low to drain, is always told to drain in two cases, and in no other. One is that water can't get it under its ceilings. The other is that the dose that was found misses the targets, and the closest one after a drain to the minimum would lower the sum above by more than 1. Both doses are for the request's level.
- With no least drain, it stops at the highest twentieth of the capacity, above the margin, where neither case holds, or else at the minimum.
- If that would let out less than the tank's least drain, it lets out exactly the least drain, with the three exceptions under [A least drain](#a-least-drain). A drain that's already large enough stays as it is.
- For the same request, a least drain never changes a dose, or whether to drain, or another tank's advice, and never makes a drain smaller. The dose after the larger drain may be worse than the one after the smaller.
- Asking again at exactly `down_to_l`, with the same nutrients and level, gets a dose. If the outlet stops short, the reply may be another drain.
- That dose is on target, or closer than the one that was found without a drain. This leaves out only a drain that was needed to get under a ceiling.

**Proved of the tables:** the server doesn't serve any in which two stocks share a name, an incompatible pair doesn't name two different stocks, a least drain isn't above 0 and at most its tank's capacity, or a stock or the water holds a nutrient that some stage has no ceiling for.

**Checked on every call.** It's proved that the check guarantees these, and that no dose is advised without it. If the search ever proposed a dose that failed, the server would log that and send nothing.
- A dose that adds anything leaves the tank at or under its capacity.
- With a level, a dose never leaves the tank a whole step of water or more short of it. An empty tank gets at least a step of water before any stock.
- Water never takes a nutrient past its ceiling. A dose with any pulses has every nutrient at or under its ceiling from the first pulse to the last, in whatever order the pumps run.

**Where the proofs stop**
- They cover the calls that finish. A well-formed request that's within its address's limits is proved to be answered unless the server panics on it, and that it doesn't is only tested.
- They take the search's word for what the best dose is. It isn't certain to find the best one, so a tank may be drained, or left off target, though a better dose exists. A search that never proposed any stock would pass them. So the promise under [When a dose may be missed](#when-a-dose-may-be-missed) is only tested, and has the rare misses that it names.
- They rely on what Stet's JSON library says a text means, and on the tank, valve and pumps being as the tables and the sensors say.

**Only tested**
- The search: that it finds a good dose and wastes no room, that it finds an on-target one whenever nine tenths of every tolerance can be reached, and one at the level whenever that can be done there.
- That a stock which is passed over changes no reply, that a level which makes no fill due changes no dose, and which step a stock goes in.
- The names of the JSON fields, and which malformed datagrams are refused and which are ignored.
- Reading the tables' file, and their other checks.
- Receiving datagrams and handling each just once, and the limits on an address.

A test compares the search with trying every mix in small tanks. Others work tanks out backward from a dose that ends within nine tenths, with and without a level, for roof-1 and for random farms with fine pulses, and with unwanted salts in the water and the stocks. Another has hard water, where a dose ends only a little closer. A model controller follows the advice through a year of weather, through months of large and small top-ups, on 3,000 random farms with no level and 3,000 with one, on 1,500 tanks with a least drain, and on generated readings, and checks the rules and its own tank for itself.
