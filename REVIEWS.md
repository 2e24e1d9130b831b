# Reviews
The bugs in the first two reviews are fixed, and the owner has settled their questions. NOTES.md has the rules that came of them.

## 2027-01-07, at 617f38e
One bug was found. It's minor, and was only seen on tables that were made to look for it.

### Bug: an empty dose, where water alone would put the tank on target
The water is hard, and the only calcium stock brings chloride too:

    {"nutrients":["Ca","Cl"],
     "tanks":{"t":{"minimum_l":200,"capacity_l":1000}},
     "stages":{"s":{"Ca":{"target":130,"tolerance":15,"ceiling":190},
                    "Cl":{"target":0,"tolerance":15,"ceiling":50}}},
     "water":{"step_l":0.5,"mg_per_l":{"Ca":117,"Cl":9}},
     "stocks":[{"name":"calcium_chloride","pulse_ml":1,"mg_per_l":{"Ca":36000,"Cl":64000}}],
     "incompatible":[]}

**Input**

    {"id":1,"tank":"t","stage":"s","volume_l":210,"mg_per_l":{"Ca":114.7,"Cl":9}}

**The right answer** is an on-target dose, by rule 10 of NOTES.md and README.md's "When a dose may be missed". 790 L of water and no stock makes Ca 116.517 and Cl 9, which are 0.899 and 0.6 of a tolerance off. It fits, stays under the ceilings, and ends closer: the sum falls from 1.400 to 1.168. The pulses aren't coarse, since one adds a fiftieth of a tolerance. The server itself gives that dose, with `"on_target":true`, if the request also has `"fill_to_l":1000`.

**The program** advises nothing, and leaves the tank off target:

    {"advice":"dose","id":1,"water_l":0.000,"steps":[],
     "predicted":{"volume_l":210.000000,"mg_per_l":{"Ca":114.700,"Cl":9.000}},"on_target":false}

It does the same with Ca at 114.9. With Ca at 114, which is further off, it gives an on-target dose.

### For the owner to decide
README.md or NOTES.md allows each of these, but they could hurt. Tanks and stages are the sample's unless it says otherwise, and nutrients that aren't given are at their targets.

1. **A trace of a nutrient gets an acid pumped by the hundred liters.** Add a stock `sulfuric_acid`, with 5 mL pulses and Fe at 5 mg/L. roof-1, heading, at 600 L with K at 280 gets 32,211 pulses of it, which is 161 L, and no iron chelate. A fresh seedling fill to 900 L gets 105 L. Both say `"on_target":true`. Should a stock have a limit for one dose?
2. **The nursery can be drained where a dose would do,** since its pulses are coarse. With seedlings at 39 L, and N 81, P 22, K 161, Ca 118, Mg 15 and Fe 1.8, it's told to let out 4 L. With a level of 95 L or 99 L, the same reading gets an on-target dose and no drain.
3. **A least drain can leave a tank off target, where the smaller drain wouldn't.** Take a tank of 20 to 100 L with a least drain of 19.7 L, steps of 70 L of pure water, a target for N of 90 ± 0.1 with a ceiling of 130, and 4 mL pulses of N at 450,000. At 40.2 L with no N, it's drained to 20.5 L, inside its margin, and dosed to 87.788. With no least drain, it lets out 0.2 L and is dosed to 89.982. This never happened on the sample tables, in about 4,000 drains that were smaller than the least drain.
4. **A drain can be less than the least drain,** as NOTES.md's open questions say. With a least drain of 20 L, roof-1, heading, at 210 L with Fe at 20 lets out 10 L, down to its minimum. With one of 6 L, the nursery with seedlings at 85.7 L, and N 120, P 24, K 160, Ca 88, Mg 15 and Fe 1.7, lets out 5.7 L. That second kind was 2 of 2,015 small drains in the nursery, and none of 1,979 in roof-1.

### What else was tried
All of it was on the built server, over UDP, and none of it showed a fault.
- About 125,000 random requests, with and without levels and least drains, on the sample tables, realistic ones and ones with extreme numbers. Each dose was checked in exact arithmetic for overfilling, ceilings in any pump order, incompatible stocks, its level and its prediction. Each drain was followed by asking again.
- About 200,000 tanks worked out backward from a dose that ends within nine tenths, for rules 10 and 12.
- 25,000 readings with and without a least drain, compared, and the edges of the ticket's cases 1, 2 and 6.
- Tables with 32 nutrients and 32 stocks. The slowest request took 0.8 s.
- Odd numbers and ids, repeated and unknown fields, deep nesting, and datagrams of 8,192 and 8,193 bytes.
- Tables that were cut short, doubled, misspelled or replaced while in use.
- A burst of 200 requests, many senders, a repeat, a reply sent back, and a restart.

## 2027-01-07, second review, at a731b5f
Two more bugs were found. Both need tables that list an unwanted salt, here sodium, and neither was seen on the sample tables. The first review's bug is still open.

Both start from tables.json, with `"Na"` added to `nutrients`, and this goal added to both stages:

    "Na": { "target": 0, "tolerance": 60, "ceiling": 50 }

### Bug 1: 111 L of acid is pumped only to dilute the tank
Give the water `"Na": 2`, and add this stock:

    { "name": "sulfuric_acid", "pulse_ml": 5, "mg_per_l": { "Na": 5 } }

**Input,** for a tank that a hot afternoon has made a fifth too strong:

    {"id":1,"tank":"roof-1","stage":"heading","volume_l":600,
     "mg_per_l":{"N":180,"P":48,"K":252,"Ca":156,"Mg":42,"Fe":2.4,"Na":20}}

**The right answer** has no acid, by rule 7: "A stock that could only dilute my tank ... is never pumped." The acid has less of every nutrient than the tank has, before and after the dose, and the only one that it holds has a target of 0. With its `mg_per_l` left empty, the server gives 129.5 L of water and 22 pulses of other stocks, on target.

**The program** advises 111.46 L of acid and 8.5 L of water, and calls that on target:

    {"advice":"dose","id":1,"water_l":8.500,"steps":[{"sulfuric_acid":22292}],
     "predicted":{"volume_l":719.960000,"mg_per_l":{"N":150.008,"P":40.002,"K":210.012,
                  "Ca":130.184,"Mg":35.026,"Fe":2.000,"Na":17.465}},"on_target":true}

With Ca at 170, Na at 20 and the rest at their targets, it's 256 L of acid.

This isn't the first review's acid, which was pumped for iron that the tank needed. Here nothing in it is wanted. README.md warns that a trace can get a stock pumped, and the acid passes NOTES.md's test of when a stock may be. But README.md also calls it proved that a dose "has no stock that could only dilute the tank", and this one does nothing else. So the claim says less than rule 7.

### Bug 2: a drain, or a fill far past its level, where an on-target dose would do
Give the water `"Na": 20`, and `iron_chelate` `"Na": 450`, as a sodium chelate has. There's no acid. In both inputs the tank is past its sodium ceiling, and needs most of its room for water. The pulses aren't coarse: one of every stock, together, is under 0.03 of any tolerance.

**Input A**

    {"id":1,"tank":"roof-1","stage":"heading","volume_l":750,
     "mg_per_l":{"N":150,"P":40,"K":210,"Ca":130,"Mg":35,"Fe":2,"Na":59.8}}

**The right answer** is an on-target dose and no drain, by rule 10. Dose A below is one.

**The program** throws away 50 L. With Na at 59.7, it gives an on-target dose.

    {"advice":"drain","id":1,"drain_l":50.000,"down_to_l":700.000}

**Input B**

    {"id":1,"tank":"roof-1","stage":"heading","volume_l":720,"fill_to_l":900,
     "mg_per_l":{"N":150,"P":40,"K":210,"Ca":130,"Mg":35,"Fe":1.8,"Na":57.3}}

**The right answer** is an on-target dose that doesn't pass 900 L, by rule 12. Dose B is one.

**The program** adds 276 L of water and fills the tank to 999.89 L, which leaves no room for rain.

| | Dose A | Dose B |
|-|-|-|
| Water | 248 L | 178.5 L |
| Pulses, in the tables' order | 122, 151, 43, 40, 88 | 74, 99, 23, 21, 99 |
| Final volume | 1,000 L | 899.8325 L |
| Furthest nutrient, in tolerances | 0.865 | 0.860 |
| The sum, against water alone's | 4.97 against 25.04 | 4.92 against 18.46 |

Both were checked in exact arithmetic, and stay under every ceiling in any pump order.

Of about 750,000 requests aimed at this edge, on tables like these, about 2,700 got a needless drain, 2,100 passed their level, and 23 got an off-target dose. In each, some stock held more sodium than the ceiling. No advice was seen to be unsafe here.

### For the owner to decide
1. **With harder water, a nearly empty roof-1 can be left off target.** README.md's limit on coarse pulses allows it, since "covered at any volume" is only said of the sample tables. With Ca 60 and Mg 12 in the water, heading, at 4.9 L with N 126.015, P 39.327, K 211.998, Ca 120.982, Mg 35.385 and Fe 1.734, it gets one pulse of calcium nitrate, which takes Ca out of its tolerance, to 149.911. Half a liter of water and a pulse each of calcium nitrate, potassium nitrate and iron chelate would be on target. No such miss was seen above 50 L.

### What else was tried
All of it was on the built server, over UDP, and none of it showed another bug.
- About 1.2 million random requests, and 1.5 million worked out backward from a dose, on tables with trace elements, two-part feeds, weak stocks, targets of 0, hard water and large steps. Misses on the random ones were put to a separate linear-programming solver. Six of the backward ones missed, each on a tank just past a ceiling, as in bug 2.
- About 2.2 million readings of roof-1 at 208 L or less, on the sample tables, steered toward the worst dose. The solver found no dose within nine tenths for any of the 54 that ended off target.
- About 160,000 tanks followed through drains and doses until the advice was to do nothing, with stage changes, levels, least drains, a missing stock and an outlet that stops short. None went round in circles. The longest took 12 turns.
- Tables with three stocks in an incompatible pair, repeated keys, nulls, no stocks, a byte-order mark, UTF-16, and names with quotes, control characters or Chinese.
- Datagrams that were empty, doubled or 65,000 bytes long, numbers as strings or with huge exponents, broken surrogates, very long field names, and IPv6.

## 2027-01-07, found while fixing those
### Open: a fill that only one exact dose would put on target
The tank holds 2,000 to 10,000 L, and its pure water comes in steps of 1,215.921 L. It's at 3,488.062 L, with a level of 4,720.697 L.

| Nutrient | Target | Tolerance | Ceiling | Reading | Stock a, 89.654 mL | Stock b, 46.525 mL |
|-|-|-|-|-|-|-|
| A | 1 | 0.18 | 1.154 | 0.195 | 203 | 201 |
| B | 197.55 | 35.559 | 249.438 | 166.341 | | |
| C | 1.011 | 0.222 | 1.236 | 0.207 | | 241.629 |

**The right answer** is an on-target dose, by rules 10 and 12. With no water, 24 pulses of a and 313 of b reach the level by 0.021 mL, and end within nine tenths, with A just under its ceiling. No other counts do.

**The program** adds a step of water, which takes B off target, and passes the level.
