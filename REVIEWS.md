# Reviews

## 2027-01-07, at 617f38e
One bug was found. It's minor, and was only seen on tables that were made to look for it.

### Bug: an empty dose, where water alone would put the tank on target
The water is hard, and the only calcium stock brings chloride too:

    {"nutrients":["Ca","Cl"],
     "tanks":{"t":{"minimum_l":200,"capacity_l":1000}},
     "stages":{"s":{"Ca":{"target":130,"tolerance":15,"ceiling":190},
                    "Cl":{"target":0,"tolerance":15,"ceiling":50}}},
     "water":{"step_l":0.5,"mg_per_l":{"Ca":117,"Cl":9}},
     "stocks":[{"name":"calcium_chloride","pulse_ml":1,"mg_per_l":{"Ca":36000,"Cl":64000}}],
     "incompatible":[]}

**Input**

    {"id":1,"tank":"t","stage":"s","volume_l":210,"mg_per_l":{"Ca":114.7,"Cl":9}}

**The right answer** is an on-target dose, by rule 10 of NOTES.md and README.md's "When a dose may be missed". 790 L of water and no stock makes Ca 116.517 and Cl 9, which are 0.899 and 0.6 of a tolerance off. It fits, stays under the ceilings, and ends closer: the sum falls from 1.400 to 1.168. The pulses aren't coarse, since one adds a fiftieth of a tolerance. The server itself gives that dose, with `"on_target":true`, if the request also has `"fill_to_l":1000`.

**The program** advises nothing, and leaves the tank off target:

    {"advice":"dose","id":1,"water_l":0.000,"steps":[],
     "predicted":{"volume_l":210.000000,"mg_per_l":{"Ca":114.700,"Cl":9.000}},"on_target":false}

It does the same with Ca at 114.9. With Ca at 114, which is further off, it gives an on-target dose.

### For the owner to decide
README.md or NOTES.md allows each of these, but they could hurt. Tanks and stages are the sample's unless it says otherwise, and nutrients that aren't given are at their targets.

1. **A trace of a nutrient gets an acid pumped by the hundred liters.** Add a stock `sulfuric_acid`, with 5 mL pulses and Fe at 5 mg/L. roof-1, heading, at 600 L with K at 280 gets 32,211 pulses of it, which is 161 L, and no iron chelate. A fresh seedling fill to 900 L gets 105 L. Both say `"on_target":true`. Should a stock have a limit for one dose?
2. **The nursery can be drained where a dose would do,** since its pulses are coarse. With seedlings at 39 L, and N 81, P 22, K 161, Ca 118, Mg 15 and Fe 1.8, it's told to let out 4 L. With a level of 95 L or 99 L, the same reading gets an on-target dose and no drain.
3. **A least drain can leave a tank off target, where the smaller drain wouldn't.** Take a tank of 20 to 100 L with a least drain of 19.7 L, steps of 70 L of pure water, a target for N of 90 ± 0.1 with a ceiling of 130, and 4 mL pulses of N at 450,000. At 40.2 L with no N, it's drained to 20.5 L, inside its margin, and dosed to 87.788. With no least drain, it lets out 0.2 L and is dosed to 89.982. This never happened on the sample tables, in about 4,000 drains that were smaller than the least drain.
4. **A drain can be less than the least drain,** as NOTES.md's open questions say. With a least drain of 20 L, roof-1, heading, at 210 L with Fe at 20 lets out 10 L, down to its minimum. With one of 6 L, the nursery with seedlings at 85.7 L, and N 120, P 24, K 160, Ca 88, Mg 15 and Fe 1.7, lets out 5.7 L. That second kind was 2 of 2,015 small drains in the nursery, and none of 1,979 in roof-1.

### What else was tried
All of it was on the built server, over UDP, and none of it showed a fault.
- About 125,000 random requests, with and without levels and least drains, on the sample tables, realistic ones and ones with extreme numbers. Each dose was checked in exact arithmetic for overfilling, ceilings in any pump order, incompatible stocks, its level and its prediction. Each drain was followed by asking again.
- About 200,000 tanks worked out backward from a dose that ends within nine tenths, for rules 10 and 12.
- 25,000 readings with and without a least drain, compared, and the edges of the ticket's cases 1, 2 and 6.
- Tables with 32 nutrients and 32 stocks. The slowest request took 0.8 s.
- Odd numbers and ids, repeated and unknown fields, deep nesting, and datagrams of 8,192 and 8,193 bytes.
- Tables that were cut short, doubled, misspelled or replaced while in use.
- A burst of 200 requests, many senders, a repeat, a reply sent back, and a restart.
