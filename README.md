# Nutrient tank dose advice

A UDP server for a lettuce farm's dosing controllers. A controller sends its tank's volume, crop stage and measured nutrients. The server replies with the water and whole pump pulses that bring all the nutrients closer to their targets, and the predicted result, or it advises a partial drain.

    stet build
    tmp/main --listen 127.0.0.1:9000 --tables tables.json

It answers anyone who can reach it, so keep it on the farm's own network. It reads the tables once, and exits with 2 if they're wrong.

## Asking for advice
A request is one datagram of JSON. Volumes are in liters and nutrients in mg/L, with at most three decimal places. Every nutrient in the tables has to be measured. From bash:

    exec 3<>/dev/udp/127.0.0.1/9000
    echo '{"id":7,"tank":"roof-1","stage":"heading","volume_l":800,"mg_per_l":{"N":105,"P":28,"K":140,"Ca":95,"Mg":25,"Fe":1.4}}' >&3
    timeout 1 cat <&3

The reply is one of three kinds.

**A dose.** Add the water first, and then run each step's pumps for their pulses, letting the tank mix between steps. A dose may be empty. `on_target` says whether every predicted nutrient is within its tolerance and not past its ceiling.

    {"advice":"dose","id":7,"water_l":0.000,
     "steps":[{"calcium_nitrate":192,"potassium_nitrate":225,"iron_chelate":177},
              {"potassium_phosphate":87,"magnesium_sulfate":82}],
     "predicted":{"volume_l":803.372500,
                  "mg_per_l":{"N":151.527,"P":40.174,"K":209.006,"Ca":128.658,"Mg":34.949,"Fe":2.000}},
     "on_target":true}

**A drain,** as for the same tank at 1012.5 L. Drain it, measure it, and ask again.

    {"advice":"drain","id":7,"drain_l":62.500,"down_to_l":950.000}

**A refusal,** as for a reading with no iron. The other errors are `bad_request`, `unknown_tank`, `unknown_stage` and `unknown_nutrient`.

    {"advice":"refused","id":7,"error":"missing_nutrient","detail":"Fe"}

Datagrams get lost and repeated. Give each reading a new `id`, a whole number from 0 up, and send it again if no reply comes. The same request always gets the same reply, so **act only on the first reply with your latest id.**

## The grower's tables
[tables.json](tables.json) is a sample, whose numbers are only for illustration.

| Table | What it holds |
|-|-|
| `nutrients` | Up to 32 names. Every name in the tables is 1 to 32 bytes. |
| `tanks` | Each tank's `capacity_l`, which it may be filled to, and `minimum_l`, which it may be drained to. |
| `stages` | For each crop stage and each nutrient, a `target`, a `tolerance` either side of it, and a `ceiling`. A tighter tolerance gives a nutrient more weight. |
| `water` | `step_l`, the least that the valve delivers, and the nutrients that the supply already holds. |
| `stocks` | Up to 32, each with a `name`, its pump's `pulse_ml` and its nutrients in `mg_per_l`. |
| `incompatible` | Pairs of stocks that may not share a step. |

## What's proved, and what's tested
src/rules.stet states the rules. These are proved of every reply's values, for any tables and reading that the server accepts:
- Stocks that are marked incompatible never share a step, and a step names only the farm's stocks.
- The predicted volume is exactly what the reply's water and pulses make, and each predicted nutrient is the exact value rounded to 0.001 mg/L.
- A dose that adds anything is predicted to end closer to the targets, unless the tank began past a ceiling.
- A dose leaves a nutrient past its ceiling only if the tank is too low to drain.
- A drain lowers the tank, and never below its minimum.

The next two are checked on every call. It's proved that the check guarantees them, and that no dose is advised without it. If the search ever proposed a dose that failed, the server would log that and send nothing.
- A dose that adds anything leaves the tank at or under its capacity.
- Water never takes a nutrient past its ceiling. A dose with any pulses has every nutrient at or under its ceiling from the first pulse to the last, in whatever order the pumps run.

The rest is only tested: reading the tables, reading and writing JSON, the network, `on_target`, the size of a drain, and that the search finds a good dose. It isn't certain to find the best one. A test compares it with trying every mix in small tanks, and a model controller follows the advice through a year of weather and on 3,000 random farms.
