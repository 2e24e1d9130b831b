import ./farm { Contents, Stock, strength_in }
import ./samples {
  after_heat, after_rain, on_target, plan_for, sample_farm, sample_tank, summary, with_stock,
}
import ./units { MgPerL, Strength }

test "a full tank is drained only if it needs room for stock" {
  expect summary(sample_tank(1000, after_rain)) == "drain to 950.000"
  expect summary(sample_tank(950, after_rain)) == "0.000 L and 2 steps, on target"
  expect summary(sample_tank(1000, on_target)) == "0.000 L and 0 steps, on target"
  expect summary(sample_tank(1100, on_target)) == "0.000 L and 0 steps, on target"
}

// The stocks that replace the drained nitrogen and phosphorus bring potassium of their own.
test "a surplus that water can't dilute enough is drained to the highest mark that will do" {
  expect summary(sample_tank(900, `{"K":400}`)) == "drain to 500.000"
  expect summary(sample_tank(550, `{"K":400}`)) == "drain to 500.000"
  expect summary(sample_tank(500, `{"K":400}`)).ends_with("2 steps, on target")
}

test "a badly overdosed tank is drained and watered in turns, with no stock" {
  expect summary(sample_tank(900, `{"K":5000}`)) == "drain to 200.000"
  expect summary(sample_tank(200, `{"K":5000}`)) == "800.000 L and 0 steps, off target"
  expect summary(sample_tank(150, `{"K":5000}`)) == "850.000 L and 0 steps, off target"
}

test "a target that no stock can reach causes no drain, and prevents none" {
  var farm = sample_farm()
  farm.stocks.retain(stock => stock.name != "iron_chelate")
  no_iron = `{"N":105,"P":28,"K":140,"Ca":95,"Mg":25,"Fe":0}`
  expect summary(sample_tank(800, no_iron), farm) == "0.000 L and 2 steps, off target"
  expect summary(sample_tank(1000, no_iron), farm) == "drain to 950.000"
}

test "with no stocks at all, a diluted tank is left as it is" {
  farm = Farm { ..sample_farm(), stocks: [], incompatible: [] }
  expect summary(sample_tank(800, after_rain), farm) == "0.000 L and 0 steps, off target"
}

test "a pulse that would overshoot isn't given" {
  var farm = sample_farm()
  farm.stocks[4].pulse_ml = 2000
  tank = sample_tank(800, `{"Fe":1.6}`)
  expect summary(tank, farm) == "0.000 L and 0 steps, off target"

  // Half of that pulse only stops overshooting once some of the tank has made way for water.
  farm.stocks[4].pulse_ml = 1000
  expect summary(tank, farm) == "drain to 750.000"
  expect summary(Tank { ..tank, volume_l: 750 }, farm).ends_with("2 steps, on target")
}

test "a tank that's past a ceiling gets no stock that takes it further than its water does" {
  var farm = sample_farm()
  farm.water.step_l = 700
  farm.stocks = [Stock { name: "acid", pulse_ml: 100, mg_per_l: Map() }]
  farm.incompatible = []

  var tank = sample_tank(20, `{"N":210}`)
  tank.nutrients.retain((name, _) => name == "N")
  tank.nutrients["N"].goal.tolerance = 140
  expect summary(tank, farm) == "700.000 L and 0 steps, off target"
}

// The water holds calcium, so in the second tank the acid would even end closer.
test "an acid isn't poured in place of water" {
  tank = each(sample_tank(640, after_heat), sample_tank(500, `{"Ca":180}`))
  expect advise(with_stock(sample_farm(), "extra", Map()), tank) == advise(sample_farm(), tank)
}

test "a weak stock doesn't take up room that water alone would leave for rain" {
  farm =
    with_stock(sample_farm(), "extra", Map.of_pairs([("Mg", each(Strength(40), Strength(350)))]))
  expect best_plan(farm, sample_tank(640, after_heat)).predicted.volume_l <= 800
}

type LitersLost = Int where 0 <= it <= 400

// The extra stock has from none to two and a half times the target of each nutrient, or to 25
// times.
test "a tank that has only lost water gets back no more than it lost, whatever stock is on offer" (
  lost: LitersLost,
  percents: [u8; 6],
  is_concentrated: Bool,
) {
  var farm = with_stock(sample_farm(), "extra", Map())
  var tank = sample_tank(Liters(800 - lost), on_target)
  scale = if is_concentrated { 10 } else { 1 }
  for at, name in farm.nutrients {
    target = tank.nutrients[name].goal.target.units
    supply = strength_in(farm.water.mg_per_l, name).units
    tank.nutrients[name].measured = MgPerL.units((800 * target - lost * supply) / (800 - lost))
    farm.stocks[5].mg_per_l[name] = MgPerL.units(scale * target * Int(percents[at]) / 100)
  }

  predicted = best_plan(farm, tank).predicted
  expect tank.is_on_target(predicted.mg_per_l) and predicted.volume_l <= 800
}

// The search's own dose is closer overall, but leaves one nutrient just outside its tolerance.
test "a tank that a little water puts on target isn't drained" {
  var tank = sample_tank(980, `{"N":136.8,"P":35.73,"K":228.07,"Ca":146.27,"Mg":37.96,"Fe":1.91}`)
  for name in tank.nutrients.keys() {
    edit goal = tank.nutrients[name].goal
    goal.ceiling = goal.target + goal.tolerance
  }

  expect summary(tank) == "10.000 L and 0 steps, on target"
}

// The sample farm, with pulses that are `times` as large.
fn farm_with_pumps(times: Int) -> Farm {
  var farm = sample_farm()
  for edit stock in farm.stocks { stock.pulse_ml *= times }
  farm
}

fn nursery(volume_l: Volume, mg_per_l: Str) -> Tank {
  sample_tank(volume_l, mg_per_l, tank: "nursery", stage: "seedling")
}

test "a tank that's too low for a whole pulse gets water along with its stock" {
  low = nursery(1, `{"N":60,"P":17,"K":80,"Ca":60,"Mg":14,"Fe":0.8}`)
  expect summary(low).ends_with("2 steps, on target")

  weak = nursery(26.2, `{"N":64.3,"P":19.1,"K":91,"Ca":63.9,"Mg":16.4,"Fe":0.8}`)
  expect summary(weak, farm_with_pumps(2)).ends_with("2 steps, on target")
}

type PumpScale = Int where 1 <= it <= 3
type LowMilliliters = Int where 1 <= it <= 60_000
type Percent = Int where 0 <= it <= 100

// Even the largest of these pulses is under two tolerances in a nursery that's nearly full.
test "a weak tank with room to spare is put on target, however low it is" (
  times: PumpScale,
  milliliters: LowMilliliters,
  percent: Percent,
) {
  var tank = nursery(Liters.units(milliliters), on_target)
  for name in tank.nutrients.keys() {
    edit nutrient = tank.nutrients[name]
    nutrient.measured = MgPerL.units(nutrient.goal.target.units * percent / 100)
  }

  expect summary(tank, farm_with_pumps(times)).ends_with("on target")
}

// The predicted liters, and then each nutrient.
fn prediction(tank: Tank) -> Text {
  predicted = plan_for(tank).predicted
  "{predicted.volume_l} L: {predicted.mg_per_l.map((_, strength) => "{strength}").join(" ")}"
}

const iron_overdose = `{"Fe":20}`

test "an overdosed tank whose outlet stopped a little short gets its water" {
  expect summary(sample_tank(203, iron_overdose)) == "797.000 L and 0 steps, off target"
  expect prediction(sample_tank(203, iron_overdose))
    == "1000.000000 L: 30.450 8.120 42.630 38.345 8.699 4.060"
}

test "the margin ends a hundredth of the way from the minimum to the capacity" {
  expect summary(sample_tank(208, iron_overdose)) == "792.000 L and 0 steps, off target"
  expect prediction(sample_tank(208, iron_overdose)).ends_with(" 4.160")
  expect summary(sample_tank(208.001, iron_overdose)) == "drain to 200.000"

  at_edge = nursery(20.8, iron_overdose)
  expect summary(at_edge) == "79.000 L and 0 steps, off target"
  expect prediction(at_edge).starts_with("99.800000 L") and prediction(at_edge).ends_with(" 4.168")
  expect summary(nursery(20.801, iron_overdose)) == "drain to 20.000"
}

test "a tank inside the margin is still drained if no step of water fits" {
  var farm = sample_farm()
  farm.water.step_l = 80
  expect summary(nursery(20.5, iron_overdose), farm) == "drain to 20.000"

  farm.water.step_l = 79.5
  expect summary(nursery(20.5, iron_overdose), farm) == "79.500 L and 0 steps, off target"
}

// This tank only needs room for stock, which the mark at 950 L has. The larger step of water
// doesn't fit there.
test "a drain passes a mark that's inside the margin, and stops at the minimum" {
  var farm = sample_farm(), tank = sample_tank(1000, after_rain)
  farm.water.step_l = each(Liters(0.5), Liters(50.2))
  tank.levels.minimum_l = 949.494
  expect summary(tank, farm) == "drain to 950.000"

  tank.levels.minimum_l = 949.495
  expect summary(tank, farm) == "drain to 949.495"
}

// One pulse is just right for 20 L, and two for 40 L. A step of 80 L doesn't fit in the margin.
test "a least drain doesn't stop inside the margin, where the dose would be worse" {
  var farm = sample_farm(), tank = nursery(40.2, `{"N":0}`)
  farm.water.step_l = each(Liters(70), Liters(80))
  farm.stocks = [Stock { name: "urea", pulse_ml: 4, mg_per_l: Map.of_pairs([("N", 450_000)]) }]
  farm.incompatible = []
  tank.nutrients.retain((name, _) => name == "N")
  tank.nutrients["N"].goal.tolerance = 0.1
  expect summary(tank, farm) == "drain to 40.000"

  tank.levels.least_drain_l = 19.7
  expect summary(tank, farm) == "drain to 20.000"
  next = plan_for(Tank { ..tank, volume_l: 20 }, farm)
  expect next.dose == Dose { steps: [Map.of_pairs([("urea", 1)])] }
  expect next.predicted.mg_per_l["N"] == 89.982 and tank.is_on_target(next.predicted.mg_per_l)
}

const nearly_full = `{"N":111.54,"P":29.171,"K":124.438,"Ca":74.981,"Mg":20.048,"Fe":1.207}`

// In each, the closest dose leaves a nutrient outside its tolerance, and another dose doesn't.
test "a tank isn't drained where a dose would do" {
  expect summary(sample_tank(983.819, nearly_full)).ends_with("on target")

  strong = `{"N":188.976,"P":47.832,"K":221.768,"Ca":128.934,"Mg":42.487,"Fe":2.099}`
  expect summary(sample_tank(817.652, strong)).ends_with("on target")
}

test "a weak tank in which nothing fits is still drained" {
  expect summary(sample_tank(1000, `{"N":90,"P":24,"K":126,"Ca":78,"Mg":21,"Fe":1.2}`))
    == "drain to 950.000"
}

// The most tolerances that the advised dose leaves any nutrient off target.
fn worst_offset(tank: Tank) -> F64 {
  plan = plan_for(tank)
  var worst = 0.0
  for name, nutrient in tank.nutrients {
    off = plan.predicted.mg_per_l[name].units - nutrient.goal.target.units
    worst = max(worst, F64(off.abs()) / F64(nutrient.goal.tolerance.units))
  }

  worst
}

// Rounding to whole pulses moves a nutrient by up to 0.02 tolerances in this tank.
test "a dose goes no nearer the edge than it has to" {
  expect worst_offset(sample_tank(983.819, nearly_full)) < 0.92
  expect worst_offset(sample_tank(800, after_rain)) < 0.2
}

// Potassium can't quite reach nine tenths, and iron chelate could fill the last half liter.
test "a nutrient isn't pushed to its edge to dilute another by a trace" {
  tank =
    sample_tank(987.526, `{"N":154.556,"P":34.499,"K":231.565,"Ca":143.751,"Mg":39.583,"Fe":1.97}`)
  predicted = best_plan(sample_farm(), tank).predicted.mg_per_l
  expect tank.is_on_target(predicted) and predicted["Fe"] < 2.1
}

// Nitrogen is just off target, and the stocks that have it also raise nutrients that are high.
test "a dose stays nearer the edge if nine tenths would leave the tank further off overall" {
  farm = sample_farm()
  tank =
    sample_tank(999.924, `{"N":134.544,"P":37.5,"K":226.568,"Ca":142.426,"Mg":39.142,"Fe":1.751}`)
  before = tank.miss(tank.measurements())
  expect tank.miss(searched_plan(farm, tank, :within(0.9, spares_room: true)).predicted.mg_per_l)
    > before

  predicted = best_plan(farm, tank).predicted.mg_per_l
  expect tank.is_on_target(predicted) and tank.miss(predicted) < before
}
