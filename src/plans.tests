// Tests of which dose is chosen. Those on fills and on weak stocks are in fills.tests and
// stocks.tests.
import ./farm { Stock }
import ./samples {
  after_rain, farm_with_sodium, nearly_full, nursery, on_target, plan_for, sample_farm, sample_tank,
  summary,
}
import ./units { MgPerL }

test "with no stocks at all, a diluted tank is left as it is" {
  farm = Farm { ..sample_farm(), stocks: [], incompatible: [] }
  expect summary(sample_tank(800, after_rain), farm) == "0.000 L and 0 steps, off target"
}

test "a pulse that would overshoot isn't given" {
  var farm = sample_farm()
  farm.stocks[4].pulse_ml = 2000
  tank = sample_tank(800, `{"Fe":1.6}`)
  expect summary(tank, farm) == "0.000 L and 0 steps, off target"

  // Half of that pulse only stops overshooting once some of the tank has made way for water.
  farm.stocks[4].pulse_ml = 1000
  expect summary(tank, farm) == "drain to 750.000"
  expect summary(Tank { ..tank, volume_l: 750 }, farm).ends_with("2 steps, on target")
}

test "a nutrient that's within its tolerance is still off target once it's past its ceiling" {
  farm = farm_with_sodium(2)
  expect summary(sample_tank(600, `{"Na":50}`, farm: farm), farm)
    == "0.000 L and 0 steps, on target"

  salty = sample_tank(600, `{"Na":50.001}`, farm: farm)
  Plan { dose, predicted } = plan_for(salty, farm)
  expect dose.water_l == 394.5 and predicted.mg_per_l["Na"] == 30.794
  expect salty.is_on_target(predicted.mg_per_l)
}

// The one step of water leaves nitrogen just short and potassium high. The only stock would put the
// tank on target, but its potassium would leave it further off overall, against rule 5.
test "a tank that's past a ceiling gets no stock that takes it further than its water does" {
  var farm = sample_farm(), tank = sample_tank(100, `{"N":1074,"K":1776}`)
  farm.water.step_l = 700
  farm.stocks.retain(stock => stock.name == "potassium_nitrate")
  tank.nutrients.retain((name, _) => name == "N" or name == "K")

  tempting = searched_plan(farm, tank, nine_tenths).predicted.mg_per_l
  expect tank.is_on_target(tempting)
  expect tank.miss(tempting) > tank.miss(diluted_plan(farm, tank).predicted.mg_per_l)
  expect summary(tank, farm) == "700.000 L and 0 steps, off target"

  // With less potassium in the tank, the same stock ends closer.
  tank.nutrients["K"].measured = 1680
  expect summary(tank, farm) == "700.000 L and 1 steps, on target"
}

// The sample farm, with pulses that are `times` as large.
fn farm_with_pumps(times: Int) -> Farm {
  var farm = sample_farm()
  for edit stock in farm.stocks { stock.pulse_ml *= times }
  farm
}

test "a tank that's too low for a whole pulse gets water along with its stock" {
  low = nursery(1, `{"N":60,"P":17,"K":80,"Ca":60,"Mg":14,"Fe":0.8}`)
  expect summary(low).ends_with("2 steps, on target")

  weak = nursery(26.2, `{"N":64.3,"P":19.1,"K":91,"Ca":63.9,"Mg":16.4,"Fe":0.8}`)
  expect summary(weak, farm_with_pumps(2)).ends_with("2 steps, on target")
}

type PumpScale = Int where 1 <= it <= 3
type LowMilliliters = Int where 1 <= it <= 60_000
type Percent = Int where 0 <= it <= 100

// Even the largest of these pulses is under two tolerances in a nursery that's nearly full.
test "a weak tank with room to spare is put on target, however low it is" (
  times: PumpScale,
  milliliters: LowMilliliters,
  percent: Percent,
) {
  var tank = nursery(Liters.units(milliliters), on_target)
  for name in tank.nutrients.keys() {
    edit nutrient = tank.nutrients[name]
    nutrient.measured = MgPerL.units(nutrient.goal.target.units * percent / 100)
  }

  expect summary(tank, farm_with_pumps(times)).ends_with("on target")
}

// The most tolerances that the advised dose leaves any nutrient off target.
fn worst_offset(tank: Tank) -> F64 {
  plan = plan_for(tank)
  var worst = 0.0
  for name, nutrient in tank.nutrients {
    off = plan.predicted.mg_per_l[name].units - nutrient.goal.target.units
    worst = max(worst, F64(off.abs()) / F64(nutrient.goal.tolerance.units))
  }

  worst
}

// Rounding to whole pulses moves a nutrient by up to 0.02 tolerances in this tank.
test "a dose goes no nearer the edge than it has to" {
  expect worst_offset(sample_tank(983.819, nearly_full)) < 0.92
  expect worst_offset(sample_tank(800, after_rain)) < 0.2
}

// Potassium can't quite reach nine tenths, and iron chelate could fill the last half liter.
test "a nutrient isn't pushed to its edge to dilute another by a trace" {
  tank =
    sample_tank(987.526, `{"N":154.556,"P":34.499,"K":231.565,"Ca":143.751,"Mg":39.583,"Fe":1.97}`)
  predicted = best_plan(sample_farm(), tank).predicted.mg_per_l
  expect tank.is_on_target(predicted) and predicted["Fe"] < 2.1
}

// Nitrogen is just off target, and the stocks that have it also raise nutrients that are high.
test "a dose stays nearer the edge if nine tenths would leave the tank further off overall" {
  farm = sample_farm()
  tank =
    sample_tank(999.924, `{"N":134.544,"P":37.5,"K":226.568,"Ca":142.426,"Mg":39.142,"Fe":1.751}`)
  before = tank.miss(tank.measurements())
  expect tank.miss(searched_plan(farm, tank, nine_tenths).predicted.mg_per_l) > before

  predicted = best_plan(farm, tank).predicted.mg_per_l
  expect tank.is_on_target(predicted) and tank.miss(predicted) < before
}
