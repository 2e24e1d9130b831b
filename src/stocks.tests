// Tests of which stocks may be pumped.
import ./advice { advise }
import ./farm { Goal, strength_in }
import ./plans { Plan, best_plan }
import ./samples {
  after_heat, farm_with_nutrient, farm_with_sodium, plan_for, sample_farm, sample_tank, summary,
  with_stock,
}
import ./units { Liters, MgPerL, Name, Strength }

fn pumps(plan: Plan, stock: Name) -> Bool { plan.dose.steps.any(step => step.has(stock)) }

test "an acid with a trace of sodium isn't pumped to dilute a tank" {
  farm = farm_with_sodium(2)
  mg_per_l =
    each(`{"N":180,"P":48,"K":252,"Ca":156,"Mg":42,"Fe":2.4,"Na":20}`, `{"Ca":170,"Na":20}`)
  tank = sample_tank(600, mg_per_l, farm: farm)
  plan = plan_for(tank, with_stock(farm, "sulfuric_acid", Map.of_pairs([("Na", 5)])))
  expect not pumps(plan, "sulfuric_acid") and plan == plan_for(tank, farm)
  expect tank.is_on_target(plan.predicted.mg_per_l)
}

test "an acid with a trace of iron isn't pumped in place of the iron chelate" {
  tank = each(sample_tank(600, `{"K":280}`), sample_tank(0, level: 900, stage: "seedling"))
  plan = plan_for(tank, with_stock(sample_farm(), "sulfuric_acid", Map.of_pairs([("Fe", 5)])))
  expect pumps(plan, "iron_chelate") and not pumps(plan, "sulfuric_acid")
  expect plan == plan_for(tank) and tank.is_on_target(plan.predicted.mg_per_l)
}

test "a stock needs ten times the target of the tank's own stage" {
  var farm = sample_farm()
  heading = sample_tank(600, `{"Fe":1.6}`)
  farm.stocks[4].mg_per_l["Fe"] = 20
  expect pumps(plan_for(heading, farm), "iron_chelate")
  expect summary(heading, farm).ends_with("on target")

  farm.stocks[4].mg_per_l["Fe"] = 19.999
  expect summary(heading, farm) == "0.000 L and 0 steps, off target"

  seedlings = sample_tank(600, `{"Fe":0.9}`, stage: "seedling")
  expect pumps(plan_for(seedlings, farm), "iron_chelate")
  expect summary(seedlings, farm).ends_with("on target")
}

test "a stock needs more of its nutrient than the water has" {
  var farm = farm_with_nutrient("B", Goal { target: 1, tolerance: 30, ceiling: 50 }, 20)
  farm.stocks[3].mg_per_l = Map.of_pairs([("Mg", 300), ("B", 20)])
  tank = sample_tank(600, `{"Mg":28,"B":20}`, farm: farm)
  expect summary(tank, farm) == "0.000 L and 0 steps, off target"

  farm.stocks[3].mg_per_l["B"] = 20.001
  expect pumps(plan_for(tank, farm), "magnesium_sulfate")
  expect summary(tank, farm).ends_with("on target")
}

// The water holds calcium, so in the second tank the acid would even end closer.
test "an acid isn't poured in place of water" {
  tank = each(sample_tank(640, after_heat), sample_tank(500, `{"Ca":180}`))
  expect advise(with_stock(sample_farm(), "acid", Map()), tank) == advise(sample_farm(), tank)
}

test "a weak stock doesn't take up room that water alone would leave for rain" {
  farm =
    with_stock(sample_farm(), "extra", Map.of_pairs([("Mg", each(Strength(40), Strength(350)))]))
  expect best_plan(farm, sample_tank(640, after_heat)).predicted.volume_l <= 800
}

type LitersLost = Int where 0 <= it <= 400

// The extra stock has from none to two and a half times the target of each nutrient, or to 25
// times.
test "a tank that has only lost water gets back no more than it lost, whatever stock is on offer" (
  lost: LitersLost,
  percents: [u8; 6],
  is_concentrated: Bool,
) {
  var farm = with_stock(sample_farm(), "extra", Map())
  var tank = sample_tank(Liters(800 - lost))
  scale = if is_concentrated { 10 } else { 1 }
  for at, name in farm.nutrients {
    target = tank.nutrients[name].goal.target.units
    supply = strength_in(farm.water.mg_per_l, name).units
    tank.nutrients[name].measured = MgPerL.units((800 * target - lost * supply) / (800 - lost))
    farm.stocks[5].mg_per_l[name] = MgPerL.units(scale * target * Int(percents[at]) / 100)
  }

  predicted = best_plan(farm, tank).predicted
  expect tank.is_on_target(predicted.mg_per_l) and predicted.volume_l <= 800
}
