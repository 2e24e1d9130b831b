// Tests of which stocks may be pumped.
import ./advice { Plan }
import ./samples { farm_with_sodium, plan_for, sample_farm, sample_tank, summary, with_stock }
import ./units { Name }

fn pumps(plan: Plan, stock: Name) -> Bool { plan.dose.steps.any(step => step.has(stock)) }

test "an acid with a trace of sodium isn't pumped to dilute a tank" {
  farm = farm_with_sodium(2)
  mg_per_l =
    each(`{"N":180,"P":48,"K":252,"Ca":156,"Mg":42,"Fe":2.4,"Na":20}`, `{"Ca":170,"Na":20}`)
  tank = sample_tank(600, mg_per_l, farm: farm)
  plan = plan_for(tank, with_stock(farm, "sulfuric_acid", Map.of_pairs([("Na", 5)])))
  expect not pumps(plan, "sulfuric_acid") and plan == plan_for(tank, farm)
  expect tank.is_on_target(plan.predicted.mg_per_l)
}

test "an acid with a trace of iron isn't pumped in place of the iron chelate" {
  tank = each(sample_tank(600, `{"K":280}`), sample_tank(0, level: 900, stage: "seedling"))
  plan = plan_for(tank, with_stock(sample_farm(), "sulfuric_acid", Map.of_pairs([("Fe", 5)])))
  expect pumps(plan, "iron_chelate") and not pumps(plan, "sulfuric_acid")
  expect plan == plan_for(tank) and tank.is_on_target(plan.predicted.mg_per_l)
}

test "a stock needs ten times the target of the tank's own stage" {
  var farm = sample_farm()
  heading = sample_tank(600, `{"Fe":1.6}`)
  farm.stocks[4].mg_per_l["Fe"] = 20
  expect pumps(plan_for(heading, farm), "iron_chelate")
  expect summary(heading, farm).ends_with("on target")

  farm.stocks[4].mg_per_l["Fe"] = 19.999
  expect summary(heading, farm) == "0.000 L and 0 steps, off target"

  seedlings = sample_tank(600, `{"Fe":0.9}`, stage: "seedling")
  expect pumps(plan_for(seedlings, farm), "iron_chelate")
  expect summary(seedlings, farm).ends_with("on target")
}
