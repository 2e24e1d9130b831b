// Tests of which stocks may be pumped.
import ./advice { Plan, advise }
import ./farm { Contents, Farm, Stock }
import ./samples { farm_with_sodium, heading_tank, on_target, sample_farm, sample_tank }
import ./tank { Tank }
import ./units { Name }

fn with_acid(take farm: Farm, mg_per_l: Contents) -> Farm {
  farm.stocks.push(Stock { name: "sulfuric_acid", pulse_ml: 5, mg_per_l })
  farm
}

fn on_target_plan(farm: Farm, tank: Tank) -> Plan {
  :dose(plan) = advise(farm, tank) else panic("the tank was drained")
  expect tank.is_on_target(plan.predicted.mg_per_l)
  plan
}

fn pumps(plan: Plan, stock: Name) -> Bool { plan.dose.steps.any(step => step.has(stock)) }

test "an acid with a trace of sodium isn't pumped to dilute a tank" {
  farm = farm_with_sodium(2)
  tank = heading_tank(
    farm,
    600,
    each(`{"N":180,"P":48,"K":252,"Ca":156,"Mg":42,"Fe":2.4,"Na":20}`, `{"Ca":170,"Na":20}`),
  )

  plan = on_target_plan(with_acid(farm, Map.of_pairs([("Na", 5)])), tank)
  expect not pumps(plan, "sulfuric_acid") and plan == on_target_plan(farm, tank)
}

test "an acid with a trace of iron isn't pumped in place of the iron chelate" {
  farm = sample_farm()
  fresh = Tank { ..sample_tank(0, `{}`, stage: "seedling"), fill_to_l: 900 }
  tank = each(heading_tank(farm, 600, `{"K":280}`), fresh)
  plan = on_target_plan(with_acid(farm, Map.of_pairs([("Fe", 5)])), tank)
  expect pumps(plan, "iron_chelate") and not pumps(plan, "sulfuric_acid")
  expect plan == on_target_plan(farm, tank)
}

test "a stock needs ten times the target of the tank's own stage" {
  var farm = sample_farm()
  heading = heading_tank(farm, 600, `{"Fe":1.6}`)
  farm.stocks[4].mg_per_l["Fe"] = 20
  expect pumps(on_target_plan(farm, heading), "iron_chelate")

  farm.stocks[4].mg_per_l["Fe"] = 19.999
  :dose(plan) = advise(farm, heading) else panic("the tank was drained")
  expect plan.dose.water_l == 0 and plan.dose.steps.is_empty()
  expect not heading.is_on_target(plan.predicted.mg_per_l)

  seedlings =
    sample_tank(600, `{"N":90,"P":25,"K":120,"Ca":85,"Mg":20,"Fe":0.9}`, stage: "seedling")
  expect pumps(on_target_plan(farm, seedlings), "iron_chelate")
}
