// Tests of the advice for a tank that has a level.
import json
import ./advice { advise }
import ./dose { Dose }
import ./farm { Contents, Farm, Goal, Limits, Stock, Water }
import ./plans { Plan }
import ./samples {
  after_heat, after_rain, large_tank, on_target, plan_for, sample_farm, sample_tank, summary,
}
import ./units { Liters, Name, Strength, Volume }

fn farm_without_iron() -> Farm {
  var farm = sample_farm()
  farm.stocks.retain(stock => stock.name != "iron_chelate")
  farm.incompatible.retain(pair => pair.0 != "iron_chelate")
  farm
}

test "a tank that's on target is topped up, with stock to keep it close" {
  tank = sample_tank(50, level: 800)
  expect summary(tank).ends_with("on target, at the level")
  expect tank.miss(plan_for(tank).predicted.mg_per_l) < 100_000
  expect plan_for(sample_tank(50, on_target)).dose == Dose {}
}

test "a crop that moves on to heading is filled at its new targets" {
  tank = sample_tank(600, `{"N":90,"P":25,"K":120,"Ca":85,"Mg":20,"Fe":1.2}`, level: 900)
  Plan { dose, predicted } = plan_for(tank)
  expect dose.water_l == 292.5
  expect json.encode(dose.steps)
    == `[{"calcium_nitrate":428,"potassium_nitrate":466,"iron_chelate":393},`
      + `{"potassium_phosphate":185,"magnesium_sulfate":192}]`
  expect tank.is_on_target(predicted.mg_per_l) and predicted.volume_l == 899.8375
}

test "a fill is due only if a whole step of water fits under the level" {
  expect summary(sample_tank(799.5, level: 800)).ends_with("on target, at the level")
  expect plan_for(sample_tank(799.501, level: 800)).dose == Dose {}
  expect plan_for(sample_tank(950, level: 800)).dose == Dose {}
}

test "a top-up that water leaves within a tenth of every tolerance runs no pump" {
  top_ups: List<(Volume, Volume)> = [(799.5, 0.5), (799, 1), (799.3, 0.5), (792.5, 7.5)]
  for (volume_l, water_l) in top_ups {
    expect plan_for(sample_tank(volume_l, level: 800)).dose == Dose { water_l }
  }

  predicted = plan_for(sample_tank(799.5, level: 800)).predicted
  expect predicted.volume_l == 800
  expect predicted.mg_per_l["N"] == 149.906 and predicted.mg_per_l["K"] == 209.869
  expect plan_for(sample_tank(792.5, level: 800)).predicted.mg_per_l["K"] == 208.031
}

// A tenth of potassium's tolerance is 2 mg/L. Water alone would make it 207.9, 208 and 207.999.
test "a top-up that water leaves any further off has stock" {
  expect not plan_for(sample_tank(792, level: 800)).dose.steps.is_empty()

  var tank = sample_tank(799.5, level: 800)
  tank.nutrients["K"].measured = 208.13
  expect plan_for(tank).dose == Dose { water_l: 0.5 }

  tank.nutrients["K"].measured = 208.129
  expect not plan_for(tank).dose.steps.is_empty()
}

// A tenth of a seedling's tolerance for potassium is 1.2 mg/L.
test "a fresh fill runs no pump if the water is within a tenth already" {
  var farm = sample_farm()
  farm.water.mg_per_l =
    contents([("N", 90), ("P", 25), ("K", 118.8), ("Ca", 85), ("Mg", 20), ("Fe", 1.2)])
  fresh = sample_tank(0, level: 900, stage: "seedling")
  expect plan_for(fresh, farm).dose == Dose { water_l: 900 }

  farm.water.mg_per_l["K"] = 118.799
  expect plan_for(fresh, farm).dose
    == Dose { water_l: 899.5, steps: [Map.of_pairs([("potassium_nitrate", 5)])] }
}

// The water that fits would make 210.0004 of the second reading, which is predicted as 210.000.
test "water alone may pass the level to get under a ceiling, but has to get under it" {
  var tank = sample_tank(400, level: 900)
  tank.nutrients.retain((name, _) => name == "K")
  tank.nutrients["K"].goal.ceiling = 210
  tank.nutrients["K"].measured = 525
  expect plan_for(tank).dose == Dose { water_l: 600 }

  tank.nutrients["K"].measured = 525.001
  expect advise(sample_farm(), tank) == :drain(350)
}

test "a tank that's due no fill gets the dose that it would with no level" {
  mg_per_l = each(after_rain, after_heat)
  tank = sample_tank(640, mg_per_l, level: each(Liters(200.5), Liters(640.499)))
  expect plan_for(tank) == plan_for(sample_tank(640, mg_per_l))
}

test "a fill that can be on target at the level doesn't pass it to end closer" {
  strong = `{"K":260}`
  expect plan_for(sample_tank(300, strong)).dose.water_l == 442
  expect summary(sample_tank(300, strong, level: 500)).ends_with("on target, at the level")
}

test "the nutrients come before the room for rain" {
  strong = sample_tank(700, `{"N":195,"P":52,"K":273,"Ca":169,"Mg":45.5,"Fe":2.6}`, level: 750)
  expect summary(strong).ends_with("on target, above the level")
  expect plan_for(sample_tank(203, `{"Fe":20}`, level: 600)).dose == Dose { water_l: 797 }
}

test "a tank that has to be drained is then filled" {
  expect summary(sample_tank(900, `{"Fe":6}`, level: 950)) == "drain to 350.000"
  expect summary(sample_tank(350, `{"Fe":6}`, level: 950)).ends_with("on target, at the level")
}

test "a tank is filled even if the stocks can't keep up" {
  tank = sample_tank(300, level: 900)
  expect summary(tank, farm_without_iron()).ends_with("off target, at the level")
  expect plan_for(tank, farm_without_iron()).predicted.mg_per_l["Fe"] <= 0.667
}

// With no level, a drain makes room for stock. With one, the refill would wash out the iron.
test "a drain is weighed by the fill that would follow it" {
  weak = `{"N":120,"P":40,"K":170,"Ca":110,"Mg":35,"Fe":2}`
  expect advise(farm_without_iron(), sample_tank(1000, weak)) == :drain(950)
  expect plan_for(sample_tank(1000, weak, level: 1000), farm_without_iron()).dose == Dose {}
}

// This stock is ready to use, so any water only takes the tank further from its targets. It's
// strong enough to be pumped because of its iron, which hardly matters to this crop.
test "an empty tank gets a step of water before any stock" {
  ready = Stock { name: "ready", pulse_ml: 100, mg_per_l: sample_tank(1, on_target).measurements() }
  farm = Farm { ..sample_farm(), stocks: [ready], incompatible: [] }
  var tank = sample_tank(0, level: 300)
  tank.nutrients["Fe"].goal = Goal { target: 0.2, tolerance: 100, ceiling: 3.5 }
  expect summary(tank, farm).ends_with("on target, at the level")
  expect plan_for(tank, farm).dose.water_l == 0.5
}

test "with no stocks at all, an empty tank gets water up to its level" {
  farm = Farm { ..sample_farm(), stocks: [], incompatible: [] }
  expect plan_for(sample_tank(0, level: 300.4), farm).dose == Dose { water_l: 300 }
}

fn contents(strengths: [(Name, Strength)]) -> Contents { Map.of_pairs(strengths) }

fn farm_with_fine_pumps(water: Water, strengths: [Contents]) -> Farm {
  var stocks = List<Stock>()
  for at, mg_per_l in strengths { stocks.push(Stock { name: "{at}", pulse_ml: 0.1, mg_per_l }) }
  Farm { ..sample_farm(), water, stocks, incompatible: [] }
}

// --- A fill's last drops ---
// In each test here, the best dose only just reaches the level, and a step more would be off
// target.

test "stock makes up the last drops where a step of water is too much" {
  water = Water { step_l: 126.307, mg_per_l: contents([("N", 0.085), ("K", 0.306)]) }
  farm = farm_with_fine_pumps(water, [contents([("N", 46)])])
  tank = large_tank(3516.133, 4223.974, [("N", 0.259, 1, 0.1, 1.321), ("K", 0.996, 1, 0.12, 1.131)])
  expect summary(tank, farm).ends_with("on target, at the level")
}

test "a fill that ends at a ceiling doesn't need a step of water for its last drops" {
  supply = contents([("N", 0.07), ("P", 28.377), ("K", 0.84), ("Ca", 0.058), ("Mg", 0.005)])
  farm = farm_with_fine_pumps(Water { step_l: 941.838, mg_per_l: supply }, [
    contents([("P", 9606.421), ("K", 1396.084), ("Ca", 2798.625)]),
    contents([("P", 50_109.169), ("Ca", 5559.935)]),
  ])

  tank = large_tank(5193.061, 8962.692, [
    ("N", 458.101, 256.342, 53.831, 355.319),
    ("P", 394.535, 259.633, 38.944, 312.448),
    ("K", 14.199, 9.433, 0.565, 10.9),
    ("Ca", 56.516, 37.315, 1.865, 37.703),
    ("Mg", 1.502, 1.01, 0.04, 1.112),
  ])

  expect summary(tank, farm).ends_with("on target, at the level")
}

// Iron is at its ceiling, so sparing one of its large pulses would take too much of the other
// stock.
test "a fill's last drops are no more than it needs" {
  supply = contents([("N", 1.115), ("P", 1.086), ("Fe", 0.491)])
  var farm = farm_with_fine_pumps(Water { step_l: 1113.191, mg_per_l: supply }, [
    contents([("Fe", 114)]),
    contents([("N", 22_294.684), ("K", 9171.544)]),
  ])

  farm.stocks[0].pulse_ml = 179.077
  farm.stocks[1].pulse_ml = 0.106
  tank = large_tank(2009.665, 3130.025, [
    ("N", 41.001, 94.469, 10.391, 114.209),
    ("P", 53.867, 55.461, 2.218, 56.666),
    ("K", 22.847, 43.262, 2.595, 48.393),
    ("Fe", 0.954, 1, 0.2, 1.076),
  ])

  expect summary(tank, farm).ends_with("on target, at the level")
}

// Both nutrients end at their ceilings. The fine stock has more iron, so it can't make up for
// rounding the other down.
test "a stock is rounded up where no other can make up a fill's last drops" {
  water = Water { step_l: 1144.541, mg_per_l: contents([("Fe", 0.031)]) }
  var farm = farm_with_fine_pumps(water, [
    contents([("Fe", 152)]),
    contents([("K", 25_550.216), ("Fe", 117)]),
  ])

  farm.stocks[1].pulse_ml = 179.409
  tank = large_tank(4949.7, 6121.564, [
    ("Fe", 0.178, 1, 0.11, 1.009),
    ("K", 210.73, 209.428, 31.414, 212.567),
  ])

  expect summary(tank, farm).ends_with("on target, at the level")
}
