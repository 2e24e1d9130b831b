// Tests that a tank is put on target whenever a dose can leave it within nine tenths of every
// tolerance, and kept to its level if that dose is. Each tank is worked out backward from such a
// dose, so no search is needed to know that there is one.
import random
import ./advice
import ./dilution
import ./dose { Dose, Step }
import ./farm { Contents, Farm, Goal, Limits, Stock, Water, strength_in }
import ./safety
import ./samples { farm_with_sodium, large_tank, on_target, sample_farm, sample_tank, summary }
import ./tank { Nutrient, Tank }
import ./units { Liters, MgPerL, Milliliters, Name, Strength, Volume, microliters }

// A number from 0 to `most`, which is often 0 or small.
fn any_up_to(edit rng: random.Rng, most: Int) -> Int {
  match rng.below(3) {
    0 => 0
    1 => rng.below(most + 1)
    else => F64(most).pow(rng.float()).to_int_clamped(0, most)
  }
}

// A dose that may take up any part of `volume` microliters. Each stock has a step of its own, and
// brings no more of a nutrient than its target, or of an unwanted salt than its ceiling.
fn any_dose(edit rng: random.Rng, farm: Farm, tank: Tank, volume: Int) -> Dose {
  var steps = List<Step>()
  for stock in farm.stocks {
    var most = volume
    for name, strength in stock.mg_per_l {
      Goal { target, ceiling, .. } = tank.nutrients[name].goal
      limit = if target > 0 { target } else { ceiling }
      most = min(most, volume * limit.units / strength.units)
    }

    pulses = any_up_to(edit rng, most / stock.pulse_ml.units)
    if pulses > 0 { steps.push(Map.of_pairs([(stock.name, pulses)])) }
  }

  water_steps = any_up_to(edit rng, volume / microliters(farm.water.step_l))
  Dose { water_l: farm.water.step_l * water_steps, steps }
}

// The highest reading from which a dose keeps a nutrient under its ceiling, in any pump order.
fn highest_safe_reading(farm: Farm, tank: Tank, dose: Dose, name: Name) -> F64 {
  ceiling = tank.nutrients[name].goal.ceiling
  provided = microliters(dose.water_l) * (ceiling - strength_in(farm.water.mg_per_l, name)).units
  used = farm.stocks.sum(stock => dose.volume_of(stock) * safety.excess(stock, name, ceiling))
  F64(ceiling.units + (provided - used).floor_div(microliters(tank.volume_l)))
}

// A tank like `model`, and a dose that leaves it within nine tenths of every tolerance. The hardest
// end full, with nutrients right at that limit and salts at their ceilings, so many of these do.
fn any_cure(edit rng: random.Rng, farm: Farm, model: Tank) -> (Tank, Dose)? {
  capacity = microliters(model.limits.capacity_l)
  volume = capacity - any_up_to(edit rng, capacity)
  dose = any_dose(edit rng, farm, model, volume)
  added = dose.final_volume(farm, model) - microliters(model.volume_l)
  var tank = Tank { ..model, volume_l: try Volume.of(Liters.units((volume - added) / 1000)) }

  spread = 1.0 + 3.0 * rng.float()
  for name, nutrient in model.nutrients {
    off = (spread * (2.0 * rng.float() - 1.0)).clamp(-0.9, 0.9)
    strength = F64(nutrient.goal.target.units) + off * F64(nutrient.goal.tolerance.units)
    brought = microliters(dose.water_l) * strength_in(farm.water.mg_per_l, name).units
      + farm.stocks.sum(stock => dose.volume_of(stock) * strength_in(stock.mg_per_l, name).units)
    own = strength * F64(dose.final_volume(farm, tank)) - F64(brought)
    exact = own / F64(microliters(tank.volume_l))
    var measured = if off > 0.0 { exact.floor() } else { exact.ceil() }
    if nutrient.goal.target == 0 {
      measured = min(measured, highest_safe_reading(farm, tank, dose, name))
    }

    tank.nutrients[name].measured = MgPerL.units(try measured.to_int(0, 1_000_000_000))
  }

  (tank, dose)
}

fn any_curable_tank(edit rng: random.Rng, farm: Farm, model: Tank) -> Tank? {
  (tank, dose) = try any_cure(edit rng, farm, model)
  if keeps_the_rules(farm, tank, dose) { tank } else { none }
}

// The same for an empty tank. It has no readings to work out, so its targets are moved instead.
fn any_fresh_cure(edit rng: random.Rng, farm: Farm, model: Tank) -> (Tank, Dose)? {
  capacity = microliters(model.limits.capacity_l)
  volume = capacity - any_up_to(edit rng, capacity)
  var dose = any_dose(edit rng, farm, model, volume)
  room = volume - farm.stocks.sum(stock => dose.volume_of(stock))
  dose.water_l = farm.water.step_l * max(room / microliters(farm.water.step_l), 1)

  var tank = Tank { ..model, volume_l: 0, fill_to_l: model.limits.capacity_l }
  spread = 1.0 + 3.0 * rng.float()
  for name, strength in dose.predict(farm, tank).mg_per_l {
    goal = model.nutrients[name].goal
    off = (spread * (2.0 * rng.float() - 1.0)).clamp(-0.9, 0.9)
    target = strength - MgPerL.units(try (off * F64(goal.tolerance.units - 1)).to_int())
    if target <= strength_in(farm.water.mg_per_l, name) { return none }

    moved = Goal { ..goal, target, ceiling: target + goal.ceiling - goal.target }
    tank.nutrients[name] = Nutrient { measured: 0, goal: moved }
  }

  (tank, dose)
}

// Where the dose that a tank was worked out from ends.
type Ending = at_level | above_level

// A level that a dose of `volume` microliters reaches. It's often the highest or the lowest.
fn any_level(edit rng: random.Rng, water: Water, volume: Int, ending: Ending) -> Volume? {
  exact = volume.ceil_div(1000)
  (lowest, highest) = match ending {
    :at_level => (exact, exact + water.step_l.units - 1)
    :above_level => (0, exact - 1)
  }

  gap = any_up_to(edit rng, highest - lowest)
  Volume.of(Liters.units(if rng.below(2) == 0 { lowest + gap } else { highest - gap }))
}

// A tank that's due a fill, and that some dose for its level leaves within nine tenths.
fn any_fill(
  edit rng: random.Rng,
  farm: Farm,
  model: Tank,
  is_empty: Bool,
  ending: Ending,
) -> Tank? {
  cure = if is_empty {
    any_fresh_cure(edit rng, farm, model)
  } else {
    any_cure(edit rng, farm, model)
  }

  (low, dose) = try cure
  level = try any_level(edit rng, farm.water, dose.final_volume(farm, low), ending)
  if not low.limits.can_fill_to(level, farm.water) { return none }

  tank = Tank { ..low, fill_to_l: level }
  if tank.is_due_a_fill(farm.water) and keeps_the_rules(farm, tank, dose) { tank } else { none }
}

// Rules 1, 2, 5, 7, 11 and 12.
fn keeps_the_rules(farm: Farm, tank: Tank, dose: Dose) -> Bool {
  diluted = Dose { water_l: dilution.least_water(farm, tank) }.predict(farm, tank)
  safety.is_safe(farm, tank, dose)
    and safety.stays_under_ceilings(farm, tank, dose)
    and tank.miss(dose.predict(farm, tank).mg_per_l) <= tank.miss(diluted.mg_per_l)
    and farm.stocks.all(stock => dose.volume_of(stock) == 0 or tank.is_fed_by(stock, farm.water))
}

fn is_put_on_target(farm: Farm, tank: Tank) -> Bool {
  advice.advise(farm, tank) is :dose(plan) and tank.is_on_target(plan.predicted.mg_per_l)
}

test "roof-1 is put on target whenever a dose can end within nine tenths" (seed: u32) {
  set_time_limit(120s)
  farm = sample_farm()
  var rng = random.new(seed)
  for stage in farm.stages.keys() {
    model = sample_tank(1000, on_target, stage: stage)
    var tanks = 0
    while tanks < 20 {
      tank = any_curable_tank(edit rng, farm, model) else continue
      expect is_put_on_target(farm, tank)
      tanks += 1
    }
  }
}

// Its stocks overlap, its ceilings may lie inside its tolerances, and its steps of water may be
// huge.
fn any_world(edit rng: random.Rng) -> (Farm, Tank) {
  names = List.filled_by(2 + rng.below(7), i => Name("nutrient-{i}"))
  var water = Water { step_l: Liters.units(100 + any_up_to(edit rng, 2_000_000)), mg_per_l: Map() }
  var nutrients = Map<Name, Nutrient>()
  for name in names {
    target = 1000 + any_up_to(edit rng, 300_000)
    tolerance = target * (3 + rng.below(20)) / 100
    goal = Goal {
      target: MgPerL.units(target),
      tolerance: MgPerL.units(tolerance),
      ceiling: MgPerL.units(target + rng.below(4 * tolerance)),
    }

    nutrients[name] = Nutrient { measured: 0, goal }
    water.mg_per_l[name] = MgPerL.units(any_up_to(edit rng, target / 2))
  }

  var stocks = List<Stock>()
  for i in 0..=rng.below(8) {
    pulse_ml = Milliliters.units(100 + any_up_to(edit rng, 200_000))
    var stock = Stock { name: "stock-{i}", pulse_ml, mg_per_l: Map() }
    for _ in 0..=rng.below(3) {
      name = names[rng.below(names.size)]
      stock.mg_per_l[name] = nutrients[name].goal.target * (2 + rng.below(300))
    }

    stocks.push(stock)
  }

  farm = Farm { nutrients: names, tanks: Map(), stages: Map(), water, stocks, incompatible: [] }
  (farm, Tank { limits: Limits { minimum_l: 2000, capacity_l: 10_000 }, volume_l: 1, nutrients })
}

// README.md's limit: one pulse of every stock, together, brings no more of any nutrient than a
// twentieth of its tolerance in the tank at its level, or else as it was measured.
fn has_fine_pulses(farm: Farm, tank: Tank) -> Bool {
  tank.nutrients.all((name, nutrient) => {
    brought =
      farm.stocks.sum(stock => stock.pulse_ml.units * strength_in(stock.mg_per_l, name).units)
    20 * brought <= microliters(tank.fill_to_l else tank.volume_l) * nutrient.goal.tolerance.units
  })
}

test "any tank with fine pulses is put on target whenever a dose can end within nine tenths" (
  seed: u32,
) {
  set_time_limit(120s)
  var rng = random.new(seed), tanks = 0
  while tanks < 20 {
    (farm, model) = any_world(edit rng)
    tank = any_curable_tank(edit rng, farm, model) else continue
    if not has_fine_pulses(farm, tank) { continue }

    expect is_put_on_target(farm, tank)
    tanks += 1
  }
}

// Rule 10, for a fill. It only has to keep to its level if the known dose does.
fn is_filled_on_target(farm: Farm, tank: Tank, ending: Ending) -> Bool {
  advice.advise(farm, tank) is :dose(plan)
    and tank.is_on_target(plan.predicted.mg_per_l)
    and tank.fill_to_l is some(level)
    and (ending is :above_level or plan.predicted.volume_l.units <= microliters(level))
}

test "roof-1 is filled on target, and kept to its level, whenever a dose can do that" (seed: u32) {
  set_time_limit(120s)
  farm = sample_farm()
  var rng = random.new(seed), tanks = 0
  models = farm.stages.keys().map(stage => sample_tank(1000, on_target, stage: stage))
  while tanks < 16 {
    ending = Ending.all[tanks % 2]
    tank = any_fill(edit rng, farm, models[rng.below(2)], tanks < 4, ending) else continue
    expect is_filled_on_target(farm, tank, ending)
    tanks += 1
  }
}

test "any tank with fine pulses is filled on target, and kept to its level, whenever a dose can" (
  seed: u32,
) {
  set_time_limit(120s)
  var rng = random.new(seed), tanks = 0
  while tanks < 16 {
    (farm, model) = any_world(edit rng)
    ending = Ending.all[tanks % 2]
    tank = any_fill(edit rng, farm, model, tanks < 4, ending) else continue
    if not has_fine_pulses(farm, tank) { continue }

    expect is_filled_on_target(farm, tank, ending)
    tanks += 1
  }
}

// Adds salts that the crop doesn't want. Some stocks have more of one than its ceiling, by anything
// from a trace up.
fn add_salts(edit rng: random.Rng, edit farm: Farm, edit model: Tank) {
  for i in 0..=rng.below(2) {
    name = Name("salt-{i}")
    ceiling = 1000 + any_up_to(edit rng, 200_000)
    tolerance = ceiling * (30 + rng.below(300)) / 100
    goal = Goal { target: 0, tolerance: MgPerL.units(tolerance), ceiling: MgPerL.units(ceiling) }
    model.nutrients[name] = Nutrient { measured: 0, goal }
    farm.nutrients.push(name)
    farm.water.mg_per_l[name] = MgPerL.units(rng.below(min(ceiling, tolerance)))
    for edit stock in farm.stocks {
      if rng.below(2) == 0 { continue }

      surplus = any_up_to(edit rng, ceiling * 10.pow(rng.below(4)))
      stock.mg_per_l[name] = MgPerL.units(ceiling + surplus)
    }
  }
}

test "salts in the stocks and the water cost no on-target dose, and no room for rain" {
  set_time_limit(120s)
  roof = (sample_farm(), sample_tank(1000, on_target))
  var rng = random.new(1), tanks = 0
  while tanks < 3000 {
    world = if rng.below(2) == 0 { copy roof } else { any_world(edit rng) }
    var farm = world.0, model = world.1
    add_salts(edit rng, edit farm, edit model)

    if tanks % 2 == 0 {
      tank = any_curable_tank(edit rng, farm, model) else continue
      if not has_fine_pulses(farm, tank) { continue }
      expect is_put_on_target(farm, tank)
    } else {
      ending = Ending.all[rng.below(2)]
      tank = any_fill(edit rng, farm, model, false, ending) else continue
      if not has_fine_pulses(farm, tank) { continue }
      expect is_filled_on_target(farm, tank, ending)
    }

    tanks += 1
  }
}

// Water has to get this tank under the sodium ceiling, and then make room for the chelate's.
test "a tank that's past a ceiling gets a stock that holds a little of that salt" {
  var farm = farm_with_sodium(20)
  farm.stocks[4].mg_per_l["Na"] = 450
  expect is_put_on_target(farm, sample_tank(750, `{"Na":59.8}`, farm: farm))
}

test "a fill that's past a ceiling keeps to its level, though a stock holds that salt" {
  var farm = farm_with_sodium(20)
  farm.stocks[4].mg_per_l["Na"] = 450
  tank = sample_tank(720, `{"Fe":1.8,"Na":57.3}`, level: 900, farm: farm)
  expect is_filled_on_target(farm, tank, :at_level)
  expect advice.advise(farm, tank) is :dose(plan) and plan.predicted.volume_l > 899.5
}

// From `least` to `most` thousandths of a tolerance above `from`.
fn any_offset(edit rng: random.Rng, from: MgPerL, goal: Goal, least: Int, most: Int) -> Strength {
  from + MgPerL.units(goal.tolerance.units * (least + rng.below(most - least + 1)) / 1000)
}

// A tank that's just short of its first nutrient and has plenty of the rest. The water is much the
// same, and each stock brings every nutrient, so no dose ends much closer.
fn any_hard_water_world(edit rng: random.Rng) -> (Farm, Tank) {
  names = List.filled_by(2 + rng.below(3), i => Name("nutrient-{i}"))
  var water = Water { step_l: Liters.units(100 + any_up_to(edit rng, 2_000_000)), mg_per_l: Map() }
  var nutrients = Map<Name, Nutrient>()
  for at, name in names {
    goal = Goal { target: 100, tolerance: MgPerL(3 + rng.below(20)), ceiling: 150 }
    (least, most) = if at == 0 { (-1100, -1001) } else { (300, 1000) }
    measured = any_offset(edit rng, goal.target, goal, least, most)
    nutrients[name] = Nutrient { measured, goal }
    water.mg_per_l[name] = any_offset(edit rng, measured, goal, -200, 300)
  }

  stocks = List.filled_by(1 + rng.below(3), i => Stock {
    name: "stock-{i}",
    pulse_ml: Milliliters.units(100 + any_up_to(edit rng, 200_000)),
    mg_per_l: Map.of(names, name => (name, Strength(MgPerL(1000 + rng.below(50_000))))),
  })

  farm = Farm { nutrients: names, tanks: Map(), stages: Map(), water, stocks, incompatible: [] }
  limits = Limits { minimum_l: 2000, capacity_l: 10_000 }
  (farm, Tank { limits, volume_l: Liters(1000 + rng.below(8000)), nutrients })
}

fn ends_within_nine_tenths(farm: Farm, tank: Tank, dose: Dose) -> Bool {
  dose.predict(farm, tank).mg_per_l.all((name, strength) => {
    goal = tank.nutrients[name].goal
    10 * (strength - goal.target).units.abs() <= 9 * goal.tolerance.units
  })
}

// Working backward seldom gives such a tank, so here the dose is drawn afterward.
test "a tank is put on target even if that takes most of its room, and ends little closer" {
  set_time_limit(120s)
  var rng = random.new(1), tanks = 0
  while tanks < 3000 {
    (farm, tank) = any_hard_water_world(edit rng)
    dose = any_dose(edit rng, farm, tank, microliters(tank.limits.capacity_l - tank.volume_l))
    if not ends_within_nine_tenths(farm, tank, dose) { continue }
    if not keeps_the_rules(farm, tank, dose) or not has_fine_pulses(farm, tank) { continue }

    expect is_put_on_target(farm, tank)
    tanks += 1
  }
}

// The stock would take less room, but its chloride leaves the tank further off overall.
test "hard water alone puts a tank on target where no stock can" {
  supply: Contents = Map.of_pairs([("Ca", 117), ("Cl", 9)])
  strengths: Contents = Map.of_pairs([("Ca", 36_000), ("Cl", 64_000)])
  farm = Farm {
    ..sample_farm(),
    water: Water { step_l: 0.5, mg_per_l: supply },
    stocks: [Stock { name: "calcium_chloride", pulse_ml: 1, mg_per_l: strengths }],
    incompatible: [],
  }

  calcium = each(MgPerL(114.7), MgPerL(114.9))
  nutrients: Map<Name, Nutrient> = Map.of_pairs([
    ("Ca", Nutrient { measured: calcium, goal: Goal { target: 130, tolerance: 15, ceiling: 190 } }),
    ("Cl", Nutrient { measured: 9, goal: Goal { target: 0, tolerance: 15, ceiling: 50 } }),
  ])

  expect is_put_on_target(farm, Tank { ..sample_tank(210, on_target), nutrients })
}

// This records a limit of rule 10, and isn't an answer to protect. Only one dose ends within nine
// tenths: it reaches the level by 0.021 mL, with A just under its ceiling. The search adds a step
// of water instead, which takes B off target. Ruling such misses out would take a search of every
// count of every stock. If a better search finds this dose, expect that, and update README.md.
test "a known miss: a fill that only one exact dose would put on target" {
  farm = Farm {
    ..sample_farm(),
    water: Water { step_l: 1215.921, mg_per_l: Map() },
    stocks: [
      Stock { name: "a", pulse_ml: 89.654, mg_per_l: Map.of_pairs([("A", 203)]) },
      Stock { name: "b", pulse_ml: 46.525, mg_per_l: Map.of_pairs([("A", 201), ("C", 241.629)]) },
    ],
    incompatible: [],
  }

  tank = large_tank(3488.062, 4720.697, [
    ("A", 0.195, 1, 0.18, 1.154),
    ("B", 166.341, 197.55, 35.559, 249.438),
    ("C", 0.207, 1.011, 0.222, 1.236),
  ])

  exact = Dose { steps: [Map.of_pairs([("a", 24), ("b", 313)])] }
  expect keeps_the_rules(farm, tank, exact) and ends_within_nine_tenths(farm, tank, exact)
  expect exact.predict(farm, tank).volume_l <= 4720.697 and has_fine_pulses(farm, tank)

  advised = summary(tank, farm)
  expect advised.starts_with("1215.921 L") and advised.ends_with("off target, above the level")
}
