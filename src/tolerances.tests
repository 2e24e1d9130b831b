// Tests that a tank is put on target whenever a dose can leave it within nine tenths of every
// tolerance. Each tank is worked out backward from such a dose, so no search is needed to know that
// there is one.
import random
import ./advice
import ./dilution
import ./dose { Dose, Step }
import ./farm { Farm, Goal, Levels, Stock, Water, strength_in }
import ./safety
import ./samples { on_target, sample_farm, sample_tank }
import ./tank { Nutrient, Tank }
import ./units { Liters, MgPerL, Milliliters, Name, Volume, microliters }

// A number from 0 to `most`, which is often 0 or small.
fn any_up_to(edit rng: random.Rng, most: Int) -> Int {
  match rng.below(3) {
    0 => 0
    1 => rng.below(most + 1)
    else => F64(most).pow(rng.float()).to_int_clamped(0, most)
  }
}

// A dose that may take up any part of `volume` microliters. Each stock has a step of its own, and
// brings no more of a nutrient than its target.
fn any_dose(edit rng: random.Rng, farm: Farm, tank: Tank, volume: Int) -> Dose {
  var steps = List<Step>()
  for stock in farm.stocks {
    var most = volume
    for name, strength in stock.mg_per_l {
      most = min(most, volume * tank.nutrients[name].goal.target.units / strength.units)
    }

    pulses = any_up_to(edit rng, most / stock.pulse_ml.units)
    if pulses > 0 { steps.push(Map.of_pairs([(stock.name, pulses)])) }
  }

  water_steps = any_up_to(edit rng, volume / microliters(farm.water.step_l))
  Dose { water_l: farm.water.step_l * water_steps, steps }
}

// A tank like `model`, which some dose leaves within nine tenths of every tolerance. The hardest
// end full, with nutrients right at that limit, so many of these do.
fn any_curable_tank(edit rng: random.Rng, farm: Farm, model: Tank) -> Tank? {
  capacity = microliters(model.levels.capacity_l)
  volume = capacity - any_up_to(edit rng, capacity)
  dose = any_dose(edit rng, farm, model, volume)
  added = dose.final_volume(farm, model) - microliters(model.volume_l)
  var tank = Tank { ..model, volume_l: try Volume.of(Liters.units((volume - added) / 1000)) }

  spread = 1.0 + 3.0 * rng.float()
  for name, nutrient in model.nutrients {
    off = (spread * (2.0 * rng.float() - 1.0)).clamp(-0.9, 0.9)
    strength = F64(nutrient.goal.target.units) + off * F64(nutrient.goal.tolerance.units)
    brought = microliters(dose.water_l) * strength_in(farm.water.mg_per_l, name).units
      + farm.stocks.sum(stock => dose.volume_of(stock) * strength_in(stock.mg_per_l, name).units)
    own = strength * F64(dose.final_volume(farm, tank)) - F64(brought)
    exact = own / F64(microliters(tank.volume_l))
    measured = if off > 0.0 { exact.floor() } else { exact.ceil() }
    tank.nutrients[name].measured = MgPerL.units(try measured.to_int(0, 1_000_000_000))
  }

  if keeps_the_rules(farm, tank, dose) { tank } else { none }
}

// Rules 1, 2, 5 and 7.
fn keeps_the_rules(farm: Farm, tank: Tank, dose: Dose) -> Bool {
  diluted = Dose { water_l: dilution.least_water(farm, tank) }.predict(farm, tank)
  safety.is_safe(farm, tank, dose)
    and safety.stays_under_ceilings(farm, tank, dose)
    and tank.miss(dose.predict(farm, tank).mg_per_l) <= tank.miss(diluted.mg_per_l)
    and farm.stocks.all(stock => dose.volume_of(stock) == 0 or tank.is_fed_by(stock, farm.water))
}

fn is_put_on_target(farm: Farm, tank: Tank) -> Bool {
  advice.advise(farm, tank) is :dose(plan) and tank.is_on_target(plan.predicted.mg_per_l)
}

test "roof-1 is put on target whenever a dose can end within nine tenths" (seed: u32) {
  set_time_limit(120s)
  farm = sample_farm()
  var rng = random.new(seed)
  for stage in farm.stages.keys() {
    model = sample_tank(1000, on_target, stage: stage)
    var tanks = 0
    while tanks < 20 {
      tank = any_curable_tank(edit rng, farm, model) else continue
      expect is_put_on_target(farm, tank)
      tanks += 1
    }
  }
}

// Its stocks overlap, its ceilings may lie inside its tolerances, and its steps of water may be
// huge.
fn any_world(edit rng: random.Rng) -> (Farm, Tank) {
  names = List.filled_by(2 + rng.below(7), i => Name("nutrient-{i}"))
  var water = Water { step_l: Liters.units(100 + any_up_to(edit rng, 2_000_000)), mg_per_l: Map() }
  var nutrients = Map<Name, Nutrient>()
  for name in names {
    target = 1000 + any_up_to(edit rng, 300_000)
    tolerance = target * (3 + rng.below(20)) / 100
    goal = Goal {
      target: MgPerL.units(target),
      tolerance: MgPerL.units(tolerance),
      ceiling: MgPerL.units(target + rng.below(4 * tolerance)),
    }

    nutrients[name] = Nutrient { measured: 0, goal }
    water.mg_per_l[name] = MgPerL.units(any_up_to(edit rng, target / 2))
  }

  var stocks = List<Stock>()
  for i in 0..=rng.below(8) {
    pulse_ml = Milliliters.units(100 + any_up_to(edit rng, 200_000))
    var stock = Stock { name: "stock-{i}", pulse_ml, mg_per_l: Map() }
    for _ in 0..=rng.below(3) {
      name = names[rng.below(names.size)]
      stock.mg_per_l[name] = nutrients[name].goal.target * (2 + rng.below(300))
    }

    stocks.push(stock)
  }

  farm = Farm { nutrients: names, tanks: Map(), stages: Map(), water, stocks, incompatible: [] }
  (farm, Tank { levels: Levels { minimum_l: 2000, capacity_l: 10_000 }, volume_l: 1, nutrients })
}

// README.md's limit: one pulse of every stock, together, brings no more of any nutrient than a
// twentieth of its tolerance in the tank as it was measured.
fn has_fine_pulses(farm: Farm, tank: Tank) -> Bool {
  tank.nutrients.all((name, nutrient) => {
    brought =
      farm.stocks.sum(stock => stock.pulse_ml.units * strength_in(stock.mg_per_l, name).units)
    20 * brought <= microliters(tank.volume_l) * nutrient.goal.tolerance.units
  })
}

test "any tank with fine pulses is put on target whenever a dose can end within nine tenths" (
  seed: u32,
) {
  set_time_limit(120s)
  var rng = random.new(seed), tanks = 0
  while tanks < 20 {
    (farm, model) = any_world(edit rng)
    tank = any_curable_tank(edit rng, farm, model) else continue
    if not has_fine_pulses(farm, tank) { continue }

    expect is_put_on_target(farm, tank)
    tanks += 1
  }
}
