// What water alone can do for a tank that's past a ceiling or short of its level. No stock may go
// in until it's under its ceilings.
import ./dose { WaterVolume }
import ./farm { Farm, strength_in }
import ./rules
import ./tank { Nutrient, Tank }
import ./units { Liters, Name }

// Whether the water that fits can bring every nutrient down to its ceiling.
pub fn is_possible(farm: Farm, tank: Tank) -> Bool {
  claim result == rules.can_dilute(farm, tank)
  claim result or rules.is_past_a_ceiling(tank)
  claim does_water_dilute(farm, tank)

  steps_needed(farm, tank) <= steps_that_fit(farm, tank)
}

// The least water that brings every nutrient down to its ceiling and reaches the level, or else all
// that fits.
pub fn least_water(farm: Farm, tank: Tank) -> WaterVolume {
  claim rules.is_least_water(farm, tank, result)
  claim result == 0 or rules.is_past_a_ceiling(tank) or rules.is_due_a_fill(farm, tank)

  steps = if is_possible(farm, tank) {
    max(steps_needed(farm, tank), steps_up_to(farm, tank, tank.fill_to_l else tank.volume_l))
  } else {
    steps_that_fit(farm, tank)
  }

  farm.water.step_l * steps
}

// The steps that have to go in before any stock, or else all that fit. They needn't reach the
// level, since stock counts toward that too.
pub fn steps_before_stock(farm: Farm, tank: Tank) -> Int {
  if tank.volume_l == 0 { return 1 }
  min(steps_needed(farm, tank), steps_that_fit(farm, tank))
}

fn steps_that_fit(farm: Farm, tank: Tank) -> Int { steps_up_to(farm, tank, tank.limits.capacity_l) }

fn steps_up_to(farm: Farm, tank: Tank, volume_l: Liters) -> Int {
  max(volume_l.units - tank.volume_l.units, 0) / farm.water.step_l.units
}

fn steps_needed(farm: Farm, tank: Tank) -> Int {
  claim does_water_dilute(farm, tank)
  claim result >= 0 and are_enough_steps(farm, tank, result)
  claim result == 0
    or (rules.is_past_a_ceiling(tank) and not are_enough_steps(farm, tank, result - 1))

  var needed = 0
  for name, nutrient in tank.nutrients {
    invariant needed >= 0
    invariant every done, checked in tank.nutrients {
      _rest.has(done)
        or (relief(farm, done, checked) > 0
          and surplus(tank, checked) <= needed * relief(farm, done, checked))
    }

    invariant needed == 0
      or (rules.is_past_a_ceiling(tank) and not are_enough_steps(farm, tank, needed - 1))

    if relief(farm, name, nutrient) <= 0 { panic("the tables' water is below every ceiling") }
    needed = max(needed, surplus(tank, nutrient).ceil_div(relief(farm, name, nutrient)))
  }

  needed
}

// The amount of a nutrient that's above its ceiling, in nanograms.
fn surplus(tank: Tank, nutrient: Nutrient) -> Int {
  tank.volume_l.units * (nutrient.measured.units - nutrient.goal.ceiling.units)
}

// How much of that surplus a step of water makes room for.
fn relief(farm: Farm, name: Name, nutrient: Nutrient) -> Int {
  farm.water.step_l.units
    * (nutrient.goal.ceiling.units - strength_in(farm.water.mg_per_l, name).units)
}

pub spec fn does_water_dilute(farm: Farm, tank: Tank) -> Bool {
  every name, nutrient in tank.nutrients {
    rules.listed(farm.water.mg_per_l, name) < nutrient.goal.ceiling.units
  }
}

spec fn are_enough_steps(farm: Farm, tank: Tank, steps: Int) -> Bool {
  rules.is_enough_water(farm, tank, steps * farm.water.step_l.units)
}
