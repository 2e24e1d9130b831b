// Decides what to tell a controller about its tank.
import ./dilution
import ./dose { Dose, Prediction }
import ./farm { Farm, miss_at_tolerance }
import ./rules
import ./safety
import ./search
import ./steps
import ./tank { Tank }
import ./units { Liters, Volume }

// A drain stops at one of this many evenly spaced marks, or at the tank's minimum. One that stopped
// at the last possible drop would be undone by the next reading's noise.
const drain_marks = 20

// A dose, and what it's predicted to make.
pub data Plan { dose: Dose, predicted: Prediction }

// After a drain, the controller measures the tank and asks again.
pub type Advice = dose(Plan) | drain(down_to_l: Volume)

// Advises a dose if that's good enough, and otherwise the smallest drain after which one would be.
pub fn advise(farm: Farm, tank: Tank) -> Advice {
  claim rules.is_good_advice(farm, tank, result)

  // A tank that's on target is left alone, so that a sensor's noise doesn't keep the pumps running.
  if tank.is_on_target(tank.measurements()) { return :dose(checked_plan(farm, tank, Dose {})) }

  minimum = tank.levels.minimum_l
  plan = best_plan(farm, tank)
  if tank.volume_l <= minimum or plan.reaches_targets(farm, tank) { return :dose(plan) }

  deepest = miss_after_deepest_drain(farm, tank)
  if plan.is_good_enough(farm, tank, deepest) { return :dose(plan) }

  var drained = copy tank
  for mark in reverse 1..drain_marks {
    level = Liters.units(tank.levels.capacity_l.units * mark / drain_marks)
    if not minimum < level < tank.volume_l { continue }

    drained.volume_l = level
    if best_plan(farm, drained).is_good_enough(farm, drained, deepest) { return :drain(level) }
  }

  :drain(minimum)
}

// It's none if even that drain would leave a nutrient past its ceiling.
fn miss_after_deepest_drain(farm: Farm, tank: Tank) -> i128? {
  drained = Tank { ..tank, volume_l: tank.levels.minimum_l }
  plan = best_plan(farm, drained)
  if not safety.stays_under_ceilings(farm, drained, plan.dose) { return none }
  tank.miss(plan.predicted.mg_per_l)
}

fn Plan.reaches_targets(self, farm: Farm, tank: Tank) -> Bool {
  safety.stays_under_ceilings(farm, tank, @dose) and tank.is_on_target(@predicted.mg_per_l)
}

// Some targets can't be reached with the farm's stocks at all, so a plan is also good enough if the
// deepest drain would gain no more than one nutrient's tolerance.
fn Plan.is_good_enough(self, farm: Farm, tank: Tank, deepest_miss: i128?) -> Bool {
  if not safety.stays_under_ceilings(farm, tank, @dose) { return false }

  attainable = deepest_miss else return true
  tank.is_on_target(@predicted.mg_per_l)
    or tank.miss(@predicted.mg_per_l) <= attainable + miss_at_tolerance
}

fn best_plan(farm: Farm, tank: Tank) -> Plan {
  claim rules.is_sound(farm, tank, result.dose, result.predicted)
  claim rules.does_no_harm(farm, tank, result.dose, result.predicted)
  claim rules.heads_under_ceilings(farm, tank, result.dose)

  // This is an empty dose unless the tank is past a ceiling.
  diluted = checked_plan(farm, tank, Dose { water_l: dilution.least_water(farm, tank) })
  proof water_alone(farm, tank, diluted)
  if not dilution.is_possible(farm, tank) { return diluted }

  proposal = search.propose(farm, tank)
  dose = Dose { water_l: proposal.water_l, steps: steps.arrange(farm, proposal.pulses) }
  plan = checked_plan(farm, tank, dose)

  // The search works in floats, and its score counts water too, so whether it helped is settled
  // here.
  is_closer = tank.miss(plan.predicted.mg_per_l) < tank.miss(diluted.predicted.mg_per_l)
  if is_closer and safety.stays_under_ceilings(farm, tank, dose) { plan } else { diluted }
}

fn checked_plan(farm: Farm, tank: Tank, dose: Dose) -> Plan {
  proved require rules.has_sound_steps(dose.steps, farm)
    and rules.is_whole_steps(farm, dose.water_l)
  claim identical(result.dose, dose) and rules.is_sound(farm, tank, dose, result.predicted)

  if not safety.is_safe(farm, tank, dose) { panic("the search proposes only safe doses") }
  Plan { dose, predicted: dose.predict(farm, tank) }
}

proof fn water_alone(farm: Farm, tank: Tank, plan: Plan) {
  require plan.dose.steps.is_empty() and rules.is_prediction(plan.predicted, farm, tank, plan.dose)
  claim rules.is_under_ceilings(farm, tank, plan.dose)
    == rules.is_enough_water(farm, tank, plan.dose.water_l.units)
  claim if plan.dose.water_l == 0 {
    rules.miss(tank, plan.predicted.mg_per_l) == rules.measured_miss(tank)
  }

  prove if plan.dose.water_l == 0 {
    every name, nutrient in tank.nutrients {
      rules.listed(plan.predicted.mg_per_l, name) == nutrient.measured.units
    }
  }
}
