// Decides what to tell a controller about its tank.
import ./dose { Dose, Prediction }
import ./farm { Farm }
import ./rules
import ./safety
import ./search
import ./steps
import ./tank { Tank }

// A dose, and what it's predicted to make.
pub data Plan { dose: Dose, predicted: Prediction }

pub fn best_plan(farm: Farm, tank: Tank) -> Plan {
  claim rules.is_sound(farm, tank, result.dose, result.predicted)
  claim rules.does_no_harm(tank, result.dose, result.predicted)

  // A tank that's on target is left alone, so that a sensor's noise doesn't keep the pumps running.
  measured = tank.measurements()
  if tank.is_on_target(measured) { return checked_plan(farm, tank, Dose {}) }

  proposal = search.propose(farm, tank)
  dose = Dose { water_l: proposal.water_l, steps: steps.arrange(farm, proposal.pulses) }
  plan = checked_plan(farm, tank, dose)

  // The search works in floats, so whether its dose helps is settled here.
  is_closer = tank.miss(plan.predicted.mg_per_l) < tank.miss(measured)
  if is_closer or tank.is_past_a_ceiling() { plan } else { checked_plan(farm, tank, Dose {}) }
}

fn checked_plan(farm: Farm, tank: Tank, dose: Dose) -> Plan {
  proved require rules.has_sound_steps(dose.steps, farm)
  claim identical(result.dose, dose) and rules.is_sound(farm, tank, dose, result.predicted)

  if not safety.is_safe(farm, tank, dose) { panic("the search proposes only safe doses") }
  Plan { dose, predicted: dose.predict(farm, tank) }
}
