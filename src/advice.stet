// Decides what to tell a controller about its tank. promises.stet proves what a grower can rely on.
part promises

import ./dose { Dose }
import ./drains
import ./farm { Farm, Limits }
import ./plans { Plan }
import ./rules
import ./tank { Tank }
import ./units { Name, Volume }

// After a drain, the controller measures the tank and asks again.
pub type Advice = dose(Plan) | drain(down_to_l: Volume)

// Advises a dose if that's good enough, and otherwise the smallest drain after which one would be.
// The tank's least drain may then make that larger.
pub fn advise(farm: Farm, tank: Tank) -> Advice {
  claim rules.is_good_advice(farm, tank, result)

  // A tank that's on target is left alone, so that a sensor's noise doesn't keep the pumps running.
  is_on_target = tank.is_on_target(tank.measurements())
  if is_on_target and not tank.is_due_a_fill(farm.water) {
    return :dose(plans.checked_plan(farm, tank, Dose {}))
  }

  plan = plans.best_plan(farm, tank)
  if is_on_target or tank.is_too_low_to_drain(farm.water) { return :dose(plan) }
  if drains.needed_stop(farm, tank, plan) is some(stop) { :drain(stop) } else { :dose(plan) }
}
