// Decides whether a tank has to be drained, and where the drain stops.
import ./dilution
import ./farm { Farm, miss_at_tolerance }
import ./plans { Plan, best_plan, closest_plan, diluted_plan }
import ./rules
import ./tank { Tank }
import ./units { Liters, Volume }

// A drain aims for one of this many evenly spaced marks, or the tank's minimum. One that stopped at
// the last possible drop would be undone by the next reading's noise.
const drain_marks = 20

// Where a tank's best dose would leave it.
type Outcome = on_target | off_target | past_a_ceiling

// Where a tank has to be drained to, or none if `plan`, which is its best dose, will do.
pub fn needed_stop(farm: Farm, tank: Tank, plan: Plan) -> Volume? {
  proved require not rules.is_too_low_to_drain(farm, tank) and not rules.is_measured_on_target(tank)
  proved require identical(plan, best_plan(farm, tank))
  claim (result is not none) == rules.needs_drain(farm, tank)
  claim if result is some(stop) { rules.is_good_advice(farm, tank, :drain(stop)) }

  // Most doses end on target, and that spares the search for `deepest`.
  if outcome(farm, tank, plan) is :on_target { return none }

  lowest = Tank { ..tank, volume_l: tank.limits.minimum_l }
  deepest = closest_plan(farm, lowest, diluted_plan(farm, lowest))
  if is_good_enough(farm, tank, plan, deepest) { return none }

  worthwhile_stop(farm, tank, highest_stop(farm, tank, deepest), deepest)
}

// `deepest` is the closest plan for the tank at its minimum.
fn highest_stop(farm: Farm, tank: Tank, deepest: Plan) -> Volume {
  proved require tank.volume_l > tank.limits.minimum_l and not rules.is_measured_on_target(tank)
  proved require identical(deepest, rules.closest_at_minimum(farm, tank))
  claim rules.is_highest_stop(farm, tank, result)

  for mark in reverse 1..drain_marks {
    invariant every higher in mark..drain_marks {
      passed = rules.mark_volume(tank, higher)
      if passed < tank.volume_l and rules.is_above_margin(tank, passed) {
        rules.needs_drain(farm, rules.drained_to(tank, passed))
      }
    }

    stop = Liters.units(tank.limits.capacity_l.units * mark / drain_marks)
    prove stop == rules.mark_volume(tank, mark)
    if stop >= tank.volume_l or not tank.limits.is_above_margin(stop) { continue }

    if would_a_dose_do_at(farm, tank, stop, deepest) { return stop }
  }

  tank.limits.minimum_l
}

// Lowers the `usual` stop to let out the tank's least drain, or to the minimum if that would reach
// the margin. Where pulses are coarse, a lower tank can be harder to dose, and rule 9 then keeps
// the usual stop.
fn worthwhile_stop(farm: Farm, tank: Tank, usual: Volume, deepest: Plan) -> Volume {
  proved require rules.is_highest_stop(farm, tank, usual) and not rules.is_measured_on_target(tank)
  proved require identical(deepest, rules.closest_at_minimum(farm, tank))
  claim rules.is_worthwhile_stop(farm, tank, usual, result)

  least = tank.limits.least_drain_l else return usual
  if tank.volume_l - usual >= least { return usual }

  wanted = tank.volume_l - least
  if not tank.limits.is_above_margin(wanted) { return tank.limits.minimum_l }

  if would_a_dose_do_at(farm, tank, wanted, deepest) { wanted } else { usual }
}

fn would_a_dose_do_at(farm: Farm, tank: Tank, volume_l: Volume, deepest: Plan) -> Bool {
  drained = Tank { ..copy tank, volume_l }
  is_good_enough(farm, drained, best_plan(farm, drained), deepest)
}

// Some targets can't be reached with the farm's stocks at all, so a plan that's off target is still
// good enough if the deepest drain would gain no more than one nutrient's tolerance.
fn is_good_enough(farm: Farm, tank: Tank, plan: Plan, deepest: Plan) -> Bool {
  match outcome(farm, tank, plan) {
    :on_target => true
    :off_target => tank.miss(plan.predicted.mg_per_l)
      <= tank.miss(deepest.predicted.mg_per_l) + miss_at_tolerance
    :past_a_ceiling => false
  }
}

// The ceilings come first, since a prediction's rounding can hide a trace too much.
fn outcome(farm: Farm, tank: Tank, plan: Plan) -> Outcome {
  if not dilution.is_possible(farm, tank) { return :past_a_ceiling }
  if tank.is_on_target(plan.predicted.mg_per_l) { :on_target } else { :off_target }
}
