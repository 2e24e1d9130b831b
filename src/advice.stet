// Decides what to tell a controller about its tank.
import ./blend { Aim }
import ./dilution
import ./dose { Dose, Prediction }
import ./farm { Farm, Levels, miss_at_tolerance }
import ./rules
import ./safety
import ./search { Proposal }
import ./steps
import ./tank { Tank }
import ./units { Liters, Name, Volume }

// A drain aims for one of this many evenly spaced marks, or the tank's minimum. One that stopped at
// the last possible drop would be undone by the next reading's noise.
const drain_marks = 20

// What a dose aims for if the closest one is off target. It leaves a tenth of each tolerance for
// rounding to whole pulses.
const nine_tenths: Aim = :within(0.9, counts_newness: true)

// What it aims for next, in turn, if that dose is on target but no closer overall than water alone,
// which rule 5 forbids.
const fallback_aims: List<Aim> = [
  // A band's edge gives by up to a few hundredths, so a wider one could end off target.
  :within(0.97, counts_newness: true),
  // This gives up the room for rain, and leaves only the twentieth that fine pulses need.
  :within(0.95, counts_newness: false),
]

// A dose, and what it's predicted to make.
pub data Plan { dose: Dose, predicted: Prediction }

// Where a tank's best dose would leave it.
type Outcome = on_target | off_target | past_a_ceiling

// After a drain, the controller measures the tank and asks again.
pub type Advice = dose(Plan) | drain(down_to_l: Volume)

// Advises a dose if that's good enough, and otherwise the smallest drain after which one would be.
// The tank's least drain may then make that larger.
pub fn advise(farm: Farm, tank: Tank) -> Advice {
  claim rules.is_good_advice(farm, tank, result)

  // A tank that's on target is left alone, so that a sensor's noise doesn't keep the pumps running.
  is_on_target = tank.is_on_target(tank.measurements())
  if is_on_target and not tank.is_due_a_fill(farm.water) {
    return :dose(checked_plan(farm, tank, Dose {}))
  }

  plan = best_plan(farm, tank)
  if is_on_target or tank.is_too_low_to_drain(farm.water) { return :dose(plan) }
  if needed_stop(farm, tank, plan) is some(stop) { :drain(stop) } else { :dose(plan) }
}

// No solution is thrown away for nothing. Asking again after a drain gets a dose, and unless the
// drain was the only way under a ceiling, that dose is on target or beats the one without a drain.
pub proof fn a_drain_pays_off(farm: Farm, tank: Tank) {
  claim if advise(farm, tank) returns :drain(level) {
    if advise(farm, rules.drained_to(tank, level)) returns next {
      next is :dose(plan) and (not rules.can_dilute(farm, tank) or is_gain(farm, tank, plan))
    }
  }
}

// Rule 6.
pub proof fn no_drain_stops_in_the_margin(farm: Farm, tank: Tank) {
  claim if advise(farm, tank) returns :drain(level) {
    level == tank.levels.minimum_l or rules.is_above_margin(tank, level)
  }
}

// Rules 6 and 13, against the advice with no least drain, whatever the tables say of other tanks.
// A drain that goes further than it would have lets out no more than the least drain, unless that
// would stop inside the margin.
pub proof fn a_least_drain_is_harmless(farm: Farm, tank: Tank, tanks: Map<Name, Levels>) {
  spec plain = Tank { ..tank, levels: Levels { ..tank.levels, least_drain_l: none } }
  claim if advise(farm, tank) returns advised
      and advise(Farm { ..farm, tanks }, plain) returns usual {
    match usual {
      :dose(_) => identical(advised, usual)
      :drain(stop) => advised is :drain(level)
        and tank.levels.minimum_l <= level <= stop
        and (level == stop
          or (tank.levels.least_drain_l is some(least)
            and (tank.volume_l - level <= least
              or not rules.is_above_margin(tank, tank.volume_l - least))))
    }
  }
}

// Unlike the rules on drains, this doesn't take the search's word that no dose will do.
pub proof fn water_is_tried_before_a_drain(farm: Farm, tank: Tank) {
  claim if rules.is_cured_by_water(farm, tank) {
    if advise(farm, tank) returns advised {
      advised is :dose(plan) and rules.is_on_target(tank, plan.predicted.mg_per_l)
    }
  }
}

// Rule 8. An outlet that stops a little short can't keep an overdosed tank from its water.
pub proof fn a_low_tank_gets_its_water(farm: Farm, tank: Tank) {
  claim if rules.is_too_low_to_drain(farm, tank) {
    if advise(farm, tank) returns advised {
      advised is :dose(plan)
        and if rules.is_past_a_ceiling(tank) and rules.has_room_for_water(farm, tank) {
          plan.dose.water_l > 0
        }
    }
  }

  if advise(farm, tank) returns :dose(plan) { water_comes_first(farm, tank, plan.dose) }
}

proof fn water_comes_first(farm: Farm, tank: Tank, dose: Dose) {
  require rules.stocks_keep_ceilings(farm, tank, dose)
  require rules.waters_an_empty_tank(farm, tank, dose)
  require rules.heads_under_ceilings(farm, tank, dose)
  claim if rules.is_past_a_ceiling(tank) and rules.has_room_for_water(farm, tank) {
    dose.water_l > 0
  }

  // With no water, the moment before the first pulse is the tank as it was measured.
  prove if dose.water_l == 0 { rules.is_partway(Dose {}, dose, farm) }
  prove if rules.is_past_a_ceiling(tank) and tank.volume_l > 0 {
    not rules.is_under_ceilings(farm, tank, Dose {})
  }
}

// Rule 8, for the other tanks that a drain could do no good.
pub proof fn a_good_or_empty_tank_is_not_drained(farm: Farm, tank: Tank) {
  claim if rules.is_measured_on_target(tank) or tank.volume_l == 0 {
    if advise(farm, tank) returns advised { advised is :dose(_) }
  }
}

// A fill adds something, and isn't the cause of a flood or of a nutrient that's past its ceiling.
pub proof fn a_fill_is_harmless(farm: Farm, tank: Tank) {
  claim if rules.is_due_a_fill(farm, tank) and advise(farm, tank) returns :dose(plan) {
    1000 * tank.volume_l.units
        < plan.predicted.volume_l.units
        <= 1000 * tank.levels.capacity_l.units
      and (rules.is_past_a_ceiling(tank) or rules.is_under_ceilings(farm, tank, plan.dose))
  }
}

// Rule 15.
pub proof fn a_small_top_up_runs_no_pump(farm: Farm, tank: Tank) {
  claim if rules.needs_only_water(farm, tank) and advise(farm, tank) returns :dose(plan) {
    rules.is_least_water_alone(farm, tank, plan)
  }
}

// Unlike `is_first_choice`, this doesn't take the search's word that the room for rain is needed.
pub proof fn water_is_tried_before_the_room(farm: Farm, tank: Tank) {
  claim if rules.is_due_a_fill(farm, tank)
      and rules.is_cured_by_water(farm, rules.without_room(tank)) {
    if advise(farm, tank) returns advised {
      advised is :dose(plan) and rules.is_on_target_at_level(tank, plan.predicted)
    }
  }
}

spec fn is_gain(farm: Farm, tank: Tank, plan: Plan) -> Bool {
  rules.is_on_target(tank, plan.predicted.mg_per_l)
    or rules.miss(tank, plan.predicted.mg_per_l) < rules.miss(tank, rules.found(farm, tank))
}

// Where a tank has to be drained to, or none if `plan`, which is its best dose, will do.
fn needed_stop(farm: Farm, tank: Tank, plan: Plan) -> Volume? {
  proved require not rules.is_too_low_to_drain(farm, tank) and not rules.is_measured_on_target(tank)
  proved require identical(plan, best_plan(farm, tank))
  claim (result is not none) == rules.needs_drain(farm, tank)
  claim if result is some(stop) { rules.is_good_advice(farm, tank, :drain(stop)) }

  // Most doses end on target, and that spares the search for `deepest`.
  if outcome(farm, tank, plan) is :on_target { return none }

  lowest = Tank { ..tank, volume_l: tank.levels.minimum_l }
  deepest = closest_plan(farm, lowest, diluted_plan(farm, lowest))
  if is_good_enough(farm, tank, plan, deepest) { return none }

  worthwhile_stop(farm, tank, highest_stop(farm, tank, deepest), deepest)
}

// `deepest` is the closest plan for the tank at its minimum.
fn highest_stop(farm: Farm, tank: Tank, deepest: Plan) -> Volume {
  proved require tank.volume_l > tank.levels.minimum_l and not rules.is_measured_on_target(tank)
  proved require identical(deepest, rules.closest_at_minimum(farm, tank))
  claim rules.is_highest_stop(farm, tank, result)

  for mark in reverse 1..drain_marks {
    invariant every higher in mark..drain_marks {
      passed = rules.mark_level(tank, higher)
      if passed < tank.volume_l and rules.is_above_margin(tank, passed) {
        rules.needs_drain(farm, rules.drained_to(tank, passed))
      }
    }

    level = Liters.units(tank.levels.capacity_l.units * mark / drain_marks)
    prove level == rules.mark_level(tank, mark)
    if level >= tank.volume_l or not tank.levels.is_above_margin(level) { continue }

    if would_a_dose_do_at(farm, tank, level, deepest) { return level }
  }

  tank.levels.minimum_l
}

// Lowers `stop` to let out the tank's least drain, or to the minimum if that would reach the
// margin. Where pulses are coarse, a lower tank can be harder to dose, and rule 9 then keeps the
// stop.
fn worthwhile_stop(farm: Farm, tank: Tank, stop: Volume, deepest: Plan) -> Volume {
  proved require rules.is_highest_stop(farm, tank, stop) and not rules.is_measured_on_target(tank)
  proved require identical(deepest, rules.closest_at_minimum(farm, tank))
  claim rules.is_worthwhile_stop(farm, tank, stop, result)

  least = tank.levels.least_drain_l else return stop
  if tank.volume_l - stop >= least { return stop }

  level = tank.volume_l - least
  if not tank.levels.is_above_margin(level) { return tank.levels.minimum_l }

  if would_a_dose_do_at(farm, tank, level, deepest) { level } else { stop }
}

fn would_a_dose_do_at(farm: Farm, tank: Tank, volume_l: Volume, deepest: Plan) -> Bool {
  drained = Tank { ..copy tank, volume_l }
  is_good_enough(farm, drained, best_plan(farm, drained), deepest)
}

// Some targets can't be reached with the farm's stocks at all, so a plan that's off target is still
// good enough if the deepest drain would gain no more than one nutrient's tolerance.
fn is_good_enough(farm: Farm, tank: Tank, plan: Plan, deepest: Plan) -> Bool {
  match outcome(farm, tank, plan) {
    :on_target => true
    :off_target => tank.miss(plan.predicted.mg_per_l)
      <= tank.miss(deepest.predicted.mg_per_l) + miss_at_tolerance
    :past_a_ceiling => false
  }
}

// The ceilings come first, since a prediction's rounding can hide a trace too much.
fn outcome(farm: Farm, tank: Tank, plan: Plan) -> Outcome {
  if not dilution.is_possible(farm, tank) { return :past_a_ceiling }
  if tank.is_on_target(plan.predicted.mg_per_l) { :on_target } else { :off_target }
}

// A fill is water alone if that ends near the targets. The room above the level is kept for rain,
// so any other fill only uses it if it's off target without.
pub fn best_plan(farm: Farm, tank: Tank) -> Plan {
  claim rules.is_first_choice(farm, tank, result)
  claim rules.is_allowed(farm, tank, result)
  claim if rules.is_cured_by_water(farm, tank) {
    rules.is_on_target(tank, result.predicted.mg_per_l)
  }

  claim if rules.is_due_a_fill(farm, tank)
      and rules.is_cured_by_water(farm, rules.without_room(tank)) {
    rules.can_dilute(farm, tank) and rules.is_on_target_at_level(tank, result.predicted)
  }

  diluted = diluted_plan(farm, tank)
  if not tank.is_due_a_fill(farm.water) { return plan_for_nutrients(farm, tank, diluted) }

  proof water_alone(farm, tank, diluted)
  proof least_water_keeps_to_level(farm, tank, diluted.dose.water_l)
  proof more_room_fits_more_water(farm, tank)
  if tank.is_near_targets(diluted.predicted.mg_per_l) { return diluted }

  plan_at_level(farm, tank, diluted) else plan_for_nutrients(farm, tank, diluted)
}

// An on-target fill that doesn't pass the level, if the search finds one.
fn plan_at_level(farm: Farm, tank: Tank, diluted: Plan) -> Plan? {
  proved require is_safe_water_alone(farm, tank, diluted) and rules.is_due_a_fill(farm, tank)
  claim (result is not none) == rules.can_spare_room(farm, tank, diluted)
  claim if rules.is_cured_by_water(farm, rules.without_room(tank)) { result is not none }
  claim if result is some(plan) {
    rules.is_allowed(farm, tank, plan)
      and rules.is_on_target_at_level(tank, plan.predicted)
      and rules.strays_only_to_get_on_target(farm, rules.without_room(tank), diluted, plan)
  }

  capped = Tank { ..copy tank, levels: Levels { ..tank.levels, capacity_l: try tank.fill_to_l } }
  if not dilution.is_possible(farm, capped) { return none }

  proof room_changes_no_water(farm, tank, capped, diluted)
  plan = plan_for_nutrients(farm, capped, diluted)
  proof room_breaks_no_rule(farm, tank, capped, plan)
  if tank.is_on_target(plan.predicted.mg_per_l) { plan } else { none }
}

// The closest plan, unless that's off target and another one isn't.
pub fn plan_for_nutrients(farm: Farm, tank: Tank, diluted: Plan) -> Plan {
  claim rules.strays_only_to_get_on_target(farm, tank, diluted, result)
  claim if is_safe_water_alone(farm, tank, diluted) { rules.is_allowed(farm, tank, result) }
  claim if is_safe_water_alone(farm, tank, diluted) and rules.is_cured_by_water(farm, tank) {
    rules.is_on_target(tank, result.predicted.mg_per_l)
  }

  closest = closest_plan(farm, tank, diluted)
  if tank.is_on_target(closest.predicted.mg_per_l) or not dilution.is_possible(farm, tank) {
    return closest
  }

  proof water_alone(farm, tank, diluted)
  banded = searched_plan(farm, tank, nine_tenths)

  // The fallbacks are for ending closer, and aren't tried if this can't even get on target.
  if not tank.is_on_target(banded.predicted.mg_per_l) { return closest }
  if banded.may_replace(diluted, farm, tank) { return banded }

  for aim in fallback_aims {
    plan = searched_plan(farm, tank, aim)
    if tank.is_on_target(plan.predicted.mg_per_l) and plan.may_replace(diluted, farm, tank) {
      return plan
    }
  }

  closest
}

pub fn closest_plan(farm: Farm, tank: Tank, diluted: Plan) -> Plan {
  claim if is_safe_water_alone(farm, tank, diluted) { rules.is_allowed(farm, tank, result) }
  claim if is_safe_water_alone(farm, tank, diluted) and rules.is_cured_by_water(farm, tank) {
    rules.is_on_target(tank, result.predicted.mg_per_l)
  }

  proof water_alone(farm, tank, diluted)
  if not dilution.is_possible(farm, tank) { return diluted }

  plan = searched_plan(farm, tank, :closest)
  if plan.may_replace(diluted, farm, tank) { plan } else { diluted }
}

// Water alone, which every other plan has to beat. It's an empty dose unless the tank is past a
// ceiling or due a fill.
pub fn diluted_plan(farm: Farm, tank: Tank) -> Plan {
  claim is_safe_water_alone(farm, tank, result)

  checked_plan(farm, tank, Dose { water_l: dilution.least_water(farm, tank) })
}

fn searched_plan(farm: Farm, tank: Tank, aim: Aim) -> Plan {
  claim rules.is_sound(farm, tank, result.dose, result.predicted)
  claim rules.pumps_only_to_feed(farm, tank, result.dose)

  stocks = farm.stocks.filter(stock => tank.is_fed_by(stock, farm.water))
  Proposal { water_l, pulses } = search.propose(farm, tank, stocks, aim)
  dose = Dose { water_l, steps: steps.arrange(stocks, pulses, farm.incompatible) }
  checked_plan(farm, tank, dose)
}

// Whether a plan from the search may be advised in place of water alone. The search works in
// floats, and its score counts newness too, so whether it helped is settled here.
fn Plan.may_replace(self, diluted: Plan, farm: Farm, tank: Tank) -> Bool {
  @beats(diluted, tank) and safety.stays_under_ceilings(farm, tank, @dose)
}

// A plan can be closer overall and still push one nutrient outside its tolerance.
fn Plan.beats(self, other: Plan, tank: Tank) -> Bool {
  tank.miss(@predicted.mg_per_l) < tank.miss(other.predicted.mg_per_l)
    and (tank.is_on_target(@predicted.mg_per_l) or not tank.is_on_target(other.predicted.mg_per_l))
}

fn checked_plan(farm: Farm, tank: Tank, dose: Dose) -> Plan {
  proved require rules.has_sound_steps(dose.steps, farm)
    and rules.is_whole_steps(farm, dose.water_l)
  claim identical(result.dose, dose) and rules.is_sound(farm, tank, dose, result.predicted)

  if not safety.is_safe(farm, tank, dose) { panic("the search proposes only safe doses") }
  Plan { dose, predicted: dose.predict(farm, tank) }
}

// What the functions above rely on of `diluted`.
spec fn is_safe_water_alone(farm: Farm, tank: Tank, plan: Plan) -> Bool {
  rules.is_least_water_alone(farm, tank, plan)
    and rules.is_sound(farm, tank, plan.dose, plan.predicted)
    and dilution.does_water_dilute(farm, tank)
    and (plan.dose.water_l == 0 or rules.is_past_a_ceiling(tank) or rules.is_due_a_fill(farm, tank))
}

// If the least water fits under the level, it's the same water whatever room there is above.
proof fn room_changes_no_water(farm: Farm, tank: Tank, capped: Tank, diluted: Plan) {
  require identical(capped, rules.without_room(tank)) and rules.can_dilute(farm, capped)
  require rules.is_due_a_fill(farm, tank) and is_safe_water_alone(farm, tank, diluted)
  claim is_safe_water_alone(farm, capped, diluted)

  least_water_keeps_to_level(farm, tank, diluted.dose.water_l)
  more_room_fits_more_water(farm, tank)
  prove rules.is_least_water(farm, capped, diluted.dose.water_l)
  prove rules.water_keeps_ceilings(farm, capped)
}

// A plan that keeps the rules without the room above the level keeps them with it.
proof fn room_breaks_no_rule(farm: Farm, tank: Tank, capped: Tank, plan: Plan) {
  require identical(capped, rules.without_room(tank))
  require dilution.does_water_dilute(farm, capped) and rules.can_dilute(farm, capped)
  require rules.is_allowed(farm, capped, plan)
  claim rules.is_allowed(farm, tank, plan)

  more_room_fits_more_water(farm, tank)
  prove every diluted: Plan {
    if rules.is_least_water_alone(farm, capped, diluted) {
      rules.is_least_water_alone(farm, tank, diluted)
    }
  }

  prove rules.water_keeps_ceilings(farm, tank)
  prove rules.is_sound(farm, tank, plan.dose, plan.predicted)
  prove rules.does_no_harm(farm, tank, plan.dose, plan.predicted)
  prove rules.heads_under_ceilings(farm, tank, plan.dose)
}

proof fn more_room_fits_more_water(farm: Farm, tank: Tank) {
  require dilution.does_water_dilute(farm, tank)
  claim if rules.can_dilute(farm, rules.without_room(tank)) { rules.can_dilute(farm, tank) }

  prove rules.most_water(farm, rules.without_room(tank)) <= rules.most_water(farm, tank)
}

// The least water only passes the level to get under a ceiling.
proof fn least_water_keeps_to_level(farm: Farm, tank: Tank, water_l: Liters) {
  require rules.is_due_a_fill(farm, tank) and dilution.does_water_dilute(farm, tank)
  require rules.is_least_water(farm, tank, water_l)
  claim if rules.can_dilute(farm, rules.without_room(tank)) {
    tank.fill_to_l is some(level) and tank.volume_l.units + water_l.units <= level.units
  }

  spec most = rules.most_water(farm, rules.without_room(tank))
  prove if rules.is_enough_water(farm, tank, most) and water_l.units > most {
    rules.is_enough_water(farm, tank, water_l.units - farm.water.step_l.units)
  }
}

proof fn water_alone(farm: Farm, tank: Tank, plan: Plan) {
  claim if is_safe_water_alone(farm, tank, plan) {
    rules.is_under_ceilings(farm, tank, plan.dose)
      == rules.is_enough_water(farm, tank, plan.dose.water_l.units)
  }

  claim if is_safe_water_alone(farm, tank, plan) and plan.dose.water_l == 0 {
    rules.miss(tank, plan.predicted.mg_per_l) == rules.measured_miss(tank)
  }

  prove if is_safe_water_alone(farm, tank, plan) and plan.dose.water_l == 0 {
    every name, nutrient in tank.nutrients {
      rules.listed(plan.predicted.mg_per_l, name) == nutrient.measured.units
    }
  }
}
