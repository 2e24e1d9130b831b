// Chooses a tank's dose, from water alone and from what the search proposes.
import ./blend { Aim }
import ./dilution
import ./dose { Dose, Prediction }
import ./farm { Farm, Limits }
import ./rules
import ./safety
import ./search { Proposal }
import ./steps
import ./tank { Tank }
import ./units { Liters }

// What a dose aims for if the closest one is off target. It leaves a tenth of each tolerance for
// rounding to whole pulses.
const nine_tenths: Aim = :within(0.9, counts_newness: true)

// What it aims for next, in turn, if that dose is on target but no closer overall than water alone,
// which rule 5 forbids.
const fallback_aims: List<Aim> = [
  // A band's edge gives by up to a few hundredths, so a wider one could end off target.
  :within(0.97, counts_newness: true),
  // This gives up the room for rain, and leaves only the twentieth that fine pulses need.
  :within(0.95, counts_newness: false),
]

// A dose, and what it's predicted to make.
pub data Plan { dose: Dose, predicted: Prediction }

// A fill is water alone if that ends near the targets. The room above the level is kept for rain,
// so any other fill only uses it if it's off target without.
pub fn best_plan(farm: Farm, tank: Tank) -> Plan {
  claim rules.is_first_choice(farm, tank, result)
  claim rules.keeps_every_dose_rule(farm, tank, result)
  claim if rules.water_surely_ends_on_target(farm, tank) {
    rules.is_on_target(tank, result.predicted.mg_per_l)
  }

  claim if rules.is_due_a_fill(farm, tank)
      and rules.water_surely_ends_on_target(farm, rules.without_room(tank)) {
    rules.can_dilute(farm, tank) and rules.is_on_target_at_level(tank, result.predicted)
  }

  diluted = diluted_plan(farm, tank)
  if not tank.is_due_a_fill(farm.water) { return plan_for_nutrients(farm, tank, diluted) }

  proof water_alone(farm, tank, diluted)
  proof least_water_keeps_to_level(farm, tank, diluted.dose.water_l)
  proof more_room_fits_more_water(farm, tank)
  if tank.is_near_targets(diluted.predicted.mg_per_l) { return diluted }

  plan_at_level(farm, tank, diluted) else plan_for_nutrients(farm, tank, diluted)
}

// An on-target fill that doesn't pass the level, if the search finds one. Here and below, `diluted`
// is the tank's `diluted_plan`.
fn plan_at_level(farm: Farm, tank: Tank, diluted: Plan) -> Plan? {
  proved require is_safe_water_alone(farm, tank, diluted) and rules.is_due_a_fill(farm, tank)
  claim (result is not none) == rules.can_keep_to_level(farm, tank, diluted)
  claim if rules.water_surely_ends_on_target(farm, rules.without_room(tank)) { result is not none }
  claim if result is some(plan) {
    rules.keeps_every_dose_rule(farm, tank, plan)
      and rules.is_on_target_at_level(tank, plan.predicted)
      and rules.strays_only_to_get_on_target(farm, rules.without_room(tank), diluted, plan)
  }

  capped = Tank { ..copy tank, limits: Limits { ..tank.limits, capacity_l: try tank.fill_to_l } }
  if not dilution.is_possible(farm, capped) { return none }

  proof room_changes_no_water(farm, tank, capped, diluted)
  plan = plan_for_nutrients(farm, capped, diluted)
  proof room_breaks_no_rule(farm, tank, capped, plan)
  if tank.is_on_target(plan.predicted.mg_per_l) { plan } else { none }
}

// The closest plan, unless that's off target and another one isn't.
pub fn plan_for_nutrients(farm: Farm, tank: Tank, diluted: Plan) -> Plan {
  claim rules.strays_only_to_get_on_target(farm, tank, diluted, result)
  claim if is_safe_water_alone(farm, tank, diluted) {
    rules.keeps_every_dose_rule(farm, tank, result)
  }

  claim if is_safe_water_alone(farm, tank, diluted)
      and rules.water_surely_ends_on_target(farm, tank) {
    rules.is_on_target(tank, result.predicted.mg_per_l)
  }

  closest = closest_plan(farm, tank, diluted)
  if tank.is_on_target(closest.predicted.mg_per_l) or not dilution.is_possible(farm, tank) {
    return closest
  }

  proof water_alone(farm, tank, diluted)
  banded = searched_plan(farm, tank, nine_tenths)

  // The fallbacks are for ending closer, and aren't tried if this can't even get on target.
  if not tank.is_on_target(banded.predicted.mg_per_l) { return closest }
  if banded.may_replace(diluted, farm, tank) { return banded }

  for aim in fallback_aims {
    plan = searched_plan(farm, tank, aim)
    if tank.is_on_target(plan.predicted.mg_per_l) and plan.may_replace(diluted, farm, tank) {
      return plan
    }
  }

  closest
}

pub fn closest_plan(farm: Farm, tank: Tank, diluted: Plan) -> Plan {
  claim if is_safe_water_alone(farm, tank, diluted) {
    rules.keeps_every_dose_rule(farm, tank, result)
  }

  claim if is_safe_water_alone(farm, tank, diluted)
      and rules.water_surely_ends_on_target(farm, tank) {
    rules.is_on_target(tank, result.predicted.mg_per_l)
  }

  proof water_alone(farm, tank, diluted)
  if not dilution.is_possible(farm, tank) { return diluted }

  plan = searched_plan(farm, tank, :closest)
  if plan.may_replace(diluted, farm, tank) { plan } else { diluted }
}

// Water alone, which every other plan has to beat. It's an empty dose unless the tank is past a
// ceiling or due a fill.
pub fn diluted_plan(farm: Farm, tank: Tank) -> Plan {
  claim is_safe_water_alone(farm, tank, result)

  checked_plan(farm, tank, Dose { water_l: dilution.least_water(farm, tank) })
}

fn searched_plan(farm: Farm, tank: Tank, aim: Aim) -> Plan {
  claim rules.is_safe_and_exact(farm, tank, result.dose, result.predicted)
  claim rules.pumps_only_to_feed(farm, tank, result.dose)

  stocks = farm.stocks.filter(stock => tank.is_fed_by(stock, farm.water))
  Proposal { water_l, pulses } = search.propose(farm, tank, stocks, aim)
  dose = Dose { water_l, steps: steps.arrange(stocks, pulses, farm.incompatible) }
  checked_plan(farm, tank, dose)
}

// Whether a plan from the search may be advised in place of water alone. The search works in
// floats, and its score counts newness too, so whether it helped is settled here.
fn Plan.may_replace(self, diluted: Plan, farm: Farm, tank: Tank) -> Bool {
  @beats(diluted, tank) and safety.stays_under_ceilings(farm, tank, @dose)
}

// A plan can be closer overall and still push one nutrient outside its tolerance.
fn Plan.beats(self, other: Plan, tank: Tank) -> Bool {
  tank.miss(@predicted.mg_per_l) < tank.miss(other.predicted.mg_per_l)
    and (tank.is_on_target(@predicted.mg_per_l) or not tank.is_on_target(other.predicted.mg_per_l))
}

pub fn checked_plan(farm: Farm, tank: Tank, dose: Dose) -> Plan {
  proved require rules.has_sound_steps(dose.steps, farm)
    and rules.is_whole_steps(farm, dose.water_l)
  claim identical(result.dose, dose) and rules.is_safe_and_exact(farm, tank, dose, result.predicted)

  if not safety.is_safe(farm, tank, dose) { panic("the search proposes only safe doses") }
  Plan { dose, predicted: dose.predict(farm, tank) }
}

// --- Terms and lemmas for the claims above ---

// What the functions above rely on of `diluted`.
spec fn is_safe_water_alone(farm: Farm, tank: Tank, plan: Plan) -> Bool {
  rules.is_least_water_alone(farm, tank, plan)
    and rules.is_safe_and_exact(farm, tank, plan.dose, plan.predicted)
    and dilution.does_water_dilute(farm, tank)
    and (plan.dose.water_l == 0 or rules.is_past_a_ceiling(tank) or rules.is_due_a_fill(farm, tank))
}

// If the least water fits under the level, it's the same water whatever room there is above.
proof fn room_changes_no_water(farm: Farm, tank: Tank, capped: Tank, diluted: Plan) {
  require identical(capped, rules.without_room(tank)) and rules.can_dilute(farm, capped)
  require rules.is_due_a_fill(farm, tank) and is_safe_water_alone(farm, tank, diluted)
  claim is_safe_water_alone(farm, capped, diluted)

  least_water_keeps_to_level(farm, tank, diluted.dose.water_l)
  more_room_fits_more_water(farm, tank)
  prove rules.is_least_water(farm, capped, diluted.dose.water_l)
  prove rules.water_keeps_ceilings(farm, capped)
}

// A plan that keeps the rules without the room above the level keeps them with it.
proof fn room_breaks_no_rule(farm: Farm, tank: Tank, capped: Tank, plan: Plan) {
  require identical(capped, rules.without_room(tank))
  require dilution.does_water_dilute(farm, capped) and rules.can_dilute(farm, capped)
  require rules.keeps_every_dose_rule(farm, capped, plan)
  claim rules.keeps_every_dose_rule(farm, tank, plan)

  more_room_fits_more_water(farm, tank)
  prove every diluted: Plan {
    if rules.is_least_water_alone(farm, capped, diluted) {
      rules.is_least_water_alone(farm, tank, diluted)
    }
  }

  prove rules.water_keeps_ceilings(farm, tank)
  prove rules.is_safe_and_exact(farm, tank, plan.dose, plan.predicted)
  prove rules.does_no_harm(farm, tank, plan.dose, plan.predicted)
  prove rules.heads_under_ceilings(farm, tank, plan.dose)
}

proof fn more_room_fits_more_water(farm: Farm, tank: Tank) {
  require dilution.does_water_dilute(farm, tank)
  claim if rules.can_dilute(farm, rules.without_room(tank)) { rules.can_dilute(farm, tank) }
}

// The least water only passes the level to get under a ceiling.
proof fn least_water_keeps_to_level(farm: Farm, tank: Tank, water_l: Liters) {
  require rules.is_due_a_fill(farm, tank) and dilution.does_water_dilute(farm, tank)
  require rules.is_least_water(farm, tank, water_l)
  claim if rules.can_dilute(farm, rules.without_room(tank)) {
    tank.fill_to_l is some(level) and tank.volume_l.units + water_l.units <= level.units
  }

  spec most = rules.most_water(farm, rules.without_room(tank))
  prove if rules.is_enough_water(farm, tank, most) and water_l.units > most {
    rules.is_enough_water(farm, tank, water_l.units - farm.water.step_l.units)
  }
}

// What water alone predicts, in the terms that the rules use of the tank.
proof fn water_alone(farm: Farm, tank: Tank, plan: Plan) {
  claim if is_safe_water_alone(farm, tank, plan) {
    rules.is_under_ceilings(farm, tank, plan.dose)
      == rules.is_enough_water(farm, tank, plan.dose.water_l.units)
  }

  claim if is_safe_water_alone(farm, tank, plan) and plan.dose.water_l == 0 {
    rules.miss(tank, plan.predicted.mg_per_l) == rules.measured_miss(tank)
  }

  prove if is_safe_water_alone(farm, tank, plan) and plan.dose.water_l == 0 {
    every name, nutrient in tank.nutrients {
      rules.listed(plan.predicted.mg_per_l, name) == nutrient.measured.units
    }
  }
}
