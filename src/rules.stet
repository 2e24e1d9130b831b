// The terms that the claims use. They are never run, and they share no helper with the code that
// they judge, except that some ask plans.stet what the search finds. Volumes are in
// microliters, strengths in micrograms per liter, and an amount is a volume times a strength.
import ./advice { Advice }
import ./dose { Dose, Prediction, Step }
import ./farm { Contents, Farm, Goal, Limits, Stock, Water }
import ./plans { Plan }
import ./tank { BadReading, Reading, Tank }
import ./units { Liters, Name, Strength, Volume }

// The sums below go by position and a step goes by name, so a repeat would be counted twice.
pub spec fn has_distinct_stocks(farm: Farm) -> Bool {
  every i in 0..farm.stocks.size {
    every j in 0..i { farm.stocks[i].name != farm.stocks[j].name }
  }
}

// A misspelled name would keep no stocks apart.
pub spec fn pairs_name_stocks(farm: Farm) -> Bool {
  every pair in farm.incompatible {
    pair.0 != pair.1
      and any stock in farm.stocks { stock.name == pair.0 }
      and any stock in farm.stocks { stock.name == pair.1 }
  }
}

// Whether every stage has a ceiling for each nutrient that's in `contents`.
pub spec fn has_ceilings_for(farm: Farm, contents: Contents) -> Bool {
  every _, goals in farm.stages {
    every name, _ in contents { goals.has(name) }
  }
}

pub spec fn has_possible_least_drains(farm: Farm) -> Bool {
  every _, limits in farm.tanks {
    if limits.least_drain_l is some(least) { 0 < least <= limits.capacity_l }
  }
}

// What the rules take for granted of the tables.
pub spec fn is_consistent(farm: Farm) -> Bool {
  has_distinct_stocks(farm)
    and pairs_name_stocks(farm)
    and has_ceilings_for(farm, farm.water.mg_per_l)
    and every stock in farm.stocks { has_ceilings_for(farm, stock.mg_per_l) }
}

// Whether `tank` is just what the controller reported, with the tables' limits for its name and
// goals for its stage.
pub spec fn is_reported(tank: Tank, farm: Farm, reading: Reading) -> Bool {
  tank.volume_l == reading.volume_l
    and farm.tanks.get(reading.tank) == tank.limits
    and tank.fill_to_l == reading.fill_to_l
    and not is_bad_level(farm, tank.limits, tank.fill_to_l)
    and farm.stages.get(reading.stage) is some(goals)
    and every name, _ in goals { tank.nutrients.has(name) }
    and every name, _ in reading.mg_per_l { tank.nutrients.has(name) }
    and every name, nutrient in tank.nutrients {
      goals.get(name) == nutrient.goal
        and if reading.volume_l == 0 {
          nutrient.measured == 0
        } else {
          reading.mg_per_l.get(name) == nutrient.measured
        }
    }
}

pub spec fn is_bad_level(farm: Farm, limits: Limits, fill_to_l: Volume?) -> Bool {
  fill_to_l is some(level)
    and (level.units - limits.minimum_l.units < farm.water.step_l.units
      or level > limits.capacity_l)
}

// A level is only blamed if nothing else is wrong.
pub spec fn is_wrong_with(problem: BadReading, farm: Farm, reading: Reading) -> Bool {
  match problem {
    :unknown_tank => not farm.tanks.has(reading.tank)
    :unknown_stage => not farm.stages.has(reading.stage)
    :unknown_nutrient(name) => farm.stages.get(reading.stage) is some(goals)
      and reading.mg_per_l.has(name)
      and not goals.has(name)
    :missing_nutrient(name) => farm.stages.get(reading.stage) is some(goals)
      and goals.has(name)
      and not reading.mg_per_l.has(name)
      and reading.volume_l > 0
    :bad_level => farm.tanks.get(reading.tank) is some(limits)
      and is_bad_level(farm, limits, reading.fill_to_l)
      and farm.stages.get(reading.stage) is some(goals)
      and every name, _ in reading.mg_per_l { goals.has(name) }
      and (reading.volume_l == 0 or every name, _ in goals { reading.mg_per_l.has(name) })
  }
}

pub spec fn pulses(dose: Dose, stock: Stock) -> Int {
  dose.steps.sum(step => step.get(stock.name) else 0)
}

pub spec fn pumped(dose: Dose, stock: Stock) -> Int { pulses(dose, stock) * stock.pulse_ml.units }

pub spec fn listed(contents: Contents, name: Name) -> Int {
  if contents.get(name) is some(strength) { strength.units } else { 0 }
}

pub spec fn volume_after(farm: Farm, tank: Tank, dose: Dose) -> Int {
  1000 * (tank.volume_l.units + dose.water_l.units) + farm.stocks.sum(stock => pumped(dose, stock))
}

pub spec fn amount_from(stocks: [Stock], dose: Dose, name: Name) -> Int {
  stocks.sum(stock => pumped(dose, stock) * listed(stock.mg_per_l, name))
}

pub spec fn amount_after(
  farm: Farm,
  tank: Tank,
  dose: Dose,
  name: Name,
  measured: Strength,
) -> Int {
  1000 * tank.volume_l.units * measured.units
    + 1000 * dose.water_l.units * listed(farm.water.mg_per_l, name)
    + amount_from(farm.stocks, dose, name)
}

// Whether `rounded` is within a half of `amount / volume`.
pub spec fn is_nearest(rounded: Int, amount: Int, volume: Int) -> Bool {
  -volume <= 2 * (rounded * volume - amount) <= volume
}

pub spec fn is_prediction(predicted: Prediction, farm: Farm, tank: Tank, dose: Dose) -> Bool {
  predicted.volume_l.units == volume_after(farm, tank, dose)
    and every name, nutrient in tank.nutrients {
      predicted.mg_per_l.get(name) is some(strength)
        and is_nearest(
          strength.units,
          amount_after(farm, tank, dose, name, nutrient.measured),
          volume_after(farm, tank, dose),
        )
    }
}

pub spec fn keeps_apart(step: Step, incompatible: [(Name, Name)]) -> Bool {
  every pair in incompatible {
    if pair.0 != pair.1 { not (step.has(pair.0) and step.has(pair.1)) }
  }
}

pub spec fn names_only(step: Step, stocks: [Stock]) -> Bool {
  every name, _ in step {
    any stock in stocks { stock.name == name }
  }
}

// The sums above go by the farm's stocks, so they would overlook a pump with any other name.
pub spec fn has_sound_steps(steps: [Step], farm: Farm) -> Bool {
  every step in steps {
    keeps_apart(step, farm.incompatible) and names_only(step, farm.stocks)
  }
}

// The prediction only comes true if the valve can deliver the water.
pub spec fn is_whole_steps(farm: Farm, water_l: Liters) -> Bool {
  water_l.units % farm.water.step_l.units == 0
}

// A tank that rain has filled past its capacity may be left as it is.
pub spec fn never_overfills(farm: Farm, tank: Tank, dose: Dose) -> Bool {
  volume_after(farm, tank, dose) <= 1000 * max(tank.limits.capacity_l.units, tank.volume_l.units)
}

// Rule 11.
pub spec fn reaches_level(farm: Farm, tank: Tank, dose: Dose) -> Bool {
  if tank.fill_to_l is some(level) {
    1000 * level.units - volume_after(farm, tank, dose) < 1000 * farm.water.step_l.units
  }
}

// Rule 12.
pub spec fn waters_an_empty_tank(farm: Farm, tank: Tank, dose: Dose) -> Bool {
  if tank.volume_l == 0 { dose.water_l >= farm.water.step_l }
}

// Whether `part` could be what has gone in at some moment of `whole`, once the water is in.
pub spec fn is_partway(part: Dose, whole: Dose, farm: Farm) -> Bool {
  part.water_l == whole.water_l
    and every stock in farm.stocks { pulses(part, stock) <= pulses(whole, stock) }
}

pub spec fn is_under_ceilings(farm: Farm, tank: Tank, dose: Dose) -> Bool {
  every name, nutrient in tank.nutrients {
    amount_after(farm, tank, dose, name, nutrient.measured)
      <= nutrient.goal.ceiling.units * volume_after(farm, tank, dose)
  }
}

// Any pump may run first, or stall.
pub spec fn stocks_keep_ceilings(farm: Farm, tank: Tank, dose: Dose) -> Bool {
  dose.steps.is_empty() or every part: Dose {
    if is_partway(part, dose, farm) { is_under_ceilings(farm, tank, part) }
  }
}

// No amount of water takes a nutrient past its ceiling, or raises one that's past it already.
pub spec fn water_keeps_ceilings(farm: Farm, tank: Tank) -> Bool {
  every dose: Dose {
    if dose.steps.is_empty() {
      every name, nutrient in tank.nutrients {
        amount_after(farm, tank, dose, name, nutrient.measured)
          <= max(nutrient.goal.ceiling.units, nutrient.measured.units)
            * volume_after(farm, tank, dose)
      }
    }
  }
}

// Rules 1 to 4, 11 and 12 of NOTES.md.
pub spec fn is_safe_and_exact(farm: Farm, tank: Tank, dose: Dose, predicted: Prediction) -> Bool {
  never_overfills(farm, tank, dose)
    and reaches_level(farm, tank, dose)
    and waters_an_empty_tank(farm, tank, dose)
    and stocks_keep_ceilings(farm, tank, dose)
    and water_keeps_ceilings(farm, tank)
    and has_sound_steps(dose.steps, farm)
    and is_whole_steps(farm, dose.water_l)
    and is_prediction(predicted, farm, tank, dose)
}

pub spec fn meets_goal(goal: Goal, strength: Int) -> Bool {
  goal.target.units - goal.tolerance.units <= strength
    and strength <= min(goal.target.units + goal.tolerance.units, goal.ceiling.units)
}

pub spec fn is_on_target(tank: Tank, contents: Contents) -> Bool {
  every name, nutrient in tank.nutrients { meets_goal(nutrient.goal, listed(contents, name)) }
}

pub spec fn is_measured_on_target(tank: Tank) -> Bool {
  every _, nutrient in tank.nutrients { meets_goal(nutrient.goal, nutrient.measured.units) }
}

pub spec fn is_empty(dose: Dose) -> Bool { dose.water_l == 0 and dose.steps.is_empty() }

// The square of how many tolerances a strength is off target, in millionths.
pub spec fn squared_error(goal: Goal, strength: Int) -> Int {
  off = strength - goal.target.units
  1_000_000 * off * off / (goal.tolerance.units * goal.tolerance.units)
}

pub spec fn miss(tank: Tank, contents: Contents) -> Int {
  tank.nutrients.entry_list()
    .sum(entry => squared_error(entry.value.goal, listed(contents, entry.key)))
}

pub spec fn measured_miss(tank: Tank) -> Int {
  tank.nutrients.entry_list()
    .sum(entry => squared_error(entry.value.goal, entry.value.measured.units))
}

pub spec fn is_past_a_ceiling(tank: Tank) -> Bool {
  any _, nutrient in tank.nutrients { nutrient.measured > nutrient.goal.ceiling }
}

// Whether this many milliliters of water leave every nutrient at or under its ceiling.
pub spec fn is_enough_water(farm: Farm, tank: Tank, water_ml: Int) -> Bool {
  every name, nutrient in tank.nutrients {
    tank.volume_l.units * nutrient.measured.units + water_ml * listed(farm.water.mg_per_l, name)
      <= nutrient.goal.ceiling.units * (tank.volume_l.units + water_ml)
  }
}

// The milliliters in all the whole steps of water that fit.
pub spec fn most_water(farm: Farm, tank: Tank) -> Int {
  room = max(tank.limits.capacity_l.units - tank.volume_l.units, 0)
  room / farm.water.step_l.units * farm.water.step_l.units
}

pub spec fn can_dilute(farm: Farm, tank: Tank) -> Bool {
  is_enough_water(farm, tank, most_water(farm, tank))
}

// Whether this many milliliters of water would leave the tank a whole step short of its level.
pub spec fn leaves_short(farm: Farm, tank: Tank, water_ml: Int) -> Bool {
  tank.fill_to_l is some(level)
    and tank.volume_l.units + water_ml + farm.water.step_l.units <= level.units
}

pub spec fn is_due_a_fill(farm: Farm, tank: Tank) -> Bool { leaves_short(farm, tank, 0) }

// The least water that the valve can deliver to get under the ceilings and reach any level, or else
// all that fits.
pub spec fn is_least_water(farm: Farm, tank: Tank, water_l: Liters) -> Bool {
  is_whole_steps(farm, water_l)
    and if can_dilute(farm, tank) {
      less = water_l.units - farm.water.step_l.units
      is_enough_water(farm, tank, water_l.units)
        and not leaves_short(farm, tank, water_l.units)
        and (water_l == 0
          or not is_enough_water(farm, tank, less)
          or leaves_short(farm, tank, less))
    } else {
      water_l.units == most_water(farm, tank)
    }
}

pub spec fn is_least_water_alone(farm: Farm, tank: Tank, plan: Plan) -> Bool {
  plan.dose.steps.is_empty()
    and is_least_water(farm, tank, plan.dose.water_l)
    and is_prediction(plan.predicted, farm, tank, plan.dose)
}

// Whether the water that gets the tank under its ceilings, and to any level, also puts it on
// target, whichever way a tie is rounded.
pub spec fn water_surely_ends_on_target(farm: Farm, tank: Tank) -> Bool {
  can_dilute(farm, tank) and every diluted: Plan {
    if is_least_water_alone(farm, tank, diluted) { is_on_target(tank, diluted.predicted.mg_per_l) }
  }
}

// On target, with every nutrient at most a tenth of its tolerance from its target.
pub spec fn is_near_targets(tank: Tank, contents: Contents) -> Bool {
  is_on_target(tank, contents) and every name, nutrient in tank.nutrients {
    off = listed(contents, name) - nutrient.goal.target.units
    -nutrient.goal.tolerance.units <= 10 * off <= nutrient.goal.tolerance.units
  }
}

// Whether a fill is due, and water alone ends near the targets, whichever way a tie is rounded.
pub spec fn water_surely_fills_near_targets(farm: Farm, tank: Tank) -> Bool {
  is_due_a_fill(farm, tank) and every diluted: Plan {
    if is_least_water_alone(farm, tank, diluted) {
      is_near_targets(tank, diluted.predicted.mg_per_l)
    }
  }
}

// The price of getting under a ceiling, or of a fill, is what the least water would do by itself.
pub spec fn is_within_price(farm: Farm, tank: Tank, predicted: Prediction) -> Bool {
  any diluted: Plan {
    is_least_water_alone(farm, tank, diluted)
      and miss(tank, predicted.mg_per_l) <= miss(tank, diluted.predicted.mg_per_l)
  }
}

// Rule 5.
pub spec fn does_no_harm(farm: Farm, tank: Tank, dose: Dose, predicted: Prediction) -> Bool {
  if is_past_a_ceiling(tank) or is_due_a_fill(farm, tank) {
    is_within_price(farm, tank, predicted)
  } else {
    is_empty(dose) or miss(tank, predicted.mg_per_l) < measured_miss(tank)
  }
}

// A dose gets under the ceilings if water can. Otherwise it's all the water that fits, and no
// stock.
pub spec fn heads_under_ceilings(farm: Farm, tank: Tank, dose: Dose) -> Bool {
  if can_dilute(farm, tank) {
    is_under_ceilings(farm, tank, dose)
  } else {
    dose.steps.is_empty() and dose.water_l.units == most_water(farm, tank)
  }
}

// Whether a stock has ten times the target of a nutrient that the crop wants, and more than the
// water has.
pub spec fn can_feed(stock: Stock, tank: Tank, water: Water) -> Bool {
  any name, nutrient in tank.nutrients {
    strength = listed(stock.mg_per_l, name)
    nutrient.goal.target > 0
      and strength >= 10 * nutrient.goal.target.units
      and strength > listed(water.mg_per_l, name)
  }
}

// Rule 7.
pub spec fn pumps_only_to_feed(farm: Farm, tank: Tank, dose: Dose) -> Bool {
  every step in dose.steps {
    every name, _ in step {
      any stock in farm.stocks { stock.name == name and can_feed(stock, tank, farm.water) }
    }
  }
}

// Rules 1 to 5, 7, 11 and 12.
pub spec fn keeps_every_dose_rule(farm: Farm, tank: Tank, plan: Plan) -> Bool {
  is_safe_and_exact(farm, tank, plan.dose, plan.predicted)
    and does_no_harm(farm, tank, plan.dose, plan.predicted)
    and heads_under_ceilings(farm, tank, plan.dose)
    and pumps_only_to_feed(farm, tank, plan.dose)
}

// The same tank after a drain, which changes no strength.
pub spec fn drained_to(tank: Tank, stop: Volume) -> Tank { Tank { ..tank, volume_l: stop } }

// Whether a plan is the closest one that the search finds, or is on target where that one isn't.
pub spec fn strays_only_to_get_on_target(
  farm: Farm,
  tank: Tank,
  diluted: Plan,
  plan: Plan,
) -> Bool {
  closest = plans.closest_plan(farm, tank, diluted)
  identical(plan, closest)
    or (is_on_target(tank, plan.predicted.mg_per_l)
      and not is_on_target(tank, closest.predicted.mg_per_l))
}

// The same tank, if it had no room above its level.
pub spec fn without_room(tank: Tank) -> Tank {
  capacity_l = tank.fill_to_l else tank.limits.capacity_l
  Tank { ..tank, limits: Limits { ..tank.limits, capacity_l } }
}

// Whether a fill is due, and the search puts the tank on target without the room above its level.
pub spec fn can_keep_to_level(farm: Farm, tank: Tank, diluted: Plan) -> Bool {
  capped = without_room(tank)
  is_due_a_fill(farm, tank)
    and can_dilute(farm, capped)
    and is_on_target(tank, plans.plan_for_nutrients(farm, capped, diluted).predicted.mg_per_l)
}

pub spec fn is_on_target_at_level(tank: Tank, predicted: Prediction) -> Bool {
  is_on_target(tank, predicted.mg_per_l)
    and tank.fill_to_l is some(level)
    and predicted.volume_l.units <= 1000 * level.units
}

// This is `needs_only_water`, with a tie rounded as it is in a reply.
pub spec fn water_fills_near_targets_as_rounded(farm: Farm, tank: Tank) -> Bool {
  is_due_a_fill(farm, tank)
    and is_near_targets(tank, plans.diluted_plan(farm, tank).predicted.mg_per_l)
}

// Rule 15, and then rule 10, as far as the search can tell. Otherwise the nutrients come first.
pub spec fn is_first_choice(farm: Farm, tank: Tank, plan: Plan) -> Bool {
  diluted = plans.diluted_plan(farm, tank)
  if water_fills_near_targets_as_rounded(farm, tank) {
    identical(plan, diluted)
      and if can_keep_to_level(farm, tank, diluted) { is_on_target_at_level(tank, plan.predicted) }
  } else if can_keep_to_level(farm, tank, diluted) {
    is_on_target_at_level(tank, plan.predicted)
      and strays_only_to_get_on_target(farm, without_room(tank), diluted, plan)
  } else {
    strays_only_to_get_on_target(farm, tank, diluted, plan)
  }
}

// What the best dose that the search finds would make of the tank.
pub spec fn best_found_contents(farm: Farm, tank: Tank) -> Contents {
  plans.best_plan(farm, tank).predicted.mg_per_l
}

pub spec fn closest_at_minimum(farm: Farm, tank: Tank) -> Plan {
  lowest = drained_to(tank, tank.limits.minimum_l)
  plans.closest_plan(farm, lowest, plans.diluted_plan(farm, lowest))
}

// Whether that dose misses the targets, and the closest one after a drain to the minimum would
// lower the miss by over 1.
pub spec fn is_worth_draining(farm: Farm, tank: Tank) -> Bool {
  deepest = closest_at_minimum(farm, tank).predicted.mg_per_l
  not is_on_target(tank, best_found_contents(farm, tank))
    and miss(tank, best_found_contents(farm, tank)) - miss(tank, deepest) > 1_000_000
}

// Whether a volume is over a hundredth of the way from the tank's minimum to its capacity.
pub spec fn is_above_margin(tank: Tank, volume_l: Liters) -> Bool {
  minimum = tank.limits.minimum_l.units
  100 * (volume_l.units - minimum) > tank.limits.capacity_l.units - minimum
}

pub spec fn has_room_for_water(farm: Farm, tank: Tank) -> Bool {
  tank.volume_l.units + farm.water.step_l.units <= tank.limits.capacity_l.units
}

pub spec fn is_too_low_to_drain(farm: Farm, tank: Tank) -> Bool {
  tank.volume_l <= tank.limits.minimum_l
    or (not is_above_margin(tank, tank.volume_l) and has_room_for_water(farm, tank))
}

pub spec fn needs_drain(farm: Farm, tank: Tank) -> Bool {
  not is_too_low_to_drain(farm, tank)
    and not is_measured_on_target(tank)
    and (not can_dilute(farm, tank) or is_worth_draining(farm, tank))
}

// A mark is a number of twentieths of the capacity.
pub spec fn mark_volume(tank: Tank, mark: Int) -> Liters {
  Liters.units(tank.limits.capacity_l.units * mark / 20)
}

// Rule 6. Also, the drain goes far enough, and one that stopped at a higher mark wouldn't. Only the
// marks above the margin count.
pub spec fn is_highest_stop(farm: Farm, tank: Tank, stop: Volume) -> Bool {
  tank.limits.minimum_l <= stop < tank.volume_l
    and (stop == tank.limits.minimum_l or any mark in 1..20 { stop == mark_volume(tank, mark) })
    and (stop == tank.limits.minimum_l or is_above_margin(tank, stop))
    and not needs_drain(farm, drained_to(tank, stop))
    and every mark in 1..20 {
      higher = mark_volume(tank, mark)
      if stop < higher < tank.volume_l and is_above_margin(tank, higher) {
        needs_drain(farm, drained_to(tank, higher))
      }
    }
}

// Where a drain stops, if it would stop at `usual` with no least drain. Rules 6 and 9 come first.
pub spec fn is_worthwhile_stop(farm: Farm, tank: Tank, usual: Volume, stop: Volume) -> Bool {
  if tank.limits.least_drain_l is some(least) and tank.volume_l.units - usual.units < least.units {
    wanted = Liters.units(tank.volume_l.units - least.units)
    if is_above_margin(tank, wanted) {
      stop == if needs_drain(farm, drained_to(tank, wanted)) { usual } else { wanted }
    } else {
      stop == tank.limits.minimum_l
    }
  } else {
    stop == usual
  }
}

// A nutrient is only left past its ceiling if the tank is too low to drain. A tank that's on
// target and due no fill is left alone, and any other gets the dose that the search found.
pub spec fn is_the_plan_to_advise(farm: Farm, tank: Tank, plan: Plan) -> Bool {
  keeps_every_dose_rule(farm, tank, plan)
    and (is_under_ceilings(farm, tank, plan.dose) or is_too_low_to_drain(farm, tank))
    and if is_measured_on_target(tank) and not is_due_a_fill(farm, tank) {
      is_empty(plan.dose)
    } else {
      identical(plan, plans.best_plan(farm, tank))
    }
}

pub spec fn is_good_advice(farm: Farm, tank: Tank, advised: Advice) -> Bool {
  match advised {
    :dose(plan) => not needs_drain(farm, tank) and is_the_plan_to_advise(farm, tank, plan)
    :drain(stop) => needs_drain(farm, tank) and any usual: Volume {
      is_highest_stop(farm, tank, usual) and is_worthwhile_stop(farm, tank, usual, stop)
    }
  }
}
