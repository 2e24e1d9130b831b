// How near a tank is to its targets.
part of rules

pub spec fn listed(contents: Contents, name: Name) -> Int {
  if contents.get(name) is some(strength) { strength.units } else { 0 }
}

pub spec fn meets_goal(goal: Goal, strength: Int) -> Bool {
  goal.target.units - goal.tolerance.units <= strength
    and strength <= min(goal.target.units + goal.tolerance.units, goal.ceiling.units)
}

pub spec fn is_on_target(tank: Tank, contents: Contents) -> Bool {
  every name, nutrient in tank.nutrients { meets_goal(nutrient.goal, listed(contents, name)) }
}

pub spec fn is_measured_on_target(tank: Tank) -> Bool {
  every _, nutrient in tank.nutrients { meets_goal(nutrient.goal, nutrient.measured.units) }
}

// On target, with every nutrient at most a tenth of its tolerance from its target.
pub spec fn is_near_targets(tank: Tank, contents: Contents) -> Bool {
  is_on_target(tank, contents) and every name, nutrient in tank.nutrients {
    off = listed(contents, name) - nutrient.goal.target.units
    -nutrient.goal.tolerance.units <= 10 * off <= nutrient.goal.tolerance.units
  }
}

pub spec fn is_past_a_ceiling(tank: Tank) -> Bool {
  any _, nutrient in tank.nutrients { nutrient.measured > nutrient.goal.ceiling }
}

// The square of how many tolerances a strength is off target, in millionths.
pub spec fn squared_error(goal: Goal, strength: Int) -> Int {
  off = strength - goal.target.units
  1_000_000 * off * off / (goal.tolerance.units * goal.tolerance.units)
}

pub spec fn miss(tank: Tank, contents: Contents) -> Int {
  tank.nutrients.entry_list()
    .sum(entry => squared_error(entry.value.goal, listed(contents, entry.key)))
}

pub spec fn measured_miss(tank: Tank) -> Int {
  tank.nutrients.entry_list()
    .sum(entry => squared_error(entry.value.goal, entry.value.measured.units))
}
