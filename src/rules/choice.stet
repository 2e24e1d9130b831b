// Which dose is chosen, for rules 10 and 15. These terms take the search's word for what it finds.
// `diluted` is the plan of water alone, which the search's doses have to beat.
part of rules

// Whether a plan is the closest one that the search finds, or is on target where that one isn't.
pub spec fn strays_only_to_get_on_target(
  farm: Farm,
  tank: Tank,
  diluted: Plan,
  plan: Plan,
) -> Bool {
  closest = plans.closest_plan(farm, tank, diluted)
  identical(plan, closest)
    or (is_on_target(tank, plan.predicted.mg_per_l)
      and not is_on_target(tank, closest.predicted.mg_per_l))
}

// The same tank, if it had no room above its level.
pub spec fn without_room(tank: Tank) -> Tank {
  capacity_l = tank.fill_to_l else tank.limits.capacity_l
  Tank { ..tank, limits: Limits { ..tank.limits, capacity_l } }
}

// Whether a fill is due, and the search puts the tank on target without the room above its level.
pub spec fn can_keep_to_level(farm: Farm, tank: Tank, diluted: Plan) -> Bool {
  capped = without_room(tank)
  is_due_a_fill(farm, tank)
    and can_dilute(farm, capped)
    and is_on_target(tank, plans.plan_for_nutrients(farm, capped, diluted).predicted.mg_per_l)
}

pub spec fn is_on_target_at_level(tank: Tank, predicted: Prediction) -> Bool {
  is_on_target(tank, predicted.mg_per_l)
    and tank.fill_to_l is some(level)
    and predicted.volume_l.units <= 1000 * level.units
}

// Rule 15, and then rule 10, as far as the search can tell. Otherwise the nutrients come first.
pub spec fn is_first_choice(farm: Farm, tank: Tank, plan: Plan) -> Bool {
  diluted = plans.diluted_plan(farm, tank)
  if water_fills_near_targets_as_rounded(farm, tank) {
    identical(plan, diluted)
      and if can_keep_to_level(farm, tank, diluted) { is_on_target_at_level(tank, plan.predicted) }
  } else if can_keep_to_level(farm, tank, diluted) {
    is_on_target_at_level(tank, plan.predicted)
      and strays_only_to_get_on_target(farm, without_room(tank), diluted, plan)
  } else {
    strays_only_to_get_on_target(farm, tank, diluted, plan)
  }
}
