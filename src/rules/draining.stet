// The rules of a drain.
part of rules

// --- Whether to drain: rule 8 ---

// Whether a volume is over a hundredth of the way from the tank's minimum to its capacity.
pub spec fn is_above_margin(tank: Tank, volume_l: Liters) -> Bool {
  minimum = tank.limits.minimum_l.units
  100 * (volume_l.units - minimum) > tank.limits.capacity_l.units - minimum
}

pub spec fn has_room_for_water(farm: Farm, tank: Tank) -> Bool {
  tank.volume_l.units + farm.water.step_l.units <= tank.limits.capacity_l.units
}

pub spec fn is_too_low_to_drain(farm: Farm, tank: Tank) -> Bool {
  tank.volume_l <= tank.limits.minimum_l
    or (not is_above_margin(tank, tank.volume_l) and has_room_for_water(farm, tank))
}

// The same tank after a drain, which changes no strength.
pub spec fn drained_to(tank: Tank, stop: Volume) -> Tank { Tank { ..tank, volume_l: stop } }

// What the best dose that the search finds would make of the tank.
pub spec fn best_found_contents(farm: Farm, tank: Tank) -> Contents {
  plans.best_plan(farm, tank).predicted.mg_per_l
}

// The closest dose that the search finds after the deepest drain.
pub spec fn closest_at_minimum(farm: Farm, tank: Tank) -> Plan {
  lowest = drained_to(tank, tank.limits.minimum_l)
  plans.closest_plan(farm, lowest, plans.diluted_plan(farm, lowest))
}

// Whether the best dose misses the targets, and the closest one after a drain to the minimum would
// lower the miss by over 1.
pub spec fn is_worth_draining(farm: Farm, tank: Tank) -> Bool {
  deepest = closest_at_minimum(farm, tank).predicted.mg_per_l
  not is_on_target(tank, best_found_contents(farm, tank))
    and miss(tank, best_found_contents(farm, tank)) - miss(tank, deepest) > 1_000_000
}

// Rule 8, and the only two reasons to drain.
pub spec fn needs_drain(farm: Farm, tank: Tank) -> Bool {
  not is_too_low_to_drain(farm, tank)
    and not is_measured_on_target(tank)
    and (not can_dilute(farm, tank) or is_worth_draining(farm, tank))
}

// --- Where to stop: rules 6 and 9 ---

// A mark is a number of twentieths of the capacity.
pub spec fn mark_volume(tank: Tank, mark: Int) -> Liters {
  Liters.units(tank.limits.capacity_l.units * mark / 20)
}

// Rules 6 and 9. Also, a drain that stopped at a higher mark wouldn't go far enough. Only the
// marks above the margin count.
pub spec fn is_highest_stop(farm: Farm, tank: Tank, stop: Volume) -> Bool {
  tank.limits.minimum_l <= stop < tank.volume_l
    and (stop == tank.limits.minimum_l or any mark in 1..20 { stop == mark_volume(tank, mark) })
    and (stop == tank.limits.minimum_l or is_above_margin(tank, stop))
    and not needs_drain(farm, drained_to(tank, stop))
    and every mark in 1..20 {
      higher = mark_volume(tank, mark)
      if stop < higher < tank.volume_l and is_above_margin(tank, higher) {
        needs_drain(farm, drained_to(tank, higher))
      }
    }
}

// Where a drain stops, if it would stop at `usual` with no least drain. Rules 6 and 9 come first.
pub spec fn is_worthwhile_stop(farm: Farm, tank: Tank, usual: Volume, stop: Volume) -> Bool {
  if tank.limits.least_drain_l is some(least) and tank.volume_l.units - usual.units < least.units {
    wanted = Liters.units(tank.volume_l.units - least.units)
    if is_above_margin(tank, wanted) {
      stop == if needs_drain(farm, drained_to(tank, wanted)) { usual } else { wanted }
    } else {
      stop == tank.limits.minimum_l
    }
  } else {
    stop == usual
  }
}
