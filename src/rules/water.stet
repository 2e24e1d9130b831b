// Water alone, which rules 5 and 15 measure a dose against.
part of rules

// --- How much water that is ---

// Whether this many milliliters of water leave every nutrient at or under its ceiling.
pub spec fn is_enough_water(farm: Farm, tank: Tank, water_ml: Int) -> Bool {
  every name, nutrient in tank.nutrients {
    tank.volume_l.units * nutrient.measured.units + water_ml * listed(farm.water.mg_per_l, name)
      <= nutrient.goal.ceiling.units * (tank.volume_l.units + water_ml)
  }
}

// The milliliters in all the whole steps of water that fit.
pub spec fn most_water(farm: Farm, tank: Tank) -> Int {
  room = max(tank.limits.capacity_l.units - tank.volume_l.units, 0)
  room / farm.water.step_l.units * farm.water.step_l.units
}

pub spec fn can_dilute(farm: Farm, tank: Tank) -> Bool {
  is_enough_water(farm, tank, most_water(farm, tank))
}

// Whether this many milliliters of water would leave the tank a whole step short of its level.
pub spec fn leaves_short(farm: Farm, tank: Tank, water_ml: Int) -> Bool {
  tank.fill_to_l is some(level)
    and tank.volume_l.units + water_ml + farm.water.step_l.units <= level.units
}

pub spec fn is_due_a_fill(farm: Farm, tank: Tank) -> Bool { leaves_short(farm, tank, 0) }

// The least water that the valve can deliver to get under the ceilings and reach any level, or else
// all that fits.
pub spec fn is_least_water(farm: Farm, tank: Tank, water_l: Liters) -> Bool {
  is_whole_steps(farm, water_l)
    and if can_dilute(farm, tank) {
      less = water_l.units - farm.water.step_l.units
      is_enough_water(farm, tank, water_l.units)
        and not leaves_short(farm, tank, water_l.units)
        and (water_l == 0
          or not is_enough_water(farm, tank, less)
          or leaves_short(farm, tank, less))
    } else {
      water_l.units == most_water(farm, tank)
    }
}

pub spec fn is_least_water_alone(farm: Farm, tank: Tank, plan: Plan) -> Bool {
  plan.dose.steps.is_empty()
    and is_least_water(farm, tank, plan.dose.water_l)
    and is_prediction(plan.predicted, farm, tank, plan.dose)
}

// --- Where it ends ---

// Whether the water that gets the tank under its ceilings, and to any level, also puts it on
// target, whichever way a tie is rounded.
pub spec fn water_surely_ends_on_target(farm: Farm, tank: Tank) -> Bool {
  can_dilute(farm, tank) and every diluted: Plan {
    if is_least_water_alone(farm, tank, diluted) { is_on_target(tank, diluted.predicted.mg_per_l) }
  }
}

// Whether a fill is due, and water alone ends near the targets, whichever way a tie is rounded.
pub spec fn water_surely_fills_near_targets(farm: Farm, tank: Tank) -> Bool {
  is_due_a_fill(farm, tank) and every diluted: Plan {
    if is_least_water_alone(farm, tank, diluted) {
      is_near_targets(tank, diluted.predicted.mg_per_l)
    }
  }
}

// This is `water_surely_fills_near_targets`, with a tie rounded as it is in a reply.
pub spec fn water_fills_near_targets_as_rounded(farm: Farm, tank: Tank) -> Bool {
  is_due_a_fill(farm, tank)
    and is_near_targets(tank, plans.diluted_plan(farm, tank).predicted.mg_per_l)
}
