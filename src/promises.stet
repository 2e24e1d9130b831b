// What a grower can rely on of `advise`, beyond its own claim. These speak of the harm that must
// never happen, or compare two requests. Nothing here is run.
part of advice

// --- Whether a tank is drained ---

// Rule 8. An outlet that stops a little short can't keep an overdosed tank from its water.
pub proof fn a_low_tank_gets_its_water(farm: Farm, tank: Tank) {
  claim if rules.is_too_low_to_drain(farm, tank) {
    if advise(farm, tank) returns advised {
      advised is :dose(plan)
        and if rules.is_past_a_ceiling(tank) and rules.has_room_for_water(farm, tank) {
          plan.dose.water_l > 0
        }
    }
  }

  if advise(farm, tank) returns :dose(plan) { water_comes_first(farm, tank, plan.dose) }
}

// Rule 8, for the other tanks that a drain could do no good.
pub proof fn a_good_or_empty_tank_is_not_drained(farm: Farm, tank: Tank) {
  claim if rules.is_measured_on_target(tank) or tank.volume_l == 0 {
    if advise(farm, tank) returns advised { advised is :dose(_) }
  }
}

// Unlike the rules on drains, this doesn't take the search's word that no dose will do.
pub proof fn water_is_tried_before_a_drain(farm: Farm, tank: Tank) {
  claim if rules.water_surely_ends_on_target(farm, tank) {
    if advise(farm, tank) returns advised {
      advised is :dose(plan) and rules.is_on_target(tank, plan.predicted.mg_per_l)
    }
  }
}

// --- Where a drain stops ---

// Rule 6.
pub proof fn no_drain_stops_in_the_margin(farm: Farm, tank: Tank) {
  claim if advise(farm, tank) returns :drain(stop) {
    stop == tank.limits.minimum_l or rules.is_above_margin(tank, stop)
  }
}

// Rule 9. No solution is thrown away for nothing. Asking again after a drain gets a dose, and
// unless the drain was the only way under a ceiling, that dose is on target or beats the one
// without a drain.
pub proof fn a_drain_pays_off(farm: Farm, tank: Tank) {
  claim if advise(farm, tank) returns :drain(stop) {
    if advise(farm, rules.drained_to(tank, stop)) returns next {
      next is :dose(plan) and (not rules.can_dilute(farm, tank) or is_gain(farm, tank, plan))
    }
  }
}

// Rules 6 and 13, against the advice with no least drain, whatever the tables say of other tanks.
// A drain that goes further than it would have lets out no more than the least drain, unless that
// would stop inside the margin.
pub proof fn a_least_drain_is_harmless(farm: Farm, tank: Tank, tanks: Map<Name, Limits>) {
  spec plain = Tank { ..tank, limits: Limits { ..tank.limits, least_drain_l: none } }
  claim if advise(farm, tank) returns advised
      and advise(Farm { ..farm, tanks }, plain) returns usual {
    match usual {
      :dose(_) => identical(advised, usual)
      :drain(usual_stop) => advised is :drain(stop)
        and tank.limits.minimum_l <= stop <= usual_stop
        and (stop == usual_stop
          or (tank.limits.least_drain_l is some(least)
            and (tank.volume_l - stop <= least
              or not rules.is_above_margin(tank, tank.volume_l - least))))
    }
  }
}

// --- Fills ---

// A fill adds something, and isn't the cause of a flood or of a nutrient that's past its ceiling.
pub proof fn a_fill_is_harmless(farm: Farm, tank: Tank) {
  claim if rules.is_due_a_fill(farm, tank) and advise(farm, tank) returns :dose(plan) {
    1000 * tank.volume_l.units
        < plan.predicted.volume_l.units
        <= 1000 * tank.limits.capacity_l.units
      and (rules.is_past_a_ceiling(tank) or rules.is_under_ceilings(farm, tank, plan.dose))
  }
}

// Rule 15.
pub proof fn a_small_top_up_runs_no_pump(farm: Farm, tank: Tank) {
  claim if rules.water_surely_fills_near_targets(farm, tank)
      and advise(farm, tank) returns :dose(plan) {
    rules.is_least_water_alone(farm, tank, plan)
  }
}

// Unlike `is_first_choice`, this doesn't take the search's word that the room for rain is needed.
pub proof fn water_is_tried_before_the_room(farm: Farm, tank: Tank) {
  claim if rules.is_due_a_fill(farm, tank)
      and rules.water_surely_ends_on_target(farm, rules.without_room(tank)) {
    if advise(farm, tank) returns advised {
      advised is :dose(plan) and rules.is_on_target_at_level(tank, plan.predicted)
    }
  }
}

// --- Terms and lemmas for the above ---

spec fn is_gain(farm: Farm, tank: Tank, plan: Plan) -> Bool {
  rules.is_on_target(tank, plan.predicted.mg_per_l)
    or rules.miss(tank, plan.predicted.mg_per_l)
      < rules.miss(tank, rules.best_found_contents(farm, tank))
}

proof fn water_comes_first(farm: Farm, tank: Tank, dose: Dose) {
  require rules.stocks_keep_ceilings(farm, tank, dose)
  require rules.waters_an_empty_tank(farm, tank, dose)
  require rules.heads_under_ceilings(farm, tank, dose)
  claim if rules.is_past_a_ceiling(tank) and rules.has_room_for_water(farm, tank) {
    dose.water_l > 0
  }

  // With no water, the moment before the first pulse is the tank as it was measured.
  prove if dose.water_l == 0 { rules.is_partway(Dose {}, dose, farm) }
  prove if rules.is_past_a_ceiling(tank) and tank.volume_l > 0 {
    not rules.is_under_ceilings(farm, tank, Dose {})
  }
}
