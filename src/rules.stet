// The terms that the claims use. They are never run, and they share no helper with the code that
// they judge, except that some ask plans.stet what the search finds. Volumes are in
// microliters, strengths in micrograms per liter, and an amount is a volume times a strength.
//
// This file joins the terms into one claim. To find those of a rule in NOTES.md:
//
//   Rule  Its terms                                   In rules/      Also in promises.stet
//    1    never_overfills                             doses.stet     a_fill_is_harmless
//    2    stocks_keep_ceilings, water_keeps_ceilings  doses.stet     a_fill_is_harmless
//    3    keeps_apart                                 doses.stet
//    4    is_prediction                               doses.stet
//    5    does_no_harm                                doses.stet
//    6    is_highest_stop, is_worthwhile_stop         draining.stet  no_drain_stops_in_the_margin
//    7    pumps_only_to_feed                          doses.stet
//    8    needs_drain                                 draining.stet  a_low_tank_gets_its_water
//    9    is_highest_stop, is_worthwhile_stop         draining.stet  a_drain_pays_off
//   10    is_first_choice, for what the search finds  choice.stet    water_is_tried_before_a_drain
//   11    reaches_level                               doses.stet
//   12    waters_an_empty_tank                        doses.stet
//   13    is_worthwhile_stop                          draining.stet  a_least_drain_is_harmless
//   15    is_first_choice                             choice.stet    a_small_top_up_runs_no_pump
//
// Rule 14 is about the reply, so it's `is_advice_for` in protocol.stet. That the search finds rule
// 10's dose is only tested, in tolerances.tests.
part rules/choice, rules/doses, rules/draining, rules/inputs, rules/targets, rules/water

import ./advice { Advice }
import ./dose { Dose, Prediction, Step }
import ./farm { Contents, Farm, Goal, Limits, Stock, Water }
import ./plans { Plan }
import ./tank { BadReading, Reading, Tank }
import ./units { Liters, Name, Strength, Volume }

// What `advise` claims, and so what every reply is proved to be.
pub spec fn is_good_advice(farm: Farm, tank: Tank, advised: Advice) -> Bool {
  match advised {
    :dose(plan) => not needs_drain(farm, tank) and is_the_plan_to_advise(farm, tank, plan)
    :drain(stop) => needs_drain(farm, tank) and any usual: Volume {
      is_highest_stop(farm, tank, usual) and is_worthwhile_stop(farm, tank, usual, stop)
    }
  }
}

// A nutrient is only left past its ceiling if the tank is too low to drain. A tank that's on
// target and due no fill is left alone, and any other gets the dose that the search found.
pub spec fn is_the_plan_to_advise(farm: Farm, tank: Tank, plan: Plan) -> Bool {
  keeps_every_dose_rule(farm, tank, plan)
    and (is_under_ceilings(farm, tank, plan.dose) or is_too_low_to_drain(farm, tank))
    and if is_measured_on_target(tank) and not is_due_a_fill(farm, tank) {
      is_empty(plan.dose)
    } else {
      identical(plan, plans.best_plan(farm, tank))
    }
}

// Rules 1 to 5, 7, 11 and 12. Many doses may keep these, and `is_the_plan_to_advise` picks one.
pub spec fn keeps_every_dose_rule(farm: Farm, tank: Tank, plan: Plan) -> Bool {
  is_safe_and_exact(farm, tank, plan.dose, plan.predicted)
    and does_no_harm(farm, tank, plan.dose, plan.predicted)
    and heads_under_ceilings(farm, tank, plan.dose)
    and pumps_only_to_feed(farm, tank, plan.dose)
}

// Rules 1 to 4, 11 and 12, which hold of every dose that's weighed, even one that isn't chosen.
pub spec fn is_safe_and_exact(farm: Farm, tank: Tank, dose: Dose, predicted: Prediction) -> Bool {
  never_overfills(farm, tank, dose)
    and reaches_level(farm, tank, dose)
    and waters_an_empty_tank(farm, tank, dose)
    and stocks_keep_ceilings(farm, tank, dose)
    and water_keeps_ceilings(farm, tank)
    and has_sound_steps(dose.steps, farm)
    and is_whole_steps(farm, dose.water_l)
    and is_prediction(predicted, farm, tank, dose)
}
