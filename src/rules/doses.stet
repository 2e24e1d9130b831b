// The rules of a single dose.
part of rules

// --- What a dose makes of a tank: rule 4 ---

pub spec fn is_empty(dose: Dose) -> Bool { dose.water_l == 0 and dose.steps.is_empty() }

pub spec fn pulses(dose: Dose, stock: Stock) -> Int {
  dose.steps.sum(step => step.get(stock.name) else 0)
}

pub spec fn pumped(dose: Dose, stock: Stock) -> Int { pulses(dose, stock) * stock.pulse_ml.units }

pub spec fn volume_after(farm: Farm, tank: Tank, dose: Dose) -> Int {
  1000 * (tank.volume_l.units + dose.water_l.units) + farm.stocks.sum(stock => pumped(dose, stock))
}

pub spec fn amount_from(stocks: [Stock], dose: Dose, name: Name) -> Int {
  stocks.sum(stock => pumped(dose, stock) * listed(stock.mg_per_l, name))
}

pub spec fn amount_after(
  farm: Farm,
  tank: Tank,
  dose: Dose,
  name: Name,
  measured: Strength,
) -> Int {
  1000 * tank.volume_l.units * measured.units
    + 1000 * dose.water_l.units * listed(farm.water.mg_per_l, name)
    + amount_from(farm.stocks, dose, name)
}

// Whether `rounded` is within a half of `amount / volume`.
pub spec fn is_nearest(rounded: Int, amount: Int, volume: Int) -> Bool {
  -volume <= 2 * (rounded * volume - amount) <= volume
}

// Rule 4.
pub spec fn is_prediction(predicted: Prediction, farm: Farm, tank: Tank, dose: Dose) -> Bool {
  predicted.volume_l.units == volume_after(farm, tank, dose)
    and every name, nutrient in tank.nutrients {
      predicted.mg_per_l.get(name) is some(strength)
        and is_nearest(
          strength.units,
          amount_after(farm, tank, dose, name, nutrient.measured),
          volume_after(farm, tank, dose),
        )
    }
}

// The prediction only comes true if the valve can deliver the water.
pub spec fn is_whole_steps(farm: Farm, water_l: Liters) -> Bool {
  water_l.units % farm.water.step_l.units == 0
}

// --- The volume: rules 1, 11 and 12 ---

// Rule 1. A tank that rain has filled past its capacity may be left as it is.
pub spec fn never_overfills(farm: Farm, tank: Tank, dose: Dose) -> Bool {
  volume_after(farm, tank, dose) <= 1000 * max(tank.limits.capacity_l.units, tank.volume_l.units)
}

// Rule 11.
pub spec fn reaches_level(farm: Farm, tank: Tank, dose: Dose) -> Bool {
  if tank.fill_to_l is some(level) {
    1000 * level.units - volume_after(farm, tank, dose) < 1000 * farm.water.step_l.units
  }
}

// Rule 12.
pub spec fn waters_an_empty_tank(farm: Farm, tank: Tank, dose: Dose) -> Bool {
  if tank.volume_l == 0 { dose.water_l >= farm.water.step_l }
}

// --- The ceilings: rule 2 ---

// Whether `part` could be what has gone in at some moment of `whole`, once the water is in.
pub spec fn is_partway(part: Dose, whole: Dose, farm: Farm) -> Bool {
  part.water_l == whole.water_l
    and every stock in farm.stocks { pulses(part, stock) <= pulses(whole, stock) }
}

pub spec fn is_under_ceilings(farm: Farm, tank: Tank, dose: Dose) -> Bool {
  every name, nutrient in tank.nutrients {
    amount_after(farm, tank, dose, name, nutrient.measured)
      <= nutrient.goal.ceiling.units * volume_after(farm, tank, dose)
  }
}

// Rule 2, for the stocks. Any pump may run first, or stall.
pub spec fn stocks_keep_ceilings(farm: Farm, tank: Tank, dose: Dose) -> Bool {
  dose.steps.is_empty() or every part: Dose {
    if is_partway(part, dose, farm) { is_under_ceilings(farm, tank, part) }
  }
}

// Rule 2, for the water. No amount of it takes a nutrient past its ceiling, or raises one that's
// past it already.
pub spec fn water_keeps_ceilings(farm: Farm, tank: Tank) -> Bool {
  every dose: Dose {
    if dose.steps.is_empty() {
      every name, nutrient in tank.nutrients {
        amount_after(farm, tank, dose, name, nutrient.measured)
          <= max(nutrient.goal.ceiling.units, nutrient.measured.units)
            * volume_after(farm, tank, dose)
      }
    }
  }
}

// A dose gets under the ceilings if water can. Otherwise it's all the water that fits, and no
// stock.
pub spec fn heads_under_ceilings(farm: Farm, tank: Tank, dose: Dose) -> Bool {
  if can_dilute(farm, tank) {
    is_under_ceilings(farm, tank, dose)
  } else {
    dose.steps.is_empty() and dose.water_l.units == most_water(farm, tank)
  }
}

// --- The stocks: rules 3 and 7 ---

// Rule 3.
pub spec fn keeps_apart(step: Step, incompatible: [(Name, Name)]) -> Bool {
  every pair in incompatible {
    if pair.0 != pair.1 { not (step.has(pair.0) and step.has(pair.1)) }
  }
}

pub spec fn names_only(step: Step, stocks: [Stock]) -> Bool {
  every name, _ in step {
    any stock in stocks { stock.name == name }
  }
}

// The sums above go by the farm's stocks, so they would overlook a pump with any other name.
pub spec fn has_sound_steps(steps: [Step], farm: Farm) -> Bool {
  every step in steps {
    keeps_apart(step, farm.incompatible) and names_only(step, farm.stocks)
  }
}

// Whether a stock has ten times the target of a nutrient that the crop wants, and more than the
// water has.
pub spec fn can_feed(stock: Stock, tank: Tank, water: Water) -> Bool {
  any name, nutrient in tank.nutrients {
    strength = listed(stock.mg_per_l, name)
    nutrient.goal.target > 0
      and strength >= 10 * nutrient.goal.target.units
      and strength > listed(water.mg_per_l, name)
  }
}

// Rule 7.
pub spec fn pumps_only_to_feed(farm: Farm, tank: Tank, dose: Dose) -> Bool {
  every step in dose.steps {
    every name, _ in step {
      any stock in farm.stocks { stock.name == name and can_feed(stock, tank, farm.water) }
    }
  }
}

// --- No harm: rule 5 ---

// The price of getting under a ceiling, or of a fill, is what the least water would do by itself.
pub spec fn is_within_price(farm: Farm, tank: Tank, predicted: Prediction) -> Bool {
  any diluted: Plan {
    is_least_water_alone(farm, tank, diluted)
      and miss(tank, predicted.mg_per_l) <= miss(tank, diluted.predicted.mg_per_l)
  }
}

// Rule 5.
pub spec fn does_no_harm(farm: Farm, tank: Tank, dose: Dose, predicted: Prediction) -> Bool {
  if is_past_a_ceiling(tank) or is_due_a_fill(farm, tank) {
    is_within_price(farm, tank, predicted)
  } else {
    is_empty(dose) or miss(tank, predicted.mg_per_l) < measured_miss(tank)
  }
}
