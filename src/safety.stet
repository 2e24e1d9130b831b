// Decides whether a dose may be advised. The search only proposes.
import ./dose { Dose, WaterVolume }
import ./farm { Farm, Stock, strength_in }
import ./rules
import ./tank { Nutrient, Tank }
import ./units { Name, Strength, microliters }

pub fn is_safe(farm: Farm, tank: Tank, dose: Dose) -> Bool {
  claim if result { rules.never_overfills(farm, tank, dose) }
  claim if result { rules.stocks_keep_ceilings(farm, tank, dose) }
  claim if result { rules.water_keeps_ceilings(farm, tank) }
  claim if result { rules.reaches_level(farm, tank, dose) }
  claim if result { rules.waters_an_empty_tank(farm, tank, dose) }

  fits(farm, tank, dose)
    and dose.final_volume(farm, tank) >= tank.least_volume(farm.water)
    and (tank.volume_l > 0 or dose.water_l >= farm.water.step_l)
    and is_water_weak(farm, tank)
    and (dose.steps.is_empty() or stays_under_ceilings(farm, tank, dose))
}

fn fits(farm: Farm, tank: Tank, dose: Dose) -> Bool {
  claim result == rules.never_overfills(farm, tank, dose)

  dose.final_volume(farm, tank) <= microliters(max(tank.limits.capacity_l, tank.volume_l))
}

fn is_water_weak(farm: Farm, tank: Tank) -> Bool {
  claim if result { rules.water_keeps_ceilings(farm, tank) }

  tank.nutrients.all((name, nutrient) => {
    strength_in(farm.water.mg_per_l, name) <= nutrient.goal.ceiling
  })
}

// Whether every nutrient is at or under its ceiling once the water is in, and after every pulse.
pub fn stays_under_ceilings(farm: Farm, tank: Tank, dose: Dose) -> Bool {
  claim if result {
    every part: Dose {
      if rules.is_partway(part, dose, farm) { rules.is_under_ceilings(farm, tank, part) }
    }
  }

  tank.nutrients.all((name, nutrient) => has_headroom(farm, tank, dose, name, nutrient))
}

// The worst moment for a nutrient is when the stocks that are stronger than its ceiling have all
// gone in, and none of those that would dilute it.
fn has_headroom(farm: Farm, tank: Tank, dose: Dose, name: Name, nutrient: Nutrient) -> Bool {
  claim if result {
    every part: Dose {
      if rules.is_partway(part, dose, farm) {
        rules.amount_after(farm, tank, part, name, nutrient.measured)
          <= nutrient.goal.ceiling.units * rules.volume_after(farm, tank, part)
      }
    }
  }

  ceiling = nutrient.goal.ceiling
  var used = i128(0)
  for at, stock in farm.stocks {
    invariant used == worst_excess(farm.stocks[..at], dose, name, ceiling)

    used += i128(dose.volume_of(stock)) * excess(stock, name, ceiling)
  }

  prove every part: Dose {
    if rules.is_partway(part, dose, farm) {
      rules.amount_from(farm.stocks, part, name)
        <= ceiling.units * farm.stocks.sum(stock => rules.pumped(part, stock)) + used
    }
  } by {
    no_moment_is_worse(farm.stocks, part, dose, name, ceiling)
  }

  used <= headroom(farm, tank, dose.water_l, name, nutrient)
}

// The amount of a nutrient that would take the watered tank exactly to its ceiling. It's negative
// if the tank is still past it.
fn headroom(farm: Farm, tank: Tank, water_l: WaterVolume, name: Name, nutrient: Nutrient) -> i128 {
  ceiling = nutrient.goal.ceiling.units
  i128(microliters(tank.volume_l)) * (ceiling - nutrient.measured.units)
    + i128(microliters(water_l)) * (ceiling - strength_in(farm.water.mg_per_l, name).units)
}

// How much headroom a microliter of a stock uses up.
pub fn excess(stock: Stock, name: Name, ceiling: Strength) -> Int {
  max(strength_in(stock.mg_per_l, name).units - ceiling.units, 0)
}

spec fn worst_excess(stocks: [Stock], dose: Dose, name: Name, ceiling: Strength) -> Int {
  stocks.sum(stock => {
    rules.pumped(dose, stock) * max(rules.listed(stock.mg_per_l, name) - ceiling.units, 0)
  })
}

proof fn no_moment_is_worse(
  stocks: [Stock],
  part: Dose,
  whole: Dose,
  name: Name,
  ceiling: Strength,
) {
  claim if every stock in stocks { rules.pulses(part, stock) <= rules.pulses(whole, stock) } {
    rules.amount_from(stocks, part, name)
      <= ceiling.units * stocks.sum(stock => rules.pumped(part, stock))
        + worst_excess(stocks, whole, name, ceiling)
  }

  if stocks.size > 0 {
    no_moment_is_worse(stocks[..stocks.size - 1], part, whole, name, ceiling)
  }
}
