// What the tables have to be like, and how a reading has to be read.
part of rules

// --- The tables ---

// A dose's sums go by position and a step goes by name, so a repeat would be counted twice.
pub spec fn has_distinct_stocks(farm: Farm) -> Bool {
  every i in 0..farm.stocks.size {
    every j in 0..i { farm.stocks[i].name != farm.stocks[j].name }
  }
}

// A misspelled name would keep no stocks apart.
pub spec fn pairs_name_stocks(farm: Farm) -> Bool {
  every pair in farm.incompatible {
    pair.0 != pair.1
      and any stock in farm.stocks { stock.name == pair.0 }
      and any stock in farm.stocks { stock.name == pair.1 }
  }
}

// Whether every stage has a ceiling for each nutrient that's in `contents`.
pub spec fn has_ceilings_for(farm: Farm, contents: Contents) -> Bool {
  every _, goals in farm.stages {
    every name, _ in contents { goals.has(name) }
  }
}

pub spec fn has_possible_least_drains(farm: Farm) -> Bool {
  every _, limits in farm.tanks {
    if limits.least_drain_l is some(least) { 0 < least <= limits.capacity_l }
  }
}

// What the rules take for granted of the tables.
pub spec fn is_consistent(farm: Farm) -> Bool {
  has_distinct_stocks(farm)
    and pairs_name_stocks(farm)
    and has_ceilings_for(farm, farm.water.mg_per_l)
    and every stock in farm.stocks { has_ceilings_for(farm, stock.mg_per_l) }
}

// --- A reading ---

// Whether `tank` is just what the controller reported, with the tables' limits for its name and
// goals for its stage.
pub spec fn is_reported(tank: Tank, farm: Farm, reading: Reading) -> Bool {
  tank.volume_l == reading.volume_l
    and farm.tanks.get(reading.tank) == tank.limits
    and tank.fill_to_l == reading.fill_to_l
    and not is_bad_level(farm, tank.limits, tank.fill_to_l)
    and farm.stages.get(reading.stage) is some(goals)
    and every name, _ in goals { tank.nutrients.has(name) }
    and every name, _ in reading.mg_per_l { tank.nutrients.has(name) }
    and every name, nutrient in tank.nutrients {
      goals.get(name) == nutrient.goal
        and if reading.volume_l == 0 {
          nutrient.measured == 0
        } else {
          reading.mg_per_l.get(name) == nutrient.measured
        }
    }
}

pub spec fn is_bad_level(farm: Farm, limits: Limits, fill_to_l: Volume?) -> Bool {
  fill_to_l is some(level)
    and (level.units - limits.minimum_l.units < farm.water.step_l.units
      or level > limits.capacity_l)
}

// A level is only blamed if nothing else is wrong.
pub spec fn is_wrong_with(problem: BadReading, farm: Farm, reading: Reading) -> Bool {
  match problem {
    :unknown_tank => not farm.tanks.has(reading.tank)
    :unknown_stage => not farm.stages.has(reading.stage)
    :unknown_nutrient(name) => farm.stages.get(reading.stage) is some(goals)
      and reading.mg_per_l.has(name)
      and not goals.has(name)
    :missing_nutrient(name) => farm.stages.get(reading.stage) is some(goals)
      and goals.has(name)
      and not reading.mg_per_l.has(name)
      and reading.volume_l > 0
    :bad_level => farm.tanks.get(reading.tank) is some(limits)
      and is_bad_level(farm, limits, reading.fill_to_l)
      and farm.stages.get(reading.stage) is some(goals)
      and every name, _ in reading.mg_per_l { goals.has(name) }
      and (reading.volume_l == 0 or every name, _ in goals { reading.mg_per_l.has(name) })
  }
}
