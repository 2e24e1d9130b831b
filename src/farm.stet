// The grower's tables, which are read once at the start.
import json { Json }
import ./rules
import ./units { Liters, MgPerL, Milliliters, Name, Strength, Volume }

pub const max_nutrients = 32
pub const max_stocks = 32

pub type Tolerance = MgPerL where 0 < it <= 1_000_000
pub type PulseVolume = Milliliters where 0 < it <= 100_000

// What a crop stage wants of one nutrient.
pub data Goal { target: Strength, tolerance: Tolerance, ceiling: Strength }
  where target <= ceiling, "has a target above its ceiling"

pub fn Goal.is_met_by(self, strength: Strength) -> Bool {
  (strength.units - @target.units).abs() <= @tolerance.units and strength <= @ceiling
}

// Whether a strength meets the goal, and is within a tenth of its tolerance.
pub fn Goal.is_near(self, strength: Strength) -> Bool {
  @is_met_by(strength) and 10 * (strength.units - @target.units).abs() <= @tolerance.units
}

// The miss of a nutrient that's off by exactly its tolerance.
pub const miss_at_tolerance = 1_000_000

// Grows with the square of the distance, so that one large error counts for more than many small.
pub fn Goal.miss(self, strength: Strength) -> i128 {
  off = i128(strength.units - @target.units)
  miss_at_tolerance * off * off / (@tolerance.units * @tolerance.units)
}

// A tank may be filled up to `capacity_l`, and drained down to `minimum_l`. A drain of less than
// `least_drain_l` isn't worth opening its outlet for.
pub data Limits { minimum_l: Volume, capacity_l: Volume, least_drain_l: Volume? = none }
  where minimum_l < capacity_l, "needs a minimum below its capacity"

pub Limits is Json { null_is_none = false }

// An outlet may stop a little short of the minimum, so there's a margin above it, which is a
// hundredth of the way to the capacity.
pub fn Limits.is_above_margin(self, volume_l: Liters) -> Bool {
  100 * (volume_l.units - @minimum_l.units) > @capacity_l.units - @minimum_l.units
}

pub fn Limits.can_fill_to(self, level: Volume, water: Water) -> Bool {
  @minimum_l + water.step_l <= level <= @capacity_l
}

// What a liquid holds. It has none of a nutrient that isn't listed.
pub type Contents = Map<Name, Strength>

pub fn strength_in(contents: Contents, nutrient: Str) -> Strength { contents.get(nutrient) else 0 }

// The water supply, whose valve delivers whole multiples of `step_l`.
pub data Water { step_l: Volume, mg_per_l: Contents }
pub data Stock { name: Name, pulse_ml: PulseVolume, mg_per_l: Contents }

pub data Farm is Json {
  nutrients: List<Name>,
  tanks: Map<Name, Limits>,
  stages: Map<Name, Map<Name, Goal>>,
  water: Water,
  stocks: List<Stock>,
  incompatible: List<(Name, Name)>,  // pairs of stocks
}

pub data BadTables { reason: Text }

// Checks that the tables agree with each other. A misspelled name would otherwise switch off a
// ceiling without anyone noticing.
pub fn Farm.check(self) fails BadTables {
  claim if succeeds { rules.is_consistent(self) }
  claim if succeeds { rules.has_possible_least_drains(self) }

  if not 1 <= @nutrients.size <= max_nutrients { refuse("list 1 to {max_nutrients} nutrients") }
  if first_repeat(@nutrients) is some(name) { refuse("the nutrient {name} is listed twice") }

  for stage, goals in @stages {
    invariant every done, checked in @stages {
      _rest.has(done) or every nutrient in @nutrients { checked.has(nutrient) }
    }

    @check_nutrient_names("the stage {stage}", goals.keys())
    for nutrient in @nutrients {
      if not goals.has(nutrient) { refuse("the stage {stage} has no goal for {nutrient}") }
    }
  }

  @check_water()
  @check_stocks()
  @check_least_drains()
}

// Draining and refilling has to be able to bring any tank under its ceilings.
fn Farm.check_water(self) fails BadTables {
  claim if succeeds { @lists_all(@water.mg_per_l) }

  @check_nutrient_names("the water", @water.mg_per_l.keys())
  for stage, goals in @stages {
    for nutrient, goal in goals {
      if strength_in(@water.mg_per_l, nutrient) >= goal.ceiling {
        refuse("the water's {nutrient} isn't below the ceiling of the stage {stage}")
      }
    }
  }

  for tank, limits in @tanks {
    if limits.minimum_l + @water.step_l > limits.capacity_l {
      refuse("the tank {tank} has no room for a step of water above its minimum")
    }
  }
}

fn Farm.check_stocks(self) fails BadTables {
  claim if succeeds {
    rules.has_distinct_stocks(self) and rules.pairs_name_stocks(self)
  }

  claim if succeeds {
    every stock in @stocks { @lists_all(stock.mg_per_l) }
  }

  if @stocks.size > max_stocks { refuse("list at most {max_stocks} stocks") }
  names = @stocks.map(stock => stock.name)
  if first_repeat(names) is some(name) { refuse("the stock {name} is listed twice") }
  for at, stock in @stocks {
    invariant every checked in @stocks[..at] { @lists_all(checked.mg_per_l) }

    @check_nutrient_names("the stock {stock.name}", stock.mg_per_l.keys())
  }

  for (first, second) in @incompatible {
    if first == second {
      refuse("the stock {first} is marked incompatible with itself")
    }

    for name in [first, second] {
      if not names.has(name) { refuse("{name} is marked incompatible, but isn't a stock") }
    }
  }
}

// This isn't a rule of Limits, since a fill is also tried with its level as the capacity.
fn Farm.check_least_drains(self) fails BadTables {
  for tank, limits in @tanks {
    if limits.least_drain_l is some(least) and least > limits.capacity_l {
      refuse("the tank {tank} has a least drain above its capacity")
    }
  }
}

fn Farm.check_nutrient_names(self, owner: Str, names: [Name]) fails BadTables {
  claim if succeeds {
    every name in names { @nutrients.has(name) }
  }

  for name in names {
    if not @nutrients.has(name) {
      refuse("{owner} names {name}, which isn't a listed nutrient")
    }
  }
}

spec fn Farm.lists_all(self, contents: Contents) -> Bool {
  every name, _ in contents { @nutrients.has(name) }
}

fn first_repeat(names: [Name]) -> Name? {
  claim if result is none {
    every i in 0..names.size {
      every j in 0..i { names[i] != names[j] }
    }
  }

  names.first_where(name => names.count(other => other == name) > 1)
}

fn refuse(reason: Str) -> never fails BadTables { fail BadTables { reason } }
