// The grower's tables, which are read once at the start.
import json { Json }
import ./units { MgPerL, Name, Strength, Volume }

pub const max_nutrients = 32

pub type Tolerance = MgPerL where 0 < it <= 1_000_000

// What a crop stage wants of one nutrient.
pub data Goal { target: Strength, tolerance: Tolerance, ceiling: Strength }
  where target <= ceiling, "has a target above its ceiling"

pub fn Goal.is_met_by(self, strength: Strength) -> Bool {
  (strength.units - @target.units).abs() <= @tolerance.units and strength <= @ceiling
}

// A tank may be filled up to `capacity_l`, and drained down to `minimum_l`.
pub data Levels { minimum_l: Volume, capacity_l: Volume }
  where minimum_l < capacity_l, "needs a minimum below its capacity"

pub data Farm is Json {
  nutrients: List<Name>,
  tanks: Map<Name, Levels>,
  stages: Map<Name, Map<Name, Goal>>,
}

pub data BadTables { reason: Text }

// Checks that the tables agree with each other. A misspelled name would otherwise switch off a
// ceiling without anyone noticing.
pub fn Farm.check(self) fails BadTables {
  if not 1 <= @nutrients.size <= max_nutrients { refuse("list 1 to {max_nutrients} nutrients") }
  if first_repeat(@nutrients) is some(name) { refuse("the nutrient {name} is listed twice") }

  for stage, goals in @stages {
    @check_nutrient_names("the stage {stage}", goals.keys())
    for nutrient in @nutrients {
      if not goals.has(nutrient) { refuse("the stage {stage} has no goal for {nutrient}") }
    }
  }
}

fn Farm.check_nutrient_names(self, owner: Str, names: [Name]) fails BadTables {
  for name in names {
    if not @nutrients.has(name) {
      refuse("{owner} names {name}, which isn't a listed nutrient")
    }
  }
}

fn first_repeat(names: [Name]) -> Name? {
  names.first_where(name => names.count(other => other == name) > 1)
}

fn refuse(reason: Str) -> never fails BadTables { fail BadTables { reason } }
