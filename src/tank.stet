// One tank as a controller found it, joined with what the tables say about it.
import ./farm { Farm, Goal, Levels }
import ./units { Name, Strength, Volume }

// What a controller reports.
pub data Reading { tank: Name, stage: Name, volume_l: Volume, mg_per_l: Map<Name, Strength> }

pub data Nutrient { measured: Strength, goal: Goal }
pub data Tank { levels: Levels, volume_l: Volume, nutrients: Map<Name, Nutrient> }

pub type BadReading = unknown_tank | unknown_stage | unknown_nutrient(Name) | missing_nutrient(Name)

// Every nutrient has to be measured, since one that was guessed could be dosed past its ceiling.
pub fn Tank.new(farm: Farm, reading: Reading) -> Tank fails BadReading {
  claim if succeeds {
    result.volume_l == reading.volume_l and farm.tanks.get(reading.tank) == result.levels
  }

  claim if succeeds {
    farm.stages.get(reading.stage) is some(wanted) and every name, goal in wanted {
      result.nutrients.get(name) is some(nutrient)
        and nutrient.goal == goal
        and reading.mg_per_l.get(name) == nutrient.measured
    }
  }

  levels = farm.tanks.get(reading.tank) else fail :unknown_tank
  goals = farm.stages.get(reading.stage) else fail :unknown_stage
  for name, _ in reading.mg_per_l {
    if not goals.has(name) { fail :unknown_nutrient(name) }
  }

  var nutrients = Map<Name, Nutrient>()
  for name, goal in goals {
    measured = reading.mg_per_l.get(name) else fail :missing_nutrient(name)
    nutrients[name] = Nutrient { measured, goal }
  }

  Tank { levels, volume_l: reading.volume_l, nutrients }
}

pub fn Tank.is_on_target(self) -> Bool {
  @nutrients.all((_, nutrient) => nutrient.goal.is_met_by(nutrient.measured))
}
