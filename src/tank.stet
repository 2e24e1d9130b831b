// One tank as a controller found it, joined with what the tables say about it.
import ./farm { Contents, Farm, Goal, Limits, Stock, Water, strength_in }
import ./rules
import ./units { Name, Strength, Volume, VolumeOrZero, microliters }

// A stock needs this many times some nutrient's target to be pumped.
const least_concentration = 10

// What a controller reports. A tank that the grower has emptied has a volume of 0, and no readings.
pub data Reading {
  tank: Name,
  stage: Name,
  volume_l: VolumeOrZero,
  mg_per_l: Map<Name, Strength>,
  fill_to_l: Volume? = none,
}

pub data Nutrient { measured: Strength, goal: Goal }

// `fill_to_l` is the level that the grower asked for, if any.
pub data Tank {
  limits: Limits,
  volume_l: VolumeOrZero,
  nutrients: Map<Name, Nutrient>,
  fill_to_l: Volume? = none,
} where if fill_to_l is some(level) { limits.minimum_l < level <= limits.capacity_l }

pub type BadReading =
  | unknown_tank
  | unknown_stage
  | unknown_nutrient(Name)
  | missing_nutrient(Name)
  | bad_level

// Every nutrient has to be measured, since one that was guessed could be dosed past its ceiling.
// An empty tank has none of any.
pub fn Tank.new(farm: Farm, reading: Reading) -> Tank fails BadReading {
  claim if succeeds { rules.is_reported(result, farm, reading) }
  claim if fails BadReading(problem) { rules.is_wrong_with(problem, farm, reading) }

  limits = farm.tanks.get(reading.tank) else fail :unknown_tank
  goals = farm.stages.get(reading.stage) else fail :unknown_stage
  for name, _ in reading.mg_per_l {
    if not goals.has(name) { fail :unknown_nutrient(name) }
  }

  var nutrients = Map<Name, Nutrient>()
  for name, goal in goals {
    measured: Strength = if reading.volume_l == 0 {
      0
    } else {
      reading.mg_per_l.get(name) else fail :missing_nutrient(name)
    }

    nutrients[name] = Nutrient { measured, goal }
  }

  if reading.fill_to_l is some(level) and not limits.can_fill_to(level, farm.water) {
    fail :bad_level
  }

  Tank { limits, volume_l: reading.volume_l, nutrients, fill_to_l: reading.fill_to_l }
}

pub fn Tank.measurements(self) -> Contents {
  claim every name, nutrient in @nutrients { result.get(name) == nutrient.measured }

  var contents = Map<Name, Strength>()
  for name, nutrient in @nutrients { contents[name] = nutrient.measured }
  contents
}

pub fn Tank.is_due_a_fill(self, water: Water) -> Bool {
  @fill_to_l is some(level) and @volume_l + water.step_l <= level
}

// The fewest microliters that a dose may leave, which is just under a step short of the level.
pub fn Tank.least_volume(self, water: Water) -> Int {
  level = @fill_to_l else return 0
  microliters(level) - microliters(water.step_l) + 1
}

// Inside the margin, a drain is still of use if it's the only way to fit a step of water.
pub fn Tank.is_too_low_to_drain(self, water: Water) -> Bool {
  @volume_l <= @limits.minimum_l
    or (not @limits.is_above_margin(@volume_l) and @volume_l + water.step_l <= @limits.capacity_l)
}

// Whether a stock is a concentrate of something that the crop wants. A weaker one would look as
// good as water to the search, though it may be an acid.
pub fn Tank.is_fed_by(self, stock: Stock, water: Water) -> Bool {
  claim result == rules.can_feed(stock, self, water)

  @nutrients.any((name, nutrient) => {
    strength = strength_in(stock.mg_per_l, name)
    nutrient.goal.target > 0
      and strength >= nutrient.goal.target * least_concentration
      and strength > strength_in(water.mg_per_l, name)
  })
}

// Whether the tank would meet all of its goals if it held `contents`.
pub fn Tank.is_on_target(self, contents: Contents) -> Bool {
  claim result == rules.is_on_target(self, contents)

  @nutrients.all((name, nutrient) => nutrient.goal.is_met_by(strength_in(contents, name)))
}

// Whether `contents` are so near the targets that no stock is worth pumping.
pub fn Tank.is_near_targets(self, contents: Contents) -> Bool {
  claim result == rules.is_near_targets(self, contents)

  @nutrients.all((name, nutrient) => nutrient.goal.is_near(strength_in(contents, name)))
}

// How far `contents` are from the targets: the sum of each nutrient's miss.
pub fn Tank.miss(self, contents: Contents) -> i128 {
  claim result == rules.miss(self, contents)

  @nutrients.entry_list().sum(entry => entry.value.goal.miss(strength_in(contents, entry.key)))
}
