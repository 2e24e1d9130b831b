// The sample farm, and the helpers that several modules' tests share.
import json
import ./advice { advise }
import ./farm { Contents, Farm, Goal, Limits, Stock }
import ./plans { Plan }
import ./protocol
import ./tank { Nutrient, Reading, Tank }
import ./units { Name, Strength, Volume, VolumeOrZero, microliters }

pub const tables: [u8] = embed "../tables.json"

pub fn sample_farm() -> Farm {
  json.decode_strict<Farm>(tables) catch e { panic("the sample tables can't be read: {e}") }
}

// The sample farm, with a salt that no stage wants.
pub fn farm_with_sodium(in_water: Strength) -> Farm {
  farm_with_nutrient("Na", Goal { target: 0, tolerance: 60, ceiling: 50 }, in_water)
}

// The sample farm, with one more nutrient, which has the same goal at every stage.
pub fn farm_with_nutrient(name: Name, goal: Goal, in_water: Strength) -> Farm {
  var farm = sample_farm()
  farm.nutrients.push(name)
  farm.water.mg_per_l[name] = in_water
  for stage in farm.stages.keys() { farm.stages[stage][name] = goal }
  farm
}

// Adds a stock whose pulses are 5 mL.
pub fn with_stock(take farm: Farm, name: Name, mg_per_l: Contents) -> Farm {
  farm.stocks.push(Stock { name, pulse_ml: 5, mg_per_l })
  farm
}

// The sample tables with one piece of text replaced.
pub fn tables_with(original: Str, replacement: Str) -> Text {
  expect tables.contains(original)
  tables.utf8_lossy().replace(original, replacement)
}

// The sample tables, in which roof-1 has a least drain.
pub fn tables_with_least_drain(liters: Str) -> Text {
  tables_with(`"capacity_l": 1000`, `"capacity_l": 1000, "least_drain_l": ` + liters)
}

pub const on_target = `{"N":150,"P":40,"K":210,"Ca":130,"Mg":35,"Fe":2}`
pub const after_rain = `{"N":105,"P":28,"K":140,"Ca":95,"Mg":25,"Fe":1.4}`

// 640 L of this is what's left when the sun takes 160 L of water from a tank that's on target.
pub const after_heat = `{"N":187.5,"P":50,"K":262.5,"Ca":158.75,"Mg":43.25,"Fe":2.5}`

// In 983.819 L of this, the closest dose misses a tolerance, and another dose doesn't.
pub const nearly_full = `{"N":111.54,"P":29.171,"K":124.438,"Ca":74.981,"Mg":20.048,"Fe":1.207}`

// A full set of readings, in which a nutrient that isn't given is at its target for heading.
pub fn on_target_except(mg_per_l: Str) -> Text {
  json.encode(readings(mg_per_l, "heading", sample_farm()))
}

// The volume and the readings go in as they're written, so they needn't be valid.
pub fn request(
  volume_l: Str,
  mg_per_l: Str,
  id: Int = 7,
  tank: Str = "roof-1",
  stage: Str = "heading",
) -> Text {
  with_fields(unmeasured(id, tank, stage), `"volume_l":` + volume_l + `,"mg_per_l":` + mg_per_l)
}

// This still needs a level.
pub fn emptied(tank: Str = "roof-1", stage: Str = "heading") -> Text {
  with_fields(unmeasured(7, tank, stage), `"empty":true`)
}

// What every request begins with.
pub fn unmeasured(id: Int = 7, tank: Str = "roof-1", stage: Str = "heading") -> Text {
  json.object().put("id", id).put("tank", tank).put("stage", stage).finish()
}

// A JSON object with more fields at its end.
pub fn with_fields(object: Str, fields: Str) -> Text {
  object.trim_suffix("}") + "," + fields + "}"
}

pub fn with_level(datagram: Str, level: Str) -> Text {
  with_fields(datagram, `"fill_to_l":` + level)
}

// By default, the tank that `request` describes. A nutrient that isn't given is at its target.
pub fn sample_tank(
  volume_l: VolumeOrZero,
  mg_per_l: Str = `{}`,
  level: Volume? = none,
  tank: Name = "roof-1",
  stage: Name = "heading",
  farm: Farm = sample_farm(),
) -> Tank {
  measured = readings(mg_per_l, stage, farm)
  reading = Reading { tank, stage, volume_l, mg_per_l: measured, fill_to_l: level }
  Tank(farm, reading) catch _ { panic("the reading doesn't match the tables") }
}

pub fn nursery(volume_l: Volume, mg_per_l: Str) -> Tank {
  sample_tank(volume_l, mg_per_l, tank: "nursery", stage: "seedling")
}

// A tank of 2,000 to 10,000 L, for a made-up crop.
// Each row is a nutrient's name, reading, target, tolerance and ceiling.
pub fn large_tank(
  volume_l: Volume,
  level: Volume,
  rows: [(Name, Strength, Strength, Strength, Strength)],
) -> Tank {
  nutrients = Map.of(rows, ((name, measured, target, tolerance, ceiling)) => {
    (name, Nutrient { measured, goal: Goal { target, tolerance, ceiling } })
  })

  limits = Limits { minimum_l: 2000, capacity_l: 10_000 }
  Tank { limits, volume_l, nutrients, fill_to_l: level }
}

fn readings(mg_per_l: Str, stage: Name, farm: Farm) -> Contents {
  var measured = Map.of(farm.nutrients, name => (name, farm.stages[stage][name].target))
  given = json.try_decode<Contents>(mg_per_l) else panic("those aren't measurements")
  for name, strength in given { measured[name] = strength }
  measured
}

pub fn ask(datagram: Str, farm: Farm = sample_farm()) -> Text {
  protocol.answer(farm, datagram) else "no reply"
}

pub fn plan_for(tank: Tank, farm: Farm = sample_farm()) -> Plan {
  :dose(plan) = advise(farm, tank) else panic("the tank was drained")
  plan
}

// The advice in a line, as in "drain to 950.000" or "5.000 L and 2 steps, on target". For a tank
// that has a level, it also says where the dose ends, as in "on target, at the level".
pub fn summary(tank: Tank, farm: Farm = sample_farm()) -> Text {
  match advise(farm, tank) {
    :drain(stop) => "drain to {stop}"
    :dose(Plan { dose, predicted }) => {
      verdict = if tank.is_on_target(predicted.mg_per_l) { "on" } else { "off" }
      line = "{dose.water_l} L and {dose.steps.size} steps, {verdict} target"
      level = tank.fill_to_l else return line
      short = microliters(level) - predicted.volume_l.units
      expect short < microliters(farm.water.step_l)
      if short < 0 { "{line}, above the level" } else { "{line}, at the level" }
    }
  }
}
