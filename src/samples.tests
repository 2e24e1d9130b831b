// The sample farm, for every module's tests.
import json
import ./farm { Contents, Farm, Goal }
import ./tank { Reading, Tank }
import ./units { Name, Strength, Volume, VolumeOrZero }

pub const tables: [u8] = embed "../tables.json"

pub fn sample_farm() -> Farm {
  json.decode_strict<Farm>(tables) catch e { panic("the sample tables can't be read: {e}") }
}

// The sample farm, with a salt that no stage wants.
pub fn farm_with_sodium(in_water: Strength) -> Farm {
  var farm = sample_farm()
  farm.nutrients.push("Na")
  farm.water.mg_per_l["Na"] = in_water
  for stage in farm.stages.keys() {
    farm.stages[stage]["Na"] = Goal { target: 0, tolerance: 60, ceiling: 50 }
  }

  farm
}

// The sample tables with one piece of text replaced.
pub fn tables_with(original: Str, replacement: Str) -> Text {
  expect tables.contains(original)
  tables.utf8_lossy().replace(original, replacement)
}

// The sample tables, in which roof-1 has a least drain.
pub fn tables_with_least_drain(liters: Str) -> Text {
  tables_with(`"capacity_l": 1000`, `"capacity_l": 1000, "least_drain_l": ` + liters)
}

pub const on_target = `{"N":150,"P":40,"K":210,"Ca":130,"Mg":35,"Fe":2}`
pub const after_rain = `{"N":105,"P":28,"K":140,"Ca":95,"Mg":25,"Fe":1.4}`

// 640 L of this is what's left when the sun takes 160 L of water from a tank that's on target.
pub const after_heat = `{"N":187.5,"P":50,"K":262.5,"Ca":158.75,"Mg":43.25,"Fe":2.5}`

// A request about the tank roof-1, whose lettuces are heading.
pub fn request(volume_l: Str, mg_per_l: Str, id: Int = 7) -> Text {
  `{"id":`
    + "{id}"
    + `,"tank":"roof-1","stage":"heading","volume_l":`
    + volume_l
    + `,"mg_per_l":`
    + mg_per_l
    + "}"
}

// This still needs a level.
pub const emptied = `{"id":7,"tank":"roof-1","stage":"heading","empty":true}`

// A request with more fields at its end.
pub fn with_fields(datagram: Str, fields: Str) -> Text {
  datagram.trim_suffix("}") + "," + fields + "}"
}

pub fn with_level(datagram: Str, level: Str) -> Text {
  with_fields(datagram, `"fill_to_l":` + level)
}

// By default, the tank that `request` describes.
pub fn sample_tank(
  volume_l: VolumeOrZero,
  mg_per_l: Str,
  tank: Name = "roof-1",
  stage: Name = "heading",
) -> Tank {
  measured = json.try_decode<Contents>(mg_per_l) else panic("those aren't measurements")
  reading = Reading { tank, stage, volume_l, mg_per_l: measured }
  Tank(sample_farm(), reading) catch _ { panic("the reading doesn't match the tables") }
}

// The tank roof-1 of `farm`, at the heading stage. A nutrient that isn't given is at its target.
pub fn heading_tank(farm: Farm, volume_l: Volume, mg_per_l: Str) -> Tank {
  var measured = json.try_decode<Contents>(mg_per_l) else panic("those aren't measurements")
  for name, goal in farm.stages["heading"] {
    if not measured.has(name) { measured[name] = goal.target }
  }

  reading = Reading { tank: "roof-1", stage: "heading", volume_l, mg_per_l: measured }
  Tank(farm, reading) catch _ { panic("the reading doesn't match the tables") }
}
