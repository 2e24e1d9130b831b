// The sample farm, for every module's tests.
import json
import ./farm { Farm }

pub const tables: [u8] = embed "../tables.json"

pub fn sample_farm() -> Farm {
  json.decode_strict<Farm>(tables) catch e { panic("the sample tables can't be read: {e}") }
}

// The sample tables with one piece of text replaced.
pub fn tables_with(original: Str, replacement: Str) -> Text {
  expect tables.contains(original)
  tables.utf8_lossy().replace(original, replacement)
}

pub const on_target = `{"N":150,"P":40,"K":210,"Ca":130,"Mg":35,"Fe":2}`
pub const after_rain = `{"N":105,"P":28,"K":140,"Ca":95,"Mg":25,"Fe":1.4}`

// A request about the tank roof-1, whose lettuces are heading.
pub fn request(volume_l: Str, mg_per_l: Str, id: Int = 7) -> Text {
  `{"id":`
    + "{id}"
    + `,"tank":"roof-1","stage":"heading","volume_l":`
    + volume_l
    + `,"mg_per_l":`
    + mg_per_l
    + "}"
}
