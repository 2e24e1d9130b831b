import ./samples { sample_farm, tables_with }

// Why the sample tables are refused once `original` is replaced.
fn complaint(original: Str, replacement: Str) -> Text {
  farm = json.decode_strict<Farm>(tables_with(original, replacement)) catch e { return "{e}" }
  farm.check() catch e { return e.reason }
  "accepted"
}

test "the sample tables are accepted" { sample_farm().check() }

test "every stage has a goal for each listed nutrient, and for no other" {
  expect complaint(`"Fe"]`, `"Fe", "S"]`) == "the stage seedling has no goal for S"
  expect complaint(`, "Fe"]`, `]`) == "the stage seedling names Fe, which isn't a listed nutrient"
  expect complaint(`"Fe"]`, `"Fe", "N"]`) == "the nutrient N is listed twice"
  expect complaint(`["N", "P", "K", "Ca", "Mg", "Fe"]`, `[]`) == "list 1 to 32 nutrients"
}

test "numbers that make no sense are refused" {
  expect complaint(`"ceiling": 200`, `"ceiling": 149`).contains("has a target above its ceiling")
  expect complaint(`"tolerance": 9`, `"tolerance": 0`).contains("must be more than 0")
  expect complaint(`"minimum_l": 200`, `"minimum_l": 1000`).contains("a minimum below its capacity")
}

test "water has to be able to dilute every tank" {
  expect complaint(`"Ca": 15`, `"Ca": 130`)
    == "the water's Ca isn't below the ceiling of the stage seedling"
  expect complaint(`"step_l": 0.5`, `"step_l": 80.001`)
    == "the tank nursery has no room for a step of water above its minimum"
  expect complaint(`"step_l": 0.5`, `"step_l": 80`) == "accepted"
}

test "a least drain is at most its own tank's capacity" {
  expect complaint(`"minimum_l": 20,`, `"minimum_l": 20, "least_drain_l": 100,`) == "accepted"
  expect complaint(`"minimum_l": 20,`, `"minimum_l": 20, "least_drain_l": 100.001,`)
    == "the tank nursery has a least drain above its capacity"
}

test "a liquid holds only listed nutrients, and each stock has its own name" {
  expect complaint(`"Ca": 15`, `"CA": 15`) == "the water names CA, which isn't a listed nutrient"
  expect complaint(`"Fe": 1100`, `"fe": 1100`)
    == "the stock iron_chelate names fe, which isn't a listed nutrient"
  expect complaint("iron_chelate", "calcium_nitrate") == "the stock calcium_nitrate is listed twice"
}

test "there may be 32 nutrients and 32 stocks, and no more" {
  var farm = Farm { ..sample_farm(), stages: Map() }
  while farm.nutrients.size < 32 { farm.nutrients.push("nutrient-{farm.nutrients.size}") }
  while farm.stocks.size < 32 {
    farm.stocks.push(Stock { ..farm.stocks[0], name: "stock-{farm.stocks.size}" })
  }

  farm.check()
  expect Farm { ..farm, nutrients: farm.nutrients + ["S"] }.check() fails BadTables {
    reason: "list 1 to 32 nutrients",
  }

  expect Farm {
    ..farm,
    stocks: farm.stocks + [Stock { ..farm.stocks[0], name: "acid" }],
  }.check() fails BadTables { reason: "list at most 32 stocks" }
}

test "a pulse may be 100 L, and no more" {
  expect complaint(`"pulse_ml": 2.5`, `"pulse_ml": 100000`) == "accepted"
  expect complaint(`"pulse_ml": 2.5`, `"pulse_ml": 100000.001`).contains("pulse_ml")
}

test "an incompatible pair names two different stocks" {
  expect complaint(`["iron_chelate",`, `["iron",`)
    == "iron is marked incompatible, but isn't a stock"
  expect complaint(`"magnesium_sulfate"]`, `"epsom"]`).starts_with("epsom is marked incompatible")
  expect complaint(`"magnesium_sulfate"]`, `"calcium_nitrate"]`)
    == "the stock calcium_nitrate is marked incompatible with itself"
}
