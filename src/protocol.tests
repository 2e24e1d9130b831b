import ./samples {
  after_rain, ask, emptied, on_target, on_target_except, request, unmeasured, with_fields,
  with_level,
}

const all_but_iron = `{"N":150,"P":40,"K":210,"Ca":130,"Mg":35}`
const zinc_for_iron = `{"N":150,"P":40,"K":210,"Ca":130,"Mg":35,"Zn":2}`

fn refused(error: Str) -> Text { `{"advice":"refused","id":7,"error":` + error + "}" }

test "a tank that's within its tolerances is left alone" {
  expect ask(request("800", on_target_except(`{"N":135}`)))
    == `{"advice":"dose","id":7,"water_l":0.000,"steps":[],"predicted":{"volume_l":800.000000,`
      + `"mg_per_l":{"N":135.000,"P":40.000,"K":210.000,"Ca":130.000,"Mg":35.000,"Fe":2.000}},`
      + `"on_target":true}`
  expect ask(request("800", on_target_except(`{"N":134.999}`))).contains(`"steps":[{`)
}

test "after rain, a tank gets its stocks in two steps" {
  expect ask(request("800", after_rain))
    == `{"advice":"dose","id":7,"water_l":0.000,"steps":[`
      + `{"calcium_nitrate":192,"potassium_nitrate":225,"iron_chelate":177},`
      + `{"potassium_phosphate":87,"magnesium_sulfate":82}],"predicted":{"volume_l":803.372500,`
      + `"mg_per_l":{"N":151.527,"P":40.174,"K":209.006,"Ca":128.658,"Mg":34.949,"Fe":2.000}},`
      + `"on_target":true}`
}

test "the order of a request's fields and nutrients makes no difference" {
  backward = `{"mg_per_l":{"Fe":1.4,"Mg":25,"Ca":95,"K":140,"P":28,"N":105},`
    + `"volume_l":800,"stage":"heading","tank":"roof-1","id":7}`
  expect ask(backward) == ask(request("800", after_rain))
}

test "a tank that rain has filled to overflowing is told to drain" {
  expect ask(request("1012.5", after_rain))
    == `{"advice":"drain","id":7,"drain_l":62.500,"down_to_l":950.000}`
}

test "the request's own id, tank and stage are used" {
  seedling = `{"N":90,"P":25,"K":120,"Ca":85,"Mg":20,"Fe":1.2}`
  id = Int.max_value()
  expect ask(request("100", seedling, id)).contains(`"steps":[{`)
  expect ask(request("100", seedling, id, stage: "seedling")).contains(`"water_l":0.000,"steps":[]`)
  expect ask(request("100", seedling, id, tank: "nursery"))
    == `{"advice":"drain","id":9223372036854775807,"drain_l":5.000,"down_to_l":95.000}`
}

test "a byte-order mark makes no difference" {
  datagram = each(request("800", after_rain), request("0", after_rain))
  expect ask("\u{feff}" + datagram) == ask(datagram) and ask(datagram) != "no reply"
}

test "an unknown or repeated field is refused" {
  datagram = with_fields(request("800", on_target), each(`"ph":6`, `"volume_l":80`))
  expect ask(datagram).starts_with(`{"advice":"refused","id":7,"error":"bad_request"`)
}

test "a request can't give a least drain" {
  expect ask(with_fields(request("800", on_target), `"least_drain_l":20`))
    .starts_with(`{"advice":"refused","id":7,"error":"bad_request"`)
}

test "a reading has to match the tables" {
  expect ask(request("800", on_target, tank: "roof-9")) == refused(`"unknown_tank"`)
  expect ask(request("800", on_target, stage: "bolting")) == refused(`"unknown_stage"`)
  expect ask(request("800", zinc_for_iron)) == refused(`"unknown_nutrient","detail":"Zn"`)
  expect ask(request("800", all_but_iron)) == refused(`"missing_nutrient","detail":"Fe"`)
}

test "a tank's name is 1 to 32 bytes, and is looked up before the stage" {
  for tank in [Text("roof-9"), "x".repeat(32)] {
    expect ask(request("800", on_target, tank: tank, stage: "bolting")) == refused(`"unknown_tank"`)
  }

  for tank in [Text(""), "x".repeat(33)] {
    expect ask(request("800", on_target, tank: tank, stage: "bolting"))
      == refused(`"bad_request","detail":"tank: must be 1 to 32 bytes long"`)
  }
}

test "a number that no working sensor gives is refused" {
  for volume in ["0", "-5", "1000001", "800.0001", "1e99", "null", `"full"`] {
    expect ask(request(volume, on_target)).contains(`"error":"bad_request","detail":"volume_l: `)
  }

  for iron in [`"Fe":-1`, `"Fe":1000001`, `"Fe":null`, `"Fe":2,"Fe":3`] {
    expect ask(request("800", with_fields(all_but_iron, iron))).contains(`"error":"bad_request"`)
  }
}

test "a datagram that isn't a request gets no reply" {
  for datagram in ["", "hello", "[7]", `{}`, `{"id":-1}`, `{"id":7`, `{"id":7,"id":8}`] {
    expect ask(datagram) == "no reply"
  }
}

test "a reply gets no reply" {
  expect ask(ask(request("800", after_rain))) == "no reply"
  expect ask(ask(request("1000", after_rain))) == "no reply"
  expect ask(ask(`{"id":7}`)) == "no reply"
}

test "README.md's top-up and fresh fill get the replies that it shows" {
  expect ask(with_level(request("860", on_target), "900"))
    == `{"advice":"dose","id":7,"water_l":39.000,"steps":[`
      + `{"calcium_nitrate":32,"potassium_nitrate":33,"iron_chelate":29},`
      + `{"potassium_phosphate":14,"magnesium_sulfate":13}],"predicted":{"volume_l":899.532500,`
      + `"mg_per_l":{"N":150.056,"P":40.009,"K":210.085,"Ca":130.006,"Mg":34.972,"Fe":2.001}},`
      + `"on_target":true}`
  expect ask(with_level(emptied(stage: "seedling"), "900"))
    == `{"advice":"dose","id":7,"water_l":892.500,"steps":[`
      + `{"calcium_nitrate":447,"potassium_nitrate":414,"iron_chelate":393},`
      + `{"potassium_phosphate":198,"magnesium_sulfate":165}],"predicted":{"volume_l":899.602500,`
      + `"mg_per_l":{"N":89.287,"P":24.981,"K":120.403,"Ca":85.688,"Mg":20.051,"Fe":1.201}},`
      + `"on_target":true}`
}

test "a level is from a step of water above the minimum up to the capacity" {
  low = request("100", on_target)
  expect ask(with_level(low, "200.5")).contains(`"volume_l":200.`)
  expect ask(with_level(low, "1000")).contains(`"volume_l":999.`)
  expect ask(with_level(low, "200.499")) == refused(`"bad_level"`)
  expect ask(with_level(low, "1000.001")) == refused(`"bad_level"`)
}

fn too_high(datagram: Str) -> Text { with_level(datagram, "5000") }

test "every other refusal comes before a bad level" {
  expect ask(too_high(request("100", on_target, tank: "roof-9"))) == refused(`"unknown_tank"`)
  expect ask(too_high(request("100", on_target, stage: "bolting"))) == refused(`"unknown_stage"`)
  expect ask(too_high(request("100", zinc_for_iron))) == refused(`"unknown_nutrient","detail":"Zn"`)
  expect ask(too_high(request("100", all_but_iron))) == refused(`"missing_nutrient","detail":"Fe"`)
}

test "a level is written like a volume" {
  for level in ["0", "-5", "1000001", "800.0001", "1e99", "null", `"full"`] {
    expect ask(with_level(request("100", on_target), level))
      .contains(`"error":"bad_request","detail":"fill_to_l: `)
  }
}

test "an emptied tank needs no readings" {
  reply =
    json.parse(ask(`{"id":2,"tank":"roof-1","stage":"seedling","empty":true,"fill_to_l":900}`))
  expect reply.at("on_target").bool()
  expect 899.5 < reply.at("predicted").at("volume_l").float() <= 900.0
  expect ask(with_level(emptied(), "200")) == refused(`"bad_level"`)
  expect ask(with_level(emptied(tank: "roof-9"), "200")) == refused(`"unknown_tank"`)
}

test "any other use of empty is refused, and so is a volume of 0" {
  fresh = with_level(emptied(), "800")
  datagram = each(
    with_level(request("0", on_target), "800"),
    emptied(),
    with_fields(fresh, `"volume_l":100`),
    with_fields(fresh, `"mg_per_l":` + on_target),
    with_fields(fresh, `"mg_per_l":{}`),
    with_fields(fresh, `"volume_l":null`),
    with_fields(unmeasured(), `"empty":false,"fill_to_l":800`),
    with_fields(unmeasured(), `"empty":"true","fill_to_l":800`),
    with_level(unmeasured(), "800"),
    with_fields(request("50", on_target), `"fill_to_l":800,"empty":true`),
    with_fields(request("50", on_target), `"fill_to_l":800,"empty":false`),
    with_fields(request("50", on_target), `"empty":null`),
  )
  expect ask(datagram).starts_with(`{"advice":"refused","id":7,"error":"bad_request"`)
}

test "a tank that isn't empty has to be measured" {
  expect ask(unmeasured()) == refused(`"bad_request","detail":"volume_l: is needed"`)
  expect ask(with_fields(unmeasured(), `"volume_l":800`))
    == refused(`"bad_request","detail":"mg_per_l: is needed"`)
  expect ask(request("null", on_target)) == refused(`"bad_request","detail":"volume_l: is null"`)
  expect ask(request("800", "null")) == refused(`"bad_request","detail":"mg_per_l: is null"`)
}
