import ./samples { after_rain, on_target, request, sample_farm }

fn ask(datagram: Str) -> Text { answer(sample_farm(), datagram) else "no reply" }

fn refused(error: Str) -> Text { `{"advice":"refused","id":7,"error":` + error + "}" }

test "a reply says whether the tank is on target" {
  expect ask(request("800", on_target)) == `{"advice":"status","id":7,"on_target":true}`
  expect ask(request("800", after_rain)) == `{"advice":"status","id":7,"on_target":false}`
}

test "a reading has to match the tables" {
  good = request("800", on_target)
  expect ask(good.replace("roof-1", "roof-9")) == refused(`"unknown_tank"`)
  expect ask(good.replace("heading", "bolting")) == refused(`"unknown_stage"`)
  expect ask(good.replace(`"Fe"`, `"Zn"`)) == refused(`"unknown_nutrient","detail":"Zn"`)
  expect ask(good.replace(`,"Fe":2`, "")) == refused(`"missing_nutrient","detail":"Fe"`)
}

test "a number that no working sensor gives is refused" {
  for volume in ["0", "-5", "1000001", "800.0001", "1e99", "null", `"full"`] {
    expect ask(request(volume, on_target)).contains(`"error":"bad_request","detail":"volume_l: `)
  }

  for iron in [`"Fe":-1`, `"Fe":1000001`, `"Fe":null`, `"Fe":2,"Fe":3`] {
    expect ask(request("800", on_target.replace(`"Fe":2`, iron))).contains(`"error":"bad_request"`)
  }
}

test "a datagram that isn't a request gets no reply" {
  for datagram in ["", "hello", "[7]", `{}`, `{"id":-1}`, `{"id":7`] {
    expect ask(datagram) == "no reply"
  }
}

test "a reply gets no reply" {
  expect ask(ask(request("800", after_rain))) == "no reply"
  expect ask(ask(`{"id":7}`)) == "no reply"
}
