// Tests of the replies for a tank that has a least drain.
import json
import ./farm { Farm }
import ./samples { after_rain, ask, on_target, on_target_except, request, sample_farm, with_level }
import ./units { Liters, Name, Volume }

const strong_mix = `{"N":163.333,"P":40.748,"K":284.344,"Ca":168.5,"Mg":41.984,"Fe":2.393}`
const too_much_iron = `{"N":150,"P":40,"K":210,"Ca":130,"Mg":35,"Fe":6}`

fn farm_with_least_drain(liters: Volume, tank: Name = "roof-1") -> Farm {
  var farm = sample_farm()
  farm.tanks[tank].least_drain_l = liters
  farm
}

fn drain(liters: Liters, down_to: Liters) -> Text {
  `{"advice":"drain","id":7,"drain_l":` + "{liters}" + `,"down_to_l":` + "{down_to}\}"
}

fn is_on_target(reply: Str) -> Bool { reply.ends_with(`"on_target":true}`) }

test "a small drain becomes the least drain, and a dose follows it" {
  farm = farm_with_least_drain(20)
  expect ask(request("803", strong_mix)) == drain(3, 800)
  expect ask(request("803", strong_mix), farm) == drain(20, 783)
  expect is_on_target(ask(request("783", strong_mix), farm))
  expect is_on_target(ask(request("786", strong_mix), farm))
}

test "a drain that's large enough stays as it is" {
  farm = farm_with_least_drain(20)
  expect ask(request("819.999", strong_mix), farm) == drain(20, 799.999)
  expect ask(request("820", strong_mix), farm) == drain(20, 800)
  expect ask(request("820.001", strong_mix), farm) == drain(20.001, 800)
  expect ask(request("900", strong_mix), farm) == drain(100, 800)
  expect ask(request("1012.5", after_rain), farm) == drain(62.5, 950)
}

test "a tank that has a level gets its least drain, and is then filled" {
  farm = farm_with_least_drain(75.5)
  datagram = with_level(request("400", too_much_iron), "950")
  expect ask(datagram) == drain(50, 350)
  expect ask(datagram, farm) == drain(75.5, 324.5)

  fill = json.parse(ask(with_level(request("324.5", too_much_iron), "950"), farm))
  expect fill.at("on_target").bool()
  expect 949.5 < fill.at("predicted").at("volume_l").float() <= 950.0
}

test "each tank has its own least drain" {
  datagram = request("45", too_much_iron, tank: "nursery")
  expect ask(datagram, farm_with_least_drain(20)) == drain(10, 35)
  expect ask(datagram, farm_with_least_drain(12.5, tank: "nursery")) == drain(12.5, 32.5)
}

test "a least drain changes no dose, even if it's more than the level" {
  farm = farm_with_least_drain(each(Liters(20), Liters(1000)))
  datagram = each(
    request("800", after_rain),
    request("1012.5", on_target),
    with_level(request("860", on_target), "900"),
  )
  expect ask(datagram, farm) == ask(datagram) and is_on_target(ask(datagram, farm))
}

// Rule 6.
test "a least drain stops at the minimum" {
  datagram = request("803", strong_mix)
  for least in [Liters(603), Liters(603.001), Liters(803), Liters(1000)] {
    expect ask(datagram, farm_with_least_drain(least)) == drain(603, 200)
  }

  overdosed = request("210", on_target_except(`{"Fe":20}`))
  expect ask(overdosed, farm_with_least_drain(20)) == drain(10, 200)
}

test "a least drain that would stop inside the margin goes on to the minimum" {
  datagram = request("803", strong_mix)
  expect ask(datagram, farm_with_least_drain(594.999)) == drain(594.999, 208.001)
  for least in [Liters(595), Liters(598), Liters(600), Liters(602.999)] {
    expect ask(datagram, farm_with_least_drain(least)) == drain(603, 200)
  }

  expect is_on_target(ask(request("200", strong_mix)))
}

fn uneven_nursery(volume_l: Str) -> Text {
  mg_per_l = `{"N":81,"P":22,"K":161,"Ca":118,"Mg":15,"Fe":1.8}`
  request(volume_l, mg_per_l, tank: "nursery", stage: "seedling")
}

// Rule 9. The nursery's pulses are coarse, so it can be dosed at 40 L but not at 39 L.
test "a drain stays small if the least drain would be followed by another" {
  farm = farm_with_least_drain(6, tank: "nursery")
  expect ask(uneven_nursery("39"), farm).contains(`"advice":"drain"`)
  expect ask(uneven_nursery("45"), farm) == drain(5, 40)
  expect ask(uneven_nursery("40"), farm).contains(`"advice":"dose"`)
}
