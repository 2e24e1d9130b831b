// Tests of when a tank is drained, and how far.
import json
import ./dose { Dose }
import ./farm { Farm, Stock }
import ./samples {
  after_rain, ask, nearly_full, nursery, on_target, on_target_except, plan_for, request,
  sample_farm, sample_tank, summary, with_level,
}
import ./tank { Tank }
import ./units { Liters, Name, Volume }

fn drain(liters: Liters, down_to: Liters) -> Text {
  `{"advice":"drain","id":7,"drain_l":` + "{liters}" + `,"down_to_l":` + "{down_to}\}"
}

// --- Whether to drain, and to which mark ---

test "a full tank is drained only if it needs room for stock" {
  expect summary(sample_tank(1000, after_rain)) == "drain to 950.000"
  expect summary(sample_tank(950, after_rain)) == "0.000 L and 2 steps, on target"
  expect summary(sample_tank(1000, on_target)) == "0.000 L and 0 steps, on target"
  expect summary(sample_tank(1100, on_target)) == "0.000 L and 0 steps, on target"
}

test "the largest volume is left alone if it's on target, and otherwise drained" {
  expect summary(sample_tank(1_000_000)) == "0.000 L and 0 steps, on target"
  expect ask(request("1000000", after_rain)) == drain(999_050, 950)
}

// The stocks that replace the drained nitrogen and phosphorus bring potassium of their own.
test "a surplus that water can't dilute enough is drained to the highest mark that will do" {
  expect summary(sample_tank(900, `{"K":400}`)) == "drain to 500.000"
  expect summary(sample_tank(550, `{"K":400}`)) == "drain to 500.000"
  expect summary(sample_tank(500, `{"K":400}`)).ends_with("2 steps, on target")
}

test "a badly overdosed tank is drained and watered in turns, with no stock" {
  expect summary(sample_tank(900, `{"K":5000}`)) == "drain to 200.000"
  expect summary(sample_tank(200, `{"K":5000}`)) == "800.000 L and 0 steps, off target"
  expect summary(sample_tank(150, `{"K":5000}`)) == "850.000 L and 0 steps, off target"
}

test "a target that no stock can reach causes no drain, and prevents none" {
  var farm = sample_farm()
  farm.stocks.retain(stock => stock.name != "iron_chelate")
  no_iron = `{"N":105,"P":28,"K":140,"Ca":95,"Mg":25,"Fe":0}`
  expect summary(sample_tank(800, no_iron), farm) == "0.000 L and 2 steps, off target"
  expect summary(sample_tank(1000, no_iron), farm) == "drain to 950.000"
}

// The search's own dose is closer overall, but leaves one nutrient just outside its tolerance.
test "a tank that a little water puts on target isn't drained" {
  var tank = sample_tank(980, `{"N":136.8,"P":35.73,"K":228.07,"Ca":146.27,"Mg":37.96,"Fe":1.91}`)
  for name in tank.nutrients.keys() {
    edit goal = tank.nutrients[name].goal
    goal.ceiling = goal.target + goal.tolerance
  }

  expect summary(tank) == "10.000 L and 0 steps, on target"
}

// In each, the closest dose leaves a nutrient outside its tolerance, and another dose doesn't.
test "a tank isn't drained where a dose would do" {
  expect summary(sample_tank(983.819, nearly_full)).ends_with("on target")

  strong = `{"N":188.976,"P":47.832,"K":221.768,"Ca":128.934,"Mg":42.487,"Fe":2.099}`
  expect summary(sample_tank(817.652, strong)).ends_with("on target")
}

test "a weak tank in which nothing fits is still drained" {
  expect summary(sample_tank(1000, `{"N":90,"P":24,"K":126,"Ca":78,"Mg":21,"Fe":1.2}`))
    == "drain to 950.000"
}

// --- The margin ---

// The predicted liters, and then each nutrient.
fn prediction(tank: Tank) -> Text {
  predicted = plan_for(tank).predicted
  "{predicted.volume_l} L: {predicted.mg_per_l.map((_, strength) => "{strength}").join(" ")}"
}

const iron_overdose = `{"Fe":20}`

test "an overdosed tank whose outlet stopped a little short gets its water" {
  expect summary(sample_tank(203, iron_overdose)) == "797.000 L and 0 steps, off target"
  expect prediction(sample_tank(203, iron_overdose))
    == "1000.000000 L: 30.450 8.120 42.630 38.345 8.699 4.060"
}

test "the margin ends a hundredth of the way from the minimum to the capacity" {
  expect summary(sample_tank(208, iron_overdose)) == "792.000 L and 0 steps, off target"
  expect prediction(sample_tank(208, iron_overdose)).ends_with(" 4.160")
  expect summary(sample_tank(208.001, iron_overdose)) == "drain to 200.000"

  at_edge = nursery(20.8, iron_overdose)
  expect summary(at_edge) == "79.000 L and 0 steps, off target"
  expect prediction(at_edge).starts_with("99.800000 L") and prediction(at_edge).ends_with(" 4.168")
  expect summary(nursery(20.801, iron_overdose)) == "drain to 20.000"
}

test "a tank inside the margin is still drained if no step of water fits" {
  var farm = sample_farm()
  farm.water.step_l = 80
  expect summary(nursery(20.5, iron_overdose), farm) == "drain to 20.000"

  farm.water.step_l = 79.5
  expect summary(nursery(20.5, iron_overdose), farm) == "79.500 L and 0 steps, off target"
}

// This tank only needs room for stock, which the mark at 950 L has. The larger step of water
// doesn't fit there.
test "a drain passes a mark that's inside the margin, and stops at the minimum" {
  var farm = sample_farm(), tank = sample_tank(1000, after_rain)
  farm.water.step_l = each(Liters(0.5), Liters(50.2))
  tank.limits.minimum_l = 949.494
  expect summary(tank, farm) == "drain to 950.000"

  tank.limits.minimum_l = 949.495
  expect summary(tank, farm) == "drain to 949.495"
}

// --- A least drain ---

const strong_mix = `{"N":163.333,"P":40.748,"K":284.344,"Ca":168.5,"Mg":41.984,"Fe":2.393}`
const too_much_iron = `{"N":150,"P":40,"K":210,"Ca":130,"Mg":35,"Fe":6}`

fn farm_with_least_drain(liters: Volume, tank: Name = "roof-1") -> Farm {
  var farm = sample_farm()
  farm.tanks[tank].least_drain_l = liters
  farm
}

fn is_on_target(reply: Str) -> Bool { reply.ends_with(`"on_target":true}`) }

test "a small drain becomes the least drain, and a dose follows it" {
  farm = farm_with_least_drain(20)
  expect ask(request("803", strong_mix)) == drain(3, 800)
  expect ask(request("803", strong_mix), farm) == drain(20, 783)
  expect is_on_target(ask(request("783", strong_mix), farm))
  expect is_on_target(ask(request("786", strong_mix), farm))
}

test "a drain that's large enough stays as it is" {
  farm = farm_with_least_drain(20)
  expect ask(request("819.999", strong_mix), farm) == drain(20, 799.999)
  expect ask(request("820", strong_mix), farm) == drain(20, 800)
  expect ask(request("820.001", strong_mix), farm) == drain(20.001, 800)
  expect ask(request("900", strong_mix), farm) == drain(100, 800)
  expect ask(request("1012.5", after_rain), farm) == drain(62.5, 950)
}

test "a tank that has a level gets its least drain, and is then filled" {
  farm = farm_with_least_drain(75.5)
  datagram = with_level(request("400", too_much_iron), "950")
  expect ask(datagram) == drain(50, 350)
  expect ask(datagram, farm) == drain(75.5, 324.5)

  fill = json.parse(ask(with_level(request("324.5", too_much_iron), "950"), farm))
  expect fill.at("on_target").bool()
  expect 949.5 < fill.at("predicted").at("volume_l").float() <= 950.0
}

test "each tank has its own least drain" {
  datagram = request("45", too_much_iron, tank: "nursery")
  expect ask(datagram, farm_with_least_drain(20)) == drain(10, 35)
  expect ask(datagram, farm_with_least_drain(12.5, tank: "nursery")) == drain(12.5, 32.5)
}

test "a least drain changes no dose, even if it's more than the level" {
  farm = farm_with_least_drain(each(Liters(20), Liters(1000)))
  datagram = each(
    request("800", after_rain),
    request("1012.5", on_target),
    with_level(request("860", on_target), "900"),
  )
  expect ask(datagram, farm) == ask(datagram) and is_on_target(ask(datagram, farm))
}

// Rule 6.
test "a least drain stops at the minimum" {
  datagram = request("803", strong_mix)
  for least in [Liters(603), Liters(603.001), Liters(803), Liters(1000)] {
    expect ask(datagram, farm_with_least_drain(least)) == drain(603, 200)
  }

  overdosed = request("210", on_target_except(`{"Fe":20}`))
  expect ask(overdosed, farm_with_least_drain(20)) == drain(10, 200)
}

test "a least drain that would stop inside the margin goes on to the minimum" {
  datagram = request("803", strong_mix)
  expect ask(datagram, farm_with_least_drain(594.999)) == drain(594.999, 208.001)
  for least in [Liters(595), Liters(598), Liters(600), Liters(602.999)] {
    expect ask(datagram, farm_with_least_drain(least)) == drain(603, 200)
  }

  expect is_on_target(ask(request("200", strong_mix)))
}

// One pulse is just right for 20 L, and two for 40 L. A step of 80 L doesn't fit in the margin.
test "a least drain doesn't stop inside the margin, where the dose would be worse" {
  var farm = sample_farm(), tank = nursery(40.2, `{"N":0}`)
  farm.water.step_l = each(Liters(70), Liters(80))
  farm.stocks = [Stock { name: "urea", pulse_ml: 4, mg_per_l: Map.of_pairs([("N", 450_000)]) }]
  farm.incompatible = []
  tank.nutrients.retain((name, _) => name == "N")
  tank.nutrients["N"].goal.tolerance = 0.1
  expect summary(tank, farm) == "drain to 40.000"

  tank.limits.least_drain_l = 19.7
  expect summary(tank, farm) == "drain to 20.000"
  next = plan_for(Tank { ..tank, volume_l: 20 }, farm)
  expect next.dose == Dose { steps: [Map.of_pairs([("urea", 1)])] }
  expect next.predicted.mg_per_l["N"] == 89.982 and tank.is_on_target(next.predicted.mg_per_l)
}

fn uneven_nursery(volume_l: Str) -> Text {
  mg_per_l = `{"N":81,"P":22,"K":161,"Ca":118,"Mg":15,"Fe":1.8}`
  request(volume_l, mg_per_l, tank: "nursery", stage: "seedling")
}

// Rule 9. The nursery's pulses are coarse, so it can be dosed at 40 L but not at 39 L.
test "a drain stays small if the least drain would be followed by another" {
  farm = farm_with_least_drain(6, tank: "nursery")
  expect ask(uneven_nursery("39"), farm).contains(`"advice":"drain"`)
  expect ask(uneven_nursery("45"), farm) == drain(5, 40)
  expect ask(uneven_nursery("40"), farm).contains(`"advice":"dose"`)
}
