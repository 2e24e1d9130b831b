// Tests in which the model controller follows the advice, and checks the rules as it goes.
import random
import ./controller { Pool, goal, limits, thousandths, with_least_drain }
import ./farm { Farm }
import ./random_farms { any_farm, any_level, any_pool, any_size, any_weak_stock }
import ./samples { sample_farm }
import ./units { Liters }

// --- On the sample farm ---

// Rain may fill the tank past its capacity, and it overflows at 1,100 L. The sun and the lettuces
// take water and nutrients at different rates.
fn pass_a_day(edit pool: Pool, edit rng: random.Rng) {
  liters = max(pool.liters + F64(rng.below(500) - 220), 100.0)
  for name in pool.mg_per_l.keys() {
    edit strength = pool.mg_per_l.get(name) else panic("that's a key")
    strength *= pool.liters / liters * (0.8 + 0.2 * rng.float())
  }

  pool.liters = min(liters, 1100.0)
}

test "a year of rain and heat ends each day on target, after at most one drain and one dose" {
  farm = sample_farm()
  var rng = random.new(1), drains = 0
  var pool = Pool { liters: 500.0, mg_per_l: Map.of(farm.nutrients, name => (name, 0.0)) }
  for _ in 0..365 {
    pass_a_day(edit pool, edit rng)
    var outcome = pool.follow_advice(farm, edit rng)
    if outcome is :drained {
      drains += 1
      outcome = pool.follow_advice(farm, edit rng)
    }

    expect outcome is not :drained and pool.is_on_target(farm)
  }

  expect drains > 0
}

test "a tank that loses 40 L a day stays on target and at its level" {
  farm = sample_farm()
  var rng = random.new(1)
  mg_per_l = Map.of(farm.nutrients, name => (name, F64(goal(farm, name).target)))
  var pool = Pool { liters: 900.0, mg_per_l, level: 900 }
  for _ in 0..60 {
    pool.liters -= 40.0
    expect pool.follow_advice(farm, edit rng) is :dosed
    expect pool.is_on_target(farm) and thousandths(pool.liters) <= 900_000
  }
}

test "a tank that loses a few liters a day gets stock only on some days" {
  farm = sample_farm()
  var rng = random.new(1), days_with_stock = 0
  mg_per_l = Map.of(farm.nutrients, name => (name, F64(goal(farm, name).target)))
  var pool = Pool { liters: 900.0, mg_per_l, level: 900 }
  for _ in 0..200 {
    pool.liters -= 1.0 + 4.0 * rng.float()
    pool.round()
    if pool.ask(farm).at("steps").items().count() > 0 { days_with_stock += 1 }
    expect pool.follow_advice(farm, edit rng) is :dosed and pool.is_within_a_tenth(farm)
  }

  expect 0 < days_with_stock < 100
}

// Each turn leaves about a fifth of the surplus, so six of them take the most that can be reported
// to under 100.
test "draining and watering in turns brings back the most overdosed tank" {
  farm = sample_farm()
  outlet_stops_at = each(200.0, 200.001, 203.0, 208.0)
  var rng = random.new(1)
  var pool = Pool { liters: 1000.0, mg_per_l: Map.of(farm.nutrients, name => (name, 0.0)) }
  pool.mg_per_l["K"] = 1e6
  for _ in 0..6 {
    expect pool.follow_advice(farm, edit rng) is :drained
    pool.liters = max(pool.liters, outlet_stops_at)
    expect pool.follow_advice(farm, edit rng) is :dosed
  }

  expect pool.is_on_target(farm)
}

// The proofs take the search's word that no dose will do, so this checks that it doesn't give up.
test "a tank that's only too weak or too strong, and has room to be put right, isn't drained" {
  farm = sample_farm()
  var rng = random.new(1)
  for liters in 250..=950 by 50 {
    for percent in 0..=95_000 / liters by 5 {
      mg_per_l = Map.of(farm.nutrients, name => {
        (name, F64(goal(farm, name).target) * F64(percent) / 100.0)
      })

      var pool = Pool { liters: F64(liters), mg_per_l }
      expect pool.follow_advice(farm, edit rng) is not :drained and pool.is_on_target(farm)
    }
  }
}

// --- On random farms ---

fn expect_dose_after_any_drain(farm: Farm, take pool: Pool, edit rng: random.Rng) {
  if pool.follow_advice(farm, edit rng) is :drained {
    expect pool.follow_advice(farm, edit rng) is not :drained  // Rule 9: a dose follows a drain.
  }
}

test "the rules hold on any tables, and a drain is never followed by another" {
  set_time_limit(120s)
  var rng = random.new(1)
  for _ in 0..3000 {
    farm = any_farm(edit rng)
    farm.check()

    expect_dose_after_any_drain(farm, any_pool(edit rng, farm), edit rng)
  }
}

test "the rules hold at any level, and a drain is never followed by another" {
  set_time_limit(120s)
  var rng = random.new(2)
  for _ in 0..3000 {
    farm = any_farm(edit rng)
    pool = Pool { ..any_pool(edit rng, farm), level: any_level(edit rng, farm) }
    expect_dose_after_any_drain(farm, pool, edit rng)

    var fresh = Pool { ..pool, liters: 0.0, mg_per_l: Map.of(farm.nutrients, name => (name, 0.0)) }
    expect fresh.follow_advice(farm, edit rng) is :dosed
  }
}

test "the rules hold with any least drain, and a drain is never followed by another" {
  set_time_limit(120s)
  var rng = random.new(4)
  for round in 0..1000 {
    plain = any_farm(edit rng)
    farm = with_least_drain(plain, Liters.units(1 + rng.below(limits(plain).capacity_l.units)))
    farm.check()

    var pool = any_pool(edit rng, farm)
    if round % 2 == 0 { pool.level = any_level(edit rng, farm) }
    expect_dose_after_any_drain(farm, pool, edit rng)
  }
}

// Its pulses are so coarse that a volume which gets a dose may lie just above one that doesn't.
test "the rules hold with a least drain in a tank of the nursery's size" {
  set_time_limit(120s)
  var rng = random.new(5), plain = sample_farm()
  plain.tanks["roof-1"] = plain.tanks["nursery"]
  plain.stages["heading"] = plain.stages["seedling"]
  for round in 0..500 {
    farm = with_least_drain(plain, Liters.units(1 + rng.below(40_000)))
    mg_per_l = Map.of(farm.nutrients, name => {
      (name, F64(goal(farm, name).target) * (0.7 + 0.8 * rng.float()))
    })

    var pool = Pool { liters: 20.0 + 80.0 * rng.float(), mg_per_l }
    if round % 2 == 0 { pool.level = any_level(edit rng, farm) }
    expect_dose_after_any_drain(farm, pool, edit rng)
  }
}

// The level may still decide whether a tank that misses its targets is worth draining.
test "a level that makes no fill due changes no dose" {
  var rng = random.new(3), doses = 0
  while doses < 300 {
    farm = any_farm(edit rng)
    plain = any_pool(edit rng, farm)
    pool = Pool { ..plain, level: any_level(edit rng, farm) }
    if pool.is_short(farm, 0) { continue }

    expected = plain.ask(farm)
    reply = pool.ask(farm)
    if expected.at("advice").text() == "drain" { continue }
    if reply.at("advice").text() == "drain" and not expected.at("on_target").bool() { continue }

    expect reply.root().json() == expected.root().json()
    doses += 1
  }
}

test "a stock that's too weak to feed the crop changes no reply" {
  var rng = random.new(6)
  for round in 0..500 {
    var farm = any_farm(edit rng)
    if round % 3 == 0 { farm.stages["heading"]["nutrient-0"].target = 0 }

    var pool = any_pool(edit rng, farm)
    if round % 2 == 0 { pool.level = any_level(edit rng, farm) }

    expected = pool.ask(farm)
    farm.stocks.insert(rng.below(farm.stocks.size + 1), any_weak_stock(edit rng, farm))
    farm.check()
    expect pool.ask(farm).root().json() == expected.root().json()
  }
}

// The tests above keep each tank near its capacity and its ceilings, which a faulty sensor won't.
test "the rules hold for any reading at all" (seed: u32) {
  var rng = random.new(seed)
  farm = any_farm(edit rng)
  var pool = Pool { liters: F64(any_size(edit rng, 1_000_000_000)) / 1000.0, mg_per_l: Map() }
  for name in farm.nutrients {
    target = goal(farm, name).target.units
    strength = if rng.below(2) == 0 { target } else { any_size(edit rng, 1_000_000_001) - 1 }
    pool.mg_per_l[name] = F64(strength) / 1000.0
  }

  expect_dose_after_any_drain(farm, pool, edit rng)
  pool.level = any_level(edit rng, farm)
  expect_dose_after_any_drain(farm, pool, edit rng)
}
