// A model of a dosing controller and its tank, written from the spec. It reads the reply's JSON and
// runs the pumps in floats, so it shares no arithmetic with the server.
import json
import random
import ./farm { Farm, Goal, Levels, Stock, Water }
import ./protocol
import ./samples { sample_farm }
import ./units { Liters, MgPerL, Milliliters, Name, Strength, Volume }

// The model's floats are allowed this relative error.
const float_error = 1e-11

// The tank roof-1, whose lettuces are heading.
type Pool { liters: F64, mg_per_l: Map<Name, F64>, level: Liters? = none }

// Sensors and predictions are rounded to a thousandth, so they may be off by this much.
const rounding_error = 0.0005

type Outcome = drained | dosed | left_alone

fn levels(farm: Farm) -> Levels { farm.tanks.get("roof-1") else panic("every farm has it") }

fn goal(farm: Farm, name: Name) -> Goal {
  farm.stages.get("heading")?.get(name) else panic("no goal")
}

fn thousandths(number: F64) -> Int {
  (number * 1000.0).round().to_int() else panic("that isn't a quantity")
}

// Whether the sensors would show every nutrient within its tolerance, and not past its ceiling.
fn Pool.is_on_target(self, farm: Farm) -> Bool {
  @mg_per_l.all((name, strength) => {
    Goal { target, tolerance, ceiling } = goal(farm, name)
    lowest = target.units - tolerance.units
    lowest <= thousandths(strength) <= min(target.units + tolerance.units, ceiling.units)
  })
}

fn Pool.is_within_a_tenth(self, farm: Farm) -> Bool {
  @mg_per_l.all((name, strength) => {
    Goal { target, tolerance, .. } = goal(farm, name)
    (thousandths(strength) - target.units).abs() <= tolerance.units / 10
  })
}

// The sum of the squares of how many tolerances each nutrient is off target.
fn Pool.miss(self, farm: Farm) -> F64 {
  var total = 0.0
  for name, strength in @mg_per_l {
    Goal { target, tolerance, .. } = goal(farm, name)
    total += (F64(thousandths(strength) - target.units) / F64(tolerance.units)).powi(2)
  }

  total
}

// The server drops what's under a millionth from each nutrient's square.
fn Pool.is_no_further_than(self, other: Pool, farm: Farm) -> Bool {
  @miss(farm) <= other.miss(farm) * (1.0 + float_error) + 1e-6 * F64(@mg_per_l.size)
}

// The micrograms of a nutrient, times a thousand, and the milliliters after some steps of water.
// These are exact, since one step more or less may turn on a tie.
fn Pool.after_water(self, farm: Farm, name: Name, steps: Int) -> (i128, i128) {
  own = i128(thousandths(@liters))
  added = i128(steps * farm.water.step_l.units)
  supply = farm.water.mg_per_l.get(name) else 0
  (own * thousandths(@mg_per_l[name]) + added * supply.units, own + added)
}

fn Pool.is_enough_water(self, farm: Farm, steps: Int) -> Bool {
  farm.nutrients.all(name => {
    (amount, volume) = @after_water(farm, name, steps)
    amount <= volume * goal(farm, name).ceiling.units
  })
}

fn Pool.steps_that_fit(self, farm: Farm) -> Int {
  max(levels(farm).capacity_l.units - thousandths(@liters), 0) / farm.water.step_l.units
}

// Whether the tank would still be a whole step short of its level after some steps of water.
fn Pool.is_short(self, farm: Farm, steps: Int) -> Bool {
  @level is some(level)
    and thousandths(@liters) + (steps + 1) * farm.water.step_l.units <= level.units
}

// What the sensors would show after just enough water to get under the ceilings and reach the
// level, or all that fits.
fn Pool.diluted(self, farm: Farm) -> Pool {
  var steps = 0, most = @steps_that_fit(farm)
  while steps < most {
    middle = (steps + most) / 2
    if @is_enough_water(farm, middle) and not @is_short(farm, middle) {
      most = middle
    } else {
      steps = middle + 1
    }
  }

  mg_per_l = Map.of(farm.nutrients, name => {
    (amount, volume) = @after_water(farm, name, steps)
    (name, F64(Int((amount + volume / 2) / volume)) / 1000.0)
  })

  Pool { liters: @liters + F64(steps) * F64(farm.water.step_l), mg_per_l }
}

fn Pool.request(self) -> Text {
  measured = @mg_per_l.map((name, strength) => "\"{name}\":{strength.to_fixed(3)}").join(",")
  request = if @liters == 0.0 {
    samples.emptied()
  } else {
    samples.request(@liters.to_fixed(3), "\{{measured}\}")
  }

  if @level is some(level) { samples.with_level(request, "{level}") } else { request }
}

// Makes the tank exactly what its sensors report.
fn Pool.round(edit self) {
  @liters = (@liters * 1000.0).round() / 1000.0
  for name in @mg_per_l.keys() {
    edit strength = @mg_per_l.get(name) else panic("that's a key")
    strength = (strength * 1000.0).round() / 1000.0
  }
}

fn Pool.pour(edit self, farm: Farm, liters: F64, contents: Map<Name, Strength>) {
  for name in @mg_per_l.keys() {
    edit strength = @mg_per_l.get(name) else panic("that's a key")
    before = strength
    strength = (before * @liters + F64(contents.get(name) else 0) * liters) / (@liters + liters)
    expect strength <= max(before, F64(goal(farm, name).ceiling)) * (1.0 + float_error)
  }

  @liters += liters
  expect liters == 0.0 or @liters <= F64(levels(farm).capacity_l) * (1.0 + float_error)
}

fn Pool.open_valve(edit self, farm: Farm, liters: F64) {
  expect thousandths(liters) % farm.water.step_l.units == 0
  @pour(farm, liters, farm.water.mg_per_l)
}

fn is_strong_enough(farm: Farm, stock: Stock) -> Bool {
  stock.mg_per_l.any((name, strength) => {
    target = goal(farm, name).target
    0 < target * 10 <= strength and strength > (farm.water.mg_per_l.get(name) else 0)
  })
}

fn Pool.run_step(edit self, farm: Farm, step: Map<Name, Int>, edit rng: random.Rng) {
  for (first, second) in farm.incompatible { expect not (step.has(first) and step.has(second)) }

  var pumps = step.entry_list()
  rng.shuffle(edit pumps)
  for pump in pumps {
    stock = farm.stocks.first_where(stock => stock.name == pump.key) else panic("no such pump")
    expect is_strong_enough(farm, stock)
    @pour(farm, F64(pump.value) * F64(stock.pulse_ml) / 1000.0, stock.mg_per_l)
  }
}

fn Pool.ask(self, farm: Farm) -> json.Doc {
  json.parse(protocol.answer(farm, @request()) else panic("there was no reply"))
}

fn Pool.ask_at(self, farm: Farm, liters: F64) -> json.Doc { Pool { ..self, liters }.ask(farm) }

fn is_above_margin(farm: Farm, liters: F64) -> Bool {
  Levels { minimum_l, capacity_l, .. } = levels(farm)
  thousandths(liters) > minimum_l.units + (capacity_l.units - minimum_l.units) / 100
}

// A drain has to gain something that water can't, and no higher mark may be enough.
fn Pool.expect_drain_is_due(self, farm: Farm, down_to_l: F64) {
  Levels { minimum_l, capacity_l, .. } = levels(farm)
  expect not @is_on_target(farm)
  expect is_above_margin(farm, @liters) or @steps_that_fit(farm) == 0
  if @is_enough_water(farm, @steps_that_fit(farm)) {
    // An on-target reply may stand in for a closer dose that's off target, and so misses by over 1.
    deepest = predicted_pool(@ask_at(farm, F64(minimum_l)))
    var least_miss = deepest.miss(farm)
    if deepest.is_on_target(farm) { least_miss = min(least_miss, 1.0) }
    expect @diluted(farm).miss(farm) - least_miss > 0.999
  }

  marks = List
    .filled_by(19, i => F64(capacity_l.units * (i + 1) / 20) / 1000.0)
    .filter(mark => is_above_margin(farm, mark))
  expect down_to_l == F64(minimum_l) or marks.has(down_to_l)
  if marks.first_where(mark => down_to_l < mark < @liters) is some(next_mark) {
    expect @ask_at(farm, next_mark).at("advice").text() == "drain"
  }
}

fn with_least_drain(farm: Farm, least_drain_l: Volume?) -> Farm {
  var changed = copy farm
  changed.tanks["roof-1"].least_drain_l = least_drain_l
  changed
}

// A least drain only changes a drain that's smaller, and only as far as rules 6 and 9 allow.
fn Pool.expect_least_drain(self, farm: Farm, least: Liters, reply: json.Doc) {
  plain = with_least_drain(farm, none)
  usual = @ask(plain)
  if usual.at("advice").text() == "drain" and usual.at("drain_l").float() < F64(least) {
    var wanted = thousandths(@liters) - least.units
    if not is_above_margin(farm, F64(wanted) / 1000.0) { wanted = levels(farm).minimum_l.units }
    if @ask_at(plain, F64(wanted) / 1000.0).at("advice").text() == "dose" {
      expect thousandths(reply.at("down_to_l").float()) == wanted
      return
    }
  }

  expect reply.root().json() == usual.root().json()
}

// Asks for advice and follows it, expecting every rule to hold on the way.
fn Pool.follow_advice(edit self, farm: Farm, edit rng: random.Rng) -> Outcome {
  @round()
  reply = @ask(farm)
  if levels(farm).least_drain_l is some(least) {
    @expect_least_drain(farm, least, reply)
  } else if reply.at("advice").text() == "drain" {
    @expect_drain_is_due(farm, reply.at("down_to_l").float())
  }

  if reply.at("advice").text() == "drain" {
    expect reply.at("drain_l").float() > 0.0
    expect (@liters - reply.at("drain_l").float() - reply.at("down_to_l").float()).abs() < 1e-6
    @liters = reply.at("down_to_l").float()
    expect @liters == F64(levels(farm).minimum_l) or is_above_margin(farm, @liters)
    return :drained
  }

  before = copy self
  water_l = reply.at("water_l").float()
  steps = reply.at("steps").decode<List<Map<Name, Int>>>()
  expect steps.is_empty() or @is_enough_water(farm, thousandths(water_l) / farm.water.step_l.units)
  expect @liters > 0.0 or thousandths(water_l) >= farm.water.step_l.units
  @open_valve(farm, water_l)
  for step in steps { @run_step(farm, step, edit rng) }

  predicted = predicted_pool(reply)
  expect (predicted.liters - @liters).abs() <= float_error * @liters
  expect predicted.mg_per_l.size == @mg_per_l.size
  for name, strength in @mg_per_l {
    expect (predicted.mg_per_l[name] - strength).abs() <= rounding_error + float_error * strength
  }

  if @level is some(level) {
    expect thousandths(1000.0 * predicted.liters) > 1000 * (level - farm.water.step_l).units
  }

  is_fill = before.is_short(farm, 0)
  diluted = before.diluted(farm)
  expect (not is_fill and predicted.is_no_further_than(before, farm))
    or predicted.is_no_further_than(diluted, farm)
  if is_fill and diluted.is_on_target(farm) and diluted.is_within_a_tenth(farm) {
    expect steps.is_empty() and thousandths(predicted.liters) == thousandths(diluted.liters)
  }

  expect reply.at("on_target").bool() == predicted.is_on_target(farm)
  if water_l == 0.0 and steps.is_empty() { return :left_alone }

  expect is_fill or not before.is_on_target(farm)
  :dosed
}

fn predicted_pool(reply: json.Doc) -> Pool {
  predicted = reply.at("predicted")
  Pool {
    liters: predicted.at("volume_l").float(),
    mg_per_l: predicted.at("mg_per_l").decode<Map<Name, F64>>(),
  }
}

// Rain may fill the tank past its capacity, and it overflows at 1,100 L. The sun and the lettuces
// take water and nutrients at different rates.
fn Pool.pass_a_day(edit self, edit rng: random.Rng) {
  liters = max(@liters + F64(rng.below(500) - 220), 100.0)
  for name in @mg_per_l.keys() {
    edit strength = @mg_per_l.get(name) else panic("that's a key")
    strength *= @liters / liters * (0.8 + 0.2 * rng.float())
  }

  @liters = min(liters, 1100.0)
}

test "a year of rain and heat ends each day on target, after at most one drain and one dose" {
  farm = sample_farm()
  var rng = random.new(1), drains = 0
  var pool = Pool { liters: 500.0, mg_per_l: Map.of(farm.nutrients, name => (name, 0.0)) }
  for _ in 0..365 {
    pool.pass_a_day(edit rng)
    var outcome = pool.follow_advice(farm, edit rng)
    if outcome is :drained {
      drains += 1
      outcome = pool.follow_advice(farm, edit rng)
    }

    expect outcome is not :drained and pool.is_on_target(farm)
  }

  expect drains > 0
}

test "a tank that loses 40 L a day stays on target and at its level" {
  farm = sample_farm()
  var rng = random.new(1)
  mg_per_l = Map.of(farm.nutrients, name => (name, F64(goal(farm, name).target)))
  var pool = Pool { liters: 900.0, mg_per_l, level: 900 }
  for _ in 0..60 {
    pool.liters -= 40.0
    expect pool.follow_advice(farm, edit rng) is :dosed
    expect pool.is_on_target(farm) and thousandths(pool.liters) <= 900_000
  }
}

test "a tank that loses a few liters a day gets stock only on some days" {
  farm = sample_farm()
  var rng = random.new(1), days_with_stock = 0
  mg_per_l = Map.of(farm.nutrients, name => (name, F64(goal(farm, name).target)))
  var pool = Pool { liters: 900.0, mg_per_l, level: 900 }
  for _ in 0..200 {
    pool.liters -= 1.0 + 4.0 * rng.float()
    pool.round()
    if pool.ask(farm).at("steps").items().count() > 0 { days_with_stock += 1 }
    expect pool.follow_advice(farm, edit rng) is :dosed and pool.is_within_a_tenth(farm)
  }

  expect 0 < days_with_stock < 100
}

// Each turn leaves about a fifth of the surplus, so six of them take the most that can be reported
// to under 100.
test "draining and watering in turns brings back the most overdosed tank" {
  farm = sample_farm()
  outlet_stops_at = each(200.0, 200.001, 203.0, 208.0)
  var rng = random.new(1)
  var pool = Pool { liters: 1000.0, mg_per_l: Map.of(farm.nutrients, name => (name, 0.0)) }
  pool.mg_per_l["K"] = 1e6
  for _ in 0..6 {
    expect pool.follow_advice(farm, edit rng) is :drained
    pool.liters = max(pool.liters, outlet_stops_at)
    expect pool.follow_advice(farm, edit rng) is :dosed
  }

  expect pool.is_on_target(farm)
}

// The proofs take the search's word that no dose will do, so this checks that it doesn't give up.
test "a tank that's only too weak or too strong, and has room to be put right, isn't drained" {
  farm = sample_farm()
  var rng = random.new(1)
  for liters in 250..=950 by 50 {
    for percent in 0..=95_000 / liters by 5 {
      mg_per_l = Map.of(farm.nutrients, name => {
        (name, F64(goal(farm, name).target) * F64(percent) / 100.0)
      })

      var pool = Pool { liters: F64(liters), mg_per_l }
      expect pool.follow_advice(farm, edit rng) is not :drained and pool.is_on_target(farm)
    }
  }
}

// A number of thousandths from 1 to `most`, which is as likely to be tiny as huge.
fn any_size(edit rng: random.Rng, most: Int) -> Int {
  if rng.below(10) == 0 { return most }
  F64(most).pow(rng.float()).to_int_clamped(1, most)
}

fn any_farm(edit rng: random.Rng) -> Farm {
  most = 1_000_000_000
  nutrients = List.filled_by(1 + rng.below(5), i => Name("nutrient-{i}"))
  capacity = 1 + any_size(edit rng, most - 1)
  minimum = any_size(edit rng, capacity - 1)
  var water = Water {
    step_l: Liters.units(any_size(edit rng, capacity - minimum)),
    mg_per_l: Map(),
  }

  var goals = Map<Name, Goal>()
  for name in nutrients {
    ceiling = any_size(edit rng, most)
    water.mg_per_l[name] = MgPerL.units(any_size(edit rng, ceiling) - 1)
    goals[name] = Goal {
      target: MgPerL.units(rng.below(ceiling + 1)),
      tolerance: MgPerL.units(any_size(edit rng, ceiling)),
      ceiling: MgPerL.units(ceiling),
    }
  }

  var stocks = List<Stock>(), incompatible = List<(Name, Name)>()
  for i in 0..rng.below(7) {
    pulse_ml = Milliliters.units(any_size(edit rng, 100_000_000))
    var stock = Stock { name: "stock-{i}", pulse_ml, mg_per_l: Map() }
    for name in nutrients {
      if rng.below(2) == 0 {
        stock.mg_per_l[name] = MgPerL.units(any_size(edit rng, most))
      }
    }

    for other in stocks {
      if rng.below(3) == 0 { incompatible.push((stock.name, other.name)) }
    }

    stocks.push(stock)
  }

  sizes = Levels { minimum_l: Liters.units(minimum), capacity_l: Liters.units(capacity) }
  tanks = Map.of_pairs([(Name("roof-1"), sizes)])
  stages = Map.of_pairs([(Name("heading"), goals)])
  Farm { nutrients, tanks, stages, water, stocks, incompatible }
}

fn any_pool(edit rng: random.Rng, farm: Farm) -> Pool {
  liters = (F64(levels(farm).capacity_l) * 1.2 * rng.float()).clamp(0.002, 1e6)
  var pool = Pool { liters, mg_per_l: Map() }
  for name in farm.nutrients {
    pool.mg_per_l[name] = min(F64(goal(farm, name).ceiling) * 1.3 * rng.float(), 1e6)
  }

  pool
}

// It's often the lowest or the highest that's allowed.
fn any_level(edit rng: random.Rng, farm: Farm) -> Liters {
  lowest = levels(farm).minimum_l + farm.water.step_l
  span = (levels(farm).capacity_l - lowest).units
  lowest + Liters.units((F64(span) * (1.2 * rng.float() - 0.1)).to_int_clamped(0, span))
}

fn expect_dose_after_any_drain(farm: Farm, take pool: Pool, edit rng: random.Rng) {
  if pool.follow_advice(farm, edit rng) is :drained {
    expect pool.follow_advice(farm, edit rng) is not :drained
  }
}

test "the rules hold on any tables, and a drain is never followed by another" {
  set_time_limit(120s)
  var rng = random.new(1)
  for _ in 0..3000 {
    farm = any_farm(edit rng)
    farm.check()

    expect_dose_after_any_drain(farm, any_pool(edit rng, farm), edit rng)
  }
}

test "the rules hold at any level, and a drain is never followed by another" {
  set_time_limit(120s)
  var rng = random.new(2)
  for _ in 0..3000 {
    farm = any_farm(edit rng)
    pool = Pool { ..any_pool(edit rng, farm), level: any_level(edit rng, farm) }
    expect_dose_after_any_drain(farm, pool, edit rng)

    var fresh = Pool { ..pool, liters: 0.0, mg_per_l: Map.of(farm.nutrients, name => (name, 0.0)) }
    expect fresh.follow_advice(farm, edit rng) is :dosed
  }
}

test "the rules hold with any least drain, and a drain is never followed by another" {
  set_time_limit(120s)
  var rng = random.new(4)
  for round in 0..1000 {
    plain = any_farm(edit rng)
    farm = with_least_drain(plain, Liters.units(1 + rng.below(levels(plain).capacity_l.units)))
    farm.check()

    var pool = any_pool(edit rng, farm)
    if round % 2 == 0 { pool.level = any_level(edit rng, farm) }
    expect_dose_after_any_drain(farm, pool, edit rng)
  }
}

// Its pulses are so coarse that a volume which gets a dose may lie just above one that doesn't.
test "the rules hold with a least drain in a tank of the nursery's size" {
  set_time_limit(120s)
  var rng = random.new(5), plain = sample_farm()
  plain.tanks["roof-1"] = plain.tanks["nursery"]
  plain.stages["heading"] = plain.stages["seedling"]
  for round in 0..500 {
    farm = with_least_drain(plain, Liters.units(1 + rng.below(40_000)))
    mg_per_l = Map.of(farm.nutrients, name => {
      (name, F64(goal(farm, name).target) * (0.7 + 0.8 * rng.float()))
    })

    var pool = Pool { liters: 20.0 + 80.0 * rng.float(), mg_per_l }
    if round % 2 == 0 { pool.level = any_level(edit rng, farm) }
    expect_dose_after_any_drain(farm, pool, edit rng)
  }
}

// The level may still decide whether a tank that misses its targets is worth draining.
test "a level that makes no fill due changes no dose" {
  var rng = random.new(3), doses = 0
  while doses < 300 {
    farm = any_farm(edit rng)
    plain = any_pool(edit rng, farm)
    pool = Pool { ..plain, level: any_level(edit rng, farm) }
    if pool.is_short(farm, 0) { continue }

    expected = plain.ask(farm)
    reply = pool.ask(farm)
    if expected.at("advice").text() == "drain" { continue }
    if reply.at("advice").text() == "drain" and not expected.at("on_target").bool() { continue }

    expect reply.root().json() == expected.root().json()
    doses += 1
  }
}

// Of each nutrient, it has up to just under ten times the target, or up to what the water has. Of
// one that isn't wanted, it may have any amount.
fn any_weak_stock(edit rng: random.Rng, farm: Farm) -> Stock {
  mg_per_l = Map.of(farm.nutrients, name => {
    target = goal(farm, name).target.units
    supply = farm.water.mg_per_l[name].units
    most = if target == 0 { 1_000_000_000 } else { max(10 * target - 1, supply) }
    (name, Strength(MgPerL.units(any_size(edit rng, min(most, 1_000_000_000)))))
  })

  Stock { name: "weak", pulse_ml: Milliliters.units(any_size(edit rng, 100_000_000)), mg_per_l }
}

test "a stock that's too weak to feed the crop changes no reply" {
  var rng = random.new(6)
  for round in 0..500 {
    var farm = any_farm(edit rng)
    if round % 3 == 0 { farm.stages["heading"]["nutrient-0"].target = 0 }

    var pool = any_pool(edit rng, farm)
    if round % 2 == 0 { pool.level = any_level(edit rng, farm) }

    expected = pool.ask(farm)
    farm.stocks.insert(rng.below(farm.stocks.size + 1), any_weak_stock(edit rng, farm))
    farm.check()
    expect pool.ask(farm).root().json() == expected.root().json()
  }
}

// The tests above keep each tank near its capacity and its ceilings, which a faulty sensor won't.
test "the rules hold for any reading at all" (seed: u32) {
  var rng = random.new(seed)
  farm = any_farm(edit rng)
  var pool = Pool { liters: F64(any_size(edit rng, 1_000_000_000)) / 1000.0, mg_per_l: Map() }
  for name in farm.nutrients {
    target = goal(farm, name).target.units
    strength = if rng.below(2) == 0 { target } else { any_size(edit rng, 1_000_000_001) - 1 }
    pool.mg_per_l[name] = F64(strength) / 1000.0
  }

  expect_dose_after_any_drain(farm, pool, edit rng)
  pool.level = any_level(edit rng, farm)
  expect_dose_after_any_drain(farm, pool, edit rng)
}
