// A model of a dosing controller and its tank, written from the spec. It reads the reply's JSON and
// runs the pumps in floats, so it shares no arithmetic with the server. The tests that use it are
// in controller_runs.tests.
//
// A failure prints its line, so each `expect` ends with the rule that it checks. The numbers are
// NOTES.md's, and the other rules are in README.md.
import json
import random
import ./farm { Farm, Goal, Limits, Stock }
import ./protocol
import ./samples
import ./units { Liters, Name, Strength, Volume }

// The model's floats are allowed this relative error.
const float_error = 1e-11

// The tank roof-1, whose lettuces are heading.
pub data Pool { liters: F64, mg_per_l: Map<Name, F64>, level: Liters? = none }

// Sensors and predictions are rounded to a thousandth, so they may be off by this much.
const rounding_error = 0.0005

// A dose, as the controller reads it.
type Dosing { water_l: F64, steps: List<Map<Name, Int>> }

fn Dosing.is_empty(self) -> Bool { @water_l == 0.0 and @steps.is_empty() }

pub type Outcome = drained | dosed | left_alone

pub fn limits(farm: Farm) -> Limits { farm.tanks.get("roof-1") else panic("every farm has it") }

pub fn goal(farm: Farm, name: Name) -> Goal {
  farm.stages.get("heading")?.get(name) else panic("no goal")
}

pub fn thousandths(number: F64) -> Int {
  (number * 1000.0).round().to_int() else panic("that isn't a quantity")
}

pub fn with_least_drain(farm: Farm, least_drain_l: Volume?) -> Farm {
  var changed = copy farm
  changed.tanks["roof-1"].least_drain_l = least_drain_l
  changed
}

fn is_above_margin(farm: Farm, liters: F64) -> Bool {
  Limits { minimum_l, capacity_l, .. } = limits(farm)
  thousandths(liters) > minimum_l.units + (capacity_l.units - minimum_l.units) / 100
}

// --- What the sensors show ---

// Makes the tank exactly what its sensors report.
pub fn Pool.round(edit self) {
  @liters = (@liters * 1000.0).round() / 1000.0
  for name in @mg_per_l.keys() {
    edit strength = @mg_per_l.get(name) else panic("that's a key")
    strength = (strength * 1000.0).round() / 1000.0
  }
}

// Whether the sensors would show every nutrient within its tolerance, and not past its ceiling.
pub fn Pool.is_on_target(self, farm: Farm) -> Bool {
  @mg_per_l.all((name, strength) => {
    Goal { target, tolerance, ceiling } = goal(farm, name)
    lowest = target.units - tolerance.units
    lowest <= thousandths(strength) <= min(target.units + tolerance.units, ceiling.units)
  })
}

pub fn Pool.is_within_a_tenth(self, farm: Farm) -> Bool {
  @mg_per_l.all((name, strength) => {
    Goal { target, tolerance, .. } = goal(farm, name)
    (thousandths(strength) - target.units).abs() <= tolerance.units / 10
  })
}

// The sum of the squares of how many tolerances each nutrient is off target.
fn Pool.miss(self, farm: Farm) -> F64 {
  var total = 0.0
  for name, strength in @mg_per_l {
    Goal { target, tolerance, .. } = goal(farm, name)
    total += (F64(thousandths(strength) - target.units) / F64(tolerance.units)).powi(2)
  }

  total
}

// The server drops what's under a millionth from each nutrient's square.
fn Pool.is_no_further_than(self, other: Pool, farm: Farm) -> Bool {
  @miss(farm) <= other.miss(farm) * (1.0 + float_error) + 1e-6 * F64(@mg_per_l.size)
}

// --- What water alone would do ---

// The micrograms of a nutrient, times a thousand, and the milliliters after some steps of water.
// These are exact, since one step more or less may turn on a tie.
fn Pool.after_water(self, farm: Farm, name: Name, steps: Int) -> (i128, i128) {
  own = i128(thousandths(@liters))
  added = i128(steps * farm.water.step_l.units)
  supply = farm.water.mg_per_l.get(name) else 0
  (own * thousandths(@mg_per_l[name]) + added * supply.units, own + added)
}

fn Pool.is_enough_water(self, farm: Farm, steps: Int) -> Bool {
  farm.nutrients.all(name => {
    (amount, volume) = @after_water(farm, name, steps)
    amount <= volume * goal(farm, name).ceiling.units
  })
}

fn Pool.steps_that_fit(self, farm: Farm) -> Int {
  max(limits(farm).capacity_l.units - thousandths(@liters), 0) / farm.water.step_l.units
}

// Whether the tank would still be a whole step short of its level after some steps of water.
pub fn Pool.is_short(self, farm: Farm, steps: Int) -> Bool {
  @level is some(level)
    and thousandths(@liters) + (steps + 1) * farm.water.step_l.units <= level.units
}

// What the sensors would show after just enough water to get under the ceilings and reach the
// level, or all that fits.
fn Pool.diluted(self, farm: Farm) -> Pool {
  var steps = 0, most = @steps_that_fit(farm)
  while steps < most {
    middle = (steps + most) / 2
    if @is_enough_water(farm, middle) and not @is_short(farm, middle) {
      most = middle
    } else {
      steps = middle + 1
    }
  }

  mg_per_l = Map.of(farm.nutrients, name => {
    (amount, volume) = @after_water(farm, name, steps)
    (name, F64(Int((amount + volume / 2) / volume)) / 1000.0)
  })

  Pool { liters: @liters + F64(steps) * F64(farm.water.step_l), mg_per_l }
}

// --- Asking for advice, and following it ---

fn Pool.request(self) -> Text {
  measured = @mg_per_l.map((name, strength) => "\"{name}\":{strength.to_fixed(3)}").join(",")
  request = if @liters == 0.0 {
    samples.emptied()
  } else {
    samples.request(@liters.to_fixed(3), "\{{measured}\}")
  }

  if @level is some(level) { samples.with_level(request, "{level}") } else { request }
}

pub fn Pool.ask(self, farm: Farm) -> json.Doc {
  json.parse(protocol.answer(farm, @request()) else panic("there was no reply"))
}

fn Pool.ask_at(self, farm: Farm, liters: F64) -> json.Doc { Pool { ..self, liters }.ask(farm) }

fn is_drain(reply: json.Doc) -> Bool { reply.at("advice").text() == "drain" }

fn predicted_pool(reply: json.Doc) -> Pool {
  predicted = reply.at("predicted")
  Pool {
    liters: predicted.at("volume_l").float(),
    mg_per_l: predicted.at("mg_per_l").decode<Map<Name, F64>>(),
  }
}

// Asks for advice and follows it, expecting every rule to hold on the way.
pub fn Pool.follow_advice(edit self, farm: Farm, edit rng: random.Rng) -> Outcome {
  @round()
  reply = @ask(farm)
  if limits(farm).least_drain_l is some(least) {
    @expect_least_drain(farm, least, reply)
  } else if is_drain(reply) {
    @expect_drain_is_due(farm)
    @expect_highest_stop(farm, reply.at("down_to_l").float())
  }

  if is_drain(reply) {
    @drain(farm, reply.at("drain_l").float(), reply.at("down_to_l").float())
    return :drained
  }

  before = copy self
  dose = Dosing { water_l: reply.at("water_l").float(), steps: reply.at("steps").decode() }
  before.expect_water_comes_first(farm, dose)
  @open_valve(farm, dose.water_l)
  for step in dose.steps { @run_step(farm, step, edit rng) }

  predicted = predicted_pool(reply)
  @expect_true_prediction(farm, predicted, reply.at("on_target").bool())
  @expect_level_is_reached(farm, predicted)
  before.expect_no_harm(farm, predicted)
  before.expect_no_needless_dosing(farm, dose, predicted)
  if dose.is_empty() { :left_alone } else { :dosed }
}

// --- The outlet, the valve and the pumps ---

fn Pool.drain(edit self, farm: Farm, drain_l: F64, down_to_l: F64) {
  expect drain_l > 0.0                                 // A drain lowers the tank.
  expect (@liters - drain_l - down_to_l).abs() < 1e-6  // Rule 14: the volumes add up.
  @liters = down_to_l
  minimum = F64(limits(farm).minimum_l)
  expect @liters == minimum or is_above_margin(farm, @liters)  // Rule 6: where a drain may stop.
}

fn Pool.open_valve(edit self, farm: Farm, liters: F64) {
  expect thousandths(liters) % farm.water.step_l.units == 0  // Water comes in whole steps.
  @pour(farm, liters, farm.water.mg_per_l)
}

fn Pool.run_step(edit self, farm: Farm, step: Map<Name, Int>, edit rng: random.Rng) {
  for (first, second) in farm.incompatible {
    expect not (step.has(first) and step.has(second))  // Rule 3: incompatible stocks stay apart.
  }

  var pumps = step.entry_list()
  rng.shuffle(edit pumps)
  for pump in pumps {
    stock = farm.stocks.first_where(stock => stock.name == pump.key) else panic("no such pump")
    expect is_strong_enough(farm, stock)  // Rule 7: a weak stock is never pumped.
    @pour(farm, F64(pump.value) * F64(stock.pulse_ml) / 1000.0, stock.mg_per_l)
  }
}

fn is_strong_enough(farm: Farm, stock: Stock) -> Bool {
  stock.mg_per_l.any((name, strength) => {
    target = goal(farm, name).target
    0 < target * 10 <= strength and strength > (farm.water.mg_per_l.get(name) else 0)
  })
}

fn Pool.pour(edit self, farm: Farm, liters: F64, contents: Map<Name, Strength>) {
  for name in @mg_per_l.keys() {
    edit strength = @mg_per_l.get(name) else panic("that's a key")
    highest = max(strength, F64(goal(farm, name).ceiling))
    strength = (strength * @liters + F64(contents.get(name) else 0) * liters) / (@liters + liters)
    expect strength <= highest * (1.0 + float_error)  // Rule 2: no ceiling is passed.
  }

  @liters += liters
  capacity = F64(limits(farm).capacity_l)
  expect liters == 0.0 or @liters <= capacity * (1.0 + float_error)  // Rule 1: no overfilling.
}

// --- Checks of a dose, against the tank after it ---

fn Pool.expect_true_prediction(self, farm: Farm, predicted: Pool, says_on_target: Bool) {
  expect (predicted.liters - @liters).abs() <= float_error * @liters  // Rule 4: the volume.
  expect predicted.mg_per_l.size == @mg_per_l.size  // Rule 4: no nutrient is added or left out.
  for name, strength in @mg_per_l {
    error = (predicted.mg_per_l[name] - strength).abs()
    expect error <= rounding_error + float_error * strength  // Rule 4: each nutrient.
  }

  expect says_on_target == predicted.is_on_target(farm)  // `on_target` is true to the prediction.
}

fn Pool.expect_level_is_reached(self, farm: Farm, predicted: Pool) {
  level = @level else return
  microliters = thousandths(1000.0 * predicted.liters)
  expect microliters > 1000 * (level - farm.water.step_l).units  // Rule 11: the level is reached.
}

// --- Checks of a dose, against the tank before it ---

fn Pool.expect_water_comes_first(self, farm: Farm, dose: Dosing) {
  water_steps = thousandths(dose.water_l) / farm.water.step_l.units
  expect dose.steps.is_empty() or @is_enough_water(farm, water_steps)  // Rule 2: water, then stock.
  expect @liters > 0.0 or water_steps >= 1  // Rule 12: an empty tank gets water first.
}

fn Pool.expect_no_harm(self, farm: Farm, predicted: Pool) {
  is_no_worse = not @is_short(farm, 0) and predicted.is_no_further_than(self, farm)
  expect is_no_worse or predicted.is_no_further_than(@diluted(farm), farm)  // Rule 5: no harm.
}

fn Pool.expect_no_needless_dosing(self, farm: Farm, dose: Dosing, predicted: Pool) {
  if not @is_short(farm, 0) {
    expect dose.is_empty() or not @is_on_target(farm)  // A tank that's on target is left alone.
    return
  }

  diluted = @diluted(farm)
  if diluted.is_on_target(farm) and diluted.is_within_a_tenth(farm) {
    expect dose.steps.is_empty()  // Rule 15: a small top-up runs no pump.
    expect thousandths(predicted.liters) == thousandths(diluted.liters)  // Rule 15: water alone.
  }
}

// --- Checks of a drain ---

fn Pool.expect_drain_is_due(self, farm: Farm) {
  expect not @is_on_target(farm)  // Rule 8: a tank that's on target isn't drained.
  expect is_above_margin(farm, @liters) or @steps_that_fit(farm) == 0  // Rule 8: nor is a low one.
  if not @is_enough_water(farm, @steps_that_fit(farm)) { return }

  // An on-target reply may stand in for a closer dose that's off target, and so misses by over 1.
  deepest = predicted_pool(@ask_at(farm, F64(limits(farm).minimum_l)))
  var least_miss = deepest.miss(farm)
  if deepest.is_on_target(farm) { least_miss = min(least_miss, 1.0) }
  expect @diluted(farm).miss(farm) - least_miss > 0.999  // A drain gains what water can't.
}

fn Pool.expect_highest_stop(self, farm: Farm, down_to_l: F64) {
  Limits { minimum_l, capacity_l, .. } = limits(farm)
  marks = List
    .filled_by(19, i => F64(capacity_l.units * (i + 1) / 20) / 1000.0)
    .filter(mark => is_above_margin(farm, mark))
  expect down_to_l == F64(minimum_l) or marks.has(down_to_l)  // It stops at a mark or the minimum.
  if marks.first_where(mark => down_to_l < mark < @liters) is some(next_mark) {
    expect is_drain(@ask_at(farm, next_mark))  // The next mark up wouldn't do.
  }
}

// A least drain only changes a drain that's smaller, and only as far as rules 6 and 9 allow.
fn Pool.expect_least_drain(self, farm: Farm, least: Liters, reply: json.Doc) {
  plain = with_least_drain(farm, none)
  usual = @ask(plain)
  if is_drain(usual) and usual.at("drain_l").float() < F64(least) {
    var wanted = thousandths(@liters) - least.units
    if not is_above_margin(farm, F64(wanted) / 1000.0) { wanted = limits(farm).minimum_l.units }
    if @ask_at(plain, F64(wanted) / 1000.0).at("advice").text() == "dose" {
      expect thousandths(reply.at("down_to_l").float()) == wanted  // The least drain is let out.
      return
    }
  }

  expect reply.root().json() == usual.root().json()  // Rule 13: nothing else changes.
}
