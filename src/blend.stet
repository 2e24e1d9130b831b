// The search's view of liquids, and the best blend of them if pumps could deliver any fraction.
import ./farm { Contents, Farm, Stock, Tolerance, strength_in }
import ./least_squares
import ./safety
import ./tank { Tank }
import ./units { microliters }

// Of two mixes that are about as good, the one that leaves more room for rain should win. So being
// new counts against a liquid, like being this many tolerances off target. The tank's own solution
// counts too, since a square that started from 0 would make the first liters almost free.
const added_newness = 1.25
const own_newness = 1.0

// How much more a limit weighs than a target. Rounding to whole pulses then makes the limit exact.
const stiffness = 1000.0

// The edge of a band is only this share as stiff, so it gives by a few hundredths of a tolerance at
// most. A rigid one would have a stock pumped to its own edge, to dilute another nutrient by a
// trace.
const band_stiffness = 0.04

// The mix that's closest to the targets overall may leave one nutrient outside its tolerance. So a
// search can also aim for the closest mix that keeps each within a band, which is a share of its
// tolerance. Unless it counts newness, it takes as much of the room for rain as it likes.
pub type Aim = closest | within(band: F64, counts_newness: Bool)

// The newness of water and stocks.
fn Aim.newness(self) -> F64 {
  if self is :within(_, false) { own_newness } else { added_newness }
}

// A quantity of liquid. All of its numbers add up when liquids are mixed.
pub data Liquid {
  volume: Int,         // in microliters
  offsets: List<F64>,  // for each nutrient, the volume times the tolerances that it's off target
  newness: F64,        // the volume times how new it is
  excess: List<i128>,  // for each nutrient, the headroom that it uses, or if negative, provides
}

fn Liquid.new(
  tank: Tank,
  volume: Int,
  contents: Contents,
  newness: F64,
  take excess: List<i128>,
) -> Liquid {
  offsets = tank.nutrients.map((name, nutrient) => {
    off = strength_in(contents, name).units - nutrient.goal.target.units
    F64(volume) * F64(off) / F64(nutrient.goal.tolerance.units)
  })

  Liquid { volume, offsets, newness: F64(volume) * newness, excess }
}

// The tank's own solution or water, which are in before any stock, and so may provide headroom.
fn bulk(tank: Tank, volume: Int, contents: Contents, newness: F64) -> Liquid {
  excess = tank.nutrients.map((name, nutrient) => {
    i128(volume) * (strength_in(contents, name).units - nutrient.goal.ceiling.units)
  })

  Liquid(tank, volume, contents, newness, excess)
}

pub fn solution(tank: Tank) -> Liquid {
  bulk(tank, microliters(tank.volume_l), tank.measurements(), own_newness)
}

pub fn water_step(farm: Farm, tank: Tank, aim: Aim) -> Liquid {
  bulk(tank, microliters(farm.water.step_l), farm.water.mg_per_l, aim.newness())
}

pub fn pulse(stock: Stock, tank: Tank, aim: Aim) -> Liquid {
  volume = stock.pulse_ml.units
  excess = tank.nutrients.map((name, nutrient) => {
    i128(volume) * safety.excess(stock, name, nutrient.goal.ceiling)
  })

  Liquid(tank, volume, stock.mg_per_l, aim.newness(), excess)
}

// Mixes in `count` of a portion, or takes them back out if it's negative.
pub fn Liquid.add(edit self, portion: Liquid, count: Int) {
  @volume += count * portion.volume
  for at, offset in portion.offsets { @offsets[at] += F64(count) * offset }
  @newness += F64(count) * portion.newness
  for at, excess in portion.excess { @excess[at] += count * excess }
}

// The volume times the most tolerances that any nutrient is off target.
pub fn Liquid.worst_offset(self) -> F64 {
  var worst = 0.0
  for offset in @offsets { worst = max(worst, offset.abs()) }
  worst
}

pub fn Liquid.is_off_target(self) -> Bool { @worst_offset() > F64(@volume) }

// The sum of the squares of how many tolerances each nutrient is off target, plus the square of how
// new the liquid is. Lower is better.
pub fn Liquid.score(self) -> F64 { @score_with(self, 0) }

// What the score would be after `add`.
pub fn Liquid.score_with(self, portion: Liquid, count: Int) -> F64 {
  var total = 0.0
  for at, offset in portion.offsets { total += (@offsets[at] + F64(count) * offset).powi(2) }
  total += (@newness + F64(count) * portion.newness).powi(2)
  total / F64(@volume + count * portion.volume).powi(2)
}

// How many of each portion bring `base` closest to the targets, within the tank's capacity and
// ceilings, and as nearly as they can within the aim's band. `base` has to be within the capacity
// and the ceilings already. If it's short of `least_volume` microliters, the blend makes that up.
//
// A strength is a ratio, which least squares can't fit. But it's linear in each liquid's share of
// the final volume, so the base gets an unknown too, and a row asks for a total volume of 1. Every
// other row's right side is 0, so missing that total only scales the answer. Each limit becomes an
// equation by a slack unknown of its own.
pub fn ideal_counts(
  tank: Tank,
  base: Liquid,
  portions: [Liquid],
  aim: Aim,
  least_volume: Int,
) -> List<F64> {
  liquids = [base] + copy portions
  limits = limit_rows(tank, liquids, aim, least_volume)
  no_slack = List.filled(limits.size, 0.0)

  var rows = List<List<F64>>()
  for at, limit in limits {
    slack = List.filled_by(limits.size, other => if other == at { 1.0 } else { 0.0 })
    rows.push(limit.map(weight => stiffness * weight) + slack + [0.0])
  }

  for at in 0..base.offsets.size {
    rows.push(liquids.map(liquid => liquid.offsets[at]) + no_slack + [0.0])
  }

  rows.push(liquids.map(liquid => liquid.newness) + no_slack + [0.0])
  rows.push(liquids.map(liquid => F64(liquid.volume)) + no_slack + [1.0])
  values = least_squares.solve(rows, liquids.size + limits.size, slacks: limits.size)
  values[1..liquids.size].map(value => value / values[0])
}

// Whether these counts of each portion, fractions and all, bring `base` within every tolerance.
pub fn meets_tolerances(base: Liquid, portions: [Liquid], counts: [F64]) -> Bool {
  var volume = F64(base.volume), blended = copy base.offsets
  for which, portion in portions {
    volume += counts[which] * F64(portion.volume)
    for at in 0..blended.size { blended[at] += counts[which] * portion.offsets[at] }
  }

  blended.all(offset => offset.abs() <= volume)
}

// A row for the capacity, a fill's least volume, each ceiling and each edge of a band, whose totals
// mustn't be positive. They're scaled to be comparable with offsets. The base is the first liquid.
fn limit_rows(tank: Tank, liquids: [Liquid], aim: Aim, least_volume: Int) -> List<List<F64>> {
  var strongest = 1.0
  for liquid in liquids {
    strongest = max(strongest, max(liquid.worst_offset(), liquid.newness) / F64(liquid.volume))
  }

  var capacity = liquids.map(liquid => strongest * F64(liquid.volume))
  capacity[0] = strongest * F64(liquids[0].volume - microliters(tank.limits.capacity_l))

  var rows: List<List<F64>> = [capacity]
  if liquids[0].volume < least_volume {
    var shortfall = liquids.map(liquid => -strongest * F64(liquid.volume))
    shortfall[0] = strongest * F64(least_volume - liquids[0].volume)
    rows.push(shortfall)
  }

  for at, nutrient in tank.nutrients.values() {
    rows.push(ceiling_row(liquids, at, nutrient.goal.tolerance))
    if aim is :within(band, _) {
      for side in [1.0, -1.0] {
        outside = liquids.map(liquid => side * liquid.offsets[at] - band * F64(liquid.volume))
        rows.push(outside.map(weight => band_stiffness * weight))
      }
    }
  }

  rows
}

// To get back under a ceiling, a stock is held back, along with all that it's wanted for. So
// headroom weighs as much as the most that any stock does with it, which for a stock with only a
// trace too much is far more than it does to this nutrient.
fn ceiling_row(liquids: [Liquid], at: Int, tolerance: Tolerance) -> List<F64> {
  var worth = 1.0 / F64(tolerance.units)
  for liquid in liquids {
    if liquid.excess[at] > 0 {
      worth = max(worth, liquid.worst_offset() / F64(liquid.excess[at]))
    }
  }

  liquids.map(liquid => worth * F64(liquid.excess[at]))
}
