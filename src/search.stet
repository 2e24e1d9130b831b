// Searches for the whole pulses and steps of water that bring a tank closest to its targets. It
// rounds the ideal blend down, and then tries small changes until none of them helps.
//
// It isn't certain to find the best dose. The test "a known miss", in tolerances.tests, has a fill
// that it still gets wrong.
import ./blend { Aim, Liquid }
import ./dilution
import ./dose { WaterVolume }
import ./farm { Farm, Stock }
import ./rules
import ./tank { Tank }
import ./units { microliters }

// A change has to lower the score by this much, which is a thousandth of a tolerance, squared.
const least_gain = 1e-6

// Rounding leaves a mix within a few changes of the best one nearby. The limit stops tiny pulses
// from creeping along for no visible gain.
const max_changes = 100

// A pulse is coarse if it moves a nutrient by more than this many tolerances.
const coarse_pulse = 0.5

// The shares of a tank's room that water may take, to make coarse pulses finer. The last leaves
// some for the stocks.
const room_shares = [0.0625, 0.125, 0.25, 0.5, 0.75, 0.9]

// `pulses` has a count for each of the stocks that the search was offered.
pub data Proposal { water_l: WaterVolume, pulses: List<Int> }

// `portions` has a pulse of each stock, and then a step of water. A mix has to end between
// `least_volume` and `capacity`, in microliters, and have `least_steps` of water or more.
type Search { least_volume: Int, capacity: Int, least_steps: Int, portions: List<Liquid>, aim: Aim }

// A count for each of the search's portions, and the tank with those in it.
type Mix { counts: List<Int>, liquid: Liquid }

// One portion more or one less.
type Nudge { portion: Int, count: Int }

// If no water that fits can bring the tank under its ceilings, this proposes as much as fits.
pub fn propose(farm: Farm, tank: Tank, stocks: [Stock], aim: Aim) -> Proposal {
  claim rules.is_whole_steps(farm, result.water_l)

  portions =
    stocks.map(stock => blend.pulse(stock, tank, aim)) + [blend.water_step(farm, tank, aim)]
  search = Search {
    least_volume: tank.least_volume(farm.water),
    capacity: microliters(tank.limits.capacity_l),
    least_steps: dilution.steps_before_stock(farm, tank),
    portions,
    aim,
  }

  var mix = Mix { counts: List.filled(portions.size, 0), liquid: blend.solution(tank) }
  search.add(edit mix, search.water(), search.least_steps)
  if search.can_hold(mix.liquid) { mix = search.best_from(tank, mix) }

  Proposal {
    water_l: farm.water.step_l * mix.counts[search.water()],
    pulses: mix.counts[..search.water()],
  }
}

// --- Mixes, and their limits ---

fn Search.water(self) -> Int { @portions.size - 1 }

fn Search.allows(self, mix: Mix) -> Bool {
  mix.liquid.volume >= @least_volume
    and mix.counts[@water()] >= @least_steps
    and @can_hold(mix.liquid)
}

fn Search.can_hold(self, liquid: Liquid) -> Bool {
  liquid.volume <= @capacity and liquid.excess.all(excess => excess <= 0)
}

fn Search.add(self, edit mix: Mix, portion: Int, count: Int) {
  mix.counts[portion] += count
  mix.liquid.add(@portions[portion], count)
}

// How many of a portion there's room for.
fn Search.room_for(self, liquid: Liquid, portion: Int) -> Int {
  max(@capacity - liquid.volume, 0) / @portions[portion].volume
}

// Adds the whole part of `ideal` portions, or as many as the capacity and the ceilings allow.
fn Search.add_up_to(self, edit mix: Mix, portion: Int, ideal: F64) {
  var most = i128(@room_for(mix.liquid, portion))
  for at, excess in @portions[portion].excess {
    if excess > 0 { most = min(most, -mix.liquid.excess[at] / excess) }
  }

  @add(edit mix, portion, ideal.floor().to_int_clamped(0, Int(most)))
}

// Adds the fewest of a portion that reach the level. Water never passes the level, or a ceiling.
fn Search.brought_to_level(self, take mix: Mix, portion: Int) -> Mix {
  @add(edit mix, portion, @shortfall(mix).ceil_div(@portions[portion].volume))
  mix
}

// The microliters that a mix needs to reach the level.
fn Search.shortfall(self, mix: Mix) -> Int { max(@least_volume - mix.liquid.volume, 0) }

// A band is only of use if it ends on target.
fn Search.prefers(self, liquid: Liquid, other: Liquid) -> Bool {
  is_closer = liquid.score() < other.score() - least_gain
  match @aim {
    :closest => is_closer
    :within(_, _) => not liquid.is_off_target() and (is_closer or other.is_off_target())
  }
}

// --- Choosing the water ---

// A step of water may be far larger than a pulse, so water is rounded first, both ways, and the
// stocks are then blended again to suit it.
fn Search.best_from(self, tank: Tank, start: Mix) -> Mix {
  watered = @brought_to_level(copy start, @water())
  ideal = blend.ideal_counts(tank, start.liquid, @portions, @aim, @least_volume)
  if @aim is :within(_, _) and not blend.meets_tolerances(start.liquid, @portions, ideal) {
    return watered
  }

  ideal_water = ideal[@water()]
  var best = copy watered
  for water in [ideal_water, ideal_water + 1.0] { @try_water(tank, start, water, edit best) }

  // The ideal blend can use part of a pulse, so it doesn't know that a low tank needs more volume.
  // Trying these for each band too would make the slowest requests several times slower.
  to_level = F64(watered.counts[@water()] - @least_steps)
  for share in room_shares {
    if @aim is :within(_, _) or not @needs_volume(best.liquid) { break }
    @try_water(tank, start, to_level + share * F64(@room_for(watered.liquid, @water())), edit best)
  }

  best
}

// Adds `water` steps to `start`, and then the stocks that suit it. Keeps that mix if it's the best.
fn Search.try_water(self, tank: Tank, start: Mix, water: F64, edit best: Mix) {
  var mix = copy start
  @add_up_to(edit mix, @water(), water)
  mix = @with_whole_pulses(tank, mix)
  for _ in 0..max_changes { mix = @best_neighbor(mix) else break }
  if @prefers(mix.liquid, best.liquid) { best = mix }
}

// Whether a liquid is off target, and so small that a pulse is coarse in it.
fn Search.needs_volume(self, liquid: Liquid) -> Bool {
  liquid.is_off_target()
    and @portions[..@water()].any(pulse => pulse.worst_offset() > coarse_pulse * F64(liquid.volume))
}

// --- Rounding the stocks to whole pulses ---

// The stocks' ideal blend is rounded down, which may leave a fill short of its level. The last
// drops make that up, but at a ceiling no pulse fits, and they may be a whole step of water. So
// there are three ways to round, and each of the later two is only tried while the best so far is
// off target.
fn Search.with_whole_pulses(self, tank: Tank, watered: Mix) -> Mix {
  // 1. Round down. This stands unless it's the last drops that take the mix off target.
  rounded = @rounded_down(tank, copy watered, @least_volume)
  var best = @with_last_drops(rounded)
  if rounded.liquid.is_off_target() or not best.liquid.is_off_target() { return best }

  // 2. Blend for a larger volume, so that rounding down still reaches the level. This doesn't come
  // first, since it can force in too much of a strong stock.
  larger_volume = min(@least_volume + @most_lost_to_rounding(), @capacity)
  larger = @with_last_drops(@rounded_down(tank, copy watered, larger_volume))
  if @prefers(larger.liquid, best.liquid) { best = larger }
  if not best.liquid.is_off_target() { return best }

  // 3. Round one stock up, for when the ceilings leave no room for a larger blend. That takes a
  // blend for each stock, so it's skipped if the mix is too far short for rounding to be the cause.
  if @shortfall(rounded) > @most_lost_to_rounding() { return best }
  @with_a_stock_rounded_up(tank, watered, rounded) else best
}

// Adds the ideal blend of stocks that reaches `least_volume`, rounded down.
fn Search.rounded_down(self, tank: Tank, take mix: Mix, least_volume: Int) -> Mix {
  ideal = blend.ideal_counts(tank, mix.liquid, @portions[..@water()], @aim, least_volume)
  for stock, pulses in ideal { @add_up_to(edit mix, stock, pulses) }
  mix
}

// Rounding down loses less than a pulse of each stock.
fn Search.most_lost_to_rounding(self) -> Int { @portions[..@water()].sum(pulse => pulse.volume) }

// Makes up any shortfall with water, or with one stock if that ends better.
fn Search.with_last_drops(self, take mix: Mix) -> Mix {
  if @shortfall(mix) == 0 { return mix }

  var best = @brought_to_level(copy mix, @water())
  for stock in 0..@water() {
    other = @brought_to_level(copy mix, stock)
    if @allows(other) and @prefers(other.liquid, best.liquid) { best = other }
  }

  best
}

// Each stock in turn gets a pulse more than it has in `rounded`, and the others are blended again
// to suit it. This is the first such mix that ends on target.
fn Search.with_a_stock_rounded_up(self, tank: Tank, watered: Mix, rounded: Mix) -> Mix? {
  for stock in 0..@water() {
    var mix = copy watered
    @add_up_to(edit mix, stock, F64(rounded.counts[stock] + 1))
    mix = @with_last_drops(@rounded_down(tank, mix, @least_volume))
    if not mix.liquid.is_off_target() { return mix }
  }

  none
}

// --- Trying small changes ---

// Rounding may have left a mix a little outside its band. A change mustn't take it further out.
fn Search.keeps_band(self, before: Liquid, after: Liquid) -> Bool {
  :within(band, _) = @aim else return true
  after.worst_offset() / F64(after.volume) <= max(band, before.worst_offset() / F64(before.volume))
}

// The best allowed mix that's one or two nudges away, if any is better. Pairs let one stock give
// way to another where the tank is full, or a nutrient is at its ceiling.
fn Search.best_neighbor(self, mix: Mix) -> Mix? {
  var nudges: List<Nudge> = [Nudge { portion: @water(), count: 0 }]
  for portion, count in mix.counts {
    nudges.push(Nudge { portion, count: 1 })
    if count > 0 { nudges.push(Nudge { portion, count: -1 }) }
  }

  var best: Mix? = none, to_beat = mix.liquid.score() - least_gain
  for at, first in nudges {
    nudged = @nudged(copy mix, first)
    for second in nudges[at + 1..] {
      score = nudged.liquid.score_with(@portions[second.portion], second.count)
      if score >= to_beat { continue }

      neighbor = @nudged(nudged, second)
      if @allows(neighbor) and @keeps_band(mix.liquid, neighbor.liquid) {
        best = neighbor
        to_beat = score
      }
    }
  }

  best
}

fn Search.nudged(self, take mix: Mix, nudge: Nudge) -> Mix {
  @add(edit mix, nudge.portion, nudge.count)
  mix
}
