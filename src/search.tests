import random
import ./farm { Goal, Limits, Stock, Water }
import ./samples { after_heat, after_rain, sample_farm, sample_tank }
import ./tank { Nutrient }
import ./units { Liters, MgPerL, Milliliters, Name, Strength }

fn proposed(tank: Tank) -> Proposal {
  farm = sample_farm()
  propose(farm, tank, farm.stocks, :closest)
}

test "a diluted tank gets stock, and no water that it doesn't need" {
  proposal = proposed(sample_tank(800, after_rain))
  expect proposal.water_l == 0 and proposal.pulses.all(count => count > 0)
}

// 160 L would restore this tank exactly, but the last step gains less than its room is worth.
test "a concentrated tank gets water" {
  expect proposed(sample_tank(640, after_heat))
    == Proposal { water_l: 159.5, pulses: [0, 0, 0, 0, 0] }
}

test "a tank that water can't bring under a ceiling gets all the water that fits, and no stock" {
  expect proposed(sample_tank(900.2, `{"N":300,"P":28,"K":140,"Ca":95,"Mg":25,"Fe":1.4}`))
    == Proposal { water_l: 99.5, pulses: [0, 0, 0, 0, 0] }
}

test "a full tank gets nothing" {
  expect proposed(sample_tank(each(Liters(1000), Liters(1020)), after_rain))
    == Proposal { water_l: 0, pulses: [0, 0, 0, 0, 0] }
}

const names: List<Name> = ["N", "K", "Ca"]

// Three stocks and a 10 L tank with up to a liter of room. Pulses are so coarse that every mix can
// be tried, and that rounding matters far more than it does on a real farm.
fn small_world(edit rng: random.Rng) -> (Farm, Tank) {
  var farm = sample_farm(), nutrients = Map<Name, Nutrient>()
  farm.water = Water { step_l: 0.2, mg_per_l: Map() }
  farm.stocks = []
  for name in names {
    var contents = Map<Name, Strength>()
    for other in names {
      if other == name or rng.below(2) == 0 { contents[other] = MgPerL(200 + rng.below(1800)) }
    }

    farm.stocks.push(Stock { name, pulse_ml: Milliliters(40 + rng.below(40)), mg_per_l: contents })
    goal = Goal { target: 100, tolerance: 10, ceiling: MgPerL(100 + rng.below(30)) }
    nutrients[name] = Nutrient { measured: MgPerL(50 + rng.below(55)), goal }
  }

  limits = Limits { minimum_l: 1, capacity_l: 10 }
  (farm, Tank { limits, volume_l: Liters.units(9000 + rng.below(900)), nutrients })
}

// The search's score, worked out plainly. It's none for a mix that isn't allowed.
fn plain_score(farm: Farm, tank: Tank, water_l: F64, pulses: [Int]) -> F64? {
  watered = F64(tank.volume_l) + water_l
  var volume = watered, total = 0.0
  for at, stock in farm.stocks { volume += F64(pulses[at]) * F64(stock.pulse_ml) / 1000.0 }
  if volume > 10.0 + 1e-9 { return none }

  for name, nutrient in tank.nutrients {
    var mg = F64(tank.volume_l) * F64(nutrient.measured), peak_volume = watered
    for at, stock in farm.stocks {
      strength = F64(stock.mg_per_l.get(name) else continue)
      liters = F64(pulses[at]) * F64(stock.pulse_ml) / 1000.0
      mg += liters * strength
      peak_volume += liters
    }

    if mg / peak_volume > F64(nutrient.goal.ceiling) + 1e-9 { return none }
    total += ((mg / volume - 100.0) / 10.0).powi(2)
  }

  total + (1.0 + 0.25 * (volume - F64(tank.volume_l)) / volume).powi(2) - 1.0
}

fn best_by_brute_force(farm: Farm, tank: Tank) -> F64? {
  var best: F64? = none
  for water in 0..=5 {
    for a in 0..=25 {
      for b in 0..=25 - a {
        for c in 0..=25 - a - b {
          score = plain_score(farm, tank, 0.2 * F64(water), [a, b, c]) else break
          best = min(best else score, score)
        }
      }
    }
  }

  best
}

// A pulse here moves a nutrient by up to 1.6 tolerances, and the search ends within 0.6 of the
// best.
test "the search comes close to the best of all mixes" {
  var rng = random.new(1), worlds = 0, exact = 0
  for _ in 0..200 {
    (farm, tank) = small_world(edit rng)
    best = best_by_brute_force(farm, tank) else continue
    Proposal { water_l, pulses } = propose(farm, tank, farm.stocks, :closest)
    score = plain_score(farm, tank, F64(water_l), pulses) else panic("the mix isn't allowed")
    worlds += 1
    if score < best + 1e-5 { exact += 1 }
    expect score.sqrt() < best.sqrt() + 0.6
  }

  expect worlds >= 190 and exact >= worlds * 9 / 10
}
