// Random tables and tanks for the model controller. Their numbers span all that the server accepts.
import random
import ./controller { Pool, goal, limits }
import ./farm { Farm, Goal, Limits, Stock, Water }
import ./units { Liters, MgPerL, Milliliters, Name, Strength }

// A number of thousandths from 1 to `most`, which is as likely to be tiny as huge.
pub fn any_size(edit rng: random.Rng, most: Int) -> Int {
  if rng.below(10) == 0 { return most }
  F64(most).pow(rng.float()).to_int_clamped(1, most)
}

pub fn any_farm(edit rng: random.Rng) -> Farm {
  most = 1_000_000_000
  nutrients = List.filled_by(1 + rng.below(5), i => Name("nutrient-{i}"))
  capacity = 1 + any_size(edit rng, most - 1)
  minimum = any_size(edit rng, capacity - 1)
  var water = Water {
    step_l: Liters.units(any_size(edit rng, capacity - minimum)),
    mg_per_l: Map(),
  }

  var goals = Map<Name, Goal>()
  for name in nutrients {
    ceiling = any_size(edit rng, most)
    water.mg_per_l[name] = MgPerL.units(any_size(edit rng, ceiling) - 1)
    goals[name] = Goal {
      target: MgPerL.units(rng.below(ceiling + 1)),
      tolerance: MgPerL.units(any_size(edit rng, ceiling)),
      ceiling: MgPerL.units(ceiling),
    }
  }

  var stocks = List<Stock>(), incompatible = List<(Name, Name)>()
  for i in 0..rng.below(7) {
    pulse_ml = Milliliters.units(any_size(edit rng, 100_000_000))
    var stock = Stock { name: "stock-{i}", pulse_ml, mg_per_l: Map() }
    for name in nutrients {
      if rng.below(2) == 0 {
        stock.mg_per_l[name] = MgPerL.units(any_size(edit rng, most))
      }
    }

    for other in stocks {
      if rng.below(3) == 0 { incompatible.push((stock.name, other.name)) }
    }

    stocks.push(stock)
  }

  sizes = Limits { minimum_l: Liters.units(minimum), capacity_l: Liters.units(capacity) }
  tanks = Map.of_pairs([(Name("roof-1"), sizes)])
  stages = Map.of_pairs([(Name("heading"), goals)])
  Farm { nutrients, tanks, stages, water, stocks, incompatible }
}

pub fn any_pool(edit rng: random.Rng, farm: Farm) -> Pool {
  liters = (F64(limits(farm).capacity_l) * 1.2 * rng.float()).clamp(0.002, 1e6)
  var pool = Pool { liters, mg_per_l: Map() }
  for name in farm.nutrients {
    pool.mg_per_l[name] = min(F64(goal(farm, name).ceiling) * 1.3 * rng.float(), 1e6)
  }

  pool
}

// It's often the lowest or the highest that's allowed.
pub fn any_level(edit rng: random.Rng, farm: Farm) -> Liters {
  lowest = limits(farm).minimum_l + farm.water.step_l
  span = (limits(farm).capacity_l - lowest).units
  lowest + Liters.units((F64(span) * (1.2 * rng.float() - 0.1)).to_int_clamped(0, span))
}

// Of each nutrient, it has up to just under ten times the target, or up to what the water has. Of
// one that isn't wanted, it may have any amount.
pub fn any_weak_stock(edit rng: random.Rng, farm: Farm) -> Stock {
  mg_per_l = Map.of(farm.nutrients, name => {
    target = goal(farm, name).target.units
    supply = farm.water.mg_per_l[name].units
    most = if target == 0 { 1_000_000_000 } else { max(10 * target - 1, supply) }
    (name, Strength(MgPerL.units(any_size(edit rng, min(most, 1_000_000_000)))))
  })

  Stock { name: "weak", pulse_ml: Milliliters.units(any_size(edit rng, 100_000_000)), mg_per_l }
}
