// A dose as the controller receives it, and what it makes of a tank. The arithmetic is exact.
import ./farm { Contents, Farm, Stock, strength_in }
import ./rules
import ./tank { Tank }
import ./units { Liters, MgPerL, Name, Strength, microliters }

pub type WaterVolume = Liters where 0 <= it <= 1_000_000
pub type Pulses = Int where it >= 1

// The pumps that run together, each by its stock's name.
pub type Step = Map<Name, Pulses>

// The water goes in first, and then each step in turn.
pub data Dose { water_l: WaterVolume = 0, steps: List<Step> = [] }

// Six places hold any number of pulses exactly.
pub type FineLiters = Decimal(6)
pub data Prediction { volume_l: FineLiters, mg_per_l: Contents }

// In microliters.
pub fn Dose.volume_of(self, stock: Stock) -> Int {
  claim result == rules.pumped(self, stock) and result >= 0

  @steps.sum(step => step.get(stock.name) else 0) * stock.pulse_ml.units
}

// In microliters.
pub fn Dose.final_volume(self, farm: Farm, tank: Tank) -> Int {
  claim result == rules.volume_after(farm, tank, self) and result >= 1000 * tank.volume_l.units

  microliters(tank.volume_l + @water_l) + farm.stocks.sum(stock => @volume_of(stock))
}

fn Dose.final_strength(self, farm: Farm, tank: Tank, name: Name, measured: Strength) -> Strength {
  claim rules.is_nearest(
    result.units,
    rules.amount_after(farm, tank, self, name, measured),
    rules.volume_after(farm, tank, self),
  )

  amount = i128(microliters(tank.volume_l)) * measured.units
    + i128(microliters(@water_l)) * strength_in(farm.water.mg_per_l, name).units
    + @amount_from(farm.stocks, name)
  MgPerL.units(divide_to_nearest(amount, @final_volume(farm, tank)))
}

fn Dose.amount_from(self, stocks: [Stock], name: Name) -> i128 {
  claim result == rules.amount_from(stocks, self, name) and result >= 0

  var amount = i128(0)
  for at, stock in stocks {
    invariant amount == rules.amount_from(stocks[..at], self, name) and amount >= 0

    amount += i128(@volume_of(stock)) * strength_in(stock.mg_per_l, name).units
  }

  amount
}

fn divide_to_nearest(amount: i128, volume: i128) -> Int {
  require amount >= 0 and volume > 0
  claim rules.is_nearest(result, amount, volume)

  Int((2 * amount + volume) / (2 * volume))
}

// Only each final strength is rounded, to the nearest 0.001 mg/L.
pub fn Dose.predict(self, farm: Farm, tank: Tank) -> Prediction {
  claim rules.is_prediction(result, farm, tank, self)

  var mg_per_l = Map<Name, Strength>()
  for name, nutrient in tank.nutrients {
    mg_per_l[name] = @final_strength(farm, tank, name, nutrient.measured)
  }

  Prediction { volume_l: FineLiters.units(@final_volume(farm, tank)), mg_per_l }
}
