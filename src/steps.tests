import json
import ./samples { sample_farm }

fn arranged(pulses: [Int]) -> Text {
  farm = sample_farm()
  json.encode(arrange(farm.stocks, pulses, farm.incompatible))
}

test "compatible stocks share a step, and a stock with no pulses is left out" {
  expect arranged([0, 0, 0, 0, 0]) == "[]"
  expect arranged([0, 2, 3, 4, 0])
    == `[{"potassium_nitrate":2,"potassium_phosphate":3,"magnesium_sulfate":4}]`
}

test "calcium is kept from phosphate and sulfate" {
  expect arranged([1, 2, 3, 4, 5])
    == `[{"calcium_nitrate":1,"potassium_nitrate":2,"iron_chelate":5},`
      + `{"potassium_phosphate":3,"magnesium_sulfate":4}]`
}

type StockIndex = Int where 0 <= it < 5

test "each stock's pulses are in just one step, whatever is incompatible" (
  pulses: [u8; 5],
  pairs: List<(StockIndex, StockIndex)>,
) {
  var farm = sample_farm()
  farm.incompatible = pairs.map(((a, b)) => (farm.stocks[a].name, farm.stocks[b].name))
  steps = arrange(farm.stocks, pulses.map(count => Int(count)), farm.incompatible)

  for at, stock in farm.stocks {
    counts = steps.filter_map(step => step.get(stock.name))
    expect counts.size <= 1 and counts.sum() == pulses[at]

    // It's the first step that will do.
    own = steps.find_where(step => step.has(stock.name)) else continue
    for earlier in steps[..own] {
      expect pairs.any(((a, b)) => {
        (a == at and b < at and earlier.has(farm.stocks[b].name))
          or (b == at and a < at and earlier.has(farm.stocks[a].name))
      })
    }
  }
}
