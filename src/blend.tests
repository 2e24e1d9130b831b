import ./samples { sample_farm, sample_tank }
import ./units { Volume }

// The ideal steps of water, and then pulses of each of the sample farm's stocks.
fn ideal(tank: Tank) -> Text {
  farm = sample_farm()
  portions =
    [water_step(farm, tank, :closest)] + farm.stocks.map(stock => pulse(stock, tank, :closest))
  ideal_counts(tank, solution(tank), portions, :closest, 0)
    .map(count => count.to_fixed(0))
    .join(" ")
}

fn short_of_iron(volume_l: Volume) -> Tank { sample_tank(volume_l, `{"Fe":1}`) }

// 800 mg of iron is 291 pulses, which dilute the rest by about a pulse of each nitrate.
test "one missing nutrient is made up by its stock" {
  expect ideal(short_of_iron(800)) == "0 1 1 0 0 291"
}

test "the last of the room goes to the stock that helps most" {
  expect ideal(short_of_iron(999.9)) == "0 0 0 0 0 40"
}

// Calcium wants 560 pulses, but 8,000 mg more nitrogen, which is 69.3 pulses, reaches the ceiling.
test "a ceiling holds back a stock that another nutrient wants" {
  var tank = sample_tank(800, `{"Ca":30}`)
  tank.limits.capacity_l = 800.35
  edit nitrogen = tank.nutrients.get("N") else panic("the sample has nitrogen")
  nitrogen.goal.ceiling = 160
  expect ideal(tank) == "0 69 0 0 0 0"
}
