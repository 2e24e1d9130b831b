import ./samples { sample_farm, sample_tank }
import ./units { Volume }

// The ceiling is 200 mg/L, and the water has no nitrogen.
fn diluted(volume_l: Volume, nitrogen: Str) -> Text {
  tank = sample_tank(volume_l, `{"N":` + nitrogen + "}")
  verdict = if is_possible(sample_farm(), tank) { "enough" } else { "not enough" }
  "{least_water(sample_farm(), tank)} L is {verdict}"
}

test diluted {
  400, "200"      => "0.000 L is enough"
  400, "200.001"  => "0.500 L is enough"
  800, "250"      => "200.000 L is enough"
  800, "250.001"  => "200.000 L is not enough"
  799.9, "250"    => "200.000 L is enough"
  800.1, "250"    => "199.500 L is not enough"
  1100, "200"     => "0.000 L is enough"
  1100, "200.001" => "0.000 L is not enough"
}

test "the least water both reaches the level and gets under the ceilings" {
  tank = sample_tank(400, `{"N":250}`)
  expect least_water(sample_farm(), Tank { ..tank, fill_to_l: 450 }) == 100
  expect least_water(sample_farm(), Tank { ..tank, fill_to_l: 600.499 }) == 200
  expect least_water(sample_farm(), Tank { ..tank, fill_to_l: 600.5 }) == 200.5
  expect least_water(sample_farm(), Tank { ..tank, volume_l: 900, fill_to_l: 950 }) == 100
}
