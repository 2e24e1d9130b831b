import ./dose { Pulses, Step }
import ./samples { after_rain, on_target, sample_farm, sample_tank }

fn step(name: Name, pulses: Pulses) -> Step { Map.of_pairs([(name, pulses)]) }

test "a tank may be filled exactly to its capacity, and not by one pulse more" {
  farm = sample_farm()
  tank = sample_tank(999, after_rain)
  expect is_safe(farm, tank, Dose { water_l: 1 })
  expect not is_safe(farm, tank, Dose { water_l: 1.001 })
  expect is_safe(farm, tank, Dose { water_l: 0.5, steps: [step("calcium_nitrate", 100)] })
  expect not is_safe(farm, tank, Dose { water_l: 0.5, steps: [step("calcium_nitrate", 101)] })
}

test "nothing may be added to a tank that rain has overfilled" {
  tank = sample_tank(1020, after_rain)
  expect is_safe(sample_farm(), tank, Dose {})
  expect not is_safe(sample_farm(), tank, Dose { steps: [step("iron_chelate", 1)] })
}

// 800 L has room for 1,680 mg more iron, and each pulse brings 2.74125 mg above the ceiling.
test "a later step's dilution doesn't excuse passing a ceiling" {
  farm = sample_farm()
  tank = sample_tank(800, after_rain)
  expect is_safe(farm, tank, Dose { steps: [step("iron_chelate", 612)] })

  dose = Dose { steps: [step("iron_chelate", 613), step("potassium_nitrate", 400)] }
  expect strength_in(dose.predict(farm, tank).mg_per_l, "Fe") < 3.5
  expect not is_safe(farm, tank, dose)
}

test "a tank gets stock only once water has brought it down to every ceiling" {
  farm = sample_farm()
  tank = sample_tank(400, `{"N":250}`)
  steps: List<Step> = [step("iron_chelate", 1)]
  expect is_safe(farm, tank, Dose { water_l: 99.5 })
  expect not is_safe(farm, tank, Dose { water_l: 99.5, steps })
  expect is_safe(farm, tank, Dose { water_l: 100, steps })
}

test "water that's past a ceiling is never safe" {
  var farm = sample_farm()
  farm.water.mg_per_l["Fe"] = 3.501
  expect not is_safe(farm, sample_tank(800, after_rain), Dose { water_l: 1 })
}

test "a dose has to end less than a step of water short of the level, stock included" {
  tank = Tank { ..sample_tank(700, after_rain), fill_to_l: 800 }
  expect not is_safe(sample_farm(), tank, Dose { water_l: 99.5 })
  expect is_safe(sample_farm(), tank, Dose { water_l: 99.5, steps: [step("iron_chelate", 1)] })
  expect is_safe(sample_farm(), tank, Dose { water_l: 300 })
}
