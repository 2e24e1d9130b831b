import ./samples { after_rain, on_target, sample_farm, sample_tank }

test "an empty dose predicts the tank as it is" {
  predicted = Dose {}.predict(sample_farm(), sample_tank(800, after_rain))
  expect predicted.volume_l == 800
  expect "{predicted.mg_per_l.values()}" == "[105.000, 28.000, 140.000, 95.000, 25.000, 1.400]"
}

test "water dilutes the tank, and brings its own calcium" {
  predicted = Dose { water_l: 400 }.predict(sample_farm(), sample_tank(400, on_target))
  expect predicted.volume_l == 800
  expect "{predicted.mg_per_l.values()}" == "[75.000, 20.000, 105.000, 72.500, 18.500, 1.000]"
}

// N is (800 * 105 + 1 * 23,250 + 0.015 * 13,700) / 801.015, or 134.14917.
test "every step's pulses add their nutrients and their volume" {
  steps: List<Step> = [
    Map.of_pairs([("calcium_nitrate", 200)]),
    Map.of_pairs([("potassium_nitrate", 3)]),
  ]
  predicted = Dose { steps }.predict(sample_farm(), sample_tank(800, after_rain))
  expect predicted.volume_l == 801.015
  expect "{predicted.mg_per_l.values()}" == "[134.149, 27.965, 140.545, 130.459, 24.968, 1.398]"
}
