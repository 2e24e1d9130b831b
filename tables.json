{
  "nutrients": ["N", "P", "K", "Ca", "Mg", "Fe"],
  "tanks": {
    "nursery": { "minimum_l": 20, "capacity_l": 100 },
    "roof-1": { "minimum_l": 200, "capacity_l": 1000 }
  },
  "stages": {
    "seedling": {
      "N": { "target": 90, "tolerance": 9, "ceiling": 130 },
      "P": { "target": 25, "tolerance": 4, "ceiling": 45 },
      "K": { "target": 120, "tolerance": 12, "ceiling": 180 },
      "Ca": { "target": 85, "tolerance": 10, "ceiling": 130 },
      "Mg": { "target": 20, "tolerance": 3, "ceiling": 40 },
      "Fe": { "target": 1.2, "tolerance": 0.2, "ceiling": 2.5 }
    },
    "heading": {
      "N": { "target": 150, "tolerance": 15, "ceiling": 200 },
      "P": { "target": 40, "tolerance": 6, "ceiling": 70 },
      "K": { "target": 210, "tolerance": 20, "ceiling": 290 },
      "Ca": { "target": 130, "tolerance": 15, "ceiling": 190 },
      "Mg": { "target": 35, "tolerance": 5, "ceiling": 60 },
      "Fe": { "target": 2, "tolerance": 0.3, "ceiling": 3.5 }
    }
  },
  "water": { "step_l": 0.5, "mg_per_l": { "Ca": 15, "Mg": 2 } },
  "stocks": [
    { "name": "calcium_nitrate", "pulse_ml": 5, "mg_per_l": { "N": 23250, "Ca": 28500 } },
    { "name": "potassium_nitrate", "pulse_ml": 5, "mg_per_l": { "N": 13700, "K": 38600 } },
    { "name": "potassium_phosphate", "pulse_ml": 5, "mg_per_l": { "P": 22700, "K": 28700 } },
    { "name": "magnesium_sulfate", "pulse_ml": 5, "mg_per_l": { "Mg": 19700 } },
    { "name": "iron_chelate", "pulse_ml": 2.5, "mg_per_l": { "Fe": 1100 } }
  ],
  "incompatible": [
    ["calcium_nitrate", "potassium_phosphate"],
    ["calcium_nitrate", "magnesium_sulfate"],
    ["iron_chelate", "potassium_phosphate"]
  ]
}
