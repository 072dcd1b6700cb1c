{
  "bed": {"width": 600, "height": 400},
  "travel_speed": 300,
  "acceleration": 3000,
  "sheet_margin": 5,
  "price_per_minute": 0.50,
  "tube_wear_per_hour": 3.00,
  "materials": {
    "plywood-3mm": {
      "sheet": {"width": 600, "height": 400},
      "sheet_price": 8.00,
      "cut": {
        "through": {"speed": 15, "power": 80},
        "score": {"speed": 100, "power": 15}
      },
      "engrave": {"fill": {"speed": 300, "power": 25, "line_spacing": 0.1}}
    },
    "acrylic-6mm": {
      "sheet": {"width": 600, "height": 300},
      "sheet_price": 24.00,
      "cut": {"through": {"speed": 8, "power": 90, "passes": 2}},
      "engrave": {"fill": {"speed": 350, "power": 20, "line_spacing": 0.085}}
    }
  }
}
