{
  "cut": [
    {
      "setting": "through",
      "lines": [
        {"from": [0, 0], "to": [100, 0]},
        {"from": [100, 0], "to": [100, 100]},
        {"from": [100, 100], "to": [0, 100]},
        {"from": [0, 100], "to": [0, 0]},
        {"from": [100, 0], "to": [200, 0]},
        {"from": [200, 0], "to": [200, 100]},
        {"from": [200, 100], "to": [100, 100]},
        {"from": [100, 100], "to": [100, 0]}
      ],
      "arcs": [
        {"center": [135, 65], "radius": 5},
        {"center": [165, 65], "radius": 5},
        {"center": [150, 50], "radius": 25, "start": 200, "sweep": 140}
      ]
    }
  ],
  "engrave": [
    {"setting": "fill", "outline": [[50, 20], [80, 50], [50, 80], [20, 50]]}
  ]
}
