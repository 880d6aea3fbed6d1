{
  "kind": "target",
  "bands": [
    {"min": 1.4, "max": 2.4},
    {"min": 1.2, "max": 2.0},
    {"min": 1.1, "max": 1.7},
    {"min": 1.0, "max": 1.6},
    {"min": 0.9, "max": 1.5},
    {"min": 0.8, "max": 1.4}
  ]
}
