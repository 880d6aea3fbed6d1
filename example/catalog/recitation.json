{
  "kind": "target",
  "bands": [
    {"min": 1.9, "max": 3.0},
    {"min": 1.7, "max": 2.6},
    {"min": 1.6, "max": 2.3},
    {"min": 1.5, "max": 2.2},
    {"min": 1.4, "max": 2.1},
    {"min": 1.2, "max": 1.9}
  ]
}
