{
  "kind": "formula",
  "method": "eyring",
  "constant": 0.161,
  "air": [0.0001, 0.0003, 0.0006, 0.001, 0.0019, 0.0058]
}
