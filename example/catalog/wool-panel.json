{
  "kind": "panel",
  "absorption": [0.25, 0.65, 0.95, 1, 0.95, 0.9],
  "area": 0.72,
  "price": 1450
}
