{
  "kind": "panel",
  "absorption": [0.75, 0.4, 0.15, 0.1, 0.08, 0.05],
  "area": 1,
  "price": 2600
}
