{
  "kind": "panel",
  "absorption": [0.45, 0.8, 0.7, 0.5, 0.35, 0.3],
  "area": 1.44,
  "price": 4200
}
