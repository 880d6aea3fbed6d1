{
  "kind": "material",
  "absorption": [0.08, 0.24, 0.45, 0.55, 0.6, 0.65],
  "protected": false
}
