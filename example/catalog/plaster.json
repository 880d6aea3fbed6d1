{
  "kind": "material",
  "absorption": [0.04, 0.04, 0.04, 0.05, 0.05, 0.05],
  "protected": false
}
