{
  "kind": "material",
  "absorption": [0.35, 0.25, 0.18, 0.12, 0.07, 0.04],
  "protected": false
}
