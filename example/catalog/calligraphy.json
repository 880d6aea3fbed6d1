{
  "kind": "material",
  "absorption": [0.03, 0.03, 0.03, 0.04, 0.05, 0.05],
  "protected": true
}
