{
  "kind": "material",
  "absorption": [0.01, 0.01, 0.01, 0.01, 0.02, 0.02],
  "protected": true
}
