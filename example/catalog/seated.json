{
  "kind": "occupant",
  "absorption": [0.1, 0.12, 0.15, 0.2, 0.22, 0.22]
}
