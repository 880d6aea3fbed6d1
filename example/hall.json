{
  "name": "Yeni Mahalle Camii",
  "formula": "sabine",
  "parts": [
    {"name": "hall", "shape": {"type": "box", "length": 18, "width": 18, "height": 8}},
    {"name": "drum", "shape": {"type": "cylinder", "radius": 7, "height": 2},
     "joins": [{"face": "floor", "to": "hall", "to_face": "ceiling"}]},
    {"name": "dome", "shape": {"type": "dome", "radius": 7, "rise": 6},
     "joins": [{"face": "floor", "to": "drum", "to_face": "ceiling"}]}
  ],
  "surfaces": [
    {"name": "floor", "part": "hall", "face": "floor", "material": "carpet"},
    {"name": "qibla wall", "part": "hall", "face": "front", "material": "iznik-tile"},
    {"name": "back wall", "part": "hall", "face": "back", "material": "plaster",
     "panels": [{"panel": "slotted-wood", "max_count": 60}, {"panel": "wool-panel"}]},
    {"name": "left windows", "part": "hall", "face": "left", "material": "glass", "area": 24},
    {"name": "left wall", "part": "hall", "face": "left", "material": "plaster",
     "panels": [{"panel": "bass-panel"}, {"panel": "slotted-wood"}]},
    {"name": "right windows", "part": "hall", "face": "right", "material": "glass", "area": 24},
    {"name": "right wall", "part": "hall", "face": "right", "material": "plaster",
     "panels": [{"panel": "bass-panel"}, {"panel": "slotted-wood"}]},
    {"name": "ceiling", "part": "hall", "face": "ceiling", "material": "plaster",
     "panels": [{"panel": "bass-panel"}]},
    {"name": "drum", "part": "drum", "face": "wall", "material": "stone"},
    {"name": "medallion", "part": "dome", "face": "shell", "material": "calligraphy", "area": 30},
    {"name": "painted dome", "part": "dome", "face": "shell", "material": "plaster",
     "protected": true}
  ],
  "attendances": [
    {"name": "empty", "people": 0, "occupant": "seated", "target": "recitation"},
    {"name": "evening", "people": 60, "occupant": "seated", "target": "recitation"},
    {"name": "Friday", "people": 350, "occupant": "seated", "target": "sermon"}
  ]
}
