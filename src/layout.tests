import ./examples

fn placed_wool(count: Int, surface: Str) -> Placement {
  Placement {
    surface,
    panel: "wool-panel",
    count,
    area: SquareMeters.units(7200) * count,
    cost: Money(1450) * count,
  }
}

fn placed_wood(count: Int) -> Placement {
  Placement {
    surface: "back wall",
    panel: "slotted-wood",
    count,
    area: SquareMeters.units(14400) * count,
    cost: Money(4200) * count,
  }
}

fn allows(placements: [Placement]) -> Bool {
  is_allowed(examples.careless_room(), 1_000_000, placements)
}

test "no panel is allowed on a protected surface, even with a permit" {
  expect allows([]) and allows([placed_wool(1, "drum")])
  expect not allows([placed_wool(1, each("qibla wall", "medallion", "painted dome"))])
}

test "panels of different kinds share a surface's area" {
  expect allows([placed_wood(50), placed_wool(100, "back wall")])  // This is exactly 144 m2.
  expect not allows([placed_wood(50), placed_wool(101, "back wall")])
}

test "a placement needs a permit, and has to be true to it" {
  expect allows([placed_wood(60)])
    and not allows([placed_wood(61)])
    and not allows([placed_wood(0)])
  expect not allows([placed_wood(40), placed_wood(40)])
  expect not allows([placed_wool(1, each("ceiling", "minaret"))])
  expect not allows([Placement { ..placed_wood(2), area: 1.44 }])
  expect not allows([Placement { ..placed_wood(2), cost: 4200 }])
}

test "the budget can be spent to the last coin" {
  placements = [placed_wood(1), placed_wool(1, "drum")]
  expect is_allowed(examples.careless_room(), 5650, placements)
  expect not is_allowed(examples.careless_room(), 5649.99, placements)
}
