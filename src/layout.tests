import ./examples { counts_at, Percent }
import ./hall { Permit }
import ./room { room_for }

// The example, with wool permitted on every surface that had no permits, protected or not.
fn careless_room() -> Room {
  var hall = examples.hall()
  for edit surface in hall.surfaces {
    if surface.panels.is_empty() {
      surface.panels = [Permit { panel: "wool-panel", max_count: none }]
    }
  }

  room_for(hall, examples.catalog())
}

fn placed_wool(count: Int, surface: Str) -> Placement {
  Placement {
    surface,
    panel: "wool-panel",
    count,
    area: SquareMeters.units(7200) * count,
    cost: Money(1450) * count,
  }
}

fn placed_wood(count: Int) -> Placement {
  Placement {
    surface: "back wall",
    panel: "slotted-wood",
    count,
    area: SquareMeters.units(14400) * count,
    cost: Money(4200) * count,
  }
}

fn allows(placements: [Placement]) -> Bool { is_allowed(careless_room(), 1_000_000, placements) }

test "no panel is allowed on a protected surface, even with a permit" {
  expect allows([]) and allows([placed_wool(1, "drum")])
  expect not allows([placed_wool(1, each("qibla wall", "medallion", "painted dome"))])
}

test "panels of different kinds share a surface's area" {
  expect allows([placed_wood(50), placed_wool(100, "back wall")])  // This is exactly 144 m2.
  expect not allows([placed_wood(50), placed_wool(101, "back wall")])
}

test "a placement needs a permit, and has to be true to it" {
  expect allows([placed_wood(60)])
    and not allows([placed_wood(61)])
    and not allows([placed_wood(0)])
  expect not allows([placed_wood(40), placed_wood(40)])
  expect not allows([placed_wool(1, each("ceiling", "minaret"))])
  expect not allows([Placement { ..placed_wood(2), area: 1.44 }])
  expect not allows([Placement { ..placed_wood(2), cost: 4200 }])
}

test "the budget can be spent to the last coin" {
  placements = [placed_wood(1), placed_wool(1, "drum")]
  expect is_allowed(careless_room(), 5650, placements)
  expect not is_allowed(careless_room(), 5649.99, placements)
}

test "a slot is limited by its area, its permit and the budget" {
  room = examples.room()
  expect slots_in(room, 1_000_000).map(slot => slot.most) == [60, 200, 120, 83, 120, 83, 170]
  expect slots_in(room, 3000).map(slot => slot.most) == [2, 1, 1, 1]
}

test "a panel adds its own absorption, less that of what it hides" {
  room = careless_room()
  on_windows =
    slots_in(room, 1_000_000).filter(slot => room.finishes[slot.finish].name == "left windows")
  expect added_by(on_windows, [10]) == [-0.72, 2.88, 5.544, 6.336, 6.336, 6.192]
  expect placements_for(room, on_windows, [10]) == [placed_wool(10, "left windows")]
}

test "judging counts by their slots agrees with the full check" (shares: [Percent; 7]) {
  room = examples.room()
  slots = slots_in(room, 10_000_000)
  counts = counts_at(slots, shares)
  placements = placements_for(room, slots, counts)
  expect cost_of(slots, counts) == placements.sum(placement => placement.cost)
  expect has_space_for(room, slots, counts) == is_allowed(room, 10_000_000, placements)
}
