import ./examples
import ./hall { Permit }
import ./room { room_for }

// The example, with wool permitted on every surface that had no permits, protected or not.
fn careless_room() -> Room {
  var hall = examples.hall()
  for edit surface in hall.surfaces {
    if surface.panels.is_empty() {
      surface.panels = [Permit { panel: "wool-panel", max_count: none }]
    }
  }

  room_for(hall, examples.catalog())
}

fn wool(surface: Str, count: Int) -> Placement {
  Placement {
    surface,
    panel: "wool-panel",
    count,
    area: SquareMeters.units(7200) * count,
    cost: Money(1450) * count,
  }
}

fn wood(count: Int) -> Placement {
  Placement {
    surface: "back wall",
    panel: "slotted-wood",
    count,
    area: SquareMeters.units(14400) * count,
    cost: Money(4200) * count,
  }
}

fn allows(placements: [Placement]) -> Bool { is_allowed(careless_room(), 1_000_000, placements) }

test "no panel is allowed on a protected surface, even with a permit" {
  expect allows([]) and allows([wool("drum", 1)])
  expect not allows([wool(each("qibla wall", "medallion", "painted dome"), 1)])
}

test "panels of different kinds share a surface's area" {
  expect allows([wood(50), wool("back wall", 100)])  // This is exactly 144 m2.
  expect not allows([wood(50), wool("back wall", 101)])
}

test "a placement needs a permit, and has to be true to it" {
  expect allows([wood(60)]) and not allows([wood(61)]) and not allows([wood(0)])
  expect not allows([wood(40), wood(40)])
  expect not allows([wool(each("ceiling", "minaret"), 1)])
  expect not allows([Placement { ..wood(2), area: 1.44 }])
  expect not allows([Placement { ..wood(2), cost: 4200 }])
}

test "the budget can be spent to the last coin" {
  placements = [wood(1), wool("drum", 1)]
  expect is_allowed(careless_room(), 5650, placements)
  expect not is_allowed(careless_room(), 5649.99, placements)
}

test "a slot is limited by its area, its permit and the budget" {
  room = room_for(examples.hall(), examples.catalog())
  expect slots_in(room, 1_000_000).map(slot => slot.most) == [60, 200, 120, 83, 120, 83, 170]
  expect slots_in(room, 3000).map(slot => slot.most) == [2, 1, 1, 1]
}

test "a panel adds its own absorption, less that of what it hides" {
  room = careless_room()
  on_windows =
    slots_in(room, 1_000_000).filter(slot => room.finishes[slot.finish].name == "left windows")
  expect added_by(on_windows, [10]) == [-0.72, 2.88, 5.544, 6.336, 6.336, 6.192]
  expect placements_for(room, on_windows, [10]) == [wool("left windows", 10)]
}

type Percent = Int where 0 <= it <= 100

test "judging counts by their slots agrees with the full check" (shares: [Percent; 7]) {
  room = room_for(examples.hall(), examples.catalog())
  slots = slots_in(room, 10_000_000)
  counts = List.filled_by(slots.size, at => slots[at].most * shares[at] / 100)
  placements = placements_for(room, slots, counts)
  expect cost_of(slots, counts) == placements.sum(placement => placement.cost)
  expect has_space_for(room, slots, counts) == is_allowed(room, 10_000_000, placements)
}
