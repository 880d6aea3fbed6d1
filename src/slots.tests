import ./examples { counts_at, Percent }
import ./layout { is_allowed }

test "a slot is limited by its area, its permit and the budget" {
  room = examples.room()
  expect slots_in(room, 1_000_000).map(slot => slot.most) == [60, 200, 120, 83, 120, 83, 170]
  expect slots_in(room, 3000).map(slot => slot.most) == [2, 1, 1, 1]
}

test "a panel adds its own absorption, less that of what it hides" {
  room = examples.careless_room()
  on_windows =
    slots_in(room, 1_000_000).filter(slot => room.finishes[slot.finish].name == "left windows")
  expect added_by(on_windows, [10]) == [-0.72, 2.88, 5.544, 6.336, 6.336, 6.192]
  expect placements_for(room, on_windows, [10]) == [
    Placement { surface: "left windows", panel: "wool-panel", count: 10, area: 7.2, cost: 14_500 },
  ]
}

test "judging counts by their slots agrees with the full check" (shares: [Percent; 7]) {
  room = examples.room()
  slots = slots_in(room, 10_000_000)
  counts = counts_at(slots, shares)
  placements = placements_for(room, slots, counts)
  expect cost_of(slots, counts) == placements.sum(placement => placement.cost)
  expect has_space_for(room, slots, counts) == is_allowed(room, 10_000_000, placements)
}
