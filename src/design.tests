import ./examples { bass, counts_at, slotted, wool }
import ./layout { is_allowed }
import ./slots { added_by, placements_for, slots_in }

fn problems_with(lines: Lines) -> Text {
  :broken(problems) = lay_out(examples.room(), lines) else return ""
  problems.map(it => "{it.field} {it.problem}").join(", ")
}

test "a line's problem is the first that applies" {
  for (line, problem) in [
    (wool(1, "minaret"), "no_surface"),
    (wool(1, "qibla wall"), "protected"),
    (wool(1, "painted dome"), "protected"),
    (wool(1000, "floor"), "not_permitted"),
    (slotted(61, "back wall"), "over_max_count"),
    (slotted(1000, "back wall"), "over_max_count"),
    (bass(121, "left wall"), "no_room"),
    (bass(Int.max_value(), "left wall"), "no_room"),
  ] {
    expect problems_with([line]) == "panels[0] {problem}"
  }

  expect problems_with([slotted(60, "back wall"), bass(120, "left wall")]) == ""
}

test "a line shares its surface with the earlier lines that have no problem" {
  expect problems_with([wool(116, "back wall"), slotted(42, "back wall")]) == ""
  expect problems_with([wool(117, "back wall"), slotted(42, "back wall")]) == "panels[1] no_room"
  expect problems_with([wool(201, "back wall"), slotted(60, "back wall")]) == "panels[0] no_room"
  expect problems_with([slotted(61, "back wall"), wool(200, "back wall"), wool(1, "drum")])
    == "panels[0] over_max_count, panels[2] not_permitted"
}

test "a repeat has both the surface and the panel of an earlier line" {
  expect first_repeat([bass(1, "a"), bass(1, "b"), wool(1, "a")]) is none
  expect first_repeat([bass(1, "a"), bass(1, "b"), bass(2, "a")]) == 2
}

// Over 100, a line exceeds its permit or its surface by itself.
type Share = Int where 0 <= it <= 105

test "a design is sound just when a proposal could have its lines" (shares: [Share; 7]) {
  room = examples.room()
  slots = slots_in(room, 10_000_000)
  counts = counts_at(slots, shares)
  placements = placements_for(room, slots, counts)
  lines = placements.map(it => Line { surface: it.surface, panel: it.panel, count: it.count })
  if is_allowed(room, 10_000_000, placements) {
    expect lay_out(room, lines) == :sound(Layout { placements, added: added_by(slots, counts) })
  } else {
    expect lay_out(room, lines) is :broken(_)
  }
}
