// Halls that are hard to search, for proposal.tests.

import random { Rng }
import ./catalog { Coefficient, Panel, PanelArea, Price, Range, Target, TargetTime }
import ./estimate { estimate }
import ./examples
import ./hall { Attendance, Hall, Permit, Surface }
import ./room { Room, room_for }
import ./shapes { Cuboid, Face }
import ./slots { added_by, cost_of, Slot, slots_in }
import ./units { by_band, Fraction, Money, Seconds, SquareMeters }

// Its targets are centered on the times of a layout that costs `known_cost`.
pub data LargeHall { room: Room, known_cost: Money }

// Draws a hall of up to ten times the example's size, with up to 100 permits for similar panels at
// ordinary prices, and targets 0.1 to 0.4 s wide.
pub fn draw(seed: Int) -> LargeHall {
  var rng = random.new(seed), catalog = examples.catalog()
  var hall = examples.enlarged(pick(edit rng, [1, 2, 3, 3, 4, 6, 10]))
  if rng.chance(0.5) { hall.formula = "eyring" }

  permit_count = pick(edit rng, [13, 25, 40, 60, 80, 100, 100])
  names = List.filled_by(pick(edit rng, [12, 12, 20, 40, 100]), at => "panel-{at}")
  (percent_free, are_unlike) = (pick(edit rng, [0, 0, 10, 25]), rng.chance(0.15))
  for name in names {
    catalog.put(name, :panel(draw_panel(edit rng, percent_free, are_unlike)))
  }

  add_permits(edit rng, edit hall, names, permit_count)

  var attendances = List<Attendance>()
  for at in 0..pick(edit rng, [1, 1, 2, 3, 6, 24]) {
    people = rng.between(0, 2000)
    attendances.push(Attendance {
      name: "crowd-{at}",
      people,
      occupant: "seated",
      target: "sermon",
    })
  }

  hall.attendances = attendances
  bare = room_for(hall, catalog)
  slots = slots_in(bare, 1_000_000_000_000)
  counts = draw_counts(edit rng, bare, slots)
  leeway = Seconds.units(pick(edit rng, [50, 50, 100, 200]))
  for at, case in estimate(bare, added_by(slots, counts)).cases {
    catalog.put(case.attendance, :target(around(case.seconds, leeway)))
    hall.attendances[at].target = case.attendance
  }

  LargeHall { room: room_for(hall, catalog), known_cost: cost_of(slots, counts) }
}

fn pick(edit rng: Rng, choices: [Int]) -> Int { choices[rng.below(choices.size)] }

// The example's bass, slotted and wool panels, in hundredths.
const families: [[Int; 6]; 3] = [
  [75, 40, 15, 10, 8, 5],
  [45, 80, 70, 50, 35, 30],
  [25, 65, 95, 100, 95, 90],
]

// It's close to one of the families, unless it `is_unlike` them.
fn draw_panel(edit rng: Rng, percent_free: Int, is_unlike: Bool) -> Panel {
  var absorption: [Coefficient; 6] = [1; 6]
  for band, usual in families[rng.below(3)] {
    hundredths = if is_unlike { rng.between(1, 100) } else { max(usual + rng.between(-10, 10), 1) }
    absorption[band] = Fraction.units(10 * hundredths)
  }

  area = SquareMeters.units(pick(edit rng, [900, 3600, 7200, 10_000, 14_400, 28_800]))
  if rng.below(100) < percent_free { return Panel { absorption, area, price: 0 } }
  price = Money(10 * rng.between(10, 500)) + Money.units(pick(edit rng, [0, 0, 99]))
  Panel { absorption, area, price }
}

fn add_permits(edit rng: Rng, edit hall: Hall, names: [Text], count: Int) {
  var unprotected: List<Int> = [0, 2, 3, 4, 5, 6, 7, 8]
  patches = if rng.chance(0.2) { rng.between(3, 30) } else { 0 }
  ceiling = hall.surfaces[7]
  for at in 0..patches {
    unprotected.push(hall.surfaces.size)
    area = SquareMeters.units(rng.between(20_000, 55_000))
    hall.surfaces.push(Surface { ..ceiling, name: "patch {at}", area })
  }

  percent_limited = pick(edit rng, [0, 0, 20])
  pairs = names.flat_map(panel => unprotected.map(at => (panel, at)))
  for (panel, at) in rng.sample(pairs, min(count, pairs.size)) {
    var permit = Permit { panel, max_count: none }
    if rng.below(100) < percent_limited { permit.max_count = rng.between(1, 300) }
    hall.surfaces[at].panels.push(permit)
  }
}

fn draw_counts(edit rng: Rng, room: Room, slots: [Slot]) -> List<Int> {
  var order = List.filled_by(slots.size, at => at)
  rng.shuffle(edit order)
  (percent_used, thinning) = (pick(edit rng, [10, 30, 60, 100]), pick(edit rng, [1, 1, 3]))

  var space = room.finishes.map(finish => finish.area.units), counts = List.filled(slots.size, 0)
  for at in order {
    if rng.below(100) >= percent_used { continue }
    slot = slots[at]
    area = slot.permit.panel.area.units
    counts[at] = rng.between(0, min(space[slot.finish] / area, slot.most) / thinning)
    space[slot.finish] -= counts[at] * area
  }

  counts
}

fn around(times: [Seconds; 6], leeway: Seconds) -> Target {
  Target {
    bands: by_band(band => {
      Range { min: as_target(times[band] - leeway), max: as_target(times[band] + leeway) }
    }),
  }
}

// A few halls have a time that no target allows, and so may be unable to pass.
fn as_target(time: Seconds) -> TargetTime { min(max(time, 0.1), 60) }

// A hall whose ceiling has many patches, each of which permits `choices` of 20 kinds of panel. Its
// target is within 5% of the times that it has with those patches full, so it can pass.
pub fn patchwork(seed: u64, patches: Size, choices: Size) -> Room {
  var rng = random.new(seed), catalog = examples.catalog()
  names = List.filled_by(20, at => "panel-{at}")
  for name in names {
    var absorption: [Coefficient; 6] = [1; 6]
    for band in 0..6 { absorption[band] = Fraction.units(10 * rng.between(10, 100)) }
    area = SquareMeters.units(3600 * rng.between(1, 8))
    catalog.put(name, :panel(Panel { absorption, area, price: Money(50 * rng.between(10, 80)) }))
  }

  var hall = examples.plastered("patchwork", :box(Cuboid { length: 25, width: 25, height: 8 }))
  for at in 0..patches {
    hall.surfaces.push(Surface {
      ..hall.surfaces[Int(Face.ceiling)],
      name: "patch {at}",
      area: SquareMeters.units(rng.between(3_000_000, 6_000_000) / patches),
      panels: rng.sample(names, choices).map(panel => Permit { panel, max_count: none }),
    })
  }

  bare = room_for(hall, catalog)
  slots = slots_in(bare, 1_000_000_000)
  var free = bare.finishes.map(finish => finish.area.units), counts = List<Int>()
  for at, slot in slots {
    most = free[slot.finish] / slot.permit.panel.area.units
    count = if (at + 1) % choices == 0 { most } else { rng.between(0, most) }
    free[slot.finish] -= count * slot.permit.panel.area.units
    counts.push(count)
  }

  times = estimate(bare, added_by(slots, counts)).cases[0].seconds
  catalog.put("sermon", :target(Target {
    bands: by_band(band => Range {
      min: Seconds.units(times[band].units * 95 / 100),
      max: Seconds.units(times[band].units * 105 / 100),
    }),
  }))

  room_for(hall, catalog)
}

// The example at three times its size, with twelve kinds of panel, of which three are free.
pub fn tripled() -> Room {
  panels: List<(Text, [Coefficient; 6], PanelArea, Price, List<Text>)> = [
    ("a", [0.77, 0.46, 0.17, 0.15, 0.04, 0.01], 0.09, 4740, ["floor", "back wall"]),
    ("b", [0.34, 0.75, 0.91, 1, 0.99, 0.9], 1, 0, ["floor"]),
    ("c", [0.2, 0.6, 0.88, 0.98, 0.95, 0.95], 1, 380, ["left windows"]),
    ("d", [0.72, 0.48, 0.25, 0.19, 0.02, 0.05], 0.72, 3430, ["drum"]),
    ("e", [0.79, 0.43, 0.16, 0.06, 0.01, 0.01], 1.44, 2150, ["right windows", "drum"]),
    ("f", [0.24, 0.75, 1, 0.92, 0.92, 0.94], 1.44, 2370.99, ["right windows"]),
    ("g", [0.79, 0.35, 0.06, 0.13, 0.09, 0.06], 2.88, 600.99, ["right wall"]),
    ("h", [0.69, 0.49, 0.08, 0.2, 0.05, 0.03], 1.44, 4310, ["right wall"]),
    ("i", [0.22, 0.64, 1.03, 0.9, 0.92, 0.82], 2.88, 4680, ["right wall"]),
    ("j", [0.72, 0.31, 0.07, 0.03, 0.14, 0.01], 1.44, 0, ["right wall"]),
    ("k", [0.51, 0.71, 0.63, 0.58, 0.4, 0.28], 1.44, 0, ["ceiling"]),
    ("l", [0.51, 0.74, 0.77, 0.54, 0.39, 0.32], 1, 320, ["drum"]),
  ]

  var hall = examples.enlarged(3), catalog = examples.catalog()
  for (name, absorption, area, price, surfaces) in panels {
    catalog.put(name, :panel(Panel { absorption, area, price }))
    for edit surface in hall.surfaces {
      if surfaces.has(surface.name) { surface.panels.push(Permit { panel: name, max_count: none }) }
    }
  }

  times: [Seconds; 6] = [5.022, 3.719, 3.163, 2.965, 2.874, 2.342]
  catalog.put("sermon", :target(Target {
    bands: by_band(band => Range { min: times[band] - 0.1, max: times[band] + 0.1 }),
  }))

  hall.formula = "eyring"
  hall.attendances = [
    Attendance { name: "all", people: 1574, occupant: "seated", target: "sermon" },
  ]
  room_for(hall, catalog)
}
