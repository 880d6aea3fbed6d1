// Draws halls that are hard to search: up to ten times the example's size, with up to 100 permits
// for similar panels at ordinary prices, and targets 0.1 to 0.4 s wide.

import random { Rng }
import ./catalog { Coefficient, Panel, Range, Target, TargetTime }
import ./estimate { estimate }
import ./examples
import ./hall { Attendance, Hall, Permit, Surface }
import ./layout { added_by, cost_of, Slot, slots_in }
import ./room { Room, room_for }
import ./units { by_band, Fraction, Money, Seconds, SquareMeters }

// Its targets are centered on the times of a layout that costs `known_cost`.
pub data LargeHall { room: Room, known_cost: Money }

pub fn draw(seed: Int) -> LargeHall {
  var rng = random.new(seed), catalog = examples.catalog()
  var hall = examples.enlarged(pick(edit rng, [1, 2, 3, 3, 4, 6, 10]))
  if rng.chance(0.5) { hall.formula = "eyring" }

  permit_count = pick(edit rng, [13, 25, 40, 60, 80, 100, 100])
  names = List.filled_by(pick(edit rng, [12, 12, 20, 40, 100]), at => "panel-{at}")
  (percent_free, are_unlike) = (pick(edit rng, [0, 0, 10, 25]), rng.chance(0.15))
  for name in names {
    catalog.put(name, :panel(draw_panel(edit rng, percent_free, are_unlike)))
  }

  add_permits(edit rng, edit hall, names, permit_count)

  var attendances = List<Attendance>()
  for at in 0..pick(edit rng, [1, 1, 2, 3, 6, 24]) {
    people = rng.between(0, 2000)
    attendances.push(Attendance {
      name: "crowd-{at}",
      people,
      occupant: "seated",
      target: "sermon",
    })
  }

  hall.attendances = attendances
  bare = room_for(hall, catalog)
  slots = slots_in(bare, 1_000_000_000_000)
  counts = draw_counts(edit rng, bare, slots)
  leeway = Seconds.units(pick(edit rng, [50, 50, 100, 200]))
  for at, case in estimate(bare, added_by(slots, counts)).cases {
    catalog.put(case.attendance, :target(around(case.seconds, leeway)))
    hall.attendances[at].target = case.attendance
  }

  LargeHall { room: room_for(hall, catalog), known_cost: cost_of(slots, counts) }
}

fn pick(edit rng: Rng, choices: [Int]) -> Int { choices[rng.below(choices.size)] }

// The example's bass, slotted and wool panels, in hundredths.
const families: [[Int; 6]; 3] = [
  [75, 40, 15, 10, 8, 5],
  [45, 80, 70, 50, 35, 30],
  [25, 65, 95, 100, 95, 90],
]

// It's close to one of the families, unless it `is_unlike` them.
fn draw_panel(edit rng: Rng, percent_free: Int, is_unlike: Bool) -> Panel {
  var absorption: [Coefficient; 6] = [1; 6]
  for band, usual in families[rng.below(3)] {
    hundredths = if is_unlike { rng.between(1, 100) } else { max(usual + rng.between(-10, 10), 1) }
    absorption[band] = Fraction.units(10 * hundredths)
  }

  area = SquareMeters.units(pick(edit rng, [900, 3600, 7200, 10_000, 14_400, 28_800]))
  if rng.below(100) < percent_free { return Panel { absorption, area, price: 0 } }
  price = Money(10 * rng.between(10, 500)) + Money.units(pick(edit rng, [0, 0, 99]))
  Panel { absorption, area, price }
}

fn add_permits(edit rng: Rng, edit hall: Hall, names: [Text], count: Int) {
  var unprotected: List<Int> = [0, 2, 3, 4, 5, 6, 7, 8]
  patches = if rng.chance(0.2) { rng.between(3, 30) } else { 0 }
  ceiling = hall.surfaces[7]
  for at in 0..patches {
    unprotected.push(hall.surfaces.size)
    area = SquareMeters.units(rng.between(20_000, 55_000))
    hall.surfaces.push(Surface { ..ceiling, name: "patch {at}", area })
  }

  percent_limited = pick(edit rng, [0, 0, 20])
  pairs = names.flat_map(panel => unprotected.map(at => (panel, at)))
  for (panel, at) in rng.sample(pairs, min(count, pairs.size)) {
    var permit = Permit { panel, max_count: none }
    if rng.below(100) < percent_limited { permit.max_count = rng.between(1, 300) }
    hall.surfaces[at].panels.push(permit)
  }
}

fn draw_counts(edit rng: Rng, room: Room, slots: [Slot]) -> List<Int> {
  var order = List.filled_by(slots.size, at => at)
  rng.shuffle(edit order)
  (percent_used, thinning) = (pick(edit rng, [10, 30, 60, 100]), pick(edit rng, [1, 1, 3]))

  var space = room.finishes.map(finish => finish.area.units), counts = List.filled(slots.size, 0)
  for at in order {
    if rng.below(100) >= percent_used { continue }
    slot = slots[at]
    area = slot.permit.panel.area.units
    counts[at] = rng.between(0, min(space[slot.finish] / area, slot.most) / thinning)
    space[slot.finish] -= counts[at] * area
  }

  counts
}

fn around(times: [Seconds; 6], leeway: Seconds) -> Target {
  Target {
    bands: by_band(band => {
      Range { min: as_target(times[band] - leeway), max: as_target(times[band] + leeway) }
    }),
  }
}

// A few halls have a time that no target allows, and so may be unable to pass.
fn as_target(time: Seconds) -> TargetTime { min(max(time, 0.1), 60) }
