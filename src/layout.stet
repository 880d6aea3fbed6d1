// Where panels may go, and the check that a layout of them has to pass before it's proposed.
import json { Json }
import ./estimate { room_gap }
import ./room { absorbed, Absorption, Finish, PermittedPanel, Room }
import ./units { Band, band_count, Money, SquareMeters }

pub type Budget = Money where 0 <= it <= 1_000_000_000_000

// One kind of panel on one surface. The area and the cost are those of all of them.
pub data Placement is Json {
  surface: Text,
  panel: Text,
  count: Int,
  area: SquareMeters,
  cost: Money,
  kept: Int? = none,  // How many are the design's, in a proposal that keeps one.
}

// Panels that are in place, and the absorption that they add.
pub data Layout { placements: List<Placement>, added: Absorption }

// `kept` is the layout of the design that a proposal keeps, if it keeps one, here and in the
// search. All of its panels are there, and each placement says how many of its own those are.
pub spec fn keeps(kept: Layout?, placements: [Placement]) -> Bool {
  layout = kept else return every placement in placements { placement.kept is none }
  (every line in layout.placements {
    any placement in placements { placement.includes(line) }
  })
    and every placement in placements {
      placement.kept == 0 or any line in layout.placements { placement.includes(line) }
    }
}

spec fn Placement.includes(self, line: Placement) -> Bool {
  @surface == line.surface and @panel == line.panel and @count >= line.count and @kept == line.count
}

pub fn has_kept(kept: Layout?, placements: [Placement]) -> Bool {
  claim result == keeps(kept, placements)

  layout = kept else return placements.all(placement => placement.kept is none)
  layout.placements.all(line => placements.any(placement => adds_to(line, placement)))
    and placements.all(placement => {
      placement.kept == 0 or layout.placements.any(line => adds_to(line, placement))
    })
}

fn adds_to(line: Placement, placement: Placement) -> Bool {
  placement.kept == line.count
    and placement.count >= line.count
    and placement.panel == line.panel
    and placement.surface == line.surface
}

pub spec fn spares_protected(room: Room, placements: [Placement]) -> Bool {
  every finish in room.finishes {
    every placement in placements {
      if finish.is_protected { placement.surface != finish.name }
    }
  }
}

pub spec fn area_on(surface: Str, placements: [Placement]) -> Int {
  placements.sum(placement => if placement.surface == surface { placement.area.units } else { 0 })
}

pub spec fn fits_surfaces(room: Room, placements: [Placement]) -> Bool {
  every finish in room.finishes {
    finish.is_protected or area_on(finish.name, placements) <= finish.area.units
  }
}

// Each placement is a whole number of a permitted panel, and has their true area and cost. No
// permit is used twice.
pub spec fn keeps_to_permits(room: Room, placements: [Placement]) -> Bool {
  every placement in placements {
    placements.count(other => other.surface == placement.surface and other.panel == placement.panel)
        == 1
      and any finish in room.finishes {
        finish.name == placement.surface and any permit in finish.permits {
          permit.name == placement.panel
            and 1 <= placement.count <= (permit.max_count else placement.count)
            and placement.area.units == placement.count * permit.panel.area.units
            and placement.cost.units == placement.count * permit.panel.price.units
        }
      }
  }
}

// A placement's panels absorb in place of the finish that they hide. This is in the smallest units
// of Sabins.
pub spec fn absorption_from(room: Room, placement: Placement, band: Band) -> Int {
  finish = room.finishes.first_where(each => each.name == placement.surface) else return 0
  permit = finish.permits.first_where(each => each.name == placement.panel) else return 0
  placement.area.units * (permit.panel.absorption[band].units - finish.absorption[band].units)
}

// `added` is just what these placements add to the room.
pub spec fn adds_exactly(room: Room, placements: [Placement], added: Absorption) -> Bool {
  every band in 0..band_count {
    added[band].units == placements.sum(placement => absorption_from(room, placement, band))
  }
}

pub fn absorption_of(room: Room, placements: [Placement]) -> Absorption {
  claim adds_exactly(room, placements, result)

  var added: Absorption = [0; band_count]
  for placement in placements {
    finish = room.finishes.first_where(each => each.name == placement.surface)
      else panic("a placement is on one of its room's surfaces")
    permit = finish.permits.first_where(each => each.name == placement.panel)
      else panic("a placement has a permit")
    for band in 0..band_count {
      added[band] += absorbed(placement.area, permit.panel.absorption[band])
        - absorbed(placement.area, finish.absorption[band])
    }
  }

  added
}

// This is in the smallest units of Money, as a few of the dearest placements would overflow that.
pub fn total_cost(placements: [Placement]) -> i128 {
  claim result == placements.sum(placement => placement.cost.units)

  placements.sum(placement => i128(placement.cost.units))
}

// `gain` is what one of this placement's panels adds.
pub spec fn is_gain_of(room: Room, placement: Placement, gain: Absorption) -> Bool {
  any finish in room.finishes {
    finish.name == placement.surface and any permit in finish.permits {
      permit.name == placement.panel and every band in 0..band_count {
        gain[band].units
          == permit.panel.area.units
            * (permit.panel.absorption[band].units - finish.absorption[band].units)
      }
    }
  }
}

// The gap would be wider if `added` lost a panel with this gain.
pub spec fn would_be_missed(room: Room, gain: Absorption, added: Absorption) -> Bool {
  any less: Absorption {
    room_gap(room, less) > room_gap(room, added)
      and every band in 0..band_count { less[band].units == added[band].units - gain[band].units }
  }
}

// Taking off any one panel that isn't a design's would widen the gap. `added` is what all of them
// add.
pub spec fn needs_every_panel(room: Room, placements: [Placement], added: Absorption) -> Bool {
  every placement in placements {
    placement.kept == placement.count or any gain: Absorption {
      is_gain_of(room, placement, gain) and would_be_missed(room, gain, added)
    }
  }
}

pub fn is_allowed(room: Room, budget: Budget, placements: [Placement]) -> Bool {
  claim result
    == (spares_protected(room, placements)
      and fits_surfaces(room, placements)
      and keeps_to_permits(room, placements)
      and placements.sum(placement => placement.cost.units) <= budget.units)

  placements.all(placement => is_permitted(room, placement) and is_alone(placement, placements))
    and room.finishes.all(finish => fits_on(finish, placements))
    and placements.sum(placement => placement.cost) <= budget
}

fn is_permitted(room: Room, placement: Placement) -> Bool {
  room.finishes.any(finish => {
    finish.name == placement.surface and finish.permits.any(permit => follows(permit, placement))
  })
}

fn is_alone(placement: Placement, placements: [Placement]) -> Bool {
  placements.count(other => other.surface == placement.surface and other.panel == placement.panel)
    == 1
}

fn follows(permit: PermittedPanel, placement: Placement) -> Bool {
  placement.panel == permit.name
    and placement.count >= 1
    and (permit.max_count is none or permit.max_count is some(most) and placement.count <= most)
    and placement.area == permit.panel.area * placement.count
    and placement.cost == permit.panel.price * placement.count
}

fn fits_on(finish: Finish, placements: [Placement]) -> Bool {
  here = placements.filter(placement => placement.surface == finish.name)
  if finish.is_protected { return here.is_empty() }
  here.sum(placement => placement.area) <= finish.area
}
