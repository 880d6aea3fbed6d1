// A layout as the search sees it: a slot for each permit that can be used, and a count for each
// slot.
import ./layout { absorption_from, Budget, is_gain_of, Layout, Placement }
import ./room { absorbed, Absorption, PermittedPanel, Room }
import ./units { Band, band_count, by_band, Money, SquareMeters }

// A permit that can be used. The search chooses a count for each, which includes any kept panels.
pub data Slot {
  finish: Size,  // Its position in the room's list.
  permit: PermittedPanel,
  kept: Int?,        // As in a Placement.
  most: Int,         // How many there could be if nothing were added to any other slot.
  gain: Absorption,  // What one panel adds. It's negative where it hides something more absorbent.
}

pub fn Slot.least(self) -> Int { @kept else 0 }

// It's one of the room's permits, and has that panel's true gain.
pub spec fn Slot.is_in(self, room: Room) -> Bool {
  @finish < room.finishes.size
    and room.finishes[@finish].permits.has(@permit)
    and every band in 0..band_count {
      hidden = room.finishes[@finish].absorption[band]
      @gain[band].units
        == @permit.panel.area.units * (@permit.panel.absorption[band].units - hidden.units)
    }
}

// `kept` has to be allowed in this room, on this budget.
pub fn slots_in(room: Room, budget: Budget, kept: Layout? = none) -> List<Slot> {
  claim every slot in result { slot.is_in(room) }

  lines = kept?.placements else []
  unspent = budget - lines.sum(line => line.cost)
  var slots = List<Slot>()
  for at, finish in room.finishes {
    if finish.is_protected { continue }
    here = lines.filter(line => line.surface == finish.name)
    bare = finish.area - here.sum(line => line.area)
    for permit in finish.permits {
      panel = permit.panel
      least = here.first_where(line => line.panel == permit.name)?.count else 0
      var most = least + bare.units / panel.area.units
      if permit.max_count is some(count) { most = min(most, count) }
      if panel.price > 0 { most = min(most, least + unspent.units / panel.price.units) }

      gain: Absorption = by_band(band => {
        absorbed(panel.area, panel.absorption[band]) - absorbed(panel.area, finish.absorption[band])
      })

      if most > 0 {
        slots.push(Slot { finish: at, permit, kept: kept.map(_ => least), most, gain })
      }
    }
  }

  slots
}

// `counts` has a count for each slot, here and below. This adds up the first `size` of them.
spec fn total_gain(slots: [Slot], counts: [Int], size: Int, band: Band) -> Int {
  if size <= 0 or size > slots.size or size > counts.size { return 0 }
  total_gain(slots, counts, size - 1, band) + slots[size - 1].gain[band].units * counts[size - 1]
}

pub fn placements_for(room: Room, slots: [Slot], counts: [Int]) -> List<Placement> {
  proved require every slot in slots { slot.is_in(room) }
  claim every band in 0..band_count {
    result.sum(placement => absorption_from(room, placement, band))
      == total_gain(slots, counts, slots.size, band)
  }

  claim every placement in result {
    placement.kept == placement.count or any at, slot in slots {
      counts[at] != slot.least() and is_gain_of(room, placement, slot.gain)
    }
  }

  var placements = List<Placement>()
  for at, slot in slots {
    invariant every band in 0..band_count {
      placements.sum(placement => absorption_from(room, placement, band))
        == total_gain(slots, counts, at, band)
    }

    count = counts[at]
    if count == 0 { continue }
    placements.push(Placement {
      surface: room.finishes[slot.finish].name,
      panel: slot.permit.name,
      count,
      area: slot.permit.panel.area * count,
      cost: slot.permit.panel.price * count,
      kept: slot.kept,
    })
  }

  placements
}

pub fn added_by(slots: [Slot], counts: [Int]) -> Absorption {
  claim every band in 0..band_count {
    result[band].units == total_gain(slots, counts, slots.size, band)
  }

  var added: Absorption = [0; band_count]
  for at, slot in slots {
    for band in 0..band_count { added[band] += slot.gain[band] * counts[at] }
  }

  added
}

pub fn cost_of(slots: [Slot], counts: [Int]) -> Money {
  var cost: Money = 0
  for at, slot in slots { cost += slot.permit.panel.price * counts[at] }
  cost
}

// Returns the area that's still bare on each surface that has a slot, by the surface's position.
pub fn space_left(room: Room, slots: [Slot], counts: [Int]) -> Map<Size, SquareMeters> {
  var space = Map<Size, SquareMeters>()
  for at, slot in slots {
    edit left = space.get_or_insert(slot.finish, room.finishes[slot.finish].area)
    left -= slot.permit.panel.area * counts[at]
  }

  space
}

// Returns whether the slots that share a surface fit on it together.
pub fn has_space_for(room: Room, slots: [Slot], counts: [Int]) -> Bool {
  space_left(room, slots, counts).all((_, left) => left >= 0)
}
