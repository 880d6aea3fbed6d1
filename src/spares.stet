// Takes the spare panels off a layout, which are those that it can lose without widening its gap.
import ./estimate { total_gap }
import ./layout { added_by, Slot }
import ./room { Absorption, Room }
import ./units { by_band }

// Returns whether the next panel to come off this slot would widen the gap.
pub fn is_needed(room: Room, slot: Slot, added: Absorption) -> Bool {
  total_gap(room, without(added, slot, 1)) > total_gap(room, added)
}

fn without(added: Absorption, slot: Slot, count: Int) -> Absorption {
  by_band(band => added[band] - slot.gain[band] * count)
}

pub fn remove_spares(room: Room, slots: [Slot], edit counts: [Int]) {
  // Taking off one slot's panels can leave another's spare.
  while has_spares(room, slots, counts) { sweep(room, slots, edit counts) }
}

fn has_spares(room: Room, slots: [Slot], counts: [Int]) -> Bool {
  added = added_by(slots, counts)
  for at, slot in slots {
    if counts[at] > 0 and not is_needed(room, slot, added) { return true }
  }

  false
}

// Takes panels off each slot in turn, until its next one is needed. There may be millions, so it
// bisects. The gap is convex, so once one is needed, so are all that would come off after it.
fn sweep(room: Room, slots: [Slot], edit counts: [Int]) {
  var added = added_by(slots, counts)
  for at, slot in slots {
    if counts[at] == 0 or is_needed(room, slot, added) { continue }

    var spare = 1, most = counts[at]
    while spare < most {
      middle = (spare + most) / 2
      if is_needed(room, slot, without(added, slot, middle)) {
        most = middle
      } else {
        spare = middle + 1
      }
    }

    counts[at] -= spare
    added = without(added, slot, spare)
  }
}
