// Takes the spare panels off a layout, which are those that it can lose without widening its gap.
// A design's panels stay, spare or not.
import ./estimate { total_gap }
import ./layout { would_be_missed }
import ./room { Absorption, Room }
import ./slots { added_by, Slot }
import ./units { by_band }

// Returns whether the next panel to come off this slot would widen the gap.
fn is_needed(room: Room, slot: Slot, added: Absorption) -> Bool {
  claim if result { would_be_missed(room, slot.gain, added) }

  total_gap(room, without(added, slot, 1)) > total_gap(room, added)
}

fn without(added: Absorption, slot: Slot, count: Int) -> Absorption {
  by_band(band => added[band] - slot.gain[band] * count)
}

// It can take a few sweeps to show a pattern that can be repeated.
const tries_per_pattern = 3

// Taking off one slot's panels can leave another's spare. Where panels cancel each other within a
// narrow target, a sweep takes off just a few of each, out of what may be millions. So after each
// sweep this leaps, by taking off as many again as have come off since `earlier`. The leaps double
// for as long as they don't widen the gap.
pub fn remove_spares(room: Room, slots: [Slot], edit counts: List<Int>) {
  claim if added_by(slots, counts) returns added {
    every at, slot in slots {
      counts[at] == slot.least() or would_be_missed(room, slot.gain, added)
    }
  }

  var earlier = copy counts, failed_leaps = 0
  while has_spares(room, slots, counts) {
    sweep(room, slots, edit counts)

    var leap =
      List.filled_by(slots.size, at => max(2 * counts[at] - earlier[at], slots[at].least()))
    sweep(room, slots, edit leap)
    if total_gap(room, added_by(slots, leap)) <= total_gap(room, added_by(slots, counts)) {
      counts = leap
    } else {
      failed_leaps += 1
      if failed_leaps % tries_per_pattern == 0 { earlier = counts }
    }
  }
}

fn has_spares(room: Room, slots: [Slot], counts: [Int]) -> Bool {
  added = added_by(slots, counts)
  for at, slot in slots {
    if counts[at] != slot.least() and not is_needed(room, slot, added) { return true }
  }

  false
}

// Takes panels off each slot in turn, until its next one is needed. There may be millions, so it
// bisects. The gap is convex, so once one is needed, so are all that would come off after it.
fn sweep(room: Room, slots: [Slot], edit counts: [Int]) {
  var added = added_by(slots, counts)
  for at, slot in slots {
    if counts[at] == slot.least() or is_needed(room, slot, added) { continue }

    var spare = 1, most = counts[at] - slot.least()
    while spare < most {
      middle = (spare + most) / 2
      if is_needed(room, slot, without(added, slot, middle)) {
        most = middle
      } else {
        spare = middle + 1
      }
    }

    counts[at] -= spare
    added = without(added, slot, spare)
  }
}
