import ./catalog { Range, Target }
import ./estimate { estimate, no_panels }
import ./examples { counts_at, Percent }
import ./room { room_for }
import ./shapes { Cuboid }
import ./slots { slots_in }
import ./units { Sabins }

fn expect_spares_removed(room: Room, slots: [Slot], before: [Int]) {
  var counts = copy before
  remove_spares(room, slots, edit counts)
  gap = total_gap(room, added_by(slots, counts))
  expect gap <= total_gap(room, added_by(slots, before))
  for at, count in counts {
    expect 0 <= count <= before[at]
    var fewer = copy counts
    fewer[at] -= 1
    expect count == 0 or total_gap(room, added_by(slots, fewer)) > gap
  }
}

test "removing spares leaves none, adds no panel and never widens the gap" (shares: [Percent; 7]) {
  room = examples.room()
  slots = slots_in(room, 10_000_000)
  expect_spares_removed(room, slots, counts_at(slots, shares))
}

// Its target is just the times that it has.
fn exacting_room() -> Room {
  hall = examples.plastered("cell", :box(Cuboid { length: 3, width: 3, height: 3 }))
  var catalog = examples.catalog()
  times = estimate(room_for(hall, catalog), no_panels).cases[0].seconds
  bands: [Range; 6] = by_band(band => Range { min: times[band], max: times[band] })
  catalog.put("sermon", :target(Target { bands }))
  room_for(hall, catalog)
}

type Gain = Int where -1000 <= it <= 1000

// Each pair of slots cancels out, three panels to seven. The counts are far over any hall's, so
// that sweeps alone would take hours.
test "panels that cancel each other come off quickly" (pairs: [[Gain; 6]; 2]) {
  model = slots_in(examples.room(), 10_000_000)[0]
  var slots = List<Slot>(), counts = List<Int>()
  for gains in pairs {
    for (size, count) in [(7, 3), (-3, 7)] {
      slots.push(Slot { ..model, gain: by_band(band => Sabins.units(gains[band] * size)) })
      counts.push(count * 1_000_000_000)
    }
  }

  expect_spares_removed(exacting_room(), slots, counts)
}
