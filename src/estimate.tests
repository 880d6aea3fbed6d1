import ./catalog { Target }
import ./examples
import ./room { room_for }

// The example's times with 350 people, which were worked out separately.
const friday: [Seconds; band_count] = [4.871, 3.259, 2.221, 1.784, 1.601, 1.337]

// Estimates the example on Friday and again with `people`, against a target of exactly Friday's
// times, after `change`.
fn against_friday(people: Int, change: fn(edit Target)) -> Estimate {
  var hall = examples.hall(), catalog = examples.catalog()
  var target = Target { bands: by_band(band => Range { min: friday[band], max: friday[band] }) }

  change(edit target)
  catalog.put("sermon", :target(target))
  hall.attendances = [hall.attendances[2], hall.attendances[2]]
  hall.attendances[1].name = "other"
  hall.attendances[1].people = people
  estimate(room_for(hall, catalog), no_panels)
}

test "the example is too live, above all when it's empty" {
  bare = estimate(examples.room(), no_panels)
  expect bare.cases.map(case => case.attendance) == ["empty", "evening", "Friday"]
  expect bare.cases[0].seconds == [7.006, 4.314, 2.806, 2.297, 2.053, 1.638]
    and bare.cases[2].seconds == friday
  expect not bare.passes and bare.misses.all(miss => miss.problem is :too_long)
  expect bare.absorption_gap == bare.misses.sum(miss => miss.absorption_gap)
}

test "a time at either end of its range passes" {
  exact = against_friday(350, _ => {})
  expect exact.passes and exact.misses.is_empty() and exact.absorption_gap == 0
}

test "one millisecond in one band fails the design" {
  band = each(0..band_count)
  (shift, problem) =
    each((Seconds.units(1), Problem.too_short), (Seconds.units(-1), Problem.too_long))
  moved = Range { min: friday[band] + shift, max: friday[band] + shift }
  missed = against_friday(350, target => target.bands[band] = moved)
  expect not missed.passes and missed.absorption_gap > 0
  expect missed.misses.map(miss => (miss.hz, miss.problem))
    == [(band_hz[band], problem), (band_hz[band], problem)]
}

test "one attendance fails the design" {
  crowded = against_friday(400, _ => {})
  expect not crowded.passes and crowded.misses.size == band_count
  expect crowded.misses.all(miss => miss.attendance == "other" and miss.problem is :too_short)
}

test "adding a miss's gap just meets its target" {
  room = examples.room()
  miss = estimate(room, no_panels).misses[0]
  expect miss.attendance == "empty" and miss.hz == 125

  var added = no_panels
  added[0] = miss.absorption_gap
  expect estimate(room, added).cases[0].seconds[0] == miss.target.max
  added[0] -= Sabins.units(1)
  expect estimate(room, added).cases[0].seconds[0] > miss.target.max
}

// The claims share `band_hz` with the code, so they'd hold of any pitches.
test "each miss names its band's pitch" {
  expect against_friday(400, _ => {}).misses.map(miss => miss.hz)
    == [125, 250, 500, 1000, 2000, 4000]
}
