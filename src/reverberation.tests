import ./catalog { Method, TargetTime }

const still_air = Formula { method: :sabine, constant: 0.161, air: [0; 6] }

fn enclosure(formula: Formula) -> Enclosure { Enclosure { formula, volume: 1000, area: 700 } }

test "Sabine's time is 0.161 V / A" {
  expect enclosure(still_air).time(0, 100) == 1.610
  expect enclosure(Formula { ..still_air, constant: 0.163 }).time(0, 300) == 0.543
}

test "Eyring's time is shorter, and falls to 0 when everything absorbs" {
  eyring = enclosure(Formula { ..still_air, method: :eyring })
  expect eyring.time(0, 350) == 0.332  // 161 / (700 ln 2)
  expect eyring.time(0, 700) == 0 and eyring.time(0, 900) == 0
}

test "the air adds 4mV in its own band" {
  formula = Formula { ..still_air, air: [0, 0, 0, 0, 0, 0.005] }
  expect enclosure(formula).time(4, 80) == 2.013 and enclosure(formula).time(5, 80) == 1.610
  expect enclosure(Formula { ..formula, method: :eyring }).time(5, 350) == 0.319
}

type Side = Int where 1 <= it <= 1000

fn cube_of(formula: Formula, side: Side) -> Enclosure {
  Enclosure { formula, volume: CubicMeters(side.pow(3)), area: SquareMeters(6 * side * side) }
}

// Absorption, in thousandths of a hall's area. A crowd can take it past the whole.
type Share = Int where 1 <= it <= 2000

// The proof of a window only covers its two ends, so this is what vouches for the rest of it.
test "more absorption never lengthens a time" (
  formula: Formula,
  side: Side,
  band: Band,
  share: Share,
) {
  cube = cube_of(formula, side)
  absorption = Sabins.units(cube.area.units * share)
  for power in 0..16 {
    more = absorption + Sabins.units(10.pow(power))
    expect cube.time(band, more) <= cube.time(band, absorption)
  }
}

test "a window ends just where the time leaves the range" (
  formula: Formula,
  side: Side,
  band: Band,
  a: TargetTime,
  b: TargetTime,
  share: Share,
) {
  cube = cube_of(formula, side)
  range = Range { min: min(a, b), max: max(a, b) }
  window = cube.window(band, range)
  step = Sabins.units(1)
  anywhere = Sabins.units(cube.area.units * share)
  for absorption in [window.least - step, window.least, window.most, window.most + step, anywhere] {
    // A hall's surfaces absorb at least a thousandth of the sound.
    if absorption.units < cube.area.units { continue }
    is_met = range.min <= cube.time(band, absorption) <= range.max
    expect is_met == (window.gap(absorption) == 0)
  }
}

test "there's a window for the largest hall and the shortest target" (method: Method) {
  formula = Formula { ..still_air, method, constant: 0.3 }
  largest = Enclosure { formula, volume: 1_256_637_062, area: 25_000_000 }  // 50 full cylinders
  expect largest.time(0, ample_absorption) < 0.1
}
