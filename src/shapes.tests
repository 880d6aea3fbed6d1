test "a box has three pairs of faces" {
  box: Shape = :box(Cuboid { length: 20, width: 10.1, height: 5 })
  expect box.volume() == 1010
  expect box.area(:floor) == 202 and box.area(:ceiling) == 202
  expect box.area(:front) == 50.5 and box.area(:back) == 50.5
  expect box.area(:left) == 100 and box.area(:right) == 100
  expect box.area(:shell) is none
}

test "a cylinder, and half of one" {
  drum: Shape = :cylinder(Cylinder { radius: 5, height: 2 })
  expect drum.volume() == 157.080
  expect drum.area(:floor) == 78.5398 and drum.area(:wall) == 62.8318 and drum.area(:cut) is none

  apse: Shape = :cylinder(Cylinder { radius: 5, height: 2, half: true })
  expect apse.volume() == 78.540
  expect apse.area(:ceiling) == 39.2699 and apse.area(:wall) == 31.4159 and apse.area(:cut) == 20
}

test "a hemisphere, and half of one" {
  dome: Shape = :dome(Dome { radius: 3, rise: 3 })
  expect dome.volume() == 56.549
  expect dome.area(:floor) == 28.2743 and dome.area(:shell) == 56.5486 and dome.area(:cut) is none

  semi_dome: Shape = :dome(Dome { radius: 3, rise: 3, half: true })
  expect semi_dome.volume() == 28.274
  expect semi_dome.area(:shell) == 28.2743 and semi_dome.area(:cut) == 14.1371
}

test "a shallow dome and a bulging one make up a sphere of radius 5" {
  shallow: Shape = :dome(Dome { radius: 4, rise: 2, half: true })
  bulging: Shape = :dome(Dome { radius: 4, rise: 8, half: true })
  expect shallow.volume() == 27.227 and bulging.volume() == 234.572
  expect shallow.area(:shell) == 31.4159 and bulging.area(:shell) == 125.6637
  expect shallow.area(:cut) == 11.1823 and bulging.area(:cut) == 67.3574
}

test "every shape has a volume, and none of its faces is empty" (shape: Shape, face: Face) {
  expect shape.volume() > 0
  if shape.area(face) is some(area) { expect area > 0 }
}

// Panels are proved to fit the area that's worked out here, so it must never be too large. This
// checks it in whole numbers, with π to 18 places on either side.
fn is_rounded_down(area: SquareMeters?, times_pi: Int, is_half: Bool) -> Bool {
  units = i128((area else return false).units)
  (pi_under, one) = (i128(3_141_592_653_589_793_238), i128(1_000_000_000_000_000_000))
  scale = if is_half { 2 * one } else { one }
  units * scale <= times_pi * (pi_under + 1) and times_pi * pi_under < (units + 1) * scale
}

test "a curved face's area is its true one, rounded down" (a: Length, b: Length, half: Bool) {
  cylinder: Shape = :cylinder(Cylinder { radius: a, height: b, half })
  expect is_rounded_down(cylinder.area(:floor), a.units * a.units, half)
  expect is_rounded_down(cylinder.area(:ceiling), a.units * a.units, half)
  expect is_rounded_down(cylinder.area(:wall), 2 * a.units * b.units, half)

  dome: Shape = :dome(Dome { radius: a, rise: b, half })
  expect is_rounded_down(dome.area(:floor), a.units * a.units, half)
  expect is_rounded_down(dome.area(:shell), a.units * a.units + b.units * b.units, half)
}

test "a semi-dome's volume and cut are the sums of thin slices of it" (
  radius: Length,
  rise: Length,
) {
  // A slice at a depth d under the top has a radius of √(d (diameter - d)). They're thinner at the
  // top, where that changes fastest.
  diameter = (F64(radius).powi(2) + F64(rise).powi(2)) / F64(rise)
  var volume = 0.0, cut = 0.0
  for slice in 0..2000 {
    share = (F64(slice) + 0.5) / 2000.0
    (depth, thickness) = (F64(rise) * share * share, F64(rise) * share / 1000.0)
    squared = depth * (diameter - depth)
    volume += pi * squared / 2.0 * thickness
    cut += 2.0 * squared.sqrt() * thickness
  }

  dome: Shape = :dome(Dome { radius, rise, half: true })
  expect (F64(dome.volume()) - volume).abs() <= 0.0005 + volume * 1e-5
  expect dome.area(:cut) is some(area) and (F64(area) - cut).abs() <= 0.0001 + cut * 1e-4
}
