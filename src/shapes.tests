test "a box has three pairs of faces" {
  box: Shape = :box(Cuboid { length: 20, width: 10.1, height: 5 })
  expect box.volume() == 1010
  expect box.area(:floor) == 202 and box.area(:ceiling) == 202
  expect box.area(:front) == 50.5 and box.area(:back) == 50.5
  expect box.area(:left) == 100 and box.area(:right) == 100
  expect box.area(:shell) is none
}

test "a cylinder, and half of one" {
  drum: Shape = :cylinder(Cylinder { radius: 5, height: 2 })
  expect drum.volume() == 157.080
  expect drum.area(:floor) == 78.5398 and drum.area(:wall) == 62.8318 and drum.area(:cut) is none

  apse: Shape = :cylinder(Cylinder { radius: 5, height: 2, half: true })
  expect apse.volume() == 78.540
  expect apse.area(:ceiling) == 39.2699 and apse.area(:wall) == 31.4159 and apse.area(:cut) == 20
}

test "a hemisphere, and half of one" {
  dome: Shape = :dome(Dome { radius: 3, rise: 3 })
  expect dome.volume() == 56.549
  expect dome.area(:floor) == 28.2743 and dome.area(:shell) == 56.5486 and dome.area(:cut) is none

  semi_dome: Shape = :dome(Dome { radius: 3, rise: 3, half: true })
  expect semi_dome.volume() == 28.274
  expect semi_dome.area(:shell) == 28.2743 and semi_dome.area(:cut) == 14.1371
}

test "a shallow dome and a bulging one make up a sphere of radius 5" {
  shallow: Shape = :dome(Dome { radius: 4, rise: 2, half: true })
  bulging: Shape = :dome(Dome { radius: 4, rise: 8, half: true })
  expect shallow.volume() == 27.227 and bulging.volume() == 234.572
  expect shallow.area(:shell) == 31.4159 and bulging.area(:shell) == 125.6637
  expect shallow.area(:cut) == 11.1823 and bulging.area(:cut) == 67.3574
}

test "every shape has a volume, and none of its faces is empty" (shape: Shape, face: Face) {
  expect shape.volume() > 0
  if shape.area(face) is some(area) { expect area > 0 }
}
