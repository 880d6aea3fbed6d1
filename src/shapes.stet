// The solids that a hall is built from, and their volumes and faces.
import json { Json }
import math { pi }
import ./units { CubicMeters, Meters, SquareMeters }

pub type Length = Meters where 0.1 <= it <= 200

// The length runs from the front wall to the back wall.
pub data Cuboid is Json { length: Length, width: Length, height: Length }

// It stands upright. A half is cut down the middle, as for an apse.
pub data Cylinder is Json { radius: Length, height: Length, half: Bool = false }

// A cap of a sphere, with the radius of its base. It's a hemisphere if the rise equals the radius.
pub data Dome is Json { radius: Length, rise: Length, half: Bool = false }

pub type Shape = box(Cuboid) | cylinder(Cylinder) | dome(Dome)
pub Shape is Json { tag = :member("type") }

// A dome's `floor` is its base, and `cut` is the flat side of a half.
pub type Face = floor | ceiling | front | back | left | right | wall | shell | cut

pub fn Shape.volume(self) -> CubicMeters {
  volume = match self {
    :box(box) => F64(box.length) * F64(box.width) * F64(box.height)
    :cylinder(cylinder) => share(cylinder.half) * circle(cylinder.radius) * F64(cylinder.height)
    :dome(dome) => {
      rise = F64(dome.rise)
      share(dome.half) * rise * (3.0 * circle(dome.radius) + pi * rise * rise) / 6.0
    }
  }

  CubicMeters.from_float(volume, :half_up) else panic("lengths are limited")
}

// Returns none if the shape has no such face.
pub fn Shape.area(self, face: Face) -> SquareMeters? {
  claim if result is some(area) { area >= 0 }

  match self {
    :box(box) => box.area(face)
    :cylinder(cylinder) => cylinder.area(face)
    :dome(dome) => dome.area(face)
  }
}

fn Cuboid.area(self, face: Face) -> SquareMeters? {
  match face {
    :floor | :ceiling => rectangle(@length, @width)
    :front | :back => rectangle(@width, @height)
    :left | :right => rectangle(@length, @height)
    :wall | :shell | :cut => none
  }
}

fn Cylinder.area(self, face: Face) -> SquareMeters? {
  match face {
    :floor | :ceiling => rounded_down(share(@half) * circle(@radius))
    :wall => rounded_down(share(@half) * 2.0 * pi * F64(@radius) * F64(@height))
    :cut if @half => rectangle(@radius, @height) * 2
    else => none
  }
}

fn Dome.area(self, face: Face) -> SquareMeters? {
  match face {
    :floor => rounded_down(share(@half) * circle(@radius))
    :shell => rounded_down(share(@half) * (circle(@radius) + circle(@rise)))
    :cut if @half => rounded_down(@cross_section())
    else => none
  }
}

// The segment of the sphere's great circle that lies above the base.
fn Dome.cross_section(self) -> F64 {
  (radius, rise) = (F64(@radius), F64(@rise))
  sphere_radius = (radius * radius + rise * rise) / (2.0 * rise)
  center_depth = sphere_radius - rise
  sphere_radius * sphere_radius * radius.atan2(center_depth) - center_depth * radius
}

fn share(is_half: Bool) -> F64 {
  if is_half { 0.5 } else { 1.0 }
}

fn circle(radius: Length) -> F64 { pi * F64(radius) * F64(radius) }

fn rectangle(a: Length, b: Length) -> SquareMeters { SquareMeters.units(a.units * b.units) }

type CurvedArea = SquareMeters where it >= 0

// Rounding up could make room for a panel that doesn't fit.
fn rounded_down(area: F64) -> CurvedArea {
  SquareMeters.from_float(area, :down) else panic("lengths are limited")
}
