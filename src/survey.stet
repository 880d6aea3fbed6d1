// Measures a hall. Parts have no positions, so its joins are what says where they meet.
import ./hall { are_distinct, check_distinct, flaw, Hall, Join, Part, Surface }
import ./shapes { Face }
import ./units { CubicMeters, SquareMeters }

// `areas` has the area of each of the hall's surfaces, in their order.
pub data Survey { volume: CubicMeters, areas: List<SquareMeters> }

// A part's position in the hall's list, and one of its faces.
type FaceId = (Int, Face)

// These specs are in the smallest units of SquareMeters. A face that a shape lacks counts as 0.
spec fn whole(part: Part, face: Face) -> Int {
  // The prover can't rule out a panic in the floats, and a spec in a sum needs a value even then.
  if not (part.shape.area(face) returns _) { return 0 }
  part.shape.area(face)?.units else 0
}

// How much a face loses to one of `joiner`'s joins, on either side of it.
spec fn lost_to(join: Join, joiner: Part, parts: [Part], part: Str, face: Face) -> Int {
  opaque
  other = parts.first_where(each => each.name == join.to) else return 0
  opening = join.area?.units else min(whole(joiner, join.face), whole(other, join.to_face))
  (if joiner.name == part and join.face == face { opening } else { 0 })
    + (if join.to == part and join.to_face == face { opening } else { 0 })
}

spec fn opened_by(joins: [Join], joiner: Part, parts: [Part], part: Str, face: Face) -> Int {
  joins.sum(join => lost_to(join, joiner, parts, part, face))
}

spec fn opened(parts: [Part], part: Str, face: Face) -> Int {
  parts.sum(joiner => opened_by(joiner.joins, joiner, parts, part, face))
}

spec fn is_on(surface: Surface, part: Str, face: Face) -> Bool {
  surface.part == part and surface.face == face
}

// The areas that the architect gave for a face's surfaces.
spec fn given(surfaces: [Surface], part: Str, face: Face) -> Int {
  surfaces.sum(surface => if is_on(surface, part, face) { surface.area?.units else 0 } else { 0 })
}

// The areas that were measured for them.
spec fn covered(surfaces: [Surface], areas: [SquareMeters], part: Str, face: Face) -> Int {
  claim result == 0 or any surface in surfaces { is_on(surface, part, face) }

  last = areas.size - 1
  if last < 0 or last >= surfaces.size { return 0 }
  covered(surfaces, areas[..last], part, face)
    + (if is_on(surfaces[last], part, face) { areas[last].units } else { 0 })
}

// Each surface is on one of the hall's parts. It has the area that was given for it, or else what
// the openings and the given areas leave of its face.
pub spec fn are_areas_of(areas: [SquareMeters], hall: Hall) -> Bool {
  areas.size == hall.surfaces.size and every at, surface in hall.surfaces {
    areas[at] >= 0 and any part in hall.parts {
      rest = whole(part, surface.face)
        - opened(hall.parts, part.name, surface.face)
        - given(hall.surfaces, part.name, surface.face)
      part.name == surface.part and areas[at].units == (surface.area?.units else rest)
    }
  }
}

// No area is made up or lost: a face's surfaces and openings add up to the face. The one exception
// is a square centimeter that the openings leave of a face with no surface.
pub spec fn cover_every_face(areas: [SquareMeters], hall: Hall) -> Bool {
  every part in hall.parts {
    every face: Face {
      covered(hall.surfaces, areas, part.name, face) + opened(hall.parts, part.name, face)
          == whole(part, face)
        or (opened(hall.parts, part.name, face) + 1 == whole(part, face)
          and every surface in hall.surfaces { not is_on(surface, part.name, face) })
    }
  }
}

spec fn left_of(free: Map<FaceId, SquareMeters>, at: Int, face: Face) -> Int {
  free.get((at, face))?.units else 0
}

spec fn none_overdrawn(free: Map<FaceId, SquareMeters>) -> Bool {
  every at: Int {
    every face: Face { left_of(free, at, face) >= 0 }
  }
}

// Curved areas are rounded down, so two halves may leave this much of the face that they stand on.
const speck: SquareMeters = 0.0001

// Fails unless the parts make one room, whose surfaces cover all that encloses it exactly once.
pub fn survey(hall: Hall) -> Survey {
  claim if succeeds { are_distinct(hall.surfaces.map(surface => surface.name)) }
  claim if succeeds { are_areas_of(result.areas, hall) }
  claim if succeeds { cover_every_face(result.areas, hall) }
  claim if succeeds { result.volume == hall.parts.sum(part => part.shape.volume()) }

  check_distinct("parts", hall.parts.map(part => part.name))
  check_distinct("surfaces", hall.surfaces.map(surface => surface.name))

  var free = whole_faces(hall.parts)
  cut_openings(hall.parts, edit free)
  areas = lay_surfaces(hall, edit free)
  for (at, face), area in free {
    is_overlooked = area == speck and not hall.surfaces.any(surface => {
      surface.part == hall.parts[at].name and surface.face == face
    })

    if area > 0 and not is_overlooked {
      fail flaw("parts[{at}]", "{area} m2 of its face {face} has no surface")
    }
  }

  volume = hall.parts.sum(part => part.shape.volume())
  if not can_enclose(areas.sum(), volume) {
    fail flaw("parts", "the joins leave too little surface to enclose the hall")
  }

  Survey { volume, areas }
}

fn whole_faces(parts: [Part]) -> Map<FaceId, SquareMeters> {
  claim every at, part in parts {
    every face: Face { left_of(result, at, face) == whole(part, face) }
  }

  claim none_overdrawn(result)

  var faces = Map<FaceId, SquareMeters>()
  for at, part in parts {
    invariant every i: Int {
      every face: Face {
        left_of(faces, i, face) == if 0 <= i < at { whole(parts[i], face) } else { 0 }
      }
    }

    spec before = faces
    for done, face in Face.all {
      invariant every i: Int {
        every each: Face {
          left_of(faces, i, each)
            == if i == at and Int(each) < done {
              whole(part, each)
            } else {
              left_of(before, i, each)
            }
        }
      }

      if part.shape.area(face) is some(area) { faces[(at, face)] = area }
    }
  }

  faces
}

fn cut_openings(parts: [Part], edit free: Map<FaceId, SquareMeters>) {
  proved require are_distinct(parts.map(part => part.name))
  proved require none_overdrawn(free)
  claim none_overdrawn(free)
  claim if succeeds {
    every i, each in parts {
      every face: Face {
        left_of(free, i, face) == left_of(old free, i, face) - opened(parts, each.name, face)
      }
    }
  }

  for at, part in parts {
    invariant none_overdrawn(free)
    invariant every i, each in parts {
      every face: Face {
        left_of(free, i, face)
          == left_of(old free, i, face)
            - parts[..at].sum(joiner => opened_by(joiner.joins, joiner, parts, each.name, face))
      }
    }

    if at > 0 and part.joins.is_empty() {
      fail flaw("parts[{at}].joins", "each part after the first has to join an earlier one")
    }

    spec before = free
    for join_at, join in part.joins {
      invariant none_overdrawn(free)
      invariant every i, each in parts {
        every face: Face {
          left_of(free, i, face)
            == left_of(before, i, face)
              - opened_by(part.joins[..join_at], part, parts, each.name, face)
        }
      }

      field = "parts[{at}].joins[{join_at}]"
      other = parts[..at].find_where(earlier => earlier.name == join.to)
        else fail flaw("{field}.to", "no earlier part has that name")
      near = face_area(part, join.face, "{field}.face")
      far = face_area(parts[other], join.to_face, "{field}.to_face")
      opening = join.area else min(near, far)
      prove parts.first_where(each => each.name == join.to) == parts[other]
      prove every i, each in parts {
        every face: Face {
          lost_to(join, part, parts, each.name, face)
            == (if i == at and face == join.face { opening.units } else { 0 })
              + (if i == other and face == join.to_face { opening.units } else { 0 })
        }
      }

      prove every each in parts {
        every face: Face {
          opened_by(part.joins[..join_at + 1], part, parts, each.name, face)
            == opened_by(part.joins[..join_at], part, parts, each.name, face)
              + lost_to(join, part, parts, each.name, face)
        }
      }

      use_up(edit free, (at, join.face), opening, field)
      use_up(edit free, (other, join.to_face), opening, field)
    }
  }
}

// Returns each surface's area. One that takes the rest of a face may come anywhere in the list.
fn lay_surfaces(hall: Hall, edit free: Map<FaceId, SquareMeters>) -> List<SquareMeters> {
  proved require are_distinct(hall.parts.map(part => part.name))
  proved require none_overdrawn(free)
  claim none_overdrawn(free)
  claim if succeeds {
    result.size == hall.surfaces.size and every at, surface in hall.surfaces {
      result[at] >= 0 and any i, part in hall.parts {
        rest = left_of(old free, i, surface.face) - given(hall.surfaces, part.name, surface.face)
        part.name == surface.part and result[at].units == (surface.area?.units else rest)
      }
    }
  }

  claim if succeeds {
    every i, part in hall.parts {
      every face: Face {
        left_of(free, i, face)
          == left_of(old free, i, face) - covered(hall.surfaces, result, part.name, face)
      }
    }
  }

  var faces = List<FaceId>()
  for at, surface in hall.surfaces {
    invariant faces.size == at and every done, (i, face) in faces {
      0 <= i < hall.parts.size and is_on(hall.surfaces[done], hall.parts[i].name, face)
    }

    invariant every i, part in hall.parts {
      every face: Face {
        left_of(free, i, face)
          == left_of(old free, i, face) - given(hall.surfaces[..at], part.name, face)
      }
    }

    part = hall.parts.find_where(part => part.name == surface.part)
      else fail flaw("surfaces[{at}].part", "no part has that name")
    _ = face_area(hall.parts[part], surface.face, "surfaces[{at}].face")
    if surface.area is some(area) {
      use_up(edit free, (part, surface.face), area, "surfaces[{at}]")
    }

    faces.push((part, surface.face))
  }

  spec rests = free
  var areas = List<SquareMeters>()
  for at, surface in hall.surfaces {
    invariant none_overdrawn(free)
    invariant every id: FaceId { free.get(id) is none or free.get(id) == rests.get(id) }
    invariant areas.size == at and every done, area in areas {
      area >= 0
        and area.units
          == (hall.surfaces[done].area?.units else left_of(rests, faces[done].0, faces[done].1))
    }

    invariant every i, part in hall.parts {
      every face: Face {
        left_of(free, i, face) + covered(hall.surfaces, areas, part.name, face)
          == left_of(rests, i, face) + given(hall.surfaces[..at], part.name, face)
      }
    }

    area = surface.area
      else free.swap_remove(faces[at])
      else fail flaw("surfaces[{at}].area", "another surface already takes the rest of that face")
    areas.push(area)
  }

  areas
}

fn face_area(part: Part, face: Face, field: Str) -> SquareMeters {
  part.shape.area(face) else fail flaw(field, "that part's shape has no face {face}")
}

fn use_up(edit free: Map<FaceId, SquareMeters>, id: FaceId, area: SquareMeters, field: Str) {
  claim if none_overdrawn(old free) { none_overdrawn(free) }
  claim if succeeds {
    every at: Int {
      every face: Face {
        left_of(free, at, face)
          == left_of(old free, at, face) - (if (at, face) == id { area.units } else { 0 })
      }
    }
  }

  edit left = free.get(id) else panic("the caller found this face")
  if area > left {
    fail flaw(field, "needs {area} m2, but the face {id.1} has {left} m2 left")
  }

  left -= area
}

// No solid has less surface than a sphere, for which S³ = 113 V². Half of that allows for rounding.
fn can_enclose(area: SquareMeters, volume: CubicMeters) -> Bool {
  F64(area).powi(3) >= 56.0 * F64(volume).powi(2)
}
