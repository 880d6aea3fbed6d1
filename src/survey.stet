// Measures a hall. Parts have no positions, so its joins are what says where they meet.
import ./hall { are_distinct, check_distinct, flaw, Hall, Part }
import ./shapes { Face }
import ./units { CubicMeters, SquareMeters }

// `areas` has the area of each of the hall's surfaces, in their order.
pub data Survey { volume: CubicMeters, areas: List<SquareMeters> }

// A part's position in the hall's list, and one of its faces.
type FaceId = (Int, Face)

// Fails unless the parts make one room, whose surfaces cover all that encloses it exactly once.
pub fn survey(hall: Hall) -> Survey {
  claim if succeeds { are_distinct(hall.surfaces.map(surface => surface.name)) }
  claim if succeeds { result.areas.size == hall.surfaces.size }

  check_distinct("parts", hall.parts.map(part => part.name))
  check_distinct("surfaces", hall.surfaces.map(surface => surface.name))

  var free = whole_faces(hall.parts)
  cut_openings(hall.parts, edit free)
  areas = lay_surfaces(hall, edit free)
  for (at, face), area in free {
    if area > 0 {
      fail flaw("parts[{at}]", "{area} m2 of its face {face} has no surface")
    }
  }

  volume = hall.parts.sum(part => part.shape.volume())
  if not can_enclose(areas.sum(), volume) {
    fail flaw("parts", "the joins leave too little surface to enclose the hall")
  }

  Survey { volume, areas }
}

fn whole_faces(parts: [Part]) -> Map<FaceId, SquareMeters> {
  var faces = Map<FaceId, SquareMeters>()
  for at, part in parts {
    for face in Face.all {
      if part.shape.area(face) is some(area) { faces[(at, face)] = area }
    }
  }

  faces
}

fn cut_openings(parts: [Part], edit free: Map<FaceId, SquareMeters>) {
  for at, part in parts {
    if at > 0 and part.joins.is_empty() {
      fail flaw("parts[{at}].joins", "each part after the first has to join an earlier one")
    }

    for join_at, join in part.joins {
      field = "parts[{at}].joins[{join_at}]"
      other = parts[..at].find_where(earlier => earlier.name == join.to)
        else fail flaw("{field}.to", "no earlier part has that name")
      near = face_area(part, join.face, "{field}.face")
      far = face_area(parts[other], join.to_face, "{field}.to_face")
      opening = join.area else min(near, far)
      use_up(edit free, (at, join.face), opening, field)
      use_up(edit free, (other, join.to_face), opening, field)
    }
  }
}

// Returns each surface's area. One that takes the rest of a face may come anywhere in the list.
fn lay_surfaces(hall: Hall, edit free: Map<FaceId, SquareMeters>) -> List<SquareMeters> {
  var faces = List<FaceId>()
  for at, surface in hall.surfaces {
    part = hall.parts.find_where(part => part.name == surface.part)
      else fail flaw("surfaces[{at}].part", "no part has that name")
    _ = face_area(hall.parts[part], surface.face, "surfaces[{at}].face")
    if surface.area is some(area) {
      use_up(edit free, (part, surface.face), area, "surfaces[{at}]")
    }

    faces.push((part, surface.face))
  }

  var areas = List<SquareMeters>()
  for at, surface in hall.surfaces {
    area = surface.area
      else free.swap_remove(faces[at])
      else fail flaw("surfaces[{at}].area", "another surface already takes the rest of that face")
    areas.push(area)
  }

  areas
}

fn face_area(part: Part, face: Face, field: Str) -> SquareMeters {
  part.shape.area(face) else fail flaw(field, "that part's shape has no face {face}")
}

fn use_up(edit free: Map<FaceId, SquareMeters>, id: FaceId, area: SquareMeters, field: Str) {
  edit left = free.get(id) else panic("the caller found this face")
  if area > left {
    fail flaw(field, "needs {area} m2, but the face {id.1} has {left} m2 left")
  }

  left -= area
}

// No solid has less surface than a sphere, for which S³ = 113 V². Half of that allows for rounding.
fn can_enclose(area: SquareMeters, volume: CubicMeters) -> Bool {
  F64(area).powi(3) >= 56.0 * F64(volume).powi(2)
}
