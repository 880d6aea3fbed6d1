// What a hall has to pass to be saved. That's more than `room_for` asks, which still has to take
// the halls that earlier versions saved.
import ./catalog { Catalog }
import ./hall { flaw, Hall, Part }
import ./room { room_for }
import ./survey { survey }

// Fails at the hall's first fault. For a revision, `replaces` is the hall as it's saved.
pub fn check_fit_to_save(hall: Hall, catalog: Catalog, replaces: Hall?) {
  claim if succeeds and replaces is some(saved) { restates_protection(saved, hall) }

  // The joins come first, since a wrong one may be why a face's areas don't work out.
  check_no_upended_join(hall.parts)
  check_every_surface_has_area(hall)
  _ = room_for(hall, catalog)  // This fails unless the hall can be estimated.
  if replaces is some(saved) { check_keeps_protection(saved, hall) }
}

// A join is upended if it connects two floors or two ceilings.
fn check_no_upended_join(parts: [Part]) {
  claim succeeds == every part in parts {
    every join in part.joins {
      join.face != join.to_face or join.face is not :floor | :ceiling
    }
  }

  for at, part in parts {
    for join_at, join in part.joins {
      if join.face == join.to_face and join.face is :floor | :ceiling {
        field = "parts[{at}].joins[{join_at}].to_face"
        fail flaw(field, "a {join.face} can't be joined to another {join.face}")
      }
    }
  }
}

fn check_every_surface_has_area(hall: Hall) {
  if survey(hall).areas.find_where(area => area == 0) is some(at) {
    fail flaw("surfaces[{at}].area", "it takes the rest of its face, but nothing is left")
  }
}

spec fn restates_protection(saved: Hall, revised: Hall) -> Bool {
  every surface in revised.surfaces {
    every was in saved.surfaces {
      if was.name == surface.name and was.protected == true { surface.protected is not none }
    }
  }
}

// Fails at the first surface that leaves out `protected`, though it's saved as true for that name.
fn check_keeps_protection(saved: Hall, revised: Hall) {
  claim succeeds == restates_protection(saved, revised)

  for at, surface in revised.surfaces {
    if surface.protected is not none { continue }
    if saved.surfaces.any(was => was.protected == true and was.name == surface.name) {
      fail flaw("surfaces[{at}].protected", "this surface is protected, so say true or false")
    }
  }
}
