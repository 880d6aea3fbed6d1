// A hall that has been measured and looked up in the catalog, which is all that's needed to
// estimate it and price its panels. It's made for each request, so it always has the catalog's
// current values.
import error
import ./catalog { Catalog, Coefficient, Kind, Panel, Target }
import ./hall { are_distinct, Attendance, check_distinct, Count, flaw, Hall, Surface }
import ./reverberation { Enclosure, Window }
import ./survey { are_areas_of, cover_every_face, survey }
import ./tax { TaxPercent }
import ./units { band_count, by_band, Sabins, SquareMeters }

pub type Absorption = [Sabins; band_count]

pub type Room {
  pub readonly enclosure: Enclosure,
  pub readonly finishes: List<Finish>,  // One for each of the hall's surfaces.
  pub readonly cases: List<Case>,       // One for each of its attendances.
  pub readonly tax_percent: TaxPercent?,
}
  // A reply refers to these by name.
  claim are_distinct(@cases.map(case => case.attendance.name))
  claim are_distinct(@finishes.map(finish => finish.name))
  claim every finish in @finishes { are_distinct(finish.permits.map(permit => permit.name)) }

pub type FinishArea = SquareMeters where it >= 0

pub data Finish {
  name: Text,
  area: FinishArea,
  absorption: [Coefficient; band_count],
  is_protected: Bool,
  permits: List<PermittedPanel>,
}

pub data PermittedPanel { name: Text, panel: Panel, max_count: Count? }

// `absorption` is that of the surfaces and the people, with no panels.
pub data Case {
  attendance: Attendance,
  target: Target,
  absorption: Absorption,
  windows: [Window; band_count],
}

// A finish has its surface's name and permits, and the catalog's values for its material and those
// panels. It's protected if either the architect or the catalog says so.
spec fn is_finish_of(finish: Finish, surface: Surface, catalog: Catalog) -> Bool {
  finish.name == surface.name
    and catalog.get(surface.material) is some(:material(material))
    and finish.absorption == material.absorption
    and finish.is_protected == (surface.protected == true or material.protected)
    and finish.permits.size == surface.panels.size
    and every at, permit in surface.panels {
      finish.permits[at].name == permit.panel
        and finish.permits[at].max_count == permit.max_count
        and catalog.get(permit.panel) is some(:panel(panel))
        and finish.permits[at].panel == panel
    }
}

spec fn is_absorbed_by(absorption: Absorption, finishes: [Finish]) -> Bool {
  every band in 0..band_count {
    absorption[band].units
      == finishes.sum(finish => finish.area.units * finish.absorption[band].units)
  }
}

// A case has its attendance's target, the windows for that, and the absorption of its people and
// the surfaces.
spec fn is_case_of(
  case: Case,
  attendance: Attendance,
  enclosure: Enclosure,
  by_surfaces: Absorption,
  catalog: Catalog,
) -> Bool {
  case.attendance == attendance
    and catalog.get(attendance.target) is some(:target(target))
    and case.target == target
    and catalog.get(attendance.occupant) is some(:occupant(occupant))
    and every band in 0..band_count {
      by_people = attendance.people * occupant.absorption[band].units * 10_000  // 3 places to 7
      case.absorption[band].units == by_surfaces[band].units + by_people
        and case.windows[band].is_for(enclosure, band, target.bands[band])
    }
}

pub spec fn Room.areas(self) -> [SquareMeters] {
  @finishes.map(finish => SquareMeters.units(finish.area.units))
}

// Everything in the room but its volume comes from this hall and this catalog. Only a function's
// own claim can add up the parts' volumes, since a spec can't suppose that those calls return.
pub spec fn Room.is_of(self, hall: Hall, catalog: Catalog) -> Bool {
  catalog.get(hall.formula) is some(:formula(formula))
    and @enclosure.formula == formula
    and @tax_percent == hall.tax_percent
    and @enclosure.area.units == @finishes.sum(finish => finish.area.units)
    and are_areas_of(@areas(), hall)
    and cover_every_face(@areas(), hall)
    and @finishes.size == hall.surfaces.size
    and (every at, surface in hall.surfaces { is_finish_of(@finishes[at], surface, catalog) })
    and @cases.size == hall.attendances.size
    and any by_surfaces: Absorption {
      is_absorbed_by(by_surfaces, @finishes) and every at, attendance in hall.attendances {
        is_case_of(@cases[at], attendance, @enclosure, by_surfaces, catalog)
      }
    }
}

// Each permit is a dimension of the search for a proposal.
const max_permits = 100

// Fails with 400 if the hall contradicts itself, and with 409 if the catalog lacks what it names.
pub fn room_for(hall: Hall, catalog: Catalog) -> Room {
  claim if succeeds { result.is_of(hall, catalog) }
  claim if succeeds {
    result.enclosure.volume == hall.parts.sum(part => part.shape.volume())
  }

  measured = survey(hall)
  check_distinct("attendances", hall.attendances.map(attendance => attendance.name))
  if hall.surfaces.sum(surface => surface.panels.size) > max_permits {
    fail flaw("surfaces", "may permit at most {max_permits} panels between them")
  }

  some(:formula(formula)) = catalog.get(hall.formula) else fail not_in_catalog("formula", :formula)
  enclosure = Enclosure { formula, volume: measured.volume, area: measured.areas.sum() }

  var finishes = List<Finish>()
  for at, surface in hall.surfaces {
    invariant finishes.size == at
    invariant every done in 0..at {
      is_finish_of(finishes[done], hall.surfaces[done], catalog)
        and finishes[done].area == measured.areas[done]
        and are_distinct(finishes[done].permits.map(permit => permit.name))
    }

    invariant finishes.sum(finish => finish.area.units)
      == measured.areas[..at].sum(area => area.units)

    finishes.push(finish_for(surface, measured.areas[at], catalog, "surfaces[{at}]"))
  }

  by_surfaces: Absorption = by_band(band => {
    finishes.sum(finish => absorbed(finish.area, finish.absorption[band]))
  })

  prove is_absorbed_by(by_surfaces, finishes)
  var cases = List<Case>()
  for at, attendance in hall.attendances {
    invariant cases.size == at
    invariant every done in 0..at {
      is_case_of(cases[done], hall.attendances[done], enclosure, by_surfaces, catalog)
    }

    cases.push(case_for(attendance, enclosure, by_surfaces, catalog, "attendances[{at}]"))
  }

  prove finishes.map(finish => SquareMeters.units(finish.area.units)) == measured.areas
  Room { enclosure, finishes, cases, tax_percent: hall.tax_percent }
}

fn finish_for(surface: Surface, area: SquareMeters, catalog: Catalog, field: Str) -> Finish {
  claim if succeeds {
    is_finish_of(result, surface, catalog) and result.area == area
  }

  claim if succeeds { are_distinct(result.permits.map(permit => permit.name)) }

  some(:material(material)) =
    catalog.get(surface.material) else fail not_in_catalog("{field}.material", :material)

  check_distinct("{field}.panels", surface.panels.map(permit => permit.panel))
  var permits = List<PermittedPanel>()
  for at, permit in surface.panels {
    some(:panel(panel)) =
      catalog.get(permit.panel) else fail not_in_catalog("{field}.panels[{at}].panel", :panel)
    permits.push(PermittedPanel { name: permit.panel, panel, max_count: permit.max_count })
  }

  is_protected = surface.protected == true or material.protected
  Finish { name: surface.name, area, absorption: material.absorption, is_protected, permits }
}

fn case_for(
  attendance: Attendance,
  enclosure: Enclosure,
  by_surfaces: Absorption,
  catalog: Catalog,
  field: Str,
) -> Case {
  claim if succeeds {
    is_case_of(result, attendance, enclosure, by_surfaces, catalog)
  }

  some(:occupant(occupant)) =
    catalog.get(attendance.occupant) else fail not_in_catalog("{field}.occupant", :occupant)
  some(:target(target)) =
    catalog.get(attendance.target) else fail not_in_catalog("{field}.target", :target)

  absorption: Absorption = by_band(band => {
    by_people = Sabins.from_decimal(occupant.absorption[band] * attendance.people, :down)
      else panic("a crowd's size is limited")
    by_surfaces[band] + by_people
  })

  windows: [Window; band_count] = by_band(band => enclosure.window(band, target.bands[band]))
  Case { attendance, target, absorption, windows }
}

pub fn absorbed(area: SquareMeters, coefficient: Coefficient) -> Sabins {
  Sabins.units(area.units * coefficient.units)
}

fn not_in_catalog(field: Str, kind: Kind) -> error.Error {
  error.with_field(
    error.conflict("the catalog has no {kind} of that name", code: "not_in_catalog"),
    field,
  )
}
