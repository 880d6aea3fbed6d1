// SPEC.md's rules from the architect's side: in terms of the hall that they submitted, the catalog
// and the reply, with no Room in between. Nothing calls these, and main.stet imports them so that
// they're proved.
import ./catalog { Catalog }
import ./estimate { Estimate, estimate, no_panels }
import ./hall { Hall, Surface }
import ./layout { area_on, Budget, Placement }
import ./proposal { propose }
import ./room { room_for }
import ./survey { are_areas_of }
import ./units { band_count }

spec fn is_protected(surface: Surface, catalog: Catalog) -> Bool {
  surface.protected == true
    or (catalog.get(surface.material) is some(:material(material)) and material.protected)
}

pub proof fn nothing_protected_is_covered(hall: Hall, catalog: Catalog, budget: Budget) {
  claim if room_for(hall, catalog) returns room {
    if propose(room, budget) returns proposal {
      every placement in proposal.panels {
        every surface in hall.surfaces {
          if surface.name == placement.surface { not is_protected(surface, catalog) }
        }
      }
    }
  }
}

// The surface permits that many of the panel, whose area and cost are those in the catalog.
spec fn permits(surface: Surface, placement: Placement, catalog: Catalog) -> Bool {
  surface.name == placement.surface
    and (any permit in surface.panels {
      permit.panel == placement.panel
        and 1 <= placement.count <= (permit.max_count else placement.count)
    })
    and catalog.get(placement.panel) is some(:panel(panel))
    and placement.area.units == placement.count * panel.area.units
    and placement.cost.units == placement.count * panel.price.units
}

pub proof fn only_permitted_panels_are_bought(hall: Hall, catalog: Catalog, budget: Budget) {
  claim if room_for(hall, catalog) returns room {
    if propose(room, budget) returns proposal {
      every placement in proposal.panels {
        any surface in hall.surfaces { permits(surface, placement, catalog) }
      }
    }
  }
}

pub proof fn panels_fit_their_surface(hall: Hall, catalog: Catalog, budget: Budget) {
  claim if room_for(hall, catalog) returns room {
    if propose(room, budget) returns proposal {
      are_areas_of(room.areas(), hall) and every at, surface in hall.surfaces {
        area_on(surface.name, proposal.panels) <= room.areas()[at].units
      }
    }
  }
}

// Every time that it shows is in the range of the target that its attendance names.
spec fn meets_targets(estimate: Estimate, hall: Hall, catalog: Catalog) -> Bool {
  estimate.cases.size == hall.attendances.size and every at, attendance in hall.attendances {
    shown = estimate.cases[at]
    shown.attendance == attendance.name
      and shown.people == attendance.people
      and catalog.get(attendance.target) is some(:target(target))
      and every band in 0..band_count {
        target.bands[band].min <= shown.seconds[band] <= target.bands[band].max
      }
  }
}

pub proof fn a_pass_meets_every_target(hall: Hall, catalog: Catalog, budget: Budget) {
  claim if room_for(hall, catalog) returns room {
    if estimate(room, no_panels) returns bare { bare.passes == meets_targets(bare, hall, catalog) }
  }

  claim if room_for(hall, catalog) returns room {
    if propose(room, budget) returns proposal {
      proposal.after.passes == meets_targets(proposal.after, hall, catalog)
    }
  }
}
