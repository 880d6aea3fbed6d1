// SPEC.md's rules from the architect's side: in terms of the hall that they submitted, the catalog
// and the reply, with no Room in between. Nothing calls these, and main.stet imports them so that
// they're proved.
import ./catalog { Catalog }
import ./design { are_placed_as, Design, design_for, Line, Lines }
import ./estimate { Estimate, estimate, no_panels }
import ./hall { Hall, Surface }
import ./layout { area_on, Budget, keeps_to_permits, Layout, Placement }
import ./proposal { build_on, propose }
import ./room { Room, room_for }
import ./survey { are_areas_of }
import ./units { band_count, SquareMeters }
import ./verdict { judge }

spec fn is_protected(surface: Surface, catalog: Catalog) -> Bool {
  surface.protected == true
    or (catalog.get(surface.material) is some(:material(material)) and material.protected)
}

pub proof fn nothing_protected_is_covered(
  hall: Hall,
  catalog: Catalog,
  budget: Budget,
  kept: Layout?,
) {
  claim if room_for(hall, catalog) returns room {
    if propose(room, budget, kept: kept) returns proposal {
      every placement in proposal.panels {
        every surface in hall.surfaces {
          if surface.name == placement.surface { not is_protected(surface, catalog) }
        }
      }
    }
  }
}

// The surface permits that many of the panel, whose area and cost are those in the catalog.
spec fn permits(surface: Surface, placement: Placement, catalog: Catalog) -> Bool {
  surface.name == placement.surface
    and (any permit in surface.panels {
      permit.panel == placement.panel
        and 1 <= placement.count <= (permit.max_count else placement.count)
    })
    and catalog.get(placement.panel) is some(:panel(panel))
    and placement.area.units == placement.count * panel.area.units
    and placement.cost.units == placement.count * panel.price.units
}

proof fn permits_are_the_halls(placements: [Placement], room: Room, hall: Hall, catalog: Catalog) {
  require room.is_of(hall, catalog), keeps_to_permits(room, placements)
  claim every placement in placements {
    any surface in hall.surfaces { permits(surface, placement, catalog) }
  }
}

pub proof fn only_permitted_panels_are_bought(
  hall: Hall,
  catalog: Catalog,
  budget: Budget,
  kept: Layout?,
) {
  claim if room_for(hall, catalog) returns room {
    if propose(room, budget, kept: kept) returns proposal {
      every placement in proposal.panels {
        any surface in hall.surfaces { permits(surface, placement, catalog) }
      }
    }
  }

  if room_for(hall, catalog) returns room {
    if propose(room, budget, kept: kept) returns proposal {
      permits_are_the_halls(proposal.panels, room, hall, catalog)
    }
  }
}

pub proof fn panels_fit_their_surface(hall: Hall, catalog: Catalog, budget: Budget, kept: Layout?) {
  claim if room_for(hall, catalog) returns room {
    if propose(room, budget, kept: kept) returns proposal {
      are_areas_of(room.areas(), hall) and every at, surface in hall.surfaces {
        area_on(surface.name, proposal.panels) <= room.areas()[at].units
      }
    }
  }
}

pub proof fn a_proposal_is_taxed_at_its_halls_rate_within_the_budget(
  hall: Hall,
  catalog: Catalog,
  budget: Budget,
  kept: Layout?,
) {
  claim if room_for(hall, catalog) returns room {
    if propose(room, budget, kept: kept) returns proposal {
      proposal.is_priced_at(hall.tax_percent)
        and proposal.panels.sum(line => line.cost.units) + (proposal.tax?.units else 0)
          <= budget.units
    }
  }
}

// Every time that it shows is in the range of the target that its attendance names.
spec fn meets_targets(estimate: Estimate, hall: Hall, catalog: Catalog) -> Bool {
  estimate.cases.size == hall.attendances.size and every at, attendance in hall.attendances {
    shown = estimate.cases[at]
    shown.attendance == attendance.name
      and shown.people == attendance.people
      and catalog.get(attendance.target) is some(:target(target))
      and every band in 0..band_count {
        target.bands[band].min <= shown.seconds[band] <= target.bands[band].max
      }
  }
}

pub proof fn a_pass_meets_every_target(
  hall: Hall,
  catalog: Catalog,
  budget: Budget,
  kept: Layout?,
) {
  claim if room_for(hall, catalog) returns room {
    if estimate(room, no_panels) returns bare { bare.passes == meets_targets(bare, hall, catalog) }
  }

  claim if room_for(hall, catalog) returns room {
    if propose(room, budget, kept: kept) returns proposal {
      proposal.after.passes == meets_targets(proposal.after, hall, catalog)
    }
  }
}

// What a line covers of a surface, by the catalog's area for its panel.
spec fn covered_by(line: Line, surface: Str, catalog: Catalog) -> Int {
  some(:panel(panel)) = catalog.get(line.panel) else return 0
  if line.surface == surface { line.count * panel.area.units } else { 0 }
}

// No line covers a protected surface or exceeds a permit, and together they exceed no surface.
spec fn suit(lines: [Line], hall: Hall, catalog: Catalog, areas: [SquareMeters]) -> Bool {
  are_areas_of(areas, hall)
    and (every line in lines {
      every surface in hall.surfaces {
        if surface.name == line.surface { not is_protected(surface, catalog) }
      }
    })
    and (every line in lines {
      catalog.get(line.panel) is some(:panel(_)) and any surface in hall.surfaces {
        surface.name == line.surface and any permit in surface.panels {
          permit.panel == line.panel and line.count <= (permit.max_count else line.count)
        }
      }
    })
    and every at, surface in hall.surfaces {
      lines.sum(line => covered_by(line, surface.name, catalog)) <= areas[at].units
    }
}

proof fn placed_lines_suit(
  lines: [Line],
  placements: [Placement],
  room: Room,
  hall: Hall,
  catalog: Catalog,
) {
  require room.is_of(hall, catalog), are_placed_as(lines, placements, room)
  claim suit(lines, hall, catalog, room.areas())

  permits_are_the_halls(placements, room, hall, catalog)
  prove every surface in hall.surfaces {
    lines.sum(line => covered_by(line, surface.name, catalog)) == area_on(surface.name, placements)
  }
}

// The design is any at all, so it may have been saved under another hall or catalog.
pub proof fn only_a_design_that_suits_its_hall_is_used(
  hall: Hall,
  catalog: Catalog,
  budget: Budget,
  name: Text,
  design: Design,
) {
  claim if room_for(hall, catalog) returns room {
    if design_for(room, design.lines) returns saved {
      suit(saved.lines, hall, catalog, room.areas())
    }
  }

  claim if room_for(hall, catalog) returns room {
    if judge(room, name, design) returns verdict {
      verdict.status is :broken or suit(design.lines, hall, catalog, room.areas())
    }
  }

  claim if room_for(hall, catalog) returns room {
    if build_on(room, budget, design.lines) returns _ {
      suit(design.lines, hall, catalog, room.areas())
    }
  }

  prove every room: Room {
    every layout: Layout {
      if room.is_of(hall, catalog) and are_placed_as(design.lines, layout.placements, room) {
        suit(design.lines, hall, catalog, room.areas())
      }
    }
  } by {
    placed_lines_suit(design.lines, layout.placements, room, hall, catalog)
  }
}

pub proof fn a_passing_design_meets_every_target(
  hall: Hall,
  catalog: Catalog,
  name: Text,
  design: Design,
) {
  claim if room_for(hall, catalog) returns room {
    if judge(room, name, design) returns verdict {
      (verdict.status is :passes)
        == (verdict.after is some(after) and meets_targets(after, hall, catalog))
    }
  }
}

pub proof fn a_design_is_taxed_at_its_halls_rate(
  hall: Hall,
  catalog: Catalog,
  name: Text,
  design: Design,
) {
  claim if room_for(hall, catalog) returns room {
    if judge(room, name, design) returns verdict {
      verdict.status is :broken or verdict.is_priced_at(hall.tax_percent)
    }
  }
}
