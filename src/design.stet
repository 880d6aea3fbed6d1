// An architect's own choice of panels. It holds just names and counts, so it's laid out afresh in
// the room as that is now.
import error
import json { Json }
import ./estimate { Estimate, estimate }
import ./layout {
  absorption_of, adds_exactly, fits_surfaces, keeps_to_permits, Layout, Placement, spares_protected,
  total_cost,
}
import ./room { Room }
import ./tax { Bill, bill_for }

pub type LineCount = Int where it >= 1, "must be at least 1"

pub data Line { surface: Text, panel: Text, count: LineCount }

pub type Lines = List<Line> where first_repeat(it) is none

pub type Status = passes | misses | broken

// No budget limits a design, so its cost may be more than a Money holds.
pub data Outcome is Json { cost: json.Number, status: Status }

pub data Design { lines: Lines, when_saved: Outcome }

// Returns the design to save. Fails with 400 at the first line that has a problem.
pub fn design_for(room: Room, lines: Lines) -> Design {
  claim if succeeds {
    result.lines == lines and any layout: Layout { is_layout_of(layout, lines, room) }
  }

  match lay_out(room, lines) {
    :sound(layout) => {
      bill = bill_for(total_cost(layout.placements), room.tax_percent)
      Design { lines, when_saved: outcome_of(bill, estimate(room, layout.added)) }
    }
    :broken(problems) => {
      LineProblem { field, problem } = problems[0]
      refusal = error.bad_request("has the problem {problem}", code: "invalid_design")
      fail error.with_field(refusal, field)
    }
  }
}

// `bill` and `after` are those of one layout.
pub fn outcome_of(bill: Bill, after: Estimate) -> Outcome {
  Outcome { cost: as_money(bill.cost), status: if after.passes { :passes } else { :misses } }
}

// Writes an amount as a Money of that many units would be written.
pub fn as_money(units: i128) -> json.Number {
  json.Number.of("{units / 100}.{Int(units % 100).zero_pad(2)}") else panic("a cost isn't negative")
}

// Returns the position of the first line that has an earlier one's surface and panel.
pub fn first_repeat(lines: [Line]) -> Size? {
  claim (result is none) == every at, line in lines {
    every earlier in 0..at {
      lines[earlier].surface != line.surface or lines[earlier].panel != line.panel
    }
  }

  for at, line in lines {
    if lines[..at].any(other => other.panel == line.panel and other.surface == line.surface) {
      return at
    }
  }

  none
}

pub type Problem = no_surface | protected | not_permitted | over_max_count | no_room

pub data LineProblem is Json { field: Text, problem: Problem }

pub type Fit = sound(Layout) | broken(List<LineProblem>)

// The placements are just these lines, in their order, and keep every rule on where panels go.
pub spec fn are_placed_as(lines: [Line], placements: [Placement], room: Room) -> Bool {
  placements.size == lines.size
    and (every at, line in lines {
      placed = placements[at]
      placed.surface == line.surface and placed.panel == line.panel and placed.count == line.count
    })
    and spares_protected(room, placements)
    and fits_surfaces(room, placements)
    and keeps_to_permits(room, placements)
}

pub spec fn is_layout_of(layout: Layout, lines: [Line], room: Room) -> Bool {
  are_placed_as(lines, layout.placements, room)
    and adds_exactly(room, layout.placements, layout.added)
}

pub fn lay_out(room: Room, lines: Lines) -> Fit {
  claim if result is :sound(layout) { is_layout_of(layout, lines, room) }

  var placements = List<Placement>(), problems = List<LineProblem>()
  for at, line in lines {
    invariant if problems.is_empty() { are_placed_as(lines[..at], placements, room) }

    placement = place(room, line, placements) catch problem {
      problems.push(LineProblem { field: "panels[{at}]", problem })
      continue
    }

    placements.push(placement)
  }

  if not problems.is_empty() { return :broken(problems) }
  :sound(Layout { added: absorption_of(room, placements), placements })
}

// Fails with the line's first problem. `earlier` is the lines before it that have none.
fn place(room: Room, line: Line, earlier: [Placement]) -> Placement {
  claim if succeeds {
    result.surface == line.surface and result.panel == line.panel and result.count == line.count
  }

  claim if succeeds {
    spares_protected(room, [result]) and keeps_to_permits(room, [result])
  }

  claim if succeeds and fits_surfaces(room, earlier) { fits_surfaces(room, earlier + [result]) }

  finish = room.finishes.first_where(it => it.name == line.surface) else fail Problem.no_surface
  if finish.is_protected { fail Problem.protected }

  permit = finish.permits.first_where(it => it.name == line.panel) else fail Problem.not_permitted
  if permit.max_count is some(most) and line.count > most { fail Problem.over_max_count }

  // This divides, since a count may be too large to multiply.
  covered = earlier.filter(it => it.surface == line.surface).sum(it => it.area)
  if line.count > (finish.area - covered).units / permit.panel.area.units { fail Problem.no_room }

  Placement {
    surface: line.surface,
    panel: line.panel,
    count: line.count,
    area: permit.panel.area * line.count,
    cost: permit.panel.price * line.count,
  }
}
