// What an architect is told of a design, by the hall and the catalog as they are now.
import json { Json }
import ./design { Design, is_layout_of, lay_out, Line, LineProblem, Outcome, outcome_of, Status }
import ./estimate { Estimate, estimate }
import ./layout { Layout, Placement }
import ./room { Room }
import ./units { Money, SquareMeters }

// A broken design has no `cost` or `after`, and its lines have no `area` or `cost`.
pub data Verdict is Json {
  name: Text,
  panels: List<LineView>,
  cost: json.Number?,
  after: Estimate?,
  status: Status,
  problems: List<LineProblem>,
  when_saved: Outcome,
}

pub data LineView is Json {
  surface: Text,
  panel: Text,
  count: Int,
  area: SquareMeters?,
  cost: Money?,
}

pub spec fn Verdict.shows(self, lines: [Line]) -> Bool {
  @panels.size == lines.size and every at, line in lines {
    shown = @panels[at]
    shown.surface == line.surface and shown.panel == line.panel and shown.count == line.count
  }
}

// It has this layout's areas, costs and estimate, and passes just when that does.
pub spec fn Verdict.judges(self, room: Room, layout: Layout) -> Bool {
  @panels.size == layout.placements.size
    and (every at, placement in layout.placements {
      @panels[at].area == placement.area and @panels[at].cost == placement.cost
    })
    and @after is some(after)
    and after.judges(room, layout.added)
    and (@status is :passes) == after.passes
}

pub fn judge(room: Room, name: Str, design: Design) -> Verdict {
  claim result.shows(design.lines)
  claim result.when_saved == design.when_saved
  claim if result.status is :broken { result.after is none and result.cost is none }
  claim result.status is :broken or any layout: Layout {
    is_layout_of(layout, design.lines, room) and result.judges(room, layout)
  }

  when_saved = design.when_saved
  match lay_out(room, design.lines) {
    :sound(layout) => {
      panels = layout.placements.map((Placement { surface, panel, count, area, cost, .. }) => {
        LineView { surface, panel, count, area, cost }
      })

      after = estimate(room, layout.added)
      Outcome { cost, status } = outcome_of(layout, after)
      Verdict { name, panels, cost, after, status, problems: [], when_saved }
    }
    :broken(problems) => {
      panels = design.lines.map((Line { surface, panel, count }) => {
        LineView { surface, panel, count, area: none, cost: none }
      })

      Verdict { name, panels, cost: none, after: none, status: :broken, problems, when_saved }
    }
  }
}
