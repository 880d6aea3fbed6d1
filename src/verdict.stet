// What an architect is told of a design, by the hall and the catalog as they are now.
import json { Json }
import ./design {
  as_money, Design, is_layout_of, lay_out, Line, LineProblem, Outcome, outcome_of, Status,
}
import ./estimate { Estimate, estimate }
import ./layout { Layout, Placement, total_cost }
import ./room { Room }
import ./tax { Bill, bill_for, TaxPercent }
import ./units { Money, SquareMeters }

// A broken design has no `tax`, `cost` or `after`, and its lines have no `area` or `cost`.
pub data Verdict is Json {
  name: Text,
  panels: List<LineView>,
  tax: json.Number?,  // It's none if the hall has no rate.
  cost: json.Number?,
  after: Estimate?,
  status: Status,
  problems: List<LineProblem>,
  when_saved: Outcome,
}

pub data LineView is Json {
  surface: Text,
  panel: Text,
  count: Int,
  area: SquareMeters?,
  cost: Money?,
}

pub spec fn Verdict.shows(self, lines: [Line]) -> Bool {
  @panels.size == lines.size and every at, line in lines {
    shown = @panels[at]
    shown.surface == line.surface and shown.panel == line.panel and shown.count == line.count
  }
}

// It has this layout's areas, costs and estimate, and passes just when that does.
pub spec fn Verdict.judges(self, room: Room, layout: Layout) -> Bool {
  @panels.size == layout.placements.size
    and (every at, placement in layout.placements {
      @panels[at].area == placement.area and @panels[at].cost == placement.cost
    })
    and @after is some(after)
    and after.judges(room, layout.added)
    and (@status is :passes) == after.passes
}

// It shows the bill for its lines' costs at this rate.
pub spec fn Verdict.is_priced_at(self, rate: TaxPercent?) -> Bool {
  any bill: Bill {
    bill.is_for(@panels.sum(line => line.cost?.units else 0), rate)
      and @cost == as_money(bill.cost)
      and @tax == bill.tax.map(as_money)
  }
}

pub fn judge(room: Room, name: Str, design: Design) -> Verdict {
  claim result.shows(design.lines)
  claim result.when_saved == design.when_saved
  claim if result.status is :broken {
    result.after is none and result.tax is none and result.cost is none
  }

  claim result.status is :broken or any layout: Layout {
    is_layout_of(layout, design.lines, room) and result.judges(room, layout)
  }

  claim result.status is :broken or result.is_priced_at(room.tax_percent)

  when_saved = design.when_saved
  match lay_out(room, design.lines) {
    :sound(layout) => {
      panels = layout.placements.map((Placement { surface, panel, count, area, cost, .. }) => {
        LineView { surface, panel, count, area, cost }
      })

      after = estimate(room, layout.added)
      bill = bill_for(total_cost(layout.placements), room.tax_percent)
      Outcome { cost, status } = outcome_of(bill, after)
      tax = bill.tax.map(as_money)
      Verdict { name, panels, tax, cost, after, status, problems: [], when_saved }
    }
    :broken(problems) => {
      panels = design.lines.map((Line { surface, panel, count }) => {
        LineView { surface, panel, count, area: none, cost: none }
      })

      Verdict {
        name,
        panels,
        tax: none,
        cost: none,
        after: none,
        status: :broken,
        problems,
        when_saved,
      }
    }
  }
}
