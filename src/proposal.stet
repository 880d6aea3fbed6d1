// What an architect is told to buy, and how the hall sounds before and after.
import error
import json { Json }
import ./design { is_layout_of, lay_out, Lines }
import ./estimate { Estimate, estimate, no_panels }
import ./layout {
  adds_exactly, Budget, fits_surfaces, keeps, keeps_to_permits, Layout, needs_every_panel,
  Placement, spares_protected, total_cost,
}
import ./room { Absorption, Room }
import ./search { search }
import ./tax { bill_for, is_tax_on, net_within, TaxPercent }
import ./units { Money }

pub data Proposal is Json {
  panels: List<Placement>,
  tax: Money?,  // It's none if the hall has no rate.
  cost: Money,
  is_best: Bool,
  skipped_as_protected: List<Text>,  // The surfaces whose permits weren't used for that reason.
  before: Estimate,
  after: Estimate,
}

// Its tax is this rate's share of its lines' costs, and its cost is those and the tax together.
pub spec fn Proposal.is_priced_at(self, rate: TaxPercent?) -> Bool {
  net = @panels.sum(placement => placement.cost.units)
  tax = @tax else return rate is none and @cost.units == net
  is_tax_on(i128(tax.units), net, rate) and @cost.units == net + tax.units
}

// A search that uses all of this, and then tries again, still takes under a second.
const usual_work = 500_000_000

// The budget covers the tax too. `kept` has to be allowed in this room, on this budget.
pub fn propose(
  room: Room,
  budget: Budget,
  max_work: Int = usual_work,
  kept: Layout? = none,
) -> Proposal {
  claim keeps(kept, result.panels)
  claim spares_protected(room, result.panels)
  claim fits_surfaces(room, result.panels)
  claim keeps_to_permits(room, result.panels)
  claim result.is_priced_at(room.tax_percent)
  claim result.cost <= budget
  claim result.before.judges(room, kept?.added else no_panels)
  claim any added: Absorption {
    adds_exactly(room, result.panels, added)
      and result.after.judges(room, added)
      and needs_every_panel(room, result.panels, added)
  }

  claim result.after.absorption_gap <= result.before.absorption_gap
  claim result.panels.all(it => it.kept == it.count)
    or result.after.absorption_gap < result.before.absorption_gap
  claim every name: Text {
    result.skipped_as_protected.has(name) == any finish in room.finishes {
      finish.name == name and finish.is_protected and not finish.permits.is_empty()
    }
  }

  found = search(room, net_within(budget, room.tax_percent), max_work, kept)
  bill = bill_for(found.plan.cost.units, room.tax_percent)
  skipped = room.finishes.filter(finish => finish.is_protected and not finish.permits.is_empty())
  Proposal {
    panels: found.plan.placements,
    tax: bill.tax.map(units => Money.units(Int(units))),
    cost: Money.units(Int(bill.cost)),
    is_best: found.is_best,
    skipped_as_protected: skipped.map(finish => finish.name),
    before: estimate(room, kept?.added else no_panels),
    after: estimate(room, found.plan.added),
  }
}

// Returns a proposal that keeps a design. Fails with 409 if that's broken, or over the budget.
pub fn build_on(room: Room, budget: Budget, lines: Lines) -> Proposal {
  claim if succeeds {
    every line in lines {
      any placement in result.panels {
        placement.surface == line.surface
          and placement.panel == line.panel
          and placement.count >= line.count
      }
    }
  }

  claim if succeeds {
    any layout: Layout { is_layout_of(layout, lines, room) }
  }

  claim before propose(same_room, same_budget, _, kept) {
    identical(same_room, room)
      and same_budget == budget
      and kept is some(layout)
      and is_layout_of(layout, lines, room)
  }

  claim if succeeds {
    any propose(_, _, _, _) returned proposal { identical(result, proposal) }
  }

  :sound(layout) =
    lay_out(room, lines) else fail error.conflict("that design has problems", code: "broken_design")
  if bill_for(total_cost(layout.placements), room.tax_percent).cost > budget.units {
    fail error.conflict("that design costs more than the budget", code: "over_budget")
  }

  propose(room, budget, kept: layout)
}
