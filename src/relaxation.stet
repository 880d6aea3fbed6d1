// The choice of panels as a linear program. A room's absorption is linear in the counts, and its
// gap is convex and piecewise linear in the absorption, so nothing is approximated.
import ./branching { Program }
import ./estimate { no_panels, total_gap }
import ./layout { Budget }
import ./room { Room }
import ./simplex { Bounds, Constraint, Term }
import ./slots { Slot }
import ./units { Band, band_count, Money, Sabins }

// A quantity that can be minimized. It's `base`, plus `scale` times the sum of `terms`, and it
// only changes by multiples of `step`. Those are in its Decimal's smallest units.
pub data Objective { terms: List<Term>, base: Int, scale: F64, step: Int }

// Returns the sum of the terms at which the quantity is `units`.
pub fn Objective.level(self, units: Int) -> F64 { F64(units - @base) / @scale }

// Returns the highest sum of the terms at which the quantity is less than `units`.
pub fn Objective.level_under(self, units: Int) -> F64 { @level(units - @step) }

// The program's whole variables end with each slot's count, starting at `first_count`.
pub data Relaxation { program: Program, first_count: Size, objective: Objective }

pub type Quantity = gap | cost

// Its whole points are the layouts that have the slots' kept panels, fit the surfaces and the
// budget, and leave at most `max_gap`.
//
// Before the counts, it has a whole variable for the total of each kind of panel. Splitting on a
// total first saves trying every way to spread the same panels over several similar walls.
pub fn relax(
  room: Room,
  slots: [Slot],
  budget: Budget,
  max_gap: Sabins,
  minimize: Quantity,
) -> Relaxation {
  var kinds = List<Text>()
  for slot in slots { kinds.push_unique(slot.permit.name) }

  var builder = Builder { slots, first_count: kinds.size }
  for kind in kinds { builder.add_total(kind) }
  cost = builder.add_slots(room, budget)
  gap = builder.limit_gap(room, max_gap)
  builder.finish(match minimize {
    :gap => gap
    :cost => cost
  })
}

// Its whole points are the layouts that are allowed as in `relax`, and pass with `margin` square
// meters of absorption to spare in each band. Its objective is the cost. It has no totals or
// stretches, so it's much quicker to solve. Returns none if the attendances' targets rule each
// other out.
pub fn relax_to_pass(room: Room, slots: [Slot], budget: Budget, margin: F64) -> Relaxation? {
  var builder = Builder { slots, first_count: 0 }
  cost = builder.add_slots(room, budget)
  for band in 0..band_count {
    var least = -F64.infinity(), most = F64.infinity()
    for case in room.cases {
      least = max(least, F64(case.windows[band].least - case.absorption[band]))
      most = min(most, F64(case.windows[band].most - case.absorption[band]))
    }

    if least > most { return none }

    // A window that's too narrow for the margin keeps its middle fifth.
    spare = min(margin, 0.4 * (most - least))
    builder.constrain(builder.counts(slot => F64(slot.gain[band])), least + spare, most - spare)
  }

  builder.finish(cost)
}

type Builder {
  slots: [Slot],
  first_count: Size,
  variables: List<Bounds> = [],
  constraints: List<Constraint> = [],
}

fn Builder.finish(take self, take objective: Objective) -> Relaxation {
  whole_count = @first_count + @slots.size
  program = Program { variables: @variables, whole_count, constraints: @constraints }
  Relaxation { program, first_count: @first_count, objective }
}

fn Builder.add_variable(edit self, low: F64, high: F64) -> Size {
  @variables.push(Bounds { low, high })
  @variables.size - 1
}

fn Builder.constrain(edit self, take terms: List<Term>, low: F64, high: F64) {
  @constraints.push(Constraint { terms, bounds: Bounds { low, high } })
}

// Returns the slots' counts, each with a weight.
fn Builder.counts(self, weight_of: fn(Slot) -> F64) -> List<Term> {
  var terms = List<Term>()
  for at, slot in @slots {
    weight = weight_of(slot)
    if weight != 0.0 { terms.push(Term { variable: @first_count + at, weight }) }
  }

  terms
}

fn Builder.add_total(edit self, kind: Str) {
  most = @slots.sum(slot => if slot.permit.name == kind { slot.most } else { 0 })
  total = Term { variable: @add_variable(0.0, F64(most)), weight: -1.0 }
  counts = @counts(slot => if slot.permit.name == kind { 1.0 } else { 0.0 })
  @constrain(counts + [total], 0.0, 0.0)
}

// Adds each slot's count, keeps those within the surfaces and the budget, and returns their cost.
fn Builder.add_slots(edit self, room: Room, budget: Budget) -> Objective {
  for slot in @slots { _ = @add_variable(F64(slot.least()), F64(slot.most)) }

  for at, finish in room.finishes {
    if @slots.count(slot => slot.finish == at) < 2 { continue }  // One slot's `most` is enough.
    _ = @limit(finish.area.units, slot => if slot.finish == at {
      slot.permit.panel.area.units
    } else {
      0
    })
  }

  @limit(budget.units, slot => slot.permit.panel.price.units)
}

// Limits something that each panel uses up, such as money, and returns how much of it is used.
fn Builder.limit(edit self, available: Int, used_by: fn(Slot) -> Int) -> Objective {
  var base = 0, divisor = 0, largest = 1
  for slot in @slots {
    // A slot that a design has filled is a constant, which shouldn't set the step or the scale.
    if is_full(slot) {
      base += used_by(slot) * slot.most
      continue
    }

    divisor = divisor.gcd(used_by(slot))
    largest = max(largest, used_by(slot))
  }

  // Scaling keeps the weights near 1, which the solver's tolerance is meant for.
  (scale, step) = (F64(largest), max(divisor, 1))
  terms = @counts(slot => if is_full(slot) { 0.0 } else { F64(used_by(slot)) / scale })
  used = Objective { terms, base, scale, step }
  usable = min(available - (available - base) % step, @slots.sum(slot => used_by(slot) * slot.most))
  @constrain(used.terms, 0.0, used.level(usable))
  used
}

fn is_full(slot: Slot) -> Bool { slot.least() == slot.most }

fn Builder.limit_gap(edit self, room: Room, max_gap: Sabins) -> Objective {
  var terms = List<Term>()
  for band in 0..band_count { terms.append(@add_stretches(room, band)) }

  gap = Objective {
    terms,
    base: total_gap(room, no_panels).units,
    scale: F64(Sabins(1).units),
    step: 1,
  }

  @constrain(gap.terms, gap.level(0), gap.level(max_gap.units))
  gap
}

// Cuts the absorption that panels could add in a band into stretches, in each of which the gap has
// one slope. Each gets a variable for how much of it is used, counting outward from no panels.
// Returns the change in the gap.
fn Builder.add_stretches(edit self, room: Room, band: Band) -> List<Term> {
  lowest = @slots.sum(slot => min(slot.gain[band], 0) * slot.most)
  highest = @slots.sum(slot => max(slot.gain[band], 0) * slot.most)
  leasts = room.cases.map(case => case.windows[band].least - case.absorption[band])
  mosts = room.cases.map(case => case.windows[band].most - case.absorption[band])
  var corners =
    (leasts + mosts + [lowest, 0, highest]).filter(corner => lowest <= corner <= highest)
  corners.sort()
  corners.dedup()

  var balance = @counts(slot => F64(slot.gain[band])), change = List<Term>()
  for at in 1..corners.size {
    (start, end) = (corners[at - 1], corners[at])
    width = F64(end - start)
    variable = if start < 0 { @add_variable(-width, 0.0) } else { @add_variable(0.0, width) }
    slope = mosts.count(most => most <= start) - leasts.count(least => least >= end)
    balance.push(Term { variable, weight: -1.0 })
    change.push(Term { variable, weight: F64(slope) })
  }

  @constrain(balance, 0.0, 0.0)
  change
}
