import ./examples { counts_at, Percent }
import ./layout { is_allowed }
import ./simplex { Solver }
import ./slots { added_by, placements_for, slots_in }

// Returns the least that the objective can be once the counts are fixed, in its smallest units.
fn least_at(relaxed: Relaxation, counts: [Int]) -> F64 {
  var bounds = copy relaxed.program.variables
  for at, count in counts {
    bounds[relaxed.first_count + at] = Bounds { low: F64(count), high: F64(count) }
  }

  objective = relaxed.objective
  var solver = Solver(bounds.size, objective.terms, relaxed.program.constraints)
  F64(objective.base) + objective.scale * solver.solve(bounds).floor
}

test "at whole counts, the program has the layout's own gap and cost" (shares: [Percent; 7]) {
  room = examples.room()
  budget: Budget = 1_200_000
  slots = slots_in(room, budget)
  counts = counts_at(slots, shares)
  placements = placements_for(room, slots, counts)
  gap = total_gap(room, added_by(slots, counts))

  max_gap: Sabins = 400
  for_gap = relax(room, slots, budget, max_gap, minimize: :gap)
  for_cost = relax(room, slots, budget, max_gap, minimize: :cost)
  if is_allowed(room, budget, placements) and gap <= max_gap {
    cost = placements.sum(placement => placement.cost)
    expect 0.0 <= F64(gap.units) - least_at(for_gap, counts) < 1.0
    expect 0.0 <= F64(cost.units) - least_at(for_cost, counts) < 1.0
  } else {
    expect least_at(for_gap, counts) == F64.infinity()
  }
}
