fn terms(weights: [F64]) -> List<Term> {
  List.filled_by(weights.size, variable => Term { variable, weight: weights[variable] })
}

fn between(low: F64, high: F64) -> Bounds { Bounds { low, high } }

fn is_near(a: F64, b: F64) -> Bool { (a - b).abs() < 1e-6 }

test "a solver goes on from one set of bounds to the next" {
  // Minimize 2x + 3y, where x + 2y >= 8 and 3x + y >= 9.
  var solver = Solver(2, terms([2.0, 3.0]), [
    Constraint { terms: terms([1.0, 2.0]), bounds: between(8.0, 100.0) },
    Constraint { terms: terms([3.0, 1.0]), bounds: between(9.0, 100.0) },
  ])

  wide = between(0.0, 10.0)
  first = solver.solve([wide, wide])
  expect is_near(first.point[0], 2.0)
    and is_near(first.point[1], 3.0)
    and is_near(first.floor, 13.0)
  expect is_near(solver.solve([between(0.0, 1.0), wide]).floor, 20.0)
  expect solver.solve([between(0.0, 1.0), between(0.0, 5.0)]).floor == F64.infinity()
  expect is_near(solver.solve([wide, wide]).floor, 13.0)
}

type Weight = Int where -5 <= it <= 5
type Slack = Int where 0 <= it <= 3
type Row { weights: [Weight; 4], below: Slack, above: Slack }

fn weighted(weights: [Weight; 4], point: [F64]) -> F64 {
  var sum = 0.0
  for at, weight in weights { sum += F64(weight) * point[at] }
  sum
}

// A point that's in bounds and has the floor's own value is optimal.
test "a program that's built around a known point is solved" (
  costs: [Weight; 4],
  known: [Weight; 4],
  rows: [Row; 3],
) {
  inside = known.map(value => F64(value))
  constraints = rows.map(row => {
    sum = weighted(row.weights, inside)
    Constraint {
      terms: terms(row.weights.map(weight => F64(weight))),
      bounds: between(sum - F64(row.below), sum + F64(row.above)),
    }
  })

  var solver = Solver(4, terms(costs.map(cost => F64(cost))), constraints)
  solution = solver.solve([between(-5.0, 5.0); 4])
  expect solution.floor <= weighted(costs, inside)
  expect is_near(solution.floor, weighted(costs, solution.point))
  expect solution.point.all(value => value.abs() < 5.000001)
  for at, row in rows {
    bounds = constraints[at].bounds
    expect bounds.low - 1e-6 < weighted(row.weights, solution.point) < bounds.high + 1e-6
  }
}
