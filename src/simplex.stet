// Minimizes a linear function of bounded variables under bounded sums, by the dual simplex method.
//
// Each sum is treated as one more variable. As all of them have two bounds, any basis can be made
// dual feasible by choosing between those. So a solver can be given new bounds, and goes on from
// wherever it stopped.

pub data Bounds { low: F64, high: F64 }
pub data Term { variable: Size, weight: F64 }
pub data Constraint { terms: List<Term>, bounds: Bounds }

// `floor` is at most the objective of any point that's in bounds, and is infinite if there's none.
// It holds even if rounding has led the solver astray, whereas `point` is only a suggestion.
pub data Solution { point: List<F64>, floor: F64 }

// Values within this of a bound are in it, and entries smaller than it aren't pivoted on.
const tolerance = 1e-9

// A sum of a few thousand floats is off by less than this share of its terms' sizes.
const rounding_share = 1e-12

// The columns are the variables, and then the constraints' sums.
pub type Solver {
  constraints: List<Constraint>,
  variable_count: Size,
  costs: List<F64>,
  rows: List<List<F64>>,  // Each is a weighted sum of the columns that's always 0.
  reduced_costs: List<F64>,
  basis: List<Size>,           // The column that each row is solved for.
  is_at_high: List<Bool>,      // Where each column that's outside the basis rests.
  pub readonly work: Int = 0,  // Roughly, the multiplications so far.
}

pub fn Solver.new(
  variable_count: Size,
  objective: [Term],
  take constraints: List<Constraint>,
) -> Solver {
  width = variable_count + constraints.size
  var costs = List.filled(width, 0.0), rows = List<List<F64>>()
  for term in objective { costs[term.variable] += term.weight }
  for at, constraint in constraints {
    var row = List.filled(width, 0.0)
    for term in constraint.terms { row[term.variable] -= term.weight }
    row[variable_count + at] = 1.0
    rows.push(row)
  }

  basis = List.filled_by(constraints.size, at => Size(variable_count + at))
  Solver {
    constraints,
    variable_count,
    costs,
    rows,
    reduced_costs: costs,
    basis,
    is_at_high: List.filled(width, false),
  }
}

pub fn Solver.solve(edit self, variables: [Bounds]) -> Solution {
  require variables.size == @variable_count

  bounds = variables + @constraints.map(constraint => constraint.bounds)
  for column, cost in @reduced_costs {
    if cost.abs() > tolerance { @is_at_high[column] = cost < 0.0 }
  }

  // The method can cycle among ties, so it's only given so many pivots.
  var values = @values(bounds)
  for _ in 0..4 * bounds.size {
    row = @worst_row(values, bounds) else break
    leaving = @basis[row]
    is_over = values[leaving] > bounds[leaving].high
    entering = @entering_column(row, is_over, bounds) else {
      if @shows_no_point(row, is_over, bounds) {
        return Solution { point: [], floor: F64.infinity() }
      }

      break
    }

    @pivot(row, entering)
    @is_at_high[leaving] = is_over
    values = @values(bounds)
  }

  values.truncate(@variable_count)
  Solution { point: values, floor: @floor(@costs, @reduced_costs[@variable_count..], bounds) }
}

fn Solver.values(edit self, bounds: [Bounds]) -> List<F64> {
  @work += (@rows.size + 4) * bounds.size
  var resting = List.filled_by(bounds.size, column => {
    if @is_at_high[column] { bounds[column].high } else { bounds[column].low }
  })

  for column in @basis { resting[column] = 0.0 }

  // Most columns rest at 0, and add nothing to any row.
  var nonzero = List<Size>()
  for column, value in resting {
    if value != 0.0 { nonzero.push(column) }
  }

  var values = copy resting
  for at, row in @rows {
    var sum = 0.0
    for column in nonzero { sum += row[column] * resting[column] }
    values[@basis[at]] = -sum
  }

  values
}

// Returns the row whose column is furthest out of bounds, or none if they're all in.
fn Solver.worst_row(self, values: [F64], bounds: [Bounds]) -> Size? {
  var worst: Size? = none, furthest = tolerance
  for row, column in @basis {
    distance = max(bounds[column].low - values[column], values[column] - bounds[column].high)
    if distance > furthest {
      worst = row
      furthest = distance
    }
  }

  worst
}

// Returns the column that moves the row toward its bounds at the least cost, if any can move it.
fn Solver.entering_column(self, row: Size, is_over: Bool, bounds: [Bounds]) -> Size? {
  var best: Size? = none, best_ratio = F64.infinity(), best_size = 0.0
  for column, weight in @rows[row] {
    size = weight.abs()
    if size < tolerance or column == @basis[row] { continue }
    if bounds[column].low == bounds[column].high { continue }
    lowers_row = (weight > 0.0) != @is_at_high[column]
    if lowers_row != is_over { continue }

    // Of equally cheap columns, the largest entry loses the least precision.
    ratio = @reduced_costs[column].abs() / size
    if ratio < best_ratio - tolerance or (ratio < best_ratio + tolerance and size > best_size) {
      best = column
      best_ratio = ratio
      best_size = size
    }
  }

  best
}

fn Solver.pivot(edit self, row: Size, column: Size) {
  @work += (@rows.size + 4) * @costs.size
  divisor = @rows[row][column]
  pivot_row = @rows[row].map(weight => weight / divisor)
  for edit other in @rows { eliminate(edit other, pivot_row, column) }
  eliminate(edit @reduced_costs, pivot_row, column)
  @rows[row] = pivot_row
  @basis[row] = column
}

fn eliminate(edit row: [F64], pivot_row: [F64], column: Size) {
  factor = row[column]
  if factor == 0.0 { return }
  for at, weight in pivot_row { row[at] -= factor * weight }
}

// With no costs every point's objective is 0, so a floor above that shows that there's no point.
fn Solver.shows_no_point(self, row: Size, is_over: Bool, bounds: [Bounds]) -> Bool {
  multipliers = @rows[row][@variable_count..].map(weight => if is_over { -weight } else { weight })
  @floor(List.filled(bounds.size, 0.0), multipliers, bounds) > 0.0
}

// Adding any multiple of a constraint's `sum - terms`, which is 0, leaves the objective as it is.
// So whatever the multipliers are, the least that the result can be within the bounds is a floor.
fn Solver.floor(self, costs: [F64], multipliers: [F64], bounds: [Bounds]) -> F64 {
  var weights = copy costs, sizes = costs.map(cost => cost.abs())
  for at, constraint in @constraints {
    weights[@variable_count + at] = multipliers[at]
    sizes[@variable_count + at] = multipliers[at].abs()
    for term in constraint.terms {
      weights[term.variable] -= multipliers[at] * term.weight
      sizes[term.variable] += (multipliers[at] * term.weight).abs()
    }
  }

  var floor = 0.0
  for column, each in bounds {
    floor += min(weights[column] * each.low, weights[column] * each.high)
    floor -= rounding_share * sizes[column] * max(each.low.abs(), each.high.abs())
  }

  if floor.is_finite() { floor } else { -F64.infinity() }
}
