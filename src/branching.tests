type Weight = Int where -9 <= it <= 9
type Limit = Int where -20 <= it <= 20

// Three whole numbers from 0 to 4, with one sum of them between two limits.
type Puzzle { costs: [Weight; 3], weights: [Weight; 3], low: Limit, high: Limit } where low <= high

fn dot(weights: [Weight; 3], point: [Int]) -> Int {
  weights[0] * point[0] + weights[1] * point[1] + weights[2] * point[2]
}

fn Puzzle.cost(self, point: [Int]) -> Int? {
  if @low <= dot(@weights, point) <= @high { dot(@costs, point) } else { none }
}

fn Puzzle.tree(self, max_work: Int) -> Tree {
  sum = Constraint { terms: terms(@weights), bounds: Bounds { low: F64(@low), high: F64(@high) } }
  variables = List.filled(3, Bounds { low: 0.0, high: 4.0 })
  Tree(Program { variables, whole_count: 3, constraints: [sum] }, terms(@costs), max_work)
}

fn terms(weights: [Weight; 3]) -> List<Term> {
  List.filled_by(3, variable => Term { variable, weight: F64(weights[variable]) })
}

const no_point = 1000

test "a tree leads to the least cost, as trying every point does" (puzzle: Puzzle) {
  var least = no_point
  for n in 0..125 {
    least = min(least, puzzle.cost([n / 25, n / 5 % 5, n % 5]) else no_point)
  }

  var tree = puzzle.tree(1_000_000), found = no_point
  while tree.next_point(F64(found - 1)) is some(point) {
    rounded = point.map(value => value.round().to_int() else panic("it's in bounds"))
    found = min(found, puzzle.cost(rounded) else no_point)
  }

  expect found == least and tree.is_finished(F64(found - 1))
}

test "a tree that runs out of work doesn't say that it's finished" {
  var tree = Puzzle { costs: [1, 1, 1], weights: [2, 2, 2], low: 7, high: 7 }.tree(1)
  expect tree.next_point(100.0) is not none and tree.next_point(100.0) is none
  expect not tree.is_finished(100.0)
}

test "the limit on work also limits the open nodes" {
  // No whole point has an odd sum, but no floor can show that.
  doubled = List.filled_by(100, variable => Term { variable, weight: 2.0 })
  odd = Constraint { terms: doubled, bounds: Bounds { low: 101.0, high: 101.0 } }
  variables = List.filled(100, Bounds { low: 0.0, high: 9.0 })
  var tree = Tree(Program { variables, whole_count: 100, constraints: [odd] }, [], 2_000_000)
  while tree.next_point(0.0) is not none { expect tree.open.size + tree.dive.size <= 101 }
  expect not tree.is_finished(0.0)
}
