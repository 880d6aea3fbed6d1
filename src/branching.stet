// Branch and bound, for a linear program in which some variables have to be whole numbers.
//
// A Tree only suggests points. Its caller rounds each one, judges it exactly, and says how low an
// objective has to be to improve on the best so far.
import ./simplex { Bounds, Constraint, Solver, Term }

// The first `whole_count` variables are whole, as are their bounds. Earlier ones are split first.
pub data Program { variables: List<Bounds>, whole_count: Size, constraints: List<Constraint> }

// Bounds for the whole variables, and a floor under the objective within them.
data Node { bounds: List<Bounds>, floor: F64, depth: Int }

// Each split leaves one more node open, which counts as work too. A program with few constraints
// and many variables is cheap to solve, so its nodes could otherwise outgrow a request's memory.
const work_per_bound = 200

pub type Tree {
  solver: Solver,
  fractional: List<Bounds>,  // The bounds of the other variables.
  max_work: Int,
  other_work: Int = 0,  // All that the solver doesn't count.
  open: Heap<Node>,
  // Open nodes that go out of turn, last first, to reach a whole point soon.
  dive: List<Node> = [],
  dive_left: Int = 0,  // How many more splits it gets before they go back to wait their turn.
}

// `max_work` is in the solver's units. It isn't a time, so the same search always ends the same
// way.
pub fn Tree.new(program: Program, objective: [Term], max_work: Int) -> Tree {
  root = Node {
    bounds: copy program.variables[..program.whole_count],
    floor: -F64.infinity(),
    depth: 0,
  }

  Tree {
    solver: Solver(program.variables.size, objective, program.constraints),
    fractional: copy program.variables[program.whole_count..],
    max_work,
    open: Heap.of([root], goes_before),
  }
}

pub fn Tree.work(self) -> Int { @solver.work + @other_work }

// Counts work toward the limit, such as what the caller does with a point.
pub fn Tree.count_work(edit self, work: Int) { @other_work += work }

// Returns values for the whole variables, near which the objective may be at most `cutoff`. Returns
// none when there are no more, or the work has run out.
pub fn Tree.next_point(edit self, cutoff: F64) -> List<F64>? {
  while @work() < @max_work {
    var node = try @next_node(cutoff)
    solution = @solver.solve(node.bounds + copy @fractional)
    node.floor = max(node.floor, solution.floor)
    if node.floor > cutoff { continue }

    // A solver that gave up may have left the point out of bounds.
    point = List.filled_by(node.bounds.size, at => {
      solution.point[at].clamp(node.bounds[at].low, node.bounds[at].high)
    })

    @split(node, point)
    return point
  }

  none
}

// Returns whether every whole point whose objective is at most `cutoff` has been suggested. That
// only holds if no earlier cutoff was lower, since the nodes over it have been dropped.
pub fn Tree.is_finished(self, cutoff: F64) -> Bool {
  @dive.all(node => node.floor > cutoff) and @open.unordered().all(node => node.floor > cutoff)
}

fn goes_before(a: Node, b: Node) -> Bool {
  if a.floor != b.floor { a.floor < b.floor } else { a.depth < b.depth }
}

// A dive backs up from a dead end. Where whole points are scarce, nearly every dive meets one.
fn Tree.next_node(edit self, cutoff: F64) -> Node? {
  while @dive.pop() is some(node) {
    if node.floor > cutoff { continue }
    if @dive_left > 0 { return node }
    @open.push(node, goes_before)
  }

  node = try @open.pop(goes_before)
  @dive_left = 20 + 4 * node.bounds.size
  if node.floor <= cutoff { node } else { none }
}

// Replaces a node by the two sides of one variable, unless it's down to a single point.
fn Tree.split(edit self, node: Node, point: [F64]) {
  // A point that looks whole is split too, since only a floor can rule out the rest of its node.
  at = point.find_where(value => (value - value.round()).abs() > 1e-6)
    else node.bounds.find_where(bounds => bounds.low < bounds.high)
    else return

  var lower = Node { ..node, depth: node.depth + 1 }, upper = copy lower
  cut = min(point[at].floor(), node.bounds[at].high - 1.0)
  lower.bounds[at].high = cut
  upper.bounds[at].low = cut + 1.0

  @count_work(work_per_bound * node.bounds.size)
  (near, far) = if point[at] - cut < 0.5 { (lower, upper) } else { (upper, lower) }
  @dive.push(far)
  @dive.push(near)
  @dive_left -= 1
}
