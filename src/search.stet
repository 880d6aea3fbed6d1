// Finds the layout that comes closest to a room's targets within a budget, and of those the
// cheapest.
//
// The linear program only suggests layouts. Each is judged in exact arithmetic, and the best has to
// pass `is_allowed`, so a slip in the floats can cost a better answer but can't break a rule.
import ./branching { Tree }
import ./estimate { no_panels, room_gap, total_gap }
import ./layout {
  added_by, adds_exactly, Budget, cost_of, fits_surfaces, has_space_for, is_allowed,
  keeps_to_permits, Placement, placements_for, Slot, slots_in, spares_protected,
}
import ./relaxation { relax }
import ./room { Absorption, Room }
import ./units { Money, Sabins }

pub data Plan { placements: List<Placement>, added: Absorption, gap: Sabins, cost: Money }

// The plan keeps every rule, its totals are true, and any panels do better than none.
pub spec fn Plan.is_sound(self, room: Room, budget: Budget) -> Bool {
  spares_protected(room, @placements)
    and fits_surfaces(room, @placements)
    and keeps_to_permits(room, @placements)
    and @cost.units == @placements.sum(placement => placement.cost.units)
    and @cost <= budget
    and adds_exactly(room, @placements, @added)
    and @gap.units == room_gap(room, @added)
    and @gap.units <= room_gap(room, no_panels)
    and (@placements.is_empty() or @gap.units < room_gap(room, no_panels))
}

// `is_best` is false if the work ran out before every better plan had been ruled out.
pub data Found { plan: Plan, is_best: Bool }

type Goal = least_gap | least_cost

// Each of the two goals gets `max_work`, in the solver's units.
pub fn search(room: Room, budget: Budget, max_work: Int) -> Found {
  claim result.plan.is_sound(room, budget)

  // These go through the surfaces and their names, which `max_work` doesn't count. So they run once
  // for each goal at most, however many layouts are tried.
  claim placements_for.calls.size <= 2
  claim is_allowed.calls.size <= 2

  var plan = Plan { placements: [], added: no_panels, gap: total_gap(room, no_panels), cost: 0 }
  is_closest = improve(room, budget, :least_gap, max_work, edit plan)
  is_cheapest = improve(room, budget, :least_cost, max_work, edit plan)
  Found { plan, is_best: is_closest and is_cheapest }
}

// Returns whether the plan is now known to be the best for this goal.
fn improve(room: Room, budget: Budget, goal: Goal, max_work: Int, edit best: Plan) -> Bool {
  proved require best.is_sound(room, budget)
  claim best.is_sound(room, budget)

  slots = slots_in(room, budget)
  explored = explore(room, slots, budget, goal, max_work, best.score())
  if explored.counts is some(counts) {
    (placements, added) = (placements_for(room, slots, counts), added_by(slots, counts))
    cost = placements.sum(placement => placement.cost)
    plan = Plan { placements, added, gap: total_gap(room, added), cost }
    if not (plan.score().beats(best.score()) and is_allowed(room, budget, placements)) {
      panic("`explore` only returns a layout that's better and allowed")
    }

    best = plan
  }

  explored.is_finished
}

data Score { gap: Sabins, cost: Money }

fn Plan.score(self) -> Score { Score { gap: @gap, cost: @cost } }

fn Score.beats(self, other: Score) -> Bool {
  @gap < other.gap or (@gap == other.gap and @cost < other.cost)
}

fn Score.measure(self, goal: Goal) -> Int {
  match goal {
    :least_gap => @gap.units
    :least_cost => @cost.units
  }
}

// `counts` is the best layout that was found, or none if nothing beat the score to begin with.
data Explored { counts: List<Int>?, is_finished: Bool }

// It may try a few hundred thousand layouts, so it judges each by its slots alone.
fn explore(
  room: Room,
  slots: [Slot],
  budget: Budget,
  goal: Goal,
  max_work: Int,
  to_beat: Score,
) -> Explored {
  relaxed = relax(room, slots, budget, max_gap: to_beat.gap)
  objective = if goal is :least_gap { relaxed.gap } else { relaxed.cost }
  var tree = Tree(relaxed.program, objective.terms, max_work)
  var best = to_beat, best_counts: List<Int>? = none
  while best.measure(goal) > 0 {
    cutoff = objective.level_under(best.measure(goal))
    point = tree.next_point(cutoff)
      else return Explored { counts: best_counts, is_finished: tree.is_finished(cutoff) }

    // The nearest counts may not fit, so they're rounded down too.
    for bias in [0.5, 1e-6] {
      counts = point[relaxed.first_count..].map(count => {
        (count + bias).floor().to_int() else panic("a count is within its slot's bounds")
      })

      cost = cost_of(slots, counts)
      if cost > budget { continue }

      score = Score { gap: total_gap(room, added_by(slots, counts)), cost }
      if score.beats(best) and has_space_for(room, slots, counts) {
        best = score
        best_counts = counts
      }
    }
  }

  Explored { counts: best_counts, is_finished: true }
}
