// Finds the layout that comes closest to a room's targets within a budget, and of those the
// cheapest. Given a design, it only considers layouts that keep that design's panels. Budgets and
// costs here are before tax.
//
// It has three stages, and stops after the first that rules out every better layout:
// 1. `try_in_full` looks for the least gap, and then for the least cost. Each gets `max_work`.
// 2. `aim_inside` makes five short tries at the cheapest pass. Each gets a sixteenth of `max_work`.
// 3. `tighten_budget` goes through the first two again on ever tighter budgets, with half of the
//    work, then a quarter, and so on.
// So all of them together take less than five times `max_work`.
//
// The linear program only suggests layouts. Each is judged in exact arithmetic, and the best has to
// pass `is_allowed`, so a slip in the floats can cost a better answer but can't break a rule.
import ./branching { Tree }
import ./estimate { no_panels, room_gap, total_gap }
import ./layout {
  adds_exactly, Budget, fits_surfaces, has_kept, is_allowed, keeps, keeps_to_permits, Layout,
  needs_every_panel, Placement, spares_protected,
}
import ./relaxation { Objective, relax, relax_to_pass }
import ./room { Absorption, Room }
import ./slots { added_by, cost_of, has_space_for, placements_for, Slot, slots_in, space_left }
import ./spares { remove_spares }
import ./units { by_band, Money, Sabins }

pub data Plan { placements: List<Placement>, added: Absorption, gap: Sabins, cost: Money }

// The plan keeps every rule, its totals are true, and any panels that it adds do better than none.
pub spec fn Plan.is_sound(self, room: Room, budget: Budget, kept: Layout?) -> Bool {
  gap_before = room_gap(room, kept?.added else no_panels)
  spares_protected(room, @placements)
    and keeps(kept, @placements)
    and fits_surfaces(room, @placements)
    and keeps_to_permits(room, @placements)
    and @cost.units == @placements.sum(placement => placement.cost.units)
    and @cost <= budget
    and adds_exactly(room, @placements, @added)
    and needs_every_panel(room, @placements, @added)
    and @gap.units == room_gap(room, @added)
    and @gap.units <= gap_before
    and (@placements.all(it => it.kept == it.count) or @gap.units < gap_before)
}

// `is_best` is false if the work ran out before every better plan had been ruled out.
pub data Found { plan: Plan, is_best: Bool }

// `max_work` is in the solver's units.
pub fn search(room: Room, budget: Budget, max_work: Int, kept: Layout? = none) -> Found {
  claim result.plan.is_sound(room, budget, kept)

  // These go through the surfaces and their names, which `max_work` doesn't count. So they run just
  // once, however many layouts are tried.
  claim placements_for.calls.size <= 1
  claim is_allowed.calls.size <= 1
  claim has_kept.calls.size <= 1

  slots = slots_in(room, budget, kept)
  var choice = choose_on_budget(room, slots, budget, max_work)
  if not choice.is_best {
    choice = tighten_budget(room, slots, max_work, kept, choice.counts)
  }

  var counts = choice.counts
  remove_spares(room, slots, edit counts)

  (placements, added) = (placements_for(room, slots, counts), added_by(slots, counts))
  (gap, gap_before) = (total_gap(room, added), total_gap(room, kept?.added else no_panels))
  helps = gap < gap_before or (gap == gap_before and placements.all(it => it.kept == it.count))
  if not (helps and has_kept(kept, placements) and is_allowed(room, budget, placements)) {
    panic("a layout is only replaced by one that's allowed, and no worse")
  }

  cost = placements.sum(placement => placement.cost)
  Found { plan: Plan { placements, added, gap, cost }, is_best: choice.is_best }
}

// What a stage ends with: the best counts so far, and whether every better layout is ruled out.
data Choice { counts: List<Int>, is_best: Bool }

// Goes through the first two stages.
fn choose_on_budget(room: Room, slots: [Slot], budget: Budget, max_work: Int) -> Choice {
  first = try_in_full(room, slots, budget, max_work)
  if first.is_best { return first }
  aim_inside(room, slots, budget, max_work, first.counts)
}

// The first stage, which is all that most halls need.
fn try_in_full(room: Room, slots: [Slot], budget: Budget, max_work: Int) -> Choice {
  var counts = slots.map(slot => slot.least())
  for_gap = improve(room, slots, budget, :least_gap, max_work, edit counts)
  for_cost = improve(room, slots, budget, :least_cost, max_work, edit counts)
  Choice { counts, is_best: for_gap is :finished and for_cost is :finished }
}

// In square meters of absorption. The widest allows for rounding several large panels down.
const margins = [10.0, 1.5, 0.3, 0.06]

// Each of `aim_inside`'s tries gets the work divided by this. Their programs are much quicker to
// solve, and all five add less than a sixth to the work that the first stage may take.
const short_try_divisor = 16

// The second stage, for a search that ran out of work and may be far from the best. With panels
// that can be cut, the cheapest way to pass is at the very edge of several targets, so whole counts
// near it nearly always miss one. This aims inside the targets, where rounding does no harm, and
// then ever nearer their edges. Each try has a new solver, as rounding errors build up in one that
// has run for long.
fn aim_inside(room: Room, slots: [Slot], budget: Budget, max_work: Int, so_far: [Int]) -> Choice {
  // Large panels are settled first, which leaves the small ones to make up the difference.
  by_size = slots.sorted_by(slot => -slot.permit.panel.area.units)
  var counts = counts_for(by_size, slots, so_far)

  work = max_work / short_try_divisor
  for margin in margins {
    _ = improve(room, by_size, budget, :cheapest_pass(margin), work, edit counts)
  }

  // Only a try with no margin covers every layout that passes. If none does, one may still be
  // closer.
  ending = improve(room, by_size, budget, :cheapest_pass(0.0), work, edit counts)
  is_best = ending is :finished and passes(room, by_size, counts)
  Choice { counts: counts_for(slots, by_size, counts), is_best }
}

// A layout shouldn't cost more than this much over one that passes on a smaller budget.
const max_excess_percent = 15

// The third stage, which looks for a layout that passes for much less. Where only a few panels have
// to be paid for, one too many is a large share of the cost. A tighter budget rules out most of the
// slots, so a search on that may do better with less work.
fn tighten_budget(
  room: Room,
  slots: [Slot],
  max_work: Int,
  kept: Layout?,
  take so_far: List<Int>,
) -> Choice {
  var choice = Choice { counts: so_far, is_best: false }
  if not passes(room, slots, choice.counts) { return choice }

  kept_cost = cost_of(slots, slots.map(slot => slot.least()))
  var work = max_work
  while not choice.is_best {
    budget = Money.units(cost_of(slots, choice.counts).units * 100 / (100 + max_excess_percent))
    if budget < kept_cost { break }
    affordable = slots_in(room, budget, kept)
    if not may_pass(room, affordable, budget) { break }

    // However many rounds there are, halving keeps them all within the first two stages' work.
    work /= 2
    cheaper = choose_on_budget(room, affordable, budget, work)
    if not passes(room, affordable, cheaper.counts) { break }
    choice = Choice { ..cheaper, counts: counts_for(slots, affordable, cheaper.counts) }
  }

  choice
}

// A Tree looks at its work before it solves each node, so this lets it solve just the first, in
// which no count has to be whole yet.
const work_for_one_node = 1

// Returns false if not even panels that can be cut would pass on this budget.
fn may_pass(room: Room, slots: [Slot], budget: Budget) -> Bool {
  relaxed = relax_to_pass(room, slots, budget, margin: 0.0) else return false
  var tree = Tree(relaxed.program, relaxed.objective.terms, work_for_one_node)
  tree.next_point(F64.max_value()) is not none
}

fn passes(room: Room, slots: [Slot], counts: [Int]) -> Bool {
  total_gap(room, added_by(slots, counts)) == 0
}

// `counts` has a count for each of `others`. Returns the same layout, with one for each of `slots`.
fn counts_for(slots: [Slot], others: [Slot], counts: [Int]) -> List<Int> {
  slots.map(slot => {
    at = others.find_where(other => other.finish == slot.finish and other.permit == slot.permit)
    counts[at else return 0]
  })
}

// `least_cost` is among the layouts that are as close as the best so far, and `cheapest_pass` among
// those that pass with a margin, as in `relax_to_pass`.
type Goal = least_gap | least_cost | cheapest_pass(margin: F64)

// A try is `finished` if no layout is left that would do better for its goal.
type Ending = finished | out_of_work

data Score { gap: Sabins, cost: Money }

fn Score.beats(self, other: Score) -> Bool {
  @gap < other.gap or (@gap == other.gap and @cost < other.cost)
}

// Returns how low the goal's objective has to be to improve on this score, or none if nothing can.
fn Score.cutoff(self, goal: Goal, objective: Objective) -> F64? {
  units = match goal {
    :least_gap => @gap.units
    :cheapest_pass(_) if @gap > 0 => return F64.max_value()
    :least_cost | :cheapest_pass(_) => @cost.units
  }

  if units > 0 { objective.level_under(units) } else { none }
}

// Makes one try at a goal, and replaces `best_counts` by any better layout that it finds. It may
// look at a few hundred thousand, so it judges each by its slots alone.
fn improve(
  room: Room,
  slots: [Slot],
  budget: Budget,
  goal: Goal,
  max_work: Int,
  edit best_counts: List<Int>,
) -> Ending {
  var best = Score {
    gap: total_gap(room, added_by(slots, best_counts)),
    cost: cost_of(slots, best_counts),
  }

  relaxed = match goal {
    :least_gap => relax(room, slots, budget, max_gap: best.gap, minimize: :gap)
    :least_cost => relax(room, slots, budget, max_gap: best.gap, minimize: :cost)
    :cheapest_pass(margin) => relax_to_pass(room, slots, budget, margin) else return :finished
  }

  var tree = Tree(relaxed.program, relaxed.objective.terms, max_work)
  var top_up_work = 0
  while best.cutoff(goal, relaxed.objective) is some(cutoff) {
    point = tree.next_point(cutoff) else {
      return if tree.is_finished(cutoff) { :finished } else { :out_of_work }
    }

    // The nearest counts may not fit, and those that are rounded down may fall short. Topping them
    // up is slow, so it's kept to about a third of the work.
    suggested = point[relaxed.first_count..]
    var fewer = rounded(suggested, bias: 1e-6)
    if 3 * top_up_work < tree.work() {
      work = top_up(room, slots, budget, edit fewer)
      top_up_work += work
      tree.count_work(work)
    }

    for counts in [rounded(suggested, bias: 0.5), fewer] {
      cost = cost_of(slots, counts)
      if cost > budget { continue }

      score = Score { gap: total_gap(room, added_by(slots, counts)), cost }
      if score.beats(best) and has_space_for(room, slots, counts) {
        best = score
        best_counts = counts
      }
    }
  }

  :finished
}

fn rounded(counts: [F64], bias: F64) -> List<Int> {
  counts.map(
    count => (count + bias).floor().to_int() else panic("a count is within its slot's bounds")
  )
}

// Roughly what it takes to try one more panel in a slot, in the solver's units.
const work_per_slot = 100
const work_per_case = 30

// Makes up for rounding down, by adding one panel at a time for as long as one fits and helps. Each
// is the one that costs least for what it takes off the gap. Returns the work that it took.
fn top_up(room: Room, slots: [Slot], budget: Budget, edit counts: [Int]) -> Int {
  var work = 0

  // Rounding lost less than a panel in each slot, but it may take a few small ones to replace it.
  for _ in 0..2 * slots.size {
    work += slots.size * (work_per_slot + work_per_case * room.cases.size)
    (added, unspent) = (added_by(slots, counts), budget - cost_of(slots, counts))
    (gap, space) = (total_gap(room, added), space_left(room, slots, counts))

    var chosen: Size? = none, least_rate = F64.infinity()
    for at, slot in slots {
      panel = slot.permit.panel
      if counts[at] == slot.most or panel.price > unspent or panel.area > space[slot.finish] {
        continue
      }

      closed = gap - total_gap(room, by_band(band => added[band] + slot.gain[band]))
      if closed <= 0 { continue }

      rate = F64(panel.price) / F64(closed)
      if rate < least_rate {
        chosen = at
        least_rate = rate
      }
    }

    counts[chosen else break] += 1
  }

  work
}
