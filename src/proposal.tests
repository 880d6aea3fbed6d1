import server/store
import ./catalog { Catalog, Formula, Material, Occupant, Panel, Range, Target, TargetTime }
import ./design { lay_out, Line }
import ./examples
import ./hall { Attendance, Count, Hall, Part, People, Permit, Surface }
import ./large_halls
import ./relaxation { relax }
import ./room { absorbed, room_for }
import ./shapes { Face, Shape }
import ./simplex { Solver }
import ./slots { added_by, placements_for, slots_in }

// Any values that the service accepts, however unlike a real hall's they are.
type Extremes {
  shape: Shape,
  material: Material,
  panels: [Panel; 2],
  max_count: Count?,
  formula: Formula,
  occupant: Occupant,
  target: Target,
  people: People,
  tax_percent: TaxPercent?,
}

fn Extremes.room(self) -> Room {
  var catalog: Catalog = store.Table()
  catalog.put("material", :material(@material))
  catalog.put("a", :panel(@panels[0]))
  catalog.put("b", :panel(@panels[1]))
  catalog.put("formula", :formula(@formula))
  catalog.put("occupant", :occupant(@occupant))
  catalog.put("target", :target(@target))

  panels: List<Permit> = [
    Permit { panel: "a", max_count: none },
    Permit { panel: "b", max_count: @max_count },
  ]
  surfaces = Face.all.filter(face => @shape.area(face) is not none).map(face => {
    Surface { name: face.name, part: "only", face, material: "material", area: none, panels }
  })

  attendances: List<Attendance> = [
    Attendance { name: "all", people: @people, occupant: "occupant", target: "target" },
  ]
  room_for(
    Hall {
      name: "odd",
      formula: "formula",
      parts: [Part { name: "only", shape: @shape }],
      surfaces,
      attendances,
      tax_percent: @tax_percent,
    },
    catalog,
  )
}

test "any hall gets a proposal, whose gap is 0 just when it passes" (
  extremes: Extremes,
  budget: Budget,
) {
  proposal = propose(extremes.room(), budget, max_work: 1_000_000)
  for judged in [proposal.before, proposal.after] {
    expect judged.passes == (judged.absorption_gap == 0)
    expect judged.absorption_gap == judged.misses.sum(miss => miss.absorption_gap)
    expect judged.misses.all(miss => miss.absorption_gap > 0)
  }

  // Nobody is told to buy a layout that doesn't help.
  if proposal.after.absorption_gap == proposal.before.absorption_gap {
    expect proposal.panels.is_empty()
  }
}

// Its target is just the times that it has, so any change at all could only do harm.
test "a hall that passes as it is gets no panels, even free ones" (
  extremes: Extremes,
  budget: Budget,
) {
  times = estimate(extremes.room(), no_panels).cases[0].seconds
  var exact = copy extremes
  for band, seconds in times {
    time = TargetTime.of(seconds) else return
    exact.target.bands[band] = Range { min: time, max: time }
  }

  exact.panels[0].price = 0
  proposal = propose(exact.room(), budget, max_work: 1_000_000)
  expect proposal.panels.is_empty() and proposal.after.passes and proposal.is_best
}

// Works out the gap from the proposal's own lines, with each in turn a panel short.
fn expect_every_panel_needed(room: Room, proposal: Proposal) {
  for short, placement in proposal.panels {
    if placement.kept == placement.count { continue }
    var added = no_panels
    for at, line in proposal.panels {
      finish = room.finishes.first_where(it => it.name == line.surface) else panic("no surface")
      permit = finish.permits.first_where(it => it.name == line.panel) else panic("no permit")
      area = if at == short { line.area - permit.panel.area } else { line.area }
      for band in 0..6 {
        added[band] += absorbed(area, permit.panel.absorption[band])
        added[band] -= absorbed(area, finish.absorption[band])
      }
    }

    expect estimate(room, added).absorption_gap > proposal.after.absorption_gap
  }
}

test "the example gets no more donated panels than it takes to pass" {
  var catalog = examples.catalog(), hall = examples.hall()
  for name in ["bass-panel", "slotted-wood"] {
    some(:panel(panel)) = catalog.get(name) else panic("it's in the example")
    catalog.put(name, :panel(Panel { ..panel, price: 0 }))
  }

  hall.attendances = [Attendance { name: "all", people: 150, occupant: "seated", target: "sermon" }]
  room = room_for(hall, catalog)
  proposal = propose(room, 0)
  expect proposal.after.passes and proposal.is_best
  expect_every_panel_needed(room, proposal)
}

test "any hall's proposal needs every panel, whatever the prices and the work allowed" (
  extremes: Extremes,
  are_free: [Bool; 2],
  is_hurried: Bool,
  budget: Budget,
) {
  var priced = copy extremes
  for at, is_free in are_free {
    if is_free { priced.panels[at].price = 0 }
  }

  room = priced.room()
  expect_every_panel_needed(room, propose(room, budget, if is_hurried { 1 } else { 1_000_000 }))
}

// Returns a design that has `percent` of what each slot could hold alone.
fn share_of_each_slot(room: Room, budget: Budget, percent: Int) -> Layout {
  slots = slots_in(room, net_within(budget, room.tax_percent))
  counts = slots.map(slot => slot.most * percent / 100)
  Layout { placements: placements_for(room, slots, counts), added: added_by(slots, counts) }
}

// A hall has up to twelve slots, which share the budget.
type SmallPercent = Int where 0 <= it <= 8

test "any hall's proposal keeps a design, and needs every panel that it adds" (
  extremes: Extremes,
  is_free: Bool,
  is_hurried: Bool,
  budget: Budget,
  percent: SmallPercent,
) {
  var priced = copy extremes
  if is_free { priced.panels[0].price = 0 }

  room = priced.room()
  kept = share_of_each_slot(room, budget, percent)
  proposal = propose(room, budget, if is_hurried { 1 } else { 1_000_000 }, kept)
  expect proposal.panels.filter_map(it => it.kept).sum() == kept.placements.sum(it => it.count)
  expect_every_panel_needed(room, proposal)
}

const ample_budget: Budget = 1_000_000_000

test "a larger budget isn't spent just because it's there" {
  room = large_halls.patchwork(2, patches: 10, choices: 10)
  (modest, ample) = (propose(room, 400_000), propose(room, ample_budget))
  expect modest.after.passes and ample.after.passes
  expect ample.cost <= 400_000
}

// What it would cost to pass if panels could be cut, which no real layout can beat.
fn cost_with_cut_panels(room: Room, kept: Layout?) -> F64 {
  slots = slots_in(room, ample_budget, kept)
  relaxed = relax(room, slots, ample_budget, max_gap: 0, minimize: :cost)
  program = relaxed.program
  var solver = Solver(program.variables.size, relaxed.objective.terms, program.constraints)
  relaxed.objective.scale * solver.solve(program.variables).floor / 100.0
}

fn expect_fair_cost(room: Room, kept: Layout? = none) {
  proposal = propose(room, ample_budget, kept: kept)
  expect proposal.after.passes
  expect 1.0 <= F64(proposal.cost) / cost_with_cut_panels(room, kept) < 1.15
  expect_every_panel_needed(room, proposal)
}

// Many of these are too large for the search to finish. The seeds are fixed, because no such bound
// holds for every hall.
test "a hall with many permits passes for little more than cut panels would cost" {
  set_time_limit(5m)
  (patches, choices) = each((10, 10), (20, 2), (50, 2))
  expect_fair_cost(large_halls.patchwork(u64(each(0..10)), patches, choices))
}

test "a hall passes at a fair cost though its search meets many dead ends" {
  set_time_limit(2m)
  (seed, patches, choices) = each((19, 5, 20), (29, 10, 10), (53, 20, 5))
  expect_fair_cost(large_halls.patchwork(u64(seed), patches, choices))
}

test "a hall with many permits passes at a fair cost from a design of half of a proposal" {
  set_time_limit(2m)
  (patches, choices) = each((10, 10), (50, 2))
  room = large_halls.patchwork(u64(each(0..3)), patches, choices)
  half = propose(room, ample_budget).panels.map(line => {
    Line { surface: line.surface, panel: line.panel, count: line.count.ceil_div(2) }
  })

  :sound(kept) = lay_out(room, half) else panic("half of a proposal is allowed")
  expect_fair_cost(room, kept)
}

test "a large hall with free panels passes for the same cost on any budget that covers it" {
  proposal = propose(large_halls.tripled(), each<Budget>(58_340, 100_000, 900_000, 1_000_000_000))
  expect proposal.after.passes and proposal.cost == 58_340
}

// A generous budget passes if a smaller one does, and for at most 15% more.
fn expect_no_bargain_on_less(seed: Int) {
  drawn = large_halls.draw(seed)
  generous = propose(drawn.room, ample_budget)
  floor = cost_with_cut_panels(drawn.room, none)
  if generous.after.passes and F64(generous.cost) <= 1.15 * floor { return }  // Nothing beats that.

  shares = [0, 10, 50, 86].map(percent => Money.units(generous.cost.units * percent / 100))
  for budget in shares + [drawn.known_cost] {
    smaller = propose(drawn.room, budget)
    if smaller.after.passes {
      expect generous.after.passes and generous.cost * 100 <= smaller.cost * 115
    }
  }
}

// These seeds are fixed too. README.md says how rarely another one fails.
test "a large hall's generous budget passes for little more than a smaller one" {
  set_time_limit(10m)
  expect_no_bargain_on_less(each(0..40))
}

test "a generous budget does as well in the hardest of the large halls" {
  set_time_limit(10m)
  seeds = each<List<Int>>(
    [61, 132, 108_948],  // Rounding the counts keeps missing a target.
    [768, 1852],         // The solver's rounding errors build up until its points are useless.
    [333, 1697],         // They can pass on free panels alone.
    [15_886, 70_983],    // They only have to pay for a few panels, or none.
  )

  for seed in seeds { expect_no_bargain_on_less(seed) }
}
