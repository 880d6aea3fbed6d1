import random
import server/store
import ./catalog {
  Catalog, Coefficient, Formula, Material, Occupant, Panel, PanelArea, Price, Range, Target,
  TargetTime,
}
import ./design { lay_out, Line }
import ./examples
import ./hall { Attendance, Count, Hall, Part, People, Permit, Surface }
import ./large_halls
import ./layout { added_by, cost_of, placements_for, slots_in }
import ./relaxation { relax }
import ./room { absorbed, room_for }
import ./shapes { Cuboid, Face, Shape }
import ./simplex { Solver }
import ./units { by_band, Fraction, Seconds, SquareMeters }

// Any values that the service accepts, however unlike a real hall's they are.
type Extremes {
  shape: Shape,
  material: Material,
  panels: [Panel; 2],
  max_count: Count?,
  formula: Formula,
  occupant: Occupant,
  target: Target,
  people: People,
  tax_percent: TaxPercent?,
}

fn Extremes.room(self) -> Room {
  var catalog: Catalog = store.Table()
  catalog.put("material", :material(@material))
  catalog.put("a", :panel(@panels[0]))
  catalog.put("b", :panel(@panels[1]))
  catalog.put("formula", :formula(@formula))
  catalog.put("occupant", :occupant(@occupant))
  catalog.put("target", :target(@target))

  panels: List<Permit> = [
    Permit { panel: "a", max_count: none },
    Permit { panel: "b", max_count: @max_count },
  ]
  surfaces = Face.all.filter(face => @shape.area(face) is not none).map(face => {
    Surface { name: face.name, part: "only", face, material: "material", area: none, panels }
  })

  attendances: List<Attendance> = [
    Attendance { name: "all", people: @people, occupant: "occupant", target: "target" },
  ]
  room_for(
    Hall {
      name: "odd",
      formula: "formula",
      parts: [Part { name: "only", shape: @shape }],
      surfaces,
      attendances,
      tax_percent: @tax_percent,
    },
    catalog,
  )
}

test "any hall gets a proposal, whose gap is 0 just when it passes" (
  extremes: Extremes,
  budget: Budget,
) {
  proposal = propose(extremes.room(), budget, max_work: 1_000_000)
  for judged in [proposal.before, proposal.after] {
    expect judged.passes == (judged.absorption_gap == 0)
    expect judged.absorption_gap == judged.misses.sum(miss => miss.absorption_gap)
    expect judged.misses.all(miss => miss.absorption_gap > 0)
  }

  // Nobody is told to buy a layout that doesn't help.
  if proposal.after.absorption_gap == proposal.before.absorption_gap {
    expect proposal.panels.is_empty()
  }
}

// Its target is just the times that it has, so any change at all could only do harm.
test "a hall that passes as it is gets no panels, even free ones" (
  extremes: Extremes,
  budget: Budget,
) {
  times = estimate(extremes.room(), no_panels).cases[0].seconds
  var exact = copy extremes
  for band, seconds in times {
    time = TargetTime.of(seconds) else return
    exact.target.bands[band] = Range { min: time, max: time }
  }

  exact.panels[0].price = 0
  proposal = propose(exact.room(), budget, max_work: 1_000_000)
  expect proposal.panels.is_empty() and proposal.after.passes and proposal.is_best
}

// Works out the gap from the proposal's own lines, with each in turn a panel short.
fn expect_every_panel_needed(room: Room, proposal: Proposal) {
  for short, placement in proposal.panels {
    if placement.kept == placement.count { continue }
    var added = no_panels
    for at, line in proposal.panels {
      finish = room.finishes.first_where(it => it.name == line.surface) else panic("no surface")
      permit = finish.permits.first_where(it => it.name == line.panel) else panic("no permit")
      area = if at == short { line.area - permit.panel.area } else { line.area }
      for band in 0..6 {
        added[band] += absorbed(area, permit.panel.absorption[band])
        added[band] -= absorbed(area, finish.absorption[band])
      }
    }

    expect estimate(room, added).absorption_gap > proposal.after.absorption_gap
  }
}

test "the example gets no more donated panels than it takes to pass" {
  var catalog = examples.catalog(), hall = examples.hall()
  for name in ["bass-panel", "slotted-wood"] {
    some(:panel(panel)) = catalog.get(name) else panic("it's in the example")
    catalog.put(name, :panel(Panel { ..panel, price: 0 }))
  }

  hall.attendances = [Attendance { name: "all", people: 150, occupant: "seated", target: "sermon" }]
  room = room_for(hall, catalog)
  proposal = propose(room, 0)
  expect proposal.after.passes and proposal.is_best
  expect_every_panel_needed(room, proposal)
}

test "any hall's proposal needs every panel, whatever the prices and the work allowed" (
  extremes: Extremes,
  are_free: [Bool; 2],
  is_hurried: Bool,
  budget: Budget,
) {
  var priced = copy extremes
  for at, is_free in are_free {
    if is_free { priced.panels[at].price = 0 }
  }

  room = priced.room()
  expect_every_panel_needed(room, propose(room, budget, if is_hurried { 1 } else { 1_000_000 }))
}

// Returns a design that has `percent` of what each slot could hold alone.
fn share_of_each_slot(room: Room, budget: Budget, percent: Int) -> Layout {
  slots = slots_in(room, net_within(budget, room.tax_percent))
  counts = slots.map(slot => slot.most * percent / 100)
  Layout { placements: placements_for(room, slots, counts), added: added_by(slots, counts) }
}

// A hall has up to twelve slots, which share the budget.
type SmallPercent = Int where 0 <= it <= 8

test "any hall's proposal keeps a design, and needs every panel that it adds" (
  extremes: Extremes,
  is_free: Bool,
  is_hurried: Bool,
  budget: Budget,
  percent: SmallPercent,
) {
  var priced = copy extremes
  if is_free { priced.panels[0].price = 0 }

  room = priced.room()
  design = share_of_each_slot(room, budget, percent)
  proposal = propose(room, budget, if is_hurried { 1 } else { 1_000_000 }, design)
  expect proposal.panels.filter_map(it => it.kept).sum() == design.placements.sum(it => it.count)
  expect_every_panel_needed(room, proposal)
}

const ample_budget: Budget = 1_000_000_000

// A hall whose ceiling has many patches, each of which permits `choices` of 20 kinds of panel. Its
// target is within 5% of the times that it has with those patches full, so it can pass.
fn patchwork(seed: u64, patches: Size, choices: Size) -> Room {
  var rng = random.new(seed), catalog = examples.catalog()
  names = List.filled_by(20, at => "panel-{at}")
  for name in names {
    var absorption: [Coefficient; 6] = [1; 6]
    for band in 0..6 { absorption[band] = Fraction.units(10 * rng.between(10, 100)) }
    area = SquareMeters.units(3600 * rng.between(1, 8))
    catalog.put(name, :panel(Panel { absorption, area, price: Money(50 * rng.between(10, 80)) }))
  }

  var hall = examples.plastered("patchwork", :box(Cuboid { length: 25, width: 25, height: 8 }))
  for at in 0..patches {
    hall.surfaces.push(Surface {
      ..hall.surfaces[Int(Face.ceiling)],
      name: "patch {at}",
      area: SquareMeters.units(rng.between(3_000_000, 6_000_000) / patches),
      panels: rng.sample(names, choices).map(panel => Permit { panel, max_count: none }),
    })
  }

  bare = room_for(hall, catalog)
  slots = slots_in(bare, ample_budget)
  var free = bare.finishes.map(finish => finish.area.units), counts = List<Int>()
  for at, slot in slots {
    most = free[slot.finish] / slot.permit.panel.area.units
    count = if (at + 1) % choices == 0 { most } else { rng.between(0, most) }
    free[slot.finish] -= count * slot.permit.panel.area.units
    counts.push(count)
  }

  times = estimate(bare, added_by(slots, counts)).cases[0].seconds
  catalog.put("sermon", :target(Target {
    bands: by_band(band => Range {
      min: Seconds.units(times[band].units * 95 / 100),
      max: Seconds.units(times[band].units * 105 / 100),
    }),
  }))

  room_for(hall, catalog)
}

test "a larger budget isn't spent just because it's there" {
  room = patchwork(2, patches: 10, choices: 10)
  (modest, ample) = (propose(room, 400_000), propose(room, ample_budget))
  expect modest.after.passes and ample.after.passes
  expect ample.cost <= 400_000
}

// What it would cost to pass if panels could be cut, which no real layout can beat.
fn cost_with_cut_panels(room: Room, design: Layout?) -> F64 {
  relaxed = relax(room, slots_in(room, ample_budget, design), ample_budget, max_gap: 0)
  program = relaxed.program
  var solver = Solver(program.variables.size, relaxed.cost.terms, program.constraints)
  relaxed.cost.scale * solver.solve(program.variables).floor / 100.0
}

fn expect_fair_cost(room: Room, design: Layout? = none) {
  proposal = propose(room, ample_budget, design: design)
  expect proposal.after.passes
  expect 1.0 <= F64(proposal.cost) / cost_with_cut_panels(room, design) < 1.15
  expect_every_panel_needed(room, proposal)
}

// Many of these are too large for the search to finish. The seeds are fixed, because no such bound
// holds for every hall.
test "a hall with many permits passes for little more than cut panels would cost" {
  set_time_limit(5m)
  (patches, choices) = each((10, 10), (20, 2), (50, 2))
  expect_fair_cost(patchwork(u64(each(0..10)), patches, choices))
}

test "a hall passes at a fair cost though its search meets many dead ends" {
  set_time_limit(2m)
  (seed, patches, choices) = each((19, 5, 20), (29, 10, 10), (53, 20, 5))
  expect_fair_cost(patchwork(u64(seed), patches, choices))
}

test "a hall with many permits passes at a fair cost from a design of half of a proposal" {
  set_time_limit(2m)
  (patches, choices) = each((10, 10), (50, 2))
  room = patchwork(u64(each(0..3)), patches, choices)
  half = propose(room, ample_budget).panels.map(line => {
    Line { surface: line.surface, panel: line.panel, count: line.count.ceil_div(2) }
  })

  :sound(design) = lay_out(room, half) else panic("half of a proposal is allowed")
  expect_fair_cost(room, design)
}

fn tripled_room() -> Room {
  panels: List<(Text, [Coefficient; 6], PanelArea, Price, List<Text>)> = [
    ("a", [0.77, 0.46, 0.17, 0.15, 0.04, 0.01], 0.09, 4740, ["floor", "back wall"]),
    ("b", [0.34, 0.75, 0.91, 1, 0.99, 0.9], 1, 0, ["floor"]),
    ("c", [0.2, 0.6, 0.88, 0.98, 0.95, 0.95], 1, 380, ["left windows"]),
    ("d", [0.72, 0.48, 0.25, 0.19, 0.02, 0.05], 0.72, 3430, ["drum"]),
    ("e", [0.79, 0.43, 0.16, 0.06, 0.01, 0.01], 1.44, 2150, ["right windows", "drum"]),
    ("f", [0.24, 0.75, 1, 0.92, 0.92, 0.94], 1.44, 2370.99, ["right windows"]),
    ("g", [0.79, 0.35, 0.06, 0.13, 0.09, 0.06], 2.88, 600.99, ["right wall"]),
    ("h", [0.69, 0.49, 0.08, 0.2, 0.05, 0.03], 1.44, 4310, ["right wall"]),
    ("i", [0.22, 0.64, 1.03, 0.9, 0.92, 0.82], 2.88, 4680, ["right wall"]),
    ("j", [0.72, 0.31, 0.07, 0.03, 0.14, 0.01], 1.44, 0, ["right wall"]),
    ("k", [0.51, 0.71, 0.63, 0.58, 0.4, 0.28], 1.44, 0, ["ceiling"]),
    ("l", [0.51, 0.74, 0.77, 0.54, 0.39, 0.32], 1, 320, ["drum"]),
  ]

  var hall = examples.enlarged(3), catalog = examples.catalog()
  for (name, absorption, area, price, surfaces) in panels {
    catalog.put(name, :panel(Panel { absorption, area, price }))
    for edit surface in hall.surfaces {
      if surfaces.has(surface.name) { surface.panels.push(Permit { panel: name, max_count: none }) }
    }
  }

  times: [Seconds; 6] = [5.022, 3.719, 3.163, 2.965, 2.874, 2.342]
  catalog.put("sermon", :target(Target {
    bands: by_band(band => Range { min: times[band] - 0.1, max: times[band] + 0.1 }),
  }))

  hall.formula = "eyring"
  hall.attendances = [
    Attendance { name: "all", people: 1574, occupant: "seated", target: "sermon" },
  ]
  room_for(hall, catalog)
}

test "a large hall with free panels passes for the same cost on any budget that covers it" {
  proposal = propose(tripled_room(), each<Budget>(58_340, 100_000, 900_000, 1_000_000_000))
  expect proposal.after.passes and proposal.cost == 58_340
}

// A generous budget passes if a smaller one does, and for at most 15% more.
fn expect_no_bargain_on_less(seed: Int) {
  drawn = large_halls.draw(seed)
  generous = propose(drawn.room, ample_budget)
  floor = cost_with_cut_panels(drawn.room, none)
  if generous.after.passes and F64(generous.cost) <= 1.15 * floor { return }  // Nothing beats that.

  shares = [0, 10, 50, 86].map(percent => Money.units(generous.cost.units * percent / 100))
  for budget in shares + [drawn.known_cost] {
    smaller = propose(drawn.room, budget)
    if smaller.after.passes {
      expect generous.after.passes and generous.cost * 100 <= smaller.cost * 115
    }
  }
}

// These seeds are fixed too. README.md says how rarely another one fails.
test "a large hall's generous budget passes for little more than a smaller one" {
  set_time_limit(10m)
  expect_no_bargain_on_less(each(0..40))
}

test "a generous budget does as well in the hardest of the large halls" {
  set_time_limit(10m)
  seeds = each<List<Int>>(
    [61, 132, 108_948],  // Rounding the counts keeps missing a target.
    [768, 1852],         // The solver's rounding errors build up until its points are useless.
    [333, 1697],         // They can pass on free panels alone.
    [15_886, 70_983],    // They only have to pay for a few panels, or none.
  )

  for seed in seeds { expect_no_bargain_on_less(seed) }
}
