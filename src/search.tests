import server/store
import ./catalog { Catalog, Formula, Material, Method, Occupant, Panel, Range, Target }
import ./design { lay_out, Line }
import ./estimate { estimate, no_panels }
import ./examples
import ./hall { Attendance, Hall, Part, Permit, Surface }
import ./proposal { propose }
import ./room { room_for }
import ./shapes { Cuboid, Face }
import ./tax { TaxPercent }
import ./units { by_band, Fraction, Seconds, SquareMeters }

const ample_work = 100_000_000

type Tenths = Int where 1 <= it <= 10
type Few = Int where 0 <= it <= 4
type Coins = Int where 0 <= it <= 60

type SmallPanel { tenths: [Tenths; 6], area: Tenths, price: Few }
type SmallWall { tenths: Tenths, is_protected: Bool, limits: [Few?; 2] }

// A room of 3 m each way, whose front and back walls may each take two kinds of panel. Its target
// is `slack` tenths of a second either side of the times with the `aim` counts, and nobody present.
type World {
  method: Method,
  panels: [SmallPanel; 2],
  walls: [SmallWall; 2],
  aim: [Few; 4],
  slack: Few,
  people: Few,
  budget: Coins,
  tax_percent: TaxPercent? = none,
}

fn SmallPanel.square_meters(self) -> F64 { 1.0 + F64(@area) / 4.0 }

// The absorption in a band with these counts, worked out from the world alone.
fn World.absorption(self, counts: [Int], people: Int, band: Int) -> F64 {
  var total = 36.0 * 0.05 + 0.2 * F64(people)
  for at, wall in @walls {
    var bare = 9.0
    for kind, panel in @panels {
      covered = panel.square_meters() * F64(counts[2 * at + kind])
      bare -= covered
      total += covered * F64(panel.tenths[band]) / 10.0
    }

    total += max(bare, 0.0) * F64(wall.tenths) / 40.0
  }

  total
}

fn World.time(self, absorption: F64) -> F64 {
  if @method is :sabine { return 0.161 * 27.0 / absorption }
  if absorption >= 54.0 { 0.0 } else { 0.161 * 27.0 / (-54.0 * (1.0 - absorption / 54.0).ln()) }
}

// The opposite of `time`.
fn World.absorption_for(self, time: F64) -> F64 {
  sabine = 0.161 * 27.0 / time
  if @method is :sabine { sabine } else { 54.0 * (1.0 - (-sabine / 54.0).exp()) }
}

fn World.range(self, band: Int) -> Range {
  time = @time(@absorption(@aim.map(count => Int(count)), 0, band))
  middle = (time * 1000.0).to_int() else panic("it's a few seconds")
  Range {
    min: Seconds.units(max(middle - 100 * @slack, 100)),
    max: Seconds.units(max(middle + 100 * @slack + 1, 100)),
  }
}

fn World.gap(self, counts: [Int], ranges: [Range]) -> F64 {
  var total = 0.0
  for people in [0, @people] {
    for band, range in ranges {
      absorption = @absorption(counts, people, band)
      total += max(@absorption_for(F64(range.max) + 0.0005) - absorption, 0.0)
      total += max(absorption - @absorption_for(F64(range.min) - 0.0005), 0.0)
    }
  }

  total
}

// Returns whether a time is just half a millisecond outside its range. That adds nothing to `gap`,
// though it may be rounded to a miss.
fn World.is_borderline(self, counts: [Int], ranges: [Range]) -> Bool {
  for people in [0, @people] {
    for band, range in ranges {
      time = @time(@absorption(counts, people, band))
      outside = max(time - F64(range.max), F64(range.min) - time)
      if (outside - 0.0005).abs() < 1e-12 { return true }
    }
  }

  false
}

// Returns the cost with its tax, or none if the counts break a rule.
fn World.cost(self, counts: [Int]) -> Money? {
  var cost: Money = 0
  for at, wall in @walls {
    var covered = 0.0
    for kind, panel in @panels {
      count = counts[2 * at + kind]
      if wall.limits[kind] is some(limit) and count > limit { return none }
      covered += panel.square_meters() * F64(count)
      cost += Money(panel.price) * count
    }

    if covered > (if wall.is_protected { 0.0 } else { 9.0 }) { return none }
  }

  if @tax_percent is some(percent) {
    cost += cost.mul_div(percent.units, 10_000, :half_up) else panic("it's a few coins")
  }

  if cost <= Money(@budget) { cost } else { none }
}

fn World.catalog(self) -> Catalog {
  var catalog: Catalog = store.Table()
  catalog.put("formula", :formula(Formula { method: @method, constant: 0.161, air: [0; 6] }))
  catalog.put("person", :occupant(Occupant { absorption: [0.2; 6] }))
  catalog.put("target", :target(Target { bands: by_band(band => @range(band)) }))
  catalog.put("hard", :material(Material { absorption: [0.05; 6], protected: false }))
  for at in 0..2 {
    (wall, panel) = (@walls[at], @panels[at])
    catalog.put("wall-{at}", :material(Material {
      absorption: [Fraction.units(25 * wall.tenths); 6],
      protected: wall.is_protected,
    }))

    catalog.put("panel-{at}", :panel(Panel {
      absorption: by_band(band => Fraction.units(100 * panel.tenths[band])),
      area: SquareMeters.units(10_000 + 2500 * panel.area),
      price: Money(panel.price),
    }))
  }

  catalog
}

fn World.hall(self) -> Hall {
  var surfaces = Face.all[..6].map(face => Surface {
    name: face.name,
    part: "room",
    face,
    material: "hard",
    area: none,
  })

  for at, wall in @walls {
    edit surface = surfaces[Int(Face.front) + at]
    surface.material = "wall-{at}"
    for kind, limit in wall.limits {
      surface.panels.push(Permit { panel: "panel-{kind}", max_count: limit.map(most => most) })
    }
  }

  empty = Attendance { name: "empty", people: 0, occupant: "person", target: "target" }
  Hall {
    name: "small",
    formula: "formula",
    parts: [Part { name: "room", shape: :box(Cuboid { length: 3, width: 3, height: 3 }) }],
    surfaces,
    attendances: [empty, Attendance { ..empty, name: "busy", people: @people }],
    tax_percent: @tax_percent,
  }
}

fn counts_in(placements: [Placement]) -> List<Int> {
  var counts = List.filled(4, 0)
  for placement in placements {
    at = (if placement.surface == "front" { 0 } else { 2 })
      + (if placement.panel == "panel-0" { 0 } else { 1 })
    counts[at] += placement.count
  }

  counts
}

fn has_all(counts: [Int], least: [Int]) -> Bool {
  every at, count in least { counts[at] >= count }
}

// Compares the proposal with every layout that has the design's panels.
fn expect_best_plan(world: World, room: Room, kept: Layout?) {
  proposal = propose(room, Money(world.budget), ample_work, kept)
  (chosen, least) = (counts_in(proposal.panels), counts_in(kept?.placements else []))
  expect has_all(chosen, least)
  cost = world.cost(chosen) else panic("the plan breaks a rule")
  expect proposal.is_best and proposal.cost == cost

  // The model's windows aren't rounded to the places of Sabins, in any of its twelve cases.
  ranges = List.filled_by(6, band => world.range(band))
  gap = world.gap(chosen, ranges)
  expect (gap - F64(proposal.after.absorption_gap)).abs() < 2e-6

  // A wall takes seven panels at most.
  for n in 0..4096 {
    counts = [n % 8, n / 8 % 8, n / 64 % 8, n / 512]
    if not has_all(counts, least) { continue }
    other_cost = world.cost(counts) else continue
    other_gap = world.gap(counts, ranges)
    expect other_gap > gap - 2e-6
    if other_cost < cost {
      expect other_gap > gap + 1e-9 or world.is_borderline(counts, ranges)
    }
  }

  treated = proposal.after
  expect treated.passes == (treated.absorption_gap == 0)
  for band, seconds in treated.cases[1].seconds {
    expect (F64(seconds) - world.time(world.absorption(chosen, world.people, band))).abs()
      < 0.000501
  }
}

test "in a small room, no layout is closer than the plan, or as close and cheaper" (world: World) {
  expect_best_plan(world, room_for(world.hall(), world.catalog()), none)
}

test "in a small room, no layout that keeps a design beats the plan" (
  world: World,
  wanted: [Few; 4],
) {
  // The design has as many of the wanted panels as the world allows.
  var counts = List.filled(4, 0), lines = List<Line>()
  for at, count in wanted {
    counts[at] = count
    while world.cost(counts) is none { counts[at] -= 1 }
    if counts[at] == 0 { continue }
    surface = if at < 2 { "front" } else { "back" }
    lines.insert(0, Line { surface, panel: "panel-{at % 2}", count: counts[at] })
  }

  room = room_for(world.hall(), world.catalog())
  :sound(kept) = lay_out(room, lines) else panic("the model allows these lines")
  expect_best_plan(world, room, kept)
}

// Two of each panel would cost 2, but leave exactly 402.5 ms where the target ends at 402.
test "a layout that's rounded to a miss loses to a dearer one that passes" {
  world = World {
    method: :sabine,
    panels: [
      SmallPanel { tenths: [2, 2, 2, 2, 3, 7], area: 5, price: 1 },
      SmallPanel { tenths: [1, 1, 1, 1, 2, 7], area: 7, price: 0 },
    ],
    walls: [SmallWall { tenths: 10, is_protected: false, limits: [none, none] }; 2],
    aim: [4, 0, 4, 0],
    slack: 1,
    people: 0,
    budget: 3,
  }

  room = room_for(world.hall(), world.catalog())
  found = search(room, 3, ample_work)
  expect found.is_best and found.plan.gap == 0 and found.plan.cost == 3
  expect estimate(room, search(room, 2, ample_work).plan.added).cases[0].seconds[5] == 0.403
}

test "the example passes at its price, and not for a coin less" {
  enough = search(examples.room(), 2_000_000, ample_work)
  expect enough.is_best and enough.plan.gap == 0

  expect search(examples.room(), enough.plan.cost, ample_work).plan.gap == 0
  short = search(examples.room(), enough.plan.cost - 0.01, ample_work)
  expect short.is_best and short.plan.gap > 0
}

test "with no budget, the hall is left as it is" {
  found = search(examples.room(), 0, ample_work)
  expect found.is_best and found.plan.placements.is_empty()
}

test "a search that runs out of work keeps what it has found, and says so" {
  found = search(examples.room(), 300_000, 1)
  expect not found.is_best and found.plan.gap < total_gap(examples.room(), no_panels)
}

test "topping up keeps the rules, and stops when no one panel would help" (world: World) {
  (room, budget) = (room_for(world.hall(), world.catalog()), Money(world.budget))
  slots = slots_in(room, budget)
  var counts = List.filled(slots.size, 0)
  _ = top_up(room, slots, budget, edit counts)
  gap = total_gap(room, added_by(slots, counts))
  expect is_allowed(room, budget, placements_for(room, slots, counts))
  expect counts.sum() == 0 or gap < total_gap(room, no_panels)
  if counts.sum() == 2 * slots.size { return }  // It has added all that it may.

  for at in 0..slots.size {
    var more = copy counts
    more[at] += 1
    if is_allowed(room, budget, placements_for(room, slots, more)) {
      expect total_gap(room, added_by(slots, more)) >= gap
    }
  }
}

test "aiming inside the targets finds a small room's cheapest pass, if it has one" (world: World) {
  (room, budget) = (room_for(world.hall(), world.catalog()), Money(world.budget))
  best = search(room, budget, ample_work).plan
  slots = slots_in(room, budget)
  Choice { counts, is_best } =
    aim_inside(room, slots, budget, ample_work, List.filled(slots.size, 0))
  expect is_allowed(room, budget, placements_for(room, slots, counts))
  expect is_best == (best.gap == 0)
  if is_best { expect cost_of(slots, counts) == best.cost }
}

type LittleWork = Int where 1 <= it <= 60

test "a hurried search only says that it's the best if it is" (world: World, work: LittleWork) {
  (room, budget) = (room_for(world.hall(), world.catalog()), Money(world.budget))
  (hurried, best) = (search(room, budget, 500 * work), search(room, budget, ample_work).plan)
  if hurried.is_best {
    expect hurried.plan.gap == best.gap and hurried.plan.cost == best.cost
  }
}

test "a tighter budget replaces a layout that's far too dear, and keeps the design" {
  room = examples.room()
  :sound(kept) = lay_out(room, [examples.slotted(60, "back wall")]) else panic("it's permitted")
  slots = slots_in(room, 2_000_000, kept)
  dear: List<Int> = [60, 13, 100, 0, 70, 0, 0]
  expect passes(room, slots, dear) and cost_of(slots, dear) == 712_850

  Choice { counts, is_best } = tighten_budget(room, slots, ample_work, kept, dear)
  expect is_best
  expect passes(room, slots, counts) and cost_of(slots, counts) == 567_250 and counts[0] == 60
}
