import server/store
import ./catalog { Catalog, Formula, Material, Occupant, Panel, Range, Target, TargetTime }
import ./hall { Attendance, Count, Hall, Part, People, Permit, Surface }
import ./room { room_for }
import ./shapes { Face, Shape }

// Any values that the service accepts, however unlike a real hall's they are.
type Extremes {
  shape: Shape,
  material: Material,
  panels: [Panel; 2],
  max_count: Count?,
  formula: Formula,
  occupant: Occupant,
  target: Target,
  people: People,
}

fn Extremes.room(self) -> Room {
  var catalog: Catalog = store.Table()
  catalog.put("material", :material(@material))
  catalog.put("a", :panel(@panels[0]))
  catalog.put("b", :panel(@panels[1]))
  catalog.put("formula", :formula(@formula))
  catalog.put("occupant", :occupant(@occupant))
  catalog.put("target", :target(@target))

  panels: List<Permit> = [
    Permit { panel: "a", max_count: none },
    Permit { panel: "b", max_count: @max_count },
  ]
  surfaces = Face.all.filter(face => @shape.area(face) is not none).map(face => {
    Surface { name: face.name, part: "only", face, material: "material", area: none, panels }
  })

  attendances: List<Attendance> = [
    Attendance { name: "all", people: @people, occupant: "occupant", target: "target" },
  ]
  room_for(
    Hall {
      name: "odd",
      formula: "formula",
      parts: [Part { name: "only", shape: @shape }],
      surfaces,
      attendances,
    },
    catalog,
  )
}

test "any hall gets a proposal, whose gap is 0 just when it passes" (
  extremes: Extremes,
  budget: Budget,
) {
  proposal = propose(extremes.room(), budget, max_work: 1_000_000)
  for judged in [proposal.before, proposal.after] {
    expect judged.passes == (judged.absorption_gap == 0)
    expect judged.absorption_gap == judged.misses.sum(miss => miss.absorption_gap)
    expect judged.misses.all(miss => miss.absorption_gap > 0)
  }

  // Nobody is told to buy panels that don't help.
  if proposal.after.absorption_gap == proposal.before.absorption_gap {
    expect proposal.panels.is_empty()
  }
}

// Its target is just the times that it has, so any change at all could only do harm.
test "a hall that passes as it is gets no panels, even free ones" (
  extremes: Extremes,
  budget: Budget,
) {
  times = estimate(extremes.room(), no_panels).cases[0].seconds
  var exact = copy extremes
  for band, seconds in times {
    time = TargetTime.of(seconds) else return
    exact.target.bands[band] = Range { min: time, max: time }
  }

  exact.panels[0].price = 0
  proposal = propose(exact.room(), budget, max_work: 1_000_000)
  expect proposal.panels.is_empty() and proposal.after.passes and proposal.is_best
}
