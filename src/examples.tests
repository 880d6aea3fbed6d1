// The files in example/, which README.md walks through, and a plainer hall, for other tests to use.

import json
import server/store
import ./catalog { Catalog, Entry }
import ./design { Line, LineCount, Lines }
import ./hall { Attendance, GivenArea, Hall, Join, Part, Permit, Surface }
import ./room { Room, room_for }
import ./shapes { Cuboid, Cylinder, Dome, Face, Shape }
import ./slots { Slot }

const entry_files = embed "../example/catalog/"
pub const hall_json: Str = embed "../example/hall.json"

// Returns each catalog entry's name and JSON.
pub fn entries() -> List<(Text, Text)> {
  entry_files.map(((file, bytes)) => ("{file.trim_suffix(".json")}", bytes.utf8_lossy()))
}

pub fn hall() -> Hall { json.decode<Hall>(hall_json) }

// The example hall with every size in its parts multiplied, and no permits.
pub fn enlarged(times: Int) -> Hall {
  var large = hall()
  for edit surface in large.surfaces { surface.panels = [] }
  for edit part in large.parts {
    part.shape = match part.shape {
      :box(Cuboid { length, width, height }) => {
        :box(Cuboid { length: length * times, width: width * times, height: height * times })
      }
      :cylinder(drum) =>
        :cylinder(Cylinder { radius: drum.radius * times, height: drum.height * times })
      :dome(dome) => :dome(Dome { radius: dome.radius * times, rise: dome.rise * times })
    }
  }

  large
}

// The example hall, with a last surface of plaster on the face of its tiled qibla wall.
pub fn with_front_plaster(area: GivenArea) -> Hall {
  var patched = hall()
  patched.surfaces.push(Surface {
    name: "new wall",
    part: "hall",
    face: :front,
    material: "plaster",
    area,
  })

  patched
}

pub fn catalog() -> Catalog {
  var stocked: Catalog = store.Table()
  for (name, entry) in entries() { stocked.put(name, json.decode<Entry>(entry)) }
  stocked
}

pub fn room() -> Room { room_for(hall(), catalog()) }

// The example, with wool permitted on every surface that had no permits, protected or not.
pub fn careless_room() -> Room {
  var careless = hall()
  for edit surface in careless.surfaces {
    if surface.panels.is_empty() {
      surface.panels = [Permit { panel: "wool-panel", max_count: none }]
    }
  }

  room_for(careless, catalog())
}

pub type Percent = Int where 0 <= it <= 100

// Returns a count for each slot, which is its percentage of what that slot could hold alone.
pub fn counts_at(slots: [Slot], percents: [Int]) -> List<Int> {
  List.filled_by(slots.size, at => slots[at].most * percents[at] / 100)
}

pub fn bass(count: LineCount, surface: Str) -> Line { Line { surface, panel: "bass-panel", count } }

pub fn wool(count: LineCount, surface: Str) -> Line { Line { surface, panel: "wool-panel", count } }

pub fn slotted(count: LineCount, surface: Str) -> Line {
  Line { surface, panel: "slotted-wood", count }
}

// With 68 on each side, this is the example's proposal, evened out.
pub fn even(left: LineCount, right: LineCount) -> Lines {
  [
    bass(left, "left wall"),
    bass(right, "right wall"),
    wool(117, "back wall"),
    slotted(7, "back wall"),
  ]
}

// A hall of one part, with plaster on every face. It only names entries of the example catalog.
pub fn plastered(name: Str, shape: Shape) -> Hall {
  surfaces = Face.all.filter(face => shape.area(face) is not none).map(face => {
    Surface { name: face.name, part: "only", face, material: "plaster", area: none }
  })

  Hall {
    name,
    formula: "sabine",
    parts: [Part { name: "only", shape }],
    surfaces,
    attendances: [Attendance { name: "one", people: 1, occupant: "seated", target: "sermon" }],
  }
}

// Two cubes with a doorway between them, and a second opening between these faces.
pub fn twin_cubes(face: Face, to_face: Face) -> Hall {
  cube: Shape = :box(Cuboid { length: 5, width: 5, height: 5 })
  doorway = Join { face: :front, to: "only", to_face: :back, area: 2 }
  var twins = plastered("twins", cube)
  twins.parts.push(Part {
    name: "twin",
    shape: cube,
    joins: [doorway, Join { ..doorway, face, to_face }],
  })

  for surface in plastered("twin", cube).surfaces {
    twins.surfaces.push(Surface { ..surface, name: "twin {surface.name}", part: "twin" })
  }

  twins
}
