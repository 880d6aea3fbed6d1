// A hall as its architect submits it. It names entries in the catalog, and holds no copy of them.
import error
import json { Json }
import ./catalog { Name }
import ./shapes { Face, Shape }
import ./tax { TaxPercent }
import ./units { SquareMeters }

pub type Label = Text where 1 <= it.char_count() <= 100, "must be 1 to 100 characters"
pub type GivenArea = SquareMeters where 0 < it <= 1_000_000
pub type Count = Int where 0 <= it <= 1_000_000_000
pub type People = Int where 0 <= it <= 1_000_000

pub type Parts = List<Part> where 1 <= it.size <= 50, "must have 1 to 50 parts"
pub type Surfaces = List<Surface> where 1 <= it.size <= 500, "must have 1 to 500 surfaces"
pub type Attendances = List<Attendance> where 1 <= it.size <= 24, "must have 1 to 24 attendances"

pub data Hall is Json {
  name: Label,
  formula: Name,
  parts: Parts,
  surfaces: Surfaces,
  attendances: Attendances,
  tax_percent: TaxPercent? = none,
}

pub data Part is Json { name: Label, shape: Shape, joins: List<Join> = [] }

// An opening between a face of this part and a face of an earlier one, which both of them lose.
// With no area, it's the whole of the smaller face.
pub data Join is Json { face: Face, to: Label, to_face: Face, area: GivenArea? }

// A stretch of one finish. With no area, it's the rest of its face.
//
// `protected` is none if it was left out. That protects nothing, but unlike false, it can't lift a
// protection.
pub data Surface {
  name: Label,
  part: Label,
  face: Face,
  material: Name,
  area: GivenArea?,
  protected: Bool? = none,
  panels: List<Permit> = [],
}

pub Surface is Json { null_is_none = false }

// Lets a proposal put a kind of panel on a surface. With no `max_count`, it may use all that fit.
pub data Permit is Json { panel: Name, max_count: Count? }

pub data Attendance is Json { name: Label, people: People, occupant: Name, target: Name }

// The refusal for a hall that contradicts itself. `field` is the path to the value at fault.
pub fn flaw(field: Str, take reason: error.Sentence) -> error.Error {
  error.with_field(error.bad_request(reason, code: "invalid_hall"), field)
}

pub spec fn are_distinct(names: [Text]) -> Bool {
  every at, name in names {
    every earlier in 0..at { names[earlier] != name }
  }
}

// Fails if a name comes twice. `field` is the path to the list that they're from.
pub fn check_distinct(field: Str, names: [Text]) {
  claim succeeds == are_distinct(names)

  var seen = Set<Text>()
  for at, name in names {
    invariant every other: Text { seen.has(other) == names[..at].has(other) }

    if seen.has(name) {
      fail flaw("{field}[{at}]", "has the same name as an earlier one")
    }

    seen.add(name)
  }
}
