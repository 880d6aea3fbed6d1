// What acousticians maintain, and every architect's halls refer to by name.
import error
import json { Json }
import server/store
import ./units { band_count, Fraction, Money, Seconds, SquareMeters }

const name_characters = ascii_set("abcdefghijklmnopqrstuvwxyz0123456789-")

pub type Name = Text
  where 1 <= it.size <= 64 and it.bytes.all(byte => name_characters.has(byte)),
    "must be 1 to 64 lower-case letters, digits or hyphens"

// For a name in a path. If a route's parameter were a Name, a bad one would get 404 and not 400.
pub fn check_name(name: Str) {
  _ = error.check_field(
    "name",
    Name.of(name),
    "must be 1 to 64 lower-case letters (a-z), digits or hyphens",
  )
}

// The share of the sound that a surface absorbs. Laboratories report over 1 for thick panels, whose
// edges absorb too. It's never 0, so sound fades in every hall.
pub type Coefficient = Fraction where 0.001 <= it <= 1.5

// `protected` has no default, so that an update can't lift it by leaving it out.
pub data Material is Json { absorption: [Coefficient; band_count], protected: Bool }

pub type PanelArea = SquareMeters where 0.01 <= it <= 100
pub type Price = Money where 0 <= it <= 1_000_000_000

// A treatment. The area and the price are those of one panel.
pub data Panel is Json { absorption: [Coefficient; band_count], area: PanelArea, price: Price }

pub type PersonAbsorption = Decimal(3) where 0 <= it <= 5

// What one person adds to a hall's absorption, in square meters, beyond the floor that they hide.
pub data Occupant is Json { absorption: [PersonAbsorption; band_count] }

pub type TargetTime = Seconds where 0.1 <= it <= 60

// `max` keeps speech clear, and `min` keeps the resonance. Both ends are in the range.
pub data Range is Json { min: TargetTime, max: TargetTime }
  where min <= max, "min can't be over max"

pub data Target is Json { bands: [Range; band_count] }

pub type Method = sabine | eyring
pub type FormulaConstant = Decimal(4) where 0.1 <= it <= 0.3
pub type AirAttenuation = Decimal(6) where 0 <= it <= 0.1

// `constant` is in seconds per meter, and is 0.161 at 20 °C. `air` is the m of the term 4mV, per
// meter.
pub data Formula is Json {
  method: Method,
  constant: FormulaConstant,
  air: [AirAttenuation; band_count],
}

// In JSON, the field "kind" says which case an entry is.
pub type Entry =
  | material(Material)
  | panel(Panel)
  | occupant(Occupant)
  | target(Target)
  | formula(Formula)

pub Entry is Json { tag = :member("kind") }

pub type Kind = material | panel | occupant | target | formula

pub fn Entry.kind(self) -> Kind {
  match self {
    :material(_) => :material
    :panel(_) => :panel
    :occupant(_) => :occupant
    :target(_) => :target
    :formula(_) => :formula
  }
}

// The entries, by name.
pub type Catalog = store.Table<Text, Entry>
