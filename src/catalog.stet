// What acousticians maintain, and every architect's halls refer to by name.
import json { Json }
import server/store
import ./units { band_count, Fraction }

const name_characters = ascii_set("abcdefghijklmnopqrstuvwxyz0123456789-")

pub type Name = Text
  where 1 <= it.size <= 64 and it.bytes.all(byte => name_characters.has(byte)),
    "must be 1 to 64 lower-case letters, digits or hyphens"

// The share of the sound that a surface absorbs. Laboratories report over 1 for thick panels, whose
// edges absorb too. It's never 0, so sound fades in every hall.
pub type Coefficient = Fraction where 0.001 <= it <= 1.5

// `protected` has no default, so that an update can't lift it by leaving it out.
pub data Material is Json { absorption: [Coefficient; band_count], protected: Bool }

// In JSON, the field "kind" says which case an entry is.
pub type Entry = material(Material)
pub Entry is Json { tag = :member("kind") }

// The entries, by name.
pub type Catalog = store.Table<Text, Entry>
