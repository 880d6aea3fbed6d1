// The files in example/, which README.md walks through, for other tests to use.

import json
import server/store
import ./catalog { Catalog, Entry }
import ./hall { Hall }

const entry_files = embed "../example/catalog/"
pub const hall_json: Str = embed "../example/hall.json"

// Returns each catalog entry's name and JSON.
pub fn entries() -> List<(Text, Text)> {
  entry_files.map(((file, bytes)) => ("{file.trim_suffix(".json")}", bytes.utf8_lossy()))
}

pub fn hall() -> Hall { json.decode<Hall>(hall_json) }

pub fn catalog() -> Catalog {
  var stocked: Catalog = store.Table()
  for (name, entry) in entries() { stocked.put(name, json.decode<Entry>(entry)) }
  stocked
}
