// The files in example/, which README.md walks through, for other tests to use.

import json
import ./hall { Hall }

const entry_files = embed "../example/catalog/"
pub const hall_json: Str = embed "../example/hall.json"

// Returns each catalog entry's name and JSON.
pub fn entries() -> List<(Text, Text)> {
  entry_files.map(((file, bytes)) => ("{file.trim_suffix(".json")}", bytes.utf8_lossy()))
}

pub fn hall() -> Hall { json.decode<Hall>(hall_json) }
