// The files in example/, which README.md walks through, for other tests to use.

const entry_files = embed "../example/catalog/"

// Returns each catalog entry's name and JSON.
pub fn entries() -> List<(Text, Text)> {
  entry_files.map(((file, bytes)) => ("{file.trim_suffix(".json")}", bytes.utf8_lossy()))
}
