// The names that newsletters have in an archive, and are unpacked to.

// A relative path that can only lead down from the folder that it starts in.
pub type Name = Text where stays_below(it)

pub fn stays_below(path: Str) -> Bool {
  not path.has(0) and path.split('/').all(part => part != "" and part != "." and part != "..")
}

// Returns the path as it was typed, without any start that leads up or to the root. Returns none if
// that leaves nothing.
pub fn of_path(path: Str) -> Name? {
  var kept = List<Str>()
  for part in path.split('/') {
    if part == ".." { kept.clear() } else if part != "" and part != "." { kept.push(part) }
  }

  Name.of(kept.join("/"))
}

// Returns a name that couldn't be unpacked beside the others, because it's used twice, or for both
// a file and a folder.
pub fn find_clash(names: [Name]) -> Text? {
  var files = Set<Text>()
  for name in names {
    if files.has(name) { return name }
    files.add(name)
  }

  for name in names {
    for slash in name.bytes.find_all_bytes("/") {
      if files.has(name[..slash]) { return name[..slash] }
    }
  }

  none
}
