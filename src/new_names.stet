// Chooses new names for a folder's clashing entries, by putting " (N)" in them.

part of caseblind

// `folder` is the one that holds the entry.
pub data Rename { folder: FolderId, old_name: List<u8>, new_name: List<u8> }

// Returns a rename for each entry whose name these rules call equal to an earlier one's.
fn plan_folder(folder: FolderId, entries: [Entry], rules: Rules, matcher: Matcher) -> List<Rename>
    fails Error {
  var numbering = Numbering {}, clashing = List<Entry>()
  for entry in entries {
    if not numbering.taken.put(matcher.folded(entry.name, rules)) { clashing.push(entry) }
  }

  var renames = List<Rename>()
  for entry in clashing {
    old_name = entry.name.list()
    new_name = numbering.give_name(entry, rules, matcher)
    if new_name.size > max_name_size { fail :new_name_too_long(folder, old_name) }
    renames.push(Rename { folder, old_name, new_name })
  }

  renames
}

// The names in here are folded under the new rules.
type Numbering {
  taken: Set<List<u8>> = Set(),
  // The last N that was put between each stem and extension. None below it is free, so a large
  // group doesn't try them all again. One N for a group wouldn't do, since a file and a folder with
  // equal names take theirs in different places.
  last_numbers: Map<(List<u8>, List<u8>), Int> = Map(),
}

// Returns the entry's name with the lowest N that's free, which is then taken.
fn Numbering.give_name(edit self, entry: Entry, rules: Rules, matcher: Matcher) -> List<u8> {
  at = entry.number_position()
  (stem, extension) = (entry.name[..at], entry.name[at..])
  key = (matcher.folded(stem, rules), matcher.folded(extension, rules))
  var number = @last_numbers.get(key) else 1
  loop {
    number += 1
    name = concat([stem, " ({number})", extension])
    if @taken.put(matcher.folded(name, rules)) {
      @last_numbers.put(key, number)
      return name
    }
  }
}

// Where " (N)" goes: before a file's extension, or else at the end.
fn Entry.number_position(self) -> Size {
  if @node is :file(_) and @name.find_last('.') is some(dot) and dot > 0 { dot } else { @name.size }
}
