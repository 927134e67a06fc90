// Chooses new names for a folder's clashing entries, by putting " (N)" in them.

part of caseblind

// `folder` is the one that holds the entry.
pub data Rename { folder: FolderId, old_name: List<u8>, new_name: List<u8> }

// Returns a rename for each entry whose name these rules call equal to an earlier one's.
fn Volume.plan_folder(self, folder: FolderId, rules: Rules) -> List<Rename> fails Error {
  spec names = @names(folder)
  spec hashing = @hashing(rules)

  claim if fails and @contents(folder) is not none { fails :new_name_too_long(_, _) }
  claim if succeeds {
    every rename in result { rename.folder == folder and rename.settles(names, hashing) }
  }

  (entries, matcher) = (@list(folder), @folders.matcher)
  var numbering = Numbering {}, clashing = List<Entry>()
  for done, entry in entries {
    invariant every i in 0..done { numbering.taken.has(hashing.form(names[i].name)) }
    invariant every form in numbering.taken {
      any i in 0..done { hashing.form(names[i].name) == form }
    }

    invariant every later in clashing { repeats_a_name(later.name, names, hashing) }

    if not numbering.taken.put(matcher.folded(entry.name, rules)) { clashing.push(entry) }
  }

  var renames = List<Rename>()
  for entry in clashing {
    invariant every named in names { numbering.taken.has(hashing.form(named.name)) }
    invariant every rename in renames { rename.folder == folder and rename.settles(names, hashing) }

    old_name = entry.name.list()
    new_name = numbering.give_name(entry, rules, matcher)
    if new_name.size > max_name_size { fail :new_name_too_long(folder, old_name) }
    renames.push(Rename { folder, old_name, new_name })
  }

  renames
}

// The names in here are folded under the new rules.
type Numbering {
  taken: Set<List<u8>> = Set(),
  // The last N that was put at each place in a name. None below it is free, so a large group
  // doesn't try them all again. One N for a group wouldn't do, since a file and a folder with equal
  // names take theirs in different places.
  last_numbers: Map<(List<u8>, Size), Int> = Map(),
}

// Returns the entry's name with the lowest N that's free, which is then taken.
fn Numbering.give_name(edit self, entry: Entry, rules: Rules, matcher: Matcher) -> List<u8> {
  claim not (old @taken).has(matcher.form(result, rules))
  claim @taken.has_all(old @taken)

  at = entry.number_position()
  (stem, extension) = (entry.name[..at], entry.name[at..])

  // The name is folded whole, since either part alone would have a different extension.
  key = (matcher.folded(concat([stem, " ()", extension]), rules), matcher.folded(stem, rules).size)
  var number = @last_numbers.get(key) else 1
  loop {
    invariant @taken == old @taken

    number += 1
    name = concat([stem, " ({number})", extension])
    if @taken.put(matcher.folded(name, rules)) {
      @last_numbers.put(key, number)
      return name
    }
  }
}

// Where " (N)" goes: before a file's last stop, or else at the end. Unlike a comparison, this only
// sees a stop that was typed as ".".
fn Entry.number_position(self) -> Size {
  if @node is :file(_) and @name.find_last('.') is some(stop) and stop > 0 {
    stop
  } else {
    @name.size
  }
}
