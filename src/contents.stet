// What a volume holds, in the words that the claims on its calls use. None of this is built.

part of caseblind

// A folder's rules, and its entries as they were typed, in listing order.
spec data Contents { rules: Rules, names: List<Named> = [] }

// Returns none if there's no such folder.
spec fn Volume.contents(self, id: FolderId) -> Contents? {
  folder = try @position_of(id)
  Contents { rules: @folders.rules(folder), names: @folders.names[folder] }
}

spec fn target_of(node: Node) -> Target {
  match node {
    :file(number) => Target { kind: :file, number }
    :folder(id) => Target { kind: :folder, number: id.number }
  }
}

spec fn Contents.plus(self, name: [u8], node: Node) -> Contents {
  Contents { rules: @rules, names: @names + [Named { name, target: target_of(node) }] }
}

spec fn Volume.tables(self) -> Tables { @folders.matcher.tables.value }

spec fn Volume.hashing(self, rules: Rules) -> Hashing {
  Hashing { matcher: @folders.matcher, rules }
}

// What `same` is proved to answer, with this volume's tables.
spec fn Volume.are_same(self, a: [u8], b: [u8], rules: Rules) -> Bool {
  matching.form(a, rules, @tables()) == matching.form(b, rules, @tables())
}

// Where a folder has the name that's equal to this one.
spec fn Volume.rank(self, contents: Contents, name: [u8]) -> Int? {
  hashing = @hashing(contents.rules)
  contents.names.find_where(named => hashing.form(named.name) == hashing.form(name))
}

spec fn Volume.entry(self, id: FolderId, name: [u8]) -> Named? {
  contents = try @contents(id)
  contents.names[try @rank(contents, name)]
}

spec fn Volume.contents_without(self, id: FolderId, name: [u8]) -> Contents? {
  contents = try @contents(id)
  Contents { rules: contents.rules, names: contents.names.without(try @rank(contents, name)) }
}

spec fn Volume.has_room(self, folder: Contents?, name: [u8]) -> Bool {
  folder is some(contents)
    and is_good_name(name)
    and is_free(contents.names, name, @hashing(contents.rules))
}

spec fn Volume.can_add(self, id: FolderId, name: [u8]) -> Bool { @has_room(@contents(id), name) }

// What a path leads to from here. One with a part that's "." or ".." leads nowhere.
spec fn Volume.follow(self, path: [u8], here: Node) -> Node? {
  decreases path.size

  if path.is_empty() { return here }
  end = path.find('/') else path.size
  rest = path[min(end + 1, path.size)..]
  if end == 0 { return @follow(rest, here) }
  if end <= 2 and path[..end].all(byte => byte == '.') { return none }
  :folder(id) = here else return none
  @follow(rest, node_of((try @entry(id, path[..end])).target))
}

spec fn Entry.stands_for(self, named: Named) -> Bool {
  @name == named.name and @node == node_of(named.target)
}

spec fn stand_for(entries: [Entry], names: [Named]) -> Bool {
  entries.size == names.size and every i in 0..names.size { entries[i].stands_for(names[i]) }
}

// No folder holds two names that are equal under its own rules.
pub proof fn Volume.lists_no_equal_names(self, id: FolderId) {
  claim if @list(id) returns entries and @rules(id) returns rules {
    every j in 0..entries.size {
      every i in 0..j { not @are_same(entries[i].name, entries[j].name, rules) }
    }
  }
}

// A name that's listed is found by every spelling that its folder's rules call equal, and by no
// other.
pub proof fn Volume.finds_what_it_lists(self, id: FolderId, spelling: [u8]) {
  claim if @list(id) returns entries and @rules(id) returns rules {
    found = @find(id, spelling)
    (every entry in entries { @are_same(entry.name, spelling, rules) == (found == entry) })
      and if found is some(entry) { entries.has(entry) }
  }

  @has_one_entry(id, spelling)
  if @list(id) returns entries and @contents(id) is some(contents) {
    rank = @rank(contents, spelling)
    prove every i in 0..entries.size {
      @are_same(entries[i].name, spelling, contents.rules) == (rank == i)
    }

    prove if rank is some(i) {
      @find(id, spelling) == entries[i]
    } else {
      @find(id, spelling) is none
    }
  }
}

// Since a folder's names differ, any equal name is the first.
proof fn Volume.has_one_entry(self, id: FolderId, name: [u8]) {
  claim if @contents(id) is some(contents) {
    hashing = @hashing(contents.rules)
    every i in 0..contents.names.size {
      (hashing.form(contents.names[i].name) == hashing.form(name)) == (@rank(contents, name) == i)
    }
  }
}

proof fn gaps_are_dropped(entries: [Entry], listing: Listing, end: Int) {
  spec kept = entries[..end].filter(entry => not entry.name.is_empty())

  require 0 <= end <= entries.size
  require every order in 0..entries.size {
    if listing.at(order) is some(named) {
      entries[order].stands_for(named) and named.name.size > 0
    } else {
      entries[order].name.is_empty()
    }
  }

  decreases end

  claim stand_for(kept, listing.names_before(end)) and (kept.size < end or kept == entries[..end])

  if end > 0 { gaps_are_dropped(entries, listing, end - 1) }
}
