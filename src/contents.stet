// What a volume holds, in the words that the claims on its calls use. None of this is built.

part of caseblind

// A folder's rules, and its entries as they were typed, in listing order.
spec data Contents { rules: Rules, names: List<Named> = [] }

// Returns none if there's no such folder.
spec fn Volume.contents(self, id: FolderId) -> Contents? {
  folder = try @position_of(id)
  Contents { rules: @folders.rules(folder), names: @folders.names[folder] }
}

spec fn target_of(node: Node) -> Target {
  match node {
    :file(number) => Target { kind: :file, number }
    :folder(id) => Target { kind: :folder, number: id.number }
  }
}

spec fn Contents.plus(self, name: [u8], node: Node) -> Contents {
  Contents { rules: @rules, names: @names + [Named { name, target: target_of(node) }] }
}

spec fn Volume.tables(self) -> Tables { @folders.matcher.tables.value }

spec fn Volume.hashing(self, rules: Rules) -> Hashing {
  Hashing { matcher: @folders.matcher, rules }
}

// What `same` is proved to answer, with this volume's tables.
spec fn Volume.are_same(self, a: [u8], b: [u8], rules: Rules) -> Bool {
  forms.form(a, rules, @tables()) == forms.form(b, rules, @tables())
}

// Where a folder has the name that's equal to this one.
spec fn Volume.rank(self, contents: Contents, name: [u8]) -> Int? {
  hashing = @hashing(contents.rules)
  contents.names.find_where(named => hashing.form(named.name) == hashing.form(name))
}

spec fn Volume.entry(self, id: FolderId, name: [u8]) -> Named? {
  contents = try @contents(id)
  contents.names[try @rank(contents, name)]
}

spec fn Volume.contents_without(self, id: FolderId, name: [u8]) -> Contents? {
  contents = try @contents(id)
  Contents { rules: contents.rules, names: contents.names.without(try @rank(contents, name)) }
}

spec fn Volume.has_room(self, folder: Contents?, name: [u8]) -> Bool {
  folder is some(contents)
    and is_good_name(name)
    and is_free(contents.names, name, @hashing(contents.rules))
}

spec fn Volume.can_add(self, id: FolderId, name: [u8]) -> Bool { @has_room(@contents(id), name) }

// What a path leads to from here. One with a part that's "." or ".." leads nowhere.
spec fn Volume.follow(self, path: [u8], here: Node) -> Node? {
  decreases path.size

  if path.is_empty() { return here }
  end = path.find('/') else path.size
  rest = path[min(end + 1, path.size)..]
  if end == 0 { return @follow(rest, here) }
  if end <= 2 and path[..end].all(byte => byte == '.') { return none }
  :folder(id) = here else return none
  @follow(rest, node_of((try @entry(id, path[..end])).target))
}

spec fn Entry.stands_for(self, named: Named) -> Bool {
  @name == named.name and @node == node_of(named.target)
}

spec fn stand_for(entries: [Entry], names: [Named]) -> Bool {
  entries.size == names.size and every i in 0..names.size { entries[i].stands_for(names[i]) }
}

spec fn Volume.all_exist(self, start: FolderId, skip: [FolderId]) -> Bool {
  @contents(start) is not none and every id in skip { @contents(id) is not none }
}

spec fn Volume.names(self, id: FolderId) -> [Named] { @contents(id)?.names else [] }

spec fn Volume.holds(self, outer: FolderId, inner: FolderId) -> Bool {
  any named in @names(outer) { node_of(named.target) == :folder(inner) }
}

// Whether these are just the folders that can be reached from `start` without entering a skipped
// one.
spec fn Volume.is_tree(self, tree: [FolderId], start: FolderId, skip: [FolderId]) -> Bool {
  @is_partial_tree(tree, [], start, skip)
}

// The same, but for the folders that are waiting and all that's inside them.
spec fn Volume.is_partial_tree(
  self,
  tree: [FolderId],
  waiting: [FolderId],
  start: FolderId,
  skip: [FolderId],
) -> Bool {
  (skip.has(start) or tree.has(start) or waiting.has(start))
    and (every id in tree { @contents(id) is not none and not skip.has(id) })
    and (every id in tree {
      every named in @names(id) {
        if node_of(named.target) is :folder(inner) {
          skip.has(inner) or tree.has(inner) or waiting.has(inner)
        }
      }
    })
    and (every j in 0..tree.size {
      tree[j] == start or any i in 0..j { @holds(tree[i], tree[j]) }
    })
    and every id in waiting {
      id == start or any outer in tree { @holds(outer, id) }
    }
}

// Whether this is `before`, with these rules for the tree's folders.
spec fn Volume.has_switched(self, before: Volume, tree: [FolderId], rules: Rules) -> Bool {
  every id: FolderId {
    @contents(id)
      == if tree.has(id) {
        some(Contents { rules, names: before.names(id) })
      } else {
        before.contents(id)
      }
  }
}

spec fn Volume.has_clash(self, id: FolderId, rules: Rules) -> Bool {
  not are_distinct(@names(id), @hashing(rules))
}

// Whether this has just the folders of the tree that have clashes, with all of their groups.
spec fn Volume.is_report(self, report: [FolderClashes], tree: [FolderId], rules: Rules) -> Bool {
  (every clashes in report {
    tree.has(clashes.folder)
      and @has_clash(clashes.folder, rules)
      and are_clashes_of(clashes.groups, @names(clashes.folder), @hashing(rules))
  })
    and every id in tree {
      not @has_clash(id, rules) or any clashes in report { clashes.folder == id }
    }
}

// Whether this name is listed after one that's equal to it.
spec fn repeats_a_name(name: [u8], names: [Named], hashing: Hashing) -> Bool {
  any j in 0..names.size {
    names[j].name == name and any i in 0..j { hashing.form(names[i].name) == hashing.form(name) }
  }
}

spec fn Rename.settles(self, names: [Named], hashing: Hashing) -> Bool {
  repeats_a_name(@old_name, names, hashing) and is_free(names, @new_name, hashing)
}

// Renames the entry that has exactly the old name. This is none if there's no such entry.
spec fn moved_to_end(names: [Named], rename: Rename) -> List<Named>? {
  rank = try names.find_where(named => named.name == rename.old_name)
  names.without(rank) + [Named { name: rename.new_name, target: names[rank].target }]
}

// A folder's entries after those of these renames that are its own.
spec fn renamed(names: [Named], id: FolderId, renames: [Rename]) -> List<Named>? {
  decreases renames.size

  last = renames.last() else return names
  earlier = try renamed(names, id, renames[..renames.size - 1])
  if last.folder == id { moved_to_end(earlier, last) } else { earlier }
}

// How many of these entries stand for this file or folder.
spec fn count_of(names: [Named], target: Target) -> Int {
  names.count(named => named.target == target)
}

proof fn renames_lose_nothing(names: [Named], id: FolderId, renames: [Rename]) {
  decreases renames.size
  claim if renamed(names, id, renames) is some(after) {
    every target: Target { count_of(after, target) == count_of(names, target) }
  }

  if renames.size > 0 { renames_lose_nothing(names, id, renames[..renames.size - 1]) }
}

// No folder holds two names that are equal under its own rules.
pub proof fn Volume.lists_no_equal_names(self, id: FolderId) {
  claim if @list(id) returns entries and @rules(id) returns rules {
    every j in 0..entries.size {
      every i in 0..j { not @are_same(entries[i].name, entries[j].name, rules) }
    }
  }
}

// A name that's listed is found by every spelling that its folder's rules call equal, and by no
// other.
pub proof fn Volume.finds_what_it_lists(self, id: FolderId, spelling: [u8]) {
  claim if @list(id) returns entries and @rules(id) returns rules {
    found = @find(id, spelling)
    (every entry in entries { @are_same(entry.name, spelling, rules) == (found == entry) })
      and if found is some(entry) { entries.has(entry) }
  }

  @has_one_entry(id, spelling)
  if @list(id) returns entries and @contents(id) is some(contents) {
    rank = @rank(contents, spelling)
    prove every i in 0..entries.size {
      @are_same(entries[i].name, spelling, contents.rules) == (rank == i)
    }

    prove if rank is some(i) {
      @find(id, spelling) == entries[i]
    } else {
      @find(id, spelling) is none
    }
  }
}

// Whether `a` has an extension in plain letters, and `b` is `a` with that in any mix of cases.
spec fn differ_only_in_extension_case(a: [u8], b: [u8]) -> Bool {
  a.size == b.size
    and a.find_last('.') is some(stop)
    and stop > 0
    and (every i in 0..stop { a[i] == b[i] })
    and every i in stop..a.size { a[i] < 0x80 and is_same_letter(a[i], b[i], :english) }
}

proof fn extension_case_is_ignored(a: [u8], b: [u8], tables: Tables) {
  claim if differ_only_in_extension_case(a, b) {
    forms.form(a, :turkish, tables) == forms.form(b, :turkish, tables)
  }

  if differ_only_in_extension_case(a, b) and a.find_last('.') is some(stop) {
    extensions.plain_extensions_match(a, b, stop, tables)
  }
}

// Under Turkish rules, a name whose extension is in plain letters is found with that extension in
// any mix of cases.
pub proof fn Volume.finds_extension_in_any_case(self, id: FolderId, spelling: [u8]) {
  claim if @list(id) returns entries and @rules(id) returns rules and rules is :turkish {
    every entry in entries {
      if differ_only_in_extension_case(entry.name, spelling) { @find(id, spelling) == entry }
    }
  }

  @finds_what_it_lists(id, spelling)
  if @list(id) returns entries {
    prove every entry in entries {
      if differ_only_in_extension_case(entry.name, spelling) {
        @are_same(entry.name, spelling, :turkish)
      }
    } by {
      extension_case_is_ignored(entry.name, spelling, @tables())
    }
  }
}

// Since a folder's names differ, any equal name is the first.
proof fn Volume.has_one_entry(self, id: FolderId, name: [u8]) {
  claim if @contents(id) is some(contents) {
    hashing = @hashing(contents.rules)
    every i in 0..contents.names.size {
      (hashing.form(contents.names[i].name) == hashing.form(name)) == (@rank(contents, name) == i)
    }
  }
}

proof fn gaps_are_dropped(entries: [Entry], listing: Listing, end: Int) {
  spec kept = entries[..end].filter(entry => not entry.name.is_empty())

  require 0 <= end <= entries.size
  require every order in 0..entries.size {
    if listing.at(order) is some(named) {
      entries[order].stands_for(named) and named.name.size > 0
    } else {
      entries[order].name.is_empty()
    }
  }

  decreases end

  claim stand_for(kept, listing.names_before(end)) and (kept.size < end or kept == entries[..end])

  if end > 0 { gaps_are_dropped(entries, listing, end - 1) }
}
