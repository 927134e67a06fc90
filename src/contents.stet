// What a volume holds, in the words that the claims on its calls use. None of this is built.

part of caseblind

// A folder's rules, and its entries as they were typed, in listing order.
spec data Contents { rules: Rules, names: List<Named> = [] }

// Returns none if there's no such folder.
spec fn Volume.contents(self, id: FolderId) -> Contents? {
  folder = try @position_of(id)
  Contents { rules: @folders.rules(folder), names: @folders.names[folder] }
}

spec fn target_of(node: Node) -> Target {
  match node {
    :file(number) => Target { kind: :file, number }
    :folder(id) => Target { kind: :folder, number: id.number }
  }
}

spec fn Contents.plus(self, name: [u8], node: Node) -> Contents {
  Contents { rules: @rules, names: @names + [Named { name, target: target_of(node) }] }
}

spec fn Volume.tables(self) -> Tables { @folders.matcher.tables.value }

spec fn Volume.hashing(self, rules: Rules) -> Hashing {
  Hashing { matcher: @folders.matcher, rules }
}

// What `same` is proved to answer, with this volume's tables.
spec fn Volume.are_same(self, a: [u8], b: [u8], rules: Rules) -> Bool {
  forms.form(a, rules, @tables()) == forms.form(b, rules, @tables())
}

// Turkish rules match a plain extension the English way.
spec fn rules_at(name: [u8], at: Int, rules: Rules) -> Rules {
  if rules is :turkish and name.find_last('.') is some(stop) and 0 < stop < at {
    :english
  } else {
    rules
  }
}

// Whether these rules pair two plain letters.
spec fn is_same_letter(x: u8, y: u8, rules: Rules) -> Bool {
  (capital, small) = (min(x, y), max(x, y))
  is_pair = 'A' <= capital <= 'Z' and small == capital + 32
  x == y or (is_pair and (rules is :english or (rules is :turkish and capital != 'I')))
}

// Whether `a` has an extension in plain letters, and `b` is `a` with that in any mix of cases.
spec fn differ_only_in_extension_case(a: [u8], b: [u8]) -> Bool {
  a.size == b.size
    and a.find_last('.') is some(stop)
    and stop > 0
    and (every i in 0..stop { a[i] == b[i] })
    and every i in stop..a.size { a[i] < 0x80 and is_same_letter(a[i], b[i], :english) }
}

// Where a folder has the name that's equal to this one.
spec fn Volume.rank(self, contents: Contents, name: [u8]) -> Int? {
  hashing = @hashing(contents.rules)
  contents.names.find_where(named => hashing.form(named.name) == hashing.form(name))
}

spec fn Volume.entry(self, id: FolderId, name: [u8]) -> Named? {
  contents = try @contents(id)
  contents.names[try @rank(contents, name)]
}

spec fn Volume.contents_without(self, id: FolderId, name: [u8]) -> Contents? {
  contents = try @contents(id)
  Contents { rules: contents.rules, names: contents.names.without(try @rank(contents, name)) }
}

spec fn Volume.has_room(self, folder: Contents?, name: [u8]) -> Bool {
  folder is some(contents)
    and is_good_name(name)
    and is_free(contents.names, name, @hashing(contents.rules))
}

spec fn Volume.can_add(self, id: FolderId, name: [u8]) -> Bool { @has_room(@contents(id), name) }

// What a path leads to from here. One with a part that's "." or ".." leads nowhere.
spec fn Volume.follow(self, path: [u8], here: Node) -> Node? {
  decreases path.size

  if path.is_empty() { return here }
  end = path.find('/') else path.size
  rest = path[min(end + 1, path.size)..]
  if end == 0 { return @follow(rest, here) }
  if end <= 2 and path[..end].all(byte => byte == '.') { return none }
  :folder(id) = here else return none
  @follow(rest, node_of((try @entry(id, path[..end])).target))
}

spec fn Entry.stands_for(self, named: Named) -> Bool {
  @name == named.name and @node == node_of(named.target)
}

spec fn stand_for(entries: [Entry], names: [Named]) -> Bool {
  entries.size == names.size and every i in 0..names.size { entries[i].stands_for(names[i]) }
}

spec fn Volume.all_exist(self, start: FolderId, skip: [FolderId]) -> Bool {
  @contents(start) is not none and every id in skip { @contents(id) is not none }
}

spec fn Volume.names(self, id: FolderId) -> [Named] { @contents(id)?.names else [] }

spec fn Volume.holds(self, outer: FolderId, inner: FolderId) -> Bool {
  any named in @names(outer) { node_of(named.target) == :folder(inner) }
}

// Whether these are just the folders that can be reached from `start` without entering a skipped
// one.
spec fn Volume.is_tree(self, tree: [FolderId], start: FolderId, skip: [FolderId]) -> Bool {
  @is_partial_tree(tree, [], start, skip)
}

// The same, but for the folders that are waiting and all that's inside them.
spec fn Volume.is_partial_tree(
  self,
  tree: [FolderId],
  waiting: [FolderId],
  start: FolderId,
  skip: [FolderId],
) -> Bool {
  (skip.has(start) or tree.has(start) or waiting.has(start))
    and (every id in tree { @contents(id) is not none and not skip.has(id) })
    and (every id in tree {
      every named in @names(id) {
        if node_of(named.target) is :folder(inner) {
          skip.has(inner) or tree.has(inner) or waiting.has(inner)
        }
      }
    })
    and (every j in 0..tree.size {
      tree[j] == start or any i in 0..j { @holds(tree[i], tree[j]) }
    })
    and every id in waiting {
      id == start or any outer in tree { @holds(outer, id) }
    }
}

// Whether this is `before`, with these rules for the tree's folders.
spec fn Volume.has_switched(self, before: Volume, tree: [FolderId], rules: Rules) -> Bool {
  every id: FolderId {
    @contents(id)
      == if tree.has(id) {
        some(Contents { rules, names: before.names(id) })
      } else {
        before.contents(id)
      }
  }
}

spec fn Volume.has_clash(self, id: FolderId, rules: Rules) -> Bool {
  not are_distinct(@names(id), @hashing(rules))
}

// Whether this has just the folders of the tree that have clashes, with all of their groups.
spec fn Volume.is_report(self, report: [FolderClashes], tree: [FolderId], rules: Rules) -> Bool {
  (every clashes in report {
    tree.has(clashes.folder)
      and @has_clash(clashes.folder, rules)
      and are_clashes_of(clashes.groups, @names(clashes.folder), @hashing(rules))
  })
    and every id in tree {
      not @has_clash(id, rules) or any clashes in report { clashes.folder == id }
    }
}

// Whether this name is listed after one that's equal to it.
spec fn repeats_a_name(name: [u8], names: [Named], hashing: Hashing) -> Bool {
  any j in 0..names.size {
    names[j].name == name and any i in 0..j { hashing.form(names[i].name) == hashing.form(name) }
  }
}

spec fn Rename.settles(self, names: [Named], hashing: Hashing) -> Bool {
  repeats_a_name(@old_name, names, hashing) and is_free(names, @new_name, hashing)
}

// Renames the entry that has exactly the old name. This is none if there's no such entry.
spec fn moved_to_end(names: [Named], rename: Rename) -> List<Named>? {
  rank = try names.find_where(named => named.name == rename.old_name)
  names.without(rank) + [Named { name: rename.new_name, target: names[rank].target }]
}

// A folder's entries after those of these renames that are its own.
spec fn renamed(names: [Named], id: FolderId, renames: [Rename]) -> List<Named>? {
  decreases renames.size

  last = renames.last() else return names
  earlier = try renamed(names, id, renames[..renames.size - 1])
  if last.folder == id { moved_to_end(earlier, last) } else { earlier }
}

// How many of these entries stand for this file or folder.
spec fn count_of(names: [Named], target: Target) -> Int {
  names.count(named => named.target == target)
}
