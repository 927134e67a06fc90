// The calls that change the rules of a whole tree of folders.
//
// A tree is a starting folder and every folder inside it, without the ones to skip and all that's
// inside those. Skipping a folder above the start has no effect.

part of caseblind

// Returns each folder of the tree that has names which these rules would merge, in tree order.
pub fn Volume.preview_tree(
  self,
  start: FolderId,
  rules: Rules,
  skip: [FolderId] = [],
) -> List<FolderClashes> fails Error {
  claim if @tree(start, skip) returns tree {
    succeeds and @is_report(result, tree, rules)
  } else {
    fails :no_such_folder
  }

  @clashes_in(@tree(start, skip), rules)
}

// Gives every folder of the tree these rules. If that would merge any names, it changes nothing,
// and fails with :tree_clashes and the report that `preview_tree` returns.
pub fn Volume.switch_tree(edit self, start: FolderId, rules: Rules, skip: [FolderId] = [])
    fails Error {
  claim if fails { identical(self, old self) }
  claim if (old self).preview_tree(start, rules, skip) returns previewed {
    if previewed.is_empty() {
      succeeds
    } else {
      fails :tree_clashes(reported) and reported == previewed
    }
  } else {
    fails :no_such_folder
  }

  claim if succeeds {
    (old self).tree(start, skip) returns tree and @has_switched(old self, tree, rules)
  }

  tree = @tree(start, skip)
  report = @clashes_in(tree, rules)
  if not report.is_empty() { fail :tree_clashes(report) }
  @switch_all(tree, rules)
}

// Renames the tree's clashing entries, and gives every folder of it these rules. It returns the
// renames, in tree order and then in the old listing order. If a new name would be too long, it
// changes nothing, and fails with :new_name_too_long.
pub fn Volume.settle_tree(
  edit self,
  start: FolderId,
  rules: Rules,
  skip: [FolderId] = [],
) -> List<Rename> fails Error {
  claim if fails { identical(self, old self) }
  claim if (old self).plan_tree(start, rules, skip) returns plan { succeeds and result == plan }
  claim if (old self).plan_tree(start, rules, skip) fails planned {
    fails refusal and refusal == planned
  }

  // The tree has the new rules and just the renames that are reported, and nothing else has
  // changed.
  claim if succeeds {
    (old self).tree(start, skip) returns tree and every id: FolderId {
      if tree.has(id) {
        @contents(id)?.rules == rules and renamed((old self).names(id), id, result) == @names(id)
      } else {
        @contents(id) == (old self).contents(id)
      }
    }
  }

  // No file or folder is lost, or leaves the folder that it was in.
  claim every id: FolderId {
    every target: Target {
      count_of(@names(id), target) == count_of((old self).names(id), target)
    }
  }

  tree = @tree(start, skip)
  renames = @renames_in(tree, rules)
  for done, rename in renames {
    invariant every id: FolderId {
      renamed((old self).names(id), id, renames[..done]) == @names(id)
        and (tree.has(id) or @contents(id) == (old self).contents(id))
    }

    prove renames[..done + 1][..done] == renames[..done]
    @carry_out(rename) catch _ {
      panic("a plan renames entries that are there to names that are free")
    }
  }

  prove every id: FolderId {
    every target: Target {
      count_of(@names(id), target) == count_of((old self).names(id), target)
    }
  } by {
    renames_lose_nothing((old self).names(id), id, renames)
  }

  @switch_all(tree, rules)
  renames
}

// Returns what `settle_tree` would, or fails as it would.
pub fn Volume.plan_tree(self, start: FolderId, rules: Rules, skip: [FolderId] = []) -> List<Rename>
    fails Error {
  claim if not @all_exist(start, skip) {
    fails :no_such_folder
  } else if succeeds {
    every rename in result { rename.settles(@names(rename.folder), @hashing(rules)) }
  } else {
    fails :new_name_too_long(_, _)
  }

  @renames_in(@tree(start, skip), rules)
}

// Returns a tree's folders in tree order: each is followed by its subfolders, in listing order,
// with all that's inside them. It doesn't recurse, since a tree may be deeper than the stack.
fn Volume.tree(self, start: FolderId, skip: [FolderId]) -> List<FolderId> fails Error {
  claim if @all_exist(start, skip) {
    succeeds and @is_tree(result, start, skip)
  } else {
    fails :no_such_folder
  }

  if @position_of(start) is none or skip.any(id => @position_of(id) is none) {
    fail :no_such_folder
  }

  skipped = Set.of(skip)
  var tree = List<FolderId>(), waiting: List<FolderId> = [start]
  while waiting.pop() is some(id) {
    invariant @is_partial_tree(tree, waiting, start, skip)

    if skipped.has(id) { continue }
    tree.push(id)
    waiting.append(@subfolders_last_first(id))
  }

  tree
}

fn Volume.subfolders_last_first(self, id: FolderId) -> List<FolderId> {
  claim @contents(id) is not none
  claim every inner in result { @holds(id, inner) }
  claim every named in @names(id) {
    if node_of(named.target) is :folder(inner) { result.has(inner) }
  }

  entries = @list(id) catch _ { panic("a folder is removed along with its entry") }
  var subfolders = List<FolderId>()
  for entry in reverse entries {
    if entry.node is :folder(inner) { subfolders.push(inner) }
  }

  subfolders
}

fn Volume.clashes_in(self, tree: [FolderId], rules: Rules) -> List<FolderClashes> fails Error {
  claim if every id in tree { @contents(id) is not none } {
    succeeds and @is_report(result, tree, rules)
  }

  var report = List<FolderClashes>()
  for folder in tree {
    groups = @preview_rules(folder, rules)
    proof clashes.clashes_are_real(groups, @names(folder), @hashing(rules))
    if not groups.is_empty() { report.push(FolderClashes { folder, groups }) }
  }

  report
}

fn Volume.renames_in(self, tree: [FolderId], rules: Rules) -> List<Rename> fails Error {
  claim if fails and every id in tree { @contents(id) is not none } {
    fails :new_name_too_long(_, _)
  }

  claim if succeeds {
    every rename in result {
      tree.has(rename.folder) and rename.settles(@names(rename.folder), @hashing(rules))
    }
  }

  var renames = List<Rename>()
  for id in tree {
    // Most folders have no clash, and a preview is the quicker way to find that out.
    if not @preview_rules(id, rules).is_empty() { renames.append(@plan_folder(id, rules)) }
  }

  renames
}

// This leaves the folder under exact rules, since its old ones may call the new name taken, and the
// new ones can't hold it until its last clash has gone.
fn Volume.carry_out(edit self, rename: Rename) fails Error {
  claim if succeeds {
    moved_to_end((old self).names(rename.folder), rename) == @names(rename.folder)
  }

  claim every id: FolderId {
    id == rename.folder or @contents(id) == (old self).contents(id)
  }

  id = rename.folder
  if @rules(id) is not :exact { @set_rules(id, :exact) }
  @rename(id, rename.old_name, id, rename.new_name)
}

fn Volume.switch_all(edit self, tree: [FolderId], rules: Rules) {
  claim @has_switched(old self, tree, rules)

  for done, id in tree {
    invariant @root == old @root and identical(@folders.matcher, old @folders.matcher)
    invariant @has_switched(old self, tree[..done], rules)

    @set_rules(id, rules) catch _ { panic("a tree is only switched once it has no clashes") }
  }
}
