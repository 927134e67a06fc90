// The calls that change the rules of a whole tree of folders.
//
// A tree is a starting folder and every folder inside it, without the ones to skip and all that's
// inside those.

part of caseblind

// Returns each folder of the tree that has names which these rules would merge, in tree order.
pub fn Volume.preview_tree(
  self,
  start: FolderId,
  rules: Rules,
  skip: [FolderId] = [],
) -> List<FolderClashes> fails Error {
  @clashes_in(@tree(start, skip), rules)
}

// Gives every folder of the tree these rules. If that would merge any names, it changes nothing,
// and fails with :tree_clashes and the report that `preview_tree` returns.
pub fn Volume.switch_tree(edit self, start: FolderId, rules: Rules, skip: [FolderId] = [])
    fails Error {
  tree = @tree(start, skip)
  report = @clashes_in(tree, rules)
  if not report.is_empty() { fail :tree_clashes(report) }
  @switch_all(tree, rules)
}

// Renames the tree's clashing entries, and gives every folder of it these rules. It returns the
// renames, in tree order and then in the old listing order. If a new name would be too long, it
// changes nothing, and fails with :new_name_too_long.
pub fn Volume.settle_tree(
  edit self,
  start: FolderId,
  rules: Rules,
  skip: [FolderId] = [],
) -> List<Rename> fails Error {
  tree = @tree(start, skip)
  renames = @renames_in(tree, rules)
  for rename in renames {
    @carry_out(rename) catch _ {
      panic("a plan renames entries that are there to names that are free")
    }
  }

  @switch_all(tree, rules)
  renames
}

// Returns what `settle_tree` would, or fails as it would.
pub fn Volume.plan_tree(self, start: FolderId, rules: Rules, skip: [FolderId] = []) -> List<Rename>
    fails Error {
  @renames_in(@tree(start, skip), rules)
}

// Returns a tree's folders in tree order: each is followed by its subfolders, in listing order,
// with all that's inside them. It doesn't recurse, since a tree may be deeper than the stack.
fn Volume.tree(self, start: FolderId, skip: [FolderId]) -> List<FolderId> fails Error {
  if skip.any(id => @position_of(id) is none) { fail :no_such_folder }
  skipped = Set.of(skip)
  var tree = List<FolderId>(), waiting: List<FolderId> = [start]
  while waiting.pop() is some(id) {
    if skipped.has(id) { continue }
    tree.push(id)
    for entry in reverse @list(id) {
      if entry.node is :folder(inner) { waiting.push(inner) }
    }
  }

  tree
}

fn Volume.clashes_in(self, tree: [FolderId], rules: Rules) -> List<FolderClashes> fails Error {
  var report = List<FolderClashes>()
  for folder in tree {
    groups = @preview_rules(folder, rules)
    if not groups.is_empty() { report.push(FolderClashes { folder, groups }) }
  }

  report
}

fn Volume.renames_in(self, tree: [FolderId], rules: Rules) -> List<Rename> fails Error {
  var renames = List<Rename>()
  for id in tree {
    // Most folders have no clash, and a preview is the quicker way to find that out.
    if @preview_rules(id, rules).is_empty() { continue }
    renames.append(plan_folder(id, @list(id), rules, @folders.matcher))
  }

  renames
}

// This leaves the folder under exact rules, since its old ones may call the new name taken, and the
// new ones can't hold it until its last clash has gone.
fn Volume.carry_out(edit self, rename: Rename) fails Error {
  id = rename.folder
  if @rules(id) is not :exact { @set_rules(id, :exact) }
  @rename(id, rename.old_name, id, rename.new_name)
}

fn Volume.switch_all(edit self, tree: [FolderId], rules: Rules) {
  for id in tree {
    @set_rules(id, rules) catch _ { panic("a tree is only switched once it has no clashes") }
  }
}
