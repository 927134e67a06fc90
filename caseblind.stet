// A tree of folders that keep names as they were typed, and match them under each folder's own
// rules: exactly, or ignoring case the English way or the Turkish way.

pub module

import idmap { IdMap }
import ./src/blocks { Target }
import ./src/builtin
import ./src/errors
import ./src/folder { Folder, is_good_name }
import ./src/matching
import ./src/tables as letters

pub type Rules = matching.Rules
pub type Error = errors.Error
pub type Clash = errors.Clash

pub type Tables = letters.Tables
pub type CaseRow = letters.CaseRow
pub type AccentRow = letters.AccentRow
pub type AccentClass = letters.AccentClass
pub type TableError = letters.TableError

// The rows of the default tables, for a program that wants to add to them.
pub const builtin_cases: List<CaseRow> = builtin.cases
pub const builtin_accents: List<AccentRow> = builtin.accents

// The longest name, in bytes, that fits in a directory block.
pub const max_name_size = blocks.max_name_size

// Whether two names are equal under these rules.
pub fn same(a: [u8], b: [u8], rules: Rules, tables: Tables = builtin.compiled) -> Bool {
  claim never allocates

  matching.same(a, b, rules, tables)
}

// Refers to a folder, wherever it's moved to. Use it only with the volume that it came from.
pub type FolderId { number: u64 }

FolderId is Equal

// A file is whatever number its owner gave it, such as an inode's.
pub type Node = file(u64) | folder(FolderId)

// The name is the bytes that were typed, borrowed from the volume.
pub data Entry { name: [u8], node: Node }

pub type Volume {
  pub readonly root: FolderId,
  branches: IdMap<Branch>,
  matcher: Frozen<matching.Matcher>,
}

type Branch { folder: Folder, parent: FolderId? }

// Makes a volume with an empty root folder. The seed only affects speed: if people might choose
// names to slow the index down, pass a random one.
pub fn Volume.new(rules: Rules, take tables: Tables = builtin.compiled, seed: u64 = 0) -> Volume {
  matcher = Frozen.of(matching.Matcher(tables, seed))
  var branches = IdMap<Branch>.new()
  root = branches.add(Branch { folder: Folder(rules, matcher), parent: none })
  Volume { root: FolderId { number: root.number() }, branches, matcher }
}

pub fn Volume.add_file(edit self, parent: FolderId, name: [u8], number: u64) fails Error {
  claim if fails { identical(self, old self) }
  claim if (old self).branch(parent) is not none {
    succeeds == (is_good_name(name) and (old self).find(parent, name) is none)
  }

  edit branch = @branch(parent) else fail :no_such_folder
  branch.folder.add(name, Target { kind: :file, number })
}

// The new folder starts with its parent's rules, unless it's given others.
pub fn Volume.make_folder(edit self, parent: FolderId, name: [u8], rules: Rules? = none) -> FolderId
    fails Error {
  claim if fails { identical(self, old self) }

  outer = @folder(parent)
  _ = outer.check_free(name, except: none)
  folder = Folder(rules else outer.rules, @matcher)
  number = @branches.add(Branch { folder, parent }).number()
  @branches.at(key_of(parent)).folder.add(name, Target { kind: :folder, number }) catch _ {
    panic("the name was just found to be free")
  }

  FolderId { number }
}

// Returns the entry whose name is equal to this one, under the folder's rules.
pub fn Volume.find(self, parent: FolderId, name: [u8]) -> Entry? {
  from self
  claim never allocates

  branch = try @branch(parent)
  entry_at(branch.folder, try branch.folder.find(name))
}

// Follows a path from the root, matching each part under the rules of the folder that it's in.
// Extra slashes are passed over. "." and ".." have no special meaning, and find nothing.
pub fn Volume.resolve(self, path: [u8]) -> Node? {
  claim never allocates

  var node = Node.folder(@root)
  for part in path.split('/') {
    if part.is_empty() { continue }
    :folder(parent) = node else return none
    node = (try @find(parent, part)).node
  }

  node
}

// Returns a folder's entries, in the order that they got their names.
pub fn Volume.list(self, id: FolderId) -> List<Entry> fails Error {
  folder = @folder(id)
  folder.blocks.addresses().map(address => entry_at(folder, address))
}

// Removes a file or an empty folder, and returns what the name stood for.
pub fn Volume.remove(edit self, parent: FolderId, name: [u8]) -> Node fails Error {
  claim if fails { identical(self, old self) }

  (address, target) = @locate(parent, name)
  node = node_of(target)
  if node is :folder(id) {
    if @folder(id).size() > 0 { fail :not_empty }
    _ = @branches.remove(key_of(id))
  }

  @branches.at(key_of(parent)).folder.remove(address)
  node
}

// Renames an entry, or moves it to another folder. It never replaces another entry, but the new
// name may be another spelling of the old one. A folder that's moved keeps its rules.
pub fn Volume.rename(edit self, parent: FolderId, name: [u8], new_parent: FolderId, new_name: [u8])
    fails Error {
  claim if fails { identical(self, old self) }

  (address, target) = @locate(parent, name)
  if new_parent == parent {
    return @branches.at(key_of(parent)).folder.rename(address, new_name)
  }

  node = node_of(target)
  if node is :folder(id) and @is_within(new_parent, id) { fail :into_itself }
  edit destination = @branch(new_parent) else fail :no_such_folder
  destination.folder.add(new_name, target)
  @branches.at(key_of(parent)).folder.remove(address)
  if node is :folder(id) { @branches.at(key_of(id)).parent = new_parent }
}

pub fn Volume.rules(self, id: FolderId) -> Rules fails Error { @folder(id).rules }

// Returns every group of a folder's names that these rules would merge.
pub fn Volume.preview_rules(self, id: FolderId, rules: Rules) -> List<Clash> fails Error {
  claim if @branch(id) is some(branch) { succeeds and result == branch.folder.preview_rules(rules) }

  @folder(id).preview_rules(rules)
}

// Changes one folder's rules, and not those of the folders inside it. If that would merge any
// names, it fails with :clashes and the groups that `preview_rules` returns.
pub fn Volume.set_rules(edit self, id: FolderId, rules: Rules) fails Error {
  claim if fails { identical(self, old self) }
  claim if (old self).branch(id) is some(before) {
    previewed = before.folder.preview_rules(rules)
    if previewed.is_empty() { succeeds } else { fails :clashes(reported) and reported == previewed }
  }

  claim if (old self).branch(id) is some(before) {
    @branch(id) is some(after) and identical(after.folder.blocks, before.folder.blocks)
  }

  edit branch = @branch(id) else fail :no_such_folder
  branch.folder.set_rules(rules)
}

fn key_of(id: FolderId) -> idmap.Id<Branch> { idmap.Id.from_number(id.number) }

fn Volume.branch(self, id: FolderId) -> edit Branch? { @branches.get(key_of(id)) }

fn Volume.folder(self, id: FolderId) -> read Folder fails Error {
  (@branch(id) else fail :no_such_folder).folder
}

// Returns the address of a name's record, and what it stands for.
fn Volume.locate(self, parent: FolderId, name: [u8]) -> (Size, Target) fails Error {
  folder = @folder(parent)
  address = folder.find(name) else fail :not_found
  (address, folder.blocks.target(address))
}

// Whether `inner` is `outer`, or is anywhere inside it.
fn Volume.is_within(self, inner: FolderId, outer: FolderId) -> Bool {
  var id = inner
  while id != outer { id = @branch(id)?.parent else return false }
  true
}

fn entry_at(folder: Folder, address: Size) -> Entry {
  Entry { name: folder.blocks.name(address), node: node_of(folder.blocks.target(address)) }
}

fn node_of(target: Target) -> Node {
  match target.kind {
    :file => :file(target.number)
    :folder => :folder(FolderId { number: target.number })
  }
}
