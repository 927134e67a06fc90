// A tree of folders that keep names as they were typed, and match them under each folder's own
// rules: exactly, or ignoring case the English way or the Turkish way.

pub module

part src/contents, src/new_names, src/promises, src/proofs/caseblind, src/trees

import ./src/ancestry { Ancestry }
import ./src/blocks { Target }
import ./src/builtin
import ./src/clashes
import ./src/errors
import ./src/extensions
import ./src/folders { Folders, Place }
import ./src/forms { letters_from }
import ./src/heads { Position }
import ./src/listings { Listing }
import ./src/matching { Matcher }
import ./src/tables as letters
import ./src/terms { Hashing, Named, are_clashes_of, are_distinct, is_free, is_good_name }
import ./src/vectors

pub type Rules = matching.Rules
pub type Error = errors.Error
pub type Clash = errors.Clash
pub type FolderClashes = errors.FolderClashes

pub type Tables = letters.Tables
pub type CaseRow = letters.CaseRow
pub type AccentRow = letters.AccentRow
pub type AccentClass = letters.AccentClass
pub type TableError = letters.TableError

// The rows of the default tables, for a program that wants to add to them.
pub const builtin_cases: List<CaseRow> = builtin.cases
pub const builtin_accents: List<AccentRow> = builtin.accents

// The longest name, in bytes, that a folder stores.
pub const max_name_size = blocks.max_name_size

// Whether two names are equal under these rules.
pub fn same(a: [u8], b: [u8], rules: Rules, tables: Tables = builtin.compiled) -> Bool {
  claim never allocates
  claim never panics
  claim result == (forms.form(a, rules, tables) == forms.form(b, rules, tables))

  // This says what that comes to for plain names, without the tables or the folded forms.
  claim if (every byte in a { byte < 0x80 }) and (every byte in b { byte < 0x80 }) {
    result
      == (a.size == b.size
        and every i in 0..a.size { is_same_letter(a[i], b[i], rules_at(a, i, rules)) })
  }

  // The case of a plain extension never keeps two names apart, whatever comes before it.
  claim if rules is :turkish and differ_only_in_extension_case(a, b) { result }

  // The rule for extensions never parts two names whose letters match without it.
  claim if rules is :turkish
      and letters_from(a, 0, tables, true) == letters_from(b, 0, tables, true) {
    result
  }

  proof matching.plain_names_are_lowered(a, b, rules, tables)
  proof extension_case_is_ignored(a, b, tables)
  matching.same(a, b, rules, tables)
}

// Refers to a folder, wherever it's moved to. Use it only with the volume that it came from.
pub type FolderId { number: u64 }

FolderId is Equal

// A file is whatever number its owner gave it, such as an inode's.
pub type Node = file(u64) | folder(FolderId)

// The name is the bytes that were typed, borrowed from the volume.
pub data Entry { name: [u8], node: Node }

pub type Volume { pub readonly root: FolderId, folders: Folders, ancestry: Ancestry }
  claim every method {
    @root == old @root and identical(@folders.matcher, old @folders.matcher)
  }

// Makes a volume with an empty root folder. The seed only affects speed, but anyone who knows it
// can choose names that slow the index down. So pass a random one, except to repeat a test.
pub fn Volume.new(rules: Rules, take tables: Tables = builtin.compiled, seed: u64) -> Volume
    uses nothing {
  claim identical(result.tables(), tables)
  claim every id: FolderId {
    result.contents(id) == if id == result.root { some(Contents { rules }) } else { none }
  }

  var folders = Folders(Matcher(tables, seed))
  root = FolderId { number: folders.create(rules) }
  Volume { root, folders, ancestry: Ancestry() }
}

pub fn Volume.add_file(edit self, parent: FolderId, name: [u8], number: u64) fails Error {
  claim if fails { identical(self, old self) }
  claim succeeds == (old self).can_add(parent, name)
  claim if succeeds {
    @contents(parent) == (old self).contents(parent)?.plus(name, :file(number))
      and every id: FolderId { id == parent or @contents(id) == (old self).contents(id) }
  }

  folder = @folder(parent)
  hash = @folders.check_free(folder, name, except: none)
  @folders.insert(folder, name, hash, Target { kind: :file, number })
}

// The new folder starts with its parent's rules, unless it's given others.
pub fn Volume.make_folder(edit self, parent: FolderId, name: [u8], rules: Rules? = none) -> FolderId
    fails Error {
  claim if fails { identical(self, old self) }
  claim succeeds == (old self).can_add(parent, name)
  claim if succeeds and (old self).contents(parent) is some(before) {
    @contents(parent) == before.plus(name, :folder(result))
      and (old self).contents(result) is none
      and @contents(result) == Contents { rules: rules else before.rules }
      and every id: FolderId {
        id == parent or id == result or @contents(id) == (old self).contents(id)
      }
  }

  outer = @folder(parent)
  hash = @folders.check_free(outer, name, except: none)
  id = FolderId { number: @folders.create(rules else @folders.rules(outer)) }
  @folders.insert(outer, name, hash, Target { kind: :folder, number: id.number })
  @ancestry.place(@listed_folder(id), outer, name)
  id
}

// Returns the entry whose name is equal to this one, under the folder's rules.
pub simd fn Volume.find(self, parent: FolderId, name: [u8]) -> Entry? {
  from self
  claim never allocates
  claim never panics
  claim (result is none) == (@entry(parent, name) is none)
  claim if result is some(entry) {
    @entry(parent, name) is some(named) and entry.stands_for(named)
  }

  proof @has_one_entry(parent, name)
  found = try @folders.find(try @position_of(parent), name)
  Entry { name: found.name, node: node_of(found.target) }
}

// Follows a path from the root, matching each part under the rules of the folder that it's in.
// Extra slashes are passed over. "." and ".." have no special meaning, and find nothing.
pub simd fn Volume.resolve(self, path: [u8]) -> Node? {
  claim never allocates
  claim result == @follow(path, :folder(@root))

  var target = Target { kind: :folder, number: @root.number }
  var at: Size = 0
  while at < path.size {
    invariant @follow(path[min(at, path.size)..], node_of(target)) == @follow(path, :folder(@root))

    part = path[at..at + vectors.find_or_end(path[at..], '/')]
    prove part == path[at..][..part.size]
      and part.size == (path[at..].find('/') else path.size - at)
    prove path[at..][min(part.size + 1, path.size - at)..]
      == path[min(at + part.size + 1, path.size)..]
    proof @has_one_entry(FolderId { number: target.number }, part)
    at += part.size + 1
    if part.is_empty() { continue }

    // "." and ".." can't be stored, but supplied tables may call another name equal to them.
    if target.kind is :file or part == ".".bytes or part == "..".bytes { return none }
    target = (try @folders.find(@listed_folder(FolderId { number: target.number }), part)).target
  }

  node_of(target)
}

// Returns a folder's path from the root: the names as typed, with a "/" between each and the next.
pub fn Volume.path(self, id: FolderId) -> List<u8> fails Error {
  claim if @contents(id) is none { fails :no_such_folder } else { succeeds }

  @ancestry.path(@folder(id))
}

// Returns a folder's entries, in the order that they got their names.
pub fn Volume.list(self, id: FolderId) -> List<Entry> fails Error {
  claim succeeds == (@contents(id) is not none)

  // A listing has the exact bytes that were typed.
  claim if succeeds {
    @contents(id) is some(contents) and stand_for(result, contents.names)
  }

  folder = @folder(id)
  var entries = List.filled(@folders.order_limit(folder), Entry { name: "", node: :file(0) })
  spec (all, listing) = (@folders.stored(folder), @folders.listing(folder))
  spec var done = 0
  proof @folders.has_its_records(folder)
  for record in @folders.records(folder) {
    invariant _rest.is_sound() and 0 <= done <= all.size and _rest.unread() == all[done..]
    invariant every k in 0..done { entries[all[k].order].stands_for(all[k].named) }
    invariant every order in 0..entries.size {
      listing.at(order) is not none or entries[order].name.is_empty()
    }

    prove record.is_read_from(all[done])
    entries[record.order] = Entry { name: record.name, node: node_of(record.target) }
    spec done += 1
  }

  proof listing.has_ranks()
  proof gaps_are_dropped(entries, listing, entries.size)
  if entries.size > @folders.count(folder) { entries.retain(entry => not entry.name.is_empty()) }
  entries
}

// Removes a file or an empty folder, and returns what the name stood for.
pub fn Volume.remove(edit self, parent: FolderId, name: [u8]) -> Node fails Error {
  claim if fails { identical(self, old self) }
  claim succeeds
    == ((old self).entry(parent, name) is some(named)
      and if node_of(named.target) is :folder(id) { (old self).contents(id)?.names.size == 0 })
  claim if succeeds {
    (old self).entry(parent, name) is some(named)
      and result == node_of(named.target)
      and @contents(parent) == (old self).contents_without(parent, name)
      and every id: FolderId {
        id == parent
          or @contents(id) == if result == :folder(id) { none } else { (old self).contents(id) }
      }
  }

  proof @has_one_entry(parent, name)
  folder = @folder(parent)
  (place, target) = @locate(folder, name)
  node = node_of(target)
  if node is :folder(id) {
    inner = @listed_folder(id)
    if @folders.count(inner) > 0 { fail :not_empty }
    @folders.delete_empty(inner)
    @ancestry.forget(inner)
  }

  @folders.remove(folder, place)
  node
}

// Renames an entry, or moves it to another folder. It never replaces another entry, but the new
// name may be another spelling of the old one. A folder that's moved keeps its rules.
pub fn Volume.rename(edit self, parent: FolderId, name: [u8], new_parent: FolderId, new_name: [u8])
    fails Error {
  spec moved_entry = (old self).entry(parent, name)
  spec left = (old self).contents_without(parent, name)
  spec receiver = if new_parent == parent { left } else { (old self).contents(new_parent) }

  claim if fails { identical(self, old self) }
  claim if fails :into_itself {
    moved_entry?.target.kind == :folder
  } else {
    succeeds == (moved_entry is not none and (old self).has_room(receiver, new_name))
  }

  claim if succeeds and moved_entry is some(named) {
    @contents(new_parent) == receiver?.plus(new_name, node_of(named.target))
      and (new_parent == parent or @contents(parent) == left)
      and every id: FolderId {
        id == parent or id == new_parent or @contents(id) == (old self).contents(id)
      }
  }

  proof @has_one_entry(parent, name)
  source = @folder(parent)
  new_name.prefetch(0)
  if @position_of(new_parent) is some(folder) { @folders.prefetch(folder) }
  (place, target) = @locate(source, name)
  destination = @folder(new_parent)
  moved_folder = if node_of(target) is :folder(id) { some(@listed_folder(id)) } else { none }

  // This walks up to the root, so a folder that stays in its parent is spared it.
  if destination != source
      and moved_folder is some(moved)
      and @ancestry.is_within(destination, moved) {
    fail :into_itself
  }

  itself = if destination == source { some(place) } else { none }
  spec (names, rank) = (@folders.names[source], @folders.rank(source, place))
  prove every i in 0..names.size {
    i == rank or names.without(rank)[if i < rank { i } else { i - 1 }] == names[i]
  }

  hash = @folders.check_free(destination, new_name, except: itself)

  @folders.remove(source, place)
  @folders.insert(destination, new_name, hash, target)
  if moved_folder is some(moved) { @ancestry.place(moved, destination, new_name) }
}

pub fn Volume.rules(self, id: FolderId) -> Rules fails Error {
  claim if @contents(id) is some(contents) {
    succeeds and result == contents.rules
  } else {
    fails :no_such_folder
  }

  @folders.rules(@folder(id))
}

// Returns every group of a folder's names that these rules would merge.
pub fn Volume.preview_rules(self, id: FolderId, rules: Rules) -> List<Clash> fails Error {
  claim if @position_of(id) is some(folder) {
    succeeds and result == @folders.preview_rules(folder, rules)
  }

  claim if succeeds {
    @contents(id) is some(contents) and are_clashes_of(result, contents.names, @hashing(rules))
  }

  @folders.preview_rules(@folder(id), rules)
}

// Changes one folder's rules, and not those of the folders inside it. If that would merge any
// names, it fails with :clashes and the groups that `preview_rules` returns.
pub fn Volume.set_rules(edit self, id: FolderId, rules: Rules) fails Error {
  claim if fails { identical(self, old self) }
  claim if (old self).position_of(id) is some(folder) {
    previewed = (old self).folders.preview_rules(folder, rules)
    if previewed.is_empty() { succeeds } else { fails :clashes(reported) and reported == previewed }
  }

  // A change that would merge names is refused, and every clashing group is reported.
  claim if (old self).contents(id) is some(before) {
    if are_distinct(before.names, @hashing(rules)) {
      succeeds and @contents(id) == Contents { rules, names: before.names }
    } else {
      fails :clashes(reported) and are_clashes_of(reported, before.names, @hashing(rules))
    }
  } else {
    fails :no_such_folder
  }

  claim every other: FolderId {
    other == id or @contents(other) == (old self).contents(other)
  }

  @folders.set_rules(@folder(id), rules)
}

inline fn Volume.position_of(self, id: FolderId) -> Position? {
  @folders.heads.position_of(id.number)
}

inline fn Volume.folder(self, id: FolderId) -> Position fails Error {
  @position_of(id) else fail :no_such_folder
}

// This is for an id that came from one of the volume's entries, and not from a caller.
inline fn Volume.listed_folder(self, id: FolderId) -> Position {
  @position_of(id) else panic("a folder is removed along with its entry")
}

// Returns where a name's record is, and what it stands for.
simd fn Volume.locate(self, folder: Position, name: [u8]) -> (Place, Target) fails Error {
  proved require folder < @folders.names.size
  claim succeeds == not is_free(@folders.names[folder], name, @folders.hashing(folder))
  claim if succeeds {
    rank = @folders.rank(folder, result.0)
    0 <= rank < @folders.names[folder].size
      and @folders.names[folder][rank].target == result.1
      and @folders.hashing(folder).form(@folders.names[folder][rank].name)
        == @folders.hashing(folder).form(name)
  } else {
    fails :not_found
  }

  found = @folders.find(folder, name) else fail :not_found
  (found.place, found.target)
}

inline fn node_of(target: Target) -> Node {
  claim target_of(result) == target

  match target.kind {
    :file => :file(target.number)
    :folder => :folder(FolderId { number: target.number })
  }
}
