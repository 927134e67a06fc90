// Where each folder is in its volume's tree, for the calls that go up from one toward the root.

import ./heads { Position }

// A volume makes its root first, and never moves or removes it.
const root: Position = 0

// Each folder's parent and name, by its position. The name is a copy of the one in the parent's
// entry, so that a path needn't search for it.
//
// The parents are kept apart from the names since `is_within` reads only those. With one list of
// pairs it reads four times as much memory, and took 1.6 times as long in a tree 100,000 deep.
pub type Ancestry { parents: List<Position> = [], names: List<List<u8>> = [] }
  claim @parents.size == @names.size

pub fn Ancestry.new() -> Ancestry { Ancestry {} }

// Records where a folder is, once it has been made, moved or renamed.
pub inline fn Ancestry.place(edit self, folder: Position, parent: Position, name: [u8]) {
  if folder >= @parents.size {
    @parents.grow_to(folder + 1, root)
    @names.grow_to(folder + 1, [])
  }

  @parents[folder] = parent
  @names[folder] = name.list()
}

// Frees a removed folder's name.
pub inline fn Ancestry.forget(edit self, folder: Position) { @names[folder] = [] }

inline fn Ancestry.parent(self, folder: Position) -> Position? {
  if folder == root { none } else { @parents[folder] }
}

pub fn Ancestry.path(self, folder: Position) -> List<u8> {
  var at = folder, names = List<[u8]>()
  while @parent(at) is some(parent) {
    names.push(@names[at])
    at = parent
  }

  names.reverse()
  names.join("/")
}

// Whether `inner` is `outer`, or is anywhere inside it.
pub fn Ancestry.is_within(self, inner: Position, outer: Position) -> Bool {
  var at = inner
  while at != outer { at = @parent(at) else return false }
  true
}
