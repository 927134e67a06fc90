// The part of each folder that a lookup reads first, in eight bytes, and the folders' numbers.

import ./arena { Extent, Moves }
import ./matching { Rules }

//   bits  0..48   the extent of its one block, or else the number of its index and then 0xff
//   bits 48..50   its rules
//   bits 50..64   its generation, which counts the folders that have been made and removed here
pub type Head { bits: u64 }

const rules_at = 48
const generation_at = 50
const contents_mask: u64 = (1 << rules_at) - 1
const position_mask: u64 = (1 << generation_at) - 1
const one_generation: u64 = 1 << generation_at
const has_index: u64 = 0xff

pub inline fn Head.rules(self) -> Rules { Rules.all[Int((@bits >> rules_at) & 3)] }

pub inline fn Head.index(self) -> Size? {
  if (@bits & 0xff) == has_index { Int((@bits & contents_mask) >> 8) } else { none }
}

// This is only for a folder with no index.
pub inline fn Head.block(self) -> Extent { Extent { bits: @bits & contents_mask } }

pub inline fn Head.with_rules(self, rules: Rules) -> Head {
  claim result.rules() == rules

  Head { bits: (@bits & ~(u64(3) << rules_at)) | (u64(Int(rules)) << rules_at) }
}

pub inline fn Head.with_block(self, extent: Extent) -> Head { @with_contents(extent.bits) }

pub fn Head.with_index(self, number: Size) -> Head {
  @with_contents((u64(number) << 8) | has_index)
}

inline fn Head.with_contents(self, contents: u64) -> Head {
  if contents > contents_mask { out_of_memory() }  // The arena has passed 64 TB.
  Head { bits: (@bits & ~contents_mask) | contents }
}

// Where a folder's head is. Once the folder has been removed, another may have its position.
pub type Position = Size

// A folder's number is its position and its generation, which is even. A head that isn't in use has
// an odd one, so no number leads to it.
pub type Heads { heads: List<Head> = [], unused: List<Position> = [] }

pub fn Heads.new() -> Heads { Heads {} }

pub inline fn Heads.size(self) -> Size { @heads.size }
pub inline fn Heads.at(self, position: Position) -> Head { @heads[position] }
pub inline fn Heads.set(edit self, position: Position, head: Head) { @heads[position] = head }

// A folder's subfolders are often made just after it, and a path may lead to one of them next.
pub inline fn Heads.prefetch_after(self, position: Position) {
  for distance in [8, 16] { @heads.prefetch(position + distance) }
}

// Returns none if the folder has been removed.
pub inline fn Heads.position_of(self, number: u64) -> Position? {
  position = Int(number & position_mask)
  if ((try @heads.get(position)).bits ^ number) < one_generation { position } else { none }
}

// Adds the head of an empty folder, and returns its number.
pub fn Heads.add(edit self, rules: Rules) -> u64 {
  position = @unused.pop() else @heads.size
  if position == @heads.size { @heads.push(Head { bits: 0 }) } else { @advance(position) }
  generation = @heads[position].bits
  @heads[position] = Head { bits: generation }.with_rules(rules)
  generation | u64(position)
}

pub fn Heads.remove(edit self, position: Position) {
  @advance(position)

  // A position that has run out of generations isn't used again.
  if @heads[position].bits != ~position_mask { @unused.push(position) }
}

fn Heads.advance(edit self, position: Position) {
  @heads[position] = Head { bits: (@heads[position].bits & ~position_mask) + one_generation }
}

pub fn Heads.follow(edit self, moves: Moves) {
  for edit head in @heads {
    if head.index() is none { head = head.with_block(moves.follow(head.block())) }
  }
}
