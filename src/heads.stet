// The part of each folder that a lookup reads first, in eight bytes, and the folders' numbers.

import ./arena { Extent, Moves, nowhere }
import ./matching { Rules }

//   bits  0..48   the extent of its one block, or else the number of its index and then 0xff
//   bits 48..50   its rules
//   bits 50..64   its generation, which counts the folders that have been made and removed here
pub type Head { bits: u64 }
  claim ((@bits >> rules_at) & 3) < 3

const rules_at = 48
const generation_at = 50
const contents_mask: u64 = (1 << rules_at) - 1
const position_mask: u64 = (1 << generation_at) - 1
const one_generation: u64 = 1 << generation_at
const has_index: u64 = 0xff

pub inline fn Head.rules(self) -> Rules { Rules.all[Int((@bits >> rules_at) & 3)] }

pub inline fn Head.index(self) -> Size? {
  if (@bits & 0xff) == has_index { Int((@bits & contents_mask) >> 8) } else { none }
}

// This is only for a folder with no index.
pub inline fn Head.block(self) -> Extent { Extent { bits: @bits & contents_mask } }

pub spec fn Head.generation(self) -> Int { Int(@bits >> generation_at) }
pub spec fn Head.is_in_use(self) -> Bool { @generation() % 2 == 0 }
pub spec fn Head.is_empty(self) -> Bool { @index() is none and @block() == nowhere }

// Whether it's the head of the same folder, with the same rules, wherever its names are now.
pub spec fn Head.is_like(self, other: Head) -> Bool {
  @generation() == other.generation() and @rules() == other.rules()
}

pub inline fn Head.with_rules(self, rules: Rules) -> Head {
  claim result.rules() == rules and result.generation() == @generation()
  claim result.index() == @index() and result.block() == @block()

  Head { bits: (@bits & ~(u64(3) << rules_at)) | (u64(Int(rules)) << rules_at) }
}

pub inline fn Head.with_block(self, extent: Extent) -> Head {
  claim result.is_like(self) and result.block() == extent
  claim if extent.high() - extent.low() <= arena.max_lines * arena.line_size {
    result.index() is none
  }

  @with_contents(extent.bits)
}

pub fn Head.with_index(self, number: Size) -> Head {
  claim result.is_like(self) and result.index() == number

  @with_contents((u64(number) << 8) | has_index)
}

inline fn Head.with_contents(self, contents: u64) -> Head {
  claim result.is_like(self) and (result.bits & contents_mask) == contents

  if contents > contents_mask { out_of_memory() }  // The arena has passed 64 TB.
  Head { bits: (@bits & ~contents_mask) | contents }
}

// Returns an empty head, of the next generation.
fn Head.advanced(self) -> Head {
  claim result.is_empty() and result.generation() == @generation() + 1

  Head { bits: (@bits & ~position_mask) + one_generation }
}

// Where a folder's head is. Once the folder has been removed, another may have its position.
pub type Position = Size

// A folder's number is its position and its generation, which is even. A head that isn't in use has
// an odd one, so no number leads to it.
pub type Heads { pub readonly all: List<Head> = [], unused: List<Position> = [] }
  claim every position in @unused { position < @all.size and not @all[position].is_in_use() }
  claim every j in 0..@unused.size {
    every i in 0..j { @unused[i] != @unused[j] }
  }

pub fn Heads.new() -> Heads { Heads {} }

pub inline fn Heads.size(self) -> Size { @all.size }
pub inline fn Heads.at(self, position: Position) -> Head { @all[position] }

pub inline fn Heads.set(edit self, position: Position, head: Head) {
  proved require position < @all.size and head.generation() == @all[position].generation()
  claim @all == (old @all).with_item_at(position, head)

  @all[position] = head
}

// A folder's subfolders are often made just after it, and a path may lead to one of them next.
pub inline fn Heads.prefetch_after(self, position: Position) {
  for distance in [8, 16] { @all.prefetch(position + distance) }
}

// Whether this is the number of the folder that's at this position now.
pub spec fn Heads.has_number(self, position: Int, number: u64) -> Bool {
  0 <= position < @all.size
    and position < 1 << generation_at
    and @all[position].is_in_use()
    and Int(number) == (@all[position].generation() << generation_at) + position
}

// Returns none if the folder has been removed.
pub inline fn Heads.position_of(self, number: u64) -> Position? {
  claim (result is not none) == @has_number(Int(number) % (1 << generation_at), number)
  claim if result is some(found) { found == Int(number) % (1 << generation_at) }

  position = Int(number & position_mask)
  difference = ((try @all.get(position)).bits ^ number) | (number & one_generation)
  if difference < one_generation { position } else { none }
}

// Adds the head of an empty folder, and returns its number.
pub fn Heads.add(edit self, rules: Rules) -> u64 {
  claim @position_of(result) is some(position)
    and @all[position].is_empty()
    and @all[position].rules() == rules
    and if position == old @all.size {
      @all == old @all + [@all[position]]
    } else {
      position < old @all.size
        and not (old @all)[position].is_in_use()
        and @all == (old @all).with_item_at(position, @all[position])
    }

  position = @unused.pop() else @all.size
  if position == @all.size {
    @all.push(Head { bits: 0 })
  } else {
    @all[position] = @all[position].advanced()
  }

  @all[position] = @all[position].with_rules(rules)
  number = (@all[position].bits & ~position_mask) | u64(position)
  prove @has_number(position, number)
  number
}

pub fn Heads.remove(edit self, position: Position) {
  proved require position < @all.size and @all[position].is_in_use()
  claim @all == (old @all).with_item_at(position, @all[position])
  claim @all[position].is_empty() and not @all[position].is_in_use()

  @all[position] = @all[position].advanced()

  // A position that has run out of generations isn't used again.
  if @all[position].bits != ~position_mask { @unused.push(position) }
}

pub fn Heads.follow(edit self, moves: Moves) {
  claim @all.size == old @all.size
  claim every position in 0..@all.size { @all[position].follows((old @all)[position], moves) }

  for position in 0..@all.size {
    head = @all[position]
    if head.index() is none { @all[position] = head.with_block(moves.follow(head.block())) }
  }
}

pub spec fn Head.follows(self, before: Head, moves: Moves) -> Bool {
  if before.index() is not none { return self == before }
  extent = moves.place_of(before.block())
  @is_like(before)
    and @block() == extent
    and if extent.high() - extent.low() <= arena.max_lines * arena.line_size { @index() is none }
}
