// Simulated directory blocks, which hold each name as it was typed.
//
// A block is an extent of the arena, which grows with its records, up to 8,192 bytes. It begins
// with little-endian words of four bytes: one that counts the records, and then a slot for each.
// The records are at the other end, with the oldest last.
//
// A record is a name, then its file's or folder's number, and then its order in the listing. The
// two numbers are little-endian, and leave out their high bytes of zero. Its slot says the rest:
//
//   bits  0..13   its depth, which is how far from the end of the block it starts
//   bits 13..16   the size of its number, less one
//   bits 16..19   the size of its order
//   bit  19       1 for a folder, and 0 for a file
//   bits 20..32   its tag, which is the low bits of the hash of its folded name
//
// A record ends where the one before it starts. The first word has its count where a slot has its
// tag, so it reads as a depth of 0.

import masks
import ./arena { Arena, Extent, line_size, max_lines, nowhere }

pub const max_name_size = 4085

// With the first word, this many slots fill four vectors.
const max_records = 63
const word_size = 4

const depth_mask: u32 = 0x1fff
const number_size_at = 13
const order_size_at = 16
const kind_at = 19
const tag_at = 20

pub type Kind = file | folder

// What a name stands for.
pub data Target { kind: Kind, number: u64 }

pub type Order = Int where 0 <= it < 1 << 56

pub data Record { name: [u8], target: Target, order: Order = 0 }

// How much of a block a record takes, with its slot.
pub inline fn Record.size(self) -> Size {
  word_size + @name.size + number_size(@target.number) + order_size(@order)
}

inline fn number_size(number: u64) -> Int { ((number | 1).bit_width() + 7) / 8 }
inline fn order_size(order: Order) -> Int { (u64(order).bit_width() + 7) / 8 }
inline fn tag_of(hash: u64) -> u32 { u32(hash & 0xfff) }
inline fn depth_of(word: u32) -> Size { Int(word & depth_mask) }

// A block to read. Its slots are numbered from 1, in the order that their records were added.
pub type Block { bytes: [u8], start: Size, end: Size }

pub inline fn open(arena: Arena, extent: Extent) -> Block {
  Block { bytes: arena.bytes, start: extent.start(), end: extent.end() }
}

pub inline fn Block.count(self) -> Size { Int(@word(0) >> tag_at) }

inline fn Block.word(self, slot: Size) -> u32 { @bytes.load_le32(@start + word_size * slot) }

inline fn Block.used_size(self) -> Size { word_size * (@count() + 1) + depth_of(@word(@count())) }

pub inline fn Block.record(self, slot: Size) -> Record {
  word = @word(slot)
  number_bytes = Int((word >> number_size_at) & 7) + 1
  order_bytes = Int((word >> order_size_at) & 7)
  order_at = @end - depth_of(@word(slot - 1)) - order_bytes
  number_at = order_at - number_bytes
  kind: Kind = if ((word >> kind_at) & 1) == 0 { :file } else { :folder }
  number = @bytes.load_le64(number_at) & (u64.max_value() >> (64 - 8 * number_bytes))
  Record {
    name: @bytes[@end - depth_of(word)..number_at],
    target: Target { kind, number },
    order: Int(@bytes.load_le64(order_at) & ((u64(1) << (8 * order_bytes)) - 1)),
  }
}

// Asks for all of the block at once, so that its record doesn't have to wait for its slots.
pub inline fn Block.prefetch(self) {
  for at in @start..@end + line_size by line_size { @bytes.prefetch(at) }
}

// Returns a bit for each slot that has this hash's tag.
pub inline fn Block.candidates(self, hash: u64) -> u64 {
  words = @bytes[@start..@start + word_size * (max_records + 1)]
  tag = tag_of(hash)
  tagged = masks.bitmask_x64(slot => (words.load_le32(word_size * slot) >> tag_at) == tag)
  tagged & ((u64(2) <<% @count()) -% 2)
}

// Goes through the records of a folder's blocks as they lie.
pub type Records {
  arena: read Arena,
  block: Block,
  slot: Size = 0,
  rest: [Extent],
  has_orders: Bool,
}

pub inline fn records(arena: Arena, extents: [Extent]) -> Records {
  Records { arena, block: open(arena, nowhere), rest: extents, has_orders: true }
}

// A folder of one block stores no orders, so each record is given its slot's.
pub inline fn records_of_only(arena: Arena, extent: Extent) -> Records {
  block = open(arena, extent)
  block.prefetch()
  Records { arena, block, rest: [], has_orders: false }
}

pub Records is Iterator {
  inline fn next(edit self) -> Record? {
    while @slot == @block.count() {
      @block = open(@arena, try @rest.first())
      @slot = 0
      @rest = @rest[1..]
      if @rest.get(1) is some(ahead) { open(@arena, ahead).prefetch() }
    }

    @slot += 1
    record = @block.record(@slot)
    Record { ..record, order: if @has_orders { record.order } else { @slot - 1 } }
  }
}

// Holds a block outside the arena, so that its records can be read while the arena changes.
pub type Buffer { bytes: List<u8> = [] }

pub fn Buffer.new() -> Buffer { Buffer {} }

// Moves a block here, in place of the last one.
pub fn Buffer.take_out(edit self, edit arena: Arena, extent: Extent) {
  @bytes.clear()
  @bytes.extend(arena.bytes[extent.start()..extent.end() + overread])
  arena.release(extent)
}

pub inline fn Buffer.block(self) -> Block {
  Block { bytes: @bytes, start: 0, end: @bytes.size - overread }
}

const overread = 8  // A number is read as eight bytes, whatever its size.

// Adds a record, and returns where the block is now, or none if it has no room.
pub inline fn append(edit arena: Arena, extent: Extent, hash: u64, record: Record) -> Extent? {
  block = open(arena, extent)
  (count, needed) = (block.count(), block.used_size() + record.size())
  if count == max_records or needed > max_lines * line_size { return none }
  depth = depth_of(block.word(count)) + record.size() - word_size
  home = if needed > extent.size() { resize(edit arena, extent, needed) } else { extent }

  (number_bytes, order_bytes) = (number_size(record.target.number), order_size(record.order))
  word = u32(depth)
    | (u32(number_bytes - 1) << number_size_at)
    | (u32(order_bytes) << order_size_at)
    | (u32(Int(record.target.kind is :folder)) << kind_at)
    | (tag_of(hash) << tag_at)

  edit bytes = arena.bytes[..]
  name_at = home.end() - depth
  number_at = name_at + record.name.size
  order_at = number_at + number_bytes
  bytes.store_le32(home.start(), u32(count + 1) << tag_at)
  bytes.store_le32(home.start() + word_size * (count + 1), word)
  bytes[name_at..number_at].copy_from(record.name)
  bytes[number_at..order_at].copy_from(record.target.number.le_bytes()[..number_bytes])
  bytes[order_at..order_at + order_bytes].copy_from(u64(record.order).le_bytes()[..order_bytes])
  home
}

// Removes a record, and returns where the block is now. The later slots are renumbered.
pub fn remove(edit arena: Arena, extent: Extent, slot: Size) -> Extent {
  block = open(arena, extent)
  count = block.count()
  if count == 1 {
    arena.release(extent)
    return nowhere
  }

  (depth, deepest) = (depth_of(block.word(slot)), depth_of(block.word(count)))
  size = depth - depth_of(block.word(slot - 1))
  used = block.used_size() - size - word_size

  edit bytes = arena.bytes[extent.start()..extent.end()]
  bytes.copy_items(bytes.size - deepest, bytes.size - deepest + size, deepest - depth)
  for later in slot..count {
    bytes.store_le32(word_size * later, bytes.load_le32(word_size * (later + 1)) - u32(size))
  }

  bytes.store_le32(0, u32(count - 1) << tag_at)
  if used + line_size <= extent.size() / 2 { resize(edit arena, extent, used) } else { extent }
}

// Gives a block's records the tags of new hashes, oldest first.
pub fn retag(edit arena: Arena, extent: Extent, hashes: [u64]) {
  for i, hash in hashes {
    at = extent.start() + word_size * (i + 1)
    rest = arena.bytes.load_le32(at) & ((1 << tag_at) - 1)
    arena.bytes.store_le32(at, rest | (tag_of(hash) << tag_at))
  }
}

// Moves a block to the smallest extent that has this many bytes.
fn resize(edit arena: Arena, extent: Extent, size: Size) -> Extent {
  block = open(arena, extent)
  (words_size, depth) = (word_size * (block.count() + 1), depth_of(block.word(block.count())))
  moved = arena.allocate(size.ceil_div(line_size))
  arena.bytes.copy_items(extent.start(), moved.start(), words_size)
  arena.bytes.copy_items(extent.end() - depth, moved.end() - depth, depth)
  arena.release(extent)
  moved
}
