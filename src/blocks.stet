// Simulated directory blocks, which hold each name as it was typed.
//
// A block is an extent of the arena, which grows with its records, up to 8,192 bytes. It begins
// with little-endian words of two bytes, and has its records at the other end, the oldest last:
//
//   count | a tag for each record | 0 | a locator for each record | free space | records
//
// A tag is the low bits of the hash of a folded name. A locator's high 13 bits are its record's
// depth, which is how far from the end of the block it starts, and the other three are its Form.
// A record is a name, then its file's or folder's number, and then its order in the listing. It
// ends where the one before it starts.
//
// While one lookup waits for its block, the processor can go on to the next, but only if few
// instructions are waiting with it. So a change here should add as little as it can to
// `first_candidate` and `entry_if_named`.

part proofs/blocks

import masks
import ./arena { Arena, Extent, are_apart, line_size, margin, max_lines, nowhere }
import ./terms { Hashing, Named }
import ./vectors { Padded }
import ./words { byte_of, word_at }

pub const max_name_size = 4085

// With the count, this many tags fill two vectors.
const max_records = 63

const word_size = 2
const slot_size = 2 * word_size  // A tag and a locator.
const form_bits = 3

pub type Kind = file | folder

// What a name stands for.
pub data Target { kind: Kind, number: u64 }

// A Form says what kind a record is, and how many little-endian bytes its number has.
type Form = Int where 0 <= it < 8

const number_sizes: [u8; 8] = [1, 2, 3, 4, 6, 8, 3, 8]

const number_masks: [u64; 8] = [
  0xff,
  0xffff,
  0xff_ffff,
  0xffff_ffff,
  0xffff_ffff_ffff,
  u64.max_value(),
  0xff_ffff,
  u64.max_value(),
]

const first_folder_form = 6

inline fn kind_of(form: Form) -> Kind {
  if form < first_folder_form { :file } else { :folder }
}

inline fn smallest_form(target: Target) -> Form {
  claim kind_of(result) == target.kind and (target.number & number_masks[result]) == target.number

  size = ((target.number | 1).bit_width() + 7) / 8
  if target.kind is :folder {
    first_folder_form + Int(size > 3)
  } else {
    [0, 1, 2, 3, 4, 4, 5, 5][size - 1]
  }
}

pub type Order = Int where 0 <= it < 1 << 56

// All the orders in a folder have the same number of little-endian bytes. A folder of one block
// needs none, since its slots are in order.
pub type OrderSize = Int where 0 <= it <= 7

pub data Record { name: [u8], target: Target, order: Order = 0 }

// What a block has in one slot.
pub spec data Stored { named: Named, order: Int, tag: Int }

pub spec fn Record.is_read_from(self, stored: Stored) -> Bool {
  @name == stored.named.name and @target == stored.named.target and @order == stored.order
}

pub spec fn Record.named(self) -> Named { Named { name: @name, target: @target } }

pub spec fn are_hashes_of(hashes: [u64], records: [Stored], hashing: Hashing) -> Bool {
  hashes.size == records.size
    and every k in 0..hashes.size { hashes[k] == hashing.of(records[k].named.name) }
}

// Whether an extent is in use, and has a well-formed block.
pub spec fn is_block_in(arena: Arena, extent: Extent) -> Bool {
  arena.holds(extent) and is_block(arena.contents(extent))
}

// The records that an extent's bytes stand for, oldest first.
pub spec fn stored_in(arena: Arena, extent: Extent, order_size: OrderSize) -> [Stored] {
  decoded(arena.contents(extent), order_size)
}

pub spec fn stored_in_all(arena: Arena, extents: [Extent], order_size: OrderSize) -> [Stored] {
  decreases extents.size

  if extents.size == 0 { return [] }
  stored_in(arena, extents[0], order_size) + stored_in_all(arena, extents[1..], order_size)
}

// How much of a block a record takes, with its slot.
pub inline fn Record.size(self, order_size: OrderSize) -> Size {
  slot_size + @name.size + Int(number_sizes[smallest_form(@target)]) + order_size
}

// The high bit keeps a tag from matching the count.
pub inline fn tag_of(hash: u64) -> u16 { u16.wrap(hash) | 0x8000 }
inline fn depth_of(locator: u16) -> Size { Int(locator >> form_bits) }
inline fn form_of(locator: u16) -> Form { Int(locator & 7) }
inline fn words_size(count: Size) -> Size { slot_size * (count + 1) }

type Count = Int where 0 <= it <= max_records

// A block to read. Its slots are numbered from 1, in the order that their records were added.
// `words` goes on past the real ones, as far as a full block's would.
pub type Block {
  words: [u8],
  bytes: [u8],
  end: Size,
  order_size: OrderSize,
  image: ProofOnly<List<u8>>,  // The block's own bytes.
} where words.size == 256

pub spec fn Block.stored(self) -> [Stored] { decoded(@image, @order_size) }

inline fn block_in(bytes: [u8], start: Size, end: Size, order_size: OrderSize) -> Block {
  claim result.order_size == order_size
  claim if start <= end <= bytes.size {
    result.image == bytes[start..end]
      and if end + margin <= bytes.size
          and is_block(bytes[start..end])
          and (start < end or every k in start..start + 4 { bytes[k] == 0 }) {
            result.is_sound()
          }
  }

  spec image = if start <= end <= bytes.size { bytes[start..end] } else { [] }
  Block { words: bytes[start..start + 256], bytes, end, order_size, image: proof_only(image) }
}

pub inline fn open(arena: Arena, extent: Extent, order_size: OrderSize) -> Block {
  claim result.order_size == order_size
  claim if arena.is_sound() and is_block_in(arena, extent) {
    result.is_sound()
      and result.image == arena.contents(extent)
      and result.stored() == stored_in(arena, extent, order_size)
  }

  block_in(arena.bytes, extent.start(), extent.end(), order_size)
}

// Asks for all of a block at once, so that its record doesn't have to wait for its tag. A fixed
// number of requests is quicker than a loop over its lines, whose end can't be predicted.
pub inline fn prefetch(arena: Arena, extent: Extent) {
  for k in 0..16 {
    arena.bytes.prefetch(extent.start() + k * (extent.size() >> 4))
  }
}

pub inline fn Block.count(self) -> Count {
  claim if @is_sound() { result == count_in(@image) and result == @stored().size }

  Int(@words.load_le16(0))
}

// Slot 0 has a locator too, whose depth is 0.
inline fn Block.locator(self, slot: Int) -> u16 {
  claim if @is_sound() and 0 <= slot <= count_in(@image) { result == locator_in(@image, slot) }

  @words.load_le16(word_size * (@count() + 1 + slot))
}

inline fn Block.records_size(self) -> Size { depth_of(@locator(@count())) }

// Returns a bit for each of the first 64 words that's equal to this hash's tag.
inline fn Block.words_like(self, hash: u64) -> u64 {
  claim every k in 0..64 { has_bit(result, k) == (word_in(@words, k) == tag_of(hash)) }

  tag = tag_of(hash)
  low = masks.bitmask_x32(k => @words.load_le16(word_size * k) == tag)
  high = masks.bitmask_x32(k => @words.load_le16(word_size * (32 + k)) == tag)

  u64(low) | (u64(high) << 32)
}

// Returns a bit for each slot that has this hash's tag.
pub inline fn Block.candidates(self, hash: u64) -> u64 {
  claim if @is_sound() {
    every slot in 0..64 {
      has_bit(result, slot) == (@stored().get(slot - 1)?.tag == Int(tag_of(hash)))
    }
  }

  proof slots_are_masked(@words_like(hash), @count())
  proof if @is_sound() { @tags_are_words() }
  @words_like(hash) & ((u64(2) <<% @count()) -% 2)
}

pub inline fn Block.first_candidate(self, hash: u64) -> Int? {
  claim if @is_sound() {
    if result is some(slot) {
      1 <= slot <= @stored().size
    } else {
      every stored in @stored() { stored.tag != tag_of(hash) }
    }
  }

  proof if @is_sound() { @tags_are_words() }
  slot = masks.first_set_bit(@words_like(hash))
  prove if @is_sound() and slot > @count() {
    every i in 0..@stored().size { not has_bit(@words_like(hash), i + 1) }
  }

  if slot <= @count() { slot } else { none }
}

inline fn Block.name_size(self, slot: Int) -> Int {
  locator = @locator(slot)
  size = depth_of(locator) - depth_of(@locator(slot - 1))
  size - Int(number_sizes[form_of(locator)]) - @order_size
}

pub inline fn Block.name(self, slot: Int) -> [u8] {
  at = @end - depth_of(@locator(slot))
  @bytes[at..at + @name_size(slot)]
}

inline fn Block.target_at(self, bytes: [u8], at: Int, slot: Int) -> Target {
  form = form_of(@locator(slot))
  Target { kind: kind_of(form), number: bytes.load_le64(at) & number_masks[form] }
}

pub inline fn Block.record(self, slot: Int) -> Record {
  claim if @is_sound() and 1 <= slot <= @stored().size { result.is_read_from(@stored()[slot - 1]) }

  name = @name(slot)
  number_at = @end - depth_of(@locator(slot)) + name.size
  order_at = @end - depth_of(@locator(slot - 1)) - @order_size
  order = @bytes.load_le64(order_at) & ((u64(1) << (8 * @order_size)) - 1)
  target = @target_at(@bytes, number_at, slot)
  proof if @is_sound() and 1 <= slot <= @stored().size {
    @is_laid_out(slot, number_at - name.size, number_at, order_at)
    number_is_masked(@bytes, number_at, form_of(@locator(slot)))
    low_bytes_are_masked(@bytes, order_at, @order_size)
  }

  Record { name, target, order: if @order_size == 0 { slot - 1 } else { Int(order) } }
}

// Returns a slot's name and target, if its name is exactly this one.
pub inline fn Block.entry_if_named(self, slot: Int, name: Padded) -> ([u8], Target)? {
  from self
  claim if @is_sound() and 1 <= slot <= @stored().size and result is some((typed, target)) {
    typed == name.bytes() and @stored()[slot - 1].named == Named { name: typed, target }
  }

  at = @end - depth_of(@locator(slot))
  window = @bytes[at..at + 72]
  differences = masks.bitmask_x64(k => window[k] != name.lanes[k])
  if (differences & ((u64(1) << name.size) - 1)) != 0 or @name_size(slot) != name.size {
    return none
  }

  prove every k in 0..64 { k >= name.size or not has_bit(differences, k) } by bits
  proof if @is_sound() and 1 <= slot <= @stored().size {
    form = form_of(@locator(slot))
    @is_laid_out(slot, at, at + name.size, at + name.size + Int(number_sizes[form]))
    number_is_masked(@bytes, at + name.size, form)
    prove window.load_le64(name.size) == @bytes.load_le64(at + name.size)
    prove window[..name.size] == @bytes[at..at + name.size]
  }

  (window[..name.size], @target_at(window, name.size, slot))
}

// Goes through the records of a folder's blocks as they lie.
pub type Records { arena: read Arena, block: Block, slot: Size = 0, rest: [Extent] }

pub spec fn Records.unread(self) -> [Stored] {
  @block.stored()[min(@slot, @block.stored().size)..]
    + stored_in_all(@arena, @rest, @block.order_size)
}

pub spec fn Records.is_sound(self) -> Bool {
  @arena.is_sound()
    and @block.is_sound()
    and @slot <= @block.stored().size
    and every extent in @rest { is_block_in(@arena, extent) }
}

pub inline fn records(arena: Arena, extents: [Extent], order_size: OrderSize) -> Records {
  proved require arena.is_sound() and every extent in extents { is_block_in(arena, extent) }
  claim result.is_sound() and result.unread() == stored_in_all(arena, extents, order_size)

  Records { arena, block: open(arena, nowhere, order_size), rest: extents }
}

pub inline fn records_of_only(arena: Arena, extent: Extent) -> Records {
  proved require arena.is_sound() and is_block_in(arena, extent)
  claim result.is_sound() and result.unread() == stored_in(arena, extent, 0)

  prefetch(arena, extent)
  Records { arena, block: open(arena, extent, order_size: 0), rest: [] }
}

pub Records is Iterator {
  inline fn next(edit self) -> Record? {
    spec before = (old self).unread()

    claim if (old self).is_sound() {
      @is_sound()
        and if result is some(record) {
          before.size > 0 and record.is_read_from(before[0]) and @unread() == before[1..]
        } else {
          before.size == 0
        }
    }

    while @slot == @block.count() {
      invariant if (old self).is_sound() { @is_sound() and @unread() == before }

      @block = open(@arena, try @rest.first(), @block.order_size)
      @slot = 0
      @rest = @rest[1..]
      if @rest.get(1) is some(ahead) { prefetch(@arena, ahead) }
    }

    @slot += 1
    @block.record(@slot)
  }
}

// Holds a block outside the arena, so that its records can be read while the arena changes.
pub type Buffer { bytes: List<u8> = [] }

pub fn Buffer.new() -> Buffer { Buffer {} }

// Moves a block here, in place of the last one.
pub fn Buffer.take_out(edit self, edit arena: Arena, extent: Extent) {
  proved require arena.is_sound() and is_block_in(arena, extent)
  claim arena.replaces(old arena, extent, nowhere) and @is_sound()
  claim every size: OrderSize { @stored(size) == stored_in(old arena, extent, size) }

  @bytes.clear()
  @bytes.extend(arena.bytes[extent.start()..extent.end() + margin])
  arena.release(extent)
}

pub spec fn Buffer.is_sound(self) -> Bool {
  @bytes.size >= margin
    and is_block(@bytes[..@bytes.size - margin])
    and (@bytes.size > margin or every k in 0..4 { @bytes[k] == 0 })
}

pub spec fn Buffer.stored(self, order_size: OrderSize) -> [Stored] {
  decoded(@bytes[..max(@bytes.size - margin, 0)], order_size)
}

pub inline fn Buffer.block(self, order_size: OrderSize) -> Block {
  proved require @is_sound()
  claim result.is_sound() and result.stored() == @stored(order_size)

  block_in(@bytes, 0, @bytes.size - margin, order_size)
}

// Adds a record, and returns where the block is now, or none if it has no room.
pub inline fn append(
  edit arena: Arena,
  extent: Extent,
  order_size: OrderSize,
  hash: u64,
  record: Record,
) -> Extent? {
  spec before = stored_in(old arena, extent, order_size)

  require record.order < 1 << (8 * order_size)
  proved require arena.is_sound() and is_block_in(arena, extent)

  // The record reads back as it was written, and changes no other, in this block or any other.
  claim if result is some(home) {
    order = if order_size == 0 { before.size } else { record.order }
    arena.replaces(old arena, extent, home)
      and is_block_in(arena, home)
      and stored_in(arena, home, order_size)
        == before + [Stored { named: record.named(), order, tag: tag_of(hash) }]
  } else {
    identical(arena, old arena)
  }

  block = open(arena, extent, order_size)
  (count, depth) = (block.count(), block.records_size() + record.size(order_size) - slot_size)
  needed = words_size(count + 1) + depth
  if count == max_records or needed > max_lines * line_size { return none }
  spec first = arena
  home = if needed > extent.size() { resize(edit arena, extent, needed) } else { extent }

  spec resized = arena
  prove resized.replaces(first, extent, home) and is_block_in(resized, home)
  prove has_same_slots(resized.contents(home), first.contents(extent))
  write_record(edit arena.bytes[home.start()..home.end()], count, depth, order_size, hash, record)
  proof resized.is_written(arena, home)
  proof slots_decide(resized.contents(home), first.contents(extent), order_size)
  home
}

// Adds a record that starts at `depth` to a block that has `count`, and has room for it.
inline fn write_record(
  edit bytes: [u8],
  count: Count,
  depth: Size,
  order_size: OrderSize,
  hash: u64,
  record: Record,
) {
  proved require is_block(bytes) and count == count_in(bytes) and count < max_records
  proved require depth
    == depth_in(bytes, count)
      + record.name.size
      + Int(number_sizes[smallest_form(record.target)])
      + order_size
  proved require words_size(count + 1) + depth <= bytes.size
    and record.order < 1 << (8 * order_size)
  claim is_block(bytes)
  claim decoded(bytes, order_size)
    == decoded(old bytes, order_size) + [
      Stored {
        named: record.named(),
        order: if order_size == 0 { count } else { record.order },
        tag: tag_of(hash),
      },
    ]

  // The locators move up, to make room for another tag.
  spec before = bytes
  form = smallest_form(record.target)
  tag_at = word_size * (count + 1)
  bytes.copy_items(tag_at, tag_at + word_size, tag_at)
  bytes.store_le16(0, u16(count + 1))
  bytes.store_le16(tag_at, tag_of(hash))
  bytes.store_le16(words_size(count + 1) - word_size, u16((depth << form_bits) | form))

  number_size = Int(number_sizes[form])
  name_at = bytes.size - depth
  number_at = name_at + record.name.size
  order_at = number_at + number_size
  bytes[name_at..number_at].copy_from(record.name)
  bytes[number_at..order_at].copy_from(record.target.number.le_bytes()[..number_size])
  bytes[order_at..order_at + order_size].copy_from(u64(record.order).le_bytes()[..order_size])

  proof slot_is_added(bytes, before, tag_of(hash), depth, form)
  spec written = bytes[name_at..order_at + order_size]
  prove written
    == record.name
      + record.target.number.le_bytes()[..number_size]
      + u64(record.order).le_bytes()[..order_size]
  proof record_reads_back(slot_in(bytes, count + 1), record, form, order_size, count)
}

// Removes a record, and returns where the block is now. The later slots are renumbered.
pub fn remove(edit arena: Arena, extent: Extent, slot: Int) -> Extent {
  proved require arena.is_sound() and is_block_in(arena, extent)
  proved require 1 <= slot <= stored_in(arena, extent, 0).size
  claim arena.replaces(old arena, extent, result) and is_block_in(arena, result)
  claim every size: OrderSize {
    lacks_only(stored_in(arena, result, size), stored_in(old arena, extent, size), slot - 1, size)
  }

  block = open(arena, extent, order_size: 0)
  count = block.count()
  if count == 1 {
    arena.release(extent)
    proof nowhere_is_empty(arena)
    return nowhere
  }

  spec first = arena
  (depth, deepest) = (depth_of(block.locator(slot)), block.records_size())
  size = depth - depth_of(block.locator(slot - 1))
  cut_out(edit arena.bytes[extent.start()..extent.end()], count, slot, depth, size, deepest)
  proof first.is_written(arena, extent)

  spec cut = arena
  used = words_size(count - 1) + deepest - size

  // A block keeps its spare lines until they're a quarter of it, so most removals don't move it.
  home = if used.round_up(line_size) <= extent.size() * 3 / 4 {
    shrink(edit arena, extent, used)
  } else {
    extent
  }

  prove every order_size: OrderSize {
    stored_in(arena, home, order_size) == stored_in(cut, extent, order_size)
  } by {
    slots_decide(arena.contents(home), cut.contents(extent), order_size)
  }

  home
}

// Whether `after` is `before` without one record.
pub spec fn lacks_only(
  after: [Stored],
  before: [Stored],
  gone: Int,
  order_size: OrderSize,
) -> Bool {
  after.size == before.size - 1 and every i in 0..after.size {
    was = before[if i < gone { i } else { i + 1 }]
    after[i] == Stored { ..was, order: if order_size == 0 { i } else { was.order } }
  }
}

// Takes out the record of `size` bytes that starts at `depth`.
inline fn cut_out(
  edit bytes: [u8],
  count: Count,
  slot: Int,
  depth: Size,
  size: Size,
  deepest: Size,
) {
  proved require is_block(bytes) and count == count_in(bytes) and 1 <= slot <= count
  proved require depth == depth_in(bytes, slot) and size == depth - depth_in(bytes, slot - 1)
  proved require deepest == depth_in(bytes, count)
  claim is_block(bytes)
    and count_in(bytes) == count - 1
    and depth_in(bytes, count - 1) == deepest - size
  claim every order_size: OrderSize {
    lacks_only(decoded(bytes, order_size), decoded(old bytes, order_size), slot - 1, order_size)
  }

  spec before = bytes
  bytes.copy_items(bytes.size - deepest, bytes.size - deepest + size, deepest - depth)
  spec moved = bytes
  prove every i in 0..2 * count + 2 { word_in(moved, i) == word_in(before, i) }

  // The words between its tag and its locator move down by one, and the later ones by two.
  bytes.store_le16(0, u16(count - 1))
  bytes.copy_items(word_size * (slot + 1), word_size * slot, word_size * count)
  for word in count + slot..2 * count {
    invariant bytes.size == before.size
    invariant every i in 0..word { word_in(bytes, i) == word_without(before, slot, i) }
    invariant every k in 2 * word..bytes.size { bytes[k] == moved[k] }

    spec earlier = bytes
    locator = bytes.load_le16(word_size * (word + 2))
    prove locator == word_in(moved, word + 2)
    bytes.store_le16(word_size * word, locator - u16(size << form_bits))
    prove every i in 0..word { word_in(bytes, i) == word_in(earlier, i) }
  }

  proof slot_is_removed(bytes, before, slot)
}

// Gives a block's records the tags of new hashes, oldest first.
pub fn retag(edit arena: Arena, extent: Extent, hashes: [u64]) {
  spec before = stored_in(old arena, extent, 0)

  proved require arena.is_sound() and is_block_in(arena, extent) and hashes.size == before.size
  claim arena.replaces(old arena, extent, extent) and is_block_in(arena, extent)
  claim stored_in(arena, extent, 0).size == before.size
  claim every i in 0..before.size {
    stored_in(arena, extent, 0)[i] == Stored { ..before[i], tag: tag_of(hashes[i]) }
  }

  spec first = arena
  for i, hash in hashes {
    invariant arena.has_layout_of(first)
    invariant every k in 0..arena.bytes.size {
      extent.low() + 2 <= k < extent.low() + 2 * (i + 1) or arena.bytes[k] == first.bytes[k]
    }

    invariant every j in 0..i {
      arena.bytes.load_le16(extent.low() + 2 * (j + 1)) == tag_of(hashes[j])
    }

    arena.bytes.store_le16(extent.start() + word_size * (i + 1), tag_of(hash))
  }

  proof first.is_written(arena, extent)
  proof only_tags_differ(arena.contents(extent), first.contents(extent))
  prove every j in 0..hashes.size {
    word_in(arena.contents(extent), j + 1) == arena.bytes.load_le16(extent.low() + 2 * (j + 1))
  }
}

// Does what `resize` would, for a size that's at least a line smaller, but never grows the arena.
fn shrink(edit arena: Arena, extent: Extent, size: Size) -> Extent {
  spec image = (old arena).contents(extent)

  proved require arena.is_sound() and is_block_in(arena, extent) and size + line_size <= image.size
  proved require size >= 4 * (count_in(image) + 1) + depth_in(image, count_in(image))
  claim arena.replaces(old arena, extent, result) and is_block_in(arena, result)
  claim arena.contents(result).size >= size and has_same_slots(arena.contents(result), image)

  // A name that comes and goes then swaps two extents, and doesn't cut up a new one each time.
  lines = size.ceil_div(line_size)
  if arena.has_free(lines) { return resize(edit arena, extent, size) }

  // The records stay where they are, and the words move up to them.
  count = open(arena, extent, order_size: 0).count()
  (spare, kept) = extent.split_last(lines)
  spec first = arena
  arena.bytes.copy_items(extent.start(), kept.start(), words_size(count))
  proof first.is_written(arena, extent)
  prove arena.holds(spare) and arena.holds(kept) and are_apart(kept, spare)
  proof ends_are_copied(arena.contents(kept), image)
  arena.release(spare)
  kept
}

// Moves a block to the smallest extent that has this many bytes.
fn resize(edit arena: Arena, extent: Extent, size: Size) -> Extent {
  spec image = (old arena).contents(extent)

  proved require arena.is_sound() and is_block_in(arena, extent)
  proved require size >= 4 * (count_in(image) + 1) + depth_in(image, count_in(image))
  claim arena.replaces(old arena, extent, result) and is_block_in(arena, result)
  claim arena.contents(result).size >= size and has_same_slots(arena.contents(result), image)

  block = open(arena, extent, order_size: 0)
  (count, depth) = (block.count(), block.records_size())
  moved = arena.allocate(size.ceil_div(line_size))
  spec allocated = arena

  arena.bytes.copy_items(extent.start(), moved.start(), words_size(count))
  arena.bytes.copy_items(extent.end() - depth, moved.end() - depth, depth)
  proof allocated.is_written(arena, moved)
  spec copied = arena.contents(moved)

  proof ends_are_copied(copied, image)
  prove are_apart(moved, extent) and arena.holds(extent)
  arena.release(extent)
  moved
}
