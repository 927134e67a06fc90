// What a block's bytes stand for, and why the code reads and writes just that.

part of blocks

spec fn word_in(image: [u8], i: Int) -> Int {
  Int(image.get(2 * i) else 0) + 256 * Int(image.get(2 * i + 1) else 0)
}

spec fn count_in(image: [u8]) -> Int { word_in(image, 0) }
spec fn locator_in(image: [u8], slot: Int) -> Int { word_in(image, count_in(image) + 1 + slot) }
spec fn depth_in(image: [u8], slot: Int) -> Int { locator_in(image, slot) / 8 }

// The words and the records don't overlap. `nowhere` has no bytes, and is a block with no records.
pub spec fn is_block(image: [u8]) -> Bool {
  count = count_in(image)
  count <= max_records
    and image.size <= max_lines * line_size
    and locator_in(image, 0) == 0
    and (image.size == 0 or 4 * (count + 1) + depth_in(image, count) <= image.size)
    and every later in 0..count + 1 {
      every slot in 0..later { depth_in(image, slot) <= depth_in(image, later) }
    }
}

// A slot's tag, form and record, wherever in the block they are.
spec data Slot { tag: Int, form: Int, bytes: List<u8> }

spec fn slot_in(image: [u8], slot: Int) -> Slot {
  (from, to) = (image.size - depth_in(image, slot), image.size - depth_in(image, slot - 1))
  Slot {
    tag: word_in(image, slot),
    form: locator_in(image, slot) % 8,
    bytes: if 0 <= from <= to <= image.size { image[from..to] } else { [] },
  }
}

spec fn Slot.decoded(self, order_size: OrderSize, position: Int) -> Stored {
  form = @form.floor_mod(8)
  order_at = max(@bytes.size - order_size, 0)
  number_at = max(order_at - Int(number_sizes[form]), 0)
  target = Target { kind: kind_of(form), number: word_at(@bytes[number_at..order_at], 0) }
  Stored {
    named: Named { name: @bytes[..number_at], target },
    order: if order_size == 0 { position } else { Int(word_at(@bytes[order_at..], 0)) },
    tag: @tag,
  }
}

spec fn decoded(image: [u8], order_size: OrderSize) -> [Stored] {
  opaque

  claim result.size == count_in(image)
  claim every i in 0..result.size { result[i] == slot_in(image, i + 1).decoded(order_size, i) }

  range_list(0, count_in(image)).map(i => slot_in(image, i + 1).decoded(order_size, i))
}

pub spec fn Block.is_sound(self) -> Bool {
  is_block(@image)
    and @image.size <= @end <= @bytes.size - margin
    and @image == @bytes[@end - @image.size..@end]
    and every k in 0..4 * (count_in(@image) + 1) { @words[k] == (@image.get(k) else 0) }
}

pub proof fn nowhere_is_empty(arena: Arena) {
  claim is_block_in(arena, nowhere)
  claim every order_size: OrderSize { stored_in(arena, nowhere, order_size).size == 0 }
}

proof fn Block.tags_are_words(self) {
  require @is_sound()
  claim word_in(@words, 0) == @stored().size
  claim every i in 0..@stored().size { @stored()[i].tag == word_in(@words, i + 1) }
}

proof fn slots_are_masked(like: u64, count: Count) {
  claim every k in 0..64 {
    has_bit(like & ((u64(2) <<% count) -% 2), k) == (1 <= k <= count and has_bit(like, k))
  } by bits
}

// A slot that has a name can be read without going out of bounds.
pub spec fn Block.is_readable(self, slot: Int) -> Bool {
  @is_sound() and 1 <= slot <= @stored().size and @stored()[slot - 1].named.name.size > 0
}

proof fn Block.is_laid_out(self, slot: Int, name_at: Int, number_at: Int, order_at: Int) {
  spec form = locator_in(@image, slot) % 8

  require @is_sound() and 1 <= slot <= count_in(@image)
  require name_at == @end - depth_in(@image, slot) and name_at <= number_at
  require order_at == number_at + Int(number_sizes[form])
  require order_at + @order_size == @end - depth_in(@image, slot - 1)

  claim 0 <= name_at and order_at + @order_size <= @end
  claim @stored()[slot - 1].named.name == @bytes[name_at..number_at]
  claim @stored()[slot - 1].named.target
    == Target { kind: kind_of(form), number: word_at(@bytes[number_at..order_at], 0) }
  claim @stored()[slot - 1].order
    == if @order_size == 0 {
      slot - 1
    } else {
      Int(word_at(@bytes[order_at..order_at + @order_size], 0))
    }
}

proof fn number_is_masked(bytes: [u8], at: Int, form: Form) {
  require 0 <= at and at + 8 <= bytes.size
  claim (bytes.load_le64(at) & number_masks[form])
    == word_at(bytes[at..at + Int(number_sizes[form])], 0)
}

proof fn low_bytes_are_masked(bytes: [u8], at: Int, size: OrderSize) {
  require 0 <= at and at + 8 <= bytes.size
  claim (bytes.load_le64(at) & ((u64(1) << (8 * size)) - 1)) == word_at(bytes[at..at + size], 0)
}

spec fn has_same_slots(image: [u8], other: [u8]) -> Bool {
  count = count_in(other)
  count_in(image) == count
    and depth_in(image, count) == depth_in(other, count)
    and every slot in 1..count + 1 { slot_in(image, slot) == slot_in(other, slot) }
}

proof fn slots_decide(image: [u8], other: [u8], order_size: OrderSize) {
  require has_same_slots(image, other)
  claim decoded(image, order_size) == decoded(other, order_size)
}

// A block may be any size, as long as its words and its records are at its two ends.
proof fn ends_are_copied(image: [u8], other: [u8]) {
  spec count = count_in(other)

  require is_block(other)
  require 4 * (count + 1) + depth_in(other, count) <= image.size <= max_lines * line_size
  require every k in 0..4 * (count + 1) { image[k] == (other.get(k) else 0) }
  require every k in 1..depth_in(other, count) + 1 {
    image[image.size - k] == other[other.size - k]
  }

  claim is_block(image) and has_same_slots(image, other)
}

spec fn has_new_words(image: [u8], before: [u8], tag: Int, locator: Int) -> Bool {
  count = count_in(before)
  count_in(image) == count + 1
    and word_in(image, count + 1) == tag
    and word_in(image, 2 * count + 3) == locator
    and (every i in 1..count + 1 { word_in(image, i) == word_in(before, i) })
    and every i in count + 2..2 * count + 3 { word_in(image, i) == word_in(before, i - 1) }
}

proof fn slot_is_added(image: [u8], before: [u8], tag: Int, depth: Int, form: Form) {
  spec count = count_in(before)
  spec records_at = before.size - depth_in(before, count)

  require is_block(before) and count < max_records and image.size == before.size
  require depth_in(before, count) <= depth and 4 * (count + 2) + depth <= image.size
  require has_new_words(image, before, tag, 8 * depth + form)
  require every k in records_at..image.size { image[k] == before[k] }

  claim is_block(image) and count_in(image) == count + 1
  claim every slot in 1..count + 1 { slot_in(image, slot) == slot_in(before, slot) }
  claim slot_in(image, count + 1)
    == Slot { tag, form, bytes: image[image.size - depth..records_at] }
}

proof fn record_reads_back(
  slot: Slot,
  record: Record,
  form: Form,
  order_size: OrderSize,
  position: Int,
) {
  spec number = record.target.number.le_bytes()[..Int(number_sizes[form])]
  spec order = u64(record.order).le_bytes()[..order_size]

  require slot.form == form and slot.bytes == record.name + number + order
  require kind_of(form) == record.target.kind and record.order < 1 << (8 * order_size)
  require (record.target.number & number_masks[form]) == record.target.number

  claim slot.decoded(order_size, position) == Stored {
    named: record.named(),
    order: if order_size == 0 { position } else { record.order },
    tag: slot.tag,
  }

  order_at = record.name.size + number.size
  prove slot.bytes[..record.name.size] == record.name
  prove slot.bytes[record.name.size..order_at] == number and slot.bytes[order_at..] == order
  prove record.target.number.le_bytes().load_le64(0) == record.target.number
  prove u64(record.order).le_bytes().load_le64(0) == u64(record.order)
  prove (u64(record.order) & ((u64(1) << (8 * order_size)) - 1)) == u64(record.order) by {
    cases order_size
  }

  low_bytes_are_masked(u64(record.order).le_bytes(), 0, order_size)
}

// What each word becomes when a slot is removed.
spec fn word_without(image: [u8], slot: Int, i: Int) -> Int {
  count = count_in(image)
  if i == 0 { return count - 1 }
  if i < slot { return word_in(image, i) }
  if i < count + slot { return word_in(image, i + 1) }
  word_in(image, i + 2) - 8 * (depth_in(image, slot) - depth_in(image, slot - 1))
}

proof fn slot_is_removed(image: [u8], before: [u8], gone: Int) {
  spec count = count_in(before)
  spec size = depth_in(before, gone) - depth_in(before, gone - 1)
  spec gone_end = before.size - depth_in(before, gone - 1)

  require is_block(before) and 1 <= gone <= count and image.size == before.size
  require every i in 0..2 * count { word_in(image, i) == word_without(before, gone, i) }
  require every k in before.size - depth_in(before, count) + size..image.size {
    image[k] == before[if k < gone_end { k - size } else { k }]
  }

  claim is_block(image) and count_in(image) == count - 1
  claim depth_in(image, count - 1) == depth_in(before, count) - size
  claim every slot in 1..count {
    slot_in(image, slot) == slot_in(before, if slot < gone { slot } else { slot + 1 })
  }

  prove count_in(image) == count - 1
  prove every slot in 0..count {
    locator_in(image, slot)
      == if slot < gone {
        locator_in(before, slot)
      } else {
        locator_in(before, slot + 1) - 8 * size
      }
  }

  prove every slot in 0..count {
    depth_in(image, slot)
      == if slot < gone { depth_in(before, slot) } else { depth_in(before, slot + 1) - size }
  }

  prove every slot in 1..gone { slot_in(image, slot) == slot_in(before, slot) }
}

proof fn only_tags_differ(image: [u8], before: [u8]) {
  spec count = count_in(before)

  require is_block(before) and image.size == before.size
  require every k in 0..image.size { 2 <= k < 2 * (count + 1) or image[k] == before[k] }

  claim is_block(image) and count_in(image) == count
  claim every slot in 1..count + 1 {
    slot_in(image, slot) == Slot { ..slot_in(before, slot), tag: word_in(image, slot) }
  }
}
