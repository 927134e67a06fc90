// What a block's bytes stand for, and why the code reads and writes just that.

part of blocks

spec fn word_in(image: [u8], i: Int) -> Int {
  Int(image.get(2 * i) else 0) + 256 * Int(image.get(2 * i + 1) else 0)
}

spec fn count_in(image: [u8]) -> Int { word_in(image, 0) }
spec fn locator_in(image: [u8], slot: Int) -> Int { word_in(image, count_in(image) + 1 + slot) }
spec fn depth_in(image: [u8], slot: Int) -> Int { locator_in(image, slot) / 8 }

// The words and the records don't overlap. `nowhere` has no bytes, and is a block with no records.
pub spec fn is_block(image: [u8]) -> Bool {
  count = count_in(image)
  count <= max_records
    and image.size <= max_lines * line_size
    and locator_in(image, 0) == 0
    and (image.size == 0 or 4 * (count + 1) + depth_in(image, count) <= image.size)
    and every later in 0..count + 1 {
      every slot in 0..later { depth_in(image, slot) <= depth_in(image, later) }
    }
}

// A slot's tag, form and record, wherever in the block they are.
spec data Slot { tag: Int, form: Int, bytes: List<u8> }

spec fn slot_in(image: [u8], slot: Int) -> Slot {
  (from, to) = (image.size - depth_in(image, slot), image.size - depth_in(image, slot - 1))
  Slot {
    tag: word_in(image, slot),
    form: locator_in(image, slot) % 8,
    bytes: if 0 <= from <= to <= image.size { image[from..to] } else { [] },
  }
}

spec fn Slot.decoded(self, order_size: OrderSize, position: Int) -> Stored {
  form = @form.floor_mod(8)
  order_at = max(@bytes.size - order_size, 0)
  number_at = max(order_at - Int(number_sizes[form]), 0)
  target = Target { kind: kind_of(form), number: word_at(@bytes[number_at..order_at], 0) }
  Stored {
    named: Named { name: @bytes[..number_at], target },
    order: if order_size == 0 { position } else { Int(word_at(@bytes[order_at..], 0)) },
    tag: @tag,
  }
}

spec fn decoded(image: [u8], order_size: OrderSize) -> [Stored] {
  opaque

  claim result.size == count_in(image)
  claim every i in 0..result.size { result[i] == slot_in(image, i + 1).decoded(order_size, i) }

  range_list(0, count_in(image)).map(i => slot_in(image, i + 1).decoded(order_size, i))
}

pub spec fn Block.is_sound(self) -> Bool {
  is_block(@image)
    and @image.size <= @end <= @bytes.size
    and @image == @bytes[@end - @image.size..@end]
    and every k in 0..4 * (count_in(@image) + 1) { @words[k] == (@image.get(k) else 0) }
}

pub proof fn nowhere_is_empty(arena: Arena) {
  claim is_block_in(arena, nowhere)
  claim every order_size: OrderSize { stored_in(arena, nowhere, order_size).size == 0 }
}

proof fn Block.tags_are_words(self) {
  require @is_sound()
  claim word_in(@words, 0) == @stored().size
  claim every i in 0..@stored().size { @stored()[i].tag == word_in(@words, i + 1) }
}

proof fn slots_are_masked(like: u64, count: Count) {
  claim every k in 0..64 {
    has_bit(like & ((u64(2) <<% count) -% 2), k) == (1 <= k <= count and has_bit(like, k))
  } by bits
}

proof fn Block.is_laid_out(self, slot: Int, name_at: Int, number_at: Int, order_at: Int) {
  spec form = locator_in(@image, slot) % 8

  require @is_sound() and 1 <= slot <= count_in(@image)
  require name_at == @end - depth_in(@image, slot) and name_at <= number_at
  require order_at == number_at + Int(number_sizes[form])
  require order_at + @order_size == @end - depth_in(@image, slot - 1)

  claim 0 <= name_at and order_at + @order_size <= @end
  claim @stored()[slot - 1].named.name == @bytes[name_at..number_at]
  claim @stored()[slot - 1].named.target
    == Target { kind: kind_of(form), number: word_at(@bytes[number_at..order_at], 0) }
  claim @stored()[slot - 1].order
    == if @order_size == 0 {
      slot - 1
    } else {
      Int(word_at(@bytes[order_at..order_at + @order_size], 0))
    }

  bytes = slot_in(@image, slot).bytes
  prove depth_in(@image, slot) <= depth_in(@image, count_in(@image))
  prove bytes == @bytes[name_at..order_at + @order_size]
  prove bytes[..number_at - name_at] == @bytes[name_at..number_at]
  prove bytes[number_at - name_at..order_at - name_at] == @bytes[number_at..order_at]
  prove bytes[order_at - name_at..] == @bytes[order_at..order_at + @order_size]
}

proof fn number_is_masked(bytes: [u8], at: Int, form: Form) {
  require 0 <= at and at + 8 <= bytes.size
  claim (bytes.load_le64(at) & number_masks[form])
    == word_at(bytes[at..at + Int(number_sizes[form])], 0)

  size = Int(number_sizes[form])
  if size < 8 {
    prove number_masks[form] == (u64(1) << (8 * size)) - 1 by { cases form }
    low_bytes_are_masked(bytes, at, size)
  } else {
    words.word_is_unique(bytes.load_le64(at), bytes[at..at + 8], 0)
  }
}

proof fn low_bytes_are_masked(bytes: [u8], at: Int, size: OrderSize) {
  require 0 <= at and at + 8 <= bytes.size
  claim (bytes.load_le64(at) & ((u64(1) << (8 * size)) - 1)) == word_at(bytes[at..at + size], 0)

  word = bytes.load_le64(at)
  prove words.first_bytes(word, size) == (word & ((u64(1) << (8 * size)) - 1))
  prove every k in 0..8 { byte_of(word, k) == bytes[at + k] }
  words.word_is_unique(words.first_bytes(word, size), bytes[at..at + size], 0)
}
