// Folds a short name all at once, in a vector of 64 bytes that a `simd fn` keeps in registers.
// `fold_letters` is the first step, and `lower_extension` is the second.
//
// The first gives the same bytes as a LetterReader, but only for names that need no reordering and
// no large table: plain letters, the characters in `Shortcuts`, and one combining accent on a plain
// letter. Any other name is left to the reader.

part proofs/vectors

import masks { bitmask_x64 }
import ./forms { accents_end, accents_in, letter_at, letter_form, letters_from, own_accents }
import ./tables { Piece, Tables, accent_lead, dot_above }
import ./words { lowered }

pub type Vector = [u8; 64]

// The last byte of a vector is always zero, so that moving its bytes down brings in zeros.
pub const max_size = 63

pub type RowSize = Int where 0 <= it <= max_size

// A name, as it was typed or after either step of folding, and then zeros.
pub data Padded { lanes: Vector, size: RowSize }

pub spec fn Padded.holds(self, bytes: [u8]) -> Bool {
  @size == bytes.size and every k in 0..64 { @lanes[k] == byte_at(bytes, k) }
}

spec fn byte_at(bytes: [u8], k: Int) -> u8 { bytes.get(k) else 0 }

pub spec fn Padded.bytes(self) -> [u8] { @lanes[..@size] }
pub spec fn Padded.is_padded(self) -> Bool { @holds(@bytes()) }

pub inline fn load(name: [u8]) -> Padded {
  require name.size <= max_size
  claim result.holds(name) and result.bytes() == name and result.is_padded()

  var lanes = [u8(0); 64]
  lanes[..name.size].copy_from(name)
  Padded { lanes, size: name.size }
}

// Returns the position of a byte, or the size if it isn't there.
pub inline fn find_or_end(bytes: [u8], byte: u8) -> Size {
  claim result <= bytes.size and every i in 0..result { bytes[i] != byte }
  claim result == bytes.size or bytes[result] == byte

  start = load(bytes.first_items(max_size))
  at = masks.first_set_bit(bitmask_x64(k => start.lanes[k] == byte) | (u64(1) << start.size))
  if at < max_size { at } else { bytes.find_or_end(byte) }
}

pub inline fn are_equal(a: Padded, b: Padded) -> Bool {
  claim if a.is_padded() and b.is_padded() { result == (a.bytes() == b.bytes()) }

  (bitmask_x64(k => a.lanes[k] != b.lanes[k]) | u64(a.size ^ b.size)) == 0
}

// The folded forms of up to 64 two-byte characters, under one set of rules. A character's bytes
// choose its slot.
pub type Shortcuts {
  leads: Vector = [0; 64],  // The first byte of the character that has the slot, or 0.
  firsts: Vector = [0; 64],
  seconds: Vector = [0; 64],
  // Under Turkish rules this is I, which isn't lowered. Otherwise it's `nothing`.
  kept_capital: u8,
} where kept_capital == 'I' or kept_capital == nothing

pub fn Shortcuts.is_turkish(self) -> Bool { @kept_capital == 'I' }

// No character's folded form has this byte. It comes first in a form that has only one other.
pub const nothing: u8 = 0xff

// Multiples of 26 happen to give each Turkish letter, and each of their accents, its own slot.
const slot_offsets: [u8; 16] = [0, 26, 52, 14, 40, 2, 28, 54, 16, 42, 4, 30, 56, 18, 44, 6]

inline fn slot_of(lead: u8, trail: u8) -> Int { Int((slot_offsets[Int(lead & 15)] +% trail) & 63) }

pub fn Shortcuts.new(is_turkish: Bool) -> Shortcuts {
  Shortcuts { kept_capital: if is_turkish { 'I' } else { nothing } }
}

// Adds a character, if its slot is free and its folded form is no longer than it is.
pub fn Shortcuts.offer(edit self, lead: u8, trail: u8, folded: Piece) {
  slot = slot_of(lead, trail)
  if @leads[slot] != 0 or folded.size is not 1 | 2 { return }
  bytes = folded.word.le_bytes()
  @leads[slot] = lead
  @firsts[slot] = if folded.size == 1 { nothing } else { bytes[0] }
  @seconds[slot] = bytes[folded.size - 1]
}

// Returns the two bytes that a vector writes for a character, if that has a shortcut.
pub fn Shortcuts.get(self, lead: u8, trail: u8) -> (u8, u8)? {
  slot = slot_of(lead, trail)
  if @leads[slot] == lead { (@firsts[slot], @seconds[slot]) } else { none }
}

pub inline fn high_bytes(name: Padded) -> u64 {
  claim every k in 0..64 { has_bit(result, k) == (name.lanes[k] >= 0x80) }

  bitmask_x64(k => name.lanes[k] >= 0x80)
}

// Lowers A to Z, which is all that a name with no high bytes needs.
pub inline fn lower(name: Padded, shortcuts: Shortcuts) -> Padded {
  claim result.size == name.size
  claim every k in 0..64 {
    result.lanes[k] == lowered(name.lanes[k], shortcuts.is_turkish())
  }

  typed = name.lanes
  var lanes = [u8(0); 64]
  for k in 0..64 {
    is_lowered = (typed[k] -% 'A' < 26) & (typed[k] != shortcuts.kept_capital)
    lanes[k] = if is_lowered { typed[k] | 0x20 } else { typed[k] }
  }

  Padded { lanes, size: name.size }
}

// Returns none if the name needs a LetterReader.
pub inline fn fold_letters(name: Padded, shortcuts: Shortcuts) -> Padded? {
  proved require name.is_padded()
  claim never panics
  claim if result is some(letters) {
    fits(name.lanes, shortcuts)
      and letters.is_padded()
      and letters.bytes() == lanes_from(name.lanes, 0, name.size, shortcuts)
  }

  typed = name.lanes
  var lanes = lower(name, shortcuts).lanes
  before = moved_up(typed)

  // A character is looked up in the lane of its second byte.
  var expected = [u8(0); 64], firsts = [u8(0); 64]
  for k in 0..64 {
    slot = slot_of(before[k], typed[k])
    expected[k] = shortcuts.leads[slot]
    firsts[k] = shortcuts.firsts[slot]
    lanes[k] = if typed[k] >= 0x80 { shortcuts.seconds[slot] } else { lanes[k] }
  }

  high = high_bytes(name)
  leads = bitmask_x64(k => typed[k] >= 0xc0)
  trails = high & ~leads
  known = bitmask_x64(k => before[k] == expected[k])
  if ((trails ^ (leads <<% 1)) | (trails & ~known)) != 0 { return none }
  prove every k in 0..64 { is_paired(typed, k, shortcuts) }

  lanes = where_set(leads, moved_down(firsts), lanes)
  prove every k in 0..64 { lanes[k] == looked_up(typed, k, shortcuts) }

  var gaps = bitmask_x64(k => lanes[k] == nothing)

  accents = bitmask_x64(k => typed[k] == accent_lead)
  prove if accents == 0 {
    every k in 0..64 { not has_bit(accents, k) }
  }

  if accents != 0 {
    // The one accent that's handled after a Turkish I is the dot, which makes it an i. It's
    // dropped there, and after a Turkish i.
    capitals = bitmask_x64(k => before[k] == shortcuts.kept_capital)
    smalls = bitmask_x64(k => before[k] == (shortcuts.kept_capital | 0x20))
    dots = accents & (bitmask_x64(k => typed[k] == 0x87) >> 1)
    if ((accents & (high <<% 1)) | (accents & capitals & ~dots)) != 0 { return none }
    dropped = dots & (capitals | smalls)
    prove every k in 0..64 {
      has_bit(dropped, k) == is_accented_i(typed, k - 1, shortcuts)
    }

    lanes = where_set(dropped >> 1, ['i'; 64], lanes)
    gaps |= dropped <<% 1
  }

  prove every k in 0..64 { is_lane(lanes, gaps, k, lane(typed, k, shortcuts)) }

  proof lanes_are_kept(typed, lanes, gaps, 0, name.size, shortcuts)
  without(Padded { lanes, size: name.size }, gaps)
}

// Lowers the I's in the extension of a name's folded letters, as extensions.stet does for a reader.
pub inline fn lower_extension(letters: Padded) -> Padded {
  claim if letters.is_padded() {
    result.is_padded() and result.bytes() == forms.with_extension_lowered(letters.bytes())
  }

  lanes = letters.lanes
  stops = bitmask_x64(k => lanes[k] == '.')
  capitals = bitmask_x64(k => lanes[k] == 'I')
  proof last_stop_is_last_bit(letters, stops, capitals)

  // The larger mask has the later bit, so most names take just this test.
  if capitals <= stops or stops <= 1 { return letters }
  Padded {
    lanes: where_set(capitals & (u64.max_value() <<% stops.bit_width()), ['i'; 64], lanes),
    size: letters.size,
  }
}

// Removes the bytes whose bits are set, and moves the rest down.
inline fn without(whole: Padded, gaps: u64) -> Padded {
  spec wanted = kept(whole.lanes, gaps, 0, whole.size)

  proved require is_clear_from(whole.lanes, gaps, whole.size)
  claim never panics
  claim result.is_padded() and result.bytes() == wanted

  var lanes = whole.lanes, left = gaps
  size = whole.size - gaps.count_ones()

  // Few names have more gaps than this, and closing one that isn't there costs less than a branch.
  for _ in 0..3 {
    spec (lanes_before, before) = (lanes, left)
    close_first_gap(edit lanes, edit left)
    proof gap_is_closed(lanes_before, before, lanes, left, size + before.count_ones(), wanted)
  }

  while left != 0 {
    invariant closes_to(lanes, left, size + left.count_ones(), wanted)

    spec (lanes_before, before) = (lanes, left)
    close_first_gap(edit lanes, edit left)
    proof gap_is_closed(lanes_before, before, lanes, left, size + before.count_ones(), wanted)
  }

  proof all_are_kept(lanes, 0, size)
  Padded { lanes, size }
}

inline fn close_first_gap(edit lanes: Vector, edit gaps: u64) {
  claim is_closed(old lanes, old gaps, lanes, gaps)

  proof first_gap_bits(gaps)
  lanes = where_set(gaps | (0 -% gaps), moved_down(lanes), lanes)
  gaps = masks.clear_first_set_bit(gaps) >> 1
}

inline fn moved_up(lanes: Vector) -> Vector {
  claim every k in 0..64 { result[k] == byte_at(lanes, k - 1) }

  var moved = [u8(0); 64]
  for k in 0..64 {
    moved[k] = if k == 0 { 0 } else { lanes[k - 1] }
  }

  moved
}

inline fn moved_down(lanes: Vector) -> Vector {
  claim every k in 0..64 { result[k] == lanes[min(k + 1, 63)] }

  var moved = [u8(0); 64]
  for k in 0..64 { moved[k] = lanes[min(k + 1, 63)] }
  moved
}

inline fn where_set(mask: u64, chosen: Vector, otherwise: Vector) -> Vector {
  claim every k in 0..64 {
    result[k] == if has_bit(mask, k) { chosen[k] } else { otherwise[k] }
  }

  var lanes = [u8(0); 64]
  for k in 0..64 {
    lanes[k] = if ((mask >> k) & 1) != 0 { chosen[k] } else { otherwise[k] }
  }

  lanes
}
