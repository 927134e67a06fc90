// Why a vector folds a name correctly: what each lane holds, and what closing the gaps leaves.

part of vectors

spec fn slot_at(typed: Vector, k: Int) -> Int { slot_of(byte_at(typed, k), byte_at(typed, k + 1)) }

// A high byte is half of a character that has a shortcut.
spec fn is_paired(typed: Vector, k: Int, shortcuts: Shortcuts) -> Bool {
  byte = byte_at(typed, k)
  if byte >= 0xc0 {
    0x80 <= byte_at(typed, k + 1) < 0xc0 and shortcuts.leads[slot_at(typed, k)] == byte
  } else {
    byte < 0x80 or byte_at(typed, k - 1) >= 0xc0
  }
}

// An accent is on a plain letter, and one on a Turkish I is the dot.
spec fn is_simple_accent(typed: Vector, k: Int, shortcuts: Shortcuts) -> Bool {
  if byte_at(typed, k) == accent_lead {
    byte_at(typed, k - 1) < 0x80
      and (not is_accented_i(typed, k - 1, shortcuts) or byte_at(typed, k + 1) == 0x87)
  }
}

// A Turkish I with any accent, or a Turkish i with the dot.
spec fn is_accented_i(typed: Vector, k: Int, shortcuts: Shortcuts) -> Bool {
  shortcuts.is_turkish()
    and byte_at(typed, k + 1) == accent_lead
    and (byte_at(typed, k) == 'I' or (byte_at(typed, k) == 'i' and byte_at(typed, k + 2) == 0x87))
}

pub spec fn fits(typed: Vector, shortcuts: Shortcuts) -> Bool {
  every k in 0..64 {
    is_paired(typed, k, shortcuts) and is_simple_accent(typed, k, shortcuts)
  }
}

spec fn looked_up(typed: Vector, k: Int, shortcuts: Shortcuts) -> u8 {
  byte = byte_at(typed, k)
  if byte < 0x80 { return lowered(byte, shortcuts.is_turkish()) }
  if byte >= 0xc0 {
    shortcuts.firsts[slot_at(typed, k)]
  } else {
    shortcuts.seconds[slot_at(typed, k - 1)]
  }
}

// What one typed byte becomes, which may be `nothing`.
spec fn lane(typed: Vector, k: Int, shortcuts: Shortcuts) -> u8 {
  if is_accented_i(typed, k, shortcuts) { return 'i' }
  if is_accented_i(typed, k - 2, shortcuts) { nothing } else { looked_up(typed, k, shortcuts) }
}

pub spec fn unless_nothing(byte: u8) -> [u8] {
  if byte == nothing { [] } else { [byte] }
}

pub spec fn lanes_from(typed: Vector, at: Int, end: Int, shortcuts: Shortcuts) -> [u8] {
  opaque

  decreases end - at

  if at >= end { return [] }
  unless_nothing(lane(typed, at, shortcuts)) + lanes_from(typed, at + 1, end, shortcuts)
}

spec fn is_lane(lanes: Vector, gaps: u64, k: Int, byte: u8) -> Bool {
  has_bit(gaps, k) == (byte == nothing) and (byte == nothing or byte_at(lanes, k) == byte)
}

// The bytes of lanes[at..end] that aren't gaps.
spec fn kept(lanes: Vector, gaps: u64, at: Int, end: Int) -> [u8] {
  decreases end - at

  if at >= end { return [] }
  rest = kept(lanes, gaps, at + 1, end)
  if has_bit(gaps, at) { rest } else { [byte_at(lanes, at)] + rest }
}

spec fn is_clear_from(lanes: Vector, gaps: u64, end: Int) -> Bool {
  0 <= end <= max_size and every k in 0..64 { k < end or (lanes[k] == 0 and not has_bit(gaps, k)) }
}

spec fn closes_to(lanes: Vector, gaps: u64, end: Int, wanted: [u8]) -> Bool {
  is_clear_from(lanes, gaps, end) and kept(lanes, gaps, 0, end) == wanted
}

spec fn is_closed(lanes: Vector, gaps: u64, next: Vector, left: u64) -> Bool {
  first = gaps.trailing_zeros()
  left.count_ones() == gaps.count_ones() - Int(gaps != 0) and every k in 0..64 {
    next[k] == lanes[if k < first { k } else { min(k + 1, 63) }]
      and has_bit(left, k) == (k >= first and has_bit(gaps, k + 1))
  }
}

proof fn first_gap_bits(gaps: u64) {
  spec left = masks.clear_first_set_bit(gaps) >> 1

  claim every k in 0..64 {
    has_bit(gaps | (0 -% gaps), k) == (k >= gaps.trailing_zeros())
  } by bits

  claim every k in 0..64 {
    has_bit(left, k) == (k >= gaps.trailing_zeros() and has_bit(gaps, k + 1))
  } by bits

  claim left.count_ones() == gaps.count_ones() - Int(gaps != 0) by bits
}

proof fn gap_is_closed(lanes: Vector, gaps: u64, next: Vector, left: u64, end: Int, wanted: [u8]) {
  require closes_to(lanes, gaps, end, wanted) and is_closed(lanes, gaps, next, left)
  claim closes_to(next, left, end - Int(gaps != 0), wanted)

  first = gaps.trailing_zeros()
  if gaps == 0 {
    prove next == lanes and left == 0
  } else {
    rest_is_kept(lanes, gaps, next, left, first, 0, end)
  }
}

proof fn rest_is_kept(
  lanes: Vector,
  gaps: u64,
  next: Vector,
  left: u64,
  first: Int,
  at: Int,
  end: Int,
) {
  require 0 <= first < end <= max_size and has_bit(gaps, first) and 0 <= at < end
  require every k in 0..end - 1 {
    from = if k < first { k } else { k + 1 }
    next[k] == lanes[from] and has_bit(left, k) == has_bit(gaps, from)
  }

  decreases end - at
  claim kept(next, left, at, end - 1)
    == kept(lanes, gaps, if at <= first { at } else { at + 1 }, end)

  if at + 1 < end { rest_is_kept(lanes, gaps, next, left, first, at + 1, end) }
}

proof fn all_are_kept(lanes: Vector, at: Int, end: Int) {
  require 0 <= at <= end <= 64
  decreases end - at
  claim kept(lanes, 0, at, end) == lanes[at..end]

  if at < end { all_are_kept(lanes, at + 1, end) }
}

proof fn lanes_are_kept(
  typed: Vector,
  lanes: Vector,
  gaps: u64,
  at: Int,
  end: Int,
  shortcuts: Shortcuts,
) {
  require 0 <= at and end <= 64
  require every k in 0..64 { is_lane(lanes, gaps, k, lane(typed, k, shortcuts)) }
  decreases end - at
  claim kept(lanes, gaps, at, end) == lanes_from(typed, at, end, shortcuts)

  if at < end { lanes_are_kept(typed, lanes, gaps, at + 1, end, shortcuts) }
}

proof fn last_stop_is_last_bit(letters: Padded, stops: u64, capitals: u64) {
  spec last = stops.bit_width() - 1

  require every k in 0..64 { has_bit(stops, k) == (letters.lanes[k] == '.') }
  require every k in 0..64 { has_bit(capitals, k) == (letters.lanes[k] == 'I') }

  claim if letters.is_padded() { forms.last_stop(letters.bytes()) == last }
  claim (stops <= 1) == (last <= 0)
  claim if capitals <= stops {
    every k in 0..64 { k <= last or letters.lanes[k] != 'I' }
  }

  prove (stops == 0 or has_bit(stops, last))
    and every k in 0..64 { k <= last or not has_bit(stops, k) } by bits
  prove if capitals <= stops {
    every k in 0..64 { k <= last or not has_bit(capitals, k) }
  } by bits
}

// The lanes of a name that fits, from the start of any of its characters, give its folded letters.
pub proof fn lanes_are_letters(
  typed: Padded,
  name: [u8],
  at: Int,
  tables: Tables,
  is_turkish: Bool,
) {
  spec shortcuts = tables.shortcuts_for(is_turkish)

  require typed.holds(name) and fits(typed.lanes, shortcuts)
  require 0 <= at <= name.size and not (0x80 <= typed.lanes[at] < 0xc0)
  require not is_accented_i(typed.lanes, at - 1, shortcuts)
  decreases name.size - at

  claim lanes_from(typed.lanes, at, name.size, shortcuts)
    == letters_from(name, at, tables, is_turkish)

  lanes = typed.lanes
  if at == name.size { return }

  next = at + if is_accented_i(lanes, at, shortcuts) { 3 } else if lanes[at] < 0x80 { 1 } else { 2 }
  step_is_form(typed, name, at, next, tables, is_turkish)
  lanes_are_letters(typed, name, next, tables, is_turkish)
}

proof fn step_is_form(
  typed: Padded,
  name: [u8],
  at: Int,
  next: Int,
  tables: Tables,
  is_turkish: Bool,
) {
  spec shortcuts = tables.shortcuts_for(is_turkish)
  spec lanes = typed.lanes

  require typed.holds(name) and fits(lanes, shortcuts)
  require 0 <= at < name.size and not (0x80 <= lanes[at] < 0xc0)
  require not is_accented_i(lanes, at - 1, shortcuts)
  require next
    == at + if is_accented_i(lanes, at, shortcuts) { 3 } else if lanes[at] < 0x80 { 1 } else { 2 }

  claim next <= name.size
    and not (0x80 <= lanes[next] < 0xc0)
    and not is_accented_i(lanes, next - 1, shortcuts)
  claim if lanes_from(lanes, next, name.size, shortcuts)
      == letters_from(name, next, tables, is_turkish) {
    lanes_from(lanes, at, name.size, shortcuts) == letters_from(name, at, tables, is_turkish)
  }

  tables.shortcuts_are_sound(is_turkish, 0, 0)
  prove is_paired(lanes, at, shortcuts) and is_paired(lanes, at + 1, shortcuts)
  prove next <= name.size
  prove is_paired(lanes, next, shortcuts) and is_simple_accent(lanes, next, shortcuts)
  prove not is_accented_i(lanes, at - 2, shortcuts)
  if lanes[next] != accent_lead { no_accent_follows(typed, name, next, tables, is_turkish) }
  unfold lanes_from(lanes, at, name.size, shortcuts)
  if is_accented_i(lanes, at, shortcuts) {
    prove is_simple_accent(lanes, at + 1, shortcuts)
      and name[at + 1] == accent_lead
      and name[at + 2] == 0x87
    tables.shortcuts_are_sound(is_turkish, accent_lead, 0x87)
    forms.dotted_i_is_i(name, at, tables)
    unfold lanes_from(lanes, at + 1, name.size, shortcuts)
    unfold lanes_from(lanes, at + 2, name.size, shortcuts)
  } else if lanes[at] < 0x80 {
    if is_turkish and lanes[at] == 'i' and lanes[next] == accent_lead {
      no_dot_follows(typed, name, next, tables)
    }

    forms.plain_letter_is_lowered(name, at, tables, is_turkish)
  } else {
    prove name[at] == lanes[at] and name[at + 1] == lanes[at + 1]
    tables.shortcuts_are_sound(is_turkish, name[at], name[at + 1])
    prove utf8_whole(name, at)
    prove name[at..at + 2] == [name[at], name[at + 1]]

    unfold letters_from(name, at, tables, is_turkish)
  }
}

proof fn no_dot_follows(typed: Padded, name: [u8], at: Int, tables: Tables) {
  spec shortcuts = tables.shortcuts_for(true)

  require typed.holds(name) and fits(typed.lanes, shortcuts)
  require 0 <= at < name.size and typed.lanes[at] == accent_lead and typed.lanes[at + 1] != 0x87

  claim not forms.starts_dots(name, at, tables)

  tables.shortcuts_are_sound(true, name[at], name[at + 1])
  no_accent_follows(typed, name, at + 2, tables, true)
}

proof fn no_accent_follows(typed: Padded, name: [u8], at: Int, tables: Tables, is_turkish: Bool) {
  require typed.holds(name) and 0 <= at <= name.size and typed.lanes[at] != accent_lead
  require is_paired(typed.lanes, at, tables.shortcuts_for(is_turkish))
  claim accents_end(name, at, tables) == at

  if typed.lanes[at] >= 0xc0 {
    tables.shortcuts_are_sound(is_turkish, typed.lanes[at], typed.lanes[at + 1])
  }
}
