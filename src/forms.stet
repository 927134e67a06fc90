// Says what a name's folded form is, for the claims. None of this is built.
//
// A name is folded in two steps. The first folds each letter with its accents, which gives the
// name's *folded letters*. letter_reader.stet describes their bytes. Under Turkish rules, the
// second lowers the I's of the extension. The result is the name's *folded form*, and two names are
// equal when their forms are.

import ./tables { Accent, Letter, Piece, Tables, class_above, dot_above, dotless_i }
import ./words { byte_of, lowered }

// Under Turkish rules, this is the last step in folding a name.
pub spec fn with_extension_lowered(letters: [u8]) -> [u8] {
  if has_extension(letters) { with_i_lowered_after_last_stop(letters) } else { letters }
}

pub spec fn has_extension(letters: [u8]) -> Bool { last_stop(letters) > 0 }

// Where the last "." is, or -1.
pub spec fn last_stop(letters: [u8]) -> Int {
  opaque

  claim -1 <= result < letters.size and (result < 0 or letters[result] == '.')
  claim every k in 0..letters.size { k <= result or letters[k] != '.' }

  letters.find_last_where(byte => byte == '.') else -1
}

// Lowers each I that has no "." after it.
pub spec fn with_i_lowered_after_last_stop(letters: [u8]) -> [u8] {
  opaque

  claim result.size == letters.size
  claim every k in 0..letters.size {
    result[k] == if letters[k] == 'I' and k > last_stop(letters) { 'i' } else { letters[k] }
  }

  range_list(0, letters.size)
    .map(k => if letters[k] == 'I' and k > last_stop(letters) { 'i' } else { letters[k] })
}

// The folded letters of name[at..].
pub spec fn letters_from(name: [u8], at: Int, tables: Tables, is_turkish: Bool) -> [u8] {
  opaque

  decreases name.size - at

  if not (0 <= at < name.size) { return [] }
  if name[at] < 0x80 and not (is_turkish and name[at] is 'I' | 'i') {
    return [lowered(name[at], false)] + letters_from(name, at + 1, tables, is_turkish)
  }

  if not utf8_whole(name, at) {
    return [u8(0xff), name[at]] + letters_from(name, at + 1, tables, is_turkish)
  }

  next = at + utf8_width(name[at])
  letter = letter_at(name, at, tables)
    else return as_written(name[at..next]) + letters_from(name, next, tables, is_turkish)

  end = accents_end(name, next, tables)
  letter_form(letter, accents_in(name, at, end, tables), is_turkish)
    + letters_from(name, end, tables, is_turkish)
}

// The form of a character that isn't in the tables.
pub spec fn as_written(utf8: [u8]) -> [u8] {
  if utf8.size > 0 and utf8[0] == 0xcc { utf8[1..] } else { utf8 }
}

// The form of a letter with all of its accents, both built in and typed after it.
pub spec fn letter_form(letter: Letter, accents: [Accent], is_turkish: Bool) -> [u8] {
  if is_turkish and letter.is_any_i() {
    is_dotless = letter.is_dotless_i and first_above_in(accents) is none
    if is_dotless and accents.size > 0 { return bytes_of(dotless_i) + in_order(accents, 0, true) }
    [if is_dotless { u8('I') } else { u8('i') }] + in_order(accents, 0, true)
  } else {
    bytes_of(letter.base) + in_order(accents, 0, false)
  }
}

pub spec fn first_above_in(accents: [Accent]) -> Accent? {
  decreases accents.size

  if accents.size == 0 { return none }
  if accents[0].class == class_above { some(accents[0]) } else { first_above_in(accents[1..]) }
}

// The accents of this class, and then of each higher one. With `drops_dots`, the dots that come
// before any other accent above are left out.
pub spec fn in_order(accents: [Accent], class: Int, drops_dots: Bool) -> [u8] {
  opaque

  decreases 256 - class

  if class >= 256 { return [] }
  of_class(accents, class, drops_dots and class == class_above)
    + in_order(accents, class + 1, drops_dots)
}

pub spec fn of_class(accents: [Accent], class: Int, drops_dots: Bool) -> [u8] {
  decreases accents.size

  if accents.size == 0 { return [] }
  if accents[0].class != class { return of_class(accents[1..], class, drops_dots) }
  if drops_dots and accents[0] == dot_above { return of_class(accents[1..], class, true) }
  bytes_of(accents[0].piece) + of_class(accents[1..], class, false)
}

// Where the combining accents that start at `at` end.
pub spec fn accents_end(name: [u8], at: Int, tables: Tables) -> Int {
  decreases name.size - at
  claim at <= result and (result == at or result <= name.size)

  mark = letter_at(name, at, tables) else return at
  if mark.base.size > 0 { at } else { accents_end(name, at + utf8_width(name[at]), tables) }
}

// Whether the first accent above, of the combining accents that start at `at`, is a dot.
pub spec fn starts_dots(name: [u8], at: Int, tables: Tables) -> Bool {
  first_above_in(accents_in(name, at, accents_end(name, at, tables), tables)) == dot_above
}

// The accents of the characters in name[at..end], as they were typed.
pub spec fn accents_in(name: [u8], at: Int, end: Int, tables: Tables) -> [Accent] {
  decreases end - at

  if at >= end { return [] }
  letter = letter_at(name, at, tables) else return []
  own_accents(letter) + accents_in(name, at + utf8_width(name[at]), end, tables)
}

pub spec fn own_accents(letter: Letter) -> [Accent] { letter.accents[..letter.accent_count] }

pub spec fn letter_at(name: [u8], at: Int, tables: Tables) -> Letter? {
  if 0 <= at < name.size and utf8_whole(name, at) { tables.entry(code_at(name, at)) } else { none }
}

// The code point of a whole UTF-8 character.
pub spec fn code_at(name: [u8], at: Int) -> Int {
  require 0 <= at < name.size and utf8_whole(name, at)

  lead = Int(name[at])
  if lead < 0x80 { return lead }
  second = Int(name[at + 1]) - 0x80
  if lead < 0xe0 { return (lead - 0xc0) * 0x40 + second }
  third = Int(name[at + 2]) - 0x80
  if lead < 0xf0 { return (lead - 0xe0) * 0x1000 + second * 0x40 + third }
  (lead - 0xf0) * 0x4_0000 + second * 0x1000 + third * 0x40 + Int(name[at + 3]) - 0x80
}

pub spec fn bytes_of(piece: Piece) -> [u8] {
  opaque

  claim result.size == piece.size
  claim every k in 0..piece.size { result[k] == byte_of(piece.word, k) }

  range_list(0, piece.size).map(k => byte_of(piece.word, k))
}

// The bytes of its word past its size are zero.
pub spec fn is_clean(piece: Piece) -> Bool {
  piece.size == 8 or piece.word >> (8 * piece.size) == 0
}

pub proof fn classes_are_skipped(accents: [Accent], class: Int, next: Int, drops_dots: Bool) {
  require class <= next <= 256
  require every accent in accents { not (class <= accent.class < next) }
  decreases next - class
  claim in_order(accents, class, drops_dots) == in_order(accents, next, drops_dots)

  if class < next {
    class_is_absent(accents, class, drops_dots and class == class_above)
    classes_are_skipped(accents, class + 1, next, drops_dots)
  }
}

pub proof fn class_is_absent(accents: [Accent], class: Int, drops_dots: Bool) {
  require every accent in accents { accent.class != class }
  claim of_class(accents, class, drops_dots) == []
}

pub proof fn dot_is_behind(accents: [Accent], class: Int) {
  require class > class_above
  decreases 256 - class
  claim in_order(accents, class, true) == in_order(accents, class, false)

  if class < 256 { dot_is_behind(accents, class + 1) }
}

pub proof fn first_above_of_join(a: [Accent], b: [Accent]) {
  decreases a.size
  claim first_above_in(a + b) == (first_above_in(a) else first_above_in(b))

  if a.size > 0 { first_above_of_join(a[1..], b) }
}

pub spec fn is_sorted(accents: [Accent]) -> Bool {
  every j in 0..accents.size {
    every i in 0..j { accents[i].class <= accents[j].class }
  }
}

// Accents that are already in order of class are written as they stand.
pub proof fn lowest_comes_first(accents: [Accent], drops_dots: Bool) {
  require accents.size > 0 and is_sorted(accents)
  claim in_order(accents, 0, drops_dots)
    == if drops_dots and accents[0] == dot_above {
      in_order(accents[1..], 0, true)
    } else {
      bytes_of(accents[0].piece)
        + in_order(accents[1..], 0, drops_dots and accents[0].class != class_above)
    }

  class = Int(accents[0].class)
  classes_are_skipped(accents, 0, class, drops_dots)
  classes_are_skipped(accents[1..], 0, class, drops_dots)
  classes_are_skipped(accents[1..], 0, class, false)
  if class == class_above { dot_is_behind(accents[1..], class + 1) }
}

pub proof fn zeros_are_clean(piece: Piece) {
  claim is_clean(piece) == every k in 0..8 { k < piece.size or byte_of(piece.word, k) == 0 } by bits
}

// Plain letters are just lowered, unless the last is a Turkish I that an accent follows, or a
// Turkish i that a dot does.
pub proof fn plain_letters_are_lowered(
  name: [u8],
  at: Int,
  end: Int,
  tables: Tables,
  is_turkish: Bool,
) {
  require 0 <= at <= end <= name.size
  require every k in at..end { name[k] < 0x80 }
  require if at < end and is_turkish and name[end - 1] == 'I' {
    accents_end(name, end, tables) == end
  }

  require if at < end and is_turkish and name[end - 1] == 'i' { not starts_dots(name, end, tables) }
  decreases end - at
  claim letters_from(name, at, tables, is_turkish)
    == name[at..end].map(byte => lowered(byte, is_turkish))
      + letters_from(name, end, tables, is_turkish)

  if at < end {
    plain_letters_are_lowered(name, at + 1, end, tables, is_turkish)
    plain_letter_is_lowered(name, at, tables, is_turkish)
  }
}

pub proof fn plain_letter_is_lowered(name: [u8], at: Int, tables: Tables, is_turkish: Bool) {
  require 0 <= at < name.size and name[at] < 0x80
  require if is_turkish and name[at] == 'I' { accents_end(name, at + 1, tables) == at + 1 }
  require if is_turkish and name[at] == 'i' { not starts_dots(name, at + 1, tables) }
  claim letters_from(name, at, tables, is_turkish)
    == [lowered(name[at], is_turkish)] + letters_from(name, at + 1, tables, is_turkish)

  if is_turkish and name[at] == 'I' {
    accents = accents_in(name, at, at + 1, tables)
    classes_are_skipped(accents, 0, 256, true)
  } else if is_turkish and name[at] == 'i' {
    end = accents_end(name, at + 1, tables)
    accents = accents_in(name, at + 1, end, tables)
    no_dot_is_dropped(accents, 0)
    accents_come_first(name, at + 1, tables)
  }
}

// Accents that aren't read with a letter are put in order all the same.
proof fn accents_come_first(name: [u8], at: Int, tables: Tables) {
  spec end = accents_end(name, at, tables)

  claim letters_from(name, at, tables, true)
    == in_order(accents_in(name, at, end, tables), 0, false) + letters_from(name, end, tables, true)

  if end == at {
    classes_are_skipped(accents_in(name, at, end, tables), 0, 256, false)
  }
}

proof fn no_dot_is_dropped(accents: [Accent], class: Int) {
  require first_above_in(accents) != dot_above
  decreases 256 - class
  claim in_order(accents, class, true) == in_order(accents, class, false)

  if class == class_above { no_dot_is_above(accents) }
  if class < 256 { no_dot_is_dropped(accents, class + 1) }
}

proof fn no_dot_is_above(accents: [Accent]) {
  require first_above_in(accents) != dot_above
  decreases accents.size
  claim of_class(accents, class_above, true) == of_class(accents, class_above, false)

  if accents.size > 0 and accents[0].class != class_above { no_dot_is_above(accents[1..]) }
}

// A dot among the accents at `at` shows in its last byte, which comes before the next plain one.
pub proof fn dots_show(name: [u8], at: Int, end: Int, tables: Tables) {
  require 0 <= at <= end <= name.size and (end == name.size or name[end] < 0x80)
  require every k in at..end { not tables.may_end_dot(name[k]) }
  decreases end - at
  claim not starts_dots(name, at, tables)

  mark = letter_at(name, at, tables) else return
  if mark.base.size > 0 { return }
  next = at + utf8_width(name[at])
  dots_show(name, next, end, tables)
  first_above_of_join(
    own_accents(mark),
    accents_in(name, next, accents_end(name, next, tables), tables),
  )
}

// Under Turkish rules, an I or i with a combining dot and no other accent is an i.
pub proof fn dotted_i_is_i(name: [u8], at: Int, tables: Tables) {
  require 0 <= at and at + 3 <= name.size and accents_end(name, at + 3, tables) == at + 3
  require name[at] is 'I' | 'i' and name[at + 1] == 0xcc and name[at + 2] == 0x87
  claim letters_from(name, at, tables, true) == [u8('i')] + letters_from(name, at + 3, tables, true)

  accents = accents_in(name, at, at + 3, tables)
  lowest_comes_first(accents, true)
  classes_are_skipped(accents[1..], 0, 256, true)
}

pub proof fn first_accent_shows(accents: [Accent], class: Int) {
  require accents.size > 0 and accents[0].piece.size > 0 and class <= accents[0].class
  decreases 256 - class
  claim in_order(accents, class, false).size > 0

  if class < accents[0].class { first_accent_shows(accents, class + 1) }
}

// A character has a base and at most three accents, of at most eight bytes each.
pub proof fn form_is_bounded(name: [u8], at: Int, tables: Tables, is_turkish: Bool) {
  require 0 <= at <= name.size
  decreases name.size - at
  claim letters_from(name, at, tables, is_turkish).size <= 32 * (name.size - at)

  if at == name.size { return }
  form_is_bounded(name, at + 1, tables, is_turkish)
  if not utf8_whole(name, at) { return }
  next = at + utf8_width(name[at])
  end = accents_end(name, next, tables)
  form_is_bounded(name, next, tables, is_turkish)
  form_is_bounded(name, end, tables, is_turkish)
  accents_are_bounded(name, at, end, tables)
  order_is_bounded(accents_in(name, at, end, tables), 0, false)
}

proof fn accents_are_bounded(name: [u8], at: Int, end: Int, tables: Tables) {
  decreases end - at
  claim accents_in(name, at, end, tables).size <= 3 * max(end - at, 0)

  if at < end and letter_at(name, at, tables) is not none {
    accents_are_bounded(name, at + utf8_width(name[at]), end, tables)
  }
}

spec fn count_from(accents: [Accent], class: Int) -> Int {
  decreases accents.size
  claim 0 <= result <= accents.size

  if accents.size == 0 {
    0
  } else {
    Int(accents[0].class >= class) + count_from(accents[1..], class)
  }
}

proof fn order_is_bounded(accents: [Accent], class: Int, drops_dots: Bool) {
  decreases 256 - class
  claim in_order(accents, class, drops_dots).size <= 8 * count_from(accents, class)

  if class < 256 {
    order_is_bounded(accents, class + 1, drops_dots)
    class_is_bounded(accents, class, drops_dots and class == class_above)
  }
}

proof fn class_is_bounded(accents: [Accent], class: Int, drops_dots: Bool) {
  decreases accents.size
  claim of_class(accents, class, drops_dots).size
    <= 8 * (count_from(accents, class) - count_from(accents, class + 1))

  if accents.size > 0 {
    class_is_bounded(accents[1..], class, drops_dots)
    class_is_bounded(accents[1..], class, false)
  }
}

pub proof fn last_stop_of_join(a: [u8], b: [u8]) {
  claim last_stop(a + b) == if last_stop(b) >= 0 { a.size + last_stop(b) } else { last_stop(a) }

  prove if last_stop(b) >= 0 { (a + b)[a.size + last_stop(b)] == '.' }
}

pub proof fn accents_hide_no_stop(name: [u8], at: Int, end: Int, tables: Tables) {
  decreases end - at
  claim every accent in accents_in(name, at, end, tables) { accent.piece.has_no_stop() }

  if at < end and letter_at(name, at, tables) is not none {
    accents_hide_no_stop(name, at + utf8_width(name[at]), end, tables)
  }
}

pub proof fn order_has_no_stop(accents: [Accent], class: Int, drops_dots: Bool) {
  require every accent in accents { accent.piece.has_no_stop() }
  decreases 256 - class
  claim every byte in in_order(accents, class, drops_dots) { byte != '.' }

  if class < 256 {
    class_has_no_stop(accents, class, drops_dots and class == class_above)
    order_has_no_stop(accents, class + 1, drops_dots)
  }
}

pub proof fn class_has_no_stop(accents: [Accent], class: Int, drops_dots: Bool) {
  require every accent in accents { accent.piece.has_no_stop() }
  decreases accents.size
  claim every byte in of_class(accents, class, drops_dots) { byte != '.' }

  if accents.size > 0 {
    class_has_no_stop(accents[1..], class, drops_dots)
    class_has_no_stop(accents[1..], class, false)
  }
}
