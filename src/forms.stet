// Says what a name's folded form is, for the claims. None of this is built.
//
// A name is folded in two steps. The first folds each letter with its accents, which gives the
// name's *folded letters*. letter_reader.stet describes their bytes. Under Turkish rules, the
// second lowers the I's of the extension. The result is the name's *folded form*, and two names are
// equal when their forms are.

part proofs/forms

import ./matching { Rules }
import ./tables { Accent, Letter, Piece, Tables, class_above, dot_above, dotless_i }
import ./words { byte_of, lowered }

// Two names are equal under some rules when they have the same form under them.
pub spec fn form(name: [u8], rules: Rules, tables: Tables) -> [u8] {
  if rules is :exact { name } else { form_after(name, 0, tables, rules is :turkish) }
}

// The part of a name's form that comes from name[at..].
pub spec fn form_after(name: [u8], at: Int, tables: Tables, is_turkish: Bool) -> [u8] {
  letters = letters_from(name, at, tables, is_turkish)
  if is_turkish and has_extension(letters_from(name, 0, tables, true)) {
    with_i_lowered_after_last_stop(letters)
  } else {
    letters
  }
}

// Under Turkish rules, this is the last step in folding a name.
pub spec fn with_extension_lowered(letters: [u8]) -> [u8] {
  if has_extension(letters) { with_i_lowered_after_last_stop(letters) } else { letters }
}

pub spec fn has_extension(letters: [u8]) -> Bool { last_stop(letters) > 0 }

// Where the last "." is, or -1.
pub spec fn last_stop(letters: [u8]) -> Int {
  opaque

  claim -1 <= result < letters.size and (result < 0 or letters[result] == '.')
  claim every k in 0..letters.size { k <= result or letters[k] != '.' }

  letters.find_last_where(byte => byte == '.') else -1
}

// Lowers each I that has no "." after it.
pub spec fn with_i_lowered_after_last_stop(letters: [u8]) -> [u8] {
  opaque

  claim result.size == letters.size
  claim every k in 0..letters.size {
    result[k] == if letters[k] == 'I' and k > last_stop(letters) { 'i' } else { letters[k] }
  }

  range_list(0, letters.size)
    .map(k => if letters[k] == 'I' and k > last_stop(letters) { 'i' } else { letters[k] })
}

// The folded letters of name[at..].
pub spec fn letters_from(name: [u8], at: Int, tables: Tables, is_turkish: Bool) -> [u8] {
  opaque

  decreases name.size - at

  if not (0 <= at < name.size) { return [] }
  if name[at] < 0x80 and not (is_turkish and name[at] is 'I' | 'i') {
    return [lowered(name[at], false)] + letters_from(name, at + 1, tables, is_turkish)
  }

  if not utf8_whole(name, at) {
    return [u8(0xff), name[at]] + letters_from(name, at + 1, tables, is_turkish)
  }

  next = at + utf8_width(name[at])
  letter = letter_at(name, at, tables)
    else return as_written(name[at..next]) + letters_from(name, next, tables, is_turkish)

  end = accents_end(name, next, tables)
  letter_form(letter, accents_in(name, at, end, tables), is_turkish)
    + letters_from(name, end, tables, is_turkish)
}

// The form of a character that isn't in the tables.
pub spec fn as_written(utf8: [u8]) -> [u8] {
  if utf8.size > 0 and utf8[0] == 0xcc { utf8[1..] } else { utf8 }
}

// The form of a letter with all of its accents, both built in and typed after it.
pub spec fn letter_form(letter: Letter, accents: [Accent], is_turkish: Bool) -> [u8] {
  if is_turkish and letter.is_any_i() {
    is_dotless = letter.is_dotless_i and first_above_in(accents) is none
    if is_dotless and accents.size > 0 { return bytes_of(dotless_i) + in_order(accents, 0, true) }
    [if is_dotless { u8('I') } else { u8('i') }] + in_order(accents, 0, true)
  } else {
    bytes_of(letter.base) + in_order(accents, 0, false)
  }
}

pub spec fn first_above_in(accents: [Accent]) -> Accent? {
  decreases accents.size

  if accents.size == 0 { return none }
  if accents[0].class == class_above { some(accents[0]) } else { first_above_in(accents[1..]) }
}

// The accents of this class, and then of each higher one. With `drops_dots`, the dots that come
// before any other accent above are left out.
pub spec fn in_order(accents: [Accent], class: Int, drops_dots: Bool) -> [u8] {
  opaque

  decreases 256 - class

  if class >= 256 { return [] }
  of_class(accents, class, drops_dots and class == class_above)
    + in_order(accents, class + 1, drops_dots)
}

pub spec fn of_class(accents: [Accent], class: Int, drops_dots: Bool) -> [u8] {
  decreases accents.size

  if accents.size == 0 { return [] }
  if accents[0].class != class { return of_class(accents[1..], class, drops_dots) }
  if drops_dots and accents[0] == dot_above { return of_class(accents[1..], class, true) }
  bytes_of(accents[0].piece) + of_class(accents[1..], class, false)
}

// Where the combining accents that start at `at` end.
pub spec fn accents_end(name: [u8], at: Int, tables: Tables) -> Int {
  decreases name.size - at
  claim at <= result and (result == at or result <= name.size)

  mark = letter_at(name, at, tables) else return at
  if mark.base.size > 0 { at } else { accents_end(name, at + utf8_width(name[at]), tables) }
}

// Whether the first accent above, of the combining accents that start at `at`, is a dot.
pub spec fn starts_dots(name: [u8], at: Int, tables: Tables) -> Bool {
  first_above_in(accents_in(name, at, accents_end(name, at, tables), tables)) == dot_above
}

// The accents of the characters in name[at..end], as they were typed.
pub spec fn accents_in(name: [u8], at: Int, end: Int, tables: Tables) -> [Accent] {
  decreases end - at

  if at >= end { return [] }
  letter = letter_at(name, at, tables) else return []
  own_accents(letter) + accents_in(name, at + utf8_width(name[at]), end, tables)
}

pub spec fn own_accents(letter: Letter) -> [Accent] { letter.accents[..letter.accent_count] }

pub spec fn letter_at(name: [u8], at: Int, tables: Tables) -> Letter? {
  if 0 <= at < name.size and utf8_whole(name, at) { tables.entry(code_at(name, at)) } else { none }
}

// The code point of a whole UTF-8 character.
pub spec fn code_at(name: [u8], at: Int) -> Int {
  require 0 <= at < name.size and utf8_whole(name, at)

  lead = Int(name[at])
  if lead < 0x80 { return lead }
  second = Int(name[at + 1]) - 0x80
  if lead < 0xe0 { return (lead - 0xc0) * 0x40 + second }
  third = Int(name[at + 2]) - 0x80
  if lead < 0xf0 { return (lead - 0xe0) * 0x1000 + second * 0x40 + third }
  (lead - 0xf0) * 0x4_0000 + second * 0x1000 + third * 0x40 + Int(name[at + 3]) - 0x80
}

pub spec fn bytes_of(piece: Piece) -> [u8] {
  opaque

  claim result.size == piece.size
  claim every k in 0..piece.size { result[k] == byte_of(piece.word, k) }

  range_list(0, piece.size).map(k => byte_of(piece.word, k))
}

// The bytes of its word past its size are zero.
pub spec fn is_clean(piece: Piece) -> Bool {
  piece.size == 8 or piece.word >> (8 * piece.size) == 0
}

pub spec fn is_sorted(accents: [Accent]) -> Bool {
  every j in 0..accents.size {
    every i in 0..j { accents[i].class <= accents[j].class }
  }
}
