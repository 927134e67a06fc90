// Compares and hashes names by their folded forms.

import ./folded { Reader }
import ./forms { bytes_of, form_from, is_clean }
import ./hashing { Hasher, Keys }
import ./rows { Padded }
import ./tables { Piece, Tables }
import ./words { byte_of, lowered }

// `exact` compares bytes. The other two ignore case and how an accent was typed, and differ only in
// their I's: English pairs I with i, and Turkish pairs I with ı and İ with i.
pub type Rules = exact | english | turkish

// Two names are equal under some rules when they have the same form under them.
pub spec fn form(name: [u8], rules: Rules, tables: Tables) -> [u8] {
  if rules is :exact { name } else { form_from(name, 0, tables, rules is :turkish) }
}

pub simd fn same(a: [u8], b: [u8], rules: Rules, tables: Tables) -> Bool {
  claim never allocates
  claim result == (form(a, rules, tables) == form(b, rules, tables))

  if (a.size | b.size) <= rows.max_size {
    (a_typed, b_typed) = (rows.load(a), rows.load(b))
    if rows.are_equal(a_typed, b_typed) { return true }
    if rules is :exact { return false }
    shortcuts = tables.shortcuts_for(rules is :turkish)
    if (rows.high_bytes(a_typed) | rows.high_bytes(b_typed)) == 0 {
      proof plain_row_is_lowered(a_typed, tables, rules is :turkish)
      proof plain_row_is_lowered(b_typed, tables, rules is :turkish)
      return rows.are_equal(rows.lower(a_typed, shortcuts), rows.lower(b_typed, shortcuts))
    }

    if rows.fold(a_typed, shortcuts) is some(x) and rows.fold(b_typed, shortcuts) is some(y) {
      proof row_is_folded(a_typed, tables, rules is :turkish)
      proof row_is_folded(b_typed, tables, rules is :turkish)
      return rows.are_equal(x, y)
    }
  }

  same_by_pieces(a, b, rules, tables)
}

// This takes names of any size, with any characters.
fn same_by_pieces(a: [u8], b: [u8], rules: Rules, tables: Tables) -> Bool {
  claim result == (form(a, rules, tables) == form(b, rules, tables))

  if rules is :exact { return a == b }
  plain = words.equal_plain_count(a, b, rules is :turkish)
  spec start = if plain == a.size and plain == b.size { plain } else { max(plain - 1, 0) }
  proof plain_start_is_skipped(a, b, start, tables, rules is :turkish)
  if plain == a.size and plain == b.size { return true }

  // The last plain letter is read again, since an accent may change which I it is.
  a == b or same_from(max(plain - 1, 0), a, b, rules is :turkish, tables)
}

fn same_from(start: Size, a: [u8], b: [u8], is_turkish: Bool, tables: Tables) -> Bool {
  claim result
    == (form_from(a, start, tables, is_turkish) == form_from(b, start, tables, is_turkish))

  // The two names may split into pieces at different places, so each keeps what's left of its last.
  var a_reader = Reader(start), b_reader = Reader(start), a_piece = Piece {}, b_piece = Piece {}
  loop {
    spec a_rest = bytes_of(a_piece) + a_reader.rest(a, tables, is_turkish)
    spec b_rest = bytes_of(b_piece) + b_reader.rest(b, tables, is_turkish)

    invariant a_reader.is_in(a, tables) and b_reader.is_in(b, tables)
    invariant (a_rest == b_rest)
      == (form_from(a, start, tables, is_turkish) == form_from(b, start, tables, is_turkish))

    spec a_before = bytes_of(a_piece) + a_reader.rest(a, tables, is_turkish)
    spec b_before = bytes_of(b_piece) + b_reader.rest(b, tables, is_turkish)
    if a_piece.size == 0 { a_piece = a_reader.next(a, tables, is_turkish) }
    if b_piece.size == 0 { b_piece = b_reader.next(b, tables, is_turkish) }
    shared = min(a_piece.size, b_piece.size)
    prove a_before == bytes_of(a_piece) + a_reader.rest(a, tables, is_turkish)
    prove b_before == bytes_of(b_piece) + b_reader.rest(b, tables, is_turkish)
    if shared == 0 { return a_piece.size == b_piece.size }
    prove a_before[..shared] == bytes_of(a_piece)[..shared]
      and b_before[..shared] == bytes_of(b_piece)[..shared]
    if not starts_alike(a_piece, b_piece, shared) { return false }
    a_piece = after(a_piece, shared)
    b_piece = after(b_piece, shared)
    prove a_before[shared..] == bytes_of(a_piece) + a_reader.rest(a, tables, is_turkish)
    prove b_before[shared..] == bytes_of(b_piece) + b_reader.rest(b, tables, is_turkish)
    prove (a_before == b_before) == (a_before[shared..] == b_before[shared..])
  }
}

inline fn starts_alike(a: Piece, b: Piece, count: words.ByteCount) -> Bool {
  proved require count <= a.size and count <= b.size
  claim result == (bytes_of(a)[..count] == bytes_of(b)[..count])

  prove (words.first_bytes(a.word ^ b.word, count) == 0)
    == every k in 0..8 { k >= count or byte_of(a.word, k) == byte_of(b.word, k) } by bits
  prove every k in 0..count {
    bytes_of(a)[..count][k] == byte_of(a.word, k) and bytes_of(b)[..count][k] == byte_of(b.word, k)
  }

  words.first_bytes(a.word ^ b.word, count) == 0
}

inline fn after(piece: Piece, count: words.ByteCount) -> Piece {
  require count <= piece.size
  claim bytes_of(result) == bytes_of(piece)[count..]

  Piece { word: words.skip_bytes(piece.word, count), size: piece.size - count }
}

// What a volume needs to hash and compare its names.
pub type Matcher { tables: Frozen<Tables>, keys: Keys }

pub fn Matcher.new(take tables: Tables, seed: u64) -> Matcher {
  Matcher { tables: Frozen.of(tables), keys: Keys(seed) }
}

pub spec fn Matcher.form(self, name: [u8], rules: Rules) -> [u8] {
  form(name, rules, @tables.value)
}

pub fn Matcher.same(self, a: [u8], b: [u8], rules: Rules) -> Bool {
  claim result == (@form(a, rules) == @form(b, rules))

  same(a, b, rules, @tables.value)
}

// Names that are the same have the same hash. This is only fast inside a `simd fn`.
pub inline fn Matcher.hash(self, name: [u8], rules: Rules) -> u64 {
  if name.size <= rows.max_size and @fold(rows.load(name), rules) is some(folded) {
    return @hash_row(folded)
  }

  @hash_by_pieces(name, rules)
}

// Returns none if a row can't fold this name.
pub inline fn Matcher.fold(self, typed: Padded, rules: Rules) -> Padded? {
  claim if typed.is_padded() and result is some(folded) {
    folded.is_padded() and folded.bytes() == @form(typed.bytes(), rules)
  }

  if rules is :exact { return typed }
  proof plain_row_is_lowered(typed, @tables.value, rules is :turkish)
  proof row_is_folded(typed, @tables.value, rules is :turkish)
  shortcuts = @tables.shortcuts_for(rules is :turkish)
  if rows.high_bytes(typed) == 0 {
    rows.lower(typed, shortcuts)
  } else {
    rows.fold(typed, shortcuts)
  }
}

pub inline fn Matcher.hash_row(self, folded: Padded) -> u64 { @keys.hash_row(folded) }

pub fn Matcher.hash_by_pieces(self, name: [u8], rules: Rules) -> u64 {
  var hasher = Hasher()
  if rules is :exact {
    for at in 0..name.size by 8 {
      hasher.add(Piece { word: words.load(name, at), size: min(name.size - at, 8) }, @keys)
    }

    return hasher.finish(@keys)
  }

  // A plain word needs no reader, as long as what follows it can't be an accent.
  var at: Size = 0
  while at + 8 < name.size and words.is_plain(name.load_le64(at) | u64(name[at + 8])) {
    hasher.add_word(words.lower(name.load_le64(at), rules is :turkish), @keys)
    at += 8
  }

  var reader = Reader(at)
  loop {
    piece = reader.next(name, @tables.value, rules is :turkish)
    if piece.size == 0 { return hasher.finish(@keys) }
    hasher.add(piece, @keys)
  }
}

// Equal plain letters at the start of two names make no difference, if no accent follows them.
proof fn plain_start_is_skipped(a: [u8], b: [u8], start: Int, tables: Tables, is_turkish: Bool) {
  require 0 <= start <= min(a.size, b.size)
  require every i in 0..start { words.is_plain_match(a[i], b[i], is_turkish) }
  require start == 0 or ((a.get(start) else 0) < 0x80 and (b.get(start) else 0) < 0x80)
  claim (form_from(a, 0, tables, is_turkish) == form_from(b, 0, tables, is_turkish))
    == (form_from(a, start, tables, is_turkish) == form_from(b, start, tables, is_turkish))

  forms.plain_letters_are_lowered(a, 0, start, tables, is_turkish)
  forms.plain_letters_are_lowered(b, 0, start, tables, is_turkish)
  prove a[0..start].map(byte => lowered(byte, is_turkish))
    == b[0..start].map(byte => lowered(byte, is_turkish))
  prove form_from(a, start, tables, is_turkish) == form_from(a, 0, tables, is_turkish)[start..]
  prove form_from(b, start, tables, is_turkish) == form_from(b, 0, tables, is_turkish)[start..]
}

proof fn plain_row_is_lowered(typed: Padded, tables: Tables, is_turkish: Bool) {
  spec small = rows.lower(typed, tables.shortcuts_for(is_turkish))

  claim if typed.is_padded() and rows.high_bytes(typed) == 0 {
    small.is_padded() and small.bytes() == form_from(typed.bytes(), 0, tables, is_turkish)
  }

  if typed.is_padded() and rows.high_bytes(typed) == 0 {
    name = typed.bytes()
    tables.shortcuts_are_sound(is_turkish, 0, 0)
    prove every k in 0..64 { not has_bit(rows.high_bytes(typed), k) }
    forms.plain_letters_are_lowered(name, 0, name.size, tables, is_turkish)
    unfold form_from(name, name.size, tables, is_turkish)
    prove small.bytes() == name[0..name.size].map(byte => lowered(byte, is_turkish))
  }
}

proof fn row_is_folded(typed: Padded, tables: Tables, is_turkish: Bool) {
  spec shortcuts = tables.shortcuts_for(is_turkish)

  claim if typed.is_padded() and rows.fits(typed.row, shortcuts) {
    rows.lanes_from(typed.row, 0, typed.size, shortcuts)
      == form_from(typed.bytes(), 0, tables, is_turkish)
  }

  if typed.is_padded() and rows.fits(typed.row, shortcuts) {
    rows.lanes_are_form(typed, typed.bytes(), 0, tables, is_turkish)
  }
}

pub proof fn plain_names_are_lowered(a: [u8], b: [u8], rules: Rules, tables: Tables) {
  spec is_turkish = rules is :turkish
  spec are_plain = (every byte in a { byte < 0x80 }) and (every byte in b { byte < 0x80 })

  claim if are_plain and rules is not :exact {
    (form(a, rules, tables) == form(b, rules, tables))
      == (a.size == b.size
        and every i in 0..a.size { lowered(a[i], is_turkish) == lowered(b[i], is_turkish) })
  }

  if are_plain and rules is not :exact {
    forms.plain_letters_are_lowered(a, 0, a.size, tables, is_turkish)
    forms.plain_letters_are_lowered(b, 0, b.size, tables, is_turkish)
    unfold form_from(a, a.size, tables, is_turkish)
    unfold form_from(b, b.size, tables, is_turkish)
    prove form(a, rules, tables) == a.map(byte => lowered(byte, is_turkish))
    prove form(b, rules, tables) == b.map(byte => lowered(byte, is_turkish))
  }
}
