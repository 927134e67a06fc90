// Compares and hashes names by their folded forms.

import ./folded { Reader }
import ./hashing { Hasher, Keys }
import ./rows { Padded }
import ./tables { Piece, Tables }
import ./words

// `exact` compares bytes. The other two ignore case and how an accent was typed, and differ only in
// their I's: English pairs I with i, and Turkish pairs I with ı and İ with i.
pub type Rules = exact | english | turkish

pub simd fn same(a: [u8], b: [u8], rules: Rules, tables: Tables) -> Bool {
  claim never allocates

  if (a.size | b.size) <= rows.max_size {
    (a_typed, b_typed) = (rows.load(a), rows.load(b))
    if rows.are_equal(a_typed, b_typed) { return true }
    if rules is :exact { return false }
    shortcuts = tables.shortcuts_for(rules is :turkish)
    if (rows.high_bytes(a_typed) | rows.high_bytes(b_typed)) == 0 {
      return rows.are_equal(rows.lower(a_typed, shortcuts), rows.lower(b_typed, shortcuts))
    }

    if rows.fold(a_typed, shortcuts) is some(x) and rows.fold(b_typed, shortcuts) is some(y) {
      return rows.are_equal(x, y)
    }
  }

  same_by_pieces(a, b, rules, tables)
}

// This takes names of any size, with any characters.
fn same_by_pieces(a: [u8], b: [u8], rules: Rules, tables: Tables) -> Bool {
  if rules is :exact { return a == b }
  plain = words.equal_plain_count(a, b, rules is :turkish)
  if plain == a.size and plain == b.size { return true }

  // The last plain letter is read again, since an accent may change which I it is.
  a == b or same_from(max(plain - 1, 0), a, b, rules is :turkish, tables)
}

fn same_from(start: Size, a: [u8], b: [u8], is_turkish: Bool, tables: Tables) -> Bool {
  // The two names may split into pieces at different places, so each keeps what's left of its last.
  var a_reader = Reader(start), b_reader = Reader(start), a_piece = Piece {}, b_piece = Piece {}
  loop {
    if a_piece.size == 0 { a_piece = a_reader.next(a, tables, is_turkish) }
    if b_piece.size == 0 { b_piece = b_reader.next(b, tables, is_turkish) }
    shared = min(a_piece.size, b_piece.size)
    if shared == 0 { return a_piece.size == b_piece.size }
    if words.first_bytes(a_piece.word ^ b_piece.word, shared) != 0 { return false }
    a_piece = after(a_piece, shared)
    b_piece = after(b_piece, shared)
  }
}

inline fn after(piece: Piece, count: words.ByteCount) -> Piece {
  require count <= piece.size

  Piece { word: words.skip_bytes(piece.word, count), size: piece.size - count }
}

// What a volume needs to hash and compare its names.
pub type Matcher { tables: Frozen<Tables>, keys: Keys }

pub fn Matcher.new(take tables: Tables, seed: u64) -> Matcher {
  Matcher { tables: Frozen.of(tables), keys: Keys(seed) }
}

pub fn Matcher.same(self, a: [u8], b: [u8], rules: Rules) -> Bool {
  same(a, b, rules, @tables.value)
}

// Names that are the same have the same hash. This is only fast inside a `simd fn`.
pub inline fn Matcher.hash(self, name: [u8], rules: Rules) -> u64 {
  if name.size <= rows.max_size and @fold(rows.load(name), rules) is some(folded) {
    return @hash_row(folded)
  }

  @hash_by_pieces(name, rules)
}

// Returns none if a row can't fold this name.
pub inline fn Matcher.fold(self, typed: Padded, rules: Rules) -> Padded? {
  if rules is :exact { return typed }
  shortcuts = @tables.shortcuts_for(rules is :turkish)
  if rows.high_bytes(typed) == 0 {
    rows.lower(typed, shortcuts)
  } else {
    rows.fold(typed, shortcuts)
  }
}

pub inline fn Matcher.hash_row(self, folded: Padded) -> u64 { @keys.hash_row(folded) }

pub fn Matcher.hash_by_pieces(self, name: [u8], rules: Rules) -> u64 {
  var hasher = Hasher()
  if rules is :exact {
    for at in 0..name.size by 8 {
      hasher.add(Piece { word: words.load(name, at), size: min(name.size - at, 8) }, @keys)
    }

    return hasher.finish(@keys)
  }

  // A plain word needs no reader, as long as what follows it can't be an accent.
  var at: Size = 0
  while at + 8 < name.size and words.is_plain(name.load_le64(at) | u64(name[at + 8])) {
    hasher.add_word(words.lower(name.load_le64(at), rules is :turkish), @keys)
    at += 8
  }

  var reader = Reader(at)
  loop {
    piece = reader.next(name, @tables.value, rules is :turkish)
    if piece.size == 0 { return hasher.finish(@keys) }
    hasher.add(piece, @keys)
  }
}
