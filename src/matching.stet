// Compares and hashes names by their folded forms.

part proofs/matching

import ./extensions { Extension }
import ./forms { bytes_of, form, form_after, is_clean, letters_from }
import ./hashing { Hasher, Keys }
import ./letter_reader { LetterReader }
import ./tables { Piece, Tables }
import ./vectors { Padded }
import ./words { byte_of, lowered }

// `exact` compares bytes. The other two ignore case and how an accent was typed, and differ only in
// their I's: English pairs I with i, and Turkish pairs I with ı and İ with i. In an extension,
// Turkish pairs I with i as well, so all four match there.
pub type Rules = exact | english | turkish

pub simd fn same(a: [u8], b: [u8], rules: Rules, tables: Tables) -> Bool {
  claim never allocates
  claim never panics
  claim result == (form(a, rules, tables) == form(b, rules, tables))

  if (a.size | b.size) <= vectors.max_size {
    (a_typed, b_typed) = (vectors.load(a), vectors.load(b))
    if vectors.are_equal(a_typed, b_typed) { return true }
    if rules is :exact { return false }
    shortcuts = tables.shortcuts_for(rules is :turkish)
    if (vectors.high_bytes(a_typed) | vectors.high_bytes(b_typed)) == 0 {
      proof plain_vector_is_lowered(a_typed, tables, rules is :turkish)
      proof plain_vector_is_lowered(b_typed, tables, rules is :turkish)
      return same_vectors(
        vectors.lower(a_typed, shortcuts),
        vectors.lower(b_typed, shortcuts),
        rules,
      )
    }

    if vectors.fold_letters(a_typed, shortcuts) is some(x)
        and vectors.fold_letters(b_typed, shortcuts) is some(y) {
      proof vector_is_folded(a_typed, tables, rules is :turkish)
      proof vector_is_folded(b_typed, tables, rules is :turkish)
      return same_vectors(x, y, rules)
    }
  }

  same_by_pieces(a, b, rules, tables)
}

// Compares two names whose letters have been folded.
inline fn same_vectors(a: Padded, b: Padded, rules: Rules) -> Bool {
  claim if a.is_padded() and b.is_padded() {
    result
      == if rules is :turkish {
        forms.with_extension_lowered(a.bytes()) == forms.with_extension_lowered(b.bytes())
      } else {
        a.bytes() == b.bytes()
      }
  }

  vectors.are_equal(a, b)
    or (rules is :turkish
      and vectors.are_equal(vectors.lower_extension(a), vectors.lower_extension(b)))
}

// This takes names of any size, with any characters.
fn same_by_pieces(a: [u8], b: [u8], rules: Rules, tables: Tables) -> Bool {
  claim result == (form(a, rules, tables) == form(b, rules, tables))

  if rules is :exact { return a == b }
  plain = words.equal_plain_count(a, b, rules is :turkish)
  spec start = if plain == a.size and plain == b.size { plain } else { max(plain - 1, 0) }
  proof plain_start_is_skipped(a, b, start, tables, rules is :turkish)
  if plain == a.size and plain == b.size { return true }

  // The last plain letter is read again, since an accent may change which I it is.
  a == b or same_from(max(plain - 1, 0), a, b, rules is :turkish, tables)
}

fn same_from(start: Size, a: [u8], b: [u8], is_turkish: Bool, tables: Tables) -> Bool {
  claim result
    == (form_after(a, start, tables, is_turkish) == form_after(b, start, tables, is_turkish))

  (a_extension, b_extension) = (Extension(a, tables, is_turkish), Extension(b, tables, is_turkish))

  // The two names may split into pieces at different places, so each keeps what's left of its last.
  var a_reader = LetterReader(start)
  var b_reader = LetterReader(start)
  var a_piece = Piece {}
  var b_piece = Piece {}
  loop {
    spec a_rest = bytes_of(a_piece) + a_extension.applied(a_reader.rest(a, tables, is_turkish))
    spec b_rest = bytes_of(b_piece) + b_extension.applied(b_reader.rest(b, tables, is_turkish))

    invariant (a_rest == b_rest)
      == (form_after(a, start, tables, is_turkish) == form_after(b, start, tables, is_turkish))

    if a_piece.size == 0 {
      a_piece = a_extension.read(edit a_reader, a, tables, is_turkish)
    }

    if b_piece.size == 0 {
      b_piece = b_extension.read(edit b_reader, b, tables, is_turkish)
    }

    shared = min(a_piece.size, b_piece.size)
    if shared == 0 { return a_piece.size == b_piece.size }
    if not starts_alike(a_piece, b_piece, shared) { return false }
    a_piece = after(a_piece, shared)
    b_piece = after(b_piece, shared)
  }
}

inline fn starts_alike(a: Piece, b: Piece, count: words.ByteCount) -> Bool {
  proved require count <= a.size and count <= b.size
  claim result == (bytes_of(a)[..count] == bytes_of(b)[..count])

  prove (words.first_bytes(a.word ^ b.word, count) == 0)
    == every k in 0..8 { k >= count or byte_of(a.word, k) == byte_of(b.word, k) } by bits

  words.first_bytes(a.word ^ b.word, count) == 0
}

inline fn after(piece: Piece, count: words.ByteCount) -> Piece {
  require count <= piece.size
  claim bytes_of(result) == bytes_of(piece)[count..]

  Piece { word: words.skip_bytes(piece.word, count), size: piece.size - count }
}

// What a volume needs to hash and compare its names.
pub type Matcher { pub readonly tables: Frozen<Tables>, keys: Keys }

pub fn Matcher.new(take tables: Tables, seed: u64) -> Matcher {
  Matcher { tables: Frozen.of(tables), keys: Keys(seed) }
}

pub spec fn Matcher.form(self, name: [u8], rules: Rules) -> [u8] {
  form(name, rules, @tables.value)
}

pub fn Matcher.same(self, a: [u8], b: [u8], rules: Rules) -> Bool {
  claim result == (@form(a, rules) == @form(b, rules))

  same(a, b, rules, @tables.value)
}

// Writes out a name's folded form, to be kept as a key. `same` is the way to compare two names.
pub fn Matcher.folded(self, name: [u8], rules: Rules) -> List<u8> {
  claim result == @form(name, rules)

  if rules is :exact { return name.list() }
  extension = Extension(name, @tables.value, rules is :turkish)
  var reader = LetterReader(), written = List<u8>()
  written.reserve(name.size)
  loop {
    invariant written + extension.applied(reader.rest(name, @tables.value, rules is :turkish))
      == @form(name, rules)

    piece = extension.read(edit reader, name, @tables.value, rules is :turkish)
    if piece.size == 0 { return written }
    prove piece.word.le_bytes()[..piece.size] == bytes_of(piece)
    written.extend(piece.word.le_bytes()[..piece.size])
  }
}

// A hash depends only on the folded form, so names that are the same have the same hash.
pub spec fn Matcher.hash_of(self, folded: [u8]) -> u64 { @keys.hash_of(folded) }

// This is only fast inside a `simd fn`.
pub inline fn Matcher.hash(self, name: [u8], rules: Rules) -> u64 {
  claim result == @hash_of(@form(name, rules))

  if name.size <= vectors.max_size and @fold(vectors.load(name), rules) is some(folded) {
    return @hash_vector(folded)
  }

  @hash_by_pieces(name, rules)
}

// Returns a name's folded form, extension and all, or none if a vector can't fold its letters.
pub inline fn Matcher.fold(self, typed: Padded, rules: Rules) -> Padded? {
  proved require typed.is_padded()
  claim if result is some(folded) {
    folded.is_padded() and folded.bytes() == @form(typed.bytes(), rules)
  }

  if rules is :exact { return typed }
  proof plain_vector_is_lowered(typed, @tables.value, rules is :turkish)
  proof vector_is_folded(typed, @tables.value, rules is :turkish)
  shortcuts = @tables.shortcuts_for(rules is :turkish)
  letters = if vectors.high_bytes(typed) == 0 {
    vectors.lower(typed, shortcuts)
  } else {
    try vectors.fold_letters(typed, shortcuts)
  }

  if rules is :turkish { vectors.lower_extension(letters) } else { letters }
}

pub inline fn Matcher.hash_vector(self, folded: Padded) -> u64 {
  claim if folded.is_padded() { result == @hash_of(folded.bytes()) }

  @keys.hash_vector(folded)
}

pub fn Matcher.hash_by_pieces(self, name: [u8], rules: Rules) -> u64 {
  spec whole = @form(name, rules)
  spec is_turkish = rules is :turkish

  claim never panics
  claim result == @hash_of(whole)

  proof forms.form_is_bounded(name, 0, @tables.value, is_turkish)
  var hasher = Hasher(proof_only(whole))
  if rules is :exact {
    var at: Size = 0
    while at < name.size {
      invariant hasher.form == name
        and hasher.is_on_track(@keys)
        and hasher.size() == min(at, name.size)

      piece = Piece { word: words.load(name, at), size: min(name.size - at, 8) }
      proof forms.zeros_are_clean(piece)
      hasher.add(piece, @keys)
      at += 8
    }

    return hasher.finish(@keys)
  }

  extension = Extension(name, @tables.value, rules is :turkish)

  // A plain word needs no reader, as long as what follows it can't be an accent.
  var at: Size = 0
  while at + 8 < name.size and words.is_plain(name.load_le64(at) | u64(name[at + 8])) {
    invariant hasher.form == whole
      and hasher.is_on_track(@keys)
      and hasher.size() == at
      and at % 8 == 0
    invariant whole[at..] == extension.applied(letters_from(name, at, @tables.value, is_turkish))

    word = extension.lower(words.lower(name.load_le64(at), rules is :turkish), end: at + 8)
    proof plain_word_is_next(extension, name, at + 8, whole, @tables.value, is_turkish)
    hasher.add_word(word, @keys)
    at += 8
  }

  var reader = LetterReader(at)
  loop {
    invariant hasher.form == whole
      and hasher.is_on_track(@keys)
      and reader.is_in(name, @tables.value)
    invariant whole[hasher.size()..]
      == extension.applied(reader.rest(name, @tables.value, is_turkish))

    piece = extension.read(edit reader, name, @tables.value, rules is :turkish)
    if piece.size == 0 { return hasher.finish(@keys) }
    prove every k in 0..piece.size { whole[hasher.size()..][k] == bytes_of(piece)[k] }
    prove whole[hasher.size() + piece.size..] == whole[hasher.size()..][piece.size..]
    hasher.add(piece, @keys)
  }
}
