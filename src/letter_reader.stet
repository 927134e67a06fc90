// Reads a name's folded letters in pieces, without storing them. To make its folded form,
// extensions.stet then lowers the I's of its extension.
//
// Each letter is its small base, followed by its accents in order of class. Under Turkish rules, an
// i leaves out the dots that come before any other accent above. A character that isn't in the
// tables stands for itself. The result is UTF-8, apart from three things:
// - Under Turkish rules, an ı with no accent is written as I, so plain letters keep their size.
// - A common accent is written as its last byte alone, so that Turkish letters keep theirs.
// - A byte that isn't valid UTF-8 has 0xff before it, which tells it from such an accent.

part proofs/letter_reader

import ./forms {
  accents_end, accents_in, bytes_of, first_above_in, in_order, is_clean, letter_at, letters_from,
  of_class, own_accents,
}
import ./tables { Accent, Letter, Piece, Tables, class_above, dot_above, piece_of_utf8 }
import ./words { byte_of, lowered }

pub type LetterReader { pub readonly at: Size = 0, run: AccentRun? = none }

// The name's folded letters that haven't been read yet.
pub spec fn LetterReader.rest(self, name: [u8], tables: Tables, is_turkish: Bool) -> [u8] {
  accents = if @run is some(run) { run.rest(name, tables) } else { [] }
  accents + letters_from(name, @at, tables, is_turkish)
}

pub spec fn LetterReader.is_in(self, name: [u8], tables: Tables) -> Bool {
  if @run is some(run) { run.is_in(name, tables) }
}

// `at` has to be the start of the name, or of an ASCII character in it.
pub inline fn LetterReader.new(at: Size = 0) -> LetterReader { LetterReader { at } }

// Returns an empty piece only at the end. Every call has to be given the same arguments.
pub inline fn LetterReader.next(edit self, name: [u8], tables: Tables, is_turkish: Bool) -> Piece {
  spec before = (old self).rest(name, tables, is_turkish)

  proved require @is_in(name, tables)
  claim @is_in(name, tables) and is_clean(result)
  claim before == bytes_of(result) + @rest(name, tables, is_turkish)
  claim if result.size == 0 { before.is_empty() }

  if edit @run is some(run) {
    if run.next(name, tables) is some(accent) { return accent.piece }
    @run = none
  }

  proof unfold letters_from(name, @at, tables, is_turkish)
  if @at >= name.size { return Piece {} }
  word = words.load(name, @at)
  plain = plain_piece(name, @at, word, tables, is_turkish)
  if plain.size > 0 {
    @at += plain.size
    return plain
  }

  (code, size) = decode(name, @at, word) else return @copy_stray_byte(word)
  prove bytes_of(Piece { word, size }) == name[@at..@at + size]
  letter = tables.letter_of(code) else return @copy_character(word, size)
  whole = if is_turkish { letter.turkish } else { letter.english }
  if whole.size > 0 and not starts_accent(name, @at + size, tables) {
    prove accents_in(name, @at, @at + size, tables) == own_accents(letter)
    @at += size
    return whole
  }

  @start_letter(letter, size, name, tables, is_turkish)
}

// Folds the plain letters at the start of `word`, which has the name's bytes from `at` on.
inline fn plain_piece(name: [u8], at: Size, word: u64, tables: Tables, is_turkish: Bool) -> Piece {
  proved require at < name.size and words.is_loaded(word, name, at)
  claim is_clean(result) and at + result.size <= name.size
  claim letters_from(name, at, tables, is_turkish)
    == bytes_of(result) + letters_from(name, at + result.size, tables, is_turkish)
  claim if result.size == 0 { name[at] >= 0x80 or (is_turkish and name[at] is 'I' | 'i') }

  var count = min(words.plain_count(word), name.size - at)

  // An accent after an I decides which letter it is, so that I has to be read with its accents.
  // An i only has to be if it may have dots to drop.
  if is_turkish and count > 0 and starts_accent(name, at + count, tables) {
    last = name[at + count - 1]
    if last == 'I' or (last == 'i' and may_start_dots(name, at + count, tables)) { count -= 1 }
  }

  piece = Piece { word: words.lower(words.first_bytes(word, count), is_turkish), size: count }

  proof forms.plain_letters_are_lowered(name, at, at + count, tables, is_turkish)
  proof forms.zeros_are_clean(piece)
  piece
}

// Returns a character's code point and size. Turkish letters take two bytes, which `word` has.
inline fn decode(name: [u8], at: Size, word: u64) -> (Int, words.ByteCount)? {
  proved require at < name.size and words.is_loaded(word, name, at)
  claim (result is not none) == utf8_whole(name, at)
  claim if result is some((code, size)) {
    code == forms.code_at(name, at) and size == utf8_width(name[at])
  }

  proof two_bytes_decode(word)
  if (word & 0xc0e0) == 0x80c0 and (word & 0x1e) != 0 {
    return (Int(((word & 0x1f) << 6) | ((word >> 8) & 0x3f)), 2)
  }

  (c, size) = try char_at(name, at)
  (Int(c), size)
}

inline fn starts_accent(name: [u8], at: Size, tables: Tables) -> Bool {
  claim if not result { accents_end(name, at, tables) == at }

  at < name.size and tables.may_start_accent(name[at])
}

// Whether the accents at `start` may have a dot. It decodes nothing, so other accents stay fast.
inline fn may_start_dots(name: [u8], start: Size, tables: Tables) -> Bool {
  proved require start <= name.size
  claim result or not forms.starts_dots(name, start, tables)

  var at = start
  while at < name.size and name[at] >= 0x80 {
    if tables.may_end_dot(name[at]) { return true }
    at += 1
  }

  proof forms.dots_show(name, start, at, tables)
  false
}

inline fn LetterReader.copy_stray_byte(edit self, word: u64) -> Piece {
  claim @at == old @at + 1 and @run == old @run
  claim is_clean(result) and bytes_of(result) == [0xff, byte_of(word, 0)]

  @at += 1
  Piece { word: 0xff | (words.first_bytes(word, 1) << 8), size: 2 }
}

inline fn LetterReader.copy_character(edit self, word: u64, size: words.ByteCount) -> Piece {
  proved require size >= 1 and (size == 2 or byte_of(word, 0) != 0xcc)
  claim @at == old @at + size and @run == old @run
  claim is_clean(result) and result.size > 0
  claim bytes_of(result) == forms.as_written(bytes_of(Piece { word, size }))

  @at += size
  piece_of_utf8(words.first_bytes(word, size), size)
}

// Passes over a letter and the accents that follow it, and returns their first piece.
fn LetterReader.start_letter(
  edit self,
  letter: Letter,
  size: Size,
  name: [u8],
  tables: Tables,
  is_turkish: Bool,
) -> Piece {
  spec end = accents_end(name, old @at + size, tables)
  spec accents = accents_in(name, old @at, end, tables)

  proved require letter_at(name, @at, tables) == letter and size == utf8_width(name[@at])
  claim never panics
  claim @at == end and is_clean(result) and result.size > 0
  claim @run is some(run)
    and run.is_in(name, tables)
    and bytes_of(result) + run.rest(name, tables) == forms.letter_form(letter, accents, is_turkish)

  start = @at
  @at += size
  var first_above = letter.first_above()
  proof forms.first_above_of_join(own_accents(letter), accents_in(name, @at, end, tables))
  while char_at(name, @at) is some((c, mark_size)) {
    invariant accents_end(name, @at, tables) == end and @at > start
    invariant (first_above else first_above_in(accents_in(name, @at, end, tables)))
      == first_above_in(accents)

    mark = tables.letter(c) else break
    if mark.base.size > 0 { break }
    first_above = first_above else mark.first_above()
    @at += mark_size
    proof forms.first_above_of_join(own_accents(mark), accents_in(name, @at, end, tables))
  }

  prove @at == end and first_above == first_above_in(accents)
  var run = AccentRun { start, end: @at, at: start }, first = letter.base
  proof unfold in_order(accents, 0, false)
  if is_turkish and letter.is_any_i() {
    first =
      letter.turkish_i(first_above, has_accents: letter.accent_count > 0 or @at > start + size)
    run.drops_dots = true
  } else if first.size == 0 {
    proof forms.first_accent_shows(accents, 0)
    first = (run.next(name, tables) else panic("a letter with no base is an accent")).piece
  }

  @run = run
  first
}

pub inline fn char_at(name: [u8], at: Size) -> (Char, Size)? {
  claim (result is not none) == (at < name.size and utf8_whole(name, at))
  claim if result is some((c, size)) {
    Int(c) == forms.code_at(name, at) and size == utf8_width(name[at])
  }

  name.decode_char(at)
}

const no_class = 256

// Goes through the accents in name[start..end] in order of class. It makes a pass for each class
// instead of sorting, so it needs no buffer, however many accents are piled on one letter.
type AccentRun {
  start: Size,
  end: Size,
  at: Size,
  used: Size = 0,  // How many accents of the character at `at` this pass has seen.
  class: Int = 0,  // The class that this pass returns. The first pass only finds the lowest.
  next_class: Int = no_class,
  drops_dots: Bool = false,  // Whether it's on a Turkish i, and has returned no accent above yet.
}

// The accents that this pass has yet to see.
spec fn AccentRun.unseen(self, name: [u8], tables: Tables) -> [Accent] {
  left = accents_in(name, @at, @end, tables)
  left[min(@used, left.size)..]
}

// The folded form of the accents that haven't been returned yet.
spec fn AccentRun.rest(self, name: [u8], tables: Tables) -> [u8] {
  of_class(@unseen(name, tables), @class, @drops_dots and @class == class_above)
    + in_order(accents_in(name, @start, @end, tables), @class + 1, @drops_dots)
}

// Whether name[at..end] is empty, or is a letter from the tables and all the accents after it.
spec fn leads_to(name: [u8], at: Int, end: Int, tables: Tables) -> Bool {
  at == end
    or (letter_at(name, at, tables) is not none
      and accents_end(name, at + utf8_width(name[at]), tables) == end)
}

// No accent that this pass has seen has a class between `class` and `next_class`.
spec fn AccentRun.is_in(self, name: [u8], tables: Tables) -> Bool {
  leads_to(name, @start, @end, tables)
    and leads_to(name, @at, @end, tables)
    and 0 <= @class < @next_class <= no_class
    and @used <= (letter_at(name, @at, tables)?.accent_count else 0)
    and every accent in accents_in(name, @start, @end, tables) {
      if @class < accent.class < @next_class { @unseen(name, tables).has(accent) }
    }
}

inline fn AccentRun.next(edit self, name: [u8], tables: Tables) -> Accent? {
  spec before = (old self).rest(name, tables)

  proved require @is_in(name, tables)
  claim never panics
  claim @is_in(name, tables)
  claim if result is some(accent) {
    accent.piece.size > 0
      and is_clean(accent.piece)
      and before == bytes_of(accent.piece) + @rest(name, tables)
  } else {
    before.is_empty()
  }

  loop {
    invariant @is_in(name, tables) and @rest(name, tables) == before

    while @at < @end {
      invariant @is_in(name, tables) and @rest(name, tables) == before

      (c, size) = char_at(name, @at) else panic("a run was decoded once already")
      letter = tables.letter(c) else panic("a run has only letters from the tables")
      while @used < letter.accent_count {
        invariant @is_in(name, tables) and @rest(name, tables) == before

        spec unseen = @unseen(name, tables)
        accent = letter.accents[@used]
        @used += 1
        prove unseen == [accent] + @unseen(name, tables)
        prove unseen[0] == accent and unseen[1..] == @unseen(name, tables)
        if accent.class > @class {
          @next_class = min(@next_class, accent.class)
        } else if accent.class == @class {
          if @drops_dots and @class == class_above {
            if accent == dot_above { continue }
            @drops_dots = false
            proof forms.dot_is_behind(accents_in(name, @start, @end, tables), @class + 1)
          }

          return accent
        }
      }

      spec left = @unseen(name, tables)
      @at += size
      @used = 0
      prove @unseen(name, tables) == left
    }

    spec accents = accents_in(name, @start, @end, tables)
    proof forms.classes_are_skipped(accents, @class + 1, @next_class, @drops_dots)
    proof unfold in_order(accents, @next_class, @drops_dots)
    if @next_class == no_class { return none }
    @class = @next_class
    @next_class = no_class
    @at = @start
    @used = 0
    prove @unseen(name, tables) == accents
  }
}
