// Reads a name's folded form in pieces, without storing it.
//
// Each letter is its small base, followed by its accents in order of class. A character that isn't
// in the tables stands for itself. The form is UTF-8, apart from three things:
// - Under Turkish rules, ı is written as a capital I, so that plain letters keep their size.
// - A common accent is written as its last byte alone, so that Turkish letters keep theirs.
// - A byte that isn't valid UTF-8 has 0xff before it, which tells it from such an accent.

import ./tables { Accent, Letter, Piece, Tables, class_above, dot_above, piece_of_utf8, turkish_i }
import ./words

pub type Reader { at: Size = 0, run: AccentRun? = none }

// `at` has to be the start of the name, or of an ASCII character in it.
pub inline fn Reader.new(at: Size = 0) -> Reader { Reader { at } }

// Returns an empty piece only at the end. Every call has to be given the same arguments.
pub inline fn Reader.next(edit self, name: [u8], tables: Tables, is_turkish: Bool) -> Piece {
  if edit @run is some(run) {
    if run.next(name, tables) is some(accent) { return accent.piece }
    @run = none
  }

  if @at >= name.size { return Piece {} }
  word = words.load(name, @at)
  var count = min(words.plain_count(word), name.size - @at)

  // An accent after an I decides which letter it is, so that I has to be read with its accents.
  if is_turkish and count > 0 and starts_accent(name, @at + count, tables) {
    if name[@at + count - 1] == 'I' { count -= 1 }
  }

  if count > 0 {
    @at += count
    return Piece { word: words.lower(words.first_bytes(word, count), is_turkish), size: count }
  }

  (code, size) = decode(name, @at, word) else return @copy_stray_byte(word)
  letter = tables.letter_of(code) else return @copy_character(word, size)
  whole = if is_turkish { letter.turkish } else { letter.english }
  if whole.size > 0 and not starts_accent(name, @at + size, tables) {
    @at += size
    return whole
  }

  @start_letter(letter, size, name, tables, is_turkish)
}

// Returns a character's code point and size. Turkish letters take two bytes, which `word` has.
inline fn decode(name: [u8], at: Size, word: u64) -> (Int, words.ByteCount)? {
  if (word & 0xc0e0) == 0x80c0 and (word & 0x1e) != 0 {
    return (Int(((word & 0x1f) << 6) | ((word >> 8) & 0x3f)), 2)
  }

  (c, size) = try name.decode_char(at)
  (Int(c), size)
}

inline fn starts_accent(name: [u8], at: Size, tables: Tables) -> Bool {
  at < name.size and tables.may_start_accent(name[at])
}

inline fn Reader.copy_stray_byte(edit self, word: u64) -> Piece {
  @at += 1
  Piece { word: 0xff | (words.first_bytes(word, 1) << 8), size: 2 }
}

inline fn Reader.copy_character(edit self, word: u64, size: words.ByteCount) -> Piece {
  @at += size
  piece_of_utf8(words.first_bytes(word, size), size)
}

// Passes over a letter and the accents that follow it, and returns their first piece.
fn Reader.start_letter(
  edit self,
  letter: Letter,
  size: Size,
  name: [u8],
  tables: Tables,
  is_turkish: Bool,
) -> Piece {
  start = @at
  @at += size
  var first_above = letter.first_above()
  while name.decode_char(@at) is some((c, mark_size)) {
    mark = tables.letter(c) else break
    if mark.base.size > 0 { break }
    first_above = first_above else mark.first_above()
    @at += mark_size
  }

  var run = AccentRun { start, end: @at, at: start }, first = letter.base
  if is_turkish and letter.is_dotless_i {
    first = turkish_i(first_above)
    run.drops_dot = first_above == dot_above
  } else if first.size == 0 {
    first = (run.next(name, tables) else panic("a letter with no base is an accent")).piece
  }

  @run = run
  first
}

const no_class = 256

// Goes through the accents in name[start..end] in order of class. It makes a pass for each class
// instead of sorting, so it needs no buffer, however many accents are piled on one letter.
type AccentRun {
  start: Size,
  end: Size,
  at: Size,
  used: Size = 0,  // How many accents of the character at `at` this pass has seen.
  class: Int = 0,  // The class that this pass returns. The first pass only finds the lowest.
  next_class: Int = no_class,
  drops_dot: Bool = false,  // Whether the first accent above has become the dot of an i.
}

fn AccentRun.next(edit self, name: [u8], tables: Tables) -> Accent? {
  loop {
    while @at < @end {
      (c, size) = name.decode_char(@at) else panic("a run was decoded once already")
      letter = tables.letter(c) else panic("a run has only letters from the tables")
      while @used < letter.accent_count {
        accent = letter.accents[@used]
        @used += 1
        if accent.class > @class {
          @next_class = min(@next_class, accent.class)
        } else if accent.class == @class {
          if not (@drops_dot and @class == class_above) { return accent }
          @drops_dot = false
        }
      }

      @at += size
      @used = 0
    }

    if @next_class == no_class { return none }
    @class = @next_class
    @next_class = no_class
    @at = @start
  }
}
