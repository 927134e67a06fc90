// Finds a name's extension, and lowers the I's in it as the name's folded letters are read.
//
// An extension is what follows the last stop in those letters, unless that's their first byte.
// Going by them, and not by what was typed, means that names whose letters match always do. So an ı
// is lowered along with an I, and a character that the tables make a stop counts as one.
//
// All through the package, "." is called a stop. A dot is the accent above an i, U+0307.

part proofs/extensions

import ./forms {
  accents_end, accents_in, bytes_of, has_extension, in_order, is_clean, last_stop, letter_at,
  letters_from, of_class, with_extension_lowered, with_i_lowered_after_last_stop,
}
import ./letter_reader { LetterReader }
import ./tables { Accent, Piece, Tables }
import ./words { byte_of, lowered }

// `stop` is where the stop before the extension is, in the name as it was typed.
pub type Extension { stop: Size }

// No name reaches past the largest Size, so `lower` needs no second test for this case.
const no_extension = Extension { stop: 1 << 56 }

// What it makes of its name's folded letters, from any point on.
pub spec fn Extension.applied(self, letters: [u8]) -> [u8] {
  if self == no_extension { letters } else { with_i_lowered_after_last_stop(letters) }
}

pub spec fn Extension.is_of(self, name: [u8], tables: Tables, is_turkish: Bool) -> Bool {
  (self != no_extension) == (is_turkish and has_extension(letters_from(name, 0, tables, true)))
    and (self == no_extension
      or (is_stop_at(name, @stop, tables) and has_no_stop_from(name, @stop + 1, tables)))
}

// Only Turkish rules have extensions.
pub inline fn Extension.new(name: [u8], tables: Tables, is_turkish: Bool) -> Extension {
  claim result.is_of(name, tables, is_turkish)

  if not is_turkish { return no_extension }
  var stop = name.find_last('.') else 0
  if tables.has_other_stops() { stop = last_other_stop(name, stop, tables) }
  proof extension_shows(name, tables)
  if stop > 0 { Extension { stop } } else { no_extension }
}

// Returns where the last character that the tables make a stop is, or `start` if none is after it.
fn last_other_stop(name: [u8], start: Size, tables: Tables) -> Size {
  claim never panics
  claim start <= result and (result == start or is_stop_at(name, result, tables))
  claim every at in result + 1..name.size { name[at] < 0x80 or not is_stop_at(name, at, tables) }

  for at in reverse start..name.size {
    if name[at] < 0x80 { continue }
    (c, _) = letter_reader.char_at(name, at) else continue
    if tables.letter(c) is some(letter) and letter.is_stop() { return at }
  }

  start
}

// Returns the reader's next piece, with any I's of the extension lowered.
pub inline fn Extension.read(
  self,
  edit reader: LetterReader,
  name: [u8],
  tables: Tables,
  is_turkish: Bool,
) -> Piece {
  spec before = @applied((old reader).rest(name, tables, is_turkish))

  proved require @is_of(name, tables, is_turkish) and reader.is_in(name, tables)
  claim reader.is_in(name, tables) and is_clean(result)
  claim before == bytes_of(result) + @applied(reader.rest(name, tables, is_turkish))
  claim if result.size == 0 { before.is_empty() }

  piece = reader.next(name, tables, is_turkish)
  proof @piece_is_lowered(piece, reader, name, tables, is_turkish)
  Piece { word: @lower(piece.word, end: reader.at), size: piece.size }
}

// Lowers the extension's I's in a word of folded letters. It was read from the name up to `end`.
pub inline fn Extension.lower(self, word: u64, end: Size) -> u64 {
  if end > @stop { words.lower_i_after_last_stop(word) } else { word }
}
