// Finds a name's extension, and lowers the I's in it as the name's folded form is read.
//
// An extension is what follows the form's last stop ("."), unless that's the form's first byte.
// Going by the form, and not by what was typed, means that names whose letters match always do. So
// an ı is lowered along with an I, and a character that the tables make a stop counts as one.

import ./folded { Reader }
import ./tables { Piece, Tables }
import ./words

// `stop` is where the stop before the extension is, in the name as it was typed.
pub type Extension { stop: Size }

const no_extension = Extension { stop: 1 << 56 }

// Only Turkish rules have extensions.
pub inline fn Extension.new(name: [u8], tables: Tables, is_turkish: Bool) -> Extension {
  if not is_turkish { return no_extension }
  var stop = name.find_last('.') else 0
  if tables.has_other_stops() { stop = last_other_stop(name, stop, tables) }
  if stop > 0 { Extension { stop } } else { no_extension }
}

// Returns where the last character that the tables make a stop is, or `start` if none is after it.
fn last_other_stop(name: [u8], start: Size, tables: Tables) -> Size {
  for at in reverse start..name.size {
    (c, _) = name.decode_char(at) else continue
    if tables.letter(c) is some(letter) and letter.is_stop() { return at }
  }

  start
}

// Returns the reader's next piece, with any I's of the extension lowered.
pub inline fn Extension.read(
  self,
  edit reader: Reader,
  name: [u8],
  tables: Tables,
  is_turkish: Bool,
) -> Piece {
  piece = reader.next(name, tables, is_turkish)
  Piece { word: @lower(piece.word, end: reader.at), size: piece.size }
}

// Lowers the extension's I's in a word of the form. The bytes that it was read from stop at `end`.
pub inline fn Extension.lower(self, word: u64, end: Size) -> u64 {
  if end > @stop { words.lower_last_i(word) } else { word }
}
