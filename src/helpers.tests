// What several of the tests in this folder share, apart from the models.
import ./model
import ./tables { Tables }

// A letter's small base and then its accents, or none if the tables don't have it.
pub fn spelling(tables: Tables, c: Char) -> Text? {
  letter = try tables.letter(c)
  pieces = [letter.base].list() + letter.accents[..letter.accent_count].map(accent => accent.piece)
  bytes = pieces.flat_map(piece => piece.word.le_bytes()[..piece.size].list())
  model.to_utf8(bytes).into_text() else panic("a letter's spelling isn't UTF-8")
}
