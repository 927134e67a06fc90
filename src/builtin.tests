import unicode
import ./model

fn spelling(c: Char) -> List<u8> {
  letter = compiled.letter(c) else return copy "{c.lower_ascii()}".bytes
  pieces = [letter.base].list() + letter.accents[..letter.accent_count].map(accent => accent.piece)
  model.to_utf8(pieces.flat_map(piece => piece.word.le_bytes()[..piece.size].list()))
}

const azerbaijani_and_ottoman = "ƏəḌḍḎḏḤḥḪḫḲḳṢṣṬṭṮṯẒẓẔẕ".char_list()

fn is_promised(c: Char) -> Bool {
  Int(c) is 0..=0x17f | 0x218..=0x21b | 0x386 | 0x388..=0x3ce | 0x400..=0x45f
    or azerbaijani_and_ottoman.has(c)
}

test "every letter in the tables, or promised by them, folds as Unicode says" {
  for code in 0..0x2200 {
    c = try Char.of(u32(code))
    if is_promised(c) or compiled.letter(c) is not none {
      expect spelling(c) == unicode.fold_simple(unicode.nfd("{c}")).bytes
    }
  }
}

test "accents are ordered as Unicode orders them" {
  for first in accents {
    for second in accents {
      typed = "a{first.mark}{second.mark}"
      expect (unicode.nfd(typed) != typed) == (first.class > second.class)
    }
  }
}
