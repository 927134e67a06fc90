import unicode
import ./helpers { spelling }

// README.md lists these characters, along with the ranges below.
const other_letters = "ẞƏəḦḧẌẍḌḍḎḏḤḥḪḫḲḳṢṣṬṭṮṯẒẓẔẕ\u{2126}\u{212a}\u{212b}".char_list()

fn is_promised(c: Char) -> Bool {
  Int(c) is 0..=0x17f | 0x218..=0x21b | 0x386 | 0x388..=0x3ce | 0x400..=0x45f
    or Int(c) is 0x300..=0x304 | 0x306..=0x308 | 0x30a..=0x30c
    or Int(c) is 0x323 | 0x326..=0x328 | 0x32e | 0x331
    or other_letters.has(c)
}

test "every promised character folds as Unicode says, and no other is in the tables" {
  for code in 0..0x2200 {
    c = try Char.of(u32(code))
    if is_promised(c) {
      folded = spelling(compiled, c) else "{c.lower_ascii()}"
      expect folded == unicode.fold_simple(unicode.nfd("{c}"))
    } else {
      expect compiled.letter(c) is none
    }
  }
}

test "each language that's named has all of its letters, in every case and spelling" {
  (_, letters) = each(
    ("Turkish", "çğıİöşüâîû"),
    ("Azerbaijani", "çəğıİöşü"),
    ("Kurdish", "çêîşûḧẍ"),
    ("Romanian", "ăâîșțşţ"),
    ("Greek", "αβγδεζηθικλμνξοπρσςτυφχψωάέήίόύώϊϋΐΰ"),
  )
  for letter in letters.chars {
    pair = "{letter}{unicode.upper_char(letter)}"
    for c in (pair + unicode.nfd(pair)).chars { expect is_promised(c) }
  }
}

test "accents are ordered as Unicode orders them" {
  for first in accents {
    for second in accents {
      typed = "a{first.mark}{second.mark}"
      expect (unicode.nfd(typed) != typed) == (first.class > second.class)
    }
  }
}
