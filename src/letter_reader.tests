import ./builtin
import ./model
import ./tables { AccentRow, CaseRow }

fn fold_letters(name: [u8], is_turkish: Bool, tables: Tables = builtin.compiled) -> List<u8> {
  var reader = LetterReader {}, out = List<u8>()
  loop {
    piece = reader.next(name, tables, is_turkish)
    expect piece.word == words.first_bytes(piece.word, piece.size)
    if piece.size == 0 { return model.to_utf8(out) }
    out.extend(piece.word.le_bytes()[..piece.size])
  }
}

test "the four I's" {
  expect fold_letters("Iıİi", true) == "ııii".bytes
  expect fold_letters("Iıİi", false) == "iıi\u{307}i".bytes
}

test "an I is read with its accents, wherever it falls in a word" {
  before = "x".repeat(each(0..18))
  (typed, folded) = each(
    ("I\u{307}z", "iz"),
    ("I\u{323}\u{307}", "i\u{323}"),
    ("I\u{307}\u{307}", "i"),
    ("i\u{307}z", "iz"),
    ("i\u{323}\u{307}\u{307}\u{302}\u{307}", "i\u{323}\u{302}\u{307}"),
    ("i\u{302}\u{323}", "i\u{323}\u{302}"),
    ("I\u{302}\u{307}", "i\u{302}\u{307}"),
    ("I\u{323}", "ı\u{323}"),
    ("Îş", "i\u{302}s\u{327}"),
  )

  expect fold_letters(before + typed, true) == (before + folded).bytes
}

test "a dotless i is only written as a capital when it has no accent" {
  (typed, base) = each(
    ("I", "I"),
    ("ı", "I"),
    ("I\u{305}", "I"),  // This mark isn't in the tables.
    ("Į", "ı"),
    ("I\u{328}", "ı"),
    ("ı\u{323}", "ı"),
  )

  var reader = LetterReader()
  expect reader.next(typed, builtin.compiled, true).word.le_bytes().starts_with(base)
}

test "any number of accents are put in order" {
  typed = "É" + "\u{302}\u{323}\u{327}".repeat(500)
  ordered = "e" + "\u{327}".repeat(500) + "\u{323}".repeat(500) + "\u{301}" + "\u{302}".repeat(500)
  expect fold_letters(typed, false) == ordered.bytes
}

test "bytes that aren't UTF-8 stand for themselves" {
  expect fold_letters([0xdd, 'Z', 0xfd, 0xcc], true) == [0xdd, 'z', 0xfd, 0xcc]
}

test "a program's own tables may have long letters and accents" {
  wide = AccentRow { mark: '\u{1e944}', class: 230, bases: "𞤢αβ", composed: "αβγ" }
  own = Tables.new([CaseRow { capitals: "𞤀", smalls: "𞤢" }], [wide])
  expect fold_letters("𞤀γÖ", false, own) == "𞤢𞤢\u{1e944}\u{1e944}\u{1e944}Ö".bytes
}

test "it agrees with the model" (shape: List<u8>, is_turkish: Bool) {
  for _ in 0..4 {
    name = model.spell(shape)
    expect fold_letters(name, is_turkish) == model.fold_letters(name, is_turkish)
  }
}

test "it agrees with the model on every three of the awkward characters" {
  awkward = "iIıİÎĮşa\u{307}\u{302}\u{323}\u{328}".char_list()
  for a in awkward {
    for b in awkward {
      for c in awkward {
        for is_turkish in [false, true] {
          expect fold_letters("{a}{b}{c}", is_turkish)
            == model.fold_letters("{a}{b}{c}", is_turkish)
        }
      }
    }
  }
}

test "folding any bytes twice changes nothing more" (name: List<u8>, is_turkish: Bool) {
  once = fold_letters(name, is_turkish)
  expect fold_letters(once, is_turkish) == once
}

test "the shortcut for two bytes decodes every pair as UTF-8 does" {
  for first in 0x80..=0xff {
    for second in 0..=0xff {
      name = [u8(first), u8(second)]
      expected = name.decode_char(0).map(((c, size)) => (Int(c), size))
      expect decode(name, 0, words.load(name, 0)) == expected
    }
  }
}
