import sim
import ./builtin
import ./letter_reader { LetterReader }
import ./model
import ./tables { AccentRow, CaseRow, Tables }

// Returns whether a vector could fold the name, in which case it has to agree with the reader.
fn folds(name: [u8], is_turkish: Bool, tables: Tables = builtin.compiled) -> Bool {
  actual = fold_letters(load(name), tables.shortcuts_for(is_turkish)) else return false
  var reader = LetterReader(), expected = List<u8>()
  loop {
    piece = reader.next(name, tables, is_turkish)
    if piece.size == 0 { break }
    expected.extend(piece.word.le_bytes()[..piece.size])
  }

  expect actual == load(expected)
  true
}

test "a vector folds the Turkish alphabet, however it's typed" {
  name = each(
    "",
    "@AZ[`az\{\0",
    "çÇğĞıİöÖşŞüÜâÂîÎûÛIi",
    "c\u{327}G\u{306}I\u{307}o\u{308}a\u{302}",
    "ı".repeat(31),
    "I\u{307}".repeat(21),
    "i\u{307}".repeat(21),
    "milli\u{302}",
  )

  expect folds(name, each(false, true))
}

test "a vector leaves reordering, and other letters, to the reader" {
  expect not folds(each("ç\u{302}", "a\u{302}\u{327}", "I\u{302}", "ı\u{307}", "σ", "日"), true)
}

test "a vector agrees with the reader on every two bytes that end in a high one" {
  is_turkish = each(false, true)
  for first in [u8(0), 'I', 'i', 'S'].list() + List.filled_by(128, n => u8(128 + n)) {
    for second in 0x7f..=0xff { _ = folds([first, u8(second)], is_turkish) }
  }
}

test "a vector agrees with the reader wherever a letter falls" {
  letter = each("ı", "İ", "ş", "I\u{307}", "i\u{307}", "S\u{327}", "\u{307}")
  for before in 0..=max_size - letter.size {
    for behind in [0, max_size - letter.size - before] {
      expect folds("I".repeat(before) + letter + "Y".repeat(behind), false)
      expect folds("X".repeat(before) + letter + "I".repeat(behind), true)
    }
  }
}

test "a vector agrees with the reader on awkward names" (shape: List<u8>, is_turkish: Bool) {
  for start in 0..shape.size {
    _ = folds(model.spell(shape[start..].first_items(1 + start % 4)).first_items(63), is_turkish)
  }
}

const parts = "I I i ı İ ş Ş s Ö é . 7 \0 \u{307} \u{327} \u{302}".words().list()

fn any_name() -> List<u8> {
  var name = ""
  for _ in 0..Sim.below(1 + Sim.below(40)) { name.add(sim.one_of(parts)) }
  name.bytes.first_items(max_size).list()
}

test "a vector agrees with the reader on Turkish names" (is_turkish: Bool) {
  for _ in 0..20 { _ = folds(any_name(), is_turkish) }
}

test "a vector follows a program's own tables" (is_turkish: Bool) {
  tables = sim.one_of([
    Tables([], []),
    Tables([CaseRow { capitals: "ŞÖé\u{327}", smalls: "\0Iı日" }], []),
    Tables([CaseRow { capitals: "\u{302}Ö", smalls: "x\u{307}" }], []),
    Tables([], [AccentRow { mark: 'ş', class: 230, bases: "I\0", composed: "Öé" }]),
    Tables([], [AccentRow { mark: '\u{327}', class: 1, bases: "\u{307}ı", composed: "\u{302}Ş" }]),
  ])

  for _ in 0..20 { _ = folds(any_name(), is_turkish, tables) }
}

test "a byte is found wherever it is, or else the end" {
  for size in [0, 1, 62, 63, 64, 130] {
    expect find_or_end("x".repeat(size), 0) == size
    expect find_or_end("x".repeat(size) + "/x/", '/') == size
  }
}
