import ./builtin
import ./helpers { spelling }

const acute = AccentRow { mark: '\u{301}', class: 230, bases: "EÇ", composed: "ÉḈ" }
const cedilla = AccentRow { mark: '\u{327}', class: 202, bases: "C", composed: "Ç" }

test "a letter expands to its small base and its accents" {
  tables = Tables.new([CaseRow { capitals: "Ə𐐀", smalls: "ə𐐨" }], [acute, cedilla])
  expect spelling(tables, 'É') == "e\u{301}" and spelling(tables, 'Ḉ') == "c\u{327}\u{301}"
  expect spelling(tables, 'Ə') == "ə" and spelling(tables, '𐐀') == "𐐨"
  expect spelling(tables, '\u{301}') == "\u{301}"
  expect spelling(tables, 'ə') is none and spelling(tables, '😀') is none
  expect tables.may_start_accent(0xcc) and not tables.may_start_accent(0xc3)
}

test "a letter's accents are put in order of class" {
  tables = Tables.new([], [acute, AccentRow { ..cedilla, bases: "É", composed: "Ȩ" }])
  expect spelling(tables, 'Ȩ') == "e\u{327}\u{301}"
}

test "the four I's are there even with no rows" {
  tables = Tables.new([], [])
  expect spelling(tables, 'İ') == "i\u{307}" and spelling(tables, 'I') == "i"
  expect tables.letter(each('I', 'ı', 'İ'))?.is_dotless_i == true
}

test "rows may repeat what's already known" {
  small = AccentRow { ..cedilla, bases: "c", composed: "ç" }
  expect Tables.new(
    [CaseRow { capitals: "AIÇəə", smalls: "aiçəə" }],
    [cedilla, small, small],
  ) succeeds
}

test "rows can't redefine a fixed letter" {
  (capital, small) = each(('I', 'ı'), ('İ', 'i'), ('ı', 'i'), ('a', 'b'), ('\u{307}', 'x'))
  row = CaseRow { capitals: "{capital}", smalls: "{small}" }
  expect Tables.new([row], []) fails TableError.conflict(capital)
  expect Tables.new([], [AccentRow { mark: '^', class: 230 }]) fails :conflict('^')
  expect Tables.new([], [AccentRow { mark: '\u{307}', class: 1 }]) fails :conflict('\u{307}')
}

test "rows can't make one letter both an I and an i" {
  expect Tables.new([CaseRow { capitals: "ⅠⅠ", smalls: each("Ii", "iI") }], []) fails :conflict('Ⅰ')
  expect Tables.new([], [AccentRow { ..cedilla, bases: "Ii", composed: "ⅠⅠ" }]) fails :conflict('Ⅰ')

  // The built-in rows pair the two Cyrillic letters, which this row would keep apart in Turkish.
  latin = CaseRow { capitals: "\u{406}\u{456}", smalls: "Ii" }
  expect Tables.new(builtin.cases + [latin], builtin.accents) fails :conflict('\u{406}')
}

test "rows that make no sense are refused" {
  expect Tables.new([CaseRow { capitals: "ƏÞ", smalls: "ə" }], []) fails :uneven_row("ƏÞ")
  expect Tables.new([CaseRow { capitals: "ƏƏ", smalls: "əþ" }], []) fails :conflict('Ə')
  expect Tables.new([CaseRow { capitals: "Əə", smalls: "əƏ" }], []) fails :cycle('Ə')
  stacked = AccentRow { ..acute, bases: "eαβγ", composed: "αβγδ" }
  expect Tables.new([], [stacked]) fails :too_many_accents('δ')
  expect "{TableError.cycle('Ə')}" == "U+018f is defined in terms of itself"
}
