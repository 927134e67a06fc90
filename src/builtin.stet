// The tables that come with the package. They cover Turkish, Azerbaijani, Kurdish and
// transliterated Ottoman, the rest of Latin-1 and Latin Extended-A, Romanian, modern Greek and
// basic Cyrillic. README.md lists every letter, so keep it in step with these rows.

import ./tables { AccentRow, CaseRow, Tables }

pub const compiled: Tables = Tables.new(cases, accents) catch _ {
  panic("the rows below are sound")
}

pub const cases: List<CaseRow> = [
  CaseRow { capitals: "ÆÐØÞĐĦĲĿŁŊŒŦƏẞ", smalls: "æðøþđħĳŀłŋœŧəß" },
  CaseRow { capitals: "ΑΒΓΔΕΖΗΘΙΚΛΜΝΞΟΠΡΣΤΥΦΧΨΩ", smalls: "αβγδεζηθικλμνξοπρστυφχψω" },
  CaseRow {
    capitals: "АБВГДЕЖЗИКЛМНОПРСТУФХЦЧШЩЪЫЬЭЮЯ",
    smalls: "абвгдежзиклмнопрстуфхцчшщъыьэюя",
  },
  CaseRow { capitals: "ЂЄЅІЈЉЊЋЏ", smalls: "ђєѕіјљњћџ" },
  // Other forms of a letter: long s, final sigma, and the micro, ohm, kelvin and angstrom signs.
  CaseRow { capitals: "ſς\u{b5}\u{2126}\u{212a}\u{212b}", smalls: "sσμωkå" },
]

pub const accents: List<AccentRow> = [
  // Grave accent
  AccentRow { mark: '\u{300}', class: 230, bases: "AEIOUaeiouЕИеи", composed: "ÀÈÌÒÙàèìòùЀЍѐѝ" },
  // Acute accent
  AccentRow {
    mark: '\u{301}',
    class: 230,
    bases: "AEIOUYaeiouyCcLlNnRrSsZzΑΕΗΙΟΥΩϊαεηιϋουωГКгк",
    composed: "ÁÉÍÓÚÝáéíóúýĆćĹĺŃńŔŕŚśŹźΆΈΉΊΌΎΏΐάέήίΰόύώЃЌѓќ",
  },
  // Circumflex accent
  AccentRow {
    mark: '\u{302}',
    class: 230,
    bases: "AEIOUaeiouCcGgHhJjSsWwYy",
    composed: "ÂÊÎÔÛâêîôûĈĉĜĝĤĥĴĵŜŝŴŵŶŷ",
  },
  // Tilde
  AccentRow { mark: '\u{303}', class: 230, bases: "ANOanoIiUu", composed: "ÃÑÕãñõĨĩŨũ" },
  // Macron
  AccentRow { mark: '\u{304}', class: 230, bases: "AaEeIiOoUu", composed: "ĀāĒēĪīŌōŪū" },
  // Breve
  AccentRow {
    mark: '\u{306}',
    class: 230,
    bases: "AaEeGgIiOoUuУИиу",
    composed: "ĂăĔĕĞğĬĭŎŏŬŭЎЙйў",
  },
  // Dot above
  AccentRow { mark: '\u{307}', class: 230, bases: "CcEeGgIZz", composed: "ĊċĖėĠġİŻż" },
  // Diaeresis
  AccentRow {
    mark: '\u{308}',
    class: 230,
    bases: "AEIOUaeiouyYHhXxΙΥιυЕІеі",
    composed: "ÄËÏÖÜäëïöüÿŸḦḧẌẍΪΫϊϋЁЇёї",
  },
  // Ring above
  AccentRow { mark: '\u{30a}', class: 230, bases: "AaUu", composed: "ÅåŮů" },
  // Double acute accent
  AccentRow { mark: '\u{30b}', class: 230, bases: "OoUu", composed: "ŐőŰű" },
  // Caron
  AccentRow {
    mark: '\u{30c}',
    class: 230,
    bases: "CcDdEeLlNnRrSsTtZz",
    composed: "ČčĎďĚěĽľŇňŘřŠšŤťŽž",
  },
  // Dot below
  AccentRow { mark: '\u{323}', class: 220, bases: "DdHhKkSsTtZz", composed: "ḌḍḤḥḲḳṢṣṬṭẒẓ" },
  // Comma below
  AccentRow { mark: '\u{326}', class: 220, bases: "SsTt", composed: "ȘșȚț" },
  // Cedilla
  AccentRow {
    mark: '\u{327}',
    class: 202,
    bases: "CcGgKkLlNnRrSsTt",
    composed: "ÇçĢģĶķĻļŅņŖŗŞşŢţ",
  },
  // Ogonek
  AccentRow { mark: '\u{328}', class: 202, bases: "AaEeIiUu", composed: "ĄąĘęĮįŲų" },
  // Breve below
  AccentRow { mark: '\u{32e}', class: 220, bases: "Hh", composed: "Ḫḫ" },
  // Macron below
  AccentRow { mark: '\u{331}', class: 220, bases: "DdTtZz", composed: "ḎḏṮṯẔẕ" },
]
