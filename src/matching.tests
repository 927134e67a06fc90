import sim
import ./builtin
import ./model
import ./row_model
import ./tables { AccentRow, CaseRow }

// Returns the rules that call two names equal.
fn equal_under(a: Str, b: Str) -> Text {
  Rules.all.filter(rules => same(a, b, rules, builtin.compiled)).map(rules => "{rules}").join(" ")
}

test equal_under {
  "", ""                        => "exact english turkish"
  "ödev", "ödev"                => "exact english turkish"
  "ÖDEV", "ödev"                => "english turkish"
  "ÇAĞ", "c\u{327}ag\u{306}"    => "english turkish"
  "IŞIK", "ışık"                => "turkish"
  "İZMİR", "izmir"              => "turkish"
  "I\u{307}zmir", "izmir"       => "turkish"
  "I\u{307}zmir", "İZMiR"       => "english turkish"
  "MİLLÎ", "millî"              => "turkish"
  "FILE.TXT", "file.txt"        => "english"
  "resim.GIF", "resim.gif"      => "english turkish"
  "ARŞİV.ZIP", "arşiv.zip"      => "turkish"
  "IŞIK.TIFF", "ışık.tiff"      => "turkish"
  "a.InI", "A.iNi"              => "english turkish"
  ".gizli.INI", ".GİZLİ.ini"    => "turkish"
  "SIRA.GIF", "sıra.gif"        => "turkish"
  "SIRA.GIF", "sira.gif"        => "english"
  "GIF", "gif"                  => "english"
  ".GIT", ".git"                => "english"
  "a.ZIP.txt", "a.zip.txt"      => "english"
  "a.ZIP.", "a.zip."            => "english"
  "resim.GIF", "resim.tif"      => ""
  "a.GIF", "a.gıf"              => "turkish"
  "a.gıf", "a.GİF"              => "turkish"
  "a.Į", "a.į"                  => "english"
  "İzmir", "i\u{307}zmir"       => "english turkish"
  "sıra", "sira"                => ""
  "şu", "su"                    => ""
  "straße", "STRASSE"           => ""
  "ders", "ders\0"              => ""
  "ders-notu", "DERS-NOTU2"     => ""
  "a\u{301}\u{302}", "â\u{301}" => ""
}

test "a stray byte isn't the accent that ends in it" {
  expect not same("ş", ['s', 0xa7], each(Rules.all), builtin.compiled)
  expect not same("s\u{327}", ['s', 0xa7], each(Rules.all), builtin.compiled)
}

fn check(a: [u8], b: [u8], rules: Rules, seed: u64) {
  is_turkish = rules is :turkish
  expected = if rules is :exact {
    a == b
  } else {
    model.fold(a, is_turkish) == model.fold(b, is_turkish)
  }

  expect same(a, b, rules, builtin.compiled) == expected
  expect same_by_pieces(a, b, rules, builtin.compiled) == expected

  matcher = Matcher(builtin.compiled, seed)
  expect matcher.hash(a, rules) == matcher.hash_by_pieces(a, rules)
  expect (matcher.folded(a, rules) == matcher.folded(b, rules)) == expected
  if expected { expect matcher.hash(a, rules) == matcher.hash(b, rules) }
}

test "two spellings are the same just when the model says so" (shape: List<u8>, seed: u64) {
  for start in 0..shape.size {
    part = shape[start..].first_items(1 + start % 6)
    (a, b) = (model.spell(part), model.spell(part))
    for rules in Rules.all { check(a, b, rules, seed) }
  }
}

test "a long name is the same as its folded form" (shape: List<u8>, is_turkish: Bool, seed: u64) {
  name = model.spell(shape)
  rules: Rules = if is_turkish { :turkish } else { :english }
  check(name, model.fold(name, is_turkish), rules, seed)
  check(model.fold(name, is_turkish), name + ['x'], rules, seed)
}

test "a difference is seen at every position" {
  (left, right) = each(
    ("I", "i"),
    ("I", "ı"),
    ("I\u{307}", "i"),
    ("I\u{307}", "I"),
    ("i\u{307}", "i"),
    ("i\u{307}\u{307}", "İ"),
    ("i\u{302}\u{307}", "î"),
    ("I\u{307}\u{302}", "I\u{302}"),
    ("Ş", "s\u{327}"),
    ("s", "ş"),
    ("", "\0"),
    (".I", ".i"),
    ("I.", "i."),
    (".I.", ".i."),
    (".ıyyyyyyyyI", ".İyyyyyyyyi"),
    (".I\u{328}", ".i\u{328}"),
  )
  for before in List.filled_by(18, n => n) + [55, 60, 61, 62, 63, 64, 127] {
    for behind in [0, 1, 7, 8, 9] {
      (a, b) = (
        "x".repeat(before) + left + "Y".repeat(behind),
        "X".repeat(before) + right + "y".repeat(behind),
      )
      for rules in Rules.all {
        check(a, b, rules, 0)
        check(b, a, rules, 0)
      }
    }
  }
}

test "similar names spread over an index" {
  rules = each(Rules.all)
  (prefix, shift) = (each("", "x".repeat(60)), each(0, 52))
  matcher = Matcher(builtin.compiled, 0)
  var buckets = Set<u64>()
  for n in 0..4096 {
    buckets.add((matcher.hash("{prefix}Ödev {n}.odt", rules) >> shift) & 4095)
  }

  expect buckets.size > 2500  // A random hash fills about 2,590.
  expect matcher.hash("a", rules) != Matcher(builtin.compiled, 1).hash("a", rules)
}

test "any rows give the answers that their model does" (seed: u64) {
  (supplied, tables) = row_model.any_rows()
  matcher = Matcher(tables, seed)
  for _ in 0..60 {
    // The padding takes a name to each side of the most that a vector holds.
    padding = "I".repeat(sim.one_of([0, 0, 0, 7, 58, 64])).into_bytes()
    shape = List.filled_by(1 + Sim.below(3), _ => u8(Sim.below(256)))
    (a, b) = (padding + model.spell(shape), padding + model.spell(shape))
    for rules in [Rules.english, :turkish] {
      expected = supplied.fold(a, rules is :turkish) == supplied.fold(b, rules is :turkish)
      expect same(a, b, rules, tables) == expected
      expect same_by_pieces(a, b, rules, tables) == expected
      if expected {
        expect matcher.hash(a, rules) == matcher.hash_by_pieces(b, rules)
      }
    }
  }
}

test "names that matched before dots were dropped from an i still match" (_run: u64) {
  (supplied, tables) = row_model.any_rows()
  marks = ["", "\u{307}", "\u{302}", "\u{328}"]
  var first_names = Map<List<row_model.Part>, Text>()
  for letter in "iIıİîÎįş".chars {
    for first in marks {
      for second in marks {
        name = "{letter}{first}{second}"
        key = supplied.fold(name, is_turkish: true, is_earlier: true)
        expect same(name, first_names.get_or_insert(key, name), :turkish, tables)
      }
    }
  }
}

test "names that matched before extensions had a rule still match" (_run: u64) {
  (supplied, tables) = row_model.any_rows()
  parts = [".", "\u{ff0e}", "I", "ı", "İ", "\u{328}"]
  var first_names = Map<List<row_model.Part>, Text>()
  for _ in 0..200 {
    name = List.filled_by(1 + Sim.below(4), _ => sim.one_of(parts)).join("")
    key = supplied.fold(name, is_turkish: true, is_earlier: true)
    expect same(name, first_names.get_or_insert(key, name), :turkish, tables)
  }
}

test "every short name of stops and I's matches just those that the model says" {
  supplied = row_model.Rows {
    cases: [CaseRow { capitals: "\u{ff0e}é", smalls: ".." }],  // A vector has a shortcut for é.
    accents: [AccentRow { mark: '\u{328}', class: 202 }],
  }

  matcher = Matcher(Tables(supplied.cases, supplied.accents), 0)
  var names: List<Text> = [""], first_names = Map<List<row_model.Part>, Text>(), hashes = Set<u64>()
  for _ in 0..4 {
    names = names.flat_map(
      name => [".", "\u{ff0e}", "é", "I", "ı", "i", "\u{328}"].map(part => name + part)
    )
    for name in names {
      first = first_names.get_or_insert(supplied.fold(name, is_turkish: true), name)
      expect matcher.same(name, first, :turkish)
      hashes.add(matcher.hash(name, :turkish))
      hashes.add(matcher.hash_by_pieces(name, :turkish))
    }
  }

  expect hashes.size == first_names.size
}
