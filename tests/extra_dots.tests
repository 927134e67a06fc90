// Under Turkish rules, combining dots on an i count for nothing.
import caseblind { AccentRow, CaseRow, Clash, Rules, Tables, Volume, same }
import ./helpers { names }

const seeds = [u64(0), 1, u64.max_value()]

// In these tests, * stands for the combining dot above and ^ for the combining circumflex.
fn typed(name: Str) -> Text { name.replace("*", "\u{307}").replace("^", "\u{302}") }

// Whether two names match. It expects `same` and a folder to agree, for any seed and in either
// order, and for names that are too long for the vector code.
fn matches(a: Str, b: Str, rules: Rules, tables: Tables = builtin_tables) -> Bool {
  answer = same(typed(a), typed(b), rules, tables)
  for padding in ["", "a".repeat(70)] {
    for (stored, sought) in [(a, b), (b, a)] {
      (name, other) = (typed(padding + stored), typed(padding + sought))
      expect same(name, other, rules, tables) == answer
      for seed in seeds {
        var volume = Volume(rules, tables, seed)
        volume.add_file(volume.root, name, 1)
        expect (volume.find(volume.root, other) is not none) == answer
      }
    }
  }

  answer
}

const builtin_tables = Tables(caseblind.builtin_cases, caseblind.builtin_accents) catch _ {
  panic("the built-in rows are sound")
}

test "a name that was lowered the English way finds the file, and can't be added beside it" {
  var volume = Volume(:turkish, seed: each(seeds))
  root = volume.root
  volume.add_file(root, "İzmir.odt", 1)
  expect volume.find(root, typed("i*zmir.odt"))?.name == "İzmir.odt".bytes
  expect volume.add_file(root, typed("i*zmir.odt"), 2) fails :taken(holder)
    and holder == "İzmir.odt".bytes
  expect volume.find(root, "Izmir.odt") is none
}

test "paths and removals pass over the dots, and a listing keeps them" {
  var volume = Volume(:turkish, seed: each(seeds))
  science = volume.make_folder(volume.root, "BİLİM")
  volume.add_file(science, typed("i*z.txt"), 1)
  expect volume.resolve(typed("bi*li*m/İZ.TXT")) == :file(1)
  expect volume.resolve("bilim/iz.txt") == :file(1)
  expect names(volume, science) == [typed("i*z.txt")]
  expect volume.remove(science, "iz.txt") == :file(1) and names(volume, science).is_empty()
}

test "a rename may add dots to a name, but can't use them to take another's" {
  var volume = Volume(:turkish, seed: each(seeds))
  root = volume.root
  volume.add_file(root, "iz", 1)
  volume.add_file(root, "ız", 2)
  expect volume.rename(root, "ız", root, typed("i*z")) fails :taken(holder) and holder == "iz".bytes
  volume.rename(root, typed("i*z"), root, typed("i**z"))
  expect names(volume, root) == [typed("ız"), typed("i**z")]
}

test "every dotted i matches every other, and no dotless one" {
  dotted = "i i* i** İ İ* I* I** ı*".words().list()
  name = each(dotted)
  for other in dotted { expect matches(name, other, :turkish) }
  for other in ["ı", "I"] { expect not matches(name, other, :turkish) }
}

test matches {
  "i*^", "î", :turkish               => true
  "i*^", "Î", :turkish               => true
  "i^*", "î", :turkish               => false
  "i^*", "Î", :turkish               => false
  "i**^*", "Î*", :turkish            => true
  "į*", "į", :turkish                => true
  "i*\u{328}", "į", :turkish         => true
  "i*\u{323}*", "İ\u{323}", :turkish => true
  "Į", "į", :turkish                 => false
  "z*", "ż", :turkish                => true
  "z*", "z", :turkish                => false
  "j*", "j", :turkish                => false
  "\u{456}*", "\u{456}", :turkish    => false  // Cyrillic has its own i.
  "i\u{305}*", "i\u{305}", :turkish  => false  // This mark isn't in the tables.
  "i*", "İ", :english                => true
  "i*", "i", :english                => false
  "i*", "İ*", :english               => false
  "i*", "İ", :exact                  => false
  "i*", "i", :exact                  => false
  "i*", "İ*", :exact                 => false
}

test "a rule change reports the names that dots no longer keep apart" {
  var volume = Volume(:exact, seed: each(seeds))
  root = volume.root
  for name in ["izmir", "i*zmir", "Izmir", "İzmir"] { volume.add_file(root, typed(name), 1) }
  (rules, groups) =
    each((Rules.turkish, "izmir=i*zmir=İzmir"), (Rules.english, "izmir=Izmir i*zmir=İzmir"))

  clashes = groups.words()
    .map(group => Clash { names: typed(group).split('=').map(name => copy name.bytes) })
  expect volume.preview_rules(root, rules) == clashes
  expect volume.set_rules(root, rules) fails :clashes(reported) and reported == clashes
}

test "a letter that the tables make one of the four goes the same way" {
  tables = Tables([CaseRow { capitals: "äéöü", smalls: "iİIı" }], [])
  letter = each("ä", "é", "ö", "ü")
  expect matches("{letter}*", "i", :turkish, tables)
    and matches("{letter}**", "i", :turkish, tables)
  expect not matches("{letter}**", "i", :english, tables)
}

// The vector code has shortcuts for these marks, which must not keep a dot that's inside one.
test "so does a mark that the tables make a dot, or build from one" {
  cedilla = AccentRow { mark: '\u{327}', class: 202, bases: "\u{307}", composed: "\u{308}" }
  tables = Tables([CaseRow { capitals: "\u{306}", smalls: "\u{307}" }], [cedilla])
  expect matches("i\u{306}", "i", :turkish, tables)
  expect matches("i\u{308}", "i\u{327}", :turkish, tables)
  expect matches("z\u{306}", "z*", :turkish, tables)
}

test "rows may make one letter both an İ and an i with a dot, since no rules keep those apart" {
  dotted = AccentRow { mark: '\u{307}', class: 230, bases: "i", composed: "ⅰ" }
  tables = Tables([CaseRow { capitals: "ⅠⅠ", smalls: each("İⅰ", "ⅰİ") }], [dotted])
  expect matches("Ⅰ", each("İ", "ⅰ"), each(Rules.english, :turkish), tables)
}
