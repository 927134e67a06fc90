// Ḧ, ḧ, Ẍ and ẍ are H, h, X and x with a diaeresis.
import caseblind { AccentRow, CaseRow, Tables, Volume, same }
import ./helpers { root_with }

test "Ḧ and Ẍ match in every spelling, whether or not a program supplies rows for them" {
  pairs = CaseRow { capitals: "ḦẌ", smalls: "ḧẍ" }
  diaeresis = AccentRow { mark: '\u{308}', class: 230, composed: "ḦḧẌẍ" }
  var cases = caseblind.builtin_cases, accents = caseblind.builtin_accents
  if each(false, true) { cases.push(pairs) }
  if each(false, true) {
    accents.push(AccentRow { ..diaeresis, bases: each("HhXx", "hhxx") })
  }

  tables = Tables(cases, accents)

  start = "a".repeat(each(0, 70))
  (spellings, bare) = each(("Ḧ ḧ H\u{308} h\u{308}", "h"), ("Ẍ ẍ X\u{308} x\u{308}", "x"))
  for a in spellings.words() {
    for b in spellings.words().list() + [bare] {
      expect same(start + a, start + b, :english, tables) == (b != bare)
      expect same(start + a, start + b, :turkish, tables) == (b != bare)
      expect same(start + a, start + b, :exact, tables) == (a == b)
    }
  }
}

test "a folder holds a Kurdish name only once" {
  var volume = Volume(:turkish, seed: 0)
  root = volume.root
  volume.add_file(root, "Ḧesen.odt", 1)
  expect volume.find(root, "ḧESEN.ODT")?.name == "Ḧesen.odt".bytes
  expect volume.add_file(root, "H\u{308}esen.odt", 2) fails :taken(holder)
    and holder == "Ḧesen.odt".bytes
  expect volume.add_file(root, "Hesen.odt", 3) succeeds
}

test "Kurdish names clash, and are settled" {
  var volume = root_with(:exact, ["Ẍerîb.odt", "xerîb.odt", "ẍerîb.odt", "x\u{308}erîb.odt"])
  root = volume.root
  expect volume.preview_rules(root, :turkish).map(clash => clash.names.map(n => n.utf8_lossy()))
    == [["Ẍerîb.odt", "ẍerîb.odt", "x\u{308}erîb.odt"]]
  renames = volume.settle_tree(root, :turkish)
  expect renames.map(r => r.old_name.utf8_lossy()) == ["ẍerîb.odt", "x\u{308}erîb.odt"]
  expect renames.map(r => r.new_name.utf8_lossy()) == ["ẍerîb (2).odt", "x\u{308}erîb (3).odt"]
}

test "letters that aren't built in still only match themselves" {
  (capital, small) = each(("Ḡ", "ḡ"), ("Ḵ", "ḵ"), ("Ґ", "ґ"))
  expect not same(capital, small, each(:english, :turkish))
}
