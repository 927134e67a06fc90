// Which failure a refused call gives, and how that's shown.
import caseblind { AccentRow, CaseRow, Tables, Volume, same }
import ./helpers { root_with }

// Returns the text of a call's failure, or none if it succeeds.
fn refusal<T, E: Shown>(call: fn() -> T fails E) -> Text? {
  _ = call() catch e { return "{e}" }
  none
}

test "a refused change says why, and gives one reason if there are two" {
  var volume = Volume(:turkish, seed: 0)
  root = volume.root
  a = volume.make_folder(root, "a")
  volume.add_file(a, "x", 1)
  gone = volume.make_folder(root, "eski")
  _ = volume.remove(root, "eski")

  long = "x".repeat(4086)
  expect refusal(() => volume.add_file(gone, "", 2)) == "that folder has been removed"
  expect refusal(() => volume.add_file(root, long, 2)) == "a name can't be longer than 4085 bytes"
  expect refusal(() => volume.add_file(root, "{long}/", 2))
    == `a name can't be empty, "." or "..", or have a "/"`
  expect refusal(() => volume.rename(root, "yok", gone, "b")) == "the folder has no such name"
  expect refusal(() => volume.rename(root, "a", a, "..")) == "a folder can't be moved inside itself"
  expect refusal(() => volume.remove(root, "a")) == "only an empty folder can be removed"
}

test "a tree that can't be switched or settled says why" {
  (first, second) = ("b".repeat(4082), "B".repeat(4082))
  var volume = root_with(:exact, [first, second])
  root = volume.root
  expect refusal(() => volume.switch_tree(root, :turkish))
    == "those rules would merge names in 1 folder"
  expect refusal(() => volume.settle_tree(root, :turkish))
    == "a new name for \"{second}\" would be longer than 4085 bytes"
}

test "a bad row says what's wrong with it" {
  uneven = CaseRow { capitals: "ƏÞ", smalls: "ə" }
  stacked = AccentRow { mark: '\u{301}', class: 230, bases: "eαβγ", composed: "αβγδ" }
  expect refusal(() => Tables([uneven], [])) == `the row with "ƏÞ" has halves of different lengths`
  expect refusal(() => Tables([], [stacked])) == "U+03b4 has more than 3 accents"
}

test "a row that contradicts the built-in ones is only refused beside them" {
  row = CaseRow { capitals: "Ḧ", smalls: "h" }
  expect refusal(() => Tables(caseblind.builtin_cases + [row], caseblind.builtin_accents))
    == "U+1e26 is given two meanings"
  expect same("Ḧ", "H", :turkish, Tables([row], []))
}
