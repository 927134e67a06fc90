// Switches whole trees, as a user of the package would.
import caseblind { CaseRow, FolderClashes, FolderId, Rules, Tables, Volume }

type School { volume: Volume, root: FolderId, a: FolderId, b: FolderId, code: FolderId }

// Each file's number is its place among these.
fn add_files(edit volume: Volume, id: FolderId, names: [Str]) {
  for i, name in names { volume.add_file(id, name, u64(i)) }
}

fn School.new() -> School {
  var volume = Volume(:exact, seed: 0)
  root = volume.root
  a = volume.make_folder(root, "9A")
  b = volume.make_folder(root, "9B", rules: :english)
  add_files(edit volume, root, ["Not.txt", "not.txt"])
  add_files(edit volume, a, ["Işık.odt", "ışık.odt"])
  code = volume.make_folder(a, "kod")
  add_files(edit volume, code, ["Makefile", "makefile"])
  add_files(edit volume, b, ["İzmir.png", "izmir.png"])
  School { volume, root, a, b, code }
}

fn names(volume: Volume, id: FolderId) -> List<Text> {
  volume.list(id).map(entry => entry.name.utf8_lossy())
}

fn School.rules(self) -> List<Rules> { [@root, @a, @code, @b].map(id => @volume.rules(id)) }

fn School.is_as_new(self) -> Bool {
  new = School()
  @rules() == new.rules()
    and [@root, @a, @code, @b].all(id => @volume.list(id) == new.volume.list(id))
}

fn describe(volume: Volume, report: [FolderClashes]) -> List<Text> {
  report.map(clashes => "{volume.path(clashes.folder).utf8_lossy()}: {clashes.groups}")
}

test "a tree with clashes isn't switched, and all of them are reported" {
  var school = School()
  report = school.volume.preview_tree(school.root, :turkish)
  expect describe(school.volume, report) == [
    `: ["Not.txt" = "not.txt"]`,
    `9A: ["Işık.odt" = "ışık.odt"]`,
    `9A/kod: ["Makefile" = "makefile"]`,
    `9B: ["İzmir.png" = "izmir.png"]`,
  ]

  expect school.volume.switch_tree(school.root, :turkish) fails :tree_clashes(refused)
    and refused == report
  expect school.is_as_new()
  expect "{caseblind.Error.tree_clashes(report)}" == "those rules would merge names in 4 folders"

  school.volume.switch_tree(school.root, :exact)
  expect school.rules() == [:exact, :exact, :exact, :exact]
}

test "skipping a folder outside the tree has no effect" {
  school = School()
  report = school.volume.preview_tree(school.a, :turkish, skip: [school.root, school.b])
  expect report.map(clashes => clashes.folder) == [school.a, school.code]
}

test "skipping the starting folder leaves an empty tree" {
  var school = School()
  expect school.volume.preview_tree(school.a, :turkish, skip: [school.a]).is_empty()
  school.volume.switch_tree(school.a, :turkish, skip: [school.a])
  expect school.is_as_new()
}

test "a removed folder can't be started at or skipped" {
  School { volume: full, root, b, .. } = School()
  var volume = full
  for name in names(volume, b) { _ = volume.remove(b, name) }
  _ = volume.remove(root, "9B")
  expect volume.path(b) fails :no_such_folder

  start = each(root, b)
  skip: List<FolderId> = if start == b { each([], [b]) } else { each([b], [root, b]) }
  expect volume.preview_tree(start, :turkish, skip) fails :no_such_folder
  expect volume.switch_tree(start, :turkish, skip) fails :no_such_folder
  expect volume.plan_tree(start, :turkish, skip) fails :no_such_folder
}

fn root_with(rules: Rules, files: [Str]) -> Volume {
  var volume = Volume(rules, seed: 0)
  add_files(edit volume, volume.root, files)
  volume
}

fn new_names(volume: Volume) -> List<Text> {
  volume.plan_tree(volume.root, :turkish).map(rename => rename.new_name.utf8_lossy())
}

test "a file's number goes before its last dot, unless that's its first byte" {
  (name, numbered) = each(
    ("a.", "a (2)."),
    (".a", ".a (2)"),
    (".a.b", ".a (2).b"),
    ("..a", ". (2).a"),
    ("a..b", "a. (2).b"),
  )

  expect new_names(root_with(:exact, [name.upper_ascii(), name])) == [numbered]
}

test "files and folders in one group each take the lowest number that's free for them" {
  var volume = root_with(:exact, ["ab.c", "aB.c"])
  _ = volume.make_folder(volume.root, "Ab.c")
  volume.add_file(volume.root, "AB.c", 2)
  expect new_names(volume) == ["aB (2).c", "Ab.c (2)", "AB (3).c"]
}

test "a name that was given in another group isn't free" {
  var volume = root_with(:exact, ["a (2).b", "a.b (2)", "A.b (2)"])
  _ = volume.make_folder(volume.root, "A (2).b")
  expect new_names(volume) == ["A (2).b (2)", "A (2).b (3)"]
}

test "only a real dot starts an extension, whatever the tables" {
  tables = Tables([CaseRow { capitals: "\u{ff0e}", smalls: "." }], [])  // A full-width stop.
  var volume = Volume(:exact, tables, seed: 0)
  add_files(edit volume, volume.root, ["a.b.c", "A.b.c", "a.b\u{ff0e}c", "a\u{ff0e}b.c"])
  expect new_names(volume) == ["A.b (2).c", "a (2).b\u{ff0e}c", "a\u{ff0e}b (3).c"]
}

test "a name is too long by its own bytes and digits, and the first such is reported" {
  tail = "x".repeat(4079)
  var volume = root_with(:exact, ["II{tail}", "Iı{tail}", "ıI{tail}"])
  expect volume.plan_tree(volume.root, :turkish) fails :new_name_too_long(_, name)
    and name == "Iı{tail}".bytes

  volume = root_with(:exact, ["ıı{tail}", "II{tail}"])
  for n in 2..9 { volume.add_file(volume.root, "II{tail} ({n})", u64(n)) }
  expect new_names(volume) == ["II{tail} (9)"]
  volume.add_file(volume.root, "II{tail} (9)", 9)
  expect volume.plan_tree(volume.root, :turkish) fails :new_name_too_long(_, second)
    and second == "II{tail}".bytes
}
