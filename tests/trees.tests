// Switches whole trees, as a user of the package would.
import caseblind { FolderClashes, FolderId, Rename, Rules, Volume }
import ./helpers { add_files, names, root_with, wide_stop_tables }

type School { volume: Volume, root: FolderId, a: FolderId, b: FolderId, code: FolderId }

fn School.new() -> School {
  var volume = Volume(:exact, seed: 0)
  root = volume.root
  a = volume.make_folder(root, "9A")
  b = volume.make_folder(root, "9B", rules: :english)
  add_files(edit volume, root, ["Not.txt", "not.txt"])
  add_files(edit volume, a, ["Işık.odt", "ışık.odt"])
  code = volume.make_folder(a, "kod")
  add_files(edit volume, code, ["Makefile", "makefile"])
  add_files(edit volume, b, ["İzmir.png", "izmir.png"])
  School { volume, root, a, b, code }
}

fn School.rules(self) -> List<Rules> { [@root, @a, @code, @b].map(id => @volume.rules(id)) }

fn School.is_as_new(self) -> Bool {
  new = School()
  @rules() == new.rules()
    and [@root, @a, @code, @b].all(id => @volume.list(id) == new.volume.list(id))
}

fn describe(volume: Volume, report: [FolderClashes]) -> List<Text> {
  report.map(clashes => "{volume.path(clashes.folder).utf8_lossy()}: {clashes.groups}")
}

test "a tree with clashes isn't switched, and all of them are reported" {
  var school = School()
  report = school.volume.preview_tree(school.root, :turkish)
  expect describe(school.volume, report) == [
    `: ["Not.txt" = "not.txt"]`,
    `9A: ["Işık.odt" = "ışık.odt"]`,
    `9A/kod: ["Makefile" = "makefile"]`,
    `9B: ["İzmir.png" = "izmir.png"]`,
  ]

  expect school.volume.switch_tree(school.root, :turkish) fails :tree_clashes(refused)
    and refused == report
  expect school.is_as_new()
  expect "{caseblind.Error.tree_clashes(report)}" == "those rules would merge names in 4 folders"

  school.volume.switch_tree(school.root, :exact)
  expect school.rules() == [:exact, :exact, :exact, :exact]
}

test "skipping a folder outside the tree has no effect" {
  school = School()
  report = school.volume.preview_tree(school.a, :turkish, skip: [school.root, school.b])
  expect report.map(clashes => clashes.folder) == [school.a, school.code]
}

test "skipping the starting folder leaves an empty tree" {
  var school = School()
  expect school.volume.preview_tree(school.a, :turkish, skip: [school.a]).is_empty()
  school.volume.switch_tree(school.a, :turkish, skip: [school.a])
  expect school.volume.settle_tree(school.a, :turkish, skip: [school.a]).is_empty()
  expect school.is_as_new()
}

test "a removed folder can't be started at or skipped" {
  School { volume: full, root, b, .. } = School()
  var volume = full
  for name in names(volume, b) { _ = volume.remove(b, name) }
  _ = volume.remove(root, "9B")
  expect volume.path(b) fails :no_such_folder

  start = each(root, b)
  skip: List<FolderId> = if start == b { each([], [b]) } else { each([b], [root, b]) }
  expect volume.preview_tree(start, :turkish, skip) fails :no_such_folder
  expect volume.switch_tree(start, :turkish, skip) fails :no_such_folder
  expect volume.plan_tree(start, :turkish, skip) fails :no_such_folder
  expect volume.settle_tree(start, :turkish, skip) fails :no_such_folder
}

fn new_names(volume: Volume) -> List<Text> {
  volume.plan_tree(volume.root, :turkish).map(rename => rename.new_name.utf8_lossy())
}

test "a file's number goes before its last stop, unless that's its first byte" {
  (name, numbered) = each(
    ("a.", "a (2)."),
    (".a", ".a (2)"),
    (".a.b", ".a (2).b"),
    ("..a", ". (2).a"),
    ("a..b", "a. (2).b"),
  )

  expect new_names(root_with(:exact, [name.upper_ascii(), name])) == [numbered]
}

test "files and folders in one group each take the lowest number that's free for them" {
  var volume = root_with(:exact, ["ab.c", "aB.c"])
  _ = volume.make_folder(volume.root, "Ab.c")
  volume.add_file(volume.root, "AB.c", 2)
  expect new_names(volume) == ["aB (2).c", "Ab.c (2)", "AB (3).c"]
}

test "a name that was given in another group isn't free" {
  var volume = root_with(:exact, ["a (2).b", "a.b (2)", "A.b (2)"])
  _ = volume.make_folder(volume.root, "A (2).b")
  expect new_names(volume) == ["A (2).b (2)", "A (2).b (3)"]
}

test "a number only goes before a plain stop, and not one that the tables make" {
  var volume = Volume(:exact, wide_stop_tables(), seed: 0)
  add_files(edit volume, volume.root, ["a.b.c", "A.b.c", "a.b\u{ff0e}c", "a\u{ff0e}b.c"])
  expect new_names(volume) == ["A.b (2).c", "a (2).b\u{ff0e}c", "a\u{ff0e}b (3).c"]
}

test "a name is too long by its own bytes and digits, and the first such is reported" {
  tail = "x".repeat(4079)
  var volume = root_with(:exact, ["II{tail}", "Iı{tail}", "ıI{tail}"])
  expect volume.plan_tree(volume.root, :turkish) fails :new_name_too_long(_, name)
    and name == "Iı{tail}".bytes

  volume = root_with(:exact, ["ıı{tail}", "II{tail}"])
  for n in 2..9 { volume.add_file(volume.root, "II{tail} ({n})", u64(n)) }
  expect new_names(volume) == ["II{tail} (9)"]
  volume.add_file(volume.root, "II{tail} (9)", 9)
  expect volume.plan_tree(volume.root, :turkish) fails :new_name_too_long(_, second)
    and second == "II{tail}".bytes
}

fn renamed(folder: FolderId, old_name: [u8], new_name: [u8]) -> Rename {
  Rename { folder, old_name: old_name.list(), new_name: new_name.list() }
}

// Settles the whole volume under Turkish rules, which has to go as planned.
fn settle(edit volume: Volume, skip: [FolderId] = []) -> List<Rename> {
  plan = volume.plan_tree(volume.root, :turkish, skip)
  expect volume.settle_tree(volume.root, :turkish, skip) == plan
  plan
}

test "the school is settled, apart from a folder that's skipped" {
  var school = School()
  expect settle(edit school.volume, skip: [school.code]) == [
    renamed(school.root, "not.txt", "not (2).txt"),
    renamed(school.a, "ışık.odt", "ışık (2).odt"),
    renamed(school.b, "izmir.png", "izmir (2).png"),
  ]

  expect school.rules() == [:turkish, :turkish, :exact, :turkish]
  expect names(school.volume, school.a) == ["Işık.odt", "kod", "ışık (2).odt"]
  expect school.volume.resolve("9a/IŞIK (2).ODT") == :file(1)
  expect school.volume.resolve("9a/KOD/makefile") == :file(1)
  expect school.volume.resolve("9a/KOD/MAKEFILE") is none
  expect settle(edit school.volume, skip: [school.code]).is_empty()
}

test "entries are renamed in listing order, past the names that are there" {
  var volume = root_with(:exact, [
    "Ödev.odt", "a.tar.gz", "A.tar.gz", "ödev.odt", "ÖDEV (2).odt", "ÖDEV.ODT", ".Gizli", ".gizli",
  ])
  root = volume.root
  expect settle(edit volume) == [
    renamed(root, "A.tar.gz", "A.tar (2).gz"),
    renamed(root, "ödev.odt", "ödev (3).odt"),
    renamed(root, "ÖDEV.ODT", "ÖDEV (4).ODT"),
    renamed(root, ".gizli", ".gizli (2)"),
  ]

  expect names(volume, root) == [
    "Ödev.odt", "a.tar.gz", "ÖDEV (2).odt", ".Gizli", "A.tar (2).gz", "ödev (3).odt",
    "ÖDEV (4).ODT", ".gizli (2)",
  ]
}

test "the old rules don't make a new name taken" {
  var volume = root_with(:english, ["İz", "iz", "Iz (2)"])
  expect settle(edit volume) == [renamed(volume.root, "iz", "iz (2)")]
}

test "a name that ends in a number gets another" {
  var volume = root_with(:exact, ["a", "A", "a (2)", "A (2)"])
  root = volume.root
  expect settle(edit volume) == [renamed(root, "A", "A (3)"), renamed(root, "A (2)", "A (2) (2)")]
}

test "a folder that's renamed keeps its id, even if it's skipped" {
  var volume = root_with(:exact, ["v1.0"])
  inner = volume.make_folder(volume.root, "V1.0")
  add_files(edit volume, inner, ["x", "X"])
  first = renamed(volume.root, "V1.0", "V1.0 (2)")
  if each(false, true) {
    expect settle(edit volume, skip: [inner]) == [first]
    expect volume.rules(inner) == :exact and names(volume, inner) == ["x", "X"]
  } else {
    expect settle(edit volume) == [first, renamed(inner, "X", "X (2)")]
  }

  expect volume.path(inner) == "V1.0 (2)".bytes and volume.resolve("v1.0 (2)") == :folder(inner)
}

test "a skipped folder's old path may lead to another folder" {
  var volume = Volume(:exact, seed: 0)
  first = volume.make_folder(volume.root, "KOD")
  skipped = volume.make_folder(volume.root, "kod")
  expect settle(edit volume, skip: [skipped]) == [renamed(volume.root, "kod", "kod (2)")]
  expect volume.resolve("kod") == :folder(first) and volume.resolve("kod (2)") == :folder(skipped)
}

test "a folder is settled even if one above it is skipped" {
  var school = School()
  expect school.volume.settle_tree(school.code, :turkish, skip: [school.a])
    == [renamed(school.code, "makefile", "makefile (2)")]
  expect school.rules() == [:exact, :exact, :turkish, :english]
}

test "a new name that's too long refuses the whole call" {
  var volume = root_with(:exact, ["x", "X"])
  root = volume.root
  long = volume.make_folder(root, "uzun")
  size = each(4081, 4082)
  add_files(edit volume, long, ["b".repeat(size), "B".repeat(size)])
  if size == 4081 {
    expect settle(edit volume).map(rename => rename.new_name.size) == [5, 4085]
    return
  }

  refusal = caseblind.Error.new_name_too_long(long, "B".repeat(size).into_bytes())
  expect volume.plan_tree(root, :turkish) fails planned and planned == refusal
  expect volume.settle_tree(root, :turkish) fails settled and settled == refusal
  expect volume.rules(root) == :exact and names(volume, root) == ["x", "X", "uzun"]
}

test "settling a copy of a volume leaves the original as it was" {
  original = root_with(:exact, ["Işık.odt", "ışık.odt"])
  var settled = copy original
  _ = settle(edit settled)
  expect names(settled, settled.root) == ["Işık.odt", "ışık (2).odt"]
  expect original.rules(original.root) == :exact
  expect names(original, original.root) == ["Işık.odt", "ışık.odt"]
}
