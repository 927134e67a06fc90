// Switches whole trees, as a user of the package would.
import caseblind { FolderClashes, FolderId, Rules, Volume }

type School { volume: Volume, root: FolderId, a: FolderId, b: FolderId, code: FolderId }

// Each file's number is its place among these.
fn add_files(edit volume: Volume, id: FolderId, names: [Str]) {
  for i, name in names { volume.add_file(id, name, u64(i)) }
}

fn School.new() -> School {
  var volume = Volume(:exact, seed: 0)
  root = volume.root
  a = volume.make_folder(root, "9A")
  b = volume.make_folder(root, "9B", rules: :english)
  add_files(edit volume, root, ["Not.txt", "not.txt"])
  add_files(edit volume, a, ["Işık.odt", "ışık.odt"])
  code = volume.make_folder(a, "kod")
  add_files(edit volume, code, ["Makefile", "makefile"])
  add_files(edit volume, b, ["İzmir.png", "izmir.png"])
  School { volume, root, a, b, code }
}

fn names(volume: Volume, id: FolderId) -> List<Text> {
  volume.list(id).map(entry => entry.name.utf8_lossy())
}

fn School.rules(self) -> List<Rules> { [@root, @a, @code, @b].map(id => @volume.rules(id)) }

fn School.is_as_new(self) -> Bool {
  new = School()
  @rules() == new.rules()
    and [@root, @a, @code, @b].all(id => @volume.list(id) == new.volume.list(id))
}

fn describe(volume: Volume, report: [FolderClashes]) -> List<Text> {
  report.map(clashes => "{volume.path(clashes.folder).utf8_lossy()}: {clashes.groups}")
}

test "a tree with clashes isn't switched, and all of them are reported" {
  var school = School()
  report = school.volume.preview_tree(school.root, :turkish)
  expect describe(school.volume, report) == [
    `: ["Not.txt" = "not.txt"]`,
    `9A: ["Işık.odt" = "ışık.odt"]`,
    `9A/kod: ["Makefile" = "makefile"]`,
    `9B: ["İzmir.png" = "izmir.png"]`,
  ]

  expect school.volume.switch_tree(school.root, :turkish) fails :tree_clashes(refused)
    and refused == report
  expect school.is_as_new()
  expect "{caseblind.Error.tree_clashes(report)}" == "those rules would merge names in 4 folders"

  school.volume.switch_tree(school.root, :exact)
  expect school.rules() == [:exact, :exact, :exact, :exact]
}

test "skipping a folder outside the tree has no effect" {
  school = School()
  report = school.volume.preview_tree(school.a, :turkish, skip: [school.root, school.b])
  expect report.map(clashes => clashes.folder) == [school.a, school.code]
}

test "skipping the starting folder leaves an empty tree" {
  var school = School()
  expect school.volume.preview_tree(school.a, :turkish, skip: [school.a]).is_empty()
  school.volume.switch_tree(school.a, :turkish, skip: [school.a])
  expect school.is_as_new()
}

test "a removed folder can't be started at or skipped" {
  School { volume: full, root, b, .. } = School()
  var volume = full
  for name in names(volume, b) { _ = volume.remove(b, name) }
  _ = volume.remove(root, "9B")
  expect volume.path(b) fails :no_such_folder

  start = each(root, b)
  skip: List<FolderId> = if start == b { each([], [b]) } else { each([b], [root, b]) }
  expect volume.preview_tree(start, :turkish, skip) fails :no_such_folder
  expect volume.switch_tree(start, :turkish, skip) fails :no_such_folder
}
