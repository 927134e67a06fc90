// What several of the tests in this folder share.
import caseblind { CaseRow, FolderId, Rules, Tables, Volume }

// A folder's names, in listing order. They have to be UTF-8, so that no byte of theirs is lost.
pub fn names(volume: Volume, id: FolderId) -> List<Text> {
  volume.list(id).map(entry => entry.name.list().into_text() else panic("a name isn't UTF-8"))
}

// Each file's number is its place among these.
pub fn add_files(edit volume: Volume, id: FolderId, files: [Str]) {
  for i, name in files { volume.add_file(id, name, u64(i)) }
}

pub fn root_with(rules: Rules, files: [Str]) -> Volume {
  var volume = Volume(rules, seed: 0)
  add_files(edit volume, volume.root, files)
  volume
}

// This calls the full-width stop, U+FF0E, equal to ".".
pub const wide_stop_row = CaseRow { capitals: "\u{ff0e}", smalls: "." }

pub fn wide_stop_tables() -> Tables { Tables([wide_stop_row], []) }
