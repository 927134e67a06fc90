// The reasons that a call is refused.

import ../caseblind { FolderId }
import ./blocks { max_name_size }

// Two or more names, as typed and in listing order, that some rules would call equal.
pub data Clash { names: List<List<u8>> }

Clash is Shown {
  fn text(self) -> Text { @names.map(name => "\"{name.utf8_lossy()}\"").join(" = ") }
}

// A folder of a tree, and every group of its names that some rules would merge.
pub data FolderClashes { folder: FolderId, groups: List<Clash> }

pub type Error =
  | bad_name  // It's empty, "." or "..", or has a "/", so a path couldn't name it.
  | name_too_long
  | taken(List<u8>)  // The folder has an equal name, which was typed like this.
  | not_found
  | no_such_folder  // The folder has been removed.
  | not_empty
  | into_itself
  | clashes(List<Clash>)  // The new rules would merge each of these groups.
  | tree_clashes(List<FolderClashes>)
  | new_name_too_long(FolderId, List<u8>)  // This folder's entry has no room for a number.

Error is Shown {
  fn text(self) -> Text {
    match self {
      :bad_name => "a name can't be empty, \".\" or \"..\", or have a \"/\""
      :name_too_long => "a name can't be longer than {max_name_size} bytes"
      :taken(name) => "the folder already has \"{name.utf8_lossy()}\""
      :not_found => "the folder has no such name"
      :no_such_folder => "that folder has been removed"
      :not_empty => "only an empty folder can be removed"
      :into_itself => "a folder can't be moved inside itself"
      :clashes(groups) => "those rules would merge {groups.map(group => "{group}").join(", ")}"
      :tree_clashes(report) =>
        "those rules would merge names in {report.size.with_noun("folder", "folders")}"
      :new_name_too_long(_, name) =>
        "a new name for \"{name.utf8_lossy()}\" would be longer than {max_name_size} bytes"
    }
  }
}
