// The reasons that a call is refused.

import ./blocks { max_name_size }

pub type Error =
  | bad_name  // It's empty, "." or "..", or has a "/", so a path couldn't name it.
  | name_too_long
  | taken(List<u8>)  // The folder has an equal name, which was typed like this.
  | not_found

Error is Shown {
  fn text(self) -> Text {
    match self {
      :bad_name => "a name can't be empty, \".\" or \"..\", or have a \"/\""
      :name_too_long => "a name can't be longer than {max_name_size} bytes"
      :taken(name) => "the folder already has \"{name.utf8_lossy()}\""
      :not_found => "the folder has no such name"
    }
  }
}
