// A sheet's file is named after its ink, so this also says what an ink may be called.
import ./values { complaint }

const extension = "png"

// With a dot and the extension, this is the longest name that a file can have.
const max_name_size = 251

// Some disks ignore case, so two names mustn't differ only in that.
const name_chars = ascii_set("abcdefghijklmnopqrstuvwxyz0123456789-_")

pub type InkName = Text where it.size <= max_name_size

fn is_spelled_as_ink(name: Str) -> Bool {
  not name.is_empty() and name.skip(0, name_chars) == name.size
}

pub fn read_ink_name(word: Str) -> InkName {
  if word.char_count() > max_name_size {
    fail complaint("an ink's name has at most {max_name_size} characters")
  }

  if not is_spelled_as_ink(word) {
    fail complaint("an ink's name has only lower-case letters, digits, - and _")
  }

  InkName(word)
}

pub fn of_ink(ink: InkName) -> Text {
  claim result.size <= 255  // That's the longest name that a disk takes.

  "{ink}.{extension}"
}

// True if a file's name is spelled as a sheet's is.
pub fn is_whole(name: Str) -> Bool {
  (ink, rest) = name.cut('.')
  is_spelled_as_ink(ink) and rest == extension
}

// True if a name is spelled as a sheet's is, or as the start of one.
pub fn is_start(name: Str) -> Bool {
  (ink, rest) = name.cut('.')
  is_spelled_as_ink(ink) and extension.starts_with(rest else "")
}
