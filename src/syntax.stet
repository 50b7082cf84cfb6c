// Takes the text of a required line apart. No other code looks for its `!`, its `#`, its last slash
// or the spaces at its end.

import ./tree { Fate }

pub data Syntax {
  // It's `kept` for an exception.
  fate: Fate,
  is_for_folders: Bool,
  // Whether the line ends with spaces that git drops. It keeps one that's escaped.
  has_dropped_spaces: Bool,
  // The line without its `!`, the slash that marks it as for folders, and those spaces. It's empty
  // for a comment, which matches nothing, just as a blank line does.
  pattern: Str,
  // What comes before the pattern's last slash, if it has one, and what comes after.
  folders: Str?,
  name: Str,
}

pub fn Syntax.of(line: Str) -> Syntax {
  claim (result.fate == :kept) == line.starts_with("!")
  claim line.bytes[if line.starts_with("!") { 1 } else { 0 }..].starts_with(result.pattern)

  unsigned = if line.starts_with("#") { line[..0] } else { line.trim_prefix("!") }
  trimmed = without_dropped_spaces(unsigned)
  pattern = trimmed.trim_suffix("/")
  (before, after) = pattern.cut_last('/')
  Syntax {
    fate: if line.starts_with("!") { :kept } else { :ignored },
    is_for_folders: pattern.size < trimmed.size,
    has_dropped_spaces: trimmed.size < unsigned.size,
    pattern,
    folders: after.map(_ => before),
    name: after else pattern,
  }
}

fn without_dropped_spaces(text: Str) -> Str {
  trimmed = text.trim_end_chars(" ")
  backslash_count = trimmed.size - trimmed.trim_end_chars(`\`).size
  is_escaped = trimmed.size < text.size and backslash_count % 2 == 1
  if is_escaped { text[..trimmed.size + 1] } else { trimmed }
}

// Whether it matches every name in the folders that it applies in, or every folder's name if it's
// for folders. src/coverage.stet goes by this, to tell which lines a setting still needs.
pub fn Syntax.is_for_every_name(self) -> Bool {
  not @name.is_empty() and @name.bytes.all(byte => byte == '*')
}

// Whether it can stand in for the fence that src/reopening.stet writes. That's stricter: it has to
// be for files too, and to end in just `*` or `**`. `/a/***`, or `/a/**` with a space after it,
// would do as well, but gets a fence anyway. A spare fence is harmless, and saved lists have them.
pub fn Syntax.can_be_fence(self) -> Bool {
  @name is "*" | "**" and not (@is_for_folders or @has_dropped_spaces)
}
