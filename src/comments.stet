// Words the comment that says what a broad line is for.

import ./escaping { is_whole_line }

// Returns the comment for a line that decides these files, or none if there are fewer than two. A
// path that's listed twice counts once.
pub fn comment_for(paths: [Text]) -> Text? {
  claim (result is none) == (file_count(paths) < 2)
  claim if result is some(text) { is_comment_for(text, paths) }
  claim if result is some(text) and paths.all(path => not path.has(0)) {
    text.starts_with("#") and is_whole_line(text)
  }

  first = try paths.min()
  count = Set.of(paths).size
  if count < 2 { return none }

  comment = "# {count} files, such as {on_one_line(first)}"
  prove count == file_count(paths)
  prove comment
    == "# ".bytes + signed_decimal(file_count(paths)) + " files, such as " + as_shown(first)
  prove every other in paths { not other.bytes.less(first.bytes) }
  comment
}

// A line feed would end the comment, and make the rest of the name a pattern. So would a carriage
// return, for some tools.
fn on_one_line(path: Str) -> Text {
  claim result == as_shown(path)
  claim not (result.has('\n') or result.has('\r'))
  claim if not path.has(0) { not result.has(0) }

  path.replace("\n", `\n`).replace("\r", `\r`)
}

pub spec fn file_count(paths: [Text]) -> Int { SpecSet.of(paths).size() }

// Whether the text says how many different paths there are, and names the first by its bytes. It
// has to be one line to any tool, including those that end a line at a carriage return.
pub spec fn is_comment_for(text: [u8], paths: [Text]) -> Bool {
  start = "# ".bytes + signed_decimal(file_count(paths)) + " files, such as "
  file_count(paths) >= 2 and not (text.has('\n') or text.has('\r')) and any example in paths {
    text == start + as_shown(example)
      and every other in paths { not other.bytes.less(example.bytes) }
  }
}

spec fn as_shown(path: [u8]) -> [u8] { path.replace("\n", `\n`).replace("\r", `\r`) }
