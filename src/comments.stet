// Words the comment that says what a broad line is for.

import ./escaping { is_whole_line }

// Returns the comment for a line that decides these files, or none if there are fewer than two. A
// path that's listed twice counts once.
pub fn comment_for(paths: [Text]) -> Text? {
  claim if result is some(text) and paths.all(path => not path.has(0)) {
    text.starts_with("#") and is_whole_line(text)
  }

  first = try paths.min()
  count = Set.of(paths).size
  if count < 2 { return none }

  "# {count} files, such as {on_one_line(first)}"
}

// A line feed would end the comment, and make the rest of the name a pattern. Git would drop a
// carriage return at the end, and the comment would then name another file.
fn on_one_line(path: Str) -> Text {
  claim not (result.has('\n') or result.ends_with("\r"))
  claim if not path.has(0) { not result.has(0) }

  unbroken = path.replace("\n", `\n`)
  if unbroken.strip_suffix("\r") is some(rest) { rest + `\r` } else { unbroken }
}
