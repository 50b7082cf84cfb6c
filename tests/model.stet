// A slow, plain reading of an ignore file's text. It shares no code with the package, and doesn't
// use glob, as the package does. test/git.stet compares it with git itself.

import ignorefile { Decision, Fate, File }

// Walks down to each file as git does, and stops at the first folder that's excluded.
pub fn decisions(text: Str, files: [File]) -> List<Decision> {
  lines = text.lines()
  files.map(file => decide(lines, file.path))
}

fn decide(lines: [Str], path: Str) -> Decision {
  for at, byte in path.bytes {
    if byte == '/' and last_match(lines, path[..at], true) is (:ignored, line_number) {
      return Decision { path, fate: :ignored, line_number, excluded_folder: path[..at] }
    }
  }

  (fate, line_number) = last_match(lines, path, false)
  Decision { path, fate, line_number, excluded_folder: none }
}

// Whether the lines exclude the file or folder itself, whatever happens to the folders above it.
pub fn excludes(lines: [Str], path: Str, is_folder: Bool) -> Bool {
  last_match(lines, path, is_folder).0 == :ignored
}

// Returns the folders that a path is in, from the top down.
pub fn folders_above(path: Str) -> List<Str> {
  List.filled_by(path.size, at => at).filter(at => path[at] == '/').map(at => path[..at])
}

// Returns the marks of all the files in a folder. A folder that isn't in the tree has none.
pub fn marks_in(files: [File], folder: Str) -> List<Fate> {
  files.filter(file => file.path.starts_with("{folder}/")).map(file => file.fate)
}

fn last_match(lines: [Str], path: Str, is_folder: Bool) -> (Fate, Int?) {
  for at, line in reverse lines {
    if fate_by(line, path, is_folder) is some(fate) { return (fate, at + 1) }
  }

  (:kept, none)
}

// Returns what one line does to the file or folder itself, or none if it doesn't match.
pub fn fate_by(line: Str, path: Str, is_folder: Bool) -> Fate? {
  if line.starts_with("#") { return none }

  whole = without_trailing_spaces(line.bytes.strip_suffix("\r") else line.bytes)
  unsigned = whole.strip_prefix("!") else whole
  if unsigned.ends_with("/") and not is_folder { return none }

  pattern = unsigned.strip_suffix("/") else unsigned
  is_match = if pattern.has('/') {
    matches(pattern.strip_prefix("/") else pattern, 0, path.bytes)
  } else {
    matches(pattern, 0, (path.cut_last('/').1 else path).bytes)
  }

  if not is_match { none } else if line.starts_with("!") { Fate.kept } else { Fate.ignored }
}

fn without_trailing_spaces(line: [u8]) -> [u8] {
  var end = 0, is_escaped = false
  for at, byte in line {
    if is_escaped or byte != ' ' { end = at + 1 }
    is_escaped = byte == '\\' and not is_escaped
  }

  line[..end]
}

// Whether the pattern, from `at` on, matches all of the path.
// allow(may-not-terminate): each call starts further into the pattern, and tests' patterns are short.
fn matches(pattern: [u8], at: Size, path: [u8]) -> Bool {
  next = pattern.get(at) else return path.is_empty()
  if next == '*' { return stars_match(pattern, at, path) }

  byte = path.first() else return false
  match next {
    '?' => byte != '/' and matches(pattern, at + 1, path[1..])
    '[' => byte != '/'
      and set_end(pattern, at + 1, byte) is some(end)
      and matches(pattern, end, path[1..])
    '\\' => pattern.get(at + 1) == byte and matches(pattern, at + 2, path[1..])
    else => next == byte and matches(pattern, at + 1, path[1..])
  }
}

// Stars stay within one name, unless two or more of them make up a whole name.
fn stars_match(pattern: [u8], at: Size, path: [u8]) -> Bool {
  end = pattern.skip(at, "*")
  if end - at >= 2 and (at == 0 or pattern[at - 1] == '/') {
    if end == pattern.size { return true }
    if pattern[end] == '/' {
      return any skipped in 0..=path.size {
        (skipped == 0 or path[skipped - 1] == '/') and matches(pattern, end + 1, path[skipped..])
      }
    }
  }

  any skipped in 0..=path.find_or_end('/') { matches(pattern, end, path[skipped..]) }
}

// Reads the set that starts after a `[`. Returns where it ends, if it's well formed and has the
// byte.
fn set_end(pattern: [u8], start: Size, byte: u8) -> Size? {
  is_negated = pattern.get(start) is some('!' | '^')
  first = if is_negated { start + 1 } else { start }
  var at = first, is_listed = false
  while at == first or try pattern.get(at) != ']' {
    if class_at(pattern, at) is some(name) {
      if try is_in_class(name, byte) { is_listed = true }
      at += name.size + 4
      continue
    }

    (low, after) = try member_at(pattern, at)
    is_range = pattern.get(after) == '-' and pattern.get(after + 1) != ']'
    (high, end) = if is_range { try member_at(pattern, after + 1) } else { (low, after) }

    // Git takes the first byte even if the range is backward.
    if byte == low or low <= byte <= high { is_listed = true }
    at = end
  }

  if is_listed != is_negated { at + 1 } else { none }
}

// Returns a byte of a set, which may be escaped, and the position after it.
fn member_at(pattern: [u8], at: Size) -> (u8, Size)? {
  position = if pattern.get(at) == '\\' { at + 1 } else { at }
  (try pattern.get(position), position + 1)
}

// Returns the name in a class such as `[:digit:]`.
fn class_at(pattern: [u8], at: Size) -> [u8]? {
  rest = try pattern[at..].strip_prefix("[:")
  rest[..try rest.find(']')].strip_suffix(":")
}

// Returns none if there's no such class.
fn is_in_class(name: [u8], byte: u8) -> Bool? {
  match name.utf8_lossy() {
    "alnum" => byte is 'a'..='z' | 'A'..='Z' | '0'..='9'
    "alpha" => byte is 'a'..='z' | 'A'..='Z'
    "blank" => byte is ' ' | '\t'
    "cntrl" => byte is 0..=31 | 127
    "digit" => byte is '0'..='9'
    "graph" => byte is '!'..='~'
    "lower" => byte is 'a'..='z'
    "print" => byte is ' '..='~'
    "punct" => byte is '!'..='/' | ':'..='@' | '['..='`' | '{'..='~'
    "space" => byte is ' ' | '\t' | '\n' | '\r'
    "upper" => byte is 'A'..='Z'
    "xdigit" => byte is 'a'..='f' | 'A'..='F' | '0'..='9'
    else => none
  }
}
