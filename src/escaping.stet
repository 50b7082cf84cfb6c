// Writes real names so that git reads them as plain text.

// A line can't hold a line feed, so this set leaves out every other byte that a name can have.
const line_feed_set = "[!\u{1}-\t\u{b}-\u{10ffff}]"

// Git drops a carriage return at the end of a line, even after a backslash. macOS has files named
// "Icon\r".
const carriage_return_set = "[\r]"

// Git drops this at the start of a file.
pub const byte_order_mark = "\u{feff}"

// Returns a pattern that matches this name or path, and has no wildcards.
pub fn escape(name: Str) -> Text {
  claim literal(result.bytes) == some(name.bytes)
  claim not result.has('\n')

  proof reads_back(name.bytes)
  name.bytes.flat_map(escape_byte).into_text() else panic("only ASCII bytes were replaced")
}

fn escape_byte(byte: u8) -> List<u8> {
  match byte {
    '*' | '?' | '[' | '\\' => ['\\', byte]
    '\n' => copy line_feed_set.bytes
    '\r' => copy carriage_return_set.bytes
    else => [byte]
  }
}

// Escapes the characters that only mean something at the start or the end of a line.
pub fn escape_ends(pattern: Str) -> Text {
  has_special_start = ["#", "!", byte_order_mark].any(start => pattern.starts_with(start))
  start = if has_special_start { "\\" } else { "" }
  if pattern.strip_suffix(" ") is some(rest) { "{start}{rest}\\ " } else { "{start}{pattern}" }
}

// Whether git reads all of this as one line, anywhere in a file, if a line feed follows it.
pub spec fn is_whole_line(line: [u8]) -> Bool {
  not (line.has('\n') or line.has(0) or line.ends_with("\r") or line.starts_with(byte_order_mark))
}

// The one name that a pattern matches, or none if it has a wildcard. This is how git reads a
// pattern, except that any set but the two above counts as a wildcard.
pub spec fn literal(pattern: [u8]) -> [u8]? {
  first = pattern.first() else return some([])
  if first == '\\' { return [try pattern.get(1)] + try literal(pattern[2..]) }
  if pattern.starts_with(line_feed_set) {
    return ['\n'] + try literal(pattern[line_feed_set.size..])
  }

  if pattern.starts_with(carriage_return_set) {
    return ['\r'] + try literal(pattern[carriage_return_set.size..])
  }

  if first is '*' | '?' | '[' { return none }
  [first] + try literal(pattern[1..])
}

proof fn reads_back(name: [u8]) {
  claim literal(name.flat_map(escape_byte)) == some(name)

  if name.size > 0 { reads_back(name[1..]) }
}
