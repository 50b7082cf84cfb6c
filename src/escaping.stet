// Writes real names so that git reads them as plain text.

// A line can't hold a line feed, so this set leaves out every other byte that a name can have.
const line_feed_set = "[!\u{1}-\t\u{b}-\u{10ffff}]"

// Git drops a carriage return at the end of a line, even after a backslash. macOS has files named
// "Icon\r".
const carriage_return_set = "[\r]"

// Git drops this at the start of a file.
pub const byte_order_mark = "\u{feff}"

// Returns a pattern that matches this name or path, and has no wildcards.
pub fn escape(name: Str) -> Text {
  claim literal(result.bytes) == some(name.bytes)
  claim not result.has('\n')
  claim is_spelling(result, name) by { escapes_spell(name.bytes) }

  name.bytes.flat_map(escape_byte).into_text() else panic("only ASCII bytes were replaced")
}

fn escape_byte(byte: u8) -> List<u8> {
  match byte {
    '*' | '?' | '[' | '\\' => ['\\', byte]
    '\n' => copy line_feed_set.bytes
    '\r' => copy carriage_return_set.bytes
    else => [byte]
  }
}

// Returns the one name or path that a pattern matches, or none if it has a wildcard.
pub fn unescape(pattern: Str) -> Text? {
  (plain, rest) = plain_start(pattern)
  if rest.is_empty() { plain } else { none }
}

// Returns the text that a pattern matches before its first wildcard, and the pattern from there on.
// A backslash at the very end counts as a wildcard.
pub fn plain_start(pattern: Str) -> (Text, Str) {
  var name = List<u8>(), rest = pattern.bytes
  while rest.first() is some(first) {
    (byte, size): (u8, Size) = if first == '\\' {
      (rest.get(1) else break, 2)
    } else if rest.starts_with(line_feed_set) {
      ('\n', line_feed_set.size)
    } else if rest.starts_with(carriage_return_set) {
      ('\r', carriage_return_set.size)
    } else if first is '*' | '?' | '[' {
      break
    } else {
      (first, 1)
    }

    name.push(byte)
    rest = rest[size..]
  }

  plain = name.into_text() else panic("only ASCII bytes were left out")
  (plain, pattern[pattern.size - rest.size..])
}

// Escapes the characters that only mean something at the start or the end of a line.
pub fn escape_ends(pattern: Str) -> Text {
  claim result == start_escape(pattern) + with_last_space_escaped(pattern)

  has_special_start = ["#", "!", byte_order_mark].any(start => pattern.starts_with(start))
  start = if has_special_start { "\\" } else { "" }
  if pattern.strip_suffix(" ") is some(rest) { "{start}{rest}\\ " } else { "{start}{pattern}" }
}

// Whether git reads all of this as one line, anywhere in a file, if a line feed follows it.
pub spec fn is_whole_line(line: [u8]) -> Bool {
  not (line.has('\n') or line.has(0) or line.ends_with("\r") or line.starts_with(byte_order_mark))
}

// The one name that a pattern matches, or none if it has a wildcard. This is how git reads a
// pattern, except that any set but the two above counts as a wildcard.
pub spec fn literal(pattern: [u8]) -> [u8]? {
  first = pattern.first() else return some([])
  if first == '\\' { return [try pattern.get(1)] + try literal(pattern[2..]) }
  if pattern.starts_with(line_feed_set) {
    return ['\n'] + try literal(pattern[line_feed_set.size..])
  }

  if pattern.starts_with(carriage_return_set) {
    return ['\r'] + try literal(pattern[carriage_return_set.size..])
  }

  if first is '*' | '?' | '[' { return none }
  [first] + try literal(pattern[1..])
}

proof fn reads_back(name: [u8]) {
  claim literal(name.flat_map(escape_byte)) == some(name)

  if name.size > 0 { reads_back(name[1..]) }
}

// What the proofs about whole lines need to know of an escaped name.
pub spec fn is_spelling(text: [u8], name: [u8]) -> Bool {
  literal(text) == some(name)
    and not (text.has('\n') or text.ends_with("\r"))
    and text.has(0) == name.has(0)
    and text.has('/') == name.has('/')
    and (not text.ends_with(" ")
      or (name.ends_with(" ") and literal(text[..text.size - 1]) == some(name[..name.size - 1])))
}

pub spec fn start_escape(pattern: [u8]) -> [u8] {
  if pattern.starts_with("#") or pattern.starts_with("!") or pattern.starts_with(byte_order_mark) {
    ['\\']
  } else {
    []
  }
}

pub spec fn with_last_space_escaped(pattern: [u8]) -> [u8] {
  if pattern.ends_with(" ") { pattern[..pattern.size - 1] + ['\\', ' '] } else { pattern }
}

proof fn escapes_spell(name: [u8]) {
  claim is_spelling(name.flat_map(escape_byte), name)
  decreases name.size

  reads_back(name)
  if name.last() is some(last) {
    rest = name[..name.size - 1]
    escapes_spell(rest)
    reads_back(rest)
    prove name.flat_map(escape_byte) == rest.flat_map(escape_byte) + escape_byte(last)
  }
}

// Text with no wildcard doesn't change how what follows it is read.
pub proof fn literal_then(text: [u8], rest: [u8]) {
  require literal(text) is not none

  claim literal(text + rest)
    == if literal(text) is some(a) and literal(rest) is some(b) { some(a + b) } else { none }
  decreases text.size

  if text.size > 0 {
    size = if text[0] == '\\' {
      2
    } else if text.starts_with(line_feed_set) {
      line_feed_set.size
    } else if text.starts_with(carriage_return_set) {
      carriage_return_set.size
    } else {
      1
    }

    prove (text + rest).starts_with(line_feed_set) == text.starts_with(line_feed_set)
    literal_then(text[size..], rest)
  }
}
