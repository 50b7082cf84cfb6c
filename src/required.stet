// Reads the patterns that must stay, which may use all of gitignore's syntax.

import glob

import ./escaping { byte_order_mark }
import ./lines { Line }
import ./tree { EntryId, Tree, root }

// A pattern that git wouldn't read back as the same single line.
pub data BadPattern { pattern: Text }

BadPattern is Shown {
  fn text(self) -> Text {
    "the pattern \"{@pattern}\" has a line ending, a NUL or a byte order mark"
  }
}

// Returns a line for each pattern. An entry is only listed under the last of them that matches it,
// so these lines have to stay together and in order.
pub fn required_lines(tree: Tree, patterns: [Str]) -> List<Line> fails BadPattern {
  for pattern in patterns {
    if not is_one_line(pattern) { fail BadPattern { pattern } }
  }

  var lines = patterns.map(text => {
    Line { text, fate: if text.starts_with("!") { :kept } else { :ignored }, matches: [] }
  })

  if patterns.is_empty() { return lines }

  // glob only says whether a list of patterns matches, and not which one does. Halving the list is
  // much faster than trying each pattern on each entry.
  everything = List<EntryId>.filled_by(tree.entries.size - 1, at => root + 1 + at)
  (matched, _) = partition(tree, patterns, everything)
  var pending: List<(Size, Size, List<EntryId>)> = [(0, patterns.size, matched)]
  while pending.pop() is some((start, end, ids)) {
    if end - start == 1 {
      lines[start].matches = ids
    } else if not ids.is_empty() {
      middle = (start + end) / 2
      (later, earlier) = partition(tree, patterns[middle..end], ids)
      pending.push((start, middle, earlier))
      pending.push((middle, end, later))
    }
  }

  lines
}

fn is_one_line(pattern: Str) -> Bool {
  not (pattern.has('\n') or pattern.has(0))
    and not (pattern.ends_with("\r") or pattern.starts_with(byte_order_mark))
}

// Returns the entries that any of the patterns match, and then the others.
fn partition(tree: Tree, patterns: [Str], ids: [EntryId]) -> (List<EntryId>, List<EntryId>) {
  rules = glob.parse_gitignore(patterns.join("\n"))
  var matched = List<EntryId>(), others = List<EntryId>()
  for id in ids {
    entry = tree.entries[id]
    is_matched = rules.last_match(entry.path, entry.is_folder) != :unmatched
    if is_matched { matched.push(id) } else { others.push(id) }
  }

  (matched, others)
}
