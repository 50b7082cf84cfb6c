// Reads the patterns that must stay, which may use all of gitignore's syntax.

import glob

import ./candidates { Index, Start }
import ./escaping { byte_order_mark, is_whole_line }
import ./lines { Line, are_true_to_text, required_texts }
import ./patterns { Rule }
import ./recognizing { Recognizer }
import ./syntax { Syntax }
import ./tree { EntryId, Tree, root }

// The characters that don't just stand for themselves in a pattern.
const special = ascii_set(`*?[\`)

// Why a pattern can't stay. Each case holds the pattern.
pub type BadPattern = not_one_line(Text) | ambiguous_stars(Text) | ambiguous_space(Text)

BadPattern is Shown {
  fn text(self) -> Text {
    match self {
      :not_one_line(pattern) => "\"{pattern}\" has a line ending, a NUL or a byte order mark"
      :ambiguous_stars(pattern) => "\"{pattern}\" has a ** that's ambiguous, so use * or /**"
      :ambiguous_space(pattern) => "\"{pattern}\" has [:space:], which is ambiguous for a name here"
    }
  }
}

// Returns a line for each pattern. An entry may only be listed under the last of them that matches
// it, so these lines have to stay together and in order.
pub fn required_lines(tree: Tree, patterns: [Str]) -> List<Line> fails BadPattern {
  claim if patterns.all(pattern => is_ordinary(pattern)) { succeeds }
  claim if succeeds {
    every pattern in patterns { is_whole_line(pattern) }
  }

  claim if succeeds {
    result.size == patterns.size
      and every at, line in result { line.text == patterns[at] and line.rule is none }
  }

  claim if succeeds {
    required_texts(result) == patterns and are_true_to_text(tree, result)
  }

  if patterns.is_empty() { return [] }

  has_odd_space = tree.entries.any(entry => entry.name.has('\u{b}') or entry.name.has('\u{c}'))
  for pattern in patterns {
    if not is_one_line(pattern) { fail BadPattern.not_one_line(pattern) }
    if has_ambiguous_stars(pattern) { fail BadPattern.ambiguous_stars(pattern) }
    if has_odd_space and has_ambiguous_space(pattern) { fail BadPattern.ambiguous_space(pattern) }
  }

  var lines = patterns.map(text => Line { text, fate: Syntax.of(text).fate, matches: [] })
  recognizer = Recognizer.new(tree)
  var seen = Set<Rule>(), others = List<Size>()
  for at, pattern in reverse patterns {
    match recognizer.read(pattern) {
      :rule(rule) => if seen.add(rule) { lines[at].matches = rule.matches(tree) }
      :matches_nothing => {}
      :other_kind => others.push(at)
    }
  }

  index = Index.new(tree)
  for start, positions in others.reversed().group_by(at => Start.of(patterns[at])) {
    invariant every line in lines {
      every id in line.matches { id != root }
    }

    alike = positions.map(at => patterns[at])
    for at, ids in take last_matched(tree, alike, index.candidates(start)) {
      lines[positions[at]].matches = ids
    }
  }

  lines
}

// Returns, for each pattern, those of the candidates that it's the last to match.
fn last_matched(tree: Tree, patterns: [Str], candidates: [EntryId]) -> List<List<EntryId>> {
  proved require every id in candidates { id != root }

  claim every ids in result {
    every id in ids { id != root }
  }

  // glob only says whether a list of patterns matches, and not which one does. Halving the list is
  // much faster than trying each pattern on each entry.
  var found = List<List<EntryId>>.filled(patterns.size, [])
  (matched, _) = partition(tree, patterns, candidates)
  var pending: List<(Size, Size, List<EntryId>)> = [(0, patterns.size, matched)]
  while pending.pop() is some((start, end, ids)) {
    invariant every part in pending {
      every id in part.2 { id != root }
    }

    if end - start == 1 {
      found[start] = ids
    } else if not ids.is_empty() {
      middle = (start + end) / 2
      (later, earlier) = partition(tree, patterns[middle..end], ids)
      pending.push((start, middle, earlier))
      pending.push((middle, end, later))
    }
  }

  found
}

fn is_one_line(pattern: Str) -> Bool {
  claim result == is_whole_line(pattern)

  not (pattern.has('\n') or pattern.has(0))
    and not (pattern.ends_with("\r") or pattern.starts_with(byte_order_mark))
}

// By git's manual, the stars in `/a**` and `a**/b` stay within one name. Git 2.39 lets them cross
// folders, so it could ignore a kept file that we took to be safe. It also misreads `**\/`.
fn has_ambiguous_stars(line: Str) -> Bool {
  claim if result { has_stray_stars(line) }

  if not line.contains("**") { return false }

  pattern = Syntax.of(line).pattern
  if pattern.is_empty() { return false }
  if line.contains(`**\/`) { return true }

  first_special = pattern.bytes.find_in(special) else return false
  before = pattern[..first_special]
  after = (pattern[first_special..].strip_prefix("**") else return false).trim_start_chars("*")
  pattern.has('/')
    and not (before.is_empty() or before.ends_with("/"))
    and (after.is_empty() or after.starts_with("/"))
}

// By git's manual, `[:space:]` has the vertical tab and the form feed. Git 2.39 leaves them out,
// which only matters if a name has one.
fn has_ambiguous_space(line: Str) -> Bool { Syntax.of(line).pattern.contains("[:space:]") }

// Returns the entries that any of the patterns match, and then the others.
fn partition(tree: Tree, patterns: [Str], ids: [EntryId]) -> (List<EntryId>, List<EntryId>) {
  rules = glob.parse_gitignore(patterns.join("\n"))
  var matched = List<EntryId>(), others = List<EntryId>()
  for id in ids {
    entry = tree.entries[id]
    is_matched = rules.last_match(entry.path, entry.is_folder) != :unmatched
    if is_matched { matched.push(id) } else { others.push(id) }
  }

  (matched, others)
}

// These patterns are always accepted, and so are some others.
pub spec fn is_ordinary(pattern: [u8]) -> Bool {
  is_whole_line(pattern) and not has_stray_stars(pattern) and not pattern.contains("[:space:]")
}

// Whether two stars come after the start of a name, or before an escaped slash.
spec fn has_stray_stars(line: [u8]) -> Bool {
  start = if line.starts_with("!") { 1 } else { 0 }
  line.contains(`**\/`) or any at in start + 1..line.size {
    appears_at(line, "**", at) and line[at - 1] is not ('/' | '*')
  }
}
