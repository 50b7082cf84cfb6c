// Applies the lines of an ignore file to a tree, as git does.

import ./escaping { is_whole_line }
import ./patterns { Rule }
import ./reading { reading }
import ./tree { EntryId, Fate, Tree, root }

pub data Line {
  text: Text,
  fate: Fate,
  matches: List<EntryId>,
  // The rule that the line was written from. A line that must stay has none.
  rule: Rule? = none,
  // Whether it's there to shut later files out of a folder, even if no file needs it today.
  is_fence: Bool = false,
}

pub fn Line.of_rule(tree: Tree, rule: Rule) -> Line {
  claim is_true_to_text(tree, result) and result.rule is not none

  Line { text: rule.text(tree), fate: rule.fate, matches: rule.matches(tree), rule }
}

pub fn lines_of(tree: Tree, rules: [Rule]) -> List<Line> {
  claim required_texts(result).is_empty() and are_true_to_text(tree, result)

  rules.map(rule => Line.of_rule(tree, rule))
}

pub fn Line.is_required(self) -> Bool { @rule is none }

// A list that has all but the settings' lines. Its ending is the required lines and those that
// overrule them, and the settings' lines will go between that and the early lines.
pub data Draft { lines: List<Line>, early_count: Size } where early_count <= lines.size

pub fn Draft.of_ending(take lines: List<Line>) -> Draft { Draft { lines, early_count: 0 } }

pub fn Draft.early(self) -> [Line] { @lines[..@early_count] }
pub fn Draft.ending(self) -> [Line] { @lines[@early_count..] }

// Returns the draft with some more lines at its start.
pub fn Draft.preceded_by(self, take first: List<Line>) -> Draft {
  early_count = first.size + @early_count
  Draft { lines: first + @lines, early_count }
}

// Returns the draft with some more lines at the end of its ending.
pub fn Draft.followed_by(self, take last: List<Line>) -> Draft {
  Draft { lines: @lines + last, early_count: @early_count }
}

// Whether what's recorded of a line is what its text says. For a line that must stay, that leaves
// out which entries it matches.
pub spec fn is_true_to_text(tree: Tree, line: Line) -> Bool {
  opaque

  is_whole_line(line.text)
    and (line.fate == :kept) == line.text.starts_with("!")
    and (every id in line.matches { id != root })
    and (line.rule is none or has_matches_of_text(tree, line))
}

spec fn has_matches_of_text(tree: Tree, line: Line) -> Bool {
  meaning = reading(line.text) else return false
  every id in root + 1..tree.entries.size {
    line.matches.any(matched => matched == id)
      == meaning.matches(tree.entries[id].path, tree.entries[id].is_folder)
  }
}

pub spec fn are_true_to_text(tree: Tree, lines: [Line]) -> Bool {
  every line in lines { is_true_to_text(tree, line) }
}

// The texts of the lines that must stay.
pub spec fn required_texts(lines: [Line]) -> [Text] {
  lines.filter(line => line.rule is none).map(line => line.text)
}

// Whether a draft has just the ending's required lines, and is as true to its text.
pub spec fn can_end_with(tree: Tree, lines: [Line], ending: [Line]) -> Bool {
  required_texts(lines) == required_texts(ending)
    and (are_true_to_text(tree, lines) or not are_true_to_text(tree, ending))
}

// What becomes of an entry, and why.
pub data Verdict {
  fate: Fate,
  // The position of the line that decides. If there's none, the entry is kept.
  line: Size?,
  // What that line matches, which is the entry itself or an excluded folder above it.
  matched: EntryId,
}

// Returns a verdict for each entry. The last line that matches an entry decides its fate, unless a
// folder above it is excluded.
pub fn apply(tree: Tree, lines: [Line]) -> List<Verdict> {
  claim result.size == tree.entries.size
  claim every id in 0..result.size { is_as_in_git(tree, lines, result, id) }

  // No exception ever reaches inside an excluded folder.
  claim every id in root + 1..result.size {
    if result[id].fate == :kept { result[tree.entries[id].parent].fate == :kept }
  }

  var verdicts = List<Verdict>()
  for id, line in last_matches(tree.entries.size, lines) {
    parent = tree.entries[id].parent
    if id != root and verdicts[parent].fate == :ignored {
      verdicts.push(verdicts[parent])
    } else {
      fate = if line is some(position) { lines[position].fate } else { Fate.kept }
      verdicts.push(Verdict { fate, line, matched: id })
    }
  }

  verdicts
}

// Returns the fate that these lines give each entry itself, whatever happens to its folders.
pub fn own_fates(tree: Tree, lines: [Line]) -> List<Fate?> {
  last_matches(tree.entries.size, lines).map(last => last.map(position => lines[position].fate))
}

// Returns, for each entry, the position of the last line that matches it.
fn last_matches(entry_count: Size, lines: [Line]) -> List<Size?> {
  claim result.size == entry_count
  claim every id, line in result { is_last_match(lines, id, line) }

  var last = List<Size?>.filled(entry_count, none)
  for position, line in lines {
    for id in line.matches { last[id] = position }
  }

  last
}

// Whether an entry's verdict follows from its folder's verdict and the lines.
pub spec fn is_as_in_git(tree: Tree, lines: [Line], verdicts: [Verdict], id: Int) -> Bool {
  parent = tree.entries[id].parent
  verdict = verdicts[id]
  if id != root and parent >= id { return false }
  if id != root and verdicts[parent].fate == :ignored { return verdict == verdicts[parent] }

  verdict.matched == id
    and is_last_match(lines, id, verdict.line)
    and (verdict.fate == :ignored) == (verdict.line is some(at) and lines[at].fate == :ignored)
}

// Whether this line matches the entry and no later one does, or for none, whether no line does.
pub spec fn is_last_match(lines: [Line], id: Int, line: Size?) -> Bool {
  if line is some(at) {
    at < lines.size
      and lines[at].matches.any(matched => matched == id)
      and every later in at + 1..lines.size {
        not lines[later].matches.any(matched => matched == id)
      }
  } else {
    every other in lines { not other.matches.any(matched => matched == id) }
  }
}
