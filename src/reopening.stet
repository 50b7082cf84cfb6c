// Brings back the folders that required lines exclude, where only some of their files are kept. Git
// doesn't look inside an excluded folder, but `!/out/` alone would let in all that's added to it
// later. So `/out/*` follows it as a fence, and then an exception for each entry that's kept.
//
// A folder whose files are all kept needs no fence, since it comes back whole.

import ./lines { Line, apply, are_true_to_text, required_texts }
import ./names { all_names }
import ./patterns { Pattern, Rule, exact_rule }
import ./syntax { Syntax }
import ./tree { EntryId, Tree, root }

// These have to follow the required lines, whose own exceptions would get through a fence.
pub fn reopening_lines(tree: Tree, required: [Line]) -> List<Line> {
  claim required_texts(result).is_empty() and are_true_to_text(tree, result)

  is_reopened = folders_to_reopen(tree, required)
  has_fence = already_fenced(tree, required)
  var lines = List<Line>()
  for id in root + 1..tree.entries.size {
    entry = tree.entries[id]
    if is_reopened[id] or (is_reopened[entry.parent] and entry.wanted == :kept) {
      lines.push(Line.of_rule(tree, exact_rule(tree, id, :kept)))
    }

    if is_reopened[id] and not has_fence[id] { lines.push(fence_for(tree, id)) }
  }

  lines
}

// Says for each entry whether it's a folder with files of both marks, and the required lines
// exclude it or a folder above it.
fn folders_to_reopen(tree: Tree, required: [Line]) -> List<Bool> {
  holds_ignored = tree.holds(:ignored)
  verdicts = apply(tree, required)
  List.filled_by(verdicts.size, id => {
    verdicts[id].fate == :ignored and tree.entries[id].wanted == :kept and holds_ignored[id]
  })
}

// Says for each entry whether it's a folder in which a required line such as `out/**` ignores every
// name, with no exception after it. A last name of just stars matches all of a folder or none.
//
// src/coverage.stet asks nearly this for the settings, but its answers differ and can't be used
// here. It takes more spellings for every name, as src/syntax.stet says. It lets an exception pass
// if no new name could match it, where any exception stops this search. And it works from the
// lines' text, where this goes by today's matches, so it misses a line whose matches a later one
// has taken.
fn already_fenced(tree: Tree, required: [Line]) -> List<Bool> {
  var has_fence = List.filled(tree.entries.size, false)
  for line in reverse required {
    if line.fate == :kept { break }
    if not Syntax.of(line.text).can_be_fence() { continue }
    for id in line.matches { has_fence[tree.entries[id].parent] = true }
  }

  has_fence
}

fn fence_for(tree: Tree, folder: EntryId) -> Line {
  pattern = Pattern { folder, is_any_depth: false, group: all_names }
  line = Line.of_rule(tree, Rule { pattern, fate: :ignored, is_for_folders: false })
  Line { ..line, is_fence: true }
}
