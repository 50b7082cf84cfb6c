// Removes the lines that an ignore file doesn't need.

import ./lines { Draft, Line, are_true_to_text, required_texts }
import ./outlook { Outlook }
import ./tree { EntryId, Tree, root }

// The lines have to give every file its marked fate, and those that are returned still do. Required
// lines and fences are never removed. The settings' lines are still to come, and the outlook says
// what they'll do.
pub fn without_needless_lines(tree: Tree, outlook: Outlook, take draft: Draft) -> Draft {
  claim required_texts(result.lines) == required_texts(old draft.lines)
  claim if are_true_to_text(tree, old draft.lines) { are_true_to_text(tree, result.lines) }
  claim result.lines.filter(line => line.is_fence)
    == (old draft.lines).filter(line => line.is_fence)

  var trial = Trial.new(tree, outlook, draft)

  // Removing a line can leave its exceptions with nothing to do, and the other way around.
  while trial.remove_needless() {}

  is_removed = take trial.is_removed
  early_count = is_removed[..draft.early_count].count(is_gone => not is_gone)
  var needed = List<Line>()
  for position, line in take draft.lines {
    if not is_removed[position] { needed.push(line) }
  }

  Draft { lines: needed, early_count }
}

type Trial {
  tree: read Tree,
  outlook: read Outlook,
  lines: [Line],
  early_count: Size,
  // For each entry, the positions of the lines that match it.
  matching: List<List<Size>>,
  is_removed: List<Bool>,
}
  claim @is_removed.size == @lines.size
  claim every position, line in @lines {
    if line.rule is none or line.is_fence { not @is_removed[position] }
  }

fn Trial.new(tree: Tree, outlook: Outlook, draft: Draft) -> Trial {
  lines = draft.lines[..]
  var matching = List<List<Size>>.filled(tree.entries.size, [])
  for position, line in lines {
    for id in line.matches { matching[id].push(position) }
  }

  Trial {
    tree,
    outlook,
    lines,
    early_count: draft.early_count,
    matching,
    is_removed: List.filled(lines.size, false),
  }
}

// Tries leaving out each line, and returns whether any could go.
fn Trial.remove_needless(edit self) -> Bool {
  var has_removed = false
  for position in 0..@lines.size {
    line = @lines[position]
    if @is_removed[position] or line.is_required() or line.is_fence { continue }

    @is_removed[position] = true
    is_needless = line.matches.all(id => @is_right(id))
    @is_removed[position] = is_needless
    if is_needless { has_removed = true }
  }

  has_removed
}

fn Trial.is_right(self, id: EntryId) -> Bool {
  match @tree.entries[id].wanted {
    :kept => not @is_ignored(id)
    :ignored => @is_in_excluded_folder(id) or @has_only_ignored_files(id)
  }
}

// Whether the entry itself is ignored, whatever happens to its folders.
fn Trial.is_ignored(self, id: EntryId) -> Bool {
  last: Size? = @matching[id].last_where(position => not @is_removed[position])
  fate = last.map(position => @lines[position].fate)
  by_ending = if last is some(at) and at >= @early_count { fate } else { none }
  (@outlook.settled_fate(id, by_ending) else fate) == :ignored
}

fn Trial.is_in_excluded_folder(self, id: EntryId) -> Bool {
  var folder = @tree.entries[id].parent
  while folder != root and @tree.entries[folder].wanted == :ignored {
    if @is_ignored(folder) { return true }
    folder = @tree.entries[folder].parent
  }

  false
}

// Looks at the entry and all that's in it.
fn Trial.has_only_ignored_files(self, top: EntryId) -> Bool {
  var id = top
  while id < @tree.entries[top].end {
    if @is_ignored(id) {
      id = @tree.entries[id].end
    } else if @tree.entries[id].is_folder {
      id += 1
    } else {
      return false
    }
  }

  true
}
