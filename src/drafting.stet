// Chooses the lines of an ignore file.

import ./lines { Line }
import ./planner { plan }
import ./tree { EntryId, Fate, Tree, root }

pub fn choose_lines(tree: Tree) -> List<Line> {
  now = List.filled(tree.entries.size, Fate.kept)
  plan(tree, goals(tree), now).map(rule => Line.of_rule(tree, rule))
}

// Returns the entries that need their wanted fate. A folder of ignored files stands for all of
// them.
fn goals(tree: Tree) -> List<EntryId> {
  var found = List<EntryId>(), id = root + 1
  while id < tree.entries.size {
    found.push(id)
    id = if tree.entries[id].wanted == :ignored { tree.entries[id].end } else { id + 1 }
  }

  found
}
