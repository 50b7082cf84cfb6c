// Works out the goals, which are the entries that some planned lines have to give a fate.

import ./tree { EntryId, Fate, Tree, root }

// Returns the entries that need their wanted fate, leaving out those that are already settled.
// A folder of ignored files stands for all of them, unless it's opened. Then its own fate doesn't
// matter, and what's in it has to be ignored.
pub fn goals(tree: Tree, settled: [Fate?], may_open: [Bool]) -> List<EntryId> {
  var found = List<EntryId>(), id = root + 1
  while id < tree.entries.size {
    entry = tree.entries[id]
    is_opened = entry.wanted == :ignored and may_open[id]
    if settled[id] is none and not is_opened { found.push(id) }

    fate = settled[id] else (if is_opened { :kept } else { entry.wanted })
    id = if fate == :ignored { entry.end } else { id + 1 }
  }

  found
}

// Says for each entry whether it's a folder that isn't excluded, and has no need to be.
pub fn already_emptied(tree: Tree, fates: [Fate]) -> List<Bool> {
  is_covered = covered_folders(tree, fates)
  List.filled_by(fates.size, id => is_covered[id] and fates[id] == :kept)
}

// Says for each entry whether it's a folder whose files are all ignored even if it isn't excluded.
pub fn covered_folders(tree: Tree, fates: [Fate]) -> List<Bool> {
  var is_covered = tree.entries.map(entry => entry.is_folder)
  for id in reverse root + 1..tree.entries.size {
    if fates[id] == :kept and not is_covered[id] { is_covered[tree.entries[id].parent] = false }
  }

  is_covered
}
