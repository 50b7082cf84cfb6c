// Estimates how many lines each name and extension can save, to find the folders of ignored files
// that are better dealt with by what's in them. If `a` and `b` each hold just a folder named
// `cache`, then `cache/` does the work of both `/a/` and `/b/`.

import ./outlook { Outlook }
import ./tree { EntryId, Fate, Tree, root }

// Says for each entry whether it's a folder in which everything can be ignored by a name that saves
// more than the folder's own. What is already settled as ignored needs no name.
pub fn has_better_names_inside(tree: Tree, outlook: Outlook, settled: [Fate?]) -> List<Bool> {
  own = savings_by_entry(tree, outlook)
  var inside = tree.entries.map(entry => if entry.is_folder { Int.max_value() } else { 0 })
  for id in reverse root + 1..tree.entries.size {
    if settled[id] == :ignored { continue }
    parent = tree.entries[id].parent
    inside[parent] = min(inside[parent], max(own[id], inside[id]))
  }

  List.filled_by(own.size, id => inside[id] > own[id])
}

// Returns the most that each entry's name or one of its extensions saves. It saves nothing on what
// the settings' lines ignore.
fn savings_by_entry(tree: Tree, outlook: Outlook) -> List<Int> {
  outermost = outermost_ignored(tree)
  by_group = tree.names.groups.map(group => {
    if group.pattern is :anything { return 0 }

    named = group.members.filter(id => outlook.settled_fate(id, none) != :ignored)
    saving(tree, named, outermost)
  })

  tree.names.lineages.map(lineage => {
    max(by_group[lineage[1]], max(by_group[lineage[2]], by_group[lineage[3]]))
  })
}

// One line for a name may replace a line for each outermost entry that has the name somewhere in
// it, but each kept entry that it matches needs an exception. The line can be limited to a folder,
// so this looks for the best run of neighbors.
fn saving(tree: Tree, named: [EntryId], outermost: [EntryId]) -> Int {
  is_for_folders = named.all(id => tree.entries[id].is_folder or tree.entries[id].wanted == :kept)
  var best = 0, run = 0, last_replaced = root
  for id in named {
    entry = tree.entries[id]
    if entry.wanted == :kept {
      if entry.is_folder or not is_for_folders { run = max(run - 1, 0) }
    } else if outermost[id] != last_replaced {
      last_replaced = outermost[id]
      run += 1
      best = max(best, run - 1)
    }
  }

  best
}

// Returns, for each entry, the highest folder above it that has no kept file, or else the entry.
fn outermost_ignored(tree: Tree) -> List<EntryId> {
  var outermost = List<EntryId>()
  for id, entry in tree.entries {
    is_inside = entry.parent != root and tree.entries[entry.parent].wanted == :ignored
    outermost.push(if is_inside { outermost[entry.parent] } else { id })
  }

  outermost
}
