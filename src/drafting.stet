// Chooses the lines of an ignore file. It has three parts, in this order:
// 1. The lines for whatever the required ones leave undecided.
// 2. The required lines, which come late so that they also hold for files that are added later.
// 3. Corrections, for the entries whose marks contradict the required lines.

import ./lines { Line, own_fates }
import ./planner { plan }
import ./pruning { without_needless_lines }
import ./regions { Style }
import ./tree { EntryId, Fate, Tree, root }

pub fn choose_lines(tree: Tree, required: [Line]) -> List<Line> {
  ending = required + corrections(tree, required)
  settled = own_fates(tree, ending)
  now = settled.map(fate => fate else :kept)
  is_covered = covered_folders(tree, now)
  beginning = plan_lines(tree, goals(tree, settled, id => is_covered[id]), now, :any_rule)
  without_needless_lines(tree, beginning + ending)
}

fn corrections(tree: Tree, required: [Line]) -> List<Line> {
  // What the required lines don't match will be set right by the first part.
  given = own_fates(tree, required)
  now = List.filled_by(given.size, id => given[id] else tree.entries[id].wanted)
  is_covered = covered_folders(tree, now)
  unsettled = List<Fate?>.filled(now.size, none)
  ids = goals(tree, unsettled, id => is_covered[id] and now[id] == :kept)
  plan_lines(tree, ids, now, :narrow_rules)
}

fn plan_lines(tree: Tree, ids: [EntryId], now: [Fate], style: Style) -> List<Line> {
  plan(tree, ids, now, style).map(rule => Line.of_rule(tree, rule))
}

// Returns the entries that need their wanted fate, leaving out those that later lines have settled.
// A folder of ignored files stands for all of them, unless it's opened. Then its own fate doesn't
// matter, and what's in it has to be ignored.
fn goals(tree: Tree, settled: [Fate?], should_open: fn(EntryId) -> Bool) -> List<EntryId> {
  var found = List<EntryId>(), id = root + 1
  while id < tree.entries.size {
    entry = tree.entries[id]
    is_opened = entry.is_folder and entry.wanted == :ignored and should_open(id)
    if settled[id] is none and not is_opened { found.push(id) }

    fate = settled[id] else (if is_opened { :kept } else { entry.wanted })
    id = if fate == :ignored { entry.end } else { id + 1 }
  }

  found
}

// Says for each entry whether it's a folder whose files are all ignored even if it isn't excluded.
fn covered_folders(tree: Tree, fates: [Fate]) -> List<Bool> {
  var is_covered = tree.entries.map(entry => entry.is_folder)
  for id in reverse root + 1..tree.entries.size {
    if fates[id] == :kept and not is_covered[id] { is_covered[tree.entries[id].parent] = false }
  }

  is_covered
}
