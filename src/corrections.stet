// Writes the lines that overrule the required ones, where those contradict a mark.

import ./crossing { rules_for_shared_names }
import ./goals { already_emptied, goals }
import ./lines { Line, are_true_to_text, lines_of, own_fates, required_texts }
import ./outlook { Outlook }
import ./planner { plan }
import ./tree { Fate, Tree }

pub fn corrections(tree: Tree, outlook: Outlook, earlier: [Line]) -> List<Line> {
  claim required_texts(result).is_empty() and are_true_to_text(tree, result)

  // What the earlier lines don't match will be set right by those that come before them.
  given = outlook.settled_fates(tree, earlier)
  now = List.filled_by(given.size, id => given[id] else tree.entries[id].wanted)
  unsettled = List<Fate?>.filled(now.size, none)
  ids = goals(tree, unsettled, already_emptied(tree, now))

  // Nothing follows these lines to undo what they do to later files.
  sheltered = outlook.open_folders
  plain = lines_of(tree, plan(tree, ids, now, :narrow_rules, sheltered))
  unmet = ids.filter(id => now[id] == :kept or tree.entries[id].wanted == :kept)
  start = rules_for_shared_names(tree, unmet, :ignored, :narrow_rules, sheltered)
  if start.is_empty() { return plain }

  beginning = lines_of(tree, start)
  so_far = own_fates(tree, beginning)
  then = List.filled_by(now.size, id => so_far[id] else now[id])
  shared = beginning + lines_of(tree, plan(tree, ids, then, :narrow_rules, sheltered))
  if shared.size < plain.size { shared } else { plain }
}
