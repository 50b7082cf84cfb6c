// Adds the lines that overrule the required ones, where those contradict a mark.

import ./crossing { SharedNames }
import ./goals { already_emptied, goals }
import ./lines { Draft, can_end_with, lines_of, own_fates }
import ./outlook { Outlook }
import ./planner { plan }
import ./tree { Fate, Tree }

pub fn with_corrections(tree: Tree, outlook: Outlook, ending: Draft) -> Draft {
  claim can_end_with(tree, result.lines, ending.lines)

  // What the ending doesn't match will be set right by the lines that go before it.
  given = outlook.settled_fates(tree, ending.lines)
  now = List.filled_by(given.size, id => given[id] else tree.entries[id].wanted)
  unsettled = List<Fate?>.filled(now.size, none)
  ids = goals(tree, unsettled, already_emptied(tree, now))

  // Nothing follows these lines to undo what they do to later files.
  sheltered = outlook.open_folders[..]
  plain = ending.followed_by(lines_of(tree, plan(tree, ids, now, :narrow_rules, sheltered)))
  unmet = ids.filter(id => now[id] == :kept or tree.entries[id].wanted == :kept)
  names = SharedNames { tree, goals: unmet, style: :narrow_rules, sheltered }
  shorter = names.shorten(:ignored, ending, plain, rules => {
    named = lines_of(tree, rules)
    so_far = own_fates(tree, named)
    then = List.filled_by(now.size, id => so_far[id] else now[id])
    ending.followed_by(named + lines_of(tree, plan(tree, ids, then, :narrow_rules, sheltered)))
  })

  shorter else plain
}
