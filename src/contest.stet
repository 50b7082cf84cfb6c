// No one way of planning is best for every tree, so this makes drafts in several ways and keeps the
// shortest. On a tie, the one that was made first wins.

import ./drafting { Approach, Drafter }
import ./lines { Draft, Line, can_end_with, lines_of }
import ./outlook { Outlook }
import ./patterns { Rule }
import ./setting_lines { padded_for_comparing }
import ./tree { EntryId, Fate, Tree, root }

const usual = Approach { folders: :exclude, style: :any_rule }
const names_first = Approach { folders: :exclude, style: :names_first }
const emptying = Approach { folders: :ignore_contents, style: :any_rule }
const sharing_names = Approach { folders: :by_shared_names, style: :names_first }

pub fn best_draft(tree: Tree, outlook: Outlook, ending: Draft) -> Draft {
  claim can_end_with(tree, result.lines, ending.lines)

  var drafts = List<Draft>()
  for sheltered in ways_to_shelter(outlook) {
    invariant every draft in drafts { can_end_with(tree, draft.lines, ending.lines) }

    drafter = Drafter.new(tree, outlook, ending, sheltered)
    for draft in take drafts_by(drafter) { drafts.push_unique(draft) }
  }

  drafts.remove(best_position(padded_for_comparing(tree, outlook, drafts, ending)))
}

// Each set folder that a line such as `*.log` spills into may need another line to undo it, so the
// list can be shorter if they're all left alone. If the top is set, no such line is planned.
fn ways_to_shelter(outlook: Outlook) -> List<List<EntryId>> {
  open = outlook.open_folders
  if open.is_empty() or open[0] == root { [[]] } else { [open, []] }
}

fn drafts_by(drafter: Drafter) -> List<Draft> {
  claim every draft in result {
    can_end_with(drafter.tree, draft.lines, drafter.ending.lines)
  }

  var drafts = [usual, names_first, emptying].map(approach => drafter.draft(approach))
  plain = drafter.draft(sharing_names)
  shorter = Fate.all.filter_map(fate => drafter.with_shared_names(sharing_names, plain, fate))
  drafts.push(plain)
  drafts.append(shorter)

  // The planner only nests its rules, but people often write ones that cross, as `*.log` and
  // `/tmp/*` do. So each draft's broad rules are also tried as a start.
  for start in broad_starts(drafts) {
    // The prover can find this by itself, but slowly.
    invariant every draft in drafts {
      can_end_with(drafter.tree, draft.lines, drafter.ending.lines)
    }

    drafts.push(drafter.draft(usual, lines_of(drafter.tree, start)))
  }

  drafts
}

// Returns each draft's tree-wide rules, and its rules for any depth, without repeats.
fn broad_starts(drafts: [Draft]) -> List<List<Rule>> {
  var starts = List<List<Rule>>()
  for draft in drafts {
    rules = draft.lines.filter_map(line => line.rule)
    starts.push_unique(rules.filter(rule => rule.pattern.is_tree_wide()))
    starts.push_unique(rules.filter(rule => rule.pattern.is_any_depth))
  }

  starts.filter(start => not start.is_empty())
}

fn best_position(drafts: [List<Line>]) -> Size {
  require drafts.size > 0

  // No draft is shorter, or as short with fewer exceptions.
  claim result < drafts.size
  claim every other in drafts {
    drafts[result].size < other.size
      or (drafts[result].size == other.size and exceptions(drafts[result]) <= exceptions(other))
  }

  best = drafts.find_min_by(lines => (lines.size, lines.count(line => line.fate == :kept)))
  best else panic("there's at least one draft")
}

spec fn exceptions(lines: [Line]) -> Int { lines.count(line => line.fate == :kept) }
