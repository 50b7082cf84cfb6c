// Makes one draft, by planning the early lines that have to go before an ending.

import ./crossing { SharedNames }
import ./goals { already_emptied, covered_folders, goals }
import ./lines { Draft, Line, are_true_to_text, can_end_with, lines_of, own_fates, required_texts }
import ./outlook { Outlook }
import ./planner { plan }
import ./pruning { without_needless_lines }
import ./regions { Style }
import ./savings { has_better_names_inside }
import ./tree { EntryId, Fate, Tree, root }

pub data Approach { folders: Folders, style: Style }

// How a folder of ignored files is dealt with, if it isn't already.
pub type Folders =
  | exclude
  | ignore_contents
  // It's excluded, unless names that it shares with other folders cover all that's in it.
  | by_shared_names

// What some drafts have in common.
pub type Drafter {
  pub readonly tree: read Tree,
  outlook: read Outlook,
  // Each draft ends with these lines, less any that it doesn't need.
  pub readonly ending: read Draft,
  // No planned line may match a later file in these folders.
  sheltered: [EntryId],
  // The fate that each entry gets whatever is planned, if there is one.
  settled: List<Fate?>,
}

pub fn Drafter.new(tree: Tree, outlook: Outlook, ending: Draft, sheltered: [EntryId]) -> Drafter {
  Drafter { tree, outlook, ending, sheltered, settled: outlook.settled_fates(tree, ending.lines) }
}

// Plans what has to go between a start and the ending.
pub fn Drafter.draft(self, approach: Approach, take start: List<Line> = []) -> Draft {
  proved require required_texts(start).is_empty() and are_true_to_text(@tree, start)

  claim can_end_with(@tree, result.lines, @ending.lines)

  so_far = own_fates(@tree, start)
  now = List.filled_by(@settled.size, id => @settled[id] else so_far[id] else :kept)
  ids = goals(@tree, @settled, @folders_to_open(approach.folders, now))
  middle = lines_of(@tree, plan(@tree, ids, now, approach.style, @sheltered))
  without_needless_lines(@tree, @outlook, @ending.preceded_by(start + middle))
}

// Returns a draft that takes the shared names with this fate apart from the rest, if it's shorter
// than the approach's plain one. Lines that ignore such names come first, and those that keep them
// come last, as exceptions to whatever is planned.
pub fn Drafter.with_shared_names(self, approach: Approach, plain: Draft, fate: Fate) -> Draft? {
  claim if result is some(shorter) { can_end_with(@tree, shorter.lines, @ending.lines) }

  unsettled = @tree.ids_where(id => id != root and @settled[id] is none)
  names = SharedNames { tree: @tree, goals: unsettled, style: :any_rule, sheltered: @sheltered }
  names.shorten(fate, @ending, plain, rules => {
    named = lines_of(@tree, rules)
    match fate {
      :ignored => @draft(approach, named)
      :kept => Drafter.new(@tree, @outlook, @ending.preceded_by(named), @sheltered).draft(approach)
    }
  })
}

// Says for each entry whether, if it's a folder of ignored files, to plan for what's in it instead.
fn Drafter.folders_to_open(self, folders: Folders, now: [Fate]) -> List<Bool> {
  if folders == :exclude { return already_emptied(@tree, now) }

  can_be_emptied = covered_folders(@tree, @settled.map(fate => fate else :ignored))
  if folders == :ignore_contents { return can_be_emptied }

  is_worth_it = has_better_names_inside(@tree, @outlook, @settled)
  List.filled_by(@settled.size, id => can_be_emptied[id] and is_worth_it[id])
}
