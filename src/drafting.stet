// Chooses the lines of an ignore file. It has six parts, in this order:
// 1. The lines for whatever the required ones leave undecided, where no setting reaches.
// 2. The same where a setting does reach, which come second so that they can undo the first there.
// 3. The required lines, which come late so that they also hold for files that are added later.
// 4. The lines that reopen folders which the required lines exclude, but which are partly kept.
// 5. Corrections, for the other entries whose marks contradict the required lines.
// 6. The same for the set folders with nothing to keep, each of which is named by itself.

import ./corrections { corrections }
import ./crossing { rules_for_shared_names }
import ./setting_lines { padded_for_comparing, with_lines_for_settings }
import ./goals { already_emptied, covered_folders, goals }
import ./lines { Draft, Line, are_true_to_text, lines_of, own_fates, required_texts }
import ./outlook { Outlook }
import ./patterns { Rule }
import ./planner { plan }
import ./pruning { without_needless_lines }
import ./regions { Style }
import ./reopening { reopening_lines }
import ./savings { has_better_names_inside }
import ./tree { EntryId, Fate, Tree, root }

// How a folder of ignored files is dealt with, if it isn't already.
type Folders =
  | exclude
  | ignore_contents
  // It's excluded, unless names that it shares with other folders cover all that's in it.
  | by_shared_names

// No one way of planning is best for every tree. On a tie, the earlier one wins. The last is also
// tried with the shared names taken apart.
const approaches: List<(Folders, Style)> = [
  (:exclude, :any_rule),
  (:exclude, :names_first),
  (:ignore_contents, :any_rule),
  (:by_shared_names, :names_first),
]

pub fn choose_lines(tree: Tree, outlook: Outlook, required: [Line]) -> List<Line> {
  claim required_texts(result) == required_texts(required)
  claim if are_true_to_text(tree, required) { are_true_to_text(tree, result) }

  reopened = required + reopening_lines(tree, required)
  ending = Draft.of_ending(reopened + corrections(tree, outlook, reopened))
  var drafts = List<Draft>()
  for sheltered in ways_to_shelter(outlook) {
    invariant every found in drafts { can_end_with(tree, found.lines, ending.lines) }

    for found in take drafts_for(tree, outlook, ending, sheltered) { drafts.push_unique(found) }
  }

  best = drafts.remove(best_position(padded_for_comparing(tree, outlook, drafts, ending)))
  with_lines_for_settings(tree, outlook, best)
}

// Each set folder that a line such as `*.log` spills into may need another line to undo it, so the
// list can be shorter if they're all left alone.
fn ways_to_shelter(outlook: Outlook) -> List<List<EntryId>> {
  open = outlook.open_folders
  if open.is_empty() or open[0] == root { [[]] } else { [open, []] }
}

// The planner only nests its rules, but people often write ones that cross, as `*.log` and `/tmp/*`
// do. So each draft's broad rules are also tried as a start, with the rest planned again after
// them.
fn drafts_for(tree: Tree, outlook: Outlook, ending: Draft, sheltered: [EntryId]) -> List<Draft> {
  claim every found in result { can_end_with(tree, found.lines, ending.lines) }

  var drafts = approaches.map(((folders, style)) => {
    draft(tree, outlook, [], ending, folders, style, sheltered)
  })

  plain_size = drafts[drafts.size - 1].lines.size
  drafts.append(with_shared_names(tree, outlook, ending, sheltered, plain_size))
  for start in broad_starts(drafts) {
    // The prover can find this by itself, but slowly.
    invariant every found in drafts { can_end_with(tree, found.lines, ending.lines) }

    drafts.push(draft(tree, outlook, start, ending, :exclude, :any_rule, sheltered))
  }

  drafts
}

// Returns drafts that take the shared names and double extensions apart from the rest, if they're
// shorter than `plain_size`, which is the same approach's size without that. The rules that ignore
// such names come first, and those that keep them come last, as exceptions to whatever is planned.
fn with_shared_names(
  tree: Tree,
  outlook: Outlook,
  ending: Draft,
  sheltered: [EntryId],
  plain_size: Size,
) -> List<Draft> {
  claim every found in result { can_end_with(tree, found.lines, ending.lines) }

  (folders, style) = approaches[approaches.size - 1]
  settled = outlook.settled_fates(tree, ending.lines)
  ids = tree.ids_where(id => id != root and settled[id] is none)
  var drafts = List<Draft>()
  for fate in Fate.all {
    rules = rules_for_shared_names(tree, ids, fate, :any_rule, sheltered)
    if rules.is_empty() or rules.size + ending.lines.size >= plain_size { continue }

    found = if fate == :ignored {
      draft(tree, outlook, rules, ending, folders, style, sheltered)
    } else {
      draft(tree, outlook, [], ending.preceded_by(lines_of(tree, rules)), folders, style, sheltered)
    }

    if found.lines.size < plain_size { drafts.push(found) }
  }

  drafts
}

// Whether a draft has just the ending's required lines, and is as true to its text.
spec fn can_end_with(tree: Tree, lines: [Line], ending: [Line]) -> Bool {
  required_texts(lines) == required_texts(ending)
    and (are_true_to_text(tree, lines) or not are_true_to_text(tree, ending))
}

fn best_position(drafts: [List<Line>]) -> Size {
  require drafts.size > 0

  // No draft is shorter, or as short with fewer exceptions.
  claim result < drafts.size
  claim every other in drafts {
    drafts[result].size < other.size
      or (drafts[result].size == other.size and exceptions(drafts[result]) <= exceptions(other))
  }

  best = drafts.find_min_by(lines => (lines.size, lines.count(line => line.fate == :kept)))
  best else panic("there's at least one draft")
}

spec fn exceptions(lines: [Line]) -> Int { lines.count(line => line.fate == :kept) }

// Returns each draft's tree-wide rules, and its rules for any depth, without repeats.
fn broad_starts(drafts: [Draft]) -> List<List<Rule>> {
  var starts = List<List<Rule>>()
  for found in drafts {
    rules = found.lines.filter_map(line => line.rule)
    starts.push_unique(rules.filter(rule => rule.pattern.is_tree_wide()))
    starts.push_unique(rules.filter(rule => rule.pattern.is_any_depth))
  }

  starts.filter(start => not start.is_empty())
}

// Returns all but the settings' lines, by planning what has to go between a start and the ending.
fn draft(
  tree: Tree,
  outlook: Outlook,
  start: [Rule],
  ending: Draft,
  folders: Folders,
  style: Style,
  sheltered: [EntryId],
) -> Draft {
  claim required_texts(result.lines) == required_texts(ending.lines)
  claim if are_true_to_text(tree, ending.lines) { are_true_to_text(tree, result.lines) }

  beginning = lines_of(tree, start)
  settled = outlook.settled_fates(tree, ending.lines)
  so_far = own_fates(tree, beginning)
  now = List.filled_by(settled.size, id => settled[id] else so_far[id] else :kept)
  may_open = folders_to_open(tree, outlook, folders, settled, now)
  middle = lines_of(tree, plan(tree, goals(tree, settled, may_open), now, style, sheltered))
  without_needless_lines(tree, outlook, ending.preceded_by(beginning + middle))
}

// Says for each entry whether, if it's a folder of ignored files, to plan for what's in it instead.
fn folders_to_open(
  tree: Tree,
  outlook: Outlook,
  folders: Folders,
  settled: [Fate?],
  now: [Fate],
) -> List<Bool> {
  if folders == :exclude { return already_emptied(tree, now) }

  can_be_emptied = covered_folders(tree, settled.map(fate => fate else :ignored))
  if folders == :ignore_contents { return can_be_emptied }

  is_worth_it = has_better_names_inside(tree, outlook, settled)
  List.filled_by(settled.size, id => can_be_emptied[id] and is_worth_it[id])
}
