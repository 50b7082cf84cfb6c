// Writes the lines for the parts of the tree that settings reach.
//
// A shared name or extension would also match later files there. So each line is either one entry's
// whole path, or is for every name in a folder, as `/a/*`, `/a/**` and `!/a/**/` are. As in the
// planner, what a folder costs depends only on what the lines around it have done, so that's worked
// out for each possibility, from the deepest folders up.

import ./effects { Effect, EffectId, cheapest_effect, effects, followed_by, line_cost, no_effect }
import ./lines { Draft, Line, apply, are_true_to_text, lines_of, own_fates, required_texts }
import ./names { all_names }
import ./outlook { Outlook }
import ./patterns { Pattern, Rule, exact_rule }
import ./spill { Spill, Spilled }
import ./tree { EntryId, Fate, Tree, root }

// Adds the settings' lines to a draft that's right for the rest of the tree.
pub fn with_lines_for_settings(tree: Tree, outlook: Outlook, draft: Draft) -> List<Line> {
  claim required_texts(result) == required_texts(draft.lines)
  claim if are_true_to_text(tree, draft.lines) { are_true_to_text(tree, result) }

  with_additions(tree, draft, additions(tree, outlook, draft))
}

// Returns a list to compare each draft by, which is only to be measured and never written. A set
// folder can count against a draft whose lines it has to undo, but never for one. So each is padded
// to at least the lines that it takes with just the ending.
pub fn padded_for_comparing(
  tree: Tree,
  outlook: Outlook,
  drafts: [Draft],
  ending: Draft,
) -> List<List<Line>> {
  claim result.size == drafts.size

  alone = additions(tree, outlook, ending)
  drafts.map(draft => {
    var added = additions(tree, outlook, draft)
    for at, least in alone {
      if added[at].cost() < least.cost() { added[at] = least }
    }

    with_additions(tree, draft, added)
  })
}

// The rules for one outermost set folder. They go just before the required lines, which then still
// hold, unless the folder can only be shut by overruling those.
data Addition { before: List<Rule> = [], after: List<Rule> = [] }

fn Addition.cost(self) -> Int { (@before + @after).sum(rule => line_cost(rule.fate)) }

fn with_additions(tree: Tree, draft: Draft, added: [Addition]) -> List<Line> {
  claim required_texts(result) == required_texts(draft.lines)
  claim if are_true_to_text(tree, draft.lines) { are_true_to_text(tree, result) }

  before = lines_of(tree, added.flat_map(addition => addition.before))
  after = lines_of(tree, added.flat_map(addition => addition.after))
  draft.early() + before + draft.ending() + after
}

// Returns one for each outermost set folder.
fn additions(tree: Tree, outlook: Outlook, draft: Draft) -> List<Addition> {
  if outlook.outermost_folders.is_empty() { return [] }

  var settler = Settler {
    tree,
    outlook,
    spill: Spill.new(tree, outlook.has_files, draft.early()),
    now: own_fates(tree, draft.early()).map(fate => fate else :kept),
    settled: own_fates(tree, draft.ending()),
  }

  verdicts = apply(tree, draft.lines)
  var found = List<Addition>()
  for top in outlook.outermost_folders {
    is_shut = verdicts[tree.entries[top].parent].fate == :ignored
    found.push(if is_shut { Addition {} } else { settler.addition_for(top) })
  }

  found
}

// A cost of none means that there's no way.
type Cost = Int?

fn plus(a: Cost, b: Cost) -> Cost { try a + try b }

fn is_cheaper(a: Cost, b: Cost) -> Bool {
  a is some(low) and (b is none or b is some(high) and low < high)
}

// The lines for every name that an open folder gets, and what all that's in it then costs.
data Wildcards {
  cost: Cost = none,
  // The lines for any depth come first, and then those for what's directly in the folder.
  at_any_depth: EffectId = no_effect,
  directly: EffectId = no_effect,
}

// The cheapest ones for a folder, after the lines around it have had each effect.
type WildcardsByEffect = [Wildcards; effects.size]

// How one entry is settled: the fate that it ends up with, and whether that takes a line of its
// own.
data Step { cost: Cost, fate: Fate, has_line: Bool }

type Settler {
  tree: read Tree,
  outlook: read Outlook,
  spill: Spill,
  // Each entry's own fate by the early lines, and by the ending if that matches it.
  now: List<Fate>,
  settled: List<Fate?>,
  wildcards: Map<EntryId, WildcardsByEffect> = Map(),
}

fn Settler.addition_for(edit self, top: EntryId) -> Addition {
  @choose_all(top)

  // Required exceptions may keep both the folder and one of its ignored files.
  if @tree.entries[top].wanted == :ignored and @step_for(top, no_effect, no_effect).cost is none {
    return Addition { after: [exact_rule(@tree, top, :ignored)] }
  }

  Addition { before: @rules(top) }
}

fn Settler.choose_all(edit self, top: EntryId) {
  spilled = @spill.into(top)
  for id in reverse top..@tree.entries[top].end {
    if @tree.entries[id].is_folder { @wildcards[id] = @wildcards_for(id, spilled) }
  }
}

fn Settler.wildcards_for(self, folder: EntryId, spilled: Spilled) -> WildcardsByEffect {
  without_deep_lines = @direct_wildcards_for(folder, spilled)
  var found = [Wildcards {}; effects.size]
  for around in 0..effects.size {
    cheapest = cheapest_effect(effect => without_deep_lines[followed_by(around, effect)].cost)
    (at_any_depth, cost) = cheapest else continue
    directly = without_deep_lines[followed_by(around, at_any_depth)].directly
    found[around] = Wildcards { cost, at_any_depth, directly }
  }

  found
}

// Returns the cheapest ones that have no lines for any depth.
fn Settler.direct_wildcards_for(self, folder: EntryId, spilled: Spilled) -> WildcardsByEffect {
  now_direct = @spill.directly_in(folder, spilled)
  now_below = spilled.below()
  var found = [Wildcards {}; effects.size]
  for below in 0..effects.size {
    then_below = now_below.then(effects[below])
    cheapest = cheapest_effect(effect => {
      direct = followed_by(below, effect)
      is_met = @outlook.is_met(folder, now_direct.then(effects[direct]), then_below)
      if is_met { @cost_of_entries(folder, direct, below) } else { none }
    })

    if cheapest is some((directly, cost)) { found[below] = Wildcards { cost, directly } }
  }

  found
}

fn Settler.cost_of_entries(self, folder: EntryId, direct: EffectId, below: EffectId) -> Cost {
  var cost = 0, id = folder + 1
  while id < @tree.entries[folder].end {
    cost += try @step_for(id, direct, below).cost
    id = @tree.entries[id].end
  }

  cost
}

fn Settler.step_for(self, id: EntryId, direct: EffectId, below: EffectId) -> Step {
  given = if @tree.entries[id].is_folder { effects[direct].folders } else { effects[direct].files }
  fate = @settled[id] else given else @now[id]
  as_it_is = Step { cost: @cost_with_fate(id, fate, below), fate, has_line: false }
  if @settled[id] is not none or id == root { return as_it_is }

  other: Fate = if fate == :kept { :ignored } else { :kept }
  cost = plus(line_cost(other), @cost_with_fate(id, other, below))

  // On a tie, a folder is excluded and not emptied, which spares tools from looking in it.
  is_better = if other == :ignored {
    not is_cheaper(as_it_is.cost, cost)
  } else {
    is_cheaper(cost, as_it_is.cost)
  }

  if is_better { Step { cost, fate: other, has_line: true } } else { as_it_is }
}

// A folder that's open can still have all that's in it ignored.
fn Settler.cost_with_fate(self, id: EntryId, fate: Fate, below: EffectId) -> Cost {
  entry = @tree.entries[id]
  if entry.is_folder and fate == :kept { return @wildcards[id][below].cost }
  if fate == entry.wanted { 0 } else { none }
}

// Follows the chosen wildcards from the top, in the order of the tree.
fn Settler.rules(self, top: EntryId) -> List<Rule> {
  // These are the effects directly in each open folder, and further below it.
  var inside = Map<EntryId, (EffectId, EffectId)>(), rules = List<Rule>(), id = top
  while id < @tree.entries[top].end {
    entry = @tree.entries[id]
    (direct, around) = if id == top { (no_effect, no_effect) } else { inside[entry.parent] }
    step = @step_for(id, direct, around)
    if step.cost is none { panic("no lines can settle \"{entry.path}\"") }
    if step.has_line { rules.push(exact_rule(@tree, id, step.fate)) }
    if not entry.is_folder or step.fate == :ignored {
      id = entry.end
      continue
    }

    Wildcards { at_any_depth, directly, .. } = @wildcards[id][around]
    pattern = Pattern { folder: id, is_any_depth: true, group: all_names }
    rules.append(effects[at_any_depth].rules(pattern))
    rules.append(effects[directly].rules(Pattern { ..pattern, is_any_depth: false }))
    below = followed_by(around, at_any_depth)
    inside[id] = (followed_by(below, directly), below)
    id += 1
  }

  rules
}
