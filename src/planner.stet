// Finds the fewest rules that give some entries their wanted fates, among the lists that follow
// the splits of their regions. So any two of its rules are either apart or one inside the other.
//
// A region may get lines of its own, and is then split into parts, whose later lines make
// exceptions to them. What a region costs depends only on what the lines around it have done, so
// that's worked out for each possibility, from the smallest regions up.

import ./effects { Effect, EffectId, cheapest_effect, effects, followed_by, line_cost, no_effect }
import ./patterns { Rule, enclosing }
import ./regions { Region, RegionId, Style, divide }
import ./tree { EntryId, Fate, Tree }

// The cheapest way to settle a region, after the lines around it have had some effect.
data Choice {
  cost: Int = 0,
  // A mixed region gets the lines for this effect, and then those for the parts of this split.
  own_effect: EffectId = no_effect,
  split: Size = 0,
}

type Choices = [Choice; effects.size]

// Returns rules that give each goal its wanted fate, if they follow lines that gave each entry its
// fate in `now`. They may do anything to other entries, but can't match a later file in a sheltered
// folder. The goals and those folders have to be in order.
pub fn plan(
  tree: Tree,
  goals: [EntryId],
  now: [Fate],
  style: Style,
  sheltered: [EntryId] = [],
) -> List<Rule> {
  if goals.all(id => now[id] == tree.entries[id].wanted) { return [] }

  regions = divide(tree, goals, style, sheltered)
  var planner = Planner { tree, now, style, regions, choices: [] }
  planner.choose_all()
  planner.rules()
}

type Planner {
  tree: read Tree,
  now: [Fate],
  style: Style,
  regions: List<Region>,
  choices: List<Choices>,
}

fn Planner.choose_all(edit self) {
  @choices = List.filled(@regions.size, [Choice {}; effects.size])
  var smallest_first = List.filled_by(@regions.size, id => id)
  smallest_first.sort_by_int(id => @regions[id].size)
  for id in smallest_first {
    @choices[id] = match @regions[id].contents {
      :alike(ids) => @choose_for_alike(ids)
      :mixed(splits) => @choose_for_mixed(@regions[id].is_allowed, splits)
    }
  }
}

fn Planner.choose_for_alike(self, ids: [EntryId]) -> Choices {
  var choices = [Choice {}; effects.size]
  wanted = @tree.entries[ids[0]].wanted
  for around in 0..effects.size {
    if @style.needs_whole_path(wanted) {
      choices[around].cost = ids.count(id => @is_wrong(id, around)) * line_cost(wanted)
    } else if ids.any(id => @is_wrong(id, around)) {
      choices[around].cost = line_cost(wanted)
    }
  }

  choices
}

fn Planner.is_wrong(self, id: EntryId, around: EffectId) -> Bool {
  entry = @tree.entries[id]
  given = if entry.is_folder { effects[around].folders } else { effects[around].files }
  (given else @now[id]) != entry.wanted
}

fn Planner.choose_for_mixed(self, is_allowed: Bool, splits: [List<RegionId>]) -> Choices {
  var without_lines = [Choice {}; effects.size]
  for around in 0..effects.size {
    for split, parts in splits {
      cost = parts.sum(part => @choices[part][around].cost)
      if split == 0 or cost < without_lines[around].cost {
        without_lines[around] = Choice { cost, split }
      }
    }
  }

  if not is_allowed { return without_lines }

  var choices = without_lines
  for around in 0..effects.size {
    (own_effect, cost) = cheapest_effect(effect => {
      if @can_have(effect) { without_lines[followed_by(around, effect)].cost } else { none }
    }) else panic("a region can always do without lines of its own")

    choices[around] = Choice { ..without_lines[followed_by(around, own_effect)], cost, own_effect }
  }

  choices
}

// A mixed region's pattern is never one entry's path.
fn Planner.can_have(self, effect: EffectId) -> Bool {
  Effect { files, folders } = effects[effect]
  not (@style.needs_whole_path(files) or @style.needs_whole_path(folders))
}

// A region's own rules, and the regions that are left to settle after them.
data Block { rules: List<Rule>, parts: List<RegionId> = [], effect: EffectId = no_effect }

// Follows the choices from the top, and puts each rule's exceptions right after it.
fn Planner.rules(self) -> List<Rule> {
  var rules = List<Rule>(), pending: List<Block> = [Block { rules: [], parts: [0] }]
  while pending.pop() is some(block) {
    rules.extend(block.rules)

    // These don't overlap, so they can go in the order that reads best.
    var inner = @blocks_in(block.parts, block.effect)
    inner.sort_by(next => (not next.rules[0].pattern.is_tree_wide(), next.rules[0].text(@tree)))
    inner.reverse()
    pending.append(inner)
  }

  rules
}

// Returns the outermost blocks in these regions that have any rules.
fn Planner.blocks_in(self, parts: [RegionId], around: EffectId) -> List<Block> {
  var blocks = List<Block>(), pending = copy parts
  while pending.pop() is some(id) {
    if @choices[id][around].cost == 0 { continue }
    block = @block_for(id, around)
    if block.rules.is_empty() { pending.extend(block.parts) } else { blocks.push(block) }
  }

  blocks
}

fn Planner.block_for(self, id: RegionId, around: EffectId) -> Block {
  Region { pattern, contents, .. } = @regions[id]
  match contents {
    :alike(ids) => Block { rules: @rules_for(ids.filter(entry => @is_wrong(entry, around))) }
    :mixed(splits) => {
      Choice { own_effect, split, .. } = @choices[id][around]
      rules = effects[own_effect].rules(pattern)
      Block { rules, parts: splits[split], effect: followed_by(around, own_effect) }
    }
  }
}

fn Planner.rules_for(self, ids: [EntryId]) -> List<Rule> {
  if @style.needs_whole_path(@tree.entries[ids[0]].wanted) { return ids.map(id => @rule_for([id])) }
  [@rule_for(ids)]
}

// Returns the narrowest rule for some entries that all want the same fate.
fn Planner.rule_for(self, ids: [EntryId]) -> Rule {
  Rule {
    pattern: enclosing(@tree, ids),
    fate: @tree.entries[ids[0]].wanted,
    is_for_folders: ids.all(id => @tree.entries[id].is_folder),
  }
}
