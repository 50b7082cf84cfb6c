// Finds rules for the names and double extensions that are shared across folders, such as
// `folder.jpg` and `*.min.js`. The planner splits an extension either by folder or by name, so by
// itself it can't put one of those beside `/scans/*.jpg`.

import ./lines { Draft }
import ./patterns { Rule }
import ./planner { plan }
import ./regions { Style }
import ./tree { EntryId, Fate, Tree, root }

// A price is some part of a line, and this is a whole one.
const one_line = 1 << 32

// Where to look for shared names, and what their rules may be like. The goals have to be in order.
pub data SharedNames { tree: read Tree, goals: List<EntryId>, style: Style, sheltered: [EntryId] }

// `plain` is a draft that was made by adding to `base`. This has `redo` make it again, around the
// lines for the shared names with one fate, and returns the new draft if it's shorter.
pub inline fn SharedNames.shorten(
  self,
  fate: Fate,
  base: Draft,
  plain: Draft,
  redo: fn([Rule]) -> Draft,
) -> Draft? {
  rules = @rules(fate)
  if rules.is_empty() or base.lines.size + rules.size >= plain.lines.size { return none }

  redone = redo(rules)
  if redone.lines.size < plain.lines.size { redone } else { none }
}

// Returns rules that give this fate to the goals with some name or double extension, wherever that
// takes at most half the lines of going by their folders. Smaller gains turn up by chance in any
// large tree, and aren't worth more drafts. Each goal that the rules match gets its wanted fate.
fn SharedNames.rules(self, fate: Fate) -> List<Rule> {
  SharedNames { tree, goals, style, sheltered } = self
  now = List.filled(tree.entries.size, if fate == :kept { Fate.ignored } else { Fate.kept })
  lineages = tree.names.lineages[..]
  var rules = List<Rule>()
  for _, with_extension in goals.group_by(id => lineages[id][1]) {
    // It takes two with one name, and a third with another.
    if with_extension.size < 3 { continue }

    prices = Prices.new(tree, with_extension, fate)
    for level in [2, 3] {
      narrower = with_extension.filter(id => lineages[id][level] != lineages[id][level - 1])
      for _, named in narrower.group_by(id => lineages[id][level]) {
        if named.size < 2 or named.size == with_extension.size { continue }

        by_folder = named.filter(id => tree.entries[id].wanted == fate).sum(id => prices.of(id))
        if by_folder < 2 * one_line { continue }

        by_name = plan(tree, named, now, style, sheltered)
        if 2 * by_name.size * one_line <= by_folder { rules.append(by_name) }
      }
    }
  }

  rules
}

// What the goals with one extension would each pay toward a line for that extension in a folder.
type Prices { tree: read Tree, wanting: Goals, others: Goals }

fn Prices.new(tree: Tree, ids: [EntryId], fate: Fate) -> Prices {
  Prices {
    tree,
    wanting: Goals.new(tree, ids.filter(id => tree.entries[id].wanted == fate)),
    others: Goals.new(tree, ids.filter(id => tree.entries[id].wanted != fate)),
  }
}

// The line is for the goal's own folder, with an exception for each of the others there. Or it's
// for any depth, where that needs no exception.
fn Prices.of(self, id: EntryId) -> Int {
  var folder = @tree.entries[id].parent
  line_count = 1 + @others.directly_in(folder)
  var price = min(one_line, (line_count * one_line).ceil_div(@wanting.directly_in(folder)))
  while @others.below(@tree, folder) == 0 {
    price = min(price, one_line.ceil_div(@wanting.below(@tree, folder)))
    if folder == root { break }
    folder = @tree.entries[folder].parent
  }

  price
}

// Some goals in order, and how many of them each folder directly holds.
type Goals { ids: List<EntryId>, counts: Map<EntryId, Int> }

fn Goals.new(tree: Tree, take ids: List<EntryId>) -> Goals {
  var counts = Map<EntryId, Int>()
  for id in ids { counts.increment(tree.entries[id].parent) }
  Goals { ids, counts }
}

fn Goals.directly_in(self, folder: EntryId) -> Int { @counts.get(folder) else 0 }

fn Goals.below(self, tree: Tree, folder: EntryId) -> Int {
  @ids.partition_point(id => id < tree.entries[folder].end)
    - @ids.partition_point(id => id <= folder)
}
