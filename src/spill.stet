// Works out what lines for any depth, such as `*.log`, do to later files in a set folder below
// them.

import ./effects { Effect }
import ./lines { Line }
import ./names { GroupId, all_names }
import ./patterns { Rule }
import ./tree { EntryId, Fate, Tree, root }

pub type Spill {
  tree: read Tree,
  // The rules for any depth that come before the required lines, with their positions.
  by_folder: Map<EntryId, List<(Size, Rule)>>,
}

pub fn Spill.new(tree: Tree, lines: [Line]) -> Spill {
  from tree

  var by_folder = Map<EntryId, List<(Size, Rule)>>()
  for position, line in lines {
    rule = line.rule else break
    if rule.pattern.is_any_depth {
      by_folder.get_or_insert(rule.pattern.folder, []).push((position, rule))
    }
  }

  Spill { tree, by_folder }
}

// Returns the fate that the lines from further up give all the new files in this folder, and all
// the new folders. None means that it depends on the name.
pub fn Spill.into(self, folder: EntryId, is_in_use: fn(Size) -> Bool) -> Effect {
  var above = List<(Size, Rule)>(), id = folder
  while id != root {
    id = @tree.entries[id].parent
    if @by_folder.get(id) is some(rules) { above.extend(rules) }
  }

  above.retain(((position, _)) => is_in_use(position))
  above.sort_by_int(((position, _)) => position)
  rules = above.map(((_, rule)) => rule)
  Effect {
    files: fate_of_all(@tree, rules.filter(rule => not rule.is_for_folders)),
    folders: fate_of_all(@tree, rules),
  }
}

// Returns the fate that these rules give every name, if it's the same for all.
fn fate_of_all(tree: Tree, rules: [Rule]) -> Fate? {
  last_for_all = rules.find_last_where(rule => rule.pattern.group == all_names)
  usual = if last_for_all is some(at) { rules[at].fate } else { Fate.kept }
  var decided = Set<GroupId>()
  for rule in reverse rules[last_for_all else 0..] {
    group = rule.pattern.group
    if rule.fate != usual
        and not tree.names.enclosing_groups(group).any(wider => decided.has(wider)) {
      return none
    }

    decided.add(group)
  }

  usual
}
