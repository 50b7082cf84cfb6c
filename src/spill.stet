// Works out what lines for any depth, such as `*.log`, do to later files in a set folder below
// them.

import ./effects { Effect }
import ./lines { Line }
import ./names { GroupId, all_names }
import ./patterns { Pattern, Rule }
import ./tree { EntryId, Fate, Tree, root }

pub type Spill {
  tree: read Tree,
  has_files: [Bool],
  // The rules for any depth that come before the required lines, with their positions.
  by_folder: Map<EntryId, List<(Size, Rule)>>,
}

pub fn Spill.new(tree: Tree, has_files: [Bool], lines: [Line]) -> Spill {
  from tree, has_files

  var by_folder = Map<EntryId, List<(Size, Rule)>>()
  for position, line in lines {
    rule = line.rule else break
    if rule.pattern.is_any_depth {
      by_folder.get_or_insert(rule.pattern.folder, []).push((position, rule))
    }
  }

  Spill { tree, has_files, by_folder }
}

// What some lines do to new files, and to new folders.
pub type Spilled { files: Spread, folders: Spread }

// Every name gets the usual fate, except for some of those in these groups.
data Spread { usual: Fate, unusual: List<GroupId> }

// Returns what the lines from further up do in this folder.
pub fn Spill.into(self, folder: EntryId, is_in_use: fn(Size) -> Bool) -> Spilled {
  var above = List<(Size, Rule)>(), id = folder
  while id != root {
    id = @tree.entries[id].parent
    if @by_folder.get(id) is some(rules) { above.extend(rules) }
  }

  above.retain(((position, _)) => is_in_use(position))
  above.sort_by_int(((position, _)) => position)
  rules = above.map(((_, rule)) => rule)
  Spilled {
    files: spread(@tree, rules.filter(rule => not rule.is_for_folders)),
    folders: spread(@tree, rules),
  }
}

fn spread(tree: Tree, rules: [Rule]) -> Spread {
  last_for_all = rules.find_last_where(rule => rule.pattern.group == all_names)
  usual = if last_for_all is some(at) { rules[at].fate } else { Fate.kept }
  var decided = Set<GroupId>(), unusual = List<GroupId>()
  for rule in reverse rules[last_for_all else 0..] {
    group = rule.pattern.group
    is_undone = tree.names.enclosing_groups(group).any(wider => decided.has(wider))
    if rule.fate != usual and not is_undone { unusual.push(group) }
    decided.add(group)
  }

  Spread { usual, unusual }
}

// Returns the fate of all that's in a new folder. None means that it depends on the name.
pub fn Spilled.below(self) -> Effect {
  Effect { files: @files.fate(_ => false), folders: @folders.fate(_ => false) }
}

// Returns the same for what's added directly to a folder, where some names are taken.
pub fn Spill.directly_in(self, folder: EntryId, spilled: Spilled) -> Effect {
  Effect {
    files: spilled.files.fate(group => @entry_named(folder, group) is some(id) and @has_files[id]),
    folders: spilled.folders.fate(group => @entry_named(folder, group) is not none),
  }
}

fn Spread.fate(self, is_taken: fn(GroupId) -> Bool) -> Fate? {
  if @unusual.all(group => is_taken(group)) { @usual } else { none }
}

// Returns the entry directly in the folder that has this group's one name.
fn Spill.entry_named(self, folder: EntryId, group: GroupId) -> EntryId? {
  if @tree.names.groups[group].pattern is not :exact(_) { return none }

  pattern = Pattern { folder, is_any_depth: false, group }
  Rule { pattern, fate: :kept, is_for_folders: false }.matches(@tree).first()
}
