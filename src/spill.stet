// Works out what lines for any depth, such as `*.log`, do to later files in a set folder below
// them. There may be many thousands of both, so a folder doesn't go through all the lines above it.

import ./effects { Effect }
import ./lines { Line }
import ./names { GroupId, all_names }
import ./patterns { Pattern, Rule }
import ./tree { EntryId, Fate, Tree, root }

// The rules for any depth among a draft's early lines.
pub type Spill { tree: read Tree, has_files: [Bool], for_files: Rules, for_folders: Rules }

pub fn Spill.new(tree: Tree, has_files: [Bool], early: [Line]) -> Spill {
  from tree, has_files

  rules = early.filter_map(line => line.rule).filter(rule => rule.pattern.is_any_depth)
  Spill {
    tree,
    has_files,
    for_files: Rules.new(tree, rules.filter(rule => not rule.is_for_folders)),
    for_folders: Rules.new(tree, rules),
  }
}

// Some rules for any depth, by their folders and groups of names.
type Rules {
  folders: Set<EntryId> = Set(),
  // The position and the fate of the last rule for just that group.
  last: Map<(EntryId, GroupId), (Size, Fate)> = Map(),
  // The next narrower groups that have a rule with that fate, or have one inside them. Each has the
  // last such rule's position, and the latest comes first.
  narrower: Map<(EntryId, GroupId, Fate), Map<GroupId, Size>> = Map(),
}

fn Rules.new(tree: Tree, rules: [Rule]) -> Rules {
  var found = Rules {}
  for position, rule in reverse rules {
    Pattern { folder, group, .. } = rule.pattern
    found.folders.add(folder)
    _ = found.last.get_or_insert((folder, group), (position, rule.fate))
    lineage = tree.names.enclosing_groups(group)
    for level in 1..lineage.size {
      edit inside = found.narrower.get_or_insert((folder, lineage[level - 1], rule.fate), Map())
      _ = inside.get_or_insert(lineage[level], position)
    }
  }

  found
}

// What some lines do to new files, and to new folders.
pub type Spilled { files: Spread, folders: Spread }

// Every name gets the usual fate, except for some of those in the unusual groups. Once there are
// more of those than any folder here has names, the rest make no difference and are left out.
data Spread { usual: Fate, unusual: List<GroupId> }

// Returns what the lines from further up do in this folder.
pub fn Spill.into(self, folder: EntryId) -> Spilled {
  Spilled { files: @for_files.spread(@tree, folder), folders: @for_folders.spread(@tree, folder) }
}

fn Rules.spread(self, tree: Tree, folder: EntryId) -> Spread {
  var above = List<EntryId>(), id = folder
  while id != root {
    id = tree.entries[id].parent
    if @folders.has(id) { above.push(id) }
  }

  usual = if @last_for(all_names, above) is some((_, fate)) { fate } else { Fate.kept }
  var search = Search { rules: self, above, usual, limit: tree.entries[folder].end - folder }
  search.visit(all_names, 0)
  Spread { usual, unusual: take search.unusual }
}

fn Rules.last_for(self, group: GroupId, folders: [EntryId]) -> (Size, Fate)? {
  folders.filter_map(folder => @last.get((folder, group))).max_by(((position, _)) => position)
}

// Looks for up to `limit` unusual groups, among the rules of the folders `above`.
type Search {
  rules: read Rules,
  above: [EntryId],
  usual: Fate,
  limit: Size,
  seen: Set<GroupId> = Set(),
  unusual: List<GroupId> = [],
}

// A rule for a wider group has undone those before the position `undone`.
// allow(may-not-terminate): each call is for a narrower group, and a name is in at most four.
fn Search.visit(edit self, group: GroupId, undone: Size) {
  var start = undone
  if @rules.last_for(group, @above) is some((position, fate)) and position >= undone {
    start = position
    if fate != @usual { @unusual.push(group) }
  }

  other: Fate = if @usual == :kept { :ignored } else { :kept }
  for folder in @above {
    for inner, position in @rules.narrower.get((folder, group, other)) else continue {
      if position < start or @unusual.size >= @limit { break }
      if @seen.add(inner) { @visit(inner, start) }
    }
  }
}

// Returns the fate of all that's in a new folder. None means that it depends on the name.
pub fn Spilled.below(self) -> Effect {
  Effect { files: @files.fate(_ => false), folders: @folders.fate(_ => false) }
}

// Returns the same for what's added directly to a folder, where some names are taken.
pub fn Spill.directly_in(self, folder: EntryId, spilled: Spilled) -> Effect {
  Effect {
    files: spilled.files.fate(group => @entry_named(folder, group) is some(id) and @has_files[id]),
    folders: spilled.folders.fate(group => @entry_named(folder, group) is not none),
  }
}

fn Spread.fate(self, is_taken: fn(GroupId) -> Bool) -> Fate? {
  if @unusual.all(group => is_taken(group)) { @usual } else { none }
}

// Returns the entry directly in the folder that has this group's one name.
fn Spill.entry_named(self, folder: EntryId, group: GroupId) -> EntryId? {
  if @tree.names.groups[group].pattern is not :exact(_) { return none }

  pattern = Pattern { folder, is_any_depth: false, group }
  Rule { pattern, fate: :kept, is_for_folders: false }.matches(@tree).first()
}
