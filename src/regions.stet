// Divides the entries that need a fate into regions, each of which is what one pattern matches.
//
// A region can be split in two ways: by folder, as `*.o` is into `/a/*.o` and `/b/*.o`, or by name,
// as `/a/*` is into `/a/*.c` and `/a/*.o`. Different splits often lead to the same region, which is
// only stored once.

import ./names { all_names }
import ./patterns { Pattern, enclosing }
import ./tree { EntryId, Fate, Tree }

// Which lists of rules to consider.
pub type Style =
  | any_rule
  // Names are split before folders, so that each extension and name is planned over the whole tree.
  | names_first
  // Each rule has to name both a place and an extension or a name, and an exception has to name one
  // entry. After the required lines, even `!/t/*.key` would undo them for files that come later.
  | narrow_rules

fn Style.allows(self, pattern: Pattern) -> Bool {
  self != :narrow_rules or (pattern.group != all_names and not pattern.is_tree_wide())
}

// Whether a rule with this fate has to name just one entry, by its whole path.
pub fn Style.needs_whole_path(self, fate: Fate?) -> Bool { self == :narrow_rules and fate == :kept }

fn Style.splits_by_folder(self, pattern: Pattern) -> Bool {
  pattern.is_any_depth and not (self == :names_first and pattern.group == all_names)
}

// A position in the list that `divide` returns.
pub type RegionId = Size

pub data Region { pattern: Pattern, is_allowed: Bool, size: Size, contents: Contents }

pub type Contents =
  // These entries all want the same fate. One line may give it to them, or else one for each.
  | alike(List<EntryId>)
  // The ways to split the region, each of which is a list of smaller regions.
  | mixed(List<List<RegionId>>)

// Returns the region that holds all the goals, and then those inside it. No pattern is allowed that
// could match a later file in one of the sheltered folders. Both lists have to be in order.
pub fn divide(
  tree: Tree,
  goals: [EntryId],
  style: Style,
  sheltered: [EntryId] = [],
) -> List<Region> {
  require goals.size > 0

  var found = Found { style, sheltered }
  _ = found.add(tree, copy goals)
  while found.unsplit.pop() is some((id, ids)) {
    var splits = List<List<RegionId>>()
    for parts in take ways_to_split(tree, style, found.regions[id].pattern, ids) {
      var split = List<RegionId>()
      for part in take parts { split.push(found.add(tree, part)) }
      splits.push(split)
    }

    found.regions[id].contents = :mixed(splits)
  }

  take found.regions
}

type Found {
  style: Style,
  sheltered: [EntryId],
  regions: List<Region> = [],
  ids: Map<Pattern, RegionId> = Map(),
  // Mixed regions whose splits haven't been filled in yet, with their entries.
  unsplit: List<(RegionId, List<EntryId>)> = [],
}

fn Found.add(edit self, tree: Tree, take ids: List<EntryId>) -> RegionId {
  pattern = enclosing(tree, ids)
  id = @ids.get_or_insert(pattern, @regions.size)
  if id < @regions.size { return id }

  size = ids.size
  wanted = tree.entries[ids[0]].wanted
  is_allowed = @style.allows(pattern) and (size == 1 or not applies_in(tree, pattern, @sheltered))
  if is_allowed and ids.all(each_id => tree.entries[each_id].wanted == wanted) {
    @regions.push(Region { pattern, is_allowed, size, contents: :alike(ids) })
  } else {
    @regions.push(Region { pattern, is_allowed, size, contents: :mixed([]) })
    @unsplit.push((id, ids))
  }

  id
}

// Whether the pattern is for names in any of these folders, which have to be in order.
fn applies_in(tree: Tree, pattern: Pattern, folders: [EntryId]) -> Bool {
  next = folders.get(folders.partition_point(id => id < pattern.folder)) else return false
  next == pattern.folder or (pattern.is_any_depth and next < tree.entries[pattern.folder].end)
}

// Two entries differ in folder or in name, so there's at least one way. Splitting by folder comes
// first so that it wins a tie, as its lines reach less of the tree.
fn ways_to_split(
  tree: Tree,
  style: Style,
  pattern: Pattern,
  ids: [EntryId],
) -> List<List<List<EntryId>>> {
  var ways = List<List<List<EntryId>>>()
  if style.splits_by_folder(pattern) { ways.push(split_by_folder(tree, pattern.folder, ids)) }
  if tree.names.groups[pattern.group].pattern is not :exact(_) {
    ways.push(split_by_name(tree, ids))
  }

  ways
}

// Returns a part for what's inside each subfolder, and one for what's directly in the folder.
fn split_by_folder(tree: Tree, folder: EntryId, ids: [EntryId]) -> List<List<EntryId>> {
  var parts = List<List<EntryId>>(), direct = List<EntryId>(), subfolder_end = 0
  for id in ids {
    if tree.entries[id].parent == folder {
      direct.push(id)
      continue
    }

    if id >= subfolder_end {
      var subfolder = id
      while tree.entries[subfolder].parent != folder { subfolder = tree.entries[subfolder].parent }
      subfolder_end = tree.entries[subfolder].end
      parts.push([])
    }

    parts[parts.size - 1].push(id)
  }

  if not direct.is_empty() { parts.push(direct) }
  parts
}

fn split_by_name(tree: Tree, ids: [EntryId]) -> List<List<EntryId>> {
  level = tree.names.shared_levels(ids)
  ids.group_by(id => tree.names.lineages[id][level]).values()
}
