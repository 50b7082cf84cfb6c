// Reads a line of the kinds that the package writes back into a rule, whose matches can be looked
// up. So a saved list goes back in without any of its lines being tried on an entry.

import ./escaping { unescape }
import ./names { GroupId, NamePattern, is_extension }
import ./patterns { Pattern, Rule }
import ./syntax { Syntax }
import ./tree { EntryId, Tree, root }

pub type Recognized =
  | rule(Rule)
  // It's a comment or blank, or it's of such a kind but the tree doesn't have its folder, name or
  // extension.
  | matches_nothing
  | other_kind

pub type Recognizer {
  // Each folder's key is its path between slashes, or one slash for the top.
  folders: Map<Text, EntryId>,
  groups: Map<NamePattern, GroupId>,
}

pub fn Recognizer.new(tree: Tree) -> Recognizer {
  var folders = Map<Text, EntryId>(), groups = Map<NamePattern, GroupId>()
  for id, entry in tree.entries {
    if entry.is_folder {
      folders[if id == root { "/" } else { "/{entry.path}/" }] = id
    }
  }

  for id, group in tree.names.groups { groups[group.pattern] = id }

  Recognizer { folders, groups }
}

pub fn Recognizer.read(self, line: Str) -> Recognized {
  Syntax { fate, is_for_folders, pattern, folders, name, .. } = Syntax.of(line)
  if pattern.is_empty() { return :matches_nothing }
  if folders is not none and not pattern.starts_with("/") { return :other_kind }

  place = "{folders else "/**"}/"
  is_deep = place.ends_with("/**/")
  path = unescape(if is_deep { place.trim_suffix("**/") } else { place }) else return :other_kind
  group = if name is "*" | "**" {
    @groups.get(:anything)
  } else if unescape(name) is some(whole) {
    @groups.get(:exact(whole))
  } else if unescape(name.trim_prefix("*")) is some(ending) and is_extension(ending) {
    @groups.get(:extension(ending))
  } else {
    return :other_kind
  }

  :rule(Rule {
    pattern: Pattern {
      folder: @folders.get(path) else return :matches_nothing,
      is_any_depth: is_deep or name == "**",
      group: group else return :matches_nothing,
    },
    fate,
    is_for_folders,
  })
}
