// Reads a line of the kinds that the package writes back into a rule, whose matches can be looked
// up. So a saved list goes back in without any of its lines being tried on an entry.

import ./candidates { bare_pattern }
import ./escaping { unescape }
import ./names { GroupId, NamePattern, is_extension }
import ./patterns { Pattern, Rule }
import ./tree { EntryId, Tree, root }

pub type Recognized =
  | rule(Rule)
  // It's of such a kind, but the tree doesn't have its folder, name or extension.
  | matches_nothing
  | other_kind

pub type Recognizer {
  // Each folder's key is its path between slashes, or one slash for the top.
  folders: Map<Text, EntryId>,
  groups: Map<NamePattern, GroupId>,
}

pub fn Recognizer.new(tree: Tree) -> Recognizer {
  var folders = Map<Text, EntryId>(), groups = Map<NamePattern, GroupId>()
  for id, entry in tree.entries {
    if entry.is_folder {
      folders[if id == root { "/" } else { "/{entry.path}/" }] = id
    }
  }

  for id, group in tree.names.groups { groups[group.pattern] = id }

  Recognizer { folders, groups }
}

pub fn Recognizer.read(self, line: Str) -> Recognized {
  bare = bare_pattern(line) + if ends_with_escaped_space(line) { " " } else { "" }
  if line.starts_with("#") or (bare.has('/') and not bare.starts_with("/")) { return :other_kind }

  (place, name) = if bare.cut_last('/') is (above, some(last)) {
    ("{above}/", last)
  } else {
    ("/**/", bare[..])
  }

  is_deep = place.ends_with("/**/")
  path = unescape(if is_deep { place.trim_suffix("**/") } else { place }) else return :other_kind
  group = if name is "*" | "**" {
    @groups.get(:anything)
  } else if unescape(name) is some(whole) {
    @groups.get(:exact(whole))
  } else if unescape(name.trim_prefix("*")) is some(ending) and is_extension(ending) {
    @groups.get(:extension(ending))
  } else {
    return :other_kind
  }

  :rule(Rule {
    pattern: Pattern {
      folder: @folders.get(path) else return :matches_nothing,
      is_any_depth: is_deep or name == "**",
      group: group else return :matches_nothing,
    },
    fate: if line.starts_with("!") { :kept } else { :ignored },
    is_for_folders: line.trim_end_chars(" ").ends_with("/"),
  })
}

// Any spaces after that one don't count.
fn ends_with_escaped_space(line: Str) -> Bool {
  trimmed = line.trim_end_chars(" ")
  backslash_count = trimmed.size - trimmed.trim_end_chars(`\`).size
  trimmed.size < line.size and backslash_count % 2 == 1
}
