// The patterns that the package can write: what each one matches in a tree, and how it's spelled.

import ./escaping { escape, escape_ends }
import ./names { GroupId, all_names }
import ./tree { EntryId, Fate, Tree, root }

// Some names, either directly in a folder or at any depth below it.
pub data Pattern { folder: EntryId, is_any_depth: Bool, group: GroupId }

// One line of an ignore file. It's an exception if its fate is `kept`.
pub data Rule { pattern: Pattern, fate: Fate, is_for_folders: Bool }

// Whether it applies all over the tree, as `*.log` does.
pub fn Pattern.is_tree_wide(self) -> Bool { @folder == root and @is_any_depth }

// Returns the narrowest pattern that matches all of these entries, which have to be in order.
pub fn enclosing(tree: Tree, ids: [EntryId]) -> Pattern {
  require ids.size > 0

  var folder = tree.entries[ids[0]].parent
  while tree.entries[folder].end <= ids[ids.size - 1] { folder = tree.entries[folder].parent }

  Pattern {
    folder,
    is_any_depth: ids.any(id => tree.entries[id].parent != folder),
    group: tree.names.lineages[ids[0]][tree.names.shared_levels(ids) - 1],
  }
}

// Returns the entries that the rule itself matches, in order.
pub fn Rule.matches(self, tree: Tree) -> List<EntryId> {
  Pattern { folder, is_any_depth, group } = @pattern
  named = tree.names.groups[group].members
  start = named.partition_point(id => id <= folder)
  end = named.partition_point(id => id < tree.entries[folder].end)
  named[start..end].filter(id => {
    entry = tree.entries[id]
    (is_any_depth or entry.parent == folder) and (entry.is_folder or not @is_for_folders)
  })
}

pub fn Rule.text(self, tree: Tree) -> Text {
  Pattern { folder, is_any_depth, group } = @pattern
  place = if folder == root { "/" } else { "/{escape(tree.entries[folder].path)}/" }
  name = match tree.names.groups[group].pattern {
    :anything => "*"
    :extension(extension) => "*{escape(extension)}"
    :exact(whole) => escape(whole)
  }

  body = if @pattern.is_tree_wide() {
    name
  } else if not is_any_depth {
    place + name
  } else if group == all_names {
    "{place}**"
  } else {
    "{place}**/{name}"
  }

  sign = if @fate == :kept { "!" } else { "" }
  sign + escape_ends(if @is_for_folders { "{body}/" } else { body })
}
