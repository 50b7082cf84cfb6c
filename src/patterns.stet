// The patterns that the package can write: what each one matches in a tree, and how it's spelled.

part proofs/matching, proofs/spelling

import ./escaping {
  escape, escape_ends, is_spelling, is_whole_line, literal, literal_then, start_escape,
  with_last_space_escaped,
}
import ./names { GroupId, all_names }
import ./reading { Name, Place, Reading, has_bare_space, name_of, name_start, place_of, reading }
import ./tree { EntryId, Fate, Tree, prefix, root }

// Some names, either directly in a folder or at any depth below it.
pub data Pattern { folder: EntryId, is_any_depth: Bool, group: GroupId }

// One line of an ignore file. It's an exception if its fate is `kept`.
pub data Rule { pattern: Pattern, fate: Fate, is_for_folders: Bool }

// Whether it applies all over the tree, as `*.log` does.
pub fn Pattern.is_tree_wide(self) -> Bool { @folder == root and @is_any_depth }

// Returns the narrowest pattern that matches all of these entries, which have to be in order.
pub fn enclosing(tree: Tree, ids: [EntryId]) -> Pattern {
  require ids.size > 0

  var folder = tree.entries[ids[0]].parent
  while tree.entries[folder].end <= ids[ids.size - 1] { folder = tree.entries[folder].parent }

  Pattern {
    folder,
    is_any_depth: ids.any(id => tree.entries[id].parent != folder),
    group: tree.names.lineages[ids[0]][tree.names.shared_levels(ids) - 1],
  }
}

// Returns the rule that names one entry, by its whole path.
pub fn exact_rule(tree: Tree, id: EntryId, fate: Fate) -> Rule {
  Rule { pattern: enclosing(tree, [id]), fate, is_for_folders: tree.entries[id].is_folder }
}

// Returns the entries that the rule itself matches, in order.
pub fn Rule.matches(self, tree: Tree) -> List<EntryId> {
  claim every id in result { id != root }
  claim every id in root + 1..tree.entries.size {
    result.any(matched => matched == id)
      == @meaning(tree).matches(tree.entries[id].path, tree.entries[id].is_folder)
  } by {
    matches_by_path(self, tree, id)
  }

  Pattern { folder, is_any_depth, group } = @pattern
  named = tree.names.groups[group].members
  start = named.partition_point(id => id <= folder)
  end = named.partition_point(id => id < tree.entries[folder].end)
  named[start..end].filter(id => {
    entry = tree.entries[id]
    (is_any_depth or entry.parent == folder) and (entry.is_folder or not @is_for_folders)
  })
}

pub fn Rule.text(self, tree: Tree) -> Text {
  // That's the top folder's name, which can't be written.
  require tree.names.groups[@pattern.group].pattern != :exact("")

  claim reading(result) == some(@meaning(tree))

  Pattern { folder, is_any_depth, group } = @pattern
  place = if folder == root { "/" } else { "/{escape(tree.entries[folder].path)}/" }
  name = match tree.names.groups[group].pattern {
    :anything => "*"
    :extension(extension) => "*{escape(extension)}"
    :exact(whole) => escape(whole)
  }

  proof names_are_plain(tree, folder, group)
  proof if folder != root { literal_then(escape(tree.entries[folder].path), "/") }
  proof bodies_read_back(@meaning(tree), place, name)

  body = if @pattern.is_tree_wide() {
    name
  } else if not is_any_depth {
    place + name
  } else if group == all_names {
    "{place}**"
  } else {
    "{place}**/{name}"
  }

  sign = if @fate == :kept { "!" } else { "" }
  sign + escape_ends(if @is_for_folders { "{body}/" } else { body })
}

pub spec fn Rule.meaning(self, tree: Tree) -> Reading {
  Reading {
    is_exception: @fate == :kept,
    is_for_folders: @is_for_folders,
    place: Place {
      folder: prefix(tree.entries, @pattern.folder),
      is_any_depth: @pattern.is_any_depth,
    },
    name: match tree.names.groups.get(@pattern.group)?.pattern else :anything {
      :anything => Name { has_star: true, text: [] }
      :extension(extension) => Name { has_star: true, text: extension.bytes }
      :exact(whole) => Name { has_star: false, text: whole.bytes }
    },
  }
}
