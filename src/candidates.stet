// Narrows down the entries that a pattern can match, by the plain text that it starts with. A list
// may have a line for each of many thousands of files, so trying each on all takes minutes.

import ./escaping { plain_start }
import ./syntax { Syntax }
import ./tree { EntryId, Tree, root }

// What the path and the name of an entry start with, if a pattern matches it.
pub data Start { path: Text, name: Text }

pub fn Start.of(line: Str) -> Start {
  Syntax { pattern, folders, name, is_for_folders, .. } = Syntax.of(line)

  // An escaped space at the end of the line is no part of a start. That only matters because lines
  // with one start hide each other's matches, which `already_fenced` goes by.
  last_space = if is_for_folders { "" } else { " " }
  name_start = plain_start(name.trim_suffix(last_space)).0
  if folders is none { return Start { path: "", name: name_start } }

  // After a bracket, the last slash may be part of a set.
  (path, rest) = plain_start(pattern.trim_suffix(last_space).trim_prefix("/"))
  has_set = rest.cut_last('/') is (above, some(_)) and above.has('[')
  Start { path, name: if has_set { "" } else { name_start } }
}

// All the entries but the top folder, sorted in two ways.
pub type Index { tree: read Tree, by_path: List<EntryId>, by_name: List<EntryId> }
  claim every id in @by_path { id != root }
  claim every id in @by_name { id != root }

pub fn Index.new(tree: Tree) -> Index {
  ids = List<EntryId>.filled_by(tree.entries.size - 1, at => root + 1 + at)
  Index {
    tree,
    by_path: ids.sorted_by(id => tree.entries[id].path),
    by_name: ids.sorted_by(id => tree.entries[id].name),
  }
}

// Returns every entry that starts this way, and maybe others.
pub fn Index.candidates(self, start: Start) -> [EntryId] {
  from self

  claim every id in result { id != root }

  with_path = starting_with(start.path, @by_path, id => @tree.entries[id].path)
  with_name = starting_with(start.name, @by_name, id => @tree.entries[id].name)
  if with_path.size < with_name.size { with_path } else { with_name }
}

// The entries have to be sorted by their texts.
inline fn starting_with(start: Str, ids: [EntryId], text_of: fn(EntryId) -> Str) -> [EntryId] {
  from ids

  rest = ids[ids.partition_point(id => text_of(id) < start)..]
  rest[..rest.partition_point(id => text_of(id).starts_with(start))]
}
