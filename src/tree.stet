// Turns the caller's list of marked paths into a tree of files and folders.

import ./names { Names }

pub type Fate = kept | ignored

// The path is relative to the top of the tree, with a slash between names, as in "src/main.c".
pub data File { path: Text, fate: Fate }

// Why a list of files isn't a tree. Each case holds the path at fault.
pub type BadTree = bad_path(Text) | marked_both_ways(Text) | both_file_and_folder(Text)

BadTree is Shown {
  fn text(self) -> Text {
    match self {
      :bad_path(path) => "\"{path}\" isn't a plain relative path, such as \"src/main.c\""
      :marked_both_ways(path) => "\"{path}\" is marked as both kept and ignored"
      :both_file_and_folder(path) => "\"{path}\" is both a file and a folder"
    }
  }
}

// A position in Tree.entries.
pub type EntryId = Size

// The top folder, which no pattern can match.
pub const root: EntryId = 0

// A file or a folder.
pub data Entry {
  path: Str,
  name: Str,
  is_folder: Bool,
  parent: EntryId,
  // What a folder holds, at any depth, is the entries after it and before this one.
  end: EntryId,
  // A folder is wanted as kept if any file in it is, since excluding it would lose that file.
  wanted: Fate,
}

pub type Tree {
  // These are in depth-first order by name, whatever order the files came in.
  pub readonly entries: List<Entry>,
  // The entry of each of the caller's files, in the caller's order.
  pub readonly file_ids: List<EntryId>,
  // The entries' names, in which a position is an EntryId.
  pub readonly names: Names,
}

pub fn Tree.new(files: [File]) -> Tree fails BadTree {
  for file in files {
    if not is_plain_path(file.path) { fail :bad_path(file.path) }
  }

  top = Entry { path: "", name: "", is_folder: true, parent: root, end: 1, wanted: :ignored }
  var entries: List<Entry> = [top], file_ids = List<EntryId>.filled(files.size, root)
  for position in depth_first_order(files) {
    file_ids[position] = add_file(edit entries, files[position])
  }

  for id in reverse 1..entries.size {
    Entry { parent, end, wanted, .. } = entries[id]
    entries[parent].end = max(entries[parent].end, end)
    if wanted == :kept { entries[parent].wanted = :kept }
  }

  names = Names.new(entries.map(entry => entry.name))
  Tree { entries, file_ids, names }
}

// Other spellings, such as "a/../b", are refused because two of them could name the same file.
fn is_plain_path(path: Str) -> Bool {
  not path.has(0) and path.split('/').all(name => name is not ("" | "." | ".."))
}

// Returns the files' positions. A slash has to sort first, or "a.b" would come between "a" and
// "a/b".
fn depth_first_order(files: [File]) -> List<Int> {
  keys = files.map(file => file.path.replace("/", "\0"))
  List.filled_by(files.size, position => position).sorted_by(position => keys[position][..])
}

// Adds a file that doesn't sort before any earlier one, with the folders that it's the first in.
fn add_file(edit entries: List<Entry>, file: File) -> EntryId fails BadTree {
  from file

  var parent = entries.size - 1
  if entries[parent].path == file.path {
    if entries[parent].wanted != file.fate { fail :marked_both_ways(file.path) }
    return parent
  }

  while parent != root and not is_inside(file.path, entries[parent].path) {
    parent = entries[parent].parent
  }

  if not entries[parent].is_folder { fail :both_file_and_folder(entries[parent].path) }

  var start = if parent == root { 0 } else { entries[parent].path.size + 1 }
  for name in file.path[start..].split('/') {
    path = file.path[..start + name.size]
    is_folder = path.size < file.path.size
    entries.push(Entry { path, name, is_folder, parent, end: entries.size + 1, wanted: file.fate })
    parent = entries.size - 1
    start = path.size + 1
  }

  parent
}

fn is_inside(path: Str, folder: Str) -> Bool {
  path.get(folder.size) == '/' and path.starts_with(folder)
}
