// Turns the caller's list of marked paths into a tree of files and folders.

part proofs/order, proofs/tree

import ./names { Names }

pub type Fate = kept | ignored

// The path is relative to the top of the tree, with a slash between names, as in "src/main.c".
pub data File { path: Text, fate: Fate }

// Why a list of files isn't a tree. Each case holds the path at fault.
pub type BadTree = bad_path(Text) | marked_both_ways(Text) | both_file_and_folder(Text)

BadTree is Shown {
  fn text(self) -> Text {
    match self {
      :bad_path(path) => "\"{path}\" isn't a plain relative path, such as \"src/main.c\""
      :marked_both_ways(path) => "\"{path}\" is marked as both kept and ignored"
      :both_file_and_folder(path) => "\"{path}\" is both a file and a folder"
    }
  }
}

// A position in Tree.entries.
pub type EntryId = Size

// The top folder, which no pattern can match.
pub const root: EntryId = 0

// A file or a folder.
pub data Entry {
  path: Str,
  name: Str,
  is_folder: Bool,
  parent: EntryId,
  // What a folder holds, at any depth, is the entries after it and before this one.
  end: EntryId,
  // A folder is wanted as kept if any file in it is, since excluding it would lose that file. That
  // includes a later file that a setting keeps.
  wanted: Fate,
}

pub type Tree {
  // These are in depth-first order by name, whatever order the files came in.
  pub readonly entries: List<Entry>,
  // The entry of each of the caller's files, in the caller's order.
  pub readonly file_ids: List<EntryId>,
  // The entries' names, in which a position is an EntryId.
  pub readonly names: Names,
}
  claim are_linked(@entries) and are_distinct(@entries) and have_right_ends(@entries)
  claim @names.are_groups_of(@entries.map(entry => entry.name))

pub fn Tree.new(files: [File]) -> Tree fails BadTree {
  claim succeeds == is_tree(files)
  claim if succeeds {
    result.file_ids.size == files.size
      and every at, file in files { is_entry_of(result.entries, result.file_ids[at], file) }
  }

  for file in files {
    if not is_plain_path(file.path) { fail :bad_path(file.path) }
  }

  top = Entry { path: "", name: "", is_folder: true, parent: root, end: 1, wanted: :ignored }
  var entries: List<Entry> = [top], file_ids = List<EntryId>.filled(files.size, root)
  order = depth_first_order(files)
  for done, position in order {
    invariant are_in_order(entries) and are_unfinished(entries) and file_ids.size == files.size
    invariant every at in 0..done { is_entry_of(entries, file_ids[order[at]], files[order[at]]) }
    invariant if done == 0 {
      entries.size == 1
    } else {
      is_entry_of(entries, entries.size - 1, files[order[done - 1]])
    }

    file_ids[position] = add_file(edit entries, files[position])
  }

  prove every at, file in files { is_entry_of(entries, file_ids[at], file) }
  finish_folders(edit entries)
  proof entries_make_a_tree(entries, files, file_ids)
  names = Names.new(entries.map(entry => entry.name))
  Tree { entries, file_ids, names }
}

// Keeps the first `file_count` of the files that the tree was made from. The rest were
// placeholders, marked as ignored, and become empty folders.
pub fn Tree.turn_into_folders(edit self, file_count: Size) {
  proved require file_count <= @file_ids.size
  proved require every id in @file_ids { id < @entries.size }

  claim @file_ids == (old @file_ids)[..file_count] and @entries.size == old @entries.size
  claim every id, entry in @entries {
    entry.is_folder == ((old @entries)[id].is_folder or (old @file_ids)[file_count..].has(id))
  }

  for id in @file_ids.split_off(file_count) { @entries[id].is_folder = true }
}

// Marks these folders as wanted, with those above them.
pub fn Tree.keep_open(edit self, folders: [EntryId]) {
  for folder in folders {
    var id = folder
    while @entries[id].wanted == :ignored {
      @entries[id].wanted = :kept
      id = @entries[id].parent
    }
  }
}

// Returns the entries that pass the test, in order.
pub fn Tree.ids_where(self, test: fn(EntryId) -> Bool) -> List<EntryId> {
  List<EntryId>.filled_by(@entries.size, id => id).filter(id => test(id))
}

// Says for each entry whether it's a file with this mark, or has one in it at any depth.
pub fn Tree.holds(self, mark: Fate) -> List<Bool> { @holds_any(id => @entries[id].wanted == mark) }

// Says for each entry whether it's a file, or has one in it.
pub fn Tree.has_files(self) -> List<Bool> { @holds_any(_ => true) }

// Says for each entry whether it's a file that passes the test, or has one in it at any depth.
pub fn Tree.holds_any(self, test: fn(EntryId) -> Bool) -> List<Bool> {
  var holds = List.filled_by(@entries.size, id => not @entries[id].is_folder and test(id))
  for id in reverse root + 1..@entries.size {
    if holds[id] { holds[@entries[id].parent] = true }
  }

  holds
}

// Gives each folder its end and its wanted fate, from what it holds.
fn finish_folders(edit entries: List<Entry>) {
  proved require are_in_order(entries) and are_unfinished(entries)

  claim are_linked(entries) and are_distinct(entries) and have_right_ends(entries) by {
    ends_are_right(entries)
  }

  claim have_same_paths(entries, old entries)

  for id in reverse 1..entries.size {
    // An end never goes past what's in its folder.
    invariant every folder in 0..entries.size { ends_inside(entries, folder) }

    // A folder's end reaches past everything in it that has been visited.
    invariant every done in id..entries.size {
      if done != root { entries[done].end <= entries[entries[done].parent].end }
    }

    Entry { parent, end, wanted, .. } = entries[id]
    entries[parent].end = max(entries[parent].end, end)
    if wanted == :kept { entries[parent].wanted = :kept }
  }
}

// Other spellings, such as "a/../b", are refused because two of them could name the same file.
pub fn is_plain_path(path: Str) -> Bool {
  claim result == is_plain(path)

  not path.has(0) and path.split('/').all(name => name is not ("" | "." | ".."))
}

// Returns the files' positions. A slash has to sort first, or "a.b" would come between "a" and
// "a/b".
fn depth_first_order(files: [File]) -> List<Int> {
  claim every position in result { 0 <= position < files.size }
  claim every position in 0..files.size { result.has(position) }
  claim every at in 1..result.size {
    not is_before(files[result[at]].path, files[result[at - 1]].path)
  }

  keys = files.map(file => file.path.replace("/", "\0"))
  List.filled_by(files.size, position => position).sorted_by(position => keys[position][..])
}

// Adds a file that doesn't sort before any earlier one, with the folders that it's the first in.
fn add_file(edit entries: List<Entry>, file: File) -> EntryId fails BadTree {
  from file

  spec last = (old entries)[old entries.size - 1]

  proved require are_in_order(entries) and are_unfinished(entries) and is_plain(file.path)
  proved require entries.size == 1 or not entries[entries.size - 1].is_folder
  proved require not is_before(file.path, entries[entries.size - 1].path)

  claim if fails { old entries.size > 1 and clash(last.path, last.wanted, file) }
  claim if succeeds { are_in_order(entries) and are_unfinished(entries) }
  claim if succeeds {
    result == entries.size - 1 and is_entry_of(entries, result, file)
  }

  claim (old entries).is_prefix_of(entries)

  var parent = entries.size - 1
  if entries[parent].path == file.path {
    if entries[parent].wanted != file.fate { fail :marked_both_ways(file.path) }
    return parent
  }

  spec var child = parent
  while parent != root and not is_inside(file.path, entries[parent].path) {
    invariant parent == entries.size - 1
      or (root < child < entries.size
        and entries[child].parent == parent
        and (last.path.bytes + "/").starts_with(prefix(entries, child))
        and not file.path.starts_with(prefix(entries, child)))

    spec child = parent
    parent = entries[parent].parent
  }

  if not entries[parent].is_folder { fail :both_file_and_folder(entries[parent].path) }

  proof first_name_is_new(entries, parent, child, file.path)
  add_names(edit entries, parent, file)
}

// Adds an entry for each name in the file's path that comes after this folder.
fn add_names(edit entries: List<Entry>, folder: EntryId, file: File) -> EntryId {
  from file

  proved require are_in_order(entries) and are_unfinished(entries) and is_plain(file.path)
  proved require can_go_on(entries, folder, file.path)

  claim are_in_order(entries) and are_unfinished(entries)
  claim result == entries.size - 1 and is_entry_of(entries, result, file)
  claim (old entries).is_prefix_of(entries)

  var parent = folder, start = if folder == root { 0 } else { entries[folder].path.size + 1 }
  for name in file.path[start..].split('/') {
    invariant if start <= file.path.size {
      can_go_on(entries, parent, file.path)
        and start == prefix(entries, parent).size
        and _rest.remaining() == file.path.bytes[start..].parts('/')
    } else {
      _rest.remaining().is_empty()
        and parent == entries.size - 1
        and is_entry_of(entries, parent, file)
    }

    path = file.path[..start + name.size]
    is_folder = path.size < file.path.size
    spec earlier = entries
    entries.push(Entry { path, name, is_folder, parent, end: entries.size + 1, wanted: file.fate })
    proof name_is_added(earlier, entries[entries.size - 1], file.path)
    parent = entries.size - 1
    start = path.size + 1
  }

  parent
}

fn is_inside(path: Str, folder: Str) -> Bool {
  claim result == path.bytes.starts_with(folder.bytes + "/")

  path.get(folder.size) == '/' and path.starts_with(folder)
}

// What the paths in a folder start with.
pub spec fn prefix(entries: [Entry], folder: Int) -> [u8] {
  if root < folder < entries.size { entries[folder].path.bytes + "/" } else { [] }
}

// Whether each entry's path is its folder's, followed by its own name.
pub spec fn are_linked(entries: [Entry]) -> Bool {
  entries.size > 0
    and entries[root].path == ""
    and entries[root].name == ""
    and entries[root].is_folder
    and every id in root + 1..entries.size { is_linked(entries, id) }
}

pub spec fn is_linked(entries: [Entry], id: Int) -> Bool {
  entry = entries.get(id) else return false
  entry.parent < id
    and entries[entry.parent].is_folder
    and entry.path == prefix(entries, entry.parent) + entry.name
    and not (entry.name.is_empty() or entry.name.has('/') or entry.path.has(0))
}

pub spec fn are_distinct(entries: [Entry]) -> Bool {
  every later in 0..entries.size {
    every earlier in 0..later { entries[earlier].path != entries[later].path }
  }
}

// Whether what comes between each entry and its end is just what's inside it.
pub spec fn have_right_ends(entries: [Entry]) -> Bool {
  every folder in 0..entries.size {
    every id in root + 1..entries.size {
      (folder < id < entries[folder].end)
        == entries[id].path.bytes.starts_with(prefix(entries, folder))
    }
  }
}

pub spec fn is_entry_of(entries: [Entry], id: Int, file: File) -> Bool {
  root < id < entries.size
    and entries[id].path == file.path
    and not entries[id].is_folder
    and entries[id].wanted == file.fate
}

// Whether all the paths are plain, no file has both marks, and no file is another's folder.
pub spec fn is_tree(files: [File]) -> Bool {
  every file in files {
    is_plain(file.path) and every other in files { not clash(other.path, other.fate, file) }
  }
}

spec fn clash(path: [u8], fate: Fate, file: File) -> Bool {
  (file.path == path and file.fate != fate) or file.path.bytes.starts_with(path + "/")
}

pub spec fn is_plain(path: [u8]) -> Bool {
  not path.has(0) and every name in path.parts('/') { name != "" and name != "." and name != ".." }
}
