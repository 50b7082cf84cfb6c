// Why Tree.new gives a tree.

part of tree

// What holds of the entries from the start, before their ends are worked out.
spec fn are_in_order(entries: [Entry]) -> Bool {
  are_linked(entries) and every later in 0..entries.size {
    every earlier in 0..later { is_before(entries[earlier].path, entries[later].path) }
  }
}

// The folder that a path leaves the last one at has no entry yet for the path's next name.
proof fn branch_is_new(start: [u8], old_name: [u8], name: [u8], last: [u8], path: [u8]) {
  require not last.has(0), not path.has(0), not old_name.has('/'), not name.has('/')
  require is_before(last, path)
  require (last + "/").starts_with(start + old_name + "/"),
    not path.starts_with(start + old_name + "/")
  require path == start + name or path.starts_with(start + name + "/")

  claim is_before(last, start + name)

  if path != start + name and not is_before(last, start + name) {
    if last != start + name { between_is_inside(start + name, last, path) }
  }
}

spec fn are_unfinished(entries: [Entry]) -> Bool {
  every id, entry in entries { entry.end == id + 1 }
}

// Where the name that starts at this position ends.
spec fn name_end(path: [u8], start: Int) -> Int {
  if 0 <= start <= path.size { start + path[start..].find_or_end('/') } else { path.size }
}

// Whether the path is in this folder, and its next name sorts after every entry.
spec fn can_go_on(entries: [Entry], folder: Int, path: [u8]) -> Bool {
  0 <= folder < entries.size
    and entries[folder].is_folder
    and path.starts_with(prefix(entries, folder))
    and is_before(
      entries[entries.size - 1].path,
      path[..name_end(path, prefix(entries, folder).size)],
    )
}

proof fn name_is_not_empty(path: [u8], start: Int) {
  require is_plain(path), 0 <= start <= path.size, start == 0 or path[start - 1] == '/'

  claim name_end(path, start) > start

  if start > 0 { parts_join(path[..start - 1], '/', path[start..]) }
}

proof fn first_name_is_new(entries: [Entry], folder: Int, child: Int, path: [u8]) {
  require are_linked(entries), is_plain(path), 0 <= folder < entries.size, entries[folder].is_folder
  require path.starts_with(prefix(entries, folder)), is_before(entries[entries.size - 1].path, path)
  require entries.size == 1
    or (root < child < entries.size
      and entries[child].parent == folder
      and (entries[entries.size - 1].path.bytes + "/").starts_with(prefix(entries, child))
      and not path.starts_with(prefix(entries, child)))

  claim can_go_on(entries, folder, path)

  start = prefix(entries, folder)
  end = name_end(path, start.size)
  if entries.size > 1 {
    branch_is_new(
      start,
      entries[child].name,
      path[start.size..end],
      entries[entries.size - 1].path,
      path,
    )
  }
}

proof fn name_is_added(entries: [Entry], entry: Entry, path: [u8]) {
  require are_in_order(entries), is_plain(path), can_go_on(entries, entry.parent, path)
  require entry.path == path[..name_end(path, prefix(entries, entry.parent).size)]
  require entry.name == entry.path.bytes[prefix(entries, entry.parent).size..]
  require entry.is_folder == (entry.path.size < path.size)

  claim are_in_order(entries + [entry])
  claim if entry.is_folder { can_go_on(entries + [entry], entries.size, path) }

  name_is_not_empty(path, prefix(entries, entry.parent).size)

  if entry.is_folder {
    prefix_is_before(entry.path, path[..name_end(path, entry.path.size + 1)])
  }
}

// Whether only the ends, and the folders' wanted fates, may differ.
spec fn have_same_paths(entries: [Entry], others: [Entry]) -> Bool {
  entries.size == others.size and every id, entry in entries {
    entry.path == others[id].path
      and entry.name == others[id].name
      and entry.parent == others[id].parent
      and entry.is_folder == others[id].is_folder
      and (entry.is_folder or entry.wanted == others[id].wanted)
  }
}

// Whether the folder's end comes straight after itself, or after something in it.
spec fn ends_inside(entries: [Entry], folder: Int) -> Bool {
  0 <= folder < entries.size
    and folder < entries[folder].end <= entries.size
    and (entries[folder].end == folder + 1
      or entries[entries[folder].end - 1].path.bytes.starts_with(prefix(entries, folder)))
}

// What's in a folder is either directly in it, or in something that's in it.
pub proof fn inside_by_parent(entries: [Entry], folder: Int, id: Int) {
  require are_linked(entries),
    are_distinct(entries),
    0 <= folder < entries.size,
    root < id < entries.size
  require entries[id].path.bytes.starts_with(prefix(entries, folder))

  spec parent = entries[id].parent
  claim (parent == folder) == not entries[id].path.bytes[prefix(entries, folder).size..].has('/')
  claim parent == folder
    or (parent != root and entries[parent].path.bytes.starts_with(prefix(entries, folder)))
}

proof fn only_folders_hold(entries: [Entry], folder: Int, id: Int) {
  require are_linked(entries),
    are_distinct(entries),
    0 <= folder < entries.size,
    root < id < entries.size
  require entries[id].path.bytes.starts_with(prefix(entries, folder))

  claim entries[folder].is_folder and folder < id
  claim if every inner in root + 1..entries.size {
    entries[inner].parent < inner and entries[inner].end <= entries[entries[inner].parent].end
  } {
    entries[id].end <= entries[folder].end
  }

  decreases id

  if entries[id].parent != folder { only_folders_hold(entries, folder, entries[id].parent) }
}

proof fn ends_are_right(entries: [Entry]) {
  require are_in_order(entries), every folder in 0..entries.size { ends_inside(entries, folder) }
  require every id in root + 1..entries.size {
    entries[id].parent < id and entries[id].end <= entries[entries[id].parent].end
  }

  claim are_distinct(entries) and have_right_ends(entries)

  prove every folder in 0..entries.size {
    every id in root + 1..entries.size {
      (folder < id < entries[folder].end)
        == entries[id].path.bytes.starts_with(prefix(entries, folder))
    }
  } by {
    if entries[id].path.bytes.starts_with(prefix(entries, folder)) {
      only_folders_hold(entries, folder, id)
    } else if folder < id < entries[folder].end {
      last = entries[folder].end - 1
      between_is_inside(entries[folder].path, entries[id].path, entries[last].path)
    }
  }
}

proof fn entries_make_a_tree(entries: [Entry], files: [File], ids: [EntryId]) {
  require are_linked(entries), are_distinct(entries), ids.size == files.size
  require every at, file in files { is_plain(file.path) and is_entry_of(entries, ids[at], file) }

  claim is_tree(files)

  prove every at, file in files {
    every other_at, other in files { not clash(other.path, other.fate, file) }
  } by {
    if file.path.bytes.starts_with(other.path.bytes + "/") {
      only_folders_hold(entries, ids[other_at], ids[at])
    }
  }
}
