// Reads the caller's settings, which say what happens to files that are added to a folder later.

import ./tree { BadTree, Fate, File, Tree, is_plain, is_plain_path, is_tree, root }

// The folder is a path such as "mail/inbox", or is empty for the top of the tree. It needn't exist.
pub data Setting { folder: Text, later: Fate }

// Why a setting is refused. Each case holds the setting's folder.
pub type BadSetting = bad_folder(Text) | set_both_ways(Text) | blocked_by_file(Text)

BadSetting is Shown {
  fn text(self) -> Text {
    match self {
      :bad_folder(folder) => "\"{folder}\" isn't a plain relative path, such as \"mail/inbox\""
      :set_both_ways(folder) => "\"{folder}\" is set both to keep and to ignore later files"
      :blocked_by_file(folder) => "\"{folder}\" is a file in the tree, or is below one"
    }
  }
}

// The caller's files and settings, once both have been checked.
pub type SetFolders {
  // What each folder is set to.
  pub readonly fates: Map<Str, Fate>,
  // The caller's files, and then a placeholder for each set folder that the tree lacks.
  listed: List<File>,
  file_count: Size,
}
  claim @file_count <= @listed.size and every at in 0..@file_count {
    every added in @file_count..@listed.size { @listed[at].path != @listed[added].path }
  }

pub fn SetFolders.new(files: [File], settings: [Setting]) -> SetFolders fails BadTree | BadSetting {
  from settings

  claim (fails BadTree) == not is_tree(files)
  claim (fails BadSetting) == (is_tree(files) and not are_valid(files, settings))

  today = Tree.new(files)
  fates = by_folder(files, settings)
  SetFolders { fates, listed: files + placeholders(today, fates), file_count: files.size }
}

// Returns the files' tree with the set folders in it, since a line can only name an entry.
//
// This is the second time that the tree is built. The first showed which folders are missing, and
// they can't be added to that one, because entries are numbered in the order of their paths. A tree
// is made from files alone, so each goes in as a placeholder file, which then becomes a folder.
pub fn SetFolders.tree(self) -> Tree {
  claim every id in result.file_ids {
    root < id < result.entries.size and not result.entries[id].is_folder
  }

  var tree = Tree.new(@listed) catch _ { panic("no valid setting clashes with a file") }
  tree.turn_into_folders(@file_count)
  tree
}

// Returns what each folder is set to.
fn by_folder(files: [File], settings: [Setting]) -> Map<Str, Fate> fails BadSetting {
  from settings

  claim succeeds == are_valid(files, settings)
  claim if succeeds {
    every setting in settings { result.get(setting.folder) == some(setting.later) }
  }

  claim if succeeds {
    every folder, _ in result { is_usable(files, folder) }
  }

  paths = Set<Str>.of(files.map(file => file.path[..]))
  var found = Map<Str, Fate>()
  for at, setting in settings {
    invariant every done in settings[..at] {
      is_usable(files, done.folder) and found.get(done.folder) == some(done.later)
    }

    invariant every folder, later in found {
      any done in settings[..at] { done.folder == folder and done.later == later }
    }

    folder = setting.folder[..]
    if not (folder.is_empty() or is_plain_path(folder)) { fail :bad_folder(folder) }
    if is_blocked(folder, paths) { fail :blocked_by_file(folder) }
    if found.get_or_insert(folder, setting.later) != setting.later { fail :set_both_ways(folder) }
  }

  found
}

fn is_blocked(folder: Str, files: Set<Str>) -> Bool {
  claim result == any path in files { is_at_or_below(folder, path) }

  files.has(folder) or any at, byte in folder.bytes { byte == '/' and files.has(folder[..at]) }
}

// Returns the setting that applies in each folder, if one reaches it, and for a file its folder's.
pub fn by_entry(tree: Tree, set: Map<Str, Fate>) -> List<Fate?> {
  holds_kept = tree.holds(:kept)
  holds_ignored = tree.holds(:ignored)
  var applying = List<Fate?>()
  for id, entry in tree.entries {
    above = if id == root { none } else { applying[entry.parent] }
    is_unticked = entry.is_folder and holds_ignored[id] and not holds_kept[id]
    if entry.is_folder and set.get(entry.path) is some(own) {
      applying.push(own)
    } else {
      applying.push(if is_unticked and above is not none { Fate.ignored } else { above })
    }
  }

  applying
}

// Returns a placeholder for each set folder that has to be added to the tree, so that lines can
// name it. Those on the way down to another come with it. One that repeats the setting above it is
// left out, so that it can't change the text.
fn placeholders(tree: Tree, set: Map<Str, Fate>) -> List<File> {
  claim every file in result { set.has(file.path) }

  var known = Map<Str, Fate?>()
  for id, fate in by_entry(tree, set) {
    if tree.entries[id].is_folder { known[tree.entries[id].path] = fate }
  }

  missing = set.keys()
    .filter(folder => not known.has(folder) and setting_above(folder, set, known) != set[folder])
    .sorted_by(folder => "{folder}/")

  var found = List<File>()
  for at, folder in missing {
    if missing.get(at + 1) is some(next) and next.starts_with("{folder}/") { continue }
    found.push(File { path: folder, fate: :ignored })
  }

  found
}

// `known` has the setting that applies in each folder of the tree.
fn setting_above(folder: Str, set: Map<Str, Fate>, known: Map<Str, Fate?>) -> Fate? {
  var above = folder
  loop {
    above = above[..above.bytes.find_last('/') else 0]
    if known.get(above) is some(applying) { return applying }
    if set.get(above) is some(own) { return own }
  }
}

// Whether each folder can be set, and is only set one way.
pub spec fn are_valid(files: [File], settings: [Setting]) -> Bool {
  every setting in settings {
    is_usable(files, setting.folder) and every other in settings {
      other.folder != setting.folder or other.later == setting.later
    }
  }
}

// Whether it's the top or a plain path, and isn't a file or below one.
spec fn is_usable(files: [File], folder: [u8]) -> Bool {
  (folder.is_empty() or is_plain(folder))
    and every file in files { not is_at_or_below(folder, file.path) }
}

spec fn is_at_or_below(folder: [u8], path: [u8]) -> Bool {
  folder == path or folder.starts_with(path + "/")
}
