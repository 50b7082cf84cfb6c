// What the settings ask for each folder's later files, and what's left of that for the package's
// own lines to do once the required lines have had their say.

import ./coverage { Coverage, coverage }
import ./effects { Effect }
import ./lines { Line, apply, own_fates }
import ./settings { by_entry }
import ./tree { EntryId, Fate, Tree, root }

pub type Outlook {
  // The set folders with no setting above them, in order.
  pub readonly outermost_folders: List<EntryId>,
  // These have an item for each entry.
  pub readonly has_files: List<Bool>,
  // Whether it's a file that no setting reaches, or has one in it.
  pub readonly has_unset_files: List<Bool>,
  settings: List<Fate?>,
  // Whether a setting reaches the entry's folder.
  pub readonly is_below_setting: List<Bool>,
  new_files: List<Coverage>,
  new_folders: List<Coverage>,
}

pub fn Outlook.new(tree: Tree, set: Map<Str, Fate>, required: [Line]) -> Outlook {
  settings = by_entry(tree, set)
  is_below_setting = List.filled_by(settings.size, id => {
    id != root and settings[tree.entries[id].parent] is not none
  })

  // Coverage is only looked at where a setting reaches.
  lines = if set.is_empty() { required[..0] } else { required }
  var new_files = coverage(tree, lines, false), new_folders = coverage(tree, lines, true)
  for id, is_barred in barred_folders(tree, lines) {
    if not is_barred { continue }
    new_files[id] = Coverage { is_whole: true, is_whole_below: true }
    new_folders[id] = new_files[id]
  }

  outermost_folders = List<EntryId>
    .filled_by(settings.size, id => id)
    .filter(id => settings[id] is not none and not is_below_setting[id])

  Outlook {
    outermost_folders,
    has_files: tree.has_files(),
    has_unset_files: tree.holds_any(id => settings[id] is none),
    settings,
    is_below_setting,
    new_files,
    new_folders,
  }
}

// Says for each folder whether the required lines exclude it, or one above it, and it doesn't come
// back whole. Then it stays excluded or gets a fence, whatever is set.
fn barred_folders(tree: Tree, required: [Line]) -> List<Bool> {
  verdicts = apply(tree, required)
  own = own_fates(tree, required)
  holds_ignored = tree.holds(:ignored)
  var is_barred = List<Bool>()
  for id, holds_kept in tree.holds(:kept) {
    is_barred.push(
      if holds_kept or holds_ignored[id] {
        holds_ignored[id] and verdicts[id].fate == :ignored
      } else {
        id != root and (own[id] == :ignored or is_barred[tree.entries[id].parent])
      }
    )
  }

  is_barred
}

pub fn Outlook.is_reached(self, id: EntryId) -> Bool { @settings[id] is not none }

// Whether it's an outermost set folder with nothing to keep, or a folder that holds only those.
// src/later.stet sees to these, whatever the other lines do, so no other line is chosen for them.
pub fn Outlook.is_left_to_settings(self, tree: Tree, id: EntryId) -> Bool {
  tree.entries[id].wanted == :ignored and not (@has_unset_files[id] or @is_below_setting[id])
}

// Returns the folders that a setting reaches and that can't be excluded, in order. A later file is
// only ever promised to be kept if it's in or below one of them.
pub fn Outlook.open_folders(self, tree: Tree) -> List<EntryId> {
  List<EntryId>.filled_by(tree.entries.size, id => id).filter(id => {
    entry = tree.entries[id]
    entry.is_folder and @is_reached(id) and (entry.wanted == :kept or id == root)
  })
}

// Returns the folders in which a setting keeps later files, so that they can't be excluded.
pub fn Outlook.folders_to_keep(self, tree: Tree) -> List<EntryId> {
  List<EntryId>.filled_by(tree.entries.size, id => id).filter(id => {
    tree.entries[id].is_folder
      and @settings[id] == :kept
      and not (@new_files[id].ignores_all() and @new_folders[id].ignores_all())
  })
}

// Whether the later files in a folder, and in its new subfolders, get what its setting asks for.
// The lines before the required ones give one fate to all that's `direct`ly in it, and one to all
// that's further `below`. None means that it depends on the name.
pub fn Outlook.is_met(self, folder: EntryId, direct: Effect, below: Effect) -> Bool {
  wanted = @settings[folder] else panic("no setting reaches this folder")
  files = @new_files[folder]
  folders = @new_folders[folder]
  if not (files.is_whole or direct.files == wanted) { return false }
  if folders.ignores_all() { return true }

  are_files_below_right = files.is_whole_below or below.files == wanted
  match wanted {
    // Even `!*.md` can bring back a new folder, so `/a/*` doesn't always shut them all.
    :ignored => are_files_below_right or (direct.folders == :ignored and not folders.may_keep)
    :kept => are_files_below_right
      and (folders.is_whole or direct.folders == :kept)
      and (folders.is_whole_below or below.folders == :kept)
  }
}
