// What the settings ask for each folder's later files, and what's left of that for the package's
// own lines to do once the required lines have had their say.

import ./coverage { Coverage, coverage }
import ./effects { Effect }
import ./lines { Line, apply, own_fates }
import ./settings { by_entry }
import ./tree { Entry, EntryId, Fate, Tree, root }

pub type Outlook {
  // The set folders with no setting above them, in order.
  pub readonly outermost_folders: List<EntryId>,
  // The folders that a setting reaches and that can't be excluded, in order. A later file is only
  // ever promised to be kept if it's in or below one of them.
  pub readonly open_folders: List<EntryId>,
  // These have an item for each entry.
  pub readonly has_files: List<Bool>,
  needs: List<Need>,
  roles: List<Role>,
}

// The setting that applies in a folder, if one reaches it, and what the required lines do there.
data Need { setting: Fate?, new_files: Coverage, new_folders: Coverage }

// What the settings' lines do for an entry. A setting reaches its own folder and all that's inside,
// but only what's inside is always left to those lines.
type Role =
  // They do nothing for the entry itself. No setting reaches it, or it's an outermost set folder
  // that stays open.
  | unaided
  // It's an outermost set folder with nothing to keep, or a folder that holds only those. They
  // ignore all that's in it, whatever the other lines do.
  | shut
  // A setting reaches its folder. They give it this fate, which is the one that it wants, but they
  // come before the required lines and so can be overruled.
  | inside(Fate)

// This also marks each folder in which a setting keeps later files as wanted, so that no line
// excludes it.
pub fn Outlook.new(edit tree: Tree, set: Map<Str, Fate>, required: [Line]) -> Outlook {
  needs = needs_by_entry(tree, set, required)
  tree.keep_open(folders_to_keep(tree, needs))
  roles = roles_by_entry(tree, needs)
  reached = tree.ids_where(id => tree.entries[id].is_folder and needs[id].setting is not none)
  Outlook {
    outermost_folders: reached.filter(id => roles[id] is not :inside(_)),
    open_folders: reached.filter(id => tree.entries[id].wanted == :kept or id == root),
    has_files: tree.has_files(),
    needs,
    roles,
  }
}

// Returns the fate that an entry is sure to get, given what the lines that follow the settings'
// ones do to it. None means that it's up to the lines that come before them.
//
// This is all that the code which chooses those lines knows of the settings. A shut folder is
// ignored already as far as it can tell, so it never counts toward a line that reaches outside it.
pub fn Outlook.settled_fate(self, id: EntryId, by_ending: Fate?) -> Fate? {
  match @roles[id] {
    :unaided => by_ending
    :shut => Fate.ignored
    :inside(wanted) => by_ending else wanted
  }
}

// Returns that fate for each entry, if these lines follow the settings' ones.
pub fn Outlook.settled_fates(self, tree: Tree, ending: [Line]) -> List<Fate?> {
  own = own_fates(tree, ending)
  List.filled_by(own.size, id => @settled_fate(id, own[id]))
}

fn needs_by_entry(tree: Tree, set: Map<Str, Fate>, required: [Line]) -> List<Need> {
  // Coverage is only looked at where a setting reaches.
  lines = if set.is_empty() { required[..0] } else { required }
  new_files = coverage(tree, lines, false)
  new_folders = coverage(tree, lines, true)
  is_barred = barred_folders(tree, lines)
  settings = by_entry(tree, set)
  whole = Coverage { is_whole: true, is_whole_below: true }
  List.filled_by(settings.size, id => Need {
    setting: settings[id],
    new_files: if is_barred[id] { whole } else { new_files[id] },
    new_folders: if is_barred[id] { whole } else { new_folders[id] },
  })
}

// Says for each folder whether the required lines exclude it, or one above it, and it doesn't come
// back whole. Then it stays excluded or gets a fence, whatever is set.
fn barred_folders(tree: Tree, required: [Line]) -> List<Bool> {
  verdicts = apply(tree, required)
  own = own_fates(tree, required)
  holds_ignored = tree.holds(:ignored)
  var is_barred = List<Bool>()
  for id, holds_kept in tree.holds(:kept) {
    is_barred.push(
      if holds_kept or holds_ignored[id] {
        holds_ignored[id] and verdicts[id].fate == :ignored
      } else {
        id != root and (own[id] == :ignored or is_barred[tree.entries[id].parent])
      }
    )
  }

  is_barred
}

// Returns the folders in which a setting keeps later files, so that they can't be excluded.
fn folders_to_keep(tree: Tree, needs: [Need]) -> List<EntryId> {
  tree.ids_where(id => {
    Need { setting, new_files, new_folders } = needs[id]
    tree.entries[id].is_folder
      and setting == :kept
      and not (new_files.ignores_all() and new_folders.ignores_all())
  })
}

fn roles_by_entry(tree: Tree, needs: [Need]) -> List<Role> {
  has_unset_files = tree.holds_any(id => needs[id].setting is none)
  List.filled_by(needs.size, id => {
    Entry { parent, wanted, .. } = tree.entries[id]
    if id != root and needs[parent].setting is not none { return Role.inside(wanted) }
    if wanted == :ignored and not has_unset_files[id] { Role.shut } else { Role.unaided }
  })
}

// Whether the later files in a folder, and in its new subfolders, get what its setting asks for.
// The lines before the required ones give one fate to all that's `direct`ly in it, and one to all
// that's further `below`. None means that it depends on the name.
pub fn Outlook.is_met(self, folder: EntryId, direct: Effect, below: Effect) -> Bool {
  Need { setting, new_files: files, new_folders: folders } = @needs[folder]
  wanted = setting else panic("no setting reaches this folder")
  if not (files.is_whole or direct.files == wanted) { return false }
  if folders.ignores_all() { return true }

  are_files_below_right = files.is_whole_below or below.files == wanted
  match wanted {
    // Even `!*.md` can bring back a new folder, so `/a/*` doesn't always shut them all.
    :ignored => are_files_below_right or (direct.folders == :ignored and not folders.may_keep)
    :kept => are_files_below_right
      and (folders.is_whole or direct.folders == :kept)
      and (folders.is_whole_below or below.folders == :kept)
  }
}
