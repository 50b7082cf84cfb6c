// Works out what the required lines do to the files and folders that could be added to each folder.
//
// Those could have any name, so this assumes the worst. Only a line whose last name is all stars
// counts as matching every one, and an exception counts as matching some unless its name is taken.

import glob

import ./candidates { Index, Start, bare_pattern }
import ./escaping { unescape }
import ./lines { Line }
import ./patterns { Pattern }
import ./recognizing { Recognizer }
import ./tree { EntryId, Fate, Tree, root }

// What the lines do to one folder's new files, or to its new folders.
pub data Coverage {
  // Whether each one that's directly in the folder is matched.
  is_whole: Bool = false,
  // Whether each one further down is matched too.
  is_whole_below: Bool = false,
  // Whether an exception may be the last line to match one that's directly in the folder.
  may_keep: Bool = false,
}

pub fn Coverage.ignores_all(self) -> Bool { @is_whole and not @may_keep }

// Returns each folder's coverage, by its EntryId, for new folders or else for new files.
pub fn coverage(tree: Tree, required: [Line], is_folder: Bool) -> List<Coverage> {
  var found = List.filled(tree.entries.size, Coverage {})
  parsed = List.filled_by(required.size, position => Parts.of(required, position))
  relevant = parsed.filter(parts => {
    not parts.name.is_empty()
      and (is_folder or not parts.is_for_folders)
      and (parts.is_for_every_name() or parts.fate == :kept)
  })

  if relevant.is_empty() { return found }

  index = Index.new(tree)
  recognizer = Recognizer.new(tree)
  taken = taken_paths(tree, is_folder)
  var last = List<Size>.filled(tree.entries.size, 0)
  for place, lines in relevant.group_by(parts => parts.place) {
    for_every_name = lines.last_where(parts => parts.is_for_every_name())
    folders = match recognizer.read(place) {
      :rule(rule) => folders_for(tree, rule.pattern)
      :matches_nothing => []
      :other_kind => folders_in_place(tree, index, place)
    }

    for folder in folders {
      if for_every_name is not none {
        found[folder].is_whole = true
        if is_any_depth(place) { found[folder].is_whole_below = true }
      }

      latest = lines.last_where(parts => {
        not (parts.plain_name() is some(name) and taken.has(path_in(tree, folder, name)))
      })

      if latest is some(parts) and parts.position >= last[folder] {
        last[folder] = parts.position
        found[folder].may_keep = parts.fate == :kept
      }
    }
  }

  found
}

// A required line, taken apart.
data Parts {
  position: Size,
  fate: Fate,
  is_for_folders: Bool,
  // A pattern for every name in the folders that the line applies in, as `/a/*` is for `!a/*.c`.
  place: Text,
  name: Str,
}

fn Parts.of(required: [Line], position: Size) -> Parts {
  line = required[position]
  pattern = if line.text.starts_with("#") { "" } else { bare_pattern(line.text) }
  is_for_folders = line.text.trim_end_chars(" ").ends_with("/")
  anywhere = Parts { position, fate: line.fate, is_for_folders, place: "/**", name: pattern }
  (folders, some(name)) = pattern.cut_last('/') else return anywhere

  // The last slash may be part of a set.
  if folders.has('[') and name.has(']') and unescape(folders) is none { return anywhere }

  start = if pattern.starts_with("/") { "" } else { "/" }
  Parts {
    ..anywhere,
    place: "{start}{folders}/{if is_double_star(name) { "**" } else { "*" }}",
    name,
  }
}

fn Parts.is_for_every_name(self) -> Bool { is_stars(@name) }

// Returns the one name that the line is for, or none if it may be for others.
fn Parts.plain_name(self) -> Text? {
  if @name.has('/') { return none }

  // An escaped space at the end was trimmed with the others.
  unescape(@name) else unescape("{@name} ")
}

fn is_stars(name: Str) -> Bool { not name.is_empty() and name.bytes.all(byte => byte == '*') }
fn is_double_star(name: Str) -> Bool { name.size >= 2 and is_stars(name) }

fn is_any_depth(place: Str) -> Bool {
  place.trim_suffix("/*").cut_last('/').1 is some(name) and is_double_star(name)
}

// Returns the paths that a new folder, or else a new file, can't have. A set folder that doesn't
// exist is planned for like any other, but a file could still get its path.
fn taken_paths(tree: Tree, is_folder: Bool) -> Set<Str> {
  has_files = tree.has_files()
  var taken = Set<Str>()
  for id, entry in tree.entries {
    if is_folder or has_files[id] { taken.add(entry.path) }
  }

  taken
}

// Returns the folders that the pattern is for names in.
fn folders_for(tree: Tree, pattern: Pattern) -> List<EntryId> {
  top = pattern.folder
  count = if pattern.is_any_depth { tree.entries[top].end - top } else { 1 }
  List<EntryId>.filled_by(count, at => top + at).filter(id => tree.entries[id].is_folder)
}

fn folders_in_place(tree: Tree, index: Index, place: Str) -> List<EntryId> {
  rules = glob.parse_gitignore(place)
  start = if is_any_depth(place) {
    Start { path: Start.of(place).path.trim_suffix("/"), name: "" }
  } else {
    // The slash stays, so that spaces at the end of the folder's name aren't trimmed.
    Start.of(place.trim_suffix("*"))
  }

  ([root] + index.candidates(start)).filter(id => {
    tree.entries[id].is_folder and rules.last_match(path_in(tree, id, "new"), false) != :unmatched
  })
}

fn path_in(tree: Tree, folder: EntryId, name: Str) -> Text {
  if folder == root { name } else { "{tree.entries[folder].path}/{name}" }
}
