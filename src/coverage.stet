// Works out what the required lines do to the files and folders that could be added to each folder.
//
// Those could have any name, so this assumes the worst. Only a line whose last name is all stars
// counts as matching every one, and an exception counts as matching some unless its name is taken.

import glob

import ./candidates { Index, Start }
import ./escaping { unescape }
import ./lines { Line }
import ./patterns { Pattern }
import ./recognizing { Recognizer }
import ./syntax { Syntax }
import ./tree { EntryId, Tree, root }

// What the lines do to one folder's new files, or to its new folders.
pub data Coverage {
  // Whether each one that's directly in the folder is matched.
  is_whole: Bool = false,
  // Whether each one further down is matched too.
  is_whole_below: Bool = false,
  // Whether an exception may be the last line to match one that's directly in the folder.
  may_keep: Bool = false,
}

pub fn Coverage.ignores_all(self) -> Bool { @is_whole and not @may_keep }

// Returns each folder's coverage, by its EntryId, for new folders or else for new files.
pub fn coverage(tree: Tree, required: [Line], is_folder: Bool) -> List<Coverage> {
  var found = List.filled(tree.entries.size, Coverage {})
  all = List.filled_by(required.size, position => Placed.of(required, position))
  relevant = all.filter(line => {
    not line.syntax.name.is_empty()
      and (is_folder or not line.syntax.is_for_folders)
      and (line.syntax.is_for_every_name() or line.syntax.fate == :kept)
  })

  if relevant.is_empty() { return found }

  index = Index.new(tree)
  recognizer = Recognizer.new(tree)
  taken = taken_paths(tree, is_folder)
  var last = List<Size>.filled(tree.entries.size, 0)
  for place, lines in relevant.group_by(line => line.place) {
    for_every_name = lines.last_where(line => line.syntax.is_for_every_name())
    folders = match recognizer.read(place) {
      :rule(rule) => folders_for(tree, rule.pattern)
      :matches_nothing => []
      :other_kind => folders_in_place(tree, index, place)
    }

    for folder in folders {
      if for_every_name is not none {
        found[folder].is_whole = true
        if is_any_depth(place) { found[folder].is_whole_below = true }
      }

      latest = lines.last_where(line => {
        not (line.plain_name() is some(name) and taken.has(path_in(tree, folder, name)))
      })

      if latest is some(line) and line.position >= last[folder] {
        last[folder] = line.position
        found[folder].may_keep = line.syntax.fate == :kept
      }
    }
  }

  found
}

// A required line, with its position and the folders that it applies in.
data Placed {
  position: Size,
  syntax: Syntax,
  // A pattern for every name in those folders, as `/a/*` is for `!a/*.c`.
  place: Text,
}

fn Placed.of(required: [Line], position: Size) -> Placed {
  syntax = Syntax.of(required[position].text)
  Syntax { pattern, name, .. } = syntax
  folders = syntax.folders else return Placed { position, syntax, place: "/**" }

  // The last slash may be part of a set, and then the whole pattern is a name.
  if folders.has('[') and name.has(']') and unescape(folders) is none {
    return Placed {
      position,
      syntax: Syntax { ..syntax, folders: none, name: pattern },
      place: "/**",
    }
  }

  start = if pattern.starts_with("/") { "" } else { "/" }
  Placed {
    position,
    syntax,
    place: "{start}{folders}/{if is_double_star(name) { "**" } else { "*" }}",
  }
}

// Returns the one name that the line is for, or none if it may be for others.
fn Placed.plain_name(self) -> Text? {
  name = @syntax.name
  if name.has('/') { return none }

  // A name that ends in a lone backslash matches nothing, so any answer is safe for it. It's given
  // the name that it would have if that backslash escaped a space.
  unescape(name) else unescape("{name} ")
}

fn is_double_star(name: Str) -> Bool { name.size >= 2 and name.trim_chars("*").is_empty() }

fn is_any_depth(place: Str) -> Bool {
  place.trim_suffix("/*").cut_last('/').1 is some(name) and is_double_star(name)
}

// Returns the paths that a new folder, or else a new file, can't have. A set folder that doesn't
// exist is planned for like any other, but a file could still get its path.
fn taken_paths(tree: Tree, is_folder: Bool) -> Set<Str> {
  has_files = tree.has_files()
  var taken = Set<Str>()
  for id, entry in tree.entries {
    if is_folder or has_files[id] { taken.add(entry.path) }
  }

  taken
}

// Returns the folders that the pattern is for names in.
fn folders_for(tree: Tree, pattern: Pattern) -> List<EntryId> {
  top = pattern.folder
  count = if pattern.is_any_depth { tree.entries[top].end - top } else { 1 }
  List<EntryId>.filled_by(count, at => top + at).filter(id => tree.entries[id].is_folder)
}

fn folders_in_place(tree: Tree, index: Index, place: Str) -> List<EntryId> {
  rules = glob.parse_gitignore(place)
  start = if is_any_depth(place) {
    Start { path: Start.of(place).path.trim_suffix("/"), name: "" }
  } else {
    // The slash stays, so that spaces at the end of the folder's name aren't trimmed.
    Start.of(place.trim_suffix("*"))
  }

  ([root] + index.candidates(start)).filter(id => {
    tree.entries[id].is_folder and rules.last_match(path_in(tree, id, "new"), false) != :unmatched
  })
}

fn path_in(tree: Tree, folder: EntryId, name: Str) -> Text {
  if folder == root { name } else { "{tree.entries[folder].path}/{name}" }
}
