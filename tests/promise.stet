// What the patterns that must stay and the settings promise for a later file, by the tests' model.

import ignorefile { Fate, File, Setting }

import ./model { excludes, fate_by, folders_above, marks_in }

pub type Promise =
  | stays_out
  // It's in a folder that comes back whole, so only the package's own lines may ignore it.
  | comes_back
  | nothing

pub fn promise_for(path: Str, required: [Str], files: [File]) -> Promise {
  folders = folders_above(path)
  new_folders = folders.filter(folder => marks_in(files, folder).is_empty())
  if excludes(required, path, false) or new_folders.any(new => excludes(required, new, true)) {
    return :stays_out
  }

  shut_out = folders.filter(folder => is_shut_out(folder, required))
  if shut_out.any(folder => is_all_kept(folder, files)) { return :comes_back }
  if shut_out.is_empty() { :nothing } else { :stays_out }
}

// Returns the fate that a later file has to get, or none if it may go either way.
pub fn promised_fate(path: Str, settings: [Setting], required: [Str], files: [File]) -> Fate? {
  if promise_for(path, required, files) == :stays_out { return :ignored }

  setting = setting_for(path, settings, files)
  if setting is none {
    ignored = files.filter(file => file.fate == :ignored)
    if ignored.any(file => setting_for(file.path, settings, files) is none) { return none }
  }

  if setting != :ignored { return :kept }

  last_match = required.filter_map(line => fate_by(line, path, false)).last()
  if last_match != :kept { return :ignored }

  folder = folders_above(path).last() else return :kept
  if marks_in(files, folder).has(:kept) { :kept } else { none }
}

// Returns the nearest setting above a path, counting those of the folders that were unticked.
pub fn setting_for(path: Str, settings: [Setting], files: [File]) -> Fate? {
  var nearest: Fate? = none
  for folder in [path[..0]] + folders_above(path) {
    marks = marks_in(files, folder)
    if settings.first_where(setting => setting.folder == folder) is some(own) {
      nearest = own.later
    } else if nearest is not none and marks.has(:ignored) and not marks.has(:kept) {
      nearest = :ignored
    }
  }

  nearest
}

// Whether the lines exclude this folder, or one above it.
pub fn is_shut_out(folder: Str, lines: [Str]) -> Bool {
  folders_above("{folder}/").any(above => excludes(lines, above, true))
}

fn is_all_kept(folder: Str, files: [File]) -> Bool {
  marks = marks_in(files, folder)
  marks.has(:kept) and not marks.has(:ignored)
}
