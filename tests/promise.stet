// What the patterns that must stay promise for a file that's added later, by the tests' model.

import ignorefile { File }

import ./model { excludes, folders_above, marks_in }

pub type Promise =
  | stays_out
  // It's in a folder that comes back whole, so only the package's own lines may ignore it.
  | comes_back
  | nothing

pub fn promise_for(path: Str, required: [Str], files: [File]) -> Promise {
  folders = folders_above(path)
  new_folders = folders.filter(folder => marks_in(files, folder).is_empty())
  if excludes(required, path, false) or new_folders.any(new => excludes(required, new, true)) {
    return :stays_out
  }

  shut_out = folders.filter(folder => is_shut_out(folder, required))
  if shut_out.any(folder => is_all_kept(folder, files)) { return :comes_back }
  if shut_out.is_empty() { :nothing } else { :stays_out }
}

// Whether the lines exclude this folder, or one above it.
pub fn is_shut_out(folder: Str, lines: [Str]) -> Bool {
  folders_above("{folder}/").any(above => excludes(lines, above, true))
}

fn is_all_kept(folder: Str, files: [File]) -> Bool {
  marks = marks_in(files, folder)
  marks.has(:kept) and not marks.has(:ignored)
}
