// The checks that the other tests share, which judge a result by the tests' model.

import ignorefile { File, IgnoreFile, build, build_with_settings }

import ./model
import ./samples { marked, settings }

// Returns the files, each marked with the fate that the text gives it.
pub fn fates_by(text: Str, files: [File]) -> List<File> {
  model.decisions(text, files).map(decision => File { path: decision.path, fate: decision.fate })
}

// Checks what holds of every result, and that these later files get their marks too.
pub fn check_result(built: IgnoreFile, files: [File], required: [Str], later: [File] = []) {
  expect fates_by(built.text, files + later) == files + later
  expect built.decisions == model.decisions(built.text, files)
  expect built.lines.map(line => line.text[..]) == built.text.lines()
  expect every at, line in built.lines { line.number == at + 1 }
  expect built.lines.filter(line => line.is_required).map(line => line.text[..]) == required
}

// Builds a list, checks it and returns its lines. The files, the later files and the settings are
// each written as `marked` reads them.
pub fn lines_for(
  list: Str,
  later: Str = "",
  set: Str = "",
  must_stay: [Str] = [],
  with_comments: Bool = false,
) -> List<Text> {
  files = marked(list)
  built = if set.is_empty() {
    build(files, must_stay, with_comments)
  } else {
    build_with_settings(files, settings(set), must_stay, with_comments)
  }

  check_result(built, files, must_stay, marked(later))
  built.lines.map(line => line.text)
}
