// Checks that the patterns that must stay still hold for files that are added later.

import ignorefile { File, build }
import random

import ./model { excludes, folders_above, marks_in }
import ./samples { any_files, contradicted_required, later_paths, marked }

// Returns the list's lines. It has to give the files their marks, and the later files theirs.
fn lines_for(must_stay: [Str], list: Str, later: Str) -> List<Text> {
  files = marked(list)
  built = build(files, must_stay)
  all_files = files + marked(later)
  expect model.decisions(built.text, all_files).map(decision => (decision.path, decision.fate))
    == all_files.map(file => (file.path, file.fate))

  built.lines.map(line => line.text)
}

test "keeping two keys lets in no other" {
  expect lines_for(["*.key"], "+a.c +t/a.key +t/b.key -prod.key", later: "-t/real.key")
    == ["*.key", "!/t/a.key", "!/t/b.key"]
}

test "overruling one required line doesn't undo another" {
  expect lines_for(["*.pem", "secret.*"], "+a/x.pem +a/y.pem", later: "-a/secret.pem -a/z.pem")
    == ["*.pem", "secret.*", "!/a/x.pem", "!/a/y.pem"]
}

test "a later file stays out if the required lines exclude it, or a new folder that it's in" (
  seed: u32,
) {
  var rng = random.new(seed)
  files = any_files(edit rng)
  patterns = contradicted_required(edit rng, files)
  required = patterns.map(pattern => pattern[..])
  text = build(files, required).text
  for path in later_paths(edit rng, files, 60) {
    new_folders = folders_above(path).filter(folder => marks_in(files, folder).is_empty())
    if excludes(required, path, false) or new_folders.any(new => excludes(required, new, true)) {
      expect model.decisions(text, [File { path, fate: :ignored }])[0].fate == :ignored
    }
  }
}

test "a broad exception can be one of the required lines" {
  expect lines_for(["*.key", "!/t/*.key"], "+t/a.key +t/b.key -a.key", later: "+t/c.key -c.key")
    == ["*.key", "!/t/*.key"]
}
