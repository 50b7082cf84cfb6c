// Checks that the patterns that must stay still hold for files that are added later.

import ignorefile { build }

import ./model
import ./samples { marked }

// Returns the list's lines. It has to give the files their marks, and the later files theirs.
fn lines_for(must_stay: [Str], list: Str, later: Str) -> List<Text> {
  files = marked(list)
  built = build(files, must_stay)
  all_files = files + marked(later)
  expect model.decisions(built.text, all_files).map(decision => (decision.path, decision.fate))
    == all_files.map(file => (file.path, file.fate))

  built.lines.map(line => line.text)
}

test "keeping two keys lets in no other" {
  expect lines_for(["*.key"], "+a.c +t/a.key +t/b.key -prod.key", later: "-t/real.key")
    == ["*.key", "!/t/a.key", "!/t/b.key"]
}

test "overruling one required line doesn't undo another" {
  expect lines_for(["*.pem", "secret.*"], "+a/x.pem +a/y.pem", later: "-a/secret.pem -a/z.pem")
    == ["*.pem", "secret.*", "!/a/x.pem", "!/a/y.pem"]
}
