// Checks that the patterns that must stay still hold for files that are added later.

import ignorefile { File, build }
import random

import ./model { excludes, folders_above, marks_in }
import ./samples { any_files, contradicted_required, later_paths, marked }

// Returns the list's lines. It has to give the files their marks, and the later files theirs.
fn lines_for(must_stay: [Str], list: Str, later: Str) -> List<Text> {
  files = marked(list)
  built = build(files, must_stay)
  all_files = files + marked(later)
  expect model.decisions(built.text, all_files).map(decision => (decision.path, decision.fate))
    == all_files.map(file => (file.path, file.fate))

  built.lines.map(line => line.text)
}

test "keeping two keys lets in no other" {
  expect lines_for(["*.key"], "+a.c +t/a.key +t/b.key -prod.key", later: "-t/real.key")
    == ["*.key", "!/t/a.key", "!/t/b.key"]
}

test "overruling one required line doesn't undo another" {
  expect lines_for(["*.pem", "secret.*"], "+a/x.pem +a/y.pem", later: "-a/secret.pem -a/z.pem")
    == ["*.pem", "secret.*", "!/a/x.pem", "!/a/y.pem"]
}

test "a later file stays out if the required lines exclude it, or a new folder that it's in" (
  seed: u32,
) {
  var rng = random.new(seed)
  files = any_files(edit rng)
  patterns = contradicted_required(edit rng, files)
  required = patterns.map(pattern => pattern[..])
  text = build(files, required).text
  for path in later_paths(edit rng, files, 60) {
    new_folders = folders_above(path).filter(folder => marks_in(files, folder).is_empty())
    if excludes(required, path, false) or new_folders.any(new => excludes(required, new, true)) {
      expect model.decisions(text, [File { path, fate: :ignored }])[0].fate == :ignored
    }
  }
}

test "a broad exception can be one of the required lines" {
  expect lines_for(["*.key", "!/t/*.key"], "+t/a.key +t/b.key -a.key", later: "+t/c.key -c.key")
    == ["*.key", "!/t/*.key"]
}

test "a folder that's brought back for one file lets in no other" {
  later = "-out/new.o -out/sub/x +new.c"
  expect lines_for(["out/"], "+a +out/keep -out/b -out/c", later)
    == ["out/", "!/out/", "/out/*", "!/out/keep"]
}

test "nor do the folders on the way down to that file" {
  files = "+a.js +node_modules/x/patch.js -node_modules/x/i.js -node_modules/y/i.js"
  later = "-node_modules/x/new.js -node_modules/w/package.json"
  expect lines_for(["node_modules/"], files, later).size <= 6
}

test "a folder of kept files comes back whole, and its neighbors don't" {
  files = "+vendor/mine/a.c +vendor/mine/lib/b.c -vendor/other/c.c"
  later = "+vendor/mine/new.c -vendor/mine/new.key -vendor/new.c -vendor/third/d.c"
  expect lines_for(["vendor/", "*.key"], files, later)
    == ["vendor/", "*.key", "!/vendor/", "/vendor/*", "!/vendor/mine/"]
}

test "a required exception doesn't start to work in a folder that's brought back" {
  expect lines_for(["out/", "!*.md"], "+out/keep -out/b", later: "-out/notes.md")
    == ["out/", "!*.md", "!/out/", "/out/*", "!/out/keep"]
}

test "a large folder of kept files takes one line" {
  music = List.filled_by(5000, n => "+Music/album{n % 50}/{n}.mp3").join(" ")
  files = "+Documents/tax.pdf {music} -Videos/film.mkv"
  expect lines_for(["/*/", "!/Documents/"], files, later: "+Music/new/1.mp3 -Games/a")
    == ["/*/", "!/Documents/", "!/Music/"]
}

test "a folder with no kept file is excluded, even if a required exception is for a later one" {
  expect lines_for(["!/build/.keep"], "+a -build/1 -build/2", later: "-build/.keep")
    == ["/build/", "!/build/.keep"]
}
