// Checks that the patterns that must stay still hold for files that are added later.

import ignorefile { File, build }
import random

import ./checks { lines_for }
import ./model
import ./promise { promise_for }
import ./samples { any_files, contradicted_required, every_marking, later_paths }

test "keeping two keys lets in no other" {
  expect lines_for("+a.c +t/a.key +t/b.key -prod.key", later: "-t/real.key", must_stay: ["*.key"])
    == ["*.key", "!/t/a.key", "!/t/b.key"]
}

test "overruling one required line doesn't undo another" {
  later = "-a/secret.pem -a/z.pem"
  expect lines_for("+a/x.pem +a/y.pem", later, must_stay: ["*.pem", "secret.*"])
    == ["*.pem", "secret.*", "!/a/x.pem", "!/a/y.pem"]
}

test "a broad exception can be one of the required lines" {
  later = "+t/c.key -c.key"
  expect lines_for("+t/a.key +t/b.key -a.key", later, must_stay: ["*.key", "!/t/*.key"])
    == ["*.key", "!/t/*.key"]
}

test "a folder that's brought back for one file lets in no other" {
  later = "-out/new.o -out/sub/x +new.c"
  expect lines_for("+a +out/keep -out/b -out/c", later, must_stay: ["out/"])
    == ["out/", "!/out/", "/out/*", "!/out/keep"]
}

test "nor do the folders on the way down to that file" {
  files = "+a.js +node_modules/x/patch.js -node_modules/x/i.js -node_modules/y/i.js"
  later = "-node_modules/x/new.js -node_modules/w/package.json"
  expect lines_for(files, later, must_stay: ["node_modules/"]).size <= 6
}

test "a folder of kept files comes back whole, and its neighbors don't" {
  files = "+vendor/mine/a.c +vendor/mine/lib/b.c -vendor/other/c.c"
  later = "+vendor/mine/new.c -vendor/mine/new.key -vendor/new.c -vendor/third/d.c"
  expect lines_for(files, later, must_stay: ["vendor/", "*.key"])
    == ["vendor/", "*.key", "!/vendor/", "/vendor/*", "!/vendor/mine/"]
}

test "a required exception doesn't start to work in a folder that's brought back" {
  expect lines_for("+out/keep -out/b", later: "-out/notes.md", must_stay: ["out/", "!*.md"])
    == ["out/", "!*.md", "!/out/", "/out/*", "!/out/keep"]
}

test "a folder is fenced even if its ignored files are all matched already" {
  expect lines_for("+out/keep -out/b.o", later: "-out/new", must_stay: ["out/", "*.o"])
    == ["out/", "*.o", "!/out/", "/out/*", "!/out/keep"]
}

test "a required line that ignores every name in a folder is fence enough" {
  pattern = each("/out/**", "/out/**/*", "*")
  later = "-out/x/new -out/x/sub/new"
  lines = lines_for("+out/x/keep -out/x/b", later, must_stay: [pattern])
  expect lines.filter(line => not line.starts_with("!")) == [pattern]
}

test "it isn't if an exception follows it, or if it's only for folders or for the level above" {
  required = each("/out/** !*.md", "/out/**/", "/out/*").words().list()
  lines = lines_for("+out/x/keep -out/x/y/b", later: "-out/x/notes.md", must_stay: required)
  expect lines.has("/out/x/*")
}

test "nor if it has three stars, or a space at its end" {
  files = "+out/x/keep -out/x/b"
  expect lines_for(files, later: "-out/x/new", must_stay: ["/out/**"])
    == ["/out/**", "!/out/x/", "!/out/x/keep"]
  pattern = each("/out/***", "/out/** ")
  expect lines_for(files, later: "-out/x/new", must_stay: [pattern])
    == [pattern, "!/out/x/", "/out/x/*", "!/out/x/keep"]
}

test "nor if a later line that starts the same way matches all that's in the folder today" {
  files = [File { path: "out/ /keep", fate: :kept }, File { path: "out/ /b", fate: :ignored }]
  expect not build(files, ["out/", "out/*"]).text.lines().has("/out/*")
  expect build(files, ["out/", "out/*", each("out/?", `out/\ `)]).text.lines().has("/out/*")
}

test "a large folder of kept files takes one line" {
  music = List.filled_by(5000, n => "+Music/album{n % 50}/{n}.mp3").join(" ")
  files = "+Documents/tax.pdf {music} -Videos/film.mkv"
  expect lines_for(files, later: "+Music/new/1.mp3 -Games/a", must_stay: ["/*/", "!/Documents/"])
    == ["/*/", "!/Documents/", "!/Music/"]
}

test "a folder with no kept file is excluded, even if a required exception is for a later one" {
  expect lines_for("+a -build/1 -build/2", later: "-build/.keep", must_stay: ["!/build/.keep"])
    == ["/build/", "!/build/.keep"]
}

fn check_promises(files: [File], required: [Str], later: [Text]) {
  built = build(files, required)
  for decision in model.decisions(built.text, later.map(path => File { path, fate: :kept })) {
    match promise_for(decision.path, required, files) {
      :stays_out => expect (decision.path, decision.fate) == (decision.path, :ignored)
      :comes_back => if decision.fate == :ignored and decision.line_number is some(number) {
        expect not built.lines[number - 1].is_required
      }
      :nothing => {}
    }
  }
}

test "what the required lines would ignore stays out, but for folders of kept files" (seed: u32) {
  var rng = random.new(seed)
  files = any_files(edit rng)
  required = contradicted_required(edit rng, files)
  check_promises(files, required.map(pattern => pattern[..]), later_paths(edit rng, files, 60))
}

test "that holds for every marking of a small tree, whatever two lines must stay" {
  patterns = ["*", "*/", "x/", "y/", "/x/*", "/x/**", "/x/**/", "*.o", "!*.o", "!*/", "!y/"]
  required = [patterns[each(0..patterns.size)], patterns[each(0..patterns.size)]]
  places: List<Text> = ["", "x/", "x/y/", "x/z/"]
  later = places.flat_map(place => ["n", "n.o", "new/n", "new/n.o"].map(name => place + name))
  for files in every_marking(["x/a", "x/y/a", "x/y/b.o", "x/z/b.o"]) {
    check_promises(files, required, later)
  }
}
