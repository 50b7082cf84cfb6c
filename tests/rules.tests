// Tries the rules in NOTES.md on random trees.

import ignorefile { File, Line, build }
import random

import ../src/escaping { escape, escape_ends }
import ./checks { check_result, fates_by }
import ./model { folders_above, marks_in }
import ./promise { is_shut_out }
import ./samples { any_files, any_required, contradicted_required, every_marking }

fn check_rules(files: [File], required: [Str]) {
  built = build(files, required)
  check_result(built, files, required)
  fences = fences_for(files, required)
  for at, line in built.lines {
    if fences.has(line.text) and built.lines[..at].any(earlier => earlier.is_required) { continue }

    others = built.lines.filter(other => other.number != at + 1).map(other => other.text)
    expect line.is_required or fates_by(others.join("\n"), files) != files
  }

  check_ending(files, built.lines, fences)
}

// Returns the lines that may shut later files out of a folder that's brought back.
fn fences_for(files: [File], required: [Str]) -> List<Text> {
  folders = Set.of(files.flat_map(file => folders_above(file.path)))
  folders.keys()
    .filter(folder => {
      marks = marks_in(files, folder)
      is_shut_out(folder, required) and marks.has(:kept) and marks.has(:ignored)
    })
    .map(folder => "/{escape(folder)}/*")
}

// The required lines are together. Each line after them is a fence, or names a place and an
// extension or a name. An exception there is the whole path of a kept file, or of a folder above
// it.
fn check_ending(files: [File], lines: [Line], fences: [Text]) {
  kept = files.filter(file => file.fate == :kept)
  exceptions = kept.flat_map(file => {
    ["!" + escape_ends("/{escape(file.path)}")]
      + folders_above(file.path).map(folder => "!/{escape(folder)}/")
  })

  first = lines.find_where(line => line.is_required) else return
  for line in lines[first + lines.count(line => line.is_required)..] {
    pattern = line.text.trim_prefix("!").trim_suffix("/")
    expect not line.is_required and pattern.starts_with("/")
    expect fences.has(line.text) or not (pattern.ends_with("/*") or pattern.ends_with("/**"))
    expect not line.text.starts_with("!") or exceptions.has(line.text)
  }
}

test "the text ignores just the marked files, by the reported lines, with none to spare" (
  seed: u32,
) {
  var rng = random.new(seed)
  files = any_files(edit rng)
  check_rules(files, any_required(edit rng))
}

test "the rules hold when the marks contradict the required lines" (seed: u32) {
  var rng = random.new(seed)
  files = any_files(edit rng)
  check_rules(files, contradicted_required(edit rng, files))
}

test "the rules hold for every marking of a small tree, whatever two lines must stay" {
  paths = ["a", "b.o", "x/a", "x/y/b.o", "z/a"]
  patterns = ["*", "!*", "*/", "!*/", "*.o", "!a", "/x/*", "!/x/**"]
  required = [patterns[each(0..patterns.size)], patterns[each(0..patterns.size)]]
  for files in every_marking(paths) { check_rules(files, required) }
}

test "listing a file twice doesn't change the text, and gets it two decisions" (seed: u32) {
  var rng = random.new(seed)
  files = any_files(edit rng)
  required = any_required(edit rng)
  once = build(files, required)
  twice = build(files + files, required)
  expect twice.text == once.text
  expect twice.decisions == once.decisions + once.decisions
}

test "the order of the files doesn't change the text" (seed: u32) {
  var rng = random.new(seed), files = any_files(edit rng)
  required = any_required(edit rng)
  text = build(files, required).text
  rng.shuffle(edit files)
  expect build(files, required).text == text
}

test "nothing is added to required lines that are already exact" (seed: u32) {
  var rng = random.new(seed)
  files = any_files(edit rng)
  text = build(files, any_required(edit rng)).text
  expect build(files, text.lines()).text == text
}
