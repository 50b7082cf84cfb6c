// Tries the rules in NOTES.md on random trees.

import ignorefile { File, build }
import random

import ./samples { any_files, any_required }
import ./model

fn is_exact(text: Str, files: [File]) -> Bool {
  model.decisions(text, files).map(decision => decision.fate) == files.map(file => file.fate)
}

fn check_rules(files: [File], required: [Str]) {
  built = build(files, required)
  expect is_exact(built.text, files)
  expect built.decisions == model.decisions(built.text, files)
  expect built.lines.map(line => line.text[..]) == built.text.lines()
  expect every at, line in built.lines { line.number == at + 1 }
  expect built.lines.filter(line => line.is_required).map(line => line.text[..]) == required
  for at, line in built.lines {
    others = built.lines.filter(other => other.number != at + 1).map(other => other.text)
    expect line.is_required or not is_exact(others.join("\n"), files)
  }
}

test "the text ignores just the marked files, by the reported lines, with none to spare" (
  seed: u32,
) {
  var rng = random.new(seed)
  files = any_files(edit rng)
  check_rules(files, any_required(edit rng))
}

test "the order of the files doesn't change the text" (seed: u32) {
  var rng = random.new(seed), files = any_files(edit rng)
  required = any_required(edit rng)
  text = build(files, required).text
  rng.shuffle(edit files)
  expect build(files, required).text == text
}

test "nothing is added to required lines that are already exact" (seed: u32) {
  var rng = random.new(seed)
  files = any_files(edit rng)
  text = build(files, any_required(edit rng)).text
  expect build(files, text.lines()).text == text
}
