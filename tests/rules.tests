// Tries the rules in NOTES.md on random trees.

import glob
import ignorefile { File, IgnoreFile, build }
import random

import ../src/samples { odd_names, plain_names, random_files }
import ./model

fn any_files(edit rng: random.Rng) -> List<File> {
  count = rng.below(40)
  random_files(edit rng, if rng.chance(0.7) { plain_names } else { odd_names }, count)
}

fn is_exact(text: Str, files: [File]) -> Bool {
  rules = glob.parse_gitignore(text)
  files.all(file => rules.ignores(file.path, false) == (file.fate == :ignored))
}

fn check_rules(files: [File], built: IgnoreFile) {
  expect is_exact(built.text, files)
  expect built.decisions == model.decisions(built.text.lines(), files)
  expect built.lines.map(line => line.text[..]) == built.text.lines()
  expect every at, line in built.lines { line.number == at + 1 }
}

test "the text ignores just the marked files, by the lines that are reported" (seed: u32) {
  var rng = random.new(seed)
  files = any_files(edit rng)
  check_rules(files, build(files))
}

test "the order of the files doesn't change the text" (seed: u32) {
  var rng = random.new(seed), files = any_files(edit rng)
  text = build(files).text
  rng.shuffle(edit files)
  expect build(files).text == text
}
