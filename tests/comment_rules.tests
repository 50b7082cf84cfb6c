// Tries the rules for comments on random trees.

import ignorefile { File, IgnoreFile, build, build_with_settings }
import random

import ./model
import ./samples { any_files, any_required, any_settings, contradicted_required }

// Works out the text with comments from the one without, by the model's reading of it.
fn expected_text(plain: IgnoreFile, files: [File]) -> Text {
  decisions = model.decisions(plain.text, files)
  var text = ""
  for line in plain.lines {
    decided = decisions.filter(decision => decision.line_number == line.number)
    paths = decided.map(decision => decision.path).sorted()
    if paths.size >= 2 and not line.is_required {
      example = paths[0].replace("\r", `\r`).replace("\n", `\n`)
      text.add("# {paths.size} files, such as {example}\n")
    }

    text.add("{line.text}\n")
  }

  text
}

fn check_comments(built: IgnoreFile, plain: IgnoreFile, files: [File], required: [Str]) {
  expect built.text == expected_text(plain, files)
  expect built.decisions == model.decisions(built.text, files)
  expect built.lines.map(line => line.text[..]) == built.text.lines()
  expect every at, line in built.lines { line.number == at + 1 }
  expect built.lines.filter(line => line.is_required).map(line => line.text[..]) == required
}

test "each broad line gets a true comment, and the patterns are the same" (seed: u32) {
  var rng = random.new(seed)
  files = any_files(edit rng)
  required = any_required(edit rng)
  built = build(files, required, with_comments: true)
  check_comments(built, build(files, required), files, required)
}

test "that holds with settings, and when the marks contradict the required lines" (seed: u32) {
  var rng = random.new(seed)
  files = any_files(edit rng)
  set = any_settings(edit rng, files)
  required = contradicted_required(edit rng, files)
  built = build_with_settings(files, set, required, with_comments: true)
  check_comments(built, build_with_settings(files, set, required), files, required)
}

test "the order of the files doesn't change the comments, and nor do repeats" (seed: u32) {
  var rng = random.new(seed)
  files = any_files(edit rng)
  var twice = files + files
  rng.shuffle(edit twice)
  expect build(twice, with_comments: true).text == build(files, with_comments: true).text
}
