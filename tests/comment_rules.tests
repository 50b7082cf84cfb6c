// Tries the rules for comments on random trees.

import ignorefile { File, IgnoreFile, build, build_with_settings }
import random

import ./checks { check_result }
import ./model
import ./samples { any_files, any_required, any_settings, contradicted_required }

// Works out the text with comments from the one without, by the model's reading of it.
fn expected_text(plain: IgnoreFile, files: [File]) -> Text {
  decisions = model.decisions(plain.text, files)
  var text = ""
  for line in plain.lines {
    decided = decisions.filter(decision => decision.line_number == line.number)
    paths = decided.map(decision => decision.path).sorted()
    if paths.size >= 2 and not line.is_required {
      example = paths[0].replace("\r", `\r`).replace("\n", `\n`)
      text.add("# {paths.size} files, such as {example}\n")
    }

    text.add("{line.text}\n")
  }

  text
}

test "each broad line gets a true comment, and the patterns are the same" (seed: u32) {
  var rng = random.new(seed)
  files = any_files(edit rng)
  required = any_required(edit rng)
  built = build(files, required, with_comments: true)
  check_result(built, files, required)
  expect built.text == expected_text(build(files, required), files)
}

test "that holds with settings, and when the marks contradict the required lines" (seed: u32) {
  var rng = random.new(seed)
  files = any_files(edit rng)
  set = any_settings(edit rng, files)
  required = contradicted_required(edit rng, files)
  built = build_with_settings(files, set, required, with_comments: true)
  check_result(built, files, required)
  expect built.text == expected_text(build_with_settings(files, set, required), files)
}

test "the order of the files doesn't change the comments, and nor do repeats" (seed: u32) {
  var rng = random.new(seed)
  files = any_files(edit rng)
  var twice = files + files
  rng.shuffle(edit twice)
  expect build(twice, with_comments: true).text == build(files, with_comments: true).text
}
