// Checks that the lists are short, by marking a tree with a list that a person might have written.

import ignorefile { build }
import random

import ./samples { marked_by, pick, project_paths, sparse_paths }

const single_lines: List<Text> = [
  "*.o", "*.js", "*.min.js", ".env", "cache/", "/build/", "/src/*.c", "/src/*/", "/lib/**/*.png",
  "/web/**/README", "/docs/**/lib/", "/*",
]

test "what one line can say takes one line" (seed: u32) {
  var rng = random.new(seed)
  paths = project_paths(edit rng, 150)
  expect build(marked_by(pick(edit rng, single_lines), paths)).lines.size <= 1
}

// The shortest list isn't promised, so these use fixed trees.
test "the list is no longer than a handwritten one" {
  handwritten = each(
    "*.o *.log *.tmp .env build/",
    "*.js !*.min.js !index.js cache/",
    "* !*/ !*.c !*.h",
    "/* !/src/ !/docs/ *.o *.tmp",
    "*.log *.tmp /build/* !/build/*.md",
    "*.png !/docs/**/*.png /lib/**/*.js README",
    "*.o /web/** !/web/**/ !/web/**/*.js",
  )

  var rng = random.new(each(0..10))
  files = marked_by(handwritten.replace(" ", "\n"), project_paths(edit rng, 300))
  expect build(files).lines.size <= handwritten.words().count()
}

const sparse_lines: List<Text> = [
  "*.o", "README", "cache/", "/vendor/", "/docs/**/*.c", "/docs/**/lib/",
]

test "what up to three lines can say takes no more, however many folders they empty" {
  handwritten = sparse_lines.filter(_ => each(false, true))
  if handwritten.size > 3 { return }

  var rng = random.new(each(0..10))
  files = marked_by(handwritten.join("\n"), sparse_paths(edit rng, 300))
  expect build(files).lines.size <= handwritten.size
}
