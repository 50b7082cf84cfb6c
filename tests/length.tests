// Checks that the lists are short, by marking a tree with a list that a person might have written.

import ignorefile { build }
import random

import ./samples { marked, marked_by, pick, project_paths, repeated, sparse_paths }

const single_lines: List<Text> = [
  "*.o", "*.js", "*.min.js", ".env", "cache/", "/build/", "/src/*.c", "/src/*/", "/lib/**/*.png",
  "/web/**/README", "/docs/**/lib/", "/*",
]

test "what one line can say takes one line" (seed: u32) {
  var rng = random.new(seed)
  paths = project_paths(edit rng, 150)
  expect build(marked_by(pick(edit rng, single_lines), paths)).lines.size <= 1
}

// The shortest list isn't promised, so these use fixed trees.
test "the list is no longer than a handwritten one" {
  handwritten = each(
    "*.o *.log *.tmp .env build/",
    "*.js !*.min.js !index.js cache/",
    "* !*/ !*.c !*.h",
    "/* !/src/ !/docs/ *.o *.tmp",
    "*.log *.tmp /build/* !/build/*.md",
    "*.png !/docs/**/*.png /lib/**/*.js README",
    "*.o /web/** !/web/**/ !/web/**/*.js",
  )

  var rng = random.new(each(0..10))
  files = marked_by(handwritten.replace(" ", "\n"), project_paths(edit rng, 300))
  expect build(files).lines.size <= handwritten.words().count()
}

const sparse_lines: List<Text> = [
  "*.o", "README", "cache/", "/vendor/", "/docs/**/*.c", "/docs/**/lib/",
]

test "what up to three lines can say takes no more, however many folders they empty" {
  handwritten = sparse_lines.filter(_ => each(false, true))
  if handwritten.size > 3 { return }

  var rng = random.new(each(0..10))
  files = marked_by(handwritten.join("\n"), sparse_paths(edit rng, 300))
  expect build(files).lines.size <= handwritten.size
}

test "a shared name is used even if another choice has its extension" {
  albums = repeated(each(2, 5, 1000), "+album%/IMG_%.jpg -album%/folder.jpg -scans/s%.jpg")
  expect build(albums + marked("+scans/all.pdf")).text.lines() == ["folder.jpg", "/scans/*.jpg"]
}

test "it's used as an exception too" {
  built = build(repeated(10, "-album%/IMG_%.jpg +album%/folder.jpg +scans/s%.jpg"))
  expect built.text.lines() == ["*.jpg", "!/scans/*.jpg", "!folder.jpg"]
  covers = built.decisions.filter(decision => decision.path.ends_with("/folder.jpg"))
  expect covers.size == 10 and covers.all(decision => decision.line_number == 3)
}

test "it's used to overrule a required exception too" {
  albums = repeated(20, "+p/album%/IMG_%.jpg -p/album%/folder.jpg -p/scans/s%.jpg")
  expect build(albums + marked("+p/scans/all.pdf"), ["!*.jpg"]).text.lines()
    == ["!*.jpg", "/p/**/folder.jpg", "/p/scans/*.jpg"]
}

test "a double extension is used beside a folder's line for its last one" {
  scripts = repeated(1000, "+p%/a%.js -p%/a%.min.js -dist/c%.js")
  expect build(scripts + marked("+dist/index.html")).text.lines() == ["*.min.js", "/dist/*.js"]
}

// Returns albums that have names and double extensions in common, and two folders of scans, whose
// names may be the same. Nearly all have one extension, and how many of each there are varies.
fn photo_paths(edit rng: random.Rng) -> List<Text> {
  top = pick(edit rng, ["", "photos/"])
  var paths: List<Text> = ["notes.txt", "{top}scans/all.pdf", "{top}more/all.pdf"]
  own_count = 1 + rng.below(3)
  for album in 0..8 + rng.below(20) {
    names = List.filled_by(own_count, n => "IMG_{album}_{n}.jpg")
      + List.filled_by(1 + rng.below(3), n => "IMG_{album}_{n}.small.jpg")
      + ["folder.jpg", "back.jpg", "icon.small.jpg", "list.txt"]
    paths.append(names.map(name => "{top}album{album}/{name}"))
  }

  copy_name = pick(edit rng, ["s", "t"])
  for n in 0..8 + rng.below(100) {
    paths.push("{top}scans/s{n}.jpg")
    paths.push("{top}more/{pick(edit rng, ["", "a/", "b/"])}{copy_name}{n}.jpg")
  }

  paths
}

const photo_choices: List<Text> = [
  "folder.jpg", "back.jpg", "*.small.jpg", "icon.small.jpg", "**/scans/*.jpg", "**/more/**/*.jpg",
]

test "choices that share an extension take a line each, whether they ignore or keep" (
  seed: u32,
  is_keeping: Bool,
) {
  var rng = random.new(seed)
  paths = photo_paths(edit rng)
  choices = photo_choices.filter(_ => rng.chance(0.5))
  handwritten = if is_keeping { ["*.jpg"] + choices.map(line => "!{line}") } else { choices }
  expect build(marked_by(handwritten.join("\n"), paths)).lines.size <= handwritten.size
}
