import random

import ../tests/model
import ../tests/samples { any_files, marked, pick }
import ./tree { File }

test "any line that the package can write is read back as its rule" (
  seed: u32,
  is_any_depth: Bool,
  is_for_folders: Bool,
  is_exception: Bool,
) {
  var rng = random.new(seed)
  files = any_files(edit rng)
  tree = Tree.new(files)
  recognizer = Recognizer.new(tree)
  for id in root + 1..tree.entries.size {
    var folder = tree.entries[id].parent
    while rng.chance(0.5) { folder = tree.entries[folder].parent }

    pattern = Pattern { folder, is_any_depth, group: tree.names.lineages[id][rng.below(4)] }
    rule = Rule { pattern, fate: if is_exception { :kept } else { :ignored }, is_for_folders }
    line = rule.text(tree)
    expect (line, recognizer.read(line)) == (line, :rule(rule))
  }
}

test "a line whose folder, name or extension is gone matches nothing" {
  files = marked("+a/b.c +a/d.c")
  tree = Tree.new(files)
  line = each("/e/*.c", "/a/b.c/*", "/a/**/b", "/a/*.o", "*.1.c")
  expect Recognizer.new(tree).read(line) == :matches_nothing
}

const scraps: List<Text> = ["/", "/", "a", "a", ".c", "*", "**", " ", `\`, "!", "#", "[", "?"]

test "whatever is recognized matches just what the model says" (seed: u32) {
  var rng = random.new(seed)
  names = ["a", "a.c", ".c", "a.c.c.c", " ", "a ", `a\`, "*", "#", "!a", "["]
  paths = names.flat_map(name => ["a/a/{name}", "a.c/{name}", "a /{name}/a", "{name}a"])
  files = paths.map(path => File { path, fate: :kept })
  tree = Tree.new(files)
  recognizer = Recognizer.new(tree)
  for _ in 0..100 {
    line = List.filled_by(rng.below(7), _ => pick(edit rng, scraps)).join("")
    found = match recognizer.read(line) {
      :rule(rule) => rule.matches(tree)
      :matches_nothing => []
      :other_kind => continue
    }

    expected = List<EntryId>.filled_by(tree.entries.size - 1, at => at + 1).filter(id => {
      model.fate_by(line, tree.entries[id].path, tree.entries[id].is_folder) is not none
    })

    expect (line, found) == (line, expected)
  }
}
