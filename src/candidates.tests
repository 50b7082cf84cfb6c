import random

import ./patterns { Pattern, Rule }
import ../tests/model
import ../tests/samples { any_files, any_required }

test Start.of {
  "a.c"      => Start { path: "", name: "a.c" }
  "!a*/  "   => Start { path: "", name: "a" }
  "/a/b?"    => Start { path: "a/b", name: "b" }
  "a/**/b"   => Start { path: "a/", name: "b" }
  `/a/b\ `   => Start { path: "a/b", name: "b" }
  "/a[b/c]d" => Start { path: "a", name: "" }
}

test "whatever a pattern matches is among its candidates" (seed: u32) {
  var rng = random.new(seed)
  files = any_files(edit rng)
  tree = Tree.new(files)
  index = Index.new(tree)
  for pattern in any_required(edit rng) {
    candidates = index.candidates(Start.of(pattern))
    for id in root + 1..tree.entries.size {
      entry = tree.entries[id]
      expect candidates.has(id) or model.fate_by(pattern, entry.path, entry.is_folder) is none
    }
  }
}

// An entry has four name patterns, so a saved list tries it a few times for each folder above it.
test "any line that the package can write is only tried on entries with its name, in its folder" (
  seed: u32,
  is_any_depth: Bool,
  is_for_folders: Bool,
  is_exception: Bool,
) {
  var rng = random.new(seed)
  files = any_files(edit rng)
  tree = Tree.new(files)
  index = Index.new(tree)
  for id in root + 1..tree.entries.size {
    var folder = tree.entries[id].parent
    while rng.chance(0.5) { folder = tree.entries[folder].parent }

    pattern = Pattern { folder, is_any_depth, group: tree.names.lineages[id][rng.below(4)] }
    rule = Rule { pattern, fate: if is_exception { :kept } else { :ignored }, is_for_folders }
    widest = Rule {
      ..rule,
      pattern: Pattern { ..pattern, is_any_depth: true },
      is_for_folders: false,
    }

    allowed = widest.matches(tree)
    line = rule.text(tree)
    candidates = index.candidates(Start.of(line))
    expect (line, rule.matches(tree).filter(matched => not candidates.has(matched))) == (line, [])
    expect (line, candidates.filter(candidate => not allowed.has(candidate))) == (line, [])
  }
}
