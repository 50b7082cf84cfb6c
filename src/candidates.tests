import random

import ../tests/model
import ../tests/samples { any_files, any_required }

test Start.of {
  "a.c"         => Start { path: "", name: "a.c" }
  "!a*/  "      => Start { path: "", name: "a" }
  "/a/b?"       => Start { path: "a/b", name: "b" }
  "a/**/b"      => Start { path: "a/", name: "b" }
  `/a/b\ `      => Start { path: "a/b", name: "b" }
  `/\[a]/\[b]*` => Start { path: "[a]/[b]", name: "[b]" }
  "/a[b/c]d"    => Start { path: "a", name: "" }
}

test "whatever a pattern matches is among its candidates" (seed: u32) {
  var rng = random.new(seed)
  files = any_files(edit rng)
  tree = Tree.new(files)
  index = Index.new(tree)
  for pattern in any_required(edit rng) {
    candidates = index.candidates(Start.of(pattern))
    for id in root + 1..tree.entries.size {
      entry = tree.entries[id]
      expect candidates.has(id) or model.fate_by(pattern, entry.path, entry.is_folder) is none
    }
  }
}
