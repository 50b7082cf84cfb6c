import ../tests/samples { marked }

// Returns what spills into the folder a/b from some rules, each of which is a folder, a fate and a
// level of the name x.min.js: `*`, `*.js` or `*.min.js`.
fn files_in_b(rules: [(EntryId, Fate, Int)]) -> Fate? {
  files = marked("+a/b/x.min.js +c/1")
  tree = Tree.new(files)
  lines = rules.map(((folder, fate, level)) => {
    pattern = Pattern { folder, is_any_depth: true, group: tree.names.lineages[3][level] }
    Line.of_rule(tree, Rule { pattern, fate, is_for_folders: false })
  })

  Spill.new(tree, tree.has_files(), lines).into(2, _ => true).below().files
}

test "only a rule from a folder above spills" {
  expect files_in_b([]) == :kept
  expect files_in_b([(4, :ignored, 0)]) == :kept
  expect files_in_b([(each(root, 1), :ignored, 0)]) == :ignored
  expect files_in_b([(each(root, 1), :ignored, 1)]) is none
}

test "a later rule undoes an earlier one if it's at least as wide" {
  expect files_in_b([(root, :ignored, 1), (1, :kept, each(0, 1))]) == :kept
  expect files_in_b([(root, :ignored, 1), (1, :kept, 2)]) is none
  expect files_in_b([(1, :kept, 1), (root, :ignored, 0)]) == :ignored
  expect files_in_b([(root, :ignored, 0), (1, :kept, 1)]) is none
}
