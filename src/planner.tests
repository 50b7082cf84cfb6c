import ../tests/samples { marked }

// Returns the rules for a tree's files, if one of its folders is sheltered.
fn sheltering(folder: Str, list: Str) -> Text {
  files = marked(list)
  tree = Tree.new(files)
  sheltered = tree.entries.find_where(entry => entry.path == folder) else panic("no such folder")
  now = List.filled(tree.entries.size, Fate.kept)
  rules = plan(tree, tree.file_ids.sorted(), now, :any_rule, [sheltered])
  rules.map(rule => rule.text(tree)).join(" ")
}

test "no wildcard applies in a sheltered folder, but they still do around it" {
  files = "+a/1 -a/2.o -a/3.o +b/1 -b/2.o -b/3.o +b/c/1 -b/c/2.o -b/c/3.o"
  expect sheltering("a", files) == "/a/2.o /a/3.o /b/**/*.o"
  expect sheltering("b/c", files) == "/a/*.o /b/*.o /b/c/2.o /b/c/3.o"
  expect sheltering("b", files) == "/a/*.o /b/2.o /b/3.o /b/c/*.o"
}
