import ./src/samples { marked }

// Returns the lines for a list of marked files, with spaces between them.
fn written(list: Str) -> Text { build(marked(list)).text.lines().join(" ") }

test "a tree with nothing to ignore gets an empty file" {
  expect build([]) == IgnoreFile { text: "", lines: [], decisions: [] }
  expect build(marked("+a +b/c")).text == ""
}

test "a lone file or folder is named by its path" {
  expect written("+a.c -a.o") == "/a.o"
  expect written("+a.c -out/a.o -out/lib/b") == "/out/"
  expect written("+a.c -[id]/*.js +[id]/a.js") == `/\[id]/\*.js`
}

test "each decision names its line, and the folder that it excludes" {
  expect build(marked("-out/lib/b +a.c -a.o")).decisions == [
    Decision { path: "out/lib/b", fate: :ignored, line_number: 2, excluded_folder: "out" },
    Decision { path: "a.c", fate: :kept, line_number: none, excluded_folder: none },
    Decision { path: "a.o", fate: :ignored, line_number: 1, excluded_folder: none },
  ]
}

test "a refusal says which path is at fault" {
  expect build(marked("+a/../b")) fails BadTree.bad_path("a/../b")
  expect "{BadTree.marked_both_ways("a")}" == `"a" is marked as both kept and ignored`
}

test "the final check rejects a wrong fate, a wrong path and a missing file" {
  decisions = build(marked("+a -b")).decisions
  expect agrees(marked("+a -b"), decisions)
  expect not agrees(marked(each("+a +b", "+a -c", "+a -b -c")), decisions)
}
