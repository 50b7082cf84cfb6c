import ./patterns { Rule, enclosing }
import ../tests/samples { marked }
import ./tree { Fate }

// Returns the narrowest line that matches these paths.
fn line_for(tree: Tree, fate: Fate, paths: [Str]) -> Line {
  ids = List<EntryId>.filled_by(tree.entries.size, id => id)
  pattern = enclosing(tree, ids.filter(id => paths.has(tree.entries[id].path)))
  Line.of_rule(tree, Rule { pattern, fate, is_for_folders: false })
}

fn pruned(take tree: Tree, take lines: List<Line>) -> List<Text> {
  outlook = Outlook.new(edit tree, Map(), [])
  without_needless_lines(tree, outlook, lines).map(line => line.text)
}

test "a folder's line goes if its files are ignored anyway" {
  files = marked("+a.c -a.o -obj/b.o")
  tree = Tree.new(files)
  lines = [line_for(tree, :ignored, ["a.o", "obj/b.o"]), line_for(tree, :ignored, ["obj"])]
  expect pruned(tree, copy lines[..]) == ["*.o"]
}

test "an exception goes with the line that it was an exception to" {
  files = marked("+a -b")
  tree = Tree.new(files)
  lines: List<Line> = [
    line_for(tree, :ignored, ["a", "b"]),
    line_for(tree, :kept, ["a"]),
    line_for(tree, :ignored, ["b"]),
  ]

  expect pruned(tree, lines) == ["/b"]
}

test "a line goes if only a later, needless one gave it work" {
  files = marked("+a.c -a.o -obj/b.o")
  tree = Tree.new(files)
  lines: List<Line> = [
    line_for(tree, :ignored, ["obj"]),
    line_for(tree, :ignored, ["a.o", "obj/b.o"]),
    line_for(tree, :kept, ["obj/b.o"]),
  ]

  expect pruned(tree, lines) == ["*.o"]
}
