import ./patterns { Rule, enclosing }
import ../tests/samples { marked }
import ./tree { Fate }

// Returns the narrowest line that matches these paths.
fn line_for(tree: Tree, fate: Fate, paths: [Str]) -> Line {
  ids = List<EntryId>.filled_by(tree.entries.size, id => id)
  pattern = enclosing(tree, ids.filter(id => paths.has(tree.entries[id].path)))
  Line.of_rule(tree, Rule { pattern, fate, is_for_folders: false })
}

fn pruned(take tree: Tree, take lines: List<Line>) -> List<Text> {
  outlook = Outlook.new(edit tree, Map(), [])
  draft = Draft.of_ending([]).preceded_by(lines)
  without_needless_lines(tree, outlook, draft).lines.map(line => line.text)
}

test "a folder's line goes if its files are ignored anyway" {
  files = marked("+a.c -a.o -obj/b.o")
  tree = Tree.new(files)
  lines = [line_for(tree, :ignored, ["a.o", "obj/b.o"]), line_for(tree, :ignored, ["obj"])]
  expect pruned(tree, copy lines[..]) == ["*.o"]
}

test "an exception goes with the line that it was an exception to" {
  files = marked("+a -b")
  tree = Tree.new(files)
  lines: List<Line> = [
    line_for(tree, :ignored, ["a", "b"]),
    line_for(tree, :kept, ["a"]),
    line_for(tree, :ignored, ["b"]),
  ]

  expect pruned(tree, lines) == ["/b"]
}

test "a line goes if only a later, needless one gave it work" {
  files = marked("+a.c -a.o -obj/b.o")
  tree = Tree.new(files)
  lines: List<Line> = [
    line_for(tree, :ignored, ["obj"]),
    line_for(tree, :ignored, ["a.o", "obj/b.o"]),
    line_for(tree, :kept, ["obj/b.o"]),
  ]

  expect pruned(tree, lines) == ["*.o"]
}

test "a draft's ending stays apart from its early lines, whichever of them go" {
  files = marked("+a.c -a.o -b.o -c")
  var tree = Tree.new(files)
  outlook = Outlook.new(edit tree, Map(), [])
  ending =
    Draft.of_ending([line_for(tree, :ignored, ["a.o", "b.o"]), line_for(tree, :kept, ["a.c"])])
  draft = ending.preceded_by([line_for(tree, :ignored, ["a.o"]), line_for(tree, :ignored, ["c"])])
  needed = without_needless_lines(tree, outlook, draft)
  expect needed.early().map(line => line.text) == ["/c"]
  expect needed.ending().map(line => line.text) == ["/*.o"]
}
