import ./required { required_lines }
import ../tests/samples { marked }

// Returns the whole list for a tree with one setting, if the required lines need no correction.
fn written(folder: Str, setting: Fate, list: Str, must_stay: [Str] = []) -> Text {
  files = marked(list)
  var tree = Tree.new(files)
  required = required_lines(tree, must_stay)
  outlook = Outlook.new(edit tree, Map.of_pairs([(folder, setting)]), required)
  with_lines_for_settings(tree, outlook, Draft.of_ending(required)).map(line => line.text).join(" ")
}

test "under keep, each ignored file or folder is named" {
  expect written("", :kept, "+a -b.o -c.o -d/1 -e/2") == "/b.o /c.o /d/ /e/"
  expect written("a", :kept, "-a/1 -a/2") == "/a/1 /a/2"
}

test "under ignore, each kept file is named" {
  expect written("", :ignored, "+a.c +b.c -c") == "/* !/a.c !/b.c"
  expect written("a", :ignored, "+a/b/1 -a/c/2") == "/a/** !/a/b/ !/a/b/1"
  expect written("", :ignored, "+a/1 +b/2 +b/c/3") == "* !*/ !/a/1 !/b/2 !/b/c/3"
}

test "a folder with nothing to keep is excluded, or emptied if a required line holds it open" {
  expect written("a", :ignored, "-a/1") == "/a/"
  expect written("a", :ignored, "-a/1", ["!*/"]) == "/a/** !*/"
}

test "nothing is added for what the required lines already do" {
  expect written("a", :ignored, "-a/1", [each("a/", "/a/*")]).words().count() == 1
  expect written("", :ignored, "+a -b", ["/*", "!a"]) == "/* !a"
  expect written("", :kept, "+a -b.o", ["*.o"]) == "*.o"
}
