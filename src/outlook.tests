import ./required { required_lines }
import ../tests/samples { marked }

// Returns the folders that have to stay open if the top and the folder a are set to keep.
fn kept_open(list: Str, must_stay: [Str]) -> List<Text> {
  files = marked(list)
  tree = Tree.new(files)
  set = Map<Str, Fate>.of_pairs([("", :kept), ("a", :kept)])
  outlook = Outlook.new(tree, set, required_lines(tree, must_stay))
  outlook.folders_to_keep(tree).map(id => "/{tree.entries[id].path}")
}

test "a folder that's set to keep stays open, unless the required lines let nothing in" {
  expect kept_open("-a/1 -b/2", []) == ["/", "/a"]
  expect kept_open("-a/1 -b/2", [each("a/", "/a/*")]) == ["/"]
  expect kept_open("-a/1 -b/2", ["/a/*", "!*.md"]) == ["/", "/a"]
}

test "in an excluded folder, only one that comes back whole takes later files" {
  expect kept_open("+a/b/c/1 -a/2", ["a/"]) == ["/", "/a/b", "/a/b/c"]
}

// Whether the top's setting is met by lines with these effects on both files and folders.
fn is_met_by(setting: Fate, direct: Fate?, below: Fate?, must_stay: [Str] = []) -> Bool {
  tree = Tree.new([])
  outlook = Outlook.new(tree, Map.of_pairs([("", setting)]), required_lines(tree, must_stay))
  outlook.is_met(
    root,
    Effect { files: direct, folders: direct },
    Effect { files: below, folders: below },
  )
}

test "a setting to keep needs every name kept, at any depth" {
  expect is_met_by(:kept, :kept, :kept)
  expect not is_met_by(:kept, none, :kept) and not is_met_by(:kept, :kept, none)
  expect is_met_by(:kept, :kept, none, ["*/"])
}

test "a setting to ignore only needs more than the folder's own names if there's an exception" {
  expect is_met_by(:ignored, :ignored, :kept)
  expect not is_met_by(:ignored, :ignored, :kept, ["!*.md"])
  expect is_met_by(:ignored, :ignored, :ignored, ["!*.md"])
  expect is_met_by(:ignored, :kept, :kept, ["*", "!*.md"])
}
