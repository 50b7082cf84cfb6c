import ./required { required_lines }
import ../tests/samples { marked }

// Returns the folders that have to stay open if the top and the folder a are set to keep.
fn kept_open(list: Str, must_stay: [Str]) -> List<Text> {
  files = marked(list)
  tree = Tree.new(files)
  set = Map<Str, Fate>.of_pairs([("", :kept), ("a", :kept)])
  needs = needs_by_entry(tree, set, required_lines(tree, must_stay))
  folders_to_keep(tree, needs).map(id => "/{tree.entries[id].path}")
}

test "a folder that's set to keep stays open, unless the required lines let nothing in" {
  expect kept_open("-a/1 -b/2", []) == ["/", "/a"]
  expect kept_open("-a/1 -b/2", [each("a/", "/a/*")]) == ["/"]
  expect kept_open("-a/1 -b/2", ["/a/*", "!*.md"]) == ["/", "/a"]
}

test "in an excluded folder, only one that comes back whole takes later files" {
  expect kept_open("+a/b/c/1 -a/2", ["a/"]) == ["/", "/a/b", "/a/b/c"]
}

test "a new outlook has already opened those folders, and the ones above them" {
  files = marked("-a/b/1 -c/2")
  var tree = Tree.new(files)
  outlook = Outlook.new(edit tree, Map.of_pairs([("a/b", :kept)]), [])
  expect outlook.open_folders.map(id => tree.entries[id].path) == ["a/b"]
  expect tree.entries.filter(entry => entry.wanted == :kept).map(entry => entry.path)
    == ["", "a", "a/b"]
}

test "the settings settle a shut folder for good, and what's inside one unless it's overruled" {
  files = marked("+open/kept -open/ignored -holder/shut/1 -unset/2")
  var tree = Tree.new(files)
  outlook = Outlook.new(edit tree, Map.of_pairs([("open", :kept), ("holder/shut", :ignored)]), [])
  (path, by_ending, settled): (Str, Fate?, Fate?) = each(
    ("holder", :kept, :ignored),
    ("holder/shut", :kept, :ignored),
    ("open/kept", none, :kept),
    ("open/ignored", none, :ignored),
    ("open/ignored", :kept, :kept),
    ("open", none, none),
    ("unset", none, none),
    ("unset", :kept, :kept),
  )

  id = try tree.entries.find_where(entry => entry.path == path)
  expect outlook.settled_fate(id, by_ending) == settled
}

// Whether the top's setting is met by lines with these effects on both files and folders.
fn is_met_by(setting: Fate, direct: Fate?, below: Fate?, must_stay: [Str] = []) -> Bool {
  var tree = Tree.new([])
  required = required_lines(tree, must_stay)
  outlook = Outlook.new(edit tree, Map.of_pairs([("", setting)]), required)
  outlook.is_met(
    root,
    Effect { files: direct, folders: direct },
    Effect { files: below, folders: below },
  )
}

test "a setting to keep needs every name kept, at any depth" {
  expect is_met_by(:kept, :kept, :kept)
  expect not is_met_by(:kept, none, :kept) and not is_met_by(:kept, :kept, none)
  expect is_met_by(:kept, :kept, none, ["*/"])
}

test "a setting to ignore only needs more than the folder's own names if there's an exception" {
  expect is_met_by(:ignored, :ignored, :kept)
  expect not is_met_by(:ignored, :ignored, :kept, ["!*.md"])
  expect is_met_by(:ignored, :ignored, :ignored, ["!*.md"])
  expect is_met_by(:ignored, :kept, :kept, ["*", "!*.md"])
}
