fn kept(path: Str) -> File { File { path, fate: :kept } }
fn ignored(path: Str) -> File { File { path, fate: :ignored } }

test "each folder is followed by what it holds" {
  files = [kept("a.b"), ignored("a/z/1"), kept("a/b"), ignored("a/z/2")]
  tree = Tree.new(files)
  expect tree.entries.map(entry => entry.path) == ["", "a", "a/b", "a/z", "a/z/1", "a/z/2", "a.b"]
  expect tree.entries.map(entry => entry.parent) == [0, 0, 1, 1, 3, 3, 0]
  expect tree.entries.map(entry => entry.end) == [7, 6, 3, 6, 5, 6, 7]
  expect tree.file_ids == [6, 4, 2, 5]
}

test "a folder is wanted as kept if any file in it is" {
  files = [ignored("a/a"), kept("a/b/c"), ignored("a/z/1")]
  folders = Tree.new(files).entries.filter(entry => entry.is_folder)
  expect folders.map(folder => "{folder.name}:{folder.wanted.name}")
    == [":kept", "a:kept", "b:kept", "z:ignored"]
}

test "a path has to be plain and relative" {
  path = each("", "/a", "a/", "a//b", "./a", "a/../b", "..", "a\0b")
  expect Tree.new([kept(path)]) fails BadTree.bad_path(path)
}

test "a file may be listed twice, but only with one mark" {
  expect Tree.new([kept("a"), kept("a")]).file_ids == [1, 1]
  expect Tree.new([kept("a"), kept("b"), ignored("a")]) fails :marked_both_ways("a")
}

test "a file can't hold other files" {
  expect Tree.new([kept("a/b/c"), kept("a/b.c"), kept("a/b")]) fails :both_file_and_folder("a/b")
}

test "a placeholder becomes a folder that holds no file" {
  files = [kept("a/1"), ignored("b/2"), ignored("a/new")]
  var tree = Tree.new(files)
  tree.turn_into_folders(2)
  expect tree.file_ids == [2, 5]
  expect tree.entries.map(entry => entry.is_folder) == [true, true, false, true, true, false]
  expect tree.holds(:kept) == [true, true, true, false, false, false]
  expect tree.holds(:ignored) == [true, false, false, false, true, true]
}

test "a folder that's kept open is wanted, and so are those above it" {
  files = [ignored("a/b/1"), ignored("a/c/2")]
  var tree = Tree.new(files)
  tree.keep_open([2])
  expect tree.entries.filter(entry => entry.wanted == :kept).map(entry => entry.path)
    == ["", "a", "a/b"]
}
