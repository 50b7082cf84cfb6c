import random

import ./required { required_lines }
import ./tree { File }
import ../tests/model { excludes, fate_by }
import ../tests/samples { any_files, contradicted_required, marked, odd_names, plain_names }

// Describes what some lines do to new files, or to new folders, in the folder a.
fn in_a(patterns: Str, is_folder: Bool = false) -> Text {
  files = marked("+a/1 +a/* +a/b/2")
  tree = Tree.new(files)
  found = coverage(tree, required_lines(tree, patterns.words().list()), is_folder)[1]
  extent = if found.is_whole_below { "deep" } else if found.is_whole { "whole" } else { "partial" }
  if found.may_keep { "{extent}, may keep" } else { extent }
}

test "a last name of stars covers a folder, or all that's below it" {
  expect in_a(each("/a/*", "a/*", "*/*", "**/a/*")) == "whole"
  expect in_a(each("*", "**", "/**", "a/**", "/a/**/*", "**/a/**")) == "deep"
  expect in_a(each("", "!", "*.o", "/*", "/a/b/**", "/ab/*", "#/*", "*/")) == "partial"
  expect in_a("/a/*/", is_folder: true) == "whole"
}

test "an exception may keep a new name, unless a later line covers it" {
  expect in_a(each("!*.c", "!/a/new", "!**/new", "![/a]")) == "partial, may keep"
  expect in_a(each("/a/* !*.c", "!/a/*")) == "whole, may keep"
  expect in_a("!*.c /a/*") == "whole"
}

test "it can't if its name is taken, or if it's for another folder" {
  expect in_a(each("!1", "!/a/1", "!b/", `!/a/\*`, "!/*.c", "!a/b/*"), each(false, true))
    == "partial"
}

test "what's said of a folder is true of each new name in it, by the model" (
  seed: u32,
  is_folder: Bool,
) {
  var rng = random.new(seed)
  files = any_files(edit rng)
  patterns = contradicted_required(edit rng, files)
  required = patterns.map(pattern => pattern[..])
  tree = Tree.new(files)
  for id, found in coverage(tree, required_lines(tree, required), is_folder) {
    for name in plain_names + odd_names {
      path = path_in(tree, id, name)
      if not tree.entries[id].is_folder or tree.entries.any(entry => entry.path == path) {
        continue
      }

      is_matched = required.any(line => fate_by(line, path, is_folder) is not none)
      expect is_matched or not found.is_whole
      expect found.may_keep or excludes(required, path, is_folder) == is_matched
      expect not found.is_whole_below
        or required.any(line => fate_by(line, "{path}/b/{name}", is_folder) is not none)
    }
  }
}

test "a folder is found even if its name is a space" {
  files = [File { path: "a/ /1", fate: :kept }]
  tree = Tree.new(files)
  expect coverage(tree, required_lines(tree, ["/a/ /*", "!/a/ /b"]), true)[2]
    == Coverage { is_whole: true, may_keep: true }
}

test "an exception's name is taken if it ends in an escaped space, or in a lone backslash" {
  files = [File { path: "a ", fate: :kept }]
  tree = Tree.new(files)
  expect not coverage(tree, required_lines(tree, [each(`!a\ `, `!a\`)]), false)[root].may_keep
  expect coverage(tree, required_lines(tree, ["!a "]), false)[root].may_keep
}
