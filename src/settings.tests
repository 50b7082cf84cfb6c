import ../tests/samples { marked }

fn keep(folder: Str) -> Setting { Setting { folder, later: :kept } }
fn ignore(folder: Str) -> Setting { Setting { folder, later: :ignored } }

test "a set folder may be the top, a folder in the tree or a new one" {
  settings = [keep(""), ignore("b"), keep("b/cd"), ignore("a.d/*"), ignore("b")]
  expect by_folder(marked("+a +b/c"), settings).keys() == ["", "b", "b/cd", "a.d/*"]
}

test "its path has to be plain and relative" {
  folder = each("/", ".", "/b", "b/", "b//d", "./b", "b/../d", "b\0")
  expect by_folder([], [keep(folder)]) fails BadSetting.bad_folder(folder)
}

test "it can't be a file, or below one" {
  folder = each("a", "a/x", "b/c", "b/c/d/e")
  expect by_folder(marked("+a -b/c"), [keep(folder)]) fails BadSetting.blocked_by_file(folder)
}

test "it can't be set both ways" {
  folder = each("", "b")
  expect by_folder([], [keep(folder), keep("c"), ignore(folder)]) fails BadSetting.set_both_ways(
    folder
  )
}

test "a refusal says which folder is at fault" {
  problem = each(
    BadSetting.bad_folder("a/b"),
    BadSetting.set_both_ways("a/b"),
    BadSetting.blocked_by_file("a/b"),
  )

  expect "{problem}".starts_with(`"a/b" is`)
}
