import ../tests/samples { marked }

fn keep(folder: Str) -> Setting { Setting { folder, later: :kept } }
fn ignore(folder: Str) -> Setting { Setting { folder, later: :ignored } }

test "a set folder may be the top, a folder in the tree or a new one" {
  settings = [keep(""), ignore("b"), keep("b/cd"), ignore("a.d/*"), ignore("b")]
  expect by_folder(marked("+a +b/c"), settings).keys() == ["", "b", "b/cd", "a.d/*"]
}

test "its path has to be plain and relative" {
  folder = each("/", ".", "/b", "b/", "b//d", "./b", "b/../d", "b\0")
  expect by_folder([], [keep(folder)]) fails BadSetting.bad_folder(folder)
}

test "it can't be a file, or below one" {
  folder = each("a", "a/x", "b/c", "b/c/d/e")
  expect by_folder(marked("+a -b/c"), [keep(folder)]) fails BadSetting.blocked_by_file(folder)
}

test "it can't be set both ways" {
  folder = each("", "b")
  expect by_folder([], [keep(folder), keep("c"), ignore(folder)]) fails BadSetting.set_both_ways(
    folder
  )
}

test "a refusal says which folder is at fault" {
  problem = each(
    BadSetting.bad_folder("a/b"),
    BadSetting.set_both_ways("a/b"),
    BadSetting.blocked_by_file("a/b"),
  )

  expect "{problem}".starts_with(`"a/b" is`)
}

// Returns each folder that a setting reaches, with a minus if it's one to ignore.
fn reached(list: Str, settings: [Setting]) -> Text {
  files = marked(list)
  set = SetFolders.new(files, settings)
  tree = set.tree()
  var words = List<Text>()
  for id, applying in by_entry(tree, set.fates) {
    if tree.entries[id].is_folder and applying is some(fate) {
      words.push("{if fate == :kept { "+" } else { "-" }}/{tree.entries[id].path}")
    }
  }

  words.join(" ")
}

test "the nearest setting above a folder applies" {
  expect reached("+a/b/c/d/1 +e/2", [ignore("a/b/c"), keep("a")]) == "+/a +/a/b -/a/b/c -/a/b/c/d"
  expect reached("", [ignore("")]) == "-/"
}

test "below a setting, a folder of ignored files is set to ignore unless it has its own" {
  expect reached("-a/1 -b/2 -b/c/3 +d/4 -d/5", [keep(""), keep("b")]) == "+/ -/a +/b -/b/c +/d"
  expect reached("-a/1 +b/2", [keep("b")]) == "+/b"
}

test "a set folder that doesn't exist is added, with those on the way down to it" {
  expect reached("+a", [keep(""), ignore("b/c"), ignore("b/c.d"), keep("b/c/d/e")])
    == "+/ +/b -/b/c -/b/c/d +/b/c/d/e -/b/c.d"
}

test "it isn't added if it only repeats what applies there already" {
  settings = [keep(""), keep("x/y"), ignore("a/x"), keep("a/y"), ignore("z"), ignore("z/z")]
  expect reached("-a/1", settings) == "+/ -/a +/a/y -/z"
}
