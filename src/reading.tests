import ../tests/model
import ./tree { Fate }

// A test can't call a spec function, but this claim is checked on each call that a test makes.
fn fate_by_model(line: Str, path: Str, is_folder: Bool) -> Fate? {
  tested claim if is_path(path) and reading(line) is some(read) {
    (result is not none) == read.matches(path, is_folder)
      and (result is none or (result == :kept) == read.is_exception)
  }

  model.fate_by(line, path, is_folder)
}

fn is_path(path: Str) -> Bool { not path.has(0) and path.split('/').all(name => name != "") }

const paths: List<Text> = [
  "a", "ba", "a ", "a\\", "*", "#a", "!a", "a\r", "a\n", "a/a", "a/ba", "a/b/a", "b/a", "ab/a",
  "*/a",
]

const last_names: List<Text> = [
  "",
  "a",
  "*",
  "**",
  "*a",
  "**a",
  "a*",
  "?",
  `\*`,
  "#a",
  `\#a`,
  "!a",
  `\!a`,
  "a ",
  `a\ `,
  `a\\ `,
  `*\ `,
  `a\`,
  `a\\`,
  "a\r",
  "a[\r]",
  "a[!\u{1}-\t\u{b}-\u{10ffff}]",
  "[ab]",
  "\u{feff}a",
]

test "a line that has a reading means the same to the model of git" {
  head = each("", "/", "/a/", "/a/b/", "/**/", "/a/**/", "a/", "**/", "/*/", `/\*/`, "/a**/")
  for last in last_names {
    for line in [head + last, "!{head}{last}", "{head}{last}/"] {
      for path in paths {
        as_file = fate_by_model(line, path, false)
        as_folder = fate_by_model(line, path, true)
        expect as_file is none or as_file == as_folder
      }
    }
  }
}
