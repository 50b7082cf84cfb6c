import glob

import ../tests/model

test escape {
  "src/main.c" => "src/main.c"
  "*?[a]\\"    => `\*\?\[a]\\`
  "Icon\r"     => "Icon[\r]"
  "é \{b} #!"  => "é \{b} #!"
}

test escape_ends {
  "#a#"       => `\#a#`
  "!a"        => `\!a`
  "/#a!"      => "/#a!"
  " a  "      => ` a \ `
  "\u{feff}a" => "\\\u{feff}a"
}

const pieces: List<Text> = [
  "",
  "a",
  "é",
  "*",
  "?",
  "[",
  "]",
  "\\",
  "!",
  "#",
  " ",
  "\t",
  "\n",
  "\r",
  "\u{b}",
  "\u{feff}",
]

test "an escaped name matches itself and no other" {
  var names = Set<Text>()
  for first in pieces {
    for second in pieces[1..] { names.add(first + second) }
  }

  for name in names {
    rules = glob.parse_gitignore("{escape_ends(escape(name))}\n")
    expect names.filter(other => rules.ignores(other, false)).keys() == [name]
  }
}

// The proofs take these two sets on trust, since `literal` uses the same constants.
test "the set for a line feed or a carriage return matches no other character" {
  ending = each("\n", "\r")
  ascii = List.filled_by(127, at => "{Char(u8(at + 1))}")
  for name in ascii + ["\u{80}", "é", "\u{ffff}", "\u{10ffff}"] {
    // A set matches one byte.
    line = escape(ending.repeat(name.size))
    expect (model.fate_by(line, name, false) is not none) == (name == ending)
  }
}

test "an escaped name can be read back, and a wildcard can't" (name: Text) {
  expect unescape(escape(name)) == name
  expect unescape(escape(name) + each("*", "?", "[a]", `\`)) is none
}
