import glob

test escape {
  "src/main.c" => "src/main.c"
  "*?[a]\\"    => `\*\?\[a]\\`
  "Icon\r"     => "Icon[\r]"
  "é \{b} #!"  => "é \{b} #!"
}

test escape_ends {
  "#a#"       => `\#a#`
  "!a"        => `\!a`
  "/#a!"      => "/#a!"
  " a  "      => ` a \ `
  "\u{feff}a" => "\\\u{feff}a"
}

const pieces: List<Text> = [
  "",
  "a",
  "é",
  "*",
  "?",
  "[",
  "]",
  "\\",
  "!",
  "#",
  " ",
  "\t",
  "\n",
  "\r",
  "\u{b}",
  "\u{feff}",
]

test "an escaped name matches itself and no other" {
  var names = Set<Text>()
  for first in pieces {
    for second in pieces[1..] { names.add(first + second) }
  }

  for name in names {
    rules = glob.parse_gitignore("{escape_ends(escape(name))}\n")
    expect names.filter(other => rules.ignores(other, false)).keys() == [name]
  }
}
