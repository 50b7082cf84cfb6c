// Shows a line's folders and its name, with a bar between them.
fn pattern_of(line: Str) -> Text {
  Syntax { folders, name, .. } = Syntax.of(line)
  if folders is some(above) { "{above}|{name}" } else { name }
}

test pattern_of {
  "a.c"      => "a.c"
  "!/a/b/  " => "/a|b"
  "/a"       => "|a"
  "!!a"      => "!a"
  "!#a"      => "#a"
  "# a/b"    => ""
  "a /"      => "a "
  `a\   `    => `a\ `
  `a\\ `     => `a\\`
  `a\`       => `a\`
}

test "a line's marks are read before they're left out" {
  Syntax { fate, is_for_folders, has_dropped_spaces, .. } = Syntax.of("!a/ ")
  expect fate == :kept and is_for_folders and has_dropped_spaces
  plain = Syntax.of(each("a", `a\ `, `\!a/b`))
  expect plain.fate == :ignored and not (plain.is_for_folders or plain.has_dropped_spaces)
}

// Says whether a line is for every name, and whether it can be a fence.
fn stars_of(line: Str) -> (Bool, Bool) {
  (Syntax.of(line).is_for_every_name(), Syntax.of(line).can_be_fence())
}

test stars_of {
  "*"      => (true, true)
  "/a/**"  => (true, true)
  "/a/***" => (true, false)
  "/a/** " => (true, false)
  "/a/*/"  => (true, false)
  "/a/?*"  => (false, false)
  `/a/*\ ` => (false, false)
  "#/*"    => (false, false)
}
