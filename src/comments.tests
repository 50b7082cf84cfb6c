test "fewer than two files get no comment" {
  expect comment_for([]) is none
  expect comment_for(["a"]) is none
}

test "a file that's listed twice counts once" {
  expect comment_for(["a", "a"]) is none
  expect comment_for(["b", "a", "b"]) == "# 2 files, such as a"
}

test "the count has no separators" {
  expect comment_for(List.filled_by(1234, n => "{n}")) == "# 1234 files, such as 0"
}

test "the example is the first path by its bytes" {
  (first, second) = each(("a.b", "a/1"), ("a/1", "a0"), ("Z", "a"), ("z", "é"), ("10", "9"))
  expect comment_for([first, second]) == "# 2 files, such as {first}"
  expect comment_for([second, first]) == "# 2 files, such as {first}"
}

test "the example takes no backslashes" {
  path = each("[1].log", "*", "a?", `a\`, "#a", "!a", "a ")
  expect comment_for([path, "z"]) == "# 2 files, such as {path}"
}

test "a line ending in the example is spelled out, after the example is chosen" {
  expect comment_for(["a\n*\n", "a0"]) == `# 2 files, such as a\n*\n`
  expect comment_for(["Icon\r", "Icon0"]) == `# 2 files, such as Icon\r`
  expect comment_for(["\ra\r\n\rb", "a"]) == `# 2 files, such as \ra\r\n\rb`
}
