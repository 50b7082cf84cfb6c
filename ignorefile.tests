import ./tests/samples { marked }

// Returns the lines for a list of marked files, with spaces between them.
fn written(list: Str, must_stay: [Str] = []) -> Text {
  build(marked(list), must_stay).text.lines().join(" ")
}

test "a tree with nothing to ignore gets an empty file" {
  expect build([]) == IgnoreFile { text: "", lines: [], decisions: [] }
  expect build(marked("+a +b/c")).text == ""
}

test "a lone file or folder is named by its path" {
  expect written("+a.c -a.o") == "/a.o"
  expect written("+a.c -out/a.o -out/lib/b") == "/out/"
  expect written("+a.c -[id]/*.js +[id]/a.js") == `/\[id]/\*.js`
}

test "a shared extension, name or folder gets one line" {
  expect written("+a.c -a.o +b/b.c -b/b.o") == "*.o"
  expect written("+a.js -a.min.js +b/b.js -b/b.min.js") == "*.min.js"
  expect written("+a/a -a/core +b/b -b/core") == "core"
  expect written("+a/a -a/cache/1 +b/cache -cache/2") == "cache/"
  expect written("+a -b/1 -c/2") == "/*/"
}

test "a line reaches no further than it has to" {
  expect written("+a/a.c -a/a.o -a/b.o +b/b.c") == "/a/*.o"
  expect written("+a/a.c -a/a.o +a/b/b.c -a/b/b.o +c.c") == "/a/**/*.o"
  expect written("+a/a.c -a/1.o -a/2.o/b -2.o +b.o") == "/2.o /a/*.o"
}

test "an exception is used only if it shortens the list" {
  expect written("-a.log -b.log +keep.log +a.c") == "/a.log /b.log"
  expect written("-a.log -b.log -c.log +keep.log +a.c") == "/*.log !/keep.log"
  expect written("+a.c -c -x/y/1 -z/w/2") == "/*/ /c"
}

test "a folder with a kept file is emptied, and not excluded" {
  expect written("+a -out/b -out/c -out/d/e +out/keep") == "/out/* !/out/keep"
}

test "a tree with one kind of kept file lists that kind" {
  expect written("+a.c -1 -2 +b/b.c -b/3 -b/4 +b/c/c.c -b/c/5 -b/c/6") == "* !*/ !*.c"
}

test "a tree-wide rule and an emptied folder may overlap" {
  logs = "+a.c -a.log +b/b.c -b/b.log +c/c.c -c/c.log"
  expect written("{logs} -tmp/1.c -tmp/2.log -tmp/3 -tmp/4 +tmp/keep") == "*.log /tmp/* !/tmp/keep"
}

test "a rule for any depth in one folder may overlap another rule" {
  expect written("-1.o -b/1.c -b/2.o/2.c -2.o/2.o/3.o +b/b/4.o/a") == "/b/**/*.c /*.o"
}

test "an extension can stand in for the folders that hold nothing else" {
  expect written("+a/a.jpg -a/x/1.raw +b/b.jpg -b/y/2.raw -z/3.raw") == "*.raw"
}

test "a shared folder name can stand in for the folders that hold nothing else" {
  expect written("-a/cache/1 -b/cache/2 -c/cache/3 +x/4 +y/5 +z/6") == "cache/"
  expect written("-a/cache/1 +b/cache -c/cache/2 +d/cache -e/cache/3") == "cache/"
  expect written("-a/cache/1 -a/2.o -b/cache/3 -b/4.o +x/5 +y/6", ["*.o"]) == "cache/ *.o"
}

test "an extension can stand in for some folders while another is excluded whole" {
  projects = ["a", "b", "c", "d"].map(name => {
    "+{name}/1.c +{name}/src/2.c -{name}/{name}_out/{name}.o -vendor/{name} -vendor/{name}.c"
  })

  expect written(projects.join(" ")) == "*.o /vendor/"
}

test "a backslash is part of a name, and not a separator" {
  expect written(`+config\a.ini -config\prod.key`) == `/config\\prod.key`
}

test "names are matched by case" {
  built = build(marked("+X.LOG -a.log -b.log"))
  expect built.text == "/*.log\n"
  expect built.decisions[0].line_number is none
}

test "required lines stay as they are, even if they match nothing" {
  expect build(marked("+a -b"), ["# Secrets", "", "*.key  ", "["]).text
    == "/b\n# Secrets\n\n*.key  \n[\n"
}

test "required lines do the work that they can" {
  expect written("+a.c -a.o -obj/b.o", ["*.[oa]"]) == "*.[oa]"
  expect written("+a -log/1 -log/2 +log/.keep", ["!.keep"]) == "/log/* !.keep"
  expect written("-a -b/core", ["core"]) == "/a core"
  expect written("-a/1 -b", ["!a"]) == "* !a"
}

test "a mark overrules a required line" {
  expect written("+keep.log -a.log", ["*.log"]) == "*.log !/keep.log"
  expect written("+a.md -b.md", ["!*.md"]) == "!*.md /b.md"
  expect written("+a/1.log +a/b/2.log -3.log", ["*.log"]) == "*.log !/a/1.log !/a/b/2.log"
}

test "a correction that ignores may have a wildcard, but its exceptions may not" {
  drafts = "-a/1.md -a/2.md -a/3.md -a/4.md +a/b.c +c.md"
  expect written("{drafts} +a/1.en.md +a/2.en.md", ["!*.md"])
    == "!*.md /a/*.md !/a/1.en.md !/a/2.en.md"
}

test "a correction doesn't undo required lines wholesale" {
  expect written("+a.log +b.tmp", ["*.log", "*.tmp", ".env"]) == "*.log *.tmp .env !/a.log !/b.tmp"
  expect written("+a/1.key +b/2.key", ["*.key"]) == "*.key !/a/1.key !/b/2.key"
  expect written("-a.c -b.c", ["!a.*"]) == "/b.c !a.* /a.c"
}

test "a folder that a required line excludes is brought back for a kept file" {
  expect written("+a -out/b +out/keep", ["out/", "!out/keep"])
    == "out/ !out/keep !/out/ /out/* !/out/keep"
}

test "a required pattern has to be one line" {
  pattern = each("a\nb", "a\r", "a\0", "\u{feff}a")
  expect build([], [pattern]) fails BadPattern.not_one_line(pattern)
}

test "stars that git and its manual disagree on are refused" {
  pattern = each("/b**", "!/b**/", "b**/a", "/a*** ", `**\/a`)
  expect build([], [pattern]) fails BadPattern.ambiguous_stars(pattern)
}

test "other double stars are accepted" {
  pattern = each("b**", "b**/", "/b/**", "**/b", "!**/b", "/b**.o", "/*b**", `/\b**`, "# /b**")
  expect build([], [pattern]).text == "{pattern}\n"
}

// Git would have ignored this kept file, by a line that we took not to match it.
test "[:space:] is refused for a name that git and its manual disagree on" {
  pattern = "a[![:space:]]"
  files = [File { path: each("a\u{b}", "a\u{c}", "a\u{c}/b"), fate: :kept }]
  expect build(files, [pattern]) fails BadPattern.ambiguous_space(pattern)
  expect build(files, ["# {pattern}", "a[[:blank:]]"]).lines.size == 2
}

test "[:space:] is accepted for other names" {
  files = [File { path: "a\t", fate: :kept }, File { path: "ab", fate: :ignored }]
  expect build(files, ["a[![:space:]]"]).text == "a[![:space:]]\n"
}

test "each decision names its line, and the folder that it excludes" {
  expect build(marked("-out/lib/b +a.c -a.o")).decisions == [
    Decision { path: "out/lib/b", fate: :ignored, line_number: 2, excluded_folder: "out" },
    Decision { path: "a.c", fate: :kept, line_number: none, excluded_folder: none },
    Decision { path: "a.o", fate: :ignored, line_number: 1, excluded_folder: none },
  ]
}

test "a refusal says which path is at fault" {
  expect build(marked("+a/../b")) fails BadTree.bad_path("a/../b")
  expect "{BadTree.marked_both_ways("a")}" == `"a" is marked as both kept and ignored`
  problem = each(BadTree.bad_path("a/b"), BadTree.both_file_and_folder("a/b"))
  expect "{problem}".starts_with(`"a/b" is`)
}

test "a refusal says which pattern is at fault" {
  problem = each(
    BadPattern.not_one_line("a"),
    BadPattern.ambiguous_stars("a"),
    BadPattern.ambiguous_space("a"),
  )
  expect "{problem}".starts_with(`"a" has`)
}

test "the final check rejects a wrong fate, a wrong path and a missing file" {
  decisions = build(marked("+a -b")).decisions
  expect agrees(marked("+a -b"), decisions)
  expect not agrees(marked(each("+a +b", "+a -c", "+a -b -c")), decisions)
}
