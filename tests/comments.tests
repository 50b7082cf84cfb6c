// The owner's cases for comments, and others like them.

import ignorefile { File, Line, build, build_with_settings }

import ./checks { lines_for }
import ./model
import ./samples { marked, settings }

const project = "+main.c +tests/run.c -tests/run.log -make.log -build/app"

test "a comment is a numbered line, and isn't required" {
  built = build(marked(project), [".env"], with_comments: true)
  expect built.text == "# 2 files, such as make.log\n*.log\n/build/\n.env\n"
  expect built.lines == [
    Line { number: 1, text: "# 2 files, such as make.log", is_required: false },
    Line { number: 2, text: "*.log", is_required: false },
    Line { number: 3, text: "/build/", is_required: false },
    Line { number: 4, text: ".env", is_required: true },
  ]

  expect built.decisions.map(decision => decision.line_number) == [none, none, 2, 2, 3]
}

test "comments are off unless they're asked for" {
  expect build(marked(project), [".env"]).text == "*.log\n/build/\n.env\n"
  expect build_with_settings(marked(project), [], [".env"]).text == "*.log\n/build/\n.env\n"
}

test "an exception gets a comment, and its files don't count for the line that it overrules" {
  kept = "+a.c +x/b.c +y/f.c +keep/1.log +keep/2.log +keep/3.log"
  expect lines_for("{kept} -a.log -b.log -x/c.log -x/d.log -y/e.log", with_comments: true)
    == ["# 5 files, such as a.log", "*.log", "# 3 files, such as keep/1.log", "!/keep/*.log"]
}

test "a required line gets no comment" {
  files = "+a.c -a.o -b.o -out/1 -out/2"
  expect lines_for(files, must_stay: ["# objects", "*.o"], with_comments: true)
    == ["# 2 files, such as out/1", "/out/", "# objects", "*.o"]
}

test "a line after the required ones gets a comment, unless it decides one file or none" {
  expect lines_for("+a +out/keep -out/b -out/c", must_stay: ["out/"], with_comments: true)
    == ["out/", "!/out/", "# 2 files, such as out/b", "/out/*", "!/out/keep"]
}

test "a line that brings a folder back whole decides none of its files" {
  expect lines_for("+vendor/a +vendor/b", must_stay: ["vendor/"], with_comments: true)
    == ["vendor/", "!/vendor/"]
}

test "comments work with settings, and a set folder doesn't count as a file" {
  files = marked("+a.txt -cache/1 -cache/2 -old.pdf")
  set = settings(each("+ -Downloads", "+ -Downloads -Downloads/a -Downloads/b -cache/0"))
  expect build_with_settings(files, set, with_comments: true).text.lines()
    == ["/Downloads/", "# 2 files, such as cache/1", "/cache/", "/old.pdf"]
}

test "an example's wildcards take no backslashes" {
  expect lines_for("+a.c -cache/a.log -cache/[1].log -cache/b/c", with_comments: true)
    == ["# 3 files, such as cache/[1].log", "/cache/"]
}

test "the example is the first by its whole path, and not name by name" {
  expect lines_for("+a.c -out/a/1 -out/a.b -out/b", with_comments: true)
    == ["# 3 files, such as out/a.b", "/out/"]
}

test "a line feed in an example doesn't start a pattern" {
  files = marked("+a.c -out/b") + [File { path: "out/a\n*", fate: :ignored }]
  built = build(files, with_comments: true)
  expect built.text.lines() == [`# 2 files, such as out/a\n*`, "/out/"]
  expect built.decisions == model.decisions(built.text, files)
}

test "nor does a carriage return, for a tool that ends lines there" {
  files = marked("+a.c -out/1") + [File { path: "out/0\r*.c", fate: :ignored }]
  expect build(files, with_comments: true).text == `# 2 files, such as out/0\r*.c` + "\n/out/\n"
}

test "a pattern, unlike its comment, has the carriage return itself" {
  icons = ["a", "b"].map(folder => File { path: "{folder}/Icon\r", fate: :ignored })
  built = build(marked("+a/1 +b/2") + icons, with_comments: true)
  expect built.lines.map(line => line.text) == [`# 2 files, such as a/Icon\r`, "Icon[\r]"]
  expect built.decisions.map(decision => decision.line_number) == [none, none, 2, 2]
}

test "a saved list's comments stay as they are, like any required line" {
  saved = lines_for("+a.c -out/1 -out/2", with_comments: true)
  expect lines_for("+a.c -out/0 -out/1 -out/2", must_stay: saved, with_comments: true) == saved
}
