// The owner's cases for settings, and others like them.

import ignorefile { BadPattern, BadSetting, BadTree, File, build, build_with_settings }

import ./checks { lines_for }
import ./samples { marked, settings }

test "a backup keeps later files, except in a folder that was unticked" {
  files = "+notes.txt +docs/a.md -cache/1 -tmp/2 -docs/old.pdf -docs/secret.pdf"
  expect lines_for(files, later: "+thesis/ch1.tex +docs/contract.pdf -cache/3", set: "+")
    == ["/cache/", "/docs/old.pdf", "/docs/secret.pdf", "/tmp/"]
}

test "one folder of a backup can ignore later files" {
  files = "+a.txt +Downloads/tax.pdf -Downloads/x.iso"
  expect lines_for(files, later: "+b.iso -Downloads/y.pdf -Downloads/new/z", set: "+ -Downloads")
    == ["/Downloads/*", "!/Downloads/tax.pdf"]
}

test "one folder of a package can keep later files" {
  later = "+src/b.o +src/lib/c.c -.env -docs/draft.md -new/x"
  expect lines_for("+README.md +docs/guide.md +src/a.c -src/a.o", later, set: "- +src").size <= 7
}

test "a set folder needn't have a kept file or exist, and its name isn't a pattern" {
  later = "+logs/3 +mail/inbox/m +s/x -mail/new -[spool]/x"
  expect lines_for("+a -logs/1 -logs/2 -mail/old", later, set: "+ +logs +mail/inbox -[spool]").size
    <= 5
}

test "the required patterns hold, whatever is set" {
  files = "+a.c +vendor/mine/a.c -vendor/other/c.c"
  later = "+b.c +vendor/mine/new.c -new.key -vendor/new.c -vendor/mine/new.key"
  expect lines_for(files, later, set: "+ +vendor", must_stay: ["*.key", "vendor/"]).size == 5
}

test "a required exception keeps a later file, but not the rest of a new folder" {
  later = "+b.md -b.c -new/b.c"
  expect lines_for("+a.md +main.c -x.md -y.md", later, set: "-", must_stay: ["!*/", "!*.md"]).size
    <= 6
}

test "an extension is still shared where no setting reaches" {
  logs = List.filled_by(1000, n => "-p{1 + n / 20}/{1 + n % 20}.log").join(" ")
  sources = List.filled_by(50, n => "+p{1 + n}/main.c").join(" ")
  files = "+Documents/a.txt -Documents/run.log {sources} {logs}"
  later = "+Documents/new.log +Documents/trip/day.log"
  expect lines_for(files, later, set: "+Documents").size <= 4
}

test "a setting is refused by its folder" {
  files = marked("+a +b/c")
  expect build_with_settings(files, settings("+b/../d")) fails BadSetting.bad_folder("b/../d")
  expect build_with_settings(files, settings("+a")) fails BadSetting.blocked_by_file("a")
  expect build_with_settings(files, settings("+a/x")) fails BadSetting.blocked_by_file("a/x")
  expect build_with_settings(files, settings("+b -b")) fails BadSetting.set_both_ways("b")
  expect build_with_settings(files, settings("+b +b")) == build_with_settings(files, settings("+b"))
}

test "a bad tree is reported before a bad setting, and that before a bad pattern" {
  expect build_with_settings(marked("+a +/b"), settings("+a/x"), ["/a**"]) fails BadTree.bad_path(
    "/b"
  )
  expect build_with_settings(marked("+a"), settings("+a/x"), [
    "/a**",
  ]) fails BadSetting.blocked_by_file("a/x")
  expect build_with_settings(marked("+a"), settings("+x"), [
    "/a**",
  ]) fails BadPattern.ambiguous_stars("/a**")
}

test "a folder that doesn't exist is ignored alone, and not with those on the way down to it" {
  expect lines_for("+a", later: "-x/y/z/1", set: "-x/y/z") == ["/x/y/z/"]
}

test "two folders that are set to ignore don't shut out every new folder" {
  later = "+Documents/new.txt -Downloads/x -Trash/y"
  expect lines_for("+a.txt", later, set: "-Downloads -Trash") == ["/Downloads/", "/Trash/"]
}

test "nor do they share a line with a folder that was only unticked" {
  files = "+a.txt -Downloads/x.zip -build/app"
  expect lines_for(files, later: "+Documents/new.txt", set: "-Downloads -Trash").sorted()
    == ["/Downloads/", "/Trash/", "/build/"]
}

test "nor a name, nor the line of a folder above them" {
  files = "+p/a.js +q/b.js +r/c.js -var/tmp/1"
  later = "+r/cache/x +var/new -p/cache/x -var/tmp/2 -r/new.key"
  expect lines_for(files, later, set: "-p/cache -q/cache -var/tmp", must_stay: ["*.key"])
    == ["/p/cache/", "/q/cache/", "/var/tmp/", "*.key"]
}

test "folders that are set to ignore don't share a name, even to overrule a required exception" {
  files = "+x/a/1 +x/b/2 +x/c/3 -x/a/tmp/1.md -x/b/tmp/2.md"
  later = "-x/a/tmp/1 -x/b/tmp/2/3 +x/c/tmp/4"
  expect lines_for(files, later, set: "-x/a/tmp -x/b/tmp") == ["/x/a/tmp/", "/x/b/tmp/"]
  expect lines_for(files, later, set: "-x/a/tmp -x/b/tmp", must_stay: ["!*/", "!*.md"])
    == ["!*/", "!*.md", "/x/a/tmp/", "/x/b/tmp/"]
}

test "a wider line for other files may cover a set folder too" {
  expect lines_for("+a.txt -build/1 -dist/2", later: "-Downloads/x", set: "-Downloads") == ["/*/"]
  expect lines_for("+a.txt -var/log", later: "-var/tmp/x", set: "-var/tmp") == ["/var/"]
}

test "but it isn't preferred for doing that" {
  files = "+a.c -a.o -x/1.o -y/2.o"
  expect lines_for(files, later: "+Documents/new.txt", set: "-Downloads -Trash")
    == ["*.o", "/Downloads/", "/Trash/"]
}

test "set folders that stay open may share an exception" {
  expect lines_for("-1 -2 -3 -4", later: "+p/n +new/x -n", set: "+p +q +r") == ["/*", "!/*/"]
}

test "a required line whose last name is all stars does a setting's job" {
  pattern = each("tmp/***", "/tmp/*  ")
  expect lines_for("+k -tmp/1", later: "-tmp/2", set: "-tmp", must_stay: [pattern]) == [pattern]
}

test "no other required line does, and nor does one that an exception follows" {
  required = each("/tmp/?*", "/tmp/* !a a")
  expect lines_for("+k -tmp/1", later: "-tmp/2", set: "-tmp", must_stay: required.words().list())
      .join(" ")
    == "/tmp/ {required}"
}

test "a line that overrules a required exception has no wildcard where a setting reaches" {
  files = "+a/b.c -a/1.md -a/2.md +b/b.c -b/1.md -b/2.md"
  expect lines_for(files, later: "+a/3.md", set: each("+a", "-a"), must_stay: ["!*.md"])
      .filter(line => line.contains(".md"))
    == ["!*.md", "/a/1.md", "/a/2.md", "/b/*.md"]
}

test "a folder that's set to keep is emptied file by file, even against a required exception" {
  expect lines_for("-a/1.md", later: "+a/2", set: "+a", must_stay: ["!*/", "!*.md"])
    == ["!*/", "!*.md", "/a/1.md"]
}

test "a folder that comes back whole still follows its setting" {
  expect lines_for("+v/a", later: "-v/b -v/c/d", set: "-v", must_stay: ["v/"])
    == ["/v/*", "!/v/a", "v/", "!/v/"]
}

test "so a setting to ignore shuts a folder of secrets whose only file is kept" {
  later = "-secrets/prod.key"
  expect lines_for("+secrets/README.md", later, set: "-secrets", must_stay: ["secrets/"])
    == ["/secrets/*", "!/secrets/README.md", "secrets/", "!/secrets/"]
}

test "unticking a folder's only file shuts it, unless it has its own setting" {
  expect lines_for("-inbox/old", later: "-inbox/new", set: "+") == ["/inbox/"]
  expect lines_for("-inbox/old", later: "+inbox/new", set: "+ +inbox") == ["/inbox/old"]
}

test "settings work for a tree with no files" {
  expect lines_for("", later: "+a +b/c", set: "+").is_empty()
  expect lines_for("", later: "-a +b/c -c/d -b", set: "- +b") == ["/*", "!/b/"]
}

// This wouldn't compile if `build` had gained a failure.
fn text_without_settings(files: [File]) -> Text fails BadTree | BadPattern { build(files).text }

test "a caller without settings has no new failure to handle" {
  expect text_without_settings(marked("+a -b/1 -c/2")) == "/*/\n"
}

test "a shared name that a set folder already has only needs undoing further down" {
  files = "+x/a -x/1 -x/2.o +y/a -y/3 -y/4.o +z/a -z/5 -z/6.o +set/a -7 -8.o"
  expect lines_for(files, later: "-set/b -set/new/a", set: "-set") == ["*", "!*/", "!a", "/set/*/"]
}

test "an extension isn't shared if undoing it in the set folders would cost more" {
  files = "+a/1 -a/2.log +b/1 -b/2.log +s/1 +t/1 +u/1"
  expect lines_for(files, later: "+s/3.log", set: "+s +t +u") == ["/a/2.log", "/b/2.log"]
}
