// Builds ignore files for large, wide and deep trees, with and without comments.

import ignorefile { File }
import random

import ../tests/samples { marked_by, project_paths }

fn is_within(max_lines: Int, name: Str, files: [File], must_stay: [Str] = []) -> Bool {
  start = Clock.monotonic()
  built = ignorefile.build(files, must_stay) catch e { panic("{name} was refused: {e}") }
  middle = Clock.monotonic()
  commented = ignorefile.build(files, must_stay, with_comments: true) catch e {
    panic("{name} was refused with comments: {e}")
  }

  times = "{middle - start}, or {Clock.monotonic() - middle} with comments"
  Console.print("{name}: {built.lines.size} lines in {times}")
  built.lines.size <= max_lines
    and commented.text.lines().filter(line => not line.starts_with("#")) == built.text.lines()
}

fn marked_at_random(edit rng: random.Rng, paths: [Text]) -> List<File> {
  paths.map(path => File { path, fate: if rng.chance(0.5) { :ignored } else { :kept } })
}

fn main() -> u8 {
  var rng = random.new(1)
  project = project_paths(edit rng, 100_000)
  vendored = project.map(path => "vendor/{path}")
  flat = List.filled_by(100_000, n => "photo{n}.jpg")
  deep = ["kept", "ignored"].map(name => "a/".repeat(2000) + name)
  pairs = List.filled_by(100_000, n => "folder{n / 2}/file{n}")
  results = [
    is_within(5, "a project", marked_by("*.o\n*.log\n!/docs/**/*.log\n.env\ncache/", project)),
    is_within(50_000, "a project marked at random", marked_at_random(edit rng, project)),
    is_within(50_001, "one folder marked at random", marked_at_random(edit rng, flat)),
    is_within(25_000, "two files for each line", marked_by("/*[02468]/", pairs)),
    is_within(1, "2,000 nested folders", marked_by("ignored", deep)),
    is_within(100_001, "every file overruling a pattern", marked_by("", flat), ["*.jpg"]),
    is_within(2, "a project brought back whole", marked_by("", vendored), ["/vendor/"]),
    is_within(75_000, "half of it brought back", marked_at_random(edit rng, vendored), [
      "/vendor/",
    ]),
    is_within(4002, "2,000 nested folders brought back", marked_by("ignored", deep), ["/a/"]),
  ]

  if results.all(is_short => is_short) { 0 } else { 1 }
}
