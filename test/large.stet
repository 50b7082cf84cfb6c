// Builds ignore files for large, wide and deep trees, with and without comments.

import random

import ../tests/samples { marked_at_random, marked_by, numbered, project_paths }
import ../tests/timing { is_within }

fn main() -> u8 {
  var rng = random.new(1)
  project = project_paths(edit rng, 100_000)
  vendored = project.map(path => "vendor/{path}")
  flat = numbered(100_000, "photo%.jpg")
  deep = ["kept", "ignored"].map(name => "a/".repeat(2000) + name)
  pairs = List.filled_by(100_000, n => "folder{n / 2}/file{n}")
  nested = marked_by("ignored", deep)
  project_at_random = marked_at_random(edit rng, project)
  flat_at_random = marked_at_random(edit rng, flat)
  vendored_at_random = marked_at_random(edit rng, vendored)
  results = [
    is_within(5, "a project", marked_by("*.o\n*.log\n!/docs/**/*.log\n.env\ncache/", project)),
    is_within(50_000, "a project marked at random", project_at_random),
    is_within(50_001, "one folder marked at random", flat_at_random),
    is_within(25_000, "two files for each line", marked_by("/*[02468]/", pairs)),
    is_within(1, "2,000 nested folders", nested),
    is_within(100_001, "each file overruling a pattern", marked_by("", flat), must_stay: ["*.jpg"]),
    is_within(2, "a project brought back whole", marked_by("", vendored), must_stay: ["/vendor/"]),
    is_within(75_000, "half of it brought back", vendored_at_random, must_stay: ["/vendor/"]),
    is_within(4002, "2,000 nested folders brought back", nested, must_stay: ["/a/"]),
  ]

  if results.all(is_short => is_short) { 0 } else { 1 }
}
