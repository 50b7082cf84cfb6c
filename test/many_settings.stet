// Builds ignore files for large trees with thousands of settings, which has to take seconds and not
// minutes.

import ignorefile { Fate, File, Setting }
import random

import ../tests/samples {
  any_fate, by_turns, marked_at_random, marked_by, numbered, places_in, project_paths, repeated,
}
import ../tests/timing { is_quick, is_within }

// Adds three folders with the same 33,000 names, of which every other one is ignored. Going through
// their lines for each setting would be slow.
fn is_quick_beside_copies(
  max_lines: Int,
  name: Str,
  others: [File],
  folders: [Text],
  later: Fate,
) -> Bool {
  copies = ["a", "b", "c"].flat_map(folder => by_turns(numbered(33_000, "{folder}/IMG_%.jpg")))
  settings = folders.map(folder => Setting { folder, later })
  added = File { path: "{folders[7]}/IMG_1.jpg", fate: later }
  is_quick(max_lines, name, copies + others, settings, later: [added])
}

// What may be beside each of 4,000 set folders, with its number in place of the %: nothing, files
// for a line at any depth, and files for an exception that undoes the copies' lines there.
const neighbors: List<Text> = [
  "+u%/a.txt",
  "+u%/a.c +u%/x/a.c -u%/1.o% -u%/x/2.o%",
  "+u%/IMG_%1.jpg +u%/IMG_%3.jpg +u%/x/IMG_%5.jpg",
]

// However the lines above them differ, a setting must only cost about as much as its own folder.
fn is_quick_wherever_set() -> Bool {
  var results = List<Bool>()
  for list in neighbors {
    files = repeated(4000, list)
    folders = numbered(4000, "u%/set")
    for later in Fate.all {
      name = "{later.name} beside {list}"
      results.push(is_quick_beside_copies(16_500 + 3 * 4000, name, files, folders, later))
    }
  }

  results.all(is_ok => is_ok)
}

fn main() -> u8 {
  var rng = random.new(1)
  paths = project_paths(edit rng, 100_000)
  project = marked_by("*.o\n*.log\n.env\ncache/", paths)
  at_random = marked_at_random(edit rng, paths)
  scattered = rng.sample(places_in(project, [])[1..], 1000).map(place => {
    Setting {
      folder: place + if rng.chance(0.5) { "new" } else { "lib" },
      later: any_fate(edit rng),
    }
  })

  backup = [Setting { folder: "", later: :kept }] + scattered
  package = [Setting { folder: "", later: :ignored }] + scattered
  saved = ignorefile.build_with_settings(at_random, package).text.lines().map(line => copy line)
  sparse = marked_at_random(edit rng, numbered(100_000, "p%/a%.c"))
  some_sparse = numbered(1000, "p%").map(folder => Setting { folder, later: any_fate(edit rng) })
  exceptions = numbered(20_000, "!**/p%/a%.c")
  deep = marked_by("ignored", ["kept", "ignored"].map(name => "a/".repeat(2000) + name))
  nested = List.filled_by(1000, n => {
    Setting { folder: "a/".repeat(2 * n) + "a", later: if n % 2 == 0 { :kept } else { :ignored } }
  })

  small = repeated(10_000, "+u%/a.txt")
  results = [
    is_within(10_000, "a backup", project, backup, ["*.o", "!*.md"]),
    is_within(25_000, "a package", project, package),
    is_within(2500, "settings here and there", project, scattered),
    is_within(65_000, "the same, marked at random", at_random, scattered, ["!*/", "cache/"]),
    is_within(saved.size, "a saved list", at_random, package, saved),
    is_within(52_000, "a folder for each file", sparse, some_sparse),
    is_within(72_000, "20,000 required exceptions", sparse, some_sparse, exceptions),
    is_within(2000, "2,000 nested folders", deep, nested),
    is_quick_beside_copies(26_500, "10,000 settings", small, numbered(10_000, "u%"), :kept),
    is_quick_wherever_set(),
  ]

  if results.all(is_ok => is_ok) { 0 } else { 1 }
}
