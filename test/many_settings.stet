// Builds ignore files for large trees with thousands of settings, which has to take seconds and not
// minutes.

import ignorefile { Fate, File, Setting }
import random

import ../tests/model
import ../tests/samples { marked, marked_by, places_in, project_paths }

fn is_within(
  max_lines: Int,
  name: Str,
  files: [File],
  settings: [Setting],
  must_stay: [Str] = [],
) -> Bool {
  start = Clock.monotonic()
  built = ignorefile.build_with_settings(files, settings, must_stay) catch e {
    panic("{name} was refused: {e}")
  }

  time = Clock.monotonic() - start
  Console.print("{name}: {built.lines.size} lines in {time}")
  built.lines.size <= max_lines and time < 60s
}

// Returns three folders with the same 33,000 names, of which every other one is ignored.
fn copies() -> List<File> {
  ["a", "b", "c"].flat_map(folder => List.filled_by(33_000, n => {
    File { path: "{folder}/IMG_{n}.jpg", fate: if n % 2 == 1 { :ignored } else { :kept } }
  }))
}

// The limit is loose for the sake of busy machines, but going through the copies' lines for each
// setting takes far longer still.
fn is_quick(name: Str, files: [File], settings: [Setting], max_lines: Int) -> Bool {
  start = Clock.monotonic()
  _ = ignorefile.build(files) catch e { panic("{name} was refused: {e}") }
  middle = Clock.monotonic()
  built = ignorefile.build_with_settings(files, settings) catch e {
    panic("{name} was refused: {e}")
  }

  time = Clock.monotonic() - middle
  Console.print("{name}: {built.lines.size} lines in {time}, or {middle - start} with no settings")
  later = File { path: "{settings[7].folder}/IMG_1.jpg", fate: settings[7].later }
  built.lines.size <= max_lines
    and model.decisions(built.text, [later])[0].fate == later.fate
    and time < (middle - start) * 10 + 3s
}

fn is_quick_beside_copies() -> Bool {
  small = List.filled_by(10_000, n => File { path: "u{n}/a.txt", fate: :kept })
  settings = List.filled_by(10_000, n => Setting { folder: "u{n}", later: :kept })
  is_quick("10,000 settings beside copies", copies() + small, settings, 26_500)
}

// What may be beside each of 4,000 set folders, with its number in place of the %: nothing, files
// for a line at any depth, and files for an exception that undoes the copies' lines there.
const neighbors: List<Text> = [
  "+u%/a.txt",
  "+u%/a.c +u%/x/a.c -u%/1.o% -u%/x/2.o%",
  "+u%/IMG_%1.jpg +u%/IMG_%3.jpg +u%/x/IMG_%5.jpg",
]

// However the lines above them differ, a setting must only cost about as much as its own folder.
fn is_quick_wherever_set() -> Bool {
  var results = List<Bool>()
  for list in neighbors {
    files =
      copies() + List.filled_by(4000, n => marked(list.replace("%", "{n}"))).flat_map(own => own)
    for later in Fate.all {
      settings = List.filled_by(4000, n => Setting { folder: "u{n}/set", later })
      results.push(is_quick("{later.name} beside {list}", files, settings, 16_500 + 3 * 4000))
    }
  }

  results.all(is_ok => is_ok)
}

fn any_fate(edit rng: random.Rng) -> Fate {
  if rng.chance(0.5) { :ignored } else { :kept }
}

fn main() -> u8 {
  var rng = random.new(1)
  paths = project_paths(edit rng, 100_000)
  project = marked_by("*.o\n*.log\n.env\ncache/", paths)
  at_random = paths.map(path => File { path, fate: any_fate(edit rng) })
  scattered = rng.sample(places_in(project, [])[1..], 1000).map(place => {
    Setting {
      folder: place + if rng.chance(0.5) { "new" } else { "lib" },
      later: any_fate(edit rng),
    }
  })

  backup = [Setting { folder: "", later: :kept }] + scattered
  package = [Setting { folder: "", later: :ignored }] + scattered
  saved = ignorefile.build_with_settings(at_random, package).text.lines().map(line => copy line)
  sparse = List.filled_by(100_000, n => File { path: "p{n}/a{n}.c", fate: any_fate(edit rng) })
  some_sparse = List.filled_by(1000, n => Setting { folder: "p{n}", later: any_fate(edit rng) })
  exceptions = List.filled_by(20_000, n => "!**/p{n}/a{n}.c")
  deep = marked_by("ignored", ["kept", "ignored"].map(name => "a/".repeat(2000) + name))
  nested = List.filled_by(1000, n => {
    Setting { folder: "a/".repeat(2 * n) + "a", later: if n % 2 == 0 { :kept } else { :ignored } }
  })

  results = [
    is_within(10_000, "a backup", project, backup, ["*.o", "!*.md"]),
    is_within(25_000, "a package", project, package),
    is_within(2500, "settings here and there", project, scattered),
    is_within(65_000, "the same, marked at random", at_random, scattered, ["!*/", "cache/"]),
    is_within(saved.size, "a saved list", at_random, package, saved),
    is_within(52_000, "a folder for each file", sparse, some_sparse),
    is_within(72_000, "20,000 required exceptions", sparse, some_sparse, exceptions),
    is_within(2000, "2,000 nested folders", deep, nested),
    is_quick_beside_copies(),
    is_quick_wherever_set(),
  ]

  if results.all(is_ok => is_ok) { 0 } else { 1 }
}
