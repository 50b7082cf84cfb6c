// Checks that a long list of patterns that must stay doesn't take much longer than none.

import ignorefile { Fate, File, Setting }

fn timed(files: [File], must_stay: [Str]) -> (Int, Duration) {
  start = Clock.monotonic()
  built = ignorefile.build(files, must_stay) catch e { panic("a tree was refused: {e}") }
  (built.lines.size, Clock.monotonic() - start)
}

// The patterns have to give the files their marks, so that nothing is added. The limit is loose for
// the sake of busy machines, but trying each pattern on each file takes far longer still.
fn is_quick(name: Str, files: [File], must_stay: [Str]) -> Bool {
  (_, plain_time) = timed(files, [])
  (line_count, time) = timed(files, must_stay)
  Console.print("{name}: {line_count} lines in {time}, or {plain_time} with no patterns")
  line_count == must_stay.size and time < plain_time * 10 + 3s
}

// Returns files that are ignored and kept by turns. Each has its number in place of the %.
fn numbered(count: Size, path: Str) -> List<File> {
  List.filled_by(count, n => {
    File { path: path.replace("%", "{n}"), fate: if n % 2 == 0 { :ignored } else { :kept } }
  })
}

// Each kind of line that can pick out one file among many, with the path that it's for.
const kinds: List<(Text, Text)> = [
  ("IMG_%.jpg", "photos/IMG_%.jpg"),
  ("**/IMG_%.jpg", "photos/IMG_%.jpg"),
  ("/photos/**/IMG_%.jpg", "photos/2026/IMG_%.jpg"),
  ("photos/IMG_%.*", "photos/IMG_%.jpg"),
  (`/photos/\[1] IMG_%.*`, "photos/[1] IMG_%.jpg"),
  (`/photos/IMG_% \[1].jpg`, "photos/IMG_% [1].jpg"),
  ("/albums/trip %/", "albums/trip %/cover.jpg"),
  ("/albums/trip %/cover.jpg", "albums/trip %/cover.jpg"),
  ("/albums/trip %/**/*.jpg", "albums/trip %/cover.jpg"),
]

// Passes a tree's own list back, which has to leave it as it is.
fn goes_back(name: Str, files: [File]) -> Bool {
  saved = ignorefile.build(files) catch e { panic("a tree was refused: {e}") }
  is_quick(name, files, saved.text.lines())
}

// Returns 33,000 frames for each of three passes, whose names take the place of the P.
fn frames(path: Str) -> List<File> {
  ["beauty", "depth", "normal"].flat_map(pass => List.filled_by(33_000, n => {
    File { path: "{path.replace("P", pass)}.{n.zero_pad(5)}.exr", fate: by_turns(n) }
  }))
}

// Settings look at the required lines too, and the files that a list names may be gone by now.
fn goes_back_later(name: Str, files: [File]) -> Bool {
  top = [Setting { folder: "", later: :ignored }]
  start = Clock.monotonic()
  saved = ignorefile.build_with_settings(files, top, with_comments: true) catch e { panic("{e}") }
  middle = Clock.monotonic()
  for tree in [copy files, files.filter(file => file.fate == :ignored)] {
    again = ignorefile.build_with_settings(tree, top, saved.text.lines()) catch e { panic("{e}") }
    if again.text != saved.text { return false }
  }

  time = (Clock.monotonic() - middle) / 2
  Console.print("{name}: {saved.lines.size} lines in {time}, or {middle - start} to build")
  time < (middle - start) * 10 + 3s
}

fn by_turns(n: Int) -> Fate {
  if n % 2 == 1 { :ignored } else { :kept }
}

fn main() -> u8 {
  var results = kinds.map(((pattern, path)) => {
    patterns = List.filled_by(20_000, n => pattern.replace("%", "{2 * n}"))
    is_quick(pattern, numbered(40_000, path), patterns)
  })

  pages = List.filled_by(100_000, n => {
    File { path: "app/[locale]/p{n / 10}/f{n / 10}-{n % 10}.js", fate: by_turns(n) }
  })

  nested =
    List.filled_by(6000, n => File { path: "{"a/".repeat(n / 3)}{n % 3}.o", fate: by_turns(n / 3) })
  results.append([
    goes_back("a list that was saved earlier", numbered(100_000, "photos/IMG_%.jpg")),
    goes_back("names that start with a bracket", numbered(100_000, "v/[HD] clip %.mkv")),
    goes_back("a folder in brackets", pages),
    goes_back("frames in folders of a folder", frames("render/P/P")),
    goes_back("frames in folders", frames("P/P")),
    goes_back("frames in one folder", frames("render/P")),
    goes_back("names that look like a class", numbered(100_000, "v/% [:space:]")),
    goes_back("names that start with a line ending", numbered(100_000, "v/\r\n%")),
    goes_back("a line for each of 2,000 nested folders", nested),
    goes_back_later("a folder in brackets, with a setting", pages),
  ])

  if results.all(is_ok => is_ok) { 0 } else { 1 }
}
