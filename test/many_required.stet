// Checks that a long list of patterns that must stay doesn't take much longer than none.

import ignorefile { File }

fn timed(files: [File], must_stay: [Str]) -> (Int, Duration) {
  start = Clock.monotonic()
  built = ignorefile.build(files, must_stay) catch e { panic("a tree was refused: {e}") }
  (built.lines.size, Clock.monotonic() - start)
}

// The patterns have to give the files their marks, so that nothing is added. The limit is loose for
// the sake of busy machines, but trying each pattern on each file takes far longer still.
fn is_quick(name: Str, files: [File], must_stay: [Str]) -> Bool {
  (_, plain_time) = timed(files, [])
  (line_count, time) = timed(files, must_stay)
  Console.print("{name}: {line_count} lines in {time}, or {plain_time} with no patterns")
  line_count == must_stay.size and time < plain_time * 10 + 3s
}

// Returns files that are ignored and kept by turns. Each has its number in place of the %.
fn numbered(count: Size, path: Str) -> List<File> {
  List.filled_by(count, n => {
    File { path: path.replace("%", "{n}"), fate: if n % 2 == 0 { :ignored } else { :kept } }
  })
}

// Each kind of line that can pick out one file among many, with the path that it's for.
const kinds: List<(Text, Text)> = [
  ("IMG_%.jpg", "photos/IMG_%.jpg"),
  ("**/IMG_%.jpg", "photos/IMG_%.jpg"),
  ("/photos/**/IMG_%.jpg", "photos/2026/IMG_%.jpg"),
  ("photos/IMG_%.*", "photos/IMG_%.jpg"),
  (`/photos/IMG_% \[1].jpg`, "photos/IMG_% [1].jpg"),
  ("/albums/trip %/", "albums/trip %/cover.jpg"),
  ("/albums/trip %/cover.jpg", "albums/trip %/cover.jpg"),
  ("/albums/trip %/**/*.jpg", "albums/trip %/cover.jpg"),
]

fn main() -> u8 {
  photos = numbered(100_000, "photos/IMG_%.jpg")
  var results = kinds.map(((pattern, path)) => {
    patterns = List.filled_by(20_000, n => pattern.replace("%", "{2 * n}"))
    is_quick(pattern, numbered(40_000, path), patterns)
  })

  saved = ignorefile.build(photos).text
  results.push(is_quick("a list that was saved earlier", photos, saved.lines()))
  if results.all(is_ok => is_ok) { 0 } else { 1 }
}
