// Checks that a long list of patterns that must stay doesn't take much longer than none.

import ignorefile { File }

fn timed(files: [File], must_stay: [Str]) -> (Int, Duration) {
  start = Clock.monotonic()
  built = ignorefile.build(files, must_stay) catch e { panic("a tree was refused: {e}") }
  (built.lines.size, Clock.monotonic() - start)
}

// The patterns have to give the files their marks, so that nothing is added. The limit is loose for
// the sake of busy machines, but trying each pattern on each file takes far longer still.
fn is_quick(name: Str, files: [File], must_stay: [Str]) -> Bool {
  (_, plain_time) = timed(files, [])
  (line_count, time) = timed(files, must_stay)
  Console.print("{name}: {line_count} lines in {time}, or {plain_time} with no patterns")
  line_count == must_stay.size and time < plain_time * 10 + 3s
}

fn main() -> u8 {
  photos = List.filled_by(100_000, n => {
    File { path: "photos/IMG_{n}.jpg", fate: if n % 2 == 0 { :ignored } else { :kept } }
  })

  saved = ignorefile.build(photos).text
  if is_quick("a list that was saved earlier", photos, saved.lines()) { 0 } else { 1 }
}
