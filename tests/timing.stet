// Times calls on large trees, for the scripts in test/. The limits are loose for the sake of busy
// machines, but the slips that they're meant to catch take far longer still.

import ignorefile { File, IgnoreFile, Setting }

import ./model

// Calls `build` if there are no settings.
pub fn timed(
  files: [File],
  settings: [Setting] = [],
  must_stay: [Str] = [],
  with_comments: Bool = false,
) -> (IgnoreFile, Duration) {
  start = Clock.monotonic()
  built = (if settings.is_empty() {
    ignorefile.build(files, must_stay, with_comments)
  } else {
    ignorefile.build_with_settings(files, settings, must_stay, with_comments)
  }) catch e {
    panic("a call was refused: {e}")
  }

  (built, Clock.monotonic() - start)
}

pub fn is_comparable(time: Duration, baseline: Duration) -> Bool { time < baseline * 10 + 3s }

// Whether the list is short enough, takes under a minute, and has the same patterns with comments.
pub fn is_within(
  max_lines: Int,
  name: Str,
  files: [File],
  settings: [Setting] = [],
  must_stay: [Str] = [],
) -> Bool {
  (built, time) = timed(files, settings, must_stay)
  (commented, commented_time) = timed(files, settings, must_stay, with_comments: true)
  Console.print("{name}: {built.lines.size} lines in {time}, or {commented_time} with comments")
  built.lines.size <= max_lines
    and time < 60s
    and commented.text.lines().filter(line => not line.starts_with("#")) == built.text.lines()
}

// Whether the list is short enough, gives the later files their marks, and doesn't take much longer
// than with the files alone.
pub fn is_quick(
  max_lines: Int,
  name: Str,
  files: [File],
  settings: [Setting] = [],
  must_stay: [Str] = [],
  later: [File] = [],
) -> Bool {
  (_, plain_time) = timed(files)
  (built, time) = timed(files, settings, must_stay)
  Console.print("{name}: {built.lines.size} lines in {time}, or {plain_time} for the files alone")
  built.lines.size <= max_lines
    and model.decisions(built.text, later).map(decision => decision.fate)
      == later.map(file => file.fate)
    and is_comparable(time, plain_time)
}
