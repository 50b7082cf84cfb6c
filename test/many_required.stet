// Checks that a long list of patterns that must stay doesn't take much longer than none.

import ignorefile { File, Setting }

import ../tests/samples { by_turns, numbered }
import ../tests/timing { is_comparable, is_quick, timed }

// Each kind of line that can pick out one file among many, with the path that it's for.
const kinds: List<(Text, Text)> = [
  ("IMG_%.jpg", "photos/IMG_%.jpg"),
  ("**/IMG_%.jpg", "photos/IMG_%.jpg"),
  ("/photos/**/IMG_%.jpg", "photos/2026/IMG_%.jpg"),
  ("photos/IMG_%.*", "photos/IMG_%.jpg"),
  (`/photos/\[1] IMG_%.*`, "photos/[1] IMG_%.jpg"),
  (`/photos/IMG_% \[1].jpg`, "photos/IMG_% [1].jpg"),
  ("/albums/trip %/", "albums/trip %/cover.jpg"),
  ("/albums/trip %/cover.jpg", "albums/trip %/cover.jpg"),
  ("/albums/trip %/**/*.jpg", "albums/trip %/cover.jpg"),
]

// Gives a pattern for each ignored file, so that nothing has to be added.
fn is_quick_by_kind(pattern: Str, path: Str) -> Bool {
  for_each_file = numbered(40_000, pattern)
  must_stay = List.filled_by(20_000, n => for_each_file[2 * n + 1][..])
  is_quick(must_stay.size, pattern, by_turns(numbered(40_000, path)), [], must_stay)
}

// Passes a tree's own list back, which has to leave it as it is.
fn goes_back(name: Str, files: [File]) -> Bool {
  (saved, _) = timed(files)
  is_quick(saved.lines.size, name, files, must_stay: saved.text.lines())
}

// Settings look at the required lines too, and the files that a list names may be gone by now.
fn goes_back_with_setting(name: Str, files: [File]) -> Bool {
  top = [Setting { folder: "", later: :ignored }]
  (saved, saved_time) = timed(files, top, with_comments: true)
  (again, time) = timed(files, top, saved.text.lines())
  ignored = files.filter(file => file.fate == :ignored)
  (thinned, thinned_time) = timed(ignored, top, saved.text.lines())
  mean_time = (time + thinned_time) / 2
  Console.print("{name}: {saved.lines.size} lines in {mean_time}, or {saved_time} to build")
  again.text == saved.text and thinned.text == saved.text and is_comparable(mean_time, saved_time)
}

// Returns 33,000 frames for each of three passes, whose names take the place of the P.
fn frames(path: Str) -> List<File> {
  ["beauty", "depth", "normal"].flat_map(pass => {
    by_turns(List.filled_by(33_000, n => "{path.replace("P", pass)}.{n.zero_pad(5)}.exr"))
  })
}

fn main() -> u8 {
  var results = kinds.map(((pattern, path)) => is_quick_by_kind(pattern, path))
  pages = by_turns(List.filled_by(100_000, n => "app/[locale]/p{n / 10}/f{n / 10}-{n % 10}.js"))
  nested = ["0.o", "1.o", "2.o"].flat_map(name => {
    by_turns(List.filled_by(2000, depth => "a/".repeat(depth) + name))
  })

  results.append([
    goes_back("a list that was saved earlier", by_turns(numbered(100_000, "photos/IMG_%.jpg"))),
    goes_back("names that start with a bracket", by_turns(numbered(100_000, "v/[HD] clip %.mkv"))),
    goes_back("a folder in brackets", pages),
    goes_back("frames in folders of a folder", frames("render/P/P")),
    goes_back("frames in folders", frames("P/P")),
    goes_back("frames in one folder", frames("render/P")),
    goes_back("names that look like a class", by_turns(numbered(100_000, "v/% [:space:]"))),
    goes_back("names that start with a line ending", by_turns(numbered(100_000, "v/\r\n%"))),
    goes_back("a line for each of 2,000 nested folders", nested),
    goes_back_with_setting("a folder in brackets, with a setting", pages),
  ])

  if results.all(is_ok => is_ok) { 0 } else { 1 }
}
