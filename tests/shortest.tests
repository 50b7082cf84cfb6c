// Compares the package's lists with the best possible ones, for every marking of some small trees.

import ignorefile { File, build }

import ./model

// A list's length, and then its number of exceptions. Less is better.
type Score = (Int, Int)

// A file or a folder. A set of them is a number, with a bit for each one's position.
data Entry { path: Text, is_folder: Bool }

fn entries_of(paths: [Str]) -> List<Entry> {
  var entries = List<Entry>()
  for path in paths {
    for at, byte in path.bytes {
      if byte == '/' {
        entries.push_unique(Entry { path: path[..at], is_folder: true })
      }
    }

    entries.push(Entry { path, is_folder: false })
  }

  entries
}

// Returns every pattern of the kinds that README.md lists.
fn patterns_for(entries: [Entry]) -> List<Text> {
  var places: List<Text> = ["/"], names = Set<Text>.of(["*"])
  for entry in entries {
    if entry.is_folder { places.push("/{entry.path}/") }
    name = entry.path.cut_last('/').1 else entry.path
    names.add(name)
    if name.cut_last('.').1 is some(extension) { names.add("*.{extension}") }
  }

  places.flat_map(place => names.keys().flat_map(name => {
    ["{place}{name}", "{place}{name}/", "{place}**/{name}", "{place}**/{name}/"]
  }))
}

fn set_where(entries: [Entry], test: fn(Entry) -> Bool) -> Int {
  var set = 0
  for at, entry in entries {
    if test(entry) { set |= 1 << at }
  }

  set
}

// Returns the best score for each set of entries whose last matching line can be one that ignores.
fn best_scores(entries: [Entry]) -> Map<Int, Score> {
  matched = Set.of(patterns_for(entries).map(pattern => {
    set_where(entries, entry => model.fate_by(pattern, entry.path, entry.is_folder) is not none)
  }))

  var best = Map<Int, Score>.of_pairs([(0, (0, 0))]), pending = Deque<Int>()
  pending.push_back(0)
  while pending.pop_front() is some(set) {
    (size, exceptions) = best[set]
    for line in matched {
      for (next, score) in [
        (set | line, (size + 1, exceptions)),
        (set & ~line, (size + 1, exceptions + 1)),
      ] {
        if best.get(next) is some(known) and known <= score { continue }
        best[next] = score
        pending.push_back(next)
      }
    }
  }

  best
}

// Marks the files that are in this set, or in a folder that is.
fn marked_by_set(entries: [Entry], set: Int) -> List<File> {
  entries.filter(entry => not entry.is_folder).map(file => {
    itself_and_above = set_where(entries, entry => "{file.path}/".starts_with("{entry.path}/"))
    File { path: file.path, fate: if (set & itself_and_above) == 0 { :kept } else { :ignored } }
  })
}

// The best list isn't promised, so these are fixed trees, for which the package does find it.
test "no list is shorter, or as short with fewer exceptions" {
  tree = each(
    "a.c c x/y/1 z/w/2",
    "a.c b.c a.o b.o c.o x y",
    "a.c a.o x/a.c x/a.o x/b.o y/a.o y/b",
    "a x/a x/b x/y/a x/y/b z/a z/c",
    "a.c b.c x/a.c x/b.c x/c.c x/d",
  )

  entries = entries_of(tree.words().list())
  var best = Map<List<File>, Score>()
  for set, score in best_scores(entries) {
    files = marked_by_set(entries, set)
    best[files] = min(best.get(files) else score, score)
  }

  expect best.size == 1 << tree.words().count()
  for files, score in best {
    lines = build(files).lines
    expect (files, (lines.size, lines.count(line => line.text.starts_with("!")))) == (files, score)
  }
}
