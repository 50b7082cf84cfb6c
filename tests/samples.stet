// Trees for tests. They use few names, so that paths often have something in common.

import glob
import random

import ../src/settings { Setting }
import ../src/tree { Fate, File }
import ./model { folders_above }

pub const plain_names: List<Text> = [
  "a", "b", "a.c", "b.c", "a.o", "b.o", ".o", "a.min.c", "b.min.c", "a.",
]

pub const odd_names: List<Text> = [
  "a",
  "*",
  "?",
  "[a]",
  "a\\",
  "#a",
  "!a",
  "a ",
  " ",
  "*.c",
  "a.*",
  "b.*",
  "a.c ",
  "b.c ",
  "a\r",
  "a\n",
  "é.c",
  "\u{feff}a",
  "**",
]

// Returns up to `count` files. The chance that a file is ignored differs from tree to tree.
pub fn random_files(edit rng: random.Rng, names: [Text], count: Size) -> List<File> {
  ignored_share = rng.float()
  folder_names = rng.sample(names, 3)
  var files = List<File>()
  for _ in 0..count {
    var path = ""
    for _ in 0..rng.below(4) { path.add("{pick(edit rng, folder_names)}/") }
    path.add(pick(edit rng, names))
    fate: Fate = if rng.chance(ignored_share) { :ignored } else { :kept }
    if not files.any(file => overlap(file.path, path)) { files.push(File { path, fate }) }
  }

  files
}

fn overlap(a: Str, b: Str) -> Bool { "{a}/".starts_with("{b}/") or "{b}/".starts_with("{a}/") }

pub fn any_files(edit rng: random.Rng) -> List<File> {
  count = rng.below(40)
  random_files(edit rng, if rng.chance(0.7) { plain_names } else { odd_names }, count)
}

pub fn every_marking(paths: [Str]) -> List<List<File>> {
  List.filled_by(1 << paths.size, marks => List.filled_by(paths.size, at => {
    File { path: paths[at], fate: if ((marks >> at) & 1) == 0 { :kept } else { :ignored } }
  }))
}

const patterns: List<Text> = [
  "*.o", "!*.o", "*.c", "!a.*", "a", "!a", "a/", "!b/", "/a", "/b/*", "!/a/*", "*", "!*/", "!*",
  "a/**", "!b/**", "**/a/b", "?.[co]", "a.c ", "# a", "", "[", "!",
]

const name_patterns: List<Text> = [
  "a",
  "b",
  "*",
  "**",
  "*.c",
  "*.o",
  "a.*",
  "*.min.*",
  "?",
  "??",
  "[ab]",
  "[!a]*",
  "*[[:space:]]",
  `\*`,
  `\#a`,
  `a\ `,
  "é.c",
]

// Returns a pattern of up to three names, which may be an exception, anchored or for folders.
fn random_pattern(edit rng: random.Rng) -> Text {
  names = List.filled_by(1 + rng.below(3), _ => pick(edit rng, name_patterns))
  start = pick(edit rng, ["", "", "/", "!", "!/"])
  start + names.join("/") + pick(edit rng, ["", "", "", "/", " "])
}

// Returns some patterns that must stay, or often none.
pub fn any_required(edit rng: random.Rng) -> List<Text> {
  List.filled_by(rng.below(2) * rng.below(8), _ => {
    if rng.chance(0.5) { pick(edit rng, patterns) } else { random_pattern(edit rng) }
  })
}

// Returns some patterns that must stay, among them a few for the tree's own files and folders, so
// that the marks often contradict them.
pub fn contradicted_required(edit rng: random.Rng, files: [File]) -> List<Text> {
  var required = any_required(edit rng)
  for file in rng.sample(files, min(files.size, 3)) {
    names = file.path.split('/').list()
    own = glob.escape_gitignore(names[..1 + rng.below(names.size)].join("/")) else continue
    pattern = pick(edit rng, ["", "", "", "!"]) + own + pick(edit rng, ["", "", "/", "/*", "/**"])
    required.insert(rng.below(required.size + 1), pattern)
  }

  required
}

// Returns a few settings, for the top, for the tree's folders and for new ones.
pub fn any_settings(edit rng: random.Rng, files: [File]) -> List<Setting> {
  names = plain_names + odd_names
  var found = List<Setting>()
  for _ in 0..1 + rng.below(6) {
    var path = pick(edit rng, places_in(files, found))
    for _ in 0..rng.below(2) * rng.below(3) { path.add("{pick(edit rng, names)}/") }
    folder = path.trim_suffix("/")
    is_blocked = files.any(file => path.starts_with("{file.path}/"))
    if not (is_blocked or found.any(setting => setting.folder == folder)) {
      found.push(Setting { folder, later: if rng.chance(0.5) { :kept } else { :ignored } })
    }
  }

  found
}

// Returns what a path starts with in each folder that has a file or a setting at any depth.
pub fn places_in(files: [File], set: [Setting]) -> List<Text> {
  below_top = set.filter(setting => not setting.folder.is_empty())
  paths = files.map(file => file.path) + below_top.map(setting => "{setting.folder}/")
  Set.of([""] + paths.flat_map(path => folders_above(path).map(folder => "{folder}/"))).keys()
}

// Whether a file could be added with this path, without taking the place of a file or a folder.
pub fn can_be_added(path: Str, files: [File]) -> Bool {
  not files.any(file => overlap(file.path, path))
}

// Returns up to `count` paths that could each be added to the tree, in its folders or in new ones.
pub fn later_paths(
  edit rng: random.Rng,
  files: [File],
  count: Size,
  set: [Setting] = [],
) -> List<Text> {
  places = places_in(files, set)
  names = plain_names + odd_names + ["new", "new.c", "new.o"]
  paths = List.filled_by(count, _ => {
    added = List.filled_by(1 + rng.below(2) * rng.below(3), _ => pick(edit rng, names))
    pick(edit rng, places) + added.join("/")
  })

  paths.filter(path => can_be_added(path, files))
}

// Reads a list such as "+a.c -a.o", in which a minus marks a file as ignored.
pub fn marked(list: Str) -> List<File> {
  list.words().map(word => {
    if word.strip_prefix("-") is some(path) { return File { path, fate: :ignored } }
    File { path: word.trim_prefix("+"), fate: :kept }
  })
}

// Returns the text once for each number below `count`, with that number in place of each %.
pub fn numbered(count: Size, text: Str) -> List<Text> {
  List.filled_by(count, n => text.replace("%", "{n}"))
}

// Reads each numbered copy of a list, as `marked` does.
pub fn repeated(count: Size, list: Str) -> List<File> {
  numbered(count, list).flat_map(each_list => marked(each_list))
}

// Keeps the first path, ignores the second, and so on.
pub fn by_turns(paths: [Text]) -> List<File> {
  List.filled_by(paths.size, at => File {
    path: paths[at],
    fate: if at % 2 == 0 { :kept } else { :ignored },
  })
}

pub fn any_fate(edit rng: random.Rng) -> Fate {
  if rng.chance(0.5) { :ignored } else { :kept }
}

pub fn marked_at_random(edit rng: random.Rng, paths: [Text]) -> List<File> {
  paths.map(path => File { path, fate: any_fate(edit rng) })
}

// Reads a list such as "+ -tmp", which sets the top to keep later files, and tmp to ignore them.
pub fn settings(list: Str) -> List<Setting> {
  marked(list).map(item => Setting { folder: item.path, later: item.fate })
}

const extensions: List<Text> = ["c", "h", "o", "js", "min.js", "md", "png", "log", "tmp"]
const common_files: List<Text> = ["README", ".env", ".keep", "index.js"]
const common_folders: List<Text> = ["src", "lib", "docs", "build", "cache", "web"]

// Returns the paths of something like a software project, with about ten files to a folder.
pub fn project_paths(edit rng: random.Rng, count: Size) -> List<Text> {
  var folders = Set<Text>.of([""]), paths = Set<Text>(), all_folders: List<Text> = [""]
  while folders.size <= count / 10 {
    folder = "{pick(edit rng, all_folders)}{pick(edit rng, common_folders)}/"
    if folders.add(folder) { all_folders.push(folder) }
  }

  while paths.size < count {
    folder = pick(edit rng, all_folders)
    if rng.chance(0.1) {
      paths.add(folder + pick(edit rng, common_files))
    } else {
      paths.add("{folder}file{paths.size}.{pick(edit rng, extensions)}")
    }
  }

  paths.keys()
}

// Returns the paths of many small projects or albums, in which most folders have a name of their
// own and hold just one thing. So ignoring a name or an extension empties many of them.
pub fn sparse_paths(edit rng: random.Rng, count: Size) -> List<Text> {
  List.filled_by(count, n => {
    var path = pick(edit rng, ["", "", "docs/", "vendor/"]) + "project{rng.below(count / 3)}/"
    for _ in 0..rng.below(3) {
      path.add(pick(edit rng, ["cache/", "lib/", "a{n}/", "b{n}/"]))
    }

    path + pick(edit rng, ["README", "tool{n}", "file{n}.c", "file{n}.o", "file{n}.o"])
  })
}

pub fn pick(edit rng: random.Rng, choices: [Text]) -> Text { choices[rng.below(choices.size)] }

// Marks the paths as an ignore file would.
pub fn marked_by(text: Str, paths: [Text]) -> List<File> {
  rules = glob.parse_gitignore(text)
  paths.map(path => File { path, fate: if rules.ignores(path, false) { :ignored } else { :kept } })
}
