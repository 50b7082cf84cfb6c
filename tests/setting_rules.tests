// Tries the rules for settings on random trees, and on every marking of small ones.

import ignorefile { File, IgnoreFile, Setting, build, build_with_settings }
import random

import ./checks { check_result, fates_by }
import ./promise { is_shut_out, promised_fate, setting_for }
import ./samples {
  any_files, any_required, any_settings, can_be_added, contradicted_required, every_marking,
  later_paths, pick, places_in, plain_names, random_files, settings,
}

// Returns the later files that are promised a fate, each marked with it.
fn promised(later: [Text], set: [Setting], required: [Str], files: [File]) -> List<File> {
  later.filter_map(path => File { path, fate: try promised_fate(path, set, required, files) })
}

test "each file gets its mark, and each later file what it's promised" (
  seed: u32,
  is_contradicted: Bool,
) {
  var rng = random.new(seed)
  files = any_files(edit rng)
  set = any_settings(edit rng, files)
  patterns = if is_contradicted {
    contradicted_required(edit rng, files)
  } else {
    any_required(edit rng)
  }

  required = patterns.map(pattern => pattern[..])
  later = promised(later_paths(edit rng, files, 100, set), set, required, files)
  check_result(build_with_settings(files, set, required), files, required, later)
}

// Returns some later files that no setting reaches.
fn unreached_later(edit rng: random.Rng, files: [File], set: [Setting]) -> List<File> {
  later_paths(edit rng, files, 100, set)
    .filter(path => setting_for(path, set, files) is none)
    .map(path => File { path, fate: :kept })
}

test "if all that's ignored is under a setting, just the required lines ignore anything else" (
  seed: u32,
) {
  var rng = random.new(seed)
  drawn = any_files(edit rng)
  set = any_settings(edit rng, drawn).filter(setting => not setting.folder.is_empty())
  files = drawn.filter(file => file.fate == :kept or setting_for(file.path, set, drawn) is not none)
  required = contradicted_required(edit rng, files)
  text = build_with_settings(files, set, required).text
  ignored = fates_by(text, unreached_later(edit rng, files, set)).filter(file => file.fate != :kept)
  expect fates_by(required.join("\n"), ignored) == ignored
}

test "adding folders that are set to ignore changes nothing outside them" (seed: u32) {
  var rng = random.new(seed), files = random_files(edit rng, plain_names, 12)
  var set = any_settings(edit rng, files).filter(_ => rng.chance(0.3))
  patterns = any_required(edit rng)
  required = patterns.map(pattern => pattern[..])
  before = build_with_settings(files, set, required).text
  for _ in 0..4 {
    place = pick(edit rng, places_in(files, set)) + pick(edit rng, ["", "", "new/"])
    folder = place + pick(edit rng, plain_names)
    is_new = can_be_added(folder, files) and not places_in(files, set).has("{folder}/")
    if not is_new or setting_for(folder, set, files) is not none { continue }

    // There, one ignored file stops a folder from coming back whole.
    if is_shut_out(folder, required) { continue }

    set.push(Setting { folder, later: :ignored })
    for file in random_files(edit rng, plain_names, rng.below(4)) {
      files.push(File { path: "{folder}/{file.path}", fate: :ignored })
    }
  }

  later = unreached_later(edit rng, files, set)
  expect fates_by(build_with_settings(files, set, required).text, later) == fates_by(before, later)
}

test "the order of the files and the settings doesn't change the text, and nor do repeats" (
  seed: u32,
) {
  var rng = random.new(seed), files = any_files(edit rng)
  set = any_settings(edit rng, files)
  required = any_required(edit rng)
  text = build_with_settings(files, set, required).text
  var twice = set + set
  rng.shuffle(edit twice)
  rng.shuffle(edit files)
  expect build_with_settings(files, twice, required).text == text
}

test "nor does a setting that only repeats what applies there already" (seed: u32) {
  var rng = random.new(seed)
  files = any_files(edit rng)
  set = any_settings(edit rng, files)
  required = any_required(edit rng)
  repeats = any_settings(edit rng, files).filter_map(setting => {
    Setting {
      ..setting,
      later: try setting_for("{setting.folder}/new".trim_prefix("/"), set, files),
    }
  })

  expect build_with_settings(files, set + repeats, required)
    == build_with_settings(files, set, required)
}

test "no settings give the same file as `build`" (seed: u32) {
  var rng = random.new(seed)
  files = any_files(edit rng)
  required = contradicted_required(edit rng, files)
  expect build_with_settings(files, [], required) == build(files, required)
}

test "nothing is added to a saved list that already follows the settings" {
  files = ["a", "a ", "a\r", "a\n", "[a]"].flat_map(name => {
    [File { path: "{name}/{name}", fate: :kept }, File { path: "{name}/b", fate: :ignored }]
  })

  set = settings(each("+", "-", "+ -a +a/new", "- +[a] +new/new"))
  text = build_with_settings(files, set).text
  expect build_with_settings(files, set, text.lines()).text == text
}

// Returns later files with each of these names, or in a new folder that has it, in every folder.
fn paths_with(names: [Text], files: [File], set: [Setting]) -> List<Text> {
  tails = names.flat_map(name => [name, "new/{name}/new"] + names.map(inner => "{name}/{inner}"))
  paths = places_in(files, set).flat_map(place => tails.map(tail => place + tail))
  paths.filter(path => can_be_added(path, files))
}

// Leaving out any line but a required one or a fence has to break a mark or a promise.
fn check_length(built: IgnoreFile, marked: [File]) {
  for at, line in built.lines {
    is_fence = line.text.ends_with("/*") and built.lines[..at].any(earlier => earlier.is_required)
    if line.is_required or is_fence { continue }

    text = built.lines.filter(other => other.number != at + 1).map(other => other.text).join("\n")
    is_needed = marked.any(file => fates_by(text, [file]) != [file])
    expect (line.text, is_needed) == (line.text, true)
  }
}

test "with no required lines, each line is needed by a file or a later one" (seed: u32) {
  var rng = random.new(seed)
  files = random_files(edit rng, plain_names, 10)
  set = any_settings(edit rng, files)
  names = plain_names + ["new", "new.", "new.c", "new.o", "new.min.c"]
  later = promised(paths_with(names, files, set), set, [], files)
  built = build_with_settings(files, set)
  check_result(built, files, [], later)
  check_length(built, files + later)
}

test "the rules hold for every marking of a small tree, with plain required lines" {
  set = settings(each("+", "-", "+x", "-x", "+ -x", "- +x/y", "+ -x/z +x/z/w", "-x +x/z"))
  required =
    each("", "*", "x/", "/x/*", "*.o", "!*.o", "!*/", "* !*/", "x/ !*.o", "!y/ !*.o").words().list()
  for files in every_marking(["a.o", "x/b.o", "x/y/c"]) {
    later = promised(paths_with(["new", "new.o", "y", "z"], files, set), set, required, files)
    built = build_with_settings(files, set, required)
    check_result(built, files, required, later)
    check_length(built, files + later)
  }
}
