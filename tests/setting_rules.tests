// Tries the rules for settings on random trees, and on every marking of small ones.

import ignorefile { File, IgnoreFile, Setting, build, build_with_settings }
import random

import ./model
import ./promise { promised_fate, setting_for }
import ./samples {
  any_files, any_required, any_settings, can_be_added, contradicted_required, every_marking,
  later_paths, places_in, plain_names, random_files, settings,
}

// Returns the later files that are promised a fate, each marked with it.
fn promised(later: [Text], set: [Setting], required: [Str], files: [File]) -> List<File> {
  later.filter_map(path => File { path, fate: try promised_fate(path, set, required, files) })
}

fn fates_by(text: Str, files: [File]) -> List<File> {
  model.decisions(text, files).map(decision => File { path: decision.path, fate: decision.fate })
}

fn check_fates(built: IgnoreFile, files: [File], required: [Str], later: [File]) {
  expect fates_by(built.text, files + later) == files + later
  expect built.decisions == model.decisions(built.text, files)
  expect built.lines.filter(line => line.is_required).map(line => line.text[..]) == required
}

test "each file gets its mark, and each later file what it's promised" (
  seed: u32,
  is_contradicted: Bool,
) {
  var rng = random.new(seed)
  files = any_files(edit rng)
  set = any_settings(edit rng, files)
  patterns = if is_contradicted {
    contradicted_required(edit rng, files)
  } else {
    any_required(edit rng)
  }

  required = patterns.map(pattern => pattern[..])
  later = promised(later_paths(edit rng, files, 100, set), set, required, files)
  check_fates(build_with_settings(files, set, required), files, required, later)
}

test "the order of the files and the settings doesn't change the text, and nor do repeats" (
  seed: u32,
) {
  var rng = random.new(seed), files = any_files(edit rng)
  set = any_settings(edit rng, files)
  required = any_required(edit rng)
  text = build_with_settings(files, set, required).text
  var twice = set + set
  rng.shuffle(edit twice)
  rng.shuffle(edit files)
  expect build_with_settings(files, twice, required).text == text
}

test "nor does a setting that only repeats what applies there already" (seed: u32) {
  var rng = random.new(seed)
  files = any_files(edit rng)
  set = any_settings(edit rng, files)
  required = any_required(edit rng)
  repeats = any_settings(edit rng, files).filter_map(setting => {
    Setting {
      ..setting,
      later: try setting_for("{setting.folder}/new".trim_prefix("/"), set, files),
    }
  })

  expect build_with_settings(files, set + repeats, required)
    == build_with_settings(files, set, required)
}

test "no settings give the same file as `build`" (seed: u32) {
  var rng = random.new(seed)
  files = any_files(edit rng)
  required = contradicted_required(edit rng, files)
  expect build_with_settings(files, [], required) == build(files, required)
}

test "nothing is added to a saved list that already follows the settings" {
  files = ["a", "a ", "a\r", "a\n", "[a]"].flat_map(name => {
    [File { path: "{name}/{name}", fate: :kept }, File { path: "{name}/b", fate: :ignored }]
  })

  set = settings(each("+", "-", "+ -a +a/new", "- +[a] +new/new"))
  text = build_with_settings(files, set).text
  expect build_with_settings(files, set, text.lines()).text == text
}

// Returns later files with each of these names, or in a new folder that has it, in every folder.
fn paths_with(names: [Text], files: [File], set: [Setting]) -> List<Text> {
  tails = names.flat_map(name => [name, "new/{name}/new"] + names.map(inner => "{name}/{inner}"))
  paths = places_in(files, set).flat_map(place => tails.map(tail => place + tail))
  paths.filter(path => can_be_added(path, files))
}

// Leaving out any line but a required one or a fence has to break a mark or a promise.
fn check_length(built: IgnoreFile, marked: [File]) {
  for at, line in built.lines {
    is_fence = line.text.ends_with("/*") and built.lines[..at].any(earlier => earlier.is_required)
    if line.is_required or is_fence { continue }

    text = built.lines.filter(other => other.number != at + 1).map(other => other.text).join("\n")
    is_needed = marked.any(file => fates_by(text, [file]) != [file])
    expect (line.text, is_needed) == (line.text, true)
  }
}

test "with no required lines, each line is needed by a file or a later one" (seed: u32) {
  var rng = random.new(seed)
  files = random_files(edit rng, plain_names, 10)
  set = any_settings(edit rng, files)
  names = plain_names + ["new", "new.", "new.c", "new.o", "new.min.c"]
  later = promised(paths_with(names, files, set), set, [], files)
  built = build_with_settings(files, set)
  check_fates(built, files, [], later)
  check_length(built, files + later)
}

test "the rules hold for every marking of a small tree, with plain required lines" {
  set = settings(each("+", "-", "+x", "-x", "+ -x", "- +x/y", "+ -x/z +x/z/w", "-x +x/z"))
  required =
    each("", "*", "x/", "/x/*", "*.o", "!*.o", "!*/", "* !*/", "x/ !*.o", "!y/ !*.o").words().list()
  for files in every_marking(["a.o", "x/b.o", "x/y/c"]) {
    later = promised(paths_with(["new", "new.o", "y", "z"], files, set), set, required, files)
    built = build_with_settings(files, set, required)
    check_fates(built, files, required, later)
    check_length(built, files + later)
  }
}
