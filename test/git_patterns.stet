// Checks that each pattern that must stay is either refused or read as git reads it. It tries every
// short pattern from some pieces, and longer ones at random.

import ignorefile { File }
import io
import random

import ../tests/model
import ../tests/real_git { Answer }
import ../tests/samples { pick }

const star_pieces: List<Text> = ["a", "*", "**", "/", "\\"]

const line_pieces: List<Text> = [
  "a", "*", "**", "/", "?", "\\", " ", "!", "#", "[ab]", "[", ".", "é", "\r", "\t",
]

const set_pieces: List<Text> = [
  "a", "z", "A", "-", "]", "[", "!", "^", "\\", ":", "/", "é", "[:digit:]", "*", ".", "=",
]

const classes: List<Text> = [
  "alnum", "alpha", "blank", "cntrl", "digit", "graph", "lower", "print", "punct", "space", "upper",
  "xdigit", "unknown", "",
]

// These are separate trees, since a name can't be both a file and a folder in one.
const flat_tree: List<Text> = [
  "a", "b", "aa", "ab", ".a", "a.", "é", "aé", "*", "?", "[", "\\", "!", "!a", "#", "#a", " ", "a ",
  " a", "a  ", "\t", "a\t", "\r", "a\r",
]

const nested_tree: List<Text> = [
  "a/a", "a/b/a", "a/b/b/b", "a/aa/a/a", "aa/a", "b/a/a", "b/b", " /a", "\\/a", "*/a", "é/é",
]

// Returns every way to join up to `short` of the pieces, and `long_count` longer ways.
fn joined(pieces: [Text], short: Int, long_count: Int) -> List<Text> {
  var texts: List<Text> = [""], rng = random.new(1)
  for _ in 0..short {
    texts = [""] + texts.flat_map(text => pieces.map(piece => text + piece))
  }

  for _ in 0..long_count {
    size = rng.between(short + 1, 8)
    texts.push(List.filled_by(size, _ => pick(edit rng, pieces)).join(""))
  }

  texts
}

// Returns what git does to the paths by each pattern alone. Each gets a folder of its own, so that
// git only has to run once.
fn ask_git(patterns: [Text], paths: [Text]) -> List<Answer> {
  io.with_temp_folder(folder => {
    real_git.init(folder)
    var asked = List<Text>()
    for at, pattern in patterns {
      io.make_folders("{folder}/{at}")
      io.save("{folder}/{at}/.gitignore", "{pattern}\n", durable: false)
      asked.append(paths.map(path => "{at}/{path}"))
    }

    real_git.ask(folder, asked)
  })
}

// Marks the paths as git does. The package should then add nothing, and give git's answers.
fn problem(pattern: Str, paths: [Text], answers: [Answer]) -> Str? {
  files = List.filled_by(paths.size, at => File { path: paths[at], fate: answers[at].fate })
  built = ignorefile.build(files, [pattern]) catch _ {
    return if may_be_refused(pattern, paths) { none } else { "the package refuses" }
  }

  if built.lines.size != 1 or built.decisions.map(Answer.of) != answers {
    return "the package misreads"
  }

  if model.decisions(built.text, files) != built.decisions { return "the model misreads" }
  none
}

fn may_be_refused(pattern: Str, paths: [Text]) -> Bool {
  pattern.ends_with("\r")
    or (pattern.contains("**") and pattern.has('/'))
    or (pattern.contains("[:space:]") and paths.any(is_rare_space))
}

fn is_rare_space(name: Text) -> Bool { name is "\u{b}" | "\u{c}" }

fn problems(patterns: [Text], paths: [Text]) -> List<Text> {
  answers = ask_git(patterns, paths)
  var found = List<Text>()
  for at, pattern in patterns {
    own_answers = answers[at * paths.size..(at + 1) * paths.size]
    if problem(pattern, paths, own_answers) is some(what) { found.push("{what} {pattern}") }
  }

  found
}

fn main() -> u8 {
  lines = joined(line_pieces, 2, 1500)
  sets = joined(set_pieces, 2, 1500).map(set => "[{set}]")
  class_sets = classes.flat_map(name => {
    ["[[:{name}:]]", "[![:{name}:]]", "[a-[:{name}:]]", "[[:{name}:]-z]"]
  })

  ascii = List.filled_by(127, at => "{Char(u8(at + 1))}").filter(name => name is not ("/" | "."))
  found = problems(joined(star_pieces, 5, 0), nested_tree)
    + problems(lines, flat_tree)
    + problems(lines, nested_tree)
    + problems(sets, ascii + ["é", "a]", "-]", ":]", "[]", "]]", "1]", "zz/a"])
    + problems(class_sets, ascii)
    + problems(class_sets, ascii.filter(name => not is_rare_space(name)))

  for line in found { Log.line("{line}") }
  if found.is_empty() { 0 } else { 1 }
}
