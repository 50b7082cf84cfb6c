// Writes a short gitignore file that excludes exactly the chosen files of a directory tree.
//
//     built = ignorefile.build([
//       File { path: "main.c", fate: :kept },
//       File { path: "out/main.o", fate: :ignored },
//     ])
//     expect built.text == "/out/\n"

pub module

import ./src/drafting { choose_lines }
import ./src/lines { apply, required_texts }
import ./src/required { is_ordinary, required_lines }
import ./src/tree { Tree, is_tree }

pub type Fate = tree.Fate
pub type File = tree.File
pub type BadTree = tree.BadTree
pub type BadPattern = required.BadPattern

pub data Line {
  // This counts from 1.
  number: Int,
  text: Text,
  // Whether it's one of the patterns that had to stay.
  is_required: Bool,
}

// What the ignore file does to one file, and why.
pub data Decision {
  path: Text,
  fate: Fate,
  // The number of the line that decides, as `git check-ignore -v` reports it. It's none for a file
  // that's kept because no line matches it.
  line_number: Int?,
  // The folder above the file that this line excludes, or none if the line matches the file itself.
  excluded_folder: Text?,
}

pub data IgnoreFile {
  // Each line ends with a line feed.
  text: Text,
  lines: List<Line>,
  // There's one for each file, in the order that the files were given.
  decisions: List<Decision>,
}

// Returns a gitignore file for the top of the tree, which ignores just the files that are marked as
// ignored. The order of the files doesn't affect its text.
//
// Each of `must_stay` becomes a line, unchanged and in order, and may be a comment or blank. Where
// one contradicts a file's mark, a later line overrules it.
pub fn build(files: [File], must_stay: [Str] = []) -> IgnoreFile fails BadTree | BadPattern
    uses nothing {
  // A list that isn't a tree is refused. A tree is only refused for an unusual pattern.
  claim (fails BadTree) == not is_tree(files)
  claim if is_tree(files) and must_stay.all(pattern => is_ordinary(pattern)) { succeeds }

  claim if succeeds { agrees(files, result.decisions) }

  // The patterns that must stay are all there, unchanged and in order.
  claim if succeeds {
    result.lines.filter(line => line.is_required).map(line => line.text) == must_stay
  }

  marked = Tree.new(files)
  built = describe(marked, choose_lines(marked, required_lines(marked, must_stay)))

  // A wrong ignore file could leave a file out of a backup unnoticed, so a crash is better.
  if not agrees(files, built.decisions) { panic("the chosen lines don't give the marked fates") }

  built
}

fn describe(marked: Tree, chosen: [lines.Line]) -> IgnoreFile {
  claim result.lines.filter(line => line.is_required).map(line => line.text)
      == required_texts(chosen) by {
    same_required(chosen, result.lines)
  }

  verdicts = apply(marked, chosen)
  IgnoreFile {
    text: chosen.map(line => "{line.text}\n").join(""),
    lines: List.filled_by(chosen.size, at => {
      Line { number: at + 1, text: chosen[at].text, is_required: chosen[at].rule is none }
    }),
    decisions: marked.file_ids.map(id => decision(marked, id, verdicts[id])),
  }
}

fn decision(marked: Tree, id: tree.EntryId, verdict: lines.Verdict) -> Decision {
  Decision {
    path: marked.entries[id].path,
    fate: verdict.fate,
    line_number: verdict.line.map(position => position + 1),
    excluded_folder: if verdict.matched == id {
      none
    } else {
      marked.entries[verdict.matched].path
    },
  }
}

fn agrees(files: [File], decisions: [Decision]) -> Bool {
  decisions.size == files.size and every i, file in files {
    decisions[i].path == file.path and decisions[i].fate == file.fate
  }
}

proof fn same_required(chosen: [lines.Line], numbered: [Line]) {
  require numbered.size == chosen.size
  require every at, line in numbered {
    line.text == chosen[at].text and line.is_required == (chosen[at].rule is none)
  }

  claim numbered.filter(line => line.is_required).map(line => line.text) == required_texts(chosen)

  if chosen.size > 0 {
    same_required(chosen[..chosen.size - 1], numbered[..chosen.size - 1])
  }
}
