// Writes a short gitignore file that excludes exactly the chosen files of a directory tree.
//
//     built = ignorefile.build([
//       File { path: "main.c", fate: :kept },
//       File { path: "out/main.o", fate: :ignored },
//     ])
//     expect built.text == "/out/\n"

pub module

part src/building, src/commenting, proofs/comments, proofs/decisions

import ./src/comments { file_count, is_comment_for }
import ./src/escaping { is_whole_line }
import ./src/reading { reading }
import ./src/required { is_ordinary }
import ./src/settings { SetFolders, are_valid }
import ./src/tree { Tree, is_tree }

pub type Fate = tree.Fate
pub type File = tree.File
pub type BadTree = tree.BadTree
pub type BadPattern = required.BadPattern
pub type Setting = settings.Setting
pub type BadSetting = settings.BadSetting

pub data Line {
  // This counts from 1.
  number: Int,
  text: Text,
  // Whether it's one of the patterns that had to stay.
  is_required: Bool,
}

// What the ignore file does to one file, and why.
pub data Decision {
  path: Text,
  fate: Fate,
  // The number of the line that decides, as `git check-ignore -v` reports it. It's none for a file
  // that's kept because no line matches it.
  line_number: Int?,
  // The folder above the file that this line excludes, or none if the line matches the file itself.
  excluded_folder: Text?,
}

pub data IgnoreFile {
  // Each line ends with a line feed.
  text: Text,
  lines: List<Line>,
  // There's one for each file, in the order that the files were given.
  decisions: List<Decision>,
}

// Returns a gitignore file for the top of the tree, which ignores just the files that are marked as
// ignored. The order of the files doesn't affect its text.
//
// Each of `must_stay` becomes a line, unchanged and in order, and may be a comment or blank. Where
// one contradicts a file's mark, the mark wins. They still hold for files that are added later,
// except that an excluded folder comes back whole if all of its files are kept.
//
// `with_comments` puts a line such as `# 12 files, such as src/a.o` above each of the package's own
// lines that decides two or more files. It doesn't change which patterns are chosen.
pub fn build(files: [File], must_stay: [Str] = [], with_comments: Bool = false) -> IgnoreFile
    fails BadTree | BadPattern uses nothing {
  // A list that isn't a tree is refused. A tree is only refused for an unusual pattern.
  claim (fails BadTree) == not is_tree(files)
  claim if is_tree(files) and must_stay.all(pattern => is_ordinary(pattern)) { succeeds }
  claim if succeeds { is_right(files, must_stay, with_comments, result) }

  build_for(files, Tree.new(files), Map(), must_stay, with_comments)
}

// Does what `build` does, and also keeps or ignores the files that are added to a folder later, as
// the nearest setting above them says. README.md has the whole rule. Settings never change the fate
// of a file that's in the tree, and the patterns that must stay still hold.
//
// This isn't a parameter of `build`, since its callers would then have another failure to handle.
pub fn build_with_settings(
  files: [File],
  later_files: [Setting],
  must_stay: [Str] = [],
  with_comments: Bool = false,
) -> IgnoreFile fails BadTree | BadSetting | BadPattern uses nothing {
  // A setting is refused just if it's invalid. A tree with valid settings is accepted as in
  // `build`.
  claim (fails BadTree) == not is_tree(files)
  claim (fails BadSetting) == (is_tree(files) and not are_valid(files, later_files))
  claim if is_tree(files)
      and are_valid(files, later_files)
      and must_stay.all(pattern => is_ordinary(pattern)) {
    succeeds
  }

  claim if succeeds { is_right(files, must_stay, with_comments, result) }

  set = SetFolders.new(files, later_files)
  build_for(files, set.tree(), set.fates, must_stay, with_comments)
}

// What both calls promise of their result, whatever is set.
spec fn is_right(files: [File], must_stay: [Str], with_comments: Bool, built: IgnoreFile) -> Bool {
  // Each file gets its mark. This one holds because the call checks it, and would panic.
  agrees(files, built.decisions)
    // The text is just the lines, and each decision is what git makes of them.
    and is_made_of(built.text, built.lines)
    and (every decided in built.decisions { follows_from(built.lines, decided) })
    // The patterns that must stay are all there, unchanged and in order.
    and built.lines.filter(line => line.is_required).map(line => line.text) == must_stay
    // No comment is added unless it's asked for, and then each broad line gets a true one.
    and if with_comments {
      has_true_comments(built.lines, built.decisions)
    } else {
      not built.lines.any(line => is_added_comment(line))
    }
}

fn agrees(files: [File], decisions: [Decision]) -> Bool {
  decisions.size == files.size and every i, file in files {
    decisions[i].path == file.path and decisions[i].fate == file.fate
  }
}

// Whether git would split the text into these lines, with these numbers, and each added line is a
// comment or of a kind that `reading` knows.
spec fn is_made_of(text: [u8], numbered: [Line]) -> Bool {
  parts = text.parts('\n')
  parts.size == numbered.size + 1
    and parts[numbered.size].is_empty()
    and every at, line in numbered {
      line.text == parts[at]
        and line.number == at + 1
        and is_whole_line(line.text)
        and (line.is_required or is_added_comment(line) or reading(line.text) is not none)
    }
}

// Whether git, going down the path, would stop where the decision says, and by its line. This is
// about the lines' text alone, but it leaves open what a line that must stay matches.
spec fn follows_from(numbered: [Line], decided: Decision) -> Bool {
  matched = decided.excluded_folder else decided.path
  is_folder = decided.excluded_folder is not none
  can_be_reached(numbered, matched)
    and can_be_last(numbered, decided.line_number else 0, matched, is_folder)
    and (decided.fate == :ignored) == ignores(numbered, decided.line_number else 0)
    and decided.line_number != 0
    and (not is_folder
      or (decided.fate == :ignored and decided.path.bytes.starts_with(matched.bytes + "/")))
}

// Whether no folder above the path is excluded.
spec fn can_be_reached(numbered: [Line], path: [u8]) -> Bool {
  every at, byte in path {
    byte != '/' or any number in 0..=numbered.size {
      can_be_last(numbered, number, path[..at], true) and not ignores(numbered, number)
    }
  }
}

// Whether this line can match, and no later one has to. The number 0 stands for no line.
spec fn can_be_last(numbered: [Line], number: Int, path: [u8], is_folder: Bool) -> Bool {
  0 <= number <= numbered.size and every at, line in numbered {
    if is_added_comment(line) {
      at + 1 != number
    } else if not line.is_required and at + 1 >= number {
      reading(line.text) is some(meaning) and meaning.matches(path, is_folder) == (at + 1 == number)
    }
  }
}

spec fn ignores(numbered: [Line], number: Int) -> Bool {
  numbered.get(number - 1) is some(line) and not line.text.starts_with("!")
}

// Whether just those of the package's own lines that decide two or more files have a comment added
// directly above them, and it gives the count and the first of those files.
spec fn has_true_comments(numbered: [Line], decisions: [Decision]) -> Bool {
  every at, line in numbered {
    if is_added_comment(line) {
      numbered.get(at + 1) is some(below)
        and not (below.is_required or is_added_comment(below))
        and is_comment_for(line.text, paths_decided_by(decisions, below.number))
    } else if not line.is_required and file_count(paths_decided_by(decisions, line.number)) >= 2 {
      numbered.get(at - 1) is some(above) and is_added_comment(above)
    }
  }
}

spec fn paths_decided_by(decisions: [Decision], number: Int) -> [Text] {
  decisions.filter(decided => decided.line_number == number).map(decided => decided.path)
}

spec fn is_added_comment(line: Line) -> Bool { not line.is_required and line.text.starts_with("#") }
