// Places the comments in a finished list. src/comments.stet words them.

part of ignorefile

import ./comments { comment_for }

// Puts a comment above each broad line of the package's own, and numbers the lines again.
fn commented(plain: IgnoreFile) -> IgnoreFile {
  proved require is_made_of(plain.text, plain.lines)
  proved require not plain.lines.any(line => is_added_comment(line))
  proved require every decided in plain.decisions {
    follows_from(plain.lines, decided) and not decided.path.has(0)
  }

  claim is_made_of(result.text, result.lines)
  claim every decided in result.decisions { follows_from(result.lines, decided) }
  claim result.lines.filter(line => line.is_required).map(line => line.text)
    == plain.lines.filter(line => line.is_required).map(line => line.text)
  claim has_true_comments(result.lines, result.decisions)

  paths = paths_by_line(plain)
  var numbered = List<Line>(), new_numbers = List<Int>()
  for at, line in plain.lines {
    invariant new_numbers.size == at and is_spread_out(plain.lines, numbered, new_numbers)
    invariant are_placed(plain, numbered, new_numbers)
    invariant numbered.filter(done => done.is_required).map(done => done.text)
      == plain.lines[..at].filter(done => done.is_required).map(done => done.text)

    if not line.is_required and comment_for(paths[at]) is some(text) {
      numbered.push(Line { number: numbered.size + 1, text, is_required: false })
    }

    numbered.push(Line { ..line, number: numbered.size + 1 })
    new_numbers.push(numbered.size)
  }

  ended = numbered.map(line => "{line.text}\n")
  built = IgnoreFile {
    text: ended.join(""),
    lines: numbered,
    decisions: plain.decisions.map(before => {
      Decision { ..before, line_number: before.line_number.map(number => new_numbers[number - 1]) }
    }),
  }

  proof lines_split(ended, built.lines.map(line => line.text), [])
  prove every at, before in plain.decisions { follows_from(built.lines, built.decisions[at]) } by {
    still_follows(plain.lines, built.lines, new_numbers, before, built.decisions[at])
  }

  proof comments_are_true(plain, built, new_numbers)
  built
}

// Returns, for each line, the paths of the files that it decides.
fn paths_by_line(built: IgnoreFile) -> List<List<Text>> {
  claim result.size == built.lines.size
  claim every at, found in result { found == paths_decided_by(built.decisions, at + 1) }

  var paths = List<List<Text>>.filled(built.lines.size, [])
  for done, decided in built.decisions {
    invariant every at, found in paths {
      found == paths_decided_by(built.decisions[..done], at + 1)
    }

    if decided.line_number is some(number) { paths[number - 1].push(decided.path) }
  }

  paths
}
