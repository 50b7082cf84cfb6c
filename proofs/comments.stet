// Why a file still says the same once `commented` has added its comments.

part of ignorefile

// Whether these are the first of the plain lines, in order and with these numbers, and nothing else
// but comments.
spec fn is_spread_out(plain: [Line], numbered: [Line], new_numbers: [Int]) -> Bool {
  new_numbers.size <= plain.size
    and (every at, number in new_numbers {
      1 <= number <= numbered.size
        and numbered[number - 1].text == plain[at].text
        and numbered[number - 1].is_required == plain[at].is_required
        and every earlier in 0..at { new_numbers[earlier] < number }
    })
    and every at, line in numbered {
      line.number == at + 1
        and is_whole_line(line.text)
        and (is_added_comment(line) or new_numbers.has(at + 1))
    }
}

// The number 0 stands for no line.
spec fn new_number(new_numbers: [Int], number: Int) -> Int { new_numbers.get(number - 1) else 0 }

spec fn is_renumbered(before: Decision, after: Decision, new_numbers: [Int]) -> Bool {
  after.path == before.path
    and after.fate == before.fate
    and after.excluded_folder == before.excluded_folder
    and after.line_number != 0
    and (after.line_number else 0) == new_number(new_numbers, before.line_number else 0)
}

proof fn still_reached(plain: [Line], numbered: [Line], new_numbers: [Int], path: [u8]) {
  require is_spread_out(plain, numbered, new_numbers), new_numbers.size == plain.size
  require can_be_reached(plain, path)

  claim can_be_reached(numbered, path)
}

proof fn still_follows(
  plain: [Line],
  numbered: [Line],
  new_numbers: [Int],
  before: Decision,
  after: Decision,
) {
  require is_spread_out(plain, numbered, new_numbers), new_numbers.size == plain.size
  require follows_from(plain, before), is_renumbered(before, after, new_numbers)

  claim follows_from(numbered, after)

  matched = before.excluded_folder else before.path
  still_reached(plain, numbered, new_numbers, matched)
}

// Whether each line so far has the comment that its files call for, and there's no other.
spec fn are_placed(plain: IgnoreFile, numbered: [Line], new_numbers: [Int]) -> Bool {
  (every at, line in numbered {
    if is_added_comment(line) { new_numbers.has(at + 2) }
  })
    and every at, number in new_numbers {
      has_its_comment(numbered, number, paths_decided_by(plain.decisions, at + 1))
    }
}

spec fn has_its_comment(numbered: [Line], number: Int, paths: [Text]) -> Bool {
  line = numbered.get(number - 1) else return false
  if numbered.get(number - 2) is some(above) and is_added_comment(above) {
    not line.is_required and is_comment_for(above.text, paths)
  } else {
    line.is_required or file_count(paths) < 2
  }
}

proof fn same_paths(before: [Decision], after: [Decision], was: Int, now: Int) {
  require before.size == after.size
  require every at, decided in before {
    after[at].path == decided.path
      and (after[at].line_number == now) == (decided.line_number == was)
  }

  claim paths_decided_by(after, now) == paths_decided_by(before, was)

  if before.size > 0 {
    same_paths(before[..before.size - 1], after[..before.size - 1], was, now)
  }
}

proof fn comments_are_true(plain: IgnoreFile, built: IgnoreFile, new_numbers: [Int]) {
  require is_spread_out(plain.lines, built.lines, new_numbers), new_numbers.size == plain.lines.size
  require are_placed(plain, built.lines, new_numbers)
  require not plain.lines.any(line => is_added_comment(line))
  require built.decisions.size == plain.decisions.size
  require every at, before in plain.decisions {
    is_renumbered(before, built.decisions[at], new_numbers)
  }

  claim has_true_comments(built.lines, built.decisions)

  prove every at, number in new_numbers {
    paths_decided_by(built.decisions, number) == paths_decided_by(plain.decisions, at + 1)
  } by {
    same_paths(plain.decisions, built.decisions, at + 1, number)
  }
}
