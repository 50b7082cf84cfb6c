// Why the text and the decisions that `describe` returns agree.

part of ignorefile

spec fn is_numbering(chosen: [lines.Line], numbered: [Line]) -> Bool {
  numbered.size == chosen.size and every at, line in numbered {
    line.number == at + 1
      and line.text == chosen[at].text
      and line.is_required == (chosen[at].rule is none)
  }
}

proof fn same_required(chosen: [lines.Line], numbered: [Line]) {
  require is_numbering(chosen, numbered)

  claim numbered.filter(line => line.is_required).map(line => line.text) == required_texts(chosen)

  if chosen.size > 0 {
    same_required(chosen[..chosen.size - 1], numbered[..chosen.size - 1])
  }
}

// Lines that each end with a line feed can be split apart again.
proof fn lines_split(ended: [[u8]], texts: [[u8]], rest: [u8]) {
  require ended.size == texts.size
  require every at, text in texts { ended[at] == text + "\n" and not text.has('\n') }

  claim (ended.join("") + rest).parts('\n') == texts + rest.parts('\n')
  decreases texts.size

  if texts.size > 0 {
    last = texts.size - 1
    lines_split(ended[..last], texts[..last], texts[last] + ['\n'] + rest)
    parts_join(texts[last], '\n', rest)
    prove ended.join("") + rest == ended[..last].join("") + (texts[last] + ['\n'] + rest)
  }
}

proof fn text_is_lines(marked: Tree, chosen: [lines.Line], numbered: [Line], ended: [Text]) {
  require are_true_to_text(marked, chosen), is_numbering(chosen, numbered)
  require ended.size == chosen.size,
    every at, line in chosen { ended[at] == line.text.bytes + "\n" }

  claim is_made_of(ended.join(""), numbered)

  prove every line in chosen {
    is_whole_line(line.text) and (line.rule is none or reading(line.text) is not none)
  } by {
    unfold is_true_to_text(marked, line)
  }

  lines_split(ended, chosen.map(line => line.text), [])
}

spec fn number_of(position: Size?) -> Int {
  if position is some(at) { at + 1 } else { 0 }
}

// The last line to have an entry among its matches is the last whose text matches it.
proof fn last_by_text(marked: Tree, chosen: [lines.Line], numbered: [Line], id: Int, last: Size?) {
  require are_true_to_text(marked, chosen), is_numbering(chosen, numbered)
  require root < id < marked.entries.size, is_last_match(chosen, id, last)

  claim can_be_last(
    numbered,
    number_of(last),
    marked.entries[id].path,
    marked.entries[id].is_folder,
  )
  claim ignores(numbered, number_of(last)) == (last is some(at) and chosen[at].fate == :ignored)

  entry = marked.entries[id]
  prove every line in chosen {
    (line.fate == :kept) == line.text.starts_with("!")
      and (line.rule is none
        or (reading(line.text) is some(meaning)
          and meaning.matches(entry.path, entry.is_folder)
            == line.matches.any(matched => matched == id)))
  } by {
    unfold is_true_to_text(marked, line)
  }
}

proof fn one_level_down(numbered: [Line], folder: [u8], name: [u8], number: Int) {
  require can_be_reached(numbered, folder), not name.has('/')
  require can_be_last(numbered, number, folder, true), not ignores(numbered, number)

  claim can_be_reached(numbered, folder + "/" + name)

  path = folder + "/" + name
  prove every at, byte in path {
    byte != '/' or any n in 0..=numbered.size {
      can_be_last(numbered, n, path[..at], true) and not ignores(numbered, n)
    }
  } by {
    if at < folder.size {
      prove path[..at] == folder[..at] and byte == folder[at]
    } else if at == folder.size {
      prove path[..at] == folder
    } else {
      prove byte == name[at - folder.size - 1]
    }
  }
}

// An entry's verdict comes from the first excluded folder above it, or else from itself.
proof fn verdict_follows(
  marked: Tree,
  chosen: [lines.Line],
  numbered: [Line],
  verdicts: [lines.Verdict],
  id: Int,
) {
  spec verdict = verdicts[id]
  spec matched = marked.entries[verdict.matched]

  require are_true_to_text(marked, chosen), is_numbering(chosen, numbered)
  require verdicts.size == marked.entries.size, root < id < verdicts.size
  require every other in 0..verdicts.size { is_as_in_git(marked, chosen, verdicts, other) }

  claim root < verdict.matched <= id
  claim can_be_reached(numbered, matched.path)
  claim can_be_last(numbered, number_of(verdict.line), matched.path, matched.is_folder)
  claim (verdict.fate == :ignored) == ignores(numbered, number_of(verdict.line))
  claim verdict.matched == id
    or (verdict.fate == :ignored
      and matched.is_folder
      and marked.entries[id].path.bytes.starts_with(matched.path.bytes + "/"))

  decreases id

  parent = marked.entries[id].parent
  prove is_linked(marked.entries, id) and is_as_in_git(marked, chosen, verdicts, id)
  if parent == root {
    prove is_as_in_git(marked, chosen, verdicts, root)
    if verdicts[root].line is some(at) { prove is_true_to_text(marked, chosen[at]) }
    prove verdicts[root].fate == :kept
    prove can_be_reached(numbered, marked.entries[id].path)
  } else {
    verdict_follows(marked, chosen, numbered, verdicts, parent)
    if verdicts[parent].fate == :kept {
      one_level_down(
        numbered,
        marked.entries[parent].path,
        marked.entries[id].name,
        number_of(verdicts[parent].line),
      )
    }
  }

  if verdicts[parent].fate == :kept { last_by_text(marked, chosen, numbered, id, verdict.line) }
}
