// Why the text and the decisions that `describe` returns agree.

part of ignorefile

spec fn is_numbering(chosen: [lines.Line], numbered: [Line]) -> Bool {
  numbered.size == chosen.size and every at, line in numbered {
    line.number == at + 1
      and line.text == chosen[at].text
      and line.is_required == (chosen[at].rule is none)
  }
}

proof fn same_required(chosen: [lines.Line], numbered: [Line]) {
  require is_numbering(chosen, numbered)

  claim numbered.filter(line => line.is_required).map(line => line.text) == required_texts(chosen)

  if chosen.size > 0 {
    same_required(chosen[..chosen.size - 1], numbered[..chosen.size - 1])
  }
}

// Lines that each end with a line feed can be split apart again.
proof fn lines_split(ended: [[u8]], texts: [[u8]], rest: [u8]) {
  require ended.size == texts.size
  require every at, text in texts { ended[at] == text + "\n" and not text.has('\n') }

  claim (ended.join("") + rest).parts('\n') == texts + rest.parts('\n')
  decreases texts.size

  if texts.size > 0 {
    last = texts.size - 1
    lines_split(ended[..last], texts[..last], texts[last] + ['\n'] + rest)
  }
}

proof fn text_is_lines(marked: Tree, chosen: [lines.Line], numbered: [Line], ended: [Text]) {
  require are_true_to_text(marked, chosen), is_numbering(chosen, numbered)
  require ended.size == chosen.size,
    every at, line in chosen { ended[at] == line.text.bytes + "\n" }

  claim is_made_of(ended.join(""), numbered)

  prove every line in chosen {
    is_whole_line(line.text) and (line.rule is none or reading(line.text) is not none)
  }

  lines_split(ended, chosen.map(line => line.text), [])
}

spec fn number_of(position: Size?) -> Int {
  if position is some(at) { at + 1 } else { 0 }
}

// An entry's verdict comes from the first excluded folder above it, or else from itself.
proof fn verdict_follows(
  marked: Tree,
  chosen: [lines.Line],
  numbered: [Line],
  verdicts: [lines.Verdict],
  id: Int,
) {
  spec verdict = verdicts[id]
  spec matched = marked.entries[verdict.matched]

  require are_true_to_text(marked, chosen), is_numbering(chosen, numbered)
  require verdicts.size == marked.entries.size, root < id < verdicts.size
  require every other in 0..verdicts.size { is_as_in_git(marked, chosen, verdicts, other) }

  claim root < verdict.matched <= id
  claim can_be_reached(numbered, matched.path)
  claim can_be_last(numbered, number_of(verdict.line), matched.path, matched.is_folder)
  claim (verdict.fate == :ignored) == ignores(numbered, number_of(verdict.line))
  claim verdict.matched == id
    or (verdict.fate == :ignored
      and matched.is_folder
      and marked.entries[id].path.bytes.starts_with(matched.path.bytes + "/"))

  decreases id

  parent = marked.entries[id].parent
  prove is_linked(marked.entries, id) and is_as_in_git(marked, chosen, verdicts, id)
  if parent != root { verdict_follows(marked, chosen, numbered, verdicts, parent) }
}
