// The steps that both calls share, from a checked tree to the result.

part of ignorefile

import ./choosing { choose_lines }
import ./lines { apply, are_true_to_text, is_as_in_git, required_texts }
import ./outlook { Outlook }
import ./required { required_lines }
import ./tree { is_linked, root }

fn build_for(
  files: [File],
  take marked: Tree,
  set: Map<Str, Fate>,
  must_stay: [Str],
  with_comments: Bool,
) -> IgnoreFile fails BadPattern {
  proved require every id in marked.file_ids {
    root < id < marked.entries.size and not marked.entries[id].is_folder
  }

  claim if must_stay.all(pattern => is_ordinary(pattern)) { succeeds }
  claim if succeeds { is_right(files, must_stay, with_comments, result) }

  must_stay_lines = required_lines(marked, must_stay)
  outlook = Outlook.new(edit marked, set, must_stay_lines)
  plain = describe(marked, choose_lines(marked, outlook, must_stay_lines))
  built = if with_comments { commented(plain) } else { plain }

  // A wrong ignore file could leave a file out of a backup unnoticed, so a crash is better.
  if not agrees(files, built.decisions) { panic("the chosen lines don't give the marked fates") }

  built
}

fn describe(marked: Tree, chosen: [lines.Line]) -> IgnoreFile {
  proved require are_true_to_text(marked, chosen)
  proved require every id in marked.file_ids {
    root < id < marked.entries.size and not marked.entries[id].is_folder
  }

  claim is_made_of(result.text, result.lines)
  claim every decided in result.decisions { follows_from(result.lines, decided) }
  claim result.lines.filter(line => line.is_required).map(line => line.text)
      == required_texts(chosen) by {
    same_required(chosen, result.lines)
  }

  claim not result.lines.any(line => is_added_comment(line))
  claim every decided in result.decisions { not decided.path.has(0) }

  verdicts = apply(marked, chosen)
  ended = chosen.map(line => "{line.text}\n")
  built = IgnoreFile {
    text: ended.join(""),
    lines: List.filled_by(chosen.size, at => {
      Line { number: at + 1, text: chosen[at].text, is_required: chosen[at].is_required() }
    }),
    decisions: marked.file_ids.map(id => decision(marked, id, verdicts[id])),
  }

  proof text_is_lines(marked, chosen, built.lines, ended)
  prove every at, id in marked.file_ids { follows_from(built.lines, built.decisions[at]) } by {
    verdict_follows(marked, chosen, built.lines, verdicts, id)
  }

  built
}

fn decision(marked: Tree, id: tree.EntryId, verdict: lines.Verdict) -> Decision {
  Decision {
    path: marked.entries[id].path,
    fate: verdict.fate,
    line_number: verdict.line.map(position => position + 1),
    excluded_folder: if verdict.matched == id {
      none
    } else {
      marked.entries[verdict.matched].path
    },
  }
}
