// Chooses the lines of an ignore file. It has six parts, in this order:
// 1. The lines for whatever the required ones leave undecided, where no setting reaches.
// 2. The same where a setting does reach, which come second so that they can undo the first there.
// 3. The required lines, which come late so that they also hold for files that are added later.
// 4. The lines that reopen folders which the required lines exclude, but which are partly kept.
// 5. Corrections, for the other entries whose marks contradict the required lines.
// 6. The same for the set folders with nothing to keep, each of which is named by itself.

import ./contest { best_draft }
import ./corrections { with_corrections }
import ./lines { Draft, Line, are_true_to_text, required_texts }
import ./outlook { Outlook }
import ./reopening { reopening_lines }
import ./setting_lines { with_lines_for_settings }
import ./tree { Tree }

pub fn choose_lines(tree: Tree, outlook: Outlook, required: [Line]) -> List<Line> {
  claim required_texts(result) == required_texts(required)
  claim if are_true_to_text(tree, required) { are_true_to_text(tree, result) }

  reopened = Draft.of_ending(required + reopening_lines(tree, required))
  ending = with_corrections(tree, outlook, reopened)
  with_lines_for_settings(tree, outlook, best_draft(tree, outlook, ending))
}
