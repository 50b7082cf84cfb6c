// Chooses the lines of an ignore file.

import ./lines { Line }
import ./patterns { Rule, enclosing }
import ./tree { Tree, root }

// Returns a line for each ignored file, or for each whole folder of them.
pub fn choose_lines(tree: Tree) -> List<Line> {
  var chosen = List<Line>(), id = root + 1
  while id < tree.entries.size {
    entry = tree.entries[id]
    if entry.wanted == :ignored {
      rule = Rule {
        pattern: enclosing(tree, [id]),
        fate: :ignored,
        is_for_folders: entry.is_folder,
      }

      chosen.push(Line.of_rule(tree, rule))
      id = entry.end
    } else {
      id += 1
    }
  }

  chosen
}
