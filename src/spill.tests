import random

import ../tests/model
import ../tests/samples { marked }

// Returns what spills into the folder a/b from some rules, each of which is a folder, a fate and a
// level of the name x.min.js: `*`, `*.js` or `*.min.js`.
fn files_in_b(rules: [(EntryId, Fate, Int)]) -> Fate? {
  files = marked("+a/b/x.min.js +c/1")
  tree = Tree.new(files)
  lines = rules.map(((folder, fate, level)) => {
    pattern = Pattern { folder, is_any_depth: true, group: tree.names.lineages[3][level] }
    Line.of_rule(tree, Rule { pattern, fate, is_for_folders: false })
  })

  Spill.new(tree, tree.has_files(), lines).into(2).below().files
}

test "only a rule from a folder above spills" {
  expect files_in_b([]) == :kept
  expect files_in_b([(4, :ignored, 0)]) == :kept
  expect files_in_b([(each(root, 1), :ignored, 0)]) == :ignored
  expect files_in_b([(each(root, 1), :ignored, 1)]) is none
}

test "a later rule undoes an earlier one if it's at least as wide" {
  expect files_in_b([(root, :ignored, 1), (1, :kept, each(0, 1))]) == :kept
  expect files_in_b([(root, :ignored, 1), (1, :kept, 2)]) is none
  expect files_in_b([(1, :kept, 1), (root, :ignored, 0)]) == :ignored
  expect files_in_b([(root, :ignored, 0), (1, :kept, 1)]) is none
}

// Returns the fate that the lines give every one of these names in a folder, if they all get one.
fn one_fate(lines: [Line], folder: Str, names: [Text], is_folder: Bool) -> Fate? {
  texts = lines.map(line => line.text[..])
  ignored = names.count(name => model.excludes(texts, "{folder}/{name}", is_folder))
  if ignored == 0 { Fate.kept } else if ignored == names.size { Fate.ignored } else { none }
}

test "what spills into a folder is what the model makes of each new name there" (seed: u32) {
  var rng = random.new(seed)
  known: List<Text> = ["x", "y", "x.js", "y.js", "x.min.js", "y.min.js", "x.c"]
  taken = known.filter(name => name == "x" or rng.chance(0.5))
  files = marked((known + taken.map(name => "a/b/{name}")).join(" "))
  tree = Tree.new(files)
  lines = List.filled_by(rng.below(8), _ => {
    group = tree.names.lineages[tree.file_ids[rng.below(known.size)]][rng.below(4)]
    pattern = Pattern { folder: rng.below(2), is_any_depth: true, group }
    Line.of_rule(tree, Rule {
      pattern,
      fate: Fate.all[rng.below(2)],
      is_for_folders: rng.chance(0.2),
    })
  })

  has_files = tree.has_files()
  spill = Spill.new(tree, has_files, lines)
  spilled = spill.into(2)
  names = known + ["new", "new.js", "new.min.js", "new.c"]
  free = names.filter(name => not taken.has(name))
  expect spilled.below() == Effect {
    files: one_fate(lines, "a/b/new", names, false),
    folders: one_fate(lines, "a/b/new", names, true),
  }

  expect spill.directly_in(2, spilled) == Effect {
    files: one_fate(lines, "a/b", free, false),
    folders: one_fate(lines, "a/b", free, true),
  }
}
