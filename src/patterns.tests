import glob
import random

import ../tests/samples { marked, odd_names, plain_names, random_files }

fn enclosing_text(list: Str) -> Text {
  files = marked(list)
  tree = Tree.new(files)
  pattern = enclosing(tree, tree.file_ids.sorted())
  Rule { pattern, fate: :ignored, is_for_folders: false }.text(tree)
}

test enclosing_text {
  "-a/b.o"                     => "/a/b.o"
  "-a/b.o -a/c.o"              => "/a/*.o"
  "-a/b.min.js -a/c.min.js"    => "/a/*.min.js"
  "-a/b.min.js -a/c.js -a/.js" => "/a/*.js"
  "-a/b.o -a/c"                => "/a/*"
  "-a/b.o -a/c/d.o"            => "/a/**/*.o"
  "-a/b.o -a/c/b.o"            => "/a/**/b.o"
  "-a/b -a/c/d"                => "/a/**"
  "-a.o -b.o"                  => "/*.o"
  "-a/b.o -c.o"                => "*.o"
  "-a/#b -c/#b"                => `\#b`
}

test "every rule's text matches just the entries that the rule says it does" (seed: u32) {
  var rng = random.new(seed)
  files = random_files(edit rng, if rng.chance(0.5) { plain_names } else { odd_names }, 12)
  tree = Tree.new(files)
  for _ in 0..40 {
    inner = 1 + rng.below(tree.entries.size - 1)
    pattern = Pattern {
      folder: tree.entries[inner].parent,
      is_any_depth: rng.chance(0.5),
      group: tree.names.lineages[1 + rng.below(tree.entries.size - 1)][rng.below(4)],
    }

    fate: Fate = if rng.chance(0.5) { :kept } else { :ignored }
    rule = Rule { pattern, fate, is_for_folders: rng.chance(0.3) }
    read_back = glob.parse_gitignore("{rule.text(tree)}\n")
    matched = rule.matches(tree)
    verdict: glob.IgnoreMatch = if fate == :kept { :included } else { :ignored }
    for id in 1..tree.entries.size {
      entry = tree.entries[id]
      expect read_back.last_match(entry.path, entry.is_folder)
        == if matched.has(id) { verdict } else { :unmatched }
    }
  }
}
