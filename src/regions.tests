import random

import ./patterns { Rule }
import ../tests/samples { plain_names, random_files }

fn entries_in(regions: [Region], id: RegionId) -> List<EntryId> {
  match regions[id].contents {
    :alike(ids) => ids
    :mixed(splits) => splits[0].flat_map(part => entries_in(regions, part)).sorted()
  }
}

test "a region is all that its pattern matches, and each split divides it" (
  seed: u32,
  style: Style,
) {
  var rng = random.new(seed)
  files = random_files(edit rng, plain_names, 30)
  tree = Tree.new(files)
  goals = tree.file_ids.sorted()
  regions = divide(tree, goals, style)
  expect entries_in(regions, 0) == goals
  for id, region in regions {
    inside = entries_in(regions, id)
    rule = Rule { pattern: region.pattern, fate: :ignored, is_for_folders: false }
    expect inside == rule.matches(tree).filter(matched => goals.has(matched))
    expect inside.size == region.size

    :mixed(splits) = region.contents else continue
    for split in splits {
      expect split.size >= 2
      expect split.flat_map(part => entries_in(regions, part)).sorted() == inside
    }
  }
}
