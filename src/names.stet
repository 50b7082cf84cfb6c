// Groups entries by the name patterns that match them, such as `*.js`, `*.min.js` and `app.min.js`.
// Any two of these groups are either apart or one inside the other, which the planner relies on.

// An extension includes its dot.
pub type NamePattern = anything | extension(Str) | exact(Str)

// A position in Names.groups.
pub type GroupId = Size

pub const all_names: GroupId = 0

// The members are positions in the list of names, in rising order.
pub data Group { pattern: NamePattern, members: List<Size> }

// A name's groups, from the widest to the narrowest: all names, its last extension, its last two,
// and the name itself. The name's own group stands in for an extension that it doesn't have.
pub type Lineage = [GroupId; 4]

pub type Names { pub readonly groups: List<Group>, pub readonly lineages: List<Lineage> }

pub fn Names.new(names: [Str]) -> Names {
  var members = Map<NamePattern, List<Size>>(), lineages = List<Lineage>()
  _ = members.position_or_insert(:anything, [])
  for position, name in names {
    var lineage: Lineage = [all_names; 4]
    for level, pattern in patterns_for(name) {
      lineage[level] = members.position_or_insert(pattern, [])
      edit group = members.value_at(lineage[level])
      if group.last() != position { group.push(position) }
    }

    lineages.push(lineage)
  }

  var groups = List<Group>()
  for (pattern, group) in take members.into_list() {
    groups.push(Group { pattern, members: group })
  }

  Names { groups, lineages }
}

// ".env" counts as having an extension, since `*.env` matches it.
fn patterns_for(name: Str) -> [NamePattern; 4] {
  exact = NamePattern.exact(name)
  last_dot = name.bytes.find_last('.') else return [:anything, exact, exact, exact]
  short = NamePattern.extension(name[last_dot..])
  earlier_dot = name.bytes[..last_dot].find_last('.') else return [:anything, short, exact, exact]
  [:anything, short, :extension(name[earlier_dot..]), exact]
}

// Returns how many levels of their lineages all of these names have in common, which is at least 1.
pub fn Names.shared_levels(self, positions: [Size]) -> Int {
  require positions.size > 0

  first = @lineages[positions[0]]
  var levels = first.size
  for position in positions {
    while @lineages[position][levels - 1] != first[levels - 1] { levels -= 1 }
  }

  levels
}
