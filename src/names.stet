// Groups entries by the name patterns that match them, such as `*.js`, `*.min.js` and `app.min.js`.
// Any two of these groups are either apart or one inside the other, which the planner relies on.

// An extension includes its dot.
pub type NamePattern = anything | extension(Str) | exact(Str)

// A position in Names.groups.
pub type GroupId = Size

pub const all_names: GroupId = 0

// The members are positions in the list of names, in rising order.
pub data Group { pattern: NamePattern, members: List<Size> }

// A name's groups, from the widest to the narrowest: all names, its last extension, its last two,
// and the name itself. The name's own group stands in for an extension that it doesn't have.
pub type Lineage = [GroupId; 4]

pub type Names { pub readonly groups: List<Group>, pub readonly lineages: List<Lineage> }

pub fn Names.new(names: [Str]) -> Names {
  claim result.are_groups_of(names)

  var members = Map<NamePattern, List<Size>>(), lineages = List<Lineage>()
  _ = members.position_or_insert(:anything, [])
  for position, name in names {
    invariant members.size > 0 and members.key_at(all_names) == :anything
    invariant every pattern, group in members {
      is_offered(pattern) and is_group(pattern, group, names, position)
    }

    invariant every pattern: NamePattern {
      if is_offered(pattern) and not members.has(pattern) {
        every earlier in 0..position { not pattern.fits(names[earlier]) }
      }
    }

    var lineage: Lineage = [all_names; 4]
    patterns = patterns_for(name)
    for level, pattern in patterns {
      invariant members.size > 0 and members.key_at(all_names) == :anything
      invariant every other, group in members {
        is_offered(other)
          and is_group(
            other,
            group,
            names,
            if patterns[..level].has(other) { position + 1 } else { position },
          )
      }

      invariant every other: NamePattern {
        if is_offered(other) and not members.has(other) {
          every earlier in 0..position { not other.fits(names[earlier]) }
        }
      }

      lineage[level] = members.position_or_insert(pattern, [])
      edit group = members.value_at(lineage[level])
      if group.last() != position { group.push(position) }
    }

    lineages.push(lineage)
  }

  var groups = List<Group>()
  for (pattern, group) in take members.into_list() {
    groups.push(Group { pattern, members: group })
  }

  Names { groups, lineages }
}

// Whether the names that end this way make a group, if there are any.
pub fn is_extension(ending: Str) -> Bool { patterns_for(ending).has(:extension(ending)) }

// ".env" counts as having an extension, since `*.env` matches it.
fn patterns_for(name: Str) -> [NamePattern; 4] {
  claim every pattern in result { is_offered(pattern) and pattern.fits(name) }
  claim every pattern: NamePattern {
    if is_offered(pattern) and pattern.fits(name) { result.has(pattern) }
  }

  exact = NamePattern.exact(name)
  last_dot = name.bytes.find_last('.') else return [:anything, exact, exact, exact]
  short = NamePattern.extension(name[last_dot..])
  earlier_dot = name.bytes[..last_dot].find_last('.') else return [:anything, short, exact, exact]
  [:anything, short, :extension(name[earlier_dot..]), exact]
}

// Returns how many levels of their lineages all of these names have in common, which is at least 1.
pub fn Names.shared_levels(self, positions: [Size]) -> Int {
  require positions.size > 0

  first = @lineages[positions[0]]
  var levels = first.size
  for position in positions {
    while @lineages[position][levels - 1] != first[levels - 1] { levels -= 1 }
  }

  levels
}

// Returns a group, after the wider ones that it's inside.
pub fn Names.enclosing_groups(self, group: GroupId) -> [GroupId] {
  lineage = @lineages[@groups[group].members[0]][..]
  lineage[..=lineage.find(group) else panic("a name's lineage has each of its groups")]
}

pub spec fn NamePattern.fits(self, name: [u8]) -> Bool {
  match self {
    :anything => true
    :extension(extension) => name.ends_with(extension)
    :exact(whole) => name == whole
  }
}

pub spec fn Names.are_groups_of(self, names: [Str]) -> Bool {
  @groups.size > 0
    and @groups[all_names].pattern == :anything
    and every group in @groups { is_group(group.pattern, group.members, names, names.size) }
}

// Whether the members are just those of the first `count` names that fit the pattern, in order.
pub spec fn is_group(pattern: NamePattern, members: [Size], names: [Str], count: Int) -> Bool {
  count <= names.size
    and (pattern == :anything or members.size > 0)
    and (every later in 0..members.size {
      every earlier in 0..later { members[earlier] < members[later] }
    })
    and (every member in members { member < count and pattern.fits(names[member]) })
    and every position in 0..count {
      if pattern.fits(names[position]) { members.any(member => member == position) }
    }
}

// An extension only gets a group if it starts with a dot, and has at most one more.
spec fn is_offered(pattern: NamePattern) -> Bool {
  :extension(extension) = pattern else return true
  extension.bytes.starts_with(".") and every later in 1..extension.size {
    every earlier in 1..later { extension[earlier] != '.' or extension[later] != '.' }
  }
}
