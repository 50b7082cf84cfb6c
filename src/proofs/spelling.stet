// Why a rule's text is read as the rule.

part of patterns

spec fn only_if(condition: Bool, text: [u8]) -> [u8] {
  if condition { text } else { [] }
}

// The line that Rule.text makes from a body.
spec fn line_from(wanted: Reading, body: [u8]) -> [u8] {
  pattern = body + only_if(wanted.is_for_folders, "/")
  only_if(wanted.is_exception, "!") + start_escape(pattern) + with_last_space_escaped(pattern)
}

spec fn is_head(head: [u8]) -> Bool {
  not (head.has('\n') or head.has(0))
    and (head.is_empty() or (head.starts_with("/") and head.ends_with("/")))
}

proof fn names_are_plain(tree: Tree, folder: Int, group: Int) {
  require 0 <= folder < tree.entries.size, 0 <= group < tree.names.groups.size

  claim not tree.entries[folder].path.has(0)
  claim if tree.names.groups[group].pattern is :extension(text) | :exact(text) {
    not (text.has('/') or text.has(0))
  }
}

proof fn place_reads_back(text: [u8], folder: [u8]) {
  require literal(text) == some(folder), text.is_empty() or text.ends_with("/")

  claim place_of("/" + text) == some(Place { folder, is_any_depth: false })
  claim place_of("/" + text + "**/") == some(Place { folder, is_any_depth: true })

  literal_then(text, "**/")
}

proof fn name_starts_after(head: [u8], last: [u8]) {
  require head.is_empty() or head.ends_with("/"), not last.has('/')

  claim name_start(head + last) == head.size
}

// A line is split where it was joined.
proof fn parts_read_back(wanted: Reading, head: [u8], last: [u8]) {
  require is_head(head),
    last.size > 0,
    not (last.has('/') or last.has('\n') or last.has(0) or last.ends_with("\r"))
  require head.size > 0 or start_escape(last).is_empty()
  require wanted.is_for_folders or not has_bare_space(last)
  require place_of(if last == "**" { head + "**/" } else { head }) == some(wanted.place)
  require name_of(if last == "**" { "*" } else { last }) == some(wanted.name)

  claim reading(
    only_if(wanted.is_exception, "!") + head + last + only_if(wanted.is_for_folders, "/")
  ) == some(wanted)

  pattern = head + last
  unsigned = pattern + only_if(wanted.is_for_folders, "/")
  line = only_if(wanted.is_exception, "!") + unsigned
  name_starts_after(head, last)
  prove is_whole_line(line) and not line.starts_with("#")
  prove line.starts_with("!") == wanted.is_exception
  prove unsigned == if wanted.is_exception { line[1..] } else { line }
  prove unsigned.ends_with("/") == wanted.is_for_folders
  prove pattern[..head.size] == head and pattern[head.size..] == last
}

proof fn everything_reads_back(wanted: Reading, head: [u8]) {
  require is_head(head), head.size > 0, place_of(head + "**/") == some(wanted.place)
  require wanted.name == Name { has_star: true, text: [] }

  claim reading(line_from(wanted, head + "**")) == some(wanted)

  parts_read_back(wanted, head, "**")
}

// Whether this can follow a star, or be a whole name, even at the end of a line.
spec fn is_closed(text: [u8], name: [u8]) -> Bool {
  literal(text) == some(name)
    and not (text.ends_with(" ") and literal(text[..text.size - 1]) is not none)
}

proof fn last_space_reads_back(text: [u8], name: [u8]) {
  require is_spelling(text, name)

  claim is_closed(with_last_space_escaped(text), name)

  if text.ends_with(" ") {
    rest = text[..text.size - 1]
    literal_then(rest, ['\\', ' '])
    literal_then(rest, ['\\'])
  }
}

// The last name of a line, as Rule.text leaves it.
proof fn name_reads_back(wanted: Name, start: [u8], text: [u8]) {
  require literal(text) == some(wanted.text)
  require start == only_if(wanted.has_star, "*")
    or (not wanted.has_star and start == ['\\'] and text.size > 0 and text[0] is '#' | '!' | 0xef)

  claim name_of(start + text) == some(wanted) and start + text != "**"
  claim if is_closed(text, wanted.text) { not has_bare_space(start + text) }
}

proof fn line_reads_back(wanted: Reading, head: [u8], text: [u8]) {
  require is_head(head), place_of(head) == some(wanted.place), is_spelling(text, wanted.name.text)
  require not (wanted.name.text.has('/') or wanted.name.text.has(0))
  require wanted.name.has_star or wanted.name.text.size > 0

  claim reading(line_from(wanted, head + only_if(wanted.name.has_star, "*") + text)) == some(wanted)

  star = only_if(wanted.name.has_star, "*")
  slash = only_if(wanted.is_for_folders, "/")
  pattern = head + star + text + slash
  closed = if wanted.is_for_folders { text } else { with_last_space_escaped(text) }
  start = start_escape(pattern) + star
  prove wanted.name.has_star or text.size > 0
  prove start_escape(pattern).is_empty()
    or (head.is_empty() and star.is_empty() and closed.size > 0 and closed[0] is '#' | '!' | 0xef)
  prove with_last_space_escaped(pattern) == head + star + closed + slash
  prove line_from(wanted, head + star + text)
    == only_if(wanted.is_exception, "!") + head + (start + closed) + slash
  prove not (closed.has('/') or closed.has('\n') or closed.has(0) or closed.ends_with("\r"))
  prove head.size > 0 or start_escape(start + closed).is_empty()
  last_space_reads_back(text, wanted.name.text)
  name_reads_back(wanted.name, start, closed)
  parts_read_back(wanted, head, start + closed)
}

// Each of the four bodies that Rule.text chooses from is read as the rule that it's chosen for.
proof fn bodies_read_back(wanted: Reading, place: [u8], name: [u8]) {
  spec text = name[if wanted.name.has_star { 1 } else { 0 }..]

  require is_head(place), place.size > 0, literal(place[1..]) == some(wanted.place.folder)
  require name.size > 0,
    not wanted.name.has_star or name[0] == '*',
    is_spelling(text, wanted.name.text)
  require not (wanted.name.text.has('/') or wanted.name.text.has(0))

  claim if wanted.place.is_any_depth {
    reading(line_from(wanted, place + "**/" + name)) == some(wanted)
      and (wanted.place.folder.size > 0 or reading(line_from(wanted, name)) == some(wanted))
      and (name != "*" or reading(line_from(wanted, place + "**")) == some(wanted))
  } else {
    reading(line_from(wanted, place + name)) == some(wanted)
  }

  star = only_if(wanted.name.has_star, "*")
  prove name == star + text and place == "/" + place[1..]
  place_reads_back(place[1..], wanted.place.folder)
  if wanted.place.is_any_depth {
    line_reads_back(wanted, place + "**/", text)
    if wanted.place.folder.is_empty() { line_reads_back(wanted, [], text) }
    if name == "*" { everything_reads_back(wanted, place) }
  } else {
    line_reads_back(wanted, place, text)
  }
}
