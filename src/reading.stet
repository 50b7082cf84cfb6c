// What git takes a line to mean, for the kinds of line that the package writes. The claims judge
// the text by this, so it mustn't use the code that writes it. reading.tests compares it with the
// tests' model of git.

import ./escaping { is_whole_line, literal }

pub spec data Reading { is_exception: Bool, is_for_folders: Bool, place: Place, name: Name }

// The folder's path ends with a slash, or is empty for the top of the tree.
pub spec data Place { folder: List<u8>, is_any_depth: Bool }

// After a star, the text only has to be the end of a name.
pub spec data Name { has_star: Bool, text: List<u8> }

// Whether the line matches the file or folder itself, whatever happens to the folders above it.
pub spec fn Reading.matches(self, path: [u8], is_folder: Bool) -> Bool {
  name = path[name_start(path)..]
  (is_folder or not @is_for_folders)
    and path.starts_with(@place.folder)
    and (@place.is_any_depth or not path[@place.folder.size..].has('/'))
    and if @name.has_star { name.ends_with(@name.text) } else { name == @name.text }
}

// Returns none for a comment, a line that git would trim, or one with any other wildcard.
pub spec fn reading(line: [u8]) -> Reading? {
  if not is_whole_line(line) or line.starts_with("#") { return none }

  is_exception = line.starts_with("!")
  unsigned = if is_exception { line[1..] } else { line }
  is_for_folders = unsigned.ends_with("/")
  pattern = if is_for_folders { unsigned[..unsigned.size - 1] } else { unsigned }
  head = pattern[..name_start(pattern)]
  last = pattern[name_start(pattern)..]
  if not is_for_folders and has_bare_space(last) { return none }

  // `/a/**` means `/a/**/*`.
  place = try place_of(if last == "**" { head + "**/" } else { head })
  name = try name_of(if last == "**" { "*" } else { last })
  Reading { is_exception, is_for_folders, place, name }
}

pub spec fn name_start(path: [u8]) -> Int {
  if path.find_last('/') is some(slash) { slash + 1 } else { 0 }
}

// Whether it ends with a space that isn't escaped. If it were, the rest would end in a lone
// backslash, and so couldn't be read.
pub spec fn has_bare_space(last: [u8]) -> Bool {
  last.ends_with(" ") and name_of(last[..last.size - 1]) is not none
}

// Reads what comes before the last name, such as `/a/` or `/a/**/`.
pub spec fn place_of(head: [u8]) -> Place? {
  if head.is_empty() { return Place { folder: [], is_any_depth: true } }
  if not head.starts_with("/") { return none }
  if literal(head[1..]) is some(folder) { return Place { folder, is_any_depth: false } }
  if head.size < 4 or not head.ends_with("/**/") { return none }
  Place { folder: try literal(head[1..head.size - 3]), is_any_depth: true }
}

pub spec fn name_of(last: [u8]) -> Name? {
  has_star = last.starts_with("*")
  Name { has_star, text: try literal(if has_star { last[1..] } else { last }) }
}
