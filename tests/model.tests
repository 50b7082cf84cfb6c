// A slow, plain reading of an ignore file's text, which shares no code with the package.

import glob
import ignorefile { Decision, Fate, File }

// Walks down to each file as git does, and stops at the first folder that's excluded.
pub fn decisions(lines: [Str], files: [File]) -> List<Decision> {
  // The blank first line keeps a byte order mark from being dropped.
  rules = lines.map(line => glob.parse_gitignore("\n{line}\n"))
  files.map(file => decide(rules, file.path))
}

fn decide(rules: [glob.Gitignore], path: Str) -> Decision {
  for at, byte in path.bytes {
    if byte == '/' and last_match(rules, path[..at], true) is (:ignored, line_number) {
      return Decision { path, fate: :ignored, line_number, excluded_folder: path[..at] }
    }
  }

  (fate, line_number) = last_match(rules, path, false)
  Decision { path, fate, line_number, excluded_folder: none }
}

fn last_match(rules: [glob.Gitignore], path: Str, is_folder: Bool) -> (Fate, Int?) {
  for at, rule in reverse rules {
    match rule.last_match(path, is_folder) {
      :ignored => return (:ignored, at + 1)
      :included => return (:kept, at + 1)
      :unmatched => {}
    }
  }

  (:kept, none)
}
