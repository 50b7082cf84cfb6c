// Reads the caller's settings, which say what happens to files that are added to a folder later.

import ./tree { Fate, File, is_plain, is_plain_path }

// The folder is a path such as "mail/inbox", or is empty for the top of the tree. It needn't exist.
pub data Setting { folder: Text, later: Fate }

// Why a setting is refused. Each case holds the setting's folder.
pub type BadSetting = bad_folder(Text) | set_both_ways(Text) | blocked_by_file(Text)

BadSetting is Shown {
  fn text(self) -> Text {
    match self {
      :bad_folder(folder) => "\"{folder}\" isn't a plain relative path, such as \"mail/inbox\""
      :set_both_ways(folder) => "\"{folder}\" is set both to keep and to ignore later files"
      :blocked_by_file(folder) => "\"{folder}\" is a file in the tree, or is below one"
    }
  }
}

// Returns what each folder is set to.
pub fn by_folder(files: [File], settings: [Setting]) -> Map<Str, Fate> fails BadSetting {
  from settings

  claim succeeds == are_valid(files, settings)
  claim if succeeds {
    every setting in settings { result.get(setting.folder) == some(setting.later) }
  }

  paths = Set<Str>.of(files.map(file => file.path[..]))
  var found = Map<Str, Fate>()
  for setting in settings {
    folder = setting.folder[..]
    if not (folder.is_empty() or is_plain_path(folder)) { fail :bad_folder(folder) }
    if is_blocked(folder, paths) { fail :blocked_by_file(folder) }
    if found.get_or_insert(folder, setting.later) != setting.later { fail :set_both_ways(folder) }
  }

  found
}

fn is_blocked(folder: Str, files: Set<Str>) -> Bool {
  files.has(folder) or any at, byte in folder.bytes { byte == '/' and files.has(folder[..at]) }
}

// Whether each folder is the top or a plain path, is set one way, and isn't a file or below one.
pub spec fn are_valid(files: [File], settings: [Setting]) -> Bool {
  every setting in settings {
    (setting.folder.is_empty() or is_plain(setting.folder))
      and (every other in settings {
        other.folder != setting.folder or other.later == setting.later
      })
      and every file in files {
        file.path != setting.folder and not setting.folder.bytes.starts_with(file.path.bytes + "/")
      }
  }
}
