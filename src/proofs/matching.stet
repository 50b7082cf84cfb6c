// Why a rule matches, by the tree's links and groups, just what its meaning does by paths.

part of patterns

proof fn matches_by_path(rule: Rule, tree: Tree, id: Int) {
  spec folder = rule.pattern.folder
  spec entry = tree.entries[id]

  require folder < tree.entries.size, rule.pattern.group < tree.names.groups.size
  require root < id < tree.entries.size

  claim rule.meaning(tree).matches(entry.path, entry.is_folder)
    == (tree.names.groups[rule.pattern.group].members.any(member => member == id)
      and folder < id < tree.entries[folder].end
      and (rule.pattern.is_any_depth or entry.parent == folder)
      and (entry.is_folder or not rule.is_for_folders))
}
