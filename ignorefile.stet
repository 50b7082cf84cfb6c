// Writes a short gitignore file that excludes exactly the chosen files of a directory tree.

pub module

import ./src/tree

pub type Fate = tree.Fate
pub type File = tree.File
pub type BadTree = tree.BadTree
