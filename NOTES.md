# Notes

## Open questions about the spec
- **Which dialect?** The spec doesn't name one. Its rule about excluded folders is git's, so the
  output is one gitignore file for the top of the tree, matched with case.
- **Should it be safe where case is ignored?** It isn't. Git usually ignores case on macOS and
  Windows, and there a line `*.log` also loses a kept `X.LOG`. An option could keep both readings
  exact, at the cost of more lines.
- **May a list ignore files that are added later, unasked?** It may, since only the given tree
  counts. Keeping `a.c` and ignoring three other files gives `/*` and `!/a.c`, so a backup misses
  every new file until the list is built again. The other choice is longer lists with no bare `*`.
- **What if a pattern that must stay contradicts a mark?** The spec asks for both, so the line stays
  and a later line overrules it. The other reading, to refuse the tree, wasn't taken.
- **Where do those patterns go?** After the package's own lines, so that they also hold for files
  that are added later. Only the lines that overrule them come after them.
- **How far must they hold for later files?** Only as far as the shortest list happens to allow:
  - With `!/build/.keep` required and nothing kept in build yet, the list has `/build/`, so that
    exception can never work. `/build/*` would let it.
- **How short is "short"?** The shortest list is too costly to find in general, so it isn't promised.
  Nor is the one with the fewest exceptions: that preference is among the lists that are tried.
  A list whose lines cross each other in several ways can come out a few lines too long.
- **What if git and its manual read a required pattern differently?** It's refused, since a kept
  file could be lost. The other choice, to follow one version of git, wasn't taken.

## Rules that must always hold
1. The file ignores every file that I marked as ignored, and none that I marked as kept.
2. A file that I keep is never inside an excluded folder, so no exception has to reach into one.
3. The patterns that must stay are all there, unchanged and in my order.
4. A real name is never read as a wildcard, a comment or an exception.
5. The same tree gives the same text, in whatever order I list its files.
6. The line that's reported for a file is the one that really decides it.
7. No line is added that could be left out. One that shuts later files out of a folder that was
   brought back doesn't count as such.
8. An exception after the required lines names one file or one folder, by its whole path.
9. A later file that my required patterns would ignore by themselves is still ignored. The one
   allowance is a folder whose files I all keep, if they exclude it or a folder above it. There they
   only hold for a later file if they exclude the file itself, or a new folder that it's in.

## Other rules
- Between lists of one length, the one with fewer exceptions is preferred, and then usually the one
  with narrower lines: `/src/*.o` and not `*.o`, if all those files are in src.
- A line that overrules a required exception names both a place and an extension or a name, as
  `/drafts/*.md` does. It's never `*.md` or `/drafts/*`, even if that's shorter.
- A partly kept folder that's brought back gets a line such as `/out/*`, unless a required line
  whose last name is `*` or `**` already ignores all that's in it, and no required exception follows.
- A file may be listed twice with the same mark, and gets a decision each time.
- A backslash is part of a name, and not a separator. Names aren't normalized, and can't hold a NUL.
- A line feed or a carriage return in a name is written as a set in brackets, with control
  characters in it, since gitignore has no escape for them.
