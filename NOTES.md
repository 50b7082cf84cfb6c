# Notes

## Open questions about the spec
- **Which dialect?** The spec doesn't name one. Its rule about excluded folders is git's, so the
  output is one gitignore file for the top of the tree, matched with case.
- **What if a pattern that must stay contradicts a mark?** The spec asks for both, so the line stays
  and a later line overrules it. The other reading, to refuse the tree, wasn't taken.
- **Where do those patterns go?** After the package's own lines, so that they also hold for files
  that are added later. Only the lines that overrule them come after them.
- **How short is "short"?** The shortest list is too costly to find in general, so it isn't promised.

## Rules that must always hold
1. The file ignores every file that I marked as ignored, and none that I marked as kept.
2. A file that I keep is never inside an excluded folder, so no exception has to reach into one.
3. The patterns that must stay are all there, unchanged and in my order.
4. A real name is never read as a wildcard, a comment or an exception.
5. The same tree gives the same text, in whatever order I list its files.
6. The line that's reported for a file is the one that really decides it.
7. No line is added that could be left out.
