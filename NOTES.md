# Notes

## Open questions about the spec
- May set folders that stay open share an exception? A set folder is never to count toward a line
  that reaches outside it, which I took to mean a line that ignores. So after a `/*` for other
  files, they may still share `!/*/`. An exception for each would shut out every new folder.
- Should a pattern avoid a raw carriage return, as a comment does? One that names a file with it has
  `[`, the character itself and `]`. Git reads that correctly. A tool that ends lines there doesn't
  match that file, and reads a stray pattern that starts with `]`.

The owner has decided these:
- The output is one gitignore file for the top of the tree, matched with case.
- Where no setting reaches, the package's own lines, a bare `*` among them, may match later files.
- The required lines follow the package's own, and a mark overrules them.
- A folder with no kept file may be excluded, even though a required exception then can't bring in a
  later file there. That's unless a setting keeps later files in it.
- Neither the shortest list nor the fewest exceptions is promised.
- A required pattern that git and its manual read differently is refused.
- Under a setting to ignore, a required exception keeps a later file when the file's own folder is
  the top, or has a kept file somewhere below it.
- Nothing is promised where a file replaces a folder, or a folder replaces a file.

## Rules that must always hold
1. The file ignores every file that I marked as ignored, and none that I marked as kept.
2. A file that I keep is never inside an excluded folder, so no exception has to reach into one.
3. The patterns that must stay are all there, unchanged and in my order.
4. A real name is never read as a wildcard, a comment or an exception.
5. The same tree and settings give the same text, in whatever order I list them, and however often.
6. The line that's reported for a file is the one that really decides it.
7. No line is added that could be left out. One that shuts later files out of a folder that was
   brought back doesn't count as such, and nor does a comment or a line that a setting needs. A
   setting's line may also stay when intricate required patterns already do its job.
8. An exception after the required lines names one file or one folder, by its whole path.
9. A later file that my required patterns would ignore by themselves is still ignored. The one
   allowance is a folder whose files I all keep, if they exclude it or a folder above it. There they
   only hold for a later file if they exclude the file itself, or a new folder that it's in.
10. Any other later file is kept or ignored as the nearest setting above it says. Below a setting, a
    folder that has files, all ignored, counts as set to ignore unless it has a setting of its own.
    Under a setting to ignore, a file whose last matching required line is an exception is kept if
    its folder is the top or has a kept file at any depth, and may go either way elsewhere.
11. A setting never changes the fate of a file that's in the tree, and one that only repeats what
    the settings above it give adds no line.
12. Each comment that the package adds gives the true count for the line below it, and an example
    that this line really decides. It has no line feed or carriage return in it.
13. If I don't ask for comments, none is added. If I do, I get the same patterns in the same order.
14. If every file that I ignore is under a setting, a later file that no setting reaches is ignored
    only if my required patterns would ignore it.

## Other rules
- Between lists of one length, the one with fewer exceptions is preferred, and then usually the one
  with narrower lines: `/src/*.o` and not `*.o`, if all those files are in src.
- A line that overrules a required exception names both a place and an extension or a name, as
  `/drafts/*.md` does. It's never `*.md` or `/drafts/*`, even if that's shorter.
- A partly kept folder that's brought back gets a line such as `/out/*`, unless a required line
  whose last name is `*` or `**` already ignores all of it, with no required exception after that.
- A folder that comes back whole still needs a line for each file in it that a required pattern
  matches itself. So `vendor/**` costs a line for each kept file, where `vendor/` doesn't.
- If a/b is set to ignore, the line is `/a/b/` and not `/a/`, unless a has an ignored file that no
  setting reaches. The lines for set folders follow those for such files.
- A list may be longer so that set folders don't count toward a wider line: `*.o`, `/Downloads/` and
  `/Trash/`, where `/*/` and `/a.o` would also give today's files their marks.
- Only a required pattern whose last name is all stars counts as matching every later name in a
  folder. So `/tmp/*` makes a setting's `/tmp/` needless, but `/tmp/?*` doesn't, and nor does
  `/tmp/*` if it's followed by `!a` and then `a`.
- If a call has more than one fault, a bad tree is reported first, and then a bad setting.
- A file may be listed twice with the same mark, and gets a decision each time. A comment counts it
  once.
- A backslash is part of a name, and not a separator. Names aren't normalized, and can't hold a NUL.
- In a pattern, a line feed or a carriage return in a name is written as a set in brackets, with
  control characters in it, since gitignore has no escape for them. That's so even in an exception
  that names one file. The set matches no other character, though the line feed's does match some
  bytes that are never in UTF-8.
