# Notes

## Rules that must always hold
1. Whatever is required or set, the list ignores every file that I marked as ignored, and none that
   I marked as kept. A kept file is never inside an excluded folder, so no exception has to reach
   into one.
2. The patterns that must stay are all there, unchanged and in my order.
3. A real name is never read as a wildcard, a comment or an exception.
4. The same tree and settings give the same text, in whatever order I list them, and however often.
   A setting that only repeats what the settings above it give adds no line.
5. The line that's reported for a file is the one that really decides it.
6. No line is added that could be left out. One that shuts later files out of a folder that was
   brought back doesn't count as such, and nor does a comment or a line that a setting needs. A
   setting's line may also stay when intricate required patterns already do its job.
7. A later file that my required patterns would ignore by themselves is still ignored, so an
   exception after them names one file or one folder, by its whole path. The one allowance is a
   folder whose files I all keep, if they exclude it or a folder above it. There they only hold for
   a later file if they exclude the file itself, or a new folder that it's in.
8. Any other later file is kept or ignored as the nearest setting above it says.
   - Below a setting, a folder that has files, all ignored, counts as set to ignore unless it has a
     setting of its own.
   - Under a setting to ignore, a file whose last matching required line is an exception is kept if
     its folder is the top or has a kept file at any depth, and may go either way elsewhere.
   - A file that no setting reaches is kept, so long as every file that I ignore is under a setting.
9. Comments are only added if I ask, and change neither the patterns nor their order. Each gives the
   true count for the line below it, and an example that this line really decides. It has no line
   feed or carriage return in it.

## Other rules
- Between lists that are otherwise as good, the one with narrower lines is usually preferred:
  `/src/*.o` and not `*.o`, if all those files are in src.
- A line that overrules a required exception names both a place and an extension or a name, as
  `/drafts/*.md` does. It's never `*.md` or `/drafts/*`, even if that's shorter.
- A partly kept folder that's brought back gets a line such as `/out/*`, unless a required line
  whose last name is just `*` or `**` already ignores all of it, with no required exception after
  that. `/out/***` doesn't count, and nor does a line with spaces at its end. One may also be missed
  if a later required line, such as `out/?*`, matches all that's in the folder today.
- For a setting, any required pattern whose last name is all stars counts as matching every later
  name in a folder, and no other does. So `/tmp/*` and `tmp/***` make a setting's `/tmp/` needless,
  but `/tmp/?*` doesn't, and nor does `/tmp/*` if it's followed by `!a` and then `a`.
- If a/b is set to ignore, the line is `/a/b/` and not `/a/`, unless a has an ignored file that no
  setting reaches. The lines for set folders follow those for such files.
- Set folders never count toward a wider line that ignores, even if that makes the list longer:
  `*.o`, `/Downloads/` and `/Trash/`, where `/*/` and `/a.o` would also give today's files their
  marks. A wider line for other files may still cover one. Those that stay open may share an
  exception, such as `!/*/` after a `/*` for other files.
- If a call has more than one fault, a bad tree is reported first, and then a bad setting.
- A file may be listed twice with the same mark, and gets a decision each time. A comment counts it
  once.
- Names aren't normalized, and can't hold a NUL.
- In a pattern, a line feed in a name is written as a set in brackets, with control characters in
  it, since gitignore has no escape for it. That's so even in an exception that names one file. The
  set matches no other character, though it does match some bytes that are never in UTF-8.
- A required pattern with `[:space:]` is only refused if a name in the tree has a vertical tab or a
  form feed, since git and its manual differ on just those.
- A setting's folder is a path, and never a pattern.
- A comment counts the files that its line keeps or ignores, including those in a folder that it
  excludes. Its example is the first of their paths, byte by byte, with no escapes for wildcards. A
  line feed there is written as `\n` and a carriage return as `\r`, which looks the same as a name
  with a backslash and that letter. An added comment isn't marked as required.
