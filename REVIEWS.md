# Reviews

## 2027-01-08, at eb09f11
I found two bugs, both of time, and no wrong answer or panic.

### What I tried
All of it went through a caller that isn't committed.
- About 300,000 random trees with awkward names, required patterns, settings and comments, against
  git 2.39. Fates, line numbers, comments and later files were all as promised. Shuffling or
  repeating the files never changed the text, and asking for comments never changed the patterns.
- Leaving out each added line, on most of those trees that had no settings, and on 23,000 small ones
  with settings and plain required patterns. None was needless.
- 400 trees marked by a hidden list of up to six patterns. No answer was longer than that list.
- 100,000 files in several shapes, 2,000 nested folders, patterns with many stars, and saved lists
  passed back as `must_stay`.

### Bugs
**1. Passing a saved list back takes minutes if names start with `[`.**
- Input: the files `v/[HD] clip K.mkv`, for K from 0 to 99,999, ignored if K is odd. `build(files)`
  returns 50,000 lines such as `/v/\[HD] clip 1.mkv`, in 0.3 s. Then call
  `build(files, those lines)`.
- Right answer: the same text, in about a second. README.md says that a long saved list is fine as
  `must_stay`, and only warns of patterns that start with a wildcard. These have no wildcard at all.
  With `(HD)` in place of `[HD]`, the second call takes 0.1 s.
- What it did: it returned the right text after 112 s. 10,000 files took 0.6 s, 20,000 took 2.4 s
  and 40,000 took 9.8 s.
- One such folder above plain names is enough, as in a Next.js app. With `app/[locale]/pK/fK-J.js`,
  for K below 10,000 and J below 10, ignored if J is odd, the second call took 91 s. With `locale`
  it took 0.1 s.
- `music/[YEAR] Album K/0J Track.flac`, with as many files marked at random, hadn't returned when I
  stopped it at 150 s, with or without a setting for the top.

**2. Settings make a call 25 times slower or more, if the tree has copies of a folder.** This is the
lesser one, since it takes thousands of settings to hurt.
- Input: `a/IMG_K.jpg`, `b/IMG_K.jpg` and `c/IMG_K.jpg`, for K below 33,000, ignored if K is odd.
  Add a kept file `uN/a.txt` for each N below 1,000, and set each `uN` to keep.
- Right answer: about 0.4 s. The same files take 0.2 s with no settings, and README.md says "up to
  twice that with 1,000 settings".
- What it did: it took 5.1 s. With 10,000 such folders and settings it took 47 s, against 0.2 s.

### For the owner to decide
README.md or NOTES.md names each of these gaps. I tried them, and each could hurt a user.
- **Case.** With a.log and b.log ignored and X.LOG kept, the list is `/*.log`. Where git ignores
  case, as it usually does on macOS and Windows, that drops a file that was ticked to keep.
- **Later files, with no setting.** With a, b and c ignored and k kept, the list is `/*` and `!/k`.
  A backup that uses it leaves out every new file, with no warning.
- **A required pattern beats a setting.** With `out/` required, out/k kept, out/b ignored and out
  set to keep, the list has `/out/*`. So the setting does nothing, and the caller isn't told.
- **Old comments.** Pass back `# 2 files, such as o/gone` and `/o/`, for a tree with o/a, o/b and
  o/c ignored, and ask for comments. The old one stays, with a wrong count and a file that's gone,
  and it looks just like a new one.
