# Reviews

## 2027-01-08, at eb09f11
I found two bugs, both of time, and no wrong answer or panic.

### What I tried
All of it went through a caller that isn't committed.
- About 300,000 random trees with awkward names, required patterns, settings and comments, against
  git 2.39. Fates, line numbers, comments and later files were all as promised. Shuffling or
  repeating the files never changed the text, and asking for comments never changed the patterns.
- Leaving out each added line, on most of those trees that had no settings, and on 23,000 small ones
  with settings and plain required patterns. None was needless.
- 400 trees marked by a hidden list of up to six patterns. No answer was longer than that list.
- 100,000 files in several shapes, 2,000 nested folders, patterns with many stars, and saved lists
  passed back as `must_stay`.

### Bugs
**1. Passing a saved list back takes minutes if names start with `[`.**
- Input: the files `v/[HD] clip K.mkv`, for K from 0 to 99,999, ignored if K is odd. `build(files)`
  returns 50,000 lines such as `/v/\[HD] clip 1.mkv`, in 0.3 s. Then call
  `build(files, those lines)`.
- Right answer: the same text, in about a second. README.md says that a long saved list is fine as
  `must_stay`, and only warns of patterns that start with a wildcard. These have no wildcard at all.
  With `(HD)` in place of `[HD]`, the second call takes 0.1 s.
- What it did: it returned the right text after 112 s. 10,000 files took 0.6 s, 20,000 took 2.4 s
  and 40,000 took 9.8 s.
- One such folder above plain names is enough, as in a Next.js app. With `app/[locale]/pK/fK-J.js`,
  for K below 10,000 and J below 10, ignored if J is odd, the second call took 91 s. With `locale`
  it took 0.1 s.
- `music/[YEAR] Album K/0J Track.flac`, with as many files marked at random, hadn't returned when I
  stopped it at 150 s, with or without a setting for the top.

**2. Settings make a call 25 times slower or more, if the tree has copies of a folder.** This is the
lesser one, since it takes thousands of settings to hurt.
- Input: `a/IMG_K.jpg`, `b/IMG_K.jpg` and `c/IMG_K.jpg`, for K below 33,000, ignored if K is odd.
  Add a kept file `uN/a.txt` for each N below 1,000, and set each `uN` to keep.
- Right answer: about 0.4 s. The same files take 0.2 s with no settings, and README.md says "up to
  twice that with 1,000 settings".
- What it did: it took 5.1 s. With 10,000 such folders and settings it took 47 s, against 0.2 s.

### For the owner to decide
README.md or NOTES.md names each of these gaps. I tried them, and each could hurt a user.
- **Case.** With a.log and b.log ignored and X.LOG kept, the list is `/*.log`. Where git ignores
  case, as it usually does on macOS and Windows, that drops a file that was ticked to keep.
- **Later files, with no setting.** With a, b and c ignored and k kept, the list is `/*` and `!/k`.
  A backup that uses it leaves out every new file, with no warning.
- **A required pattern beats a setting.** With `out/` required, out/k kept, out/b ignored and out
  set to keep, the list has `/out/*`. So the setting does nothing, and the caller isn't told.
- **Old comments.** Pass back `# 2 files, such as o/gone` and `/o/`, for a tree with o/a, o/b and
  o/c ignored, and ask for comments. The old one stays, with a wrong count and a file that's gone,
  and it looks just like a new one.

## 2027-01-09, at a31ddc6
I found two more bugs, one of length and one of time. No file got a wrong fate, and nothing
panicked. The code hasn't changed since the review above, so its two bugs are still open.

### What I tried
All of it went through a caller that isn't committed.
- Length, on 19,000 trees of up to 1,500 files, marked by a hidden list of up to 14 patterns. Each
  was also tried with some of those patterns required, with a setting, and with both. Then wide
  trees of up to 4,000 files. This led to bug 1.
- A million calls with required patterns made of random scraps of syntax, such as `[a/]`, `\/` and
  `***`. Those that were accepted, about 93%, were all read as git 2.39 reads them.
- 120,000 trees with up to 150 files and 25 settings. I passed each saved list back, then changed
  some marks and a setting, and passed it back again. Git gave every file its mark, and 11 million
  later files what they're promised. A list never grew when nothing had changed.
- 2,000 trees with awkward names, written to disk. `git ls-files` listed just the kept files.
- Time, on a million files (19 s), on 20,000 settings, on deep trees with files at every level, and
  on saved lists for logs, mail, copies of a folder and numbered frames. This led to bug 2.

### Bugs
**1. Two simple choices take 1,001 lines, where two would do, if they share an extension.**
- Input: for K from 0 to 999, `albumK/IMG_K.jpg` is kept, and `albumK/folder.jpg` and `scans/sK.jpg`
  are ignored. `scans/all.pdf` is kept. There are no settings or required patterns.
- Right answer: about two lines, such as `folder.jpg` and `/scans/*.jpg`, which git confirms. The
  shortest list isn't promised, but SPEC.md asks for a short, readable one that uses shared names.
  The package writes each of those two lines itself, if just that half of the files is unticked. It
  also writes two if the name is `folder.png`.
- What it did: it returned `/album0/folder.jpg`, `/album1/folder.jpg` and so on, a line for every
  album, and then `/scans/*.jpg`. The fates are right. With 2 albums and 2 scans it's 3 lines, and
  with 5 of each it's 6.
- A double extension does the same. Keep `pK/aK.js` and `dist/index.html`, and ignore `pK/aK.min.js`
  and `dist/cK.js`. That takes 1,001 lines, in place of `*.min.js` and `/dist/*.js`.

**2. Passing a saved list back takes 40 s, if files share a number before their extension.** It's
like bug 1 of the review above, but these names are plain and nothing is escaped.
- Input: `render/P/P.NNNNN.exr`, where P is beauty, depth or normal, and NNNNN runs from 00000 to
  32999, ignored if it's odd. `build(files)` returns 16,500 lines such as `/render/**/*.00001.exr`,
  in 0.3 s. Then call `build(files, those lines)`.
- Right answer: the same text, in about a second. README.md says that a long saved list is fine, and
  only warns of a pattern whose path and last name both start with a wildcard. These paths start
  with `/render/`. Without the `.exr` the second call takes 1 s, and with `frame.NNNNN.exr` 0.1 s.
- What it did: it returned the right text after 39 s. Half as many files took 8 s. With all the
  files directly in render, the lines are like `/render/*.00001.exr`, and it took 30 s.

### For the owner to decide
README.md or NOTES.md names each of these gaps, and the review above doesn't list them. I tried
them, and each could hurt a user.
- **One kept file opens a folder of secrets.** With `secrets/` required, and a kept README.md as
  that folder's only file, the list adds `!/secrets/`. Git then takes a later secrets/prod.key. Had
  the folder held one ignored file as well, it would have stayed shut.
- **A project inside another.** Say lib/.gitignore has `gen.h` and `!test.key`, lib/gen.h is kept,
  and lib/test.key and prod.key are ignored. The list is `*.key`. Git drops the kept file and takes
  the ignored key, while the decisions say the opposite. The caller isn't warned, even though
  lib/.gitignore is among the files.
- **Two settings to ignore can shut out every new folder.** With just a.txt, kept, and Downloads and
  Trash set to ignore, the list is `/*/`. So a later Documents/new.txt is left out.
- **Windows paths are accepted, and name nothing.** With `config\prod.key` ignored and
  `config\a.ini` kept, the list is `/config\\prod.key`, and the call succeeds. That line doesn't
  match prod.key in the folder config.
