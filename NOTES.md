# Notes

## Open questions
None.

## Rules that must always hold
1. A student's file gives away nothing beyond the faulty network and the hints that I wrote for
   students. It has no record or pooled string that only the answers use, reveals no accepted repair,
   and doesn't show which faults were planted, or which could have been.
2. A student's faults add up to exactly the points that I asked for, and never include a forbidden
   pair. If such faults exist, they're found.
3. A section that the program doesn't know blocks the export until I mark it safe or drop it, and
   building again never turns a dropped section into a safe one.
4. The same master, seed, points and student always give the same file, and `accept` lines change
   nobody's faults or file.
5. Students' files never exist without a key that matches them, and the key is never among them. Nor
   is a master built among them, unless its source is there already.
6. An audit never calls a copy clean if it has a leftover.
7. A score is exactly the points of that student's own repaired faults, less their penalties, or 0 if
   that's negative. So an untouched file scores 0, and the working network scores full marks. No other
   hand-in affects a score or stops it from being given, and a renamed file that's used gets the score
   and status that it would get as `NAME.lab`.
8. Nobody is scored unless the master, with the key's seed and points, gives each student in the key
   the very file that's listed, and faults of the same names and points. Older keys still work.
9. A file is never graded for anyone but the longest name in the key that fits it, nor when its name
   goes on with a word.
10. `grade` renames nothing and writes no file.

## Other rules
### Labs and masters
- A fault is worth 1 to 65,535 points. It needs a change, and each change has to alter the network.
- An `accept` line needs only an owner that exists.
- An unknown section mustn't use the shared pool. Nothing checks that, even if it's marked safe.
- `audit` and `grade` take a master's undecided section as dropped.
- `build --replace` compares only with the file that it replaces. One that's damaged, or isn't a lab
  file, has no sections to drop or lose. A section whose mark has lapsed is undecided, and not dropped.
- The other commands refuse a damaged master with exit 1. Exit 2 is for one that can't be opened.
- `show` has no size limit.

### Exports and audits
- In a roster, blank lines and those that begin with `#` are skipped. A name can't begin with a dot,
  have a slash, a backslash or a control character, or differ from another only in case.
- Each student is drawn separately, so two can get the same faults. Any allowed set of faults can be
  drawn, but they aren't all equally likely.
- `--points 0` gives students the working network, with no faults and no answers.
- A student's cables and settings are sorted. Their faults' hints follow the general ones.
- A string that an answer shares with something that the student gets, such as a hint, stays. A safe
  section that quotes it is a leftover only in the copies that lack it, but export warns of that section
  unless the string is in the title, a task, a device, a port or a general hint.
- An export never replaces a folder or a different key. One that's stopped can leave its key with no
  folder, or a private `.partial-tree-of-` folder. Running it again finishes the job.
- An audit accepts only a file that this master could give a student, byte for byte. So it also
  reports a copy that's damaged, is from another master, has a forbidden pair, lacks a safe section,
  or has values that a student typed in. It doesn't check a copy's points, so one with no faults is clean.

### Keeping the key and the master from students
- A key or a master is refused, with exit 1, if its folder or one above it has a student's file, or if
  its own folder can't be listed. A higher one that can't be listed is passed over. So is any folder that
  has the master's source or the key's master inside it, except the key's own folder. A path through a
  folder that can't even be entered is exit 2, like any file that can't be written.
- For that rule, a student's file is a file or a link to one, other than the master, that ends with
  `.lab` in any case and has no section that's only for the instructor. So one from any export counts,
  as does another master with no faults or answers. A file that I'm not allowed to read doesn't.
- Only their owner can read the master that `build` writes, and the key.

### Keys and grades
- In the key, `unset` means that a setting is missing, and `"unset"` that its value is that word.
- A key is malformed if it isn't UTF-8, has a line that no export would write there, lists no
  students, or has names that a roster couldn't. Blank lines and Windows line ends are allowed, and
  students may be removed or reordered. Its title, its master's hash, and what it says of changes,
  answers and accepted repairs aren't compared with the master, which alone decides the scores.
- A hand-in is chosen by its name alone. So a link, a folder or a pipe can be the renamed file that's
  used, and an earlier file isn't tried in its place. The folder of hand-ins may itself be a link.
- A renamed file's name is compared with a student's as a roster's names are with each other. So
  `STRASSE.lab` fits Straße, and an accent may be one character or two, but it can't be left out.
- A hand-in that isn't a valid lab is `unreadable`, even if it also has answers. So is a folder or a
  pipe under a student's name.
- A hand-in that needs over 1 GB of memory or 10 s of work, plus an allowance that grows with the
  master, is `unreadable`, with a warning, even if it's a valid lab.
- A cable is its two ends. So moving one is two pieces of damage, and a removed device costs a penalty
  for itself and for each of its ports, cables and settings.
