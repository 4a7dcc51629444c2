# Notes

## Open questions
None.

## Rules that must always hold
1. A student's file has no record or pooled string that only the answers use.
2. A student's file doesn't give away which faults were planted, or which could have been, beyond
   the faulty network and the hints that I wrote for students.
3. A student's faults add up to exactly the points that I asked for, and never include a forbidden
   pair. If such faults exist, they're found.
4. A section that the program doesn't know blocks the export until I mark it safe or drop it.
5. The same master, seed, points and student always give the same file.
6. Students' files never exist without a key that matches them, and the key is never among them. Nor
   is a master built among them, unless its source is there already.
7. An audit never calls a copy clean if it has a leftover.
8. An untouched file scores 0, and the working network scores full marks.
9. A score is exactly the points of that student's own repaired faults, less their penalties, or 0 if
   that's negative. No other hand-in affects it, or stops it from being given.
10. No student's file reveals an accepted repair, and `accept` lines change nobody's faults or file.
11. Nobody is scored unless the master, with the key's seed and points, gives each student in the key
    the very file that's listed, and faults of the same names and points. Older keys still work.
12. `grade` renames nothing and writes no file.
13. A renamed file that's used gets the score and status that it would get as `NAME.lab`.
14. A file is never graded for anyone but the longest name in the key that fits it, nor when its name
    goes on with a word.
15. Building again never turns a dropped section into a safe one.

## Other rules
- Lab files have this program's own format (FORMAT.md), and not that of any network simulator.
- A safe section that quotes a worked answer is exported with a warning, since the mark is my
  decision, and an audit reports it as a leftover. So is one that quotes an accepted repair, as
  `OWNER KEY VALUE` in the words that `show` prints.
- An unknown section mustn't use the shared pool. Nothing checks that, even if it's marked safe.
- Each student is drawn separately, so two can get the same faults.
- `show` has no size limit.
- Two faults that change the same setting or port are never drawn together, even with no `avoid`,
  because one could hide the other.
- A fault is worth 1 to 65,535 points. It needs a change, and each change has to alter the network.
- Any allowed set of faults can be drawn, but they aren't all equally likely.
- `--points 0` gives students the working network, with no faults and no answers.
- A string that an answer shares with something that the student gets, such as a hint, stays.
  A safe section that quotes it is a leftover only in the copies that lack it. Export warns of such
  a section unless the string is in the title, a task, a device, a port or a general hint.
- A student's cables and settings are sorted. Their faults' hints follow the general ones.
- `drop` leaves a section out of students' files, and keeps it in the master.
- `build --replace` compares only with the file that it replaces. One that's damaged, or isn't a lab
  file, has no sections to drop or lose. A section whose mark has lapsed is undecided, and not dropped.
- An export never replaces a folder or a different key. One that's stopped can leave its key with no
  folder, or a private `.partial-tree-of-` folder. Running it again finishes the job.
- An export refuses a key whose folder, or one above it, has a student's file from any export. That's
  a file or a link to one, other than the master, that ends with `.lab` in any case and has no section
  that's only for the instructor, so another master with no faults or answers counts. A file that I'm
  not allowed to read doesn't. The key's own folder always counts, but a higher one doesn't if the
  master is inside it too.
- `build` refuses such a place for its master too, but doesn't count any folder that the source is
  inside.
- If the key's or master's own folder counts and can't be listed, that's refused with exit 1. A higher
  one that can't be listed is passed over. A path through a folder that can't even be entered is exit 2,
  like any file that can't be written.
- In the key, `unset` means that a setting is missing, and `"unset"` that its value is that word.
- Only their owner can read the master that `build` writes, and the key.
- In a roster, blank lines and those that begin with `#` are skipped. A name can't begin with a dot,
  have a slash, a backslash or a control character, or differ from another only in case.
- An audit accepts only a file that this master could give a student, byte for byte. So it also
  reports a copy that's damaged, is from another master, has a forbidden pair, lacks a safe section,
  or has values that a student typed in. It takes an undecided section as dropped. It doesn't check a
  copy's points, so one with no faults is clean.
- An `accept` line needs only an owner that exists. One whose value the student was given never
  repairs anything.
- A key is malformed if it isn't UTF-8, has a line that no export would write there, lists no
  students, or has names that a roster couldn't. Blank lines and Windows line ends are allowed, and
  students may be removed or reordered. Its title, its master's hash, and what it says of changes,
  answers and accepted repairs aren't compared with the master, which alone decides the scores.
- `grade` takes a master's undecided section as dropped, as an audit does.
- A cable is its two ends. So moving one is two pieces of damage, and a removed device costs a penalty
  for itself and for each of its ports, cables and settings.
- A hand-in that isn't a valid lab is `unreadable`, even if it also has answers. So is a folder or a
  pipe under a student's name.
- A hand-in that's a symbolic link is `unreadable`, with a warning, since it could lead to a
  classmate's work. The folder itself may be a link.
- A hand-in that needs over 1 GB of memory or 10 s of work, plus an allowance that grows with the
  master, is `unreadable`, with a warning, even if it's a valid lab.
- `grade` refuses a damaged master with exit 1, as the other commands do. Exit 2 is for a master that
  can't be opened.
- A hand-in is chosen by its name alone. So a link, a folder or a pipe can be the renamed file that's
  used, and an earlier file isn't tried in its place.
- A renamed file's name is compared with a student's as a roster's names are with each other. So
  `STRASSE.lab` fits Straße, and an accent may be one character or two, but it can't be left out.
