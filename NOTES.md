# Notes

## Open questions
- **The spec names no file format.** So this program defines one (FORMAT.md), and builds a master
  from a text source. It can't read the files of an existing network simulator.
- **What if a section that's marked safe quotes a worked answer?** The mark is the instructor's
  decision, so the export goes ahead, with a warning. An audit reports it as a leftover.
- **Must every student's faults differ?** They needn't. Each student is drawn separately, so that a
  change to the roster never changes another student's file, and two can get the same faults.
- **Should an audit check a copy's points?** It isn't told them, so a copy of the working network,
  with no faults at all, is clean. The alternative is an `audit --points N`.
- **Is a copy that lacks a safe section clean?** It isn't, though nothing is left over. So marking a
  section safe after an export makes the older copies unclean. It could be only a warning.
- **May a key go beside a stray student's file?** It may not, even in the master's own folder, and
  another master with no faults or answers counts as one. The alternative is an option to allow it.
- **Can an unknown section use the shared pool?** FORMAT.md says that it mustn't, and nothing can
  check that. If one that does is marked safe, it points at the wrong strings in a student's copy.
- **Should `show` have a size limit?** It has none, since the spec gives none. A crafted 40 KB file
  that uses one string 20,000 times prints 400 MB, and takes 1 GB of memory. An audit refuses it.

## Rules that must always hold
1. A student's file has no record or pooled string that only the answers use.
2. A student's file doesn't give away which faults were planted, or which could have been, beyond
   the faulty network and the hints that I wrote for students.
3. A student's faults add up to exactly the points that I asked for, and never include a forbidden
   pair. If such faults exist, they're found.
4. A section that the program doesn't know blocks the export until I mark it safe or drop it.
5. The same master, seed, points and student always give the same file.
6. Students' files never exist without a key that matches them, and the key is never among them. Nor
   is a master built among them, unless its source is there already.
7. An audit never calls a copy clean if it has a leftover.

## Other rules
- Two faults that change the same setting or port are never drawn together, even with no `avoid`,
  because one could hide the other.
- A fault is worth 1 to 65,535 points. It needs a change, and each change has to alter the network.
- Any allowed set of faults can be drawn, but they aren't all equally likely.
- `--points 0` gives students the working network, with no faults and no answers.
- A string that an answer shares with something that the student gets, such as a hint, stays.
  A safe section that quotes it is a leftover only in the copies that lack it. Export warns of such
  a section unless the string is in the title, a task, a device, a port or a general hint.
- A student's cables and settings are sorted. Their faults' hints follow the general ones.
- `drop` leaves a section out of students' files, and keeps it in the master.
- An export never replaces a folder or a different key. One that's stopped can leave its key with no
  folder, or a private `.partial-tree-of-` folder. Running it again finishes the job.
- An export refuses a key whose folder, or one above it, has a student's file from any export. That's
  a `.lab` file or a link to one, other than the master, with no section that's only for the
  instructor. A higher folder doesn't count if the master is inside it too.
- `build` refuses such a place for its master too, but doesn't count any folder that the source is
  inside.
- In the key, `unset` means that a setting is missing, and `"unset"` that its value is that word.
- Only their owner can read the master that `build` writes, and the key.
- In a roster, blank lines and those that begin with `#` are skipped. A name can't begin with a dot,
  have a slash, a backslash or a control character, or differ from another only in case.
- An audit accepts only a file that this master could give a student, byte for byte. So it also
  reports a copy that's damaged, is from another master, has a forbidden pair, lacks a safe section,
  or has values that a student typed in. It takes an undecided section as dropped. It doesn't check a
  copy's points, and it can't recognize an answer that's reworded or compressed inside a safe section.
