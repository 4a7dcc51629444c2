# Notes

## Open questions
- **The spec names no file format.** So this program defines one (FORMAT.md), and builds a master
  from a text source. It can't read the files of an existing network simulator.
- **What if a section that's marked safe quotes a worked answer?** The mark is the instructor's
  decision, so the export goes ahead, with a warning. An audit reports it as a leftover.
- **Must every student's faults differ?** They needn't. Each student is drawn separately, so that a
  change to the roster never changes another student's file, and two can get the same faults.

## Rules that must always hold
1. A student's file has no record or pooled string that only the answers use.
2. A student's file doesn't give away which faults were planted, or which could have been, beyond
   the faulty network and the hints that I wrote for students.
3. A student's faults add up to exactly the points that I asked for, and never include a forbidden
   pair. If such faults exist, they're found.
4. A section that the program doesn't know blocks the export until I mark it safe or drop it.
5. The same master, seed, points and student always give the same file.
6. Students' files never exist without a key that matches them, and the key is never among them.
7. An audit never calls a copy clean if it has a leftover.
