# Reviews

## 2027-01-07, at 45d6cf6 (after renamed hand-ins)
**No bug found.** There are gaps below for the owner to decide.

### What I tried, on the built program
- **Renamed files.** 400 random folders against a separate model, with overlapping names, accents and
  ß, comparing the output and the warnings. Every byte that a file's name can have. Odd and long
  students' names, and odd seeds.
- **Exports and scores.** 500 random masters, with `avoid` and `accept` lines, against a separate model:
  whether the points can be made, the faults, leftovers, audits, `show` and rebuilding, and 1,544 scores.
- **Damage.** 20,000 hand-ins that were cut short, or altered and given a good checksum. Each got the
  same grade renamed as under `NAME.lab`, and none was called clean. 1,500 damaged masters, and a key
  cut at every byte.
- **Files.** Links, pipes, lost output, a key aimed into the students' folder, killed exports, and two
  exports at once.
- **Size.** 20,000 students, 20,000 devices or 5,000 faults. No command took over 4 s.

### Gaps for the owner to decide
I saw each of these. The first two use examples/, with `--seed spring --points 5`.

1. **A late student's file can be graded for a classmate, with no warning.** Export ann-marie with a
   key of her own, as README.md advises. Put her repaired `ann-marie.lab` in the class's folder, with
   nothing from ann. With the class's key, `--csv` prints `ann,5,5,graded` and nothing on standard
   error. Her file also displaces ann's own: beside a perfect `ann (1).lab`, an untouched
   `ann-marie.lab` gives ann 1 of 5, with a warning that `ann (1).lab` wasn't graded. That follows the
   ticket, but goes against rule 9. It's the second open question in NOTES.md.
2. **Someone else's untouched file earns points.** bo's file, handed in as `ann.lab`, scores 3 of 5,
   since the faults that it never had count as repaired. Likewise, grading the untouched class with
   the key from `--seed fall` gives 0, 3 and 2, with no warning. Both follow the scoring rule.
3. **A safe section can give away answers and still be called clean.** Take the answer
   `Run "no mtu" on r.` There's no warning and no finding if a safe section holds it in UTF-16, or in
   JSON, which escapes its quotes. The same goes for a gzipped master, or a whole master that has
   faults and `accept` lines but no answers. NOTES.md warns only of what's reworded or compressed.
4. **An older file can be graded in place of the newest.** An untouched `ann.lab` beats a repaired
   `ann (1).lab`, `Ann.lab` beats `Ann (2).lab`, and `ann (9).lab` beats `ann (10).lab`. The ticket asks
   for that, and the unused file gets a warning.
5. **Turkish capitals aren't matched.** With `IŞIK.LAB`, Işık is `missing`, and the file gets a warning.
   Names in a roster are compared the same way.
6. **A safe section that uses the pool silently changes its meaning.** Its string 1 was a device's name
   in the master, and a task in the copy. FORMAT.md forbids such a section, but nothing checks.
7. **The slow searches that README.md names can take minutes,** though only on unlikely labs. Each of
   these had 30 students, and I stopped it at 130 s:
   - exporting 330 points from 200 faults of 1 to 5 points, with 400 random forbidden pairs;
   - exporting an impossible 105 points from 100 faults of 10 points, with 150 random pairs, and nine
     of 1 point that avoid their neighbors in a ring;
   - auditing copies that have 80 of 100 faults, each with one or two of the same three hints.

### What's called proved
In a scratch copy, I made three slips in `grade_class`. It ignored `--penalty`, scored everyone by the
first student's faults, and chose each student's file without regard to the others. All 185 claims were
still proved, though the tests caught each slip. README.md now calls those parts only tested. It also
says that "no file is chosen for two students" holds only within one key, that "untouched" means the
student's own network, and that the audit finds only an answer's exact bytes.
