# Reviews

## 2027-01-07, at c63ecdd (a second look, where the review below didn't go)
**One bug: an audit that takes minutes.** I saw no wrong score, no leftover and no panic.

### Bug: auditing good copies takes minutes when faults come as easy, medium and hard
**Input.** Eight PCs have three settings each. Each setting can be broken with two hints for 1 point,
one hint for 2, or none for 3. That's 72 faults, with no `avoid` lines.

```sh
{
  echo 'title T'
  for i in $(seq 8); do
    echo "device pc$i pc"
    for k in address dns gateway; do
      cat <<END
setting pc$i $k good
fault pc$i-$k-easy 1
  set pc$i $k bad
  hint "Check the $k."
  hint "Compare with a working PC."
fault pc$i-$k-medium 2
  set pc$i $k bad
  hint "Check the $k."
fault pc$i-$k-hard 3
  set pc$i $k bad
END
    done
  done
} > lab.txt
seq -f 'student%g' 30 > roster.txt
labmaker build lab.txt --out master.lab
labmaker export master.lab --roster roster.txt --seed spring --points 50 --out class --key key.txt
labmaker audit --master master.lab class/*.lab
```

**The right answer** is 30 lines of `clean`, within seconds. They're the program's own small files, and
exporting or grading all of them takes under a second.

**What it did.** It gave that answer after 352 s. Four copies took over 6 s each. At 40 points the class
took 17 s, and at 30 or fewer, about a second at most. With ten PCs I stopped it at 480 s: it had done
19 copies at 50 points, and one at 60. There, `student10.lab` alone hadn't finished after 200 s.

README.md warns that shared changes or hints could be slow, and gap 7 below saw that only on an unlikely
lab. I count it as a bug because an instructor could well write this one, though it takes 20 or more
faults for each student.

### What else I tried, on the built program
- **Older releases.** I built bd51c34, 38e8dc5, 1d82fa3 and 864f554, and had each export 150 random labs
  full of odd text. Today's program accepted every key, scored each untouched file 0 and called it
  clean, and gave the same grades after `show` and `build`.
- **`mark`.** Sections that another program added, 20 marks at once, links, wrong tags, and the master's
  permissions afterwards.
- **Permissions,** with root's power to ignore them dropped: hand-ins, keys and folders that can't be
  read or written. Also writes that fail partway, and odd paths for `--out` and `--key`.
- **Sources and keys.** Byte-order marks, other line ends, UTF-16, odd indentation, a source given twice,
  `show` piped into `build`, and a late student's entry pasted into the class's key, which works.
- **Size.** Safe sections of 100 and 200 MB, 30 hand-ins that each hit the memory limit (5 s, 1.1 GB),
  and up to 800 random labs of swapped, moved and loose cables, at three totals each (6 s at worst).

### More gaps for the owner to decide
I saw each of these.

1. **Building again undoes `mark`, without a word.** A source has `section NOTE safe text "secret"`.
   After `mark master.lab NOTE drop`, reword an answer and run `build --replace`. The next export gives
   students that section. Building again also loses any section that another program added to the
   master, and if that was safe, the class's key is refused. Editing what `show` prints avoids both, but
   README.md doesn't say so where it invites rewording answers after an export.
2. **A classmate in the same key can get a student's points.** With Ann and Ann Lee in the key, a
   repaired `Ann_Lee.lab`, and nothing from Ann, `--csv` gives Ann 5 of 5 and calls Ann Lee `missing`,
   with no warning. That follows the ticket, but upload forms often turn spaces into `_`.
3. **The key can go among students' files if their folder can't be listed,** as with a drop box. After
   `chmod 300 class`, both `export … --key class/key.txt` and `build … --out class/master.lab` succeed.
   That goes against rule 6, though only their owner can read the two files. The key is also allowed in
   a folder whose only student's file is `bo.LAB`, which `grade` does count as one.
4. **An export can be slow with no `avoid` lines.** Take 24 cables, with a 3-point fault for swapping each
   pair and a 1-point fault for unplugging each. 33 points is instant, 37 is refused after 21 s, and I
   stopped 36, the highest total, at 80 s. README.md speaks only of forbidden pairs.
5. **A large safe section slows `export` and `audit`.** With 600 answers and 600 `accept` lines, 100 MB
   costs each 15 to 20 s, where `grade` takes 1 s.

## 2027-01-07, at 45d6cf6 (after renamed hand-ins)
**No bug found.** There are gaps below for the owner to decide.

### What I tried, on the built program
- **Renamed files.** 400 random folders against a separate model, with overlapping names, accents and
  ß, comparing the output and the warnings. Every byte that a file's name can have. Odd and long
  students' names, and odd seeds.
- **Exports and scores.** 500 random masters, with `avoid` and `accept` lines, against a separate model:
  whether the points can be made, the faults, leftovers, audits, `show` and rebuilding, and 1,544 scores.
- **Damage.** 20,000 hand-ins that were cut short, or altered and given a good checksum. Each got the
  same grade renamed as under `NAME.lab`, and none was called clean. 1,500 damaged masters, and a key
  cut at every byte.
- **Files.** Links, pipes, lost output, a key aimed into the students' folder, killed exports, and two
  exports at once.
- **Size.** 20,000 students, 20,000 devices or 5,000 faults. No command took over 4 s.

### Gaps for the owner to decide
I saw each of these. The first two use examples/, with `--seed spring --points 5`.

1. **A late student's file can be graded for a classmate, with no warning.** Export ann-marie with a
   key of her own, as README.md advises. Put her repaired `ann-marie.lab` in the class's folder, with
   nothing from ann. With the class's key, `--csv` prints `ann,5,5,graded` and nothing on standard
   error. Her file also displaces ann's own: beside a perfect `ann (1).lab`, an untouched
   `ann-marie.lab` gives ann 1 of 5, with a warning that `ann (1).lab` wasn't graded. That follows the
   ticket, but goes against rule 9. It's the second open question in NOTES.md.
2. **Someone else's untouched file earns points.** bo's file, handed in as `ann.lab`, scores 3 of 5,
   since the faults that it never had count as repaired. Likewise, grading the untouched class with
   the key from `--seed fall` gives 0, 3 and 2, with no warning. Both follow the scoring rule.
3. **A safe section can give away answers and still be called clean.** Take the answer
   `Run "no mtu" on r.` There's no warning and no finding if a safe section holds it in UTF-16, or in
   JSON, which escapes its quotes. The same goes for a gzipped master, or a whole master that has
   faults and `accept` lines but no answers. NOTES.md warns only of what's reworded or compressed.
4. **An older file can be graded in place of the newest.** An untouched `ann.lab` beats a repaired
   `ann (1).lab`, `Ann.lab` beats `Ann (2).lab`, and `ann (9).lab` beats `ann (10).lab`. The ticket asks
   for that, and the unused file gets a warning.
5. **Turkish capitals aren't matched.** With `IŞIK.LAB`, Işık is `missing`, and the file gets a warning.
   Names in a roster are compared the same way.
6. **A safe section that uses the pool silently changes its meaning.** Its string 1 was a device's name
   in the master, and a task in the copy. FORMAT.md forbids such a section, but nothing checks.
7. **The slow searches that README.md names can take minutes,** though only on unlikely labs. Each of
   these had 30 students, and I stopped it at 130 s:
   - exporting 330 points from 200 faults of 1 to 5 points, with 400 random forbidden pairs;
   - exporting an impossible 105 points from 100 faults of 10 points, with 150 random pairs, and nine
     of 1 point that avoid their neighbors in a ring;
   - auditing copies that have 80 of 100 faults, each with one or two of the same three hints.

### What's called proved
In a scratch copy, I made three slips in `grade_class`. It ignored `--penalty`, scored everyone by the
first student's faults, and chose each student's file without regard to the others. All 185 claims were
still proved, though the tests caught each slip. README.md now calls those parts only tested. It also
says that "no file is chosen for two students" holds only within one key, that "untouched" means the
student's own network, and that the audit finds only an answer's exact bytes.
