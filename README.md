# labmaker

labmaker is a command for networking instructors who set troubleshooting exercises. You describe a
working network once, along with the faults that could break it. labmaker gives each student a broken
copy at the difficulty that you ask for, with none of your answers in it, and later grades their repairs.

It works with four kinds of file:
- The **source** is the text in which you write a lab: its network, hints and worked answers, and the
  faults that can be planted, each worth some points.
- The **master** is the binary lab file that's built from the source. It has the answers, so it's
  yours alone.
- A **copy** is one student's lab file. It has their faulty network and their hints.
- The **key** is a text file that tells you who got which faults. Keep it, since grading needs it.

Lab files have this program's own format (FORMAT.md), and not that of any network simulator.

## Build it and try it
Run this in the project's top folder to build the program.

    stet release -o out/labmaker

The rest of the example runs in the same folder. First build a master from the example's source. Then
export a copy for each student in the roster, with faults that add up to 5 points, and audit the copies
for anything that's left of your answers. The seed is any text, and decides who gets which faults.

```console
$ out/labmaker build examples/branch-office.txt --out master.lab
$ out/labmaker export master.lab --roster examples/roster.txt --seed spring --points 5 \
    --out class --key key.txt
Wrote 3 student files and the key.
$ out/labmaker audit --master master.lab class/*.lab
class/ann.lab: clean
class/bo.lab: clean
class/carla.lab: clean
```

A student repairs a copy by turning it into text with `show`, editing that, and building it again
beside the text. Here Ann puts back a missing cable and a missing setting, but overlooks a third fault.

```console
$ mkdir hand-ins
$ out/labmaker show class/ann.lab > hand-ins/ann.txt
$ echo 'cable r1:dmz web:eth0' >> hand-ins/ann.txt
$ echo 'setting pc2 dns 10.0.2.10' >> hand-ins/ann.txt
$ out/labmaker build hand-ins/ann.txt --out hand-ins/ann.lab
```

Then you grade the folder of files that were handed in. So far there's only Ann's.

```console
$ out/labmaker grade master.lab --key key.txt --in hand-ins
ann: 3 of 5
  Repaired no-dns, 2 points
  Repaired loose-cable, 1 point
  Unrepaired wrong-gateway, 2 points
bo: 0 of 5, missing
carla: 0 of 5, missing
```

## Commands
| Command | What it does |
|-|-|
| `build SOURCE --out MASTER` | Builds a master from text, and refuses to put it among students' files. It takes `--replace` to overwrite a different file, as [below](#changing-a-master). |
| `show FILE` | Prints a master or a copy as a source, which you can edit and build again. |
| `mark MASTER TAG safe\|drop\|undecided` | Decides whether students get a [section that another program added](#unknown-sections). |
| `export MASTER --roster FILE --seed TEXT --points N --out FOLDER --key FILE` | Writes `NAME.lab` for each line of the roster into a new folder, and the key outside it and outside any earlier export's folder. |
| `audit --master MASTER COPY...` | Lists the leftovers in each copy, or says that it's clean. |
| `grade MASTER --key FILE --in FOLDER [--penalty N] [--csv]` | Scores `NAME.lab` in the folder, or a renamed file, for each student in the key. It renames nothing and writes no file. |

The exit code is 0 for success, 1 for a refusal or a copy that isn't clean, and 2 for a wrong command
line or a file that can't be read or written. It's 141 if the output goes to a pipe that's closed
early, as by `| head`.

A student's faults depend only on the master, the seed, the points and their name. So for a late
student, export again with the same seed to a new folder and key. Nobody else's file changes.

## Writing a lab
A source has a record on each line. Put a word with spaces in double quotes, which take JSON's
escapes, and begin a comment with `#`. examples/branch-office.txt is a whole lab, and FORMAT.md
describes the binary file.

```text
title "Two hosts"
task "Make pc1 reach pc2."
device pc1 pc                      # a name and a model
device pc2 pc
port pc1:eth0
port pc2:eth0
port pc2:eth1
cable pc1:eth0 pc2:eth0
setting pc1:eth0 mtu 1500          # a device or a port, a key and a value
setting pc2 firewall off
hint "Start at the bottom."        # for every student
answer "A ping takes one hop."     # only for the key

fault wrong-port 2                 # a name and its points. Indented lines belong to it.
  unplug pc1:eth0 pc2:eth0
  plug pc1:eth0 pc2:eth1
  accept pc2:eth1 enabled yes      # a setting that also repairs it, alone
  hint "Look at the link lights."  # only for students who get this fault
  answer "Move the cable to pc2:eth0."

fault bad-settings 3
  set pc2 firewall on
  unset pc1:eth0 mtu
  avoid wrong-port                 # Nobody gets both.
```

### Unknown sections
A lab file is made of sections, each with a tag of four characters. Another program may add its own to
your master, such as a picture or marking notes. labmaker can't tell whether such an *unknown section*
gives anything away, so it begins as `undecided`, and export is blocked until you `mark` it:
- `safe` gives it to every student, just as it is.
- `drop` leaves it out of students' files, and keeps it in the master.

A mark lapses if its section changes. A source can have such a section too, with its mark, and with its
contents as `text` or `hex`:

    section NOTE safe text "Room 12"

### Answers in a safe section
If a safe section quotes a worked answer, or an accepted repair as `OWNER KEY VALUE`, export warns of it
and the audit reports it. They look for four forms: the exact text, UTF-16 in each byte order, and the
text with the escapes that `show` writes inside double quotes, as in `Run \"no mtu\" on r.`

**Other forms aren't found.** Those include text that's reworded, compressed, in base64 or UTF-32, or
escaped in another way, as by JSON that writes `\u00e9` for é. Nor is a safe section found if it holds a
whole master with no worked answers, though that shows every fault and accepted repair.

### Changing a master
Your source doesn't know what `mark` or another program has done to the master. So to reword an answer,
edit what `show` prints, which has every section and its mark. It has the answers too, so keep it from
students.

    out/labmaker show master.lab > edited.txt
    # Reword the answers in edited.txt.
    out/labmaker build edited.txt --out master.lab --replace

If the old master drops a section and the source marks that tag safe, whatever its contents, `build`
refuses and leaves the master alone. Change the source, or use `mark` first.

If the old master has an unknown section whose tag the source lacks, `build` warns of it and still
replaces the master. If that section was safe, the keys that you exported with it are then refused.

## Grading
`grade` prints each student's score, and the reasons for it.

    ann: 1 of 3
      Repaired no-dns, 2 points
      Unrepaired loose-cable, 1 point
      Damage: Setting pc1 dns is 8.8.8.8, and should be 10.0.2.10
    bo: 0 of 3, missing

A fault earns all of its points or none. It's repaired if either:
- every setting and cable that it changed is as in the working network; or
- one of its `accept` settings has its value, which it lacked in the file that the student was given,
  and the fault's changes to anything else are all still in place or all undone.

Damage is each device, port, cable or setting that differs from the working network, except the cables
and settings that the student's faults changed, and settings with a value accepted for one of those
faults. Each costs the penalty, which is 1 by default, and no score falls below 0. The first 20 are
listed.

A student scores 0 if their file is `missing`, is `unreadable` or `has answers`, and the exit code is
still 0. A symbolic link is `unreadable`, and so is a file that takes far more memory or work than the
master could explain (NOTES.md). There's a warning for those two, and for each file that ends with
`.lab`, in any case, and wasn't used. `--csv` prints only `student,score,out_of,status` and a row for
each student.

The key is refused unless the master still gives each student the very file that's listed, and faults
of the same names and points. So you may reword answers or add `accept` lines after exporting, by
[editing what `show` prints](#changing-a-master).

**Use the key from the export that the class was given.** A key that this master made with another seed
is accepted too, and can give points for untouched files, with no warning. That's because a fault that
a student never had counts as repaired.

### Renamed files
A browser or an upload form may change a file's name. `grade` can still use it, and says so.

    ann: 2 of 2
      From "ann (2).lab"
      Repaired no-dns, 2 points
    carla: 0 of 2, unreadable
      From Carla.lab

If the folder has exactly `NAME.lab`, that's used, whatever it holds. Otherwise a renamed file may be.
With none, the student is `missing`.

A file *fits* a student if its name begins with theirs and ends with `.lab`, and between those there's
nothing, or text that begins with a space, `-`, `_` or `(`. Case doesn't matter anywhere in it. It
belongs only to the longest name in the key that fits it. It's usable only if that name, and any run of
those four characters after it, is followed by a digit from 0 to 9 or by the final `.lab`. So
`ann (1).lab` and `Ann_1234_file.lab` are usable, but `ann_final.lab` and `Ann_Lee.lab` just get a
warning, since the word could be part of a classmate's name. And if bo-2 is in the key,
`bo-2-final.lab` is graded for neither bo-2 nor bo.

**Names can't settle everything.** If a classmate named ann-2 isn't in the key, as with a late student's
key, `ann-2.lab` counts as ann's. The `From` line shows that, but `--csv` doesn't. Turkish capitals
aren't matched, so `IŞIK.LAB` isn't Işık's, and just gets a warning.

If several files are usable, the one whose name is last in byte order is used, whatever it holds.
**That's only a guess at the newest.** It takes `ann-9.lab` over `ann-10.lab`, `ann (1).lab` over
`Ann (2).lab`, and `Ann.lab` over `Ann (2).lab`. So read the warnings, and to pick a file yourself,
name it `NAME.lab`.

## What's proved, and what's tested
What's proved has been shown by `stet prove` to hold for every input, and what's tested has only been
tried on some. These rules are proved:
- **What a student gets.** Each file that an export hands to the disk is laid out as FORMAT.md says.
  It holds the title, the tasks, the general hints, the student's network, their faults' hints and
  the sections marked safe, and no other record, string or section. A safe section is copied as it is,
  even if it gives away an answer.
- **No leftovers.** Each string in its pool comes from one of the master's records for everyone, or
  from a setting, a cable or a hint that one of the student's own faults adds.
- **No giveaways.** Given a student's faults, their file is the same, byte for byte, whatever the
  answers, the accepted repairs and the other faults are. Two sets of faults that leave the same
  network, and the same hints in the same order, give the same bytes.
- **The faults** are the master's, and add up to exactly the requested points. None is there twice,
  no two are a forbidden pair, and no two touch the same setting or port. The draw never says that
  there are no such faults when there are.
- **The planted network** has each change of each of those faults, and differs from the working one
  in nothing else.
- **Unknown sections.** No student's file is made while one is undecided. One is safe only if the
  master has a mark with its tag, its hash and the code for safe. Marking one changes no other's
  decision. If a master can be read and drops a tag, `build` never replaces it with one where that tag
  is safe.
- **The audit.** A copy with no findings is, byte for byte, the file that this master makes for some
  faults that it allows together. None of its safe sections has an answer's exact bytes, unless that
  student gets the same text anyway, as in a hint. Finding the other three forms is only tested.
- **The key and the master** are saved by `export` and `build` only after a search for students' files
  near them has found none, except that a master may always go in a folder that has its source. The
  search itself is only tested. The key is saved before the export lets the students' folder appear.
- **Reading.** When a file is accepted, none of its records or unknown sections is lost, changed or
  taken for another kind. That's for files that follow FORMAT.md, with each number in its shortest form.
- **Scores.** A hand-in that's read as a lab with no faults or answers gets exactly the score that the
  rules above give, and any other gets 0. The student's own untouched network scores 0, though a
  classmate's may earn points. The working network scores full marks.
- **Whose faults.** The faults that are worked out for a student are the master's, and have the names
  and points in that student's entry of the key.
- **Whose file.** `NAME.lab` is chosen for its student whenever it's there. Any other chosen file has a
  name that begins with the student's, compared as in a roster, and doesn't go on with a word, and no
  longer name in the key fits it. No file is chosen for two students in the same key. Only the chosen
  file is read, and then its name plays no part in its grade.
- **`grade`** renames nothing and writes no file.

Those steps of grading are proved separately. It's only tested that `grade` puts them together rightly:
that it chooses files for the whole key at once, scores each student by their own faults and your
`--penalty`, and prints that score under their name.

The proofs are about calls that return, so they don't show that a search ends or that nothing crashes.
No rule rests on a check at run time, apart from the audit, the check of a key and `build`'s look at the
old master, whose job is to compare, and the limits on what one hand-in may cost.

The rest is only tested:
- **Every command.** A valid master is accepted, and a damaged one is refused. Each kind of record has
  the right tag, and a fault's points are read rightly from their digits. Bytes pass unchanged to and
  from the disk, files get the right permissions, and neither a crash nor a second run at the same time
  spoils them.
- **`build`** reads a source rightly. It allows every change of a mark but from drop to safe, and warns
  of each section that's lost.
- **`build` and `export`** find any students' files that are near a master or a key, and refuse its
  own folder if that can't be listed.
- **`show`** prints a source that builds the same lab.
- **`mark`** saves its decision in the master.
- **`export`** reads a roster rightly, and gives each student a file under their own name, with its
  records in order and none repeated. A seed repeats, and `accept` lines change nobody's faults. The
  key's words match the files, and the warnings are right.
- **`export` and `audit`** find an accepted repair that a safe section quotes, and find an answer or a
  repair in UTF-16 or with escapes.
- **`audit`** finds nothing in a good copy, and gives the right messages and exit code.
- **`grade`** reads a key rightly, and refuses it if the master and its seed give a different file. It
  finds a usable renamed file, which ends with `.lab` and is the last of several. It can read a valid
  hand-in, lets no hand-in stop the rest, and prints what's described above.

src/model.tests compares exports and audits with a plain model, src/scoring.tests does the same for
scores and src/hand_ins.tests for the choice of files, and test/large_class.py reads a large export
with a reader of its own. test/audit_shared_hints.py times audits of faults that share their hints.
`stet prove --list-claims` prints the claims.

## Speed
A lab of 1,000 routers and 600 faults exports to 300 students in under a second. The search for faults
is exact and never gives up, so with a hundred or more faults and hundreds of forbidden pairs, it can
run for a long time. That happens near the highest possible total, or somewhat above it. It could also
happen for a small total, if most faults' points share a divisor and more than eight don't. Even with no
`avoid` lines, an export can be slow near the highest total if many faults share ports.

Grading those 300 files takes under a second too. It repeats the export's search to check the key, so
it's slow wherever that is.

An audit takes milliseconds for a copy of that lab. It searches for the copy's faults too, and is as
quick when dozens of settings each break as easy, medium or hard, with shared hints. That search is also
exact, so it could still be slow if a copy has dozens of faults that share hints, and either many of
them overlap only in part or exclude each other, or its hints could be divided among them in many ways.

Export and audit search each safe section for every form of every answer and repair. With 600 of each,
that takes about a second for 12 MB.
