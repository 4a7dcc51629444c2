# labmaker

Makes each student's copy of a binary network lab file. It plants faults that add up to the
difficulty that you ask for, leaves out your answers, and writes a separate key.

## Build it and try it

    stet release -o out/labmaker

    out/labmaker build examples/branch-office.txt --out master.lab
    out/labmaker export master.lab --roster examples/roster.txt --seed spring --points 5 \
      --out class --key key.txt
    out/labmaker show class/ann.lab
    out/labmaker audit --master master.lab class/*.lab

| Command | What it does |
|-|-|
| `build SOURCE --out MASTER` | Builds a master from text, and refuses to put it among students' files. It takes `--replace` to overwrite a different file. |
| `show FILE` | Prints a master or a copy as a source, which you can edit and build again. |
| `mark MASTER TAG safe\|drop\|undecided` | Decides whether students get a section that another program added. Export is blocked while any is undecided, and a mark lapses if its section changes. |
| `export MASTER --roster FILE --seed TEXT --points N --out FOLDER --key FILE` | Writes `NAME.lab` for each line of the roster into a new folder, and the key outside it and outside any earlier export's folder. |
| `audit --master MASTER COPY...` | Lists the leftovers in each copy, or says that it's clean. |

The exit code is 0 for success, 1 for a refusal or a copy that isn't clean, and 2 for a wrong command
line or a file that can't be read or written. It's 141 if the output goes to a pipe that's closed
early, as by `| head`.

A student's faults depend only on the master, the seed, the points and their name. So for a late
student, export again with the same seed to a new folder and key. Nobody else's file changes.

## Writing a lab
A source has a record on each line. Put a word with spaces in double quotes, which take JSON's
escapes, and begin a comment with `#`. examples/branch-office.txt is a whole lab, and FORMAT.md
describes the binary file.

```text
title "Two hosts"
task "Make pc1 reach pc2."
device pc1 pc                      # a name and a model
device pc2 pc
port pc1:eth0
port pc2:eth0
port pc2:eth1
cable pc1:eth0 pc2:eth0
setting pc1:eth0 mtu 1500          # a device or a port, a key and a value
setting pc2 firewall off
hint "Start at the bottom."        # for every student
answer "A ping takes one hop."     # only for the key

fault wrong-port 2                 # a name and its points. Indented lines belong to it.
  unplug pc1:eth0 pc2:eth0
  plug pc1:eth0 pc2:eth1
  accept pc2:eth1 enabled yes      # a setting that also repairs it, alone
  hint "Look at the link lights."  # only for students who get this fault
  answer "Move the cable to pc2:eth0."

fault bad-settings 3
  set pc2 firewall on
  unset pc1:eth0 mtu
  avoid wrong-port                 # Nobody gets both.

section NOTE safe text "Room 12"   # An unknown section. Its contents may also be in hex.
```

## What's proved, and what's tested
Proved, for every master:
- **What a student gets.** Each file that an export hands to the disk is laid out as FORMAT.md says.
  It holds the title, the tasks, the general hints, the student's network, their faults' hints and
  the sections marked safe, and no other record, string or section.
- **No leftovers.** Each string in its pool comes from one of the master's records for everyone, or
  from a setting, a cable or a hint that one of the student's own faults adds.
- **No giveaways.** Given a student's faults, their file is the same, byte for byte, whatever the
  answers and the other faults are. Two sets of faults that leave the same network, and the same hints
  in the same order, give the same bytes.
- **The faults** are the master's, and add up to exactly the requested points. None is there twice,
  no two are a forbidden pair, and no two touch the same setting or port. The draw never says that
  there are no such faults when there are.
- **The planted network** has each change of each of those faults, and differs from the working one
  in nothing else.
- **Unknown sections.** No student's file is made while one is undecided. One is safe only if the
  master has a mark with its tag, its hash and the code for safe. Marking one changes no other's
  decision.
- **The audit.** A copy with no findings is, byte for byte, the file that this master makes for some
  faults that it allows together. None of its safe sections has the exact text of an answer, unless
  that student gets the same text anyway, as in a hint.
- **The key and the master** are saved by `export` and `build` only after the checks of their places
  have passed. The key is saved before the export lets the students' folder appear.
- **Reading.** If a file that's laid out as FORMAT.md says, with no padded numbers, is accepted, then
  none of its records or unknown sections is lost, changed or taken for another kind.

The proofs are about calls that return, so they don't show that a search ends or that nothing crashes.
No rule rests on a check at run time, apart from the audit, whose job is to compare.

Only tested:
- Reading sources and rosters, `show`, the tag of each kind of record, and reading a fault's points
  from their digits.
- That a valid master is accepted, and that a damaged one is refused.
- The order of a student's records, that none is repeated, and that a seed repeats.
- That each student gets a file under their own name, and that the key's words match those files.
- That the checks of a key's or a master's place find students' files.
- That the audit finds nothing in a good copy, its messages and exit code, and export's warnings.
- Passing bytes to and from the disk, files' permissions, and what a crash or a second run at the same
  time leaves there.

src/model.tests compares exports and audits with a plain model, and test/large_class.py reads a large
export with a reader of its own. `stet prove --list-claims` prints the claims.

## Speed
A lab of 1,000 routers and 600 faults exports to 300 students in under a second. The search for faults
is exact and never gives up, so with a hundred or more faults and hundreds of forbidden pairs, it can
run for a long time. That happens near the highest possible total, or somewhat above it. It could also
happen for a small total, if most faults' points share a divisor and more than eight don't.

An audit takes milliseconds for a copy of that lab. It searches for the copy's faults too, which could
be slow only if many of the master's faults make the same changes or have the same hints.
