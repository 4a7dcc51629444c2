# labmaker

Makes each student's copy of a binary network lab file. It plants faults that add up to the
difficulty that you ask for, leaves out your answers, and writes a separate key.

## Build it and try it

    stet release -o out/labmaker

    out/labmaker build examples/branch-office.txt --out master.lab
    out/labmaker export master.lab --roster examples/roster.txt --seed spring --points 5 \
      --out class --key key.txt
    out/labmaker show class/ann.lab
    out/labmaker audit --master master.lab class/*.lab

| Command | What it does |
|-|-|
| `build SOURCE --out MASTER` | Builds a master from text. It takes `--replace` to overwrite a different file. |
| `show FILE` | Prints a master or a copy as a source, which you can edit and build again. |
| `mark MASTER TAG safe\|drop\|undecided` | Decides whether students get a section that another program added. Export is blocked while any is undecided, and a mark lapses if its section changes. |
| `export MASTER --roster FILE --seed TEXT --points N --out FOLDER --key FILE` | Writes `NAME.lab` for each line of the roster into a new folder, and the key outside it. |
| `audit --master MASTER COPY...` | Lists the leftovers in each copy, or says that it's clean. |

The exit code is 0 for success, 1 for a refusal or a copy that isn't clean, and 2 for a wrong command
line or a file that can't be read or written.

A student's faults depend only on the master, the seed, the points and their name. So for a late
student, export again with the same seed to a new folder and key. Nobody else's file changes.

## Writing a lab
A source has a record on each line. Put a word with spaces in double quotes, which take JSON's
escapes, and begin a comment with `#`. examples/branch-office.txt is a whole lab, and FORMAT.md
describes the binary file.

```text
title "Two hosts"
task "Make pc1 reach pc2."
device pc1 pc                      # a name and a model
device pc2 pc
port pc1:eth0
port pc2:eth0
port pc2:eth1
cable pc1:eth0 pc2:eth0
setting pc1:eth0 mtu 1500          # a device or a port, a key and a value
setting pc2 firewall off
hint "Start at the bottom."        # for every student
answer "A ping takes one hop."     # only for the key

fault wrong-port 2                 # a name and its points. Indented lines belong to it.
  unplug pc1:eth0 pc2:eth0
  plug pc1:eth0 pc2:eth1
  hint "Look at the link lights."  # only for students who get this fault
  answer "Move the cable to pc2:eth0."

fault bad-settings 3
  set pc2 firewall on
  unset pc1:eth0 mtu
  avoid wrong-port                 # Nobody gets both.

section NOTE safe text "Room 12"   # An unknown section. Its contents may also be in hex.
```

## What's proved, and what's tested
Proved:
- Given a student's faults, their file is the same, byte for byte, whatever the answers and the other
  faults are.
- Its records are only of the kinds meant for students. Each string in its pool is the title, a task,
  a general hint, a hint for one of their faults, or part of their faulty network.
- A student's faults never include a forbidden pair, or one fault twice.
- No student's file is made while an unknown section is undecided, and the unknown sections that it
  gets are just those marked safe.

Checked on every draw: the faults add up to exactly the requested points. It's proved that no draw
gets past that check.

Only tested:
- That faults are found whenever an allowed set exists (against trying every subset), that the right
  changes are made to the network, and which faults count as touching the same setting or port.
- Reading sources, reading and writing the binary format, and matching marks to sections. The proofs
  start from the master as it was read.
- That the order of a file's records doesn't point at its faults, and that a seed repeats.
- The key, the audit, and what a crash or a second run at the same time leaves on the disk.

## Speed
A lab of 1,000 routers and 600 faults exports to 300 students in under a second. The search for faults
is exact and never gives up, so it can run for a long time if you ask for nearly the highest possible
total from a hundred or more faults with hundreds of forbidden pairs.
