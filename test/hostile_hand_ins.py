#!/usr/bin/env python3
"""Checks with the built program, $PROGRAM, that no hand-in stops the rest from being graded."""
import os
import zlib

from helpers import run, write, write_lines


def number(value):
    return bytes([value]) if value < 128 else bytes([value & 127 | 128]) + number(value >> 7)


def lab_file(strings, **rows):
    sections = {"STRS": b"".join(number(len(text)) + text.encode() for text in strings)}
    sections.update({tag: b"".join(map(number, places)) for tag, places in rows.items()})
    data = b"NLAB\x01" + number(len(sections))
    data += b"".join(tag.encode() + number(len(body)) + body for tag, body in sections.items())
    return data + zlib.crc32(data).to_bytes(4, "little")


HOSTILE = ["pipe", "endless", "huge", "unpacks", "slow"]
write("source", b"title T\ndevice r router\nfault f 3\n  set r mtu 9\n")
write_lines("roster", HOSTILE + ["honest"])
run("build source --out master")
run("export master --roster roster --seed 1 --points 3 --out class --key key")

os.mkdir("in")
os.mkfifo("in/pipe.lab")
os.symlink("/dev/zero", "in/endless.lab")
write("in/huge.lab", b"NLAB\x01")
os.truncate("in/huge.lab", 100 << 30)  # It's a hole, which takes no room on the disk.

# One long string is used so many times that it would fill 100 GB.
write("in/unpacks.lab", lab_file(["x" * 1_000_000], TITL=[0], HINT=[0] * 100_000))

# Each of a fault's changes is checked against all of its earlier ones.
keys = [str(n) for n in range(400_000)]
changes = [place for n in range(len(keys)) for place in (0, 0, n, 0)]
write("in/slow.lab", lab_file(keys, TITL=[0], DEVS=[0, 0], FALT=[0, 1], FSET=changes))

write("in/honest.lab", lab_file(["T", "r", "router"], TITL=[0], DEVS=[1, 2]))

graded = run("grade master --key key --in in")
assert graded.stdout.splitlines() == [f"{name}: 0 of 3, unreadable" for name in HOSTILE] + [
    "honest: 3 of 3",
    "  Repaired f, 3 points",
], graded.stdout
assert all(f"{name}.lab" in graded.stderr for name in HOSTILE[1:]), graded.stderr

# The same goes for renamed files, and for a name that isn't UTF-8.
for name in HOSTILE:
    os.rename(f"in/{name}.lab", f"in/{name}_2.LAB")
os.rename("in/honest.lab", b"in/honest-2\xff.lab")
names = sorted(os.listdir("in"))

graded = run("grade master --key key --in in")
assert graded.stdout.splitlines() == [
    line for name in HOSTILE for line in (f"{name}: 0 of 3, unreadable", f"  From {name}_2.LAB")
] + [
    "honest: 3 of 3",
    r'  From "honest-2\udbff\udeff.lab"',
    "  Repaired f, 3 points",
], graded.stdout
assert all(f"{name}_2.LAB" in graded.stderr for name in HOSTILE[1:]), graded.stderr
assert sorted(os.listdir("in")) == names
