#!/usr/bin/env python3
"""Exports a large lab to a large class, and grades it, with the built program, $PROGRAM.

It checks the files with a reader of its own, written from FORMAT.md, and works out each student's
faults from their network and not from the key.
"""
import hashlib
import itertools
import os
import random
import re
import zlib

from helpers import run, write_lines

ROUTERS, FAULTS, STUDENTS, POINTS = 1000, 600, 300, 40
FIELD_COUNTS = {"TITL": 1, "DEVS": 2, "PORT": 1, "CABL": 2, "SETS": 3, "HINT": 1}


class Reader:
    def __init__(self, data):
        self.data, self.at = data, 0

    def has_more(self):
        return self.at < len(self.data)

    def take(self, size):
        self.at += size
        return self.data[self.at - size:self.at]

    def number(self):
        value = 0
        for shift in itertools.count(0, 7):
            byte = self.data[self.at]
            self.at += 1
            value |= (byte & 127) << shift
            if byte < 128:
                return value


def read_student_file(data):
    """Returns the records by tag. Any other section, or a string that none uses, is an error."""
    assert data[:5] == b"NLAB\x01" and data[-4:] == zlib.crc32(data[:-4]).to_bytes(4, "little")
    file = Reader(data[5:-4])
    sections = {file.take(4).decode(): Reader(file.take(file.number())) for _ in range(file.number())}
    assert not file.has_more()

    strings, pool = [], sections.pop("STRS")
    while pool.has_more():
        strings.append(pool.take(pool.number()).decode())

    records = {tag: [] for tag in FIELD_COUNTS}
    for tag, body in sections.items():
        while body.has_more():
            records[tag].append(tuple(strings[body.number()] for _ in range(FIELD_COUNTS[tag])))

    assert set(strings) == {text for rows in records.values() for row in rows for text in row}
    return records


# The routers form a ring. Fault n spoils router n's address if n is even, and else its cable.
rng = random.Random(1)
points = [rng.randint(1, 8) for _ in range(FAULTS)]
forbidden = {tuple(rng.sample(range(FAULTS), 2)) for _ in range(2 * FAULTS)}
cables = [(f"r{n}:east", f"r{(n + 1) % ROUTERS}:west") for n in range(ROUTERS)]

lines = ["title Ring", "answer SECRET"]
for n in range(ROUTERS):
    lines += [f"device r{n} router", f"port r{n}:east", f"port r{n}:west"]
    lines += ["cable %s %s" % cables[n], f"setting r{n} address right-{n}"]
for n in range(FAULTS):
    lines += [f"fault SECRET-fault-{n} {points[n]}", f"  hint hint-{n}", f"  answer SECRET-answer-{n}"]
    lines += ["  unplug %s %s" % cables[n] if n % 2 else f"  set r{n} address wrong-{n}"]
    lines += [f"  avoid SECRET-fault-{b}" for a, b in sorted(forbidden) if a == n]

write_lines("source", lines)
write_lines("roster", (f"student {n}" for n in range(STUDENTS)))
run("build source --out master")
run(f"export master --roster roster --seed 1 --points {POINTS} --out class --key key")

with open("key") as key:
    entries = {entry.split("\n")[0]: entry for entry in key.read().split("\n\n")[1:]}
assert sorted(entries) == sorted(os.listdir("class")) and len(entries) == STUDENTS

faults_of = {}
for name, entry in entries.items():
    with open(f"class/{name}", "rb") as file:
        data = file.read()
    assert b"SECRET" not in data and hashlib.sha256(data).hexdigest() in entry

    records = read_student_file(data)
    joined = {frozenset(cable) for cable in records["CABL"]}
    planted = {n for n in range(ROUTERS) if frozenset(cables[n]) not in joined}
    planted |= {int(value[6:]) for _, _, value in records["SETS"] if value.startswith("wrong-")}
    assert len(records["SETS"]) == ROUTERS
    assert sum(points[n] for n in planted) == POINTS
    assert not any(a in planted and b in planted for a, b in forbidden)
    assert sorted(records["HINT"]) == sorted((f"hint-{n}",) for n in planted)
    assert {int(n) for n in re.findall(r"Fault SECRET-fault-(\d+)", entry)} == planted
    faults_of[name] = frozenset(planted)
assert len(set(faults_of.values())) == STUDENTS

copies = [f"class/{name}" for name in entries]
assert run("audit --master master", *copies).stdout.count(": clean\n") == STUDENTS
assert "SECRET-answer-0" in run("audit --master master master", exit_code=1).stdout


def scores(folder):
    rows = run(f"grade master --key key --in {folder} --csv").stdout.splitlines()[1:]
    return [tuple(row.split(",")) for row in rows]


assert scores("class") == [(name[:-4], "0", str(POINTS), "graded") for name in entries]

# Everyone hands in the working network less its first 30 cables. Each of those is an unrepaired
# fault for a student who was given that fault, and damage for any other.
lost = {"cable %s %s" % cable for cable in cables[:30]}
write_lines("repaired", (line for line in lines
                         if not line.startswith(("answer", "fault", " ")) and line not in lost))
run("build repaired --out repaired.lab")
os.mkdir("in")
expected = []
for name, planted in faults_of.items():
    os.link("repaired.lab", f"in/{name}")
    score = POINTS - sum(points[n] if n % 2 and n in planted else 1 for n in range(30))
    expected.append((name[:-4], str(max(score, 0)), str(POINTS), "graded"))
assert scores("in") == expected

# Everyone's file is renamed, and comes after nine earlier tries that are still untouched.
for name in entries:
    os.rename(f"in/{name}", f"in/{name[:-4]} (9).LAB")
    for attempt in range(9):
        os.link(f"class/{name}", f"in/{name[:-4]} ({attempt}).lab")
assert scores("in") == expected
