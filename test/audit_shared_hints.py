#!/usr/bin/env python3
"""Times audits by the built program, $PROGRAM, of a lab whose faults are easy, medium or hard.

Each setting of each PC breaks in the same way at all three levels, and the PCs share their hints.
"""
from helpers import run, write_lines

KEYS = ["address", "dns", "gateway"]
CHECK, COMPARE = 'hint "Check the %s."', 'hint "Compare with a working PC."'
NO_SUCH_DRAW = "no allowed set of the master's faults gives this network and these hints"
STUDENTS = [f"student{n}" for n in range(1, 31)]


def source(pcs):
    yield "title T"
    for pc in (f"pc{n}" for n in range(1, pcs + 1)):
        yield f"device {pc} pc"
        for key in KEYS:
            yield f"setting {pc} {key} good"
            for points, level in enumerate(["easy", "medium", "hard"], 1):
                yield f"fault {pc}-{key}-{level} {points}\n  set {pc} {key} bad"
                yield from (f"  {hint}" for hint in [CHECK % key, COMPARE][:3 - points])


def is_possible(network, hints):
    """Each COMPARE has to follow a CHECK, and each CHECK needs a broken setting of its own."""
    is_in_order = all(hint != COMPARE or before != COMPARE
                      for before, hint in zip([COMPARE] + hints, hints))
    return is_in_order and all(
        hints.count(CHECK % key) <= sum(line.endswith(f" {key} bad") for line in network)
        for key in KEYS)


def edits(hints):
    for at in range(len(hints)):
        yield hints[:at] + hints[at + 1:]
    for at in range(0, len(hints) + 1, 3):
        yield from (hints[:at] + [added] + hints[at:] for added in [COMPARE, CHECK % KEYS[at // 3 % 3]])


def audit(master, verdicts):
    exit_code = 0 if set(verdicts.values()) == {"clean"} else 1
    printed = run(f"audit --master {master}", *verdicts, exit_code=exit_code, seconds=5).stdout
    assert printed.splitlines() == [f"{copy}: {verdict}" for copy, verdict in verdicts.items()], printed


write_lines("roster", STUDENTS)
for pcs, points in [(8, 50), (10, 60)]:
    master, folder = f"master{pcs}", f"class{pcs}"
    write_lines("source", source(pcs))
    run(f"build source --out {master}")
    run(f"export {master} --roster roster --seed spring --points {points} --out {folder} --key key{pcs}")
    audit(master, {f"{folder}/{student}.lab": "clean" for student in STUDENTS})

    for student in ["student10", "student28"]:
        lines = run(f"show {folder}/{student}.lab").stdout.splitlines()
        network = [line for line in lines if not line.startswith("hint")]
        verdicts = {}
        for number, hints in enumerate(edits([line for line in lines if line.startswith("hint")])):
            copy = f"edited-{pcs}-{student}-{number}"
            write_lines("source", network + hints)
            run(f"build source --out {copy}")
            verdicts[copy] = "clean" if is_possible(network, hints) else NO_SUCH_DRAW
        assert len(set(verdicts.values())) == 2
        audit(master, verdicts)
