#!/usr/bin/env python3
"""Compares the checker with Go itself, on random decoders: against_go.py [SEED...].

Each round checks the decoders, and then runs them on records that are cut at every length.
- Wherever Go panics for a read that's out of range, the checker must have reported it.
- Once a suggested check is added, its run of reads must never panic.
- Nor may they be reported again.
Later rounds weaken some of those checks by one byte, to get decoders that are only just wrong.

The first two hold for any seed, or there's a bug, unless this script takes two reads with the same
text on one line for the same one, as it does for seed 9004. For about one seed in 13, which is one check
in 5,000, something is still reported in a run's place, for one of the reasons that README.md gives.
"""
import multiprocessing
import os
import random
import re
import sys

from decoders import MAIN, decoders
from harness import add_checks, code_for, entries, panics, run_checker, write

REJECT = 'panic("rejected")'
FOLDER = os.getcwd()


def check(lines):
    """Returns each run as its fix, its reads and the code to add. A read is its line and its text.

    Also returns, for each of those that's a call, the read that it's reported for.
    """
    write("decoders.go", *lines)
    runs, reads, causes = [], [], {}
    for entry in entries(run_checker("decoders.go").stdout, "uncovered", "fix"):
        if entry.kind == "uncovered":
            reads.append((entry.line, entry.text.split(" can ")[0]))
            if cause := re.search(r", for (.*?) at decoders.go:(\d+)", entry.text):
                causes[reads[-1]] = (int(cause[2]), cause[1])
        else:
            # There's no place for a check in a loop's header, unless it's in a part.
            is_in_part = lines[entry.line - 1][: entry.column - 1].endswith(("&& ", "|| "))
            has_place = is_in_part or "before this statement" in entry.text
            runs.append((entry, reads, code_for(entry, REJECT) if has_place else ""))
            reads = []
    return runs, causes


def compare(seed, count=60):
    os.makedirs(f"{FOLDER}/{seed}", exist_ok=True)
    os.chdir(f"{FOLDER}/{seed}")
    random.seed(seed)
    lines = decoders(count) + [f"func reject() bool {{ {REJECT} }}"]
    protected, panic_count, fix_count = set(), 0, 0
    unprotected, reported = set(), set()
    for round in range(5):
        runs, causes = check(lines)

        # A helper's new check may move the report of one of its other reads to a call.
        protected -= {call for call, cause in causes.items() if cause in reported - protected}
        reported = {read for _, reads, _ in runs for read in reads}
        unprotected |= reported & protected
        for stack in panics(MAIN):
            assert {line for line, _ in reported} & set(stack), f"seed {seed}: the panic at lines {stack} wasn't reported"
            assert {line for line, _ in reported - protected} & set(stack), f"seed {seed}: a check let lines {stack} panic"
            panic_count += 1

        checks = [(fix, code) for fix, _, code in runs if code]
        add_checks(lines, checks)
        fix_count += len(checks)
        protected = {read for _, reads, code in runs if code for read in reads}
        protected -= {read for _, reads, code in runs if not code for read in reads}
        if round >= 2:
            protected = set()
            weaken = lambda found: f" < -1+{found[1]}" if random.random() < 0.1 else found[0]
            lines = [re.sub(r"(?<=\)) < (\d|int\()", weaken, line) if "reject" in line else line for line in lines]

    assert not unprotected, f"seed {seed}: no panic got past a check, but these are still reported: {sorted(unprotected)}"
    assert panic_count > count and fix_count > count, "the decoders were too simple to show anything"
    print(f"seed {seed}: {panic_count} panics were all reported, and {fix_count} checks were added")


if __name__ == "__main__":
    with multiprocessing.get_context("fork").Pool(3) as pool:
        pool.map(compare, [int(seed) for seed in sys.argv[1:]] or [1, 6, 8, 23, 37, 64], chunksize=1)
