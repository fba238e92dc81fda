#!/usr/bin/env python3
"""Compares the checker with Go itself, on random decoders: against_go.py [SEED...].

Each round checks the decoders, and then runs them on records that are cut at every length.
- Wherever Go panics for a read that's out of range, the checker must have reported it.
- Once a suggested check is added, its run of reads must never panic.
- Nor may they be reported again.
Later rounds weaken some of those checks by one byte, to get decoders that are only just wrong.

The first two hold for any seed, or there's a bug. For about one seed in 13, which is one check in
5,000, something is still reported in a run's place, for one of the reasons that NOTES.md gives.
"""
import multiprocessing
import os
import random
import re
import subprocess
import sys

from decoders import HARNESS, decoders

REJECT = 'panic("rejected")'
FOLDER = os.getcwd()


def check(lines):
    """Returns each run as its position, its reads and the code to add. A read is its line and its text.

    Also returns, for each of those that's a call, the read that it's reported for.
    """
    with open("decoders.go", "w") as file:
        file.write("\n".join(lines) + "\n")
    result = subprocess.run([os.environ["PROGRAM"], "decoders.go"], capture_output=True, text=True)
    assert result.returncode in (0, 1), result.stderr
    runs, reads, causes = [], [], {}
    for line, column, kind, rest in re.findall(r"^decoders.go:(\d+):(\d+): (uncovered|fix): (.*)", result.stdout, re.M):
        if kind == "uncovered":
            reads.append((int(line), rest.split(" can ")[0]))
            if cause := re.search(r", for (.*?) at decoders.go:(\d+)", rest):
                causes[reads[-1]] = (int(cause[2]), cause[1])
        else:
            place, _, test = rest.partition(", reject the record if ")
            fix = ""
            if place.endswith("before this statement"):
                fix = f"if {test} {{ {REJECT} }}; "
            elif test and lines[int(line) - 1][: int(column) - 1].endswith(("&& ", "|| ")):
                fix = f"(!({test}) || reject()) && "
            runs.append(((int(line), int(column)), reads, fix))
            reads = []
    return runs, causes


def panics():
    result = subprocess.run(["go", "run", "decoders.go", "harness.go"], capture_output=True, text=True)
    assert result.returncode == 0, result.stderr
    return [[int(line) for line in stack.split()] for stack in result.stdout.splitlines()]


def compare(seed, count=60):
    os.makedirs(f"{FOLDER}/{seed}", exist_ok=True)
    os.chdir(f"{FOLDER}/{seed}")
    random.seed(seed)
    with open("harness.go", "w") as file:
        file.write(HARNESS)
    lines = decoders(count) + [f"func reject() bool {{ {REJECT} }}"]
    protected, panic_count, fix_count = set(), 0, 0
    unprotected, reported = set(), set()
    for round in range(5):
        runs, causes = check(lines)

        # A helper's new check may move the report of one of its other reads to a call.
        protected -= {call for call, cause in causes.items() if cause in reported - protected}
        reported = {read for _, reads, _ in runs for read in reads}
        unprotected |= reported & protected
        for stack in panics():
            assert {line for line, _ in reported} & set(stack), f"seed {seed}: the panic at lines {stack} wasn't reported"
            assert {line for line, _ in reported - protected} & set(stack), f"seed {seed}: a check let lines {stack} panic"
            panic_count += 1

        # A check goes on its statement's own line, so that the numbers of the lines stay the same.
        protected, checks = set(), {}
        for position, reads, fix in runs:
            if fix:
                checks[position] = checks.get(position, "") + fix
                protected.update(reads)
                fix_count += 1
        protected -= {read for _, reads, fix in runs if not fix for read in reads}
        for (line, column), added in sorted(checks.items(), reverse=True):
            lines[line - 1] = lines[line - 1][: column - 1] + added + lines[line - 1][column - 1 :]
        if round >= 2:
            protected = set()
            weaken = lambda found: f" < -1+{found[1]}" if random.random() < 0.1 else found[0]
            lines = [re.sub(r"(?<=\)) < (\d|int\()", weaken, line) if "reject" in line else line for line in lines]

    assert not unprotected, f"seed {seed}: no panic got past a check, but these are still reported: {sorted(unprotected)}"
    assert panic_count > count and fix_count > count, "the decoders were too simple to show anything"
    print(f"seed {seed}: {panic_count} panics were all reported, and {fix_count} checks were added")


if __name__ == "__main__":
    with multiprocessing.get_context("fork").Pool(3) as pool:
        pool.map(compare, [int(seed) for seed in sys.argv[1:]] or [1, 6, 8, 23, 37, 64], chunksize=1)
