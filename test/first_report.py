#!/usr/bin/env python3
"""Checks on random decoders that no read hides another: first_report.py [SEED [DECODERS]].

A decoder's helpers have many reads that end at the same few bytes. It's checked as a whole, and then
once for each read, with the others left out.
- If Go finds that the one read can run past the end, it's reported, itself or at a call on the way.
- The whole decoder is reported at just the lines where one of its reads is.
"""
import random
import sys

from harness import panics
from tagged import decoder, reported, write_copies

MAIN = """package main

import "math/rand"

func main() {
	random := rand.New(rand.NewSource(1))
	for _, decode := range decoders {
		for i := range 300 {
			b := make([]byte, 4+i%3)
			for j := range b { b[j] = byte(random.Intn(4)) }
			try(func() { decode(b, byte(random.Intn(4))) })
		}
	}
}
"""


def panics_in(copies):
    """Returns for each panic its copy, and the places in that on its stack."""
    places = write_copies(copies)
    names = ", ".join(f"Decode{number}" for number in range(len(copies)))
    main = f"{MAIN}var decoders = []func([]byte, byte){{{names}}}"
    stacks = [[places[line] for line in stack] for stack in panics(main, timeout=100)]
    return [(stack[0][0], {at for _, at in stack}) for stack in stacks]


def main(seed=1, count=150):
    random.seed(seed)
    wholes, singles, owners = [decoder() for _ in range(count)], [], []
    for owner, lines in enumerate(wholes):
        reads = [at for at, line in enumerate(lines) if line.startswith("_ =")]
        singles += [["" if at in reads and at != kept else line for at, line in enumerate(lines)] for kept in reads]
        owners += [owner] * len(reads)

    alone, stacks = reported(singles), panics_in(singles)
    for number, stack in stacks:
        assert stack & alone[number], f"the panic at lines {stack}, from 0, wasn't reported:\n" + "\n".join(singles[number])

    wanted = [set() for _ in wholes]
    for owner, lines in zip(owners, alone):
        wanted[owner] |= lines
    wrong = [
        f"is reported at lines {sorted(found)}, from 0, and not {sorted(right)}:\n" + "\n".join(lines)
        for lines, found, right in zip(wholes, reported(wholes), wanted)
        if found != right
    ]
    assert not wrong, f"{len(wrong)} of {count} decoders are wrong. One {min(wrong, key=len)}"
    assert len(stacks) > count, "the decoders were too safe to show anything"
    print(f"{len(stacks)} panics were all reported, and no read hid another in {count} decoders")


main(*map(int, sys.argv[1:]))
