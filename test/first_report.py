#!/usr/bin/env python3
"""Checks on random decoders that no read hides another: first_report.py [SEED [DECODERS]].

A decoder's helpers have many reads that end at the same few bytes. It's checked as a whole, and then
once for each read, with the others left out.
- If Go finds that the one read can run past the end, it's reported, itself or at a call on the way.
- The whole decoder is reported at just the lines where one of its reads is.
"""
import os
import random
import re
import subprocess
import sys

HARNESS = """package main

import ("fmt"; "math/rand"; "runtime"; "strings")

var seen = map[string]bool{}

// try prints the lines of decoders.go that were running at a panic, once for each stack.
func try(run func()) {
	defer func() {
		if recover() == nil { return }
		callers := make([]uintptr, 64)
		frames, stack := runtime.CallersFrames(callers[:runtime.Callers(0, callers)]), ""
		for frame, more := frames.Next(); more; frame, more = frames.Next() {
			if strings.HasSuffix(frame.File, "decoders.go") { stack += fmt.Sprint(" ", frame.Line) }
		}
		if !seen[stack] { fmt.Println(stack) }
		seen[stack] = true
	}()
	run()
}

func main() {
	random := rand.New(rand.NewSource(1))
	for _, decode := range decoders {
		for i := range 300 {
			b := make([]byte, 4+i%3)
			for j := range b { b[j] = byte(random.Intn(4)) }
			try(func() { decode(b, byte(random.Intn(4))) })
		}
	}
}
"""

# Each @ stands for the number of a copy of the decoder, and so keeps its helpers' names apart.
HELPERS = ["word@", "left@", "right@", "middle@", "outer@"]


def pick(*choices):
    choice = random.choice(choices)
    return choice() if callable(choice) else choice


def read():
    return f"_ = b[{pick(3, 4, 4, 4, '3+int(b[0])', '3+int(kind)')}]"


def call(helpers):
    return f"{random.choice(helpers)}({pick('b', 'b', 'b[1:]')}, {pick('kind', 'kind', 'b[0]', 1)})"


def statement(helpers):
    simple = lambda: call(helpers) if helpers and random.random() < 0.6 else read()
    tag = pick("b[0]", "b[0]", "kind")
    return pick(
        lambda: [simple()],
        lambda: [simple()],
        lambda: [f"if {tag} {pick('==', '!=', '>')} 1 {{", simple(), "}"],
        lambda: [f"if {tag} == 1 {{", simple(), "} else {", simple(), "}"],
        lambda: [f"switch {tag} {{", "case 1:", simple(), "case 2, 0:", simple(), "case 3:", simple(), "}"],
        lambda: [f"for range {pick(2, tag)} {{", simple(), "}"],
    )


def decoder():
    """Its check covers the tags and the reslicing, so that only a line with a read can be at fault."""
    body = lambda helpers: [line for _ in range(random.randint(1, 2)) for line in statement(helpers)]
    left = body(HELPERS[:1])
    bodies = [[read()], left, pick(left, body(HELPERS[:1])), body(HELPERS[:3]), body(HELPERS[1:4])]
    lines = []
    for name, own in zip(HELPERS, bodies):
        lines += [f"func {name}(b []byte, kind byte) {{", *own, "}"]
    never_run = "; ".join(f"{name}(nil, 0)" for name in HELPERS)
    check = pick("", "", " || b[0] == 2 && len(b) < 6", " || kind == 1 && len(b) < 5")
    return lines + [
        f"func Decode@(b []byte, kind byte) {{ if false {{ {never_run} }}",
        f"if len(b) < 4{check} {{ return }}",
        f"outer@(b, {pick('kind', 'b[0]')})",
        "}",
    ]


def write(copies):
    """Returns for each line of the file its copy, and its place in that."""
    places, lines = [None, None], ["package main"]
    for number, copy in enumerate(copies):
        places += [(number, at) for at in range(len(copy))]
        lines += [line.replace("@", str(number)) for line in copy]
    with open("decoders.go", "w") as file:
        file.write("\n".join(lines) + "\n")
    return places


def reported(copies):
    places, found = write(copies), [set() for _ in copies]
    result = subprocess.run([os.environ["PROGRAM"], "decoders.go"], capture_output=True, text=True)
    assert result.returncode in (0, 1), result.stderr
    for line in re.findall(r"^decoders.go:(\d+):\d+: uncovered", result.stdout, re.M):
        number, at = places[int(line)]
        found[number].add(at)
    return found


def panics(copies):
    places = write(copies)
    names = ", ".join(f"Decode{number}" for number in range(len(copies)))
    with open("harness.go", "w") as file:
        file.write(f"{HARNESS}var decoders = []func([]byte, byte){{{names}}}\n")
    result = subprocess.run(["go", "run", "decoders.go", "harness.go"], capture_output=True, text=True, timeout=100)
    assert result.returncode == 0, result.stderr
    stacks = [[places[int(line)] for line in stack.split()] for stack in result.stdout.splitlines()]
    return [(stack[0][0], {at for _, at in stack}) for stack in stacks]


def main(seed=1, count=150):
    random.seed(seed)
    wholes, singles, owners = [decoder() for _ in range(count)], [], []
    for owner, lines in enumerate(wholes):
        reads = [at for at, line in enumerate(lines) if line.startswith("_ =")]
        singles += [["" if at in reads and at != kept else line for at, line in enumerate(lines)] for kept in reads]
        owners += [owner] * len(reads)

    alone, stacks = reported(singles), panics(singles)
    for number, stack in stacks:
        assert stack & alone[number], f"the panic at lines {stack}, from 0, wasn't reported:\n" + "\n".join(singles[number])

    wanted = [set() for _ in wholes]
    for owner, lines in zip(owners, alone):
        wanted[owner] |= lines
    wrong = [
        f"is reported at lines {sorted(found)}, from 0, and not {sorted(right)}:\n" + "\n".join(lines)
        for lines, found, right in zip(wholes, reported(wholes), wanted)
        if found != right
    ]
    assert not wrong, f"{len(wrong)} of {count} decoders are wrong. One {min(wrong, key=len)}"
    assert len(stacks) > count, "the decoders were too safe to show anything"
    print(f"{len(stacks)} panics were all reported, and no read hid another in {count} decoders")


if __name__ == "__main__":
    main(*map(int, sys.argv[1:]))
