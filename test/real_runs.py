#!/usr/bin/env python3
"""Checks that no real run is ever ruled out: real_runs.py [SEED...].

A false belief only shows as a panic if some read happens to rest on it. So Go runs random decoders,
and notes all their variables at many points. For some of those moments, a read that always fails is
then put at that point, behind a test that every variable is just what it was. Each has to be
reported, whatever merges, loops, stores, calls and wrapping came before it.
"""
import random
import re
import sys

from decoders import MAIN, condition, decoders, named_slice, simple
from harness import TRY, entries, pick, run_checker, run_decoders, write

NUMBERS = ["n", "at", "int(size)", "int(wide)", "len(b)", "len(c)", "len(r.buf)", "len(q.buf)", "r.at", "q.at"]
FLAGS = ["ok", "r.failed", "c == nil"]
SLICES = ["b", "r.buf"]

NOTES = """package main
import "fmt"
var extremes = map[[3]int]int{}
func flag(is bool) int { if is { return 1 }; return 0 }
func first(b []byte) int { if len(b) == 0 { return -1 }; return int(b[0]) }

// note prints the values if one of them is the least or the most that it has been at this point.
func note(point int, values ...int) {
	isNew := false
	for i, value := range values {
		if least, is := extremes[[3]int{point, i, 0}]; !is || value < least { extremes[[3]int{point, i, 0}], isNew = value, true }
		if most, is := extremes[[3]int{point, i, 1}]; !is || value > most { extremes[[3]int{point, i, 1}], isNew = value, true }
	}
	if isNew { fmt.Println("at", point, values) }
}
"""


HELPERS = [
    "var hooks = []func(*reader){func(r *reader) { r.at, r.buf = 7, r.buf[:len(r.buf)/2] }}",
    "func fresh(b []byte) *reader { return &reader{buf: b} }",
    "func skip(b []byte, at int) int { for at < len(b) { tick(); at += 1 + int(b[at]) }; return at }",
    "func drain(r *reader, k int) int { if k <= 0 { r.at = 5; return 0 }; r.at = 1; drain(r, k-1); return r.at }",
]


def rare_statement():
    """What the decoders never have by themselves."""
    late = lambda: f"if i == {pick(0, 1, 2)} {{ {pick(lambda: simple([]).replace('drop()', 'n++'), 'hooks[0](r)', 'break')} }}"
    return pick(
        narrow_arithmetic, narrow_arithmetic, narrow_arithmetic,
        lambda: f"if {condition(0)} {{ hooks[0]({pick('r', 'q')}) }}",
        lambda: f"{pick('r', 'q')} = fresh({named_slice()})",
        lambda: f"r, q = fresh(b), fresh({named_slice()})",
        lambda: f"at = skip({named_slice()}, {pick('at', 'n', '1')})",
        lambda: f"n = drain({pick('r', 'q')}, {pick(0, 1, 2)})",
        lambda: f"if len(b) > 9 {{ at = {' + '.join(f'int(b[{i}]&1)' for i in range(10))} }}",
        lambda: f"for i := 0; i {pick('<', '!=')} 3; i++ {{ tick(); {late()}; at += {pick('2', 'n')}; {late().replace('break', 'i++')} }}",
        lambda: "for range 2 { " * 5 + simple([]).replace("drop()", "n++") + " }" * 5,
    )


def narrow_arithmetic():
    """Arithmetic that's only in range on the path that does it, which a caller may not take."""
    kind, step = pick("uint8", "int8", "uint16", "uint32", "uint64"), pick("2", "4", "8")
    test, moved = pick(("k >= 8", "k - 8"), ("k < 30", "k * 4"), ("k < 100", "k + 20"), ("k <= 9", "9 - k"))
    scaled = pick(f"/ {step}", f"% {step}", ">> 1", f"&^ ({step} - 1)", "| 1", "^ 5")
    use = pick("at = {}", "r.at = {}", "_ = b[{}]").format(f"int(({moved}) {scaled})")
    return f"if k := {kind}({pick('n', 'n', 'r.at', 'len(b)')}); {test} {{ {use} }}"


def with_points(lines):
    """Puts a None before some statements. A probe's index comes from p, as if from a record, so
    that it's reported itself and not along with others at a call.
    """
    marked, is_inside = [], False
    for previous, line in zip([""] + lines, lines):
        line = re.sub(r"(func (inner|outer|Decode)\d+\()", r"\1p []byte, ", line)
        line = re.sub(r"(= (inner|outer)\d+\()", r"\1p, ", line).replace("[]func(", "[]func([]byte, ")
        is_inside = previous.startswith("var size") or is_inside and not line.startswith(("func ", "var "))
        if is_inside and not line.startswith(("}", "case", "default")) and not previous.startswith("drop :="):
            if random.random() < 0.2:
                marked.append(rare_statement())
            if random.random() < 0.5:
                marked.append(None)
        marked.append(line)
    return marked + HELPERS


def moments(lines):
    """Returns the values that Go saw at each point, by its position among the lines."""
    values = ", ".join(NUMBERS + [f"flag({each})" for each in FLAGS] + [f"first({each})" for each in SLICES])
    write("decoders.go", *(line or f"note({point}, {values})" for point, line in enumerate(lines)))
    printed = run_decoders(MAIN.replace("decode(b,", "decode(nil, b,"), TRY, NOTES)
    seen = {}
    for point, numbers in re.findall(r"^at (\d+) \[(.*)\]", printed, re.M):
        seen.setdefault(int(point), []).append([int(number) for number in numbers.split()])
    return seen


def probe(values):
    """A branch that the checker can't decide, and that doesn't come back to disturb what follows."""
    numbers, flags, firsts = values[: len(NUMBERS)], values[len(NUMBERS) : -len(SLICES)], values[-len(SLICES) :]
    tests = [f"{each} == {value}" for each, value in zip(NUMBERS, numbers)]
    tests += [each if value else f"!({each})" for each, value in zip(FLAGS, flags)]
    tests += [f"{each}[0] == {value}" for each, value in zip(SLICES, firsts) if value >= 0]
    steps = "".join(f"if !({test}) {{ panic(0) }}; " for test in tests)
    return f"if fuel < 0 {{ {steps}var none []byte; _ = none[p[0]]; panic(0) }}"


def compare(seed, count=40):
    random.seed(seed)
    lines = with_points(decoders(count))
    seen, probed = moments(lines), []
    for point, line in enumerate(lines):
        choices = seen.get(point, [])
        probed += [line] if line else map(probe, random.sample(choices, min(len(choices), 6)))

    write("probed/decoders.go", *probed)
    reads = entries(run_checker("probed", exit_codes=[1]).stdout, "uncovered", path="probed/decoders.go")
    reported = {read.line for read in reads if read.text.startswith("none[")}
    probes = {number + 1 for number, line in enumerate(probed) if "none[" in line}
    assert len(probes) > 10 * count, "too few points were reached to show anything"
    assert probes <= reported, f"seed {seed}: real runs were ruled out at lines {sorted(probes - reported)} of probed/decoders.go"
    print(f"seed {seed}: {len(probes)} moments of real runs were all allowed for")


for seed in sys.argv[1:] or [1, 2, 3, 6]:
    compare(int(seed))
