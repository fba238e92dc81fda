#!/usr/bin/env python3
"""Has Go judge the checks that are suggested around &&, || and capped sizes: skipping.py [SEED [DECODERS]].

In these random decoders, only && and || can keep a read from happening. So once the suggested checks
are added, a decoder has to reject exactly the records that it used to panic for.
- It may not reject a record that it had no trouble with, nor panic for one.
- It may not panic for any other, or be reported again, unless it was told to split a statement up.

Those with capped sizes have two more excuses. One that caps more than three sizes may be reported again,
since its paths may be merged. One that no record gets through may be told that no length check can help.

Of 100 seeds, 6 had a read that was needlessly reported again, which README.md allows on rare occasions.
"""
import random
import re
import sys
from collections import Counter

from harness import add_checks, code_for, entries, pick, run_checker, run_decoders, write

MAIN = """package main

import ("fmt"; "math/rand"; "runtime")

func outcome(run func()) (letter string) {
	defer func() {
		failure := recover()
		if _, is := failure.(runtime.Error); is { letter = "p" } else if failure != nil { letter = "r" }
	}()
	run()
	return "."
}

// Prints a line for each decoder, with a letter for each record: it panicked, was rejected or was fine.
func main() {
	random := rand.New(rand.NewSource(1))
	record := func() []byte {
		b := make([]byte, random.Intn(20))
		for i := range b { b[i] = byte(random.Intn(3)) }
		return b
	}
	for _, decode := range decoders {
		line := ""
		for range 1000 {
			b, r, q := record(), &reader{record()}, &reader{record()}
			if random.Intn(3) == 0 { q = nil }
			kind, level := byte(random.Intn(3)), random.Float64()
			line += outcome(func() { decode(b, kind, level, r, q) })
		}
		fmt.Println(line)
	}
}
"""

PRELUDE = """package main
type reader struct { buf []byte }
func (r *reader) skip() bool { r.buf = r.buf[2:]; return true }
func both(a, b bool) bool { return a == b }
func least(a, b int) int { if a < b { return a }; return b }
func most(a, b int) int { return max(a, b) }
func clamped(n int) int { if n < 2 { return 2 }; return min(n, 7) }
func reject() bool { panic("rejected") }""".split("\n")

CAP = r"(min|max|least|most|clamped|copy)\("
PARAMETERS = "b []byte, kind byte, level float64, r, q *reader"


def operand(helpers):
    """The checker can't follow a test of `level`, which is a float."""
    read = lambda name: f"{name}[{random.randrange(12)}] {pick('==', '!=')} 1"
    call = lambda: f"{random.choice(helpers)}({pick('b', 'b', 'b[2:]')}, {pick('kind', 'b[0]')}, level, r, q)"
    return pick(
        lambda: read("b"), lambda: read("b"), lambda: read("r.buf"), "b[b[0]+4] == 1", "r.skip()",
        lambda: pick(f"(q != nil && {read('q.buf')})", f"(q == nil || {read('q.buf')})"),
        "kind == 1", "level < 0.3", "level > 0.6", *[call] * 3 * bool(helpers),
    )


def condition(helpers, depth=2):
    if depth == 0 or random.random() < 0.3:
        return operand(helpers)
    left, right = condition(helpers, depth - 1), condition(helpers, depth - 1)
    return pick("{} && {}", "{} || {}", "{} && ({})", "{} || !({})", "both({}, {})").format(left, right)


def function(name, helpers):
    forms = ["ok = {}", "ok = {}", "if {} {{ ok = !ok }}", "for {} {{ break }}", "switch {{ case {}: }}"]
    body = [pick(*forms).format(condition(helpers, pick(0, 1, 2))) for _ in range(random.randint(0, 2))]
    return [f"func {name}({PARAMETERS}) (ok bool) {{", *body, f"return {condition(helpers, 1)}", "}"]


def decoder(number):
    inner, outer = f"inner{number}", f"outer{number}"
    main = function(f"Decode{number}", [inner, outer])
    main.insert(1, f"if len(b) < {pick(0, 0, 3, 8)} {{ return }}")
    return function(inner, []) + function(outer, [inner]) + main


def size(depth=2):
    if depth == 0:
        return pick("4*int(b[0])", "int(b[1]*5)", "int(kind)*6", "int(kind)", "len(b)", "len(r.buf)", "int(min(b[2], 1))*9")
    inner = lambda: size(random.randrange(depth))
    either = lambda: pick(inner, inner, str(random.randrange(1, 9)))
    return pick(
        *[lambda: f"min({inner()}, {either()})"] * 10, *[lambda: f"max({either()}, {inner()})"] * 6,
        lambda: f"min({either()}, {inner()}, {either()})", lambda: f"{inner()} + {either()}",
        lambda: f"{pick('least', 'most')}({inner()}, {either()})", lambda: pick(f"clamped({inner()})", "copy(make([]byte, 5), r.buf)"),
    )


def capped_decoder(number):
    """It makes all its reads, but how far they go depends on the least or the most of several sizes."""
    forms = ["_ = b[{}]", "_ = b[:{}]", "_ = b[1:1+{}]", "_ = b[{}:]", "_ = r.buf[{}:{}]", "_ = b[len(b)-({}):]", "{{ n := {}; _ = b[n] }}"]
    body = [pick(*forms).format(size(), size()) for _ in range(random.randint(1, 2))]
    return [f"func Decode{number}({PARAMETERS}) (ok bool) {{", f"if len(b) < {pick(0, 3)} {{ reject() }}", *body, "return", "}"]


def check(lines):
    """Returns the fixes."""
    write("decoders.go", *lines)
    return entries(run_checker("decoders.go").stdout, "fix")


def compare(decoder, count, may_have_wrong_bounds):
    lines, owners = list(PRELUDE), [None] * len(PRELUDE)
    for number in range(count):
        lines += decoder(number)
        owners += [number] * (len(lines) - len(owners))
    names = ", ".join(f"Decode{number}" for number in range(count))
    outcomes = lambda: run_decoders(f"{MAIN}var decoders = []func({PARAMETERS}) bool{{{names}}}").split()

    originals, fixes, before = list(lines), check(lines), outcomes()
    random.shuffle(fixes)  # No check may rely on another that goes at the same place.
    checks, unfinished = [], set()
    for fix in fixes:
        line, owner = lines[fix.line - 1], owners[fix.line - 1]
        is_hopeless = fix.text.startswith("no length check") and "." not in before[owner]
        if code := code_for(fix):
            checks.append((fix, code))
        elif fix.text.startswith("split") or may_have_wrong_bounds and is_hopeless:
            unfinished.add(owner)
            caps = set(re.findall(CAP, line))
            assert not (fix.text.startswith("split") and caps and caps <= {"min", "max"}), f"there's a check for {line}"
    check_count = add_checks(lines, checks)
    reported, after = {owners[fix.line - 1] for fix in check(lines)}, outcomes()

    changes = [set(zip(*both)) for both in zip(before, after)]
    choices = Counter(owner for line, owner in zip(originals, owners) for _ in re.findall(CAP, line))
    merged = {number for number in range(count) if choices[number] > 3}
    for harm, numbers in {
        "reject a good record": {number for number in range(count) if (".", "r") in changes[number]},
        "panic for a good record": {number for number in range(count) if (".", "p") in changes[number]},
        "still panic": {number for number in range(count) if "p" in after[number]} - unfinished,
        "are still reported": reported - unfinished - merged,
    }.items():
        sources = ["\n".join(line for line, owner in zip(lines, owners) if owner == number) for number in numbers]
        assert not sources, f"with their checks, {len(sources)} of {count} decoders {harm}, such as:\n{min(sources, key=len)}"
    assert check_count > count and len(unfinished) < count / 4, "too few checks were suggested to show anything"
    print(f"{check_count} checks rejected only what would have panicked, and {len(unfinished)} decoders need splitting up")


def main(seed=1, count=300):
    random.seed(seed)
    compare(decoder, count, may_have_wrong_bounds=False)
    compare(capped_decoder, count, may_have_wrong_bounds=True)


main(*map(int, sys.argv[1:]))
