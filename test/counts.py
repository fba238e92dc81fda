#!/usr/bin/env python3
"""Compares the byte counts with Go itself, on random decoders: counts.py [SEED [DECODERS]].

Go runs each decoder with no check, to find the least size of record that it never runs past. For
a decoder of a fixed size, the count has to be exactly that. A check for that size has to cover it,
and a check for one byte fewer has to be reported. For any other decoder, a count that isn't said
to vary can't be too small, and nor can a check that's said to cover it. That goes for the count of
one that hands its record on too, however the function that reads it is called.
"""
import random
import re
import sys

from harness import entries, pick, run_checker, run_decoders, write

MAIN = """package main

import ("fmt"; "math/rand")

func fits(decode func([]byte, int, bool), b []byte, version int, wide bool) (ok bool) {
	defer func() { ok = recover() == nil }()
	decode(b, version, wide)
	return
}

func main() {
	random, record := rand.New(rand.NewSource(1)), make([]byte, 1<<24)
	for _, decode := range decoders {
		size := 0
		for i := range 200 {
			for j := range 200 { record[j] = byte(random.Intn(4)) }
			for step := 1 << 12; step > 0; step /= 2 {
				for !fits(decode, record[:size+step-1:size+step-1], i%5-1, i%2 == 0) { size += step }
			}
		}
		fmt.Println(size)
	}
}
"""

PARAMETERS = "b []byte, version int, wide bool"
SHARED = (
    'import ("bytes"; "io"; "runtime"); var _, _, _ = bytes.TrimPrefix, io.EOF, runtime.KeepAlive; '
    "func skip(b []byte, count int) []byte { for range count { b = b[3:] }; return b }; "
    "func skipTagged(b []byte, count int) []byte { return skip(b[1:], count) }; "
    "func _() { if false { skipTagged(nil, 0) } }; "
)

# These check nothing, so that Go panics wherever they're handed too little.
RECEIVERS = """
type record []byte
type cursor struct { buf []byte }
type sink struct{}
type body interface { decode([]byte) }
func far(b []byte) { _ = b[7] }
func farIn(c *cursor) { _ = c.buf[7] }
func farKept() { _ = kept[7] }
func (r record) last() { _ = r[7] }
func (r record) all(yield func([]byte) bool) { yield(r) }
func (c *cursor) last() { _ = c.buf[7] }
func (sink) decode(b []byte) { _ = b[7] }
func (sink) Write(b []byte) (int, error) { _ = b[7]; return len(b), nil }
func run(f func()) { f() }
func with[T any](f func(T), argument T) { f(argument) }
func later(b []byte) func() { return func() { _ = b[7] } }
func wait(done chan any) { if problem := <-done; problem != nil { panic(problem) } }
func work(b []byte, done chan any) { defer func() { done <- recover() }(); _ = b[7] }
var table, cursors, steps = []func([]byte){far}, []func(*cursor){farIn}, []func(){farKept}
var kept []byte
"""


def field():
    size = random.randint(1, 9)
    return pick(f"_ = b[{size - 1}]; b = b[{size}:]", f"b = b[{size}:]", f"_ = b[{size}]")


# These split the versions into 4 ranges, so there are never more than the 8 paths that stay apart.
def condition():
    version = f"version {pick('==', '==', '!=', '<=', '>')} {pick(1, 2)}"
    return pick(version, version, "wide", "!wide", f"{version} {pick('&&', '||')} wide")


def call(helpers):
    return f"b = {random.choice(helpers)}(b, {pick('version', 'version', 0, 1, 2, 3)}, {pick('wide', '!wide', 'true', 'false')})"


def counted(body):
    passes, step = pick(0, 1, 2, 3, 3, 5, 40), pick(1, 2, 3)
    return pick(
        f"for range {passes} {{ {body} }}",
        f"for range [{passes}]int{{}} {{ {body} }}",
        f"for i := 1; i {pick('<', '<=')} {passes * step}; i += {step} {{ {body} }}",
        f"for i := {pick('int', 'uint8')}(0); i != {passes * step}; i += {step} {{ {body} }}",
        f"for i := {pick('int', 'uint')}({passes}); i {pick('>', '!=')} 0; i-- {{ {body} }}",
        f"for i := 0; ; i++ {{ {body}; if i {pick('==', '>=')} {passes} {{ break }} }}",
    )


def loop(depth=1):
    size = random.randint(1, 4)
    return pick(
        f"b = {pick('skip', 'skipTagged')}(b, {pick(0, 1, 3, 40)})",
        lambda: f"for range {pick(2, 3, 16)} {{ if {condition()} {{ {field()} }} else {{ {field()} }} }}" if depth > 0 else field(),
        lambda: counted(pick(field, lambda: loop(0) if depth > 0 else field())),
        lambda: f"{{ at := 0; {counted(f'_ = b[at+{size - 1}]; at += {size}')}; b = b[at:] }}",
    )


def fixed_size(helpers, depth=2):
    inner = lambda: fixed_size(helpers, depth - 1)
    plain = [field, lambda: call(helpers) if helpers else field(), lambda: pick(field, loop)]
    nested = [
        lambda: f"if {condition()} {{ {inner()} }} else {{ {inner()} }}",
        lambda: f"if {condition()} {{ {inner()}; return b }}",
        lambda: f"switch version {{ case 1: {inner()}; case 2: {inner()}; default: {inner()} }}",
    ]
    return "; ".join(pick(*plain, *(nested if depth > 0 else [])) for _ in range(random.randint(1, 1 + depth)))


def any_size(helpers, depth=2, in_loop=False):
    inner = lambda looping=in_loop: any_size(helpers, depth - 1, looping)
    test = lambda: pick(condition, "b[0] > 1", "b[1]&1 == 0", "version&2 == 0")
    plain = [field, field, loop, lambda: call(helpers) if helpers else field()] * 2 + [
        lambda: f"if {test()} {{ {pick('return b', *(['break', 'continue'] * 2 if in_loop else []))} }}",
        lambda: pick("version++", "version = int(b[0])", "wide = !wide", "b = b[b[0]:]", "b = skip(b, version)"),
        lambda: pick(
            "b = bytes.TrimPrefix(b, nil)",
            "b = any(b).([]byte)",
            "{ kept := &b; runtime.KeepAlive(kept); b = *kept }",
            "{{ n := 0; {0}: {1}; if n++; n < 3 {{ goto {0} }} }}".format(f"again{random.getrandbits(40)}", field()),
        ),
    ]
    nested = [
        lambda: f"if {test()} {{ {inner()} }} else {{ {inner()} }}",
        lambda: f"for range {pick(2, 3, 'version', 'b[0]')} {{ {inner(True)} }}",
        lambda: f"for i := 0; i < 3; i++ {{ if {test()} {{ i++ }}; {inner(True)} }}",
        lambda: f"for i := 0; i != 3; i++ {{ if i == version {{ {inner(True)} }}; {field()} }}",
    ]
    return "; ".join(pick(*plain, *(nested * 2 if depth > 0 else [])) for _ in range(random.randint(1, 2)))


def handed(piece):
    return pick(
        "table[0](@)", "defer far(@)", "body(sink{}).decode(@)", "io.Writer(sink{}).Write(@)", "sink.decode(sink{}, @)",
        "{ done := make(chan any); go work(@, done); wait(done) }", "{ f := sink{}.decode; f(@) }", "with(far, @)",
        "{ p := @; defer func() { _ = p[7] }() }", "{ p := @; run(func() { _ = p[7] }) }", "later(@)()",
        "{ var p []byte; f := func() { _ = p[7] }; defer f(); p = @ }", "run(record(@).last)", "defer record(@).last()",
        "for p := range record(@).all { _ = p[7] }", "interface{ last() }(record(@)).last()",
        "cursors[0](&cursor{@})", "defer (&cursor{@}).last()", "interface{ last() }(&cursor{@}).last()",
        "kept = @; steps[0]()", "bytes.NewBuffer(append(@, 0)).WriteTo(sink{})",
    ).replace("@", piece)


def handing(helpers):
    """Only the innermost helper hands anything on, so that one way can't make up for another."""
    step = call(helpers[-1:]) if helpers else handed(pick("b", "b[1:]", "b[2:]", "b[1:9]"))
    return pick(f"_ = b[0]; {step}", f"b = b[1:]; {step}", f"_ = b[0]; if {condition()} {{ {step} }}")


def decoders(count, body):
    """Returns a line for each decoder and its helpers, with CHECK where its check goes."""
    lines = []
    for i in range(count):
        names = [f"inner{i}", f"middle{i}", f"outer{i}"]
        helpers = [f"func {name}({PARAMETERS}) []byte {{ {body(names[:depth])}; return b }}" for depth, name in enumerate(names)]
        start = pick("", "", lambda: f"if {condition()} {{ return }}; ")
        lines.append(f"{'; '.join(helpers)}; func Decode{i}({PARAMETERS}) {{ CHECK; {start}{call(names[2:])}; _ = b[0] }}")
    return lines


def write_checked(lines, sizes):
    checked = [line.replace("CHECK", f"if len(b) < {size} {{ return }}") for line, size in zip(lines, sizes)]
    write("decoders.go", "package main; " + SHARED + "\n".join(checked) + RECEIVERS.rstrip())


def real_sizes(lines):
    write_checked(lines, [0] * len(lines))
    names = ", ".join(f"Decode{i}" for i in range(len(lines)))
    printed = run_decoders(f"{MAIN}var decoders = []func([]byte, int, bool){{{names}}}", timeout=100)
    return [int(size) for size in printed.split()]


def check(lines, sizes):
    """Returns for each decoder what it's said to need, and whether a read is reported."""
    # A helper that's never called has to check for itself, which isn't the point here.
    never_run = lambda i: f"; func _() {{ if false {{ inner{i}(nil, 0, true); middle{i}(nil, 0, true) }} }}"
    write_checked([line + never_run(i) for i, line in enumerate(lines)], sizes)
    report = run_checker("decoders.go").stdout
    needs = dict(re.findall(r"Decode(\d+) needs ([^,\n]*)", report))
    reported = {entry.line for entry in entries(report, "uncovered")}
    return [(needs.get(str(i), ""), i + 1 in reported) for i in range(len(lines))]


def main(seed=1, count=200):
    random.seed(seed)
    lines = decoders(count, fixed_size)
    sizes = real_sizes(lines)
    wrong = []
    for missing in [0, 1]:
        for line, size, found in zip(lines, sizes, check(lines, [size - missing for size in sizes])):
            if found != (f"{size} byte{'s' * (size != 1)} of b", missing > 0):
                wrong.append(f"needs {size} and checks for {size - missing}, but got {found}: {line}")

    lines = decoders(3 * count, any_size)
    sizes, fixed = real_sizes(lines), 0
    for line, size, (needs, is_reported) in zip(lines, sizes, check(lines, [size - 1 for size in sizes])):
        said = re.fullmatch(r"(\d+) bytes? of b", needs)
        fixed += said is not None
        if not is_reported or (said and int(said[1]) < size):
            wrong.append(f"needs {size} and checks for {size - 1}, but got {(needs, is_reported)}: {line}")

    lines = decoders(count, handing)
    sizes = real_sizes(lines)
    for line, size, (needs, _) in zip(lines, sizes, check(lines, sizes)):
        if "varying" not in needs and needs != f"{size} byte{'s' * (size != 1)} of b":
            wrong.append(f"needs {size}, but got {needs!r}: {line}")

    assert not wrong, f"{len(wrong)} of {6 * count} answers are wrong. One {min(wrong, key=len)}"
    assert fixed > count, "too many counts varied to show anything"
    print(f"{count} decoders of a fixed size were counted exactly, and {fixed} other counts were enough")


main(*map(int, sys.argv[1:]))
