"""Random decoders, and a Go program that runs them on records that are cut at every length."""
import random

from harness import pick

# It needs harness.TRY beside it.
MAIN = """package main

import ("math"; "math/rand")

func main() {
	random := rand.New(rand.NewSource(1))
	bytes := []byte{0, 0, 0, 0, 1, 1, 2, 3, 4, 7, 128, 254, 255}
	numbers := []int{0, 0, 1, 2, 3, 5, 9, -1, -4, math.MaxInt, math.MaxInt - 3, math.MinInt}
	record := func(size int) []byte {
		b := make([]byte, size)
		for i := range b { b[i] = bytes[random.Intn(len(bytes))] }
		return b[:size:size]
	}
	for _, decode := range decoders {
		for i := range 1500 {
			size := i % 30
			if size == 29 { size = 250 + random.Intn(20) }
			b := record(size)
			r := &reader{buf: b, at: random.Intn(3)}
			if i%7 < 4 { r.buf = record(random.Intn(30)) }
			q := r
			if random.Intn(2) == 0 { q = &reader{buf: record(random.Intn(30))} }
			fuel = 100
			try(func() { decode(b, numbers[random.Intn(len(numbers))], r, q) })
		}
	}
}
"""

PRELUDE = """package main
import "encoding/binary"
var _ = binary.BigEndian
var fuel float64
type reader struct { buf []byte; at int; failed bool }
func tick() { if fuel--; fuel < 0 { panic("too long") } }
func (r *reader) has(n int) bool { return r.at+n <= len(r.buf) }
func (r *reader) take(n int) []byte {
if r.failed || n < 0 || len(r.buf) < n { r.failed = true; return nil }
taken := r.buf[:n]
r.buf = r.buf[n:]
return taken
}""".split("\n")


def small():
    return str(random.choice([0, 1, 1, 2, 2, 3, 4, 6]))


def named_slice():
    return pick("b", "b", "b", "c", "r.buf", "r.buf", "q.buf")


def number(depth=2):
    if depth == 0:
        return pick("n", "at", "at", "r.at", "int(size)", "int(wide)", lambda: f"len({named_slice()})")
    return pick(
        lambda: number(0), lambda: number(0), lambda: number(0),
        lambda: f"{number(depth - 1)} {pick('+', '+', '-')} {small()}",
        lambda: f"{number(depth - 1)} {pick('+', '-')} {number(0)}",
        lambda: f"({number(depth - 1)}) {pick('* 2', '/ 2', '% 4', '& 3', '&^ 3', '>> 1', '<< 1', '| 1')}",
        lambda: f"int({pick('size', 'wide')} {pick('+', '-', '*')} {small()})",
        lambda: f"int({pick('int8', 'uint8', 'uint64')}({number(depth - 1)}))",
        lambda: f"int({named_slice()}[{small()}])",
        lambda: f"{pick('min', 'max')}({number(0)}, {amount(0)})",
    )


def amount(depth=1):
    return pick(small, lambda: number(depth))


def piece():
    start = amount()
    bounds = pick(f"{start}:", f"{start}:", f":{start}", f"{start}:{start} + {amount(0)}")
    return f"{named_slice()}[{bounds}]"


def condition(depth=1):
    if depth > 0 and random.random() < 0.25:
        return f"{condition(0)} {pick('&&', '||')} !({condition(0)})"
    comparison = pick("<", "<", "<=", ">", ">=", ">=", "==", "!=")
    return pick(
        lambda: f"len({named_slice()}) {comparison} {amount()}",
        lambda: f"len({named_slice()}) {comparison} {amount()}",
        lambda: f"{number(1)} {comparison} {amount()}",
        lambda: pick("ok", "r.failed", "c == nil", f"r.has({amount(0)})"),
    )


def simple(helpers):
    call = lambda: f"{random.choice(helpers)}({pick(named_slice, piece)}, {amount()}, {pick('r, q', 'q, r', 'r, r')})"
    return pick(
        lambda: f"size = {named_slice()}[{amount()}]",
        lambda: f"size = {named_slice()}[{amount()}]",
        lambda: f"wide = binary.LittleEndian.Uint32({pick(named_slice, piece)})",
        lambda: f"{named_slice()} = {piece()}",
        lambda: "{0} = {0}[{1}:]".format(named_slice(), amount(0)),
        lambda: f"{pick('at', 'n', 'r.at', 'q.at')} {pick('=', '+=', '+=', '-=')} {amount()}",
        lambda: f"{named_slice()}[{small()}] = {pick('size', '255')}",
        lambda: pick("b, c = c, b", "r, q = q, r", "*q = reader{buf: b}", "q = &reader{buf: c}", "drop()"),
        lambda: f"c = {pick('r', 'q')}.take({amount(0)})",
        lambda: f"size = r.buf[len(r.take({small()}))]",
        lambda: f"ok = {condition()}",
        lambda: f"c, at, ok = {call()}" if helpers else "at++",
        lambda: f"c, at, ok = {call()}" if helpers else "at++",
    )


def block(helpers, depth, in_loop=False):
    lines = []
    inner = lambda looping=in_loop: block(helpers, depth - 1, looping)
    for _ in range(random.randint(1, 3) if depth < 2 else random.randint(3, 7)):
        leave = pick("return c, at, ok", "return b, n, false", *(["break", "continue"] if in_loop else []))
        kind = random.random() * (1 if depth > 0 else 0.75)
        if kind < 0.55:
            lines.append(simple(helpers))
        elif kind < 0.75:
            lines += [f"if {condition()} {{", leave, "}"]
        elif kind < 0.85:
            lines += [f"if {condition()} {{", *inner(), "} else {", *inner(), "}"]
        elif kind < 0.88:
            lines += [f"switch {number(0)} {{", "case 0, 2:", *inner(), "fallthrough", "default:", *inner(), "}"]
        else:
            header = pick(condition, f"at = range {named_slice()}", f"range {amount(0)}", f"at = 0; at < {number(1)}; at += 2")
            lines += [f"for {header} {{", "tick()", *inner(True), "}"]
    return lines


def function(name, helpers):
    body = block(helpers, 2)
    closure = ["drop := func() {", f"c = c[{small()}:]", "}"] if "drop()" in body else []
    return [
        f"func {name}(b []byte, n int, r, q *reader) (c []byte, at int, ok bool) {{",
        "var size uint8; var wide uint32; _, _ = size, wide",
        *closure, *body, f"return {named_slice()}, at, {condition(0)}", "}",
    ]


def decoders(count):
    lines = list(PRELUDE)
    for i in range(count):
        lines += function(f"inner{i}", []) + function(f"outer{i}", [f"inner{i}"])
        lines += function(f"Decode{i}", [f"inner{i}", f"outer{i}"])
    names = ", ".join(f"Decode{i}" for i in range(count))
    return lines + [f"var decoders = []func([]byte, int, *reader, *reader) ([]byte, int, bool){{{names}}}"]
