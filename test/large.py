#!/usr/bin/env python3
"""Runs the built program on shapes of code whose paths or summaries could grow exponentially.

Each is safe but for its last reads, which are one byte short. There's one, unless READS has more.
"""
import time

from harness import run_checker, write


def decoder(length, body):
    return f"func Decode(b []byte) (sum int) {{\nif len(b) < {length} {{ return }}\n{body}\nreturn\n}}"


def lines(count, line):
    return "\n".join(line(i) for i in range(count))


ACCEPT = " //shortrec:accept padded"

SHAPES = {
    "5,000 fields": decoder(5000, lines(5001, lambda i: f"sum ^= int(b[{i}])")),
    "a checksum of 3,000 bytes": decoder(
        3000, "sum = len(b) - 1\n" + lines(3001, lambda i: f"sum {'|^'[i % 2]}= int(b[{i}]); sum |= 1")
    ),
    "1,000 optional fields": decoder(
        2001, "at := 1\n" + lines(1000, lambda i: f"if b[{i}] > 9 {{ sum ^= int(b[at]); at += 2 }}") + "\n_ = b[at]"
    ),
    "500 sized fields": decoder(
        0, lines(500, lambda _: "if len(b) < 1 || len(b) <= int(b[0]) { return }; b = b[1+int(b[0]):]") + "\n_ = b[0]"
    ),
    "1,000 kinds of record": decoder(
        2, "switch int(b[0])<<8 + int(b[1]) {\n" + lines(1000, lambda i: f"case {3 * i}: sum = int(b[1])") + "\n}\n_ = b[2]"
    ),
    "a chain of 5,000 helpers": "func f5000(b []byte) { _ = b[0] }\n"
    + lines(5000, lambda i: f"func f{i}(b []byte) {{ f{i + 1}(b[1:]) }}") + "\n" + decoder(5000, "f0(b)"),
    "helpers that call the next twice, 40 deep": "func f40(b []byte) int { if b[0] > 9 { return 1 }; return int(b[0]) }\n"
    + lines(40, lambda i: f"func f{i}(b []byte) int {{ return f{i + 1}(b) ^ f{i + 1}(b[{1 << (39 - i)}:]) }}")
    + "\n" + decoder((1 << 40) - 1, "f0(b)"),
    "1,000 fixed loops": decoder(6000, lines(1000, lambda _: "for range 3 { b = b[2:] }") + "\n_ = b[0]"),
    "fixed loops 4 deep, of 64 billion passes": decoder(
        64 * 10**9, "for range 1000000 {\n" + "for range 40 {\n" * 3 + "b = b[1:]" + "}" * 4 + "\n_ = b[0]"
    ),
    "a helper with 1,000 versions": "func f(b []byte, version int) { if len(b) < 1000 { return }\nswitch version {\n"
    + lines(1000, lambda i: f"case {3 * i}: _ = b[{i}]") + "\n} }\n"
    + decoder(1, lines(1000, lambda i: f"f(b, {i})") + "\n_ = b[1]"),
    "helpers that each test another bit, 40 deep": "func f40(b []byte, bits int) { if len(b) > 0 { _ = b[0] } }\n"
    + lines(40, lambda i: f"func f{i}(b []byte, bits int) {{ if len(b) < 2 {{ return }}; if bits&{1 << i} != 0 {{ f{i + 1}(b[2:], bits) }} else {{ f{i + 1}(b[1:], bits) }} }}")
    + "\n" + decoder(1, "f0(b, 5)\n_ = b[1]"),
    "256 tags, read at 200 offsets": "func f(b []byte) { switch b[0] {\n" + lines(256, lambda i: f"case {i}: _ = b[2]")
    + "\n} }\nfunc g(b []byte) {\n" + lines(200, lambda i: f"f(b[{i}:])") + "\n}\n" + decoder(201, "g(b)"),
    "1,000 dispatches to any of 1,000 functions": "var table []func([]byte)\n"
    + lines(1000, lambda i: f"func F{i}(b []byte) {{ if len(b) > {i} {{ table[b[{i}]](b[1:]) }} }}")
    + "\n" + decoder(1000, lines(1000, lambda i: f"table[b[{i}]](b[{i}:])") + "\n_ = b[1000]"),
    "1,000 interfaces over 1,000 embedding types": lines(
        1000, lambda i: f"type t{i} struct {{ error }}; func (t{i}) Read(b []byte) {{ if len(b) > 0 {{ _ = b[0] }} }}"
    ) + "\n" + decoder(1, lines(1000, lambda i: f"interface {{ Read([]byte); error }}(t{i}{{}}).Read(b)") + "\n_ = b[1]"),
    "1,000 interfaces that no type fits": lines(
        1000, lambda i: f"type t{i} struct {{ error }}; func (t{i}) Read(b []byte) {{}}; var v{i} interface {{ Read([]byte); Close() }}"
    ) + "\n" + decoder(1, lines(1000, lambda i: f"v{i}.Read(b)") + "\n_ = b[1]"),
    "300 conditions in one statement": decoder(
        0, "_ = []bool{\n" + lines(300, lambda i: f"b[{2 * i}] == 1 && b[{2 * i + 1}] == 1,") + "\n}"
    ),
    "a chain of 5,000 helpers that && may skip": "var level float64\nfunc f5000(b []byte) bool { return b[0] == 1 }\n"
    + lines(5000, lambda i: f"func f{i}(b []byte) bool {{ return level > 0 && f{i + 1}(b[1:]) }}") + "\n" + decoder(5000, "f0(b)"),
    "5,000 accepted fields": decoder(0, lines(5000, lambda i: f"sum ^= int(b[{i + 1}]){ACCEPT}") + "\n_ = b[0]"),
    "a chain of 5,000 helpers that each accept a read": "func f5000(b []byte) { _ = b[0] }\n"
    + lines(5000, lambda i: f"func f{i}(b []byte) {{ f{i + 1}(b[1:])\n_ = b[9000] }}{ACCEPT}") + "\n" + decoder(5000, "f0(b)"),
    "500 slices whose end moves their start": "type reader struct { at int }\n"
    + "func (r *reader) move(n int) int { r.at += n; return r.at }\n"
    + decoder(2000, "r := &reader{}\n" + lines(500, lambda _: "_ = b[r.at:r.move(4)]") + "\n_ = b[r.at]"),
    "1,000 capped sizes": decoder(1000, lines(1000, lambda i: f"_ = b[min(int(b[{i}])+900, 1000)]")),
    "a size that's capped 200 times": decoder(256, lines(200, lambda i: f"sum = max(min(sum, int(b[{i}])), int(b[{i + 1}]))") + "\n_ = b[sum+1]"),
    "2,000 accepted drops": decoder(0, lines(2000, lambda _: f"b = b[4:]{ACCEPT}\n_ = b[:]") + "\nif len(b) != 0 { _ = b[1] }"),
    "50 accepted drops, each with its half": decoder(
        0, lines(50, lambda _: f"b = b[4:]{ACCEPT}\n_ = b[:len(b)/2]") + "\n_ = b[len(b)]"
    ),
    "loops 10 deep": decoder(0, "for len(b) >= 2 { b = b[1+int(b[1]&1):]\n" * 10 + "}" * 10 + "\n_ = b[len(b):][0]"),
}

READS = {
    "helpers that call the next twice, 40 deep": "2 uncovered reads",
    "256 tags, read at 200 offsets": "256 uncovered reads",
    "300 conditions in one statement": "600 uncovered reads",
    "1,000 capped sizes": "1,000 uncovered reads",
}


def check(name, *arguments):
    start = time.monotonic()
    result = run_checker(*arguments, exit_codes=[1], timeout=60)
    print(f"{name}: {time.monotonic() - start:.1f} s")
    return result


for name, source in SHAPES.items():
    write("large.go", "package trip", source)
    result = check(name, "large.go")
    assert result.stdout.endswith(f"found {READS.get(name, '1 uncovered read')}.\n"), result.stdout[-2000:]
    assert "can be 1 byte short" in result.stdout, result.stdout[-2000:]
    assert result.stdout.count(": accepted: ") == source.count(ACCEPT), result.stderr[-2000:]

# Each of 1,000 packages in a cache imports the next, and has a type that the library is handed.
write("go.mod", "module cam", lines(1001, lambda i: f"require acme.io/P{i} v1.0.0"))
for i in range(1001):
    body = "next.F(b[1:]); var v interface{} = T(b); fmt.Print(v)" if i < 1000 else "_ = b[0]"
    write(
        f"cache/acme.io/!p{i}@v1.0.0/p.go",
        f'package p; import ("fmt"; next "{f"acme.io/P{i + 1}" if i < 1000 else "io"}")',
        f'type T []byte; func (T) String() string {{ return "" }}; func F(b []byte) {{ {body} }}',
    )
write("large.go", 'package trip; import "acme.io/P0"', decoder(1000, "p.F(b)"))
result = check("a chain of 1,000 dependencies", "--deps", "cache", ".")
assert "p.F(b) can be 1 byte short" in result.stdout and result.stdout.endswith("1 uncovered read.\n"), result
