#!/usr/bin/env python3
"""Compares the checker with Go itself, on the corners of the language that random decoders miss.

Each case is one line, which Go runs under its old rules for loop variables and under its new ones.
If that panics for a read that's out of range, the line has to be reported. If it has b[9], that's the
read, and no other report will do.
"""
import os
import re

from harness import entries, run_checker, run_go, write

PRELUDE = """package main
import ("encoding/json"; "fmt"; "go/scanner"; "log/slog"; "net"; "time")
type reader struct { buf []byte; text string; at int }
type pair struct { a, b int }
func (r *reader) fill() int { r.buf, r.text, r.at = make([]byte, 8), "12345678", 0; return 0 }
func (r *reader) drain() int { r.buf, r.text, r.at = nil, "", 9; return 0 }
func (r *reader) move(to int) int { r.at = to; return 4 }"""

MAIN = """package main
import ("fmt"; "runtime"; "strings")
func try(line int, run func(*reader, []byte, uint8)) {
	defer func() {
		if failure, is := recover().(runtime.Error); is && !strings.Contains(failure.Error(), "nil") { fmt.Println(line) }
	}()
	run(&reader{}, make([]byte, 4), 1)
}
func main() { for line, run := range cases { try(line, run) } }
"""

# What's read may be taken before a later call in its statement, or after it.
PIECES = ["r.buf", "r.buf[:len(r.buf)]", "[]byte(r.text)", "append(r.buf)", "string(r.buf)", "r.text + r.text", "(*r).text"]
AROUND = [
    "X", "int(X) + 1", "X == 1", "any(X)", "any(X).(byte)", "pair{int(X), 1}", "any(pair{int(X), 1})", "&pair{int(X), 1}",
    "[]byte{X}", "map[byte]int{X: 1}", "map[int]byte{1: X}", "map[byte]int(nil)[X]", "map[int]int(nil)[int(X)]",
    "map[pair]int(nil)[pair{int(X), 1}]", "string(rune(X))", "pair{int(X), 1} == pair{}", "max(X, 1)", "float64(X)",
]


def orders():
    for before, call in [("", "r.fill()"), ("r.fill(); ", "r.drain()")]:
        for piece in PIECES:
            yield f"{before}first#({piece}, {call}) }}; func first#[T string | []byte](b T, _ int) {{ _ = b[0]"
        for around in AROUND:
            yield f"{before}func(any, int) {{}}({around.replace('X', 'r.buf[0]')}, {call})"
            yield f"{before}_, _ = {around.replace('X', 'r.buf[0]')}, {call}"


# V is a number that the calls change: from 1 to 2 by FIRST, and to 3 by SECOND. Both return 4.
NUMBERS = [
    ("r.at = 1", "r.at", "r.move(N)"),
    ("r.at = 1; move := r.move", "r.at", "move(N)"),
    ("r.at = 1; p := &r.at", "*p", "r.move(N)"),
    ("at := 1; move := func(to int) int { at = to; return 4 }", "at", "move(N)"),
    ("at := 1; move := func(to int) int { at = to; return 4 }", "at&7", "move(N)"),
    ("b[0] = 1; move := func(to int) int { b[0] = byte(to); return 4 }", "b[0]", "move(N)"),
]
SIZED = [
    *(f"{whole}[{bounds}]" for whole in ["make([]byte, 4)", "make([]int, 4)", "new([4]byte)"]
      for bounds in ["V:FIRST", ":V:FIRST", "V:FIRST:SECOND", "V:V:FIRST", "0*FIRST:V:SECOND", "int(V)+0*FIRST:SECOND"]),
    '"1234"[V:FIRST]', "make([]byte, V, FIRST)", "make([]byte, min(int(V), FIRST))", "make([]byte, int(V)+0*FIRST)",
]


def sizes():
    """Whichever moment Go takes a number at, the checker has to allow for the length that comes of it."""
    for start, number, call in NUMBERS:
        for sized in SIZED:
            sized = sized.replace("V", number).replace("FIRST", call.replace("N", "2")).replace("SECOND", call.replace("N", "3"))
            for size in [1, 2, 3]:
                yield f"if len(b) < 4 {{ return }}; {start}; if len({sized}) == {size} {{ _ = b[9] }}"
    yield "r.fill(); _ = make([]int, 256)[int(r.buf[0])+r.drain():r.fill()]"  # It's only short between the calls.


# Each X is an operand that Go evaluates, for every kind of expression and statement that has one.
OPERANDS = [
    *(f"_ = {whole}[{bounds}]" for whole in ["b", "[]int{0}", "new([1]byte)", "new([1]int)", "[][]byte{b}", "[]struct{}{{}}"]
      for bounds in ["X", "X:X", ":X:X", "X:X:X"]),
    '_ = "a"[X]', '_ = "a"[X:X]', "_ = map[int]int{X: X}[X]", "_ = []int{X}[:]", "_ = [1]int{X}", "_ = pair{X, X}.a",
    "_ = &pair{a: X}", "_ = []*pair{{X, X}}", "_ = *[]*int{new(int)}[X]", "_ = &[]int{0}[X]", "_ = -X + ^X", "_ = X << X",
    "_ = X < X", "_ = !(X == 0 && X == 1 || X == 0)", "_ = float64(X) * float64(X)", "_ = complex(float64(X), float64(X))",
    "_ = string(rune(X)) + string(rune(X))", "_ = []rune(string(rune(X)))", "_ = any(X) == any(X)", "_, _ = any(X).(int)",
    "_ = []error{nil}[X] == nil", "_ = nil == []error{nil}[X]", "_ = [1]int([]int{X})", "_ = make([]int, X, X)",
    "_ = make([]byte, X, X)", "_ = make(map[int]int, X)", "_ = make(chan int, X)", "_ = append([]int{X}, X, X)",
    "_ = append([]int{X}, []int{X}...)", "copy([]int{X}, []int{X})", "_ = len([]int{X}) + cap([]int{X})", "_ = min(X, X, X)",
    "_ = max(float64(X), float64(X))", "clear([]int{X})", "delete(map[int]int{}, X)", "panic(X)", "fmt.Sprint(X, X)",
    "_ = time.Duration(X).Round(time.Duration(X))", "[]net.IP{nil}[X].UnmarshalText(make([]byte, X))", "[]*reader{r}[X].move(X)",
    "_ = []*reader{r}[X].move", "(*reader).move([]*reader{r}[X], X)", "[]func(...int){func(...int) {}}[X](X, X)",
    "f := func(int, ...int) {}; f(X, X)", "defer []func(int){func(int) {}}[X](X)", "go []func(int){func(int) {}}[X](X)",
    "var _, _ = X, X", "s := []int{0}; s[X], s[X] = X, X", "s := []int{0}; s[X] += X", "s := []int{0}; s[X]++",
    "m := map[int]int{}; m[X] = X", "c := []chan int{make(chan int, 1)}; c[X] <- X; <-c[X]", "close([]chan int{make(chan int)}[X])",
    "c := []chan int{nil}; select { case c[X] <- X: case <-c[X]: default: }", "if _ = X; X == 1 {} else if X == 0 {}",
    "for _ = X; X == 0 && r.at == 0; r.at += 1 + X {}", "for range make([]int, X) {}", "s := []int{0}; for s[X], s[X] = range []int{X} {}",
    "for range (map[int]int{X: 0}) {}", "switch _ = X; X { case 1 + X, 2 + X: }", "switch { case X == 1, X == 2: }",
    "switch _ = X; any(X).(type) {}", "func() (int, int) { return X, X }()",
]


def operands():
    """One operand at a time reads past the end, and the rest are 0."""
    for statement in OPERANDS:
        first, *rest = statement.split("X")
        for chosen in range(len(rest)):
            filled = "".join(("int(b[9])" if at == chosen else "zero") + text for at, text in enumerate(rest))
            yield f"if len(b) < 4 {{ return }}; zero := 0; _ = zero; {first}{filled}"


def assignments():
    """The targets' indexes are worked out before any of them is stored to."""
    for targets in ["at, b[at]", "r.at, b[r.at]", "*p, b[at]"]:
        for source in ["0, 1", "func() (int, byte) { return 0, 1 }()", "range []byte{1}", "range map[int]byte{0: 1}"]:
            statement = f"for {targets} = {source} {{}}" if source.startswith("range") else f"{targets} = {source}"
            yield f"if len(b) < 4 {{ return }}; at := 9; r.at = 9; p := &at; _ = p; {statement}"


def conversions():
    for shape in ["[N]byte", "*[N]byte"]:
        for sizes in [[8], [2, 8], [8, 2]]:
            terms = " | ".join("~" + shape.replace("N", str(size)) for size in sizes)
            call = f"if len(b) >= 4 {{ convert#[{shape.replace('N', '8')}](b) }}"
            yield f"{call} }}; func convert#[T {terms}](b []byte) {{ _ = T(b)"


def loop_variables():
    """A pointer to the first pass's variable leads to the last pass's too, before Go 1.22."""
    for header in ["i := 0; i < 3; i++", "i := range [3]int{}", "i, _ := range []int{1, 2, 3}"]:
        for step in ["1", "1 + int(width)"]:
            for index in ["*first", "*first - 2"]:
                body = f"p := &i; if at == 0 {{ first = p }}; at += {step}"
                yield f"var one [1]byte; var first *int; at := 0; for {header} {{ {body} }}; _ = one[{index}]"


# A type, a value of it, a method that changes that, and a test that's only true afterward.
CHANGES = [
    ("json.RawMessage", 'json.RawMessage("12345678")', "UnmarshalJSON", '[]byte("1")', "len(X) < 8"),
    ("net.IP", "net.IP(nil)", "UnmarshalText", '[]byte("10.0.0.1")', "X != nil"),
    ("slog.Level", "slog.LevelInfo", "UnmarshalText", '[]byte("WARN")', "X != 0"),
    ("net.Buffers", "net.Buffers{b}", "Read", "make([]byte, 9)", "len(X) == 0"),
    ("scanner.ErrorList", "scanner.ErrorList{nil}", "Reset", "", "len(X) == 0"),
    ("time.Time", "time.Time{}", "UnmarshalText", '[]byte("2027-01-09T00:00:00Z")', "X != (time.Time{})"),
]

# How a value is kept, the name that it's changed by, and the name that it's tested by.
HOMES = [
    ("var v T", "v", "v"), ("var v T; p := &v", "p", "v"), ("var v T; p := &v", "(*p)", "v"),
    ("var h struct { v T }", "h.v", "h.v"), ("h := new(struct { v T }); g := h", "g.v", "h.v"),
    ("s := make([]T, 1)", "s[0]", "s[0]"), ("", "global#", "global#"),
]


def library_methods():
    """Go takes a receiver's address by itself, so a call may change a value that it only names."""
    for kind, start, method, argument, test in CHANGES:
        for home, receiver, name in HOMES:
            for call in ["X.M(A)", "(X.M)(A)", "f := X.M; f(A)", "func() { X.M(A) }()", "func() { defer X.M(A) }()"]:
                call = re.sub("[XMA]", lambda found: {"X": receiver, "M": method, "A": argument}[found[0]], call)
                read = f"if {test.replace('X', name)} {{ _ = b[9] }}"
                yield f"{home.replace('T', kind)}; {name} = {start}; {call}; {read} }}; var global# {kind}; func _() {{"
    for core in ["[]byte", "int"]:  # The library only declares this method.
        yield (f"kept# = b; show#(*new(own#)); _ = kept#[:len(b)] }}; type own# {core}; var kept# []byte; "
               f"func (own#) String() string {{ kept# = nil; return `` }}; "
               f"func show#[T interface {{ ~{core}; fmt.Stringer }}](t T) {{ _ = t.String()")


bodies = [*orders(), *sizes(), *operands(), *assignments(), *conversions(), *loop_variables(), *library_methods()]
lines, cases = PRELUDE.split("\n"), {}
for body in bodies:
    line = len(lines) + 1
    cases[line] = body
    lines.append(f"func Case#(r *reader, b []byte, width uint8) {{ {body} }}".replace("#", str(line)))
lines.append("var cases = map[int]func(*reader, []byte, uint8){" + ", ".join(f"{line}: Case{line}" for line in cases) + "}")

os.makedirs("odd", exist_ok=True)
os.chdir("odd")
for version in ["1.21", "1.23"]:
    write("cases.go", *lines)
    write("harness.go", MAIN)
    write("go.mod", "module odd", f"go {version}")
    panicked = {int(line) for line in run_go(".").split()}
    reads = entries(run_checker(".", exit_codes=[1]).stdout, "uncovered", path="cases.go")
    reported = {read.line for read in reads if read.text.startswith("b[9] can ") or "b[9]" not in lines[read.line - 1]}
    missed = [cases[line] for line in sorted(panicked - reported)]
    assert not missed, f"these {len(missed)} panic in Go {version}, and weren't reported:\n" + "\n".join(missed)
    assert all(line in panicked for line in cases if "int(b[9])" in cases[line]), "an operand wasn't evaluated"
    assert len(panicked) > len(cases) / 3, "too few cases panicked to show anything"
    print(f"Go {version}: {len(panicked)} of {len(cases)} cases panicked, and all were reported")
