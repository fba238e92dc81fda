#!/usr/bin/env python3
"""Checks how dependencies are followed: dependencies.py [SEED...].

- Random helpers have to get the same reports in a vendor folder as they do beside their callers.
- Go runs many ways of reaching a dependency's read without calling it by name. Each one panics, and
  has to be reported. A function beside it that nothing leads to mustn't be.
"""
import random
import re
import sys

from decoders import PRELUDE, function
from harness import run_checker, run_go, write


def check(*arguments):
    result = run_checker(*arguments)
    assert not result.stderr, result.stderr
    return result.stdout


def exported(lines):
    return re.sub(r"\b(inner\d+|outer\d+|reader|buf|at|failed|has|take|tick)\b", lambda name: name[0].capitalize(), "\n".join(lines))


def compare(seed, count=40):
    """Each function has the same lines in both layouts."""
    random.seed(seed)
    helpers, callers = PRELUDE[3:], []
    for i in range(count):
        inner, outer = function(f"inner{i}", []), function(f"outer{i}", [f"inner{i}"])
        callers += function(f"Decode{i}", [f"inner{i}", f"outer{i}"])
        for name, helper in [(f"outer{i}(", outer), (f"inner{i}(", inner)]:
            if any(name in line for line in callers + helpers):  # One that's never called would check for itself.
                helpers += helper

    start = 'import "encoding/binary"'
    write(f"{seed}/own/a.go", f"package cam; {start}", *callers)
    write(f"{seed}/own/b.go", f"package cam; {start}", *helpers)
    write(f"{seed}/split/a.go", f'package cam; {start}; import . "acme.io/d"', exported(callers))
    write(f"{seed}/split/vendor/acme.io/d/b.go", f"package d; {start}", exported(helpers))

    def lines(report):
        plain = re.sub(r"\S*/([ab]\.go)| \(\d+ in dependencies\)|Checked \d+ files?", r"\1", report)
        return plain.lower().splitlines()

    own = [line for line in lines(check(f"{seed}/own")) if not re.match(r"b\.go\S* \S+ needs ", line)]
    split = lines(check("--deps", f"{seed}/split/vendor", f"{seed}/split"))
    assert own == split, f"seed {seed}: these lines differ: {sorted(set(own) ^ set(split))}"
    assert sum(line.startswith("b.go") for line in split) > count, "the helpers were too simple to show anything"
    print(f"seed {seed}: {len(split)} lines were the same")


# Each is a dependency's code, and then mine. SHORT is a read that panics.
METHOD = "type T struct{}; func (T) Run() { SHORT }; "
WAYS = [
    ("func F() { SHORT }", "for _, f := range map[int]func(){1: d.F} { f() }"),
    ("func f() { SHORT }; var F = f", "d.F()"),
    ("var F = func() { SHORT }", "g := d.F; g()"),
    ("func f() { SHORT }; var all = []func(){f}; var same = all; func F() { same[0]() }", "d.F()"),
    ("func F() { f := func() { SHORT }; g := func() { defer f() }; g() }", "d.F()"),
    ("func F[V any]() { SHORT }", "f := d.F[int]; f()"),
    ("func f() { SHORT }; var once sync.Once; func F() { once.Do(f) }", "d.F()"),
    ("func All(yield func(int) bool) { SHORT }", "for range d.All {}"),
    ("func odd(n int) { SHORT; Even(n) }; func Even(n int) { if n > 0 { odd(n - 1) } }", "d.Even(2)"),
    ("func f() { SHORT }; var Hook func(); func init() { Hook = f }", "d.Hook()"),
    (METHOD, "f := d.T{}.Run; f()"),
    (METHOD, "(*d.T).Run(new(d.T))"),
    (METHOD + "type I interface{ Run() }", "d.I.Run(d.T{})"),
    (METHOD + "type I interface{ Run() }", "f := d.I(d.T{}).Run; f()"),
    (METHOD + "type I interface{ Run() }; type W struct{ I }", "d.W{I: d.T{}}.Run()"),
    (METHOD + "type W struct{ T; io.Closer }", "any(d.W{}).(interface{ Run(); Close() error }).Run()"),
    (METHOD + "func F[V any, P interface{ *V; Run() }]() { P(new(V)).Run() }", "d.F[d.T]()"),
    (METHOD, "reflect.ValueOf(d.T{}).Method(0).Call(nil)"),
    ("type T[V any] struct{}; func (*T[V]) Get() (v V) { SHORT; return }", "any(&d.T[int]{}).(interface{ Get() int }).Get()"),
    ("type t struct{}; func (t) run() { SHORT }; func F() { any(t{}).(interface{ run() }).run() }", "d.F()"),
    ("type T int; func (*T) UnmarshalText([]byte) error { SHORT; return nil }", 'json.Unmarshal([]byte(`{"a": 1}`), &map[d.T]int{})'),
    ("type t int; func (t) MarshalJSON() ([]byte, error) { SHORT; return nil, nil }; func New() any { return []any{t(1)} }", "json.Marshal(d.New())"),
    ("type t int; func (*t) UnmarshalJSON([]byte) error { SHORT; return nil }; type G[V any] struct{ A V; Next *G[V] }; type W struct{ G[t] }",
     'json.Unmarshal([]byte(`{"A": 1}`), new(d.W))'),
    ("type T struct{}; func (T) Read([]byte) (int, error) { SHORT; return 0, nil }", "io.ReadAll(io.MultiReader(d.T{}))"),
    ("type T struct{}; func (T) Read([]byte) (int, error) { SHORT; return 0, nil }", "var r io.LimitedReader; r.R, r.N = d.T{}, 1; io.ReadAll(&r)"),
    ("type T struct{ error }; func (T) Is(error) bool { SHORT; return false }", 'errors.Is(errors.Join(d.T{}), io.EOF)'),
    ("type T struct{}; func (T) Len() int { SHORT; return 0 }; type W struct{ T }; func (W) Less(i, j int) bool { return true }; func (W) Swap(i, j int) {}",
     "sort.Sort(d.W{})"),
    ("type file struct{ fs.File }; func (file) Stat() (fs.FileInfo, error) { SHORT; return nil, nil }; func (file) Close() error { return nil }; "
     "type T struct{}; func (T) Open(string) (fs.File, error) { return file{}, nil }", 'fs.Stat(d.T{}, "a")'),
]

MAIN = """package main
import ("fmt"; "runtime"; "strings"; IMPORTS)
func try(run func()) {
	defer func() { failure, is := recover().(runtime.Error); fmt.Println(is && strings.Contains(failure.Error(), "out of range")) }()
	run()
}
func main() { CALLS }"""


def with_imports(package, source, more=""):
    names = ["encoding/json", "errors", "io", "io/fs", "reflect", "sort", "sync"]
    used = [name for name in names if re.search(rf"\b{name.split('/')[-1]}\.", source)]
    return f"package {package}; {more}" + "".join(f'import "{name}"; ' for name in used) + "\n" + source


def try_ways():
    """Go builds them as one module. The checker gets one caller at a time, so that none can help another."""
    for i, (dependency, own) in enumerate(WAYS):
        source = dependency.replace("SHORT", "_ = kept[0]") + "\nvar kept []byte; func Unused() { _ = kept[1] }"
        write(f"ways/acme.io/d{i}/d.go", with_imports("d", source))
        write(f"ways/acme.io/own{i}/own.go", with_imports(f"own{i}", f"func Run() {{ {own} }}", f'import "acme.io/d{i}"; '))
        report = check("--deps", "ways", f"ways/acme.io/own{i}")
        assert "kept[0]" in report and "kept[1]" not in report, f"{dependency}\n{own}\n{report}"

    imports = "; ".join(f'"acme.io/own{i}"' for i in range(len(WAYS)))
    calls = "; ".join(f"try(own{i}.Run)" for i in range(len(WAYS)))
    write("ways/acme.io/go.mod", "module acme.io", "go 1.23")
    write("ways/acme.io/main.go", MAIN.replace("IMPORTS", imports).replace("CALLS", calls))
    printed = run_go(".", folder="ways/acme.io")
    assert printed.split() == ["true"] * len(WAYS), printed
    print(f"{len(WAYS)} ways to a read all panicked, and were reported")


for seed in sys.argv[1:] or [1, 2, 3]:
    compare(int(seed))
try_ways()
