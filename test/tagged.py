"""Random decoders whose helpers branch on tags, and whose reads can be taken out one at a time."""
import random

from harness import entries, pick, run_checker, write

# Each @ stands for the number of a copy of the decoder, and so keeps its helpers' names apart.
HELPERS = ["word@", "left@", "right@", "middle@", "outer@"]


def read():
    return f"_ = b[{pick(3, 4, 4, 4, '3+int(b[0])', '3+int(kind)')}]"


def call(helpers):
    return f"{random.choice(helpers)}({pick('b', 'b', 'b[1:]')}, {pick('kind', 'kind', 'b[0]', 1)})"


def statement(helpers):
    simple = lambda: call(helpers) if helpers and random.random() < 0.6 else read()
    tag = pick("b[0]", "b[0]", "kind")
    return pick(
        lambda: [simple()],
        lambda: [simple()],
        lambda: [f"if {tag} {pick('==', '!=', '>')} 1 {{", simple(), "}"],
        lambda: [f"if {tag} == 1 {{", simple(), "} else {", simple(), "}"],
        lambda: [f"switch {tag} {{", "case 1:", simple(), "case 2, 0:", simple(), "case 3:", simple(), "}"],
        lambda: [f"for range {pick(2, tag)} {{", simple(), "}"],
    )


def decoder():
    """Its check covers the tags and the reslicing, so that only a line with a read can be at fault."""
    body = lambda helpers: [line for _ in range(random.randint(1, 2)) for line in statement(helpers)]
    left = body(HELPERS[:1])
    bodies = [[read()], left, pick(left, body(HELPERS[:1])), body(HELPERS[:3]), body(HELPERS[1:4])]
    lines = []
    for name, own in zip(HELPERS, bodies):
        lines += [f"func {name}(b []byte, kind byte) {{", *own, "}"]
    never_run = "; ".join(f"{name}(nil, 0)" for name in HELPERS)
    check = pick("", "", " || b[0] == 2 && len(b) < 6", " || kind == 1 && len(b) < 5")
    return lines + [
        f"func Decode@(b []byte, kind byte) {{ if false {{ {never_run} }}",
        f"if len(b) < 4{check} {{ return }}",
        f"outer@(b, {pick('kind', 'b[0]')})",
        "}",
    ]


def write_copies(copies):
    """Returns for each line of the file its copy, and its place in that."""
    places, lines = [None, None], ["package main"]
    for number, copy in enumerate(copies):
        places += [(number, at) for at in range(len(copy))]
        lines += [line.replace("@", str(number)) for line in copy]
    write("decoders.go", *lines)
    return places


def reported(copies):
    """Returns for each copy the places in it that are reported."""
    places, found = write_copies(copies), [set() for _ in copies]
    for entry in entries(run_checker("decoders.go").stdout, "uncovered"):
        number, at = places[entry.line]
        found[number].add(at)
    return found
