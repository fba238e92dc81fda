#!/usr/bin/env python3
"""Puts //shortrec:accept comments on random lines of random decoders: accepting.py [SEED...].

With any decoders:
- The "needs" lines stay the same, and each comment is either listed or warned about.
- Wherever Go panics, a line on the way is reported or has a listed comment.
- No line with a comment is reported, and nor is any that wasn't before.

With those whose reads can be taken out without changing anything else:
- The same lines are reported as if the accepted reads, and those behind accepted calls, had been taken out.
- A comment is listed just if something is reported when only the reads behind its line are left in.

Of 100 seeds, 4 had a comment that was needlessly listed, for the reason that README.md gives. That's
about one comment in 8,000. The rest holds for any seed, or there's a bug.
"""
import random
import re
import sys

import tagged
from decoders import MAIN, decoders
from harness import panics, run_checker, write

COMMENT = " //shortrec:accept it's fine"


def check(lines, marked):
    """Returns the "needs" lines, and the numbers of the lines that are reported and listed."""
    write("decoders.go", *(line + COMMENT * (number in marked) for number, line in enumerate(lines, 1)))
    result = run_checker("decoders.go")
    numbers = lambda kind, text: [int(line) for line in re.findall(rf"decoders.go:(\d+):\d+: {kind}", text)]
    reported, listed = numbers("uncovered", result.stdout), numbers("accepted: it's fine", result.stdout)
    assert result.returncode == (1 if reported else 0), result.stderr
    assert f"found {len(reported)} uncovered" in result.stdout.splitlines()[-1]
    assert sorted(listed + numbers("there's nothing to accept", result.stderr)) == sorted(marked)
    return re.findall(r".* needs .*", result.stdout), set(reported), set(listed)


def compare_with_go(seed):
    lines = decoders(40)
    needs, before, _ = check(lines, set())
    stacks = panics(MAIN)
    everywhere = range(1, len(lines) + 1)
    for marked in [{n for n in everywhere if random.random() < share} for share in (0.1, 0.5, 1)] + [before]:
        own_needs, reported, listed = check(lines, marked)
        assert own_needs == needs, f"seed {seed}: the needs changed"
        assert reported <= before - marked, f"seed {seed}: lines {reported - (before - marked)} are reported"
        assert before & marked <= listed, f"seed {seed}: lines {before & marked - listed} aren't listed"
        for stack in stacks:
            assert (reported | listed) & set(stack), f"seed {seed}: the panic at lines {stack} was hidden"
    assert len(stacks) > 40, "the decoders were too safe to show anything"


def is_read(line):
    return line.startswith("_ =")


def is_call(line):
    return line.startswith(tuple(tagged.HELPERS))


def copied(lines):
    """Gives a copy of the helpers, with a decoder that never runs them."""
    return [line.replace("@", "@copy") for line in lines[:-2] + lines[-1:]]


def alone(lines, kept):
    """Leaves in only one read, or those behind one call, which goes to a copy of the helpers."""
    others = ["" if is_read(line) else line for line in lines]
    others[kept] = lines[kept].replace("@", "@copy")
    return others + copied(lines)


def without(lines, places):
    """Takes out some reads, and those behind some calls. A call stays, as its branches teach the caller things."""
    emptied = ["" if is_read(line) else line for line in lines]
    rest = [emptied[at].replace("@", "@copy") if at in places else line for at, line in enumerate(lines)]
    return rest + copied(emptied)


def compare_with_fewer_reads(seed, count=100):
    wholes = [tagged.decoder() for _ in range(count)]
    places = tagged.write_copies(wholes)
    with open("decoders.go") as file:
        lines = file.read().splitlines()
    own = lambda number: wholes[places[number][0]][places[number][1]]
    marked = [n for n in range(2, len(places)) if (is_read(own(n)) or is_call(own(n))) and random.random() < 0.3]
    _, reported, listed = check(lines, set(marked))

    taken_out = [{places[n][1] for n in marked if places[n][0] == owner} for owner in range(count)]
    rest = tagged.reported(list(map(without, wholes, taken_out)))
    wanted = {places.index((owner, at)) for owner, found in enumerate(rest) for at in found}
    assert reported == wanted, f"seed {seed}: the reports differ at lines {sorted(reported ^ wanted)}"

    singles = tagged.reported([alone(wholes[places[n][0]], places[n][1]) for n in marked])
    wanted = {number for number, found in zip(marked, singles) if found}
    assert wanted <= listed, f"seed {seed}: the comments at lines {sorted(wanted - listed)} accepted nothing"
    assert listed <= wanted, f"seed {seed}: the comments at lines {sorted(listed - wanted)} were needlessly listed"
    assert min(len(reported), len(listed), len(marked) - len(listed)) > count / 2, "too few to show anything"
    print(f"seed {seed}: {len(listed)} of {len(marked)} comments were listed, and no other read was hidden")


for seed in map(int, sys.argv[1:] or [1, 6]):
    random.seed(seed)
    compare_with_go(seed)
    compare_with_fewer_reads(seed)
