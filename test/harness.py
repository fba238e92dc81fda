"""What the scripts share: running the checker, running Go, and adding a suggested check to a decoder."""
import os
import random
import re
import subprocess
from collections import namedtuple


def pick(*choices):
    """Draws one of the choices, and calls it if it's a function."""
    choice = random.choice(choices)
    return choice() if callable(choice) else choice


def write(path, *lines):
    os.makedirs(os.path.dirname(path) or ".", exist_ok=True)
    with open(path, "w") as file:
        file.write("\n".join(lines) + "\n")


def run_checker(*arguments, exit_codes=(0, 1), timeout=None):
    result = subprocess.run([os.environ["PROGRAM"], *arguments], capture_output=True, text=True, timeout=timeout)
    assert result.returncode in exit_codes, result.stderr
    return result


def run_go(*arguments, folder=".", timeout=None):
    """Returns what the Go program prints."""
    result = subprocess.run(["go", "run", *arguments], cwd=folder, capture_output=True, text=True, timeout=timeout)
    assert result.returncode == 0, result.stderr
    return result.stdout


# A line of the report, such as `decoders.go:7:9: uncovered: b[3] can be 4 bytes short`.
Entry = namedtuple("Entry", "line column kind text")


def entries(report, *kinds, path="decoders.go"):
    """Returns the lines of these kinds that a report has about one file."""
    found = re.findall(rf"^{re.escape(path)}:(\d+):(\d+): ({'|'.join(kinds)}): (.*)", report, re.M)
    return [Entry(int(line), int(column), kind, text) for line, column, kind, text in found]


def code_for(fix, rejection="reject()"):
    """Returns the Go that goes at a fix's place, or "" if it suggests no check. The decoder has to declare reject."""
    place, _, test = fix.text.partition(", reject the record if ")
    if not test:
        return ""
    return f"if {test} {{ {rejection} }}; " if place.endswith("before this statement") else f"(!({test}) || reject()) && "


def add_checks(lines, checks):
    """Takes each fix with its code. That goes on the fix's own line, so that the numbers of the lines stay the same."""
    by_place = {}
    for fix, code in checks:
        by_place[fix.line, fix.column] = by_place.get((fix.line, fix.column), "") + code
    for (line, column), code in sorted(by_place.items(), reverse=True):
        lines[line - 1] = lines[line - 1][: column - 1] + code + lines[line - 1][column - 1 :]
    return len(by_place)


TRY = """package main

import ("fmt"; "runtime"; "strings")

var seen = map[string]bool{}

// try prints the lines of decoders.go that were running at a runtime error, once for each stack.
func try(run func()) {
	defer func() {
		if _, is := recover().(runtime.Error); !is { return }
		callers := make([]uintptr, 64)
		frames, stack := runtime.CallersFrames(callers[:runtime.Callers(0, callers)]), ""
		for frame, more := frames.Next(); more; frame, more = frames.Next() {
			if strings.HasSuffix(frame.File, "decoders.go") { stack += fmt.Sprint(" ", frame.Line) }
		}
		if !seen[stack] { fmt.Println(stack) }
		seen[stack] = true
	}()
	run()
}"""


def run_decoders(main, *helpers, timeout=None):
    """Runs decoders.go with the source of a main function, and of any more files. Returns what that prints."""
    sources = {f"runner{number}.go": source for number, source in enumerate([main, *helpers])}
    for path, source in sources.items():
        write(path, source)
    return run_go("decoders.go", *sources, timeout=timeout)


def panics(main, timeout=None):
    """Takes a main function that runs each decoder by `try`. Returns the lines of decoders.go in each panic's stack."""
    return [[int(line) for line in stack.split()] for stack in run_decoders(main, TRY, timeout=timeout).splitlines()]
