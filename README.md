# shortrec
A dashboard camera that loses power leaves a trip record that stops short, and Go code that reads past its end panics. shortrec finds those reads without running the code. It works out how many bytes each decoding function needs, reports the reads that the length checks before them don't cover, and suggests the check that's missing.

## Checking your code
Build it with `stet build`, which needs Go 1.23 or later and a C compiler. That writes tmp/main, and the folder tmp/main.foreign that has to stay beside it. This is examples/trip.go:

```go
// Package trip decodes a dashboard camera's trip records. It has mistakes for shortrec to find.
package trip

import (
	"encoding/binary"
	"errors"
)

var ErrShort = errors.New("the record stops short")

type Point struct{ Latitude, Longitude int32 }

type Trip struct {
	Started uint32
	Home    Point
	Driver  string
	Speeds  []uint16
}

func point(b []byte) Point {
	return Point{int32(binary.BigEndian.Uint32(b)), int32(binary.BigEndian.Uint32(b[4:]))}
}

func DecodeHeader(b []byte) (trip Trip, err error) {
	if len(b) < 8 {
		return trip, ErrShort
	}
	trip.Started = binary.BigEndian.Uint32(b)
	trip.Home = point(b[4:])
	size := int(b[12])
	trip.Driver = string(b[13 : 13+size])
	return trip, nil
}

func DecodeSpeeds(b []byte) (speeds []uint16, err error) {
	if len(b) < 1 || len(b) < 1+2*int(b[0]) {
		return nil, ErrShort
	}
	count := int(b[0])
	for b = b[1:]; count > 0; count-- {
		speeds = append(speeds, binary.BigEndian.Uint16(b))
		b = b[2:]
	}
	return speeds, nil
}
```

```
$ tmp/main examples
examples/trip.go:20:6: point needs 8 bytes of b, and relies on its callers for len(b) >= 8
examples/trip.go:24:6: DecodeHeader needs 13 bytes of b plus a varying number
examples/trip.go:29:14: uncovered: point(b[4:]) can be 4 bytes short, for binary.BigEndian.Uint32(b[4:]) at examples/trip.go:21:56
examples/trip.go:30:14: uncovered: b[12] can be 5 bytes short
examples/trip.go:29:2: fix: to protect the 2 reads above, before this statement, reject the record if len(b) < 13
examples/trip.go:31:23: uncovered: b[13:13 + size] can be 260 bytes short, by a size from the record
examples/trip.go:31:2: fix: to protect the read above, before this statement, reject the record if len(b) < size+13
examples/trip.go:35:6: DecodeSpeeds needs 1 byte of b plus a varying number, and makes its own checks
Checked 1 file, and found 3 uncovered reads.
```

- A **needs** line says how far a function's reads reach into each slice that it's given, on its longest path. A helper such as `point` may leave the checking to its callers.
- An **uncovered** line is a read, or a call of a helper, that some path reaches without enough bytes guaranteed.
- A **fix** line gives the check that would protect the run of reads above it, and says where it goes.

The exit code is 0 if every read is covered or accepted, 1 if any is reported, and 2 if the code can't be read or doesn't compile.

Each argument is a .go file or a folder to search. Give it a whole module, with its go.mod, so that it can follow helpers from one package to another. It reads only what its arguments name, and the standard library's types from your Go installation. If that isn't found, or is outside the system's folders, set GOROOT to what `go env GOROOT` prints.

### Checks after `&&` and `||`
A part that `&&` or `||` may skip gets its own check, as the body of an `if` does. In `b[0] == 2 && b[20] == 1`, only records of kind 2 need 21 bytes, so the fix points at `b[20]` and says "before this is evaluated". Write `b[0] == 2 && len(b) >= 21 && b[20] == 1`, or split the condition up to treat a short record as an error. If the part is in a helper, so is its fix. One call may then have several fix lines, and needs them all.

### Accepting a read
If a read is safe for a reason that the checker can't see, give the reason in a comment on its line:

```go
last := b[7] //shortrec:accept the camera pads these to 8 bytes
```

The reads that start on that line are then listed as accepted, and are reported neither there nor at a call. On a helper's call, the comment accepts what that one call leaves uncovered, even inside a dependency. A comment that has no reason, or nothing to accept, gets a warning.

### Dependencies
`--deps FOLDER` says where other people's packages are, as in `--deps vendor` or `--deps "$(go env GOMODCACHE)"`. In a module cache, the version is the one that your go.mod requires. A dependency's functions are judged as your own helpers are, even if they're exported, so your checks may cover their reads and theirs yours. Only what your code may lead to is reported.

`--trust IMPORT` is for a dependency whose insides you don't want to hear about. The packages at or below that import path then lend only their names, types and constants, and each gets a warning. Both options may be repeated.

In this README, the *given* code is what the arguments name, without its dependencies. NOTES.md has the finer rules, such as what counts as a read and which functions have to check for themselves.

## What's proved
**A report with no uncovered reads isn't itself a proof.** The checker turns Go into small steps, and follows each path through them. It tracks every length, offset and size as a sum of unknown numbers, such as `len(b) - size - 4`, along with the facts that the path's checks give. The proofs show that the pieces of reasoning below never rule out a run that can happen.

| This is proved | This is only tested |
|-|-|
| A read is only called safe if it's inside the slice for all numbers that pass the path's checks. The slice's length, and any that the read names, is assumed to be from 0 to 2^56. | Telling which numbers are such lengths |
| Dropping bytes from the front lowers the known length by exactly that many, and `b[from:to]` has exactly `to - from` bytes. | |
| A comparison gives exactly the facts that it states, and neither outcome is ruled out if some numbers would lead to it. | That a length which isn't 0 is positive, and what `min` and `max` give |
| Integer arithmetic allows for Go's own answer, at every width and even where it wraps around, and teaches the path nothing false. src/integers.stet has Go's rules for that. Sums of lengths and of addresses are taken not to wrap. | |
| The path's facts stay true when a long sum is shortened, or a loop's number of passes is filled in. | Finding that number |
| After a store, the path forgets every other value that the store may have changed, through any pointer. It's assumed that fields of different names or types don't overlap, and that a new object overlaps neither the caller's memory nor another new one. | Telling which object a pointer leads into |
| When paths are merged, a fact or a value is only kept if it holds on all of them. | Choosing the paths to merge, and lining up their memory |
| A guess at what holds on every pass of a loop is only accepted if no pass can break it. A pass knows only that guess, the facts from before the loop, and the ranges of Go's types. | Running the passes until a guess is accepted, the values that a pass starts with, loops more than four deep, and short loops that are followed a pass at a time |
| Each read that a function doesn't cover is either noted for the report, or is safe whenever its callers meet its needs. If outside code may call the function, it's always noted. | Holding a call to a helper's assumption that an offset isn't negative or huge, and gathering the noted reads into the report |
| A call only counts as meeting a need if the caller's facts guarantee it, with the same assumption about lengths. | Matching the caller's values to the helper's, handing a need on at the right size, and what a call returns and changes |
| In a helper's needs, a read that isn't accepted is never left to a need or a report that is. | Telling which reads and calls a comment accepts, and leaving just those out of the report |
| A suggested check demands every bound that was put into it. | Choosing those bounds and the check's place, and writing it as Go that compiles there and doesn't overflow |
| In a module cache, an import gets the longest matching module that the go.mod in question requires, at that version. It gets none if the given go.mod files disagree on that version, or one of them replaces the module. | Finding that go.mod, reading it, matching a module to an import path, and naming the folder |

## What's only tested
Everything else is only tested. That includes finding packages and reads, turning Go into steps, taking each path through the proved pieces, finding what a call may run, the byte counts, and the words of the report. So "on every path" and "a size from the record is never trusted unchecked" are proved a piece at a time, and tested as a whole.

`stet test --scripts` runs the .tests files in src/, and these scripts in test/:

| Script | What it checks |
|-|-|
| against_go.py | Go runs random decoders on records that are cut at every length. Each panic was reported, and none gets past a suggested check. |
| real_runs.py | No moment of a real run has been ruled out, even where no read rests on it. |
| skipping.py | Around `&&`, `\|\|` and capped sizes, the suggested checks reject just the records that used to panic. |
| counts.py | A count that isn't said to vary is never less than Go finds, and is exact for a decoder of a fixed size. |
| first_report.py | No read's report hides another's. |
| odd_go.py | Each panic is reported in the corners of Go that the random decoders lack. |
| dependencies.py | A helper gets the same reports in a vendor folder, and its reads are found however they're reached. |
| accepting.py | Comments on random lines hide only their own reads, and change no "needs" line. |
| large.py, example.sh | The built program copes with very long and deep code, and with real files and links. |

## Limits

### Where a crash goes unreported
- **Only reads of bytes are checked.** A number from the record may still size a buffer, as in `make([]Point, count)`, or index another table, as in `kinds[b[0]]`. That may panic or use up the memory.
- **Some other crashes aren't looked for.** These are a cast by `unsafe`, what the library needs outside the byte orders, as in `slices.Delete(b, 0, 4)`, and a division by an empty record's length. For `b[i%len(b)]`, the suggested check itself divides by it.
- **A short read from a file isn't noticed.** After `r.Read(b)`, all of b counts as there, though the rest may be zeros or the last record's.
- **Some code is left out with no warning.** That's a package of yours that's named vendor, unless it's an argument, a branch for another system, as under `if runtime.GOOS == "windows"` on Linux, and a dependency's assembly or C. Nor is it checked what your own callers do with a dependency's values, even by the methods that a type of yours embeds.
- **Warnings don't change the exit code.** A helper may rely on the callers that were given, though a file that was left out calls it with no check. If you name single files, nothing beside them is read.
- **An accepted read can still panic,** since the reason isn't checked. A comment takes in its whole line and whatever its calls lead to, and on a helper's read it holds for every caller. That includes reads and callers that are added later, and the listing doesn't name them.
- **Trust hides real crashes,** also in what a trusted package calls in other dependencies.
- **The wrong copy of a dependency may be used,** with no warning.
  - A given copy wins over a vendored or cached one, so keep stray copies and their go.mod files out of the search.
  - A vendor folder's versions aren't compared with go.mod, and all the given code uses the first folder that has a package, even code with no go.mod. Check modules one at a time if each has its own.
  - If you give an outer go.mod and leave out a nearer one, the outer one's versions are used.
- **Some things are assumed.**
  - Decoders are built for 64 bits. Where `int` has 32, `int(aUint32)` can be negative.
  - No other goroutine changes a record during a check and its read, and `unsafe` isn't used to change a slice.
  - A library call doesn't undo a check through something that an earlier call gave it, as logging could after `log.SetOutput(r)`, or as `flag.Parse()` could.
  - Readers keep io.Reader's rules, and code that wasn't given assigns to no global that the given code never assigns to.
  - No slice is longer than 2^48, and a loop ends within 2^56 passes.

### Where a safe read is reported, or a check asks too much
- A read that's safe for a reason that the checker can't follow is reported. For example, paths are merged when there are many, and loops more than four deep forget the checks outside them. For about one suggested check in 5,000 in random decoders, something is still reported once it's added, for those reasons or as an earlier read is still uncovered.
- A read through a struct that has a generic field, such as a `sql.Null[int]`, is always reported, and gets no count.
- A trusted package's checks cover nothing, and an accepted read is no check either. So `b[0]` is reported after an accepted `b[7]` or `b = b[4:]`. So are a few reads that can't fail after such a drop, such as `b[:i]` after a loop has moved i along b, and the fix may then send you to the read that you accepted.
- What your code may lead to in a dependency goes by types, so a read may be reported that it never gets to.
- A check before a call allows for every branch of the helper that it can't tell apart there, other than the parts that `&&` and `||` skip. It can ask too much if the helper reads under an `if` that the caller has no say in, or returns one of several slices or sizes. It can even read through a nil pointer: if `pick` returns `r.buf` only where r isn't nil, and otherwise b, the check for `pick(r, b)[3]` tests both.

### What a comment can't accept
- It has to be on the line where the read or the call starts, and not on the line above, or the last line of a long call.
- Only `//` comments in the given code count. Those in dependencies, and in files that are left out, are neither listed nor warned about.
- A function that has to check for itself, such as an exported one of yours, keeps its own reports even if its calls are accepted. Put the comment on its read, or if it's in a dependency, use `--trust`.
- One report of a call stands for many reads, so accepting the one that it names may bring up the next.
- A listed comment may not be needed. A read's comment and its call's are both listed. On rare occasions so is one on a covered call, if another call leaves the same read uncovered and their paths were merged.

### Where a package isn't found, or the run stops
- Code belongs to the nearest go.mod that was given, going up its path as you spelled it. With none, it gets a warning in place of any package from a cache or from another given module. So spell both paths from the same place, as in `go.mod internal` and not `../go.mod .`.
- For a cache, your own go.mod has to list the indirect requirements too. If the given modules disagree on a version, or one replaces the module, the package gets that warning too. To check against a fork, give its folder as an argument, or vendor it. go.work isn't read.
- A type error that's due to a missing package stops the run, so give that package too. A syntax error in a trusted package stops it, and so does an error in its declarations, though not a type error in its functions' bodies.
- A link that leads out of a `--deps` folder stops the run. So does a .go link that leads out of a folder that's searched, so name that file in place of its folder.

### Where a count is too large, varies or is missing
These only affect the "needs" lines.
- A helper's read is counted unless whole numbers or true-or-false values show that the call can't reach it. That can't be shown if:
  - the branch is on a string's contents or a float, or on what comes back from code that wasn't given
  - the helper tests some bits of a number that isn't a constant, and the caller hasn't made the same test
  - the number has been through more than 8 operations that may wrap around
  - the branch ties two numbers together, and its paths have since been merged, as they are past 8 paths or at a loop that isn't fixed
  - a function's reads fall into more than 128 cases by its arguments, or more than 32 by what's in the record.
- A loop is only counted exactly if it's fixed, which means that it counts in even steps to a constant, and each pass moves on by the same number of bytes. The count says "plus a varying number":
  - if the number of passes or the step comes from the record, or the step comes from a caller and there are more than 16 passes
  - after a loop whose count is a parameter, unless the function that reads has passed a constant for it, or has the loop itself and knows that the count isn't negative
  - for a loop over a string or a map, a counter that's doubled or shifted, a backward `goto`, a recursion, or loops more than four deep
  - past 65,536 bytes in one pass, a billion passes, or 16 different sums for one function
  - if paths with different offsets were merged, or a slice is read that can't be traced and may be the record, such as one that comes back from the library.
- A call isn't followed if it's deferred, started by `go`, or made through a value or an interface. A count varies if such a call may get the rest of the record, which goes by types and not by what's really in a table. If the call may find a record in memory, every count varies whose record is in memory or has gone to other code, even if this call only got a fixed piece. A closure or a method's value counts where it's made, whether or not it's called.
- A count leaves out a method that the library finds by itself, in a field, behind an `any` or by an earlier call. It also leaves out a record that's only stored, or sent on a channel, for code that the function neither calls nor starts.
- A function gets no count for a slice that it reaches through a pointer in a variable, as in `r := t.rec; r.buf[7]`, or through a `[][]byte`.
- A count may be in terms of the record's own length, such as `len(b) / 2`, and is then no use as a least size.

### Where it's slow
- A very large decoder takes a while, such as half a minute for Go's x86 instruction decoder. A table of 30,000 pointers, or a map of 150,000 string keys, takes minutes.
- A function that has an accepted line, or leads to one, is checked twice. That can double the time and the memory.

## The code
| In src/ | What it does |
|-|-|
| main, imports | Read the files and each go.mod, and say where an import may be in a vendor folder or a cache |
| code, go_reader | Declare the steps, and get them from the Go side |
| golang/load | Parses and type-checks the code, and decides where each import leads |
| golang/usage, golang/layout, golang/standard | Say what each call may run, which numbers are tracked for a type, and what Go's library promises |
| golang/lower | Turns each function into steps |
| linear, facts, bounds, lengths, huge | Say what follows from checks, what a read demands, and whether it can fail at all |
| integers | Says what Go's operators give, for the proofs |
| state, symbols, arithmetic, memory, merge | Hold what one path knows, and change that |
| walk and walk_*, finding | Follow a function's branches, loops and calls, and note its uncovered reads |
| check, summary, skipping | Work from helpers up to their callers, and keep apart the needs that `&&` or `\|\|` may skip |
| runs, trail, guard, extremes, spelling | Group the uncovered reads into runs, and follow each run again to write its check |
| accepting | Traces each report to the lines behind it, to tell which comments accept something |
| reach, conditions, report | Work out the byte counts, and put the results into words |

samples.tests and projects.tests have the tests' helpers. The scripts share test/harness.py, and draw random decoders from test/decoders.py and test/tagged.py.
