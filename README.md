# shortrec
Works out how many bytes each Go decoding function needs, and finds the reads that the length checks before them don't cover. It's for code that meets records which stop short, as a dashboard camera's do when it loses power.

## Running it
Build it with `stet build`, which needs Go 1.23 or later and a C compiler. That writes tmp/main, and the folder tmp/main.foreign that has to stay beside it. Give it .go files, or folders to search:

```
$ tmp/main examples
examples/trip.go:20:6: point needs 8 bytes of b, and relies on its callers for len(b) >= 8
examples/trip.go:24:6: DecodeHeader needs 13 bytes of b plus a varying number
examples/trip.go:29:14: uncovered: point(b[4:]) can be 4 bytes short, for binary.BigEndian.Uint32(b[4:]) at examples/trip.go:21:56
examples/trip.go:30:14: uncovered: b[12] can be 5 bytes short
examples/trip.go:29:2: fix: to protect the 2 reads above, before this statement, reject the record if len(b) < 13
examples/trip.go:31:23: uncovered: b[13:13 + size] can be 260 bytes short, by a size from the record
examples/trip.go:31:2: fix: to protect the read above, before this statement, reject the record if len(b) < size+13
examples/trip.go:35:6: DecodeSpeeds needs 1 byte of b plus a varying number, and makes its own checks
Checked 1 file, and found 3 uncovered reads.
```

- **needs** is how far a function's reads reach into each slice that it's given, on its longest path. A helper's read only counts toward the calls that can reach it. What follows a loop of fixed length is counted exactly.
- **uncovered** is a read, or a call of a helper, that some path reaches without enough bytes guaranteed.
- **fix** is the check that would protect the run of reads above it, and where it goes.

It exits with 0 if every read is covered or accepted, 1 if any is reported, and 2 if the code can't be read or doesn't compile.

Give it a whole module, with its go.mod, so that it can follow helpers from one package to another. Code whose own go.mod wasn't given gets no package from a cache, or from another given module, and a warning says that the package wasn't given. If you name single files, it doesn't look beside them, and warns once for each of their folders that the rest of the package may call their helpers. It reads only what its arguments name, and the standard library's types from your Go installation. If that isn't found, or is outside the system's folders, set GOROOT to what `go env GOROOT` prints.

## Accepting a read
If a read is safe for a reason that the checker can't see, say why in a comment on its line:

```go
func Fields(b []byte) (byte, byte) {
	kind := b[0]
	last := b[7] //shortrec:accept the camera pads these to 8 bytes
	return kind, last
}
```

```
$ tmp/main .
trip.go:3:6: Fields needs 8 bytes of b
trip.go:4:10: uncovered: b[0] can be 1 byte short
trip.go:4:2: fix: to protect the read above, before this statement, reject the record if len(b) < 1
trip.go:5:15: accepted: the camera pads these to 8 bytes
Checked 1 file, and found 1 uncovered read.
```

Spaces may follow the slashes, and the reason is the rest of the line. The comment accepts each read that starts on its line, which is then reported neither there nor at a call. If a call of a helper starts there, it accepts what that call leaves uncovered, even inside a dependency. The helper's other calls are still reported.

The fix lines, the last line and the exit code go by the reads that are still reported, and the "needs" lines don't change. Each comment that accepts something is listed before the last line. Any other gets a warning, which doesn't change the exit code:

```
shortrec: warning: trip.go:4:14: nothing is accepted without a reason
shortrec: warning: trip.go:7:14: there's nothing to accept here
```

The comment has these limits:
- **The reason isn't checked,** so an accepted read can still panic.
- **It takes in the whole line, and whatever its calls lead to.** The listing doesn't say which reads those are, and they include ones that are added later, as by a dependency's next version. A comment on a helper's read holds for all its callers, also new ones.
- **It isn't a check.** `b[0]` is still reported after an accepted `b[7]` or `b = b[4:]`, though reads such as `b[:]` and `b[:len(b)/2]` aren't. Some that can't fail after such a drop still are, such as `b[:i]` after a loop has moved i along b, and the fix may then send you to the read that you accepted. And one report of a call stands for many reads, so accepting the one that it names may bring up the next.
- It goes on the line where the read or the call starts, and not on the line above, or the last line of a long call.
- A function that has to check for itself keeps its own reports, even if its calls are accepted. That's one of yours that's exported, or any that's deferred, started, recursive, or called through a value or an interface. Put the comment on its read, or if it's in a dependency, use `--trust`.
- Only `//` comments in the given code count. Those in dependencies, and in files that are left out, are neither listed nor warned about.
- A listed comment may not be needed. A read's comment and its call's are both listed, and on rare occasions so is one on a covered call, if another call leaves the same read uncovered.
- A function that has an accepted line, or leads to one, is checked twice. That can double the time and the memory.

## Dependencies
`--deps FOLDER` says where other people's packages are. Take a module that has vendored this one, as vendor/github.com/acme/go-mp4/box.go:

```go
const HeaderSize = 8

func Body(b []byte) []byte {
	size := binary.BigEndian.Uint32(b)
	return b[8:size]
}
```

Its own trip.go checks for the header, but nothing checks the size:

```go
func Payload(b []byte) []byte {
	if len(b) < mp4.HeaderSize || b[4] == 0 {
		return nil
	}
	return mp4.Body(b)
}
```

```
$ tmp/main --deps vendor .
trip.go:5:6: Payload needs 5 bytes of b plus a varying number
vendor/github.com/acme/go-mp4/box.go:9:9: uncovered: b[8:size] can run past the end, by a size from the record, when reached from trip.go:9:9
vendor/github.com/acme/go-mp4/box.go:9:2: fix: to protect the read above, before this statement, reject the record if int(size) < 8 || len(b) < int(size)
Checked 1 file, and found 1 uncovered read (1 in dependencies).
```

A dependency's functions are judged as your own helpers are, even if they're exported, so your checks may cover their reads and theirs yours. One still has to check for itself if it's called through a value or an interface, or is deferred, started or recursive. Only what your code may lead to is reported. Reports inside dependencies come after yours, and make the exit code 1 too.

An import leads to the given code first, then to the standard library, and then to the first FOLDER that has it. A FOLDER may also be a module cache, as in `--deps "$(go env GOMODCACHE)"`. There the version is the one that your go.mod requires, also for the dependencies' own imports. Only the packages that are imported are read, without their tests or their files for other systems, and a search from above doesn't enter FOLDER. The exit code is 2 if FOLDER isn't a folder, or if an imported package doesn't compile.

`--trust IMPORT` is for a dependency whose insides you don't want to hear about. It covers that import path and those below it, and never the given code. Such a package lends only its names, types and constants:

```
$ tmp/main --deps vendor --trust github.com/acme .
shortrec: warning: package github.com/acme/go-mp4 is trusted, so what its functions need isn't known
trip.go:5:6: Payload needs 5 bytes of b, and makes its own checks
Checked 1 file, and found 0 uncovered reads.
```

Both options may be repeated. They have these limits:
- **Trust hides real crashes,** as it does above. That goes for what a trusted package calls in other dependencies, too. Its checks cover nothing, so a read of yours that relies on one is reported. A type error in one of its functions' bodies doesn't stop the run, but a syntax error does, and so does an error in its declarations.
- **A cache needs your go.mod,** and it has to list the indirect requirements too, as another module's don't count. If the given modules disagree on a version, or one replaces the module, no cached copy is used, and the package is named in a warning as one that wasn't given. To check against a fork, give its folder as a PATH, or vendor it. go.work isn't read.
- **A vendor folder is taken as it is.** Its versions aren't compared with go.mod, and all the given code uses the first FOLDER that has a package, even code with no go.mod. Check modules one at a time if each has its own.
- **A given copy of a dependency wins over the vendored or cached one,** with no warning. So a stray copy and its go.mod in old/ can hide a crash. Keep such copies out of the search.
- **What your code may lead to goes by types.** A call through an interface may be of any type that fits it, and a function that's used as a value is taken to be called. The library may call the well-known methods, such as `String` and `UnmarshalJSON`, of what it's handed and of that value's fields. If it's handed an `any`, that may be any type in use. Templates, net/rpc, reflect's `Method` and missing packages may call any exported method. So a read may be reported that your code never gets to.
- What your own callers do with a dependency's values isn't checked, even with the methods that a type of yours embeds. Nor is a dependency's assembly or C.
- A link that leads out of FOLDER stops the run.

## Checks after `&&` and `||`
A part that `&&` or `||` may skip is treated like the body of an `if`, so it gets its own check. For `b[0] == 2 && b[20] == 1`, only records of kind 2 need 21 bytes, and the fix points at `b[20]`:

```
trip.go:7:18: fix: to protect the read above, before this is evaluated, reject the record if len(b) < 21
```

Put the opposite of that check in front of the part, joined by `&&`. The part is then false for a short record:

```go
return b[0] == 2 && len(b) >= 21 && b[20] == 1
idle := b[0] == 0 || len(b) >= 6 && speed(b) == 0
```

Or split the condition, to treat a short record as an error:

```go
if b[0] == 2 {
	if len(b) < 21 {
		return false, ErrShort
	}
	return b[20] == 1, nil
}
```

If the part is in a helper, so is its fix, even where the read is reported at a call. One call may then have several fix lines, and needs them all.

## Limits
- **Only reads of bytes are checked.** A number from the record that sizes a buffer, as in `make([]Point, count)`, or indexes a table that isn't of bytes, as in `kinds[b[0]]`, isn't checked. Exit code 0 says nothing of those, though they may panic or use up the memory.
- **Some other crashes aren't reported either:** a cast by `unsafe`, as in `(*Header)(unsafe.Pointer(&b[0]))`, what the library needs outside the byte orders, as in `slices.Delete(b, 0, 4)`, and a division by an empty record's length. For `b[i%len(b)]`, the suggested check itself divides by it.
- **Some code is left out with no warning:** a package of yours that's named vendor, unless you give it as a PATH, and a branch for another system, as under `if runtime.GOOS == "windows"` on Linux.
- **A short read from a file isn't reported.** After `r.Read(b)`, all of b counts as there, though the rest may be zeros or the last record's.
- **Code belongs to the nearest go.mod that was given,** going up its path as you spelled it. With none, it gets no package from a cache or from another given module. So give its own, and spell both paths from the same place, as in `go.mod internal` and not `../go.mod .`. If you give an outer go.mod and leave out a nearer one, the outer one's versions are used, with no warning.
- **Warnings don't change the exit code.** A helper needn't check for itself because part of its package wasn't given, so the code can be 0 though a file that was left out calls it with no check.
- Decoders are taken to be built for 64 bits. Where `int` has 32, `int(aUint32)` can be negative, and that isn't reported.
- A type error that's due to a missing package stops the run, and so does a .go link that leads out of the folder. Give that package too, as a PATH or by `--deps`, or name that file in place of its folder.
- Logging is assumed not to undo a check, as it could after `log.SetOutput(r)`.
- It errs on the side of reporting, so a read that's safe for a reason that it can't follow is reported too. On rare occasions, that happens even after a suggested check is added. It always does for a read through a struct that has a generic field, such as a `sql.Null[int]`, which also gets no count.
- A check before a call allows for every branch of the helper that it can't tell apart there, other than the parts that `&&` and `||` skip. So it can ask too much if the helper reads under an `if` that the caller has no say in, or returns one of several slices or sizes. It can then read through a nil pointer too: if the helper returns `r.buf` only where r isn't nil, and otherwise b, the check for `pick(r, b)[3]` tests both.
- A very large decoder takes a while. Go's x86 instruction decoder takes about half a minute. A table of 30,000 pointers, or a map of 150,000 string keys, takes minutes.

NOTES.md says what counts as a read, and what else is assumed.

## Limits of the counts
Where it can't tell whether a helper's read is reached, it counts the read. It goes by whole numbers and true-or-false values, whether they're constants or settled by the caller's own branches. It can't tell if:
- the branch is on a string's contents or a float, or on what comes back from code that wasn't given
- the helper tests some bits of a number that isn't a constant, and the caller hasn't made the same test
- the number has been through more than 8 operations that may wrap around
- the branch ties two numbers together, and its paths have since been merged, as they are past 8 paths or at a loop that isn't fixed
- a function's reads fall into more than 128 cases by its arguments, or more than 32 by what's in the record.

Where it can't tell how far a loop went, it says "plus a varying number". A loop is fixed if it counts in even steps to a constant, and each pass moves on by the same number of bytes. The constant may come from a caller, and so may the number of bytes, in a loop of up to 16 passes. If such a loop may be left early, the count is for its longest path. The number is said to vary:
- if the count of passes or the step comes from the record
- for a read after a loop whose count is a parameter, unless the function that reads has passed a constant for it, or has the loop itself and knows that the count isn't negative
- for a loop over a string or a map, a counter that's doubled or shifted, a backward `goto`, a recursion, or loops more than four deep
- past 65,536 bytes in one pass, a billion passes, or 16 different sums for one function
- if paths with different offsets were merged, or a slice is read that can't be traced and may be the record, such as one that comes back from the library.

A function gets no count for a slice that it reaches through a pointer in a variable, as in `r := t.rec; r.buf[7]`, or through a `[][]byte`. Its uncovered reads are still reported. A count may also be in terms of the record's own length, such as `len(b) / 2`, and is then no use as a least size.

## Calls that aren't followed
A count covers the function's own reads, and those of the functions that it calls by name. One that it defers, starts by `go`, or calls through a value or an interface checks for itself, and has its own line. If it's handed the rest of a record, the count gets "plus a varying number", and so do those of its callers. That adds no uncovered read. There are two exceptions:
- A piece with a fixed end, such as `b[1:9]`, adds nothing beyond that end.
- A call adds nothing if it can't be of any function that was given, as with a writer from outside.

Which functions a call could be of goes by their types, and not by what's really in a table. A value may be any function of its type that's used as a value, or that the given code exports. An interface may hold any given type that has its methods. A method of a type from a package that wasn't given may be any method of that name, or any function that's used as a value.

A record may also be handed on as a string, in a closure or a receiver, behind a pointer, or in a global. Then the count only varies if one of those functions reads something. That has these limits:
- It can't tell which record such a function finds in memory. So every count varies whose record is in memory or has gone to other code, even if this call only got a fixed piece.
- A closure or a method's value counts where it's made, whether or not it's called.
- Outside code is taken to call the functions that it's passed, and well-known methods of its arguments, such as `Write`, `String` and `UnmarshalJSON`. A method that the library finds by itself, in their fields, behind an `any` or by an earlier call, isn't counted.
- A record that's only stored, or sent on a channel, for code that the function neither calls nor starts isn't counted.

## What's proved
The checker turns Go into small steps, and follows each path through them. It tracks every length, offset and size as a sum of unknown numbers, such as `len(b) - size - 4`, and keeps the facts that the path's checks give. The proofs show that the steps below never rule out a run that can happen.

**A report with no uncovered reads isn't itself a proof.** It's only tested that every read in your code is found, that the steps are a true account of the Go code, and that a safe read is called safe.

On one path:
- A read is only called safe if it's inside the slice for all numbers that pass the path's checks. It's assumed that the slice's length, and any that the read names, is from 0 to 2^56. Telling which numbers are such lengths is only tested.
- Dropping bytes from the front lowers the known length by exactly that many, and `b[from:to]` has exactly `to - from` bytes.
- A comparison gives exactly the facts that it states, and neither outcome is ruled out if some numbers would lead to it. That a length which isn't 0 is positive, and what `min` and `max` give, are only tested.
- Integer arithmetic allows for Go's own answer, at every width and even where it wraps around, and teaches the path nothing false. Go's rules for that are written down in src/integers.stet. Sums of lengths and of addresses are taken not to wrap.
- The path's facts stay true when a long sum is shortened, or a loop's number of passes is filled in. Finding that number is only tested.
- After a store, the path forgets every other value that the store may have changed, through any pointer. It's assumed that fields of different names or types don't overlap, and that a new object overlaps neither the caller's memory nor another new one. Telling which object a pointer leads into is only tested.

Across paths and calls:
- **Merging.** When paths are merged, a fact or a value is only kept if it holds on all of them. Choosing the paths to merge, and lining up their memory, is only tested.
- **Loops.** The checker guesses what holds on every pass, and only accepts a guess that no pass can break. A pass knows only that guess, the facts from before the loop, and the ranges of Go's types. Running the passes until a guess is accepted, and the values that a pass starts with, are only tested. So are loops more than four deep, and short ones that are followed a pass at a time.
- **A helper's needs.** Each read that a function doesn't cover is either noted for the report, or is safe whenever its callers meet its needs. If outside code may call the function, it's always noted. Some helpers also assume that an offset isn't negative or huge, and it's only tested that a call is held to that.
- **Calls.** A call only counts as meeting a need if the caller's facts guarantee it, with the same assumption about lengths. Handing an unmet need on to the next caller, at the right size, is only tested. So are matching the caller's values to the helper's, what a call returns and changes, and gathering the noted reads into the report.
- **Accepted reads.** In a helper's needs, a read that isn't accepted is never left to a need or a report that is. Telling which reads and calls a comment accepts, and leaving just those out of the report, is only tested.
- **A suggested check** demands every bound that was put into it. Choosing those bounds and the check's place, so that it protects its run and asks for nothing that `&&` or `||` skips or `min` caps, is only tested. So is writing it as Go that compiles there and doesn't overflow.

In a module cache:
- An import gets the longest matching module that the go.mod in question requires, at that version, and never one that only another go.mod requires. It gets none if the given go.mod files disagree on that version, or one of them replaces the module.
- Finding the go.mod that an import goes by, reading it, matching a module to an import path, and naming the folder are only tested.

## What's only tested
Finding the packages that imports mean, finding what your code may lead to in a dependency, turning Go into steps, the walk that takes each path through the proved steps, finding what a call may run and what outside code may call, the byte counts, finding comments and which of them accept something, the report's words and the warnings. So "on every path" and "a size from the record is never trusted unchecked" are proved a step at a time, and tested as a whole.

- test/real_runs.py has Go note every variable of random decoders as they run. The checker may not have ruled out any of those moments, which shows a false belief even where no read rests on it.
- test/against_go.py runs random decoders in Go itself, on records that are cut at every length. Each panic has to be one that was reported, and after a suggested check, its run may neither panic nor be reported. Of 200 seeds, none had a panic get past a check. In 15 of them, which is about one check in 5,000, something was still reported in the run's place, for the reasons in NOTES.md.
- test/skipping.py has Go run random decoders in which only `&&` and `||` can skip a read, and others whose sizes are capped. With the suggested checks added, each has to reject just the records that it used to panic for.
- test/counts.py has Go find the least record that each random decoder fits in. For one of a fixed size, the count has to be exactly that, and so does the least check that covers it. For any other, neither may be less, unless the count is said to vary, however the record is handed on.
- test/first_report.py checks random decoders whole and then a read at a time, so that no read can hide another.
- test/odd_go.py has Go run what the random decoders lack, such as reads and bounds beside calls, a read in each kind of operand, library methods that change their receivers, and the old rule for loop variables. Each panic has to be reported.
- test/dependencies.py checks that random helpers get the same reports in a vendor folder as beside their callers. It also has Go run many ways of reaching a dependency's read, each of which has to be reported.
- test/accepting.py puts comments on random lines. The "needs" lines may not change, each comment has to be listed or warned about, and each of Go's panics has to be reported or accepted. The same lines have to be reported as if the accepted reads weren't there.
- src/missing.tests checks that leaving out a package hides no read, and src/imports.tests that code is never checked against another copy of itself, or another module's version.
- test/large.py tries very long and deep code, a long chain of dependencies, and thousands of comments.

## The code
| Files in src/ | What they do |
|-|-|
| go_reader.go, golang/ | Parse, resolve imports and type-check, find what each call may run and what's reached in dependencies, and turn each function into the steps of code.stet |
| main, imports | Read the files, and say where an import may be in a vendor folder or a cache |
| linear, facts, bounds, lengths | Sums, what follows from checks, what a read demands, and whether it can fail at all |
| integers | What Go's operators give, for the proofs |
| state, symbols, arithmetic, memory, merge | What one path knows, and how that changes |
| walk and its parts | Follow a function's branches, loops and calls, and group its uncovered reads |
| check, summary, skipping | Work from helpers up to their callers, and keep apart the needs that `&&` or `\|\|` may skip |
| accepting | Trace each report to the lines behind it, to tell which comments accept something |
| reach, conditions, guard, extremes, spelling, report | Byte counts and when they apply, suggested checks and the report's words |
