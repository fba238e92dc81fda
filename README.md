# shortrec
Works out how many bytes each Go decoding function needs, and finds the reads that the length checks before them don't cover. It's for code that meets records which stop short, as a dashboard camera's do when it loses power.

## Running it
Build it with `stet build`, which needs Go 1.23 or later and a C compiler. That writes tmp/main, and the folder tmp/main.foreign that has to stay beside it. Give it .go files, or folders to search:

```
$ tmp/main examples
examples/trip.go:20:6: point needs 8 bytes of b, and relies on its callers for len(b) >= 8
examples/trip.go:24:6: DecodeHeader needs 13 bytes of b plus a varying number
examples/trip.go:29:14: uncovered: point(b[4:]) can be 4 bytes short, for binary.BigEndian.Uint32(b[4:]) at examples/trip.go:21:56
examples/trip.go:30:14: uncovered: b[12] can be 5 bytes short
examples/trip.go:29:2: fix: to protect the 2 reads above, before this statement, reject the record if len(b) < 13
examples/trip.go:31:23: uncovered: b[13:13 + size] can be 260 bytes short, by a size from the record
examples/trip.go:31:2: fix: to protect the read above, before this statement, reject the record if len(b) < size+13
examples/trip.go:35:6: DecodeSpeeds needs 1 byte of b plus a varying number, and makes its own checks
Checked 1 file, and found 3 uncovered reads.
```

- **needs** is how far a function's reads reach into each slice that it's given, on its longest path. A helper's read only counts toward the calls that can reach it. What follows a loop of fixed length is counted exactly.
- **uncovered** is a read, or a call of a helper, that some path reaches without enough bytes guaranteed.
- **fix** is the check that would protect the run of reads above it, and where it goes.

It exits with 0 if every read is covered, 1 if any isn't, and 2 if the code can't be read or doesn't compile.

Give it a whole module, with its go.mod, so that it can follow helpers from one package to another. It reads the standard library's types from your Go installation. If that isn't found, or is outside the system's folders, set GOROOT to what `go env GOROOT` prints.

Decoders are taken to be built for 64 bits. Where `int` has 32, `int(aUint32)` can be negative, and that isn't reported.

It errs on the side of reporting, so a read that's safe for a reason that it can't follow is reported too. NOTES.md says what counts as a read, and what's assumed.

## Limits of the counts
Where it can't tell whether a helper's read is reached, it counts the read. It goes by whole numbers and true-or-false values, whether they're constants or settled by the caller's own branches. It can't tell if:
- the branch is on a string's contents or a float, or on what comes back from code that wasn't given
- the helper tests some bits of a number that isn't a constant, and the caller hasn't made the same test
- the number has been through more than 8 operations that may wrap around
- the branch ties two numbers together, and its paths have since been merged, as they are past 8 paths or at a loop that isn't fixed
- a function's reads fall into more than 128 cases by its arguments, or more than 32 by what's in the record.

Where it can't tell how far a loop went, it says "plus a varying number". A loop is fixed if it counts in even steps to a constant, and each pass moves on by the same number of bytes. The constant may come from a caller, and so may the number of bytes, in a loop of up to 16 passes. If such a loop may be left early, the count is for its longest path. The number is said to vary:
- if the count of passes or the step comes from the record
- for a read after a loop whose count is a parameter, unless the function that reads has passed a constant for it, or has the loop itself and knows that the count isn't negative
- for a loop over a string or a map, a counter that's doubled or shifted, a backward `goto`, a recursion, or loops more than four deep
- past 65,536 bytes in one pass, a billion passes, or 16 different sums for one function
- if paths with different offsets were merged, or a slice is read that can't be traced and may be the record, such as one that comes back from the library.

## Calls that aren't followed
A count covers the function's own reads, and those of the functions that it calls by name. One that it defers, starts by `go`, or calls through a value or an interface checks for itself, and has its own line. If it's handed the rest of a record, the count gets "plus a varying number", and so do those of its callers. That adds no uncovered read. There are two exceptions:
- A piece with a fixed end, such as `b[1:9]`, adds nothing beyond that end.
- A call adds nothing if it can't be of any function that was given, as with a writer from outside.

Which functions a call could be of goes by their types, and not by what's really in a table. A value may be any function of its type that's exported or used as a value. An interface may hold any given type that has its methods. A method of a type from a package that wasn't given may be any method of that name, or any function that's used as a value.

A record may also be handed on as a string, in a closure or a receiver, behind a pointer, or in a global. Then the count only varies if one of those functions reads something. That has these limits:
- It can't tell which record such a function finds in memory. So every count varies whose record is in memory or has gone to other code, even if this call only got a fixed piece.
- A closure or a method's value counts where it's made, whether or not it's called.
- Outside code is taken to call the functions that it's passed, and well-known methods of its arguments, such as `Write`, `String` and `UnmarshalJSON`. What it finds in their fields, behind an `any` or by an earlier call isn't counted.
- A record that's stored, or sent on a channel, for code that the function neither calls nor starts isn't counted.

## What's proved
These are about one path, on which each length, offset and size is a sum of unknown numbers.
- A read is only called safe if its bounds are inside the slice for all numbers that pass the path's checks.
- Dropping bytes from the front lowers the known length by exactly that many, and `b[from:to]` has exactly `to - from`.
- A comparison gives exactly the facts that it states, and neither outcome is ruled out if some numbers would lead to it.
- Putting a loop's number of passes in place of its unknown leaves the path's facts true. Finding that number is only tested.

## What's only tested
Everything that feeds those proofs, and all that's made of their answers: turning Go into steps, arithmetic that wraps around, stores through pointers, merging paths, loops, passing helpers' needs to their callers, finding what a call may run, the byte counts and the suggested checks. So "on every path" and "a size from the record is never trusted unchecked" are tested, and not proved.

test/against_go.py runs random decoders in Go itself, on records that are cut at every length. Each panic has to be one that was reported, and each suggested check has to clear its run. test/counts.py has Go find the least record that each random decoder fits in. For one of a fixed size, the count has to be exactly that, and so does the least check that covers it. For any other, neither may be less, unless the count is said to vary, however the record is handed on. test/first_report.py checks random decoders whole and then a read at a time, so that no read can hide another. test/large.py tries very long and deep code.

## The code
| Files in src/ | What they do |
|-|-|
| go_reader.go, golang/ | Parse and type-check, find what each call may run, and turn each function into the steps of code.stet |
| linear, facts, bounds | Sums, what follows from checks, and what a read demands |
| state, symbols, arithmetic, memory, merge | What one path knows, and how that changes |
| walk and its parts | Follow a function's branches, loops and calls, and group its uncovered reads |
| check, summary | Work from helpers up to their callers |
| reach, conditions, guard, spelling, report | Byte counts and when they apply, suggested checks and the report's words |
