# Notes

## Open questions
None.

## Rules that must always hold
1. A read is called safe only if the checks on every path to it guarantee enough bytes, also after a loop that may be left early.
2. Dropping bytes from the front of a slice lowers its known length by exactly that many.
3. A size read from the record is never trusted unchecked in a read of bytes, even where arithmetic on it wraps around.
4. What a helper needs is never lost: a caller covers it, or it's reported or accepted, itself or at a call that leads to it. Another read's report never hides it, and nor does accepting another read, or another call. That goes for each read in a dependency that the given code can reach too, unless a warning names its package, or one on the way to it.
5. Adding the suggested check protects its whole run of reads, so that none of them can be out of range.
6. A suggested check never asks a record for the bytes of a read that `&&` or `||` would have skipped for it, and never evaluates what they would have skipped.
7. A count that isn't said to vary is never less than the reads in the given code can really reach, however they're called. That leaves out a record that's only stored or sent on a channel, and a method that the library finds by itself.
8. Code that couldn't be read is an error, and a file or a package that was left out is named in a warning. For the rest of a named file's package, the warning names the folder. A dependency's tests, and its files for other systems, get no warning.
9. The checker reads only what its arguments name, and Go's own library.
10. The given code is never checked against another module's choice of version, or against another copy of itself.
11. Every `shortrec:accept` comment in the given code is either listed or warned about, and none of them changes a "needs" line.

## Other rules

### Reads and checks
- A read is an index or a slice of bytes, of a string or of a byte array, a conversion to an array, or one of encoding/binary's `UintN` and `PutUintN`. A write such as `b[3] = 0` counts too.
- Slicing past the length is uncovered even if the capacity allows it, since those bytes aren't the record's. Extending a piece such as `b[:4]` in that way doesn't add to the count.
- Go may make a read before or after a later call in its statement, as in `f(r.buf[0], r.fill())`, so it has to be covered at both times. The same goes for a slice's bound and a call in a later bound, as in `r.buf[r.pos:r.advance(4)]`, whose piece may have either length.
- An earlier read is no check, and nor is a `recover`. After an uncovered `b[7]`, `b[0]` is reported too, and what follows an uncovered `b = b[4:]` is measured from the checks before that.
- A read that could only fail for a length that no slice has isn't reported, as with `b[:]` after an uncovered drop. That goes for its own slice's length, and those that it names by `len` or `copy`, directly or through a variable that never changes. A length that isn't 0 is at least 1.
- A library method with a pointer receiver may replace the value that it's called on, whether or not `&` is written.
- Nothing is assumed about a struct that an exported method is given, so `r.buf[r.at]` needs `r.at` checked for being negative.
- A method that's called on a constant gives the same answer as on a variable that holds it.
- A value that comes from a package that wasn't given may be of any type. A method that's called on it may be any given method of that name, which then has to check for itself, and its `UintN` or `PutUintN` is taken for a byte order's.

### Helpers
- A function has to check for itself if it's used as a value, may be called through an interface, is deferred, is started by `go` or is called recursively. So does a given one that's exported (even from an internal package, or by `//export` or `//go:linkname`) or is never called, and a dependency's method whose receiver is handed to outside code that may call it. For a dependency, only the code that the given code may lead to has a say in that. Every other function is a helper, and its callers may check for it.
- The given code leads to the `init` functions of a dependency that it imports, to the calls and reads that start its globals, and to what's marked `//export` or `//go:linkname`. A call through an interface may be of any type that fits it, and a function that's used as a value is taken to be called. The library may call the well-known methods, such as `String` and `UnmarshalJSON`, of what it's handed and of that value's fields, and an `any` may be any type in use. Templates, net/rpc, reflect's `Method` and missing packages may call any exported method.
- A need that no caller meets is reported at the outermost call, where one line stands for all the plain reads of that call. But if the read is conditional, or its size is in the record or capped by `min`, it's reported in the helper, where the check can be exact. So adding a check to a helper can move the report of another read, into it or out to a call. A read that `&&` or `||` may skip is still reported at the call if the caller has no say in it, as in `isValid() && b[20] == 1`.
- Once a function has 1,000 needs, a further conditional read is reported at the call like a plain one, and its condition no longer excuses it. Past 4,000, a need is reported whatever the callers check.
- Reports inside dependencies come after the given code's, and make the exit code 1 too.

### Counts
- A fixed loop's constant may come from a caller. If the loop may be left early, the count is for its longest path. After a fixed loop, a check for the whole size covers what follows, and a check for one byte fewer is reported.
- Handing the rest of a record to a call that isn't followed makes the count vary, and its callers' too, but adds no uncovered read. A function that does nothing else with the slice gets a line for "a varying number of bytes".
  - A piece with a fixed end, such as `b[1:9]`, adds nothing beyond that end. Nor does a call that can't be of any function that was given, as with a writer from outside.
  - If the record is handed on as a string, in a closure or a receiver, behind a pointer or in a global, the count only varies if a function that the call may run reads something.
  - A value may be any function of its type that's used as a value, or that the given code exports. An interface may hold any given type that has its methods. A method of a type from a package that wasn't given may be any method of that name, or any function that's used as a value. Outside code calls the functions that it's passed, and the well-known methods of its arguments, such as `Write`.

### Runs and suggested checks
- A run is the uncovered reads in consecutive statements. It ends at a branch, at a loop, and at a read whose size isn't known where the run starts.
  - A part that `&&` or `||` may skip shares no run with what's outside it. If the part may have moved a reader on, as in `ok && r.skip(4)`, a later read of that reader starts a new run, and a helper's is checked in the helper. Within the same statement, the fix says to split it up.
  - A call that's reported for such a part in its helper is a run by itself. It gets a fix line at the call for what's always read, and then one in the helper for each part.
  - An accepted read doesn't end a run, and no check is sized for it.
- A check for a read also rules out those of its faults that are reported at a call.
- A check goes by a size as `min` or `max` gives it, unless plain comparisons ask for just the same. If `copy` or a helper caps the size, or an operand can't be written there, the read starts a new run, or the fix says to split the statement up. The count allows for the largest size.
- If a check needs a name that's hidden where it would go, or a field that's private to another package, the fix gives the check and says which name that is.
- Where a 64-bit number may overflow a check, the check first requires it to be from 0 to the slice's length, or to 1<<40.

### Accept comments
- In a `//shortrec:accept` comment, spaces may follow the slashes, a tab counts as a space, and the reason is the rest of the line. With anything else straight after the word, as in `//shortrec:accepted`, it's an ordinary comment.
- Whether a comment accepts something goes by the report as it would be with no comments. One that does is listed before the last line, and one that gets a warning changes nothing else. The fix lines, the last line and the exit code go by the reads that are still reported.

### Files and imports
- A folder's search leaves out _test.go files, testdata, vendor, and names that start with `.` or `_`, with no warning. Links other than .go files and go.mod, and files that Go wouldn't build on this machine, are left out with a warning.
- A named file's folder gets one warning, as it was first spelled, unless that folder is searched too.
- A search doesn't enter a `--deps` folder. Only the packages that are imported are read there, without their tests or their files for other systems. The exit code is 2 if it isn't a folder, or if one of those packages doesn't compile.
- Unused variables and imports are allowed, and any other type error stops the run. So does an array whose length comes from the keys of a package that wasn't given, as in `[...]int{sd.Last: 1}`.
- An import leads to the first of these that has its package. A `replace` line is never followed.
  1. The importer's own module.
  2. Another given module, unless it's a copy of the importer's. If two of them have the package, it's left out with a warning.
  3. Go's library.
  4. Each `--deps` folder in turn, as a vendor folder and then as a cache, unless the package belongs to the importer's own module or was given twice. A folder has a package if it has a .go file for it that isn't a test. If Go would build none of those files here, the package counts as not found. A package there that's also given as a PATH is given code.
- In a cache, a shorter module is never tried in place of the longest that matches in the code's own go.mod. A `replace` line rules out every version of its module, even if it names just one.
- A dependency's own go.mod isn't read. Its imports are looked up by the go.mod of each given module that leads to it, and for the code that has no go.mod. Unless they all find the same package, it's left out with a warning.
- `--trust` has no effect on the given code, on Go's library, or on a package that isn't found. A trusted package's imports are still read, and are only trusted if `--trust` covers them too.
