# Reviews

## 2027-01-09: independent review
I read all the code, and asked what the claims permit. I tried about 100 handwritten cases, 150 seeds of random decoders with large constants, fresh seeds of the scripts, the programs in Go's own test folder, and each package of Go's source. I also tried missing packages, copies of a module, overlapping paths, links and a full disk.

### Bugs, worst first
All are fixed, and each has a test. Here `sd` is a package that wasn't given.

1. **Reads beside a missing package's names were lost.** `make(sd.Points, binary.BigEndian.Uint16(b))` and `map[sd.Tag]uint16{sd.Speed: binary.BigEndian.Uint16(b)}` panic on a short record, and gave exit code 0. So did a helper that's put in such a map or called on a value from sd, and `sd.Order.Uint32(b)`. A function literal in such a map crashed the checker.
2. **Two copies of a module were mixed up.** With new/ and old/ in one folder, new/'s decoder was checked against old/'s header size, and its uncovered read was called safe with no warning.
3. **A function marked `//export` or `//go:linkname` could rely on its Go callers' checks,** though C or another package may call it with none.
4. **A later call in a statement covered an earlier read,** as in `_, _ = map[byte]int{r.buf[0]: 1}, r.fill()`, which panics.
5. **An overwritten size still counted as checked,** once an offset of eight sized fields had been used in a new buffer. The claims allowed it.
6. **Three rare forms that panic were called safe:** `for at, b[at] = range`, a pointer to a range loop's variable before Go 1.22, and a conversion to a type parameter that allows several arrays.
7. **Some suggested checks couldn't be added.** They named another package's private field, called `len` where a variable has that name, tested an inner `b` in place of a closure's, or said `*p.buf` for `(*p).buf`.
8. **`shortrec . ./trip.go` said that good code didn't compile.**

## 2027-01-09: second review, after `--deps`, `--trust` and `//shortrec:accept`
I read all the code and its claims. I ran about 80 handwritten corners of Go against Go itself, 45 fresh seeds of against_go.py, and 5 of each other random script. I tried module caches, nested modules, links, Windows line ends, a full disk, and large generated code. I put comments on the reported reads and calls of 28 of Go's packages, and each one did what it should. I also put an uncovered read at the start of the functions in Go's own vendor folder, and ran a program that uses them. All 955 that ran were reported.

### Bugs, worst first
The first two are fixed, and each has a test. The owner settled the third as it stands.

1. **Code whose go.mod wasn't given is checked against another module's version of a dependency, with no warning.** The cache has github.com/acme/mp4 at v1.0.0, where `HeaderSize` is 8, and at v1.1.0, where it's 4. My go.mod requires v1.1.0, and a nested internal/tools/go.mod requires v1.0.0. internal/wire/a.go has:

   ```go
   func Kind(b []byte) byte {
   	if len(b) < mp4.HeaderSize { return 0 }
   	return b[7]
   }
   ```

   - **Right answer:** `b[7]` is reported, as it panics on 4 bytes. Rule 11 says that code is never checked against a cached version other than the one that it requires. `shortrec --deps CACHE internal/wire` does report it, and warns that mp4 wasn't given.
   - **What it did:** `shortrec --deps CACHE internal` said "Kind needs 8 bytes of b, and makes its own checks", and exited with 0. It does the same if my go.mod replaces mp4.
   - **The same goes for two copies of a module,** without `--deps`. With a `HeaderSize` of 4 in new/hdr and 8 in old/hdr, `shortrec new/wire old` calls new's read safe, with no warning. NOTES.md says that an import never leads to another copy of the importer's module.

2. **A read is missed if it's the third index of a slice that isn't of bytes.**

   ```go
   var pool [256]int

   func Points(b []byte) []int {
   	if len(b) < 2 { return nil }
   	return pool[:b[1]:b[2]]
   }
   ```

   - **Right answer:** Points needs 3 bytes, and `b[2]` is uncovered, by rules 1 and 7. Go panics on 2 bytes with "index out of range [2]". That's a read of the record, so the limit on tables that aren't of bytes doesn't excuse it.
   - **What it did:** it said "Points needs 2 bytes of b, and makes its own checks", and exited with 0. It also misses `int(b[1])+int(b[2])` and `[4]byte(b)[0]` in that place.

3. **A large table of pointers takes minutes, though it reads nothing.** The file has `type Camera struct{ Lat, Lon, Limit int; Road string }` and `var Cameras = []*Camera{…}`, with 30,000 rows such as `{1, 1, 50, "A1"},`. That's 870 KB.
   - **Right answer:** exit code 0 in about a second. The same rows as a `[]Camera` take 0.6 s, and Go compiles the file in under a second. The time that the owner has accepted is half a minute, for a very large decoder.
   - **What it did:** it took 143 s. A like table of 10,000 rows took 11 s, or 41 s if each row calls a small function that returns the pointer.

### For the owner to decide
I tried each of these. The gaps that earlier tickets settled aren't repeated. The seventh has since been fixed. The rest are settled as they stand, and are in README.md's limits.

1. **Should a call's comment accept all that the call leads to?** `return b[0] + mp4.Size(b) //shortrec:accept never empty` also accepts Size's `b[40]`, and the listing doesn't say so. The build passes, and a short record still panics.
2. **Should a recursive function of a dependency be acceptable at its call?** It isn't, as NOTES.md says. The only way to pass the build is `--trust`, which also hides the rest of that package's reads.
3. **Should a stray copy of a dependency win over the vendored one?** With a copy and its go.mod in old/, `shortrec --deps vendor .` uses old/'s header size, since given code comes first. It called a read safe that the vendored size leaves uncovered, with no warning.
4. **Should a branch for another system be checked, or warned of?** `if runtime.GOOS == "windows" { return b[20] }` gets no report and no "needs" line on Linux. A file for Windows does get a warning.
5. **Should a cast by `unsafe` get a warning?** `(*Header)(unsafe.Pointer(&b[0])).B` reads as far as byte 16, and after a check for 1 byte it "makes its own checks". What the library needs outside the byte orders is unreported too, as in `slices.Delete(b, 0, 4)`.
6. **Is a needless report acceptable for every read through a struct with a generic field?** With `type Trip struct{ Speed sql.Null[int]; buf []byte }`, `t.buf[3]` is reported straight after a check of `len(t.buf) < 4`, and the method loses its "needs" line. With `sql.NullInt64`, both are right.
7. **Should a test for an empty slice cover `b[0]` after an accepted `b = b[4:]`?** `if len(b) == 0 { return 0 }` doesn't, and `b[0]` is said to be 5 bytes short. The suggested `len(b) < 1` means the same to Go.

Seed 9004 of against_go.py fails with "a check let lines … panic". The suggested `len(r.buf) < int(c[0])+1` reads a `c[0]` that's uncovered, but that was reported too, at a call. The script takes two reads of `c[0]` on one line for the same one. No panic went unreported, so I don't count it as a bug in the checker.

## 2027-01-09: third review, of what the second left
I read the code again, mostly for where its account of Go could be wrong. The second review's bugs and questions still stand, and aren't repeated. I tried:
- **Code that's wrongly taken for dead.** I put an uncovered read in the blocks of Go's own test programs and of about 60 standard packages, and ran them. Of some 35,000 places in blocks that ran, all but 16 were reported. Those 16 come straight after a panic, or break an assumption in NOTES.md.
- **The order of evaluation,** in 342 statements where a call changes a value beside it, against Go itself.
- **1,004 of Go's test programs as dependencies,** with and without `--trust`. None crashed the checker. Five stop with exit code 2 and "undefined: cgo.Incomplete", a name that's meant for cgo's own output.
- About 100 handwritten reads and their suggested checks, cgo, a pipe, empty files, about 40 large generated files, and all of Go's cmd module with its vendor folder.

### Bugs, worst first
The first three are fixed, and each has a test. The owner settled the last two as they stand.

1. **A check outlives a library method that replaces the checked value.** That's a method with a pointer receiver, called on a `json.RawMessage`, a `net.IP` or a `slog.Level`.

   ```go
   func Last(m json.RawMessage, b []byte) byte {
   	if len(m) < 8 { return 0 }
   	m.UnmarshalJSON(b)
   	return m[7]
   }

   func Port(text, b []byte) byte {
   	var ip net.IP
   	if ip.UnmarshalText(text) != nil || ip == nil { return 0 }
   	return b[7]
   }
   ```

   - **Right answer:** both reads are uncovered, by rule 1. Go panics in Last if b is `{}`, and in Port if text is `10.0.0.1` and b is empty. Written as `(&ip).UnmarshalText(text)`, Port's read is reported.
   - **What it did:** it said "Last needs 8 bytes of m, and makes its own checks", gave Port no line at all, and exited with 0.

2. **Reads are missed after a slice whose end is a call that moves its start.**

   ```go
   type reader struct { buf []byte; pos int }

   func (r *reader) advance(n int) int { r.pos += n; return r.pos }

   func Speed(b []byte) byte {
   	if len(b) < 4 { return 0 }
   	r := &reader{buf: b}
   	if string(r.buf[r.pos:r.advance(4)]) != "GPS " { return 0 }
   	return b[20]
   }
   ```

   - **Right answer:** Speed needs 21 bytes, and `b[20]` is uncovered, by rules 1 and 7. Go's compiler takes `r.pos` before the call, so it panics on the record `GPS `. NOTES.md says that a read beside a later call has to be covered both before and after it.
   - **What it did:** it said "Speed needs 4 bytes of b, and makes its own checks", and exited with 0. A read is also missed after `b[:r.n:r.grow()]`, and after such a slice of a string or of ints.

3. **The suggested check for a size that's capped by `min` throws away good records.**

   ```go
   func Name(b []byte) []byte {
   	if len(b) < 1 { return nil }
   	return b[1 : 1+min(int(b[0]), 32)]
   }
   ```

   - **Right answer:** a check that lets whole records through, such as `len(b) < 1+min(int(b[0]), 32)`, or the advice to split the statement up. With the size in a variable n, it does suggest `len(b) < n+1`. The owner called it a fault when the check for `&&` threw away good records, and README.md only allows that before a helper's call.
   - **What it did:** it said to "reject the record if len(b) < int(b[0])+1 || len(b) < 33". That rejects the whole record `{3, 'c', 'a', 'm'}`, and one of 33 bytes that starts with 200. Name decodes both.

4. **A function gets no count if it reads through a pointer that it has put in a variable.**

   ```go
   type Rec struct{ buf []byte }
   type Trip struct{ rec *Rec }

   func (t *Trip) Kind() byte {
   	r := t.rec
   	if len(r.buf) < 8 { return 0 }
   	return r.buf[7]
   }
   ```

   - **Right answer:** "Trip.Kind needs 8 bytes of t.rec.buf, and makes its own checks", as it says when r is written out. SPEC.md asks for each decoding function's bytes, and README.md's limits of the counts don't have this.
   - **What it did:** Kind got no line, and nor did a function that only calls it. If it also reads `b[1]` of a parameter, its line only says "needs 2 bytes of b". The same happens with the address of a field, as in `r := &t.inner`, and for `recs[0][7]` of a `[][]byte`. An uncovered read there is still reported.

5. **A large map with string keys takes minutes, though it reads nothing.** The file has `var T = map[string]string{…}`, with 150,000 rows such as `"k1": "v1",`. That's 3 MB, and has no pointers, unlike the second review's table.
   - **Right answer:** exit code 0 in a few seconds. The same rows with `int` keys take 1.4 s, and Go compiles the file in 3.4 s.
   - **What it did:** it took 220 s. 100,000 rows took 73 s, and 50,000 took 17 s. Other runs shared the machine.

### For the owner to decide
These are settled as they stand, and are in README.md's limits.

1. **Should a package of yours that's named vendor be checked, or warned of?** internal/vendor/garmin.go has `return b[7]` with no check, and `shortrec .` exits with 0 and says nothing of it. NOTES.md says that Go doesn't count such a folder, but Go does count the files that are directly in it, and `go list ./...` lists the package.
2. **Should a short read from a file be reported?** After `b := make([]byte, 16); r.Read(b)`, `binary.BigEndian.Uint32(b[12:])` is called safe. It can't panic, but a file that stops short is decoded from zeros, or from the last record if the buffer is reused.
3. **Should a division by a record's length be reported?** `sum / len(b)` panics on an empty record, and gets no report. For `b[i%len(b)]`, the suggested check itself divides by `len(b)` first.
4. **Should a count be given in terms of the record's own length?** For `half := b[:len(b)/2]` and then `b[0] + half[7]`, it says "needs max((len(b) / 2), 1) bytes of b". The least record that works has 16.
