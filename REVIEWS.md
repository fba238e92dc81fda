# Reviews

## 2027-01-09: independent review
I read all the code, and asked what the claims permit. I tried about 100 handwritten cases, 150 seeds of random decoders with large constants, fresh seeds of the scripts, the programs in Go's own test folder, and each package of Go's source. I also tried missing packages, copies of a module, overlapping paths, links and a full disk.

### Bugs, worst first
All are fixed, and each has a test. Here `sd` is a package that wasn't given.

1. **Reads beside a missing package's names were lost.** `make(sd.Points, binary.BigEndian.Uint16(b))` and `map[sd.Tag]uint16{sd.Speed: binary.BigEndian.Uint16(b)}` panic on a short record, and gave exit code 0. So did a helper that's put in such a map or called on a value from sd, and `sd.Order.Uint32(b)`. A function literal in such a map crashed the checker.
2. **Two copies of a module were mixed up.** With new/ and old/ in one folder, new/'s decoder was checked against old/'s header size, and its uncovered read was called safe with no warning.
3. **A function marked `//export` or `//go:linkname` could rely on its Go callers' checks,** though C or another package may call it with none.
4. **A later call in a statement covered an earlier read,** as in `_, _ = map[byte]int{r.buf[0]: 1}, r.fill()`, which panics.
5. **An overwritten size still counted as checked,** once an offset of eight sized fields had been used in a new buffer. The claims allowed it.
6. **Three rare forms that panic were called safe:** `for at, b[at] = range`, a pointer to a range loop's variable before Go 1.22, and a conversion to a type parameter that allows several arrays.
7. **Some suggested checks couldn't be added.** They named another package's private field, called `len` where a variable has that name, tested an inner `b` in place of a closure's, or said `*p.buf` for `(*p).buf`.
8. **`shortrec . ./trip.go` said that good code didn't compile.**

### For the owner to decide
I tried each of these, and left it as it is.

1. **Should other uses of a number from the record be checked?** `names[b[0]]` can panic, and `make([]int, binary.BigEndian.Uint32(b))` can ask for 32 GB. Both give exit code 0, as does `binary.PutUvarint` on a short buffer. Checking all slices would report much code that has nothing to do with records.
2. **Is any decoder built for 32 bits?** `n := int(binary.BigEndian.Uint32(b)); if n > len(b)-4 { return }; b[4:4+n]` is called safe, and panics with GOARCH=386. It would take an option for the size of `int`.
3. **May a suggested check reject good records?** For `b[0] == 2 && b[20] == 1` it asks every record for 21 bytes. For `r != nil && r.buf[3] == 0` it reads `r.buf` before the test for nil. The alternative is to advise splitting the condition.
4. **Should a warning change the exit code?** A helper's callers may be in a file that was left out, or that's for another system, and a build that only looks at the code then passes.
5. **Should a type error that's due to a missing package stop the run?** It does, as for a field of an embedded `sd.Base`. vendor/ isn't searched, so such a package has to be given, with its go.mod.
6. **Should a .go link be followed out of the folder?** Go follows it, and this stops with "access is denied" unless the file is named. Following it would let a link in a clone choose which file is read. The limits already say `may read anything`, so they wouldn't stop that.
7. **Should logging undo a check?** After `log.SetOutput(r)`, a `log.Print("x")` can change `r.buf` between a check and its read, which is still called safe. Allowing for that would report reads after most log lines.
8. **Is a rare needless report acceptable after a suggested check?** One of 24 fresh seeds of against_go.py had one, which agrees with README.md. No panic got past a check.
9. **Should a count vary if the record is only sent on a channel?** It doesn't, so the count can be less than the receiver reads. The receiver's reads are still checked.
10. **Is 23 seconds acceptable for a very large decoder?** That's Go's x86 instruction decoder, which took 60 before this review. Nearly all of Go's packages take under 8.
