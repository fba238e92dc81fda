# Reviews

## 2027-01-09: independent review
I read all the code, and asked what the claims permit. I tried about 100 handwritten cases, 150 seeds of random decoders with large constants, fresh seeds of the scripts, the programs in Go's own test folder, and each package of Go's source. I also tried missing packages, copies of a module, overlapping paths, links and a full disk.

### Bugs, worst first
All are fixed, and each has a test. Here `sd` is a package that wasn't given.

1. **Reads beside a missing package's names were lost.** `make(sd.Points, binary.BigEndian.Uint16(b))` and `map[sd.Tag]uint16{sd.Speed: binary.BigEndian.Uint16(b)}` panic on a short record, and gave exit code 0. So did a helper that's put in such a map or called on a value from sd, and `sd.Order.Uint32(b)`. A function literal in such a map crashed the checker.
2. **Two copies of a module were mixed up.** With new/ and old/ in one folder, new/'s decoder was checked against old/'s header size, and its uncovered read was called safe with no warning.
3. **A function marked `//export` or `//go:linkname` could rely on its Go callers' checks,** though C or another package may call it with none.
4. **A later call in a statement covered an earlier read,** as in `_, _ = map[byte]int{r.buf[0]: 1}, r.fill()`, which panics.
5. **An overwritten size still counted as checked,** once an offset of eight sized fields had been used in a new buffer. The claims allowed it.
6. **Three rare forms that panic were called safe:** `for at, b[at] = range`, a pointer to a range loop's variable before Go 1.22, and a conversion to a type parameter that allows several arrays.
7. **Some suggested checks couldn't be added.** They named another package's private field, called `len` where a variable has that name, tested an inner `b` in place of a closure's, or said `*p.buf` for `(*p).buf`.
8. **`shortrec . ./trip.go` said that good code didn't compile.**
