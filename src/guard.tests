import ./samples { checks_for, read_alone, report_lines, report_of, uncovered, with_helpers }

// Each case has what comes before the run, the run, and its check.
test "one check protects a whole run, and asks for no more than it needs" {
  (before, run, check) = each(
    ("", "_ = b[0]; _ = b[7]; _ = b[2:4]", "len(b) < 8"),
    ("", "b = b[4:]; word(b); b = b[2:]; word(b[1:])", "len(b) < 9"),
    ("", "r.next(2); word(r.next(2)); r.next(1)", "len(r.buf) < 5"),
    ("", "if b[0] == b[1] && n == 2 \{ return }", "len(b) < 2"),
    ("", "_ = b[1:1+int(b[0])]", "len(b) < 1 || len(b) < int(b[0])+1"),
    ("size := uint16(n)", "_ = b[:size]; word(b[size:])", "len(b) < int(size)+2"),
    ("size := uint8(n)", "_ = b[2:size+2]", "int(size + 2) < 2 || len(b) < int(size + 2)"),
    ("size := uint8(n)", "_ = b[:4*int(size&15)]", "len(b) < 4*int(size & 15)"),
    ("", "size := b[0] * 0; _ = b[size-1]", "len(b) < 256"),
    ("", "_ = b[at-n:]", "at < 0 || 1<<40 < at || n < 0 || 1<<40 < n || at < n || n+len(b) < at"),
    ("", "word(skip(b))", "len(b) < 6"),
    ("", "_ = b[len(b)-4:]", "len(b) < 4"),
    ("var name [16]byte; size := uint8(n)", "_ = name[:size]", "16 < int(size)"),
    ("", "_ = b[at:at+4]", "at < 0 || len(b)-4 < at"),
    ("if at < 0 || at+4 > len(b) \{ return }", "_ = b[at]", "len(b)-1 < at"),
    ("", "_ = b[at:at+n]", "at < 0 || len(b) < at || n < 0 || len(b) < n || len(b) < at+n"),
    (
      "size := uint64(n)",
      "_ = b[:8+size]",
      "uint64(len(b)) < uint64(size) || len(b)-8 < int(size)",
    ),
  )

  expect checks_for("{before}; {run}") == [check]
  expect uncovered(with_helpers("{before}; if {check} \{ return }; {run}")) == []
}

test "a run ends at a branch, and where a later statement reads a size" {
  expect checks_for("if b[0] == 0 \{ return }; _ = b[9]") == ["len(b) < 1", "len(b) < 10"]
  expect checks_for("_ = b[0]; size := int(b[1]); _ = b[2:2+size]; _ = b[2+size]")
    == ["len(b) < 2", "len(b) < size+3"]

  expect checks_for("for i := range 9 \{ word(b[2*i:]) }") == ["len(b) < 2*i+2"]
}

test "where no check would do, the report says so" {
  expect checks_for("r.next(int(word(r.next(2))))") == [
    "len(r.buf) < 2",
    "fix: split this up, so that the size or the slice is in a variable that can be checked",
  ]

  expect checks_for("word(b[:1])") == [
    "len(b) < 1",
    "fix: no length check can protect the read above, as the bounds themselves are wrong",
  ]
}

test "a read that depends on the record is fixed in its helper, and not at the call" {
  source = """
    func name(b []byte) []byte \{
      size := int(b[0])
      return b[1:][:size]
    }
    func Decode(b []byte) \{ if len(b) > 4 \{ name(b) } }
    """

  expect report_lines(source, "t.go:3:") == [
    "uncovered: b[1:][:size] can be 251 bytes short, by a size from the record, when reached from t.go:5:41",
    "fix: to protect the read above, before this statement, reject the record if len(b) < size+1",
  ]
}

test "a helper's check also rules out what's reported of the same read at a call" {
  source = """
    func item(b []byte, at int8) \{ size := b[0]
      CHECK _ = b[at:size] }
    func outer(b []byte, at int8) \{ item(b, at) }
    func Decode(b []byte, at int8) \{ if len(b) > 0 \{ outer(b, AT) } }
    """

  (at, check) = each(
    ("at", "int(at) < 0 || int(size) < int(at) || len(b) < int(size)"),
    ("at&63", "int(size) < int(at) || len(b) < int(size)"),
  )

  called = source.replace("AT", at)
  expect report_lines(called.replace("CHECK", ""), "fix: ").first()
    == "fix: to protect the read above, before this statement, reject the record if {check}"
  expect uncovered(called.replace("CHECK", "if {check} \{ return };")) == []
}

test "a choice in the middle of a run doesn't lose its check" {
  paths = "if n&1 != 0 \{ at++ }; if n&2 != 0 \{ at += 2 }; if n&4 != 0 \{ b = b[:0] }"
  check = "if at < 0 || at > 99 || n < 0 || n > 99 || len(b) < at+n \{ return }"
  choice = each("r.at = min(r.at, 9)", "_ = r.at < 9")
  expect uncovered(with_helpers("{paths}; {check}; {choice}; _ = b[at+n:]")) == []
}

test "a helper's check counts though an earlier read can never succeed" {
  expect uncovered("""
    func item(b []byte, n int) \{ _ = b[len(b)]; if len(b) >= 2*n+1 \{ _ = b[n*2] } }
    func Decode(b []byte) \{ item(b, 4) }
    """)
    == ["item(b, 4) by 1"]
}

test "a field isn't named through a pointer that has moved" {
  source = """
    func swapped(r, q *reader) \{ r, q = q, r; _ = r.buf[0] }
    func Decode(r, q *reader) \{ _ = q.buf[1]; swapped(r, q); _ = r.buf[2] }
    """

  expect report_lines(source, "fix: ").map(line => Text(line.cut_text("record if ").1 else line))
    == ["len(q.buf) < 2 || len(r.buf) < 3"]
}

test "a suggested check can't be passed by overflowing it" {
  source = """
    func (r *reader) skip(n int) \{ if n >= 0 && n <= len(r.buf) \{ r.buf = r.buf[n:] } }
    func Decode(b []byte, n int, r *reader) \{ RUN }
    """

  run = each("_ = r.buf[0]; r.skip(n); _ = r.buf[4]", "if n+3 < len(b) \{ CHECK _ = b[n+3] }")
  [fix] = report_lines(source.replace("RUN", run.replace("CHECK", "")), "t.go:2:")
      .filter(line => line.starts_with("fix"))
    else panic("there's one run")
  check = "if {fix.cut_text("record if ").1 else ""} \{ return };"
  fixed = if run.contains("CHECK") { run.replace("CHECK", check) } else { check + run }
  expect report_lines(source.replace("RUN", fixed), "t.go:2:")
    .all(line => not line.starts_with("uncovered"))
}

test "a read that only fails because of an earlier one says so" {
  size = `size := func(b []byte) int { return len(b) }`
  expect checks_for("{size}; c := b[4:]; if n > 0 \{ _ = b[:size(c)] }") == [
    "len(b) < 4",
    "fix: no check is missing here, so start with the uncovered reads that lead to this one",
  ]
}

// Gives the advice for each of a body's runs. It may use a reader from another package.
fn advice_across_packages(body: Str) -> List<Text> {
  wire = `package wire; type Reader struct { buf []byte; Rest []byte }; `
    + `func (r *Reader) Kind() { _ = r.buf[0] }; func (r *Reader) Last() { _ = r.Rest[0] }`
  trip = `package trip; import "cam/wire"; type reader struct { buf []byte; in wire.Reader }; `
    + `func (r *reader) kind() { _ = r.buf[0] }; func (r *reader) inner() { r.in.Kind() }; `
    + `func _(r *reader) { if false { r.kind(); r.inner() } }; `
    + `func Decode(b, c []byte, size uint8, r *reader, p **reader, w *wire.Reader) {`
    + body
    + "}"

  report_of(read_alone([("go.mod", "module cam"), ("wire/w.go", wire), ("t.go", trip)]))
    .lines()
    .filter_map(line => if line.starts_with("t.go") { line.cut_text("fix: ").1 } else { none })
    .map(advice => Text(advice))
}

test "a check isn't offered in words that mean something else where it would go" {
  (body, wrong) = each(
    (`last := func() { _ = b[7] }; { b := c; last() }`, "len(b) < 8"),
    (`len := int(size); _ = b[:len]`, "len(b) < len"),
    (`w.Kind()`, "len(w.buf) < 1"),
    (`(*p).kind()`, "len(*p.buf) < 1"),
  )

  [advice] = advice_across_packages(body) else panic("there's one run")
  expect not advice.ends_with("reject the record if {wrong}")
}

test "a suggested check compiles and protects its run, or else says which name is hidden" {
  hider = each("", "b", "c", "r", "len", "int", "uint8")
  (statement, is_private) = each(
    ("_ = c[:size+2]", false),
    ("last()", false),
    ("next()", false),
    ("_ = (*p).buf[0]", false),
    ("_ = (**p).buf[0]", false),
    ("(*p).kind()", false),
    ("w.Last()", false),
    ("w.Kind()", true),
    ("(*p).inner()", true),
  )

  closures =
    `last := func() { _ = b[size+2] }; next := func() { r.kind() }; if false { last(); next() }`
  declaration = if hider == "" { Text("") } else { "{hider} := append(c, 0)" }
  body = "{closures}; \{ {declaration}; CHECK; {statement} }"
  [advice] = advice_across_packages(body.replace("CHECK", "")) else panic("there's one run")
  if advice.cut_text("reject the record if ").1 is some(condition) {
    expect advice_across_packages(body.replace("CHECK", "if {condition} \{ return }")) == []
  } else if is_private {
    expect advice.contains(" is hidden or private")
  } else {
    expect advice.contains("but {hider} is hidden or private")
  }
}

test "a check may use a variable that's named len, so long as it doesn't call len" {
  expect checks_for("var name [16]byte; len := uint8(n); if n > 0 \{ _ = name[:len] }")
    == ["16 < int(len)"]
}
