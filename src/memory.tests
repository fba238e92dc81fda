import ./samples { uncovered_in }

test "a check holds wherever the slice is kept" {
  (setup, slice) = each(
    ("", "r.buf"),
    ("", "kept"),
    ("local := reader\{buf: b}", "local.buf"),
    ("p := &b", "(*p)"),
    ("type outer struct \{ size int; *reader }; o := outer\{1, r}", "o.buf"),
    ("var all [][]byte; all = [][]byte\{b}", "all[n]"),
  )

  body = "{setup}; if len(S) < 6 \{ return }; r.at++; S = S[2:]; _ = S[3]; _ = S[4]"
  expect uncovered_in(body.replace("S", slice)) == ["{slice}[4] by 1"]
}

test "a size that's kept in a field is checked like any other" {
  start = `if len(b) < 1 { return }; r.at = int(b[0]); `
  expect uncovered_in(start + `_ = b[:r.at]`) == ["b[:r.at] by 254"]
  expect uncovered_in(start + `if len(b) >= r.at { _ = b[:r.at] }`) == []
}

test "a size can be read twice, unless the record may have changed" {
  body = `if len(b) < 1 || len(b) < int(b[0]) { return }; CHANGE; _ = b[:b[0]]`
  expect uncovered_in(body.replace("CHANGE", "r.at = 0")) == []
  change = each("kept[:1:1][0] = 9", "p := &b[0]; *p = 9", "*(*[1]byte)(b) = [1]byte\{9}")
  expect uncovered_in(body.replace("CHANGE", change)).has("b[:b[0]] by 254")
}

test "a store through another pointer may undo a check" {
  change = each(
    "other.buf = nil",
    "*other = reader\{}",
    "p := &other.buf; *p = nil",
    "[]*reader\{other}[0].buf = nil",
    "for i := range n \{ if i > 5 \{ other.buf = nil } }",
  )

  expect uncovered_in("if len(r.buf) < 4 \{ return }; {change}; _ = r.buf[3]") == ["r.buf[3] by 4"]
}

test "a new object isn't any other" {
  expect uncovered_in(
    `if len(r.buf) < 4 { return }; s := &reader{buf: b}; s.buf = nil; _ = r.buf[3]`
  ) == []
}

test "a loop keeps track of fields" {
  body = `r.at = 0; for r.at+4 <= len(r.buf) { _ = r.buf[r.at+3]; r.at += 4 }; _ = r.buf[r.at:]; _ = r.buf[r.at]`
  expect uncovered_in(body) == ["r.buf[r.at] by 1"]
}

test "a store in a later pass undoes a check for the passes after it" {
  body = `if len(b) < 1 || len(b) <= int(b[0]) { return }; for i := range n { _ = b[b[0]]; if i == 5 { CHANGE } }`
  expect uncovered_in(body.replace("CHANGE", "r.at++")) == []
  expect uncovered_in(body.replace("CHANGE", "b[0] = 255")) == ["b[b[0]] by 255"]
}

test "a fixed loop may forget a field in a later pass" {
  expect uncovered_in(
    `r.at = 0; for i := range 3 { if i == 1 { fmt.Print(r) }; n++ }; _ = b[r.at:]`
  ).size == 1
}

test "a pointer to a loop's variable stays with the pass that took it" {
  expect uncovered_in("""
    if len(b) < 1 \{ return }
    p, at := new(int), 0
    for i, k := 1, 0; k < 2; i, k = i-1, k+1 \{ if k == 1 \{ _ = b[*p] }; p = &i; at += int(uint8(n)) }
    """).size
    == 1
}

test "a field's check survives a merge of paths on which its pointer differs" {
  many_paths = `if n&1 != 0 { n++ }; `.repeat(5)
  body = "if flag \{ r, other = other, r }; if len(r.buf) < 4 \{ return }; {many_paths}"
  expect uncovered_in(body + "_ = r.buf[3]; _ = r.buf[4]") == ["r.buf[4] by 1"]
  expect uncovered_in(
    "if len(r.buf) < 4 \{ return }; if flag \{ r = other }; {many_paths}_ = r.buf[0]"
  ) == ["r.buf[0] by 1"]
  expect uncovered_in(body + "_ = other.buf[0]") == ["other.buf[0] by 1"]
  expect uncovered_in(body + "other.buf = nil; _ = r.buf[0]") == ["r.buf[0] by 1"]
}

test "a long offset into a new object doesn't make the record seem new too" {
  body = """
    if len(b) < 3000 \{ return }
    at := int(b[1]) + int(b[2]) + int(b[3]) + int(b[4]) + int(b[5]) + int(b[6]) + int(b[7])
    size, out := &b[at], make([]byte, 3000)
    end := &out[at+int(b[8])]
    if *size > 3 \{ return }
    b[0] = 200
    *end = [4]byte\{}[*size]
    """

  expect uncovered_in(body) == ["[4]byte\{}[*size] by 252"]
}
