import ./samples { report_lines, uncovered, uncovered_lines }

const word = `func word(b []byte) uint16 { return uint16(b[0])<<8 | uint16(b[1]) }; `

test "a helper's need passes up through its callers" {
  pair = word + `func pair(b []byte) { word(b); word(b[2:]) }; `
  expect uncovered(pair + `func Decode(b []byte) { if len(b) >= 5 { pair(b[1:]) } }`) == []
  expect uncovered(pair + `func Decode(b []byte) { if len(b) >= 4 { pair(b[1:]) } }`)
    == ["pair(b[1:]) by 1"]
}

test "a function that anything else may call has to check for itself" {
  caller = `func Decode(b []byte) { if len(b) > 0 { first(b); t{}.last(b) }; USE }; `
  helpers =
    `type t struct{}; func first(b []byte) { _ = b[0] }; func (t) last(b []byte) { _ = b[0] }`
  expect uncovered(caller.replace("USE", "") + helpers) == []
  use = each(
    "_ = first",
    "defer first(b)",
    "go first(b)",
    "_ = t\{}.last",
    "t.last(t\{}, b)",
    "var _ interface\{ last([]byte) }",
  )
  expect uncovered(caller.replace("USE", use) + helpers) == ["b[0] by 1"]
}

test "so does one that C may call" {
  source = """
    import "C"
    //export first
    func first(s string) \{ _ = s[0] }
    func Decode(s string) \{ if len(s) > 0 \{ first(s) } }
    """

  expect uncovered(source) == ["s[0] by 1"]
}

test "so does any that a directive lets other code call, and no other" {
  (comment, line) = each(
    ("//export first", 3),
    ("//go:linkname first", 3),
    ("//go:linkname first example.com/sd.first", 3),
    ("//go:linkname other example.com/cam.first", 3),
    ("//go:linkname other example.com/cam.t.last", 4),
    ("//go:linkname other example.com/cam.(*t).last", 4),
    ("// export first", 0),
    ("//go:noinline first", 0),
    ("//export firsts", 0),
  )

  source = """
    import _ "unsafe"; type t struct\{}; func other(b []byte)
    {comment}
    func first(b []byte) \{ _ = b[0] }
    func (t) last(b []byte) \{ _ = b[0] }
    func Decode(b []byte) \{ if len(b) > 0 \{ first(b); t\{}.last(b) } }
    """

  expect uncovered_lines(source) == if line == 0 { List<Int>() } else { List.filled(1, line) }
}

test "so does one that's never called, or that calls itself" {
  expect uncovered(`func unused(b []byte) { _ = b[0] }`) == ["b[0] by 1"]
  expect uncovered(`func ping(b []byte) { pong(b) }; func pong(b []byte) { _ = b[0]; ping(nil) }`)
    == ["pong(b) by 1"]
}

// Each is safe as it stands, and has one uncovered read if LAST is one more.
test "what helpers need and what they guarantee are both exact" {
  (helper, body, last) = each(
    (`func at(b []byte, i int) { _ = b[i:i+4] }`, `if len(b) >= 8 { at(b, LAST) }`, 4),
    (`func at(b []byte, i int) { if i+4 <= len(b) { _ = b[i:i+4] } }`, `at(b, 0-LAST)`, 0),
    (
      `func sum(b []byte, n int) { for i := range n { _ = b[2*i+1] } }`,
      `if len(b) >= 8 { sum(b, LAST) }`,
      4,
    ),
    (
      `func sum(b []byte) { for i := 0; i < 12; i += 4 { _ = b[i+3] } }`,
      `if len(b) >= 12 { sum(b[LAST:]) }`,
      0,
    ),
    (`func all(b []byte) { for len(b) > 0 { b = b[8:] } }`, `if len(b)%8 == LAST { all(b) }`, 0),
    (
      `func from(b []byte, i int, _ int64) { for i+1 < len(b) { i += 2 + int(b[i]) } }`,
      `from(b, 0-LAST, -1)`,
      0,
    ),
    (`func fix(b []byte, kind int) { if kind == 2 { _ = b[9] } }`, `fix(b, LAST)`, 1),
    (
      `func name(b []byte) { _ = b[1:][:b[0]] }`,
      `if len(b) > 0 && len(b) > int(b[0])-LAST { name(b) }`,
      0,
    ),
    (
      `func has(b []byte, i, n int) bool { return i+n <= len(b) }`,
      `if has(b, 2, 4) { _ = b[LAST] }`,
      5,
    ),
    (
      `var errShort = errors.New(""); func skip(b []byte) ([]byte, error) { if len(b) < 6 { return nil, errShort }; return b[2:], nil }`,
      `if rest, err := skip(b); err == nil { _ = rest[LAST] }`,
      3,
    ),
    (
      `func first[T ~[]byte](b T, _ ...int) { _ = b[0] }`,
      `if len(b) > 0 { first(b[LAST:], 1, 2) }`,
      0,
    ),
    (
      "",
      `if len(b) < 3 { return }; next := func(n int) { b = b[n:] }; two := func() { next(2) }; two(); next(LAST)`,
      1,
    ),
  )

  source = "{helper}\nfunc Decode(b []byte) \{ {body} }"
  expect uncovered(source.replace("LAST", "{last}")) == []
  expect uncovered(source.replace("LAST", "{last + 1}")).size == 1
}

test "a helper's arithmetic doesn't teach its caller that the helper's own check passes" {
  kind = each("uint8", "uint32", "uint64")
  scaled = each("/ 4", ">> 2", "&^ 3", "% 4")
  source = """
    func points(b []byte, size {kind}) \{ if size >= 8 \{ _ = b[(size-8) {scaled}] } }
    func Decode(b []byte, size {kind}) \{
      if len(b) < 200 || size > 200 \{ return }
      points(b, size)
      _ = b[int(size)-1]
    }
    """

  expect uncovered(source) == ["b[int(size) - 1] starts_before"]
}

test "a reader's methods use up its bytes" {
  methods = each(
    `func (r *reader) left() int { return len(r.buf) }; func (r *reader) skip(n int) { r.buf = r.buf[n:] }`,
    `func (r *reader) left() int { return len(r.buf) - r.at }; func (r *reader) skip(n int) { _ = r.buf[r.at:r.at+n]; r.at += n }`,
  )

  source = """
    {methods}
    func (r *reader) points() \{ for r.left() >= 6 \{ r.skip(2); r.skip(LAST) } }
    func Decode(b []byte) \{ r := reader\{buf: b}; if r.left() >= 3 \{ r.skip(3); r.points() } }
    """

  expect uncovered(source.replace("LAST", "4")) == []
  expect uncovered(source.replace("LAST", "5")) == ["r.skip(5) by 1"]
}

test "a reader that remembers its error is followed" {
  source = """
    func (r *reader) take(n int) []byte \{
      if r.err != nil || len(r.buf) < n \{ r.err = io.EOF; return nil }
      taken := r.buf[:n]; r.buf = r.buf[n:]; return taken
    }
    func (r *reader) word() uint16 \{ if b := r.take(2); CHECK \{ return binary.BigEndian.Uint16(b) }; return 0 }
    func Decode(b []byte) \{ r := &reader\{buf: b}; {"r.word(); ".repeat(20)}r.take(int(r.word())) }
    """

  expect uncovered(source.replace("CHECK", each("b != nil", "r.err == nil", "len(b) > 0"))) == []
  expect uncovered(source.replace("CHECK", "true")) == ["binary.BigEndian.Uint16(b) by 2"]
}

test "a helper that may change anything undoes its caller's checks" {
  source = """
    var hook func()
    func step(r *reader, n int) \{ BODY }
    func Decode(r *reader, n int) \{ if len(r.buf) > 0 \{ step(r, n); _ = r.buf[0] } }
    """

  expect uncovered(source.replace("BODY", "r.at++")) == []
  many_paths = "if n&1 != 0 \{ n++ }; ".repeat(4)
  body = each(
    "hook()",
    "if n < 0 \{ n++ } else \{ hook() }; {many_paths}",
    "for i := range n \{ if i == 5 \{ hook() } }",
  )
  expect uncovered(source.replace("BODY", body)) == ["r.buf[0] by 1"]
}

test "so does a call in a recursion" {
  expect uncovered("""
    func Decode(r *reader, n int) \{
      if n == 0 \{ r.buf = nil; return }
      if len(r.buf) > 0 \{ Decode(r, n-1); _ = r.buf[0] }
    }
    """)
    == ["r.buf[0] by 1"]
}

test "an offset has to be in range on every path to a helper that relies on that" {
  source = """
    func from(b []byte, i int) \{ for i+1 < len(b) \{ i += 2 + int(b[i]) } }
    func Decode(b []byte, flag bool) \{ at := 0; if flag \{ at = FIRST } else \{ at = SECOND }; from(b, at) }
    """

  expect uncovered(source.replace("FIRST", "1").replace("SECOND", "2")) == []
  (first, second) = each(("1", "-1"), ("-1", "1"))
  expect uncovered(source.replace("FIRST", first).replace("SECOND", second)).size == 1
}

test "what a helper's helper needs of an offset isn't lost" {
  source = """
    func from(b []byte, i int) \{ for i+1 < len(b) \{ i += 2 + int(b[i]) } }
    func after(b []byte, i int) \{ from(b, i) }
    func Decode(b []byte) \{ after(b, AT) }
    """

  expect uncovered(source.replace("AT", "1")) == []
  expect uncovered(source.replace("AT", "-1")).size == 1
}

test "a helper that writes to the record undoes a check on a size in it" {
  source = """
    func mark(b []byte, r *reader) \{ CHANGE }
    func Decode(b []byte, r *reader) \{
      if len(b) < 1 \{ return }
      b[0] = 0; mark(b, r); _ = b[b[0]]
    }
    """

  expect uncovered(source.replace("CHANGE", "r.at++")) == []
  expect uncovered(source.replace("CHANGE", each("b[0] = 255", "copy(b, kept)")))
    == ["b[b[0]] by 255"]
}

test "a helper's loop is only limited by a count that really ends it" {
  source = """
    func passes(n int, f float64) (at int) \{ for i := 0; GOES_ON; i++ \{ at++ }; return }
    func Decode(b []byte, f float64) \{ if len(b) > 3 \{ _ = b[passes(COUNT, f)] } }
    """

  expect uncovered(source.replace("GOES_ON", "i < n").replace("COUNT", "3")) == []
  (goes_on, count) = each(("i < n || f > 0", "3"), ("i != n && f > 0", "-1"))
  expect uncovered(source.replace("GOES_ON", goes_on).replace("COUNT", count)).size == 1
}

test "two objects that a helper makes are apart" {
  expect uncovered("""
    func fresh(b []byte) *reader \{ return &reader\{buf: b} }
    func Decode(b []byte) \{ r, q := fresh(nil), fresh([]byte\{1}); _ = q.buf[0]; _ = r.buf[0] }
    """)
    == ["r.buf[0] by 1"]
}

test "a helper can't promise what a deferred call may undo" {
  helper = `func has(b []byte) (ok bool) { DEFER; return len(b) > 0 }; `
  source = helper + `func Decode(b []byte) { if has(b) { _ = b[0] } }`
  expect uncovered(source.replace("DEFER", "")) == []
  expect uncovered(source.replace("DEFER", `defer func() { ok = true }()`)) == ["b[0] by 1"]
}

test "a read that always happens is the caller's to check, and one that may not is the helper's" {
  source = `func fix(b []byte) (n int) { if b[0] != 2 { BODY }; _ = b[5]; return }; func Decode(b []byte) { fix(b[:1]) }`
  expect uncovered(source.replace("BODY", "n++")) == ["b[:1] by 1", "fix(b[:1]) by 5"]
  expect uncovered(source.replace("BODY", "_ = b[9]"))
    == ["b[9] by 9", "b[:1] by 1", "fix(b[:1]) by 5"]
}

test "a read after a fixed loop is as plain as it would be with the passes written out" {
  source = """
    func motion(b []byte) \{ for range 3 \{ b = b[2:] }; _ = b[0] }
    func Decode(b []byte) \{ if len(b) >= 6 \{ motion(b) } }
    """

  expect uncovered(source) == ["motion(b) by 1"]
  expect report_lines(source, "motion needs")
    == ["motion needs 7 bytes of b, and relies on its callers for len(b) >= 7"]
}

// The body of each case reads the 2 bytes after the tag.
const tagged = """
  func field(b []byte) (speed, heading, height uint16) \{
    switch b[0] \{
    case 1: speed = binary.BigEndian.Uint16(b[1:])
    case 2: heading = binary.BigEndian.Uint16(b[1:])
    case 3: height = binary.BigEndian.Uint16(b[1:])
    }
    return
  }

  """

test "each tag's read is reported with its check, though they all need the same size" {
  source = tagged + `func Decode(b []byte) { if len(b) < 1 { return }; field(b) }`
  read =
    "uncovered: binary.BigEndian.Uint16(b[1:]) can be 2 bytes short, when reached from t.go:9:51"
  fix = "fix: to protect the read above, before this statement, reject the record if len(b) < 3"
  expect uncovered_lines(source) == [3, 4, 5]
  expect report_lines(source, "t.go") == [
    "field needs 3 bytes of b, and relies on its callers for len(b) >= 1, and in some cases more",
    read,
    fix,
    read,
    fix,
    read,
    fix,
    "Decode needs 3 bytes of b",
  ]
}

test "so it is if the decoder passes the tag" {
  helper = tagged
    .replace("(b []byte)", "(kind byte, b []byte)")
    .replace("b[0]", "kind")
    .replace("b[1:]", "b")
  decoder = `func Decode(b []byte) { if len(b) < 1 { return }; field(b[0], b[1:]) }`
  expect uncovered_lines(helper + decoder) == [3, 4, 5]
}

test "so it is if each branch calls a helper of its own" {
  expect uncovered("""
    func speed(b []byte) uint32 \{ return binary.BigEndian.Uint32(b) }
    func height(b []byte) uint32 \{ return binary.LittleEndian.Uint32(b) }
    func field(b []byte) uint32 \{ if b[0] == 1 \{ return speed(b[1:]) }; return height(b[1:]) }
    func Decode(b []byte) uint32 \{ if len(b) < 1 \{ return 0 }; return field(b) }
    """)
    == ["speed(b[1:]) by 4", "height(b[1:]) by 4"]
}

test "a check for one tag leaves just the others reported" {
  call = each("field(b)", "outer(b)")
  source = tagged + """
    func outer(b []byte) \{ field(b) }
    func Decode(b []byte) \{ if len(b) < 1 || b[0] == 2 && len(b) < 3 \{ return }; {call} }
    func _() \{ outer(make([]byte, 3)) }
    """

  expect uncovered_lines(source) == [3, 5]
}

test "a plain read and a conditional one that end at the same byte are both reported" {
  body = each("maybe(b); always(b)", "always(b); maybe(b)")
  expect uncovered("""
    func maybe(b []byte) \{ if b[0] > 9 \{ _ = b[3] } }
    func always(b []byte) \{ _ = b[1:4] }
    func both(b []byte) \{ {body} }
    func Decode(b []byte) \{ if len(b) > 0 \{ both(b) } }
    """)
    == ["b[3] by 3", "both(b) by 3"]
}

test "so are two calls that are at the same place in helpers of the same shape" {
  expect uncovered_lines(
    word + """
      func speed(b []byte) \{ if b[0] == 1 \{ word(b) } }
      func height(b []byte) \{ if b[0] == 1 \{ word(b) } }
      func both(b []byte) \{ speed(b); height(b) }
      func Decode(b []byte) \{ if len(b) > 0 \{ both(b) } }
      """
  ) == [1, 2]
}

test "every read is reported in a helper with a case for each tag, however often it's called" {
  cases = List.filled_by(256, tag => "case {tag}: binary.BigEndian.Uint16(b[1:])\n").join("")
  source = """
    func field(b []byte) \{ switch b[0] \{
    {cases}} }
    func fields(b []byte) \{ {"b = b[1:]; field(b); ".repeat(each(1, 9))} }
    func Decode(b []byte) \{ if len(b) >= SIZE \{ fields(b[len(b)-SIZE:]) } }
    """
  calls = source.count("field(b);")
  expect uncovered_lines(source.replace("SIZE", "{calls + 3}")) == []
  expect uncovered_lines(source.replace("SIZE", "{calls + 2}"))
    == List.filled_by(256, tag => tag + 2)
}
