import ./samples { report_lines, uncovered }

fn needs(source: Str) -> List<Text> { report_lines(source, " needs ") }

test "a function needs as many bytes as its reads reach, through reslicing and helpers" {
  expect needs("""
    func word(b []byte, at int) uint16 \{ return binary.BigEndian.Uint16(b[at:at+2]) }
    func pairs(b []byte, n int) \{ for i := range n \{ word(b, 2*i) } }
    func Decode(b []byte) \{ if len(b) >= 20 \{ b = b[4:]; word(b, 0); pairs(b[2:], 3) } }
    """)
    == [
      "word needs at+2 bytes of b, and relies on its callers for at >= 0 && len(b) >= at+2",
      "pairs needs 2*n bytes of b, and relies on its callers for len(b) >= 2*n",
      "Decode needs 12 bytes of b, and makes its own checks",
    ]
}

test "a need that depends on the record is said to vary" {
  expect needs(`func Name(b []byte) { _ = b[3:][:b[2]] }`)
    == ["Name needs 3 bytes of b plus a varying number"]
  expect needs(
    `func All(b []byte) { for len(b) > 1 && len(b) > int(b[1])+1 { b = b[2+int(b[1]):] } }`
  ) == ["All needs a varying number of bytes of b, and makes its own checks"]
}

test "a field is named as each function knows it" {
  expect needs("""
    type decoder struct \{ input reader }
    func (r *reader) skip() \{ r.buf = r.buf[4:] }
    func (d *decoder) both() \{ d.input.skip(); d.input.skip() }
    func Decode(d *decoder) \{ if len(d.input.buf) > 7 \{ d.both() } }
    """)
    == [
      "reader.skip needs 4 bytes of r.buf, and relies on its callers for len(r.buf) >= 4",
      "decoder.both needs 8 bytes of d.input.buf, and relies on its callers for len(d.input.buf) >= 8",
      "Decode needs 8 bytes of d.input.buf, and makes its own checks",
    ]
}

const stamp = """
  func stamp(b []byte, version int) uint64 \{
    if version == 1 \{ return uint64(binary.BigEndian.Uint32(b)) }
    return binary.BigEndian.Uint64(b)
  }

  """

test "a helper's read only counts toward the calls that can reach it" {
  expect needs(
    stamp + """
      func DecodeV1(b []byte) uint64 \{ if len(b) < 4 \{ return 0 }; return stamp(b, 1) }
      func DecodeV2(b []byte) uint64 \{ if len(b) < 8 \{ return 0 }; return stamp(b, 2) }
      func DecodeAny(b []byte, version int) uint64 \{ if len(b) < 8 \{ return 0 }; return stamp(b, version) }
      """
  )
    == [
      "stamp needs 8 bytes of b, and relies on its callers' checks",
      "DecodeV1 needs 4 bytes of b, and makes its own checks",
      "DecodeV2 needs 8 bytes of b, and makes its own checks",
      "DecodeAny needs 8 bytes of b, and makes its own checks",
    ]
}

test "a width is followed through one helper to the next" {
  expect needs("""
    func field(b []byte, width int) uint64 \{
      switch width \{
      case 1: return uint64(b[0])
      case 2: return uint64(binary.BigEndian.Uint16(b))
      }
      return binary.BigEndian.Uint64(b)
    }
    func tagged(b []byte, width int) uint64 \{ return field(b, 1) + field(b[1:], width) }
    func DecodeSpeed(b []byte) uint64 \{ if len(b) < 3 \{ return 0 }; return tagged(b, 2) }
    """)
    == [
      "field needs 8 bytes of b, and relies on its callers' checks",
      "tagged needs 9 bytes of b, and relies on its callers for len(b) >= 1, and in some cases more",
      "DecodeSpeed needs 3 bytes of b, and makes its own checks",
    ]
}

test "a decoder that checks for too little is told what its own branch needs" {
  source =
    stamp + `func DecodeV1(b []byte) uint64 { if len(b) < 2 { return 0 }; return stamp(b, 1) }`
  expect uncovered(source) == ["binary.BigEndian.Uint32(b) by 2"]
  expect report_lines(source, "DecodeV1") == ["DecodeV1 needs 4 bytes of b"]
}

// Each helper reads 8 bytes for some arguments, and otherwise 2.
test "a call is charged by whatever settles the helper's branch" {
  (helper, call, size) = each(
    (`if wide { _ = b[7] }`, `pick(b, n, false, r)`, 2),
    (`if wide { _ = b[7] }`, `if !flag { pick(b, n, flag, r) }`, 2),
    (`if wide { _ = b[7] }`, `pick(b, n, flag, r)`, 8),
    (`if kind != 1 { _ = b[7] }`, `if n == 1 { pick(b, n, flag, r) }`, 2),
    (`if kind == 1 { _ = b[7] }`, `if n != 1 { pick(b, n, flag, r) }`, 2),
    (`if kind == 1 { _ = b[7] }`, `if n != 2 { pick(b, n, flag, r) }`, 8),
    (`if kind > 1 { _ = b[7] }`, `if b[0] <= 1 { pick(b, int(b[0]), flag, r) }`, 2),
    (`if b[0] == 3 { _ = b[7] }`, `if b[0] == 4 { pick(b, n, flag, r) }`, 2),
    (`if b[0] == 3 { _ = b[7] }`, `if b[0] == 4 { b[0] = 3; pick(b, n, flag, r) }`, 8),
    (`if r.at == 3 { _ = b[7] }`, `r.at = 4; pick(b, n, flag, r)`, 2),
    (`kind++; if kind == 2 { _ = b[7] }`, `pick(b, 1, flag, r)`, 8),
    (`if uint8(kind) == 1 { _ = b[7] }`, `pick(b, 257, flag, r)`, 8),
    (`if kind&2 != 0 { _ = b[7] }`, `pick(b, 5, flag, r)`, 2),
    (`if kind>>24 != 0 { _ = b[7] }`, `pick(b, 5, flag, r)`, 2),
    (`if kind&2 != 0 { _ = b[7] }`, `if n&2 == 0 { pick(b, n, flag, r) }`, 2),
    (`for range kind { _ = b[7] }`, `pick(b, 0, flag, r)`, 2),
    (`if kind == 2 { _ = b[b[0]] }`, `pick(b, 1, flag, r)`, 2),
  )

  source = """
    func pick(b []byte, kind int, wide bool, r *reader) \{ _ = b[1]; {helper} }
    func Decode(b []byte, n int, flag bool, r *reader) \{ if len(b) < 300 \{ return }; {call} }
    """

  expect report_lines(source, "Decode needs")
    == ["Decode needs {size} bytes of b, and makes its own checks"]
}

test "a helper that takes a width moves on by exactly that width" {
  expect needs("""
    func field(b []byte, width int) []byte \{
      switch width \{ case 1: return b[1:]; case 2: return b[2:]; case 4: return b[4:] }
      return b[8:]
    }
    func Decode(b []byte) \{ if len(b) >= 7 \{ _ = field(field(b, 4), 2)[0] } }
    """)
      .last()
    == "Decode needs 7 bytes of b, and makes its own checks"
}

test "a version that's ruled out stays so where paths are merged" {
  merged = each(
    `for range b[0] { r.at++ }`,
    [0, 1, 2, 3].map(at => "if b[0]>>{at} == 1 \{ r.at++ }").join("; "),
  )
  source = """
    func pick(b []byte, kind int, r *reader) \{ if kind == 1 || kind == 7 \{ return }; {merged}; _ = b[7] }
    func only(b []byte, kind int) \{ if kind == 2 \{ _ = b[7] } }
    func Seven(b []byte, r *reader) \{ _ = b[1]; pick(b, 7, r) }
    func Six(b []byte, r *reader) \{ _ = b[1]; pick(b, 6, r) }
    func NotTwo(b []byte, kind int, r *reader) \{ if kind != 2 \{ {merged}; only(b[1:], kind) } }
    """

  expect needs(source)[2..].map(line => Text(line.cut(',').0))
    == ["Seven needs 2 bytes of b", "Six needs 8 bytes of b", "NotTwo needs 1 byte of b"]
}

// A motion record is three 2-byte axes and a byte of flags.
test "what follows a loop of fixed length is counted exactly" {
  (body, last_read) = each(
    (`for i := 0; i < 3; i++ { axes[i] = binary.BigEndian.Uint16(b); b = b[2:] }`, "b[0]"),
    (
      `at := 0; for i := range axes { axes[i] = binary.BigEndian.Uint16(b[at:]); at += 2 }`,
      "b[at]",
    ),
  )

  source = """
    func DecodeMotion(b []byte) (axes [3]uint16, flags byte) \{
      if len(b) < SIZE \{ return }
      {body}
      flags = {last_read}
      return
    }
    """

  expect needs(source.replace("SIZE", "7"))
    == ["DecodeMotion needs 7 bytes of b, and makes its own checks"]
  expect needs(source.replace("SIZE", "6")) == ["DecodeMotion needs 7 bytes of b"]
  expect uncovered(source.replace("SIZE", "6")) == ["{last_read} by 1"]
}

test "a helper with such a loop moves on by exactly its size" {
  source = """
    func axes(b []byte) (v [3]uint16, rest []byte) \{
      for i := range v \{ v[i] = binary.BigEndian.Uint16(b); b = b[2:] }
      return v, b
    }
    func DecodeSensors(b []byte) (push, turn [3]uint16) \{
      if len(b) < 12 \{ return }
      push, b = axes(b)
      turn, b = axes(b)
      return
    }
    """

  expect needs(source) == [
    "axes needs 6 bytes of b, and relies on its callers for len(b) >= 6",
    "DecodeSensors needs 12 bytes of b, and makes its own checks",
  ]

  expect uncovered(source.replace("< 12", "< 11")) == ["axes(b) by 1"]
}

test "a loop whose count is in the record still varies" {
  expect needs("""
    func DecodeSpeeds(b []byte) (speeds []uint16, flags byte) \{
      if len(b) < 1 || len(b) < 2+2*int(b[0]) \{ return }
      count := int(b[0])
      b = b[1:]
      for i := 0; i < count; i++ \{ speeds = append(speeds, binary.BigEndian.Uint16(b)); b = b[2:] }
      flags = b[0]
      return
    }
    """)
    == ["DecodeSpeeds needs 1 byte of b plus a varying number, and makes its own checks"]
}

test "a fixed loop keeps the versions apart" {
  source = """
    func record(b []byte, version int) \{
      passes := 3
      if version == 1 \{ b = b[4:] } else \{ b = b[8:]; passes = 100 }
      for range passes \{ b = b[2:] }
      _ = b[0]
    }
    func DecodeV1(b []byte) \{ if len(b) >= 11 \{ record(b, 1) } }
    """

  expect needs(source) == [
    "record needs 209 bytes of b, and relies on its callers' checks",
    "DecodeV1 needs 11 bytes of b, and makes its own checks",
  ]
}

test "a helper's loop is fixed for a caller that gives it a constant" {
  (helper, argument) = each(
    (`count int) []byte { for range count { b = b[2:] }`, "3"),
    (`size uint8) []byte { for i := 0; i < int(size); i += 2 { b = b[2:] }`, "5"),
    (`into []uint16) []byte { for range into { b = b[2:] }`, "new([3]uint16)[:]"),
    (`count int) []byte { b = skip(b, count)`, "3"),
  )

  source = """
    func Skip(b []byte, count uint8) \{ if len(b) > 2*int(count) \{ skip(b, int(count)) } }
    func skip(b []byte, count int) []byte \{ for i := 0; i < count; i++ \{ b = b[2:] }; return b }
    func axes(b []byte, {helper}; return b }
    func Decode(b []byte) \{ if len(b) >= SIZE \{ _ = axes(b, {argument})[0] } }
    """

  expect needs(source.replace("SIZE", "7")).last()
    == "Decode needs 7 bytes of b, and makes its own checks"
  expect uncovered(source.replace("SIZE", "6")) == ["axes(b, {argument})[0] by 1"]
}

test "a fixed loop may move on by a width that its caller gives" {
  body = each(
    `for range 3 { b = b[width:] }`,
    `at := 0; for range 3 { _ = b[at:at+width]; at += width }; b = b[at:]`,
    `for range 3 { if width == 2 { b = b[2:] } else { b = b[8:] } }`,
  )

  source = """
    func axes(b []byte, width int) []byte \{ {body}; return b }
    func Decode(b []byte) \{ if len(b) >= SIZE \{ _ = axes(b, 2)[0] } }
    """

  expect needs(source.replace("SIZE", "7")).last()
    == "Decode needs 7 bytes of b, and makes its own checks"
  expect uncovered(source.replace("SIZE", "6")) == ["axes(b, 2)[0] by 1"]
}

test "a loop whose count or step is in the record varies, even if it has a limit" {
  body = each(
    `for range 3 { if b[0] > 9 { b = b[2:] } else { b = b[1:] } }`,
    `for range 3 { b = b[b[0]:] }`,
    `for range b[0] & 3 { b = b[2:] }`,
    `for i, count := 0, int(b[0]); i < count && i < 8; i++ { b = b[2:] }`,
    `for b[0] != 0 { b = b[2:] }`,
  )

  expect needs("func Decode(b []byte) \{ {body}; _ = b[0] }")[0].contains("a varying number")
}

// Each reads further than the 2 bytes that it starts with.
test "a count varies if the record is read after the checker has lost sight of it" {
  body = each(
    `again: b = b[2:]; if b[0] > 0 { goto again }`,
    `for range 2 { for range 2 { for range 2 { for range 2 { for range 2 { b = b[1:] } } } } }`,
    `if b[0] > 0 { Decode(b[2:], c, log) }`,
    `r := &reader{buf: b}; log(); _ = r.buf[7]`,
    `_ = bytes.TrimPrefix(b, marker)[7]`,
    `_ = [][]byte{b}[0][7]`,
    `_ = any(b).([]byte)[7]`,
    `m := map[int][]byte{}; m[0] = b; _ = m[0][7]`,
    `x := c; for i := 0; i < len(c); i++ { _ = x[7]; x = x[1:]; if i == 2 { x = b } }`,
    `for i, j := 0, 0; i < len(c); i, j = i+2, j+1 { _ = b[j] }`,
  )

  source = "func Decode(b, c []byte, log func()) \{ _ = b[1]; {body} }"
  expect needs(source)[0].starts_with("Decode needs 2 bytes of b plus a varying number")
}

test "a read of some other slice doesn't make a count vary" {
  body = each(`_ = fmt.Sprint(b[0])[0]`, `log(); _ = r.buf[7]`, `_ = fmt.Sprint(b)`)
  source = "func Decode(b []byte, r *reader, log func()) \{ _ = b[1]; {body} }"
  expect not needs(source)[0].contains("varying")
}

test "a fixed loop may start from an offset that its caller gives" {
  expect needs("""
    func axes(b []byte, at int) int \{ for range 3 \{ _ = b[at:at+2]; at += 2 }; return at }
    func Decode(b []byte) \{ if len(b) >= 13 \{ _ = b[axes(b, axes(b, 0))] } }
    """)
    == [
      "axes needs at+6 bytes of b, and relies on its callers for at >= 0 && len(b) >= at+6",
      "Decode needs 13 bytes of b, and makes its own checks",
    ]
}

test "a method knows the constant that it's called on" {
  expect report_lines(
    """
      type Version uint8
      const ( V1 Version = 1; V2 Version = 2 )
      func (v Version) stamp(b []byte) uint64 \{
        if v == V1 \{ return uint64(binary.BigEndian.Uint32(b)) }
        return binary.BigEndian.Uint64(b)
      }
      func DecodeV1(b []byte) uint64 \{ if len(b) < 4 \{ return 0 }; return V1.stamp(b) }
      func DecodeV2(b []byte) uint64 \{ if len(b) < 8 \{ return 0 }; return V2.stamp(b) }
      """,
    "t.go",
  )
    == [
      "Version.stamp needs 8 bytes of b, and relies on its callers' checks",
      "DecodeV1 needs 4 bytes of b, and makes its own checks",
      "DecodeV2 needs 8 bytes of b, and makes its own checks",
    ]
}

test "a check against the size that a constant's method returns is believed" {
  expect report_lines(
    """
      type Kind uint8
      const ( Speed Kind = 1; Place Kind = 2 )
      func (k Kind) size() int \{ if k == Speed \{ return 2 }; return 8 }
      func DecodePlace(b []byte) \{ if len(b) < Place.size() \{ return }; binary.BigEndian.Uint64(b) }
      func DecodeWrongly(b []byte) \{ if len(b) < Speed.size() \{ return }; binary.BigEndian.Uint64(b) }
      """,
    "t.go",
  )
    == [
      "DecodePlace needs 8 bytes of b, and makes its own checks",
      "DecodeWrongly needs 8 bytes of b",
      "uncovered: binary.BigEndian.Uint64(b) can be 6 bytes short",
      "fix: to protect the read above, before this statement, reject the record if len(b) < 8",
    ]
}

test "a decoder that hands the rest of its record to a function from a table varies" {
  expect needs("""
    var decoders = map[byte]func([]byte) uint64\{1: place}
    func place(b []byte) uint64 \{ if len(b) < 8 \{ return 0 }; return binary.BigEndian.Uint64(b) }
    func Decode(b []byte) uint64 \{
      if len(b) < 1 \{ return 0 }
      if decode := decoders[b[0]]; decode != nil \{ return decode(b[1:]) }
      return 0
    }
    func DecodeSlot(b []byte) uint64 \{
      if len(b) < 9 \{ return 0 }
      if decode := decoders[b[0]]; decode != nil \{ return decode(b[1:9]) }
      return 0
    }
    """)
    == [
      "place needs 8 bytes of b, and makes its own checks",
      "Decode needs 1 byte of b plus a varying number, and makes its own checks",
      "DecodeSlot needs 9 bytes of b, and makes its own checks",
    ]
}

test "so does one that hands it to an interface, unless that can only be outside code" {
  expect needs("""
    type Body interface\{ Decode(b []byte) }
    type Speed struct\{ Value uint16 }
    func (s *Speed) Decode(b []byte) \{ if len(b) >= 2 \{ s.Value = binary.BigEndian.Uint16(b) } }
    func Decode(b []byte, body Body) \{ if len(b) >= 4 \{ body.Decode(b[4:]) } }
    func Forward(b []byte, out io.Writer) \{ if len(b) >= 4 \{ out.Write(b[4:]) } }
    """)
    == [
      "Speed.Decode needs 2 bytes of b, and makes its own checks",
      "Decode needs 4 bytes of b plus a varying number, and makes its own checks",
      "Forward needs 4 bytes of b, and makes its own checks",
    ]
}

// Gives what Decode needs, where it checks for 9 bytes and reads the first before its body.
fn count_of(declarations: Str, body: Str) -> Text {
  source = """
    {declarations}
    func Decode(b []byte, r *reader, out io.Writer) \{ if len(b) < 9 \{ return }; _ = b[0]; {body} }
    """

  line = report_lines(source, "Decode needs").last() else panic("Decode reads b")
  Text(line.trim_prefix("Decode needs ").cut(',').0)
}

const varies = "1 byte of b plus a varying number"

// Each has a function that reads, which ends in {...}, and a statement that hands it PIECE.
test "the rest of a record makes a count vary however it's handed on, and a fixed piece doesn't" {
  (declarations, body) = each(
    (`func far(p []byte) {...}`, `defer far(PIECE)`),
    (`func far(p []byte) {...}`, `go far(PIECE)`),
    (`func far(p []byte) {...}`, `f := far; f(PIECE)`),
    (`func far(p []byte) {...}; var t = struct{ f func([]byte) }{far}`, `t.f(PIECE)`),
    (`func Far(p []byte) {...}; var f func([]byte)`, `f(PIECE)`),
    (`func far[T ~[]byte](p T) {...}; var t = []func([]byte){far[[]byte]}`, `t[0](PIECE)`),
    (`var t = []func(int, ...[]byte){func(int, ...[]byte) {}}`, `t[0](1, nil, PIECE)`),
    (
      `func far(p []byte) {...}; func with[T any](f func([]T), all []T) { f(all) }`,
      `with(far, PIECE)`,
    ),
    (`func far(p []byte) {...}; func pass(p []byte) { defer far(p) }`, `pass(PIECE)`),
    (`func far(reader) {}`, `go far(reader{buf: PIECE})`),
    ("", `defer func(p []byte) {...}(PIECE)`),
    (`type t struct{}; func (t) far(p []byte) {...}`, `t.far(t{}, PIECE)`),
    (
      `type t struct{}; func (t) far(p []byte) {...}; var all = []func(t, []byte){t.far}`,
      `all[0](t{}, PIECE)`,
    ),
    (
      `type t struct{}; func (t) far(p []byte) {...}; var all = []func([]byte){t{}.far}`,
      `all[0](PIECE)`,
    ),
    (`type t struct{}; func (*t) Write(p []byte) (n int, err error) {...}`, `out.Write(PIECE)`),
    (
      `type t struct{}; func (t) Write(p []byte) (n int, err error) {...}; var w struct{ io.Writer }`,
      `w.Write(PIECE)`,
    ),
    (
      `type t struct{}; func (t) Write(p []byte) (n int, err error) {...}; type both struct{ t; io.Closer }; var w io.WriteCloser`,
      `w.Write(PIECE)`,
    ),
    (
      `type t[T any] struct{}; func (t[T]) far(p []byte) (v T) {...}; var i interface{ far([]byte) int }`,
      `i.far(PIECE)`,
    ),
    (
      `type t struct{}; func (t) far(p []byte) {...}; func with[T interface{ far([]byte) }](v T, p []byte) { v.far(p) }`,
      `with(t{}, PIECE)`,
    ),
  )

  (piece, count) = each(("b[1:]", varies), ("b[1:9]", "9 bytes of b"))
  reads = `{ if len(p) > 7 { _ = p[7] }; return }`

  // It makes no difference that outside code has had the whole record.
  own_body = "out.(*bytes.Buffer).Write(b); {body.replace("PIECE", piece)}"
  expect count_of(declarations.replace("\{...}", reads), own_body.replace("\{...}", reads)) == count
}

test "a call adds nothing if it can't be of a function that was given" {
  (declarations, body) = each(
    (`func far(p []byte) {}; var f func([]byte)`, `far(nil); defer far(nil); f(b)`),
    (`func Far(p []byte) int { return 0 }; var f func([]byte)`, `f(b)`),
    (`func Far(p []byte) (int, error) { return 0, nil }`, `write := out.Write; write(b)`),
    (`func Far(p []byte) []byte { return p }`, `defer bytes.ToUpper(b); go bytes.ToLower(b)`),
    (`var f func([]byte)`, `defer func([]byte) {}(nil); f(b)`),
    (`type t struct{}; func (t) Far(p []byte) { _ = p[7] }`, `fmt.Println(t{}, b)`),
    ("", `near := func() { _ = b[0] }; near()`),
    (`type t struct{}; func (t) Write(p []byte) {}`, `out.Write(b)`),
    (
      `type t struct{}; func (t) Write(p []byte) (int, error) { return 0, nil }; var w io.WriteCloser`,
      `w.Write(b); new(bytes.Buffer).Write(b)`,
    ),
  )

  expect count_of(declarations, body) == "1 byte of b"
}

test "a helper's dispatch goes up to the calls that can reach it, and adds no uncovered read" {
  source = """
    var table = []func([]byte)\{far}
    func far(p []byte) \{ _ = p[7] }
    func body(p []byte, version int, samples []int) \{ if version == 2 \{ table[0](p); go keep(samples) } }
    func keep([]int) \{}
    func V1(b []byte) \{ if len(b) > 0 \{ body(b[1:], 1, nil) } }
    func V2(b []byte) \{ if len(b) > 0 \{ body(b[1:], 2, nil) } }
    """

  expect uncovered(source) == ["p[7] by 8"]
  expect needs(source)[1..] == [
    "body needs a varying number of bytes of p, and makes its own checks",
    "V1 needs 1 byte of b, and makes its own checks",
    "V2 needs 1 byte of b plus a varying number, and makes its own checks",
  ]
}

// Each has a function with the body {...}, and a statement that lets it get at PIECE.
test "a count varies if such a function reads a record that it finds in some other way" {
  (declarations, body) = each(
    (`func far(own *reader) { p := own.buf; {...} }`, `go far(&reader{buf: PIECE})`),
    (
      `func (own *reader) far() { p := own.buf; {...} }`,
      `own := reader{buf: PIECE}; defer own.far()`,
    ),
    (`func far() { p := kept; {...} }; var t = []func(){far}`, `kept = PIECE; t[0]()`),
    (
      `func far(c chan []byte) { p := <-c; {...} }`,
      `c := make(chan []byte); go far(c); c <- PIECE`,
    ),
    (`func far(v any) { p := v.([]byte); {...} }`, `v := any(PIECE); defer far(v)`),
    ("", `p := PIECE; defer func() {...}()`),
    ("", `p := PIECE; func() {...}()`),
    ("", `var p []byte; far := func() {...}; defer far(); p = PIECE`),
    (`func run(f func()) { f() }`, `p := PIECE; far := func() {...}; run(far)`),
    ("", `p := PIECE; time.AfterFunc(1, func() {...})`),
    (`func later(p []byte) func() { return func() {...} }`, `later(PIECE)`),
    (`type t []byte; func (p t) far() {...}`, `time.AfterFunc(1, t(PIECE).far)`),
    (`func far(func() bool) { p := kept; {...} }`, `kept = PIECE; for range far {}`),
    (
      `type t struct{}; func (t) Write(p []byte) (n int, err error) { {...}; return }`,
      `io.Copy(t{}, bytes.NewReader(PIECE))`,
    ),
    (`type t []byte; func (p t) String() string { {...}; return "" }`, `fmt.Println(t(PIECE))`),
    (`func far(p string) {...}`, `defer far(string(PIECE))`),
    (`type t []byte; func (p t) far() {...}`, `interface{ far() }(t(PIECE)).far()`),
    (
      `func near(own *reader) { defer far(own) }; func far(own *reader) { p := own.buf; {...} }`,
      `near(&reader{buf: PIECE})`,
    ),
    (
      `var t []func(*reader); func near(own *reader) { t[0](own) }; func Far(own *reader) { near(own); p := own.buf; {...} }`,
      `near(&reader{buf: PIECE})`,
    ),
  )

  (piece, inside, count) = each(
    ("b[1:]", `{ if len(p) > 7 { _ = p[7] } }`, varies),
    ("b[1:9]", `{ if len(p) > 7 { _ = p[7] } }`, "9 bytes of b"),
    ("b[1:]", `{ _ = len(p) }`, "1 byte of b"),
  )

  own_body = body.replace("PIECE", piece).replace("\{...}", inside)
  expect count_of(declarations.replace("\{...}", inside), own_body) == count
}

test "a reader's count varies if it's handed on itself, and not for a fixed piece of it" {
  expect needs("""
    var whole = []func(*reader)\{rest}; var slots []func([]byte)
    func rest(r *reader) \{ _ = r.buf[7] }
    func Slot(b []byte) \{ slots[b[0]](b[1:9]); fmt.Println(b) }
    func Whole(r *reader, _ int) \{ whole[r.buf[0]](r) }
    func Part(r *reader, _ int) \{ slots[r.buf[0]](r.buf[1:9]) }
    """)[1..]
    == [
      "Slot needs 9 bytes of b",
      "Whole needs 1 byte of r.buf plus a varying number",
      "Part needs 9 bytes of r.buf",
    ]
}

test "the body of a loop over an iterator may be what a call runs" {
  declarations = `var yield func([]byte) bool; func far(all func(func([]byte) bool)) { for p := range all { _ = p[7] } }`
  expect count_of(declarations, "yield(b[1:])") == varies
  expect count_of(declarations, "yield(b[1:9])") == "9 bytes of b"
}
