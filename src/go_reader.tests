import server/scenarios { CommandResult }
import ./projects { run_on }
import ./samples { report_lines, uncovered, uncovered_in }

test "encoding/binary needs as many bytes as its number has" {
  body = """
    if len(b) < 3 \{ return }
    _ = binary.BigEndian.Uint16(b[1:])
    _ = binary.LittleEndian.Uint32(b)
    var order binary.ByteOrder = binary.BigEndian
    order.PutUint64(b, 0)
    """

  expect uncovered_in(body) == ["binary.LittleEndian.Uint32(b) by 1", "order.PutUint64(b, 0) by 5"]
}

test "a wide size can wrap around, or turn negative" {
  start = `if len(b) < 8 { return }; size := binary.BigEndian.WIDTH(b); `
  narrow = start.replace("WIDTH", "Uint32")
  wide = start.replace("WIDTH", "Uint64")
  expect uncovered_in(narrow + `if 8+int(size) <= len(b) { _ = b[8:][:size] }`) == []
  expect uncovered_in(narrow + `if int(8+size) <= len(b) { _ = b[8:][:size] }`)
    == ["b[8:][:size] runs_past"]
  expect uncovered_in(wide + `if int(size) <= len(b) { _ = b[:int(size)] }`)
    == ["b[:int(size)] ends_before"]
  expect uncovered_in(wide + `if size <= uint64(len(b)) { _ = b[:int(size)] }`) == []
}

// Each is safe as it stands, and has one uncovered read if LAST is one more.
test "what Go and its library promise counts as a check" {
  (body, last) = each(
    (`_ = make([]byte, 4)[LAST]`, 3),
    (`_ = append(b, 1, 2)[LAST]`, 1),
    (`_ = b[:min(len(b), 16)+LAST]`, 0),
    (`_ = b[copy(kept, b)+LAST:]`, 0),
    (`if len(b) < 4 { panic("short") }; _ = b[LAST]`, 3),
    (`if bytes.HasPrefix(b, marker) { _ = b[LAST] }`, 3),
    (`if i := bytes.IndexByte(b, 0); i >= 0 { _ = b[i+LAST] }`, 0),
    (`if i := bytes.Index(b, marker); i != -1 { _ = b[i+LAST] }`, 3),
    (`if _, used := binary.Uvarint(b); used > 0 { _ = b[used+LAST:] }`, 0),
    (`got, _ := io.ReadFull(nil, b); _ = b[:got+LAST]`, 0),
    (`var err error; if len(b) < 4 { err = io.EOF }; if err == nil { _ = b[LAST] }`, 3),
    (
      `var err error; if len(b) < 4 { err = fmt.Errorf("%d", n) }; if err == nil { _ = b[LAST] }`,
      3,
    ),
  )

  expect uncovered_in(body.replace("LAST", "{last}")) == []
  expect uncovered_in(body.replace("LAST", "{last + 1}")).size == 1
}

test "a call undoes the checks on whatever it can reach" {
  body = `if len(r.buf) < 1 || len(r.buf) < int(r.buf[0]) { return }; CALL; _ = r.buf[:r.buf[0]]`
  expect uncovered_in(body.replace("CALL", "_ = time.Unix(int64(math.Abs(1)), 0).UTC()")) == []
  expect uncovered_in(body.replace("CALL", "copy(b, kept)")) == ["r.buf[:r.buf[0]] by 254"]
  expect uncovered_in(body.replace("CALL", "fmt.Sscan(`x`, &other.buf)")).size == 2
  expect uncovered_in(body.replace("CALL", "var f func(); f()")).size == 2
}

test "a field is read after the calls in its statement" {
  expect uncovered_in(`var f func() int; if len(r.buf) > 0 { _ = int(r.buf[0]) + f() }`)
    == ["r.buf[0] by 1"]
}

test "it may also be read before them, so a later call doesn't cover it" {
  fill = `var name string; func (r *reader) fill() int { r.buf, name = make([]byte, 8), "12345678"; return 0 }; `
  (body, helper) = each(
    (`_, _ = map[byte]int{r.buf[0]: 1}, r.fill()`, ""),
    (`_, _ = first([]byte(name), r.fill()), 0`, `func first(b []byte, _ int) byte { return b[0] }`),
  )

  expect uncovered_in(body, beside: fill + helper).size == 1
}

test "a range loop finds both its targets before it stores to either" {
  expect uncovered_in(`if len(b) > 0 { at := 9; for at, b[at] = range []byte{1} {} }`)
    == ["b[at] by 9"]
}

test "a range loop's variable may be shared by its passes, as it was before Go 1.22" {
  body = """
    var one [1]byte; var first *int; at := 0
    for i := range [3]int\{} \{ p := &i; if at == 0 \{ first = p }; at += 1 + int(uint8(n)) }
    _ = one[*first]
    """

  expect uncovered_in(body).size == 1
}

test "a conversion to one of several arrays needs the longest" {
  expect uncovered(`func Id[T [4]byte | [8]byte](b []byte) { _ = T(b) }`) == ["T(b) by 8"]
}

test "a read is found wherever it's written" {
  body = each(
    "defer fmt.Println(b[0])",
    "go fmt.Println(b[0])",
    "go func() \{ _ = b[0] }()",
    "var c chan byte; c <- b[0]",
    "var c chan byte; select \{ case c <- b[0]: default: }",
    "var c chan byte; select \{ case b[0] = <-c: }",
    "switch b := any(b).(type) \{ case []byte: _ = b[0] }",
    "switch any(b[0]).(type) \{ }",
    "_ = map[byte]bool\{b[0]: true}",
    "var m map[byte]int; _, flag = m[b[0]]",
    "var m map[int][]byte; for _, b := range m \{ _ = b[0] }",
    "var all func(func([]byte) bool); for b := range all \{ _ = b[0] }",
    "_ = float32(-b[0]) / 2",
    "b[0]++",
  )

  expect uncovered_in(body) == ["b[0] by 1"]
}

test "so is one that starts a global, or is in a generic function" {
  source = each(
    `var _ = 1; var b []byte; var first = b[0]`,
    `func Generic[T ~[]byte | ~string](b T) { _ = b[0] }`,
    `func Generic[T any](b []T) { _ = b[0] }`,
  )

  expect uncovered(source) == ["b[0] by 1"]
}

test "a byte order can't hide behind a variable or an interface" {
  expect uncovered_in("get := binary.BigEndian.Uint16; get(b)") == ["binary.BigEndian.Uint16 by 2"]
  expect uncovered_in("var o interface\{ Uint16([]byte) uint16 }; o.Uint16(b)")
    == ["o.Uint16(b) by 2"]
}

test "a byte order that's one of the program's own may undo a check" {
  body =
    `var o interface{ Uint16([]byte) uint16 }; if len(r.buf) > 1 { o.Uint16(r.buf); _ = r.buf[0] }`
  expect uncovered_in(body) == []
  method = `func (r *reader) Uint16([]byte) uint16 { CHANGE; return 0 }`
  expect uncovered_in(body, beside: method.replace("CHANGE", "r.at++")) == []
  change = each("r.buf = nil", "fmt.Sscan(`x`, r)")
  expect uncovered_in(body, beside: method.replace("CHANGE", change)) == ["r.buf[0] by 1"]
}

test "a conversion is a copy if a type parameter may be a string" {
  source = `func Generic[T TYPES](t T, b []byte) { if len(t) > 0 && len(b) > 0 { c := []byte(t); c[0] = 0; _ = b[t[0]] } }`
  expect uncovered(source.replace("TYPES", "~[]byte")) == []
  expect uncovered(source.replace("TYPES", "~string | ~[]byte")) == ["b[t[0]] by 255"]
}

test "a closure that changes a slice undoes its check" {
  body = `var run func(func()); if len(b) < 1 { return }; run(func() { CHANGE }); _ = b[0]`
  expect uncovered_in(body.replace("CHANGE", "_ = len(b)")) == []
  expect uncovered_in(body.replace("CHANGE", "b = nil")) == ["b[0] by 1"]
}

test "a select makes the calls of the cases that it doesn't choose" {
  body = `var c chan int; var f func() int; if len(r.buf) > 0 { select { case c <- f(): default: _ = r.buf[0] } }`
  expect uncovered_in(body) == ["r.buf[0] by 1"]
}

test "a type parameter that may be an array has no fixed length" {
  expect uncovered(`func Generic[T ~[4]byte | ~[]byte](b T) { _ = b[3] }`) == ["b[3] by 4"]
}

test "a constant gives the same answer as a variable that holds it, wherever it's used" {
  (type_name, value, size) = each(
    ("uint8", "3", "int(k)"),
    ("int", "-3", "-int(k)"),
    ("bool", "true", "width(bool(k))"),
    ("string", `"abc"`, "len(k)"),
  )

  use = each(
    "X.read(b)",
    "_ = b[X.size()]",
    "if len(b) > X.size() \{ _ = b[3] }",
    "for range X.size() \{ b = b[1:] }",
    "X.same().read(b)",
    "read(X, b)",
    "wrapper\{X}.read(b)",
  )

  constant = each("K", "(K)", "kind({value})")
  source = """
    type kind {type_name}; const K kind = {value}; type wrapper struct \{ kind }
    func width(wide bool) int \{ if wide \{ return 3 }; return 9 }
    func (k kind) size() int \{ return {size} }; func (k kind) same() kind \{ return k }
    func (k kind) read(b []byte) \{ read(k, b) }; func read(k kind, b []byte) \{ _ = b[k.size()] }
    func Decode(b []byte) \{ v := K; if len(b) < 4 \{ return }; {use}; if false \{ v.read(b) } }
    """

  answer = report_lines(source.replace("X", "v"), "t.go")
  expect not answer.any(line => line.starts_with("uncovered"))
  expect report_lines(source.replace("X", constant), "t.go") == answer
}

test "a read is found beside a name from a package that wasn't given" {
  (body, helper) = each(
    (`_ = make(sd.Points, binary.BigEndian.Uint16(b))`, ""),
    (`_ = map[sd.Tag]func([]byte){sd.Speed: func(b []byte) { _ = b[7] }}`, ""),
    (`if len(b) > 3 { for _, b = range sd.All {}; _ = b[3] }`, ""),
    (
      `if len(b) > 3 { r.kind(b) }; sd.Must(r).kind(b)`,
      `func (*reader) kind(b []byte) { _ = b[3] }`,
    ),
  )

  decoder = "func Decode(b []byte, r *reader) \{ {body} }"
  expect uncovered("import \"example.com/sd\"; {decoder}; {helper}").size == 1
}

test "a library method that replaces a value undoes its check" with scenarios {
  source = """
    package trip

    import (
    \t"encoding/json"
    \t"net"
    )

    func Last(m json.RawMessage, b []byte) byte \{
    \tif len(m) < 8 \{
    \t\treturn 0
    \t}
    \tm.UnmarshalJSON(b)
    \treturn m[7]
    }

    func Port(text, b []byte) byte \{
    \tvar ip net.IP
    \tif ip.UnmarshalText(text) != nil || ip == nil \{
    \t\treturn 0
    \t}
    \treturn b[7]
    }
    """

  expect run_on([("trip.go", source)], ".") == CommandResult {
    exit_code: 1,
    stdout: """
      trip.go:13:9: uncovered: m[7] can be 8 bytes short
      trip.go:13:2: fix: to protect the read above, before this statement, reject the record if len(m) < 8
      trip.go:16:6: Port needs 8 bytes of b
      trip.go:21:9: uncovered: b[7] can be 8 bytes short
      trip.go:21:2: fix: to protect the read above, before this statement, reject the record if len(b) < 8
      Checked 1 file, and found 2 uncovered reads.

      """,
  }
}

test "one that can't change the value leaves its check standing" with scenarios {
  source = """
    package trip

    import (
    \t"encoding/json"
    \t"net"
    )

    func Host(ip net.IP) (string, byte) \{
    \tif len(ip) < 4 \{
    \t\treturn "", 0
    \t}
    \tname := ip.String()
    \treturn name, ip[3]
    }

    func Port(text, b []byte) byte \{
    \tif len(b) < 8 \{
    \t\treturn 0
    \t}
    \tvar ip net.IP
    \tif ip.UnmarshalText(text) != nil || ip == nil \{
    \t\treturn 0
    \t}
    \treturn b[7]
    }

    func Last(b []byte) byte \{
    \tvar m json.RawMessage
    \tm.UnmarshalJSON(b)
    \tif len(m) < 8 \{
    \t\treturn 0
    \t}
    \treturn m[7]
    }
    """

  expect run_on([("trip.go", source)], ".") == CommandResult {
    stdout: """
      trip.go:8:6: Host needs 4 bytes of ip, and makes its own checks
      trip.go:16:6: Port needs 8 bytes of b, and makes its own checks
      Checked 1 file, and found 0 uncovered reads.

      """,
  }
}

test "it undoes no check on anything else, and its receiver is only read once" {
  source = """
    import "net"
    func Decode(b []byte, r *reader, all []net.IP) \{
      if len(r.buf) > 0 \{ all[b[0]].UnmarshalText(nil); _ = r.buf[0] }
    }
    """

  expect uncovered(source) == ["b[0] by 1"]
}

test "a slice's start may be taken before a call in its end" with scenarios {
  source = """
    package trip

    type reader struct \{
    \tbuf []byte
    \tpos int
    }

    func (r *reader) advance(n int) int \{
    \tr.pos += n
    \treturn r.pos
    }

    func Speed(b []byte) byte \{
    \tif len(b) < 4 \{
    \t\treturn 0
    \t}
    \tr := &reader\{buf: b}
    \tif string(r.buf[r.pos:r.advance(4)]) != "GPS " \{
    \t\treturn 0
    \t}
    \treturn b[20]
    }
    """

  expect run_on([("trip.go", source)], ".") == CommandResult {
    exit_code: 1,
    stdout: """
      trip.go:13:6: Speed needs 21 bytes of b
      trip.go:21:9: uncovered: b[20] can be 17 bytes short
      trip.go:21:2: fix: to protect the read above, before this statement, reject the record if len(b) < 21
      Checked 1 file, and found 1 uncovered read.

      """,
  }
}

test "such a slice has to be covered at both times, but a call that changes nothing costs nothing" {
  helpers = `func (r *reader) back() int { r.at = 0; return 4 }; func four() int { return 4 }`
  expect uncovered_in(`if len(b) > 3 { r.at = 5; _ = b[r.at:r.back()] }`, beside: helpers)
    == ["b[r.at:r.back()] ends_before"]
  expect uncovered_in(
    `if len(b) > 3 { r.at = 0; _ = b[r.at:four()][3]; r.back() }`,
    beside: helpers,
  ) == []
}

test "a read is found in the third index of a slice that isn't of bytes" with scenarios {
  source = """
    package trip

    var pool [256]int

    func Points(b []byte) []int \{
    \tif len(b) < 2 \{
    \t\treturn nil
    \t}
    \treturn pool[:b[1]:b[2]]
    }
    """

  expect run_on([("trip.go", source)], ".") == CommandResult {
    exit_code: 1,
    stdout: """
      trip.go:5:6: Points needs 3 bytes of b
      trip.go:9:20: uncovered: b[2] can be 1 byte short
      trip.go:9:2: fix: to protect the read above, before this statement, reject the record if len(b) < 3
      Checked 1 file, and found 1 uncovered read.

      """,
  }
}
