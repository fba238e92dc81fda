// A part of an expression that `&&` or `||` may skip gets its own checks.
import ./samples { read_alone, report_of }

// The source starts at line 3 of trip.go.
fn trip_report(source: Str) -> Text {
  report_of(read_alone([("trip.go", "package trip\n\n{source}")]))
}

test "a record of another kind isn't asked for the bytes that && skips" {
  source = """
    func HasFix(b []byte) bool \{
    \tif len(b) < 1 \{
    \t\treturn false
    \t}
    \tif b[0] == 2 && b[20] == 1 \{
    \t\treturn true
    \t}
    \treturn false
    }
    """

  expect trip_report(source) == """
    trip.go:3:6: HasFix needs 21 bytes of b
    trip.go:7:18: uncovered: b[20] can be 20 bytes short
    trip.go:7:18: fix: to protect the read above, before this is evaluated, reject the record if len(b) < 21
    Checked 1 file, and found 1 uncovered read.

    """
}

test "a check doesn't come before the test for nil" {
  source = """
    type Reader struct\{ buf []byte }

    func Stopped(r *Reader) bool \{
    \treturn r != nil && r.buf[3] == 0
    }
    """

  expect trip_report(source) == """
    trip.go:5:6: Stopped needs 4 bytes of r.buf
    trip.go:6:21: uncovered: r.buf[3] can be 4 bytes short
    trip.go:6:21: fix: to protect the read above, before this is evaluated, reject the record if len(r.buf) < 4
    Checked 1 file, and found 1 uncovered read.

    """
}

test "reads only share a run within one part" {
  source = """
    func Parked(b []byte) (byte, bool) \{
    \tversion := b[0]
    \tif b[1] == 2 && b[8] == b[9] && b[20] == 1 \{
    \t\treturn version, true
    \t}
    \treturn version, false
    }
    """

  expect trip_report(source) == """
    trip.go:3:6: Parked needs 21 bytes of b
    trip.go:4:13: uncovered: b[0] can be 1 byte short
    trip.go:5:5: uncovered: b[1] can be 2 bytes short
    trip.go:4:2: fix: to protect the 2 reads above, before this statement, reject the record if len(b) < 2
    trip.go:5:18: uncovered: b[8] can be 9 bytes short
    trip.go:5:26: uncovered: b[9] can be 10 bytes short
    trip.go:5:18: fix: to protect the 2 reads above, before this is evaluated, reject the record if len(b) < 10
    trip.go:5:34: uncovered: b[20] can be 21 bytes short
    trip.go:5:34: fix: to protect the read above, before this is evaluated, reject the record if len(b) < 21
    Checked 1 file, and found 5 uncovered reads.

    """
}

test "a helper's call in a part is checked there" {
  source = """
    import "encoding/binary"

    func speed(b []byte) uint16 \{
    \treturn binary.BigEndian.Uint16(b[4:])
    }

    func Idle(b []byte) bool \{
    \tif len(b) < 1 \{
    \t\treturn false
    \t}
    \tidle := b[0] == 0 || speed(b) == 0
    \treturn idle
    }
    """

  expect trip_report(source) == """
    trip.go:5:6: speed needs 6 bytes of b, and relies on its callers for len(b) >= 6
    trip.go:9:6: Idle needs 6 bytes of b
    trip.go:13:23: uncovered: speed(b) can be 5 bytes short, for binary.BigEndian.Uint16(b[4:]) at trip.go:6:9
    trip.go:13:23: fix: to protect the read above, before this is evaluated, reject the record if len(b) < 6
    Checked 1 file, and found 1 uncovered read.

    """
}

test "so is a part within a helper" {
  source = """
    func hasFix(b []byte) bool \{
    \treturn b[0] == 2 && b[20] == 1
    }

    func Decode(b []byte) bool \{
    \tif len(b) < 1 \{
    \t\treturn false
    \t}
    \treturn hasFix(b)
    }
    """

  expect trip_report(source) == """
    trip.go:3:6: hasFix needs 21 bytes of b, and relies on its callers for len(b) >= 1, and in some cases more
    trip.go:4:22: uncovered: b[20] can be 20 bytes short, when reached from trip.go:11:9
    trip.go:4:22: fix: to protect the read above, before this is evaluated, reject the record if len(b) < 21
    trip.go:7:6: Decode needs 21 bytes of b
    Checked 1 file, and found 1 uncovered read.

    """
}

test "a check in the condition covers the part after it" {
  source = """
    func HasFix(b []byte) bool \{
    \tif len(b) < 1 \{
    \t\treturn false
    \t}
    \treturn b[0] == 2 && len(b) >= 21 && b[20] == 1
    }
    """

  expect trip_report(source) == """
    trip.go:3:6: HasFix needs 21 bytes of b, and makes its own checks
    Checked 1 file, and found 0 uncovered reads.

    """
}

// Gives each fix as the first few characters at its place, and its check or else its first word.
fn fixes_in(source: Str) -> List<Text> {
  lines = "package trip\n\n{source}".lines().map(line => Text(line))
  trip_report(source).lines().filter_map(line => {
    (position, some(advice)) = line.cut_text(": fix: ") else return none
    [_, row, column] = position.split(':').list() else panic("a position has three parts")
    code = lines[(try row.to_int()) - 1][(try column.to_int()) - 1..]
    "{code.first_bytes(6)}: {advice.cut_text("record if ").1 else advice.cut(' ').0}"
  })
}

fn decoder(body: Str) -> Text {
  "func Decode(b []byte, ok bool, r *reader) \{ {body} }; type reader struct \{ buf []byte }\n"
}

test "what follows a part is checked before its own statement" {
  expect fixes_in(decoder("_, _ = ok && b[5] == 1, b[2]"))
    == ["b[5] =: len(b) < 6", "_, _ =: len(b) < 3"]
  expect fixes_in(decoder("_ = b[0]; ok = ok || !(b[5] == 1); _ = b[2]"))
    == ["_ = b[: len(b) < 1", "!(b[5]: len(b) < 6", "_ = b[: len(b) < 3"]
  expect fixes_in(decoder("_ = ok && (b[7] == 1 && b[9] == 1) == (b[2] == 1)"))
    == ["(b[7] : len(b) < 8", "b[9] =: len(b) < 10", "(b[7] : len(b) < 3"]
}

test "a part with no uncovered read doesn't end a run" {
  expect fixes_in(decoder("_ = b[0]; ok = len(b) > 5 && b[5] == 1; _ = b[2]"))
    == ["_ = b[: len(b) < 3"]
}

// Nothing that a caller passes says what `valid` returns.
const unforeseen = """
  var valid func() bool
  func tail(b []byte) bool \{ return valid() && b[20] == 1 }
  func mixed(b []byte) bool \{ _ = b[3]; return valid() && b[9] == 1 || tail(b) }
  func pairs(b []byte, n uint8) \{ for i := 0; i < int(n); i += 2 \{ whole(b[i:]) } }
  func whole(b []byte) bool \{ _ = b[3]; return tail(b) }
  func _(b []byte) \{ if false \{ mixed(b); pairs(b, 0) } }
  """

test "a part's read that's reported at a call is still checked in its helper" {
  expect trip_report(decoder("tail(b)") + unforeseen).lines()[1..3] == [
    "trip.go:3:45: uncovered: tail(b) can be 21 bytes short, for b[20] at trip.go:5:46",
    "trip.go:5:46: fix: to protect the read above, before this is evaluated, reject the record if len(b) < 21",
  ]
}

test "the call's own check only asks for what's always read, and a covered part gets none" {
  expect fixes_in(decoder("_ = b[0]; mixed(b[1:]); _ = b[1]") + unforeseen) == [
    "_ = b[: len(b) < 1",
    "mixed(: len(b) < 5",
    "b[20] : len(b) < 21",
    "b[9] =: len(b) < 10",
    "_ = b[: len(b) < 2",
  ]

  expect fixes_in(decoder("if len(b) >= 10 \{ mixed(b) }") + unforeseen) == ["b[20] : len(b) < 21"]
  expect fixes_in(decoder("if len(b) >= 8 \{ pairs(b, 8) }") + unforeseen)
    == ["pairs(: len(b) < 11", "b[20] : len(b) < 21"]
}

test "that holds where a helper has too many needs to keep their conditions" {
  cases = List.filled_by(1000, at => "case {at}: _ = b[0]").join("; ")
  helpers = """
    func last(b []byte, n int) bool \{ if n == 5000 \{ _ = b[20] }; return true }
    func middle(b []byte, n int, ok bool) bool \{ return ok && last(b, n) }
    func all(b []byte, n int, ok bool) \{ switch n \{ {cases}; default: middle(b, n, ok) } }
    """

  expect fixes_in(decoder("if len(b) > 0 \{ all(b, len(r.buf), ok) }") + helpers)
    == ["_ = b[: len(b) < 21"]
}

// The checker can't follow a test of a float.
const skippers = """
  var level float64
  func (r *reader) skip() bool \{ r.buf = r.buf[4:]; return true }
  func (r *reader) maybe() \{ _ = len(r.buf) > 3 && level > 0 && r.skip() }
  func (r *reader) after() \{ _ = level > 0 && r.skip(); _ = r.buf[0] }
  func _(r *reader) \{ if false \{ r.maybe(); r.after() } }
  """

test "a later read's check doesn't ask for the bytes that a skipped call would have dropped" {
  skip = each("ok = len(r.buf) > 3 && ok && r.skip()", "r.maybe()")
  expect fixes_in(decoder("_ = r.buf[1]; {skip}; _ = r.buf[0]") + skippers)
    == ["_ = r.: len(r.buf) < 2", "_ = r.: len(r.buf) < 1"]
  expect fixes_in(decoder("_ = b[1]; {skip}; _ = b[2]") + skippers) == ["_ = b[: len(b) < 3"]
}

test "nor does it in the same statement, or at a helper's call" {
  expect fixes_in(decoder("_, _ = ok && r.skip(), r.buf[0]") + skippers)
    == ["r.skip: len(r.buf) < 4", "_, _ =: split"]
  expect fixes_in(decoder("r.after()") + skippers)
    == ["r.skip: len(r.buf) < 4", "_ = r.: len(r.buf) < 1"]
}

test "a check protects the size that it reads, though another run's check does too" {
  helper = "func item(b []byte, level float64) bool \{ return level > 0 && b[b[0]] == 1 }"
  expect fixes_in(decoder("item(b, 1)") + helper)
    == ["b[b[0]: len(b) < 1", "b[b[0]: len(b) < 1 || len(b) < int(b[0])+1"]

  sized = """
    import "encoding/binary"
    func last(b []byte, size uint16, _ bool) \{ _ = b[size] }

    """

  expect fixes_in(sized + decoder("last(b, binary.BigEndian.Uint16(b), ok && b[5] == 1)")) == [
    "last(b: len(b) < 2",
    "b[5] =: len(b) < 6",
    "last(b: len(b) < 2 || len(b) < int(binary.BigEndian.Uint16(b))+1",
  ]
}
