import server/scenarios { CommandResult }
import ./projects { run_on }
import ./samples { checks_for, report_lines, uncovered, with_helpers }

test "a check goes by the capped size" with scenarios {
  source = """
    package trip

    func Name(b []byte) []byte \{
    \tif len(b) < 1 \{
    \t\treturn nil
    \t}
    \treturn b[1 : 1+min(int(b[0]), 32)]
    }

    func Road(b []byte) []byte \{
    \tif len(b) < 1 \{
    \t\treturn nil
    \t}
    \tif len(b) < min(int(b[0]), 32)+1 \{
    \t\treturn nil
    \t}
    \treturn b[1 : 1+min(int(b[0]), 32)]
    }
    """

  expect run_on([("trip.go", source)], ".") == CommandResult {
    exit_code: 1,
    stdout: """
      trip.go:3:6: Name needs 33 bytes of b plus a varying number
      trip.go:7:9: uncovered: b[1:1 + min(int(b[0]), 32)] can be 32 bytes short
      trip.go:7:2: fix: to protect the read above, before this statement, reject the record if len(b) < min(int(b[0]), 32)+1
      trip.go:10:6: Road needs 33 bytes of b plus a varying number, and makes its own checks
      Checked 1 file, and found 1 uncovered read.

      """,
  }
}

test "a cap only stays in a check where it spares some record" {
  (before, run, check) = each(
    ("", "_ = b[1:1+min(32, int(b[0]))]", "len(b) < 1 || len(b) < min(32, int(b[0]))+1"),
    (
      "size := uint8(n)",
      "_ = b[0]; _ = b[min(size, 32)]",
      "len(b) < 1 || len(b) < int(min(size, 32))+1",
    ),
    ("", "_ = b[:min(n, 32)]", "n < 0 || len(b) < min(n, 32)"),
    ("", "_ = b[:min(max(n, 0), 32)]", "len(b) < min(max(n, 0), 32)"),
    ("", "r.next(min(len(b), 8))", "len(r.buf) < min(len(b), 8)"),
    ("size := uint64(at)", "_ = b[int(min(size, 5)):n]", "n < int(min(size, 5)) || len(b) < n"),
    (
      "size := uint64(at)",
      "_ = b[:min(size, uint64(len(r.buf)))]",
      "uint64(len(b)) < uint64(min(uint64(size), uint64(len(r.buf))))",
    ),
    ("", "at += copy(b[at:], marker); _ = b[at:]", "at < 0 || len(b) < at"),
    ("", "_ = b[:max(n, 4)]", "len(b) < 4 || len(b) < n"),
    ("", "_ = b[min(len(b), 4)]", "len(b) < 5"),
    ("", "_ = b[:min(len(b), 16)][3]", "len(b) < 4"),
  )

  expect checks_for("{before}; {run}") == [check]
  expect uncovered(with_helpers("{before}; if {check} \{ return }; {run}")) == []
}

test "a size that's capped in a way that no check can repeat has to be split off" {
  size = each("min(size(), 32)", "least(len(r.buf), 32)", "copy(make([]byte, 32), r.buf)")
  closures = `size := func() int { return int(uint8(len(map[int]int{}))) }; `
    + `least := func(a, b int) int { if a < b { return a }; return b }; if false { least(size(), 0) }`
  expect checks_for("{closures}; _ = b[:{size}]")
    == ["fix: split this up, so that the size or the slice is in a variable that can be checked"]
  expect checks_for("{closures}; k := {size}; _ = b[:k]") == ["len(b) < k"]
}

test "the check for a capped size is believed, however many paths lead to it" {
  field = `if len(b) < min(int(r.buf[AT]), 32) { return }; _ = b[:min(int(r.buf[AT]), 32)]; `
  fields = List.filled_by(20, at => field.replace("AT", "{at}")).join("")
  expect uncovered(with_helpers("if len(r.buf) < 20 \{ return }; {fields}")) == []
}

test "a helper's capped read is checked there, though its caller can't see the size" {
  size = each("int(uint8(len(map[int]int\{})))", "int(b[0])")
  source = """
    func name(b []byte) []byte \{ size := {size}; return b[:min(size, 32)] }
    func Decode(b []byte) \{ if len(b) > 0 \{ name(b) } }
    """

  expect report_lines(source, "fix: ") == [
    "fix: to protect the read above, before this statement, reject the record if len(b) < min(size, 32)",
  ]
}
