// A `//shortrec:accept` comment accepts the reads and the calls that start on its line.
import server/scenarios { CommandResult }
import ./check
import ./projects { run_on }
import ./report
import ./samples { File, program_of, report_of }

fn run_with_box(source: Str, box: Str) -> CommandResult {
  go_mod = "module cam\n\ngo 1.23\n\nrequire github.com/acme/go-mp4 v1.0.0\n"
  run_on(
    [("go.mod", go_mod), ("trip.go", source), ("vendor/github.com/acme/go-mp4/box.go", box)],
    "--deps vendor .",
  )
}

test "a comment accepts each read on its line" with scenarios {
  source = """
    package trip

    func Speed(b []byte) int \{
    \treturn int(b[6])<<8 | int(b[7]) //shortrec:accept the camera pads these to 8 bytes
    }
    """

  expect run_on([("trip.go", source)], ".") == CommandResult {
    stdout: """
      trip.go:3:6: Speed needs 8 bytes of b
      trip.go:4:34: accepted: the camera pads these to 8 bytes
      Checked 1 file, and found 0 uncovered reads.

      """,
  }
}

test "the fix goes by the reads that are still reported" with scenarios {
  source = """
    package trip

    func Fields(b []byte) (byte, byte, byte) \{
    \tkind := b[0]
    \tflags := b[3]
    \tlast := b[15] // shortrec:accept   padded by the reader \u{20}
    \treturn kind, flags, last
    }
    """

  expect run_on([("trip.go", source)], ".") == CommandResult {
    exit_code: 1,
    stdout: """
      trip.go:3:6: Fields needs 16 bytes of b
      trip.go:4:10: uncovered: b[0] can be 1 byte short
      trip.go:5:11: uncovered: b[3] can be 4 bytes short
      trip.go:4:2: fix: to protect the 2 reads above, before this statement, reject the record if len(b) < 4
      trip.go:6:16: accepted: padded by the reader
      Checked 1 file, and found 2 uncovered reads.

      """,
  }
}

test "a helper's read isn't reported at its calls" with scenarios {
  source = """
    package trip

    func kind(b []byte) byte \{
    \treturn b[4] //shortrec:accept headers are written whole
    }

    func IsTrip(b []byte) bool \{ return kind(b) == 1 }

    func IsStop(b []byte) bool \{ return kind(b) == 2 }
    """

  expect run_on([("trip.go", source)], ".") == CommandResult {
    stdout: """
      trip.go:3:6: kind needs 5 bytes of b, and relies on its callers for len(b) >= 5
      trip.go:7:6: IsTrip needs 5 bytes of b
      trip.go:9:6: IsStop needs 5 bytes of b
      trip.go:4:14: accepted: headers are written whole
      Checked 1 file, and found 0 uncovered reads.

      """,
  }
}

test "a comment on one call leaves the others" with scenarios {
  source = """
    package trip

    func kind(b []byte) byte \{ return b[4] }

    func IsTrip(b []byte) bool \{
    \treturn kind(b) == 1 //shortrec:accept only given whole headers
    }

    func IsStop(b []byte) bool \{
    \treturn kind(b) == 2
    }
    """

  expect run_on([("trip.go", source)], ".") == CommandResult {
    exit_code: 1,
    stdout: """
      trip.go:3:6: kind needs 5 bytes of b, and relies on its callers for len(b) >= 5
      trip.go:5:6: IsTrip needs 5 bytes of b
      trip.go:9:6: IsStop needs 5 bytes of b
      trip.go:10:9: uncovered: kind(b) can be 5 bytes short, for b[4] at trip.go:3:35
      trip.go:10:2: fix: to protect the read above, before this statement, reject the record if len(b) < 5
      trip.go:6:22: accepted: only given whole headers
      Checked 1 file, and found 1 uncovered read.

      """,
  }
}

test "a covered read leaves nothing to accept" with scenarios {
  source = """
    package trip

    func Kind(b []byte) byte \{
    \tif len(b) < 5 \{
    \t\treturn 0
    \t}
    \treturn b[4] //shortrec:accept headers are written whole
    }
    """

  expect run_on([("trip.go", source)], ".") == CommandResult {
    stdout: """
      trip.go:3:6: Kind needs 5 bytes of b, and makes its own checks
      Checked 1 file, and found 0 uncovered reads.

      """,
    stderr: "shortrec: warning: trip.go:7:14: there's nothing to accept here\n",
  }
}

test "a comment needs a reason, and a string is no comment" with scenarios {
  source = """
    package trip

    func Kind(b []byte) byte \{
    \treturn b[4] //shortrec:accept
    }

    func Flag(b []byte) (byte, string) \{
    \treturn b[1], "//shortrec:accept only a string"
    }
    """

  expect run_on([("trip.go", source)], ".") == CommandResult {
    exit_code: 1,
    stdout: """
      trip.go:3:6: Kind needs 5 bytes of b
      trip.go:4:9: uncovered: b[4] can be 5 bytes short
      trip.go:4:2: fix: to protect the read above, before this statement, reject the record if len(b) < 5
      trip.go:7:6: Flag needs 2 bytes of b
      trip.go:8:9: uncovered: b[1] can be 2 bytes short
      trip.go:8:2: fix: to protect the read above, before this statement, reject the record if len(b) < 2
      Checked 1 file, and found 2 uncovered reads.

      """,
    stderr: "shortrec: warning: trip.go:4:14: nothing is accepted without a reason\n",
  }
}

test "a call's comment reaches into a dependency" with scenarios {
  source = """
    package trip

    import "github.com/acme/go-mp4"

    func Payload(b []byte) []byte \{
    \tif len(b) < 1 \{
    \t\treturn nil
    \t}
    \treturn mp4.Body(b) //shortrec:accept we wrote this box ourselves
    }
    """

  box = """
    package mp4

    func Body(b []byte) []byte \{
    \tsize := int(b[0])
    \treturn b[1 : 1+size]
    }
    """

  expect run_with_box(source, box) == CommandResult {
    stdout: """
      trip.go:5:6: Payload needs 1 byte of b plus a varying number
      trip.go:9:21: accepted: we wrote this box ourselves
      Checked 1 file, and found 0 uncovered reads.

      """,
  }
}

test "a dependency's comments are ignored" with scenarios {
  source = """
    package trip

    import "github.com/acme/go-mp4"

    func Payload(b []byte) []byte \{
    \tif len(b) < 1 \{
    \t\treturn nil
    \t}
    \treturn mp4.Body(b)
    }
    """

  box = """
    package mp4

    func Body(b []byte) []byte \{
    \tsize := int(b[0])
    \treturn b[1 : 1+size] //shortrec:accept boxes are whole
    }
    """

  expect run_with_box(source, box) == CommandResult {
    exit_code: 1,
    stdout: """
      trip.go:5:6: Payload needs 1 byte of b plus a varying number
      vendor/github.com/acme/go-mp4/box.go:5:9: uncovered: b[1:1 + size] can be 255 bytes short, by a size from the record, when reached from trip.go:9:9
      vendor/github.com/acme/go-mp4/box.go:5:2: fix: to protect the read above, before this statement, reject the record if len(b) < size+1
      Checked 1 file, and found 1 uncovered read (1 in dependencies).

      """,
  }
}

fn reasons_in(source: Str) -> List<Text> {
  program_of(source).comments.map(comment => copy comment.reason)
}

test "the reason is the rest of the line, trimmed" {
  start = each("//shortrec:accept ", "//   shortrec:accept   ", "//\tshortrec:accept\t")
  end = each("", " \t\n", "\r\n")
  expect reasons_in("{start}it's  \"padded\" // à 8{end}") == ["it's  \"padded\" // à 8"]
  expect reasons_in("{start}{end}") == [""]
}

test "other comments don't count" {
  other = each(
    "/*shortrec:accept padded*/",
    "/*\n//shortrec:accept padded\n*/",
    "// see //shortrec:accept padded",
    "///shortrec:accept padded",
    "//shortrec:accepted padded",
    "var _ = `\n//shortrec:accept padded\n`",
  )

  expect reasons_in(other) == []
}

// A line that ends in `!` gets a comment.
fn with_comments(source: Str) -> Text { "{source}\n".replace("!\n", "//shortrec:accept safe\n") }

// Gives the number of each line whose comment is warned about.
fn needless_in(source: Str) -> List<Int> {
  program = program_of(with_comments(source))
  report.warnings(program, check.check(program))
    .map(warning => warning.split(':').get(1)?.to_int() else panic("it has a position"))
}

test "a helper's read that its callers cover has nothing to accept, though a later one has" {
  source = """
    func inner(b []byte) \{
      _ = b[1] !
      _ = b[5] !
    }
    func outer(b []byte) \{
      inner(b) !
      inner(b[4:]) !
    }
    func Decode(b []byte) \{ if len(b) >= SIZE \{ outer(b) } }
    """

  expect needless_in(source.replace("SIZE", "5")) == []
  expect needless_in(source.replace("SIZE", each("6", "9"))) == [2, 6]
  expect needless_in(source.replace("SIZE", "10")) == [2, 3, 6, 7]
}

test "that holds of a helper that's called in a loop" {
  source = """
    func item(b []byte) \{
      _ = b[0] !
      _ = b[3] !
    }
    func items(b []byte, n uint8) \{ for i := range int(n) \{ item(b[4*i:]) } }
    func Decode(b []byte, n uint8) \{ if len(b) >= 4*int(n)-SHORT \{ items(b, n) } }
    """

  expect needless_in(source.replace("SHORT", "0")) == [2, 3]
  expect needless_in(source.replace("SHORT", "3")) == [2]
  expect needless_in(source.replace("SHORT", "4")) == []
}

test "a read that's short is found, though its loop's need counts items and not bytes" {
  source = """
    func item(b []byte) \{
      _ = b[0] !
      _ = b[3] !
    }
    func items(b *[64]byte, n uint8) \{ for i := range int(n) \{ item(b[4*i:]) } }
    func Decode(b *[64]byte) \{ items(b, 17) }
    """

  expect needless_in(source) == []
}

test "a call on a branch that no caller takes has nothing to accept" {
  source = """
    func sized(b []byte) \{ if len(b) > 0 \{ _ = b[b[0]] } }
    func either(b []byte, isNew bool) \{
      if isNew \{
        sized(b) !
      } else \{
        sized(b) !
      }
    }
    func Decode(b []byte) \{ either(b, true) }
    """

  expect needless_in(source) == [6]
}

test "a call has what's uncovered however deep it is, but not in a function that checks for itself" {
  source = """
    var load func() []byte
    func first() \{ _ = load()[0] }
    func middle() \{ first() }
    func outer() \{ middle() }
    func Own() \{ outer() }
    func Decode() \{
      outer() !
      Own() !
      !
    }
    """

  expect needless_in(source) == [8, 9]
}

// Gives the report's lines without their file's name, and leaves out the counts.
fn lines_of(source: Str) -> List<Text> {
  report_of(program_of(with_comments(source))).lines().filter_map(line => {
    if line.contains(" needs ") { return none }
    (try line.strip_prefix("t.go:")).replace("to protect the read above, ", "")
  })
}

test "an accepted read doesn't hide the others that its call stood for" {
  source = """
    func fields(b []byte) \{
      _ = b[15] !
      _ = b[3]
    }
    func middle(b []byte) \{ fields(b[1:]) }
    func Short(b []byte) \{ middle(b) }
    func Enough(b []byte) \{ if len(b) >= 5 \{ middle(b) } }
    """

  expect lines_of(source) == [
    "6:24: uncovered: middle(b) can be 5 bytes short, for b[3] at t.go:3:7",
    "6:24: fix: before this statement, reject the record if len(b) < 5",
    "2:13: accepted: safe",
  ]
}

test "nor does an accepted call hide another of the same read" {
  source = """
    func sized(b []byte) \{ if len(b) > 0 \{ _ = b[b[0]] } }
    func both(b []byte) \{
      sized(b) !
      sized(b)
    }
    func Decode(b []byte) \{ both(b) }
    """

  expect lines_of(source).size == 3
  expect lines_of(source)[0].contains("uncovered: b[b[0]] can be 255 bytes short")
  expect lines_of(source.replace("sized(b)\n", "sized(b) !\n"))
    == ["3:12: accepted: safe", "4:12: accepted: safe"]
}

test "a report that no caller could prevent stays until every call on the way is accepted" {
  source = """
    var load func() []byte
    func first() \{ _ = load()[0] }
    func middle() \{ first() }
    func outer() \{ middle() }
    func A() \{ outer() } !
    func B() \{ outer() }
    """

  expect lines_of(source)[0].starts_with("2:20: uncovered: load()[0]")
  expect lines_of("{source} !") == ["5:22: accepted: safe", "6:22: accepted: safe"]
}

test "a call's comment leaves the report of a function that checks for itself" {
  source = """
    func Kind(b []byte) \{ _ = b[4] }
    func Decode(b []byte) \{ Kind(b) } !
    """

  expect lines_of(source) == [
    "1:41: uncovered: b[4] can be 5 bytes short",
    "1:37: fix: before this statement, reject the record if len(b) < 5",
    "2:35: accepted: safe",
  ]
}

test "a read and a call that leads to it are both listed" {
  source = """
    func kind(b []byte) \{ _ = b[4] } !
    func Decode(b []byte) \{ kind(b) } !
    """

  expect lines_of(source) == ["1:48: accepted: safe", "2:35: accepted: safe"]
}

test "a read goes by the line that it starts on, and an accepted one is no check" {
  source = """
    func Decode(b []byte) \{
      _ = b[ !
        9]
      _ = b[
        2] !
    }
    """

  expect needless_in(source) == [5]
  expect lines_of(source) == [
    "4:7: uncovered: b[2] can be 3 bytes short",
    "4:3: fix: before this statement, reject the record if len(b) < 3",
    "2:10: accepted: safe",
  ]
}

test "an accepted read neither ends a run nor sizes its check" {
  source = """
    func Decode(b []byte) \{
      _ = b[0]
      _ = b[9] !
      _ = b[2]
    }
    """

  expect lines_of(source)[2]
    == "2:3: fix: to protect the 2 reads above, before this statement, reject the record if len(b) < 3"
}

test "a part that && may skip gets no fix once it's accepted" {
  source = """
    var valid func() bool
    func mixed(b []byte) bool \{
      _ = b[3]
      return valid() && b[20] == 1 !
    }
    func Decode(b []byte) \{ mixed(b) }
    """

  expect lines_of(source) == [
    "6:25: uncovered: mixed(b) can be 4 bytes short, for b[3] at t.go:3:7",
    "6:25: fix: before this statement, reject the record if len(b) < 4",
    "4:32: accepted: safe",
  ]
}

test "what follows an accepted loop is still reported at the call" {
  source = """
    func last(b []byte) \{
      for range 3 \{ b = b[2:] } !
      _ = b[0]
    }
    func Decode(b []byte) \{ last(b) }
    """

  expect lines_of(source)[0]
    == "5:25: uncovered: last(b) can be 7 bytes short, for b[0] at t.go:3:7"
}

test "comments are listed in order of path and line, and only count in their own file"
    with scenarios {
  files: List<File> = [
    (
      "b.go",
      with_comments("package p\nfunc B(b []byte) \{ _ = b[0] } !\nfunc C(b []byte) \{ _ = b[0] }"),
    ),
    ("a.go", with_comments("package p\n!\nfunc A(b []byte) \{ _ = b[0] } !")),
  ]

  result = run_on(files, "b.go a.go .")
  expect result.stderr == "shortrec: warning: a.go:2:1: there's nothing to accept here\n"
  expect result.stdout.lines().last_items(3) == [
    "a.go:3:31: accepted: safe",
    "b.go:2:31: accepted: safe",
    "Checked 2 files, and found 1 uncovered read.",
  ]
}

test "a read that can't fail isn't reported after an accepted drop" with scenarios {
  source = """
    package trip

    func Body(b []byte) []byte \{
    \tb = b[4:] //shortrec:accept the tag is always there
    \treturn b[:min(len(b), 10)]
    }

    func All(b []byte) []byte \{
    \tb = b[4:] //shortrec:accept the tag is always there
    \treturn b[:]
    }

    func First(b []byte) byte \{
    \tb = b[4:] //shortrec:accept the tag is always there
    \tif len(b) == 0 \{
    \t\treturn 0
    \t}
    \treturn b[0]
    }

    func Kind(b []byte) byte \{
    \tb = b[4:] //shortrec:accept the tag is always there
    \treturn b[0]
    }
    """

  expect run_on([("trip.go", source)], ".") == CommandResult {
    exit_code: 1,
    stdout: """
      trip.go:3:6: Body needs 14 bytes of b
      trip.go:8:6: All needs 4 bytes of b
      trip.go:13:6: First needs 5 bytes of b
      trip.go:21:6: Kind needs 5 bytes of b
      trip.go:23:9: uncovered: b[0] can be 5 bytes short
      trip.go:23:2: fix: to protect the read above, before this statement, reject the record if len(b) < 1
      trip.go:4:12: accepted: the tag is always there
      trip.go:9:12: accepted: the tag is always there
      trip.go:14:12: accepted: the tag is always there
      trip.go:22:12: accepted: the tag is always there
      Checked 1 file, and found 1 uncovered read.

      """,
  }
}
