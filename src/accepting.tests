// A `//shortrec:accept` comment accepts the reads and the calls that start on its line.
import server/scenarios { CommandResult }
import ./check
import ./projects { run_on }
import ./report
import ./samples { program_of }

fn run_with_box(source: Str, box: Str) -> CommandResult {
  go_mod = "module cam\n\ngo 1.23\n\nrequire github.com/acme/go-mp4 v1.0.0\n"
  run_on(
    [("go.mod", go_mod), ("trip.go", source), ("vendor/github.com/acme/go-mp4/box.go", box)],
    "--deps vendor .",
  )
}

test "case 5: a covered read leaves nothing to accept" with scenarios {
  source = """
    package trip

    func Kind(b []byte) byte \{
    \tif len(b) < 5 \{
    \t\treturn 0
    \t}
    \treturn b[4] //shortrec:accept headers are written whole
    }
    """

  expect run_on([("trip.go", source)], ".") == CommandResult {
    stdout: """
      trip.go:3:6: Kind needs 5 bytes of b, and makes its own checks
      Checked 1 file, and found 0 uncovered reads.

      """,
    stderr: "shortrec: warning: trip.go:7:14: there's nothing to accept here\n",
  }
}

test "case 6: it takes a reason, and a string is no comment" with scenarios {
  source = """
    package trip

    func Kind(b []byte) byte \{
    \treturn b[4] //shortrec:accept
    }

    func Flag(b []byte) (byte, string) \{
    \treturn b[1], "//shortrec:accept only a string"
    }
    """

  expect run_on([("trip.go", source)], ".") == CommandResult {
    exit_code: 1,
    stdout: """
      trip.go:3:6: Kind needs 5 bytes of b
      trip.go:4:9: uncovered: b[4] can be 5 bytes short
      trip.go:4:2: fix: to protect the read above, before this statement, reject the record if len(b) < 5
      trip.go:7:6: Flag needs 2 bytes of b
      trip.go:8:9: uncovered: b[1] can be 2 bytes short
      trip.go:8:2: fix: to protect the read above, before this statement, reject the record if len(b) < 2
      Checked 1 file, and found 2 uncovered reads.

      """,
    stderr: "shortrec: warning: trip.go:4:14: nothing is accepted without a reason\n",
  }
}

test "case 8: a dependency's comments are ignored" with scenarios {
  source = """
    package trip

    import "github.com/acme/go-mp4"

    func Payload(b []byte) []byte \{
    \tif len(b) < 1 \{
    \t\treturn nil
    \t}
    \treturn mp4.Body(b)
    }
    """

  box = """
    package mp4

    func Body(b []byte) []byte \{
    \tsize := int(b[0])
    \treturn b[1 : 1+size] //shortrec:accept boxes are whole
    }
    """

  expect run_with_box(source, box) == CommandResult {
    exit_code: 1,
    stdout: """
      trip.go:5:6: Payload needs 1 byte of b plus a varying number
      vendor/github.com/acme/go-mp4/box.go:5:9: uncovered: b[1:1 + size] can be 255 bytes short, by a size from the record, when reached from trip.go:9:9
      vendor/github.com/acme/go-mp4/box.go:5:2: fix: to protect the read above, before this statement, reject the record if len(b) < size+1
      Checked 1 file, and found 1 uncovered read (1 in dependencies).

      """,
  }
}

fn reasons_in(source: Str) -> List<Text> {
  program_of(source).comments.map(comment => copy comment.reason)
}

test "the reason is the rest of the line, trimmed" {
  start = each("//shortrec:accept ", "//   shortrec:accept   ", "//\tshortrec:accept\t")
  end = each("", " \t\n", "\r\n")
  expect reasons_in("{start}it's  \"padded\" // à 8{end}") == ["it's  \"padded\" // à 8"]
  expect reasons_in("{start}{end}") == [""]
}

test "other comments don't count" {
  other = each(
    "/*shortrec:accept padded*/",
    "/*\n//shortrec:accept padded\n*/",
    "// see //shortrec:accept padded",
    "///shortrec:accept padded",
    "//shortrec:accepted padded",
    "var _ = `\n//shortrec:accept padded\n`",
  )

  expect reasons_in(other) == []
}

// A line that ends in `!` gets a comment.
fn with_comments(source: Str) -> Text { "{source}\n".replace("!\n", "//shortrec:accept safe\n") }

// Gives the number of each line whose comment is warned about.
fn needless_in(source: Str) -> List<Int> {
  program = program_of(with_comments(source))
  report.warnings(program, check.check(program))
    .map(warning => warning.split(':').get(1)?.to_int() else panic("it has a position"))
}

test "a helper's read that its callers cover has nothing to accept, though a later one has" {
  source = """
    func inner(b []byte) \{
      _ = b[1] !
      _ = b[5] !
    }
    func outer(b []byte) \{
      inner(b) !
      inner(b[4:]) !
    }
    func Decode(b []byte) \{ if len(b) >= SIZE \{ outer(b) } }
    """

  expect needless_in(source.replace("SIZE", "5")) == []
  expect needless_in(source.replace("SIZE", each("6", "9"))) == [2, 6]
  expect needless_in(source.replace("SIZE", "10")) == [2, 3, 6, 7]
}

test "that holds of a helper that's called in a loop" {
  source = """
    func item(b []byte) \{
      _ = b[0] !
      _ = b[3] !
    }
    func items(b []byte, n uint8) \{ for i := range int(n) \{ item(b[4*i:]) } }
    func Decode(b []byte, n uint8) \{ if len(b) >= 4*int(n)-SHORT \{ items(b, n) } }
    """

  expect needless_in(source.replace("SHORT", "0")) == [2, 3]
  expect needless_in(source.replace("SHORT", "3")) == [2]
  expect needless_in(source.replace("SHORT", "4")) == []
}

test "a read that's short is found, though its loop's need counts items and not bytes" {
  source = """
    func item(b []byte) \{
      _ = b[0] !
      _ = b[3] !
    }
    func items(b *[64]byte, n uint8) \{ for i := range int(n) \{ item(b[4*i:]) } }
    func Decode(b *[64]byte) \{ items(b, 17) }
    """

  expect needless_in(source) == []
}

test "a call on a branch that no caller takes has nothing to accept" {
  source = """
    func sized(b []byte) \{ if len(b) > 0 \{ _ = b[b[0]] } }
    func either(b []byte, isNew bool) \{
      if isNew \{
        sized(b) !
      } else \{
        sized(b) !
      }
    }
    func Decode(b []byte) \{ either(b, true) }
    """

  expect needless_in(source) == [6]
}

test "a call has what's uncovered however deep it is, but not in a function that checks for itself" {
  source = """
    var load func() []byte
    func first() \{ _ = load()[0] }
    func middle() \{ first() }
    func outer() \{ middle() }
    func Own() \{ outer() }
    func Decode() \{
      outer() !
      Own() !
      !
    }
    """

  expect needless_in(source) == [8, 9]
}
