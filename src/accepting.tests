// A `//shortrec:accept` comment accepts the reads and the calls that start on its line.
import server/scenarios { CommandResult }
import ./projects { run_on }
import ./samples { program_of }

fn run_with_box(source: Str, box: Str) -> CommandResult {
  go_mod = "module cam\n\ngo 1.23\n\nrequire github.com/acme/go-mp4 v1.0.0\n"
  run_on(
    [("go.mod", go_mod), ("trip.go", source), ("vendor/github.com/acme/go-mp4/box.go", box)],
    "--deps vendor .",
  )
}

test "case 6: it takes a reason, and a string is no comment" with scenarios {
  source = """
    package trip

    func Kind(b []byte) byte \{
    \treturn b[4] //shortrec:accept
    }

    func Flag(b []byte) (byte, string) \{
    \treturn b[1], "//shortrec:accept only a string"
    }
    """

  expect run_on([("trip.go", source)], ".") == CommandResult {
    exit_code: 1,
    stdout: """
      trip.go:3:6: Kind needs 5 bytes of b
      trip.go:4:9: uncovered: b[4] can be 5 bytes short
      trip.go:4:2: fix: to protect the read above, before this statement, reject the record if len(b) < 5
      trip.go:7:6: Flag needs 2 bytes of b
      trip.go:8:9: uncovered: b[1] can be 2 bytes short
      trip.go:8:2: fix: to protect the read above, before this statement, reject the record if len(b) < 2
      Checked 1 file, and found 2 uncovered reads.

      """,
    stderr: "shortrec: warning: trip.go:4:14: nothing is accepted without a reason\n",
  }
}

test "case 8: a dependency's comments are ignored" with scenarios {
  source = """
    package trip

    import "github.com/acme/go-mp4"

    func Payload(b []byte) []byte \{
    \tif len(b) < 1 \{
    \t\treturn nil
    \t}
    \treturn mp4.Body(b)
    }
    """

  box = """
    package mp4

    func Body(b []byte) []byte \{
    \tsize := int(b[0])
    \treturn b[1 : 1+size] //shortrec:accept boxes are whole
    }
    """

  expect run_with_box(source, box) == CommandResult {
    exit_code: 1,
    stdout: """
      trip.go:5:6: Payload needs 1 byte of b plus a varying number
      vendor/github.com/acme/go-mp4/box.go:5:9: uncovered: b[1:1 + size] can be 255 bytes short, by a size from the record, when reached from trip.go:9:9
      vendor/github.com/acme/go-mp4/box.go:5:2: fix: to protect the read above, before this statement, reject the record if len(b) < size+1
      Checked 1 file, and found 1 uncovered read (1 in dependencies).

      """,
  }
}

fn reasons_in(source: Str) -> List<Text> {
  program_of(source).comments.map(comment => copy comment.reason)
}

test "the reason is the rest of the line, trimmed" {
  start = each("//shortrec:accept ", "//   shortrec:accept   ", "//\tshortrec:accept\t")
  end = each("", " \t\n", "\r\n")
  expect reasons_in("{start}it's  \"padded\" // à 8{end}") == ["it's  \"padded\" // à 8"]
  expect reasons_in("{start}{end}") == [""]
}

test "other comments don't count" {
  other = each(
    "/*shortrec:accept padded*/",
    "/*\n//shortrec:accept padded\n*/",
    "// see //shortrec:accept padded",
    "///shortrec:accept padded",
    "//shortrec:accepted padded",
    "var _ = `\n//shortrec:accept padded\n`",
  )

  expect reasons_in(other) == []
}
