import server/scenarios { CommandResult }
import ./projects { run_on }
import ./samples { File }

const header_reader = """
  package trip
  import "example.com/cam/wire"
  func Speed(b []byte) \{ if len(b) >= wire.HeaderSize \{ _ = b[7] } }
  """

const files: List<File> = [
  ("app/go.mod", "module example.com/cam\n"),
  ("app/wire/wire.go", "package wire\nfunc Tag(b []byte) \{ _ = b[0] }\n"),
  ("app/wire/wire_test.go", "not Go"),
  ("app/testdata/x.go", "not Go"),
  (
    "app/trip/trip.go",
    "package trip\nimport \"example.com/cam/wire\"\nfunc Kind(b []byte) \{ wire.Tag(b[:0]) }\n",
  ),
  ("other/plan9.go", "//go:build ignore\n\npackage other\n"),
  (
    "safe/safe.go",
    "package trip\nfunc Tag(b []byte) byte \{ if len(b) == 0 \{ return 0 }; return b[0] }\n",
  ),
  (
    "foreign.go",
    "package trip\nimport \"example.com/sd\"\nfunc Tag() \{ b := sd.Read(); _ = b[0] }\n",
  ),
  (
    "bodies.go",
    """
      package trip
      import "example.com/sd"
      type speed struct\{}
      func (speed) Decode(b []byte) \{}
      func Read(b []byte, body sd.Body) \{ if len(b) > 3 \{ body.Decode(b[4:]) } }
      func Save(b []byte, card sd.Card) \{ if len(b) > 3 \{ card.Write(b[4:]); sd.Decode(b) } }
      """,
  ),
  (
    "split/a.go",
    "package trip\nfunc last(b []byte) \{ _ = b[7] }\nfunc A(b []byte) \{ if len(b) > 7 \{ last(b) } }\n",
  ),
  ("split/b.go", "package trip\nfunc B(b []byte) \{ last(b) }\n"),
  ("split/b_test.go", "not Go"),
  ("split/_draft.go", "not Go"),
  ("split/go.mod", "module example.com/split\n"),
  ("split/old.go/notes.txt", "not Go"),
  ("copies/new/go.mod", "module example.com/cam\n"),
  ("copies/new/trip.go", header_reader),
  ("copies/new/wire/wire.go", "package wire\nconst HeaderSize = 4\n"),
  ("copies/new/_extra/extra.go", "package extra\n"),
  ("copies/old/go.mod", "module example.com/cam\n"),
  ("copies/old/trip.go", header_reader),
  ("copies/old/wire/wire.go", "package wire\nconst HeaderSize = 8\n"),
  ("unused.go", "package trip\nvar n int = `declared and not used`\n"),
  ("missing.go", "package trip\nvar n int = `the package wasn't given`\n"),
  ("syntax.go", "package trip\nfunc F( \{\n"),
  (
    "types.go",
    "package trip\nimport \"encoding/binary\"\nvar n string = binary.BigEndian.Uint16(nil)\n",
  ),
]

test "a folder's packages are read together, without its tests" with scenarios {
  expect run_on(files, "app") == CommandResult {
    exit_code: 1,
    stdout: """
      app/trip/trip.go:3:23: uncovered: wire.Tag(b[:0]) can be 1 byte short, for b[0] at app/wire/wire.go:2:26
      app/trip/trip.go:3:23: fix: no length check can protect the read above, as the bounds themselves are wrong
      app/wire/wire.go:2:6: Tag needs 1 byte of b
      app/wire/wire.go:2:26: uncovered: b[0] can be 1 byte short
      app/wire/wire.go:2:22: fix: to protect the read above, before this statement, reject the record if len(b) < 1
      Checked 2 files, and found 2 uncovered reads.

      """,
  }
}

test "code that can't be read is never called clean" with scenarios {
  for (path, message) in [
    ("gone.go", "no such file or folder"),
    ("syntax.go", "syntax.go:2:9: expected ')'"),
    ("types.go", "types.go:3:16: cannot use"),
    ("unused.go", "unused.go:2:13: cannot use"),
    ("missing.go", "missing.go:2:13: cannot use"),
    ("other", "other/plan9.go wasn't checked"),
  ] {
    result = run_on(files, path)
    expect result.exit_code == 2 and result.stdout == "" and result.stderr.contains(message)
  }
}

test "a package that wasn't given is named" with scenarios {
  expect run_on(files, "app/trip").stderr.contains("package example.com/cam/wire wasn't given")
}

fn only_named(folder: Str) -> Text {
  "shortrec: warning: only the named files in {folder} were checked, "
    + "and the rest of their package may call their helpers\n"
}

test "so is the folder of a file that's given by name" with scenarios {
  helper = run_on(files, "split/a.go")
  expect helper.exit_code == 0 and helper.stderr == only_named("split")

  caller = run_on(files, "split/b.go")
  expect caller.exit_code == 2 and caller.stderr.starts_with(only_named("split"))
  expect run_on(files, "bodies.go").stderr.starts_with(only_named("."))
}

test "each such folder is named once, as it was first spelled" with scenarios {
  for (paths, folders) in [
    ("split/a.go split/b.go", "split"),
    ("./split/a.go split//b.go split/go.mod", "./split"),
    ("split/a.go safe/safe.go safe/../split/b.go", "split safe"),
    ("safe split/a.go", "split"),
    ("copies copies/new/_extra/extra.go", "copies/new/_extra"),
  ] {
    expect run_on(files, paths).stderr == folders.words().map(folder => only_named(folder)).join("")
  }

  expect run_on(files, "split/go.mod safe").stderr == ""
}

test "a folder that's searched gets no warning, though its files are named too" with scenarios {
  for paths in ["split", "split/a.go split/", "split ./split/b.go", "app app/wire/wire.go"] {
    result = run_on(files, paths)
    expect result.exit_code == 1 and result.stderr == ""
  }
}

expect folder_of("/trip.go") == "/" and tidied("/wire") != tidied("wire")
expect tidied("../../wire") != tidied("wire")

test "a module isn't checked against another copy of itself" with scenarios {
  result = run_on(files, "copies")
  expect result.exit_code == 1 and result.stdout.contains("copies/new/trip.go:3:59: uncovered")
}

test "a file that's given twice is checked once" with scenarios {
  expect run_on(files, "safe ./safe/safe.go").exit_code == 0
}

test "what may be bytes from such a package is still checked" with scenarios {
  result = run_on(files, "foreign.go")
  expect result.exit_code == 1 and result.stdout.contains("uncovered: b[0]")
}

test "a type from such a package may be an interface" with scenarios {
  output = run_on(files, "bodies.go").stdout
  expect output.contains("Read needs 4 bytes of b plus a varying number,")
  expect output.contains("Save needs 4 bytes of b,")
}

test "the exit code is 0 only if every read is covered" with scenarios {
  expect run_on(files, "safe/safe.go") == CommandResult {
    stdout: """
      safe/safe.go:2:6: Tag needs 1 byte of b, and makes its own checks
      Checked 1 file, and found 0 uncovered reads.

      """,
    stderr: only_named("safe"),
  }

  expect run_on(files, "").exit_code == 2
}

test "a search leaves out what Go would, and only warns of a file for another system"
    with scenarios {
  old = "package trip\n\nfunc Old(b []byte) byte \{ return b[9] }\n"
  kind = """
    package trip

    func Kind(b []byte) byte \{
    \tif len(b) == 0 \{
    \t\treturn 0
    \t}
    \treturn b[0]
    }
    """

  folder: List<File> = [
    ("trip.go", kind),
    ("trip_test.go", old),
    ("testdata/old.go", old),
    ("_draft.go", old),
    ("trip_plan9.go", old),
  ]

  expect run_on(folder, ".") == CommandResult {
    stdout: """
      trip.go:3:6: Kind needs 1 byte of b, and makes its own checks
      Checked 1 file, and found 0 uncovered reads.

      """,
    stderr: "shortrec: warning: trip_plan9.go wasn't checked, as Go wouldn't build it here\n",
  }
}

test "a folder with no Go in it is an error" with scenarios {
  expect run_on([("docs/format.txt", "A trip record has a 13-byte header.\n")], "docs")
    == CommandResult { exit_code: 2, stderr: "shortrec: there are no Go files to check\n" }
}
