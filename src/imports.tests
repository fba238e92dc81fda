// Which copy of a package an import leads to.
import server/scenarios { CommandResult }
import ./projects { go_mod, run_on, trip }
import ./samples { File, findings_of, read_alone, report_of }

fn wire_in(folder: Str, size: Int) -> File {
  ("{folder}/wire.go", "package wire; const Size = {size}")
}

fn sized_by(imported: Str) -> File { trip(imported, `func Body(b []byte) { _ = b[wire.Size:] }`) }

// Gives the size in the copy that was used, or none if it's named in a warning as not found.
fn size_used(files: [File], arguments: Str) -> Int? {
  result = run_on(files, arguments)
  expect result.exit_code == 1
  size = result.stdout.cut_text("Body needs ").1?.cut(' ').0.to_int()
  expect result.stderr.contains("so what its functions need isn't known") == (size is none)
  size
}

test "an import leads to the given code, and then to the first folder that has it" with scenarios {
  files: List<File> = [
    go_mod,
    sized_by("acme.io/wire"),
    ("_own/go.mod", "module acme.io/wire"),
    wire_in("_own", 1),
    wire_in("_a/acme.io/wire", 2),
    wire_in("_b/acme.io/wire", 3),
    ("_c/acme.io/wire/wire_test.go", "not Go"),
    wire_in("_c/acme.io/wire/below", 4),
  ]

  (arguments, size) = each(
    ("--deps _a . _own", some(1)),
    ("--deps _a --deps _b .", 2),
    ("--deps _c --deps _b --deps _a .", 3),
    ("--deps _c .", none),
    (".", none),
  )

  expect size_used(files, arguments) == size
}

test "the standard library comes before any folder" with scenarios {
  files: List<File> = [
    trip("crypto/md5", `func Body(b []byte) { _ = b[md5.Size:] }`),
    ("vendor/crypto/md5/md5.go", "not Go"),
  ]

  expect size_used(files, "--deps vendor .") == 16
}

test "a folder doesn't stand in for my own module, or for one that's given twice" with scenarios {
  stale = [go_mod, sized_by("example.com/cam/wire"), wire_in("vendor/example.com/cam/wire", 2)]
  expect size_used(stale, "--deps vendor .") is none

  var twice: List<File> = [go_mod, sized_by("acme.io/wire"), wire_in("vendor/acme.io/wire", 2)]
  for folder in ["a", "b"] {
    twice.extend([("{folder}/go.mod", "module acme.io/wire"), wire_in(folder, 1)])
  }

  expect size_used(twice, "--deps vendor .") is none
}

test "an import can't lead out of the folder" with scenarios {
  imported = each("../_out/wire", "acme.io/../../_out/wire", "./acme.io/wire")
  files = [sized_by(imported), wire_in("_out/wire", 1), wire_in("vendor/acme.io/wire", 2)]
  expect size_used(files, "--deps vendor .") is none
}

test "only what's imported and built is read, however the folder is spelled" with scenarios {
  files: List<File> = [
    go_mod,
    sized_by("acme.io/wire"),
    ("third/acme.io/wire/wire.go", `package wire; import "acme.io/bits"; const Size = bits.Word`),
    ("third/acme.io/wire/wire_test.go", "not Go"),
    ("third/acme.io/wire/wire_plan9.go", "package wire; const Size = 1"),
    ("third/acme.io/wire/make.go", "//go:build ignore\n\npackage main"),
    ("third/acme.io/wire/_draft.go", "not Go"),
    ("third/acme.io/wire/below/below.go", "not Go"),
    ("third/acme.io/bits/bits.go", "package bits; const Word = 4"),
    ("third/acme.io/unused/unused.go", "not Go"),
  ]

  result = run_on(files, "--deps {each("third", "./third/", "third/acme.io/..")} .")
  expect result.stderr == "" and result.stdout.starts_with("trip.go:2:6: Body needs 4 bytes")
  expect result.stdout.ends_with("Checked 1 file, and found 1 uncovered read.\n")
}

test "a folder that isn't one, or a package that doesn't compile, stops the run" with scenarios {
  (folder, source, message) = each(
    ("gone", "const Size = 1", "gone"),
    ("go.mod", "const Size = 1", "go.mod"),
    ("vendor", "func F() \{", "vendor/acme.io/wire/wire.go:1:25: expected '}'"),
    ("vendor", "const Size = 1; func F() \{ g() }", "wire.go:1:42: undefined: g"),
    ("vendor", `import _ "acme.io/wire"; const Size = 1`, "import cycle"),
  )

  files = [
    go_mod,
    sized_by("acme.io/wire"),
    ("vendor/acme.io/wire/wire.go", "package wire; {source}"),
  ]
  result = run_on(files, "--deps {folder} .")
  expect result.exit_code == 2 and result.stdout == ""
  expect result.stderr.lines().size == 1 and result.stderr.contains(message)
}

const starts_short = `var start []byte; func init() { _ = start[0] }`

test "reports in dependencies come last, by path, with the folder as it was given" with scenarios {
  files: List<File> = [
    ("z.go", `package cam; import _ "b.io/b"; func Tag(b []byte) { _ = b[0] }`),
    ("vendor/b.io/b/b.go", "package b; import _ \"a.io/a\"; {starts_short}"),
    ("vendor/a.io/a/a.go", "package a; {starts_short}"),
  ]

  result = run_on(files, "--deps ./vendor/ .")
  expect result.exit_code == 1
  expect result.stdout.lines().map(line => line.cut(':').0) == [
    "z.go",
    "z.go",
    "z.go",
    "./vendor/a.io/a/a.go",
    "./vendor/a.io/a/a.go",
    "./vendor/b.io/b/b.go",
    "./vendor/b.io/b/b.go",
    "Checked 1 file, and found 3 uncovered reads (2 in dependencies).",
  ]
}

test "a package in the folder that's also given is given code" with scenarios {
  files = [go_mod, trip("acme.io/a", ""), ("vendor/acme.io/a/a.go", "package a; {starts_short}")]
  result = run_on(files, "--deps vendor . vendor/acme.io/a")
  expect result.stdout.ends_with("Checked 2 files, and found 1 uncovered read.\n")
}

const requires = """
  module example.com/cam

  go 1.22

  require github.com/Acme/go-mp4 v1.2.0

  require (
  \texample.com/bits v0.3.0 // indirect
  )

  """

fn cache() -> List<File> {
  var files = List<File>()
  for (version, size) in [("v1.2.0", 8), ("v1.10.0", 4)] {
    folder = "cache/github.com/!acme/go-mp4@{version}"
    files.push(
      ("{folder}/go.mod", "module github.com/Acme/go-mp4\nrequire example.com/bits v0.2.0\n")
    )
    time = `func Time(b []byte) uint32 { return bits.Word(b[HeaderSize:]) }`
    files.push(
      (
        "{folder}/box/box.go",
        "package box; import \"example.com/bits\"; const HeaderSize = {size}; {time}",
      )
    )
  }

  for (version, word) in [
    ("v0.2.0", "uint32(binary.BigEndian.Uint16(b))"),
    ("v0.3.0", "binary.BigEndian.Uint32(b)"),
  ] {
    source = "package bits\n\nimport \"encoding/binary\"\n\nfunc Word(b []byte) uint32 \{\n\treturn {word}\n}\n"
    files.push(("cache/example.com/bits@{version}/bits.go", source))
  }

  files
}

test "a cache gives the versions that I require, also to the dependencies" with scenarios {
  start = "\n\n\nfunc Start(b []byte) uint32 \{\n\tif len(b) < 10 \{\n\t\treturn 0\n\t}\n\treturn box.Time(b)\n}"
  files = cache() + [("go.mod", requires), trip("github.com/Acme/go-mp4/box", start)]
  expect run_on(files, "--deps cache .") == CommandResult {
    exit_code: 1,
    stdout: """
      trip.go:5:6: Start needs 12 bytes of b
      trip.go:9:9: uncovered: box.Time(b) can be 2 bytes short, for binary.BigEndian.Uint32(b) at cache/example.com/bits@v0.3.0/bits.go:6:9
      trip.go:9:2: fix: to protect the read above, before this statement, reject the record if len(b) < 12
      Checked 1 file, and found 1 uncovered read.

      """,
  }
}

test "a module that's replaced isn't taken from a cache" with scenarios {
  last = "\n\n\nfunc Last(b []byte) byte \{\n\tif len(b) < box.HeaderSize \{\n\t\treturn 0\n\t}\n\treturn b[7]\n}"
  replaces = "{requires}\nreplace github.com/Acme/go-mp4 => ../fork\n"
  files = cache() + [("go.mod", replaces), trip("github.com/Acme/go-mp4/box", last)]
  expect run_on(files, "--deps cache .") == CommandResult {
    exit_code: 1,
    stdout: """
      trip.go:5:6: Last needs 8 bytes of b
      trip.go:9:9: uncovered: b[7] can be 8 bytes short
      trip.go:9:2: fix: to protect the read above, before this statement, reject the record if len(b) < 8
      Checked 1 file, and found 1 uncovered read.

      """,
    stderr: "shortrec: warning: package github.com/Acme/go-mp4/box wasn't given, "
      + "so what its functions need isn't known\n",
  }
}

test "a cached copy is only used if all my module files allow for it" with scenarios {
  (mine, other, size) = each(
    ("require acme.io/a v1.0.0", "", some(1)),
    ("require acme.io/a v1.1.0-RC1", "require acme.io/a v1.1.0-RC1", 2),
    ("require(\r\n\t\"acme.io/a\" \"v1.0.0\"// indirect\r\n) // done\r\n", "", 1),
    ("require ()\nexclude (\nacme.io/a v1.1.0-RC1\n)\nrequire acme.io/a v1.0.0", "", 1),
    (
      "require acme.io/a v1.0.0\n// replace acme.io/a => ../a",
      "replace acme.io/b => acme.io/a v1.1.0-RC1",
      1,
    ),
    ("require acme.io/a v1.0.0\nrequire acme.io/a/Sub v1.0.0", "", 3),
    ("require acme.io/a v1.0.0\nrequire acme.io/a/S v1.0.0", "", 1),
    ("", "", none),
    ("require acme.io/a v1.0.1", "", none),
    ("require acme.io/a v1.0.0", "require acme.io/a v1.1.0-RC1", none),
    ("require acme.io/a v1.0.0", "replace acme.io/a => ../a", none),
    (
      "require acme.io/a v1.0.0\nreplace (\n\tacme.io/a v1.0.0 => acme.io/a v1.1.0-RC1\n)",
      "",
      none,
    ),
    ("require acme.io/a v1.0.0\nrequire acme.io/a/Sub v1.0.1", "", none),
    (
      "require acme.io/a v1.0.0\nrequire acme.io/a/Sub v1.0.0",
      "replace acme.io/a/Sub => ../a",
      none,
    ),
  )

  files: List<File> = [
    ("go.mod", "module example.com/cam\n{mine}\n"),
    ("other/go.mod", "module example.com/other\n{other}\n"),
    sized_by("acme.io/a/Sub/wire"),
    wire_in("cache/acme.io/a@v1.0.0/Sub/wire", 1),
    wire_in("cache/acme.io/a@v1.1.0-!r!c1/Sub/wire", 2),
    wire_in("cache/acme.io/a/!sub@v1.0.0/wire", 3),
  ]

  expect size_used(files, "--deps cache .") == size
}

test "an import can't choose a cached version for itself" with scenarios {
  files = [go_mod, sized_by("acme.io/a@v1.0.0/wire"), wire_in("cache/acme.io/a@v1.0.0/wire", 1)]
  expect size_used(files, "--deps cache .") is none
}

test "a module is named by the first `module` line of its go.mod" {
  go_mod_text = each(
    "module example.com/cam",
    "// module other\r\n\tmodule  \"example.com/cam\" // mine\r\nmodule other\r\n",
  )

  expect name_in(go_mod_text) == "example.com/cam"
  expect name_in(each("go 1.22\nmodule\n", "\u{feff}module example.com/cam")) == ""
}

test "a module that I require may be below my own" with scenarios {
  files: List<File> = [
    ("go.mod", "module example.com/cam\nrequire example.com/cam/sdk v1.0.0\n"),
    sized_by("example.com/cam/sdk"),
    wire_in("deps/example.com/cam/{each("sdk", "sdk@v1.0.0")}", 1),
  ]

  expect size_used(files, "--deps deps .") == 1
}

const kind = """
  package wire

  import "IMPORT"

  func Kind(b []byte) byte \{
  \tif len(b) < NAME.HeaderSize \{
  \t\treturn 0
  \t}
  \treturn b[7]
  }
  """

test "code with no go.mod doesn't get the version that another module requires" with scenarios {
  files: List<File> = [
    ("go.mod", "module example.com/cam\n\ngo 1.22\n\nrequire github.com/acme/mp4 v1.1.0\n"),
    ("cache/github.com/acme/mp4@v1.0.0/h.go", "package mp4\n\nconst HeaderSize = 8\n"),
    ("cache/github.com/acme/mp4@v1.1.0/h.go", "package mp4\n\nconst HeaderSize = 4\n"),
    (
      "internal/tools/go.mod",
      "module example.com/cam/internal/tools\n\ngo 1.22\n\nrequire github.com/acme/mp4 v1.0.0\n",
    ),
    ("internal/wire/a.go", kind.replace("IMPORT", "github.com/acme/mp4").replace("NAME", "mp4")),
  ]

  expect run_on(files, "--deps cache internal") == CommandResult {
    exit_code: 1,
    stdout: """
      internal/wire/a.go:5:6: Kind needs 8 bytes of b
      internal/wire/a.go:9:9: uncovered: b[7] can be 8 bytes short
      internal/wire/a.go:9:2: fix: to protect the read above, before this statement, reject the record if len(b) < 8
      Checked 1 file, and found 1 uncovered read.

      """,
    stderr: "shortrec: warning: package github.com/acme/mp4 wasn't given, "
      + "so what its functions need isn't known\n",
  }
}

test "nor does it get a package from what may be another copy of its module" with scenarios {
  var files = List<File>()
  for (folder, size) in [("new", 4), ("old", 8)] {
    files.extend([
      ("{folder}/go.mod", go_mod.1),
      ("{folder}/hdr/h.go", "package hdr\n\nconst HeaderSize = {size}\n"),
      ("{folder}/wire/a.go", kind.replace("IMPORT", "example.com/cam/hdr").replace("NAME", "hdr")),
    ])
  }

  expect run_on(files, "new/wire old") == CommandResult {
    exit_code: 1,
    stdout: """
      new/wire/a.go:5:6: Kind needs 8 bytes of b
      new/wire/a.go:9:9: uncovered: b[7] can be 8 bytes short
      new/wire/a.go:9:2: fix: to protect the read above, before this statement, reject the record if len(b) < 8
      old/wire/a.go:5:6: Kind needs 8 bytes of b, and makes its own checks
      Checked 3 files, and found 1 uncovered read.

      """,
    stderr: "shortrec: warning: package example.com/cam/hdr wasn't given, "
      + "so what its functions need isn't known\n",
  }
}

// Only my own choice has a size of 4. The other module's has 8, and may come before or after mine.
test "my code gets its own choice of a package or none, whatever else is given" with scenarios {
  (other, other_name) = (each("a", "z"), each("example.com/cam", "example.com/tools"))
  wanted = each("acme.io/wire", "example.com/cam/wire")
  by_way_of = each("", "vendored.io/wire", "cached.io/wire")
  is_shared = each(false, true)
  (mine, is_required) = each(("m/app", true), ("m", true), ("m", false))

  imported = if by_way_of == "" { wanted } else { by_way_of }
  size = if by_way_of == "" { "Size" } else { "Size()" }
  box = "package wire; import inner \"{wanted}\"; func Size() int \{ return inner.Size }"
  requires_box = "require cached.io/wire v1.0.0"
  files: List<File> = [
    (
      "m/go.mod",
      "{go_mod.1}{requires_box}\n{if is_required { "require acme.io/wire v1.1.0" } else { "" }}",
    ),
    ("m/app/trip.go", sized_by(imported).1.replace("Size", size)),
    wire_in("m/wire", 4),
    ("{other}/go.mod", "module {other_name}\n{requires_box}\nrequire acme.io/wire v1.0.0"),
    ("{other}/use.go", "package other; import _ \"{if is_shared { imported } else { "unsafe" }}\""),
    wire_in("{other}/wire", 8),
    wire_in("deps/acme.io/wire@v1.0.0", 8),
    wire_in("deps/acme.io/wire@v1.1.0", 4),
    ("deps/vendored.io/wire/box.go", box),
    ("deps/cached.io/wire@v1.0.0/box.go", box),
  ]

  expect size_used(files, "--deps deps {mine} {other}") is none | some(4)

  // Beside nothing else, it gets just what its go.mod leads to.
  is_found = mine == "m" and (is_required or wanted == "example.com/cam/wire")
  expect size_used(files, "--deps deps {mine}") == if is_found { some(4) } else { none }
}

test "a vendor folder serves code with no go.mod, though another module has the package"
    with scenarios {
  files: List<File> = [
    ("app/trip.go", sized_by("acme.io/box").1),
    (
      "vendor/acme.io/box/box.go",
      `package wire; import inner "acme.io/wire"; const Size = inner.Size`,
    ),
    wire_in("vendor/acme.io/wire", 2),
    ("fork/go.mod", "module acme.io/wire"),
    wire_in("fork", 1),
  ]

  expect size_used(files, "--deps vendor app {each("", "fork")}".trim()) == 2
}

// Its read is only covered if the size is at least 8.
fn app_in(folder: Str, name: Str) -> List<File> {
  decoder = `package trip; import "example.com/cam/wire"; `
    + `func Speed(b []byte) { if len(b) >= wire.Size { _ = b[7] } }`
  [("{folder}/go.mod", "module {name}"), ("{folder}/trip.go", decoder)]
}

fn lines_about(folder: Str, files: [File]) -> List<Text> {
  report_of(read_alone(files))
    .lines()
    .filter(line => line.starts_with("{folder}/trip.go:"))
    .map(line => Text(line))
}

test "a module's imports lead to its own packages, whatever else is given" {
  own = each("m", ".", "../m", "/m")
  other = each("a", "z", "..", "/", "{own}/backup", "{own}/wire/backup")
  (name, wire) =
    each(("example.com/cam", "/wire"), ("example.com", "/cam/wire"), ("example.com/cam/wire", ""))

  alone = app_in(own, "example.com/cam") + [wire_in("{own}/wire", 4)]
  beside = [("{other}/go.mod", "module {name}"), wire_in("{other}{wire}", 8)]
  expect lines_about(own, alone).any(line => line.contains("b[7] can be 4 bytes short"))
  expect lines_about(own, alone + beside) == lines_about(own, alone)
}

test "another module's package is used if it can only be that one, and is otherwise named" {
  (name, libraries, is_used) = each(
    ("example.com/app", 1, true),
    ("example.com/app", 2, false),
    ("example.com/cam", 1, false),  // It's another copy of the module itself.
  )

  var files = app_in("m", name)
  for at in 0..libraries {
    files.extend([("{at}/go.mod", "module example.com/cam"), wire_in("{at}/wire", 8)])
  }

  expect lines_about("m", files).any(line => line.contains("uncovered")) != is_used
  warnings = read_alone(files).warnings
  expect warnings.any(warning => warning.contains("example.com/cam/wire")) != is_used
}

test "a file counts once, however its path is spelled" {
  folder = each("m", "./m", "m/", "m/.", "m/wire/..")
  files =
    app_in("m", "example.com/cam") + app_in(folder, "example.com/cam") + [wire_in("m/wire", 8)]
  program = read_alone(files)
  expect program.file_count == 2 and findings_of(program).is_empty()
}

test "an import can't have the checker read outside Go's library" {
  name = each("../src/bytes", "bytes/../../src/bytes")
  program = read_alone([("t.go", "package trip; import _ \"{name}\"")])
  expect program.warnings == ["package {name} wasn't given, so what its functions need isn't known"]
}
