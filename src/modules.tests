// What's said of a module mustn't depend on what else is given beside it.
import ./check
import ./go_reader { SourceFile }
import ./report
import ./samples { read_alone }

fn source(path: Str, text: Str) -> SourceFile { SourceFile { path, contents: concat([text]) } }

fn wire_in(folder: Str, header_size: Int) -> SourceFile {
  source("{folder}/wire.go", "package wire; const HeaderSize = {header_size}")
}

// Its read is only covered if the header has 8 bytes.
fn app_in(folder: Str, name: Str) -> List<SourceFile> {
  decoder = `package trip; import "example.com/cam/wire"; `
    + `func Speed(b []byte) { if len(b) >= wire.HeaderSize { _ = b[7] } }`
  [source("{folder}/go.mod", "module {name}"), source("{folder}/trip.go", decoder)]
}

fn lines_about(folder: Str, files: [SourceFile]) -> List<Text> {
  program = read_alone(files)
  report.text(program, check.check(program))
    .lines()
    .filter(line => line.starts_with("{folder}/trip.go:"))
    .map(line => Text(line))
}

test "a module's imports lead to its own packages, whatever else is given" {
  own = each("m", ".", "../m", "/m")
  other = each("a", "z", "..", "/", "{own}/backup", "{own}/wire/backup")
  (name, wire) =
    each(("example.com/cam", "/wire"), ("example.com", "/cam/wire"), ("example.com/cam/wire", ""))

  alone = app_in(own, "example.com/cam") + [wire_in("{own}/wire", 4)]
  beside = [source("{other}/go.mod", "module {name}"), wire_in("{other}{wire}", 8)]
  expect lines_about(own, alone).any(line => line.contains("b[7] can be 4 bytes short"))
  expect lines_about(own, alone + beside) == lines_about(own, alone)
}

test "another module's package is used if it can only be that one, and is otherwise named" {
  (name, libraries, is_used) = each(
    ("example.com/app", 1, true),
    ("example.com/app", 2, false),
    ("example.com/cam", 1, false),  // It's another copy of the module itself.
  )

  var files = app_in("m", name)
  for at in 0..libraries {
    files.extend([source("{at}/go.mod", "module example.com/cam"), wire_in("{at}/wire", 8)])
  }

  expect lines_about("m", files).any(line => line.contains("uncovered")) != is_used
  warnings = read_alone(files).warnings
  expect warnings.any(warning => warning.contains("example.com/cam/wire")) != is_used
}

test "a file counts once, however its path is spelled" {
  folder = each("m", "./m", "m/", "m/.", "m/wire/..")
  files =
    app_in("m", "example.com/cam") + app_in(folder, "example.com/cam") + [wire_in("m/wire", 8)]
  program = read_alone(files)
  expect program.file_count == 2 and check.check(program).runs.is_empty()
}

test "an import can't have the checker read outside Go's library" {
  name = each("../src/bytes", "bytes/../../src/bytes")
  program = read_alone([source("t.go", "package trip; import _ \"{name}\"")])
  expect program.warnings == ["package {name} wasn't given, so what its functions need isn't known"]
}
