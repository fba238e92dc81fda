// shortrec PATH...
//
// Finds the reads in Go decoders that a record which stops short would break.
import cli
import grants
import io
import settings
import system
import ./check
import ./code { Program }
import ./go_reader { GoReader, SourceFile }
import ./report

// Works out how many bytes each Go decoding function needs, and finds the reads that the length
// checks before them don't cover. Each PATH is a .go file, or a folder to search.
data Options { paths: Paths }

type Paths = List<cli.File> where it.size > 0

Options is cli.Cli { paths as "PATH" }

// The go command passes over these names too.
fn is_ignored(path: Str) -> Bool {
  path.split('/').any(name => {
    name.starts_with(".") or name.starts_with("_") or name == "testdata" or name == "vendor"
  })
}

fn is_go_file(path: Str) -> Bool {
  path.ends_with(".go") or path == "go.mod" or path.ends_with("/go.mod")
}

fn is_source(path: Str) -> Bool {
  is_go_file(path) and not path.ends_with("_test.go") and not is_ignored(path)
}

fn is_folder(path: Path) -> Bool { io.stat(path)?.kind == :folder }

// What goes before a name in this folder.
fn prefix_for(folder: Str) -> Text {
  if folder.trim_suffix("/") == "." { "" } else { "{folder.trim_suffix("/")}/" }
}

fn read_sources(operand: cli.File) -> List<SourceFile> {
  path = operand.path()
  if not is_folder(path) {
    return [SourceFile { path: operand.text(), contents: io.read(path) }]
  }

  prefix = prefix_for(operand.text())
  entries = io.walk(path, below => not is_ignored(below))
  for entry in entries {
    // Only following it would show whether it's to a folder.
    if entry.stat.kind == :link and not is_ignored(entry.name) and not is_go_file(entry.name) {
      warn("warning: {prefix}{entry.name} wasn't searched, as it's a link")
    }
  }

  entries
    .filter(entry => entry.stat.kind != :folder and is_source(entry.name))
    .map(entry => SourceFile { path: "{prefix}{entry.name}", contents: io.read(entry.path) })
}

// Makes ./a.go and a.go compare as equal.
fn tidied(path: Str) -> Text {
  path.split('/').filter(name => name != "" and name != ".").join("/")
}

// A file that's given by name may have helpers that the rest of its package calls with no check.
fn warn_of_siblings(operands: [cli.File], files: [SourceFile]) {
  given = Set.of(files.map(file => tidied(file.path)))
  var searched = Set<Text>()
  for operand in operands {
    folder = operand.setting().parent_folder()
    if is_folder(operand.path()) or not searched.add(tidied(folder)) { continue }
    entries = io.list("{folder}") catch e {
      warn("warning: the rest of {operand.text()}'s package may have been left out: {e.unquoted()}")
      continue
    }

    for entry in entries {
      path = prefix_for(folder) + entry.name
      is_go = entry.stat.kind != :folder and entry.name != "go.mod" and is_source(entry.name)
      if is_go and not given.has(tidied(path)) {
        warn("warning: {path} wasn't checked, as it wasn't given with the rest of its package")
      }
    }
  }
}

fn read_program(paths: [cli.File]) -> Program {
  files = paths.flat_map(operand => read_sources(operand))
  warn_of_siblings(paths, files)
  go_root = settings.path("GOROOT") else return GoReader.read_files(files)
  GoReader.read_files_with_root(files, grants.readable(go_root))
}

fn warn(message: Str) { Log.line("shortrec: {system.unquoted_line(message)}") }

fn run(options: Options) -> u8 {
  program = read_program(options.paths) catch go_reader.InvalidGo(invalid) {
    for message in invalid.messages { warn(message) }
    return 2
  }

  for warning in program.warnings { warn("warning: {warning}") }
  results = check.check(program)
  io.write_stdout(report.text(program, results))
  if results.runs.is_empty() { 0 } else { 1 }
}

fn main() -> u8 {
  options = cli.read<Options>("shortrec") catch e { return cli.report(e) }
  run(options) catch e { io.report(2, "shortrec: {e}") }
}
