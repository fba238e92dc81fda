// shortrec [--deps FOLDER]... [--trust IMPORT]... PATH...
//
// Finds the reads in Go decoders that a record which stops short would break.
import cli
import grants
import io
import settings
import system
import ./check
import ./code { Program }
import ./go_reader { Dependency, GoReader, Import, SourceFile }
import ./imports { Modules, is_module_file }
import ./report

// Works out how many bytes each Go decoding function needs, and finds the reads that the length
// checks before them don't cover. Each PATH is a .go file, or a folder to search.
data Options {
  deps: List<cli.File>,  // a vendor folder or a module cache that has dependencies
  trust: List<Text>,     // don't look inside the dependencies at or below this import path
  paths: Paths,
}

type Paths = List<cli.File> where it.size > 0

Options is cli.Cli {
  deps as "--deps FOLDER", trust as "--trust IMPORT", paths as "PATH"
}

// The go command passes over these names too.
fn is_ignored(path: Str) -> Bool {
  path.split('/').any(name => {
    name.starts_with(".") or name.starts_with("_") or name == "testdata" or name == "vendor"
  })
}

fn is_go_file(path: Str) -> Bool { path.ends_with(".go") or is_module_file(path) }

fn is_source(path: Str) -> Bool {
  is_go_file(path) and not path.ends_with("_test.go") and not is_ignored(path)
}

fn is_folder(path: Path) -> Bool { io.stat(path)?.kind == :folder }

// What goes before a name in this folder.
fn prefix_for(folder: Str) -> Text {
  if folder.trim_suffix("/") == "." { "" } else { "{folder.trim_suffix("/")}/" }
}

fn is_one_of(path: Path, folders: [cli.File]) -> Bool {
  folders.any(folder => io.is_same_file(path, folder.path()))
}

fn search(folder: cli.File, deps: [cli.File]) -> List<SourceFile> {
  prefix = prefix_for(folder.text())
  entries = io.walk(folder.path(), below => {
    not is_ignored(below)
      and not (folder.path().inside(below) is some(path) and is_one_of(path, deps))
  })

  for entry in entries {
    // Only following it would show whether it's to a folder.
    if entry.stat.kind == :link and not is_ignored(entry.name) and not is_go_file(entry.name) {
      link = "{prefix}{entry.name}"
      if deps.any(named => tidied(named.text()) == tidied(link)) { continue }
      warn("warning: {link} wasn't searched, as it's a link")
    }
  }

  entries
    .filter(entry => entry.stat.kind != :folder and is_source(entry.name))
    .map(entry => SourceFile { path: "{prefix}{entry.name}", contents: io.read(entry.path) })
}

// Returns no files if there's no such package.
fn read_package(folder: cli.File, below: Str) -> List<SourceFile> {
  package = folder.path().inside(below) else return []
  if not is_folder(package) { return [] }
  io.list(package)
    .filter(entry => entry.stat.kind != :folder and is_source(entry.name))
    .filter(entry => not is_module_file(entry.name))
    .map(entry => SourceFile {
      path: "{prefix_for(folder.text())}{below}/{entry.name}",
      contents: io.read("{package}/{entry.name}"),
    })
}

fn find_dependency(wanted: Import, modules: Modules, options: Options) -> Dependency {
  is_trusted = options.trust.any(top => imports.is_within(wanted.path, top.trim_suffix("/")))
  for folder in options.deps {
    for below in modules.places(wanted) {
      files = read_package(folder, below)
      if not files.is_empty() { return Dependency { files, is_trusted } }
    }
  }

  Dependency {}
}

// Spells a file's folder as the path does.
fn folder_of(file: Str) -> Text {
  (folder, some(_)) = file.cut_last('/') else return "."
  if folder == "" { "/" } else { folder }
}

// Makes ./wire/, wire and app/../wire compare as equal, as they do when packages are put together.
fn tidied(path: Str) -> Text {
  var names = List<Str>()
  for name in path.split('/') {
    if name == ".." and names.last() is some(last) and last != ".." {
      _ = names.pop()
    } else if name != "" and name != "." {
      names.push(name)
    }
  }

  if path.starts_with("/") { "/{names.join("/")}" } else { names.join("/") }
}

fn go_folders(files: [SourceFile]) -> List<Text> {
  files.filter_map(file => if file.path.ends_with(".go") { folder_of(file.path) } else { none })
}

// A file that's given by name may have helpers that the rest of its package calls with no check.
fn warn_of_named_files(named: [SourceFile], found: [SourceFile]) {
  var seen = Set.of(go_folders(found).map(folder => tidied(folder)))
  for folder in go_folders(named) {
    if not seen.add(tidied(folder)) { continue }
    warn(
      "warning: only the named files in {folder} were checked, "
        + "and the rest of their package may call their helpers"
    )
  }
}

fn read_program(options: Options) -> Program {
  for folder in options.deps {
    if not is_folder(folder.path()) { fail io.error(folder.path(), :not_folder) }
  }

  var named = List<SourceFile>(), found = List<SourceFile>()
  for operand in options.paths {
    if is_folder(operand.path()) {
      found.append(search(operand, options.deps))
    } else {
      named.push(SourceFile { path: operand.text(), contents: io.read(operand.path()) })
    }
  }

  warn_of_named_files(named, found)
  var files = named + found
  modules = imports.take_modules(edit files)
  go_root = settings.path("GOROOT") else return GoReader.read_files(
    files,
    modules.given,
    wanted => find_dependency(wanted, modules, options),
  )

  GoReader.read_files_with_root(
    files,
    modules.given,
    grants.readable(go_root),
    wanted => find_dependency(wanted, modules, options),
  )
}

fn warn(message: Str) { Log.line("shortrec: {system.unquoted_line(message)}") }

fn run(options: Options) -> u8 {
  program = read_program(options) catch go_reader.InvalidGo(invalid) {
    for message in invalid.messages { warn(message) }
    return 2
  }

  for warning in program.warnings { warn("warning: {warning}") }
  results = check.check(program)
  for warning in report.warnings(program, results) { warn("warning: {warning}") }
  io.write_stdout(report.text(program, results))
  if results.runs.is_empty() { 0 } else { 1 }
}

fn main() -> u8 {
  options = cli.read<Options>("shortrec") catch e { return cli.report(e) }
  run(options) catch e { io.report(2, "shortrec: {e}") }
}
