// Reads Go source with go/parser and go/types. go_reader.go answers the port.
import glue
import grants
import ./code { Program }

// The files of one folder make a package.
pub data SourceFile { path: Text, contents: List<u8> }

// What imports.stet has read in a go.mod that was given.
pub data Module {
  file: Text,
  name: Text,            // It's "" if the file has no `module` line.
  requires: List<Text>,  // the names of other modules
}

// An import that has to be looked for in the folders of dependencies.
pub data Import {
  path: Text,

  // The go.mod of the given code that has the import, or leads to the dependency that has it. It's
  // "" if that code's go.mod wasn't given.
  module_file: Text,
}

// It has no files if it wasn't found.
pub data Dependency {
  files: List<SourceFile> = [],
  is_trusted: Bool = false,  // It only lends its names, types and constants.
}

// The messages are syntax errors and type errors, after any warnings that may explain them.
pub data InvalidGo { messages: List<Text> }

pub port GoReader {
  // The standard library's types are read from its source, which comes with the `go` on the PATH.
  read_files(
    files: [SourceFile],
    modules: [Module],
    find: fn(Import) -> Dependency fails glue.Stopped,
  ) readonly -> Program fails InvalidGo

  // This is for a Go that's installed outside the system's folders, where the sandbox can't see it.
  read_files_with_root(
    files: [SourceFile],
    modules: [Module],
    go_root: grants.Readable,
    find: fn(Import) -> Dependency fails glue.Stopped,
  ) readonly -> Program fails InvalidGo
}
