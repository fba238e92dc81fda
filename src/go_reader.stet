// Reads Go source with go/parser and go/types. go_reader.go answers the port.
import grants
import ./code { Program }

// A .go file or a go.mod. The .go files of one folder make a package.
pub data SourceFile { path: Text, contents: List<u8> }

// The messages are syntax errors and type errors, after any warnings that may explain them.
pub data InvalidGo { messages: List<Text> }

pub port GoReader {
  // The standard library's types are read from its source, which comes with the `go` on the PATH.
  read_files(files: [SourceFile]) readonly -> Program fails InvalidGo

  // This is for a Go that's installed outside the system's folders, where the sandbox can't see it.
  read_files_with_root(files: [SourceFile], go_root: grants.Readable) readonly -> Program
    fails InvalidGo
}
