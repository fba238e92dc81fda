// Helpers for tests that run the command on a simulated disk.
import server/scenarios { CommandResult, run_command }
import ./main
import ./samples { File }

pub const go_mod: File = ("go.mod", "module example.com/cam\n\ngo 1.22\n")

// The source starts at line 2.
pub fn trip(imported: Str, source: Str) -> File {
  ("trip.go", "package cam; import \"{imported}\"\n{source}\n")
}

pub fn run_on(files: [File], arguments: Str) -> CommandResult {
  var result = CommandResult {}
  scenarios.run(main.main, autostart: false, files: files.map(x => (x.0[..], x.1.bytes)), () => {
    result = run_command(arguments)
  })

  result
}
