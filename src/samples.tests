// Helpers for tests that check a few lines of Go.
import ./check
import ./code { Program }
import ./go_reader { Dependency, GoReader, SourceFile }
import ./report

const imports = ["bytes", "encoding/binary", "errors", "fmt", "io", "math", "time"]

// Finds no dependencies.
pub fn read_alone(files: [SourceFile]) -> Program { GoReader.read_files(files, _ => Dependency {}) }

// The source's first line is line 1 of t.go. It imports the packages that it names.
pub fn program_of(source: Str) -> Program {
  used = imports.filter(path => source.contains("{path.cut_last('/').1 else path}."))
  header = "package trip; {used.map(path => "import \"{path}\"; ").join("")}"
  read_alone([SourceFile { path: "t.go", contents: concat([header, source]) }])
}

const declarations = `type reader struct { buf []byte; at int; err error }; var kept []byte; var marker = []byte("TRIP")`

// Gives each uncovered read in a function's body, with how far short it can be.
pub fn uncovered_in(body: Str) -> List<Text> {
  uncovered("func Decode(b []byte, n int, flag bool, r, other *reader) \{\n{body}\n}")
}

pub fn uncovered(source: Str) -> List<Text> {
  check.check(program_of("{source}\n{declarations}")).runs
    .flat_map(run => copy run.findings)
    .map(finding => {
      match finding.fault {
        :runs_past if finding.shortfall < 1 << 20 => "{finding.site.text} by {finding.shortfall}"
        else => "{finding.site.text} {finding.fault}"
      }
    })
}

// Gives the number of the line that each uncovered read is reported at.
pub fn uncovered_lines(source: Str) -> List<Int> {
  check.check(program_of(source)).runs
    .flat_map(run => run.findings.map(finding => Int(finding.site.position.line)))
}

// Gives the lines of the report that have this text, without their positions.
pub fn report_lines(source: Str, wanted: Str) -> List<Text> {
  program = program_of("{source}\n{declarations}")
  lines = report.text(program, check.check(program))
    .lines()
    .filter(line => line.contains(wanted))
    .map(line => Text(line))
  lines.map(line => Text(line.cut(' ').1 else line))
}
