// Helpers for tests that check a few lines of Go, without running the command.
import ./check
import ./code { Program }
import ./finding { Finding }
import ./go_reader { Dependency, GoReader, SourceFile }
import ./imports
import ./report

// A path and its contents.
pub type File = (Text, Text)

const packages = ["bytes", "encoding/binary", "errors", "fmt", "io", "math", "time"]

// Finds no dependencies.
pub fn read_alone(files: [File]) -> Program {
  var sources = files.map(((path, text)) => SourceFile { path, contents: concat([text]) })
  modules = imports.take_modules(edit sources)
  GoReader.read_files(sources, modules.given, _ => Dependency {})
}

// The source's first line is line 1 of t.go. It imports the packages that it names.
pub fn program_of(source: Str) -> Program {
  used = packages.filter(path => source.contains("{path.cut_last('/').1 else path}."))
  read_alone([("t.go", "package trip; {used.map(path => "import \"{path}\"; ").join("")}{source}")])
}

pub fn report_of(program: Program) -> Text { report.text(program, check.check(program)) }

pub fn findings_of(program: Program) -> List<Finding> {
  check.check(program).runs.flat_map(run => copy run.findings)
}

const declarations = `type reader struct { buf []byte; at int; err error }; var kept []byte; var marker = []byte("TRIP")`

// Gives each uncovered read in a function's body, with how far short it can be. Any declarations
// that the body needs go `beside` the function.
pub fn uncovered_in(body: Str, beside: Str = "") -> List<Text> {
  uncovered("func Decode(b []byte, n int, flag bool, r, other *reader) \{\n{body}\n}; {beside}")
}

pub fn uncovered(source: Str) -> List<Text> {
  findings_of(program_of("{source}\n{declarations}")).map(finding => {
    match finding.fault {
      :runs_past if finding.shortfall < 1 << 20 => "{finding.site.text} by {finding.shortfall}"
      else => "{finding.site.text} {finding.fault}"
    }
  })
}

// Gives the number of the line that each uncovered read is reported at.
pub fn uncovered_lines(source: Str) -> List<Int> {
  findings_of(program_of(source)).map(finding => Int(finding.site.position.line))
}

// Gives the lines of the report that have this text, without their positions.
pub fn report_lines(source: Str, wanted: Str) -> List<Text> {
  report_of(program_of("{source}\n{declarations}"))
    .lines()
    .filter(line => line.contains(wanted))
    .map(line => Text(line.cut(' ').1 else line))
}

const helpers = """
  func word(b []byte) uint16 \{ return binary.BigEndian.Uint16(b) }
  func (r *reader) next(n int) []byte \{ taken := r.buf[:n]; r.buf = r.buf[n:]; return taken }
  func skip(b []byte) []byte \{ if len(b) < 4 \{ return nil }; return b[4:] }
  func callAll() \{ word(make([]byte, 2)); new(reader).next(0) }
  """

// Gives a decoder with this body, which may call the helpers above.
pub fn with_helpers(body: Str) -> Text {
  "func Decode(b []byte, at, n int, r *reader) \{\n{body}\n}\n{helpers}"
}

// Gives the check for each run in such a decoder, or the whole fix if it has no check.
pub fn checks_for(body: Str) -> List<Text> {
  report_lines(with_helpers(body), "fix: ")
    .map(line => Text(line.cut_text("record if ").1 else line))
}
