// Puts the results into words.
import ./code { Program }
import ./finding { Finding }

// Past this, a shortfall only reflects how large a type is.
const max_shown_shortfall = 1 << 20

pub fn text(program: Program, findings: [Finding]) -> Text {
  var output = ""
  for finding in findings { output.add(finding_line(finding)) }

  files = program.file_count.with_noun("file", "files")
  reads = findings.size.with_noun("uncovered read", "uncovered reads")
  output + "Checked {files}, and found {reads}.\n"
}

fn finding_line(finding: Finding) -> Text {
  var line = "{finding.site.position.shown()}: uncovered: {finding.site.text} {problem(finding)}"
  if finding.is_sized_by_record { line.add(", by a size from the record") }
  if finding.cause is some(read) { line.add(", for {read.text} at {read.position.shown()}") }
  if finding.caller is some(call) { line.add(", when reached from {call.shown()}") }
  line + "\n"
}

fn problem(finding: Finding) -> Text {
  match finding.fault {
    :starts_before => "can start before the first byte"
    :ends_before => "can end before it starts"
    :runs_past if finding.shortfall > max_shown_shortfall => "can run past the end"
    :runs_past => "can be {Int(finding.shortfall).with_noun("byte", "bytes")} short"
  }
}
