// Puts the results into words.
import ./code { Program }
import ./walk { Finding }

// Past this, a shortfall only reflects how large a type is.
const max_shown_shortfall = 1 << 20

pub fn text(program: Program, findings: [Finding]) -> Text {
  var output = ""
  for finding in findings {
    output.add(
      "{finding.site.position.shown()}: uncovered: {finding.site.text} {problem(finding)}\n"
    )
  }

  files = program.file_count.with_noun("file", "files")
  reads = findings.size.with_noun("uncovered read", "uncovered reads")
  output + "Checked {files}, and found {reads}.\n"
}

fn problem(finding: Finding) -> Text {
  match finding.fault {
    :starts_before => "can start before the first byte"
    :ends_before => "can end before it starts"
    :runs_past if finding.shortfall > max_shown_shortfall => "can run past the end"
    :runs_past => "can be {Int(finding.shortfall).with_noun("byte", "bytes")} short"
  }
}
