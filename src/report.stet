// Puts the results into words.
import ./check { Checked, Results }
import ./code { Comment, Function, Program }
import ./finding { Finding }
import ./huge
import ./reach { Extent }
import ./runs { Fix }
import ./spelling

// Past this, a shortfall only reflects how large a type is.
const max_shown_shortfall = 1 << 20

pub fn text(program: Program, results: Results) -> Text {
  var output = ""
  runs = results.runs.group_by(run => run.findings[0].function)
  for index, function in program.functions {
    checked = results.functions[index] else panic("every function is checked")
    if not function.is_in_dependency and needs_line(function, checked) is some(line) {
      output.add(line)
    }

    for run in runs.get(index) else [] {
      for finding in run.findings { output.add(finding_line(finding)) }
      for fix in run.fixes { output.add(fix_line(fix, run.findings.size)) }
    }
  }

  for comment in program.comments {
    if is_listed(comment, results) {
      output.add("{comment.position.shown()}: accepted: {comment.reason}\n")
    }
  }

  files = program.file_count.with_noun("file", "files")
  reads = results.runs.sum(run => run.findings.size).with_noun("uncovered read", "uncovered reads")
  inside = results.runs
    .filter(run => program.functions[run.findings[0].function].is_in_dependency)
    .sum(run => run.findings.size)
  share = if inside > 0 { " ({inside} in dependencies)" } else { "" }
  output + "Checked {files}, and found {reads}{share}.\n"
}

// There's one for each comment that accepts nothing.
pub fn warnings(program: Program, results: Results) -> List<Text> {
  program.comments.filter(comment => not is_listed(comment, results)).map(comment => {
    why = if comment.reason == "" {
      "nothing is accepted without a reason"
    } else {
      "there's nothing to accept here"
    }

    "{comment.position.shown()}: {why}"
  })
}

fn is_listed(comment: Comment, results: Results) -> Bool {
  results.accepted.has(comment.position.own_line())
}

// Returns none for a function that reads nothing from its caller's bytes.
fn needs_line(function: Function, checked: Checked) -> Text? {
  summary = checked.summaries[0]
  extents = summary.reach.extents(checked.symbols)
  if extents.is_empty() { return none }
  amounts = extents.map(amount).join(" and ")
  "{function.position.shown()}: {function.name} needs {amounts}{who_checks(checked)}\n"
}

fn amount(extent: Extent) -> Text {
  size = match extent.sizes {
    [] => return "a varying number of bytes of {extent.slice}"
    ["1"] => "1 byte"
    [one] => "{one} bytes"
    else => "max({extent.sizes.join(", ")}) bytes"
  }

  "{size} of {extent.slice}{if extent.varies { " plus a varying number" } else { "" }}"
}

fn who_checks(checked: Checked) -> Text {
  summary = checked.summaries[0]
  if not summary.uncovered.is_empty() { return "" }
  if summary.needs.is_empty() and summary.assumptions.is_empty() {
    return ", and makes its own checks"
  }

  margins = summary.assumptions
    + summary.needs.filter(need => need.culprit is none).map(need => copy need.demand.margin)
  plain = margins
    .map(margin => checked.symbols.unwrapped(margin))
    .filter(
      margin => checked.symbols.range_of(margin).low < 0 and margin.constant.abs() < huge.bound
    )
  requirements =
    Set.of(plain.filter_map(margin => spelling.requirement(margin, checked.symbols))).into_list()
  if requirements.is_empty() { return ", and relies on its callers' checks" }
  more = if summary.needs.any(need => need.culprit is not none) {
    ", and in some cases more"
  } else {
    ""
  }

  ", and relies on its callers for {requirements.join(" && ")}{more}"
}

fn finding_line(finding: Finding) -> Text {
  var line = "{finding.site.position.shown()}: uncovered: {finding.site.text} {problem(finding)}"
  if finding.is_sized_by_record { line.add(", by a size from the record") }
  if finding.cause?.site is some(read) { line.add(", for {read.text} at {read.position.shown()}") }
  if finding.caller is some(call) { line.add(", when reached from {call.shown()}") }
  line + "\n"
}

fn fix_line(fix: Fix, count: Size) -> Text {
  reads = if count == 1 { "the read above" } else { "the {count} reads above" }
  place = if fix.start.has_room_before {
    "before this statement"
  } else {
    "before this is evaluated"
  }

  advice = match fix.remedy {
    :reject_if(condition) => "to protect {reads}, {place}, reject the record if {condition}"
    :unhide(condition, name) =>
      "the check is {condition}, but {name} is hidden or private here, so "
        + "rename what hides it, or check in the function that's called"
    :split_statement =>
      "split this up, so that the size or the slice is in a variable that can be checked"
    :fix_earlier =>
      "no check is missing here, so start with the uncovered reads that lead to this one"
    :change_bounds => "no length check can protect {reads}, as the bounds themselves are wrong"
  }

  "{fix.start.position.shown()}: fix: {advice}\n"
}

fn problem(finding: Finding) -> Text {
  match finding.fault {
    :starts_before => "can start before the first byte"
    :ends_before => "can end before it starts"
    :runs_past if finding.shortfall > max_shown_shortfall => "can run past the end"
    :runs_past => "can be {Int(finding.shortfall).with_noun("byte", "bytes")} short"
  }
}
