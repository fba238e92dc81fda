// Works out which `//shortrec:accept` comments have something to accept. That's so if a read or a
// call on the comment's line is behind one of the reports that there would be without any comments.
import ./check { Checked }
import ./code { Comment, Function, Line, Program }
import ./linear { Constant }
import ./summary { NeedId, SummaryId }

pub type Verdict = accepted | has_no_reason | has_nothing_to_accept

pub fn verdict(comment: Comment, at_fault: Set<Line>) -> Verdict {
  if comment.reason == "" { return :has_no_reason }
  if at_fault.has(comment.position.own_line()) { :accepted } else { :has_nothing_to_accept }
}

// Returns the lines of the reads that are uncovered, and of the calls that leave them so. It takes
// the summaries that are in use, each after those that it calls.
pub fn lines_at_fault(
  program: Program,
  checked: [Checked?],
  in_use: [SummaryId],
  exposed: Set<Size>,
) -> Set<Line> {
  behind_reports(program, checked, in_use)
    .union(ahead_of_reports(program, checked, in_use, exposed))
}

// Follows each report down to its reads, by how far short each need on the way can be.
fn behind_reports(program: Program, checked: [Checked?], in_use: [SummaryId]) -> Set<Line> {
  var lines = Set<Line>(), shortfalls = Map<NeedId, Constant>()
  for id in reverse in_use {
    summary = check.summary_of(id, checked)
    for source in summary.sources {
      var shortfall = source.shortfall
      if not source.is_reported {
        index = source.need else panic("what isn't reported is passed up")
        worst = shortfalls.get(NeedId { summary: id, index }) else continue

        // A need is the largest of its sources, so a caller that fails it may still cover this one.
        own = worst - (source.constant - summary.needs[index].demand.margin.constant)
        if own <= 0 { continue }
        if source.is_to_scale { shortfall = min(shortfall, own) }
      }

      lines.add(line_of(program.functions[id.function], source.step))
      for need in source.unmet {
        shortfalls[need] = max(shortfalls.get(need) else 0, shortfall)
      }
    }
  }

  lines
}

// Finds the calls that lead to a report which a helper makes whatever its callers check. A function
// that checks for itself has its reports whether or not it's called.
fn ahead_of_reports(
  program: Program,
  checked: [Checked?],
  in_use: [SummaryId],
  exposed: Set<Size>,
) -> Set<Line> {
  var lines = Set<Line>(), with_reports = Set<SummaryId>()
  for id in in_use {
    summary = check.summary_of(id, checked)
    calls = summary.uses.keys().filter(used => with_reports.has(used.summary))
    lines.extend(calls.map(used => line_of(program.functions[id.function], used.step)))
    has_reports = not calls.is_empty() or not summary.uncovered.is_empty()
    if has_reports and not exposed.has(id.function) { with_reports.add(id) }
  }

  lines
}

pub fn line_of(function: Function, step: Size) -> Line {
  match function.steps[step] {
    :read(read) => read.site.position.own_line()
    :call(call) => call.site.position.own_line()
    else => panic("only reads and calls can be at fault")
  }
}
