// Works out which `//shortrec:accept` comments have something to accept. That's so if a read or a
// call on the comment's line is behind one of the reports that there would be without any comments.
import ./check { Checked }
import ./code { Line, Program, Step }
import ./linear { Constant }
import ./summary { NeedId, SummaryId }

// Returns the lines whose comments give a reason and have something to accept. `order` has each
// function after those that it calls.
pub fn accepted_lines(
  program: Program,
  checked: [Checked?],
  in_use: [SummaryId],
  order: [Size],
  exposed: Set<Size>,
) -> Set<Line> {
  with_reasons = program.comments.filter(comment => comment.reason != "")
  if with_reasons.is_empty() { return Set() }

  by_function = in_use.group_by(id => id.function)
  in_order = order.flat_map(function => copy (by_function.get(function) else []))
  at_fault = behind_reports(program, checked, in_order)
    .union(ahead_of_reports(program, checked, in_order, exposed))
  Set.of(with_reasons.map(comment => comment.position.own_line())).intersection(at_fault)
}

pub fn is_accepted(step: Step, accepted: Set<Line>) -> Bool {
  not accepted.is_empty() and line_of(step) is some(line) and accepted.has(line)
}

// Returns none unless it's a read or a call.
fn line_of(step: Step) -> Line? {
  match step {
    :read(read) => read.site.position.own_line()
    :call(call) => call.site.position.own_line()
    else => none
  }
}

fn line_at(program: Program, id: SummaryId, step: Size) -> Line {
  line_of(program.functions[id.function].steps[step]) else panic("it's a read or a call")
}

// Follows each report down to its reads, by how far short each need on the way can be.
fn behind_reports(program: Program, checked: [Checked?], in_use: [SummaryId]) -> Set<Line> {
  var lines = Set<Line>(), shortfalls = Map<NeedId, Constant>()
  for id in reverse in_use {
    summary = check.summary_of(id, checked)
    for source in summary.sources {
      var shortfall = source.shortfall
      if not source.is_reported {
        index = source.need else panic("what isn't reported is passed up")
        worst = shortfalls.get(NeedId { summary: id, index }) else continue

        // A need is the largest of its sources, so a caller that fails it may still cover this one.
        own = worst - (source.constant - summary.needs[index].demand.margin.constant)
        if own <= 0 { continue }
        if source.is_to_scale { shortfall = min(shortfall, own) }
      }

      lines.add(line_at(program, id, source.step))
      for need in source.callee_needs {
        shortfalls[need] = max(shortfalls.get(need) else 0, shortfall)
      }
    }
  }

  lines
}

// Finds the calls that lead to a report which a helper makes whatever its callers check. A function
// that checks for itself has its reports whether or not it's called.
fn ahead_of_reports(
  program: Program,
  checked: [Checked?],
  in_use: [SummaryId],
  exposed: Set<Size>,
) -> Set<Line> {
  var lines = Set<Line>(), with_reports = Set<SummaryId>()
  for id in in_use {
    summary = check.summary_of(id, checked)
    calls = summary.uses.keys().filter(used => with_reports.has(used.summary))
    lines.extend(calls.map(used => line_at(program, id, used.step)))
    has_reports = not calls.is_empty() or not summary.uncovered.is_empty()
    if has_reports and not exposed.has(id.function) { with_reports.add(id) }
  }

  lines
}
