// Groups a function's uncovered reads into runs that one check can protect.
import ./check { Checked }
import ./code { Function, Program, Statement }
import ./finding { Finding }
import ./guard { Remedy }
import ./skipping
import ./trail { Trail }

pub data Fix { start: Statement, remedy: Remedy }

pub data Run {
  findings: List<Finding>,  // the worst for each read
  fixes: List<Fix>,         // There's one, unless it's a call whose helpers may skip some reads.
}

// What's wrong with one read or call.
pub data Faults {
  worst: Finding,                  // of those that are reported there
  all: List<Finding>,              // those for a check to rule out there
  in_helpers: List<Finding> = [],  // the rest of a call's, in parts that may be skipped
}

// Makes one function's runs. It has to be given the reads in the order of their steps.
data Planner {
  program: read Program,
  index: Size,
  checked: [Checked?],
  unchecked: Map<Size, List<Finding>> = Map(),  // what other runs' checks see to, by its step
  trails: Map<Size, Trail> = Map(),             // by the step that each began at
}

// The findings have to be one function's, in the order of their steps. A read may have other
// faults, which are reported `at_calls` of this function. Its check has to rule those out too.
pub fn plan(
  program: Program,
  findings: [Finding],
  at_calls: [Finding],
  checked: [Checked?],
) -> List<Run> {
  others = at_calls.group_by(found => found.step)
  reads = findings.chunks_by(found => found.step).map(alike => {
    all = alike + (others.get(alike[0].step) else [])
    Faults {
      worst: finding.worst_of(alike),
      all: all.filter_map(found => skipping.unskipped(found, program, checked)),
      in_helpers: skipping.left_to_helpers(alike, program, checked),
    }
  })

  unchecked = (findings + at_calls.filter(found => found.is_skippable))
    .filter_map(found => skipping.unskipped(found, program, checked))
    .group_by(found => found.step)

  var planner = Planner { program, index: findings[0].function, checked, unchecked }
  reads
    .chunks_by(read => if read.in_helpers.is_empty() { none } else { some(read.worst.step) })
    .flat_map(chunk => {
      if chunk[0].in_helpers.is_empty() { return planner.runs(chunk) }
      [planner.run_into_helpers(chunk[0])]
    })
}

// Such a call is a run by itself, with a check for each part, and one for what's always read.
fn Planner.run_into_helpers(edit self, call: Faults) -> Run {
  var all = if call.all.is_empty() { List<Run>() } else { @runs([call]) }
  for own in call.in_helpers.chunks_by(found => found.function) {
    reads = own
      .chunks_by(found => found.step)
      .map(alike => Faults { worst: finding.worst_of(alike), all: alike })
    var helper = Planner { program: @program, index: own[0].function, checked: @checked }
    all.append(helper.runs(reads))
  }

  Run { findings: [call.worst], fixes: all.flat_map(run => copy run.fixes) }
}

fn Planner.runs(edit self, reads: [Faults]) -> List<Run> {
  function = @program.functions[@index]
  var found = List<Run>(), done = 0
  while done < reads.size {
    first = check_step(function, reads[done].worst.step)
    edit trail = @trails.get_or_insert(first, Trail.new(@program, @index, @checked, first))
    run = trail.longest_run(reads[done..], @unchecked)
    done += run.findings.size
    found.push(run)
  }

  found
}

// Finds the step that a read's check goes at. That begins the innermost part that `&&` or `||` may
// skip along with the read, or else its statement.
fn check_step(function: Function, read: Size) -> Size {
  at = function.steps[..read].find_last_where(step => {
    step is :statement(_) or (step is :skippable(part) and read < part.end)
  })

  at else panic("a read is in a statement")
}
