// A helper's read is reported at the call if nothing that the caller passes decides whether it's
// made, as in `isValid() && b[20] == 1`. A check at the call would ask every record for those
// bytes. So this splits a call's need into what's always read, and what has to be checked in the
// helper.
import ./check { Checked }
import ./code { Program }
import ./finding { Finding }
import ./linear { Constant, Linear }
import ./summary { PassedUp }

// One of the reads or calls that a plain need stands for, and the part of the need that's due to
// it.
pub data Share { margin: Linear, finding: Finding }

pub data Shares {
  always: Linear? = none,       // what's needed whatever is skipped
  skippable: List<Share> = [],  // These may be skipped, or lead to a read that may be.
}

// Splits each of a function's plain needs that stands for a read that may be skipped.
pub fn shares_of(own: Checked, program: Program, checked: [Checked?]) -> Map<Linear, Shares> {
  var all = Map<Linear, Shares>()
  for summary in own.summaries {
    for _, alike in summary.passed_up.group_by(passed => copy passed.margin.terms) {
      need = alike.min_by(passed => passed.margin.constant) else panic("no group is empty")
      edit shares = all.get_or_insert(need.margin, Shares {})
      for passed in alike { shares.add(passed, own, program, checked) }
    }
  }

  all.retain((_, shares) => not shares.skippable.is_empty())
  all
}

fn Shares.add(edit self, passed: PassedUp, own: Checked, program: Program, checked: [Checked?]) {
  gap = passed.gap
  found = gap.culprit else gap.finding
  if found.is_skippable or shares_behind(found, program, checked) is not none {
    @skippable.push(Share { margin: passed.margin, finding: found })
  }

  if found.is_skippable { return }
  rest = unskipped(found, program, checked) else return
  fewer = gap.margin.shifted(found.shortfall - rest.shortfall)
  settled = summary.for_all_passes(fewer, gap.facts, own.symbols) catch _ { none }
  margin = settled else passed.margin
  if @always is some(earlier) and earlier.constant <= margin.constant { return }
  @always = margin
}

// Returns none unless the finding is for a call, and its need has been split.
fn shares_behind(found: Finding, program: Program, checked: [Checked?]) -> read Shares? {
  from checked

  :call(call) = program.functions[found.function].steps[found.step] else return none
  callee = checked[call.function] else panic("only a summary has needs")
  callee.shares.get(try found.callee_margin)
}

// Leaves out of a call's finding the reads that its helper may skip. Returns none if the rest are
// covered.
pub fn unskipped(found: Finding, program: Program, checked: [Checked?]) -> Finding? {
  shares = shares_behind(found, program, checked) else return found
  always = try shares.always
  shortfall = shortfall_of(always, found)
  if shortfall <= 0 { return none }
  Finding { ..found, callee_margin: always, shortfall }
}

// How far a call can be from meeting one share of its need.
fn shortfall_of(share: Linear, call: Finding) -> Constant {
  need = call.callee_margin else panic("only a call has shares")
  call.shortfall - (share.constant - need.constant)
}

fn is_further_short(a: Finding, b: Finding) -> Bool { a.shortfall > b.shortfall }

// Returns what a call leaves uncovered in the parts that its helpers may skip, in the order of the
// functions and their steps.
pub fn left_to_helpers(call: [Finding], program: Program, checked: [Checked?]) -> List<Finding> {
  var waiting =
    Heap.of(call.flat_map(found => short_shares(found, program, checked)), is_further_short)
  var seen = Set<finding.Subject>(), left = List<Finding>()

  // Many calls may lead to one read, and the one that's furthest short stands for them all.
  while waiting.pop(is_further_short) is some(found) {
    if not seen.add(found.subject()) { continue }
    if found.is_skippable and unskipped(found, program, checked) is some(own) { left.push(own) }

    for next in short_shares(found, program, checked) { waiting.push(next, is_further_short) }
  }

  left.sorted_by(found => (found.function, found.step))
}

// Returns the reads in parts of its helper that a call leaves uncovered.
fn short_shares(call: Finding, program: Program, checked: [Checked?]) -> List<Finding> {
  shares = shares_behind(call, program, checked) else return []
  shares.skippable.filter_map(share => {
    shortfall = min(share.finding.shortfall, shortfall_of(share.margin, call))
    if shortfall > 0 { Finding { ..share.finding, shortfall } } else { none }
  })
}
