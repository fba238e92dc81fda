// Checks a whole program, helpers first, so that each one's needs are known at its calls.
import graph { Graph }
import ./accepting
import ./code { Line, Program }
import ./conditions { Conditions }
import ./finding { Finding }
import ./linear { Linear, Symbol, Term }
import ./runs { Run }
import ./skipping { Shares }
import ./summary { Summary, SummaryId }
import ./symbols { Symbols }
import ./walk

// Far more than any length, and small enough that arithmetic on it doesn't wrap around.
const max_offset = 1 << 50

// Each of these costs another walk through the function.
const max_offsets = 8

// A call uses the first summary whose assumptions it meets. The last has none.
pub data Checked {
  symbols: Symbols,
  summaries: List<Summary>,
  shares: Map<Linear, Shares> = Map(),  // by the margin of the need that they make up
}

// Whether it may read a slice that isn't one of its arguments, as through a pointer or a global.
pub fn Checked.reads_elsewhere(self) -> Bool {
  @summaries.any(summary => summary.reach.goes_past_parameters(@symbols))
}

pub data Results {
  functions: List<Checked?>,  // as they'd be without any comments
  runs: List<Run>,
  accepted: Set<Line>,  // the lines whose comments accept something
}

pub fn check(program: Program) -> Results {
  var functions = List.filled<Checked?>(program.functions.size, none)
  (order, recursive) = helpers_first(program)
  exposed =
    Set.of(order.filter(index => program.functions[index].is_exposed or recursive.has(index)))
  all = circles(program, order)
  for circle in all {
    check_circle(program, circle, exposed, Set(), edit functions)
  }

  used = in_use(program, functions, exposed, Set())
  accepted = accepting.accepted_lines(program, functions, used, all.join([]), exposed)
  runs = if accepted.is_empty() {
    runs_in(program, functions, used)
  } else {
    again = checked_again(program, all, exposed, accepted, functions)
    runs_in(program, again, in_use(program, again, exposed, accepted))
  }

  Results { functions, runs, accepted }
}

fn check_circle(
  program: Program,
  circle: [Size],
  exposed: Set<Size>,
  accepted: Set<Line>,
  edit functions: List<Checked?>,
) {
  for index in circle {
    var checked = check_function(program, index, exposed.has(index), accepted, functions)
    checked.shares = skipping.shares_of(checked, program, functions)
    functions[index] = checked
  }

  close_circle(program, Set.of(circle), edit functions)
}

// One need may stand for many reads, so leaving out a report could hide those that aren't accepted.
// This keeps their needs apart, in each function that has an accepted line or leads to one.
fn checked_again(
  program: Program,
  all: [List<Size>],
  exposed: Set<Size>,
  accepted: Set<Line>,
  take functions: List<Checked?>,
) -> List<Checked?> {
  var changed = Set<Size>()
  for circle in all {
    has_changed = circle.any(index => program.functions[index].steps.any(step => {
      (step is :call(call) and changed.has(call.function)) or accepting.is_accepted(step, accepted)
    }))

    if not has_changed { continue }
    changed.extend(circle)
    for index in circle { functions[index] = none }
    check_circle(program, circle, exposed, accepted, edit functions)
  }

  functions
}

fn runs_in(program: Program, functions: [Checked?], used: [SummaryId]) -> List<Run> {
  findings = used
    .flat_map(id => summary_of(id, functions).uncovered.filter(found => not found.is_accepted))
    .sorted_by(found => (found.function, found.step))
  behind = behind_calls(program, functions, findings).group_by(found => found.function)
  findings.chunks_by(found => found.function).flat_map(own => {
    runs.plan(program, own, behind.get(own[0].function) else [], functions)
  })
}

pub fn summary_of(id: SummaryId, functions: [Checked?]) -> read Summary {
  from functions

  functions[id.function]?.summaries.get(id.variant) else panic("a summary that's used exists")
}

// Only the summaries that some call from outside may end up in count, and not by way of an accepted
// call.
fn in_use(
  program: Program,
  functions: [Checked?],
  exposed: Set<Size>,
  accepted: Set<Line>,
) -> List<SummaryId> {
  var waiting = exposed.keys().map(function => SummaryId { function, variant: 0 })
  var seen = Set.of(waiting), found = List<SummaryId>()
  while waiting.pop() is some(id) {
    found.push(id)
    for used in summary_of(id, functions).uses {
      if accepting.is_accepted(program.functions[id.function].steps[used.step], accepted) {
        continue
      }

      if seen.add(used.summary) { waiting.push(used.summary) }
    }
  }

  found
}

// Returns the gaps in helpers that the findings at their calls stand for.
fn behind_calls(program: Program, functions: [Checked?], findings: [Finding]) -> List<Finding> {
  var waiting = copy findings, behind = List<Finding>(), seen = Set<(Size, List<Term>)>()
  while waiting.pop() is some(found) {
    :call(call) = program.functions[found.function].steps[found.step] else continue
    margin = found.callee_margin else continue
    if not seen.add((call.function, copy margin.terms)) { continue }
    callee = functions[call.function] else panic("only a summary has needs")
    for summary in callee.summaries {
      for passed in summary.passed_up {
        if passed.margin.terms != margin.terms { continue }
        behind.push(passed.gap.finding)
        waiting.push(passed.gap.finding)
      }
    }
  }

  behind
}

// Also returns the functions that are called before their turn, which only happens in a recursion.
fn helpers_first(program: Program) -> (List<Size>, Set<Size>) {
  var order = List<Size>(), recursive = Set<Size>(), is_done = Map<Size, Bool>()
  for index in 0..program.functions.size {
    visit(program, index, edit is_done, edit order, edit recursive)
  }

  (order, recursive)
}

fn visit(
  program: Program,
  index: Size,
  edit is_done: Map<Size, Bool>,
  edit order: List<Size>,
  edit recursive: Set<Size>,
) {
  if is_done.get(index) is some(done) {
    if not done { recursive.add(index) }
    return
  }

  is_done[index] = false
  for step in program.functions[index].steps {
    if step is :call(call) {
      visit(program, call.function, edit is_done, edit order, edit recursive)
    }
  }

  is_done[index] = true
  order.push(index)
}

// Groups the functions that may run each other, in any way. A group comes after those that it runs,
// and keeps its own functions in the order that they were given.
fn circles(program: Program, order: [Size]) -> List<List<Size>> {
  calls = Graph.of(program.functions, (edges, function) => {
    for step in function.steps {
      if step is :call(call) { edges.add(call.function) }
      if step is :hand_over(hand_over) { edges.add_all(hand_over.functions) }
    }
  })

  labels = calls.strongly_connected_components().labels
  order.sorted_by(index => labels[index]).chunks_by(index => labels[index]).map(own => copy own)
}

// A hand-over within a circle may have been passed before its function was checked. If that turns
// out to read elsewhere, so do all the others, since each may run it.
fn close_circle(program: Program, circle: Set<Size>, edit functions: List<Checked?>) {
  var handed_to = Set<Size>()
  for index in circle {
    for step in program.functions[index].steps {
      if step is :hand_over(hand_over) {
        handed_to.extend(hand_over.functions.filter(other => circle.has(other)))
      }
    }
  }

  if not handed_to.any(index => functions[index]?.reads_elsewhere() == true) { return }
  for index in circle {
    edit checked = functions[index] else panic("the circle has been checked")
    for edit summary in checked.summaries {
      summary.reach.add(:stray, Conditions {}, checked.symbols)
    }
  }
}

// A helper that loops from an offset that it's given can only be shown safe if the offset isn't
// negative or huge. So it gets a second summary, for the callers that can show that.
fn check_function(
  program: Program,
  index: Size,
  is_exposed: Bool,
  accepted: Set<Line>,
  done: [Checked?],
) -> Checked {
  var symbols = Symbols.new()
  plain = walk.summarize(program, index, is_exposed, [], accepted, done, edit symbols)
  var offsets = possible_offsets(symbols)
  if is_exposed or offsets.is_empty() or loose_ends(plain, symbols) == 0 {
    return Checked { symbols, summaries: [plain] }
  }

  var best = walk.summarize(program, index, false, in_range(offsets), accepted, done, edit symbols)
  if loose_ends(best, symbols) >= loose_ends(plain, symbols) {
    return Checked { symbols, summaries: [plain] }
  }

  for offset in copy offsets {
    fewer = offsets.filter(other => other != offset)
    if fewer.is_empty() { break }
    summary = walk.summarize(program, index, false, in_range(fewer), accepted, done, edit symbols)
    if loose_ends(summary, symbols) <= loose_ends(best, symbols) {
      offsets = fewer
      best = summary
    }
  }

  Checked { symbols, summaries: [best, plain] }
}

fn possible_offsets(symbols: Symbols) -> List<Symbol> {
  var offsets = List<Symbol>()
  for symbol, details in symbols.details {
    is_passed_in = details.origin is :parameter(_) | :loaded(_) and not details.is_from_record
    if is_passed_in and details.kind is :int | :int64 | :uint64 { offsets.push(symbol) }
  }

  copy offsets.first_items(max_offsets)
}

fn in_range(offsets: [Symbol]) -> List<Linear> {
  offsets.map(linear.of_symbol)
    .flat_map(offset => [offset, linear.constant(max_offset).minus(offset)])
}

// Counts the reads whose needs can't be put in terms of what the caller passes.
fn loose_ends(summary: Summary, symbols: Symbols) -> Int {
  loose = summary.needs.filter(need => not symbols.is_input(need.demand.margin))
  findings = loose.filter_map(need => copy need.culprit) + summary.uncovered
  Set.of(findings.map(found => (found.function, found.step))).size
}
