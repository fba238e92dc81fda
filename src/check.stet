// Checks a whole program, helpers first, so that each one's needs are known at its calls.
import ./code { Program }
import ./finding { Finding }
import ./linear { Linear, Symbol }
import ./summary { Summary, SummaryId }
import ./symbols { Symbols }
import ./walk { Run }

// Far more than any length, and small enough that arithmetic on it doesn't wrap around.
const max_offset = 1 << 50

// Each of these costs another walk through the function.
const max_offsets = 8

// A call uses the first summary whose assumptions it meets. The last has none.
pub data Checked { symbols: Symbols, summaries: List<Summary> }

pub data Results { functions: List<Checked?>, runs: List<Run> }

pub fn check(program: Program) -> Results {
  var functions = List.filled<Checked?>(program.functions.size, none)
  var used = List<SummaryId>()
  (order, recursive) = helpers_first(program)
  for index in order {
    is_exposed = program.functions[index].is_exposed or recursive.has(index)
    checked = check_function(program, index, is_exposed, functions)
    functions[index] = checked
    if is_exposed { used.push(SummaryId { function: index, variant: 0 }) }
  }

  findings = uncovered_in(functions, used).sorted_by(found => (found.function, found.step))
  runs = findings
    .chunks_by(found => found.function)
    .flat_map(own => walk.runs(program, own[0].function, own, functions))
  Results { functions, runs }
}

// Only the summaries that some call from outside may end up in count.
fn uncovered_in(functions: [Checked?], take waiting: List<SummaryId>) -> List<Finding> {
  var seen = Set.of(waiting), findings = List<Finding>()
  while waiting.pop() is some(id) {
    summary =
      functions[id.function]?.summaries.get(id.variant) else panic("a summary that's used exists")
    findings.extend(summary.uncovered)
    for used in summary.uses {
      if seen.add(used) { waiting.push(used) }
    }
  }

  findings
}

// Also returns the functions that are called before their turn, which only happens in a recursion.
fn helpers_first(program: Program) -> (List<Size>, Set<Size>) {
  var order = List<Size>(), recursive = Set<Size>(), is_done = Map<Size, Bool>()
  for index in 0..program.functions.size {
    visit(program, index, edit is_done, edit order, edit recursive)
  }

  (order, recursive)
}

fn visit(
  program: Program,
  index: Size,
  edit is_done: Map<Size, Bool>,
  edit order: List<Size>,
  edit recursive: Set<Size>,
) {
  if is_done.get(index) is some(done) {
    if not done { recursive.add(index) }
    return
  }

  is_done[index] = false
  for step in program.functions[index].steps {
    if step is :call(call) {
      visit(program, call.function, edit is_done, edit order, edit recursive)
    }
  }

  is_done[index] = true
  order.push(index)
}

// A helper that loops from an offset that it's given can only be shown safe if the offset isn't
// negative or huge. So it gets a second summary, for the callers that can show that.
fn check_function(program: Program, index: Size, is_exposed: Bool, done: [Checked?]) -> Checked {
  var symbols = Symbols.new()
  plain = walk.summarize(program, index, is_exposed, [], done, edit symbols)
  var offsets = possible_offsets(symbols)
  if is_exposed or offsets.is_empty() or loose_ends(plain, symbols) == 0 {
    return Checked { symbols, summaries: [plain] }
  }

  var best = walk.summarize(program, index, false, in_range(offsets), done, edit symbols)
  if loose_ends(best, symbols) >= loose_ends(plain, symbols) {
    return Checked { symbols, summaries: [plain] }
  }

  for offset in copy offsets {
    fewer = offsets.filter(other => other != offset)
    if fewer.is_empty() { break }
    summary = walk.summarize(program, index, false, in_range(fewer), done, edit symbols)
    if loose_ends(summary, symbols) <= loose_ends(best, symbols) {
      offsets = fewer
      best = summary
    }
  }

  Checked { symbols, summaries: [best, plain] }
}

fn possible_offsets(symbols: Symbols) -> List<Symbol> {
  var offsets = List<Symbol>()
  for symbol, details in symbols.details {
    is_given = details.origin is :parameter(_) | :loaded(_) and not details.is_from_record
    if is_given and details.kind is :int | :int64 | :uint64 { offsets.push(symbol) }
  }

  copy offsets.first_items(max_offsets)
}

fn in_range(offsets: [Symbol]) -> List<Linear> {
  offsets.map(linear.of_symbol)
    .flat_map(offset => [offset, linear.constant(max_offset).minus(offset)])
}

// Counts the reads whose needs can't be put in terms of what the caller passes.
fn loose_ends(summary: Summary, symbols: Symbols) -> Int {
  loose = summary.needs.filter(need => not symbols.is_input(need.demand.margin))
  findings = loose.filter_map(need => copy need.culprit) + summary.uncovered
  Set.of(findings.map(found => (found.function, found.step))).size
}
