// Works out the check for a run. The run is followed again from its first statement with nothing
// known, so that what its reads need comes out in terms of the variables that are there.
import ./check { Checked }
import ./code { Call, Choice, Load, Program, Statement, Step }
import ./extremes { Extreme }
import ./finding { Finding }
import ./guard { Guard, Hidden, Remedy }
import ./huge
import ./linear { Linear }
import ./runs { Faults, Fix, Run }
import ./state { State }
import ./symbols { Symbols }
import ./walk { Walk, is_entry_value }

// A walk from where a check goes. One statement may have many runs, with parts between them, and
// each goes on from where the last one stopped.
pub type Trail {
  walk: Walk,
  start: Statement,
  next: Size,
  end: Size,  // No run goes on to this step.
  hidden: Hidden,
  is_at_start: Bool = true,  // Nothing has changed since then, so any expression can be a name.
  states: List<State> = [State {}],
  earlier: Guard = Guard {},  // for the reads that it has passed, outside the latest run
}

// The check goes at step `first`. It can only use the variables that are there, so each of those is
// like a parameter, and no sum is shortened to a symbol that has no name.
pub fn Trail.new(program: Program, index: Size, checked: [Checked?], first: Size) -> Trail {
  from program, checked

  function = program.functions[index]
  (start, end) = match function.steps[first] {
    :statement(start) => (start, function.steps.size)
    :skippable(part) => (part.start, part.end)
    else => panic("a check goes at a statement or a part")
  }

  walk = Walk {
    program,
    index,
    function,
    checked,
    symbols: Symbols.new(),
    unset_slots: :parameter,
    max_terms: Int.max_value(),
  }

  Trail { walk, start, next: first + 1, end, hidden: Hidden { built_in: start.hidden } }
}

// The run has at least the first read.
pub fn Trail.longest_run(edit self, reads: [Faults], unchecked: Map<Size, List<Finding>>) -> Run {
  var guard = Guard {}, count = 0
  while @next < @end and count < reads.size {
    step = @walk.function.steps[@next]
    if ends_run(step, reads[count].worst.step) { break }
    if step is :call(call) { @hidden.values.extend(call.hidden) }
    if @next == reads[count].worst.step {
      guard = @extended(guard, reads[count].all) else break
      count += 1
    } else if unchecked.get(@next) is some(others) {
      @pass(others)
    }

    @advance()
  }

  findings = reads[..max(count, 1)].map(faults => copy faults.worst)
  remedy: Remedy = if count == 0 { :split_statement } else { @remedy(guard) }
  Run { findings, fixes: [Fix { start: @start, remedy }] }
}

// Whether a check from before this step would be wrong for the next uncovered read, which may not
// be made just once after it.
fn ends_run(step: Step, next_read: Size) -> Bool {
  match step {
    :statement(next) => next.follows_branch
    :skippable(part) => next_read < part.end
    :repeat(_) | :restart => true
    else => false
  }
}

// Notes a read that's in another run, in case this one's check has to make it too.
fn Trail.pass(edit self, findings: [Finding]) {
  if not @is_at_start { return }
  if @extended(@earlier, findings) is some(wider) and not wider.is_hopeless() { @earlier = wider }
}

// Takes the next step as the walk would, unless a check needs something else of it.
fn Trail.advance(edit self) {
  at = @next
  step = @walk.function.steps[at]
  match step {
    :choose(choice) => for edit state in @states { choose(choice, edit @walk, edit state) }
    :load(load) if @is_at_start => for edit state in @states {
      load_by_name(load, edit @walk, edit state)
    }
    :call(call) => @call(at, call)
    else => @states = @walk.follow(at, at + 1, @states.take())
  }

  @next += 1

  // A check can only read the record where the statement would have read the same bytes.
  has_moved_on = step is :statement(_) | :branch(_) | :fork(_)
    or @states.any(state => not state.writes.is_empty())
  if has_moved_on { @is_at_start = false }
}

// One check has to do for both outcomes of a `min` or a `max`, so the path doesn't split.
fn choose(choice: Choice, edit walk: Walk, edit state: State) {
  extreme = Extreme {
    is_max: choice.is_max,
    left: walk.value(choice.left, edit state),
    right: walk.value(choice.right, edit state),
    is_written: choice.is_written,
  }

  state.values[:slot(choice.into)] =
    extreme.value(walk.function.slots[choice.into].kind, edit state, edit walk.symbols)
}

// The check would load the same value by the same words, even if they're `b[at]`.
fn load_by_name(load: Load, edit walk: Walk, edit state: State) {
  cell = walk.cell(load.from, edit state)
  walk.load(load, edit state)
  value = state.values[:slot(load.into)]
  if is_entry_value(cell, value, walk.symbols) {
    walk.symbols.name(value, walk.function.slots[load.into].text)
  }
}

fn Trail.call(edit self, at: Size, call: Call) {
  var callers = @states.take()
  variant = @walk.enter(at, call, edit callers)
  for edit state in callers {
    var ends = @walk.returns(call, variant, edit state)
    unite_capped_results(call, edit @walk, edit ends)
    @states.append(ends)
  }
}

// A check mustn't ask for both a size and the cap that a helper puts on it.
fn unite_capped_results(call: Call, edit walk: Walk, edit ends: List<State>) {
  for slot in call.results {
    kind = walk.function.slots[slot].kind
    if kind is :flag | :address | :length { continue }
    values = ends.map(end => copy end.values[:slot(slot)])
    capped = extremes.of_results(ends, values, kind, edit walk.symbols) else continue
    for edit end in ends { end.values[:slot(slot)] = capped }
  }
}

// A check that reads a size from the record has to protect that read too, whichever run it's in.
fn Trail.remedy(edit self, guard: Guard) -> Remedy {
  symbols = @walk.symbols
  @hidden.values.extend(symbols.private_names.keys())
  if guard.may_overflow { @earlier.may_overflow = true }
  is_added = not guard.is_hopeless() and @earlier.add(guard.margins, false, symbols)
  reads_record = guard.margins.any(margin => symbols.is_from_record(margin))
  (if is_added and reads_record { @earlier } else { guard }).remedy(@hidden, symbols)
}

// Returns a guard that protects one more read, or none if its needs can't be written at the start.
fn Trail.extended(edit self, guard: Guard, findings: [Finding]) -> Guard? {
  var wider = copy guard
  if not @cover_paths(findings, edit wider) { return none }

  // A read that no length would help is a run by itself, so that it doesn't spoil the others'
  // check.
  if not guard.is_empty() and (wider.is_hopeless() or guard.is_hopeless()) { return none }
  wider
}

// Adds what a read needs on each path. Returns false if one check can't do for them all.
fn Trail.cover_paths(edit self, findings: [Finding], edit guard: Guard) -> Bool {
  has_several_paths = @states.size != 1
  is_huge = findings.any(found => found.shortfall > huge.shortfall)
  var dead_ends = List<State>(), by_path = Set<List<Linear>>()
  for edit state in @states {
    margins = margins_of(findings, edit @walk, edit state)
    if has_several_paths and margins.always_fail(@walk.symbols) {
      dead_ends.push(State { facts: state.facts })
      continue
    }

    // One check for all the paths would ask for the bytes that a skipped call would have dropped.
    by_path.add(margins.failed)
    if by_path.size > 1 and @walk.first_uneven.has(:skippable_write) { return false }
    if not margins.add_to(edit guard, is_huge, has_several_paths, @walk.symbols) { return false }
  }

  // A path that always fails, as when a helper returns nil, has to be one that the check rules out.
  dead_ends.all(state => state.assuming(guard.margins, @walk.symbols) is none)
}

// What a read or a call needs on one path.
data Margins {
  failed: List<Linear>,  // those that its findings are about
  all: List<Linear>,
}

fn margins_of(findings: [Finding], edit walk: Walk, edit state: State) -> Margins {
  match walk.function.steps[findings[0].step] {
    :read(read) => {
      demands = walk.piece(read, edit state).demands()
      failed = demands.filter(demand => findings.any(found => found.fault == demand.fault))
      Margins {
        failed: failed.map(demand => copy demand.margin),
        all: demands.map(demand => copy demand.margin),
      }
    }
    :call(call) => {
      callee = walk.checked[call.function] else panic("only a summary has needs")
      failed = findings.filter_map(found => copy found.callee_margin)
      own = walk.translated(call, failed + always_needed(callee), edit state)
      Margins { failed: own[..failed.size], all: own[failed.size..] }
    }
    else => panic("only reads and calls have findings")
  }
}

// Returns the margins of a helper's plain needs, without what `&&` or `||` may skip.
fn always_needed(callee: Checked) -> List<Linear> {
  plain = callee.summaries[0].needs.filter(need => need.culprit is none and not need.is_accepted)
  plain.filter_map(need => {
    shares = callee.shares.get(need.demand.margin) else return need.demand.margin
    shares.always
  })
}

fn Margins.always_fail(self, symbols: Symbols) -> Bool {
  @failed.any(margin => symbols.range_of(margin).high < 0)
}

// Returns false if they can't be written at the start.
fn Margins.add_to(
  self,
  edit guard: Guard,
  is_huge: Bool,
  has_several_paths: Bool,
  symbols: Symbols,
) -> Bool {
  // If the bounds may have wrapped around, so may those that seem to be covered.
  has_wrapped = is_huge and (@all + @failed).any(margin => symbols.unwrapped(margin) != margin)
  margins = if has_wrapped { @all + @failed } else { @failed }
  sums = margins.map(margin => symbols.unwrapped(margin))
  plain = sums.flat_map(sum => extremes.spelled_out(sum, symbols))

  // Where a helper may return in several ways, a margin can have a number that only it had checked.
  // A number may also be huge once it's out of the `min` that had capped it.
  may_overflow = is_huge or has_several_paths or plain != sums
  if not guard.add(plain, may_overflow, symbols) { return false }
  not has_wrapped or guard.rule_out_wrapping(margins, symbols)
}
