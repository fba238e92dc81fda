// Follows every path through a function, and finds the reads that the checks before them don't
// cover. trail.stet has a walk take most of its steps too, when it works out a check.
part walk_calls, walk_loops, walk_passes

import unicode
import ./accepting
import ./arithmetic
import ./bounds { Demand, Piece }
import ./check { Checked }
import ./code {
  Assign, Branch, Call, Choice, Comparison, Compute, Function, HandOver, Kind, Label, Line, Load,
  Location, Operand, Program, Read, Site, Slot, SlotId, Store,
}
import ./conditions { make_one_range, overlap }
import ./facts { Range }
import ./finding { Finding, Gap, Unevenness }
import ./integers { is_of_kind }
import ./lengths
import ./linear { Constant, Factor, Linear, Symbol, Term, World }
import ./memory { Cell, Write }
import ./merge { Relation }
import ./reach { Distance, Reach, distances }
import ./state { Place, State, symbols_in, ways }
import ./summary { Need, NeedId, Summary, SummaryId, Use }
import ./symbols { Details, Limit, Operation, Symbols, range_of_kind }

// Paths are followed one by one until there are more than this, and are then merged.
const max_paths = 8
const max_paths_in_expression = 4 * max_paths

// After each sized field, an offset has one more term, and the work grows as the cube of that.
const max_stored_terms = 8

// What a slot holds on a path that hasn't set it.
pub type Unset = unknown | parameter

pub data Walk {
  program: read Program,
  index: Size,
  function: read Function,
  checked: [Checked?],
  symbols: Symbols,
  unset_slots: Unset,
  max_terms: Int,  // A longer sum is shortened when it's stored.
  gaps: List<Gap> = [],
  reach: Reach = Reach {},
  uses: Set<Use> = Set(),
  waiting: Map<Label, List<List<State>>> = Map(),  // the paths from each jump ahead
  loop_depth: Int = 0,
  has_met_part: Bool = false,                   // It has come to a part that `&&` or `||` may skip.
  first_uneven: Map<Unevenness, Size> = Map(),  // the first step that it has met of each kind
}

pub fn summarize(
  program: Program,
  index: Size,
  is_exposed: Bool,
  assumptions: [Linear],
  accepted: Set<Line>,
  checked: [Checked?],
  edit symbols: Symbols,
) -> Summary {
  function = program.functions[index]
  var walk = Walk {
    program,
    index,
    function,
    checked,
    symbols: replace(edit symbols, Symbols.new()),
    unset_slots: :unknown,
    max_terms: max_stored_terms,
  }

  var start = State { facts: assumptions }
  for slot in function.parameters { start.values[:slot(slot)] = walk.parameter(slot) }
  ends = walk.follow(0, function.steps.size, [start])
  for cause, step in walk.first_uneven { finding.mark_uneven(edit walk.gaps, step, cause) }
  for edit gap in walk.gaps {
    if accepting.is_accepted(function.steps[gap.finding.step], accepted) {
      gap.finding.is_accepted = true
    }
  }

  symbols = take walk.symbols
  Summary {
    ..summary.summarize(function, is_exposed, assumptions, walk.gaps, ends, edit symbols),
    reach: walk.reach,
    uses: walk.uses,
    has_skippable_write: walk.first_uneven.has(:skippable_write),
  }
}

fn Walk.parameter(edit self, slot: SlotId) -> Linear {
  Slot { kind, text } = @function.slots[slot]
  value =
    @symbols.shared(Details { origin: :parameter(slot), kind, is_input: true }, range_of_kind(kind))
  @symbols.name(value, text)
  value
}

// Takes the paths that reach step `from`, and returns those that go on to step `to`.
pub fn Walk.follow(edit self, from: Size, to: Size, take states: List<State>) -> List<State> {
  var next = from
  while next < to {
    at = next
    next += 1
    match @function.steps[at] {
      :statement(_) => {}
      :skippable(_) => @has_met_part = true
      :assign(assign) => for edit state in states { @assign(assign, edit state) }
      :may_assign(assign) => states = @may_assign(assign, states)
      :compute(compute) => for edit state in states { @compute(compute, edit state) }
      :choose(choice) => states = @choose(at, choice, states)
      :unknown(slot) => for edit state in states { _ = @set_unknown(slot, edit state) }
      :release(first) => for edit state in states { state.release(first) }
      :allocate(slot) => for edit state in states {
        state.values[:slot(slot)] = @symbols.allocation()
      }
      :load(load) => for edit state in states { @load(load, edit state) }
      :store(store) => for edit state in states { @store(store, edit state) }
      :forget => for edit state in states { memory.forget(edit state) }
      :escape(slot) => for state in states {
        if state.values.get(:slot(slot)) is some(length) { @symbols.escape(length) }
      }
      :read(read) => for edit state in states { @read(at, read, edit state) }
      :call(call) => states = @call(at, call, states)
      :hand_over(hand_over) => for edit state in states { @hand_over(hand_over, edit state) }
      :may_run(functions) => for edit state in states { @may_run(functions, edit state) }
      :branch(branch) => @branch(branch, states.take())
      :fork(label) => @send(label, copy states)
      :jump(label) => @send(label, states.take())
      :label(label) => states = @arrive(label, false, states)
      :rejoin(label) => states = @arrive(label, true, states)
      :repeat(body) => {
        @repeat(next, next + body.size, states.take())
        next += body.size
      }
      :stop => states.clear()
      :restart => states = [@start_over(states)]
    }
  }

  states
}

// Returns a path that knows nothing, to stand for these and whatever they may lead to.
fn Walk.start_over(edit self, states: [State]) -> State {
  for state in states {
    for place, value in state.values {
      if place.kind(@function.slots) is :length { @symbols.escape(value) }
    }
  }

  State.unknown()
}

// Merging forgets things, so it's put off while it can be. It then seldom comes between a check and
// the reads that follow it, even if they have a `min` or a comparison among them.
fn Walk.arrive(
  edit self,
  label: Label,
  is_in_expression: Bool,
  take states: List<State>,
) -> List<State> {
  var sources = @waiting.swap_remove(label) else []
  sources.push(states)
  is_meeting = not is_in_expression and sources.count(source => not source.is_empty()) > 1
  var all = List<State>()
  for source in take sources { all.append(source) }
  merge.thin(
    all,
    if is_meeting { max_paths } else { max_paths_in_expression },
    @function.slots,
    edit @symbols,
  )
}

fn Walk.note_uneven(edit self, at: Size, cause: Unevenness) {
  if not @first_uneven.has(cause) { @first_uneven[cause] = at }
}

fn Walk.send(edit self, label: Label, take states: List<State>) {
  @waiting.get_or_insert(label, []).push(states)
}

fn Walk.assign(edit self, assign: Assign, edit state: State) {
  state.values[:slot(assign.into)] =
    @stored(assign.from, @function.slots[assign.into].kind, edit state)
}

// A path only parts in two if that would change the slot.
fn Walk.may_assign(edit self, assign: Assign, take states: List<State>) -> List<State> {
  var changed = List<State>()
  for edit state in states {
    if @value(assign.from, edit state) == @slot_value(assign.into, edit state) { continue }
    var other = copy state
    @assign(assign, edit other)
    changed.push(other)
  }

  merge.thin(states + changed, max_paths_in_expression, @function.slots, edit @symbols)
}

fn Walk.compute(edit self, compute: Compute, edit state: State) {
  operation = Operation {
    operator: compute.operator,
    left: @value(compute.left, edit state),
    right: @value(compute.right, edit state),
    kind: @function.slots[compute.into].kind,
  }

  state.values[:slot(compute.into)] = arithmetic.compute(operation, edit state, edit @symbols)
}

pub fn Walk.cell(edit self, location: Location, edit state: State) -> Cell {
  address = @value(location.base, edit state).shifted(location.offset)
  Cell { address, field: location.field, kind: location.kind, byte_order: location.byte_order }
}

pub fn Walk.load(edit self, load: Load, edit state: State) {
  cell = @cell(load.from, edit state)
  value = memory.load(cell, edit state, edit @symbols)
  text = @function.slots[load.into].text
  if is_entry_value(cell, value, @symbols) and is_lasting_name(text, cell, @symbols) {
    @symbols.name(value, text)
  }

  state.values[:slot(load.into)] = value
}

// `r.buf` only names what was in a cell at the start if r still points where it did then.
fn is_lasting_name(text: Str, cell: Cell, symbols: Symbols) -> Bool {
  if cell.is_record_data() or text.contains("[") { return false }
  [term] = cell.address.terms else return cell.address.terms.is_empty()
  pointer = symbols.names.get(term.symbol) else return false
  text == pointee(pointer) or text.starts_with(field_prefix(pointer))
}

pub fn is_entry_value(cell: Cell, value: Linear, symbols: Symbols) -> Bool {
  value.as_symbol() is some(symbol) and symbols.details[symbol].origin == :loaded(cell)
}

fn Walk.store(edit self, store: Store, edit state: State) {
  cell = @cell(store.into, edit state)
  value = @stored(store.from, store.into.kind, edit state)
  if cell.kind is :length { @symbols.escape(value) }
  memory.store(cell, value, edit state, @symbols)
}

fn Walk.branch(edit self, branch: Branch, take states: List<State>) {
  for (outcome, label) in [(true, branch.if_true), (false, branch.if_false)] {
    @send(label, @paths_where(branch.comparison, branch.left, branch.right, outcome, edit states))
  }
}

fn Walk.paths_where(
  edit self,
  comparison: Comparison,
  left: Operand,
  right: Operand,
  outcome: Bool,
  edit states: List<State>,
) -> List<State> {
  var taken = List<State>()
  for edit state in states {
    for conditions in @ways(comparison, left, right, outcome, edit state) {
      if state.assuming(conditions, @symbols) is some(next) { taken.push(next) }
    }
  }

  taken
}

fn Walk.ways(
  edit self,
  comparison: Comparison,
  left: Operand,
  right: Operand,
  outcome: Bool,
  edit state: State,
) -> List<List<Linear>> {
  (a, b) = (@value(left, edit state), @value(right, edit state))

  // `len(b) != 0` is the same as `len(b) > 0`, even after an uncovered read has shortened b.
  if comparison is :equal and not outcome {
    if b == linear.constant(0) and @is_length(left, a, state) { return ways(:less, b, a, true) }
    if a == linear.constant(0) and @is_length(right, b, state) { return ways(:less, a, b, true) }
  }

  ways(comparison, a, b, outcome)
}

fn Walk.is_length(self, operand: Operand, value: Linear, state: State) -> Bool {
  if operand is :slot(slot) and @function.slots[slot].kind is :length { return true }
  @symbols.slice_behind(value) is not none
    and state.values.any((place, own) => own == value and place.kind(@function.slots) is :length)
}

fn Walk.choose(edit self, at: Size, choice: Choice, take states: List<State>) -> List<State> {
  if not choice.is_max and not @first_uneven.has(:unseen_cap) {
    for edit state in states {
      difference = @value(choice.left, edit state).minus(@value(choice.right, edit state))
      if not @symbols.is_input(difference) { @note_uneven(at, :unseen_cap) }
    }
  }

  all = @paths_of(choice, edit states)
  if all.size <= max_paths_in_expression { return all }

  // If the two new paths were merged, a check on `min(size, 32)` wouldn't cover its next use.
  var fewer = merge.thin(states, max_paths, @function.slots, edit @symbols)
  @paths_of(choice, edit fewer)
}

fn Walk.paths_of(edit self, choice: Choice, edit states: List<State>) -> List<State> {
  var all = List<State>()
  for is_less in [true, false] {
    var taken = @paths_where(:less, choice.left, choice.right, is_less, edit states)
    from = if is_less == choice.is_max { choice.right } else { choice.left }
    for edit state in taken { @assign(Assign { into: choice.into, from }, edit state) }
    all.append(taken)
  }

  all
}

pub fn Walk.value(edit self, operand: Operand, edit state: State) -> Linear {
  match operand {
    :constant(number) => linear.constant(number)
    :slot(slot) => @slot_value(slot, edit state)
  }
}

fn Walk.stored(edit self, operand: Operand, kind: Kind, edit state: State) -> Linear {
  value = @value(operand, edit state)
  if value.terms.size <= @max_terms { value } else { state.shortened(value, kind, edit @symbols) }
}

fn Walk.slot_value(edit self, slot: SlotId, edit state: State) -> Linear {
  if state.values.get(:slot(slot)) is some(known) { return known }
  match @unset_slots {
    :unknown => @set_unknown(slot, edit state)
    :parameter => @parameter(slot)
  }
}

fn Walk.set_unknown(edit self, slot: SlotId, edit state: State) -> Linear {
  value = @symbols.unknown(@function.slots[slot].kind)
  state.values[:slot(slot)] = value
  value
}

// Nothing is learned from a read, even though the program only goes on if it succeeds. Each has to
// be covered by checks.
fn Walk.read(edit self, at: Size, read: Read, edit state: State) {
  piece = @piece(read, edit state)
  for demand in lengths.failing_demands(piece, state.values_in(read.sizes), state, edit @symbols) {
    var gap = @gap(at, read.site, demand, state)
    if read.is_in_part { gap.mark_skippable() }
    @gaps.push(gap)
  }

  for demand in piece.demands() {
    for distance in distances(demand.margin, state.facts, @symbols) {
      @reach.add(distance, state.conditions(@symbols), @symbols)
    }
  }

  state.values[:slot(read.into)] = piece.length()
}

pub fn Walk.piece(edit self, read: Read, edit state: State) -> Piece {
  Piece {
    slice_length: @value(read.length, edit state),
    from: @value(read.from, edit state),
    to: read.to.map(to => @value(to, edit state)),
  }
}

fn Walk.gap(self, at: Size, site: Site, demand: Demand, state: State) -> Gap {
  finding = Finding {
    function: @index,
    step: at,
    site,
    fault: demand.fault,
    shortfall: -state.lowest(demand.margin, @symbols),
    is_sized_by_record: @symbols.is_from_record(demand.margin),
  }

  Gap { finding, margin: demand.margin, facts: state.facts }
}
