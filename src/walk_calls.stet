// A call by name, of a function in the given code or in a dependency, is followed through its
// summary.
part of walk

// Puts one call's values in place of the callee's symbols.
data Binding {
  callee: read Function,
  callee_symbols: read Symbols,
  is_across_packages: Bool,
  texts: List<Text>,
  arguments: List<Linear>,
  bound: Map<Symbol, Linear> = Map(),
}

// Whether the callee's run is the one that this run of the caller starts.
spec fn Binding.links(self, caller: World, callee: World) -> Bool {
  every symbol, value in @bound { callee.number(symbol) == caller.value(value) }
}

spec fn Binding.keeps(self, earlier: Binding) -> Bool {
  every symbol, value in earlier.bound { @bound.get(symbol) == value }
}

// The state has to be the caller's from before the call.
fn Binding.translate(edit self, sum: Linear, edit state: State, edit symbols: Symbols) -> Linear {
  claim @keeps(old self)
  claim if succeeds {
    every caller: World, callee: World {
      if @links(caller, callee) { caller.value(result) == callee.value(sum) }
    }
  }

  var total = linear.constant(sum.constant)
  for at, term in sum.terms {
    invariant @keeps(old self)
    invariant every caller: World, callee: World {
      if @links(caller, callee) {
        caller.value(total) == callee.total(sum.terms[..at]) + sum.constant
      }
    }

    if not @bound.has(term.symbol) {
      value = @value_of(term.symbol, edit state, edit symbols)
      @bound[term.symbol] = value
    }

    total = linear.combine(1, total, term.factor, @bound[term.symbol])
  }

  total
}

fn Binding.value_of(edit self, symbol: Symbol, edit state: State, edit symbols: Symbols) -> Linear {
  claim @keeps(old self)

  details = @callee_symbols.details[symbol]
  match details.origin {
    :parameter(slot) => @arguments[@callee.parameters.find(slot) else panic("it's a parameter")]
    :loaded(cell) => {
      own_cell = @cell(cell, edit state, edit symbols)
      value = memory.load(own_cell, edit state, edit symbols)
      if is_entry_value(own_cell, value, symbols)
          and @own_name(symbol) is some(name)
          and is_lasting_name(name, own_cell, symbols) {
        symbols.name(value, name)
        if @is_private(symbol) { symbols.private_names.add(name) }
      }

      value
    }
    :allocated => symbols.allocation()

    // The callee couldn't tell whether `offset + 4` wraps around, but the caller often can.
    :computed(operation) if details.is_input => {
      left = @translate(operation.left, edit state, edit symbols)
      right = @translate(operation.right, edit state, edit symbols)
      arithmetic.compute(Operation { ..operation, left, right }, edit state, edit symbols)
    }
    :computed(_) | :extreme(_) | :passes | :unknown => {
      whole =
        details.slice.map(slice => @translate(linear.of_symbol(slice), edit state, edit symbols))
      slice = if whole is some(length) { symbols.slice_behind(length) } else { none }
      limit = @callee_symbols.limits.get(symbol)
        .map(own => Limit { ..own, room: @value(own.room, :int, edit state, edit symbols) })

      var range = copy @callee_symbols.ranges[symbol]
      if limit?.last_pass() is some(last) { range.high = min(range.high, last) }
      value = symbols.add(
        Details {
          origin: :unknown,
          kind: details.kind,
          is_from_record: details.is_from_record,
          slice,
          is_stray: details.is_stray or (whole is some(length) and symbols.is_stray(length)),
        },
        range,
      )

      if limit is some(known) { symbols.limits[value.terms[0].symbol] = known }
      value
    }
  }
}

// What the callee knows as `r.buf` is `d.input.buf` to a caller that passed `&d.input` for r.
fn Binding.own_name(self, symbol: Symbol) -> Text? {
  name = try @callee_symbols.names.get(symbol)
  for index, slot in @callee.parameters {
    (inside, outside) = (@callee.slots[slot].text, @texts[index])
    if inside == "" or outside == "" { continue }
    if name == pointee(inside) { return pointee(outside) }
    if name.strip_prefix(field_prefix(inside)) is some(path) { return field_prefix(outside) + path }
  }

  none
}

fn pointee(pointer: Str) -> Text {
  if pointer.strip_prefix("&") is some(name) { name } else { "*{pointer}" }
}

// What goes before the name of a field that's behind this pointer.
fn field_prefix(pointer: Str) -> Text {
  base = pointer.trim_prefix("&")
  if base.starts_with("*") { "({base})." } else { "{base}." }
}

// Whether the caller may not use the name that it has for one of the callee's symbols.
fn Binding.is_private(self, symbol: Symbol) -> Bool {
  name = @callee_symbols.names.get(symbol) else return false
  has_private_field = name.split('.').list()[1..].any(field => not starts_in_capitals(field))
  @callee_symbols.private_names.has(name) or (@is_across_packages and has_private_field)
}

fn starts_in_capitals(name: Str) -> Bool {
  name.char_list().first() is some(first) and unicode.is_upper(first)
}

fn Binding.lengths_in(self, sum: Linear) -> List<Linear> {
  sum.terms
    .filter(term => @callee_symbols.details.get(term.symbol)?.kind == :length)
    .map(term => linear.of_symbol(term.symbol))
}

fn Binding.cell(edit self, cell: Cell, edit state: State, edit symbols: Symbols) -> Cell {
  claim @keeps(old self)

  Cell { ..cell, address: @translate(cell.address, edit state, edit symbols) }
}

// Leaves out any fact that grows too large, which is safe as it's only less to go on.
fn Binding.facts(
  edit self,
  facts: [Linear],
  edit state: State,
  edit symbols: Symbols,
) -> List<Linear> {
  claim @keeps(old self)
  claim every caller: World, callee: World {
    if @links(caller, callee) and summary.all_hold(callee, facts) {
      summary.all_hold(caller, result)
    }
  }

  var own = List<Linear>()
  for fact in facts {
    own.push(@translate(fact, edit state, edit symbols) catch _ { continue })
  }

  own
}

fn Binding.value(
  edit self,
  sum: Linear,
  kind: Kind,
  edit state: State,
  edit symbols: Symbols,
) -> Linear {
  claim @keeps(old self)

  value: Linear? = @translate(sum, edit state, edit symbols) catch _ { none }
  if value is some(known) and arithmetic.is_manageable(known) {
    known
  } else {
    symbols.unknown(kind)
  }
}

fn Walk.bind(edit self, call: Call, callee: Checked, edit state: State) -> Binding {
  from self, callee

  Binding {
    callee: @program.functions[call.function],
    callee_symbols: callee.symbols,
    is_across_packages: @program.functions[call.function].folder != @function.folder,
    texts: call.texts,
    arguments: call.arguments.map(argument => @value(argument, edit state)),
  }
}

// Puts some of a callee's margins in the caller's terms.
pub fn Walk.translated(
  edit self,
  call: Call,
  margins: [Linear],
  edit state: State,
) -> List<Linear> {
  callee = @checked[call.function] else panic("the callee has been checked")
  var binding = @bind(call, callee, edit state)
  margins.map(margin => binding.value(margin, :int, edit state, edit @symbols))
}

// Returns the paths that come back from the call.
fn Walk.call(edit self, at: Size, call: Call, take states: List<State>) -> List<State> {
  if @checked[call.function] is none {
    for edit state in states { @recurse(call, edit state) }
    return states
  }

  variant = @enter(at, call, edit states)
  var returned = List<State>()
  for edit state in states { returned.append(@returns(call, variant, edit state)) }
  returned
}

// There's no summary yet in a recursion, and then the callee has to do its own checks.
fn Walk.recurse(edit self, call: Call, edit state: State) {
  for argument in call.arguments {
    if argument is :slot(slot) and @function.slots[slot].kind is :length {
      @symbols.escape(@value(argument, edit state))
    }
  }

  @reach.add(:stray, state.conditions(@symbols), @symbols)
  memory.forget(edit state)
  for slot in call.results { _ = @set_unknown(slot, edit state) }
}

// Holds the paths to the callee's needs, and counts its reads. Returns which of its summaries
// applies.
pub fn Walk.enter(edit self, at: Size, call: Call, edit states: List<State>) -> Size {
  callee = @checked[call.function] else panic("the callee has been checked")
  variant = callee.summaries.find_where(summary => {
    states.all(state => @meets(summary.assumptions, call, callee, state))
  }) else panic("the last summary assumes nothing")

  id = SummaryId { function: call.function, variant }
  if not states.is_empty() { @uses.add(Use { step: at, summary: id }) }
  summary = callee.summaries[variant]
  if @may_skip_write(call, summary) { @note_uneven(at, :skippable_write) }
  for edit state in states {
    var binding = @bind(call, callee, edit state)
    for index, need in summary.needs {
      @check_need(at, call, need, NeedId { summary: id, index }, edit binding, edit state)
    }

    @add_reach(summary.reach, edit binding, edit state)
  }

  // Each exit multiplies the paths.
  if summary.exits.size > 1 {
    states = merge.thin(states.take(), max_paths, @function.slots, edit @symbols)
  }

  variant
}

// Whether `&&` or `||` decides what the call leaves in memory. A walk that begins inside a part has
// no path that skips that one.
fn Walk.may_skip_write(self, call: Call, summary: Summary) -> Bool {
  summary.has_skippable_write
    or (@has_met_part and call.is_in_part and summary.exits.any(exit => not exit.writes.is_empty()))
}

// Returns a path for each way in which the call can end on this one.
pub fn Walk.returns(edit self, call: Call, variant: Size, edit state: State) -> List<State> {
  callee = @checked[call.function] else panic("the callee has been checked")
  var ends = List<State>()
  for exit in callee.summaries[variant].exits {
    binding = @bind(call, callee, edit state)
    if @leave_by(exit, call, binding, copy state) is some(after) { ends.push(after) }
  }

  ends
}

fn Walk.meets(edit self, assumptions: [Linear], call: Call, callee: Checked, state: State) -> Bool {
  if assumptions.is_empty() { return true }
  var trial = copy state
  var binding = @bind(call, callee, edit trial)
  translated = binding.facts(assumptions, edit trial, edit @symbols)
  translated.size == assumptions.size and translated.all(fact => trial.implies(fact, @symbols))
}

// Counts the callee's reads, but only those that this call can get to.
fn Walk.add_reach(edit self, reach: Reach, edit binding: Binding, edit state: State) {
  for slice in binding.callee_symbols.escaped {
    if binding.callee_symbols.details[slice].origin is :parameter(_) {
      @symbols.escape(binding.translate(linear.of_symbol(slice), edit state, edit @symbols))
    }
  }

  // The report lists slices as they're first met, and those with a fixed count come first.
  in_order = reach.cases.sorted_by(case => case.distance is :varying(_))
  cases = in_order.flat_map(case => {
    @own_distances(case.distance, edit binding, edit state)
      .map(distance => (copy distance, copy case.conditions))
  })

  if cases.is_empty() { return }

  // Working out a condition mustn't change what the path knows.
  var trial = copy state, trial_binding = copy binding
  var sums = Map<List<Term>, (Linear, Range)>()
  for terms in Set.of(cases.flat_map(case => case.1.allowed.keys())) {
    sums[terms] = {
      sum = trial_binding.translate(Linear { terms }, edit trial, edit @symbols)
      (sum, Range { low: trial.lowest(sum, @symbols), high: trial.highest(sum, @symbols) })
    } catch _ {
      continue
    }
  }

  own = state.conditions(@symbols)
  for (distance, conditions) in cases {
    is_ruled_out = conditions.allowed.any((terms, ranges) => {
      sums.get(terms) is some((_, possible)) and overlap(ranges, [possible]).is_empty()
    })

    if is_ruled_out { continue }
    var both = copy own
    for terms, ranges in conditions.allowed {
      if sums.get(terms) is some((sum, _)) {
        both.narrow(sum, ranges, @symbols) catch _ {}
      }
    }

    @reach.add(distance, both, @symbols)
  }
}

fn Walk.own_distances(
  edit self,
  distance: Distance,
  edit binding: Binding,
  edit state: State,
) -> List<Distance> {
  match distance {
    :fixed(margin) => {
      own = binding.translate(margin, edit state, edit @symbols) catch _ {
        slice = binding.callee_symbols.slice_behind(margin) else return []
        return @own_distances(:varying(slice), edit binding, edit state)
      }

      distances(own, state.facts, @symbols)
    }
    :varying(slice) => {
      length = binding.translate(linear.of_symbol(slice), edit state, edit @symbols)
      reach.to_the_end(length, @symbols)
    }
    :stray => [:stray]
  }
}

fn Walk.hand_over(edit self, hand_over: HandOver, edit state: State) {
  // One that has no summary yet is in this function's circle, which check.close_circle sees to.
  reads_elsewhere = hand_over.functions.any(index => @checked[index]?.reads_elsewhere() == true)
  may_read = hand_over.functions.any(index => {
    callee = @checked[index] else return true
    callee.summaries.any(summary => not summary.reach.cases.is_empty())
  })

  var found: List<Distance> = if reads_elsewhere { [:stray] } else { [] }
  for piece in if may_read { hand_over.pieces + hand_over.others } else { hand_over.pieces } {
    length = @value(piece, edit state)
    found.append(reach.to_the_end(length, @symbols))
  }

  for distance in found { @reach.add(distance, state.conditions(@symbols), @symbols) }
}

fn Walk.may_run(self, functions: [Size], edit state: State) {
  for index in functions {
    callee = @checked[index] else return memory.forget(edit state)
    plain = callee.summaries.last() else panic("the last summary assumes nothing")
    for exit in plain.exits {
      if exit.has_forgotten { return memory.forget(edit state) }
      for write in exit.writes {
        memory.overwrite(Write { ..write, address: none }, edit state, @symbols)
      }
    }
  }
}

fn Walk.check_need(
  edit self,
  at: Size,
  call: Call,
  need: Need,
  id: NeedId,
  edit binding: Binding,
  edit state: State,
) {
  // The harm that must never happen: a call leaves no gap, though its helper can run short. A
  // run has Go's own answer for each operation, and no impossible length.
  claim if succeeds and @gaps.size == (old @gaps).size {
    every caller: World, callee: World {
      if binding.links(caller, callee)
          and facts.passes(caller, state.facts, @symbols.ranges)
          and @symbols.are_right_in(caller)
          and lengths.are_possible(caller, state.values_in(call.sizes))
          and lengths.are_possible(callee, binding.lengths_in(need.demand.margin)) {
        summary.has_enough(callee, need.conditions, need.demand.margin)
      }
    }
  }

  // A need that isn't accepted doesn't become so on its way to the caller.
  claim if succeeds and @gaps.size > (old @gaps).size {
    @gaps.last()?.finding.is_accepted == need.is_accepted
  }

  own: Linear? = binding.translate(need.demand.margin, edit state, edit @symbols) catch _ { none }
  if own is some(margin) and state.implies(margin, @symbols) { return }

  callee_limits = lengths.limits_of(binding.lengths_in(need.demand.margin))
  own_limits = binding.facts(callee_limits, edit state, edit @symbols)
  conditions = binding.facts(need.conditions, edit state, edit @symbols)
  reaching = State { facts: state.facts }.assuming(conditions, @symbols) else return
  if own is some(margin) {
    if reaching.implies(margin, @symbols) { return }
    limits = own_limits + lengths.limits_of(state.values_in(call.sizes))
    if lengths.follows(margin, limits, reaching.facts, edit @symbols) { return }
  }

  margin = own else @symbols.unknown(:int)
  var gap = @gap(at, call.site, Demand { fault: need.demand.fault, margin }, reaching)
  gap.finding.cause = need.read
  gap.finding.callee_margin = need.demand.margin
  gap.finding.is_accepted = need.is_accepted
  gap.culprit = need.culprit
  gap.callee_needs = [id]
  if call.is_in_part { gap.mark_skippable() }
  @gaps.push(gap)
}

// Returns none if this call can't end that way.
fn Walk.leave_by(
  edit self,
  exit: State,
  call: Call,
  take binding: Binding,
  take state: State,
) -> State? {
  conditions = binding.facts(exit.facts, edit state, edit @symbols)
  writes = exit.writes.map(write => {
    Write {
      ..write,
      address: write.address.map(
        address => binding.value(address, :address, edit state, edit @symbols)
      ),
    }
  })

  var values = List<(Place, Linear)>()
  for index, slot in call.results {
    kind = @function.slots[slot].kind
    result = exit.values.get(:slot(binding.callee.results[index]))
    value = result.map(sum => binding.value(sum, kind, edit state, edit @symbols))
    values.push((:slot(slot), value else @symbols.unknown(kind)))
  }

  for place, value in exit.values {
    :cell(cell) = place else continue
    own_cell = binding.cell(cell, edit state, edit @symbols)
    values.push((:cell(own_cell), binding.value(value, cell.kind, edit state, edit @symbols)))
  }

  // Everything is translated by now, so memory may change.
  var after = try state.assuming(conditions, @symbols)
  if exit.has_forgotten { memory.forget(edit after) }
  for write in take writes { memory.overwrite(write, edit after, @symbols) }
  for (place, value) in take values { after.values[place] = value }

  // A loop is fixed for this call if it was given a constant for its count.
  for _, value in binding.bound {
    if value.as_symbol() is some(symbol) and @symbols.limits.get(symbol)?.last_pass() is not none {
      after.pin(value, @symbols)
    }
  }

  after
}
