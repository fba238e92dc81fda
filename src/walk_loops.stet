// A loop is followed from one state that stands for the start of every pass. That state begins as
// a hopeful guess, and is weakened until following the body from it leads back to it.
part of walk

// Each level multiplies the work. Inside deeper loops than this, only their own checks count.
const max_loop_depth = 4

// No program runs long enough to pass this, so a loop's counter doesn't wrap around.
const max_passes = 1 << 56

// A fixed loop whose step the caller chooses is followed pass by pass, if it has no more than this.
const max_written_out = 16

// How often a bound may be lowered before it's given up.
const max_retreats = 2

// How a place's value changes from one pass to the next.
type Drift = fixed | by_steps(Factor) | free

data Bound { low: Constant, retreats: Int = 0 }

fn Bound.is_kept(self, relation: Relation) -> Bool {
  @retreats <= max_retreats and not merge.is_pointless(relation, @low)
}

data Guess {
  drifts: Map<Place, Drift>,
  bounds: Map<Relation, Bound> = Map(),
  last_pass: Constant? = none,  // No path comes back from this pass. The first is 0.
}

// What a walk had found at some point, so that it can go back and try again.
data Mark { gap_count: Size, reach: Reach }

fn Walk.mark(self) -> Mark { Mark { gap_count: @gaps.size, reach: @reach } }

fn Walk.rewind(edit self, mark: Mark) {
  @gaps.truncate(mark.gap_count)
  @reach = mark.reach
  @waiting.clear()
}

// Follows the loop whose body is the steps `from..to`. Its paths only leave by jumps.
fn Walk.repeat(edit self, from: Size, to: Size, take states: List<State>) {
  if states.is_empty() { return }
  if @loop_depth == max_loop_depth {
    _ = @follow(from, to, [@start_over(states)])
    return
  }

  outside = replace(edit @waiting, Map())
  before = @mark()
  @loop_depth += 1

  entry = merge.join(states, @function.slots, edit @symbols)
  limit = @follow_passes(from, to, entry)
  if @loop_depth == 1 and limit is some(known) and @is_worth_parting(states, entry, known) {
    @rewind(before)
    for state in take states {
      earlier = replace(edit @waiting, Map())
      _ = @follow_passes(from, to, state)
      @add_waiting(earlier)
    }
  }

  @loop_depth -= 1
  @add_waiting(outside)
}

// Puts paths that were set aside ahead of those that are waiting now.
fn Walk.add_waiting(edit self, take earlier: Map<Label, List<List<State>>>) {
  for (label, leaving) in replace(edit @waiting, Map()).into_list() {
    earlier.get_or_insert(label, []).append(leaving)
  }

  @waiting = earlier
}

// Whether the loop is fixed on each path, and merging them blurred their offsets or their versions.
// It isn't worth the time if their offsets weren't known to begin with.
fn Walk.is_worth_parting(self, states: [State], entry: State, limit: Limit) -> Bool {
  if states.size == 1 or states.size > max_paths { return false }

  var numbers = Set<Symbol>()
  for place, merged in entry.values {
    values = states.filter_map(state => copy state.values.get(place))
    if values.all(value => value.terms.is_empty()) {
      numbers.extend(merged.terms.map(term => term.symbol))
    }

    kind = place.kind(@function.slots)
    may_be_offset = kind is :length or (kind is :int and not @symbols.is_from_record(merged))
    if may_be_offset and not values.all(value => @symbols.is_setting(value.minus(values[0]))) {
      return false
    }
  }

  if not limit.room.terms.all(term => numbers.has(term.symbol)) { return false }
  settings = states.map(state => state.conditions(@symbols).only(sum => @symbols.is_setting(sum)))
  merge.differ_in_position(states, @function.slots) or not make_one_range(settings, @symbols)
}

// Nothing may be waiting at first. Returns a limit on the passes, if it finds one.
fn Walk.follow_passes(edit self, from: Size, to: Size, first: State) -> Limit? {
  before = @mark()
  var entry = first
  var returns = @follow(from, to, [entry])
  if returns.is_empty() { return Limit { step: 1, room: linear.constant(0) } }
  for state in returns { memory.add_cells_of(state, edit entry, edit @symbols) }
  for state in returns { entry.add_writes_of(state) }
  for edit state in returns { memory.add_cells_of(entry, edit state, edit @symbols) }

  var guess = Guess { drifts: first_drifts(entry, returns) }
  :repeat(body) = @function.steps[from - 1] else panic("a loop's body follows it")
  has_chosen_steps = not body.has_addressed_variable and @has_chosen_steps(guess, entry, returns)
  var has_new_drifts = true, has_guessed_last = false
  loop {
    if has_new_drifts { @add_bounds(edit guess, entry, returns) }
    @rewind(before)

    passes = @symbols.add(
      Details { origin: :passes, kind: :int },
      Range { low: 0, high: guess.last_pass.map(last => last + 1) else max_passes },
    )

    start = @start_of_pass(guess, passes, entry, returns)
    returns = @follow(from, to, [start])
    if not has_guessed_last and @likely_last_pass(passes, returns) is some(last) {
      guess.last_pass = last
      has_guessed_last = true
      has_new_drifts = false
      continue
    }

    verdict = guess.weaken(start, passes, returns, edit entry, @symbols)
    has_new_drifts = verdict is :wrong_drifts
    if verdict is not :right { continue }
    @note_other_slices(start, returns)
    last = guess.last_pass else {
      limit = try @limit_from_before(passes, entry, returns)
      @symbols.limits[passes.terms[0].symbol] = limit
      return limit
    }

    if has_chosen_steps and last <= max_written_out and @loop_depth <= 2 {
      @rewind(before)
      var states: List<State> = [first]
      for _ in 0..=Int(last) { states = @follow(from, to, states) }
    } else {
      @pin_passes(passes, last)
    }

    return Limit { step: 1, room: linear.constant(last) }
  }
}

// Guesses that every pass does what the first one did.
fn first_drifts(entry: State, returns: [State]) -> Map<Place, Drift> {
  var drifts = Map<Place, Drift>()
  for place, before in entry.values {
    if not returns.all(state => state.values.has(place)) { continue }
    steps = returns.map(state => step_between(before, state.values[place]))
    drifts[place] = match steps.first() {
      some(some(step)) if steps.all(other => other == step) => if step == 0 {
        :fixed
      } else {
        :by_steps(step)
      }
      else => :free
    }
  }

  drifts
}

fn step_between(before: Linear, after: Linear) -> Factor? {
  claim if result is some(step) {
    every world: World { world.value(after) == world.value(before) + step }
  }

  if before.terms != after.terms { return none }
  step = after.constant - before.constant
  if step.abs() <= arithmetic.max_factor { Factor(step) } else { none }
}

// Guesses that what holds on entry, such as `len(b) - offset >= 0`, holds on every pass.
fn Walk.add_bounds(self, edit guess: Guess, entry: State, returns: [State]) {
  claim if succeeds {
    every world: World {
      if facts.passes(world, entry.facts, @symbols.ranges)
          and (old guess).has_bounds_in(world, entry) {
        guess.has_bounds_in(world, entry)
      }
    }
  }

  places = guess.drifts.keys()
  changed = places.filter(place => guess.drifts[place] is not :fixed)
  for relation in merge.relations(changed, places, returns, @function.slots) {
    if guess.bounds.has(relation) or guess.is_falling(relation) { continue }
    guess.bounds[relation] = Bound { low: entry.lowest(relation.value_in(entry), @symbols) }
  }
}

// A number that takes even steps down has no bound of its own, so trying one would waste passes.
fn Guess.is_falling(self, relation: Relation) -> Bool {
  match (relation.plus, relation.minus) {
    (some(place), none) => @drifts[place] is :by_steps(step) and step < 0
    (none, some(place)) => @drifts[place] is :by_steps(step) and step > 0
    else => false
  }
}

fn Walk.start_of_pass(
  edit self,
  guess: Guess,
  passes: Linear,
  entry: State,
  returns: [State],
) -> State {
  var start = State { ..entry, values: Map() }
  for place, drift in guess.drifts {
    kind = place.kind(@function.slots)
    first = entry.values[place]
    start.values[place] = match drift {
      :fixed => first
      :by_steps(step) => first.plus(passes.times(step))
      :free =>
        @symbols.one_of([first] + returns.filter_map(state => copy state.values.get(place)), kind)
    }
  }

  guess.teach(passes, @function.slots, edit start, @symbols)
  start
}

// Whether a run keeps the bounds that the guess still has.
spec fn Guess.has_bounds_in(self, world: World, state: State) -> Bool {
  every relation, bound in @bounds {
    if bound.is_kept(relation) { relation.number_in(world, state) >= bound.low }
  }
}

fn Guess.teach(self, passes: Linear, slots: [Slot], edit start: State, symbols: Symbols) {
  // A pass knows no more than what held before the loop, the guess, and the ranges of Go's types.
  claim if succeeds {
    every world: World {
      if facts.passes(world, old start.facts, symbols.ranges)
          and @has_bounds_in(world, old start)
          and (if @last_pass is some(last) { world.value(passes) <= last })
          and are_typed(world, old start.values, slots) {
        facts.passes(world, start.facts, symbols.ranges)
      }
    }
  }

  for place, drift in @drifts {
    invariant identical(start.values, old start.values)

    if drift is :by_steps(_) {
      start.learn_within(copy start.values[place], range_of_kind(place.kind(slots)), symbols)
    }
  }

  var lows = Map<Relation, Constant>()
  for relation, bound in @bounds {
    invariant every world: World {
      if @has_bounds_in(world, old start) { merge.are_bounds(world, lows, start) }
    }

    if bound.is_kept(relation) { lows[relation] = bound.low }
  }

  merge.learn_bounds(lows, edit start, symbols)

  // This comes last, as summary.for_all_passes goes by the latest fact. The symbol's range is one
  // wider, or the fact would be dropped for adding nothing.
  if @last_pass is some(last) { start.facts.push(linear.constant(last).minus(passes)) }
}

spec fn are_typed(world: World, values: Map<Place, Linear>, slots: [Slot]) -> Bool {
  every place, value in values {
    match place {
      :slot(id) => if slots.get(id) is some(slot) { is_of_kind(world.value(value), slot.kind) }
      :cell(cell) => is_of_kind(world.value(value), cell.kind)
    }
  }
}

// The next pass may begin with a different slice in some place than any that was tried.
fn Walk.note_other_slices(edit self, start: State, returns: [State]) {
  for state in returns {
    for place, before in start.values {
      if place.kind(@function.slots) is not :length { continue }
      after = state.values.get(place) else continue
      is_other =
        @symbols.slice_behind(after) is some(slice) and @symbols.slice_behind(before) != slice
      if is_other { @symbols.escape(after) }
      if (is_other or @symbols.is_stray(after)) and not @symbols.is_stray(before) {
        @reach.add(:stray, state.conditions(@symbols), @symbols)
      }
    }
  }
}

type Verdict = right | wrong_drifts | wrong

// Holds the guess up to the paths that come back from a pass, and gives up what they break.
fn Guess.weaken(
  edit self,
  start: State,
  passes: Linear,
  ends: [State],
  edit entry: State,
  symbols: Symbols,
) -> Verdict {
  // The harm that must never happen: what one pass can undo is trusted in the next.
  claim if succeeds and result is :right {
    every world: World {
      every end in ends {
        if facts.passes(world, end.facts, symbols.ranges) {
          (old entry).has_writes_of(end)
            and (old self).has_bounds_in(world, end)
            and (if old @last_pass is some(last) { world.value(passes) < last })
            and every place, drift in old @drifts { has_drifted(world, place, drift, start, end) }
        }
      }
    }
  }

  has_new_drifts = @weaken_drifts(start, ends)
  has_new_bounds = not has_new_drifts and @weaken_bounds(ends, symbols)
  has_no_last = @weaken_last_pass(passes, ends, symbols)
  has_new_writes = ends.any(end => not entry.has_writes_of(end))
  for end in ends { entry.add_writes_of(end) }
  if has_new_drifts { return :wrong_drifts }
  if has_new_bounds or has_no_last or has_new_writes { :wrong } else { :right }
}

// Whether a pass from `start` to `end` has moved the place as its drift says.
spec fn has_drifted(world: World, place: Place, drift: Drift, start: State, end: State) -> Bool {
  if drift is :free { return true }
  before = start.values.get(place) else return false
  after = end.values.get(place) else return false
  world.value(after) - world.value(before) == if drift is :by_steps(step) { step } else { 0 }
}

fn Drift.is_right(self, place: Place, start: State, ends: [State]) -> Bool {
  claim if result {
    every world: World {
      every end in ends { has_drifted(world, place, self, start, end) }
    }
  }

  step = match self {
    :fixed => 0
    :by_steps(step) => step
    :free => return true
  }

  ends.all(end => step_between(start.values[place], end.values[place]) == step)
}

// Returns whether any drift was wrong.
fn Guess.weaken_drifts(edit self, start: State, ends: [State]) -> Bool {
  claim @last_pass == old @last_pass
  claim if not result { @drifts == old @drifts and identical(@bounds, old @bounds) }
  claim every world: World {
    every place, drift in @drifts {
      every end in ends { has_drifted(world, place, drift, start, end) }
    }
  }

  before = copy @drifts
  @drifts.retain((place, _) => ends.all(state => state.values.has(place)))
  for place, edit drift in @drifts {
    if not drift.is_right(place, start, ends) { drift = :free }
  }

  if @drifts == before { return false }
  drifts = @drifts
  @bounds.retain((relation, _) => relation.places().all(place => drifts.has(place)))
  true
}

// Returns whether any bound was wrong. A bound tries zero before anything lower, since "the offset
// is inside the slice" is the usual thing that a loop keeps true.
fn Guess.weaken_bounds(edit self, ends: [State], symbols: Symbols) -> Bool {
  claim @last_pass == old @last_pass
  claim if succeeds and not result {
    every world: World {
      every end in ends {
        if facts.passes(world, end.facts, symbols.ranges) { (old self).has_bounds_in(world, end) }
      }
    }
  }

  // What held on entry still does.
  claim every world: World, entry: State {
    if (old self).has_bounds_in(world, entry) { @has_bounds_in(world, entry) }
  }

  var has_changed = false
  for relation, edit bound in @bounds {
    if not bound.is_kept(relation) { continue }
    low = relation.lowest_in(ends, symbols)
    if low >= bound.low { continue }
    bound = Bound { low: min(low, 0), retreats: bound.retreats + 1 }
    has_changed = true
  }

  has_changed
}
