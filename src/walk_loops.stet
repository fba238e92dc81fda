// A loop is followed from one state that stands for the start of every pass. That state begins as
// a hopeful guess, and is weakened until following the body from it leads back to it.
part of walk

// Each level multiplies the work. Inside deeper loops than this, only their own checks count.
const max_loop_depth = 4

// No program runs long enough to pass this, so a loop's counter doesn't wrap around.
const max_passes = 1 << 56

// How often a bound may be lowered before it's given up.
const max_retreats = 2

// How a place's value changes from one pass to the next.
type Drift = fixed | by_steps(Factor) | free

data Bound { low: Constant, retreats: Int = 0 }

fn Bound.is_kept(self, relation: Relation) -> Bool {
  @retreats <= max_retreats and not merge.is_pointless(relation, @low)
}

data Guess { drifts: Map<Place, Drift>, bounds: Map<Relation, Bound> = Map() }

// Follows the loop whose body is the steps `from..to`. Its paths only leave by jumps.
fn Walk.repeat(edit self, from: Size, to: Size, take states: List<State>) {
  if states.is_empty() { return }
  if @loop_depth == max_loop_depth {
    _ = @follow(from, to, [State.unknown()])
    return
  }

  var entry = merge.join(states, @function.slots, edit @symbols)
  var outside = replace(edit @waiting, Map())
  gap_count = @gaps.size
  reach = copy @reach
  @loop_depth += 1

  var returns = @follow(from, to, [entry])
  for state in returns { memory.add_cells_of(state, edit entry, edit @symbols) }
  for state in returns { entry.add_writes_of(state) }
  for edit state in returns { memory.add_cells_of(entry, edit state, edit @symbols) }

  var guess = Guess { drifts: first_drifts(entry, returns) }
  var has_new_drifts = true, is_settled = returns.is_empty()
  while not is_settled {
    if has_new_drifts { @add_bounds(edit guess, entry, returns) }
    @gaps.truncate(gap_count)
    @reach = copy reach
    @waiting.clear()

    start = @start_of_pass(guess, entry, returns)
    returns = @follow(from, to, [start])
    has_new_drifts = guess.weaken_drifts(start, returns)
    is_settled = not has_new_drifts and not guess.weaken_bounds(returns, @symbols)
    for state in returns {
      if entry.add_writes_of(state) { is_settled = false }
    }
  }

  @loop_depth -= 1
  for (label, leaving) in replace(edit @waiting, Map()).into_list() {
    outside.get_or_insert(label, []).append(leaving)
  }

  @waiting = outside
}

// Guesses that every pass does what the first one did.
fn first_drifts(entry: State, returns: [State]) -> Map<Place, Drift> {
  var drifts = Map<Place, Drift>()
  for place, before in entry.values {
    if not returns.all(state => state.values.has(place)) { continue }
    steps = returns.map(state => step_between(before, state.values[place]))
    drifts[place] = match steps.first() {
      some(some(step)) if steps.all(other => other == step) => if step == 0 {
        :fixed
      } else {
        :by_steps(step)
      }
      else => :free
    }
  }

  drifts
}

fn step_between(before: Linear, after: Linear) -> Factor? {
  if before.terms != after.terms { return none }
  step = after.constant - before.constant
  if step.abs() <= arithmetic.max_factor { Factor(step) } else { none }
}

// Guesses that what holds on entry, such as `len(b) - offset >= 0`, holds on every pass.
fn Walk.add_bounds(self, edit guess: Guess, entry: State, returns: [State]) {
  places = guess.drifts.keys()
  changed = places.filter(place => guess.drifts[place] is not :fixed)
  for relation in merge.relations(changed, places, returns, @function.slots) {
    if guess.bounds.has(relation) or guess.is_falling(relation) { continue }
    guess.bounds[relation] = Bound { low: entry.lowest(relation.value_in(entry), @symbols) }
  }
}

// A number that takes even steps down has no bound of its own, so trying one would waste passes.
fn Guess.is_falling(self, relation: Relation) -> Bool {
  match (relation.plus, relation.minus) {
    (some(place), none) => @drifts[place] is :by_steps(step) and step < 0
    (none, some(place)) => @drifts[place] is :by_steps(step) and step > 0
    else => false
  }
}

fn Walk.start_of_pass(edit self, guess: Guess, entry: State, returns: [State]) -> State {
  var start = State { ..entry, values: Map() }
  passes = @symbols.add(Details { origin: :passes, kind: :int }, Range { low: 0, high: max_passes })
  for place, drift in guess.drifts {
    kind = place.kind(@function.slots)
    first = entry.values[place]
    start.values[place] = match drift {
      :fixed => first
      :by_steps(step) => first.plus(passes.times(step))
      :free =>
        @symbols.one_of([first] + returns.filter_map(state => copy state.values.get(place)), kind)
    }

    if drift is :by_steps(_) {
      start.learn_within(copy start.values[place], range_of_kind(kind), @symbols)
    }
  }

  var lows = Map<Relation, Constant>()
  for relation, bound in guess.bounds {
    if bound.is_kept(relation) { lows[relation] = bound.low }
  }

  merge.learn_bounds(lows, edit start, @symbols)
  start
}

// Returns whether any drift was wrong.
fn Guess.weaken_drifts(edit self, start: State, returns: [State]) -> Bool {
  before = copy @drifts
  @drifts.retain((place, _) => returns.all(state => state.values.has(place)))
  for place in @drifts.keys() {
    step = match @drifts[place] {
      :fixed => 0
      :by_steps(step) => step
      :free => continue
    }

    if returns.any(state => step_between(start.values[place], state.values[place]) != step) {
      @drifts[place] = :free
    }
  }

  drifts = @drifts
  @bounds.retain((relation, _) => relation.places().all(place => drifts.has(place)))
  @drifts != before
}

// Returns whether any bound was wrong. A bound tries zero before anything lower, since "the offset
// is inside the slice" is the usual thing that a loop keeps true.
fn Guess.weaken_bounds(edit self, returns: [State], symbols: Symbols) -> Bool {
  var has_changed = false
  for relation, edit bound in @bounds {
    if not bound.is_kept(relation) { continue }
    low = relation.lowest_in(returns, symbols)
    if low >= bound.low { continue }
    bound = Bound { low: min(low, 0), retreats: bound.retreats + 1 }
    has_changed = true
  }

  has_changed
}
