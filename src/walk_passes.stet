// Works out how many passes a loop makes, from the paths that leave it.
part of walk

// Returns where each path first leaves. One that knows `2 * passes >= size` has left by the last
// pass in which `2 * passes <= size + 1`.
fn Walk.likely_limits(self, passes: Linear) -> List<Limit> {
  symbol = passes.as_symbol() else panic("the passes have a symbol")
  var limits = List<Limit>()
  for _, sources in @waiting {
    for states in sources {
      for state in states {
        for fact in state.facts.filter(fact => fact.factor_of(symbol) > 0).map(facts.tightened) {
          step = fact.factor_of(symbol)
          limits.push_unique(Limit { step, room: passes.times(step).minus(fact).shifted(step - 1) })
        }
      }
    }
  }

  limits
}

// Whether no path comes back from the last pass that a limit allows.
fn Walk.is_limit(self, limit: Limit, passes: Linear, ends: [State]) -> Bool {
  claim if succeeds and result {
    every world: World {
      every end in ends {
        if facts.passes(world, end.facts, @symbols.ranges) {
          not (0 <= world.value(limit.room) - limit.step * world.value(passes) < limit.step)
        }
      }
    }
  }

  left = limit.room.minus(passes.times(limit.step))
  is_last = [left, linear.constant(limit.step - 1).minus(left)]
  ends.all(state => state.assuming(is_last, @symbols) is none)
}

// This is only a guess, so it may go by the holes, where `i != 3` is left after an inner loop.
fn Walk.likely_last_pass(self, passes: Linear, returns: [State]) -> Constant? {
  lasts = @likely_limits(passes).filter_map(limit => limit.last_pass())
  lasts.sorted().first_where(last => {
    0 < last < max_passes and returns.all(state => {
      var holes = state.holes
      holes.narrow(passes, [Range { low: last, high: last }], @symbols)
      holes.is_impossible()
        or @is_limit(Limit { step: 1, room: linear.constant(last) }, passes, [state])
    })
  })
}

// Returns whether the last pass was wrong.
fn Guess.weaken_last_pass(edit self, passes: Linear, ends: [State], symbols: Symbols) -> Bool {
  claim if succeeds and not result and old @last_pass is some(last) {
    every world: World {
      every end in ends {
        if facts.passes(world, end.facts, symbols.ranges) { world.value(passes) < last }
      }
    }
  }

  claim if succeeds and result { @last_pass is none }

  last = @last_pass else return false
  if ends.all(state => state.highest(passes, symbols) < last) { return false }
  @last_pass = none
  true
}

// Returns a limit in terms of numbers that were there before the loop, as for `i < count`.
fn Walk.limit_from_before(self, passes: Linear, entry: State, returns: [State]) -> Limit? {
  known = symbols_in(entry.values)
  @likely_limits(passes).first_where(limit => {
    limit.room.terms.all(term => known.has(term.symbol) or @symbols.details[term.symbol].is_input)
      and @is_limit(limit, passes, returns)
  })
}

// A path that can only leave in one pass goes on as if the passes had been written out. For any
// other, how far the loop went still varies.
fn Walk.pin_passes(edit self, passes: Linear, last: Constant) {
  limit = linear.constant(last).minus(passes)
  for _, edit sources in @waiting {
    for edit states in sources {
      for edit state in states {
        state.pin(passes, @symbols)
        state.facts.retain(fact => fact != limit)
      }
    }
  }
}

// Whether the first pass moves on by a width or by version. Such a step isn't a constant, so no sum
// says where an unknown pass starts.
fn Walk.has_chosen_steps(self, guess: Guess, entry: State, returns: [State]) -> Bool {
  groups = returns.group_by(state => state.settings(@symbols))
  guess.drifts.any((place, drift) => {
    if drift is not :free or place.kind(@function.slots) is not :length | :int { return false }
    before = @symbols.unwrapped(entry.values[place])
    steps = Set.of(returns.map(state => @symbols.unwrapped(state.values[place]).minus(before)))
    steps.all(step => @symbols.is_setting(step))
      and (steps.size > 1 or steps.any(step => step.as_constant() is none))
      and groups.all(
        (_, alike) => alike.all(state => state.values[place] == alike[0].values[place])
      )
  })
}
