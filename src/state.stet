// What's known on one path through a function.
import ./code { Comparison, Kind, Slot, SlotId }
import ./conditions { Conditions }
import ./facts { Range, passes }
import ./huge
import ./linear { Constant, Linear, Symbol, World }
import ./memory { Cell, Write }
import ./symbols { Symbols }

pub type Place = slot(SlotId) | cell(Cell)

pub fn Place.kind(self, slots: [Slot]) -> Kind {
  match self {
    :slot(slot) => slots[slot].kind
    :cell(cell) => cell.kind
  }
}

pub data State {
  values: Map<Place, Linear> = Map(),  // A place that's missing may hold anything.
  facts: List<Linear> = [],            // Each is at least zero.
  holes: Conditions = Conditions {},   // what merged paths all ruled out, such as version 1
  writes: List<Write> = [],
  has_forgotten: Bool = false,  // Anything in memory may have been written.
}

pub fn State.unknown() -> State { State { has_forgotten: true } }

// Whether this path allows for every store that the other has made.
pub fn State.has_writes_of(self, other: State) -> Bool {
  claim if result and other.has_forgotten { @has_forgotten }
  claim if result {
    every write in other.writes { @writes.has(write) }
  }

  (@has_forgotten or not other.has_forgotten) and other.writes.all(write => @writes.has(write))
}

pub fn State.add_writes_of(edit self, other: State) {
  claim @has_writes_of(other) and @has_writes_of(old self)

  for write in other.writes { @writes.push_unique(write) }
  if other.has_forgotten { @has_forgotten = true }
}

pub fn State.implies(self, goal: Linear, symbols: Symbols) -> Bool {
  facts.implies(@facts, goal, symbols.ranges)
}

pub fn State.lowest(self, sum: Linear, symbols: Symbols) -> Constant {
  facts.lowest(@facts, sum, symbols.ranges)
}

// The lesser of the limit and the sum's lowest. Most of the paths in a merge plainly keep the bound
// that the earlier ones gave, and then there's nothing to work out.
pub fn State.lowest_up_to(self, limit: Constant, sum: Linear, symbols: Symbols) -> Constant {
  claim if succeeds {
    result <= limit and every world: World {
      if passes(world, @facts, symbols.ranges) { world.value(sum) >= result }
    }
  }

  if facts.plainly_implies(@facts, sum.shifted(-limit), symbols.ranges) { return limit }
  min(limit, @lowest(sum, symbols))
}

pub fn State.highest(self, sum: Linear, symbols: Symbols) -> Constant {
  facts.highest(@facts, sum, symbols.ranges)
}

// Returns what holds whenever this path is taken.
pub fn State.conditions(self, symbols: Symbols) -> Conditions {
  var all = @holes
  for fact in @facts {
    all.add_fact(fact, symbols) catch _ {}

    // What the caller passes has a limit of its own, as `i < n` is only true if n is positive.
    given = Linear {
      ..fact,
      terms: fact.terms.filter(term => symbols.details[term.symbol].is_input),
    }

    if given != fact {
      all.add_fact(given.shifted(symbols.range_of(fact.minus(given)).high), symbols) catch _ {}
    }
  }

  all
}

// Returns the facts that compare a version or a width with a number.
pub fn State.settings(self, symbols: Symbols) -> List<Linear> {
  @facts.filter(fact => fact.terms.size == 1 and symbols.is_setting(fact))
}

// Facts that add nothing are dropped, so a long decoder's list stays short.
pub fn State.learn(edit self, fact: Linear, symbols: Symbols) {
  // Nothing is learned that isn't so.
  claim every known in @facts { known == fact or (old @facts).has(known) }
  claim identical(@values, old @values)

  if symbols.range_of(fact).low >= 0 { return }
  if @facts.any(known => facts.is_weaker(fact, known, symbols.ranges)) { return }
  @facts.retain(known => not facts.is_weaker(known, fact, symbols.ranges))
  @facts.push(fact)
}

pub fn State.learn_within(edit self, sum: Linear, range: Range, symbols: Symbols) {
  claim identical(@values, old @values)
  claim every world: World {
    if (every fact in old @facts { world.value(fact) >= 0 })
        and range.low <= world.value(sum) <= range.high {
      every fact in @facts { world.value(fact) >= 0 }
    }
  }

  @learn(sum.shifted(-range.low), symbols)
  @learn(linear.constant(range.high).minus(sum), symbols)
}

// Gives a long sum a symbol of its own, which takes its place in all that the path knows.
pub fn State.shortened(edit self, take sum: Linear, kind: Kind, edit symbols: Symbols) -> Linear {
  // With the sum's number for its symbol, the facts stay true and the values stay as they were.
  claim if succeeds {
    every world: World {
      if world.value(result) == world.value(old sum)
          and passes(world, old @facts, old symbols.ranges) {
        (every fact in @facts { world.value(fact) >= 0 }) and are_same(world, old @values, @values)
      }
    }
  }

  // A new object's symbol marks the addresses that are in it, so it mustn't spread to other values.
  object = Linear {
    terms: sum.terms.filter(term => symbols.details[term.symbol].origin is :allocated),
  }

  long = sum.minus(object)
  range = Range { low: @lowest(long, symbols), high: @highest(long, symbols) }
  short = symbols.one_of([long], if object.terms.is_empty() { kind } else { :int })
  zero = long.minus(short)
  for edit fact in @facts { shorten(edit fact, zero) }
  for _, edit value in @values { shorten(edit value, zero) }
  @learn_within(short, range, symbols)
  object.plus(short)
}

spec fn are_same(world: World, before: Map<Place, Linear>, after: Map<Place, Linear>) -> Bool {
  every place, value in after {
    before.get(place) is some(own) and world.value(own) == world.value(value)
  }
}

// Adding or subtracting something that's zero leaves the value as it was.
fn shorten(edit sum: Linear, zero: Linear) {
  claim every world: World {
    if world.value(zero) == 0 { world.value(sum) == world.value(old sum) }
  }

  for other in take [sum.minus(zero), sum.plus(zero)] {
    if other.terms.size < sum.terms.size { sum = other }
  }
}

// If a symbol can only be one number on this path, puts that number in its place.
pub fn State.pin(edit self, unknown: Linear, symbols: Symbols) {
  // What the path then knows is true of every run that takes it.
  claim if succeeds {
    every world: World {
      if passes(world, old @facts, symbols.ranges) { passes(world, @facts, symbols.ranges) }
    }
  }

  symbol = unknown.as_symbol() else return
  number = @lowest(unknown, symbols)
  if @highest(unknown, symbols) != number { return }

  zero = unknown.shifted(-number)
  for _, edit value in @values { value = substituted(symbol, value, zero) }
  about = @facts.filter(fact => fact.factor_of(symbol) != 0)
  @facts.retain(fact => fact.factor_of(symbol) == 0)
  for fact in about {
    invariant every world: World {
      if passes(world, old @facts, symbols.ranges) { passes(world, @facts, symbols.ranges) }
    }

    // A bound that's this far off only comes from the range of a type.
    if fact.constant.abs() < huge.bound { @learn(substituted(symbol, fact, zero), symbols) }
  }
}

// Cancels a symbol with a multiple of something that's zero, in which its factor is one.
fn substituted(symbol: Symbol, sum: Linear, zero: Linear) -> Linear {
  claim if succeeds {
    every world: World {
      if world.value(zero) == 0 { world.value(result) == world.value(sum) }
    }
  }

  linear.combine(1, sum, -sum.factor_of(symbol), zero)
}

// Leaves out the slots that may hold anything.
pub fn State.values_in(self, slots: [SlotId]) -> List<Linear> {
  slots.filter_map(slot => copy @values.get(:slot(slot)))
}

pub fn State.release(edit self, first: SlotId) {
  @values.retain((place, _) => not (place is :slot(slot) and slot >= first))
}

// Returns the path that goes on if these all hold, or none if they can't.
pub fn State.assuming(self, conditions: [Linear], symbols: Symbols) -> State? {
  // A path that some run takes is never dropped, and what it knows is true of that run.
  claim if succeeds {
    every world: World {
      if passes(world, @facts, symbols.ranges) and passes(world, conditions, symbols.ranges) {
        result is some(next) and passes(world, next.facts, symbols.ranges)
      }
    }
  }

  var checks = State { facts: @facts }
  for condition in conditions {
    invariant every known in checks.facts { @facts.has(known) or conditions.has(known) }

    if checks.highest(condition, symbols) < 0 { return none }
    checks.learn(condition, symbols)
  }

  State { ..self, facts: checks.facts }
}

spec fn is_true(world: World, comparison: Comparison, left: Linear, right: Linear) -> Bool {
  match comparison {
    :less => world.value(left) < world.value(right)
    :equal => world.value(left) == world.value(right)
  }
}

// Returns the ways in which a comparison can have this outcome. Each is a list of facts.
pub fn ways(
  comparison: Comparison,
  left: Linear,
  right: Linear,
  outcome: Bool,
) -> List<List<Linear>> {
  claim if succeeds {
    every world: World {
      (is_true(world, comparison, left, right) == outcome) == any way in result {
        every fact in way { world.value(fact) >= 0 }
      }
    }
  }

  over = left.minus(right)
  under = right.minus(left)
  match (comparison, outcome) {
    (:less, true) => [[under.shifted(-1)]]
    (:less, false) => [[over]]
    (:equal, true) => [[over, under]]
    (:equal, false) => [[over.shifted(-1)], [under.shifted(-1)]]
  }
}

pub fn symbols_in(values: Map<Place, Linear>) -> Set<Symbol> {
  Set.of(values.values().flat_map(value => value.terms.map(term => term.symbol)))
}
