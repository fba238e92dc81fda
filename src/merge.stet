// Merges paths, keeping only what holds on every one of them.
import ./code { Slot }
import ./conditions { Conditions }
import ./facts { passes }
import ./huge
import ./linear { Constant, Linear, Symbol, Term, World }
import ./memory { Cell }
import ./state { Place, State, symbols_in }
import ./symbols { Symbols }

// Relations grow as the square of this. It only limits what's remembered.
const max_related = 10

// The value in one place less the value in another, as in `len(b) - offset`. Either may be left
// out.
pub data Relation { plus: Place?, minus: Place? }

pub fn Relation.places(self) -> List<Place> { [@plus, @minus].filter_map(place => copy place) }

spec fn number_at(world: World, place: Place?, state: State) -> Int {
  known = place else return 0
  if state.values.get(known) is some(value) { world.value(value) } else { 0 }
}

pub spec fn Relation.number_in(self, world: World, state: State) -> Int {
  number_at(world, @plus, state) - number_at(world, @minus, state)
}

pub spec fn Relation.is_listed_in(self, state: State) -> Bool {
  (if @plus is some(place) { state.values.has(place) })
    and (if @minus is some(place) { state.values.has(place) })
}

pub fn Relation.value_in(self, state: State) -> Linear {
  claim @is_listed_in(state)
  claim if succeeds {
    every world: World { world.value(result) == @number_in(world, state) }
  }

  plus = @plus.map(place => copy state.values[place]) else linear.constant(0)
  minus = @minus.map(place => copy state.values[place]) else linear.constant(0)
  plus.minus(minus)
}

pub fn Relation.lowest_in(self, states: [State], symbols: Symbols) -> Constant {
  claim if succeeds {
    every world: World {
      every state in states {
        if passes(world, state.facts, symbols.ranges) { @number_in(world, state) >= result }
      }
    }
  }

  var low = facts.unreachable
  for state in states { low = state.lowest_up_to(low, @value_in(state), symbols) }
  low
}

// Returns the relations that are worth keeping for places whose values differ among the states.
pub fn relations(
  changed: [Place],
  places: [Place],
  states: [State],
  slots: [Slot],
) -> List<Relation> {
  var checked = Set<Symbol>()
  for state in states {
    for fact in state.facts { checked.extend(fact.terms.map(term => term.symbol)) }
  }

  partners = places.filter(place => {
    is_checked =
      states.any(state => state.values[place].terms.any(term => checked.has(term.symbol)))
    place.kind(slots) is :length or is_checked or changed.has(place)
  })

  var found = Set<Relation>()
  for place in changed {
    found.extend([Relation { plus: place, minus: none }, Relation { plus: none, minus: place }])
  }

  for a in likely_sizes(changed, slots) {
    for b in likely_sizes(partners, slots) {
      if a != b {
        found.extend([Relation { plus: a, minus: b }, Relation { plus: b, minus: a }])
      }
    }
  }

  found.into_list()
}

// Prefers lengths, then ints, and then the places that were added last.
fn likely_sizes(places: [Place], slots: [Slot]) -> List<Place> {
  numbers = places.filter(place => place.kind(slots) is not :flag | :address)
  ranked = numbers.sorted_by(place => (place.kind(slots) is :length, place.kind(slots) is :int))
  copy ranked.last_items(max_related)
}

// A bound on a pair that's this low only comes from the ranges of their types.
pub fn is_pointless(relation: Relation, low: Constant) -> Bool {
  relation.places().size == 2 and low < -huge.bound
}

pub spec fn are_bounds(world: World, lows: Map<Relation, Constant>, state: State) -> Bool {
  every relation, low in lows {
    if relation.is_listed_in(state) { relation.number_in(world, state) >= low }
  }
}

// Every fact that ties two symbols together slows the later steps, so a pair's bound is left out if
// it follows from the bounds on each.
pub fn learn_bounds(lows: Map<Relation, Constant>, edit state: State, symbols: Symbols) {
  claim identical(state.values, old state.values)
  claim every world: World {
    if passes(world, old state.facts, symbols.ranges) and are_bounds(world, lows, old state) {
      passes(world, state.facts, symbols.ranges)
    }
  }

  for relation, low in lows {
    if relation.places().size == 2 {
      halves = [Relation { ..relation, minus: none }, Relation { ..relation, plus: none }]
      apart = halves.sum(
        half => i128(copy lows.get(half) else symbols.range_of(half.value_in(state)).low)
      )
      if low <= apart or is_pointless(relation, low) { continue }
    }

    state.learn(relation.value_in(state).shifted(-low), symbols)
  }
}

// Whether merging these paths would lose the exact value of a length or an offset.
pub fn differ_in_position(states: [State], slots: [Slot]) -> Bool {
  first = states.first() else return false
  first.values.any((place, value) => {
    place.kind(slots) is :length | :int
      and states.any(state => state.values.get(place) is some(other) and other != value)
  })
}

pub fn join(take states: List<State>, slots: [Slot], edit symbols: Symbols) -> State {
  require states.size > 0

  if states.size == 1 { return states.remove(0) }

  var joined = State {}, changed = List<Place>()
  for state in states { joined.add_writes_of(state) }

  share_cells(edit states, edit symbols)
  var places = states[0].values.keys(), done = 0
  listed = places.size
  while done < places.size {
    place = copy places[done]
    done += 1
    merged = merged_value(place, states, slots, edit symbols) else continue
    joined.values[place] = merged
    if merged == states[0].values[place] { continue }
    changed.push(place)
    if place.kind(slots) is :address and done <= listed {
      places.append(share_fields(place, merged, edit states, edit symbols))
    }
  }

  joined.holes = common_holes(states, symbols)
  learn_shared(states, changed, slots, edit joined, symbols)
  joined
}

// Returns none unless every path knows what's in the place.
fn merged_value(place: Place, states: [State], slots: [Slot], edit symbols: Symbols) -> Linear? {
  // One path's value is never taken for another's. If they differ, the symbol is a new one.
  claim if result is some(merged) {
    every path in states {
      path.values.get(place) is some(own)
        and (own == merged or merged.as_symbol() == (old symbols.ranges).size)
    }
  }

  if not states.all(state => state.values.has(place)) { return none }
  first = states[0].values[place]
  if states.all(state => state.values[place] == first) { return first }
  symbols.one_of(states.map(state => copy state.values[place]), place.kind(slots))
}

// Whether each place of the merged path has the number that it had on this one.
spec fn carries_on(world: World, joined: State, path: State) -> Bool {
  every place, value in joined.values {
    path.values.get(place) is some(own) and world.value(own) == world.value(value)
  }
}

fn learn_shared(
  states: [State],
  changed: [Place],
  slots: [Slot],
  edit joined: State,
  symbols: Symbols,
) {
  // The harm that must never happen: a check that only some paths made is taken to cover the rest.
  claim if succeeds {
    every world: World {
      every path in states {
        if passes(world, path.facts, symbols.ranges) and carries_on(world, old joined, path) {
          passes(world, joined.facts, symbols.ranges)
        }
      }
    }
  }

  joined.facts = common_facts(states, symbols_in(joined.values), symbols)
  related = relations(changed, joined.values.keys(), states, slots)
  lows = lowest_bounds(related, states, symbols)
  learn_bounds(lows, edit joined, symbols)
}

fn lowest_bounds(
  related: [Relation],
  states: [State],
  symbols: Symbols,
) -> Map<Relation, Constant> {
  claim if succeeds {
    every world: World {
      every path in states {
        every relation, low in result {
          if passes(world, path.facts, symbols.ranges) { relation.number_in(world, path) >= low }
        }
      }
    }
  }

  var lows = Map<Relation, Constant>()
  for relation in related { lows[relation] = relation.lowest_in(states, symbols) }
  lows
}

// Afterward, the first path has every cell that they all know, and so does each of the others.
fn share_cells(edit states: List<State>, edit symbols: Symbols) {
  var first = states.remove(0)
  for state in states { memory.add_cells_of(state, edit first, edit symbols) }
  for edit state in states { memory.add_cells_of(first, edit state, edit symbols) }
  states.insert(0, first)
}

// A pointer that leads somewhere else on each path still has its fields' checks. This lists each
// field that all the paths know at the `merged` pointer too, and returns those places.
fn share_fields(
  pointer: Place,
  merged: Linear,
  edit states: List<State>,
  edit symbols: Symbols,
) -> List<Place> {
  first = copy states[0].values[pointer]
  var shared = List<Place>()
  for place in states[0].values.keys() {
    :cell(cell) = place else continue
    if first.terms.is_empty() or cell.address.terms != first.terms or cell.is_record_data() {
      continue
    }

    offset = cell.address.minus(first)
    values = states.filter_map(state => {
      own = Cell { ..cell, address: state.values[pointer].plus(offset) }
      memory.known_value(own, state, edit symbols)
    })

    if values.size < states.size { continue }
    field: Place = :cell(Cell { ..cell, address: merged.plus(offset) })
    for at, edit state in states { state.values[field] = values[at] }
    shared.push(field)
  }

  shared
}

// If one path knows `length >= 8` and another `length >= 12`, both know the first. Facts about
// numbers that the function can't get at any more are dropped.
fn common_facts(states: [State], in_use: Set<Symbol>, symbols: Symbols) -> List<Linear> {
  claim if succeeds {
    every world: World {
      every state in states {
        if passes(world, state.facts, symbols.ranges) { passes(world, result, symbols.ranges) }
      }
    }
  }

  var common = List<Linear>(), seen = Set<List<Term>>()
  for fact in states.flat_map(state => copy state.facts) {
    is_useful = fact.terms.all(term => {
      details = symbols.details[term.symbol]
      in_use.has(term.symbol) or details.is_input or details.origin is :computed(_) | :passes
    })

    if not is_useful or not seen.add(fact.terms) { continue }
    if states.all(state => state.facts.has(fact)) {
      common.push(fact)
    } else if shared_bound(fact, states, symbols) is some(low) {
      common.push(fact.shifted(-low))
    }
  }

  common
}

// `version != 1` is two paths, and no fact holds on both.
fn common_holes(states: [State], symbols: Symbols) -> Conditions {
  var all = states[0].conditions(symbols)
  for state in states[1..] { all = all.either(state.conditions(symbols), symbols) }
  Conditions { allowed: all.allowed.filter((_, ranges) => ranges.size > 1) }
}

// Returns none if the states know no more than the symbols' ranges say.
fn shared_bound(sum: Linear, states: [State], symbols: Symbols) -> Constant? {
  claim if succeeds and result is some(low) {
    every world: World {
      every state in states {
        if passes(world, state.facts, symbols.ranges) { world.value(sum) >= low }
      }
    }
  }

  floor = symbols.range_of(sum).low
  var low = facts.unreachable
  for state in states {
    low = state.lowest_up_to(low, sum, symbols)
    if low <= floor { return none }
  }

  low
}

// Merges paths if there are too many. Those that differ in the latest two flags stay apart, as a
// flag such as `err` or `ok` often says whether a check passed.
pub fn thin(
  take states: List<State>,
  max_paths: Int,
  slots: [Slot],
  edit symbols: Symbols,
) -> List<State> {
  require max_paths >= 4

  if states.size <= max_paths { return states }

  var flags = states[0].values.keys().filter(place => {
    place.kind(slots) is :flag
      and 0 < states.count(state => is_clear(place, state, symbols)) < states.size
  })

  flags.sort_by(place => place is :slot(_))
  var groups = Map<List<Bool>, List<State>>()
  for state in take states {
    key = flags.last_items(2).map(place => is_clear(place, state, symbols))
    groups.get_or_insert(key, []).push(state)
  }

  var thinned = List<State>()
  for (_, group) in groups.into_list() { thinned.push(join(group, slots, edit symbols)) }
  thinned
}

fn is_clear(flag: Place, state: State, symbols: Symbols) -> Bool {
  state.values.get(flag) is some(value) and state.highest(value, symbols) <= 0
}
