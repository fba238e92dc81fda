// What's known on one path through a function.
import ./code { SlotId }
import ./facts
import ./linear { Constant, Linear }
import ./symbols { Symbols }

pub type Place = slot(SlotId)

pub data State {
  values: Map<Place, Linear> = Map(),  // A place that's missing may hold anything.
  facts: List<Linear> = [],            // Each is at least zero.
}

pub fn State.implies(self, goal: Linear, symbols: Symbols) -> Bool {
  facts.implies(@facts, goal, symbols.ranges)
}

pub fn State.lowest(self, sum: Linear, symbols: Symbols) -> Constant {
  facts.lowest(@facts, sum, symbols.ranges)
}

pub fn State.highest(self, sum: Linear, symbols: Symbols) -> Constant {
  facts.highest(@facts, sum, symbols.ranges)
}

// Facts that add nothing are dropped, so a long decoder's list stays short.
pub fn State.learn(edit self, fact: Linear, symbols: Symbols) {
  if symbols.range_of(fact).low >= 0 { return }
  if @facts.any(known => facts.is_weaker(fact, known, symbols.ranges)) { return }
  @facts.retain(known => not facts.is_weaker(known, fact, symbols.ranges))
  @facts.push(fact)
}

pub fn State.release(edit self, first: SlotId) { @values.retain((:slot(slot), _) => slot < first) }
