// The lesser or the greater of two numbers, as in `min(size, 32)`. Reads are judged on a path for
// each. But one check has to do for both paths, and it would ask too much if it took what each
// needs. So in a check, the result has a symbol of its own.
import ./code { Kind }
import ./facts { Range }
import ./linear { Linear, Term }
import ./state { State }
import ./symbols { Details, Symbols }

// A margin could double for each `min` in it.
const max_margins = 16

pub data Extreme {
  is_max: Bool,
  left: Linear,
  right: Linear,
  is_written: Bool = false,  // The code calls Go's `min` or `max` here, so a check may too.
}

// The left one is chosen where this is at least zero, and the right one where it's at most zero.
fn Extreme.lead(self) -> Linear {
  if @is_max { @left.minus(@right) } else { @right.minus(@left) }
}

// This can't go by the path's facts, since one check has to do for all paths.
pub fn Extreme.value(self, kind: Kind, edit state: State, edit symbols: Symbols) -> Linear {
  lead = symbols.range_of(@lead())
  if lead.low >= 0 { return @left }
  if lead.high <= 0 { return @right }

  result = @symbol(kind, edit symbols)
  for operand in [@left, @right] {
    state.learn(if @is_max { result.minus(operand) } else { operand.minus(result) }, symbols)
  }

  result
}

fn Extreme.symbol(self, kind: Kind, edit symbols: Symbols) -> Linear {
  (left, right) = (symbols.range_of(@left), symbols.range_of(@right))
  range = if @is_max {
    Range { low: max(left.low, right.low), high: max(left.high, right.high) }
  } else {
    Range { low: min(left.low, right.low), high: min(left.high, right.high) }
  }

  details = Details {
    origin: :extreme(self),
    kind,
    depth: 1 + max(symbols.depth(@left), symbols.depth(@right)),
    is_from_record: symbols.is_from_record(@left) or symbols.is_from_record(@right),
  }

  symbols.shared(details, range)
}

// Takes the ways in which a call returns, and what each gives for one result. If the helper has
// capped that number, this returns a symbol for it, which has no name.
pub fn of_results(ends: [State], values: [Linear], kind: Kind, edit symbols: Symbols) -> Linear? {
  for second in 0..ends.size {
    for first in 0..second {
      if values[first].terms == values[second].terms { continue }
      for is_max in [false, true] {
        extreme = Extreme { is_max, left: values[first], right: values[second] }
        lead = extreme.lead()
        if ends[first].implies(lead, symbols) and ends[second].implies(lead.times(-1), symbols) {
          if ends.size > 2 { return symbols.unknown(kind) }
          return extreme.symbol(kind, edit symbols)
        }
      }
    }
  }

  none
}

// Returns margins that ask for just what this one does, with no `min` or `max` that they can do
// without. `len(b) >= max(n, 4)` is the same as both `len(b) >= 4` and `len(b) >= n`.
pub fn spelled_out(margin: Linear, symbols: Symbols) -> List<Linear> {
  var waiting: List<Linear> = [margin], done = List<Linear>()
  while waiting.pop() is some(next) {
    if next.terms.filter_map(term => margins_in_place_of(term, next, symbols)).first()
        is some(margins) {
      waiting.extend(margins.reversed())
    } else {
      done.push(next)
    }

    if waiting.size + done.size > max_margins { return [margin] }
  }

  done
}

// Returns none unless the term is a `min` or a `max` that the margin can do without.
fn margins_in_place_of(term: Term, margin: Linear, symbols: Symbols) -> List<Linear>? {
  :extreme(extreme) = symbols.details[term.symbol].origin else return none
  rest = linear.combine(1, margin, -term.factor, linear.of_symbol(term.symbol))
  left = linear.combine(1, rest, term.factor, extreme.left)
  right = linear.combine(1, rest, term.factor, extreme.right)
  if extreme.is_max and term.factor < 0 { return [right, left] }
  if not extreme.is_max and term.factor > 0 { return [left, right] }

  // Either would do, which is only plain if one always holds or never does.
  if symbols.range_of(left).low >= 0 or symbols.range_of(right).low >= 0 { return [] }
  if symbols.range_of(left).high < 0 { return [right] }
  if symbols.range_of(right).high < 0 { return [left] }
  none
}
