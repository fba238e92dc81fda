// Works out what follows from the checks on one path. A fact is a sum that's known to be at least
// zero, so passing `len(b) >= 4` gives the fact `length - 4`. Every verdict on a read comes from
// here.
import ./linear { Constant, Linear, Symbol, Term, TooLarge, World }

// What a symbol can be on any path, as its Go type has it. `ranges[symbol]` is that symbol's.
pub data Range { low: Constant, high: Constant }

pub spec fn fits(world: World, ranges: [Range]) -> Bool {
  every symbol, range in ranges { range.low <= world.number(symbol) <= range.high }
}

// Whether a run of the decoder that went this way would have passed all of these checks.
pub spec fn passes(world: World, facts: [Linear], ranges: [Range]) -> Bool {
  fits(world, ranges) and every fact in facts { world.value(fact) >= 0 }
}

// The lowest bound of anything, if the facts contradict each other. No Go number comes near it.
pub const unreachable: Constant = 1 << 80

// Elimination can square the number of rows. Leaving rows out only weakens the answer.
const max_rows = 128

// Returns the range of a sum, going by its symbols' ranges alone.
pub fn range_of(sum: Linear, ranges: [Range]) -> Range {
  claim if succeeds {
    every world: World {
      if fits(world, ranges) { result.low <= world.value(sum) <= result.high }
    }
  }

  var low = sum.constant, high = sum.constant
  for at, term in sum.terms {
    invariant every world: World {
      if fits(world, ranges) { low <= world.total(sum.terms[..at]) + sum.constant <= high }
    }

    range = ranges[term.symbol]
    (least, most) = if term.factor >= 0 { (range.low, range.high) } else { (range.high, range.low) }
    low = Constant.of(low + i128(term.factor) * least) else fail TooLarge {}
    high = Constant.of(high + i128(term.factor) * most) else fail TooLarge {}
  }

  Range { low, high }
}

// Returns true only if the goal is at least zero in every run that passes the checks.
pub fn implies(facts: [Linear], goal: Linear, ranges: [Range]) -> Bool {
  claim if succeeds and result {
    every world: World {
      if passes(world, facts, ranges) { world.value(goal) >= 0 }
    }
  }

  plainly_implies(facts, goal, ranges) or lowest(facts, goal, ranges) >= 0
}

// Most goals follow from one fact or none, which is much quicker to see.
pub fn plainly_implies(facts: [Linear], goal: Linear, ranges: [Range]) -> Bool {
  claim if succeeds and result {
    every world: World {
      if passes(world, facts, ranges) { world.value(goal) >= 0 }
    }
  }

  if range_of(goal, ranges).low >= 0 { return true }
  for fact in facts {
    if is_weaker(goal, fact, ranges) { return true }
  }

  false
}

// Whether `fact` is never less than `other`, so that it adds nothing once `other` is known.
pub fn is_weaker(fact: Linear, other: Linear, ranges: [Range]) -> Bool {
  claim if succeeds and result {
    every world: World {
      if fits(world, ranges) { world.value(fact) >= world.value(other) }
    }
  }

  (range_of(fact.minus(other), ranges).low >= 0) catch _ { false }
}

// Says that `weight * target + sum >= 0`, where the target is the number being bounded.
data Row { weight: Weight, sum: Linear }
type Weight = Int where 0 <= it <= 1 << 24

spec fn row_holds(world: World, row: Row, target: Linear) -> Bool {
  row.weight * world.value(target) + world.value(row.sum) >= 0
}

spec fn rows_hold(world: World, rows: [Row], target: Linear) -> Bool {
  every row in rows { row_holds(world, row, target) }
}

// Returns a number that the sum is never below, by Fourier-Motzkin elimination.
pub fn lowest(facts: [Linear], sum: Linear, ranges: [Range]) -> Constant {
  claim if succeeds {
    every world: World {
      if passes(world, facts, ranges) { world.value(sum) >= result }
    }
  }

  var rows = first_rows(facts, sum)
  while cheapest_symbol(rows) is some(symbol) { rows = eliminate(rows, symbol, ranges) }

  max(range_of(sum, ranges).low, best_bound(rows))
}

// Facts that have nothing to do with the sum are left out, to save time.
fn first_rows(facts: [Linear], sum: Linear) -> List<Row> {
  claim if succeeds {
    every world: World {
      if every fact in facts { world.value(fact) >= 0 } { rows_hold(world, result, sum) }
    }
  }

  symbols = linked_symbols(facts, sum)
  linked = facts.filter(fact => fact.terms.all(term => symbols.has(term.symbol)))
  linked.map(fact => Row { weight: 0, sum: fact }) + [Row { weight: 1, sum: sum.times(-1) }]
}

pub fn highest(facts: [Linear], sum: Linear, ranges: [Range]) -> Constant {
  claim if succeeds {
    every world: World {
      if passes(world, facts, ranges) { world.value(sum) <= result }
    }
  }

  -lowest(facts, sum.times(-1), ranges)
}

// Returns the symbols of a sum, and all that the facts tie them to.
pub fn linked_symbols(facts: [Linear], sum: Linear) -> Set<Symbol> {
  var symbols = Set.of(sum.terms.map(term => term.symbol))
  loop {
    known = symbols.size
    for fact in facts {
      if fact.terms.any(term => symbols.has(term.symbol)) {
        for term in fact.terms { symbols.add(term.symbol) }
      }
    }

    if symbols.size == known { return symbols }
  }
}

// Reads the answer off the rows that have no symbols left.
fn best_bound(rows: [Row]) -> Constant {
  claim every world: World, target: Linear {
    if rows_hold(world, rows, target) and world.value(target) >= -(1 << 100) {
      world.value(target) >= result
    }
  }

  var best: Constant = -(1 << 100)
  for row in rows {
    if not row.sum.terms.is_empty() { continue }
    if row.weight == 0 and row.sum.constant < 0 { return unreachable }
    if row.weight == 1 { best = max(best, -row.sum.constant) }
  }

  best
}

data Usage { below: Int = 0, above: Int = 0, is_scaled: Bool = false }

// Symbols with a factor of one go first, which keeps facts such as "a multiple of 4" in play.
fn cheapest_symbol(rows: [Row]) -> Symbol? {
  var usages = Map<Symbol, Usage>()
  for row in rows {
    for term in row.sum.terms {
      edit usage = usages.get_or_insert(term.symbol, Usage {})
      if term.factor > 0 { usage.below += 1 } else { usage.above += 1 }
      if term.factor.abs() != 1 { usage.is_scaled = true }
    }
  }

  entries = usages.entry_list()
  entries.min_by(entry => (entry.value.is_scaled, entry.value.below * entry.value.above))?.key
}

// Returns rows that follow from these, and don't mention the symbol.
fn eliminate(take rows: List<Row>, symbol: Symbol, ranges: [Range]) -> List<Row> {
  claim if succeeds {
    every world: World, target: Linear {
      if fits(world, ranges) and rows_hold(world, old rows, target) {
        rows_hold(world, result, target)
      }
    }
  }

  alone = linear.of_symbol(symbol)
  from_low = Row { weight: 0, sum: alone.minus(linear.constant(ranges[symbol].low)) }
  to_high = Row { weight: 0, sum: linear.constant(ranges[symbol].high).minus(alone) }
  below = rows.filter(row => row.sum.factor_of(symbol) > 0) + [from_low]
  above = rows.filter(row => row.sum.factor_of(symbol) < 0) + [to_high]
  var kept = rows.into_filtered(row => row.sum.factor_of(symbol) == 0)
  for lower in below {
    invariant every world: World, target: Linear {
      if fits(world, ranges) and rows_hold(world, old rows, target) {
        rows_hold(world, kept, target)
      }
    }

    for upper in above {
      row = cancel(lower, upper, symbol) catch _ { continue }
      if row.weight > 0 or range_of(row.sum, ranges).low < 0 { keep(edit kept, row) }
    }
  }

  kept
}

// Of two rows that differ only in their constants, one says all that the other does.
fn keep(edit rows: List<Row>, row: Row) {
  claim every kept in rows { kept == row or (old rows).has(kept) }

  if rows.find_where(kept => kept.weight == row.weight and kept.sum.terms == row.sum.terms)
      is some(at) {
    if row.sum.constant < rows[at].sum.constant { rows[at] = row }
  } else if rows.size < max_rows {
    rows.push(row)
  }
}

// Adds up multiples of two rows, chosen so that the symbol cancels.
fn cancel(lower: Row, upper: Row, symbol: Symbol) -> Row {
  claim if succeeds {
    every world: World, target: Linear {
      if row_holds(world, lower, target) and row_holds(world, upper, target) {
        row_holds(world, result, target)
      }
    }
  }

  times_lower: Weight = upper.sum.factor_of(symbol).abs()
  times_upper: Weight = lower.sum.factor_of(symbol).abs()
  weight = Weight.of(times_lower * lower.weight + times_upper * upper.weight) else fail TooLarge {}
  reduced(Row { weight, sum: linear.combine(times_lower, lower.sum, times_upper, upper.sum) })
}

// Divides a fact by its common factor.
pub fn tightened(fact: Linear) -> Linear {
  claim every world: World { (world.value(result) >= 0) == (world.value(fact) >= 0) }

  reduced(Row { weight: 0, sum: fact }).sum
}

// Divides a row by its common factor. The symbols are whole numbers, so `4 * n - 1 >= 0` becomes
// `n - 1 >= 0`, which says more.
fn reduced(row: Row) -> Row {
  claim every world: World, target: Linear {
    row_holds(world, row, target) == row_holds(world, result, target)
  }

  claim if row.weight == 0 { result.weight == 0 }

  divisor = common_factor(row)
  if divisor <= 1 { return row }

  weight = row.weight / divisor
  terms = divided(row.sum.terms, divisor)
  sum = Linear { terms, constant: row.sum.constant.floor_div(divisor) }
  Row { weight, sum }
}

fn common_factor(row: Row) -> Int {
  claim if result > 0 { row.weight % result == 0 }

  var divisor: Int = row.weight
  for term in row.sum.terms { divisor = divisor.gcd(term.factor) }
  divisor
}

fn divided(terms: [Term], divisor: Int) -> List<Term> {
  require divisor > 0, every term in terms { term.factor % divisor == 0 }
  claim every world: World { divisor * world.total(result) == world.total(terms) }

  var smaller = List<Term>()
  for at, term in terms {
    invariant every world: World { divisor * world.total(smaller) == world.total(terms[..at]) }

    factor = term.factor / divisor
    smaller.push(Term { symbol: term.symbol, factor })
  }

  smaller
}
