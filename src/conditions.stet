// When a path is taken, as the ranges that sums are in. Unlike facts, these can say "version isn't
// 1" or "kind is 2 or 7". No read is called safe on their word, and leaving one out only counts
// more.
import ./facts { Range }
import ./linear { Constant, Linear, Term, TooLarge }
import ./symbols { Symbols }

// Past this, only the least and the most that a sum can be are kept.
const max_ranges = 64

// Each sum's first factor is positive, and its ranges are in order and apart. A sum that's missing
// may be anything.
pub data Conditions { allowed: Map<List<Term>, List<Range>> = Map() }

pub fn Conditions.is_impossible(self) -> Bool { @allowed.any((_, ranges) => ranges.is_empty()) }

// Adds that the sum is in one of these ranges.
pub fn Conditions.narrow(edit self, sum: Linear, ranges: [Range], symbols: Symbols) {
  if sum.terms.first() is some(first) and first.factor < 0 {
    opposites = ranges.reversed().map(range => Range { low: -range.high, high: -range.low })
    return @narrow(sum.times(-1), opposites, symbols)
  }

  whole = whole_range(sum.terms, symbols)
  shifted = ranges.map(range => {
    Range { low: less(range.low, sum.constant), high: less(range.high, sum.constant) }
  })

  narrowed = overlap(@allowed.get(sum.terms) else whole, shifted)
  if narrowed != whole { @allowed[sum.terms] = narrowed }
}

fn less(a: Constant, b: Constant) -> Constant { Constant.of(i128(a) - b) else fail TooLarge {} }

fn whole_range(terms: [Term], symbols: Symbols) -> List<Range> {
  [symbols.range_of(Linear { terms })]
}

pub fn Conditions.add_fact(edit self, fact: Linear, symbols: Symbols) {
  sum = facts.tightened(fact)
  @narrow(sum, [Range { low: 0, high: symbols.range_of(sum).high }], symbols)
}

// Returns the conditions on the sums that pass a test.
pub fn Conditions.only(self, is_kept: fn(Linear) -> Bool) -> Conditions {
  Conditions { allowed: @allowed.filter((terms, _) => is_kept(Linear { terms })) }
}

// Whether these hold wherever the others do.
pub fn Conditions.includes(self, other: Conditions) -> Bool {
  @allowed.all((terms, ranges) => {
    other.allowed.get(terms) is some(inner) and overlap(ranges, inner) == inner
  })
}

// Returns conditions that hold wherever either of the two does.
pub fn Conditions.either(self, other: Conditions, symbols: Symbols) -> Conditions {
  var wider = Conditions {}
  for terms, ranges in @allowed {
    all = united(ranges + (other.allowed.get(terms) else continue))
    if all != whole_range(terms, symbols) { wider.allowed[terms] = all }
  }

  wider
}

// If so, `either` loses nothing.
pub fn Conditions.differs_in_one_sum(self, other: Conditions) -> Bool {
  @allowed.size == other.allowed.size
    and @allowed.all((terms, _) => other.allowed.has(terms))
    and @allowed.count((terms, ranges) => other.allowed[terms] != ranges) == 1
}

// Whether together they leave no hole, and tie no sum to another, so that plain facts can say it
// all.
pub fn make_one_range(take cases: List<Conditions>, symbols: Symbols) -> Bool {
  while cases.pop() is some(last) {
    if cases.is_empty() { return last.allowed.all((_, ranges) => ranges.size == 1) }
    at = cases.find_last_where(
      other => other.includes(last) or last.includes(other) or other.differs_in_one_sum(last)
    ) else return false
    joined = cases.remove(at).either(last, symbols)
    cases.push(joined)
  }

  true
}

pub fn overlap(a: [Range], b: [Range]) -> List<Range> {
  var common = List<Range>()
  for x in a {
    for y in b {
      range = Range { low: max(x.low, y.low), high: min(x.high, y.high) }
      if range.low <= range.high { common.push(range) }
    }
  }

  common
}

fn united(ranges: [Range]) -> List<Range> {
  var apart = List<Range>()
  for range in ranges.sorted_by(range => range.low) {
    if edit apart.last() is some(last) and range.low <= last.high + 1 {
      last.high = max(last.high, range.high)
    } else {
      apart.push(range)
    }
  }

  if apart.size <= max_ranges { return apart }
  [Range { low: apart[0].low, high: apart[apart.size - 1].high }]
}
