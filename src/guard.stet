// Builds the length check that protects a run of reads.
import ./facts { passes }
import ./huge
import ./linear { Linear, Term, World }
import ./spelling
import ./symbols { Symbols }

pub type Remedy =
  | reject_if(Text)  // a Go condition
  | unhide(condition: Text, name: Text)  // The condition has a name that can't be used there.
  | split_statement  // The size is worked out in the same statement that uses it.
  | fix_earlier  // The read only fails if its slice or its bounds are already wrong.
  | change_bounds  // The read would be out of range in a record of any length.

// The names that can't be used where a check goes.
pub data Hidden { built_in: List<Text>, values: List<Text> = [] }

fn Hidden.first_in(self, condition: Str) -> Text? {
  called = @built_in.first_where(name => spelling.calls(condition, name))
  copy (called else @values.first_where(name => spelling.mentions(condition, name)))
}

// The check passes if all the margins are at least zero. They're tested in order, since a later one
// may read a byte that an earlier one protects.
pub data Guard { margins: List<Linear> = [], may_overflow: Bool = false }

pub fn Guard.is_empty(self) -> Bool { @margins.is_empty() }

pub fn Guard.is_hopeless(self) -> Bool { @margins.any(margin => margin.terms.is_empty()) }

// Returns false if a margin has something in it that has no name.
pub fn Guard.add(edit self, margins: [Linear], may_overflow: Bool, symbols: Symbols) -> Bool {
  // A record that passes the check has these margins, and all that it had before.
  claim if succeeds and result {
    every world: World {
      if passes(world, @margins, symbols.ranges) {
        passes(world, margins, symbols.ranges) and passes(world, old @margins, symbols.ranges)
      }
    }
  }

  if may_overflow { @may_overflow = true }
  limits = if may_overflow { margins.flat_map(margin => limits_for(margin, symbols)) } else { [] }
  wanted = limits + margins
  for done, margin in wanted {
    invariant every world: World {
      if passes(world, @margins, symbols.ranges) {
        passes(world, wanted[..done], symbols.ranges)
          and passes(world, old @margins, symbols.ranges)
      }
    }

    if symbols.range_of(margin).low >= 0 { continue }
    if spelling.sum_text(margin, symbols) is none { return false }
    alike = @margins.find_where(other => {
      other.terms == margin.terms
        and is_unsigned_limit(other, symbols) == is_unsigned_limit(margin, symbols)
    })

    if alike is some(at) {
      @margins[at].constant = min(@margins[at].constant, margin.constant)
    } else {
      @margins.push(margin)
    }
  }

  true
}

// Gives a limit on both sides to each number in a sum that could wrap, unless it already has one.
pub fn Guard.rule_out_wrapping(edit self, margins: [Linear], symbols: Symbols) -> Bool {
  sums = margins.flat_map(
    margin => margin.terms.filter_map(term => copy symbols.details[term.symbol].unwrapped)
  )
  for term in sums.flat_map(sum => wide_terms(sum, symbols)) {
    number = linear.of_symbol(term.symbol)
    for limit in [number, linear.constant(spelling.far).minus(number)] {
      sign = limit.factor_of(term.symbol)
      is_limited = @margins.any(margin => margin.factor_of(term.symbol).sign() == sign)
      if not is_limited and not @add([limit], true, symbols) { return false }
    }
  }

  true
}

fn wide_terms(margin: Linear, symbols: Symbols) -> List<Term> {
  margin.terms.filter(term => symbols.ranges[term.symbol].high > huge.number)
}

// `len(b) < at+size` overflows if either is huge, so each is first kept from 0 to the length. One
// that's added to the length has no natural limit, and gets one that no real offset comes near.
fn limits_for(margin: Linear, symbols: Symbols) -> List<Linear> {
  if symbols.range_of(margin).low >= 0 { return [] }
  wide = wide_terms(margin, symbols)
  is_simple =
    wide.all(term => term.factor.abs() == 1 and symbols.details[term.symbol].kind is not :uint64)
  is_comparison = margin.terms.size == 2
    and margin.constant == 0
    and margin.terms[0].factor == -margin.terms[1].factor
  if is_simple and (wide.size == 1 or is_comparison) { return [] }

  added = margin.terms.filter(term => term.factor > 0)
  is_length_known = added.all(term => not wide.has(term))
  room = if is_length_known {
    Linear { terms: added, constant: max(margin.constant, 0) }
  } else {
    linear.constant(spelling.far)
  }

  wide.flat_map(term => [linear.of_symbol(term.symbol), room.minus(linear.of_symbol(term.symbol))])
}

// A uint64 may turn negative as an int, so `len(b) - size` is compared without converting it. One
// that's capped can't, and gets no limits that would keep the other side from being negative.
fn is_unsigned_limit(margin: Linear, symbols: Symbols) -> Bool {
  (left, right) = spelling.sides(margin)
  right.as_symbol() is some(symbol)
    and symbols.details[symbol].kind is :uint64
    and (symbols.range_of(left).low >= 0 or not wide_terms(right, symbols).is_empty())
}

pub fn Guard.remedy(self, hidden: Hidden, symbols: Symbols) -> Remedy {
  if @is_hopeless() { return :change_bounds }
  if @is_empty() { return :fix_earlier }
  condition =
    @margins.map(margin => @clause(margin, symbols) else panic("add checks the names")).join(" || ")
  name = hidden.first_in(condition) else return :reject_if(condition)
  :unhide(condition, name)
}

fn Guard.clause(self, margin: Linear, symbols: Symbols) -> Text? {
  var (left, right) = spelling.sides(margin)
  if is_unsigned_limit(margin, symbols) {
    size = try spelling.own_text(right.terms[0].symbol, symbols)
    return "uint64({try spelling.sum_text(left, symbols)}) < uint64({size})"
  }

  // If the read's own bound is known not to overflow, it's kept together on the right.
  lengths = Linear {
    terms: left.terms.filter(term => symbols.details[term.symbol].kind is :length),
  }

  if not @may_overflow and not lengths.terms.is_empty() and lengths.terms != left.terms {
    (left, right) = (lengths, lengths.minus(margin))
  }

  // A number that may be huge stands alone on its side, where nothing is added to it.
  if @may_overflow and wide_terms(margin, symbols) is [wide] and wide.factor.abs() == 1 {
    alone = linear.of_symbol(wide.symbol)
    (left, right) = if wide.factor > 0 {
      (alone, alone.minus(margin))
    } else {
      (alone.plus(margin), alone)
    }
  }

  "{try spelling.sum_text(left, symbols)} < {try spelling.sum_text(right, symbols)}"
}
