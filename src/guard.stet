// Builds the length check that protects a run of reads.
import ./linear { Linear, Term }
import ./spelling
import ./symbols { Symbols }

pub type Remedy =
  | reject_if(Text)  // a Go condition
  | split_statement  // The size is worked out in the same statement that uses it.
  | change_bounds    // The read would be out of range in a record of any length.

// The check passes if all the margins are at least zero. They're tested in order, since a later one
// may read a byte that an earlier one protects.
pub data Guard { margins: List<Linear> = [], may_overflow: Bool = false }

pub fn Guard.is_empty(self) -> Bool { @margins.is_empty() }

pub fn Guard.is_hopeless(self) -> Bool { @margins.any(margin => margin.terms.is_empty()) }

// Returns false if a margin has something in it that has no name.
pub fn Guard.add(edit self, margins: [Linear], may_overflow: Bool, symbols: Symbols) -> Bool {
  if may_overflow { @may_overflow = true }
  limits = if may_overflow { margins.flat_map(margin => limits_for(margin, symbols)) } else { [] }
  for margin in limits + margins {
    if symbols.range_of(margin).low >= 0 { continue }
    if spelling.sum_text(margin, symbols) is none { return false }
    alike = @margins.find_where(other => {
      other.terms == margin.terms
        and is_unsigned_limit(other, symbols) == is_unsigned_limit(margin, symbols)
    })

    if alike is some(at) {
      @margins[at].constant = min(@margins[at].constant, margin.constant)
    } else {
      @margins.push(margin)
    }
  }

  true
}

// `len(b) < at+size` overflows if either is huge, so each is first kept from 0 to the length.
fn limits_for(margin: Linear, symbols: Symbols) -> List<Linear> {
  subtracted = margin.terms.filter(term => term.factor < 0)
  if subtracted is [only]
      and only.factor == -1
      and symbols.details[only.symbol].kind is not :uint64 {
    return []
  }

  lengths =
    margin.terms.filter(term => term.factor > 0 and symbols.details[term.symbol].kind is :length)
  room = Linear { terms: lengths, constant: max(margin.constant, 0) }
  subtracted
    .filter(term => symbols.details[term.symbol].kind is :int | :int64 | :uint64)
    .flat_map(term => {
      size = linear.of_symbol(term.symbol)
      if room == linear.constant(0) { [size] } else { [size, room.minus(size)] }
    })
}

// A uint64 may turn negative as an int, so `len(b) - size` is compared without converting it.
fn is_unsigned_limit(margin: Linear, symbols: Symbols) -> Bool {
  (_, right) = spelling.sides(margin)
  right.as_symbol() is some(symbol) and symbols.details[symbol].kind is :uint64
}

pub fn Guard.remedy(self, symbols: Symbols) -> Remedy {
  if @is_hopeless() { return :change_bounds }
  if @is_empty() { return :split_statement }
  :reject_if(
    @margins.map(margin => @clause(margin, symbols) else panic("add checks the names")).join(" || ")
  )
}

fn Guard.clause(self, margin: Linear, symbols: Symbols) -> Text? {
  var (left, right) = spelling.sides(margin)
  if is_unsigned_limit(margin, symbols) {
    size = try spelling.own_text(right.terms[0].symbol, symbols)
    return "uint64({try spelling.sum_text(left, symbols)}) < uint64({size})"
  }

  // A constant is safe beside a length, and not beside a number that may be huge.
  if @may_overflow and right.terms is [Term { factor: 1, .. }] and not left.terms.is_empty() {
    (left, right) = (left.shifted(-right.constant), Linear { terms: right.terms })
  } else if right.terms.is_empty() and not left.terms.is_empty() {
    (left, right) = (Linear { terms: left.terms }, linear.constant(-margin.constant))
  }

  "{try spelling.sum_text(left, symbols)} < {try spelling.sum_text(right, symbols)}"
}
