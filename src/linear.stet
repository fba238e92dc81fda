// Sums such as `length - 2 * count - 4`, over symbols that stand for numbers which aren't known.
// Every length, offset and size in a decoder is tracked as one of these.

pub type Symbol = Size

// These ranges keep a product of two within its type. A sum that leaves them fails with TooLarge.
pub type Factor = Int where -(1 << 24) <= it <= 1 << 24
pub type Constant = i128 where -(1 << 100) <= it <= 1 << 100

pub data TooLarge {}

TooLarge is Shown {
  fn text(self) -> LogLine {
    "the code has an offset with factors that are too large to follow"
  }
}

pub data Term { symbol: Symbol, factor: Factor }

// `combine` keeps the terms in order of their symbols and drops those that cancel, so equal sums
// compare as equal.
pub data Linear { terms: List<Term> = [], constant: Constant = 0 }

// One way that a run of the decoder could go: the number that each symbol stands for.
pub spec data World { numbers: List<Int> }

pub spec fn World.number(self, symbol: Int) -> Int { @numbers.get(symbol) else 0 }

pub spec fn World.total(self, terms: [Term]) -> Int {
  terms.sum(term => term.factor * @number(term.symbol))
}

pub spec fn World.value(self, sum: Linear) -> Int { @total(sum.terms) + sum.constant }

pub fn constant(number: Constant) -> Linear { Linear { constant: number } }

pub fn of_symbol(symbol: Symbol) -> Linear { Linear { terms: [Term { symbol, factor: 1 }] } }

// Returns `times_a * a + times_b * b`.
pub fn combine(times_a: Factor, a: Linear, times_b: Factor, b: Linear) -> Linear {
  claim if succeeds {
    every world: World {
      world.value(result) == times_a * world.value(a) + times_b * world.value(b)
    }
  }

  var terms = List<Term>(), in_a = 0, in_b = 0
  while in_a < a.terms.size or in_b < b.terms.size {
    invariant 0 <= in_a <= a.terms.size and 0 <= in_b <= b.terms.size
    invariant every world: World {
      world.total(terms)
        == times_a * world.total(a.terms[..in_a]) + times_b * world.total(b.terms[..in_b])
    }

    if in_b == b.terms.size
        or (in_a < a.terms.size and a.terms[in_a].symbol < b.terms[in_b].symbol) {
      push_term(edit terms, a.terms[in_a].symbol, times_a * a.terms[in_a].factor)
      in_a += 1
    } else if in_a == a.terms.size or b.terms[in_b].symbol < a.terms[in_a].symbol {
      push_term(edit terms, b.terms[in_b].symbol, times_b * b.terms[in_b].factor)
      in_b += 1
    } else {
      factor = times_a * a.terms[in_a].factor + times_b * b.terms[in_b].factor
      push_term(edit terms, a.terms[in_a].symbol, factor)
      in_a += 1
      in_b += 1
    }
  }

  total = i128(times_a) * a.constant + i128(times_b) * b.constant
  Linear { terms, constant: Constant.of(total) else fail TooLarge {} }
}

fn push_term(edit terms: List<Term>, symbol: Symbol, factor: Int) {
  claim if succeeds {
    every world: World {
      world.total(terms) == world.total(old terms) + factor * world.number(symbol)
    }
  }

  if factor != 0 {
    terms.push(Term { symbol, factor: Factor.of(factor) else fail TooLarge {} })
  }
}

pub fn Linear.plus(self, other: Linear) -> Linear { combine(1, self, 1, other) }

pub fn Linear.minus(self, other: Linear) -> Linear { combine(1, self, -1, other) }

pub fn Linear.times(self, factor: Factor) -> Linear { combine(factor, self, 0, constant(0)) }

pub fn Linear.shifted(self, by: Constant) -> Linear { @plus(constant(by)) }

pub fn Linear.as_constant(self) -> Constant? {
  if @terms.is_empty() { @constant } else { none }
}

pub fn Linear.as_symbol(self) -> Symbol? {
  [term] = @terms else return none
  if term.factor == 1 and @constant == 0 { term.symbol } else { none }
}

// Returns 0 if the sum doesn't have that symbol.
pub fn Linear.factor_of(self, symbol: Symbol) -> Factor {
  @terms.first_where(term => term.symbol == symbol)?.factor else 0
}
