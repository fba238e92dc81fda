type SmallSum { factors: [i8; 3], constant: i8 }

fn SmallSum.built(self) -> Linear {
  var sum = constant(@constant)
  for symbol in reverse 0..3 { sum = combine(1, sum, @factors[symbol], of_symbol(symbol)) }
  sum
}

test "equal sums compare as equal, however they were built" (a: SmallSum, b: SmallSum) {
  expect a.built().plus(b.built()) == b.built().plus(a.built())
  expect a.built().plus(b.built()).minus(b.built()) == a.built()
  expect a.built().minus(a.built()).as_constant() == 0
  expect a.built().times(2).factor_of(1) == 2 * Int(a.factors[1])
}

test "a sum that's too large fails, and doesn't wrap" {
  expect of_symbol(0).times(1 << 24).times(2) fails TooLarge {}
  expect constant(1 << 100).shifted(1) fails TooLarge {}
}
