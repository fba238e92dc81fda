import ./code { Kind }
import ./linear { Linear, Term }
import ./symbols { Details, Symbols, range_of_kind }

type SmallFactor = Int where -1 <= it <= 1

// The symbols 0 and 1 are new objects, 2 is the caller's memory, and the rest are sizes.
fn sample_symbols() -> Symbols {
  var all = Symbols.new()
  for _ in 0..2 { _ = all.allocation() }
  for slot in 0..11 {
    kind: Kind = if slot == 0 { :address } else { :uint8 }
    _ = all.add(Details { origin: :parameter(slot), kind, is_input: true }, range_of_kind(kind))
  }

  all
}

fn objects_in(sum: Linear) -> List<Term> { sum.terms.filter(term => term.symbol < 2) }

// Stores go by these terms to tell that two addresses are apart.
test "shortening moves no value into a new object, or out of one" (changes: [SmallFactor; 10]) {
  var all = sample_symbols()
  sizes = Linear { terms: List.filled_by(10, at => Term { symbol: at + 3, factor: 1 }) }
  var other = sizes.times(each(1, -1))
  for at, change in changes {
    if at < 3 or change > 0 {
      other = linear.combine(1, other, change, linear.of_symbol(at + 3))
    }
  }

  long = sizes.plus(linear.of_symbol(each(0, 2)))
  other = other.plus(each(linear.constant(0), linear.of_symbol(1), linear.of_symbol(2)))
  var path = State {}
  path.values[:slot(0)] = other
  short = path.shortened(long, :address, edit all)
  expect short.terms.size < long.terms.size
  expect objects_in(path.values[:slot(0)]) == objects_in(other)
  expect objects_in(short) == objects_in(long)
}
