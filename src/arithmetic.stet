// Go's integer arithmetic, on sums. Go wraps around silently, so `n + 2` is only taken to be two
// more than n where the checks show that it fits its type. Otherwise it gets a symbol of its own.
import ./code { Kind }
import ./facts { Range, passes }
import ./integers { exact, is_of_kind, wrap }
import ./linear { Constant, Factor, Linear, World }
import ./state { State }
import ./symbols { Details, Operation, Symbols, range_of_kind }

// Longer or steeper sums aren't offsets. These limits leave room to add and compare the rest.
const max_terms = 256
pub const max_factor = 1 << 16

// Each call works an input out again, which would take too long for a checksum.
const max_input_depth = 8

pub fn is_manageable(sum: Linear) -> Bool {
  sum.terms.size <= max_terms and sum.terms.all(term => term.factor.abs() <= max_factor)
}

spec fn exact_in(world: World, operation: Operation) -> Int {
  exact(operation.operator, world.value(operation.left), world.value(operation.right))
}

// The number that a result's symbol stands for. That's Go's answer wherever Go works it out. But a
// caller also works out its helpers' operations on paths where their operands are out of range.
pub spec fn stands_for(world: World, operation: Operation) -> Int {
  opaque
  number = exact_in(world, operation)
  if is_by_constant(operation) or is_of_kind(number, operation.kind) { return number }
  if operation.operator is :remainder | :bit_and | :bit_or | :bit_xor | :bit_clear { return 0 }
  wrap(number, operation.kind)
}

spec fn is_by_constant(operation: Operation) -> Bool {
  operation.right.terms.is_empty() and match operation.operator {
    :divide | :remainder => 0 < operation.right.constant <= max_factor
    :shift_right => 0 <= operation.right.constant <= 16
    else => false
  }
}

// Go only converts a number, or shifts by one, that may be of another type.
spec fn has_typed_operands(world: World, operation: Operation) -> Bool {
  (operation.operator is :convert or is_of_kind(world.value(operation.left), operation.kind))
    and (operation.operator is :convert | :shift_left | :shift_right
      or is_of_kind(world.value(operation.right), operation.kind))
}

proof fn stands_for_answer(operation: Operation) {
  claim every world: World {
    if operation.kind is not :flag | :length | :address and has_typed_operands(world, operation) {
      stands_for(world, operation) == wrap(exact_in(world, operation), operation.kind)
    }
  } by {
    integers.stays_of_kind(
      world.value(operation.left),
      world.value(operation.right),
      operation.kind,
    )
  }
}

// A run that passed the checks before a step passes all that the path knows after it, once each new
// symbol has the number that it stands for.
pub spec fn stays_true(
  world: World,
  before: State,
  earlier: Symbols,
  after: State,
  later: Symbols,
) -> Bool {
  if later.are_right_in(world) {
    earlier.are_right_in(world)
      and (if facts.fits(world, later.ranges) { facts.fits(world, earlier.ranges) })
      and if passes(world, before.facts, earlier.ranges) {
        passes(world, after.facts, later.ranges)
      }
  }
}

pub fn compute(operation: Operation, edit state: State, edit symbols: Symbols) -> Linear {
  // Arithmetic never teaches a path anything false, whatever its operands are.
  claim every world: World { stays_true(world, old state, old symbols, state, symbols) }

  // The result is Go's own answer, even where that wraps around.
  claim if succeeds and operation.kind is not :flag | :length | :address {
    every world: World {
      if symbols.are_right_in(world)
          and passes(world, old state.facts, old symbols.ranges)
          and has_typed_operands(world, operation) {
        world.value(result) == wrap(exact_in(world, operation), operation.kind)
      }
    }
  }

  claim if succeeds and not result.terms.is_empty() and operation.kind is not :length | :address {
    every world: World {
      if symbols.are_right_in(world) and passes(world, old state.facts, old symbols.ranges) {
        world.value(result) == stands_for(world, operation)
      }
    }
  }

  proof stands_for_answer(operation)
  plain = exact_result(operation, edit state, edit symbols) catch _ { none }
  if plain is some(sum)
      and is_manageable(sum)
      and stays_in_kind(sum, operation.kind, state, symbols) {
    if operation.kind is not :length | :address {
      tie_to_earlier(operation, sum, edit state, symbols)
    }

    return sum
  }

  if plain is some(sum) and sum.as_constant() is some(number) {
    return wrapped(number, operation.kind)
  }

  result = symbol_for(operation, edit symbols)
  if plain is some(sum) and is_manageable(sum) and operation.kind is :int | :int64 | :uint64 {
    symbols.details[result.terms[0].symbol].unwrapped = symbols.unwrapped(sum)
  }

  if operation.operator is :remainder and state.implies(operation.right.shifted(-1), symbols) {
    state.learn(operation.right.minus(result).shifted(-1), symbols)
    if state.implies(operation.left, symbols) { state.learn(result, symbols) }
  }

  if operation.operator is :bit_and | :bit_clear and state.implies(operation.left, symbols) {
    state.learn(result, symbols)
    state.learn(operation.left.minus(result), symbols)
  }

  // A checksum's long chain of such facts would only cost time, and so would one that the operands'
  // ranges already give.
  if operation.operator is :bit_or
      and operation.right.as_constant() is not none
      and symbols.depth(operation.left) == 0
      and ceiling(operation, symbols) is none
      and state.implies(operation.left, symbols)
      and state.implies(operation.right, symbols) {
    state.learn(result, symbols)
    state.learn(operation.left.plus(operation.right).minus(result), symbols)
  }

  result
}

// Teaches a path what it can now tell of an operation that was worked out when it knew less.
pub fn compute_again(operation: Operation, edit state: State, edit symbols: Symbols) {
  claim every world: World { stays_true(world, old state, old symbols, state, symbols) }

  if operation.kind is :length | :address { return }
  result = compute(operation, edit state, edit symbols)
  symbol = symbols.result_of(operation) else return
  if result.terms.is_empty() { return }
  state.learn_within(result.minus(linear.of_symbol(symbol)), Range { low: 0, high: 0 }, symbols)
}

// A check may have been made on `size + 2` before it was known to fit, and it's still of use.
fn tie_to_earlier(operation: Operation, sum: Linear, edit state: State, symbols: Symbols) {
  claim every world: World {
    if world.value(sum) == stands_for(world, operation) {
      stays_true(world, old state, symbols, state, symbols)
    }
  }

  symbol = symbols.result_of(operation) else return
  if state.facts.all(fact => fact.factor_of(symbol) == 0) { return }
  state.learn_within(sum.minus(linear.of_symbol(symbol)), Range { low: 0, high: 0 }, symbols)
}

fn wrapped(number: Constant, kind: Kind) -> Linear {
  linear.constant(Constant(kind.low + (number - kind.low).floor_mod(kind.high - kind.low + 1)))
}

fn stays_in_kind(sum: Linear, kind: Kind, state: State, symbols: Symbols) -> Bool {
  if kind is :length | :address { return true }  // These aren't Go's own arithmetic.
  range = range_of_kind(kind)
  state.implies(sum.shifted(-range.low), symbols)
    and state.implies(linear.constant(range.high).minus(sum), symbols)
}

// Returns the result as if nothing wrapped, or none if it isn't a sum.
fn exact_result(operation: Operation, edit state: State, edit symbols: Symbols) -> Linear? {
  claim every world: World { stays_true(world, old state, old symbols, state, symbols) }
  claim if succeeds and result is some(sum) {
    every world: World {
      if symbols.are_right_in(world) { world.value(sum) == exact_in(world, operation) }
    }
  }

  if constant_bits(operation) is some(bits) { return linear.constant(bits) }

  Operation { operator, left, right, kind } = operation
  match operator {
    :convert => left
    :add => left.plus(right)
    :subtract => left.minus(right)
    :multiply => if as_factor(left) is some(by) {
      right.times(by)
    } else {
      left.times(try as_factor(right))
    }
    :shift_left => left.times(try power_of_two(right))
    :shift_right => rounded_down(left, try power_of_two(right), kind, edit state, edit symbols)
    :divide => quotient(left, try as_divisor(right), kind, edit state, edit symbols)
    :remainder => {
      divisor = try as_divisor(right)
      rest = left.minus(quotient(left, divisor, kind, edit state, edit symbols).times(divisor))
      if rest.as_constant() is not none { return rest }

      // As a symbol, it has a small range and can be written as the code has it.
      result = symbol_for(operation, edit symbols)
      state.learn_within(rest.minus(result), Range { low: 0, high: 0 }, symbols)
      result
    }
    :bit_and | :bit_clear => {
      // Decoders round a size to a multiple of 4 by `&^ 3` or `& -4`.
      step = try as_divisor(if operator is :bit_and { right.times(-1) } else { right.shifted(1) })
      if (step & (step - 1)) != 0 { return none }
      proof integers.power_of_two(step)
      prove every world: World {
        exact_in(world, operation) == world.value(left).floor_div(step) * step
      } by {
        integers.mask_rounds_down(world.value(left), u64(step).trailing_zeros())
      }

      rounded_down(left, step, kind, edit state, edit symbols).times(step)
    }
    :bit_or | :bit_xor => none
  }
}

// A helper's test such as `flags&4 != 0` is settled if the caller passes a number.
fn constant_bits(operation: Operation) -> Int? {
  claim if result is some(bits) {
    every world: World { bits == exact_in(world, operation) }
  }

  left = try Int.of(try operation.left.as_constant())
  right = try Int.of(try operation.right.as_constant())
  match operation.operator {
    :bit_and => left & right
    :bit_or => left | right
    :bit_xor => left ^ right
    :bit_clear => left & ~right
    :shift_right if right >= 0 => left >> min(right, 63)
    else => none
  }
}

fn as_factor(sum: Linear) -> Factor? { Factor.of(try sum.as_constant()) }

fn as_divisor(sum: Linear) -> Factor? {
  factor = try as_factor(sum)
  if 0 < factor <= max_factor { factor } else { none }
}

fn power_of_two(exponent: Linear) -> Factor? {
  bits = try as_factor(exponent)
  if 0 <= bits <= 16 { 1 << bits } else { none }
}

fn rounded_down(
  sum: Linear,
  divisor: Factor,
  kind: Kind,
  edit state: State,
  edit symbols: Symbols,
) -> Linear {
  proved require 0 < divisor <= max_factor and (divisor & (divisor - 1)) == 0
  claim every world: World { stays_true(world, old state, old symbols, state, symbols) }
  claim if succeeds {
    every world: World {
      if symbols.are_right_in(world) { world.value(result) == world.value(sum).floor_div(divisor) }
    }
  }

  if sum.as_constant() is some(number) { return linear.constant(number.floor_div(divisor)) }

  proof integers.power_of_two(divisor)

  // `right` is a shift's exponent, as the divisor is a power of two.
  exponent = linear.constant(u64(divisor).trailing_zeros())
  result =
    symbol_for(Operation { operator: :shift_right, left: sum, right: exponent, kind }, edit symbols)
  state.learn_within(sum.minus(result.times(divisor)), Range { low: 0, high: divisor - 1 }, symbols)
  result
}

// Go's division rounds toward zero.
fn quotient(
  sum: Linear,
  divisor: Factor,
  kind: Kind,
  edit state: State,
  edit symbols: Symbols,
) -> Linear {
  proved require 0 < divisor <= max_factor
  claim every world: World { stays_true(world, old state, old symbols, state, symbols) }
  claim if succeeds {
    every world: World {
      if symbols.are_right_in(world) { world.value(result) == world.value(sum) / divisor }
    }
  }

  if sum.as_constant() is some(number) { return linear.constant(number / divisor) }

  right = linear.constant(divisor)
  result = symbol_for(Operation { operator: :divide, left: sum, right, kind }, edit symbols)
  least_rest = if state.implies(sum, symbols) { 0 } else { 1 - divisor }
  state.learn_within(
    sum.minus(result.times(divisor)),
    Range { low: least_rest, high: divisor - 1 },
    symbols,
  )
  result
}

fn symbol_for(operation: Operation, edit symbols: Symbols) -> Linear {
  claim every world: World {
    if symbols.are_right_in(world) {
      (old symbols).are_right_in(world)
        and facts.fits(world, old symbols.ranges) == facts.fits(world, symbols.ranges)
        and (if succeeds { world.value(result) == stands_for(world, operation) })
    }
  }

  depth = 1 + max(symbols.depth(operation.left), symbols.depth(operation.right))
  details = Details {
    depth,
    origin: :computed(operation),
    kind: operation.kind,
    is_input: depth <= max_input_depth
      and symbols.is_input(operation.left)
      and symbols.is_input(operation.right),
    is_from_record: symbols.is_from_record(operation.left)
      or symbols.is_from_record(operation.right),
  }

  symbols.shared(details, range_for(operation, symbols))
}

// A helper may only divide `size - 8` once it has checked the size, but its callers work that out
// on all of their paths. So the range of a quotient can't rest on its operand's type, or tying the
// two together would teach them that the check passes.
fn range_for(operation: Operation, symbols: Symbols) -> Range {
  claim if succeeds {
    every world: World {
      if facts.fits(world, symbols.ranges) {
        result.low <= stands_for(world, operation) <= result.high
      }
    }
  }

  left = symbols.range_of(operation.left)
  match (operation.operator, divisor_of(operation)) {
    (:remainder, some(by)) => Range { low: if left.low >= 0 { 0 } else { 1 - by }, high: by - 1 }
    (:divide, some(by)) => Range { low: left.low / by, high: left.high / by }
    (_, some(by)) => Range { low: left.low.floor_div(by), high: left.high.floor_div(by) }
    _ if ceiling(operation, symbols) is some(high) and high <= operation.kind.high => {
      Range { low: 0, high: Constant(high) }
    }
    else => range_of_kind(operation.kind)
  }
}

// Returns none unless it divides by a constant that's followed exactly.
fn divisor_of(operation: Operation) -> Factor? {
  match operation.operator {
    :divide | :remainder => as_divisor(operation.right)
    :shift_right => power_of_two(operation.right)
    else => none
  }
}

// Returns a number that the result is between zero and, before any wrapping. It can't use a path's
// facts, since other paths share the result's symbol.
fn ceiling(operation: Operation, symbols: Symbols) -> i128? {
  claim if succeeds and result is some(high) {
    every world: World {
      if facts.fits(world, symbols.ranges) { 0 <= exact_in(world, operation) <= high }
    }
  }

  left = natural_ceiling(operation.left, symbols)
  right = natural_ceiling(operation.right, symbols)
  least = symbols.range_of(operation.right).low
  match operation.operator {
    :add => try left + try right
    :multiply => (try left).checked_mul(try right)
    :shift_left => if try right < 63 {
      (try left).checked_mul(i128(1) << Int(try right))
    } else {
      none
    }
    :divide => if least >= 0 { (try left) / max(least, 1) } else { none }
    :shift_right => (try left) >> Int(least.clamp(0, 64))
    :remainder | :bit_clear | :convert => left
    :bit_and => if left is some(a) and right is some(b) { min(a, b) } else { left else right }
    :bit_or | :bit_xor => {
      ones = all_ones(max(try left, try right))
      prove every world: World {
        if facts.fits(world, symbols.ranges) { 0 <= exact_in(world, operation) <= ones }
      } by {
        if facts.fits(world, symbols.ranges) {
          integers.bits_stay_within(world.value(operation.left), world.value(operation.right), ones)
        }
      }

      ones
    }
    :subtract => none
  }
}

// Returns the most that a sum can be, or none if it may be negative.
fn natural_ceiling(sum: Linear, symbols: Symbols) -> Constant? {
  claim if succeeds and result is some(high) {
    every world: World {
      if facts.fits(world, symbols.ranges) { 0 <= world.value(sum) <= high }
    }
  }

  range = symbols.range_of(sum)
  if range.low >= 0 { range.high } else { none }
}

// Sets every bit below the highest one.
fn all_ones(number: Constant) -> i128 {
  claim result >= number and integers.is_all_ones(result)

  var ones: i128 = 0
  while ones < number { ones = 2 * ones + 1 }
  ones
}
