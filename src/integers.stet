// What Go's operators give, for claims to compare with. None of this is built.
import ./code { Kind, Operator }

pub spec fn is_of_kind(number: Int, kind: Kind) -> Bool { kind.low <= number <= kind.high }

// Go keeps just the low bits of a result.
pub spec fn wrap(number: Int, kind: Kind) -> Int {
  claim is_of_kind(result, kind)
  claim if is_of_kind(number, kind) { result == number }

  wrap_between(number, kind.low, kind.high)
}

spec fn wrap_between(number: Int, low: Int, high: Int) -> Int {
  if high < low { return low }
  low + (number - low).floor_mod(high - low + 1)
}

// The result as if nothing wrapped. It's 0 where Go would panic.
pub spec fn exact(operator: Operator, a: Int, b: Int) -> Int {
  match operator {
    :add => a + b
    :subtract => a - b
    :multiply => a * b
    :divide => if b == 0 { 0 } else { a / b }
    :remainder => if b == 0 { 0 } else { a % b }
    :bit_and => a & b
    :bit_or => a | b
    :bit_xor => a ^ b
    :bit_clear => a & ~b
    :shift_left => if b < 0 { 0 } else { a << min(b, 64) }
    :shift_right => if b < 0 { 0 } else { a >> min(b, 64) }
    :convert => a
  }
}

pub proof fn power_of_two(step: Int) {
  require 0 < step <= 1 << 16, (step & (step - 1)) == 0
  claim u64(step).trailing_zeros() <= 16 and step == 1 << u64(step).trailing_zeros()
}

pub proof fn mask_rounds_down(a: Int, bits: Int) {
  require 0 <= bits <= 16
  claim (a & -(1 << bits)) == a.floor_div(1 << bits) * (1 << bits)
  claim (a & ~((1 << bits) - 1)) == a.floor_div(1 << bits) * (1 << bits)
}

pub spec fn is_all_ones(number: i128) -> Bool {
  0 <= number < 1 << 120 and (number & (number + 1)) == 0
}

// No operator on bits sets one that neither operand has room for.
pub proof fn bits_stay_within(a: i128, b: i128, ones: i128) {
  require is_all_ones(ones), -ones - 1 <= a <= ones, -ones - 1 <= b <= ones
  claim -ones - 1 <= (a & b) <= ones by bits
  claim -ones - 1 <= (a | b) <= ones by bits
  claim -ones - 1 <= (a ^ b) <= ones by bits
}

pub proof fn stays_of_kind(a: Int, b: Int, kind: Kind) {
  require kind is not :flag | :length | :address
  claim if is_of_kind(a, kind) and is_of_kind(b, kind) {
    is_of_kind(a & b, kind)
      and is_of_kind(a | b, kind)
      and is_of_kind(a ^ b, kind)
      and is_of_kind(a & ~b, kind)
  }
}
