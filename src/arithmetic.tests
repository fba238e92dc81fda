import ./code { Operator }

// What Go gives for two 8-bit numbers, or none if it panics.
fn in_go(operator: Operator, a: Int, b: Int, is_signed: Bool) -> Int? {
  exact = match operator {
    :add => a + b
    :subtract => a - b
    :multiply => a * b
    :divide => if b == 0 { return none } else { a / b }
    :remainder => if b == 0 { return none } else { a % b }
    :bit_and => a & b
    :bit_or => a | b
    :bit_xor => a ^ b
    :bit_clear => a & ~b
    :shift_left => if b < 0 { return none } else { a * (1 << min(b, 8)) }
    :shift_right => if b < 0 { return none } else { a >> min(b, 8) }
    :convert => a
  }

  if is_signed { Int(i8.wrap(exact)) } else { Int(u8.wrap(exact)) }
}

// Gives the number itself, or a symbol that checks have pinned to it.
fn operand(
  number: Int,
  is_constant: Bool,
  kind: Kind,
  edit state: State,
  edit symbols: Symbols,
) -> Linear {
  if is_constant { return linear.constant(number) }
  symbol = symbols.unknown(kind)
  state.learn_within(symbol, Range { low: number, high: number }, symbols)
  symbol
}

test "what's known of a result is true of Go's own answer" {
  is_signed = each(false, true)
  operator = each(Operator.all)
  kind: Kind = if is_signed { :int8 } else { :uint8 }
  numbers = [0, 1, 2, 3, 4, 7, 9, 100, 127, 128, 129, 251, 252, 254, 255].map(
    number => if is_signed { Int(i8.wrap(number)) } else { number }
  )

  for a in numbers {
    for b in numbers {
      answer = in_go(operator, a, b, is_signed) else continue
      for constants in 0..4 {
        var state = State {}, symbols = Symbols.new()
        left = operand(a, constants % 2 == 1, kind, edit state, edit symbols)
        right = operand(b, constants >= 2, kind, edit state, edit symbols)
        result = compute(Operation { operator, left, right, kind }, edit state, edit symbols)
        expect state.lowest(result, symbols) <= answer <= state.highest(result, symbols)
      }
    }
  }
}

test "a byte plus 2 is only a sum once it's known not to wrap" {
  var state = State {}, symbols = Symbols.new()
  size = symbols.unknown(:uint8)
  plus_two = Operation { operator: :add, left: size, right: linear.constant(2), kind: :uint8 }
  state.learn(linear.constant(254).minus(size), symbols)
  expect compute(plus_two, edit state, edit symbols) != size.shifted(2)

  state.learn(linear.constant(253).minus(size), symbols)
  expect compute(plus_two, edit state, edit symbols) == size.shifted(2)
}
