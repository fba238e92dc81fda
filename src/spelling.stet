// Writes sums as Go expressions of type int. Each function returns none if a symbol has no name.
import ./code { Kind, Operator }
import ./extremes { Extreme }
import ./linear { Linear, Symbol }
import ./symbols { Operation, Symbols }

// Deeper expressions would be too long to read.
const max_depth_shown = 8

// The limit that a suggested check puts on a number that has no other. It's a terabyte, which is
// further than any offset in a record.
pub const far = 1 << 40

pub fn sum_text(sum: Linear, symbols: Symbols) -> Text? {
  if sum.as_constant() == far { return "1<<40" }

  var text = ""
  for term in sum.terms.sorted_by(term => term.factor < 0) {
    if term.factor < 0 { text.add("-") } else if text != "" { text.add("+") }
    if term.factor.abs() != 1 { text.add("{term.factor.abs()}*") }
    text.add(try int_text(term.symbol, symbols))
  }

  if text == "" or sum.constant < 0 { return "{text}{sum.constant}" }
  if sum.constant > 0 { "{text}+{sum.constant}" } else { text }
}

// Splits a margin into the two sides of `left >= right`, with no negative terms.
pub fn sides(margin: Linear) -> (Linear, Linear) {
  left = Linear { terms: margin.terms.filter(term => term.factor > 0) }
  if left.terms.is_empty() or margin.constant > 0 and left.terms.size < margin.terms.size {
    with_constant = left.shifted(margin.constant)
    return (with_constant, with_constant.minus(margin))
  }

  (left, left.minus(margin))
}

pub fn requirement(margin: Linear, symbols: Symbols) -> Text? {
  (left, right) = sides(margin)
  "{try sum_text(left, symbols)} >= {try sum_text(right, symbols)}"
}

const punctuation = ascii_set(" ()[]+-*/%&|^<>:,")

fn words_of(go: Str) -> Text {
  go.split_in(punctuation).filter(word => word != "").join(" ")
}

// Whether Go has a variable such as `r`, or a field such as `r.buf`, and not just its letters.
pub fn mentions(go: Str, name: Str) -> Bool {
  words = " {words_of(go)} "
  words.contains(" {words_of(name)} ") or words.contains(" {words_of(name)}.")
}

// Whether Go calls a function such as `len`, or converts to a type such as `int`.
pub fn calls(go: Str, name: Str) -> Bool {
  go.split('(')
    .list()
    .reversed()[1..]
    .any(before => before.split_in(punctuation).list().last() == name)
}

fn int_text(symbol: Symbol, symbols: Symbols) -> Text? {
  details = symbols.details[symbol]
  text = try own_text(symbol, symbols)
  match details.kind {
    :length => "len({text})"
    :int => if details.origin is :computed(_) { "({text})" } else { text }
    :flag | :address => none
    else => "int({text})"
  }
}

// The expression has the symbol's own type. For a length, it's the slice.
pub fn own_text(symbol: Symbol, symbols: Symbols) -> Text? {
  if symbols.names.get(symbol) is some(name) { return name }
  details = symbols.details[symbol]
  if details.depth > max_depth_shown or details.kind is :length | :address { return none }
  if details.origin is :extreme(extreme) { return extreme_text(extreme, details.kind, symbols) }
  :computed(operation) = details.origin else return none

  // Go works out constants as it compiles, and refuses those that overflow or divide by zero.
  if operation.right.as_constant() is some(number) {
    if operation.left.as_constant() is not none { return none }
    if number <= 0 and operation.operator is :divide | :remainder | :shift_left | :shift_right {
      return none
    }
  }

  if operation.operator is :convert {
    return "{operation.kind}({try sum_text(operation.left, symbols)})"
  }

  // Two names may have types of their own, which Go wouldn't mix.
  is_by_constant = operation.right.as_constant() is not none
  left = try operand_text(operation.left, operation, is_by_constant, symbols)
  right = if is_by_constant or operation.operator is :shift_left | :shift_right {
    "{try operand_text(operation.right, Operation { ..operation, kind: :int }, true, symbols)}"
  } else {
    try operand_text(operation.right, operation, false, symbols)
  }

  "{left} {sign(operation.operator)} {right}"
}

fn operand_text(sum: Linear, operation: Operation, may_keep_type: Bool, symbols: Symbols) -> Text? {
  if may_keep_type and sum.as_constant() is some(number) and operation.kind is :int {
    return "{number}"
  }

  if sum.as_symbol() is some(symbol) and (may_keep_type or operation.kind is :int) {
    if symbols.details[symbol].kind == operation.kind and symbols.names.get(symbol) is some(name) {
      return name
    }
  }

  text = try sum_text(sum, symbols)
  if operation.kind is :int and sum.as_symbol() is not none {
    text
  } else {
    "{operation.kind}({text})"
  }
}

fn extreme_text(extreme: Extreme, kind: Kind, symbols: Symbols) -> Text? {
  if not extreme.is_written { return none }
  left = try argument_text(extreme.left, extreme.right, kind, symbols)
  right = try argument_text(extreme.right, extreme.left, kind, symbols)
  "{if extreme.is_max { "max" } else { "min" }}({left}, {right})"
}

fn argument_text(sum: Linear, other: Linear, kind: Kind, symbols: Symbols) -> Text? {
  if kind is :int or sum.terms.is_empty() { return sum_text(sum, symbols) }
  if sum.as_symbol() is some(symbol) and symbols.details[symbol].kind == kind {
    text = try own_text(symbol, symbols)
    return if other.terms.is_empty() { text } else { "{kind}({text})" }
  }

  "{kind}({try sum_text(sum, symbols)})"
}

table sign(operator: Operator) -> Str {
  :add         => "+"
  :subtract    => "-"
  :multiply    => "*"
  :divide      => "/"
  :remainder   => "%"
  :bit_and     => "&"
  :bit_or      => "|"
  :bit_xor     => "^"
  :bit_clear   => "&^"
  :shift_left  => "<<"
  :shift_right => ">>"
  :convert     => ""
}
