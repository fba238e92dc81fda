// The numbers in one function that aren't known, and where each came from. This is shared by all
// of the function's paths.
import ./code { Kind, Operator, SlotId }
import ./facts { Range }
import ./linear { Constant, Linear, Symbol }
import ./memory { Cell }

pub data Operation { operator: Operator, left: Linear, right: Linear, kind: Kind }

pub type Origin =
  | parameter(SlotId)
  | loaded(Cell)         // what was in memory when the function was called
  | allocated            // the address of a new object
  | computed(Operation)  // a result that isn't a sum, or may have wrapped around
  | passes               // how many times a loop has gone round
  | unknown

pub data Details {
  origin: Origin,
  kind: Kind,
  is_input: Bool = false,  // It's settled by what the caller passes.
  depth: Size = 0,         // how many operations lead to it
  is_from_record: Bool = false,
}

pub type Symbols {
  pub readonly ranges: List<Range> = [],
  pub details: List<Details> = [],
  by_origin: Map<Origin, Symbol> = Map(),
}

pub fn Symbols.new() -> Symbols { Symbols {} }

pub fn range_of_kind(kind: Kind) -> Range {
  Range { low: Constant(kind.low), high: Constant(kind.high) }
}

pub fn Symbols.add(edit self, take details: Details, range: Range) -> Linear {
  @ranges.push(range)
  @details.push(details)
  linear.of_symbol(@details.size - 1)
}

pub fn Symbols.unknown(edit self, kind: Kind) -> Linear {
  @add(Details { origin: :unknown, kind }, range_of_kind(kind))
}

pub fn Symbols.allocation(edit self) -> Linear {
  @add(Details { origin: :allocated, kind: :address }, Range { ..range_of_kind(:address), low: 1 })
}

// Gives the same symbol whenever the origin is the same, so that a check on an expression also
// covers its next use.
pub fn Symbols.shared(edit self, take details: Details, range: Range) -> Linear {
  if @by_origin.get(details.origin) is some(symbol) { return linear.of_symbol(symbol) }
  @by_origin[details.origin] = @details.size
  @add(details, range)
}

pub fn Symbols.range_of(self, sum: Linear) -> Range { facts.range_of(sum, @ranges) }

pub fn Symbols.is_from_record(self, sum: Linear) -> Bool {
  sum.terms.any(term => @details[term.symbol].is_from_record)
}

pub fn Symbols.is_input(self, sum: Linear) -> Bool {
  sum.terms.all(term => @details[term.symbol].is_input)
}

pub fn Symbols.depth(self, sum: Linear) -> Size {
  sum.terms.map(term => @details[term.symbol].depth).max() else 0
}
