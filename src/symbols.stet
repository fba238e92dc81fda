// The numbers in one function that aren't known, and where each came from. This is shared by all
// of the function's paths.
import ./arithmetic { stands_for }
import ./code { Kind, Operator, SlotId }
import ./extremes { Extreme }
import ./facts { Range, fits }
import ./linear { Constant, Factor, Linear, Symbol, World }
import ./memory { Cell }

pub data Operation { operator: Operator, left: Linear, right: Linear, kind: Kind }

pub type Origin =
  | parameter(SlotId)
  | loaded(Cell)         // what was in memory when the function was called
  | allocated            // the address of a new object
  | computed(Operation)  // a result that isn't a sum, or may have wrapped around
  | extreme(Extreme)     // only while a check is worked out
  | passes               // how many times a loop has gone round
  | unknown

// Says that `step * passes <= room` for a loop's passes, unless the room is negative.
pub data Limit { step: Step, room: Linear }
type Step = Factor where it > 0

pub fn Limit.last_pass(self) -> Constant? {
  claim if result is some(last) {
    @room.terms.is_empty() and 0 <= @step * last <= @room.constant < @step * (last + 1)
  }

  room = try @room.as_constant()
  if room >= 0 { room / @step } else { none }
}

pub data Details {
  origin: Origin,
  kind: Kind,
  is_input: Bool = false,  // It's settled by what the caller passes.
  depth: Size = 0,         // how many operations lead to it
  is_from_record: Bool = false,

  // What a 64-bit result is, unless it wraps around. No fact rests on it, but the counts and the
  // suggested checks go by it, and so does the choice of how to follow a loop.
  unwrapped: Linear? = none,

  // For a length, the length of the caller's slice that it's left over from. Besides the counts,
  // Walk.is_length and Summary.asks_for go by it, so it bears on which reads are reported.
  slice: Symbol? = none,

  // For a length, that it may be of any slice that has escaped. Only the counts go by it.
  is_stray: Bool = false,
}

pub type Symbols {
  pub readonly ranges: List<Range> = [],
  pub details: List<Details> = [],
  pub names: Map<Symbol, Text> = Map(),       // Go expressions, as in code.Slot
  pub private_names: Set<Text> = Set(),       // those that only another package may use
  pub limits: Map<Symbol, Limit> = Map(),     // for loops' passes, which a caller may settle
  pub readonly escaped: Set<Symbol> = Set(),  // the caller's slices that it has lost sight of
  by_origin: Map<Origin, Symbol> = Map(),
}

// Whether each result's symbol has the number that its operation gives in this run.
pub spec fn Symbols.are_right_in(self, world: World) -> Bool {
  every origin, symbol in @by_origin {
    if origin is :computed(operation) { world.number(symbol) == stands_for(world, operation) }
  }
}

pub fn Symbols.new() -> Symbols { Symbols {} }

pub fn range_of_kind(kind: Kind) -> Range {
  Range { low: Constant(kind.low), high: Constant(kind.high) }
}

pub fn Symbols.add(edit self, take details: Details, range: Range) -> Linear {
  @ranges.push(range)
  @details.push(details)
  linear.of_symbol(@ranges.size - 1)
}

pub fn Symbols.unknown(edit self, kind: Kind) -> Linear {
  @add(Details { origin: :unknown, kind, is_stray: true }, range_of_kind(kind))
}

pub fn Symbols.allocation(edit self) -> Linear {
  @add(Details { origin: :allocated, kind: :address }, Range { ..range_of_kind(:address), low: 1 })
}

// Gives the same symbol whenever the origin is the same, so that a check on an expression also
// covers its next use.
pub fn Symbols.shared(edit self, take details: Details, range: Range) -> Linear {
  claim every world: World {
    if @are_right_in(world) {
      (old self).are_right_in(world)
        and if (old details).origin is :computed(operation) {
          world.value(result) == stands_for(world, operation)
        }
    }
  }

  claim every world: World {
    if fits(world, old @ranges) and range.low <= world.value(result) <= range.high {
      fits(world, @ranges)
    }
  }

  claim every world: World {
    if fits(world, @ranges) { fits(world, old @ranges) }
  }

  if @by_origin.get(details.origin) is some(symbol) { return linear.of_symbol(symbol) }
  @by_origin[details.origin] = @ranges.size
  @add(details, range)
}

pub fn Symbols.result_of(self, operation: Operation) -> Symbol? {
  claim if result is some(symbol) {
    every world: World {
      if @are_right_in(world) { world.number(symbol) == stands_for(world, operation) }
    }
  }

  copy @by_origin.get(:computed(operation))
}

pub fn Symbols.range_of(self, sum: Linear) -> Range { facts.range_of(sum, @ranges) }

pub fn Symbols.is_from_record(self, sum: Linear) -> Bool {
  sum.terms.any(term => @details[term.symbol].is_from_record)
}

pub fn Symbols.is_input(self, sum: Linear) -> Bool {
  sum.terms.all(term => @details[term.symbol].is_input)
}

// Whether the caller chooses it apart from the record, as it does a version or a width.
pub fn Symbols.is_setting(self, sum: Linear) -> Bool {
  sum.terms.all(term => {
    details = @details[term.symbol]
    details.is_input and not details.is_from_record and details.kind is not :length | :address
  })
}

pub fn Symbols.depth(self, sum: Linear) -> Size {
  sum.terms.map(term => @details[term.symbol].depth).max() else 0
}

// Returns the sum as a person would read it, with `offset + 4` taken to be four more than offset.
pub fn Symbols.unwrapped(self, sum: Linear) -> Linear {
  var total = sum
  for term in sum.terms {
    plain = @details[term.symbol].unwrapped else continue
    total = linear.combine(
      1,
      total,
      term.factor,
      plain.minus(linear.of_symbol(term.symbol)),
    ) catch _ {
      return sum
    }
  }

  total
}

// Returns the length of the caller's slice that a length or a margin is what's left of.
pub fn Symbols.slice_behind(self, sum: Linear) -> Symbol? {
  term =
    try sum.terms.first_where(term => term.factor > 0 and @details[term.symbol].kind is :length)
  if @details[term.symbol].is_input { term.symbol } else { @details[term.symbol].slice }
}

pub fn Symbols.is_stray(self, sum: Linear) -> Bool {
  sum.terms.any(
    term => term.factor > 0
      and @details[term.symbol] is Details { kind: :length, is_stray: true, .. }
  )
}

pub fn Symbols.escape(edit self, length: Linear) {
  if @slice_behind(length) is some(slice) { @escaped.add(slice) }
}

// Whether a stray length may be what's left of this slice. Any code may reach one that's in memory.
pub fn Symbols.has_escaped(self, slice: Symbol) -> Bool {
  @escaped.has(slice) or @details[slice].origin is :loaded(_)
}

pub fn Symbols.name(edit self, value: Linear, text: Str) {
  if text != "" and value.as_symbol() is some(symbol) and not @names.has(symbol) {
    @names[symbol] = text
  }
}

// Returns a symbol for a place that holds one of these values, depending on the path.
pub fn Symbols.one_of(edit self, values: [Linear], kind: Kind) -> Linear {
  slices = values.filter_map(value => @slice_behind(value))
  is_mixed = kind is :length and slices.any(slice => slice != slices[0])
  if is_mixed { @escaped.extend(slices) }
  details = Details {
    origin: :unknown,
    kind,
    is_from_record: values.any(value => @is_from_record(value)),
    slice: slices.first(),
    is_stray: is_mixed or values.any(value => @is_stray(value)),
  }

  @add(details, range_of_kind(kind))
}
