// Works out how far into each slice a function reads, whether or not it checks first. This is only
// for the report. No verdict on a read depends on it.
import ./conditions { Conditions }
import ./linear { Linear, Symbol }
import ./spelling
import ./summary
import ./symbols { Symbols }

// A summary has no more margins than this, apart from their constants. The rest count as varying.
const max_margins = 16

// Without limits, the cases could multiply at each level of calls. Past the first, a read counts
// whatever the record holds, and past the second, whatever the caller passes.
const max_record_cases = 32
const max_cases = 128

pub type Distance =
  | fixed(Linear)    // a margin in terms of what the caller passes, as in `len(b) - offset - 4`
  | varying(Symbol)  // It reads further into this slice for some records.
  | stray            // It reads a slice that it can't trace, which may be any that has escaped.

// Whether a count that has this distance gains nothing from the other.
fn Distance.covers(self, other: Distance) -> Bool {
  match (self, other) {
    (:fixed(own), :fixed(margin)) => own.constant <= margin.constant and own.terms == margin.terms
    else => self == other
  }
}

// How far the function reads, in the calls that meet the conditions.
pub data Case { distance: Distance, conditions: Conditions }

fn Case.covers(self, other: Case) -> Bool {
  @distance.covers(other.distance) and @conditions.includes(other.conditions)
}

pub data Reach { cases: List<Case> = [] }

// Returns nothing for a margin that can't be about one of the caller's slices.
pub fn distances(read_margin: Linear, facts: [Linear], symbols: Symbols) -> List<Distance> {
  margin = symbols.unwrapped(read_margin)
  stray: List<Distance> = if symbols.is_stray(margin) { [:stray] } else { [] }
  slice = symbols.slice_behind(margin) else return stray
  settled = summary.for_all_passes(margin, facts, symbols) catch _ { none }
  if settled is some(fixed)
      and symbols.is_input(fixed)
      and not symbols.is_from_record(fixed)
      and fixed.factor_of(slice) <= max(margin.factor_of(slice), 1) {
    return stray + [:fixed(fixed)]
  }

  stray + [:varying(slice)]
}

// For reads that may go anywhere in a piece of this length. One with a fixed end gives nothing, as
// cutting it out was a read that far.
pub fn to_the_end(length: Linear, symbols: Symbols) -> List<Distance> {
  stray: List<Distance> = if symbols.is_stray(length) { [:stray] } else { [] }
  slice = symbols.slice_behind(length) else return stray
  stray + [:varying(slice)]
}

pub fn Reach.add(edit self, distance: Distance, conditions: Conditions, symbols: Symbols) {
  if conditions.is_impossible() { return }
  kept = conditions.only(sum => {
    symbols.is_input(sum)
      and @cases.size < (if symbols.is_setting(sum) { max_cases } else { max_record_cases })
  })

  case = Case { distance, conditions: kept }
  if @cases.any(other => other.covers(case)) { return }
  if distance is :fixed(margin) and not @has_room_for(margin) {
    slice = symbols.slice_behind(margin) else return
    return @add(:varying(slice), kept, symbols)
  }

  @insert(case, symbols)
}

// Paths that part and meet again make one case. A case takes the place of the first that it covers,
// so that sizes stay in the order of the reads.
fn Reach.insert(edit self, take case: Case, symbols: Symbols) {
  while @cases.first_where(other => {
    other.distance == case.distance
      and other.conditions.differs_in_one_sum(case.conditions)
      and not case.covers(other)
  }) is some(twin) {
    case.conditions = case.conditions.either(twin.conditions, symbols)
  }

  at = @cases.find_where(other => case.covers(other)) else @cases.size
  @cases.retain(other => not case.covers(other))
  @cases.insert(at, case)
}

fn Reach.has_room_for(self, margin: Linear) -> Bool {
  @cases.any(case => case.distance is :fixed(other) and other.terms == margin.terms)
    or @margins().size < max_margins
}

// Returns the furthest of each kind of margin, whatever its conditions.
fn Reach.margins(self) -> List<Linear> {
  var margins = List<Linear>()
  for case in @cases {
    :fixed(margin) = case.distance else continue
    if margins.find_where(other => other.terms == margin.terms) is some(at) {
      margins[at].constant = min(margins[at].constant, margin.constant)
    } else {
      margins.push(margin)
    }
  }

  margins
}

pub fn Reach.goes_past_parameters(self, symbols: Symbols) -> Bool {
  @cases.any(case => {
    slice: Symbol? = match case.distance {
      :fixed(margin) => symbols.slice_behind(margin)
      :varying(whole) => whole
      :stray => return true
    }

    slice is some(length) and symbols.details[length].origin is not :parameter(_)
  })
}

// How many bytes of one slice a function's reads need.
pub data Extent {
  slice: Text,
  sizes: List<Text>,  // It needs the largest of these.
  varies: Bool,       // It needs more for some records.
}

pub fn Reach.extents(self, symbols: Symbols) -> List<Extent> {
  furthest = @margins()
  varying = @cases.filter_map(case => if case.distance is :varying(slice) { slice } else { none })
  has_stray = @cases.any(case => case.distance is :stray)
  slices = Set.of(furthest.filter_map(margin => symbols.slice_behind(margin)) + varying)
    .into_list()
    .sorted()
  slices.filter_map(slice => {
    margins = furthest.filter(margin => symbols.slice_behind(margin) == slice)
    sizes = margins
      .map(margin => linear.of_symbol(slice).minus(margin))
      .filter(size => symbols.range_of(size).high > 0)
    texts = sizes.filter_map(size => spelling.sum_text(size, symbols))
    var varies = varying.has(slice) or texts.size < sizes.size
    if texts.is_empty() and not varies { return none }
    if has_stray and symbols.has_escaped(slice) { varies = true }
    Extent { slice: try symbols.names.get(slice), sizes: texts, varies }
  })
}
