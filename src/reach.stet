// Works out how far into each slice a function reads, whether or not it checks first. This is only
// for the report. No verdict on a read depends on it.
import ./linear { Linear, Symbol }
import ./spelling
import ./summary
import ./symbols { Symbols }

// A summary lists no more margins than this. The rest count as varying.
const max_margins = 16

pub data Reach {
  margins: List<Linear> = [],  // in terms of what the caller passes, as in `len(b) - offset - 4`
  varying: List<Symbol> = [],  // the slices that it reads further into for some records
}

pub fn Reach.add(edit self, read_margin: Linear, facts: [Linear], symbols: Symbols) {
  margin = symbols.unwrapped(read_margin)
  slice = symbols.slice_behind(margin) else return
  settled = summary.for_all_passes(margin, facts, symbols) catch _ { none }
  if settled is some(fixed) and symbols.is_input(fixed) and not symbols.is_from_record(fixed) {
    if @margins.find_where(other => other.terms == fixed.terms) is some(at) {
      @margins[at].constant = min(@margins[at].constant, fixed.constant)
      return
    }

    if @margins.size < max_margins { return @margins.push(fixed) }
  }

  @varying.push_unique(slice)
}

// How many bytes of one slice a function's reads need.
pub data Extent {
  slice: Text,
  sizes: List<Text>,  // It needs the largest of these.
  varies: Bool,       // It needs more for some records.
}

pub fn Reach.extents(self, symbols: Symbols) -> List<Extent> {
  slices = Set.of(@margins.filter_map(margin => symbols.slice_behind(margin)) + @varying)
    .into_list()
    .sorted()
  slices.filter_map(slice => {
    margins = @margins.filter(margin => symbols.slice_behind(margin) == slice)
    sizes = margins
      .map(margin => linear.of_symbol(slice).minus(margin))
      .filter(size => symbols.range_of(size).high > 0)
    texts = sizes.filter_map(size => spelling.sum_text(size, symbols))
    varies = @varying.has(slice) or texts.size < sizes.size
    if texts.is_empty() and not varies { return none }
    Extent { slice: try symbols.names.get(slice), sizes: texts, varies }
  })
}
