// What a function's callers have to know about it, in terms of its own symbols.
import ./bounds { Demand }
import ./code { Function }
import ./facts
import ./finding { Cause, Finding, Gap, Subject }
import ./huge
import ./linear { Constant, Linear, Symbol, World }
import ./merge
import ./reach { Reach }
import ./state { State, symbols_in }
import ./symbols { Symbols }

// Without limits, summaries could double in size at each level of calls. Past these, needs are
// reported and knowledge is dropped. The first leaves room for a few reads under each of 256 tags.
const max_conditional_needs = 1000
const max_needs = 4000
const max_exits = 4
const max_chosen_exits = 8
const max_exit_cells = 64
const max_exit_facts = 32

// Something that a read needs, and that the function doesn't check.
pub data Need {
  demand: Demand,
  conditions: List<Linear>,  // The read only happens if these hold.
  read: Cause,

  // If a caller doesn't meet the need, the call is reported, unless it's this instead. That's for
  // a read that depends on the record, which only the function that makes it can check exactly.
  culprit: Finding?,
  is_accepted: Bool,  // A comment accepts it, so it's never reported.
}

pub spec fn all_hold(world: World, conditions: [Linear]) -> Bool {
  every fact in conditions { world.value(fact) >= 0 }
}

// Whether a run that gets to a read, as it does if the conditions hold, has enough bytes for it.
pub spec fn has_enough(world: World, conditions: [Linear], margin: Linear) -> Bool {
  if all_hold(world, conditions) { world.value(margin) >= 0 }
}

// It takes either the needs that are accepted, or the others.
spec fn meets_needs(world: World, needs: [Need], is_accepted: Bool) -> Bool {
  every need in needs {
    if need.is_accepted == is_accepted { has_enough(world, need.conditions, need.demand.margin) }
  }
}

// No loop goes round a negative number of times.
spec fn counts_passes(world: World, symbols: Symbols) -> Bool {
  every symbol, details in symbols.details {
    if details.origin is :passes { world.number(symbol) >= 0 }
  }
}

// A gap that's reported at a call, if at all. It became part of the need with this margin's terms.
pub data PassedUp { margin: Linear, gap: Gap }

pub data SummaryId { function: Size, variant: Size }
pub data NeedId { summary: SummaryId, index: Size }

// The call at this step was followed through this summary.
pub data Use { step: Size, summary: SummaryId }

// What became of a read or a call that the function's own checks don't cover.
pub data Source {
  step: Size,
  shortfall: Constant,
  callee_needs: List<NeedId>,  // as in a Gap
  is_reported: Bool,
  need: Size?,         // the need that it became part of
  constant: Constant,  // what that need's margin would have, if it had no other source
  is_to_scale: Bool,   // Each byte that a caller is short by leaves this short by one.
}

pub data Summary {
  assumptions: List<Linear>,  // It only applies to calls that meet these.
  needs: List<Need>,
  uncovered: List<Finding>,  // No caller can help with these.
  exits: List<State>,        // the ways in which it returns
  passed_up: List<PassedUp> = [],
  sources: List<Source> = [],
  reach: Reach = Reach {},
  uses: Set<Use> = Set(),
  has_skippable_write: Bool = false,  // What it leaves in memory may depend on a `&&` or `||`.
}

// Whether a gap is reported, or else is closed in every call that meets the needs. Outside code
// meets none. If the gap isn't accepted, it can't rest on a finding or a need that is.
pub spec fn Summary.deals_with(self, gap: Gap, is_exposed: Bool, symbols: Symbols) -> Bool {
  (any found in @uncovered {
    is_reported_alike(found, gap.culprit else gap.finding)
      and found.is_accepted == gap.finding.is_accepted
  })
    or (not is_exposed and every world: World {
      if counts_passes(world, symbols) and meets_needs(world, @needs, gap.finding.is_accepted) {
        has_enough(world, gap.facts, gap.margin)
      }
    })
}

pub fn summarize(
  function: Function,
  is_exposed: Bool,
  assumptions: [Linear],
  gaps: [Gap],
  take ends: List<State>,
  edit symbols: Symbols,
) -> Summary {
  // The harm that must never happen: a read is neither reported nor left for the callers to cover.
  claim if succeeds {
    every gap in gaps { result.deals_with(gap, is_exposed, symbols) }
  }

  var summary = Summary {
    assumptions,
    needs: [],
    uncovered: [],
    exits: exits(function, ends, edit symbols),
  }

  conditional = function.conditional_steps()
  all = drafts(gaps, assumptions, symbols)
  for at, draft in all {
    invariant every gap in gaps {
      every done in all[..at] {
        if done.covers(gap, symbols) { summary.deals_with(gap, is_exposed, symbols) }
      }
    }

    summary.take_on(draft, is_exposed, conditional[draft.gap.finding.step], symbols)
  }

  summary
}

// Passes a need up to the callers, or reports it, or both.
fn Summary.take_on(
  edit self,
  take draft: Draft,
  is_exposed: Bool,
  is_conditional: Bool,
  symbols: Symbols,
) {
  claim if succeeds {
    every gap: Gap {
      if (old self).deals_with(gap, is_exposed, symbols) or (old draft).covers(gap, symbols) {
        @deals_with(gap, is_exposed, symbols)
      }
    }
  }

  draft.conditions.retain(fact => not @asks_for(fact, symbols))
  gap = draft.gap
  var need = draft.need(is_conditional, symbols)
  is_settled = symbols.is_input(need.demand.margin)

  // A plain need asks for more than a conditional one, but any number of them merge into one.
  if @is_crowded()
      and is_settled
      and not symbols.is_from_record(need.demand.margin)
      and @find_alike(need) is none {
    need = Need { ..need, conditions: [], culprit: none }
  }

  is_passed_up = @needs.size < max_needs and (gap.culprit is none or is_settled)
  is_reported = is_exposed or not is_passed_up
  if is_reported { @uncovered.push(gap.reported()) }
  if is_passed_up and need.culprit is none and not need.is_accepted {
    @passed_up.push(PassedUp { margin: need.demand.margin, gap })
  }

  is_needed = is_passed_up and not (is_exposed and need.culprit is not none)
  index = if is_needed { some(@add(need)) } else { none }
  @sources.push(Source {
    step: gap.finding.step,
    shortfall: gap.finding.shortfall,
    callee_needs: gap.callee_needs,
    is_reported,
    need: index,
    constant: draft.margin.constant,
    is_to_scale: draft.is_to_scale(symbols),
  })
}

// Getting through a loop shows that the slice had enough bytes for it. Callers have to see to that
// anyway, so it doesn't make the reads after the loop conditional.
fn Summary.asks_for(self, fact: Linear, symbols: Symbols) -> Bool {
  if symbols.slice_behind(fact) is none { return false }

  // Anything would follow from a need that can't be met.
  plain = @needs.filter_map(need => {
    margin = need.demand.margin
    if need.culprit is none and not margin.terms.is_empty() { copy margin } else { none }
  })

  facts.implies(plain, fact, symbols.ranges)
}

fn Summary.is_crowded(self) -> Bool { @needs.size >= max_conditional_needs }

// Finds a need that this one can merge with. They have to be reported at the same place, and while
// there's room, to differ only in their number of bytes.
fn Summary.find_alike(self, need: Need) -> Size? {
  claim if result is some(at) {
    at < @needs.size
      and @needs[at].demand.margin.terms == need.demand.margin.terms
      and @needs[at].is_accepted == need.is_accepted
  }

  @needs.find_last_where(other => {
    other.demand.margin.terms == need.demand.margin.terms
      and other.is_accepted == need.is_accepted
      and other.culprit?.subject() == need.culprit?.subject()
      and (need.culprit is none
        or @is_crowded()
        or (other.read == need.read and other.conditions == need.conditions))
  })
}

// Of two needs that are alike, the larger covers both. Returns its position.
fn Summary.add(edit self, take need: Need) -> Size {
  claim identical(@uncovered, old @uncovered)
  claim every world: World, is_accepted: Bool {
    if meets_needs(world, @needs, is_accepted) {
      meets_needs(world, old @needs, is_accepted) and meets_needs(world, [old need], is_accepted)
    }
  }

  at = @find_alike(need) else {
    @needs.push(need)
    return @needs.size - 1
  }

  conditions = need.conditions.filter(fact => @needs[at].conditions.has(fact))
  if need.demand.margin.constant < @needs[at].demand.margin.constant { @needs[at] = need }
  @needs[at].conditions = conditions
  at
}

// A need on its way to being worked out, from one gap or from several that are alike.
data Draft { gap: Gap, margin: Linear, conditions: List<Linear>, has_lost_conditions: Bool = false }

spec fn is_reported_alike(a: Finding, b: Finding) -> Bool {
  a.function == b.function and a.step == b.step
}

// Whether it's reported where the gap would be, and meeting it closes the gap.
spec fn Draft.covers(self, gap: Gap, symbols: Symbols) -> Bool {
  is_reported_alike(@gap.culprit else @gap.finding, gap.culprit else gap.finding)
    and @gap.finding.is_accepted == gap.finding.is_accepted
    and every world: World {
      if counts_passes(world, symbols) and has_enough(world, @conditions, @margin) {
        has_enough(world, gap.facts, gap.margin)
      }
    }
}

// Paths to one read that differ only in what the record holds ask the same of the caller, so
// they're merged. One call may lead to many reads, which each have their own culprit.
fn drafts(gaps: [Gap], assumptions: [Linear], symbols: Symbols) -> List<Draft> {
  claim every gap in gaps {
    any draft in result { draft.covers(gap, symbols) }
  }

  var all = List<Draft>(), positions = Map<(Subject, Subject?, Linear, List<Linear>), Size>()
  for done, gap in gaps {
    invariant every earlier in gaps[..done] {
      any draft in all { draft.covers(earlier, symbols) }
    }

    invariant every key, at in positions {
      at < all.size
        and key.0 == all[at].gap.finding.subject()
        and key.1 == all[at].gap.culprit?.subject()
        and key.2 == all[at].margin
    }

    draft = settled_draft(gap, assumptions, symbols) else {
      all.push(Draft { gap, margin: gap.margin, conditions: gap.facts })
      continue
    }

    key = (
      gap.finding.subject(),
      gap.culprit?.subject(),
      copy draft.margin,
      draft.conditions.filter(fact => not symbols.is_from_record(fact)),
    )

    if positions.get(key) is some(at) {
      all[at].absorb(draft)
    } else {
      positions[key] = all.size
      all.push(draft)
    }
  }

  all
}

// Returns none if the margin can't be put in terms of what the caller passes.
fn settled_draft(gap: Gap, assumptions: [Linear], symbols: Symbols) -> Draft? {
  claim if result is some(draft) { draft.gap == gap and draft.covers(gap, symbols) }

  settled = for_all_passes(gap.margin, gap.facts, symbols) catch _ { none }
  margin = settled else gap.margin
  if not symbols.is_input(margin) { return none }
  conditions = gap.facts.filter(fact => symbols.is_input(fact) and not assumptions.has(fact))
  Draft { gap, margin, conditions }
}

fn Draft.absorb(edit self, other: Draft) {
  claim @margin == old @margin and @gap.culprit == old @gap.culprit
  claim @gap.finding.subject() == (old self).gap.finding.subject()
  claim every fact in @conditions { (old @conditions).has(fact) and other.conditions.has(fact) }

  if @conditions != other.conditions { @has_lost_conditions = true }
  @conditions.retain(fact => other.conditions.has(fact))
  @gap.finding.shortfall = max(@gap.finding.shortfall, other.gap.finding.shortfall)
  @gap.callee_needs.extend(other.gap.callee_needs)
}

// Allowing for all of a loop's passes may have multiplied or divided the gap's margin.
fn Draft.is_to_scale(self, symbols: Symbols) -> Bool {
  @margin.terms == @gap.margin.terms or @gap.margin.terms.any(term => {
    symbols.details[term.symbol].kind is :length and @margin.terms.has(term)
  })
}

fn Draft.need(self, is_conditional: Bool, symbols: Symbols) -> Need {
  is_always_needed =
    @conditions.is_empty() and not @gap.is_capped and not (is_conditional and @has_lost_conditions)
  is_plain = is_always_needed and symbols.is_input(@margin) and not symbols.is_from_record(@margin)
  Need {
    demand: Demand { fault: @gap.finding.fault, margin: @margin },
    conditions: @conditions,
    read: @gap.finding.first_cause(),
    culprit: if is_plain { @gap.culprit } else { @gap.culprit else @gap.finding },
    is_accepted: @gap.finding.is_accepted,
  }
}

// Returns a margin that doesn't count any loop's passes, and is enough for all of them. For
// `b[2*i+1]` while `i < n`, that's `len(b) - 2*n`.
pub fn for_all_passes(margin: Linear, known: [Linear], symbols: Symbols) -> Linear? {
  claim if succeeds and result is some(enough) {
    every world: World {
      if counts_passes(world, symbols) and all_hold(world, known) and world.value(enough) >= 0 {
        world.value(margin) >= 0
      }
    }
  }

  term = margin.terms.last_where(term => symbols.details[term.symbol].origin is :passes)
    else return margin
  limit = if term.factor > 0 {
    linear.of_symbol(term.symbol)
  } else {
    facts.tightened(try known.last_where(fact => is_loop_limit(fact, term.symbol, margin, symbols)))
  }

  // The margin is at least this divided by a positive number, because the limit is at least zero.
  times = limit.factor_of(term.symbol).abs()
  if times == 0 { panic("a loop's limit has its passes in it") }
  rest = linear.combine(times, margin, -term.factor.abs(), limit)
  for_all_passes(facts.tightened(rest), known, symbols)
}

// Whether a fact limits the passes by what the caller gives, and not by the slice or a type's
// range.
fn is_loop_limit(fact: Linear, passes: Symbol, margin: Linear, symbols: Symbols) -> Bool {
  fact.factor_of(passes) < 0 and fact.constant.abs() < huge.loop_limit and fact.terms.all(term => {
    details = symbols.details[term.symbol]
    is_known = details.is_input or (details.origin is :passes and term.symbol <= passes)
    is_known and not (details.kind is :length and margin.factor_of(term.symbol) > 0)
  })
}

fn exits(function: Function, take ends: List<State>, edit symbols: Symbols) -> List<State> {
  for edit end in ends { keep_visible_values(function, edit end, symbols) }
  stay_apart = merge.differ_in_position(ends, function.slots) and is_chosen_by_caller(ends, symbols)
  limit = if stay_apart { max_chosen_exits } else { max_exits }
  var thinned = merge.thin(ends, limit, function.slots, edit symbols)
  for edit exit in thinned { keep_useful_facts(edit exit, symbols) }
  thinned
}

// Whether a version or a width settles the exit, but for giving up on a short record. Most calls
// then rule out most of the exits, and merging them would lose how far each one has moved on.
fn is_chosen_by_caller(ends: [State], symbols: Symbols) -> Bool {
  groups = ends.group_by(end => end.settings(symbols))
  groups.all((_, alike) => alike.size <= 2)
    and ends.all(end => end.facts.all(fact => symbols.is_input(fact)))
}

// Keeps the results, and the memory that the caller can get to.
fn keep_visible_values(function: Function, edit exit: State, symbols: Symbols) {
  var kept = exit.values.filter((place, _) => place is :slot(slot) and function.results.has(slot))
  loop {
    visible = symbols_in(kept)
    count = kept.size
    for place, value in exit.values {
      :cell(cell) = place else continue
      is_visible = cell.address.terms.all(
        term => visible.has(term.symbol) or symbols.details[term.symbol].is_input
      )
      if is_visible
          and not cell.is_record_data()
          and kept.size < function.results.size + max_exit_cells {
        kept[place] = value
      }
    }

    if kept.size == count { break }
  }

  exit.values = kept
}

fn keep_useful_facts(edit exit: State, symbols: Symbols) {
  visible = symbols_in(exit.values)
  exit.facts.retain(
    fact => fact.terms.any(
      term => visible.has(term.symbol) or symbols.details[term.symbol].is_input
    )
  )
  exit.facts.sort_by(fact => {
    is_about_length = fact.terms.any(term => symbols.details[term.symbol].kind is :length)
    (not is_about_length, symbols.is_from_record(fact), fact.terms.size)
  })

  exit.facts.truncate(max_exit_facts)
}
