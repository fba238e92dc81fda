// After an uncovered `b = b[4:]`, the sum for b's length may seem negative, though no length is.
// After `b = b[n:]`, it may also seem so huge that `len(b) - 1` wraps around.
// A path doesn't learn better, or the drop would count as a check for all that follows. It's only
// used to tell that one read can't fail, as `b[:]` can't.
import ./arithmetic
import ./bounds { Demand, Piece, meets_demands }
import ./facts { passes }
import ./linear { Linear, Symbol, World }
import ./state { State }
import ./summary { all_hold }
import ./symbols { Operation, Symbols }

// Only the latest few operations are worked out again, and not a checksum's long chain of them.
const max_operations = 6
const max_depth = 8

// No slice comes near this, even one that's several others put together.
const max_length = 1 << 56

pub spec fn are_possible(world: World, lengths: [Linear]) -> Bool {
  every length in lengths { 0 <= world.value(length) <= max_length }
}

// Returns the facts that hold of any slices' lengths.
pub fn limits_of(lengths: [Linear]) -> List<Linear> {
  claim if succeeds {
    every world: World {
      if are_possible(world, lengths) { all_hold(world, result) }
    }
  }

  lengths + lengths.map(length => linear.constant(max_length).minus(length))
}

// Returns the demands of a read that can fail. The sizes are the lengths that it names.
pub fn failing_demands(
  piece: Piece,
  sizes: [Linear],
  state: State,
  edit symbols: Symbols,
) -> List<Demand> {
  // The harm that must never happen: a run passes every check, and then a read that was called safe
  // goes outside its slice. If it isn't called safe, meeting what's returned makes it so.
  claim if succeeds {
    every world: World {
      if symbols.are_right_in(world)
          and passes(world, state.facts, symbols.ranges)
          and are_possible(world, sizes + [piece.slice_length])
          and meets_demands(world, result) {
        bounds.is_inside(world, piece)
      }
    }
  }

  doubted = piece.doubted_demands(state, symbols)
  if doubted.is_empty() { return [] }

  limits = limits_of(sizes + [piece.slice_length])
  var left = List<Demand>()
  for at, demand in doubted {
    invariant every world: World {
      if symbols.are_right_in(world) and facts.fits(world, symbols.ranges) {
        facts.fits(world, old symbols.ranges)
          and if meets_demands(world, left)
              and all_hold(world, state.facts)
              and all_hold(world, limits) {
                meets_demands(world, doubted[..at])
              }
      }
    }

    if not follows(demand.margin, limits, state.facts, edit symbols) { left.push(demand) }
  }

  left
}

// Whether a margin that the facts leave in doubt is at least zero, given these limits on lengths.
pub fn follows(margin: Linear, limits: [Linear], known: [Linear], edit symbols: Symbols) -> Bool {
  claim if succeeds {
    every world: World {
      if symbols.are_right_in(world) and facts.fits(world, symbols.ranges) {
        (old symbols).are_right_in(world)
          and facts.fits(world, old symbols.ranges)
          and if result and all_hold(world, known) and all_hold(world, limits) {
            world.value(margin) >= 0
          }
      }
    }
  }

  open = limits.filter(limit => symbols.range_of(limit).low < 0)
  if open.is_empty() { return false }
  prove every world: World {
    if all_hold(world, limits) { all_hold(world, open) }
  }

  // Most such reads are safe whatever the path knows, and its facts would only be in the way.
  if follows_from(margin, open, [], edit symbols) { return true }
  not known.is_empty() and follows_from(margin, open, known, edit symbols)
}

fn follows_from(margin: Linear, limits: [Linear], known: [Linear], edit symbols: Symbols) -> Bool {
  claim if succeeds {
    every world: World {
      if symbols.are_right_in(world) and facts.fits(world, symbols.ranges) {
        (old symbols).are_right_in(world)
          and facts.fits(world, old symbols.ranges)
          and if result and all_hold(world, known) and all_hold(world, limits) {
            world.value(margin) >= 0
          }
      }
    }
  }

  path = State { facts: known }
  is_news = limits.any(limit => not path.implies(limit, symbols))

  // A drop that always fails mustn't hide what follows it.
  var trial =
    path.assuming(limits, symbols) else return facts.plainly_implies(limits, margin, symbols.ranges)
  spec assumed = trial

  // `len(b) / 4` was worked out as if the length might be negative, whatever was checked later.
  behind = operations_behind(facts.linked_symbols(trial.facts, margin).keys(), symbols)
  for operation in behind.last_items(max_operations) {
    invariant every world: World {
      arithmetic.stays_true(world, assumed, old symbols, trial, symbols)
    }

    if is_news or limits.has(operation.left) {
      arithmetic.compute_again(operation, edit trial, edit symbols)
    }
  }

  trial.implies(margin, symbols)
}

// Returns the operations that these symbols come from, the earliest first.
fn operations_behind(take waiting: List<Symbol>, symbols: Symbols) -> List<Operation> {
  var found = Map<Symbol, Operation>()
  while waiting.pop() is some(symbol) {
    :computed(operation) = symbols.details[symbol].origin else continue
    if symbols.details[symbol].depth > max_depth or found.has(symbol) { continue }
    found[symbol] = operation
    waiting.extend((operation.left.terms + operation.right.terms).map(term => term.symbol))
  }

  found.keys().sorted().map(symbol => copy found[symbol])
}
