// What a read asks of the checks before it.
import ./facts { passes }
import ./linear { Linear, World }
import ./state { State }
import ./symbols { Symbols }

pub type Fault =
  | starts_before  // as in b[-1:]
  | ends_before    // as in b[4:2]
  | runs_past      // The record stops short.

// The fault can't happen where the margin is at least zero.
pub data Demand { fault: Fault, margin: Linear }

// The bytes `from..to` of a slice, or with no `to`, all the rest.
pub data Piece { slice_length: Linear, from: Linear, to: Linear? }

// Go's rule, but for one thing. Go lets a slice be extended as far as its capacity, and in a record
// that stops short, what's there is left over from some other record.
pub spec fn is_inside(world: World, piece: Piece) -> Bool {
  length = world.value(piece.slice_length)
  end = if piece.to is some(to) { world.value(to) } else { length }
  0 <= world.value(piece.from) <= end <= length
}

pub spec fn meets_demands(world: World, demands: [Demand]) -> Bool {
  every demand in demands { world.value(demand.margin) >= 0 }
}

pub fn Piece.demands(self) -> List<Demand> {
  claim if succeeds {
    every world: World { is_inside(world, self) == meets_demands(world, result) }
  }

  start = Demand { fault: :starts_before, margin: @from }
  to = @to else return [start, Demand { fault: :runs_past, margin: @slice_length.minus(@from) }]
  [
    start,
    Demand { fault: :ends_before, margin: to.minus(@from) },
    Demand { fault: :runs_past, margin: @slice_length.minus(to) },
  ]
}

pub fn Piece.length(self) -> Linear {
  // Dropping bytes from the front lowers the length by exactly that many.
  claim if succeeds and @to is none {
    every world: World {
      world.value(result) == world.value(@slice_length) - world.value(@from)
    }
  }

  claim if succeeds and @to is some(to) {
    every world: World { world.value(result) == world.value(to) - world.value(@from) }
  }

  (@to else @slice_length).minus(@from)
}

// Returns the demands that a path's checks don't guarantee.
pub fn Piece.doubted_demands(self, state: State, symbols: Symbols) -> List<Demand> {
  // The harm that must never happen: a run passes every check, and then a read that was called safe
  // goes outside its slice. If it isn't called safe, meeting what's returned makes it so.
  claim if succeeds {
    every world: World {
      if passes(world, state.facts, symbols.ranges) and meets_demands(world, result) {
        is_inside(world, self)
      }
    }
  }

  demands = @demands()
  var doubted = List<Demand>()
  for at, demand in demands {
    invariant every world: World {
      if passes(world, state.facts, symbols.ranges) and meets_demands(world, doubted) {
        meets_demands(world, demands[..at])
      }
    }

    if not state.implies(demand.margin, symbols) { doubted.push(demand) }
  }

  doubted
}
