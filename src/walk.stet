// Follows every path through a function, and finds the reads that the checks before them don't
// cover.
import ./arithmetic
import ./bounds { Demand, Fault, Piece }
import ./code { Function, Operand, Read, Site, SlotId, Step }
import ./linear { Constant, Linear }
import ./state { State }
import ./symbols { Operation, Symbols }

// A demand that one path doesn't meet.
pub data Gap {
  step: Size,
  site: Site,
  demand: Demand,
  shortfall: Constant,  // how far below zero the margin may be
}

pub data Walk { function: read Function, symbols: Symbols = Symbols.new(), gaps: List<Gap> = [] }

pub fn walk(function: Function) -> Walk {
  var walk = Walk { function }, state = State {}
  for at, step in function.steps { walk.apply(at, step, edit state) }
  walk
}

fn Walk.apply(edit self, at: Size, step: Step, edit state: State) {
  match step {
    :assign(assign) => state.values[:slot(assign.into)] = @value(assign.from, edit state)
    :compute(compute) => {
      operation = Operation {
        operator: compute.operator,
        left: @value(compute.left, edit state),
        right: @value(compute.right, edit state),
        kind: @function.slots[compute.into].kind,
      }

      state.values[:slot(compute.into)] = arithmetic.compute(operation, edit state, edit @symbols)
    }
    :unknown(slot) => state.values[:slot(slot)] = @symbols.unknown(@function.slots[slot].kind)
    :release(first) => state.release(first)
    :read(read) => @read(at, read, edit state)
  }
}

fn Walk.value(edit self, operand: Operand, edit state: State) -> Linear {
  match operand {
    :constant(number) => linear.constant(number)
    :slot(slot) => @slot_value(slot, edit state)
  }
}

fn Walk.slot_value(edit self, slot: SlotId, edit state: State) -> Linear {
  if state.values.get(:slot(slot)) is some(known) { return known }
  value = @symbols.unknown(@function.slots[slot].kind)
  state.values[:slot(slot)] = value
  value
}

// Nothing is learned from a read, even though the program only goes on if it succeeds. Each has to
// be covered by checks.
fn Walk.read(edit self, at: Size, read: Read, edit state: State) {
  piece = Piece {
    slice_length: @value(read.length, edit state),
    from: @value(read.from, edit state),
    to: read.to.map(to => @value(to, edit state)),
  }

  for demand in piece.unmet(state, @symbols) {
    shortfall = -state.lowest(demand.margin, @symbols)
    @gaps.push(Gap { step: at, site: read.site, demand, shortfall })
  }

  state.values[:slot(read.into)] = piece.length()
}

// An uncovered read, at its worst over all paths.
pub data Finding { site: Site, fault: Fault, shortfall: Constant }

pub fn Walk.findings(self) -> List<Finding> {
  @gaps.chunks_by(gap => gap.step).map(gaps => {
    worst = gaps.max_by(gap => (gap.demand.fault is :runs_past, gap.shortfall))
      else panic("a chunk isn't empty")
    Finding { site: worst.site, fault: worst.demand.fault, shortfall: worst.shortfall }
  })
}
