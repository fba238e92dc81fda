// Follows every path through a function, and finds the reads that the checks before them don't
// cover.
part walk_loops

import ./arithmetic
import ./bounds { Demand, Fault, Piece }
import ./code {
  Assign, Branch, Compute, Function, Label, Load, Location, Operand, Read, Site, SlotId, Store,
}
import ./facts { Range }
import ./linear { Constant, Factor, Linear }
import ./memory { Cell }
import ./merge { Relation }
import ./state { Place, State, ways }
import ./symbols { Details, Operation, Symbols, range_of_kind }

// Paths are followed one by one until there are more than this, and are then merged.
const max_paths = 8

// A demand that one path doesn't meet.
pub data Gap {
  step: Size,
  site: Site,
  demand: Demand,
  shortfall: Constant,  // how far below zero the margin may be
}

pub data Walk {
  function: read Function,
  symbols: Symbols = Symbols.new(),
  gaps: List<Gap> = [],
  waiting: Map<Label, List<State>> = Map(),  // the paths that have jumped ahead
  loop_depth: Int = 0,
}

pub fn walk(function: Function) -> Walk {
  var walk = Walk { function }, start = State {}
  for slot in function.parameters { start.values[:slot(slot)] = walk.parameter(slot) }
  _ = walk.follow(0, function.steps.size, [start])
  walk
}

fn Walk.parameter(edit self, slot: SlotId) -> Linear {
  kind = @function.slots[slot].kind
  @symbols.shared(Details { origin: :parameter(slot), kind, is_input: true }, range_of_kind(kind))
}

// Takes the paths that reach step `from`, and returns those that go on to step `to`.
fn Walk.follow(edit self, from: Size, to: Size, take states: List<State>) -> List<State> {
  var next = from
  while next < to {
    at = next
    next += 1
    match @function.steps[at] {
      :assign(assign) => for edit state in states { @assign(assign, edit state) }
      :compute(compute) => for edit state in states { @compute(compute, edit state) }
      :unknown(slot) => for edit state in states { _ = @set_unknown(slot, edit state) }
      :release(first) => for edit state in states { state.release(first) }
      :allocate(slot) => for edit state in states {
        state.values[:slot(slot)] = @symbols.allocation()
      }
      :load(load) => for edit state in states { @load(load, edit state) }
      :store(store) => for edit state in states { @store(store, edit state) }
      :forget => for edit state in states { memory.forget(edit state) }
      :read(read) => for edit state in states { @read(at, read, edit state) }
      :branch(branch) => {
        for edit state in states { @branch(branch, edit state) }
        states.clear()
      }
      :fork(label) => @waiting.get_or_insert(label, []).extend(states)
      :jump(label) => @waiting.get_or_insert(label, []).append(states.take())
      :label(label) => {
        states.append(@waiting.swap_remove(label) else [])
        states = merge.thin(states, max_paths, @function.slots, edit @symbols)
      }
      :repeat(size) => {
        @repeat(next, next + size, states.take())
        next += size
      }
      :stop => states.clear()
      :restart => states = [State.unknown()]
    }
  }

  states
}

fn Walk.assign(edit self, assign: Assign, edit state: State) {
  state.values[:slot(assign.into)] = @value(assign.from, edit state)
}

fn Walk.compute(edit self, compute: Compute, edit state: State) {
  operation = Operation {
    operator: compute.operator,
    left: @value(compute.left, edit state),
    right: @value(compute.right, edit state),
    kind: @function.slots[compute.into].kind,
  }

  state.values[:slot(compute.into)] = arithmetic.compute(operation, edit state, edit @symbols)
}

fn Walk.cell(edit self, location: Location, edit state: State) -> Cell {
  address = @value(location.base, edit state).shifted(location.offset)
  Cell { address, field: location.field, kind: location.kind, byte_order: location.byte_order }
}

fn Walk.load(edit self, load: Load, edit state: State) {
  cell = @cell(load.from, edit state)
  state.values[:slot(load.into)] = memory.load(cell, edit state, edit @symbols)
}

fn Walk.store(edit self, store: Store, edit state: State) {
  cell = @cell(store.into, edit state)
  value = @value(store.from, edit state)
  memory.store(cell, value, edit state, @symbols)
}

fn Walk.branch(edit self, branch: Branch, edit state: State) {
  left = @value(branch.left, edit state)
  right = @value(branch.right, edit state)
  for (outcome, label) in [(true, branch.if_true), (false, branch.if_false)] {
    for conditions in ways(branch.comparison, left, right, outcome) {
      if state.assuming(conditions, @symbols) is some(next) {
        @waiting.get_or_insert(label, []).push(next)
      }
    }
  }
}

fn Walk.value(edit self, operand: Operand, edit state: State) -> Linear {
  match operand {
    :constant(number) => linear.constant(number)
    :slot(slot) => @slot_value(slot, edit state)
  }
}

fn Walk.slot_value(edit self, slot: SlotId, edit state: State) -> Linear {
  if state.values.get(:slot(slot)) is some(known) { return known }
  @set_unknown(slot, edit state)
}

fn Walk.set_unknown(edit self, slot: SlotId, edit state: State) -> Linear {
  value = @symbols.unknown(@function.slots[slot].kind)
  state.values[:slot(slot)] = value
  value
}

// Nothing is learned from a read, even though the program only goes on if it succeeds. Each has to
// be covered by checks.
fn Walk.read(edit self, at: Size, read: Read, edit state: State) {
  piece = Piece {
    slice_length: @value(read.length, edit state),
    from: @value(read.from, edit state),
    to: read.to.map(to => @value(to, edit state)),
  }

  for demand in piece.unmet(state, @symbols) {
    shortfall = -state.lowest(demand.margin, @symbols)
    @gaps.push(Gap { step: at, site: read.site, demand, shortfall })
  }

  state.values[:slot(read.into)] = piece.length()
}

// An uncovered read, at its worst over all paths.
pub data Finding { site: Site, fault: Fault, shortfall: Constant }

pub fn Walk.findings(self) -> List<Finding> {
  @gaps.chunks_by(gap => gap.step).map(gaps => {
    worst = gaps.max_by(gap => (gap.demand.fault is :runs_past, gap.shortfall))
      else panic("a chunk isn't empty")
    Finding { site: worst.site, fault: worst.demand.fault, shortfall: worst.shortfall }
  })
}
