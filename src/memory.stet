// Values behind pointers, such as a reader's `r.buf`, and the record's own bytes. Two pointers may
// lead to the same place, so a store makes a path forget every cell that it could have changed.
import ./code { Kind }
import ./linear { Linear, Symbol, World }
import ./state { State }
import ./symbols { Details, Symbols, range_of_kind }

// Elements of slices and arrays count as a field of this name.
const element_field = "[]"

pub data Cell {
  address: Linear,
  field: Text,  // This is empty for `*p`, which could be any field.
  kind: Kind,
  byte_order: Text = "",  // If there's one, the cell is several bytes that were read as a number.
}

pub fn Cell.is_record_data(self) -> Bool {
  @byte_order != "" or (@field == element_field and @kind is :uint8)
}

// A store that a path has made. With no address, it could have been anywhere.
pub data Write { address: Linear?, field: Text, kind: Kind }

// Whether a store lands on a cell in this run. Go only lets it if their types agree, and their
// fields' names unless one goes through a plain pointer. A number in the record takes up to 8
// bytes. It's taken on trust that a new object is apart from the caller's memory and from other new
// ones.
pub spec fn hits(world: World, write: Write, cell: Cell, symbols: Symbols) -> Bool {
  is_number = cell.byte_order != ""
  held: Kind = if is_number { :uint8 } else { cell.kind }
  if write.kind.low != held.low or write.kind.high != held.high { return false }
  if write.field != "" and cell.field != "" and write.field != cell.field { return false }

  address = write.address else return true
  distance = world.value(address) - world.value(cell.address)
  0 <= distance < (if is_number { 8 } else { 1 })
    and not is_apart(address, cell.address, symbols)
    and not is_apart(cell.address, address, symbols)
}

spec fn is_apart(a: Linear, b: Linear, symbols: Symbols) -> Bool {
  object = object_at(a, symbols) else return false
  is_from_caller(b, symbols) or (object_at(b, symbols) is some(other) and other != object)
}

spec fn object_at(address: Linear, symbols: Symbols) -> Symbol? {
  address.terms.first_where(
    term => symbols.details.get(term.symbol) is some(own) and own.origin is :allocated
  )?.symbol
}

spec fn is_from_caller(address: Linear, symbols: Symbols) -> Bool {
  every term in address.terms {
    symbols.details.get(term.symbol) is some(own) and own.is_input
  }
}

// Whether a path neither lists a cell, nor has reason to take it to be as the caller left it.
pub spec fn is_lost(world: World, cell: Cell, state: State, symbols: Symbols) -> Bool {
  not state.values.has(:cell(cell))
    and (state.has_forgotten
      or not is_from_caller(cell.address, symbols)
      or any write in state.writes { hits(world, write, cell, symbols) })
}

fn Write.may_change(self, cell: Cell, symbols: Symbols) -> Bool {
  claim every world: World {
    if hits(world, self, cell, symbols) { result }
  }

  stored_kind: Kind = if cell.byte_order == "" { cell.kind } else { :uint8 }
  is_same_type = range_of_kind(@kind) == range_of_kind(stored_kind)
  if not is_same_type or (@field != cell.field and @field != "" and cell.field != "") {
    return false
  }

  address = @address else return true
  if address.terms == cell.address.terms {
    return address.constant == cell.address.constant or cell.byte_order != ""
  }

  not is_newer(address, cell.address, symbols) and not is_newer(cell.address, address, symbols)
}

// Whether `a` is in an object that this call made, and `b` is in one that's known to be another.
fn is_newer(a: Linear, b: Linear, symbols: Symbols) -> Bool {
  claim result == is_apart(a, b, symbols)

  object = allocation_of(a, symbols) else return false
  symbols.is_input(b) or (allocation_of(b, symbols) is some(other) and other != object)
}

fn allocation_of(address: Linear, symbols: Symbols) -> Symbol? {
  claim result == object_at(address, symbols)

  address.terms.first_where(term => symbols.details[term.symbol].origin is :allocated)?.symbol
}

// Returns a cell's value if the path has seen it, or if it's still what the caller left there.
pub fn known_value(cell: Cell, state: State, edit symbols: Symbols) -> Linear? {
  claim every world: World {
    if is_lost(world, cell, state, old symbols) { result is none }
  }

  if state.values.get(:cell(cell)) is some(value) { return value }
  if state.has_forgotten or not symbols.is_input(cell.address) { return none }
  if state.writes.any(write => write.may_change(cell, symbols)) { return none }

  details = Details {
    origin: :loaded(cell),
    kind: cell.kind,
    is_input: true,
    is_from_record: cell.is_record_data(),
  }

  symbols.shared(details, range_of_kind(cell.kind))
}

pub fn load(cell: Cell, edit state: State, edit symbols: Symbols) -> Linear {
  if known_value(cell, state, edit symbols) is some(value) {
    // Merges and loops only relate the cells that a path lists. There'd be too many bytes to list.
    if not cell.is_record_data() { state.values[:cell(cell)] = value }
    return value
  }

  details = Details {
    origin: :unknown,
    kind: cell.kind,
    is_from_record: cell.is_record_data(),
    is_stray: true,
  }

  value = symbols.add(details, range_of_kind(cell.kind))
  state.values[:cell(cell)] = value
  value
}

pub fn store(cell: Cell, take value: Linear, edit state: State, symbols: Symbols) {
  claim state.values.get(:cell(cell)) == old value

  // The harm that must never happen: a check still counts after a store, through any pointer, has
  // changed what was checked.
  claim every world: World, other: Cell {
    if other != cell
        and hits(
          world,
          Write { address: cell.address, field: cell.field, kind: cell.kind },
          other,
          symbols,
        ) {
      is_lost(world, other, state, symbols)
    }
  }

  overwrite(
    Write { address: cell.address, field: cell.field, kind: cell.kind },
    edit state,
    symbols,
  )
  state.values[:cell(cell)] = value
}

pub fn overwrite(take write: Write, edit state: State, symbols: Symbols) {
  claim every world: World, cell: Cell {
    if hits(world, old write, cell, symbols) { is_lost(world, cell, state, symbols) }
  }

  // A later store doesn't bring anything back.
  claim every world: World, cell: Cell {
    if is_lost(world, cell, old state, symbols) { is_lost(world, cell, state, symbols) }
  }

  state.values.retain((place, _) => not (place is :cell(cell) and write.may_change(cell, symbols)))

  // The list is about the caller's memory. It has to stay short, and to stop growing in a loop.
  if write.address is some(address) {
    if allocation_of(address, symbols) is not none { return }
    if write.field == element_field or not is_field_of_input(address, symbols) {
      write.address = none
    }
  }

  state.writes.push_unique(write)
}

fn is_field_of_input(address: Linear, symbols: Symbols) -> Bool {
  address.terms.size <= 1 and symbols.is_input(address)
}

pub fn forget(edit state: State) {
  claim every world: World, cell: Cell, symbols: Symbols { is_lost(world, cell, state, symbols) }

  state.values.retain((place, _) => place is :slot(_))
  state.has_forgotten = true
}

// Gives a path each cell that another has, if it knows what's there, so that the two compare.
pub fn add_cells_of(other: State, edit state: State, edit symbols: Symbols) {
  for place, _ in other.values {
    if place is :cell(cell) and known_value(cell, state, edit symbols) is some(value) {
      state.values[place] = value
    }
  }
}
