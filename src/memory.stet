// Values behind pointers, such as a reader's `r.buf`, and the record's own bytes. Two pointers may
// lead to the same place, so a store makes a path forget every cell that it could have changed.
import ./code { Kind }
import ./linear { Linear, Symbol }
import ./state { State }
import ./symbols { Details, Symbols, range_of_kind }

// Elements of slices and arrays count as a field of this name.
const element_field = "[]"

pub data Cell {
  address: Linear,
  field: Text,  // This is empty for `*p`, which could be any field.
  kind: Kind,
  byte_order: Text = "",  // If there's one, the cell is several bytes that were read as a number.
}

pub fn Cell.is_record_data(self) -> Bool {
  @byte_order != "" or (@field == element_field and @kind is :uint8)
}

// A store that a path has made. With no address, it could have been anywhere.
pub data Write { address: Linear?, field: Text, kind: Kind }

fn Write.may_change(self, cell: Cell, symbols: Symbols) -> Bool {
  stored_kind: Kind = if cell.byte_order == "" { cell.kind } else { :uint8 }
  is_same_type = range_of_kind(@kind) == range_of_kind(stored_kind)
  if not is_same_type or (@field != cell.field and @field != "" and cell.field != "") {
    return false
  }

  address = @address else return true
  if address.terms == cell.address.terms {
    return address.constant == cell.address.constant or cell.byte_order != ""
  }

  not is_newer(address, cell.address, symbols) and not is_newer(cell.address, address, symbols)
}

// Whether `a` is in an object that this call made, and `b` is in one that's known to be another.
fn is_newer(a: Linear, b: Linear, symbols: Symbols) -> Bool {
  object = allocation_of(a, symbols) else return false
  symbols.is_input(b) or (allocation_of(b, symbols) is some(other) and other != object)
}

fn allocation_of(address: Linear, symbols: Symbols) -> Symbol? {
  address.terms.first_where(term => symbols.details[term.symbol].origin is :allocated)?.symbol
}

// Returns a cell's value if the path has seen it, or if it's still what the caller left there.
pub fn known_value(cell: Cell, state: State, edit symbols: Symbols) -> Linear? {
  if state.values.get(:cell(cell)) is some(value) { return value }
  if state.has_forgotten or not symbols.is_input(cell.address) { return none }
  if state.writes.any(write => write.may_change(cell, symbols)) { return none }

  details = Details {
    origin: :loaded(cell),
    kind: cell.kind,
    is_input: true,
    is_from_record: cell.is_record_data(),
  }

  symbols.shared(details, range_of_kind(cell.kind))
}

pub fn load(cell: Cell, edit state: State, edit symbols: Symbols) -> Linear {
  if known_value(cell, state, edit symbols) is some(value) {
    // Merges and loops only relate the cells that a path lists. There'd be too many bytes to list.
    if not cell.is_record_data() { state.values[:cell(cell)] = value }
    return value
  }

  details = Details {
    origin: :unknown,
    kind: cell.kind,
    is_from_record: cell.is_record_data(),
    is_stray: true,
  }

  value = symbols.add(details, range_of_kind(cell.kind))
  state.values[:cell(cell)] = value
  value
}

pub fn store(cell: Cell, take value: Linear, edit state: State, symbols: Symbols) {
  overwrite(
    Write { address: cell.address, field: cell.field, kind: cell.kind },
    edit state,
    symbols,
  )
  state.values[:cell(cell)] = value
}

pub fn overwrite(take write: Write, edit state: State, symbols: Symbols) {
  state.values.retain((place, _) => not (place is :cell(cell) and write.may_change(cell, symbols)))

  // The list is about the caller's memory. It has to stay short, and to stop growing in a loop.
  if write.address is some(address) {
    if allocation_of(address, symbols) is not none { return }
    if write.field == element_field or not is_field_of_input(address, symbols) {
      write.address = none
    }
  }

  state.writes.push_unique(write)
}

fn is_field_of_input(address: Linear, symbols: Symbols) -> Bool {
  address.terms.size <= 1 and symbols.is_input(address)
}

pub fn forget(edit state: State) {
  state.values.retain((place, _) => place is :slot(_))
  state.has_forgotten = true
}

// Gives a path each cell that another has, if it knows what's there, so that the two compare.
pub fn add_cells_of(other: State, edit state: State, edit symbols: Symbols) {
  for place, _ in other.values {
    if place is :cell(cell) and known_value(cell, state, edit symbols) is some(value) {
      state.values[place] = value
    }
  }
}
