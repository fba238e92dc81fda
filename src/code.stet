// A Go program, as the checker sees it. golang/lower turns each function into a list of small steps
// on numbered slots, and leaves out whatever can't affect a length. Its steps.go mirrors these
// types.

pub data Position { file: Text, line: Size, column: Size }

pub fn Position.shown(self) -> Text { "{@file}:{@line}:{@column}" }

pub data Line { file: Text, number: Size }

pub fn Position.own_line(self) -> Line { Line { file: @file, number: @line } }

// Every value that's tracked is a whole number of one of these kinds. A slice is an address and a
// length. A flag is a bool, or says whether an interface such as an error is other than nil.
pub table Kind | low: i128  | high: i128 {
  flag         | 0          | 1
  length       | 0          | 1 << 48  // Go can't allocate more.
  address      | 0          | 1 << 62
  int          | -(1 << 63) | (1 << 63) - 1
  int8         | -(1 << 7)  | (1 << 7) - 1
  int16        | -(1 << 15) | (1 << 15) - 1
  int32        | -(1 << 31) | (1 << 31) - 1
  int64        | -(1 << 63) | (1 << 63) - 1
  uint8        | 0          | (1 << 8) - 1
  uint16       | 0          | (1 << 16) - 1
  uint32       | 0          | (1 << 32) - 1
  uint64       | 0          | (1 << 64) - 1
}

// `convert` ignores its right operand.
pub type Operator =
  | add
  | subtract
  | multiply
  | divide
  | remainder
  | bit_and
  | bit_or
  | bit_xor
  | bit_clear
  | shift_left
  | shift_right
  | convert

pub type SlotId = Size

// A variable, one of its numbers, or a value in the middle of an expression.
pub data Slot {
  kind: Kind,
  text: Text,  // Go for its value (or for a length, its slice), unless that would have effects.
}

pub type Operand = slot(SlotId) | constant(Int)

pub data Assign { into: SlotId, from: Operand }
pub data Compute { into: SlotId, operator: Operator, left: Operand, right: Operand }

// `into` gets the lesser operand, or the greater.
pub data Choice {
  into: SlotId,
  is_max: Bool,
  left: Operand,
  right: Operand,
  is_written: Bool,  // It's a call of `min` or `max`, and not what `copy` returns.
}

// A piece of the source.
pub data Site { position: Position, text: Text }

// Uses the bytes `from..to` of a slice that has `length` of them, or with no `to`, all the rest.
// `into` gets the length of that piece.
pub data Read {
  site: Site,
  is_in_part: Bool,
  into: SlotId,
  length: Operand,
  from: Operand,
  to: Operand?,
  sizes: List<SlotId>,  // the lengths that it names, as in `out[:len(b)]`, which are never negative
}

// One number of a value in memory. The fields are those of memory.Cell.
pub data Location { base: Operand, offset: Size, field: Text, kind: Kind, byte_order: Text }

pub data Load { into: SlotId, from: Location }
pub data Store { into: Location, from: Operand }

// `function` is a position in the program's list. There's an argument for each of its parameters.
pub data Call {
  site: Site,
  is_in_part: Bool,
  function: Size,
  arguments: List<Operand>,
  texts: List<Text>,  // Go for each argument, as in a Slot
  results: List<SlotId>,
  sizes: List<SlotId>,  // as in a Read
  hidden: List<Text>,   // a closure's variables whose names mean something else at this call
}

// A call that isn't followed, since it's deferred, started by `go`, or made through a value or an
// interface, maybe by outside code. What it runs has to check for itself, so this only matters to
// the byte counts.
pub data HandOver {
  functions: List<Size>,  // It may run any of these.
  pieces: List<Operand>,  // the lengths of the byte slices that it passes

  // The lengths of whatever else they may get, such as a string or a receiver's bytes. These are
  // only taken for records if one of the functions reads something.
  others: List<Operand>,
}

// Where a statement starts, or a condition that's evaluated by itself.
pub data Statement {
  position: Position,
  has_room_before: Bool,  // Another statement could go there, as it couldn't before an `else if`.
  follows_branch: Bool,   // The statement before it may run without it, or it without that one.
  hidden: List<Text>,     // names such as `len` and `int` that mean something else here
}

// The right side of `&&` or `||`, which may be skipped. Its steps are the next ones, up to `end`.
pub data Part { start: Statement, end: Size }

pub type Label = Size
pub type Comparison = less | equal

pub data Branch {
  comparison: Comparison,
  left: Operand,
  right: Operand,
  if_true: Label,
  if_false: Label,
}

pub data Loop {
  size: Size,  // The next steps, this many, are its body.

  // Each pass has its own copy of a loop's variables since Go 1.22, and they were shared before. So
  // a pointer that's kept from one pass to the next may lead to them, and may not.
  has_addressed_variable: Bool,
}

// A jump only goes forward.
pub type Step =
  | statement(Statement)
  | skippable(Part)
  | assign(Assign)
  | may_assign(Assign)  // The slot may also keep its value.
  | compute(Compute)
  | choose(Choice)
  | unknown(SlotId)   // The slot gets any value of its kind.
  | release(SlotId)   // This slot and all later ones have gone out of scope.
  | allocate(SlotId)  // The slot gets the address of a new object.
  | load(Load)
  | store(Store)
  | forget          // Anything in memory may have changed.
  | escape(SlotId)  // The slice of this length goes where it isn't followed, and may come back.
  | read(Read)
  | call(Call)
  | hand_over(HandOver)
  | may_run(List<Size>)  // Whatever these functions write may have changed.
  | branch(Branch)
  | fork(Label)  // The program may jump there or go on, by a condition that isn't tracked.
  | jump(Label)
  | label(Label)
  | rejoin(Label)  // a label where paths meet in the middle of an expression
  | repeat(Loop)
  | stop     // The path ends, as at a panic.
  | restart  // A later goto comes back here, so nothing is known.

pub data Function {
  name: Text,
  position: Position,
  folder: Text,      // Functions of one package have the same.
  is_exposed: Bool,  // It may be called from somewhere other than the calls in the program.
  is_in_dependency: Bool,
  slots: List<Slot>,
  parameters: List<SlotId>,
  results: List<SlotId>,
  steps: List<Step>,
}

// Says for each step whether a jump passes over it.
pub fn Function.conditional_steps(self) -> List<Bool> {
  var ahead = Set<Label>()
  @steps.map(step => {
    match step {
      :branch(branch) => ahead.extend([branch.if_true, branch.if_false])
      :fork(label) | :jump(label) => { ahead.add(label) }
      :label(label) | :rejoin(label) => { ahead.swap_remove(label) }
      else => {}
    }

    not ahead.is_empty()
  })
}

// A `//shortrec:accept` comment. Its reason is "" if it gives none.
pub data Comment { position: Position, reason: Text }

pub data Program {
  file_count: Size,           // This leaves out the dependencies' files.
  functions: List<Function>,  // The dependencies' come last.
  warnings: List<Text>,       // These name the code that was left out.
  comments: List<Comment>,    // those in the given code, in order of path and line
}
