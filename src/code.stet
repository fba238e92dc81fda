// A Go program, as the checker sees it.

pub data Position { file: Text, line: Size, column: Size }

pub fn Position.shown(self) -> Text { "{@file}:{@line}:{@column}" }

// Every value that's tracked is a whole number of one of these kinds. A slice is an address and a
// length. A flag is a bool, or says whether an interface such as an error is other than nil.
pub table Kind | low: i128  | high: i128 {
  flag         | 0          | 1
  length       | 0          | 1 << 48  // Go can't allocate more.
  address      | 0          | 1 << 62
  int          | -(1 << 63) | (1 << 63) - 1
  int8         | -(1 << 7)  | (1 << 7) - 1
  int16        | -(1 << 15) | (1 << 15) - 1
  int32        | -(1 << 31) | (1 << 31) - 1
  int64        | -(1 << 63) | (1 << 63) - 1
  uint8        | 0          | (1 << 8) - 1
  uint16       | 0          | (1 << 16) - 1
  uint32       | 0          | (1 << 32) - 1
  uint64       | 0          | (1 << 64) - 1
}

// `convert` ignores its right operand.
pub type Operator =
  | add
  | subtract
  | multiply
  | divide
  | remainder
  | bit_and
  | bit_or
  | bit_xor
  | bit_clear
  | shift_left
  | shift_right
  | convert

pub data Function { name: Text, position: Position }

pub data Program {
  functions: List<Function>,
  warnings: List<Text>,  // These name the code that was left out.
}
