package lower

// These types mirror those of code.stet, which says what they mean. The ones that stet generates are
// in package main, which can't be imported, so go_reader.go copies each of these into its namesake.

type Function struct {
	Name                      string
	Position                  Position
	Folder                    string
	IsExposed, IsInDependency bool
	Slots                     []Slot
	Parameters, Results       []int
	Steps                     []Step
}

type Position struct {
	File         string
	Line, Column int
}

type Comment struct {
	Position Position
	Reason   string
}

type Site struct {
	Position Position
	Text     string
}

type Slot struct {
	Kind Kind
	Text string
}

type Location struct {
	Base      Operand
	Offset    int
	Field     string
	Kind      Kind
	ByteOrder string
}

// Each of these three holds the name of a case in code.stet.
type (
	Kind       string
	Operator   string
	Comparison string
)

// Package layout gives the other kinds.
const (
	KindFlag    Kind = "flag"
	KindLength  Kind = "length"
	KindAddress Kind = "address"
	KindInt     Kind = "int"
	KindUint8   Kind = "uint8"
)

const (
	OperatorAdd        Operator = "add"
	OperatorSubtract   Operator = "subtract"
	OperatorMultiply   Operator = "multiply"
	OperatorDivide     Operator = "divide"
	OperatorRemainder  Operator = "remainder"
	OperatorBitAnd     Operator = "bit_and"
	OperatorBitOr      Operator = "bit_or"
	OperatorBitXor     Operator = "bit_xor"
	OperatorBitClear   Operator = "bit_clear"
	OperatorShiftLeft  Operator = "shift_left"
	OperatorShiftRight Operator = "shift_right"
	OperatorConvert    Operator = "convert"
)

const (
	ComparisonLess  Comparison = "less"
	ComparisonEqual Comparison = "equal"
)

// An Operand is an OperandSlot or an OperandConstant.
type Operand interface{ isOperand() }

type OperandSlot struct{ Value int }
type OperandConstant struct{ Value int }

func (OperandSlot) isOperand()     {}
func (OperandConstant) isOperand() {}

// A Step is one of the types below.
type Step any

type (
	StepStatement struct {
		Position                     Position
		HasRoomBefore, FollowsBranch bool
		Hidden                       []string
	}
	StepSkippable struct {
		Start StepStatement
		End   int
	}
	StepAssign struct {
		Into int
		From Operand
	}
	StepMayAssign StepAssign
	StepCompute   struct {
		Into        int
		Operator    Operator
		Left, Right Operand
	}
	StepChoose struct {
		Into        int
		IsMax       bool
		Left, Right Operand
		IsWritten   bool
	}
	StepUnknown  struct{ Slot int }
	StepRelease  struct{ Slot int }
	StepAllocate struct{ Slot int }
	StepLoad     struct {
		Into int
		From Location
	}
	StepStore struct {
		Into Location
		From Operand
	}
	StepForget struct{}
	StepEscape struct{ Slot int }
	StepRead   struct {
		Site             Site
		IsInPart         bool
		Into             int
		Length, From, To Operand
		Sizes            []int
	}
	StepCall struct {
		Site           Site
		IsInPart       bool
		Function       int
		Arguments      []Operand
		Texts          []string
		Results, Sizes []int
		Hidden         []string
	}
	StepHandOver struct {
		Functions      []int
		Pieces, Others []Operand
	}
	StepMayRun struct{ Functions []int }
	StepBranch struct {
		Comparison      Comparison
		Left, Right     Operand
		IfTrue, IfFalse int
	}
	StepFork   struct{ Label int }
	StepJump   struct{ Label int }
	StepLabel  struct{ Label int }
	StepRejoin struct{ Label int }
	StepRepeat struct {
		Size                 int
		HasAddressedVariable bool
	}
	StepStop    struct{}
	StepRestart struct{}
)
