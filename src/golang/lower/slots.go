package lower

import (
	"go/ast"
	"go/token"
	"go/types"
	"slices"

	"shortrec/src/golang/layout"
)

// A value has an operand for each of its type's scalars.
type value []Operand

func (l *lowering) emit(step Step) { l.steps = push(l.steps, step) }

// push is like append, but doubles even a long list, which saves copying a large function many times.
func push[T any](list []T, item T) []T {
	if len(list) == cap(list) {
		list = slices.Grow(list, len(list))
	}
	return append(list, item)
}

func (w *whole) position(at token.Pos) Position {
	found := w.Positions.PositionFor(at, false)
	return Position{File: found.Filename, Line: found.Line, Column: found.Column}
}

func (l *lowering) site(e ast.Expr) Site {
	return Site{Position: l.position(e.Pos()), Text: types.ExprString(e)}
}

func number(n int) Operand { return OperandConstant{n} }

func slotOf(operand Operand) int { return operand.(OperandSlot).Value }

func slotsOf(v value) (ids []int) {
	for _, operand := range v {
		ids = append(ids, slotOf(operand))
	}
	return ids
}

// slot adds a slot, which holds an unknown value until it's assigned.
func (l *lowering) slot(kind Kind, text string) Operand {
	l.slots = push(l.slots, Slot{Kind: kind, Text: text})
	return OperandSlot{len(l.slots) - 1}
}

func (l *lowering) slotsFor(t types.Type, text string) (v value) {
	for _, scalar := range layout.Scalars(t) {
		if text == "" {
			scalar.Path = ""
		}
		v = append(v, l.slot(Kind(scalar.Kind), text+scalar.Path))
	}
	return v
}

func (l *lowering) unknown(t types.Type) value {
	v := l.slotsFor(t, "")
	for _, operand := range v {
		l.emit(StepUnknown{slotOf(operand)})
	}
	return v
}

func (l *lowering) unknownScalar(kind Kind) Operand {
	operand := l.slot(kind, "")
	l.emit(StepUnknown{slotOf(operand)})
	return operand
}

func zero(t types.Type) value { return slices.Repeat(value{number(0)}, layout.Count(t)) }

func (l *lowering) assign(to, from value) {
	for i := range to {
		l.emit(StepAssign{Into: slotOf(to[i]), From: from[i]})
	}
}

// snapshot copies a value, so that assigning to the variables that it came from won't change it.
func (l *lowering) snapshot(v value) value {
	copied := slices.Clone(v)
	for i, operand := range v {
		if slot, is := operand.(OperandSlot); is {
			copied[i] = l.slot(l.slots[slot.Value].Kind, l.slots[slot.Value].Text)
			l.assign(copied[i:i+1], v[i:i+1])
		}
	}
	return copied
}

func (l *lowering) compute(kind Kind, operator Operator, left, right Operand) Operand {
	result := l.slot(kind, "")
	l.emit(StepCompute{Into: slotOf(result), Operator: operator, Left: left, Right: right})
	return result
}

// plus adds positions, which never wrap around.
func (l *lowering) plus(a, b Operand) Operand { return l.compute(KindAddress, OperatorAdd, a, b) }

// escape says that a value is handed to something that isn't followed, such as a map or the library.
func (l *lowering) escape(v value) {
	for _, operand := range v {
		if slot, is := operand.(OperandSlot); is && l.slots[slot.Value].Kind == KindLength {
			l.emit(StepEscape{slot.Value})
		}
	}
}

// scope releases the slots that are added while lower runs.
func (l *lowering) scope(lower func()) {
	first := len(l.slots)
	lower()
	if len(l.slots) > first {
		l.emit(StepRelease{first})
	}
}

func (l *lowering) allocate() Operand {
	address := l.slot(KindAddress, "")
	l.emit(StepAllocate{slotOf(address)})
	return address
}

// declare keeps a variable in slots, unless something else may change it.
func (l *lowering) declare(variable types.Object) {
	t, name := variable.Type(), variable.Name()
	if l.usage.IsInMemory(variable) {
		address := l.slot(KindAddress, "&"+name)
		l.emit(StepAllocate{slotOf(address)})
		l.variables[variable] = l.inMemory(variable, address)
	} else {
		l.variables[variable] = place{t: t, text: name, scalars: l.slotsFor(t, name)}
	}
}

func (l *lowering) inMemory(variable types.Object, address Operand) place {
	home := place{t: variable.Type(), text: variable.Name(), address: address}
	if !l.usage.Addressed[variable] { // No pointer leads here, so it's like a field of its own.
		home.field = "var " + variable.Name()
	}
	return home
}
