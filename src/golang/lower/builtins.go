package lower

import (
	"go/ast"
	"go/types"

	"shortrec/src/golang/layout"
)

func (l *lowering) builtin(name string, e *ast.CallExpr, t types.Type) value {
	var first types.Type
	if len(e.Args) > 0 {
		first = l.TypeOf(e.Args[0])
	}
	length := func(argument int) Operand {
		_, length := l.sequence(e.Args[argument])
		return length
	}

	switch {
	case name == "len":
		return l.snapshot(value{length(0)})
	case name == "cap" && layout.Element(first) != nil:
		capacity := l.unknownScalar(KindLength)
		l.assumeOrdered(length(0), capacity)
		return value{capacity}
	case name == "new" && l.Types[e.Args[0]].IsType():
		return l.newObject(first, zero(first))
	case name == "make" && layout.Element(t) != nil:
		size := l.integer(e.Args[1])
		l.evaluateAll(e.Args[2:]...)
		l.assumeOrdered(number(0), size, l.unknownScalar(KindLength))
		return value{l.allocate(), l.compute(KindLength, OperatorConvert, size, number(0))}
	case name == "append" && layout.Element(t) != nil:
		before, added := length(0), number(len(e.Args)-1)
		if e.Ellipsis.IsValid() {
			added = length(1)
		} else {
			l.evaluateAll(e.Args[1:]...)
		}
		l.overwrite("", layout.ElementContents(layout.Element(t)))
		return value{l.unknownScalar(KindAddress), l.compute(KindLength, OperatorAdd, before, added)}
	case name == "copy" && layout.Element(first) != nil:
		count := l.extreme(name, KindInt, length(0), length(1))
		l.overwrite("", layout.ElementContents(layout.Element(first)))
		return value{count}
	case (name == "min" || name == "max") && layout.NumberKind(t) != "":
		best := l.integer(e.Args[0])
		for _, next := range e.Args[1:] {
			best = l.extreme(name, Kind(layout.NumberKind(t)), best, l.integer(next))
		}
		return l.snapshot(value{best})
	}

	l.evaluateAll(e.Args...)
	if name == "panic" {
		l.emit(StepStop{})
	} else if name == "clear" || name == "copy" || name == "append" {
		l.emit(StepForget{})
	}
	return nil
}

// extreme gives what min, max or copy returns.
func (l *lowering) extreme(builtin string, kind Kind, a, b Operand) Operand {
	result := l.slot(kind, "")
	l.emit(StepChoose{Into: slotOf(result), IsMax: builtin == "max", Left: a, Right: b, IsWritten: builtin != "copy"})
	return result
}
