package lower

import (
	"go/ast"
	"go/constant"
	"go/types"
	"slices"

	"shortrec/src/golang/layout"
)

// sequence returns the address and the length of what's indexed or sliced.
func (l *lowering) sequence(e ast.Expr) (address, length Operand) {
	return l.asSequence(l.expression(e), l.TypeOf(e))
}

func (l *lowering) asSequence(v value, t types.Type) (address, length Operand) {
	if array := layout.Array(t); array != nil {
		return l.unknownScalar(KindAddress), number(int(array.Len()))
	}
	if layout.Element(t) == nil {
		return l.unknownScalar(KindAddress), l.unknownScalar(KindLength)
	}
	return v[0], v[1]
}

func (l *lowering) integer(e ast.Expr) Operand {
	if v := l.expression(e); layout.NumberKind(l.TypeOf(e)) != "" {
		return v[0]
	}
	return l.unknownScalar(KindInt)
}

// read returns the length of the piece that's read. If to is nil, that's all the rest.
func (l *lowering) read(e ast.Expr, length, from, to Operand) Operand {
	piece := l.slot(KindLength, "")
	l.emit(StepRead{
		Site: l.site(e), IsInPart: l.skippableDepth > 0, Into: slotOf(piece),
		Length: length, From: from, To: to, Sizes: l.sizesIn(e),
	})
	return piece
}

// sizesIn returns the slots of the lengths that a read or a call names, also by a variable that
// always holds one.
func (l *lowering) sizesIn(e ast.Expr) (slots []int) {
	ast.Inspect(e, func(node ast.Node) bool {
		var size value
		if name, is := node.(*ast.Ident); is && l.isSize(l.usage.FixedValue(l.Uses[name])) {
			size = l.variables[l.Uses[name]].scalars
		} else if call, is := node.(*ast.CallExpr); is && l.isSize(call) {
			size = l.early[call]
		}
		for _, operand := range size {
			if slot, is := operand.(OperandSlot); is && slot.Value >= l.firstLocal {
				slots = append(slots, slot.Value)
			}
		}
		_, isLiteral := node.(*ast.FuncLit)
		return !isLiteral
	})
	return slots
}

// isSize reports whether e is a call of len or copy, or the least of those and some constants.
func (l *lowering) isSize(e ast.Expr) bool {
	call, is := ast.Unparen(e).(*ast.CallExpr)
	if !is {
		return false
	}
	mayBeNegative := func(argument ast.Expr) bool {
		known := l.Types[argument].Value
		return !l.isSize(argument) && (known == nil || known.Kind() != constant.Int || constant.Sign(known) < 0)
	}
	switch l.usage.Callee(call.Fun) {
	case types.Universe.Lookup("len"), types.Universe.Lookup("copy"):
		return true
	case types.Universe.Lookup("min"):
		return !slices.ContainsFunc(call.Args, mayBeNegative)
	}
	return false
}

// advance returns the address of an element.
func (l *lowering) advance(address, index Operand, element types.Type) Operand {
	size := layout.Count(element)
	if size == 0 {
		return l.unknownScalar(KindAddress)
	}
	return l.plus(address, l.compute(KindAddress, OperatorMultiply, index, number(size)))
}

func (l *lowering) index(e *ast.IndexExpr) place {
	t, container := l.TypeOf(e), l.TypeOf(e.X)
	isByPosition := layout.NumberKind(l.TypeOf(e.Index)) != "" || layout.IsUnknown(l.TypeOf(e.Index))
	if layout.Element(container) == nil && !(layout.IsUnknown(container) && isByPosition) {
		l.evaluateAll(e.X, e.Index)
		return place{t: t, scalars: l.unknown(t)}
	}

	address, length := l.sequence(e.X)
	at := l.integer(e.Index)
	if layout.MayBeBytes(container) {
		if v := l.atEitherTime(use{e: e}, value{length, at}); !l.isAhead() {
			l.read(e, v[0], v[1], l.plus(v[1], number(1)))
		}
	}
	return place{t: t, text: l.spell(e), address: l.advance(address, at, t), field: layout.ElementField}
}

func (l *lowering) slice(e *ast.SliceExpr) value {
	l.evaluateSliceEarly(e)
	address, length := l.sequence(e.X)
	from, to, end := number(0), Operand(nil), length
	if e.Low != nil {
		from = l.bound(e.Low)
	}
	if e.High != nil {
		end = l.bound(e.High)
		to = end
	}

	address = l.advance(address, from, layout.Element(l.TypeOf(e.X)))
	if !layout.MayBeBytes(l.TypeOf(e.X)) {
		if e.Max != nil { // It may have reads of its own.
			l.integer(e.Max)
		}
		return value{address, l.compute(KindLength, OperatorSubtract, end, from)}
	}
	piece := l.read(e, length, from, to)
	if e.Max != nil {
		l.read(e, length, end, l.integer(e.Max))
	}
	return value{address, piece}
}

// bound lowers a slice's start or end.
func (l *lowering) bound(e ast.Expr) Operand {
	return l.atEitherTime(use{e: e, isBound: true}, value{l.integer(e)})[0]
}
