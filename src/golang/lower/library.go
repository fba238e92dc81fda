package lower

import (
	"go/ast"
	"go/types"

	"shortrec/src/golang/layout"
	"shortrec/src/golang/standard"
	"shortrec/src/golang/usage"
)

func (l *lowering) libraryCall(callee types.Object, e *ast.CallExpr, t types.Type) value {
	inputs := e.Args
	if l.selection(e.Fun) != nil {
		inputs = append([]ast.Expr{ast.Unparen(e.Fun).(*ast.SelectorExpr).X}, inputs...)
	}
	if width, isWrite := standard.Width(callee); width > 0 {
		l.expression(inputs[0])
		return l.byteOrderCall(e, t, width, isWrite, l.TypeOf(inputs[0]))
	}

	var lengths []Operand
	var values []value
	isInert, writesBytes := true, false
	var replaced *place
	if l.replacesReceiver(e.Fun) {
		receiver := l.place(inputs[0])
		l.escape(l.load(receiver))
		replaced, inputs, writesBytes = &receiver, inputs[1:], layout.IsBytes(receiver.t)
	}
	for _, input := range inputs {
		isInert = isInert && standard.IsInert(l.TypeOf(input))
		if layout.IsBytes(l.TypeOf(input)) {
			address, length := l.sequence(input)
			lengths, values = append(lengths, length), append(values, value{address, length})
			l.escape(value{length})
			writesBytes = writesBytes || !layout.IsString(l.TypeOf(input))
		} else {
			values = append(values, l.evaluateAll(input)...)
		}
	}
	l.handOverCall(e, values[len(values)-len(e.Args):])
	if !isInert {
		l.emit(StepForget{})
	} else if writesBytes && !standard.LeavesBytesAlone(callee) {
		l.overwriteBytes()
	}
	if replaced != nil {
		l.store(*replaced, l.unknown(replaced.t))
	}

	results := l.unknown(t)
	l.promise(standard.OutcomeOf(callee), results, lengths)
	return results
}

// replacesReceiver reports whether Go hands a library method the address of a value that's inert
// itself, as it does for m.UnmarshalJSON.
func (l *lowering) replacesReceiver(method ast.Expr) bool {
	selection := l.selection(method)
	if selection == nil || !usage.TakesAddress(selection) {
		return false
	}
	return standard.IsInert(selection.Recv()) && !standard.IsInert(types.NewPointer(selection.Recv()))
}

func (l *lowering) overwriteBytes() { l.overwrite("", layout.ElementContents(types.Typ[types.Byte])) }

// byteOrderCall lowers a call such as binary.BigEndian.Uint32(b).
func (l *lowering) byteOrderCall(e *ast.CallExpr, t types.Type, width int, isWrite bool, order types.Type) value {
	address, length := l.sequence(e.Args[0])
	l.evaluateAll(e.Args[1:]...)
	l.read(e, length, number(0), number(width))
	l.handOverCall(e, []value{{address, length}})
	if callees := l.usage.Callees(e.Fun); len(callees) > 0 { // The program's own methods may do more.
		l.emit(StepMayRun{callees})
	}
	if isWrite {
		l.overwriteBytes()
		return nil
	}
	if !standard.IsInert(order) { // The order is a variable, so the same bytes may give another number.
		address = l.unknownPart(KindAddress)
	}
	kind := Kind(layout.NumberKind(t))
	result := l.slot(kind, l.spell(e))
	from := Location{Base: address, Field: layout.ElementField, Kind: kind, ByteOrder: order.String()}
	l.emit(StepLoad{Into: slotOf(result), From: from})
	return value{result}
}

// promise takes the lengths of the call's byte slices and strings.
func (l *lowering) promise(outcome standard.Outcome, results value, lengths []Operand) {
	unless := func(none int, then func()) {
		test := func(ifTrue, ifFalse int) { l.branch(ComparisonEqual, results[0], number(none), ifTrue, ifFalse) }
		l.choose(test, func() {}, then)
	}
	switch {
	case outcome == standard.NoReturn:
		l.emit(StepStop{})
	case outcome == standard.NewError:
		l.assign(results, value{number(1)})
	case outcome == standard.ByteIndex && len(lengths) == 1:
		l.assumeOrdered(number(0), l.plus(results[0], number(1)), lengths[0])
	case outcome == standard.PieceIndex && len(lengths) == 2:
		unless(-1, func() { l.assumeOrdered(number(0), results[0], l.plus(results[0], lengths[1]), lengths[0]) })
	case outcome == standard.Contains && len(lengths) == 2:
		unless(0, func() { l.assumeOrdered(lengths[1], lengths[0]) })
	case outcome == standard.Count && len(lengths) == 1:
		l.assumeOrdered(number(0), results[0], lengths[0])
	case outcome == standard.Consumed && len(lengths) == 1:
		l.assumeOrdered(number(-11), results[1], lengths[0]) // It gives up after 11 bytes.
	}
}
