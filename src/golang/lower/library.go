package lower

import (
	"go/ast"
	"go/types"

	"shortrec/src/golang/layout"
	"shortrec/src/golang/standard"
	"shortrec/src/golang/usage"
)

// What a library function is handed, by its receiver and its arguments.
type inputs struct {
	lengths []Operand // of the byte slices and strings

	hasWritableBytes bool
	reachesMemory    bool // One of them isn't inert, so the function may change anything.
}

func (l *lowering) libraryCall(callee types.Object, e *ast.CallExpr, t types.Type) value {
	var receiver ast.Expr
	if l.selection(e.Fun) != nil {
		receiver = ast.Unparen(e.Fun).(*ast.SelectorExpr).X
	}
	if width, isWrite := standard.Width(callee); width > 0 {
		l.expression(receiver)
		return l.byteOrderCall(e, t, width, isWrite, l.TypeOf(receiver))
	}

	in := &inputs{}
	if l.replacesReceiver(e.Fun) {
		target := l.passAddress(receiver, in)
		l.runLibrary(callee, e, in)
		l.store(target, l.unknown(target.t))
	} else {
		l.pass(receiver, in)
		l.runLibrary(callee, e, in)
	}

	results := l.unknown(t)
	l.promise(standard.OutcomeOf(callee), results, in.lengths)
	return results
}

// pass lowers one input of a library call, unless it's nil.
func (l *lowering) pass(e ast.Expr, in *inputs) value {
	if e == nil {
		return nil
	}
	t := l.TypeOf(e)
	in.reachesMemory = in.reachesMemory || !standard.IsInert(t)
	if !layout.IsBytes(t) {
		return l.evaluateAll(e)[0]
	}
	address, length := l.sequence(e)
	l.escape(value{length})
	in.lengths = append(in.lengths, length)
	in.hasWritableBytes = in.hasWritableBytes || !layout.IsString(t)
	return value{address, length}
}

// passAddress lowers a receiver that the call may replace, and returns its place.
func (l *lowering) passAddress(e ast.Expr, in *inputs) place {
	target := l.place(e)
	l.escape(l.load(target))
	in.hasWritableBytes = in.hasWritableBytes || layout.IsBytes(target.t)
	return target
}

// runLibrary passes a call's arguments after its receiver, and forgets what the call may change through them.
func (l *lowering) runLibrary(callee types.Object, e *ast.CallExpr, in *inputs) {
	var arguments []value
	for _, argument := range e.Args {
		arguments = append(arguments, l.pass(argument, in))
	}
	l.handOverCall(e, arguments)
	if in.reachesMemory {
		l.emit(StepForget{})
	} else if in.hasWritableBytes && !standard.LeavesBytesAlone(callee) {
		l.overwriteBytes()
	}
}

// replacesReceiver reports whether Go hands a library method the address of a value that's inert
// itself, as it does for m.UnmarshalJSON.
func (l *lowering) replacesReceiver(method ast.Expr) bool {
	selection := l.selection(method)
	if selection == nil || !usage.TakesAddress(selection) {
		return false
	}
	return standard.IsInert(selection.Recv()) && !standard.IsInert(types.NewPointer(selection.Recv()))
}

func (l *lowering) overwriteBytes() { l.overwrite("", layout.ElementContents(types.Typ[types.Byte])) }

// byteOrderCall lowers a call such as binary.BigEndian.Uint32(b).
func (l *lowering) byteOrderCall(e *ast.CallExpr, t types.Type, width int, isWrite bool, order types.Type) value {
	address, length := l.sequence(e.Args[0])
	l.evaluateAll(e.Args[1:]...)
	l.read(e, length, number(0), number(width))
	l.handOverCall(e, []value{{address, length}})
	if callees := l.usage.Callees(e.Fun); len(callees) > 0 { // The program's own methods may do more.
		l.emit(StepMayRun{callees})
	}
	if isWrite {
		l.overwriteBytes()
		return nil
	}
	if !standard.IsInert(order) { // The order is a variable, so the same bytes may give another number.
		address = l.unknownScalar(KindAddress)
	}
	kind := Kind(layout.NumberKind(t))
	result := l.slot(kind, l.spell(e))
	from := Location{Base: address, Field: layout.ElementField, Kind: kind, ByteOrder: order.String()}
	l.emit(StepLoad{Into: slotOf(result), From: from})
	return value{result}
}

// promise takes the lengths of the call's byte slices and strings.
func (l *lowering) promise(outcome standard.Outcome, results value, lengths []Operand) {
	unless := func(none int, then func()) {
		test := func(ifTrue, ifFalse int) { l.branch(ComparisonEqual, results[0], number(none), ifTrue, ifFalse) }
		l.choose(test, func() {}, then)
	}
	switch {
	case outcome == standard.NoReturn:
		l.emit(StepStop{})
	case outcome == standard.NewError:
		l.assign(results, value{number(1)})
	case outcome == standard.ByteIndex && len(lengths) == 1:
		l.assumeOrdered(number(0), l.plus(results[0], number(1)), lengths[0])
	case outcome == standard.PieceIndex && len(lengths) == 2:
		unless(-1, func() { l.assumeOrdered(number(0), results[0], l.plus(results[0], lengths[1]), lengths[0]) })
	case outcome == standard.Contains && len(lengths) == 2:
		unless(0, func() { l.assumeOrdered(lengths[1], lengths[0]) })
	case outcome == standard.Count && len(lengths) == 1:
		l.assumeOrdered(number(0), results[0], lengths[0])
	case outcome == standard.Consumed && len(lengths) == 1:
		l.assumeOrdered(number(-11), results[1], lengths[0]) // It gives up after 11 bytes.
	}
}
