package lower

import (
	"go/ast"
	"go/types"
	"slices"

	"shortrec/src/golang/layout"
	"shortrec/src/golang/standard"
)

func (l *lowering) unknownCall(e *ast.CallExpr, t types.Type) value {
	l.unfollowed(e)
	l.emit(StepForget{})
	return l.unknown(t)
}

// unfollowed lowers the operands of a call that isn't followed, and hands them over.
func (l *lowering) unfollowed(e *ast.CallExpr) {
	arguments := l.evaluateAll(operandsOf(e)...)[1:]
	if size := l.possibleRead(e); size != nil {
		_, length := l.asSequence(arguments[0], l.TypeOf(e.Args[0]))
		l.read(e, length, number(0), size)
	}
	l.handOverCall(e, arguments)
}

// possibleRead returns how far a call reads into its first argument, if it's a byte order's or a
// conversion to an array, but a package that wasn't given hides that. Otherwise it returns nil.
func (l *lowering) possibleRead(e *ast.CallExpr) Operand {
	if t := l.TypeOf(firstArgument(e)); len(e.Args) == 0 || !layout.MayBeBytes(t) || layout.IsString(t) {
		return nil
	}
	function := ast.Unparen(e.Fun)
	if pointer, is := function.(*ast.StarExpr); is {
		function = ast.Unparen(pointer.X)
	}
	if array, is := function.(*ast.ArrayType); is && array.Len != nil {
		return l.unknownScalar(KindLength)
	}
	if method, is := function.(*ast.SelectorExpr); is && l.usage.IsOnUnknownValue(method) {
		if width := standard.WidthByName(method.Sel.Name, len(e.Args)); width > 0 {
			return number(width)
		}
	}
	return nil
}

func (l *lowering) handOver(functions []int, pieces, others []Operand) {
	functions = slices.DeleteFunc(slices.Clone(functions), func(index int) bool { return !l.usage.Functions[index].IsReached })
	if len(functions) > 0 {
		l.emit(StepHandOver{Functions: functions, Pieces: pieces, Others: others})
	}
}

// handOverCall says which of the program's functions a call may run, and what they get.
func (l *lowering) handOverCall(e *ast.CallExpr, arguments []value) {
	var pieces, others []Operand
	for i, argument := range arguments {
		bytes, texts := lengthsIn(argument, l.TypeOf(e.Args[i]))
		pieces, others = append(pieces, bytes...), append(others, texts...)
	}
	callees := l.usage.Callees(e.Fun)
	if _, isNamed := l.usage.IndexOf[l.usage.Callee(e.Fun)]; !isNamed {
		others = append(others, l.unseen(callees, receiverOf)...)
	}
	l.handOver(callees, pieces, others)

	for _, argument := range e.Args {
		callbacks := l.usage.Callbacks(argument)
		l.handOver(callbacks, nil, l.unseen(callbacks, parametersOf))
	}
}

// unseen gives an unknown length if any of the functions takes bytes that the call doesn't show.
func (l *lowering) unseen(functions []int, hidden func(*types.Signature) []*types.Var) []Operand {
	for _, function := range functions {
		for _, parameter := range hidden(l.usage.Functions[function].Signature) {
			if slices.ContainsFunc(layout.Scalars(parameter.Type()), layout.Scalar.IsOfBytes) {
				return []Operand{l.unknownScalar(KindLength)}
			}
		}
	}
	return nil
}

// bindCaptures hands over a closure's variables where it becomes a value, as that may be called anywhere.
func (l *lowering) bindCaptures(function int) {
	captures := l.usage.Functions[function].Captures
	var lengths []Operand
	for _, variable := range captures {
		if home := l.variables[variable]; home.address == nil { // It has to load any other.
			bytes, texts := lengthsIn(home.scalars, home.t)
			lengths = slices.Concat(lengths, bytes, texts)
		}
	}
	if len(captures) > 0 {
		l.handOver([]int{function}, nil, lengths)
	}
}

// bindReceiver does the same for a method's value.
func (l *lowering) bindReceiver(method *ast.SelectorExpr, receiver value) {
	if index, isFollowed := l.usage.IndexOf[l.usage.Callee(method)]; isFollowed && !l.isMethodExpression(method) {
		bytes, texts := lengthsIn(receiver, l.TypeOf(method.X))
		l.handOver([]int{index}, nil, append(bytes, texts...))
	}
}

// lengthsIn returns the lengths of a value's byte slices, and those of its strings.
func lengthsIn(v value, t types.Type) (bytes, texts []Operand) {
	for i, scalar := range layout.Scalars(t) {
		if scalar.IsOfBytes() && layout.IsString(scalar.Of) {
			texts = append(texts, v[i])
		} else if scalar.IsOfBytes() {
			bytes = append(bytes, v[i])
		}
	}
	return bytes, texts
}
