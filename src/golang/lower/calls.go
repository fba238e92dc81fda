package lower

import (
	"go/ast"
	"go/types"
	"slices"

	"shortrec/src/golang/layout"
	"shortrec/src/golang/standard"
)

func (l *lowering) call(e *ast.CallExpr, t types.Type) value {
	l.evaluateEarly(operandsOf(e)...)
	callee := l.usage.Callee(e.Fun)
	if index, isFollowed := l.usage.IndexOf[callee]; isFollowed && !l.isMethodExpression(e.Fun) {
		return l.followedCall(index, e, t)
	}
	if _, isTuple := l.TypeOf(firstArgument(e)).(*types.Tuple); isTuple {
		return l.unknownCall(e, t)
	}
	if builtin, is := callee.(*types.Builtin); is {
		return l.builtin(builtin.Name(), e, t)
	}
	width, _ := standard.Width(callee)
	if _, is := callee.(*types.Func); is && (standard.IsLibrary(callee) || width > 0) && !l.isMethodExpression(e.Fun) {
		return l.libraryCall(callee, e, t)
	}
	return l.unknownCall(e, t)
}

func operandsOf(e *ast.CallExpr) []ast.Expr { return append([]ast.Expr{e.Fun}, e.Args...) }

func firstArgument(e *ast.CallExpr) ast.Expr {
	if len(e.Args) == 0 {
		return nil
	}
	return e.Args[0]
}

// selection returns nil unless e selects a field or a method.
func (l *lowering) selection(e ast.Expr) *types.Selection {
	selector, _ := ast.Unparen(e).(*ast.SelectorExpr)
	return l.Selections[selector]
}

func (l *lowering) isMethodExpression(e ast.Expr) bool {
	return l.selection(e) != nil && l.selection(e).Kind() == types.MethodExpr
}

// followedCall lowers a call by name of a function that has steps, in the given code or in a dependency.
func (l *lowering) followedCall(index int, e *ast.CallExpr, t types.Type) value {
	function := l.usage.Functions[index]
	if !function.IsReached {
		panic("a function that's called has been reached")
	}
	var arguments value
	for _, variable := range function.Captures {
		if home := l.variables[variable]; home.address != nil {
			arguments = append(arguments, l.pointerTo(home))
		} else {
			arguments = append(arguments, home.scalars...)
		}
	}
	if receiver := function.Signature.Recv(); receiver != nil {
		arguments = append(arguments, l.receiver(ast.Unparen(e.Fun).(*ast.SelectorExpr), receiver.Type())...)
	}
	arguments = append(arguments, l.arguments(e, function.Signature)...)

	var declared types.Type = function.Signature.Results()
	if function.Signature.Results().Len() == 1 {
		declared = function.Signature.Results().At(0).Type()
	}
	results := l.slotsFor(declared, "")
	call := StepCall{
		Site: l.site(e), IsInPart: l.skippableDepth > 0, Function: index,
		Arguments: arguments, Results: slotsOf(results), Sizes: l.sizesIn(e),
	}
	for _, argument := range arguments {
		text := ""
		if slot, is := argument.(OperandSlot); is {
			text = l.slots[slot.Value].Text
		}
		call.Texts = append(call.Texts, text)
	}
	for _, variable := range function.Captures {
		if isHidden(variable, l.names.Innermost(e.Pos()), e.Pos()) {
			call.Hidden = append(call.Hidden, variable.Name())
		}
	}
	l.emit(call)
	return l.convert(results, declared, t)
}

func (l *lowering) receiver(method *ast.SelectorExpr, wanted types.Type) value {
	path := l.Selections[method].Index()
	p := l.fields(l.place(method.X), path[:len(path)-1])
	wantsPointer, isPointer := layout.Pointee(wanted) != nil, layout.Pointee(p.t) != nil
	if wantsPointer && !isPointer {
		return value{l.pointerTo(p)}
	}
	if isPointer && !wantsPointer {
		p = l.follow(p)
	}
	return l.convert(l.load(p), p.t, wanted)
}

func (l *lowering) arguments(e *ast.CallExpr, signature *types.Signature) value {
	var wanted []types.Type
	for i := range signature.Params().Len() {
		wanted = append(wanted, signature.Params().At(i).Type())
	}
	if !signature.Variadic() || e.Ellipsis.IsValid() {
		return slices.Concat(l.valuesAs(e.Args, wanted)...)
	}

	count, fixed := len(e.Args), len(wanted)-1
	if tuple, is := l.TypeOf(firstArgument(e)).(*types.Tuple); is {
		count = tuple.Len()
	}
	extra := number(count - fixed)
	if count == 1 && layout.IsUnknown(l.TypeOf(e.Args[0])) { // It may be a call that has several results.
		count, extra = max(fixed, 1), l.unknownScalar(KindLength)
	}
	wanted = append(wanted[:fixed], slices.Repeat([]types.Type{layout.Element(wanted[fixed])}, count-fixed)...)
	values := l.valuesAs(e.Args, wanted)
	l.escape(slices.Concat(values[fixed:]...))
	return append(slices.Concat(values[:fixed]...), l.unknownScalar(KindAddress), extra)
}
