package usage

import (
	"go/ast"
	"go/types"
	"slices"

	"shortrec/src/golang/layout"
	"shortrec/src/golang/standard"
)

// A target is something that a call may look for: a function of a type, or a type's method.
type target struct {
	t      types.Type
	method *types.Func
}

// Callees returns which of the Functions may run when e is called. It goes by types, unless e always
// stands for the same function.
func (u *Usage) Callees(e ast.Expr) []int {
	e = ast.Unparen(e)
	if literal, is := e.(*ast.FuncLit); is {
		return []int{u.literals[literal]}
	}
	callee := u.Callee(e)
	if index, is := u.IndexOf[callee]; is {
		return []int{index}
	}
	if start := u.FixedValue(callee); start != nil {
		return u.Callees(start)
	}

	selector, isSelector := e.(*ast.SelectorExpr)
	switch callee := callee.(type) {
	case *types.Builtin:
		return nil
	case *types.Func:
		if selection := u.source.Selections[selector]; selection != nil {
			return u.find(target{selection.Recv(), callee})
		}
		return nil
	}
	if !isSelector || callee != nil {
		return u.find(target{t: u.source.TypeOf(e)})
	}

	// It's from a package that wasn't given, so it may be an interface's method, or a field that the
	// given code has set.
	if !u.IsOnUnknownValue(selector) {
		return nil
	}
	found := slices.Clone(u.methods[selector.Sel.Name])
	for index, function := range u.Functions {
		if function.isValue {
			found = append(found, index)
		}
	}
	return found
}

// Callbacks returns which of the Functions may be run by outside code that's passed e.
func (u *Usage) Callbacks(e ast.Expr) (found []int) {
	t := u.source.TypeOf(e)
	if layout.IsUnknown(t) {
		return nil
	}
	if _, is := layout.Core(t).(*types.Signature); is {
		found = slices.Clone(u.Callees(e))
	}
	return append(found, u.calledBack(t)...)
}

// calledBack returns the well-known methods that a value of this type may have.
func (u *Usage) calledBack(t types.Type) (found []int) {
	if layout.IsUnknown(t) {
		return nil
	}
	for _, name := range standard.CalledBack {
		object, _, _ := types.LookupFieldOrMethod(t, false, nil, name)
		if method, is := object.(*types.Func); is {
			found = append(found, u.find(target{t, method})...)
		}
	}
	return found
}

func (u *Usage) find(wanted target) []int {
	found, isKnown := u.found[wanted]
	if !isKnown {
		if wanted.method == nil {
			found = u.valuesOf(wanted.t)
		} else if isAbstract(wanted.method) {
			found = u.implementations(wanted.t, wanted.method)
		} else if index, is := u.IndexOf[wanted.method.Origin()]; is {
			found = []int{index}
		}
		u.found[wanted] = found
	}
	return found
}

// valuesOf returns the functions that a value of this type may be, or may be a loop's body in.
func (u *Usage) valuesOf(t types.Type) (found []int) {
	signature, _ := layout.Core(t).(*types.Signature)
	fits := func(own *types.Signature) bool { return layout.IsUnknown(t) || isLike(own, signature, 0) }
	for index, function := range u.Functions {
		isIt := (function.isValue || function.isPublic) && (fits(function.Signature) || takesReceiver(signature, function.method))
		if isIt || slices.ContainsFunc(function.yields, fits) {
			found = append(found, index)
		}
	}
	return found
}

// takesReceiver reports whether a value such as T.Decode may have this type, and run this method.
func takesReceiver(signature *types.Signature, method *types.Func) bool {
	if method == nil || !isLike(method.Signature(), signature, 1) {
		return false
	}
	receiver := signature.Params().At(0).Type()
	if layout.IsUnknown(receiver) {
		return true
	}
	own := methodOf(receiver, method)
	return own != nil && (isAbstract(own) || own.Origin() == method)
}

// implementations returns what an interface's method may be. It's called on a t, which is that
// interface or embeds it.
func (u *Usage) implementations(t types.Type, method *types.Func) (found []int) {
	if !types.IsInterface(t) {
		t = method.Signature().Recv().Type()
	}

	// An embedder may have the method from a given type, or from another interface.
	promoted, leavesItOpen := map[*types.Func]bool{}, false
	for _, embedder := range u.embedders {
		if own := methodOf(embedder, method); own != nil && mayImplement(embedder, t) {
			promoted[own.Origin()], leavesItOpen = true, leavesItOpen || isAbstract(own)
		}
	}
	for _, index := range u.methods[method.Name()] {
		own := u.Functions[index].method
		mayBeBehind := leavesItOpen || promoted[own] || mayImplement(own.Signature().Recv().Type(), t)
		if mayBeBehind && isLike(own.Signature(), method.Signature(), 0) {
			found = append(found, index)
		}
	}
	return found
}

// noteEmbedder keeps a struct that has methods from its fields, and so may be more than each of them.
func (u *Usage) noteEmbedder(t types.Type) {
	record, _ := layout.Core(t).(*types.Struct)
	isEmbedder := false
	for i := 0; record != nil && i < record.NumFields(); i++ {
		if field := record.Field(i); field.Embedded() {
			isEmbedder, u.embedsUnknown = true, u.embedsUnknown || layout.IsUnknown(field.Type())
		}
	}
	if isEmbedder {
		u.embedders = append(u.embedders, t)
	}
}

// mayImplement is like types.Implements, but allows for a pointer to t, and for any type arguments.
func mayImplement(t, abstract types.Type) bool {
	methods := abstract.Underlying().(*types.Interface)
	for i := range methods.NumMethods() {
		own := methodOf(t, methods.Method(i))
		if own == nil || !isLike(own.Signature(), methods.Method(i).Signature(), 0) {
			return false
		}
	}
	return true
}

// methodOf returns t's method that has the same name as this one, or nil.
func methodOf(t types.Type, namesake *types.Func) *types.Func {
	found, _, _ := types.LookupFieldOrMethod(t, true, namesake.Pkg(), namesake.Name())
	method, _ := found.(*types.Func)
	return method
}

func isAbstract(method *types.Func) bool { return types.IsInterface(method.Signature().Recv().Type()) }

// isLike reports whether two functions may have the same type, but for some of b's first parameters.
func isLike(a, b *types.Signature, skipped int) bool {
	return a != nil && b != nil && areAlike(a.Params(), b.Params(), skipped) && areAlike(a.Results(), b.Results(), 0)
}

func areAlike(a, b *types.Tuple, skipped int) bool {
	if a.Len()+skipped != b.Len() {
		return false
	}
	for i := range a.Len() {
		x, y := a.At(i).Type(), b.At(i+skipped).Type()
		if !types.Identical(x, y) && !isOpen(x) && !isOpen(y) {
			return false
		}
	}
	return true
}

// isOpen reports whether a type, or any that it's made of, may stand for another type.
func isOpen(t types.Type) bool {
	anyOf := func(count int, inner func(int) types.Type) bool {
		for i := range count {
			if isOpen(inner(i)) {
				return true
			}
		}
		return false
	}
	switch t := types.Unalias(t).(type) {
	case *types.TypeParam:
		return true
	case *types.Named:
		return anyOf(t.TypeArgs().Len(), t.TypeArgs().At)
	case *types.Tuple:
		return anyOf(t.Len(), func(i int) types.Type { return t.At(i).Type() })
	case *types.Struct:
		return anyOf(t.NumFields(), func(i int) types.Type { return t.Field(i).Type() })
	case *types.Interface:
		return anyOf(t.NumExplicitMethods(), func(i int) types.Type { return t.ExplicitMethod(i).Type() }) ||
			anyOf(t.NumEmbeddeds(), t.EmbeddedType)
	case *types.Signature:
		return isOpen(t.Params()) || isOpen(t.Results())
	case *types.Map:
		return isOpen(t.Key()) || isOpen(t.Elem())
	case interface{ Elem() types.Type }:
		return isOpen(t.Elem())
	}
	return layout.IsUnknown(t)
}
