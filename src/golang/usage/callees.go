package usage

import (
	"go/ast"
	"go/types"
	"slices"

	"shortrec/src/golang/layout"
)

// A target is something that a call may look for: a function of a type, or a type's method.
type target struct {
	t      types.Type
	method *types.Func
}

// Callees returns which of the Functions may run when e is called. It goes by types, unless e always
// stands for the same function.
func (u *Usage) Callees(e ast.Expr) []int {
	e = ast.Unparen(e)
	if literal, is := e.(*ast.FuncLit); is {
		return []int{u.literals[literal]}
	}
	callee := u.Callee(e)
	if index, is := u.IndexOf[callee]; is {
		return []int{index}
	}
	if start := u.FixedValue(callee); start != nil {
		return u.Callees(start)
	}

	selector, isSelector := e.(*ast.SelectorExpr)
	switch callee := callee.(type) {
	case *types.Builtin:
		return nil
	case *types.Func:
		if selection := u.source.Selections[selector]; selection != nil {
			return u.find(target{selection.Recv(), callee})
		}
		return nil
	}
	if !isSelector || callee != nil {
		return u.find(target{t: u.source.TypeOf(e)})
	}

	// It's from a package that wasn't given, so it may be an interface's method or a field.
	if _, is := u.Callee(selector.X).(*types.PkgName); is {
		return nil
	}
	return slices.Concat(u.methods[selector.Sel.Name], u.find(target{}))
}

func (u *Usage) find(wanted target) []int {
	found, isKnown := u.found[wanted]
	if !isKnown {
		if wanted.method == nil {
			found = u.valuesOf(wanted.t)
		} else if isAbstract(wanted.method) {
			found = u.implementations(wanted.t, wanted.method)
		}
		u.found[wanted] = found
	}
	return found
}

// valuesOf returns the functions that a value of this type may be.
func (u *Usage) valuesOf(t types.Type) (found []int) {
	signature, _ := layout.Core(t).(*types.Signature)
	for index, function := range u.Functions {
		if function.isValue && (layout.IsUnknown(t) || signature != nil && u.mayHaveType(index, signature)) {
			found = append(found, index)
		}
	}
	return found
}

// A method's value may take its receiver first, as T.Decode does.
func (u *Usage) mayHaveType(index int, signature *types.Signature) bool {
	function := u.Functions[index]
	if !areAlike(function.Signature.Results(), signature.Results(), 0) {
		return false
	}
	if areAlike(function.Signature.Params(), signature.Params(), 0) {
		return true
	}
	if function.method == nil || !areAlike(function.Signature.Params(), signature.Params(), 1) {
		return false
	}
	receiver := signature.Params().At(0).Type()
	method := methodOf(receiver, function.method)
	return layout.IsUnknown(receiver) || method != nil && (isAbstract(method) || method.Origin() == function.method)
}

// implementations returns what an interface's method may be. It's called on a t, which is that
// interface or embeds it.
func (u *Usage) implementations(t types.Type, method *types.Func) (found []int) {
	if !types.IsInterface(t) {
		t = method.Signature().Recv().Type()
	}
	for _, index := range u.methods[method.Name()] {
		own := u.Functions[index].method
		mayHold := func(embedder types.Type) bool {
			promoted := methodOf(embedder, method)
			return promoted != nil && (isAbstract(promoted) || promoted.Origin() == own) && mayImplement(embedder, t)
		}
		if isLike(own, method) && (mayImplement(own.Signature().Recv().Type(), t) || slices.ContainsFunc(u.embedders, mayHold)) {
			found = append(found, index)
		}
	}
	return found
}

// noteEmbedder keeps a struct that has methods from its fields, and so may be more than each of them.
func (u *Usage) noteEmbedder(t types.Type) {
	record, _ := layout.Core(t).(*types.Struct)
	for i := 0; record != nil && i < record.NumFields(); i++ {
		if record.Field(i).Embedded() {
			u.embedders = append(u.embedders, t)
			return
		}
	}
}

// mayImplement is like types.Implements, but allows for a pointer to t, and for any type arguments.
func mayImplement(t, abstract types.Type) bool {
	methods := abstract.Underlying().(*types.Interface)
	for i := range methods.NumMethods() {
		if own := methodOf(t, methods.Method(i)); own == nil || !isLike(own, methods.Method(i)) {
			return false
		}
	}
	return true
}

// methodOf returns t's method that has the same name as this one, or nil.
func methodOf(t types.Type, namesake *types.Func) *types.Func {
	found, _, _ := types.LookupFieldOrMethod(t, true, namesake.Pkg(), namesake.Name())
	method, _ := found.(*types.Func)
	return method
}

func isAbstract(method *types.Func) bool { return types.IsInterface(method.Signature().Recv().Type()) }

func isLike(a, b *types.Func) bool {
	x, y := a.Signature(), b.Signature()
	return a.Id() == b.Id() && areAlike(x.Params(), y.Params(), 0) && areAlike(x.Results(), y.Results(), 0)
}

// areAlike reports whether two lists may have the same types, once some of b's first are skipped.
func areAlike(a, b *types.Tuple, skipped int) bool {
	if a.Len()+skipped != b.Len() {
		return false
	}
	for i := range a.Len() {
		x, y := a.At(i).Type(), b.At(i+skipped).Type()
		if !types.Identical(x, y) && !isOpen(x) && !isOpen(y) {
			return false
		}
	}
	return true
}

// isOpen reports whether a type has a part that may stand for another type.
func isOpen(t types.Type) bool {
	anyOf := func(count int, part func(int) types.Type) bool {
		for i := range count {
			if isOpen(part(i)) {
				return true
			}
		}
		return false
	}
	switch t := types.Unalias(t).(type) {
	case *types.TypeParam:
		return true
	case *types.Named:
		return anyOf(t.TypeArgs().Len(), t.TypeArgs().At)
	case *types.Tuple:
		return anyOf(t.Len(), func(i int) types.Type { return t.At(i).Type() })
	case *types.Struct:
		return anyOf(t.NumFields(), func(i int) types.Type { return t.Field(i).Type() })
	case *types.Signature:
		return isOpen(t.Params()) || isOpen(t.Results())
	case *types.Map:
		return isOpen(t.Key()) || isOpen(t.Elem())
	case interface{ Elem() types.Type }:
		return isOpen(t.Elem())
	}
	return layout.IsUnknown(t)
}
