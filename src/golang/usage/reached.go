package usage

import (
	"go/ast"
	"go/types"
	"slices"

	"shortrec/src/golang/layout"
)

// A tracer finds which of the dependencies' functions the given code may lead to. Only what it leads
// to has a say in whether they have to check for themselves.
type tracer struct {
	*Usage
	waiting []*Function
	pending map[types.Object]int // the calls of each function whose names are still to be visited

	outsideInterfaces map[string][][]string
	isInUse           map[types.Type]bool
	inUse             []types.Type // those of them that may have methods
	isHanded          map[handed]bool
	holders           []handed // those of them that may hold a value of another type
}

func (u *Usage) findReached() {
	t := &tracer{Usage: u, pending: map[types.Object]int{}, isInUse: map[types.Type]bool{}, isHanded: map[handed]bool{}}
	for index, function := range u.Functions {
		if !function.IsInDependency {
			t.reach(index)
		} else if function.runsByItself {
			t.expose(index)
		}
	}
	if u.source.GivenCount == len(u.source.Files) {
		return
	}
	t.outsideInterfaces = u.source.OutsideInterfaces()
	for len(t.waiting) > 0 {
		next := t.waiting[0]
		t.waiting = t.waiting[1:]
		ast.Inspect(next.Body, t.visit)
	}
}

func (t *tracer) reach(index int) {
	if function := t.Functions[index]; !function.IsReached {
		function.IsReached = true
		t.waiting = append(t.waiting, function)
	}
}

// expose reaches a function by a call that isn't followed. The given ones are left as they were found.
func (t *tracer) expose(index int) {
	t.reach(index)
	if function := t.Functions[index]; function.IsInDependency {
		function.IsExposed = true
	}
}

// exposeMethods is for those that may be behind an interface.
func (t *tracer) exposeMethods(methods []int) {
	for _, index := range methods {
		t.expose(index)
		if function := t.Functions[index]; function.IsInDependency {
			function.isPublic = true
		}
	}
}

func (t *tracer) visit(node ast.Node) bool {
	if e, is := node.(ast.Expr); is {
		t.noteInUse(t.source.TypeOf(e))
	}
	switch n := node.(type) {
	case *ast.FuncLit:
		if index, isNamed := t.Literal(n); !isNamed {
			t.expose(index)
		}
		return false
	case *ast.CallExpr:
		if t.isCallByName(n) {
			t.pending[t.Callee(n.Fun)]++
		}
		t.visitArguments(n)
	case *ast.CompositeLit:
		t.visitStore(n, n.Elts...)
	case *ast.AssignStmt:
		for _, target := range n.Lhs {
			t.visitStore(target, n.Rhs...)
		}
	case *ast.SendStmt:
		t.visitStore(n.Chan, n.Value)
	case *ast.DeferStmt:
		t.visitLate(n.Call)
	case *ast.GoStmt:
		t.visitLate(n.Call)
	case *ast.SelectorExpr:
		t.visitSelector(n)
	case *ast.Ident:
		t.visitName(t.Callee(n))
	}
	return true
}

func (t *tracer) visitLate(call *ast.CallExpr) {
	if index, is := t.IndexOf[t.Callee(call.Fun)]; is {
		t.expose(index)
	}
}

func (t *tracer) visitName(name types.Object) {
	isCalled := t.pending[name] > 0
	if isCalled {
		t.pending[name]--
	}
	t.visitOutsideName(name, isCalled)
	if index, isGlobal := t.starts[name]; isGlobal {
		t.expose(index)
	}
	index, isFunction := t.IndexOf[name]
	if !isFunction {
		return
	}
	t.reach(index)
	if function := t.Functions[index]; function.IsInDependency && !isCalled {
		function.isValue = true
		t.expose(index)
	}
}

func (t *tracer) visitSelector(e *ast.SelectorExpr) {
	if t.IsOnUnknownValue(e) {
		t.exposeMethods(t.methods[e.Sel.Name])
	} else if method, is := t.Callee(e).(*types.Func); is && t.source.Selections[e] != nil && isAbstract(method) {
		t.exposeMethods(t.behind(t.source.Selections[e].Recv(), method))
	}
}

// behind returns what may run when a method is called on a value of this type. A struct that embeds a
// type from a package that wasn't given may have any other methods, and so fit any interface.
func (t *tracer) behind(receiver types.Type, method *types.Func) []int {
	if !isAbstract(method) || !t.embedsUnknown {
		return t.find(target{receiver, method})
	}
	return slices.DeleteFunc(slices.Clone(t.methods[method.Name()]), func(index int) bool {
		return !isLike(t.Functions[index].method.Signature(), method.Signature(), 0)
	})
}

// mayCallOrRead reports whether a global's first value takes any work. If not, it only matters once
// the global is used.
func (u *Usage) mayCallOrRead(values *ast.BlockStmt) (may bool) {
	ast.Inspect(values, func(node ast.Node) bool {
		switch n := node.(type) {
		case *ast.FuncLit:
			return false
		case *ast.IndexExpr, *ast.SliceExpr:
			may = true
		case *ast.CallExpr:
			may = may || !u.source.Types[n.Fun].IsType() || layout.LongestArray(u.source.TypeOf(n.Fun)) != nil
		}
		return !may
	})
	return may
}
