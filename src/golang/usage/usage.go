// Package usage finds out how the whole program uses each name.
package usage

import (
	"go/ast"
	"go/token"
	"go/types"

	"shortrec/src/golang/layout"
	"shortrec/src/golang/load"
)

type Usage struct {
	Addressed    map[types.Object]bool // variables that a pointer may lead to
	JumpedBackTo map[types.Object]bool // labels with a goto after them

	source *load.Program
}

func Find(source *load.Program) *Usage {
	u := &Usage{Addressed: map[types.Object]bool{}, JumpedBackTo: map[types.Object]bool{}, source: source}
	for _, file := range source.Files {
		ast.Inspect(file, u.visit)
	}
	return u
}

func (u *Usage) visit(node ast.Node) bool {
	switch n := node.(type) {
	case *ast.UnaryExpr:
		if n.Op == token.AND {
			u.Addressed[u.root(n.X)] = true
		}
	case *ast.SelectorExpr:
		if selection := u.source.Selections[n]; selection != nil && selection.Kind() == types.MethodVal {
			if TakesPointer(selection.Obj()) && layout.Pointee(selection.Recv()) == nil {
				u.Addressed[u.root(n.X)] = true
			}
		}
	case *ast.BranchStmt:
		if n.Tok == token.GOTO && u.source.Uses[n.Label].Pos() < n.Pos() {
			u.JumpedBackTo[u.source.Uses[n.Label]] = true
		}
	}
	return true
}

func TakesPointer(method types.Object) bool {
	return layout.Pointee(method.Type().(*types.Signature).Recv().Type()) != nil
}

// root returns the variable that e is, or is a field of. If there's none, it returns nil.
func (u *Usage) root(e ast.Expr) types.Object {
	switch e := ast.Unparen(e).(type) {
	case *ast.Ident:
		return u.source.Uses[e]
	case *ast.SelectorExpr:
		if u.source.Selections[e] == nil {
			return u.source.Uses[e.Sel]
		}
		if layout.Pointee(u.source.TypeOf(e.X)) == nil {
			return u.root(e.X)
		}
	}
	return nil
}
