// Package usage finds out how the whole program uses each name.
package usage

import (
	"go/ast"
	"go/token"
	"go/types"

	"shortrec/src/golang/load"
)

type Usage struct {
	JumpedBackTo map[types.Object]bool // labels with a goto after them

	source *load.Program
}

func Find(source *load.Program) *Usage {
	u := &Usage{JumpedBackTo: map[types.Object]bool{}, source: source}
	for _, file := range source.Files {
		ast.Inspect(file, u.visit)
	}
	return u
}

func (u *Usage) visit(node ast.Node) bool {
	switch n := node.(type) {
	case *ast.BranchStmt:
		if n.Tok == token.GOTO && u.source.Uses[n.Label].Pos() < n.Pos() {
			u.JumpedBackTo[u.source.Uses[n.Label]] = true
		}
	}
	return true
}
