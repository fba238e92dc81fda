package load

import (
	"fmt"
	"go/ast"
	"go/constant"
	"go/types"
	"strings"
)

// checkSkipped makes up for what go/types does about a name from a package that wasn't given. It may
// skip the expressions beside that name, as it does a map's value after such a key, and they'd then
// seem to read and call nothing. What still can't be made out is an error.
func (p *Program) checkSkipped(checked *types.Package, file *ast.File) {
	mayBeField := map[ast.Node]bool{}
	ast.Inspect(file, func(node ast.Node) bool {
		switch n := node.(type) {
		case *ast.BlockStmt:
			return !p.IsTrusted(checked)
		case *ast.SelectorExpr:
			mayBeField[n.Sel] = true
		case *ast.KeyValueExpr:
			_, mayBeField[n.Key] = n.Key.(*ast.Ident)
			return true
		}
		e, isExpression := node.(ast.Expr)
		if !isExpression || mayBeField[e] {
			return true
		}

		if p.isUntouched(e) {
			if err := types.CheckExpr(p.Positions, checked, e.Pos(), e, p.Info); err != nil && !mayCheckOperands(e, err) {
				p.Errors = append(p.Errors, err.Error())
				return false
			}
		}
		if p.hasGuessedLength(e) {
			p.Errors = append(p.Errors, fmt.Sprintf(
				"%s: this array's length depends on a package that wasn't given", p.Positions.Position(e.Pos())))
		}
		return true
	})
}

// mayCheckOperands reports whether an error only comes from the missing package, and e's operands can
// each be checked by themselves. Those of a function's body can't, as they need its declarations.
func mayCheckOperands(e ast.Expr, err error) bool {
	if literal, is := e.(*ast.CompositeLit); is && literal.Type == nil {
		return true
	}
	for node := range ast.Preorder(e) {
		if _, is := node.(*ast.FuncLit); is {
			return false
		}
	}
	return strings.Contains(err.Error(), "invalid type")
}

// isUntouched reports whether e has names in it, and go/types has looked at none of it.
func (p *Program) isUntouched(e ast.Expr) bool {
	hasName, isTouched := false, false
	ast.Inspect(e, func(node ast.Node) bool {
		if inner, is := node.(ast.Expr); is && !isTouched {
			_, isTouched = p.Types[inner]
		}
		if name, is := node.(*ast.Ident); is && name.Name != "_" {
			_, isDefined := p.Defs[name]
			hasName, isTouched = true, isTouched || isDefined || p.Uses[name] != nil
		}
		return !isTouched
	})
	return hasName && !isTouched
}

// hasGuessedLength is true of [...]int{missing.Key: 1}, which go/types takes to have one element.
func (p *Program) hasGuessedLength(e ast.Expr) bool {
	literal, is := e.(*ast.CompositeLit)
	if !is {
		return false
	}
	array, is := literal.Type.(*ast.ArrayType)
	if !is {
		return false
	}
	_, isCounted := array.Len.(*ast.Ellipsis)
	return isCounted && p.HasUnknownKey(literal)
}

// HasUnknownKey reports whether a slice's or an array's literal has a key whose value isn't known.
func (p *Program) HasUnknownKey(literal *ast.CompositeLit) bool {
	for _, element := range literal.Elts {
		if pair, is := element.(*ast.KeyValueExpr); is {
			if key := p.Types[pair.Key].Value; key == nil || key.Kind() == constant.Unknown {
				return true
			}
		}
	}
	return false
}
