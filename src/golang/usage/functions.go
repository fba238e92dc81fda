package usage

import (
	"go/ast"
	"go/token"
	"go/types"
	"slices"

	"shortrec/src/golang/layout"
)

// A Function is a declared function, a function literal, or the code that starts a global.
type Function struct {
	Name      string
	Position  token.Pos
	Signature *types.Signature
	Body      *ast.BlockStmt
	Captures  []*types.Var // the variables around a literal that it uses
}

func (u *Usage) findFunctions(file *ast.File) {
	for _, declaration := range file.Decls {
		switch d := declaration.(type) {
		case *ast.FuncDecl:
			u.addDeclared(d)
		case *ast.GenDecl:
			for _, spec := range d.Specs {
				if globals, is := spec.(*ast.ValueSpec); is && d.Tok == token.VAR {
					u.addGlobals(globals)
				}
			}
		}
		ast.Inspect(declaration, func(node ast.Node) bool {
			if literal, is := node.(*ast.FuncLit); is {
				u.addLiteral(literal)
			}
			return true
		})
	}
}

func (u *Usage) add(function *Function) {
	// A return assigns to the results.
	for i := range function.Signature.Results().Len() {
		u.Assigned[function.Signature.Results().At(i)] = true
	}
	u.Functions = append(u.Functions, function)
}

func (u *Usage) addDeclared(d *ast.FuncDecl) {
	if d.Body == nil {
		return
	}
	signature, name := u.source.TypeOf(d.Name).(*types.Signature), d.Name.Name
	if receiver := signature.Recv(); receiver != nil {
		for _, t := range []types.Type{receiver.Type(), layout.Pointee(receiver.Type())} {
			if named, is := types.Unalias(t).(*types.Named); is {
				name = named.Obj().Name() + "." + name
			}
		}
	}
	u.add(&Function{Name: name, Position: d.Name.Pos(), Signature: signature, Body: d.Body})
}

func (u *Usage) addGlobals(globals *ast.ValueSpec) {
	body := &ast.BlockStmt{}
	for _, value := range globals.Values {
		body.List = append(body.List, &ast.ExprStmt{X: value})
	}
	signature := types.NewSignatureType(nil, nil, nil, nil, nil, false)
	u.add(&Function{Name: globals.Names[0].Name, Position: globals.Pos(), Signature: signature, Body: body})
}

func (u *Usage) addLiteral(literal *ast.FuncLit) {
	signature := u.source.TypeOf(literal).(*types.Signature)
	function := &Function{Name: "func", Position: literal.Pos(), Signature: signature, Body: literal.Body}
	ast.Inspect(literal.Body, func(node ast.Node) bool {
		name, _ := node.(*ast.Ident)
		if variable, is := u.source.Uses[name].(*types.Var); is && isLocal(variable) {
			if variable.Pos() < literal.Pos() && !slices.Contains(function.Captures, variable) {
				function.Captures = append(function.Captures, variable)
				u.captured[variable] = true
			}
		}
		return true
	})
	u.add(function)
}

func isLocal(variable *types.Var) bool {
	return !variable.IsField() && variable.Parent() != variable.Pkg().Scope()
}

// IsInMemory reports whether a variable may change other than by its own function's statements.
func (u *Usage) IsInMemory(variable types.Object) bool {
	return u.Addressed[variable] || u.captured[variable] && u.Assigned[variable]
}
