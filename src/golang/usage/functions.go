package usage

import (
	"go/ast"
	"go/token"
	"go/types"
	"slices"
	"strings"

	"shortrec/src/golang/layout"
)

// A Function is a declared function, a function literal, or the code that starts a global.
type Function struct {
	Name      string
	Position  token.Pos
	Signature *types.Signature
	Body      *ast.BlockStmt
	Scope     *types.Scope // holds all of the body
	Captures  []*types.Var // the variables around a literal that it uses
	IsExposed bool         // It may be run other than by the calls that are followed.

	IsInDependency bool
	IsReached      bool // It was given, or the given code may lead to it.
	runsByItself   bool // Importing its package is enough for it to run.

	method   *types.Func        // nil unless it's a method
	isValue  bool               // The given code uses it as a value.
	isPublic bool               // Outside code or an interface may make a value of it.
	yields   []*types.Signature // what an iterator calls to run the body of each of its loops
}

func (u *Usage) findFunctions(file *ast.File) {
	for _, declaration := range file.Decls {
		switch d := declaration.(type) {
		case *ast.FuncDecl:
			u.addDeclared(d)
		case *ast.GenDecl:
			for _, spec := range d.Specs {
				if globals, is := spec.(*ast.ValueSpec); is && d.Tok == token.VAR {
					u.addGlobals(globals, u.source.Scopes[file])
				}
			}
		}
		ast.Inspect(declaration, func(node ast.Node) bool {
			if literal, is := node.(*ast.FuncLit); is {
				u.addLiteral(literal)
			}
			return true
		})
	}
}

// add takes the name that the function is called by, if it has one.
func (u *Usage) add(function *Function, name types.Object) {
	function.IsInDependency = u.source.IsInDependency(function.Position)
	function.IsExposed = !function.IsInDependency
	if name != nil {
		u.IndexOf[name] = len(u.Functions)
	}

	// A return assigns to the results.
	for i := range function.Signature.Results().Len() {
		u.Assigned[function.Signature.Results().At(i)] = true
	}
	ast.Inspect(function.Body, func(node ast.Node) bool {
		if loop, is := node.(*ast.RangeStmt); is {
			if iterator, is := layout.Core(u.source.TypeOf(loop.X)).(*types.Signature); is {
				yield, _ := layout.Core(iterator.Params().At(0).Type()).(*types.Signature)
				function.yields = append(function.yields, yield)
			}
		}
		return true
	})
	u.Functions = append(u.Functions, function)
}

func (u *Usage) addDeclared(d *ast.FuncDecl) {
	if d.Body == nil {
		return
	}
	signature, name := u.source.TypeOf(d.Name).(*types.Signature), d.Name.Name
	if receiver := signature.Recv(); receiver != nil {
		for _, t := range []types.Type{receiver.Type(), layout.Pointee(receiver.Type())} {
			if named, is := types.Unalias(t).(*types.Named); is {
				name = named.Obj().Name() + "." + name
			}
		}
	}
	function := &Function{Name: name, Position: d.Name.Pos(), Signature: signature, Body: d.Body, Scope: u.source.Scopes[d.Type]}
	function.runsByItself = name == "init" || u.inDirectives[d.Name.Name]
	if signature.Recv() != nil {
		function.method = u.source.Defs[d.Name].(*types.Func)
		u.methods[d.Name.Name] = append(u.methods[d.Name.Name], len(u.Functions))
	}
	u.add(function, u.source.Defs[d.Name])
}

func (u *Usage) addGlobals(globals *ast.ValueSpec, file *types.Scope) {
	body := &ast.BlockStmt{}
	for _, value := range globals.Values {
		body.List = append(body.List, &ast.ExprStmt{X: value})
	}
	signature := types.NewSignatureType(nil, nil, nil, nil, nil, false)
	function := &Function{Name: globals.Names[0].Name, Position: globals.Pos(), Signature: signature, Body: body, Scope: file}
	function.runsByItself = u.mayCallOrRead(body)
	for _, name := range globals.Names {
		u.starts[u.source.Defs[name]] = len(u.Functions)
	}
	u.add(function, nil)
}

func (u *Usage) addLiteral(literal *ast.FuncLit) {
	signature := u.source.TypeOf(literal).(*types.Signature)
	function := &Function{
		Name: "func", Position: literal.Pos(), Signature: signature, Body: literal.Body, Scope: u.source.Scopes[literal.Type],
	}
	capture := func(variable *types.Var) {
		if variable.Pos() < literal.Pos() && !slices.Contains(function.Captures, variable) {
			function.Captures = append(function.Captures, variable)
			u.captured[variable] = true
		}
	}
	ast.Inspect(literal.Body, func(node ast.Node) bool {
		name, _ := node.(*ast.Ident)
		if variable, is := u.source.Uses[name].(*types.Var); is && isLocal(variable) {
			capture(variable)
			if index, isClosure := u.IndexOf[variable]; isClosure { // A call has to pass its captures on.
				for _, each := range u.Functions[index].Captures {
					capture(each)
				}
			}
		}
		return true
	})

	u.literals[literal] = len(u.Functions)
	name := u.literalNames[literal]
	if name == nil || u.FixedValue(name) == nil {
		function.isValue = !u.called[literal]
		u.add(function, nil)
		return
	}
	function.Name = name.Name()
	u.add(function, name)
}

// noteDirectives finds the names that C or another package may call, though Go doesn't export them.
func (u *Usage) noteDirectives(file *ast.File) {
	for _, group := range file.Comments {
		for _, comment := range group.List {
			if words := strings.Fields(comment.Text); words[0] == "//export" || words[0] == "//go:linkname" {
				for _, name := range words[1:] {
					u.inDirectives[name[strings.LastIndex(name, ".")+1:]] = true
				}
			}
		}
	}
}

// findExposed marks as helpers the given functions that are called, and that are used in no other way.
func (u *Usage) findExposed() {
	uses := map[types.Object]int{}
	for name := range u.source.Uses {
		uses[u.Callee(name)]++
	}
	for name, index := range u.IndexOf {
		if u.Functions[index].IsInDependency {
			continue
		}
		variable, isVariable := name.(*types.Var)
		isExported := (name.Exported() || u.inDirectives[name.Name()]) && !(isVariable && isLocal(variable))
		isInInterface := u.Functions[index].Signature.Recv() != nil && u.inInterfaces[name.Name()]
		isEntry := !isVariable && name.Name() == "main"
		function := u.Functions[index]
		function.isValue, function.isPublic = uses[name] != u.calls[name], isExported || isInInterface
		function.IsExposed = function.isValue || function.isPublic || isEntry || uses[name] == 0 || u.runLate[name]
	}
}

// Literal returns which of the Functions a literal is, and whether a variable always stands for it.
func (u *Usage) Literal(literal *ast.FuncLit) (index int, isNamed bool) {
	_, isNamed = u.IndexOf[u.literalNames[literal]]
	return u.literals[literal], isNamed
}

func isLocal(variable *types.Var) bool {
	return !variable.IsField() && variable.Parent() != variable.Pkg().Scope()
}

// IsInMemory reports whether a variable may change other than by its own function's statements.
func (u *Usage) IsInMemory(variable types.Object) bool {
	return u.Addressed[variable] || u.captured[variable] && u.Assigned[variable]
}
