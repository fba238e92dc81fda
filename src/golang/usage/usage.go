// Package usage finds out how the whole program uses each name.
package usage

import (
	"go/ast"
	"go/token"
	"go/types"

	"shortrec/src/golang/layout"
	"shortrec/src/golang/load"
)

type Usage struct {
	IndexOf      map[types.Object]int // which of the Functions a name always stands for
	Functions    []*Function
	Addressed    map[types.Object]bool // variables that a pointer may lead to
	Assigned     map[types.Object]bool // variables that change after they're declared
	JumpedBackTo map[types.Object]bool // labels with a goto after them

	source       *load.Program
	captured     map[types.Object]bool
	calls        map[types.Object]int // how many calls name each function
	called       map[ast.Expr]bool
	runLate      map[types.Object]bool
	inInterfaces map[string]bool
	inDirectives map[string]bool
	literalNames map[ast.Expr]types.Object
	initializers map[types.Object]ast.Expr
	starts       map[types.Object]int // which of the Functions starts each global

	// These say which of the Functions a call may run.
	literals  map[*ast.FuncLit]int
	methods   map[string][]int
	embedders []types.Type
	found     map[target][]int

	embedsUnknown bool // An embedder has a field from a package that wasn't given.
}

func Find(source *load.Program) *Usage {
	u := &Usage{
		IndexOf:      map[types.Object]int{},
		calls:        map[types.Object]int{},
		inInterfaces: map[string]bool{},
		inDirectives: map[string]bool{},
		literalNames: map[ast.Expr]types.Object{},
		Addressed:    map[types.Object]bool{},
		Assigned:     map[types.Object]bool{},
		JumpedBackTo: map[types.Object]bool{},
		source:       source,
		captured:     map[types.Object]bool{},
		initializers: map[types.Object]ast.Expr{},
		starts:       map[types.Object]int{},
		called:       map[ast.Expr]bool{},
		runLate:      map[types.Object]bool{},
		literals:     map[*ast.FuncLit]int{},
		methods:      map[string][]int{},
		found:        map[target][]int{},
	}
	u.visitFiles(source.Files[source.GivenCount:])
	clear(u.inInterfaces) // A dependency's interface can only hold a given method that's exported anyway.
	u.visitFiles(source.Files[:source.GivenCount])
	for _, file := range source.Files {
		u.findFunctions(file)
	}
	u.findExposed()
	u.findReached()
	return u
}

func (u *Usage) visitFiles(files []*ast.File) {
	for _, file := range files {
		ast.Inspect(file, u.visit)
		u.noteDirectives(file)
	}
}

func (u *Usage) visit(node ast.Node) bool {
	switch n := node.(type) {
	case *ast.CallExpr:
		u.called[ast.Unparen(n.Fun)] = true
		if u.isCallByName(n) {
			u.calls[u.Callee(n.Fun)]++
		}
	case *ast.DeferStmt: // Neither of these runs when its checks have just been made.
		u.runLate[u.Callee(n.Call.Fun)] = true
	case *ast.GoStmt:
		u.runLate[u.Callee(n.Call.Fun)] = true
	case *ast.TypeSpec:
		u.noteEmbedder(u.source.TypeOf(n.Name))
	case *ast.StructType:
		u.noteEmbedder(u.source.TypeOf(n))
	case *ast.InterfaceType:
		for _, method := range n.Methods.List {
			for _, name := range method.Names {
				u.inInterfaces[name.Name] = true
			}
		}
	case *ast.ValueSpec:
		for i := 0; i < len(n.Names) && len(n.Names) == len(n.Values); i++ {
			u.initialize(n.Names[i], n.Values[i])
		}
	case *ast.AssignStmt:
		for i := 0; i < len(n.Lhs) && len(n.Lhs) == len(n.Rhs) && n.Tok == token.DEFINE; i++ {
			u.initialize(n.Lhs[i].(*ast.Ident), n.Rhs[i])
		}
		u.assign(n.Lhs...)
	case *ast.IncDecStmt:
		u.assign(n.X)
	case *ast.RangeStmt:
		u.assign(n.Key, n.Value)
	case *ast.UnaryExpr:
		if n.Op == token.AND {
			u.Addressed[u.root(n.X)] = true
		}
	case *ast.SelectorExpr:
		if u.IsOnUnknownValue(n) { // That value may be of any type, as if it were an interface.
			u.inInterfaces[n.Sel.Name] = true
		}
		if selection := u.source.Selections[n]; selection != nil && TakesAddress(selection) {
			u.Addressed[u.root(n.X)] = true
		}
	case *ast.BranchStmt:
		if n.Tok == token.GOTO && u.source.Uses[n.Label].Pos() < n.Pos() {
			u.JumpedBackTo[u.source.Uses[n.Label]] = true
		}
	}
	return true
}

// isCallByName is false of T.Method(t), which makes a value of the method first.
func (u *Usage) isCallByName(e *ast.CallExpr) bool {
	selector, _ := ast.Unparen(e.Fun).(*ast.SelectorExpr)
	selection := u.source.Selections[selector]
	return selection == nil || selection.Kind() == types.MethodVal
}

func (u *Usage) initialize(name *ast.Ident, value ast.Expr) {
	if variable := u.source.Defs[name]; variable != nil {
		u.initializers[variable] = value
		u.literalNames[value] = variable
	}
}

func (u *Usage) assign(targets ...ast.Expr) {
	for _, target := range targets {
		u.Assigned[u.root(target)] = true
	}
}

// FixedValue returns what a variable starts as, if it never changes. Otherwise it returns nil.
func (u *Usage) FixedValue(variable types.Object) ast.Expr {
	if u.Assigned[variable] || u.Addressed[variable] {
		return nil
	}
	return u.initializers[variable]
}

// Callee returns the function, method or variable that an expression names, or nil.
func (u *Usage) Callee(e ast.Expr) types.Object {
	switch e := ast.Unparen(e).(type) {
	case *ast.Ident:
		if function, is := u.source.Uses[e].(*types.Func); is {
			return function.Origin()
		}
		return u.source.Uses[e]
	case *ast.SelectorExpr:
		return u.Callee(e.Sel)
	case *ast.IndexExpr:
		return u.generic(e.X)
	case *ast.IndexListExpr:
		return u.generic(e.X)
	}
	return nil
}

// IsOnUnknownValue reports whether e selects from a value whose type is in a package that wasn't given.
func (u *Usage) IsOnUnknownValue(e *ast.SelectorExpr) bool {
	_, isInPackage := u.Callee(e.X).(*types.PkgName)
	return u.source.Uses[e.Sel] == nil && !isInPackage
}

func (u *Usage) generic(e ast.Expr) types.Object {
	if function, is := u.Callee(e).(*types.Func); is {
		return function
	}
	return nil
}

func takesPointer(method types.Object) bool {
	return layout.Pointee(method.Type().(*types.Signature).Recv().Type()) != nil
}

// TakesAddress reports whether x.Method stands for (&x).Method.
func TakesAddress(selection *types.Selection) bool {
	return selection.Kind() == types.MethodVal && takesPointer(selection.Obj()) && layout.Pointee(selection.Recv()) == nil
}

// root returns the variable that e is, or is a field of. If there's none, it returns nil.
func (u *Usage) root(e ast.Expr) types.Object {
	switch e := ast.Unparen(e).(type) {
	case *ast.Ident:
		return u.source.Uses[e]
	case *ast.SelectorExpr:
		if u.source.Selections[e] == nil {
			return u.source.Uses[e.Sel]
		}
		if layout.Pointee(u.source.TypeOf(e.X)) == nil {
			return u.root(e.X)
		}
	}
	return nil
}
