package lower

import (
	"go/ast"
	"go/token"
	"go/types"
	"slices"
	"strings"

	"shortrec/src/golang/layout"
)

func (l *lowering) statements(list []ast.Stmt) {
	followsBranch := true
	for _, each := range list {
		l.mark(each.Pos(), true, followsBranch)
		l.statement(each)
		switch each.(type) {
		case *ast.AssignStmt, *ast.DeclStmt, *ast.ExprStmt, *ast.IncDecStmt:
			followsBranch = false
		default:
			followsBranch = true
		}
	}
}

// markInside marks where something inside a statement starts, such as a condition or a clause. It may be nil.
func (l *lowering) markInside(inner ast.Node, followsBranch bool) {
	if inner != nil {
		l.mark(inner.Pos(), false, followsBranch)
	}
}

// A suggested check may use any of these.
var builtInNames = strings.Fields("len int int8 int16 int32 int64 uint8 uint16 uint32 uint64")

func (l *lowering) mark(at token.Pos, hasRoomBefore, followsBranch bool) {
	l.emit(l.start(at, hasRoomBefore, followsBranch))
}

func (l *lowering) start(at token.Pos, hasRoomBefore, followsBranch bool) StepStatement {
	start := StepStatement{Position: l.position(at), HasRoomBefore: hasRoomBefore, FollowsBranch: followsBranch}
	scope := l.names.Innermost(at)
	for _, name := range builtInNames {
		if isHidden(types.Universe.Lookup(name), scope, at) {
			start.Hidden = append(start.Hidden, name)
		}
	}
	return start
}

func isHidden(object types.Object, scope *types.Scope, at token.Pos) bool {
	_, meant := scope.LookupParent(object.Name(), at)
	return meant != object
}

// header lowers the statement that may come first in an if or a switch, ahead of next.
func (l *lowering) header(first ast.Stmt, next ast.Node) {
	if first != nil {
		l.statement(first)
		l.markInside(next, false)
	}
}

func (l *lowering) statement(statement ast.Stmt) {
	switch s := statement.(type) {
	case nil, *ast.EmptyStmt:
	case *ast.BlockStmt:
		l.scope(func() { l.statements(s.List) })
	case *ast.DeclStmt:
		for _, spec := range s.Decl.(*ast.GenDecl).Specs {
			if variables, is := spec.(*ast.ValueSpec); is && s.Decl.(*ast.GenDecl).Tok == token.VAR {
				l.assignment(namesOf(variables), variables.Values)
			}
		}
	case *ast.AssignStmt:
		if s.Tok == token.ASSIGN || s.Tok == token.DEFINE {
			l.assignment(s.Lhs, s.Rhs)
		} else {
			l.update(s.Lhs[0], s.Tok-token.ADD_ASSIGN+token.ADD, s.Rhs[0])
		}
	case *ast.IncDecStmt:
		l.update(s.X, map[token.Token]token.Token{token.INC: token.ADD, token.DEC: token.SUB}[s.Tok], nil)
	case *ast.ExprStmt:
		l.scope(func() { l.evaluateAll(s.X) })
	case *ast.ReturnStmt:
		l.setResults(s.Results)
		l.emit(StepRelease{l.firstLocal})
		l.emit(StepJump{l.exit})
	case *ast.DeferStmt:
		l.scope(func() { l.unfollowed(s.Call) })
		l.hasLateCode = true
		l.emit(StepFork{l.exit}) // The call may recover from a panic.
	case *ast.GoStmt:
		l.scope(func() { l.unknownCall(s.Call, nil) })
	case *ast.SendStmt:
		l.scope(func() { l.evaluateAll(s.Chan, s.Value) })
		l.emit(StepForget{})
	case *ast.TypeSwitchStmt:
		l.scope(func() { l.typeSwitch(s) })
	case *ast.SelectStmt:
		l.selectStatement(s)
	case *ast.IfStmt:
		l.scope(func() { l.ifStatement(s) })
	case *ast.SwitchStmt:
		l.scope(func() { l.switchStatement(s) })
	case *ast.ForStmt:
		l.scope(func() { l.forStatement(s) })
	case *ast.RangeStmt:
		l.scope(func() { l.rangeStatement(s) })
	case *ast.LabeledStmt:
		l.labeled(s)
	case *ast.BranchStmt:
		l.jump(s)
	}
}

func namesOf(variables *ast.ValueSpec) (names []ast.Expr) {
	for _, name := range variables.Names {
		names = append(names, name)
	}
	return names
}

func (l *lowering) declareNew(targets ...ast.Expr) {
	for _, target := range targets {
		if name, is := target.(*ast.Ident); is && l.Defs[name] != nil {
			l.declare(l.Defs[name])
		}
	}
}

func (l *lowering) assignment(targets, sources []ast.Expr) {
	l.declareNew(targets...)
	l.scope(func() {
		l.evaluateEarly(slices.Concat(targets, sources)...)
		var places []place
		for _, target := range targets {
			places = append(places, l.place(target))
		}
		values := l.valuesAs(sources, typesOf(places))
		for i, place := range places {
			if _, isElement := ast.Unparen(targets[i]).(*ast.IndexExpr); isElement {
				l.escape(values[i])
			}
			if name, is := targets[i].(*ast.Ident); is && (l.Defs[name] != nil || name.Name == "_") {
				l.initialize(place, values[i])
			} else {
				l.store(place, values[i])
			}
		}
	})
}

func (l *lowering) setResults(sources []ast.Expr) {
	if len(sources) == 0 {
		return
	}
	l.evaluateEarly(sources...)
	for i, v := range l.valuesAs(sources, typesOf(l.results)) {
		l.initialize(l.results[i], v)
	}
}

func typesOf(places []place) (all []types.Type) {
	for _, place := range places {
		all = append(all, place.t)
	}
	return all
}

// valuesAs gives a value for each type: from each source, from one source that has several, or if
// there are no sources, zero.
func (l *lowering) valuesAs(sources []ast.Expr, wanted []types.Type) (values []value) {
	if len(sources) == 1 && len(wanted) > 1 {
		all := l.expression(sources[0])
		tuple, _ := l.TypeOf(sources[0]).(*types.Tuple)
		for i, t := range wanted {
			if tuple == nil {
				values = append(values, l.unknown(t))
				continue
			}
			size := layout.Count(tuple.At(i).Type())
			values, all = append(values, l.convert(all[:size], tuple.At(i).Type(), t)), all[size:]
		}
		return values
	}
	for i, t := range wanted {
		if len(sources) == 0 {
			values = append(values, zero(t))
		} else {
			values = append(values, l.snapshot(l.expressionAs(sources[i], t)))
		}
	}
	return values
}

// update lowers `target op= source`, where no source means 1.
func (l *lowering) update(target ast.Expr, operator token.Token, source ast.Expr) {
	l.scope(func() {
		l.evaluateEarly(target, source)
		place, right := l.place(target), value{number(1)}
		if source != nil {
			right = l.expression(source)
		}
		l.store(place, l.operate(place.t, operator, l.load(place), right))
	})
}
