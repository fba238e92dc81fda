package lower

import (
	"go/ast"
	"go/token"
	"go/types"
	"slices"

	"shortrec/src/golang/layout"
)

// jumpTargets says where a break goes, and a loop's continue or a switch's fallthrough.
type jumpTargets struct {
	name   types.Object
	end    int
	next   int
	isLoop bool
}

func (l *lowering) label() int {
	l.labelCount++
	return l.labelCount
}

// choose runs whenTrue or whenFalse, as test jumps to its first label or its second. It's for a
// choice in the middle of an expression.
func (l *lowering) choose(test func(ifTrue, ifFalse int), whenTrue, whenFalse func()) {
	l.emit(StepRejoin{l.arms(test, whenTrue, whenFalse)})
}

// arms does all but the last step of a choice, and returns the label at which its paths meet.
func (l *lowering) arms(test func(ifTrue, ifFalse int), whenTrue, whenFalse func()) int {
	ifTrue, ifFalse, end := l.label(), l.label(), l.label()
	test(ifTrue, ifFalse)
	l.emit(StepLabel{ifTrue})
	whenTrue()
	l.emit(StepJump{end})
	l.emit(StepLabel{ifFalse})
	whenFalse()
	return end
}

func (l *lowering) ifStatement(s *ast.IfStmt) {
	l.header(s.Init, s.Cond)
	test := func(ifTrue, ifFalse int) { l.condition(s.Cond, ifTrue, ifFalse) }
	end := l.arms(test, func() { l.statement(s.Body) }, func() {
		l.markInside(s.Else, true)
		l.statement(s.Else)
	})
	l.emit(StepLabel{end})
}

func (l *lowering) condition(e ast.Expr, ifTrue, ifFalse int) {
	e = ast.Unparen(e)
	binary, _ := e.(*ast.BinaryExpr)
	if not, is := e.(*ast.UnaryExpr); is && not.Op == token.NOT {
		l.condition(not.X, ifFalse, ifTrue)
	} else if binary == nil || !l.isVariable(e) || l.early[e] != nil {
		l.evaluateEarly(e)
		l.compare(token.NEQ, l.TypeOf(e), l.expression(e), value{number(0)}, ifTrue, ifFalse)
	} else if binary.Op == token.LAND || binary.Op == token.LOR {
		second := l.label()
		if binary.Op == token.LAND {
			l.condition(binary.X, second, ifFalse)
		} else {
			l.condition(binary.X, ifTrue, second)
		}
		l.emit(StepLabel{second})
		l.skippable(binary.Y, ifTrue, ifFalse)
	} else {
		left, right := binary.X, binary.Y
		if l.Types[left].IsNil() {
			left, right = right, left
		}
		l.evaluateEarly(left, right)
		l.compareWith(binary.Op, l.TypeOf(left), l.expression(left), right, ifTrue, ifFalse)
	}
}

// skippable lowers a part that may be skipped, which is the right side of && or ||.
func (l *lowering) skippable(e ast.Expr, ifTrue, ifFalse int) {
	first := len(l.steps)
	l.emit(StepSkippable{})
	l.skippableDepth++
	l.condition(e, ifTrue, ifFalse)
	l.skippableDepth--
	l.steps[first] = StepSkippable{Start: l.start(e.Pos(), false, true), End: len(l.steps)}
}

func (l *lowering) compareWith(operator token.Token, t types.Type, left value, right ast.Expr, ifTrue, ifFalse int) {
	if !l.Types[right].IsNil() || len(left) == 0 {
		l.compare(operator, t, left, l.expressionAs(right, t), ifTrue, ifFalse)
		return
	}

	// Nil is zero in a flag or an address, and a nil slice is empty.
	if operator == token.NEQ {
		ifTrue, ifFalse = ifFalse, ifTrue
	}
	isNil := l.label()
	l.branch(ComparisonEqual, left[0], number(0), isNil, ifFalse)
	l.emit(StepLabel{isNil})
	l.assumeOrdered(left[len(left)-1], number(0))
	l.emit(StepJump{ifTrue})
}

func (l *lowering) compare(operator token.Token, t types.Type, left, right value, ifTrue, ifFalse int) {
	if operator == token.NEQ || operator == token.GEQ || operator == token.LEQ {
		ifTrue, ifFalse = ifFalse, ifTrue
	}
	if operator == token.GTR || operator == token.LEQ {
		left, right = right, left
	}
	comparison := ComparisonLess
	if operator == token.EQL || operator == token.NEQ {
		comparison = ComparisonEqual
	}

	switch {
	case layout.NumberKind(t) != "" || layout.IsBool(t):
		l.branch(comparison, left[0], right[0], ifTrue, ifFalse)
	case layout.IsString(t) && comparison == ComparisonEqual:
		// Strings of one length may still differ, but two empty ones can't.
		sameLength, notEmpty := l.label(), l.label()
		l.branch(ComparisonEqual, left[1], right[1], sameLength, ifFalse)
		l.emit(StepLabel{sameLength})
		l.branch(ComparisonLess, right[1], number(1), ifTrue, notEmpty)
		l.emit(StepLabel{notEmpty})
		fallthrough
	default:
		l.emit(StepFork{ifTrue})
		l.emit(StepJump{ifFalse})
	}
}

func (l *lowering) branch(comparison Comparison, left, right Operand, ifTrue, ifFalse int) {
	l.emit(StepBranch{Comparison: comparison, Left: left, Right: right, IfTrue: ifTrue, IfFalse: ifFalse})
}

// assumeOrdered states something that Go guarantees: no operand is more than the next.
func (l *lowering) assumeOrdered(operands ...Operand) {
	for i := 1; i < len(operands); i++ {
		test := func(ifTrue, ifFalse int) { l.branch(ComparisonLess, operands[i], operands[i-1], ifTrue, ifFalse) }
		l.choose(test, func() { l.emit(StepStop{}) }, func() {})
	}
}

// truth gives a condition as a value.
func (l *lowering) truth(e ast.Expr) value {
	result := value{l.slot(KindFlag, "")}
	l.scope(func() {
		test := func(ifTrue, ifFalse int) { l.condition(e, ifTrue, ifFalse) }
		l.choose(test, func() { l.assign(result, value{number(1)}) }, func() { l.assign(result, value{number(0)}) })
	})
	return result
}

func (l *lowering) switchStatement(s *ast.SwitchStmt) {
	name := l.takeName()
	l.header(s.Init, s.Tag)
	var tag value
	if s.Tag != nil {
		l.evaluateEarly(s.Tag)
		tag = l.snapshot(l.expression(s.Tag))
	}

	bodies := make([]int, len(s.Body.List)+1)
	for i := range bodies {
		bodies[i] = l.label()
	}
	end := bodies[len(bodies)-1]
	otherwise := end
	for i, clause := range s.Body.List {
		if clause.(*ast.CaseClause).List == nil {
			otherwise = bodies[i]
		}
		for _, each := range clause.(*ast.CaseClause).List {
			l.markInside(each, true)
			next := l.label()
			if s.Tag == nil {
				l.condition(each, bodies[i], next)
			} else {
				l.evaluateEarly(each)
				l.compareWith(token.EQL, l.TypeOf(s.Tag), tag, each, bodies[i], next)
			}
			l.emit(StepLabel{next})
		}
	}
	l.emit(StepJump{otherwise})

	for i, clause := range s.Body.List {
		l.emit(StepLabel{bodies[i]})
		l.body(jumpTargets{name: name, end: end, next: bodies[i+1]}, clause.(*ast.CaseClause).Body)
		l.emit(StepJump{end})
	}
	l.emit(StepLabel{end})
}

func (l *lowering) typeSwitch(s *ast.TypeSwitchStmt) {
	name := l.takeName()
	l.header(s.Init, s.Assign)
	switch header := s.Assign.(type) {
	case *ast.AssignStmt:
		l.evaluateAll(header.Rhs...)
	case *ast.ExprStmt:
		l.evaluateAll(header.X)
	}
	l.anyClause(name, s.Body.List, true, func(clause ast.Stmt) []ast.Stmt {
		if variable := l.Implicits[clause]; variable != nil {
			l.declare(variable)
			l.initialize(l.variables[variable], l.unknown(variable.Type()))
		}
		return clause.(*ast.CaseClause).Body
	})
}

func (l *lowering) selectStatement(s *ast.SelectStmt) {
	l.emit(StepForget{}) // The calls in every case are made, whichever is chosen.
	l.anyClause(l.takeName(), s.Body.List, false, func(clause ast.Stmt) []ast.Stmt {
		l.markInside(clause, true)
		l.statement(clause.(*ast.CommClause).Comm)
		return clause.(*ast.CommClause).Body
	})
}

// anyClause takes any one of the clauses. enter begins one, and returns its body.
func (l *lowering) anyClause(name types.Object, clauses []ast.Stmt, mayTakeNone bool, enter func(ast.Stmt) []ast.Stmt) {
	end := l.label()
	for _, clause := range clauses {
		next := l.label()
		l.emit(StepFork{next})
		l.scope(func() { l.body(jumpTargets{name: name, end: end}, enter(clause)) })
		l.emit(StepJump{end})
		l.emit(StepLabel{next})
		if each, is := clause.(*ast.CaseClause); is && each.List == nil {
			mayTakeNone = false
		}
	}
	if !mayTakeNone {
		l.emit(StepStop{})
	}
	l.emit(StepLabel{end})
}

func (l *lowering) body(targets jumpTargets, list []ast.Stmt) {
	l.enclosing = append(l.enclosing, targets)
	l.scope(func() { l.statements(list) })
	l.enclosing = l.enclosing[:len(l.enclosing)-1]
}

func (l *lowering) takeName() (name types.Object) {
	name, l.ownName = l.ownName, nil
	return name
}

func (l *lowering) gotoLabel(name types.Object) int {
	if l.gotos[name] == 0 {
		l.gotos[name] = l.label()
	}
	return l.gotos[name]
}

func (l *lowering) labeled(s *ast.LabeledStmt) {
	name := l.Defs[s.Label]
	l.emit(StepLabel{l.gotoLabel(name)})
	if l.usage.JumpedBackTo[name] {
		l.emit(StepRestart{})
	}
	l.ownName = name
	l.markInside(s.Stmt, true)
	l.statement(s.Stmt)
}

func (l *lowering) jump(s *ast.BranchStmt) {
	if l.iteratorDepth > 0 { // The iterator goes on after its loop is left.
		l.emit(StepForget{})
	}
	if s.Tok == token.GOTO && l.Uses[s.Label].Pos() < s.Pos() {
		l.emit(StepStop{})
		return
	}
	if s.Tok == token.GOTO {
		l.emit(StepJump{l.gotoLabel(l.Uses[s.Label])})
		return
	}
	for _, targets := range slices.Backward(l.enclosing) {
		if s.Label != nil && targets.name != l.Uses[s.Label] || s.Tok == token.CONTINUE && !targets.isLoop {
			continue
		}
		if s.Tok == token.BREAK {
			l.emit(StepJump{targets.end})
		} else {
			l.emit(StepJump{targets.next})
		}
		return
	}
}
