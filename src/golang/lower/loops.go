package lower

import (
	"go/ast"
	"go/types"
	"slices"

	"shortrec/src/golang/layout"
)

// loop repeats: begin, which jumps to one of its labels, then the body, and then advance. targets are
// what its header assigns to, and may declare.
func (l *lowering) loop(name types.Object, targets []ast.Expr, begin func(goOn, end int), body *ast.BlockStmt, advance func()) {
	goOn, next, end := l.label(), l.label(), l.label()
	start := len(l.steps)
	l.emit(StepRepeat{})
	begin(goOn, end)
	l.emit(StepLabel{goOn})
	l.body(jumpTargets{name: name, end: end, next: next, isLoop: true}, body.List)
	l.emit(StepLabel{next})
	advance()
	l.steps[start] = StepRepeat{Size: len(l.steps) - start - 1, HasAddressedVariable: slices.ContainsFunc(targets, l.declaresAddressed)}
	l.emit(StepLabel{end})
}

func (l *lowering) declaresAddressed(target ast.Expr) bool {
	name, _ := target.(*ast.Ident)
	return l.Defs[name] != nil && l.usage.Addressed[l.Defs[name]]
}

func (l *lowering) forStatement(s *ast.ForStmt) {
	name := l.takeName()
	l.statement(s.Init)
	begin := func(goOn, end int) {
		if s.Cond != nil {
			l.markInside(s.Cond, true)
			l.condition(s.Cond, goOn, end)
		}
	}
	var targets []ast.Expr
	if first, is := s.Init.(*ast.AssignStmt); is {
		targets = first.Lhs
	}
	l.loop(name, targets, begin, s.Body, func() {
		l.markInside(s.Post, true)
		l.statement(s.Post)
	})
}

func (l *lowering) rangeStatement(s *ast.RangeStmt) {
	name, t := l.takeName(), l.TypeOf(s.X)
	l.evaluateEarly(s.X)
	var count Operand
	kind := KindInt
	switch {
	case layout.NumberKind(t) != "":
		count, kind = l.integer(s.X), Kind(layout.NumberKind(t))
	case layout.Element(t) != nil:
		_, count = l.sequence(s.X)
	default:
		l.expression(s.X)
	}
	if count != nil {
		count = l.snapshot(value{count})[0]
	}
	index := value{l.slot(kind, "")}
	l.assign(index, value{number(0)})

	targets := slices.DeleteFunc([]ast.Expr{s.Key, s.Value}, func(target ast.Expr) bool { return target == nil })
	begin := func(_, end int) {
		var key value
		if count == nil {
			if _, isMap := layout.Core(t).(*types.Map); !isMap { // Other code runs between the passes.
				l.emit(StepForget{})
			}
			l.emit(StepFork{end})
		} else {
			inside := l.label()
			l.branch(ComparisonLess, index[0], count, inside, end)
			l.emit(StepLabel{inside})
			key = index
		}
		l.markInside(s.Key, true)
		l.declareNew(targets...)
		l.scope(func() { l.receive(targets, key) })
	}
	advance := func() {
		step := number(1)
		if layout.IsString(t) { // A character has up to 4 bytes.
			step = l.plus(step, l.compute(KindUint8, OperatorBitAnd, l.unknownScalar(KindUint8), number(3)))
		}
		l.assign(index, value{l.compute(kind, OperatorAdd, index[0], step)})
	}
	if _, isIterator := layout.Core(t).(*types.Signature); isIterator || layout.IsUnknown(t) {
		l.handOverCall(&ast.CallExpr{Fun: s.X}, nil)
		l.hasLateCode = true
		l.iteratorDepth++
		defer func() { l.iteratorDepth-- }()
	}
	l.loop(name, targets, begin, s.Body, advance)
}

// receive stores a pass's key and element in those targets that the loop has. The key may be nil for
// one that isn't known.
func (l *lowering) receive(targets []ast.Expr, key value) {
	l.evaluateEarly(targets...)
	var places []place
	for _, target := range targets {
		places = append(places, l.place(target))
	}
	for i, place := range places {
		if i == 0 && key != nil && layout.NumberKind(place.t) != "" {
			l.store(place, key)
		} else {
			l.store(place, l.unknown(place.t))
		}
	}
}
