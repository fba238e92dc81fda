package lower

import (
	"go/ast"
	"go/token"
	"go/types"
	"slices"

	"shortrec/src/golang/layout"
)

// Go only promises that a statement's calls are made in order. It leaves open when the other operands
// are taken, which matters if a call changes one of them. So a statement is lowered in three stages:
//
//  1. evaluateEarly lowers its calls, and what else Go's compiler does ahead of the rest.
//  2. Before such a call, takeSooner notes the operands of each use that stands ahead of it.
//  3. The rest is lowered. A use then gets its operands from atEitherTime, as they are now or were sooner.

// A use is a read, as in `f(r.buf[0], r.fill())`, or a slice's bound, as in `r.buf[r.at:r.advance(4)]`.
// One expression may be both.
type use struct {
	e       ast.Expr
	isBound bool
}

// evaluateEarly does the calls, slicing and logic in a statement before the rest, as Go's compiler
// does. So in `r.buf[r.next()]`, r.buf is what the call has left there.
func (l *lowering) evaluateEarly(list ...ast.Expr) {
	var reads []ast.Expr // These are left for later.
	visit := func(node ast.Node) bool {
		isEarly := false
		switch n := node.(type) {
		case *ast.FuncLit:
			return false
		case *ast.CallExpr:
			isEarly = !l.Types[n.Fun].IsType() || l.isConversionFromString(n)
			if l.isConversionToArray(n) {
				reads = append(reads, n)
			}
		case *ast.IndexExpr:
			if layout.MayBeBytes(l.TypeOf(n.X)) {
				reads = append(reads, n)
			}
		case *ast.SliceExpr:
			isEarly = true
		case *ast.BinaryExpr:
			isEarly = n.Op == token.LAND || n.Op == token.LOR
		case *ast.UnaryExpr:
			isEarly = n.Op == token.ARROW
		}
		if !isEarly {
			return true
		}
		e := node.(ast.Expr)
		if _, isDone := l.early[e]; !isDone && len(reads) > 0 && l.hasFollowedCall(e) {
			reads = l.takeReadsBefore(e, reads)
		}
		l.early[e] = l.expression(e)
		return false
	}
	for _, each := range list {
		if each != nil {
			ast.Inspect(each, visit)
		}
	}
}

func (l *lowering) isConversionFromString(e *ast.CallExpr) bool {
	_, isToSlice := layout.Core(l.TypeOf(e.Fun)).(*types.Slice)
	return isToSlice && layout.IsString(l.TypeOf(e.Args[0]))
}

// Only a call that's followed can make a read seem safer than it was.
func (l *lowering) hasFollowedCall(e ast.Expr) bool {
	for node := range ast.Preorder(e) {
		if call, is := node.(*ast.CallExpr); is {
			if _, isFollowed := l.usage.IndexOf[l.usage.Callee(call.Fun)]; isFollowed {
				return true
			}
		}
	}
	return false
}

// takeReadsBefore takes the reads that stand before a call sooner, and returns the others. Go may make
// those before the call after all, as it does in a map's literal.
func (l *lowering) takeReadsBefore(call ast.Expr, reads []ast.Expr) (others []ast.Expr) {
	for _, read := range reads {
		if read.End() > call.Pos() {
			others = append(others, read)
		} else {
			l.takeSooner(use{e: read})
		}
	}
	return others
}

// evaluateSliceEarly is evaluateEarly for a slice's operands. Go's compiler takes each bound that isn't a
// plain name after its own calls, and before those of the next, so this goes one bound at a time. Each
// round starts again from the first operand: that repeats no call, but it lets the reads in the earlier
// operands be taken before this bound's calls too.
func (l *lowering) evaluateSliceEarly(e *ast.SliceExpr) {
	operands := []ast.Expr{e.X, e.Low, e.High, e.Max}
	for i := 1; i < len(operands); i++ {
		l.evaluateEarly(operands[:i+1]...)
		if operands[i] != nil && slices.ContainsFunc(operands[i+1:], l.hasEffects) {
			l.takeSooner(use{e: operands[i], isBound: true})
		}
	}
}

// takeSooner lowers a use ahead of its turn, so that atEitherTime notes its operands. A call can only
// change what's in memory, so if they load nothing, it takes its steps back.
func (l *lowering) takeSooner(u use) {
	start := len(l.steps)
	l.ahead = u
	if u.isBound {
		l.bound(u.e)
	} else {
		l.place(u.e)
	}
	l.ahead = use{}
	if !slices.ContainsFunc(l.steps[start:], func(step Step) bool { _, is := step.(StepLoad); return is }) {
		l.steps = l.steps[:start]
		delete(l.sooner, u)
	}
}

// isAhead reports whether a use is being taken sooner. Its reads wait for their turn.
func (l *lowering) isAhead() bool { return l.ahead.e != nil }

// atEitherTime takes the operands that a use has now, and returns some that may also be as they were sooner.
func (l *lowering) atEitherTime(u use, operands value) value {
	if l.isAhead() {
		if l.ahead == u {
			l.sooner[u] = append(l.sooner[u], operands)
		}
		return operands
	}
	for _, sooner := range l.sooner[u] {
		if !u.isBound {
			operands = l.eitherValue(operands, sooner)
		} else if slot, isSlot := operands[0].(OperandSlot); isSlot {
			// A bound is a number by itself, so a path only has to split if that has changed.
			l.emit(StepMayAssign{Into: slot.Value, From: sooner[0]})
		}
	}
	return operands
}

// eitherValue splits each path in two, and gives all of now on one and all of sooner on the other. A read's
// length is never paired with an index from another moment.
func (l *lowering) eitherValue(now, sooner value) value {
	chosen := l.snapshot(now)
	fork := func(ifTrue, ifFalse int) { l.emit(StepFork{ifTrue}); l.emit(StepJump{ifFalse}) }
	l.choose(fork, func() {}, func() {
		for i, operand := range chosen {
			if _, isSlot := operand.(OperandSlot); isSlot {
				l.assign(chosen[i:i+1], sooner[i:i+1])
			}
		}
	})
	return chosen
}
