package lower

import (
	"go/ast"
	"go/token"
	"go/types"
	"slices"

	"shortrec/src/golang/layout"
)

// boundBefore takes a slice's bound before the calls in its later ones, as Go's compiler does unless
// it's a plain name. It returns nil if they can't change it.
func (l *lowering) boundBefore(slice, bound ast.Expr, later ...ast.Expr) (sooner Operand) {
	hasEffects := func(e ast.Expr) bool { return e != nil && l.spell(e) == "" }
	if bound != nil && slices.ContainsFunc(later, hasEffects) && l.preview(slice, func() { sooner = l.integer(bound) }) {
		return sooner
	}
	return nil
}

// bound gives what a slice's bound is now, or else what it was sooner.
func (l *lowering) bound(e ast.Expr, sooner Operand) Operand {
	now := l.integer(e)
	if slot, isSlot := now.(OperandSlot); isSlot && sooner != nil {
		l.emit(StepMayAssign{Into: slot.Value, From: sooner})
	}
	return now
}

// evaluateEarly does the calls, slicing and logic in a statement before the rest, as Go's compiler
// does. So in `r.buf[r.next()]`, r.buf is what the call has left there.
func (l *lowering) evaluateEarly(list ...ast.Expr) {
	var reads []ast.Expr // These are left for later.
	visit := func(node ast.Node) bool {
		isEarly := false
		switch n := node.(type) {
		case *ast.FuncLit:
			return false
		case *ast.CallExpr:
			isEarly = !l.Types[n.Fun].IsType() || l.isConversionFromString(n)
			if l.isConversionToArray(n) {
				reads = append(reads, n)
			}
		case *ast.IndexExpr:
			if layout.MayBeBytes(l.TypeOf(n.X)) {
				reads = append(reads, n)
			}
		case *ast.SliceExpr:
			isEarly = true
		case *ast.BinaryExpr:
			isEarly = n.Op == token.LAND || n.Op == token.LOR
		case *ast.UnaryExpr:
			isEarly = n.Op == token.ARROW
		}
		if !isEarly {
			return true
		}
		e := node.(ast.Expr)
		if _, isDone := l.early[e]; !isDone && len(reads) > 0 && l.hasGivenCall(e) {
			reads = l.previewBefore(e, reads)
		}
		l.early[e] = l.expression(e)
		return false
	}
	for _, each := range list {
		if each != nil {
			ast.Inspect(each, visit)
		}
	}
}

func (l *lowering) isConversionFromString(e *ast.CallExpr) bool {
	_, isToSlice := layout.Core(l.TypeOf(e.Fun)).(*types.Slice)
	return isToSlice && layout.IsString(l.TypeOf(e.Args[0]))
}

// Only a call that's followed can make a read seem safer than it was.
func (l *lowering) hasGivenCall(e ast.Expr) bool {
	for node := range ast.Preorder(e) {
		if call, is := node.(*ast.CallExpr); is {
			if _, isGiven := l.usage.IndexOf[l.usage.Callee(call.Fun)]; isGiven {
				return true
			}
		}
	}
	return false
}

// previewBefore notes the operands of the reads that stand before a call, and returns the other reads.
// Go may make those before the call after all, as it does in a map's literal.
func (l *lowering) previewBefore(call ast.Expr, reads []ast.Expr) (others []ast.Expr) {
	for _, read := range reads {
		if read.End() > call.Pos() {
			others = append(others, read)
		} else if !l.preview(read, func() { l.place(read) }) {
			delete(l.sooner, read)
		}
	}
	return others
}

// preview lowers operands of e ahead of their turn, and makes none of their reads. If no call could
// change them, it takes its steps back and returns false.
func (l *lowering) preview(e ast.Expr, lower func()) bool {
	start := len(l.steps)
	l.previewed = e
	lower()
	l.previewed = nil
	hasLoad := slices.ContainsFunc(l.steps[start:], func(step Step) bool { _, is := step.(StepLoad); return is })
	if !hasLoad {
		l.steps = l.steps[:start]
	}
	return hasLoad
}

// atEitherTime makes a read with the operands that it has now, or with those that were noted sooner.
func (l *lowering) atEitherTime(e ast.Expr, operands value, read func(value)) {
	if l.previewed != nil {
		if l.previewed == e {
			l.sooner[e] = append(l.sooner[e], operands)
		}
		return
	}
	for _, sooner := range l.sooner[e] {
		operands = l.snapshot(operands)
		either := func(ifTrue, ifFalse int) { l.emit(StepFork{ifTrue}); l.emit(StepJump{ifFalse}) }
		l.choose(either, func() {}, func() {
			for i, operand := range operands {
				if _, isSlot := operand.(OperandSlot); isSlot {
					l.assign(operands[i:i+1], sooner[i:i+1])
				}
			}
		})
	}
	read(operands)
}
