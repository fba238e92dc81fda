// Package lower turns each Go function into the small steps that code.stet describes.
//
//   - slots.go has the slots that hold values, and steps.go the steps that work on them.
//   - statements.go, branches.go and loops.go lower what the function does, and expressions.go what it works out.
//   - places.go says where a value is kept, and reads.go finds the uses of bytes.
//   - order.go follows the order in which Go evaluates the operands of a statement.
//   - calls.go lowers a call that's followed, and leaves the rest to builtins.go, library.go and unfollowed.go.
package lower

import (
	"go/ast"
	"go/types"
	"iter"
	"path"

	"shortrec/src/golang/load"
	"shortrec/src/golang/usage"
)

// Functions gives the steps of each function in turn. A call names its callee by its place in this order.
// The next function's Slots and Steps take the place of this one's, so copy them before going on.
func Functions(source *load.Program) iter.Seq[Function] {
	return func(yield func(Function) bool) {
		w := &whole{Program: source, usage: usage.Find(source), globals: map[types.Object]int{}}
		for _, function := range w.usage.Functions {
			if !yield(w.lower(function)) {
				return
			}
		}
	}
}

// whole is what the lowerings of one program share.
type whole struct {
	*load.Program
	usage   *usage.Usage
	globals map[types.Object]int // the address that stands for each

	// Those of the function that's being lowered. Each function uses the last one's memory.
	slots []Slot
	steps []Step
}

// A lowering turns one function into steps.
type lowering struct {
	*whole
	names      *types.Scope
	parameters []int
	results    []place
	firstLocal int // the first slot after the parameters and the results
	variables  map[types.Object]place

	early  map[ast.Expr]value // what evaluateEarly has done
	sooner map[use][]value    // what takeSooner has noted
	ahead  use                // what takeSooner is lowering, if anything

	hasLateCode    bool // Something may run after a return.
	iteratorDepth  int
	skippableDepth int

	labelCount int
	exit       int                  // the label that a return jumps to
	gotos      map[types.Object]int // the label for each of Go's
	enclosing  []jumpTargets
	ownName    types.Object // the Go label of the statement that's about to be lowered
}

// lower gives no steps to a dependency's function that nothing leads to.
func (w *whole) lower(function *usage.Function) Function {
	position := w.position(function.Position)
	lowered := Function{
		Name: function.Name, Position: position, Folder: path.Dir(position.File),
		IsExposed: function.IsExposed, IsInDependency: function.IsInDependency,
	}
	if !function.IsReached {
		return lowered
	}

	w.slots, w.steps = w.slots[:0], w.steps[:0]
	l := &lowering{
		whole: w, names: function.Scope, variables: map[types.Object]place{}, gotos: map[types.Object]int{},
		early: map[ast.Expr]value{}, sooner: map[use][]value{},
	}
	l.exit = l.label()
	for _, variable := range function.Captures {
		l.declareCaptured(variable)
	}
	for _, parameter := range parametersOf(function.Signature) {
		l.declareParameter(parameter)
	}
	for i := range function.Signature.Results().Len() {
		l.declareResult(function.Signature.Results().At(i))
	}
	l.firstLocal = len(l.slots)
	l.statement(function.Body)
	lowered.Results = l.finish()
	lowered.Slots, lowered.Parameters, lowered.Steps = l.slots, l.parameters, l.steps
	return lowered
}

// finish returns the slots that hold the results.
func (l *lowering) finish() (slots []int) {
	l.emit(StepLabel{l.exit})
	if l.hasLateCode {
		l.emit(StepForget{})
	}
	for _, result := range l.results {
		if l.hasLateCode {
			l.initialize(result, l.unknown(result.t))
		}
		slots = append(slots, slotsOf(l.load(result))...)
	}
	return slots
}

func receiverOf(signature *types.Signature) []*types.Var {
	if signature.Recv() == nil {
		return nil
	}
	return []*types.Var{signature.Recv()}
}

// parametersOf counts a receiver as the first parameter.
func parametersOf(signature *types.Signature) []*types.Var {
	all := receiverOf(signature)
	for i := range signature.Params().Len() {
		all = append(all, signature.Params().At(i))
	}
	return all
}

func (l *lowering) declareParameter(parameter *types.Var) {
	passed := l.slotsFor(parameter.Type(), parameter.Name())
	l.parameters = append(l.parameters, slotsOf(passed)...)
	l.variables[parameter] = place{t: parameter.Type(), scalars: passed, text: parameter.Name()}
	if l.usage.IsInMemory(parameter) {
		l.declare(parameter)
		l.initialize(l.variables[parameter], passed)
	}
}

// declareCaptured treats a variable around a function literal as one more parameter.
func (l *lowering) declareCaptured(variable *types.Var) {
	if !l.usage.IsInMemory(variable) {
		l.declareParameter(variable)
		return
	}
	address := l.slot(KindAddress, "&"+variable.Name())
	l.parameters = append(l.parameters, slotOf(address))
	l.variables[variable] = l.inMemory(variable, address)
}

func (l *lowering) declareResult(result *types.Var) {
	l.declare(result)
	l.results = append(l.results, l.variables[result])
	if result.Name() != "" {
		l.initialize(l.variables[result], zero(result.Type()))
	}
}
