// Package lower turns each Go function into the small steps that code.stet describes.
package lower

import (
	"cmp"
	"go/ast"
	"go/constant"
	"go/token"
	"go/types"
	"iter"
	"path"
	"regexp"
	"slices"
	"strings"

	"shortrec/src/golang/layout"
	"shortrec/src/golang/load"
	"shortrec/src/golang/standard"
	"shortrec/src/golang/usage"
)

// Functions gives the steps of each function in turn. A call names its callee by its place in this order.
func Functions(source *load.Program) iter.Seq[Function] {
	return func(yield func(Function) bool) {
		w := &whole{Program: source, usage: usage.Find(source), globals: map[types.Object]int{}}
		for _, function := range w.usage.Functions {
			if !yield(w.lower(function)) {
				return
			}
		}
	}
}

// whole is what the lowerings of one program share.
type whole struct {
	*load.Program
	usage   *usage.Usage
	globals map[types.Object]int // the address that stands for each
}

var acceptComment = regexp.MustCompile(`^//[ \t]*shortrec:accept([ \t].*)?$`)

// Comments finds the //shortrec:accept comments in the given files.
func Comments(source *load.Program) (all []Comment) {
	w := &whole{Program: source}
	for _, file := range w.Files[:w.GivenCount] {
		for _, group := range file.Comments {
			for _, comment := range group.List {
				if match := acceptComment.FindStringSubmatch(comment.Text); match != nil {
					all = append(all, Comment{Position: w.position(comment.Slash), Reason: strings.TrimSpace(match[1])})
				}
			}
		}
	}
	return all
}

// A lowering turns one function into steps.
type lowering struct {
	*whole
	names      *types.Scope
	slots      []Slot
	parameters []int
	results    []place
	firstLocal int // the first slot after the parameters and the results
	steps      []Step
	variables  map[types.Object]place
	early      map[ast.Expr]value   // what evaluateEarly has done
	sooner     map[ast.Expr][]value // a read's operands, as they were before later calls
	previewed  ast.Expr             // the read or the slice whose operands are being taken sooner

	hasLateCode    bool // Something may run after a return.
	iteratorDepth  int
	skippableDepth int

	labelCount int
	exit       int                  // the label that a return jumps to
	gotos      map[types.Object]int // the label for each of Go's
	enclosing  []jumpTargets
	ownName    types.Object // the Go label of the statement that's about to be lowered
}

// jumpTargets says where a break goes, and a loop's continue or a switch's fallthrough.
type jumpTargets struct {
	name   types.Object
	end    int
	next   int
	isLoop bool
}

// A value has an operand for each of its type's parts.
type value []Operand

// lower gives no steps to a dependency's function that nothing leads to.
func (w *whole) lower(function *usage.Function) Function {
	position := w.position(function.Position)
	lowered := Function{
		Name: function.Name, Position: position, Folder: path.Dir(position.File),
		IsExposed: function.IsExposed, IsInDependency: function.IsInDependency,
	}
	if !function.IsReached {
		return lowered
	}

	l := &lowering{
		whole: w, names: function.Scope, variables: map[types.Object]place{}, gotos: map[types.Object]int{},
		early: map[ast.Expr]value{}, sooner: map[ast.Expr][]value{},
	}
	l.exit = l.label()
	for _, variable := range function.Captures {
		l.declareCaptured(variable)
	}
	for _, parameter := range parametersOf(function.Signature) {
		l.declareParameter(parameter)
	}
	for i := range function.Signature.Results().Len() {
		l.declareResult(function.Signature.Results().At(i))
	}
	l.firstLocal = len(l.slots)
	l.statement(function.Body)
	lowered.Results = l.finish()
	lowered.Slots, lowered.Parameters, lowered.Steps = l.slots, l.parameters, l.steps
	return lowered
}

// finish returns the slots that hold the results.
func (l *lowering) finish() (slots []int) {
	l.emit(StepLabel{l.exit})
	if l.hasLateCode {
		l.emit(StepForget{})
	}
	for _, result := range l.results {
		if l.hasLateCode {
			l.initialize(result, l.unknown(result.t))
		}
		slots = append(slots, slotsOf(l.load(result))...)
	}
	return slots
}

func receiverOf(signature *types.Signature) []*types.Var {
	if signature.Recv() == nil {
		return nil
	}
	return []*types.Var{signature.Recv()}
}

// parametersOf counts a receiver as the first parameter.
func parametersOf(signature *types.Signature) []*types.Var {
	all := receiverOf(signature)
	for i := range signature.Params().Len() {
		all = append(all, signature.Params().At(i))
	}
	return all
}

func (l *lowering) declareParameter(parameter *types.Var) {
	passed := l.slotsFor(parameter.Type(), parameter.Name())
	l.parameters = append(l.parameters, slotsOf(passed)...)
	l.variables[parameter] = place{t: parameter.Type(), parts: passed, text: parameter.Name()}
	if l.usage.IsInMemory(parameter) {
		l.declare(parameter)
		l.initialize(l.variables[parameter], passed)
	}
}

// declareCaptured treats a variable around a function literal as one more parameter.
func (l *lowering) declareCaptured(variable *types.Var) {
	if !l.usage.IsInMemory(variable) {
		l.declareParameter(variable)
		return
	}
	address := l.slot(KindAddress, "&"+variable.Name())
	l.parameters = append(l.parameters, slotOf(address))
	l.variables[variable] = l.inMemory(variable, address)
}

func (l *lowering) declareResult(result *types.Var) {
	l.declare(result)
	l.results = append(l.results, l.variables[result])
	if result.Name() != "" {
		l.initialize(l.variables[result], zero(result.Type()))
	}
}

// ---- Slots and steps ----

func (l *lowering) emit(step Step) { l.steps = append(l.steps, step) }

func (w *whole) position(at token.Pos) Position {
	found := w.Positions.PositionFor(at, false)
	return Position{File: found.Filename, Line: found.Line, Column: found.Column}
}

func (l *lowering) site(e ast.Expr) Site {
	return Site{Position: l.position(e.Pos()), Text: types.ExprString(e), IsSkippable: l.skippableDepth > 0}
}

func number(n int) Operand { return OperandConstant{n} }

func slotOf(operand Operand) int { return operand.(OperandSlot).Value }

func slotsOf(v value) (ids []int) {
	for _, part := range v {
		ids = append(ids, slotOf(part))
	}
	return ids
}

// slot adds a slot, which holds an unknown value until it's assigned.
func (l *lowering) slot(kind Kind, text string) Operand {
	l.slots = append(l.slots, Slot{Kind: kind, Text: text})
	return OperandSlot{len(l.slots) - 1}
}

func (l *lowering) slotsFor(t types.Type, text string) (v value) {
	for _, part := range layout.Parts(t) {
		if text == "" {
			part.Path = ""
		}
		v = append(v, l.slot(Kind(part.Kind), text+part.Path))
	}
	return v
}

func (l *lowering) unknown(t types.Type) value {
	v := l.slotsFor(t, "")
	for _, part := range v {
		l.emit(StepUnknown{slotOf(part)})
	}
	return v
}

func (l *lowering) unknownPart(kind Kind) Operand {
	part := l.slot(kind, "")
	l.emit(StepUnknown{slotOf(part)})
	return part
}

func zero(t types.Type) value { return slices.Repeat(value{number(0)}, len(layout.Parts(t))) }

func (l *lowering) assign(to, from value) {
	for i := range to {
		l.emit(StepAssign{Into: slotOf(to[i]), From: from[i]})
	}
}

// snapshot copies a value, so that assigning to the variables that it came from won't change it.
func (l *lowering) snapshot(v value) value {
	copied := slices.Clone(v)
	for i, part := range v {
		if slot, is := part.(OperandSlot); is {
			copied[i] = l.slot(l.slots[slot.Value].Kind, l.slots[slot.Value].Text)
			l.assign(copied[i:i+1], v[i:i+1])
		}
	}
	return copied
}

func (l *lowering) compute(kind Kind, operator Operator, left, right Operand) Operand {
	result := l.slot(kind, "")
	l.emit(StepCompute{Into: slotOf(result), Operator: operator, Left: left, Right: right})
	return result
}

// plus adds positions, which never wrap around.
func (l *lowering) plus(a, b Operand) Operand { return l.compute(KindAddress, OperatorAdd, a, b) }

// escape says that a value is handed to something that isn't followed, such as a map or the library.
func (l *lowering) escape(v value) {
	for _, part := range v {
		if slot, is := part.(OperandSlot); is && l.slots[slot.Value].Kind == KindLength {
			l.emit(StepEscape{slot.Value})
		}
	}
}

// scope releases the slots that are added while lower runs.
func (l *lowering) scope(lower func()) {
	first := len(l.slots)
	lower()
	if len(l.slots) > first {
		l.emit(StepRelease{first})
	}
}

func (l *lowering) allocate() Operand {
	address := l.slot(KindAddress, "")
	l.emit(StepAllocate{slotOf(address)})
	return address
}

// declare keeps a variable in slots, unless something else may change it.
func (l *lowering) declare(variable types.Object) {
	t, name := variable.Type(), variable.Name()
	if l.usage.IsInMemory(variable) {
		address := l.slot(KindAddress, "&"+name)
		l.emit(StepAllocate{slotOf(address)})
		l.variables[variable] = l.inMemory(variable, address)
	} else {
		l.variables[variable] = place{t: t, text: name, parts: l.slotsFor(t, name)}
	}
}

func (l *lowering) inMemory(variable types.Object, address Operand) place {
	home := place{t: variable.Type(), text: variable.Name(), address: address}
	if !l.usage.Addressed[variable] { // No pointer leads here, so it's like a field of its own.
		home.field = "var " + variable.Name()
	}
	return home
}

// ---- Statements ----

func (l *lowering) statements(list []ast.Stmt) {
	followsBranch := true
	for _, each := range list {
		l.mark(each.Pos(), true, followsBranch)
		l.statement(each)
		switch each.(type) {
		case *ast.AssignStmt, *ast.DeclStmt, *ast.ExprStmt, *ast.IncDecStmt:
			followsBranch = false
		default:
			followsBranch = true
		}
	}
}

// markPart marks where a part of a statement starts, if there's such a part.
func (l *lowering) markPart(part ast.Node, followsBranch bool) {
	if part != nil {
		l.mark(part.Pos(), false, followsBranch)
	}
}

// A suggested check may use any of these.
var builtInNames = strings.Fields("len int int8 int16 int32 int64 uint8 uint16 uint32 uint64")

func (l *lowering) mark(at token.Pos, hasRoomBefore, followsBranch bool) {
	l.emit(l.start(at, hasRoomBefore, followsBranch))
}

func (l *lowering) start(at token.Pos, hasRoomBefore, followsBranch bool) StepStatement {
	start := StepStatement{Position: l.position(at), HasRoomBefore: hasRoomBefore, FollowsBranch: followsBranch}
	scope := l.names.Innermost(at)
	for _, name := range builtInNames {
		if isHidden(types.Universe.Lookup(name), scope, at) {
			start.Hidden = append(start.Hidden, name)
		}
	}
	return start
}

func isHidden(object types.Object, scope *types.Scope, at token.Pos) bool {
	_, meant := scope.LookupParent(object.Name(), at)
	return meant != object
}

// header lowers the statement that may come first in an if or a switch, ahead of next.
func (l *lowering) header(first ast.Stmt, next ast.Node) {
	if first != nil {
		l.statement(first)
		l.markPart(next, false)
	}
}

func (l *lowering) statement(statement ast.Stmt) {
	switch s := statement.(type) {
	case nil, *ast.EmptyStmt:
	case *ast.BlockStmt:
		l.scope(func() { l.statements(s.List) })
	case *ast.DeclStmt:
		for _, spec := range s.Decl.(*ast.GenDecl).Specs {
			if variables, is := spec.(*ast.ValueSpec); is && s.Decl.(*ast.GenDecl).Tok == token.VAR {
				l.assignment(namesOf(variables), variables.Values)
			}
		}
	case *ast.AssignStmt:
		if s.Tok == token.ASSIGN || s.Tok == token.DEFINE {
			l.assignment(s.Lhs, s.Rhs)
		} else {
			l.update(s.Lhs[0], s.Tok-token.ADD_ASSIGN+token.ADD, s.Rhs[0])
		}
	case *ast.IncDecStmt:
		l.update(s.X, map[token.Token]token.Token{token.INC: token.ADD, token.DEC: token.SUB}[s.Tok], nil)
	case *ast.ExprStmt:
		l.scope(func() { l.evaluateAll(s.X) })
	case *ast.ReturnStmt:
		l.setResults(s.Results)
		l.emit(StepRelease{l.firstLocal})
		l.emit(StepJump{l.exit})
	case *ast.DeferStmt:
		l.scope(func() { l.unfollowed(s.Call) })
		l.hasLateCode = true
		l.emit(StepFork{l.exit}) // The call may recover from a panic.
	case *ast.GoStmt:
		l.scope(func() { l.unknownCall(s.Call, nil) })
	case *ast.SendStmt:
		l.scope(func() { l.evaluateAll(s.Chan, s.Value) })
		l.emit(StepForget{})
	case *ast.TypeSwitchStmt:
		l.scope(func() { l.typeSwitch(s) })
	case *ast.SelectStmt:
		l.selectStatement(s)
	case *ast.IfStmt:
		l.scope(func() { l.ifStatement(s) })
	case *ast.SwitchStmt:
		l.scope(func() { l.switchStatement(s) })
	case *ast.ForStmt:
		l.scope(func() { l.forStatement(s) })
	case *ast.RangeStmt:
		l.scope(func() { l.rangeStatement(s) })
	case *ast.LabeledStmt:
		l.labeled(s)
	case *ast.BranchStmt:
		l.jump(s)
	}
}

func namesOf(variables *ast.ValueSpec) (names []ast.Expr) {
	for _, name := range variables.Names {
		names = append(names, name)
	}
	return names
}

func (l *lowering) declareNew(targets ...ast.Expr) {
	for _, target := range targets {
		if name, is := target.(*ast.Ident); is && l.Defs[name] != nil {
			l.declare(l.Defs[name])
		}
	}
}

func (l *lowering) assignment(targets, sources []ast.Expr) {
	l.declareNew(targets...)
	l.scope(func() {
		l.evaluateEarly(slices.Concat(targets, sources)...)
		var places []place
		for _, target := range targets {
			places = append(places, l.place(target))
		}
		values := l.valuesAs(sources, typesOf(places))
		for i, place := range places {
			if _, isElement := ast.Unparen(targets[i]).(*ast.IndexExpr); isElement {
				l.escape(values[i])
			}
			if name, is := targets[i].(*ast.Ident); is && (l.Defs[name] != nil || name.Name == "_") {
				l.initialize(place, values[i])
			} else {
				l.store(place, values[i])
			}
		}
	})
}

func (l *lowering) setResults(sources []ast.Expr) {
	if len(sources) == 0 {
		return
	}
	l.evaluateEarly(sources...)
	for i, v := range l.valuesAs(sources, typesOf(l.results)) {
		l.initialize(l.results[i], v)
	}
}

func typesOf(places []place) (all []types.Type) {
	for _, place := range places {
		all = append(all, place.t)
	}
	return all
}

// valuesAs gives a value for each type: from each source, from one source that has several, or if
// there are no sources, zero.
func (l *lowering) valuesAs(sources []ast.Expr, wanted []types.Type) (values []value) {
	if len(sources) == 1 && len(wanted) > 1 {
		all := l.expression(sources[0])
		tuple, _ := l.TypeOf(sources[0]).(*types.Tuple)
		for i, t := range wanted {
			if tuple == nil {
				values = append(values, l.unknown(t))
				continue
			}
			size := len(layout.Parts(tuple.At(i).Type()))
			values, all = append(values, l.convert(all[:size], tuple.At(i).Type(), t)), all[size:]
		}
		return values
	}
	for i, t := range wanted {
		if len(sources) == 0 {
			values = append(values, zero(t))
		} else {
			values = append(values, l.snapshot(l.expressionAs(sources[i], t)))
		}
	}
	return values
}

// update lowers `target op= source`, where no source means 1.
func (l *lowering) update(target ast.Expr, operator token.Token, source ast.Expr) {
	l.scope(func() {
		l.evaluateEarly(target, source)
		place, right := l.place(target), value{number(1)}
		if source != nil {
			right = l.expression(source)
		}
		l.store(place, l.operate(place.t, operator, l.load(place), right))
	})
}

// ---- Branches ----

func (l *lowering) label() int {
	l.labelCount++
	return l.labelCount
}

// choose runs whenTrue or whenFalse, as test jumps to its first label or its second. It's for a part
// of an expression.
func (l *lowering) choose(test func(ifTrue, ifFalse int), whenTrue, whenFalse func()) {
	l.emit(StepRejoin{l.part(test, whenTrue, whenFalse)})
}

// part does all but the last step of a choice, and returns the label at which its paths meet.
func (l *lowering) part(test func(ifTrue, ifFalse int), whenTrue, whenFalse func()) int {
	ifTrue, ifFalse, end := l.label(), l.label(), l.label()
	test(ifTrue, ifFalse)
	l.emit(StepLabel{ifTrue})
	whenTrue()
	l.emit(StepJump{end})
	l.emit(StepLabel{ifFalse})
	whenFalse()
	return end
}

func (l *lowering) ifStatement(s *ast.IfStmt) {
	l.header(s.Init, s.Cond)
	test := func(ifTrue, ifFalse int) { l.condition(s.Cond, ifTrue, ifFalse) }
	end := l.part(test, func() { l.statement(s.Body) }, func() {
		l.markPart(s.Else, true)
		l.statement(s.Else)
	})
	l.emit(StepLabel{end})
}

func (l *lowering) condition(e ast.Expr, ifTrue, ifFalse int) {
	e = ast.Unparen(e)
	binary, _ := e.(*ast.BinaryExpr)
	if not, is := e.(*ast.UnaryExpr); is && not.Op == token.NOT {
		l.condition(not.X, ifFalse, ifTrue)
	} else if binary == nil || !l.isVariable(e) || l.early[e] != nil {
		l.evaluateEarly(e)
		l.compare(token.NEQ, l.TypeOf(e), l.expression(e), value{number(0)}, ifTrue, ifFalse)
	} else if binary.Op == token.LAND || binary.Op == token.LOR {
		second := l.label()
		if binary.Op == token.LAND {
			l.condition(binary.X, second, ifFalse)
		} else {
			l.condition(binary.X, ifTrue, second)
		}
		l.emit(StepLabel{second})
		l.skippable(binary.Y, ifTrue, ifFalse)
	} else {
		left, right := binary.X, binary.Y
		if l.Types[left].IsNil() {
			left, right = right, left
		}
		l.evaluateEarly(left, right)
		l.compareWith(binary.Op, l.TypeOf(left), l.expression(left), right, ifTrue, ifFalse)
	}
}

// skippable lowers the right side of && or ||.
func (l *lowering) skippable(e ast.Expr, ifTrue, ifFalse int) {
	first := len(l.steps)
	l.emit(StepSkippable{})
	l.skippableDepth++
	l.condition(e, ifTrue, ifFalse)
	l.skippableDepth--
	l.steps[first] = StepSkippable{Start: l.start(e.Pos(), false, true), End: len(l.steps)}
}

func (l *lowering) compareWith(operator token.Token, t types.Type, left value, right ast.Expr, ifTrue, ifFalse int) {
	if !l.Types[right].IsNil() || len(left) == 0 {
		l.compare(operator, t, left, l.expressionAs(right, t), ifTrue, ifFalse)
		return
	}

	// Nil is zero in a flag or an address, and a nil slice is empty.
	if operator == token.NEQ {
		ifTrue, ifFalse = ifFalse, ifTrue
	}
	isNil := l.label()
	l.branch(ComparisonEqual, left[0], number(0), isNil, ifFalse)
	l.emit(StepLabel{isNil})
	l.assumeOrdered(left[len(left)-1], number(0))
	l.emit(StepJump{ifTrue})
}

func (l *lowering) compare(operator token.Token, t types.Type, left, right value, ifTrue, ifFalse int) {
	if operator == token.NEQ || operator == token.GEQ || operator == token.LEQ {
		ifTrue, ifFalse = ifFalse, ifTrue
	}
	if operator == token.GTR || operator == token.LEQ {
		left, right = right, left
	}
	comparison := ComparisonLess
	if operator == token.EQL || operator == token.NEQ {
		comparison = ComparisonEqual
	}

	switch {
	case layout.NumberKind(t) != "" || layout.IsBool(t):
		l.branch(comparison, left[0], right[0], ifTrue, ifFalse)
	case layout.IsString(t) && comparison == ComparisonEqual:
		// Strings of one length may still differ, but two empty ones can't.
		sameLength, notEmpty := l.label(), l.label()
		l.branch(ComparisonEqual, left[1], right[1], sameLength, ifFalse)
		l.emit(StepLabel{sameLength})
		l.branch(ComparisonLess, right[1], number(1), ifTrue, notEmpty)
		l.emit(StepLabel{notEmpty})
		fallthrough
	default:
		l.emit(StepFork{ifTrue})
		l.emit(StepJump{ifFalse})
	}
}

func (l *lowering) branch(comparison Comparison, left, right Operand, ifTrue, ifFalse int) {
	l.emit(StepBranch{Comparison: comparison, Left: left, Right: right, IfTrue: ifTrue, IfFalse: ifFalse})
}

// assumeOrdered states something that Go guarantees: no operand is more than the next.
func (l *lowering) assumeOrdered(operands ...Operand) {
	for i := 1; i < len(operands); i++ {
		test := func(ifTrue, ifFalse int) { l.branch(ComparisonLess, operands[i], operands[i-1], ifTrue, ifFalse) }
		l.choose(test, func() { l.emit(StepStop{}) }, func() {})
	}
}

// truth gives a condition as a value.
func (l *lowering) truth(e ast.Expr) value {
	result := value{l.slot(KindFlag, "")}
	l.scope(func() {
		test := func(ifTrue, ifFalse int) { l.condition(e, ifTrue, ifFalse) }
		l.choose(test, func() { l.assign(result, value{number(1)}) }, func() { l.assign(result, value{number(0)}) })
	})
	return result
}

func (l *lowering) switchStatement(s *ast.SwitchStmt) {
	name := l.takeName()
	l.header(s.Init, s.Tag)
	var tag value
	if s.Tag != nil {
		l.evaluateEarly(s.Tag)
		tag = l.snapshot(l.expression(s.Tag))
	}

	bodies := make([]int, len(s.Body.List)+1)
	for i := range bodies {
		bodies[i] = l.label()
	}
	end := bodies[len(bodies)-1]
	otherwise := end
	for i, clause := range s.Body.List {
		if clause.(*ast.CaseClause).List == nil {
			otherwise = bodies[i]
		}
		for _, each := range clause.(*ast.CaseClause).List {
			l.markPart(each, true)
			next := l.label()
			if s.Tag == nil {
				l.condition(each, bodies[i], next)
			} else {
				l.evaluateEarly(each)
				l.compareWith(token.EQL, l.TypeOf(s.Tag), tag, each, bodies[i], next)
			}
			l.emit(StepLabel{next})
		}
	}
	l.emit(StepJump{otherwise})

	for i, clause := range s.Body.List {
		l.emit(StepLabel{bodies[i]})
		l.body(jumpTargets{name: name, end: end, next: bodies[i+1]}, clause.(*ast.CaseClause).Body)
		l.emit(StepJump{end})
	}
	l.emit(StepLabel{end})
}

func (l *lowering) typeSwitch(s *ast.TypeSwitchStmt) {
	name := l.takeName()
	l.header(s.Init, s.Assign)
	switch header := s.Assign.(type) {
	case *ast.AssignStmt:
		l.evaluateAll(header.Rhs...)
	case *ast.ExprStmt:
		l.evaluateAll(header.X)
	}
	l.anyClause(name, s.Body.List, true, func(clause ast.Stmt) []ast.Stmt {
		if variable := l.Implicits[clause]; variable != nil {
			l.declare(variable)
			l.initialize(l.variables[variable], l.unknown(variable.Type()))
		}
		return clause.(*ast.CaseClause).Body
	})
}

func (l *lowering) selectStatement(s *ast.SelectStmt) {
	l.emit(StepForget{}) // The calls in every case are made, whichever is chosen.
	l.anyClause(l.takeName(), s.Body.List, false, func(clause ast.Stmt) []ast.Stmt {
		l.markPart(clause, true)
		l.statement(clause.(*ast.CommClause).Comm)
		return clause.(*ast.CommClause).Body
	})
}

// anyClause takes any one of the clauses. enter begins one, and returns its body.
func (l *lowering) anyClause(name types.Object, clauses []ast.Stmt, mayTakeNone bool, enter func(ast.Stmt) []ast.Stmt) {
	end := l.label()
	for _, clause := range clauses {
		next := l.label()
		l.emit(StepFork{next})
		l.scope(func() { l.body(jumpTargets{name: name, end: end}, enter(clause)) })
		l.emit(StepJump{end})
		l.emit(StepLabel{next})
		if each, is := clause.(*ast.CaseClause); is && each.List == nil {
			mayTakeNone = false
		}
	}
	if !mayTakeNone {
		l.emit(StepStop{})
	}
	l.emit(StepLabel{end})
}

func (l *lowering) body(targets jumpTargets, list []ast.Stmt) {
	l.enclosing = append(l.enclosing, targets)
	l.scope(func() { l.statements(list) })
	l.enclosing = l.enclosing[:len(l.enclosing)-1]
}

func (l *lowering) takeName() (name types.Object) {
	name, l.ownName = l.ownName, nil
	return name
}

func (l *lowering) gotoLabel(name types.Object) int {
	if l.gotos[name] == 0 {
		l.gotos[name] = l.label()
	}
	return l.gotos[name]
}

func (l *lowering) labeled(s *ast.LabeledStmt) {
	name := l.Defs[s.Label]
	l.emit(StepLabel{l.gotoLabel(name)})
	if l.usage.JumpedBackTo[name] {
		l.emit(StepRestart{})
	}
	l.ownName = name
	l.markPart(s.Stmt, true)
	l.statement(s.Stmt)
}

func (l *lowering) jump(s *ast.BranchStmt) {
	if l.iteratorDepth > 0 { // The iterator goes on after its loop is left.
		l.emit(StepForget{})
	}
	if s.Tok == token.GOTO && l.Uses[s.Label].Pos() < s.Pos() {
		l.emit(StepStop{})
		return
	}
	if s.Tok == token.GOTO {
		l.emit(StepJump{l.gotoLabel(l.Uses[s.Label])})
		return
	}
	for _, targets := range slices.Backward(l.enclosing) {
		if s.Label != nil && targets.name != l.Uses[s.Label] || s.Tok == token.CONTINUE && !targets.isLoop {
			continue
		}
		if s.Tok == token.BREAK {
			l.emit(StepJump{targets.end})
		} else {
			l.emit(StepJump{targets.next})
		}
		return
	}
}

// ---- Loops ----

// loop repeats: begin, which jumps to one of its labels, then the body, and then advance. targets are
// what its header assigns to, and may declare.
func (l *lowering) loop(name types.Object, targets []ast.Expr, begin func(goOn, end int), body *ast.BlockStmt, advance func()) {
	goOn, next, end := l.label(), l.label(), l.label()
	start := len(l.steps)
	l.emit(StepRepeat{})
	begin(goOn, end)
	l.emit(StepLabel{goOn})
	l.body(jumpTargets{name: name, end: end, next: next, isLoop: true}, body.List)
	l.emit(StepLabel{next})
	advance()
	l.steps[start] = StepRepeat{Size: len(l.steps) - start - 1, HasAddressedVariable: slices.ContainsFunc(targets, l.declaresAddressed)}
	l.emit(StepLabel{end})
}

func (l *lowering) declaresAddressed(target ast.Expr) bool {
	name, _ := target.(*ast.Ident)
	return l.Defs[name] != nil && l.usage.Addressed[l.Defs[name]]
}

func (l *lowering) forStatement(s *ast.ForStmt) {
	name := l.takeName()
	l.statement(s.Init)
	begin := func(goOn, end int) {
		if s.Cond != nil {
			l.markPart(s.Cond, true)
			l.condition(s.Cond, goOn, end)
		}
	}
	var targets []ast.Expr
	if first, is := s.Init.(*ast.AssignStmt); is {
		targets = first.Lhs
	}
	l.loop(name, targets, begin, s.Body, func() {
		l.markPart(s.Post, true)
		l.statement(s.Post)
	})
}

func (l *lowering) rangeStatement(s *ast.RangeStmt) {
	name, t := l.takeName(), l.TypeOf(s.X)
	l.evaluateEarly(s.X)
	var count Operand
	kind := KindInt
	switch {
	case layout.NumberKind(t) != "":
		count, kind = l.integer(s.X), Kind(layout.NumberKind(t))
	case layout.Element(t) != nil:
		_, count = l.sequence(s.X)
	default:
		l.expression(s.X)
	}
	if count != nil {
		count = l.snapshot(value{count})[0]
	}
	index := value{l.slot(kind, "")}
	l.assign(index, value{number(0)})

	targets := slices.DeleteFunc([]ast.Expr{s.Key, s.Value}, func(target ast.Expr) bool { return target == nil })
	begin := func(_, end int) {
		var key value
		if count == nil {
			if _, isMap := layout.Core(t).(*types.Map); !isMap { // Other code runs between the passes.
				l.emit(StepForget{})
			}
			l.emit(StepFork{end})
		} else {
			inside := l.label()
			l.branch(ComparisonLess, index[0], count, inside, end)
			l.emit(StepLabel{inside})
			key = index
		}
		l.markPart(s.Key, true)
		l.declareNew(targets...)
		l.scope(func() { l.receive(targets, key) })
	}
	advance := func() {
		step := number(1)
		if layout.IsString(t) { // A character has up to 4 bytes.
			step = l.plus(step, l.compute(KindUint8, OperatorBitAnd, l.unknownPart(KindUint8), number(3)))
		}
		l.assign(index, value{l.compute(kind, OperatorAdd, index[0], step)})
	}
	if _, isIterator := layout.Core(t).(*types.Signature); isIterator || layout.IsUnknown(t) {
		l.handOverCall(&ast.CallExpr{Fun: s.X}, nil)
		l.hasLateCode = true
		l.iteratorDepth++
		defer func() { l.iteratorDepth-- }()
	}
	l.loop(name, targets, begin, s.Body, advance)
}

// receive stores a pass's key and element in those targets that the loop has. The key may be nil for
// one that isn't known.
func (l *lowering) receive(targets []ast.Expr, key value) {
	l.evaluateEarly(targets...)
	var places []place
	for _, target := range targets {
		places = append(places, l.place(target))
	}
	for i, place := range places {
		if i == 0 && key != nil && layout.NumberKind(place.t) != "" {
			l.store(place, key)
		} else {
			l.store(place, l.unknown(place.t))
		}
	}
}

// ---- Places ----

// A place is where a value is kept: at an address if it has one, or else in its parts.
type place struct {
	t       types.Type
	text    string
	parts   value
	address Operand
	field   string
}

func (l *lowering) place(e ast.Expr) place {
	t := l.TypeOf(e)
	if !l.isVariable(e) {
		return place{t: t, parts: l.expression(e)}
	}
	switch e := ast.Unparen(e).(type) {
	case *ast.Ident:
		if index, isFunction := l.usage.IndexOf[l.Uses[e]]; isFunction {
			l.bindCaptures(index)
		}
		return l.variable(l.ObjectOf(e), t, e.Name)
	case *ast.StarExpr:
		target := l.follow(l.place(e.X))
		target.text = l.spell(e)
		return target
	case *ast.IndexExpr:
		return l.index(e)
	case *ast.SelectorExpr:
		if selection := l.Selections[e]; selection != nil && selection.Kind() == types.FieldVal {
			return l.fields(l.place(e.X), selection.Index())
		}
		if l.Selections[e] == nil && l.Uses[e.Sel] != nil {
			return l.variable(l.Uses[e.Sel], t, l.spell(e))
		}
		l.bindReceiver(e, l.expression(e.X))
		if width, _ := standard.Width(l.usage.Callee(e)); width > 0 { // Its calls can't be followed.
			l.read(e, l.unknownPart(KindLength), number(0), number(width))
		}
		return l.somewhere(t, "")
	}
	return place{t: t, parts: l.expression(e)}
}

func (l *lowering) somewhere(t types.Type, field string) place {
	return place{t: t, address: l.unknownPart(KindAddress), field: field}
}

func (l *lowering) variable(object types.Object, t types.Type, text string) place {
	if home, is := l.variables[object]; is {
		return home
	}
	if _, is := object.(*types.Var); !is {
		return place{t: t, parts: l.unknown(t)}
	}
	if fixed := l.fixedValue(object); fixed != nil {
		return place{t: t, parts: fixed}
	}
	if l.globals[object] == 0 {
		l.globals[object] = (len(l.globals) + 1) << 32
	}
	return place{t: t, text: text, address: number(l.globals[object])}
}

// fixedValue knows that a global such as ErrShort isn't nil, and how long a table or a marker is.
func (l *lowering) fixedValue(global types.Object) value {
	t, start := global.Type(), l.usage.FixedValue(global)
	call, _ := start.(*ast.CallExpr)
	isNewError := call != nil && standard.OutcomeOf(l.usage.Callee(call.Fun)) == standard.NewError
	if layout.IsInterface(t) && (isNewError || standard.IsErrorValue(global) && !l.usage.Assigned[global]) {
		return value{number(1)}
	}
	if _, isSlice := layout.Core(t).(*types.Slice); !isSlice || !layout.IsBytes(t) {
		return nil
	}
	if literal, is := start.(*ast.CompositeLit); is && !slices.ContainsFunc(literal.Elts, l.isVariable) {
		return value{l.unknownPart(KindAddress), number(len(literal.Elts))}
	}
	if call != nil && l.Types[call.Fun].IsType() && !l.isVariable(call.Args[0]) {
		return l.conversion(call, t)
	}
	return nil
}

func (l *lowering) isVariable(e ast.Expr) bool { return l.Types[e].Value == nil }

// follow returns what the pointer in a place points to.
func (l *lowering) follow(pointer place) place {
	if layout.Pointee(pointer.t) == nil {
		return l.somewhere(nil, "")
	}
	return place{t: layout.Pointee(pointer.t), address: l.snapshot(l.load(pointer))[0]}
}

// fields selects each field in turn, through pointers where it has to.
func (l *lowering) fields(p place, path []int) place {
	for _, index := range path {
		text := selectable(p)
		if layout.Pointee(p.t) != nil {
			p = l.follow(p)
		}
		record := layout.Core(p.t).(*types.Struct)
		field, offset := record.Field(index), layout.Offset(record, index)
		switch {
		case layout.IsGeneric(p.t):
			p = l.somewhere(field.Type(), field.Name())
		case p.address != nil:
			p = place{t: field.Type(), address: l.plus(p.address, number(offset)), field: field.Name()}
		default:
			p = place{t: field.Type(), parts: p.parts[offset:][:len(layout.Parts(field.Type()))]}
		}
		if text != "" {
			p.text = text + "." + field.Name()
		}
	}
	return p
}

// selectable returns a place's text as it goes before a field's name. Go follows one pointer by itself.
func selectable(p place) string {
	target, isFollowed := strings.CutPrefix(p.text, "*")
	if isFollowed && (layout.Pointee(p.t) != nil || strings.ContainsAny(target[:1], "*&")) {
		return "(" + p.text + ")"
	}
	return target
}

func (p place) location(offset int, part layout.Part) Location {
	return Location{Base: p.address, Offset: offset, Field: cmp.Or(part.Field, p.field), Kind: Kind(part.Kind)}
}

func (l *lowering) load(from place) value {
	if from.address == nil {
		return from.parts
	}
	v := l.slotsFor(from.t, from.text)
	for i, part := range layout.Parts(from.t) {
		l.emit(StepLoad{Into: slotOf(v[i]), From: from.location(i, part)})
	}
	return v
}

// initialize stores in a place that's new, so that nothing else can lead to it yet.
func (l *lowering) initialize(to place, v value) {
	if to.address == nil {
		l.assign(to.parts, v)
		return
	}
	for i, part := range layout.Parts(to.t) {
		l.emit(StepStore{Into: to.location(i, part), From: v[i]})
	}
}

func (l *lowering) store(to place, v value) {
	// A variable that's in slots can only be seen through slices of its arrays.
	contents := layout.Contents(to.t)
	if len(contents) != len(v) && (to.address != nil || layout.HoldsArray(to.t)) {
		l.overwrite(to.field, contents)
	}
	l.initialize(to, v)
}

// overwrite stores unknown values at an unknown address.
func (l *lowering) overwrite(field string, contents []layout.Part) {
	for _, part := range contents {
		if part.Kind == "" {
			l.emit(StepForget{})
		} else {
			l.emit(StepStore{Into: l.somewhere(nil, field).location(0, part), From: l.unknownPart(Kind(part.Kind))})
		}
	}
}

func (l *lowering) addressOf(e ast.Expr) value {
	if literal, is := ast.Unparen(e).(*ast.CompositeLit); is {
		return l.newObject(l.TypeOf(e), l.expression(literal))
	}
	return value{l.pointerTo(l.place(e))}
}

func (l *lowering) pointerTo(target place) Operand {
	if target.address == nil {
		return l.unknownPart(KindAddress)
	}
	text := ""
	if target.text != "" {
		text = "&" + target.text
	}
	pointer := value{l.slot(KindAddress, text)}
	l.assign(pointer, value{target.address})
	return pointer[0]
}

func (l *lowering) newObject(t types.Type, v value) value {
	object := place{t: t, address: l.allocate()}
	l.initialize(object, v)
	return value{object.address}
}

// spell returns an expression's text, or "" if a check couldn't safely evaluate it again.
func (l *lowering) spell(e ast.Expr) string {
	hasEffects := false
	ast.Inspect(e, func(node ast.Node) bool {
		switch n := node.(type) {
		case *ast.CallExpr:
			hasEffects = hasEffects || !l.isPure(n)
		case *ast.UnaryExpr:
			hasEffects = hasEffects || n.Op == token.ARROW
		case *ast.FuncLit, *ast.CompositeLit:
			hasEffects = true
		}
		return !hasEffects
	})
	if hasEffects {
		return ""
	}
	return types.ExprString(e)
}

// ---- Reads ----

// sequence returns the address and the length of what's indexed or sliced.
func (l *lowering) sequence(e ast.Expr) (address, length Operand) {
	return l.asSequence(l.expression(e), l.TypeOf(e))
}

func (l *lowering) asSequence(v value, t types.Type) (address, length Operand) {
	if array := layout.Array(t); array != nil {
		return l.unknownPart(KindAddress), number(int(array.Len()))
	}
	if layout.Element(t) == nil {
		return l.unknownPart(KindAddress), l.unknownPart(KindLength)
	}
	return v[0], v[1]
}

func (l *lowering) integer(e ast.Expr) Operand {
	if v := l.expression(e); layout.NumberKind(l.TypeOf(e)) != "" {
		return v[0]
	}
	return l.unknownPart(KindInt)
}

// read returns the length of the piece that's read. If to is nil, that's all the rest.
func (l *lowering) read(e ast.Expr, length, from, to Operand) Operand {
	piece := l.slot(KindLength, "")
	l.emit(StepRead{Site: l.site(e), Into: slotOf(piece), Length: length, From: from, To: to, Sizes: l.sizesIn(e)})
	return piece
}

// sizesIn returns the slots of the lengths that a read or a call names, also by a variable that
// always holds one.
func (l *lowering) sizesIn(e ast.Expr) (slots []int) {
	ast.Inspect(e, func(node ast.Node) bool {
		var size value
		if name, is := node.(*ast.Ident); is && l.isSize(l.usage.FixedValue(l.Uses[name])) {
			size = l.variables[l.Uses[name]].parts
		} else if call, is := node.(*ast.CallExpr); is && l.isSize(call) {
			size = l.early[call]
		}
		for _, part := range size {
			if slot, is := part.(OperandSlot); is && slot.Value >= l.firstLocal {
				slots = append(slots, slot.Value)
			}
		}
		_, isLiteral := node.(*ast.FuncLit)
		return !isLiteral
	})
	return slots
}

// isSize reports whether e is a call of len or copy, or the least of those and some constants.
func (l *lowering) isSize(e ast.Expr) bool {
	call, is := ast.Unparen(e).(*ast.CallExpr)
	if !is {
		return false
	}
	mayBeNegative := func(argument ast.Expr) bool {
		known := l.Types[argument].Value
		return !l.isSize(argument) && (known == nil || known.Kind() != constant.Int || constant.Sign(known) < 0)
	}
	switch l.usage.Callee(call.Fun) {
	case types.Universe.Lookup("len"), types.Universe.Lookup("copy"):
		return true
	case types.Universe.Lookup("min"):
		return !slices.ContainsFunc(call.Args, mayBeNegative)
	}
	return false
}

// advance returns the address of an element.
func (l *lowering) advance(address, index Operand, element types.Type) Operand {
	size := len(layout.Parts(element))
	if size == 0 {
		return l.unknownPart(KindAddress)
	}
	return l.plus(address, l.compute(KindAddress, OperatorMultiply, index, number(size)))
}

func (l *lowering) index(e *ast.IndexExpr) place {
	t, container := l.TypeOf(e), l.TypeOf(e.X)
	isByPosition := layout.NumberKind(l.TypeOf(e.Index)) != "" || layout.IsUnknown(l.TypeOf(e.Index))
	if layout.Element(container) == nil && !(layout.IsUnknown(container) && isByPosition) {
		l.evaluateAll(e.X, e.Index)
		return place{t: t, parts: l.unknown(t)}
	}

	address, length := l.sequence(e.X)
	at := l.integer(e.Index)
	if layout.MayBeBytes(container) {
		l.atEitherTime(e, value{length, at}, func(v value) { l.read(e, v[0], v[1], l.plus(v[1], number(1))) })
	}
	return place{t: t, text: l.spell(e), address: l.advance(address, at, t), field: layout.ElementField}
}

func (l *lowering) slice(e *ast.SliceExpr) value {
	l.evaluateEarly(e.X, e.Low)
	low := l.boundBefore(e, e.Low, e.High, e.Max)
	l.evaluateEarly(e.X, e.Low, e.High)
	high := l.boundBefore(e, e.High, e.Max)
	l.evaluateEarly(e.X, e.Low, e.High, e.Max)

	address, length := l.sequence(e.X)
	from, to, end := number(0), Operand(nil), length
	if e.Low != nil {
		from = l.bound(e.Low, low)
	}
	if e.High != nil {
		end = l.bound(e.High, high)
		to = end
	}

	address = l.advance(address, from, layout.Element(l.TypeOf(e.X)))
	if !layout.MayBeBytes(l.TypeOf(e.X)) {
		if e.Max != nil { // It may have reads of its own.
			l.integer(e.Max)
		}
		return value{address, l.compute(KindLength, OperatorSubtract, end, from)}
	}
	piece := l.read(e, length, from, to)
	if e.Max != nil {
		l.read(e, length, end, l.integer(e.Max))
	}
	return value{address, piece}
}

// boundBefore takes a slice's bound before the calls in its later ones, as Go's compiler does unless
// it's a plain name. It returns nil if they can't change it.
func (l *lowering) boundBefore(slice, bound ast.Expr, later ...ast.Expr) (sooner Operand) {
	hasEffects := func(e ast.Expr) bool { return e != nil && l.spell(e) == "" }
	if bound != nil && slices.ContainsFunc(later, hasEffects) && l.preview(slice, func() { sooner = l.integer(bound) }) {
		return sooner
	}
	return nil
}

// bound gives what a slice's bound is now, or else what it was sooner.
func (l *lowering) bound(e ast.Expr, sooner Operand) Operand {
	now := l.integer(e)
	if slot, isSlot := now.(OperandSlot); isSlot && sooner != nil {
		l.emit(StepMayAssign{Into: slot.Value, From: sooner})
	}
	return now
}

// ---- Expressions ----

func (l *lowering) expression(e ast.Expr) value {
	e = ast.Unparen(e)
	if v, isDone := l.early[e]; isDone {
		return v
	}
	t := l.TypeOf(e)
	if known := l.Types[e].Value; known != nil {
		return l.constant(known, t)
	}

	if l.Types[e].IsType() {
		return l.unknown(t)
	}

	v := l.evaluate(e, t)
	if len(v) != len(layout.Parts(t)) {
		return l.unknown(t)
	}
	return v
}

// evaluate may return nil for a value that isn't known.
func (l *lowering) evaluate(e ast.Expr, t types.Type) value {
	switch e := e.(type) {
	case *ast.SliceExpr:
		return l.slice(e)
	case *ast.BinaryExpr:
		if operators[e.Op] == "" {
			return l.truth(e)
		}
		return l.operate(t, e.Op, l.expression(e.X), l.expression(e.Y))
	case *ast.UnaryExpr:
		return l.unary(e, t)
	case *ast.CallExpr:
		if l.Types[e.Fun].IsType() {
			return l.conversion(e, l.TypeOf(e.Fun))
		}
		return l.call(e, t)
	case *ast.CompositeLit:
		return l.literal(e, t)
	case *ast.TypeAssertExpr:
		l.expression(e.X)
	case *ast.FuncLit:
		if index, isNamed := l.usage.Literal(e); !isNamed {
			l.bindCaptures(index)
		}
	case *ast.Ident, *ast.SelectorExpr, *ast.IndexExpr, *ast.StarExpr:
		return l.load(l.place(e))
	}
	return nil
}

func (l *lowering) literal(e *ast.CompositeLit, t types.Type) value {
	if pointee := layout.Pointee(t); pointee != nil { // Go lets an element leave out its &T.
		return l.newObject(pointee, l.contents(e, pointee))
	}
	return l.contents(e, t)
}

func (l *lowering) contents(e *ast.CompositeLit, t types.Type) value {
	record, isStruct := layout.Core(t).(*types.Struct)
	v, next, size := zero(t), 0, 0
	for _, element := range e.Elts {
		if pair, is := element.(*ast.KeyValueExpr); is {
			element, next = pair.Value, l.keyPosition(pair.Key, record)
		}
		if isStruct && !layout.IsGeneric(t) {
			copy(v[layout.Offset(record, next):], l.expressionAs(element, record.Field(next).Type()))
		} else {
			l.scope(func() { l.escape(l.expression(element)) })
		}
		next++
		size = max(size, next)
	}
	if _, isSlice := layout.Core(t).(*types.Slice); !isSlice {
		return v
	}
	if l.HasUnknownKey(e) {
		return value{l.allocate(), l.unknownPart(KindLength)}
	}
	return value{l.allocate(), number(size)}
}

// keyPosition says which field or element a literal's key names. A map's keys have no position.
func (l *lowering) keyPosition(key ast.Expr, record *types.Struct) int {
	for i := 0; record != nil && i < record.NumFields(); i++ {
		if record.Field(i).Name() == key.(*ast.Ident).Name {
			return i
		}
	}
	if v := l.expression(key); len(v) == 1 {
		position, _ := v[0].(OperandConstant)
		return position.Value
	}
	return 0
}

// evaluateEarly does the calls, slicing and logic in a statement before the rest, as Go's compiler
// does. So in `r.buf[r.next()]`, r.buf is what the call has left there.
func (l *lowering) evaluateEarly(list ...ast.Expr) {
	var reads []ast.Expr // These are left for later.
	visit := func(node ast.Node) bool {
		isEarly := false
		switch n := node.(type) {
		case *ast.FuncLit:
			return false
		case *ast.CallExpr:
			isEarly = !l.Types[n.Fun].IsType() || l.isConversionFromString(n)
			if l.isConversionToArray(n) {
				reads = append(reads, n)
			}
		case *ast.IndexExpr:
			if layout.MayBeBytes(l.TypeOf(n.X)) {
				reads = append(reads, n)
			}
		case *ast.SliceExpr:
			isEarly = true
		case *ast.BinaryExpr:
			isEarly = n.Op == token.LAND || n.Op == token.LOR
		case *ast.UnaryExpr:
			isEarly = n.Op == token.ARROW
		}
		if !isEarly {
			return true
		}
		e := node.(ast.Expr)
		if _, isDone := l.early[e]; !isDone && len(reads) > 0 && l.hasGivenCall(e) {
			reads = l.previewBefore(e, reads)
		}
		l.early[e] = l.expression(e)
		return false
	}
	for _, each := range list {
		if each != nil {
			ast.Inspect(each, visit)
		}
	}
}

func (l *lowering) isConversionFromString(e *ast.CallExpr) bool {
	_, isToSlice := layout.Core(l.TypeOf(e.Fun)).(*types.Slice)
	return isToSlice && layout.IsString(l.TypeOf(e.Args[0]))
}

// Only a call that's followed can make a read seem safer than it was.
func (l *lowering) hasGivenCall(e ast.Expr) bool {
	for node := range ast.Preorder(e) {
		if call, is := node.(*ast.CallExpr); is {
			if _, isGiven := l.usage.IndexOf[l.usage.Callee(call.Fun)]; isGiven {
				return true
			}
		}
	}
	return false
}

// previewBefore notes the operands of the reads that stand before a call, and returns the other reads.
// Go may make those before the call after all, as it does in a map's literal.
func (l *lowering) previewBefore(call ast.Expr, reads []ast.Expr) (others []ast.Expr) {
	for _, read := range reads {
		if read.End() > call.Pos() {
			others = append(others, read)
		} else if !l.preview(read, func() { l.place(read) }) {
			delete(l.sooner, read)
		}
	}
	return others
}

// preview lowers operands of e ahead of their turn, and makes none of their reads. If no call could
// change them, it takes its steps back and returns false.
func (l *lowering) preview(e ast.Expr, lower func()) bool {
	start := len(l.steps)
	l.previewed = e
	lower()
	l.previewed = nil
	hasLoad := slices.ContainsFunc(l.steps[start:], func(step Step) bool { _, is := step.(StepLoad); return is })
	if !hasLoad {
		l.steps = l.steps[:start]
	}
	return hasLoad
}

// atEitherTime makes a read with the operands that it has now, or with those that were noted sooner.
func (l *lowering) atEitherTime(e ast.Expr, operands value, read func(value)) {
	if l.previewed != nil {
		if l.previewed == e {
			l.sooner[e] = append(l.sooner[e], operands)
		}
		return
	}
	for _, sooner := range l.sooner[e] {
		operands = l.snapshot(operands)
		either := func(ifTrue, ifFalse int) { l.emit(StepFork{ifTrue}); l.emit(StepJump{ifFalse}) }
		l.choose(either, func() {}, func() {
			for i, operand := range operands {
				if _, isSlot := operand.(OperandSlot); isSlot {
					l.assign(operands[i:i+1], sooner[i:i+1])
				}
			}
		})
	}
	read(operands)
}

func (l *lowering) evaluateAll(list ...ast.Expr) (values []value) {
	l.evaluateEarly(list...)
	for _, each := range list {
		v := l.expression(each)
		l.escape(v)
		values = append(values, v)
	}
	return values
}

func (l *lowering) unary(e *ast.UnaryExpr, t types.Type) value {
	if e.Op == token.NOT {
		return l.truth(e)
	}
	if e.Op == token.AND {
		return l.addressOf(e.X)
	}
	operand := l.expression(e.X)
	if e.Op == token.ARROW { // Another goroutine may have changed anything.
		l.emit(StepForget{})
	}
	if e.Op == token.ADD || e.Op == token.SUB {
		return l.operate(t, e.Op, value{number(0)}, operand)
	}
	return nil
}

func (l *lowering) constant(known constant.Value, t types.Type) value {
	if layout.IsString(t) && known.Kind() == constant.String {
		return value{l.unknownPart(KindAddress), number(len(constant.StringVal(known)))}
	}
	if known.Kind() == constant.Bool && constant.BoolVal(known) {
		return value{number(1)}
	}
	if known.Kind() == constant.Bool {
		return value{number(0)}
	}
	if n, fits := constant.Int64Val(constant.ToInt(known)); fits && layout.NumberKind(t) != "" {
		return value{number(int(n))}
	}
	return l.unknown(t)
}

var operators = map[token.Token]Operator{
	token.ADD: OperatorAdd, token.SUB: OperatorSubtract, token.MUL: OperatorMultiply,
	token.QUO: OperatorDivide, token.REM: OperatorRemainder,
	token.AND: OperatorBitAnd, token.OR: OperatorBitOr, token.XOR: OperatorBitXor,
	token.AND_NOT: OperatorBitClear, token.SHL: OperatorShiftLeft, token.SHR: OperatorShiftRight,
}

func (l *lowering) operate(t types.Type, operator token.Token, left, right value) value {
	if kind := layout.NumberKind(t); kind != "" && len(left) == 1 && len(right) == 1 {
		return value{l.compute(Kind(kind), operators[operator], left[0], right[0])}
	}
	if layout.IsString(t) && len(left) == 2 && len(right) == 2 {
		return value{l.unknownPart(KindAddress), l.compute(KindLength, OperatorAdd, left[1], right[1])}
	}
	return l.unknown(t)
}

func (l *lowering) expressionAs(e ast.Expr, t types.Type) value {
	if l.Types[e].IsNil() {
		return zero(t)
	}
	return l.convert(l.expression(e), l.TypeOf(e), t)
}

// convert does what assigning a value to a variable of another type does.
func (l *lowering) convert(v value, from, to types.Type) value {
	if layout.IsInterface(to) && !layout.IsInterface(from) && !layout.IsUnknown(from) {
		l.escape(v)
		return value{number(1)}
	}
	isAlike := slices.EqualFunc(layout.Parts(from), layout.Parts(to), layout.Part.IsLike)
	if isAlike && layout.IsInterface(from) == layout.IsInterface(to) {
		return v
	}
	l.escape(v)
	return l.unknown(to)
}

func (l *lowering) conversion(e *ast.CallExpr, to types.Type) value {
	operand, from := e.Args[0], l.TypeOf(e.Args[0])
	switch {
	case layout.NumberKind(from) != "" && layout.NumberKind(to) != "":
		kind := Kind(layout.NumberKind(to))
		return value{l.compute(kind, OperatorConvert, l.integer(operand), number(0))}
	case l.isConversionToArray(e):
		_, length := l.sequence(operand)
		size := number(int(layout.LongestArray(to).Len()))
		l.atEitherTime(e, value{length}, func(v value) { l.read(e, v[0], number(0), size) })
		return nil
	case mayCopy(from, to) && !layout.IsInterface(to) && !l.Types[operand].IsNil():
		// This makes a copy, whose length is only the same if it has bytes and not runes.
		if _, length := l.sequence(operand); layout.IsBytes(from) && layout.IsBytes(to) {
			return value{l.unknownPart(KindAddress), length}
		}
		return nil
	}
	return l.expressionAs(operand, to)
}

func (l *lowering) isConversionToArray(e *ast.CallExpr) bool {
	if !l.Types[e.Fun].IsType() || layout.LongestArray(l.TypeOf(e.Fun)) == nil {
		return false
	}
	from := l.writtenType(e.Args[0])
	return layout.Array(from) == nil && layout.MayBeBytes(from) && !types.Identical(from, l.TypeOf(e.Fun))
}

// writtenType knows a conversion's type even if its operand has none, as in unsafe.Pointer(C.buffer).
func (l *lowering) writtenType(e ast.Expr) types.Type {
	if call, is := ast.Unparen(e).(*ast.CallExpr); is && l.Types[call.Fun].IsType() {
		return l.TypeOf(call.Fun)
	}
	return l.TypeOf(e)
}

// mayCopy reports whether a conversion may be between a string and something else.
func mayCopy(from, to types.Type) bool {
	return layout.IsString(from) != layout.IsString(to) || layout.IsStringOrSlice(from) || layout.IsStringOrSlice(to)
}

// ---- Calls ----

func (l *lowering) isPure(e *ast.CallExpr) bool {
	callee := l.usage.Callee(e.Fun)
	width, isWrite := standard.Width(callee)
	return l.Types[e.Fun].IsType() || callee == types.Universe.Lookup("len") || width > 0 && !isWrite
}

func (l *lowering) call(e *ast.CallExpr, t types.Type) value {
	l.evaluateEarly(operandsOf(e)...)
	callee := l.usage.Callee(e.Fun)
	if index, isGiven := l.usage.IndexOf[callee]; isGiven && !l.isMethodExpression(e.Fun) {
		return l.givenCall(index, e, t)
	}
	if _, isTuple := l.TypeOf(firstArgument(e)).(*types.Tuple); isTuple {
		return l.unknownCall(e, t)
	}
	if builtin, is := callee.(*types.Builtin); is {
		return l.builtin(builtin.Name(), e, t)
	}
	width, _ := standard.Width(callee)
	if _, is := callee.(*types.Func); is && (standard.IsLibrary(callee) || width > 0) && !l.isMethodExpression(e.Fun) {
		return l.libraryCall(callee, e, t)
	}
	return l.unknownCall(e, t)
}

func operandsOf(e *ast.CallExpr) []ast.Expr { return append([]ast.Expr{e.Fun}, e.Args...) }

func firstArgument(e *ast.CallExpr) ast.Expr {
	if len(e.Args) == 0 {
		return nil
	}
	return e.Args[0]
}

// selection returns nil unless e selects a field or a method.
func (l *lowering) selection(e ast.Expr) *types.Selection {
	selector, _ := ast.Unparen(e).(*ast.SelectorExpr)
	return l.Selections[selector]
}

func (l *lowering) isMethodExpression(e ast.Expr) bool {
	return l.selection(e) != nil && l.selection(e).Kind() == types.MethodExpr
}

func (l *lowering) unknownCall(e *ast.CallExpr, t types.Type) value {
	l.unfollowed(e)
	l.emit(StepForget{})
	return l.unknown(t)
}

// unfollowed lowers the operands of a call that isn't followed, and hands them over.
func (l *lowering) unfollowed(e *ast.CallExpr) {
	arguments := l.evaluateAll(operandsOf(e)...)[1:]
	if size := l.possibleRead(e); size != nil {
		_, length := l.asSequence(arguments[0], l.TypeOf(e.Args[0]))
		l.read(e, length, number(0), size)
	}
	l.handOverCall(e, arguments)
}

// possibleRead returns how far a call reads into its first argument, if it's a byte order's or a
// conversion to an array, but a package that wasn't given hides that. Otherwise it returns nil.
func (l *lowering) possibleRead(e *ast.CallExpr) Operand {
	if t := l.TypeOf(firstArgument(e)); len(e.Args) == 0 || !layout.MayBeBytes(t) || layout.IsString(t) {
		return nil
	}
	function := ast.Unparen(e.Fun)
	if pointer, is := function.(*ast.StarExpr); is {
		function = ast.Unparen(pointer.X)
	}
	if array, is := function.(*ast.ArrayType); is && array.Len != nil {
		return l.unknownPart(KindLength)
	}
	if method, is := function.(*ast.SelectorExpr); is && l.usage.IsOnUnknownValue(method) {
		if width := standard.WidthByName(method.Sel.Name, len(e.Args)); width > 0 {
			return number(width)
		}
	}
	return nil
}

// givenCall lowers a call of one of the program's own functions.
func (l *lowering) givenCall(index int, e *ast.CallExpr, t types.Type) value {
	function := l.usage.Functions[index]
	if !function.IsReached {
		panic("a function that's called has been reached")
	}
	var arguments value
	for _, variable := range function.Captures {
		if home := l.variables[variable]; home.address != nil {
			arguments = append(arguments, l.pointerTo(home))
		} else {
			arguments = append(arguments, home.parts...)
		}
	}
	if receiver := function.Signature.Recv(); receiver != nil {
		arguments = append(arguments, l.receiver(ast.Unparen(e.Fun).(*ast.SelectorExpr), receiver.Type())...)
	}
	arguments = append(arguments, l.arguments(e, function.Signature)...)

	var declared types.Type = function.Signature.Results()
	if function.Signature.Results().Len() == 1 {
		declared = function.Signature.Results().At(0).Type()
	}
	results := l.slotsFor(declared, "")
	call := StepCall{Site: l.site(e), Function: index, Arguments: arguments, Results: slotsOf(results), Sizes: l.sizesIn(e)}
	for _, argument := range arguments {
		text := ""
		if slot, is := argument.(OperandSlot); is {
			text = l.slots[slot.Value].Text
		}
		call.Texts = append(call.Texts, text)
	}
	for _, variable := range function.Captures {
		if isHidden(variable, l.names.Innermost(e.Pos()), e.Pos()) {
			call.Hidden = append(call.Hidden, variable.Name())
		}
	}
	l.emit(call)
	return l.convert(results, declared, t)
}

func (l *lowering) receiver(method *ast.SelectorExpr, wanted types.Type) value {
	path := l.Selections[method].Index()
	p := l.fields(l.place(method.X), path[:len(path)-1])
	wantsPointer, isPointer := layout.Pointee(wanted) != nil, layout.Pointee(p.t) != nil
	if wantsPointer && !isPointer {
		return value{l.pointerTo(p)}
	}
	if isPointer && !wantsPointer {
		p = l.follow(p)
	}
	return l.convert(l.load(p), p.t, wanted)
}

func (l *lowering) arguments(e *ast.CallExpr, signature *types.Signature) value {
	var wanted []types.Type
	for i := range signature.Params().Len() {
		wanted = append(wanted, signature.Params().At(i).Type())
	}
	if !signature.Variadic() || e.Ellipsis.IsValid() {
		return slices.Concat(l.valuesAs(e.Args, wanted)...)
	}

	count, fixed := len(e.Args), len(wanted)-1
	if tuple, is := l.TypeOf(firstArgument(e)).(*types.Tuple); is {
		count = tuple.Len()
	}
	extra := number(count - fixed)
	if count == 1 && layout.IsUnknown(l.TypeOf(e.Args[0])) { // It may be a call that has several results.
		count, extra = max(fixed, 1), l.unknownPart(KindLength)
	}
	wanted = append(wanted[:fixed], slices.Repeat([]types.Type{layout.Element(wanted[fixed])}, count-fixed)...)
	values := l.valuesAs(e.Args, wanted)
	l.escape(slices.Concat(values[fixed:]...))
	return append(slices.Concat(values[:fixed]...), l.unknownPart(KindAddress), extra)
}

func (l *lowering) builtin(name string, e *ast.CallExpr, t types.Type) value {
	var first types.Type
	if len(e.Args) > 0 {
		first = l.TypeOf(e.Args[0])
	}
	length := func(argument int) Operand {
		_, length := l.sequence(e.Args[argument])
		return length
	}

	switch {
	case name == "len":
		return l.snapshot(value{length(0)})
	case name == "cap" && layout.Element(first) != nil:
		capacity := l.unknownPart(KindLength)
		l.assumeOrdered(length(0), capacity)
		return value{capacity}
	case name == "new" && l.Types[e.Args[0]].IsType():
		return l.newObject(first, zero(first))
	case name == "make" && layout.Element(t) != nil:
		size := l.integer(e.Args[1])
		l.evaluateAll(e.Args[2:]...)
		l.assumeOrdered(number(0), size, l.unknownPart(KindLength))
		return value{l.allocate(), l.compute(KindLength, OperatorConvert, size, number(0))}
	case name == "append" && layout.Element(t) != nil:
		before, added := length(0), number(len(e.Args)-1)
		if e.Ellipsis.IsValid() {
			added = length(1)
		} else {
			l.evaluateAll(e.Args[1:]...)
		}
		l.overwrite("", layout.ElementContents(layout.Element(t)))
		return value{l.unknownPart(KindAddress), l.compute(KindLength, OperatorAdd, before, added)}
	case name == "copy" && layout.Element(first) != nil:
		count := l.extreme(name, KindInt, length(0), length(1))
		l.overwrite("", layout.ElementContents(layout.Element(first)))
		return value{count}
	case (name == "min" || name == "max") && layout.NumberKind(t) != "":
		best := l.integer(e.Args[0])
		for _, next := range e.Args[1:] {
			best = l.extreme(name, Kind(layout.NumberKind(t)), best, l.integer(next))
		}
		return l.snapshot(value{best})
	}

	l.evaluateAll(e.Args...)
	if name == "panic" {
		l.emit(StepStop{})
	} else if name == "clear" || name == "copy" || name == "append" {
		l.emit(StepForget{})
	}
	return nil
}

// extreme gives what min, max or copy returns.
func (l *lowering) extreme(builtin string, kind Kind, a, b Operand) Operand {
	result := l.slot(kind, "")
	l.emit(StepChoose{Into: slotOf(result), IsMax: builtin == "max", Left: a, Right: b, IsWritten: builtin != "copy"})
	return result
}

func (l *lowering) libraryCall(callee types.Object, e *ast.CallExpr, t types.Type) value {
	inputs := e.Args
	if l.selection(e.Fun) != nil {
		inputs = append([]ast.Expr{ast.Unparen(e.Fun).(*ast.SelectorExpr).X}, inputs...)
	}
	if width, isWrite := standard.Width(callee); width > 0 {
		l.expression(inputs[0])
		return l.byteOrderCall(e, t, width, isWrite, l.TypeOf(inputs[0]))
	}

	var lengths []Operand
	var values []value
	isInert, writesBytes := true, false
	var replaced *place
	if l.replacesReceiver(e.Fun) {
		receiver := l.place(inputs[0])
		l.escape(l.load(receiver))
		replaced, inputs, writesBytes = &receiver, inputs[1:], layout.IsBytes(receiver.t)
	}
	for _, input := range inputs {
		isInert = isInert && standard.IsInert(l.TypeOf(input))
		if layout.IsBytes(l.TypeOf(input)) {
			address, length := l.sequence(input)
			lengths, values = append(lengths, length), append(values, value{address, length})
			l.escape(value{length})
			writesBytes = writesBytes || !layout.IsString(l.TypeOf(input))
		} else {
			values = append(values, l.evaluateAll(input)...)
		}
	}
	l.handOverCall(e, values[len(values)-len(e.Args):])
	if !isInert {
		l.emit(StepForget{})
	} else if writesBytes && !standard.LeavesBytesAlone(callee) {
		l.overwriteBytes()
	}
	if replaced != nil {
		l.store(*replaced, l.unknown(replaced.t))
	}

	results := l.unknown(t)
	l.promise(standard.OutcomeOf(callee), results, lengths)
	return results
}

// replacesReceiver reports whether Go hands a library method the address of a value that's inert
// itself, as it does for m.UnmarshalJSON.
func (l *lowering) replacesReceiver(method ast.Expr) bool {
	selection := l.selection(method)
	if selection == nil || !usage.TakesAddress(selection) {
		return false
	}
	return standard.IsInert(selection.Recv()) && !standard.IsInert(types.NewPointer(selection.Recv()))
}

func (l *lowering) overwriteBytes() { l.overwrite("", layout.ElementContents(types.Typ[types.Byte])) }

// byteOrderCall lowers a call such as binary.BigEndian.Uint32(b).
func (l *lowering) byteOrderCall(e *ast.CallExpr, t types.Type, width int, isWrite bool, order types.Type) value {
	address, length := l.sequence(e.Args[0])
	l.evaluateAll(e.Args[1:]...)
	l.read(e, length, number(0), number(width))
	l.handOverCall(e, []value{{address, length}})
	if callees := l.usage.Callees(e.Fun); len(callees) > 0 { // The program's own methods may do more.
		l.emit(StepMayRun{callees})
	}
	if isWrite {
		l.overwriteBytes()
		return nil
	}
	if !standard.IsInert(order) { // The order is a variable, so the same bytes may give another number.
		address = l.unknownPart(KindAddress)
	}
	kind := Kind(layout.NumberKind(t))
	result := l.slot(kind, l.spell(e))
	from := Location{Base: address, Field: layout.ElementField, Kind: kind, ByteOrder: order.String()}
	l.emit(StepLoad{Into: slotOf(result), From: from})
	return value{result}
}

// promise takes the lengths of the call's byte slices and strings.
func (l *lowering) promise(outcome standard.Outcome, results value, lengths []Operand) {
	unless := func(none int, then func()) {
		test := func(ifTrue, ifFalse int) { l.branch(ComparisonEqual, results[0], number(none), ifTrue, ifFalse) }
		l.choose(test, func() {}, then)
	}
	switch {
	case outcome == standard.NoReturn:
		l.emit(StepStop{})
	case outcome == standard.NewError:
		l.assign(results, value{number(1)})
	case outcome == standard.ByteIndex && len(lengths) == 1:
		l.assumeOrdered(number(0), l.plus(results[0], number(1)), lengths[0])
	case outcome == standard.PieceIndex && len(lengths) == 2:
		unless(-1, func() { l.assumeOrdered(number(0), results[0], l.plus(results[0], lengths[1]), lengths[0]) })
	case outcome == standard.Contains && len(lengths) == 2:
		unless(0, func() { l.assumeOrdered(lengths[1], lengths[0]) })
	case outcome == standard.Count && len(lengths) == 1:
		l.assumeOrdered(number(0), results[0], lengths[0])
	case outcome == standard.Consumed && len(lengths) == 1:
		l.assumeOrdered(number(-11), results[1], lengths[0]) // It gives up after 11 bytes.
	}
}

// ---- Calls that aren't followed ----

func (l *lowering) handOver(functions []int, pieces, others []Operand) {
	functions = slices.DeleteFunc(slices.Clone(functions), func(index int) bool { return !l.usage.Functions[index].IsReached })
	if len(functions) > 0 {
		l.emit(StepHandOver{Functions: functions, Pieces: pieces, Others: others})
	}
}

// handOverCall says which of the program's functions a call may run, and what they get.
func (l *lowering) handOverCall(e *ast.CallExpr, arguments []value) {
	var pieces, others []Operand
	for i, argument := range arguments {
		bytes, texts := lengthsIn(argument, l.TypeOf(e.Args[i]))
		pieces, others = append(pieces, bytes...), append(others, texts...)
	}
	callees := l.usage.Callees(e.Fun)
	if _, isNamed := l.usage.IndexOf[l.usage.Callee(e.Fun)]; !isNamed {
		others = append(others, l.unseen(callees, receiverOf)...)
	}
	l.handOver(callees, pieces, others)

	for _, argument := range e.Args {
		callbacks := l.usage.Callbacks(argument)
		l.handOver(callbacks, nil, l.unseen(callbacks, parametersOf))
	}
}

// unseen gives an unknown length if any of the functions takes bytes that the call doesn't show.
func (l *lowering) unseen(functions []int, hidden func(*types.Signature) []*types.Var) []Operand {
	for _, function := range functions {
		for _, parameter := range hidden(l.usage.Functions[function].Signature) {
			if slices.ContainsFunc(layout.Parts(parameter.Type()), layout.Part.IsOfBytes) {
				return []Operand{l.unknownPart(KindLength)}
			}
		}
	}
	return nil
}

// bindCaptures hands over a closure's variables where it becomes a value, as that may be called anywhere.
func (l *lowering) bindCaptures(function int) {
	captures := l.usage.Functions[function].Captures
	var lengths []Operand
	for _, variable := range captures {
		if home := l.variables[variable]; home.address == nil { // It has to load any other.
			bytes, texts := lengthsIn(home.parts, home.t)
			lengths = slices.Concat(lengths, bytes, texts)
		}
	}
	if len(captures) > 0 {
		l.handOver([]int{function}, nil, lengths)
	}
}

// bindReceiver does the same for a method's value.
func (l *lowering) bindReceiver(method *ast.SelectorExpr, receiver value) {
	if index, isGiven := l.usage.IndexOf[l.usage.Callee(method)]; isGiven && !l.isMethodExpression(method) {
		bytes, texts := lengthsIn(receiver, l.TypeOf(method.X))
		l.handOver([]int{index}, nil, append(bytes, texts...))
	}
}

// lengthsIn returns the lengths of a value's byte slices, and those of its strings.
func lengthsIn(v value, t types.Type) (bytes, texts []Operand) {
	for i, part := range layout.Parts(t) {
		if part.IsOfBytes() && layout.IsString(part.Of) {
			texts = append(texts, v[i])
		} else if part.IsOfBytes() {
			bytes = append(bytes, v[i])
		}
	}
	return bytes, texts
}
