package lower

import (
	"cmp"
	"go/ast"
	"go/token"
	"go/types"
	"slices"
	"strings"

	"shortrec/src/golang/layout"
	"shortrec/src/golang/standard"
)

// A place is where a value is kept: at an address if it has one, or else in its scalars.
type place struct {
	t       types.Type
	text    string
	scalars value
	address Operand
	field   string
}

func (l *lowering) place(e ast.Expr) place {
	t := l.TypeOf(e)
	if !l.isVariable(e) {
		return place{t: t, scalars: l.expression(e)}
	}
	switch e := ast.Unparen(e).(type) {
	case *ast.Ident:
		if index, isFunction := l.usage.IndexOf[l.Uses[e]]; isFunction {
			l.bindCaptures(index)
		}
		return l.variable(l.ObjectOf(e), t, e.Name)
	case *ast.StarExpr:
		target := l.follow(l.place(e.X))
		target.text = l.spell(e)
		return target
	case *ast.IndexExpr:
		return l.index(e)
	case *ast.SelectorExpr:
		if selection := l.Selections[e]; selection != nil && selection.Kind() == types.FieldVal {
			return l.fields(l.place(e.X), selection.Index())
		}
		if l.Selections[e] == nil && l.Uses[e.Sel] != nil {
			return l.variable(l.Uses[e.Sel], t, l.spell(e))
		}
		l.bindReceiver(e, l.expression(e.X))
		if width, _ := standard.Width(l.usage.Callee(e)); width > 0 { // Its calls can't be followed.
			l.read(e, l.unknownScalar(KindLength), number(0), number(width))
		}
		return l.somewhere(t, "")
	}
	return place{t: t, scalars: l.expression(e)}
}

func (l *lowering) somewhere(t types.Type, field string) place {
	return place{t: t, address: l.unknownScalar(KindAddress), field: field}
}

func (l *lowering) variable(object types.Object, t types.Type, text string) place {
	if home, is := l.variables[object]; is {
		return home
	}
	if _, is := object.(*types.Var); !is {
		return place{t: t, scalars: l.unknown(t)}
	}
	if fixed := l.fixedValue(object); fixed != nil {
		return place{t: t, scalars: fixed}
	}
	if l.globals[object] == 0 {
		l.globals[object] = (len(l.globals) + 1) << 32
	}
	return place{t: t, text: text, address: number(l.globals[object])}
}

// fixedValue knows that a global such as ErrShort isn't nil, and how long a table or a marker is.
func (l *lowering) fixedValue(global types.Object) value {
	t, start := global.Type(), l.usage.FixedValue(global)
	call, _ := start.(*ast.CallExpr)
	isNewError := call != nil && standard.OutcomeOf(l.usage.Callee(call.Fun)) == standard.NewError
	if layout.IsInterface(t) && (isNewError || standard.IsErrorValue(global) && !l.usage.Assigned[global]) {
		return value{number(1)}
	}
	if _, isSlice := layout.Core(t).(*types.Slice); !isSlice || !layout.IsBytes(t) {
		return nil
	}
	if literal, is := start.(*ast.CompositeLit); is && !slices.ContainsFunc(literal.Elts, l.isVariable) {
		return value{l.unknownScalar(KindAddress), number(len(literal.Elts))}
	}
	if call != nil && l.Types[call.Fun].IsType() && !l.isVariable(call.Args[0]) {
		return l.conversion(call, t)
	}
	return nil
}

func (l *lowering) isVariable(e ast.Expr) bool { return l.Types[e].Value == nil }

// follow returns what the pointer in a place points to.
func (l *lowering) follow(pointer place) place {
	if layout.Pointee(pointer.t) == nil {
		return l.somewhere(nil, "")
	}
	return place{t: layout.Pointee(pointer.t), address: l.snapshot(l.load(pointer))[0]}
}

// fields selects each field in turn, through pointers where it has to.
func (l *lowering) fields(p place, path []int) place {
	for _, index := range path {
		text := selectable(p)
		if layout.Pointee(p.t) != nil {
			p = l.follow(p)
		}
		record := layout.Core(p.t).(*types.Struct)
		field, offset := record.Field(index), layout.Offset(record, index)
		switch {
		case layout.IsGeneric(p.t):
			p = l.somewhere(field.Type(), field.Name())
		case p.address != nil:
			p = place{t: field.Type(), address: l.plus(p.address, number(offset)), field: field.Name()}
		default:
			p = place{t: field.Type(), scalars: p.scalars[offset:][:layout.Count(field.Type())]}
		}
		if text != "" {
			p.text = text + "." + field.Name()
		}
	}
	return p
}

// selectable returns a place's text as it goes before a field's name. Go follows one pointer by itself.
func selectable(p place) string {
	target, isFollowed := strings.CutPrefix(p.text, "*")
	if isFollowed && (layout.Pointee(p.t) != nil || strings.ContainsAny(target[:1], "*&")) {
		return "(" + p.text + ")"
	}
	return target
}

func (p place) location(offset int, scalar layout.Scalar) Location {
	return Location{Base: p.address, Offset: offset, Field: cmp.Or(scalar.Field, p.field), Kind: Kind(scalar.Kind)}
}

func (l *lowering) load(from place) value {
	if from.address == nil {
		return from.scalars
	}
	v := l.slotsFor(from.t, from.text)
	for i, scalar := range layout.Scalars(from.t) {
		l.emit(StepLoad{Into: slotOf(v[i]), From: from.location(i, scalar)})
	}
	return v
}

// initialize stores in a place that's new, so that nothing else can lead to it yet.
func (l *lowering) initialize(to place, v value) {
	if to.address == nil {
		l.assign(to.scalars, v)
		return
	}
	for i, scalar := range layout.Scalars(to.t) {
		l.emit(StepStore{Into: to.location(i, scalar), From: v[i]})
	}
}

func (l *lowering) store(to place, v value) {
	// A variable that's in slots can only be seen through slices of its arrays.
	contents := layout.Contents(to.t)
	if len(contents) != len(v) && (to.address != nil || layout.HoldsArray(to.t)) {
		l.overwrite(to.field, contents)
	}
	l.initialize(to, v)
}

// overwrite stores unknown values at an unknown address.
func (l *lowering) overwrite(field string, contents []layout.Scalar) {
	for _, scalar := range contents {
		if scalar.Kind == "" {
			l.emit(StepForget{})
		} else {
			l.emit(StepStore{Into: l.somewhere(nil, field).location(0, scalar), From: l.unknownScalar(Kind(scalar.Kind))})
		}
	}
}

func (l *lowering) addressOf(e ast.Expr) value {
	if literal, is := ast.Unparen(e).(*ast.CompositeLit); is {
		return l.newObject(l.TypeOf(e), l.expression(literal))
	}
	return value{l.pointerTo(l.place(e))}
}

func (l *lowering) pointerTo(target place) Operand {
	if target.address == nil {
		return l.unknownScalar(KindAddress)
	}
	text := ""
	if target.text != "" {
		text = "&" + target.text
	}
	pointer := value{l.slot(KindAddress, text)}
	l.assign(pointer, value{target.address})
	return pointer[0]
}

func (l *lowering) newObject(t types.Type, v value) value {
	object := place{t: t, address: l.allocate()}
	l.initialize(object, v)
	return value{object.address}
}

// spell returns an expression's text, or "" if a check couldn't safely evaluate it again.
func (l *lowering) spell(e ast.Expr) string {
	if l.hasEffects(e) {
		return ""
	}
	return types.ExprString(e)
}

// hasEffects reports whether evaluating e, which may be nil, may change something or make something new.
func (l *lowering) hasEffects(e ast.Expr) (has bool) {
	if e == nil {
		return false
	}
	ast.Inspect(e, func(node ast.Node) bool {
		switch n := node.(type) {
		case *ast.CallExpr:
			has = has || !l.isPure(n)
		case *ast.UnaryExpr:
			has = has || n.Op == token.ARROW
		case *ast.FuncLit, *ast.CompositeLit:
			has = true
		}
		return !has
	})
	return has
}

func (l *lowering) isPure(e *ast.CallExpr) bool {
	callee := l.usage.Callee(e.Fun)
	width, isWrite := standard.Width(callee)
	return l.Types[e.Fun].IsType() || callee == types.Universe.Lookup("len") || width > 0 && !isWrite
}
