package usage

import (
	"go/ast"
	"go/types"
	"slices"

	"shortrec/src/golang/layout"
	"shortrec/src/golang/standard"
)

// Outside code, which is the library or a package that's trusted or missing, may call the methods of
// what it's handed, and of what it finds in there. json.Unmarshal does so for each field's UnmarshalJSON.

// A handed type is one that outside code may get a value of.
type handed struct {
	t types.Type

	// That code may call any exported method, and not just those that its interfaces have.
	callsAny bool
}

var anything = types.Universe.Lookup("any").Type()

// visitArguments hands them out, unless the call can only be of code that's followed.
func (t *tracer) visitArguments(call *ast.CallExpr) {
	callee := t.Callee(call.Fun)
	_, isFollowed := t.IndexOf[callee]
	_, isLiteral := ast.Unparen(call.Fun).(*ast.FuncLit)
	_, isBuiltIn := callee.(*types.Builtin)
	if isFollowed || isLiteral || t.source.Types[call.Fun].IsType() || isBuiltIn && callee.Name() != "panic" {
		return
	}

	signature, _ := layout.Core(t.source.TypeOf(call.Fun)).(*types.Signature)
	for i, argument := range call.Args {
		own := t.source.TypeOf(argument)
		if signature != nil && len(call.Args) == signature.Params().Len() && !t.isOutside(callee) {
			if named := namedIn(signature.Params().At(i).Type()); named != nil && !t.isOutside(named.Obj()) {
				continue // The library can't have a function that takes this type.
			}
		}
		t.exposeMethods(t.calledBack(own))
		t.handOut(handed{own, signature == nil || standard.CallsAnyMethod(callee)})
	}
}

// visitStore hands out what's put in a value from a package that wasn't given.
func (t *tracer) visitStore(target ast.Expr, sources ...ast.Expr) {
	if name, is := target.(*ast.Ident); is && name.Name == "_" || layout.Core(t.source.TypeOf(target)) != types.Typ[types.Invalid] {
		return
	}
	for _, source := range sources {
		if pair, is := source.(*ast.KeyValueExpr); is {
			source = pair.Value
		}
		t.handOut(handed{t.source.TypeOf(source), true})
	}
}

func (t *tracer) visitOutsideName(name types.Object, isCalled bool) {
	if !t.isOutside(name) {
		return
	}
	if standard.CallsAnyMethod(name) && (!isCalled || name.Pkg().Path() == "reflect") {
		t.handOut(handed{anything, true}) // The value isn't an argument here.
	}
	variable, is := name.(*types.Var)
	if is && !variable.IsField() && (t.Assigned[name] || t.Addressed[name] || !layout.IsInterface(name.Type())) {
		t.handOut(handed{t: name.Type()})
	}
}

func (t *tracer) isOutside(name types.Object) bool {
	return name != nil && name.Pkg() != nil && (standard.IsLibrary(name) || t.source.IsTrusted(name.Pkg()))
}

// namedIn returns the named type that this one is or points to, or nil.
func namedIn(own types.Type) *types.Named {
	if pointer, is := types.Unalias(own).(*types.Pointer); is {
		own = pointer.Elem()
	}
	named, _ := types.Unalias(own).(*types.Named)
	return named
}

// noteInUse takes a type that the reached code has a value of, which may then be in an interface.
func (t *tracer) noteInUse(own types.Type) {
	own = types.Unalias(own)
	if own == nil || t.isInUse[own] {
		return
	}
	t.isInUse[own] = true
	named, isNamed := own.(*types.Named)
	_, isStruct := own.(*types.Struct)
	switch {
	case types.IsInterface(own):
	case isNamed && t.isOutside(named.Obj()): // What's stored in its fields is there for its methods.
		for _, inner := range typesIn(own, false) {
			t.handOut(handed{t: inner})
		}
	case isNamed || isStruct:
		t.inUse = append(t.inUse, own)
		for _, holder := range t.holders {
			t.handOutIfHeld(own, holder)
		}
	}
	for _, inner := range typesIn(own, !isNamed || !t.isOutside(named.Obj())) {
		t.noteInUse(inner)
	}

	// Generic code can make a value of any type that it's given.
	if signature, is := own.(*types.Signature); is {
		t.noteInUse(signature.Params())
	}
	for i := 0; isNamed && i < named.TypeArgs().Len(); i++ {
		t.noteInUse(named.TypeArgs().At(i))
	}
}

func (t *tracer) handOut(value handed) {
	value.t = types.Unalias(value.t)
	if value.t == nil || t.isHanded[value] {
		return
	}
	t.isHanded[value] = true
	if types.IsInterface(value.t) { // So is a type parameter.
		t.holders = append(t.holders, value)
		for _, own := range t.inUse {
			t.handOutIfHeld(own, value)
		}
		return
	}

	methods := types.NewMethodSet(types.NewPointer(value.t))
	for i := range methods.Len() {
		method := methods.At(i).Obj().(*types.Func)
		if method.Exported() && (value.callsAny || t.isKnownOutside(method.Name(), methods)) {
			found := t.behind(value.t, method)
			t.exposeMethods(found)
			if len(found) > 0 {
				t.handOut(handed{method.Signature().Results(), value.callsAny})
			}
		}
	}
	for _, inner := range typesIn(value.t, false) {
		t.handOut(handed{inner, value.callsAny})
	}
}

func (t *tracer) handOutIfHeld(own types.Type, holder handed) {
	if t.embedsUnknown || mayImplement(own, holder.t) {
		t.handOut(handed{own, holder.callsAny})
	}
}

// isKnownOutside reports whether outside code has an interface with this method, that a type may fit.
func (t *tracer) isKnownOutside(name string, methods *types.MethodSet) bool {
	isLacking := func(name string) bool { return methods.Lookup(nil, name) == nil }
	fits := func(names []string) bool { return !slices.ContainsFunc(names, isLacking) }
	return slices.Contains(standard.CalledBack, name) || slices.ContainsFunc(t.outsideInterfaces[name], fits)
}

// typesIn returns the types of the values that can be got from one of this type. Reflection can't
// call the methods of a private field.
func typesIn(own types.Type, withPrivate bool) (inner []types.Type) {
	switch core := own.Underlying().(type) {
	case *types.Struct:
		for i := range core.NumFields() {
			if field := core.Field(i); withPrivate || field.Exported() || field.Embedded() {
				inner = append(inner, field.Type())
			}
		}
	case *types.Tuple:
		for i := range core.Len() {
			inner = append(inner, core.At(i).Type())
		}
	case *types.Signature:
		if core.Results().Len() > 0 {
			inner = append(inner, core.Results())
		}
	case *types.Map:
		inner = append(inner, core.Key(), core.Elem())
	case interface{ Elem() types.Type }:
		inner = append(inner, core.Elem())
	}
	return inner
}
