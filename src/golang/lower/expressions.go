package lower

import (
	"go/ast"
	"go/constant"
	"go/token"
	"go/types"
	"slices"

	"shortrec/src/golang/layout"
)

func (l *lowering) expression(e ast.Expr) value {
	e = ast.Unparen(e)
	if v, isDone := l.early[e]; isDone {
		return v
	}
	t := l.TypeOf(e)
	if known := l.Types[e].Value; known != nil {
		return l.constant(known, t)
	}

	if l.Types[e].IsType() {
		return l.unknown(t)
	}

	v := l.evaluate(e, t)
	if len(v) != layout.Count(t) {
		return l.unknown(t)
	}
	return v
}

// evaluate may return nil for a value that isn't known.
func (l *lowering) evaluate(e ast.Expr, t types.Type) value {
	switch e := e.(type) {
	case *ast.SliceExpr:
		return l.slice(e)
	case *ast.BinaryExpr:
		if operators[e.Op] == "" {
			return l.truth(e)
		}
		return l.operate(t, e.Op, l.expression(e.X), l.expression(e.Y))
	case *ast.UnaryExpr:
		return l.unary(e, t)
	case *ast.CallExpr:
		if l.Types[e.Fun].IsType() {
			return l.conversion(e, l.TypeOf(e.Fun))
		}
		return l.call(e, t)
	case *ast.CompositeLit:
		return l.literal(e, t)
	case *ast.TypeAssertExpr:
		l.expression(e.X)
	case *ast.FuncLit:
		if index, isNamed := l.usage.Literal(e); !isNamed {
			l.bindCaptures(index)
		}
	case *ast.Ident, *ast.SelectorExpr, *ast.IndexExpr, *ast.StarExpr:
		return l.load(l.place(e))
	}
	return nil
}

func (l *lowering) literal(e *ast.CompositeLit, t types.Type) value {
	if pointee := layout.Pointee(t); pointee != nil { // Go lets an element leave out its &T.
		return l.newObject(pointee, l.contents(e, pointee))
	}
	return l.contents(e, t)
}

func (l *lowering) contents(e *ast.CompositeLit, t types.Type) value {
	record, isStruct := layout.Core(t).(*types.Struct)
	v, next, size := zero(t), 0, 0
	for _, element := range e.Elts {
		if pair, is := element.(*ast.KeyValueExpr); is {
			element, next = pair.Value, l.keyPosition(pair.Key, record)
		}
		if isStruct && !layout.IsGeneric(t) {
			copy(v[layout.Offset(record, next):], l.expressionAs(element, record.Field(next).Type()))
		} else {
			l.scope(func() { l.escape(l.expression(element)) })
		}
		next++
		size = max(size, next)
	}
	if _, isSlice := layout.Core(t).(*types.Slice); !isSlice {
		return v
	}
	if l.HasUnknownKey(e) {
		return value{l.allocate(), l.unknownScalar(KindLength)}
	}
	return value{l.allocate(), number(size)}
}

// keyPosition says which field or element a literal's key names. A map's keys have no position.
func (l *lowering) keyPosition(key ast.Expr, record *types.Struct) int {
	for i := 0; record != nil && i < record.NumFields(); i++ {
		if record.Field(i).Name() == key.(*ast.Ident).Name {
			return i
		}
	}
	if v := l.expression(key); len(v) == 1 {
		position, _ := v[0].(OperandConstant)
		return position.Value
	}
	return 0
}

func (l *lowering) evaluateAll(list ...ast.Expr) (values []value) {
	l.evaluateEarly(list...)
	for _, each := range list {
		v := l.expression(each)
		l.escape(v)
		values = append(values, v)
	}
	return values
}

func (l *lowering) unary(e *ast.UnaryExpr, t types.Type) value {
	if e.Op == token.NOT {
		return l.truth(e)
	}
	if e.Op == token.AND {
		return l.addressOf(e.X)
	}
	operand := l.expression(e.X)
	if e.Op == token.ARROW { // Another goroutine may have changed anything.
		l.emit(StepForget{})
	}
	if e.Op == token.ADD || e.Op == token.SUB {
		return l.operate(t, e.Op, value{number(0)}, operand)
	}
	return nil
}

func (l *lowering) constant(known constant.Value, t types.Type) value {
	if layout.IsString(t) && known.Kind() == constant.String {
		return value{l.unknownScalar(KindAddress), number(len(constant.StringVal(known)))}
	}
	if known.Kind() == constant.Bool && constant.BoolVal(known) {
		return value{number(1)}
	}
	if known.Kind() == constant.Bool {
		return value{number(0)}
	}
	if n, fits := constant.Int64Val(constant.ToInt(known)); fits && layout.NumberKind(t) != "" {
		return value{number(int(n))}
	}
	return l.unknown(t)
}

var operators = map[token.Token]Operator{
	token.ADD: OperatorAdd, token.SUB: OperatorSubtract, token.MUL: OperatorMultiply,
	token.QUO: OperatorDivide, token.REM: OperatorRemainder,
	token.AND: OperatorBitAnd, token.OR: OperatorBitOr, token.XOR: OperatorBitXor,
	token.AND_NOT: OperatorBitClear, token.SHL: OperatorShiftLeft, token.SHR: OperatorShiftRight,
}

func (l *lowering) operate(t types.Type, operator token.Token, left, right value) value {
	if kind := layout.NumberKind(t); kind != "" && len(left) == 1 && len(right) == 1 {
		return value{l.compute(Kind(kind), operators[operator], left[0], right[0])}
	}
	if layout.IsString(t) && len(left) == 2 && len(right) == 2 {
		return value{l.unknownScalar(KindAddress), l.compute(KindLength, OperatorAdd, left[1], right[1])}
	}
	return l.unknown(t)
}

func (l *lowering) expressionAs(e ast.Expr, t types.Type) value {
	if l.Types[e].IsNil() {
		return zero(t)
	}
	return l.convert(l.expression(e), l.TypeOf(e), t)
}

// convert does what assigning a value to a variable of another type does.
func (l *lowering) convert(v value, from, to types.Type) value {
	if layout.IsInterface(to) && !layout.IsInterface(from) && !layout.IsUnknown(from) {
		l.escape(v)
		return value{number(1)}
	}
	isAlike := slices.EqualFunc(layout.Scalars(from), layout.Scalars(to), layout.Scalar.IsLike)
	if isAlike && layout.IsInterface(from) == layout.IsInterface(to) {
		return v
	}
	l.escape(v)
	return l.unknown(to)
}

func (l *lowering) conversion(e *ast.CallExpr, to types.Type) value {
	operand, from := e.Args[0], l.TypeOf(e.Args[0])
	switch {
	case layout.NumberKind(from) != "" && layout.NumberKind(to) != "":
		kind := Kind(layout.NumberKind(to))
		return value{l.compute(kind, OperatorConvert, l.integer(operand), number(0))}
	case l.isConversionToArray(e):
		_, length := l.sequence(operand)
		size := number(int(layout.LongestArray(to).Len()))
		if v := l.atEitherTime(use{e: e}, value{length}); !l.isAhead() {
			l.read(e, v[0], number(0), size)
		}
		return nil
	case mayCopy(from, to) && !layout.IsInterface(to) && !l.Types[operand].IsNil():
		// This makes a copy, whose length is only the same if it has bytes and not runes.
		if _, length := l.sequence(operand); layout.IsBytes(from) && layout.IsBytes(to) {
			return value{l.unknownScalar(KindAddress), length}
		}
		return nil
	}
	return l.expressionAs(operand, to)
}

func (l *lowering) isConversionToArray(e *ast.CallExpr) bool {
	if !l.Types[e.Fun].IsType() || layout.LongestArray(l.TypeOf(e.Fun)) == nil {
		return false
	}
	from := l.writtenType(e.Args[0])
	return layout.Array(from) == nil && layout.MayBeBytes(from) && !types.Identical(from, l.TypeOf(e.Fun))
}

// writtenType knows a conversion's type even if its operand has none, as in unsafe.Pointer(C.buffer).
func (l *lowering) writtenType(e ast.Expr) types.Type {
	if call, is := ast.Unparen(e).(*ast.CallExpr); is && l.Types[call.Fun].IsType() {
		return l.TypeOf(call.Fun)
	}
	return l.TypeOf(e)
}

// mayCopy reports whether a conversion may be between a string and something else.
func mayCopy(from, to types.Type) bool {
	return layout.IsString(from) != layout.IsString(to) || layout.IsStringOrSlice(from) || layout.IsStringOrSlice(to)
}
