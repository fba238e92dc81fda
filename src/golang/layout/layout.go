// Package layout splits each Go type into the whole numbers that are tracked for it.
package layout

import (
	"cmp"
	"go/types"
	"slices"
)

// A Scalar is one tracked number. A slice has two, and a struct has those of all its fields.
type Scalar struct {
	Kind  string // a case of Kind, in code.stet
	Path  string // leads to it from the whole value, as in ".header.size"
	Field string // the last name in the path, if there's one

	Of types.Type // for a length, its slice or string
}

func (s Scalar) IsLike(other Scalar) bool {
	return s.Kind == other.Kind || s.Kind+"64" == other.Kind || s.Kind == other.Kind+"64"
}

// IsOfBytes reports whether the scalar is the length of something whose reads are checked.
func (s Scalar) IsOfBytes() bool { return s.Of != nil && MayBeBytes(s.Of) }

var numberKinds = map[types.BasicKind]string{
	types.Int: "int", types.Int8: "int8", types.Int16: "int16", types.Int32: "int32", types.Int64: "int64",
	types.Uint: "uint64", types.Uint8: "uint8", types.Uint16: "uint16", types.Uint32: "uint32",
	types.Uint64: "uint64", types.Uintptr: "uint64", types.UntypedInt: "int", types.UntypedRune: "int32",
}

// NumberKind returns "" for a type that isn't an integer.
func NumberKind(t types.Type) string {
	if basic, is := Core(t).(*types.Basic); is {
		if basic.Kind() == types.Int && types.Unalias(t) != basic { // A check would have to convert it.
			return "int64"
		}
		return numberKinds[basic.Kind()]
	}
	return ""
}

// Scalars is empty for what isn't tracked, such as a float, a map or an array.
func Scalars(t types.Type) []Scalar {
	switch core := Core(t).(type) {
	case *types.Basic:
		switch {
		case core.Info()&types.IsInteger != 0:
			return []Scalar{{Kind: NumberKind(t)}}
		case core.Info()&types.IsBoolean != 0:
			return []Scalar{{Kind: "flag"}}
		case core.Info()&types.IsString != 0:
			return []Scalar{{Kind: "address"}, {Kind: "length", Of: t}}
		}
	case *types.Slice:
		return []Scalar{{Kind: "address"}, {Kind: "length", Of: t}}
	case *types.Pointer:
		return []Scalar{{Kind: "address"}}
	case *types.Interface:
		return []Scalar{{Kind: "flag"}}
	case *types.Tuple:
		var scalars []Scalar
		for i := range core.Len() {
			scalars = append(scalars, Scalars(core.At(i).Type())...)
		}
		return scalars
	case *types.Struct:
		if !IsGeneric(t) {
			return fieldScalars(core, Scalars)
		}
	}
	return nil
}

// Count returns how many Scalars a type has. Most expressions are integers, which need no list for that.
func Count(t types.Type) int {
	if NumberKind(t) != "" {
		return 1
	}
	return len(Scalars(t))
}

func fieldScalars(record *types.Struct, scalarsOf func(types.Type) []Scalar) (scalars []Scalar) {
	for i := range record.NumFields() {
		field := record.Field(i)
		for _, scalar := range scalarsOf(field.Type()) {
			scalar.Path = "." + field.Name() + scalar.Path
			scalar.Field = cmp.Or(scalar.Field, field.Name())
			scalars = append(scalars, scalar)
		}
	}
	return scalars
}

// ElementField is the field name that all elements of slices and arrays share.
const ElementField = "[]"

// Contents lists all that a store of the type overwrites, even in arrays and generic structs. A scalar
// has no Kind if its type is unknown.
func Contents(t types.Type) []Scalar {
	switch core := Core(t).(type) {
	case *types.Struct:
		return fieldScalars(core, Contents)
	case *types.Array:
		return ElementContents(core.Elem())
	}
	if IsUnknown(t) {
		return []Scalar{{}}
	}
	return Scalars(t)
}

func ElementContents(element types.Type) []Scalar {
	scalars := Contents(element)
	for i := range scalars {
		scalars[i].Field = cmp.Or(scalars[i].Field, ElementField)
	}
	return scalars
}

func HoldsArray(t types.Type) bool {
	if record, is := Core(t).(*types.Struct); is {
		for i := range record.NumFields() {
			if HoldsArray(record.Field(i).Type()) {
				return true
			}
		}
	}
	_, is := Core(t).(*types.Array)
	return is
}

// Offset counts the scalars that come before a struct's field.
func Offset(record *types.Struct, field int) (offset int) {
	for i := range field {
		offset += Count(record.Field(i).Type())
	}
	return offset
}

// IsGeneric reports whether generic code would lay the type out differently from its callers.
func IsGeneric(t types.Type) bool {
	if named, is := types.Unalias(t).(*types.Named); is {
		t = named.Origin()
	}
	switch core := Core(t).(type) {
	case *types.TypeParam:
		return true
	case *types.Struct:
		for i := range core.NumFields() {
			if IsGeneric(core.Field(i).Type()) {
				return true
			}
		}
	}
	return false
}

// Core is the underlying type. For a type parameter, it's the one that all its types behave like,
// or else the parameter itself. A type from a package that wasn't given is invalid.
func Core(t types.Type) types.Type {
	if t == nil {
		return types.Typ[types.Invalid]
	}
	parameter, is := types.Unalias(t).(*types.TypeParam)
	if !is {
		return t.Underlying()
	}

	var core types.Type = parameter
	for i, term := range terms(parameter.Constraint()) {
		if i > 0 && !types.Identical(core, term) && !(isByteRun(core) && isByteRun(term)) {
			return parameter
		}
		if i == 0 || IsString(core) {
			core = term
		}
	}
	return core
}

func isByteRun(t types.Type) bool { return IsBytes(t) && Array(t) == nil }

func terms(constraint types.Type) (all []types.Type) {
	switch t := constraint.Underlying().(type) {
	case *types.Interface:
		for i := range t.NumEmbeddeds() {
			all = append(all, terms(t.EmbeddedType(i))...)
		}
	case *types.Union:
		for i := range t.Len() {
			all = append(all, terms(t.Term(i).Type())...)
		}
	default:
		all = append(all, t)
	}
	return all
}

func IsBool(t types.Type) bool {
	basic, is := Core(t).(*types.Basic)
	return is && basic.Info()&types.IsBoolean != 0
}

func IsString(t types.Type) bool {
	basic, is := Core(t).(*types.Basic)
	return is && basic.Info()&types.IsString != 0
}

// IsStringOrSlice reports whether t is a type parameter that allows both. Its Core is the slice.
func IsStringOrSlice(t types.Type) bool {
	parameter, is := types.Unalias(t).(*types.TypeParam)
	return is && IsBytes(t) && !IsString(t) && slices.ContainsFunc(terms(parameter.Constraint()), IsString)
}

// Pointee returns nil unless t is a pointer.
func Pointee(t types.Type) types.Type {
	if pointer, is := Core(t).(*types.Pointer); is {
		return pointer.Elem()
	}
	return nil
}

// Array returns the array that t is or points to, or nil.
func Array(t types.Type) *types.Array {
	array, _ := Core(cmp.Or(Pointee(t), t)).(*types.Array)
	return array
}

// LongestArray is like Array, but also allows for a type parameter that may be one of several.
func LongestArray(t types.Type) *types.Array {
	parameter, is := Core(t).(*types.TypeParam)
	if !is {
		return Array(t)
	}
	var longest *types.Array
	for _, term := range terms(parameter.Constraint()) {
		if array := Array(term); array != nil && (longest == nil || array.Len() > longest.Len()) {
			longest = array
		}
	}
	return longest
}

// Element returns nil unless t is a slice, a string or an array.
func Element(t types.Type) types.Type {
	if slice, is := Core(t).(*types.Slice); is {
		return slice.Elem()
	}
	if array := Array(t); array != nil {
		return array.Elem()
	}
	if IsString(t) {
		return types.Typ[types.Byte]
	}
	return nil
}

func IsBytes(t types.Type) bool { return NumberKind(Element(t)) == "uint8" }

// MayBeBytes reports whether indexing or slicing a t has to be checked.
func MayBeBytes(t types.Type) bool {
	if element := Element(t); element != nil {
		return IsBytes(t) || IsUnknown(element)
	}
	return IsUnknown(t)
}

func IsInterface(t types.Type) bool {
	_, is := Core(t).(*types.Interface)
	return is
}

// IsUnknown reports whether t could stand for any type.
func IsUnknown(t types.Type) bool {
	_, isParameter := Core(t).(*types.TypeParam)
	return isParameter || Core(t) == types.Typ[types.Invalid]
}
