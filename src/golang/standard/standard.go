// Package standard says what's known about the functions of Go's standard library.
package standard

import (
	"go/types"
	"slices"
	"strings"

	"shortrec/src/golang/layout"
	"shortrec/src/golang/load"
)

// Name gives a function or a method as package.Name, with no receiver.
func Name(function types.Object) string {
	if function == nil || function.Pkg() == nil {
		return ""
	}
	return function.Pkg().Path() + "." + function.Name()
}

var widths = map[string]int{"Uint16": 2, "Uint32": 4, "Uint64": 8}

// Width returns how many bytes one of encoding/binary's byte order methods reads or writes. So it
// does for a method of any interface that a byte order may be behind. Otherwise it returns 0.
func Width(function types.Object) (width int, isWrite bool) {
	method, is := function.(*types.Func)
	if !is || method.Signature().Recv() == nil {
		return 0, false
	}
	name, isWrite := strings.CutPrefix(method.Name(), "Put")
	isBinary := strings.HasPrefix(Name(method), "encoding/binary.")
	if isBinary || types.IsInterface(method.Signature().Recv().Type()) && fitsByteOrder(method, name) {
		return widths[name], isWrite
	}
	return 0, false
}

// WidthByName is like Width, for a method that's only known by its name and how many arguments it has.
func WidthByName(method string, argumentCount int) int {
	name, isWrite := strings.CutPrefix(method, "Put")
	if isWrite && argumentCount == 2 || !isWrite && argumentCount == 1 {
		return widths[name]
	}
	return 0
}

func fitsByteOrder(method *types.Func, name string) bool {
	var kinds []string
	for _, tuple := range []*types.Tuple{method.Signature().Params(), method.Signature().Results()} {
		for _, scalar := range layout.Scalars(tuple) {
			kinds = append(kinds, scalar.Kind)
		}
	}
	return slices.Equal(kinds, []string{"address", "length", strings.ToLower(name)})
}

// An Outcome is what a function's documentation promises about its results.
type Outcome int

const (
	Anything   Outcome = iota
	NoReturn           // It panics or exits.
	NewError           // The result isn't nil.
	ByteIndex          // The result is -1, or the position of a byte in the first argument.
	PieceIndex         // The result is -1, or where the second argument lies in the first.
	Contains           // If the result is true, the second argument fits in the first.
	Count              // The first result is from 0 to the length of the slice that's passed.
	Consumed           // The second result is at most the length of the slice that's passed.
)

var outcomes = map[Outcome]string{
	NoReturn:   "os.Exit log.Fatal log.Fatalf log.Fatalln log.Panic log.Panicf log.Panicln",
	NewError:   "errors.New fmt.Errorf",
	ByteIndex:  "bytes.IndexByte bytes.LastIndexByte strings.IndexByte strings.LastIndexByte",
	PieceIndex: "bytes.Index bytes.LastIndex strings.Index strings.LastIndex",
	Contains:   "bytes.HasPrefix bytes.HasSuffix strings.HasPrefix strings.HasSuffix",
	Count:      "io.Read io.ReadAt io.ReadFull io.ReadAtLeast os.Read os.ReadAt bufio.Read bytes.Read",
	Consumed:   "encoding/binary.Uvarint encoding/binary.Varint",
}

func OutcomeOf(function types.Object) Outcome {
	for outcome, names := range outcomes {
		if slices.Contains(strings.Fields(names), Name(function)) {
			return outcome
		}
	}
	return Anything
}

// CalledBack lists the methods through which the library passes bytes to a value that it's given, or
// has the value read its own.
var CalledBack = strings.Fields(`Error Format GobDecode GobEncode Less MarshalBinary MarshalJSON MarshalText
	Read ReadAt ReadByte ReadFrom Scan String UnmarshalBinary UnmarshalJSON UnmarshalText UnmarshalXML
	Write WriteAt WriteString WriteTo`)

// CallsAnyMethod reports whether a function finds methods by reflection, whatever their names.
func CallsAnyMethod(function types.Object) bool { return slices.Contains(reflective, Name(function)) }

var reflective = strings.Fields(`reflect.Method reflect.MethodByName reflect.Methods net/rpc.Register net/rpc.RegisterName
	text/template.Execute text/template.ExecuteTemplate html/template.Execute html/template.ExecuteTemplate`)

// IsErrorValue reports whether a variable is one of the library's errors, such as io.EOF.
func IsErrorValue(variable types.Object) bool {
	return IsLibrary(variable) && (strings.HasPrefix(variable.Name(), "Err") || variable.Name() == "EOF")
}

// IsLibrary reports whether Go's library declares a name.
func IsLibrary(object types.Object) bool {
	return object != nil && object.Pkg() != nil && load.IsLibrary(object.Pkg())
}

// LeavesBytesAlone reports whether a function only reads the byte slices that it's given.
func LeavesBytesAlone(function types.Object) bool {
	name := Name(function)
	return strings.HasPrefix(name, "bytes.") || strings.HasPrefix(name, "hash/crc32.") ||
		OutcomeOf(function) == Consumed || OutcomeOf(function) == NewError || name == "fmt.Sprintf"
}

// IsInert reports whether the library can use a value of this type to change nothing but bytes. It
// leads to none of the program's memory otherwise, and has none of its methods.
func IsInert(t types.Type) bool {
	if named, is := types.Unalias(t).(*types.Named); is && !IsLibrary(named.Obj()) && named.NumMethods() > 0 {
		return false
	}
	if parameter, is := types.Unalias(t).(*types.TypeParam); is && types.NewMethodSet(parameter).Len() > 0 {
		return false
	}
	switch core := layout.Core(t).(type) {
	case *types.Basic:
		return core.Kind() != types.UnsafePointer && core.Kind() != types.Invalid
	case *types.Pointer:
		return isSelfContained(core.Elem())
	case *types.Struct:
		return core.NumFields() == 0 || isSelfContained(t)
	}
	return layout.IsBytes(t)
}

func isSelfContained(t types.Type) bool {
	named, is := types.Unalias(t).(*types.Named)
	return is && slices.Contains([]string{"time.Time", "time.Location", "hash/crc32.Table"}, Name(named.Obj()))
}
