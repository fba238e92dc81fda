// The Go side of go_reader.stet. stet adds its types and a main function to this file, and builds no
// other file with it, so the work is done by the packages in golang/.
package main

import (
	"fmt"

	"shortrec/src/golang/load"
	"shortrec/src/golang/lower"
)

func ReadFiles(files []SourceFile, modules []Module, find func(Import) (Dependency, error)) (Program, error) {
	return ReadFilesWithRoot(files, modules, "", find)
}

func ReadFilesWithRoot(files []SourceFile, modules []Module, goRoot string, find func(Import) (Dependency, error)) (Program, error) {
	var stopped error
	source := load.Read(byPath(files), each(modules, module), goRoot, func(name, moduleFile string) (map[string][]byte, bool) {
		var found Dependency
		if stopped == nil {
			found, stopped = find(Import{Path: name, ModuleFile: moduleFile})
		}
		return byPath(found.Files), found.IsTrusted
	})
	if stopped != nil {
		return Program{}, stopped
	}
	if len(source.Errors) > 0 {
		return Program{}, InvalidGo{Messages: append(source.Warnings, source.Errors...)}
	}

	program := Program{FileCount: source.GivenCount, Warnings: source.Warnings}
	program.Comments = each(lower.Comments(source), comment)
	for lowered := range lower.Functions(source) {
		program.Functions = append(program.Functions, function(lowered))
	}
	return program, nil
}

func byPath(files []SourceFile) map[string][]byte {
	sources := map[string][]byte{}
	for _, file := range files {
		sources[file.Path] = file.Contents
	}
	return sources
}

func module(m Module) load.Module { return load.Module(m) }

// The rest copies package lower's types into those that stet generates. It names no field of theirs, so
// that a field which is added to code.stet stops the build until it's filled in here.

func function(f lower.Function) Function {
	return Function{
		f.Name, Position(f.Position), f.Folder, f.IsExposed, f.IsInDependency,
		each(f.Slots, slot), f.Parameters, f.Results, each(f.Steps, step),
	}
}

func step(lowered lower.Step) Step {
	switch s := lowered.(type) {
	case lower.StepStatement:
		return StepStatement{statement(s)}
	case lower.StepSkippable:
		return StepSkippable{Part{statement(s.Start), s.End}}
	case lower.StepAssign:
		return StepAssign{Assign{s.Into, operand(s.From)}}
	case lower.StepMayAssign:
		return StepMayAssign{Assign{s.Into, operand(s.From)}}
	case lower.StepCompute:
		return StepCompute{Compute{s.Into, Operator(s.Operator), operand(s.Left), operand(s.Right)}}
	case lower.StepChoose:
		return StepChoose{Choice{s.Into, s.IsMax, operand(s.Left), operand(s.Right), s.IsWritten}}
	case lower.StepUnknown:
		return StepUnknown{s.Slot}
	case lower.StepRelease:
		return StepRelease{s.Slot}
	case lower.StepAllocate:
		return StepAllocate{s.Slot}
	case lower.StepLoad:
		return StepLoad{Load{s.Into, location(s.From)}}
	case lower.StepStore:
		return StepStore{Store{location(s.Into), operand(s.From)}}
	case lower.StepForget:
		return StepForget{}
	case lower.StepEscape:
		return StepEscape{s.Slot}
	case lower.StepRead:
		return StepRead{Read{site(s.Site), s.IsInPart, s.Into, operand(s.Length), operand(s.From), operand(s.To), s.Sizes}}
	case lower.StepCall:
		arguments := each(s.Arguments, operand)
		return StepCall{Call{site(s.Site), s.IsInPart, s.Function, arguments, s.Texts, s.Results, s.Sizes, s.Hidden}}
	case lower.StepHandOver:
		return StepHandOver{HandOver{s.Functions, each(s.Pieces, operand), each(s.Others, operand)}}
	case lower.StepMayRun:
		return StepMayRun{s.Functions}
	case lower.StepBranch:
		return StepBranch{Branch{Comparison(s.Comparison), operand(s.Left), operand(s.Right), s.IfTrue, s.IfFalse}}
	case lower.StepFork:
		return StepFork{s.Label}
	case lower.StepJump:
		return StepJump{s.Label}
	case lower.StepLabel:
		return StepLabel{s.Label}
	case lower.StepRejoin:
		return StepRejoin{s.Label}
	case lower.StepRepeat:
		return StepRepeat{Loop(s)}
	case lower.StepStop:
		return StepStop{}
	case lower.StepRestart:
		return StepRestart{}
	}
	panic(fmt.Sprintf("%T isn't a step", lowered))
}

// operand returns nil for nil, which is the end of a read that takes all the rest.
func operand(lowered lower.Operand) Operand {
	switch o := lowered.(type) {
	case lower.OperandSlot:
		return OperandSlot(o)
	case lower.OperandConstant:
		return OperandConstant(o)
	}
	return nil
}

func statement(s lower.StepStatement) Statement {
	return Statement{Position(s.Position), s.HasRoomBefore, s.FollowsBranch, s.Hidden}
}

func location(l lower.Location) Location {
	return Location{operand(l.Base), l.Offset, l.Field, Kind(l.Kind), l.ByteOrder}
}

func site(s lower.Site) Site { return Site{Position(s.Position), s.Text} }

func slot(s lower.Slot) Slot { return Slot{Kind(s.Kind), s.Text} }

func comment(c lower.Comment) Comment { return Comment{Position(c.Position), c.Reason} }

func each[From, To any](all []From, convert func(From) To) []To {
	converted := make([]To, len(all))
	for i, one := range all {
		converted[i] = convert(one)
	}
	return converted
}
