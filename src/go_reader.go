// The Go side of go_reader.stet. stet adds its types and a main function to this package.
package main

import (
	"go/ast"
	"go/token"

	"shortrec/src/golang/load"
)

func Read(files []SourceFile) (Program, error) { return ReadWithRoot(files, "") }

func ReadWithRoot(files []SourceFile, goRoot string) (Program, error) {
	sources := map[string][]byte{}
	for _, file := range files {
		sources[file.Path] = file.Contents
	}
	source := load.Read(sources, goRoot)
	if len(source.Errors) > 0 {
		return Program{}, InvalidGo{Messages: source.Errors}
	}

	program := Program{Warnings: source.Warnings}
	for _, file := range source.Files {
		for _, declaration := range file.Decls {
			if function, is := declaration.(*ast.FuncDecl); is {
				at := position(source, function.Name.Pos())
				program.Functions = append(program.Functions, Function{Name: function.Name.Name, Position: at})
			}
		}
	}
	return program, nil
}

func position(source *load.Program, at token.Pos) Position {
	found := source.Positions.PositionFor(at, false)
	return Position{File: found.Filename, Line: found.Line, Column: found.Column}
}
