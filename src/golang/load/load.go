// Package load parses and type-checks the given files, with go/parser and go/types.
package load

import (
	"bytes"
	"fmt"
	"go/ast"
	"go/build"
	"go/parser"
	"go/scanner"
	"go/token"
	"go/types"
	"io"
	"maps"
	"path"
	"slices"
	"strings"
)

// Program holds all the given packages, which share one set of type information.
type Program struct {
	*types.Info
	Positions *token.FileSet
	Files     []*ast.File
	Errors    []string
	Warnings  []string

	library  *library
	folders  map[string][]*ast.File
	modules  map[string]string // from a module's path to its folder
	packages map[string]*types.Package
	missing  map[string]bool
}

// Read takes each file's contents by its path.
func Read(sources map[string][]byte, goRoot string) *Program {
	p := &Program{
		Info: &types.Info{
			Types:      map[ast.Expr]types.TypeAndValue{},
			Defs:       map[*ast.Ident]types.Object{},
			Uses:       map[*ast.Ident]types.Object{},
			Implicits:  map[ast.Node]types.Object{},
			Selections: map[*ast.SelectorExpr]*types.Selection{},
		},
		Positions: token.NewFileSet(),
		folders:   map[string][]*ast.File{},
		modules:   map[string]string{},
		packages:  map[string]*types.Package{},
		missing:   map[string]bool{},
	}
	library, err := openLibrary(goRoot)
	if err != nil {
		p.Errors = []string{err.Error()}
		return p
	}
	p.library = library

	for _, name := range slices.Sorted(maps.Keys(sources)) {
		if path.Base(name) == "go.mod" {
			p.modules[modulePath(sources[name])] = path.Dir(name)
		} else {
			p.parse(name, sources[name])
		}
	}
	if len(p.Errors) > 0 {
		return p
	}
	if len(p.Files) == 0 {
		p.Errors = []string{"there are no Go files to check"}
	}
	for _, folder := range slices.Sorted(maps.Keys(p.folders)) {
		p.check(folder)
	}
	for _, name := range slices.Sorted(maps.Keys(p.missing)) {
		p.Warnings = append(p.Warnings,
			fmt.Sprintf("package %s wasn't given, so what its functions need isn't known", name))
	}
	return p
}

func modulePath(goMod []byte) string {
	for _, line := range strings.Split(string(goMod), "\n") {
		if words := strings.Fields(line); len(words) >= 2 && words[0] == "module" {
			return strings.Trim(words[1], `"`)
		}
	}
	return ""
}

func (p *Program) parse(name string, source []byte) {
	system := build.Default
	system.CgoEnabled = true
	system.OpenFile = func(string) (io.ReadCloser, error) {
		return io.NopCloser(bytes.NewReader(source)), nil
	}
	if isBuilt, err := system.MatchFile(path.Split(name)); err == nil && !isBuilt {
		p.Warnings = append(p.Warnings, name+" wasn't checked, as Go wouldn't build it here")
		return
	}

	file, err := parser.ParseFile(p.Positions, name, source, parser.SkipObjectResolution)
	if err != nil {
		for _, each := range err.(scanner.ErrorList) {
			p.Errors = append(p.Errors, each.Error())
		}
		return
	}
	p.Files = append(p.Files, file)
	p.folders[path.Dir(name)] = append(p.folders[path.Dir(name)], file)
}

// check returns nil for a package that's still being checked, which means an import cycle.
func (p *Program) check(folder string) *types.Package {
	if checked, isKnown := p.packages[folder]; isKnown {
		return checked
	}
	p.packages[folder] = nil
	config := types.Config{
		Importer:    importerFunc(p.importPackage),
		Sizes:       sizes,
		FakeImportC: true,
		Error: func(err error) {
			// An unused name doesn't change what the code does, and a missing package gets a warning.
			found := err.(types.Error)
			isUnused := found.Soft && strings.Contains(found.Msg, "and not used")
			isMissing := strings.HasPrefix(found.Msg, "could not import") && strings.Contains(found.Msg, notGiven)
			if !isUnused && !isMissing {
				p.Errors = append(p.Errors, err.Error())
			}
		},
	}
	// The prefix keeps a folder that's named bytes from passing for the standard package.
	p.packages[folder], _ = config.Check("./"+folder, p.Positions, p.folders[folder], p.Info)
	for _, file := range p.folders[folder] {
		if len(p.Errors) == 0 {
			p.checkSkipped(p.packages[folder], file)
		}
	}
	return p.packages[folder]
}

const notGiven = "the package wasn't given"

func (p *Program) importPackage(name string) (*types.Package, error) {
	for _, module := range slices.Sorted(maps.Keys(p.modules)) {
		below, isInside := strings.CutPrefix(name+"/", module+"/")
		if folder := path.Join(p.modules[module], below); isInside && p.folders[folder] != nil {
			if checked := p.check(folder); checked != nil {
				return checked, nil
			}
			return nil, fmt.Errorf("import cycle")
		}
	}
	if standard, err := p.library.importPackage(name); err == nil {
		return standard, nil
	}
	p.missing[name] = true
	return nil, fmt.Errorf(notGiven)
}
