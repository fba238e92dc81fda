// Package load parses and type-checks the given files and their dependencies, with go/parser and go/types.
package load

import (
	"bytes"
	"fmt"
	"go/ast"
	"go/build"
	"go/parser"
	"go/scanner"
	"go/token"
	"go/types"
	"io"
	"maps"
	"path"
	"slices"
	"strings"
)

// Program holds all the given packages, which share one set of type information.
type Program struct {
	*types.Info
	Positions  *token.FileSet
	Files      []*ast.File
	GivenCount int // The Files after this many are in dependencies.
	Errors     []string
	Warnings   []string

	library      *library
	folders      map[string][]*ast.File
	modules      map[string]Module   // by the folder of its go.mod
	byImportPath map[string][]string // the folders of the packages that are in modules
	destinations map[importIn]destination
	packages     map[string]*types.Package
	unfollowed   map[string]string // why each import isn't followed: it's missing, ambiguous or trusted

	find         Finder
	lookedUp     map[lookup]string // the folder that it found
	dependencies map[string]bool   // by folder
	trusted      map[string]bool   // by folder
}

// Read takes each .go file's contents by its path.
func Read(sources map[string][]byte, modules []Module, goRoot string, find Finder) *Program {
	p := &Program{
		Info: &types.Info{
			Types:      map[ast.Expr]types.TypeAndValue{},
			Defs:       map[*ast.Ident]types.Object{},
			Uses:       map[*ast.Ident]types.Object{},
			Implicits:  map[ast.Node]types.Object{},
			Scopes:     map[ast.Node]*types.Scope{},
			Selections: map[*ast.SelectorExpr]*types.Selection{},
		},
		Positions:    token.NewFileSet(),
		folders:      map[string][]*ast.File{},
		modules:      map[string]Module{},
		destinations: map[importIn]destination{},
		byImportPath: map[string][]string{},
		packages:     map[string]*types.Package{},
		unfollowed:   map[string]string{},
		find:         find,
		lookedUp:     map[lookup]string{},
		dependencies: map[string]bool{},
		trusted:      map[string]bool{},
	}
	library, err := openLibrary(goRoot)
	if err != nil {
		p.Errors = []string{err.Error()}
		return p
	}
	p.library = library

	seen := map[string][]byte{}
	for _, name := range slices.Sorted(maps.Keys(sources)) {
		if earlier, is := seen[path.Clean(name)]; is && bytes.Equal(earlier, sources[name]) {
			continue // It was given twice, as a.go and ./a.go.
		}
		seen[path.Clean(name)] = sources[name]
		if isBuilt(name, sources[name]) {
			p.Files = append(p.Files, p.parse(name, sources[name]))
		} else {
			p.Warnings = append(p.Warnings, name+" wasn't checked, as Go wouldn't build it here")
		}
	}
	given := slices.Sorted(maps.Keys(p.folders))
	if len(p.Errors) == 0 {
		p.addModules(modules)
		p.followImports(given)
	}
	if len(p.Errors) > 0 { // Syntax errors say all that's needed.
		return p
	}
	if len(p.Files) == 0 {
		p.Errors = []string{"there are no Go files to check"}
	}
	for _, folder := range given {
		p.check(folder)
	}
	p.addDependencyFiles()
	for _, name := range slices.Sorted(maps.Keys(p.unfollowed)) {
		p.Warnings = append(p.Warnings,
			fmt.Sprintf("package %s %s, so what its functions need isn't known", name, p.unfollowed[name]))
	}
	return p
}

func isBuilt(name string, source []byte) bool {
	system := build.Default
	system.CgoEnabled = true
	system.OpenFile = func(string) (io.ReadCloser, error) {
		return io.NopCloser(bytes.NewReader(source)), nil
	}
	isMatch, err := system.MatchFile(path.Split(name))
	return isMatch || err != nil
}

// parse adds a file to its folder's package, unless it has errors.
func (p *Program) parse(name string, source []byte) *ast.File {
	file, err := parser.ParseFile(p.Positions, name, source, parser.SkipObjectResolution|parser.ParseComments)
	if err != nil {
		for _, each := range err.(scanner.ErrorList) {
			p.Errors = append(p.Errors, each.Error())
		}
		return nil
	}
	p.folders[path.Dir(name)] = append(p.folders[path.Dir(name)], file)
	return file
}

// A package that's read from a folder has this and the folder for its path. That keeps one whose folder
// is named bytes from passing for the standard package.
const folderPrefix = "./"

// folderOf returns the folder of a given package or a dependency, or false for one of Go's library.
func folderOf(checked *types.Package) (string, bool) {
	return strings.CutPrefix(checked.Path(), folderPrefix)
}

// IsLibrary reports whether a package is one of Go's own.
func IsLibrary(checked *types.Package) bool {
	_, hasFolder := folderOf(checked)
	return !hasFolder
}

// check returns nil for a package that's still being checked, which means an import cycle.
func (p *Program) check(folder string) *types.Package {
	if checked, isKnown := p.packages[folder]; isKnown {
		return checked
	}
	p.packages[folder] = nil
	config := types.Config{
		Importer:         importerFunc(func(name string) (*types.Package, error) { return p.importPackage(name, folder) }),
		Sizes:            sizes,
		FakeImportC:      true,
		IgnoreFuncBodies: p.trusted[folder],
		Error: func(err error) {
			// An unused name doesn't change what the code does, and a missing package gets a warning.
			found := err.(types.Error)
			isUnused := found.Soft && strings.Contains(found.Msg, "and not used")
			isMissing := strings.HasPrefix(found.Msg, "could not import") && strings.Contains(found.Msg, notGiven)
			if !isUnused && !isMissing {
				p.Errors = append(p.Errors, err.Error())
			}
		},
	}
	p.packages[folder], _ = config.Check(folderPrefix+folder, p.Positions, p.folders[folder], p.Info)
	for _, file := range p.folders[folder] {
		if len(p.Errors) == 0 {
			p.checkSkipped(p.packages[folder], file)
		}
	}
	return p.packages[folder]
}

const notGiven = "the package wasn't given"

func (p *Program) importPackage(name, importer string) (*types.Package, error) {
	to := p.destinations[importIn{importer, name}]
	if p.trusted[to.folder] {
		p.unfollowed[name] = "is trusted"
	}
	if to.folder != "" {
		return p.importFolder(to.folder)
	}
	if standard, err := p.library.importPackage(name); err == nil {
		return standard, nil
	}
	p.unfollowed[name] = "wasn't given"
	if to.hasSeveral {
		p.unfollowed[name] = "was given more than once"
	}
	return nil, fmt.Errorf(notGiven)
}

func (p *Program) importFolder(folder string) (*types.Package, error) {
	if checked := p.check(folder); checked != nil {
		return checked, nil
	}
	return nil, fmt.Errorf("import cycle")
}
