package load

import (
	"go/ast"
	"go/token"
	"go/types"
	"maps"
	"path"
	"slices"
	"strings"
)

// A Finder returns the contents of a dependency's files by their paths, or none if it isn't found.
// It takes an import path, and the go.mod of the module that it's for, if that was given.
type Finder func(name, moduleFile string) (sources map[string][]byte, isTrusted bool)

// A lookup is an import path that the Finder was asked for, and the go.mod that it went by.
type lookup struct{ name, moduleFile string }

// findDependency reads a package when it's first imported, and returns its folder, or "".
func (p *Program) findDependency(name string, own Module) string {
	wanted := lookup{name, own.File}
	folder, isKnown := p.lookedUp[wanted]
	if !isKnown {
		folder = p.addDependency(p.find(name, own.File))
		p.lookedUp[wanted] = folder
	}
	return folder
}

func (p *Program) addDependency(sources map[string][]byte, isTrusted bool) (folder string) {
	names := slices.DeleteFunc(slices.Sorted(maps.Keys(sources)), func(name string) bool {
		return !isBuilt(name, sources[name])
	})
	if len(names) == 0 {
		return ""
	}
	folder = path.Dir(names[0])
	if p.folders[folder] != nil || p.dependencies[folder] { // It was given too, or has been read.
		return folder
	}
	p.dependencies[folder], p.trusted[folder] = true, isTrusted
	for _, name := range names {
		p.parse(name, sources[name])
	}
	return folder
}

// addDependencyFiles puts them after the given ones, in order of path. It leaves out the trusted,
// and those that no import led to in the end.
func (p *Program) addDependencyFiles() {
	p.GivenCount = len(p.Files)
	for folder := range p.dependencies {
		if !p.trusted[folder] && p.packages[folder] != nil {
			p.Files = append(p.Files, p.folders[folder]...)
		}
	}
	slices.SortFunc(p.Files[p.GivenCount:], func(a, b *ast.File) int {
		return strings.Compare(p.fileAt(a.Pos()), p.fileAt(b.Pos()))
	})
}

func (p *Program) fileAt(at token.Pos) string { return p.Positions.File(at).Name() }

// IsInDependency takes a position in one of the Files.
func (p *Program) IsInDependency(at token.Pos) bool { return p.dependencies[path.Dir(p.fileAt(at))] }

// IsTrusted reports whether a package only lends its names, types and constants.
func (p *Program) IsTrusted(checked *types.Package) bool {
	folder, hasFolder := folderOf(checked)
	return hasFolder && p.trusted[folder]
}

// OutsideInterfaces finds the interfaces in the imported code that isn't followed. Each is the names
// of its own exported methods, and is listed under each of those.
func (p *Program) OutsideInterfaces() map[string][][]string {
	files := slices.Clone(p.library.files)
	for folder, isTrusted := range p.trusted {
		if isTrusted {
			files = append(files, p.folders[folder]...)
		}
	}

	all := map[string][][]string{}
	for _, file := range files {
		for node := range ast.Preorder(file) {
			if abstract, is := node.(*ast.InterfaceType); is {
				names := exportedMethods(abstract)
				for _, name := range names {
					all[name] = append(all[name], names)
				}
			}
		}
	}
	return all
}

func exportedMethods(abstract *ast.InterfaceType) (names []string) {
	for _, method := range abstract.Methods.List {
		if len(method.Names) == 1 && method.Names[0].IsExported() {
			names = append(names, method.Names[0].Name)
		}
	}
	return names
}
