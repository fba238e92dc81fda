package load

import (
	"path"
	"slices"
	"strconv"
	"strings"
)

// A Module is what imports.stet has read in a go.mod. Code with no go.mod has the zero Module.
type Module struct {
	File, Name string
	Requires   []string
}

// owns reports whether an import path is in this module, and not in one that it requires below its own name.
func (m Module) owns(name string) bool {
	isWithin := func(top string) bool { return name == top || strings.HasPrefix(name, top+"/") }
	isInner := func(required string) bool { return len(required) > len(m.Name) && isWithin(required) }
	return isWithin(m.Name) && !slices.ContainsFunc(m.Requires, isInner)
}

// moduleOf returns the folder of the nearest go.mod that was given, and the way down from there. If
// there's none, the root is "".
func (p *Program) moduleOf(folder string) (root, below string) {
	for root = folder; p.modules[root].Name == ""; root = path.Dir(root) {
		if root == path.Dir(root) || path.Base(root) == ".." {
			return "", ""
		}
		below = path.Join(path.Base(root), below)
	}
	return root, below
}

// addModules gives an import path to each given folder that's in a module.
func (p *Program) addModules(modules []Module) {
	byFile := func(a, b Module) int { return strings.Compare(a.File, b.File) }
	for _, module := range slices.SortedFunc(slices.Values(modules), byFile) {
		p.modules[path.Dir(module.File)] = module
	}
	for folder := range p.folders {
		if root, below := p.moduleOf(folder); root != "" {
			name := path.Join(p.modules[root].Name, below)
			p.byImportPath[name] = append(p.byImportPath[name], folder)
		}
	}
}

// An importIn is an import path in the package that's in a folder.
type importIn struct{ folder, name string }

// A destination is where an import leads. With no folder, that's to the library or else nowhere.
type destination struct {
	folder     string
	hasSeveral bool
}

// followImports finds the destinations for the given folders, and reads the dependencies on the way.
func (p *Program) followImports(given []string) {
	type visit struct{ folder, root string } // A dependency is visited once for each module that leads to it.
	isDone := map[visit]bool{}
	var follow func(folder, root string)
	follow = func(folder, root string) {
		isDone[visit{folder, root}] = true
		for _, file := range p.folders[folder] {
			for _, spec := range file.Imports {
				name, _ := strconv.Unquote(spec.Path.Value)
				to := p.destinationOf(name, root)
				p.settle(folder, name, to)
				if p.dependencies[to.folder] && !isDone[visit{to.folder, root}] {
					follow(to.folder, root)
				}
			}
		}
	}
	for _, folder := range given {
		root, _ := p.moduleOf(folder)
		follow(folder, root)
	}
}

// settle notes where one module would have an import lead. A dependency is only checked once, so its
// import leads nowhere unless all the modules that use it agree.
func (p *Program) settle(importer, name string, to destination) {
	if other, isKnown := p.destinations[importIn{importer, name}]; isKnown && other != to {
		to = destination{hasSeveral: other.hasSeveral || other.folder != "" && to.folder != ""}
	}
	p.destinations[importIn{importer, name}] = to
}

// destinationOf says where an import leads: to the given code, to the library, or to a folder of
// dependencies. It goes by the module at root, also for an import in one of its dependencies.
//
// It never leads to another copy of that module. One may have been given too, as with a backup, and
// givenFolders leaves that out. One may also be among the dependencies, so they aren't searched for a
// package that the module owns.
func (p *Program) destinationOf(name, root string) destination {
	folders := p.givenFolders(name, root)
	if len(folders) == 1 {
		return destination{folder: folders[0]}
	}
	if _, err := p.library.importPackage(name); err == nil || name == "C" {
		return destination{}
	}
	if len(folders) > 1 {
		return destination{hasSeveral: true}
	}
	if p.modules[root].owns(name) {
		return destination{}
	}
	return destination{folder: p.findDependency(name, p.modules[root])}
}

// givenFolders returns those that an import may mean in the module at own. That's its own package, or
// else those of the modules that have other names.
func (p *Program) givenFolders(name, own string) (folders []string) {
	if own == "" { // Any given module may be another copy of this code.
		return nil
	}
	for _, folder := range p.byImportPath[name] {
		root, _ := p.moduleOf(folder)
		if root == own {
			return []string{folder}
		}
		if p.modules[root].Name != p.modules[own].Name {
			folders = append(folders, folder)
		}
	}
	return folders
}
