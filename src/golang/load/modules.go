package load

import (
	"path"
	"strconv"
	"strings"
)

// A module has the name that its go.mod gives it, and that file's path.
type module struct{ name, file string }

func modulePath(goMod []byte) string {
	for _, line := range strings.Split(string(goMod), "\n") {
		if words := strings.Fields(line); len(words) >= 2 && words[0] == "module" {
			return strings.Trim(words[1], `"`)
		}
	}
	return ""
}

// moduleOf returns the folder of the nearest go.mod that was given, and the way down from there. If
// there's none, the root is "".
func (p *Program) moduleOf(folder string) (root, below string) {
	for root = folder; p.modules[root].name == ""; root = path.Dir(root) {
		if root == path.Dir(root) || path.Base(root) == ".." {
			return "", ""
		}
		below = path.Join(path.Base(root), below)
	}
	return root, below
}

func (p *Program) findImportPaths() {
	for folder := range p.folders {
		if root, below := p.moduleOf(folder); root != "" {
			name := path.Join(p.modules[root].name, below)
			p.byImportPath[name] = append(p.byImportPath[name], folder)
		}
	}
}

// An importIn is an import path in the package that's in a folder.
type importIn struct{ folder, name string }

// A destination is where an import leads. With no folder, that's to the library or else nowhere.
type destination struct {
	folder     string
	hasSeveral bool
}

// followImports finds the destinations for the given folders, and reads the dependencies on the way.
func (p *Program) followImports(given []string) {
	type visit struct{ folder, root string } // A dependency is visited once for each module that leads to it.
	isDone := map[visit]bool{}
	var follow func(folder, root string)
	follow = func(folder, root string) {
		isDone[visit{folder, root}] = true
		for _, file := range p.folders[folder] {
			for _, spec := range file.Imports {
				name, _ := strconv.Unquote(spec.Path.Value)
				to := p.destinationOf(name, root)
				p.settle(folder, name, to)
				if p.dependencies[to.folder] && !isDone[visit{to.folder, root}] {
					follow(to.folder, root)
				}
			}
		}
	}
	for _, folder := range given {
		root, _ := p.moduleOf(folder)
		follow(folder, root)
	}
}

// settle notes where one module would have an import lead. A dependency is only checked once, so its
// import leads nowhere unless all the modules that use it agree.
func (p *Program) settle(importer, name string, to destination) {
	if other, isKnown := p.destinations[importIn{importer, name}]; isKnown && other != to {
		to = destination{hasSeveral: other.hasSeveral || other.folder != "" && to.folder != ""}
	}
	p.destinations[importIn{importer, name}] = to
}

// destinationOf goes by the module at root, also for an import in one of its dependencies.
func (p *Program) destinationOf(name, root string) destination {
	folders := p.candidates(name, root)
	if len(folders) == 1 {
		return destination{folder: folders[0]}
	}
	if _, err := p.library.importPackage(name); err == nil || name == "C" {
		return destination{}
	}
	if len(folders) > 1 {
		return destination{hasSeveral: true}
	}
	return destination{folder: p.findDependency(name, p.modules[root])}
}

// candidates returns the given folders that an import may mean in the module at own. The same module
// may have been given twice, as with a backup, and each copy only imports from itself.
func (p *Program) candidates(name, own string) (folders []string) {
	if own == "" { // Any given module may be another copy of this code.
		return nil
	}
	for _, folder := range p.byImportPath[name] {
		root, _ := p.moduleOf(folder)
		if root == own {
			return []string{folder}
		}
		if p.modules[root].name != p.modules[own].name {
			folders = append(folders, folder)
		}
	}
	return folders
}
