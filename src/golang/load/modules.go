package load

import (
	"path"
	"strings"
)

func modulePath(goMod []byte) string {
	for _, line := range strings.Split(string(goMod), "\n") {
		if words := strings.Fields(line); len(words) >= 2 && words[0] == "module" {
			return strings.Trim(words[1], `"`)
		}
	}
	return ""
}

// moduleOf returns the folder of the nearest go.mod that was given, and the way down from there. If
// there's none, the root is "".
func (p *Program) moduleOf(folder string) (root, below string) {
	for root = folder; p.modules[root] == ""; root = path.Dir(root) {
		if root == path.Dir(root) || path.Base(root) == ".." {
			return "", ""
		}
		below = path.Join(path.Base(root), below)
	}
	return root, below
}

func (p *Program) findImportPaths() {
	for folder := range p.folders {
		if root, below := p.moduleOf(folder); root != "" {
			name := path.Join(p.modules[root], below)
			p.byImportPath[name] = append(p.byImportPath[name], folder)
		}
	}
}

// candidates returns the folders that an import may mean. The same module may have been given twice,
// as with a backup, and each copy only imports from itself.
func (p *Program) candidates(name, importer string) (folders []string) {
	own, _ := p.moduleOf(importer)
	for _, folder := range p.byImportPath[name] {
		root, _ := p.moduleOf(folder)
		if root == own {
			return []string{folder}
		}
		if p.modules[root] != p.modules[own] {
			folders = append(folders, folder)
		}
	}
	return folders
}
