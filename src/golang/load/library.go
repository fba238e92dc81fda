package load

import (
	"errors"
	"go/ast"
	"go/build"
	"go/parser"
	"go/token"
	"go/types"
	"os"
	"os/exec"
	"path/filepath"
)

var sizes = types.SizesFor("gc", "amd64")

// library reads the declarations of standard packages. go/importer would run the go command, which
// the sandbox doesn't allow.
type library struct {
	system    build.Context
	positions *token.FileSet
	packages  map[string]*types.Package
	files     []*ast.File
}

type importerFunc func(name string) (*types.Package, error)

func (f importerFunc) Import(name string) (*types.Package, error) { return f(name) }

// likelyRoots lists where Go may be: around the go command, or beside a folder on the PATH.
func likelyRoots() (roots []string) {
	if command, err := exec.LookPath("go"); err == nil {
		command, _ = filepath.EvalSymlinks(command)
		roots = append(roots, filepath.Dir(filepath.Dir(command)))
	}
	for _, folder := range filepath.SplitList(os.Getenv("PATH")) {
		for _, beside := range []string{"go", "lib/go", "lib/golang"} {
			roots = append(roots, filepath.Join(filepath.Dir(folder), beside))
		}
	}
	return roots
}

// openLibrary searches for Go if goRoot is empty.
func openLibrary(goRoot string) (*library, error) {
	roots := []string{goRoot}
	if goRoot == "" {
		roots = likelyRoots()
	}
	for _, root := range roots {
		if _, err := os.ReadDir(filepath.Join(root, "src", "encoding", "binary")); err == nil {
			system := build.Default
			system.GOROOT, system.CgoEnabled = root, false
			return &library{system, token.NewFileSet(), map[string]*types.Package{"unsafe": types.Unsafe}, nil}, nil
		}
	}
	return nil, errors.New("can't read Go's standard library: set GOROOT to what `go env GOROOT` prints")
}

func (l *library) importPackage(name string) (*types.Package, error) {
	if known := l.packages[name]; known != nil {
		return known, nil
	}
	if !filepath.IsLocal(name) {
		return nil, errors.New("the path leads out of the library")
	}
	found, err := l.system.ImportDir(filepath.Join(l.system.GOROOT, "src", name), 0)
	if err != nil {
		return nil, err
	}

	var files []*ast.File
	for _, base := range found.GoFiles {
		file, err := parser.ParseFile(l.positions, filepath.Join(found.Dir, base), nil, parser.SkipObjectResolution)
		if err != nil {
			return nil, err
		}
		files = append(files, file)
	}
	l.files = append(l.files, files...)

	// Errors here are about the library's private parts, such as the packages that it vendors.
	config := types.Config{
		Importer: importerFunc(l.importPackage), Sizes: sizes, IgnoreFuncBodies: true, Error: func(error) {},
	}
	l.packages[name], _ = config.Check(name, l.positions, files, nil)
	return l.packages[name], nil
}
