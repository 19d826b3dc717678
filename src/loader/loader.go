// Package loader type-checks Go packages whose files are held in memory.
package loader

import (
	"errors"
	"fmt"
	"go/ast"
	"go/parser"
	"go/token"
	"go/types"
	"slices"
	"strings"
)

type File struct {
	Name     string
	Contents []byte
}

type Package struct {
	Name      string
	Files     []File
	GoVersion string
	ImportMap map[string]string
	Rigor     Rigor
}

// Rigor says how much of a package has to be right.
type Rigor int

const (
	// Lenient ignores type errors, and leaves the types that they touch invalid.
	Lenient Rigor = iota
	// Declarations checks everything but the bodies of functions.
	Declarations
	// Everything checks the bodies too.
	Everything
)

// A Loader checks each package once, when it's first asked for.
type Loader struct {
	sources  map[string]Package
	fileSet  *token.FileSet
	checked  map[string]*types.Package
	underway []string
	problems []error
}

func New(sources map[string]Package) *Loader {
	return &Loader{
		sources: sources,
		fileSet: token.NewFileSet(),
		checked: map[string]*types.Package{"unsafe": types.Unsafe},
	}
}

// Load returns the package, or all the problems that have been found in it and in its imports.
func (l *Loader) Load(path string) (*types.Package, error) {
	loaded, err := l.load(path)
	if len(l.problems) > 0 {
		return nil, errors.Join(l.problems...)
	}
	return loaded, err
}

func (l *Loader) load(path string) (*types.Package, error) {
	if loaded, ok := l.checked[path]; ok {
		return loaded, nil
	}
	if start := slices.Index(l.underway, path); start >= 0 {
		// A lenient package may be the one that closes the cycle, so it's recorded here.
		cycle := strings.Join(l.underway[start:], " -> ")
		l.problems = append(l.problems, fmt.Errorf("import cycle: %s -> %s", cycle, path))
		return nil, errors.New("import cycle")
	}
	source, ok := l.sources[path]
	if !ok {
		return nil, fmt.Errorf("package %s wasn't found", path)
	}

	l.underway = append(l.underway, path)
	defer func() { l.underway = l.underway[:len(l.underway)-1] }()

	config := types.Config{
		GoVersion:        source.GoVersion,
		IgnoreFuncBodies: source.Rigor != Everything,
		FakeImportC:      true,
		Importer:         importer{l, path},
		Error: func(err error) {
			if source.Rigor != Lenient {
				l.problems = append(l.problems, err)
			}
		},
	}
	// The go command may have taken the name from a mistaken test, so it only counts if the package
	// has no files left to say it.
	files, name := l.parse(source), source.Name
	if len(files) > 0 {
		name = files[0].Name.Name
	}
	loaded := types.NewPackage(path, name)
	// This error is the first of those that config.Error was given.
	_ = types.NewChecker(&config, l.fileSet, loaded, nil).Files(files)
	l.checked[path] = loaded
	return loaded, nil
}

func (l *Loader) parse(source Package) []*ast.File {
	var files []*ast.File
	for _, file := range source.Files {
		parsed, err := parser.ParseFile(l.fileSet, file.Name, file.Contents, parser.SkipObjectResolution)
		if err != nil {
			l.problems = append(l.problems, err)
			continue
		}
		files = append(files, parsed)
	}
	return files
}

type importer struct {
	loader *Loader
	from   string
}

func (i importer) Import(path string) (*types.Package, error) {
	source := i.loader.sources[i.from]
	if mapped, ok := source.ImportMap[path]; ok {
		path = mapped
	}
	imported, err := i.loader.load(path)
	if err == nil && source.Rigor == Everything && !CanImport(i.from, imported) {
		return nil, fmt.Errorf("%s isn't allowed to import it", i.from)
	}
	return imported, err
}

// CanImport applies the two rules that the go command adds to those of go/types: a program can't be
// imported, and an internal package only by those below its parent.
func CanImport(from string, imported *types.Package) bool {
	if imported.Name() == "main" {
		return false
	}
	path := "/" + imported.Path() + "/"
	at := strings.LastIndex(path, "/internal/")
	return at < 0 || at > 0 && strings.HasPrefix("/"+from+"/", path[:at+1])
}
