package loader

import (
	"bytes"
	"fmt"
	"go/ast"
	"go/parser"
	"go/token"
	"go/types"
	"maps"
	"regexp"
	"slices"
)

// Names are those at the top level of some files. Each maps to the name of a file that has it.
type Names struct {
	Declared map[string]string
	Imported map[string]string // only by imports that give a name
}

var declarationStart = regexp.MustCompile(`(?m)^(func|var|const|type)\b`)

// ReadNames finds what it can in files that may have any mistake. It passes over those that aren't
// in the package packageName.
func ReadNames(packageName string, files []File) Names {
	names := Names{map[string]string{}, map[string]string{}}
	for _, file := range files {
		parsed, err := parseLoosely(file.Contents)
		if parsed.Name.Name != packageName {
			continue
		}
		names.add(parsed, file.Name)
		if err == nil {
			continue
		}

		// A mistake can swallow the declarations after it, so each is parsed by itself too.
		marked := declarationStart.ReplaceAll(file.Contents, []byte("\x00package p; $1"))
		for _, piece := range bytes.Split(marked, []byte{0}) {
			parsed, _ = parseLoosely(piece)
			names.add(parsed, file.Name)
		}
	}
	return names
}

// parseLoosely goes on to the end, and returns what it understood along with any error.
func parseLoosely(code []byte) (*ast.File, error) {
	return parser.ParseFile(token.NewFileSet(), "", string(code), parser.AllErrors)
}

func (n Names) add(parsed *ast.File, fileName string) {
	for name := range parsed.Scope.Objects {
		n.Declared[name] = fileName
	}
	for _, imported := range parsed.Imports {
		if imported.Name != nil {
			n.Imported[imported.Name.Name] = fileName
		}
	}
}

// CheckNoClash fails if a file of the package `in` declares one of these names, or means an import
// or one of Go's own names by it.
func (n Names) CheckNoClash(file File, in *types.Package) error {
	parsed, err := parseLoosely(file.Contents)
	if err != nil {
		return err
	}
	for _, name := range slices.Sorted(maps.Keys(parsed.Scope.Objects)) {
		for _, places := range []map[string]string{n.Declared, n.Imported} {
			if place, ok := places[name]; ok {
				return fmt.Errorf("%s: %s would be redeclared in %s", place, name, file.Name)
			}
		}
	}
	for _, used := range parsed.Unresolved {
		if place, ok := n.Declared[used.Name]; ok && in.Scope().Lookup(used.Name) == nil {
			return fmt.Errorf("%s: %s means something else in %s", place, used.Name, file.Name)
		}
	}
	return nil
}
