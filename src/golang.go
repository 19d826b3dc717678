// The Go side of golang.stet. stet adds its types and a main function to this package.
package main

import (
	"go/format"

	"invconv/src/loader"
)

func FormatAndCheck(sources Sources, name string, code string) (string, error) {
	formatted, err := format.Source([]byte(code))
	if err != nil {
		return "", GoError{Message: name + ":" + err.Error()}
	}

	packages := loaderPackages(sources)
	output := packages[sources.Output]
	output.Files = append(output.Files, loader.File{Name: name, Contents: formatted})
	output.Rigor = loader.Everything
	packages[sources.Output] = output
	if _, err := loader.New(packages).Load(sources.Output); err != nil {
		return "", GoError{Message: err.Error()}
	}
	return string(formatted), nil
}

// loaderPackages asks for sound declarations in the two families. The output package is let off,
// since its own code may use converters that aren't written yet.
func loaderPackages(sources Sources) map[string]loader.Package {
	packages := map[string]loader.Package{}
	for _, given := range sources.Packages {
		each := loader.Package{ImportMap: given.ImportMap}
		if given.GoVersion != "" {
			each.GoVersion = "go" + given.GoVersion
		}
		if (given.Path == sources.From || given.Path == sources.To) && given.Path != sources.Output {
			each.Rigor = loader.Declarations
		}
		for _, file := range given.Files {
			each.Files = append(each.Files, loader.File(file))
		}
		packages[given.Path] = each
	}
	return packages
}
