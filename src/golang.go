// The Go side of golang.stet. stet adds its types and a main function to this package.
package main

import (
	"fmt"
	"go/build"
	"go/constant"
	"go/format"
	"go/types"
	"io"
	"maps"
	"reflect"
	"regexp"
	"slices"
	"strconv"
	"strings"

	"invconv/src/loader"
)

func Describe(sources Sources) (Model, error) {
	packages := loader.New(loaderPackages(sources))
	var loaded [3]*types.Package
	for i, path := range []string{sources.From, sources.To, sources.Output} {
		var err error
		if loaded[i], err = packages.Load(path); err != nil {
			return Model{}, GoError{Message: err.Error()}
		}
	}
	from, to, output := loaded[0], loaded[1], loaded[2]

	declarations := output.Scope().Names()
	declarations = slices.AppendSeq(declarations, maps.Keys(testNames(sources, output).Declared))
	slices.Sort(declarations)

	d := describer{
		output:   output,
		standard: map[string]bool{},
		aliases:  map[*types.Package]string{},
		taken:    map[string]bool{},
	}
	for _, name := range declarations {
		d.taken[name] = true
	}
	for _, each := range sources.Packages {
		d.standard[each.Path] = each.IsStandard
	}
	if from != to && from.Name() == to.Name() {
		d.alias(from, "from"+from.Name())
		d.alias(to, "to"+to.Name())
	}

	model := Model{OutputName: output.Name(), OutputDeclarations: declarations}
	model.FromTypes = d.declaredTypes(from)
	model.ToTypes = d.declaredTypes(to)
	model.Functions = d.functions()
	model.FromConstants = d.constants(from)
	model.ToConstants = d.constants(to)
	model.FromCodes = d.codes(from)
	model.ToCodes = d.codes(to)
	model.Types = d.described
	return model, nil
}

func FormatAndCheck(sources Sources, name string, code string) (string, error) {
	formatted, err := format.Source([]byte(code))
	if err != nil {
		return "", GoError{Message: name + ":" + err.Error()}
	}

	packages := loaderPackages(sources)
	output := packages[sources.Output]
	file := loader.File{Name: name, Contents: formatted}
	output.Files = append(output.Files, file)
	output.Rigor = loader.Everything
	packages[sources.Output] = output
	loaded, err := loader.New(packages).Load(sources.Output)
	if err == nil {
		err = testNames(sources, loaded).CheckNoClash(file, loaded)
	}
	if err != nil {
		return "", GoError{Message: err.Error()}
	}
	return string(formatted), nil
}

func testNames(sources Sources, output *types.Package) loader.Names {
	var files []loader.File
	for _, file := range sources.OutputTests {
		files = append(files, loader.File(file))
	}
	return loader.ReadNames(output.Name(), files)
}

func IsBuiltFor(system System, name string) bool {
	context := build.Context{GOOS: system.Os, GOARCH: system.Arch, BuildTags: system.Tags}
	context.OpenFile = func(string) (io.ReadCloser, error) {
		return io.NopCloser(strings.NewReader("package p")), nil
	}
	matches, _ := context.MatchFile("", name) // It can only fail on the file's contents.
	return matches
}

// loaderPackages asks for sound declarations in the two families. The output package is let off,
// since its own code may use converters that aren't written yet.
func loaderPackages(sources Sources) map[string]loader.Package {
	packages := map[string]loader.Package{}
	for _, given := range sources.Packages {
		each := loader.Package{Name: given.Name, ImportMap: given.ImportMap}
		if given.GoVersion != "" {
			each.GoVersion = "go" + given.GoVersion
		}
		if (given.Path == sources.From || given.Path == sources.To) && given.Path != sources.Output {
			each.Rigor = loader.Declarations
		}
		for _, file := range given.Files {
			each.Files = append(each.Files, loader.File(file))
		}
		packages[given.Path] = each
	}
	return packages
}

type describer struct {
	output      *types.Package
	standard    map[string]bool // by import path
	aliases     map[*types.Package]string
	taken       map[string]bool // the aliases in use, and the output package's own names
	ids         numbering
	underlyings numbering
	described   []GoType // by id
}

func (d *describer) declaredTypes(in *types.Package) map[string]Int {
	ids := map[string]Int{}
	for _, name := range in.Scope().Names() {
		if declared, ok := in.Scope().Lookup(name).(*types.TypeName); ok {
			if generic, ok := declared.Type().(*types.Named); !ok || generic.TypeParams().Len() == 0 {
				ids[name] = d.describe(declared.Type(), name)
			}
		}
	}
	return ids
}

// functions lists those of the output package that could convert a value.
func (d *describer) functions() []Function {
	var functions []Function
	for _, name := range d.output.Scope().Names() {
		declared, ok := d.output.Scope().Lookup(name).(*types.Func)
		if !ok {
			continue
		}
		signature := declared.Type().(*types.Signature)
		results := signature.Results()
		canFail := results.Len() == 2 &&
			types.Identical(results.At(1).Type(), types.Universe.Lookup("error").Type())
		takesOne := signature.Params().Len() == 1 && !signature.Variadic()
		if takesOne && signature.TypeParams().Len() == 0 && (results.Len() == 1 || canFail) {
			from := d.describe(signature.Params().At(0).Type(), name)
			to := d.describe(results.At(0).Type(), name)
			functions = append(functions, Function{Name: name, From: from, To: to, CanFail: canFail})
		}
	}
	return functions
}

func (d *describer) constants(family *types.Package) map[string]Constant {
	constants := map[string]Constant{}
	for _, declared := range exportedConstants(family) {
		name := declared.Name()
		described := Constant{Written: name, Value: scalar(declared.Val()), Spelling: name}
		if alias := d.qualifier(&described.Imports)(family); alias != "" {
			described.Spelling = alias + "." + name
		}
		if isTyped(declared) {
			id := d.describe(declared.Type(), name)
			described.TypeID = &id
		}
		constants[name] = described
	}
	return constants
}

func scalar(value constant.Value) Scalar {
	switch value.Kind() {
	case constant.Bool:
		return ScalarBoolean{Value: constant.BoolVal(value)}
	case constant.String:
		return ScalarString{Value: []byte(constant.StringVal(value))}
	}

	// The numerator is unknown for a complex number, and for one far beyond the range of any type.
	number := constant.ToFloat(value)
	if constant.Num(number).Kind() == constant.Unknown {
		return ScalarOther{}
	}
	fraction := constant.Num(number).ExactString() + "/" + constant.Denom(number).ExactString()
	return ScalarNumber{Value: strings.TrimSuffix(fraction, "/1")}
}

// codes lists each type's constants: those of its own package, and those that the family adds.
func (d *describer) codes(family *types.Package) map[Int]map[string]string {
	var homes []*types.Package
	for _, t := range d.ids.types {
		if home := homeOfBasic(t); home != nil && home != family && !slices.Contains(homes, home) {
			homes = append(homes, home)
		}
	}

	codes := map[Int]map[string]string{}
	for _, in := range append(homes, family) {
		for _, declared := range exportedConstants(in) {
			if !isTyped(declared) || in != family && in != homeOfBasic(declared.Type()) {
				continue
			}
			id := d.describe(declared.Type(), declared.Name())
			if codes[id] == nil {
				codes[id] = map[string]string{}
			}
			codes[id][declared.Name()] = showCode(declared.Val())
		}
	}
	return codes
}

// homeOfBasic returns the package that declares t, if t is a named string, number or bool.
func homeOfBasic(t types.Type) *types.Package {
	if named, ok := types.Unalias(t).(*types.Named); ok {
		if _, ok := named.Underlying().(*types.Basic); ok {
			return named.Obj().Pkg()
		}
	}
	return nil
}

// exportedConstants leaves out any that has a mistake, as a lenient package's may.
func exportedConstants(in *types.Package) []*types.Const {
	var constants []*types.Const
	for _, name := range in.Scope().Names() {
		declared, ok := in.Scope().Lookup(name).(*types.Const)
		if ok && declared.Exported() && declared.Val().Kind() != constant.Unknown {
			constants = append(constants, declared)
		}
	}
	return constants
}

func isTyped(declared *types.Const) bool {
	basic, ok := declared.Type().(*types.Basic)
	return !ok || basic.Info()&types.IsUntyped == 0
}

// showCode writes a typed constant's value. A whole number looks the same in every type.
func showCode(value constant.Value) string {
	if whole := constant.ToInt(value); whole.Kind() == constant.Int {
		return whole.ExactString()
	}
	if value.Kind() == constant.Float {
		exact, _ := constant.Float64Val(value) // It was rounded to its type when it was declared.
		return strconv.FormatFloat(exact, 'g', -1, 64)
	}
	return value.ExactString()
}

// describe returns the id of t. If t is or holds a struct with no name, that's called `place`.
// A type that the output package couldn't name is described again if a way to do so turns up.
func (d *describer) describe(written types.Type, place string) Int {
	t := types.Unalias(written)
	id, isNew := d.ids.number(t)
	if isNew {
		d.described = append(d.described, GoType{})
	} else if d.described[id].IsNameable {
		return id
	}

	spelled := d.withoutHiddenAliases(t)
	if _, ok := t.(*types.Named); ok && !d.isNameable(spelled) {
		spelled = d.withoutHiddenAliases(written)
	}
	described := GoType{IsNameable: d.isNameable(spelled)}
	if !isNew && !described.IsNameable {
		return id
	}

	described.Spelling = types.TypeString(spelled, d.qualifier(&described.Imports))
	switch t := t.(type) {
	case *types.Named:
		described.Name, place = t.Obj().Name(), t.Obj().Name()
	case *types.Struct:
		described.Name = place
	}

	// The entry is stored before its shape is known, since the shape may lead back to it.
	d.described[id] = described
	shape, sealed := d.shape(t, place)
	d.described[id].Shape, d.described[id].Sealed = shape, sealed
	return id
}

// qualifier names packages as the generated file does, and adds their declarations to imports.
func (d *describer) qualifier(imports *[]string) types.Qualifier {
	return func(in *types.Package) string {
		if in == d.output {
			return ""
		}
		alias, declaration := d.alias(in, in.Name()), strconv.Quote(in.Path())
		if !strings.HasSuffix("/"+in.Path(), "/"+alias) || alias != in.Name() {
			declaration = alias + " " + declaration
		}
		*imports = append(*imports, declaration)
		return alias
	}
}

// shape also returns what t holds, if it's a struct that's never taken apart.
func (d *describer) shape(t types.Type, place string) (shape Shape, sealed []Int) {
	switch underlying := t.Underlying().(type) {
	case *types.Basic:
		name := types.Typ[underlying.Kind()].Name() // byte and rune become uint8 and int32
		switch {
		case name == "bool":
			return ShapeBoolean{}, nil
		case name == "string":
			return ShapeString{}, nil
		case slices.Contains(IntegerCases(), Integer(name)):
			return ShapeInteger{Value: Integer(name)}, nil
		case slices.Contains(FloatCases(), Float(name)):
			return ShapeFloat{Value: Float(name)}, nil
		}
	case *types.Pointer:
		if !isEndless(t) {
			return ShapePointer{Value: d.describe(underlying.Elem(), place)}, nil
		}
	case *types.Slice:
		if !isEndless(t) {
			return ShapeSlice{Value: d.describe(underlying.Elem(), place)}, nil
		}
	case *types.Array:
		if !isEndless(t) {
			item := d.describe(underlying.Elem(), place)
			return ShapeArray{Value: Array{Size: Int(underlying.Len()), Item: item}}, nil
		}
	case *types.Struct:
		// The fields of a type such as sql.NullInt64 only mean something together.
		if named, ok := t.(*types.Named); ok && d.standard[named.Obj().Pkg().Path()] {
			for i := range named.TypeArgs().Len() {
				sealed = append(sealed, d.describe(named.TypeArgs().At(i), place))
			}
			break
		}
		fields := d.fields(t, underlying, nil, nil, place)
		if len(fields) == 0 || slices.ContainsFunc(fields, func(f Field) bool { return f.IsAccessible }) {
			return ShapeRecord{Value: fields}, nil
		}
		for _, field := range fields {
			sealed = append(sealed, field.TypeID)
		}
	}
	number, _ := d.underlyings.number(t.Underlying())
	return ShapeOpaque{Value: number}, sealed
}

// isEndless reports whether t holds itself with no struct between, as `type Tree []Tree` does.
func isEndless(t types.Type) bool {
	var seen numbering
	for {
		if _, isNew := seen.number(t); !isNew {
			return true
		}
		holder, ok := t.Underlying().(interface{ Elem() types.Type })
		if !ok {
			return false
		}
		t = holder.Elem()
	}
}

// fields lists the fields of `in`, which `owner` embeds through the fields with these names and
// indexes. An embedded struct that can't be named is replaced by its own fields, since Go promotes
// them.
func (d *describer) fields(owner types.Type, in *types.Struct, names []string, indexes []int, place string) []Field {
	var fields []Field
	for i := range in.NumFields() {
		field := in.Field(i)
		if field.Name() == "_" {
			continue
		}
		path, route := append(slices.Clone(names), field.Name()), append(slices.Clone(indexes), i)

		// A struct that's embedded in several places has the same *types.Var in each.
		found, foundAt, _ := types.LookupFieldOrMethod(owner, true, d.output, field.Name())
		isAccessible := found == field && slices.Equal(foundAt, route)
		if inner, ok := field.Type().Underlying().(*types.Struct); ok && field.Embedded() && !isAccessible {
			fields = append(fields, d.fields(owner, inner, path, route, place)...)
			continue
		}

		described := Field{
			Name:         field.Name(),
			TypeID:       d.describe(field.Type(), place+"_"+field.Name()),
			Tags:         tagNames(reflect.StructTag(in.Tag(i))),
			IsEmbedded:   field.Embedded(),
			IsAccessible: isAccessible,
		}
		if !described.IsAccessible {
			described.Name = strings.Join(path, ".")
		}
		fields = append(fields, described)
	}
	return fields
}

// tagNames only reads the keys that name a field, and not one such as `validate:"required"`.
func tagNames(tag reflect.StructTag) []string {
	var names []string
	for _, key := range []string{"xml", "json", "yaml", "toml", "bson", "db"} {
		name, _, _ := strings.Cut(tag.Get(key), ",")
		if key == "xml" {
			name = name[strings.LastIndex(name, " ")+1:] // after any namespace
		}
		if name != "" && name != "-" && !slices.Contains(names, name) {
			names = append(names, name)
		}
	}
	return names
}

// withoutHiddenAliases returns a type that's identical to t, in which each alias that the output
// package can't name is replaced by what it stands for.
func (d *describer) withoutHiddenAliases(t types.Type) types.Type {
	if d.isNameable(t) {
		return t
	}
	switch t := t.(type) {
	case *types.Alias:
		return d.withoutHiddenAliases(t.Rhs())
	case *types.Pointer:
		return types.NewPointer(d.withoutHiddenAliases(t.Elem()))
	case *types.Slice:
		return types.NewSlice(d.withoutHiddenAliases(t.Elem()))
	case *types.Array:
		return types.NewArray(d.withoutHiddenAliases(t.Elem()), t.Len())
	case *types.Chan:
		return types.NewChan(t.Dir(), d.withoutHiddenAliases(t.Elem()))
	case *types.Map:
		return types.NewMap(d.withoutHiddenAliases(t.Key()), d.withoutHiddenAliases(t.Elem()))
	case *types.Struct:
		fields, tags := make([]*types.Var, t.NumFields()), make([]string, t.NumFields())
		for i := range fields {
			fields[i], tags[i] = t.Field(i), t.Tag(i)
			if field := fields[i]; !field.Embedded() { // An embedded field is named by its type.
				plain := d.withoutHiddenAliases(field.Type())
				fields[i] = types.NewField(field.Pos(), field.Pkg(), field.Name(), plain, false)
			}
		}
		return types.NewStruct(fields, tags)
	case *types.Named:
		var arguments []types.Type
		for i := range t.TypeArgs().Len() {
			arguments = append(arguments, d.withoutHiddenAliases(t.TypeArgs().At(i)))
		}
		if len(arguments) > 0 {
			// It can only fail if it's asked to validate the arguments.
			instance, _ := types.Instantiate(nil, t.Origin(), arguments, false)
			return instance
		}
	}
	return t
}

func (d *describer) isNameable(t types.Type) bool {
	isVisible := func(object types.Object) bool {
		return object.Pkg() == nil || object.Pkg() == d.output ||
			object.Exported() && loader.CanImport(d.output.Path(), object.Pkg())
	}
	switch t := t.(type) {
	case *types.Basic:
		return t.Kind() != types.Invalid
	case *types.Alias:
		return isVisible(t.Obj()) && d.areNameable(t.TypeArgs())
	case *types.Named:
		return isVisible(t.Obj()) && d.areNameable(t.TypeArgs())
	case *types.Map:
		return d.isNameable(t.Key()) && d.isNameable(t.Elem())
	case interface{ Elem() types.Type }:
		return d.isNameable(t.Elem())
	case *types.Struct:
		for i := range t.NumFields() {
			field := t.Field(i)
			if !field.Exported() && field.Pkg() != d.output || !d.isNameable(field.Type()) {
				return false
			}
		}
		return true
	case *types.Interface:
		return t.Empty()
	}
	return false // No conversion needs to spell out a function's type.
}

func (d *describer) areNameable(list *types.TypeList) bool {
	for i := range list.Len() {
		if !d.isNameable(list.At(i)) {
			return false
		}
	}
	return true
}

// The names that the generated code uses for its own variables and imports.
var reservedName = regexp.MustCompile(`^(dst|src|err|i[0-9]*|fmt|math|cycleGuard[0-9]*)$`)

// alias returns the name by which the generated file refers to a package.
func (d *describer) alias(of *types.Package, wanted string) string {
	if _, ok := d.aliases[of]; !ok {
		alias := wanted
		for n := 2; d.taken[alias] || reservedName.MatchString(alias) ||
			types.Universe.Lookup(alias) != nil; n++ {
			alias = fmt.Sprintf("%s_%d", wanted, n)
		}
		d.aliases[of], d.taken[alias] = alias, true
	}
	return d.aliases[of]
}

// A numbering gives identical types the same number, counting from 0.
type numbering struct {
	types   []types.Type
	buckets map[string][]int
}

func (n *numbering) number(t types.Type) (number int, isNew bool) {
	key := roughKey(t)
	for _, known := range n.buckets[key] {
		// Two types that failed to load look identical, though nothing is known about them.
		if types.Identical(n.types[known], t) && !strings.HasSuffix(key, "invalid type") {
			return known, false
		}
	}
	if n.buckets == nil {
		n.buckets = map[string][]int{}
	}
	n.buckets[key] = append(n.buckets[key], len(n.types))
	n.types = append(n.types, t)
	return len(n.types) - 1, true
}

// roughKey is the same for identical types, and seldom for others.
func roughKey(t types.Type) string {
	switch t := types.Unalias(t).(type) {
	case *types.Basic:
		return types.Typ[t.Kind()].Name()
	case *types.Named:
		return t.Obj().Name()
	case interface{ Elem() types.Type }:
		return "[]" + roughKey(t.Elem())
	case *types.Struct:
		key := "struct"
		for i := range t.NumFields() {
			key += " " + t.Field(i).Name()
		}
		return key
	}
	return ""
}
