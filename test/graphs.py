#!/usr/bin/env python3
"""Runs the generated code on random graphs, in structs that hold themselves in every kind of way.

A plain walk says what's right. If it comes back to a struct that it's still in, the converter has to
fail with that path. Otherwise the whole value has to arrive, however many pointers share a part.
"""
from helpers import enter_module, generate, go, write_package

WRAPPERS = ["*", "**", "[]", "[]*", "[2]*", "*[]", "[][]"]

# The structs of both families, and the hints. ~ stands for the wrapper, and @ for the case's number.
CASES = [
    ("type T@ struct { N int; A, B ~T@ }", ""),
    ("type T@ struct { A []U@ }; type U@ struct { N int; Back ~T@; Next *U@ }", ""),
    # A struct has the same address as its first field.
    ("type T@ struct { First U@; A *U@ }; type U@ struct { Back ~T@; N int }", ""),
    # T can't hold itself, and U and V each can, without the other.
    ("type T@ struct { A, B *U@ }; type U@ struct { V *V@; Next ~U@ }; type V@ struct { N int; Next ~V@ }", ""),
    ("type T@ struct { G U@ }; type U@ struct { N int; Back ~T@ }", "pair T@.G.N = T@.G.N"),
    ("type T@ struct { A ~struct { N int; Back *T@ } }", ""),
    # The revisions share these structs, but the code follows them to check or to obey a hint.
    ("type T@ struct { A comum.U@ }", "require U@.Need"),
    ("type T@ struct { A comum.U@; Next *T@ }", "require hidden@.Need"),
    ("type T@ struct { A comum.V@ }", "pair V@.N = V@.N"),
]
SHARED = """type U@ struct { N int; Need *Set; In hidden@ }; type hidden@ struct { Need *Set; Next ~U@ }
type V@ struct { N int; Next ~V@ }"""

WALK = """
import ("encoding/json"; "fmt"; "notas/comum"; "log"; "math/rand"; "reflect"; "slices")
var rng = rand.New(rand.NewSource(1))
// A pointer or a slice is nil, new or one that was made before, but a *Set is never nil. A budget
// keeps the graph small.
type maker struct { made map[reflect.Type][]reflect.Value; budget int }
func (m *maker) fill(v reflect.Value) {
	if v.Type() == reflect.TypeOf(new(comum.Set)) { v.Set(reflect.ValueOf(new(comum.Set))); return }
	switch t := v.Type(); t.Kind() {
	case reflect.Int:
		v.SetInt(rng.Int63n(1000))
	case reflect.Struct:
		m.made[v.Addr().Type()] = append(m.made[v.Addr().Type()], v.Addr())
		for i := 0; i < v.NumField(); i++ { m.fill(v.Field(i)) }
	case reflect.Array:
		for i := 0; i < v.Len(); i++ { m.fill(v.Index(i)) }
	default:
		if known := m.made[t]; len(known) > 0 && rng.Intn(5) == 0 {
			v.Set(known[rng.Intn(len(known))])
		} else if m.budget--; m.budget < 0 || rng.Intn(4) == 0 {
			return
		} else if t.Kind() == reflect.Pointer {
			v.Set(reflect.New(t.Elem()))
			m.fill(v.Elem())
		} else {
			v.Set(reflect.MakeSlice(t, 2, 2))
			m.made[t] = append(m.made[t], v, v.Slice(1, 2))
			m.fill(v.Index(0))
			m.fill(v.Index(1))
		}
	}
}
// firstCycle returns the path at which a walk comes back to one of the structs that it's in.
func firstCycle(path string, v reflect.Value, around []any) (found string) {
	switch v.Kind() {
	case reflect.Pointer:
		return firstCycle(path, v.Elem(), around)
	case reflect.Slice, reflect.Array:
		for i := 0; i < v.Len() && found == ""; i++ { found = firstCycle(fmt.Sprintf("%s[%d]", path, i), v.Index(i), around) }
	case reflect.Struct:
		if slices.Contains(around, v.Addr().Interface()) { return path[1:] }
		around = append(around, v.Addr().Interface())
		for i := 0; i < v.NumField() && found == ""; i++ { found = firstCycle(path+"."+v.Type().Field(i).Name, v.Field(i), around) }
	}
	return found
}
func text(v reflect.Value) string {
	encoded, err := json.Marshal(v.Interface())
	if err != nil { log.Fatal(err) }
	return string(encoded)
}
func try(converter any) {
	convert, cycles := reflect.ValueOf(converter), 0
	for trial := 0; trial < 500; trial++ {
		src := reflect.New(convert.Type().In(0).Elem())
		(&maker{map[reflect.Type][]reflect.Value{}, rng.Intn(12)}).fill(src.Elem())
		got := convert.Call([]reflect.Value{src})
		if path := firstCycle("", src, nil); path != "" {
			if fmt.Sprint(got[1]) != path+": closes a cycle" { log.Fatalln(src.Type(), "has a cycle at", path, "but gave", got[1]) }
			cycles++
		} else if text(got[0]) != text(src) {
			log.Fatalln(src.Type(), text(src), "gave", text(got[0]), got[1])
		}
	}
	if cycles < 10 || cycles > 450 { log.Fatalln(convert.Type(), "had", cycles, "cycles") }
}
"""

family, shared, hints, roots = 'import "notas/comum"\n', "type Set bool\n", [], []
for structs, hinted in CASES:
    for wrapper in WRAPPERS:
        number = str(len(roots))
        family += structs.replace("~", wrapper).replace("@", number) + "\n"
        shared += SHARED.replace("~", wrapper).replace("@", number) + "\n"
        hints.append(hinted.replace("@", number))
        roots.append(f"T{number}")

enter_module()
write_package("v3", family)
write_package("v4", family)
write_package("comum", shared)
calls = "".join(f"try(Convert{root})\n" for root in roots)
write_package("conv", f"{WALK}func main() {{\n{calls}}}\n", name="main")
generate(roots, hints)
go("run", "./conv")
