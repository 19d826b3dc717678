#!/usr/bin/env python3
"""Runs the generated code with a nil in each place that a `require` covers, one at a time.

The cases cross where the field is, the layers of its type, and which of those layers a function of
the user's takes, if it doesn't take a whole struct around the field. A full value has to convert. A
nil has to fail with its path, and no function may see it.
"""
from helpers import enter_module, generate, go, write_package

LAYERS = [["*"], ["*", "*"], ["[]", "*"], ["*", "[]"], ["*", "[2]", "[]", "*"]]

# The old T's fields, the new T's, the hints, and how the path of each required field ends. The field
# Need has type Y, and @ stands for the case's number.
PLACES = [
    ("Need Y@", "Need Y@", "require T@.Need", "Need"),
    ("G []Group@", "G []*Group@", "require Group@.Need", "Need"),
    ("G *Group@", "G *Group@", "require T@.G.Need", "Need"),
    ("G *Group@", "Need Y@", "require Group@.Need; require T@.G", "Need|G"),
    ("G, H Group@", "Z Y@; H Group@", "require Group@.Need; drop T@.G; pair T@.Z = T@.G.Need", "Need"),
    ("O Outer@", "Z Y@", "require Outer@.G; require Group@.Need; drop T@.O; pair T@.Z = T@.O.G.Need", "Need|G"),
    ("G Group@", "G []Group@; Z Y@", "require T@.G.Need; pair T@.Z = T@.G.Need", "Need"),
    ("G *Group@", "G []Group@; Z bool", "require T@.G.Need; pair T@.Z = T@.G.Need", "Need"),
    ("N int; G *Group@; Next *T@", None, "require T@.G.Need; skip T@.Next.N; pair T@.Next.Next = T@.Next.Next", "Need"),
    ("G *Group@; Next *T@", None, "require T@.G.Need; skip T@.Next.G.N; pair T@.Next.Next = T@.Next.Next", "Need"),
    ("Need Y@; Next *T@", None, "require T@.Next.Need", "Next.Need"),
]

# The same for structs that are passed on whole, of which the new T has the old one's own. The hint
# `use take@` gives each Group to a function, and ~ stands for the old package.
WHOLE_PLACES = [
    ("G ~Group@", None, "require Group@.Need", "Need"),
    ("G *~Group@", None, "require T@.G.Need", "Need"),
    ("G [][2]*~Outer@", None, "require Group@.Need; require Outer@.G", r"Need|\]\.G"),
    ("G *[]~Outer@", None, "require Outer@.G.Need", "Need"),
    ("O ~Outer@", "O []~Outer@", "require T@.O.G.Need", "Need"),
    ("O ~Outer@", "O Outer@", "require T@.O.G.Need; use take@", "Need"),
    ("O ~Outer@", "O []Outer@", "require T@.O.G.Need; use take@", "Need"),
    ("G []*~Group@", "G []*Group@", "require Group@.Need; use take@", "Need"),
    ("G ~Group@", "Z Group@", "require T@.G.Need; pair T@.Z = T@.G via take@", "Need"),
    ("G ~Chain@", None, "require Group@.Need", "Need"),
    ("G ~Chain@", None, "require Chain@.Next.G.Need", "Next.G.Need"),
    ("G ~Hiding@", None, "require hidden@.Need; require Group@.Need", "Need"),
    ("G *struct { Need ~Y@ }", None, "require T@_G.Need", "Need"),
]

WALK = """
import ("fmt"; "log"; "reflect"; "regexp"; "strings"; "notas/v3"; "notas/v4")
// walk calls visit for each pointer, before it follows it. A chain ends after five links.
func walk(path string, v reflect.Value, visit func(string, reflect.Value)) {
	if strings.Count(path, "Next") > 5 { return }
	switch v.Kind() {
	case reflect.Pointer:
		visit(path, v)
		walk(path, v.Elem(), visit)
	case reflect.Slice, reflect.Array:
		if v.Len() == 0 { v.Set(reflect.MakeSlice(v.Type(), 2, 2)) }
		for i := 0; i < v.Len(); i++ { walk(fmt.Sprintf("%s[%d]", path, i), v.Index(i), visit) }
	case reflect.Struct:
		for i := 0; i < v.NumField(); i++ { walk(path+"."+v.Type().Field(i).Name, v.Field(i), visit) }
	}
}
func refuseNil(given any) {
	walk("", reflect.ValueOf(given), func(_ string, p reflect.Value) { if p.IsNil() { panic("a function got nil") } })
}
func try(converter any, ending string) {
	convert := reflect.ValueOf(converter)
	src := reflect.New(convert.Type().In(0).Elem())
	run := func() string { return fmt.Sprint(convert.Call([]reflect.Value{src})[1]) }
	walk("", src.Elem(), func(_ string, p reflect.Value) { p.Set(reflect.New(p.Type().Elem())) })
	if got := run(); got != "<nil>" { log.Fatalln(src.Type(), "is full, but gave", got) }

	required, tried := regexp.MustCompile(`\\.(`+ending+`)(\\[\\d\\])*$`), 0
	walk("", src.Elem(), func(path string, p reflect.Value) {
		if !required.MatchString(path) { return }
		was := p.Elem().Addr()
		p.SetZero()
		if got := run(); got != path[1:]+": is missing" { log.Fatalln(src.Type(), "has nil at", path[1:], "but gave", got) }
		p.Set(was)
		tried++
	})
	if tried == 0 { log.Fatalln(src.Type(), "has nothing at", ending) }
}
"""


def family(fields, layers):
    return f"""type Leaf@ int; type Y@ = {"".join(layers)}Leaf@; type T@ struct {{ {fields} }}
type Group@ struct {{ N int; Need Y@ }}; type Outer@ struct {{ G *Group@ }}
type Chain@ struct {{ G Group@; Next *Chain@ }}
type Hiding@ struct {{ H []*hidden@ }}; type hidden@ struct {{ Need Y@; G *Group@ }}\n"""


old, new, output, hints, calls = "", 'import "notas/v3"\n', WALK, [], []
for old_fields, new_fields, hinted, ending in PLACES:
    for layers in LAYERS:
        for kept in [None, *range(len(layers) + 1)]:  # the layers that a function doesn't take
            number = str(len(calls))
            old += family(old_fields, layers).replace("@", number)
            new_layers = layers if kept is None else [layer for layer in layers[:kept] if layer != "*"]
            new += family(new_fields or old_fields, new_layers).replace("@", number)
            hints += hinted.replace("@", number).split("; ")
            calls.append(f'try(ConvertT{number}, "{ending}")')
            if kept is not None:
                taken = "".join(layers[kept:])
                output += f"func f{number}(v {taken}v3.Leaf{number}) v4.Leaf{number} {{ refuseNil(v); return 1 }}\n"
                hints.append(f"use f{number}")

for old_fields, new_fields, hinted, ending in WHOLE_PLACES:
    for layers in LAYERS:
        number = str(len(calls))
        old += family(old_fields.replace("~", ""), layers).replace("@", number)
        new += family((new_fields or old_fields).replace("~", "v3."), layers).replace("@", number)
        hints += hinted.replace("@", number).split("; ")
        calls.append(f"try(ConvertT{number}, `{ending}`)")
        output += "func take@(v v3.Group@) v4.Group@ { refuseNil(v); return v4.Group@{} }\n".replace("@", number)

enter_module()
write_package("v3", old)
write_package("v4", new)
write_package("conv", output + "func main() {\n" + "\n".join(calls) + "\n}\n", name="main")
roots = [f"T{number}" for number in range(len(calls))]
report = generate(roots, hints, exit_codes=[1]).stdout  # Some pairs are meant to be refused.
go("run", "./conv")
print(report.splitlines()[-1])
