#!/usr/bin/env python3
"""Checks the report against what the generated code really does, on random revisions.

Every source field is given a number of its own, and the converters are run. A destination field has
to be zero exactly when it's listed as unfilled, and a number has to be missing from the result
exactly when its field is listed as dropped. No value may land in a field of another name, unless a
hint put it there. Each converter is run on an empty struct too, whose pointers are all nil.
"""
import os
import random
import re
import subprocess
import sys
from pathlib import Path

FAMILIES = 150
LEAVES = ["Cep", "CEP", "Nome", "Valor", "Uf", "Qtd"]
GROUPS = ["Emit", "Dest", "Local", "Total"]
NUMBERS = ["int16", "int32", "int64", "uint16", "uint", "float64"]
WRAPPERS = ["", "", "", "*", "*", "[]", "[]*"]

rng = random.Random(int(sys.argv[1]) if len(sys.argv) > 1 else 1)


# A struct is a dict from each field's name to its wrapper and its type, which may be a struct too.
def new_struct(depth):
    fields = {name: (rng.choice(WRAPPERS), rng.choice(NUMBERS)) for name in rng.sample(LEAVES, 3)}
    for name in rng.sample(GROUPS, rng.randrange(3) if depth < 3 else 0):
        fields[name] = (rng.choice(WRAPPERS), new_struct(depth + 1))
    return fields


def revised(struct):
    fields = {}
    for name, (wrapper, kind) in struct.items():
        is_group = isinstance(kind, dict)
        kind = revised(kind) if is_group else rng.choice([kind, kind, rng.choice(NUMBERS)])
        wrapper = rng.choice([wrapper, wrapper, rng.choice(WRAPPERS)])
        change = rng.randrange(10)
        if change == 0 and is_group:
            fields.update(kind)
        elif change == 1:
            fields[rng.choice(GROUPS)] = (rng.choice(["", "*"]), {name: (wrapper, kind)})
        elif change == 2:
            fields[rng.choice(GROUPS if is_group else LEAVES)] = (wrapper, kind)
        else:
            fields[name] = (wrapper, kind)
    return fields


# Each struct's type is named after its path, so that a line of the report gives a whole path.
def declare(path, struct):
    text, members = "", ""
    for name, (wrapper, kind) in struct.items():
        if isinstance(kind, dict):
            text += declare(f"{path}_{name}", kind)
            kind = f"{path}_{name}"
        members += f"{name} {wrapper}{kind}; "
    return text + f"type {path} struct {{ {members}}}\n"


def leaves(path, struct, enters_lists):
    for name, (wrapper, kind) in struct.items():
        if not isinstance(kind, dict):
            yield f"{path}.{name}"
        elif enters_lists or "[]" not in wrapper:
            yield from leaves(f"{path}.{name}", kind, enters_lists)


DRIVER = """package main
import ("fmt"; "log"; "reflect")
var next int16
func walk(side, path string, v reflect.Value) {
	switch v.Kind() {
	case reflect.Pointer:
		if side == "src" { v.Set(reflect.New(v.Type().Elem())) }
		if !v.IsNil() { walk(side, path, v.Elem()) }
	case reflect.Slice:
		if side == "src" { v.Set(reflect.MakeSlice(v.Type(), 1, 1)) }
		for i := 0; i < v.Len(); i++ { walk(side, path, v.Index(i)) }
	case reflect.Struct:
		for i := 0; i < v.NumField(); i++ { walk(side, path+"."+v.Type().Field(i).Name, v.Field(i)) }
	default:
		if side == "src" { next++; v.Set(reflect.ValueOf(next).Convert(v.Type())) }
		if !v.IsZero() { fmt.Println(side, path, v) }
	}
}
func main() {
	for _, each := range []any{CONVERTERS} {
		convert := reflect.ValueOf(each)
		src := reflect.New(convert.Type().In(0).Elem())
		convert.Call([]reflect.Value{src})
		walk("src", src.Elem().Type().Name(), src.Elem())
		got := convert.Call([]reflect.Value{src})
		if !got[1].IsNil() { log.Fatal(got[1]) }
		walk("dst", src.Elem().Type().Name(), got[0])
	}
}
"""

old = {f"F{n}": new_struct(0) for n in range(FAMILIES)}
new = {root: revised(struct) for root, struct in old.items()}

# Go ignores a go.mod at the top of the temporary folder.
for folder in ["old", "next", "conv"]:
    os.makedirs(f"work/{folder}")
os.chdir("work")
Path("go.mod").write_text("module revisions\ngo 1.21\n")
for package, family in [("old", old), ("next", new)]:
    declarations = "".join(declare(root, struct) for root, struct in family.items())
    Path(f"{package}/types.go").write_text(f"package {package}\n{declarations}")
Path("conv/main.go").write_text(DRIVER.replace("CONVERTERS", ",".join(f"Convert{root}" for root in old)))

hints = []
for root in list(old)[::2]:
    targets, sources = list(leaves(root, new[root], False)), list(leaves(root, old[root], False))
    if targets and sources:
        hints.append((rng.choice(targets), rng.choice(sources)))

# A hint into a group that's too close to call is rightly refused, and is then taken out.
while True:
    Path("hints").write_text("".join(f"pair {target} = {source}\n" for target, source in hints))
    options = "--from ./old --to ./next --hints hints --out conv/gen.go".split()
    run = subprocess.run([os.environ["PROGRAM"], *options, *old], capture_output=True, text=True)
    refused = re.match(r"invconv: hint on line (\d+): \S+ is inside ", run.stderr)
    if not refused:
        break
    del hints[int(refused[1]) - 1]
assert run.returncode == 1 and len(hints) > FAMILIES / 3, run.stderr

listed = {"unfilled": [], "dropped": []}
for kind, name in re.findall(r"^  (unfilled|dropped) +(\S+)", run.stdout, re.M):
    listed[kind].append(name.replace("_", ".") + ".")


def times_listed(kind, path):
    return sum(f"{path}.".startswith(name) for name in listed[kind])


source_of, filled = {}, {}
for line in subprocess.check_output(["go", "run", "./conv"], text=True).splitlines():
    side, path, number = line.split()
    if side == "src":
        source_of[number] = path
    else:
        filled[path] = source_of[number]

for root, struct in new.items():
    for path in leaves(root, struct, True):
        assert (path in filled) + times_listed("unfilled", path) == 1, path
for path in source_of.values():
    readers = [target for target, source in filled.items() if source == path]
    by_hint = sum((target, path) in hints for target in readers)
    # A hint may read a field whose group is also converted as a whole, as when it becomes a list.
    assert len(readers) - by_hint + times_listed("dropped", path) in ([0, 1] if by_hint else [1]), path
for target, source in filled.items():
    if target in dict(hints):
        assert source == dict(hints)[target], target
    else:
        assert target.split(".")[-1].lower() == source.split(".")[-1].lower(), target
assert len(filled) > len(source_of) / 3 and "too close to call: " in run.stdout
print(run.stdout.splitlines()[-1])
