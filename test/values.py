#!/usr/bin/env python3
"""Checks what `set`, `default` and `recode` really do, on random families and random values.

The results are compared with a model that follows README.md and never looks at how a hint's path
is written. So it makes no difference whether a path takes groups apart or leaves them to their own
converters, or whether an optional value comes from a list. No two results may share a pointer.

A number on the command line is the seed.
"""
from collections import Counter
from dataclasses import dataclass, field

from helpers import build_driver, convert, enter_module, generate, go, seeded_rng, write_package

FAMILIES = 200
TRIALS = 30  # for each family

# A group's wrapper in the old family and in the new. One with None has no partner.
GROUPS = [("", ""), ("*", "*"), ("*", "*"), ("", "*"), ("*", ""), ("[]", "[]"), ("[]*", "[]"), (None, ""), (None, "*")]

# The wrappers that may take the place of an old one, if the new one is a pointer.
LISTS = ["[]", "[]*", "*[]", "[][]"]

# Each type's values, with a hint's ways to write them. The first is its zero.
VALUES = {
    "int16": {0: ["0", "-0"], 10: ["10", "010", "Ten"], -32768: ["-32768"], 300: ["+300"]},
    "int8": {0: ["0"], 10: ["0010", "Ten"], 127: ["127"]},
    "float64": {0: ["0"], 10: ["Ten"], 0.5: ["Half"], 2.0**600: [str(2**600)]},
    "bool": {False: ["false"], True: ["true", "Yes"]},
    "string": {
        "": ['""'],
        "# a, b -> c": ['"# a, b -> c"'],
        '%d"\\': [r'"%d\"\\"', r'"\x25d\042\u005c"'],
        "é\t\f\r\0\ufeff`": ['"é\t\f\r\0\ufeff`"', r'"\xc3\xa9\t\f\r\000\ufeff`"'],
    },
}
CONSTANTS = "const (Ten = 10; Half = 0.5; Yes = true)\n"

rng = seeded_rng()
hints = []


@dataclass
class Field:
    old: str | None  # its wrapper
    new: str
    fields: dict | None = None  # if it's a group
    old_type: str = "int16"
    new_type: str = "int16"
    given: dict = field(default_factory=dict)  # by each hint's first word
    keeps: bool = False


def zero(kind):
    return next(iter(VALUES[kind]))


def written(kind, value):
    return rng.choice(VALUES[kind][value])


# `names` has each way to name the field's struct in a hint, and `old_names` those that enter no list.
def new_leaf(name, names, old_names, has_source, may_be_zeroed):
    kind = rng.choice(list(VALUES))
    leaf = Field(rng.choice(["", "*"]) if has_source else None, rng.choice(["", "*"]), None, kind, kind)

    def hint(word, rest=""):
        hints.append(f"{word} {rng.choice(old_names if word in ['zero', 'require'] else names)}.{name} {rest}")

    def give(word):
        leaf.given[word] = rng.choice(list(VALUES[kind]))
        hint(word, f"= {written(kind, leaf.given[word])}")

    if not has_source or rng.random() < 0.2:
        give("set")
        return leaf
    if rng.random() < 0.4:
        leaf.keeps = rng.random() < 0.6
        leaf.old_type = ("int16" if kind == "int8" else kind) if leaf.keeps else rng.choice(list(VALUES))
        listed = [old for old in VALUES[leaf.old_type] if rng.random() < 0.8] or [zero(leaf.old_type)]
        leaf.given["recode"] = table = {old: rng.choice(list(VALUES[kind])) for old in listed}
        rows = ", ".join(f"{written(leaf.old_type, old)} -> {written(kind, new)}" for old, new in table.items())
        hint("recode", f"= {rows}{' else keep' * leaf.keeps}")
    elif leaf.new and rng.random() < 0.3:
        leaf.old = rng.choice(LISTS)
    if (leaf.old or may_be_zeroed) and rng.random() < 0.6:
        give("default")
    if "*" in leaf.old and (rng.random() < 0.2 or not leaf.new and "default" not in leaf.given):
        word = rng.choice(["zero", "zero", "zero", "require"])
        leaf.given[word] = True
        hint(word)
    return leaf


def new_struct(path, names, old_names, has_source=True, may_be_zeroed=False):
    depth, names, old_names = path.count("_"), [path, *names], [path, *old_names]
    fields = {"Id": Field("", "")} if has_source else {}
    for name in [f"{path.replace('_', '')}F{at}" for at in range(2)]:
        fields[name] = new_leaf(name, names, old_names, has_source, may_be_zeroed)
    for name in rng.sample("ABC", rng.randrange(3) if depth < 3 else 0):
        old, new = rng.choice(GROUPS if has_source else GROUPS[-2:])
        if old is not None and new == "*" and rng.random() < 0.4:
            old = rng.choice(LISTS)
        is_zeroed = "*" in (old or "") and "*" not in new
        if is_zeroed:
            hints.append(f"zero {path}.{name}")
        outer = [] if "[]" in new else [f"{each}.{name}" for each in names]
        old_outer = [] if "[]" in (old or "") else [f"{each}.{name}" for each in old_names]
        inside = new_struct(f"{path}_{name}", outer, old_outer, old is not None, is_zeroed or may_be_zeroed and old == new == "")
        fields[name] = Field(old, new, inside)
    return fields


def declare(path, fields, side):
    text, members = "", ""
    for name, each in fields.items():
        if (wrapper := getattr(each, side)) is not None:
            text += declare(f"{path}_{name}", each.fields, side) if each.fields else ""
            members += f"{name} {wrapper}{f'{path}_{name}' if each.fields else getattr(each, f'{side}_type')}; "
    return text + f"type {path} struct {{ {members}}}\n"


def make(each, wrapper):
    if wrapper.startswith("[]"):
        size = rng.choices([0, 1, 2], [10, 30, 1])[0] if each.new == "*" else rng.randrange(3)
        return [make(each, wrapper[2:]) for _ in range(size)]
    if wrapper.startswith("*"):
        return None if rng.random() < 0.3 else make(each, wrapper[1:])
    if each.fields:
        return {name: make(inner, inner.old) for name, inner in each.fields.items() if inner.old is not None}
    return rng.choice(list(VALUES[each.old_type]))


# Returns the place and the value of a list's item, as if the old field had held that directly.
def only_item(place, each, value, errors):
    while isinstance(value, list) and each.new == "*" and "set" not in each.given:
        if len(value) > 1:
            errors.append(f"{place}: items, but only one fits")
        if not value:
            return None, None
        place, value = f"{place}[0]", value[0]
    return place, value


# The next two return what a value becomes, and add to `errors`. `holder` is None if it's missing.
def convert_leaf(place, leaf, holder, value, errors):
    if "set" in leaf.given:
        return leaf.given["set"]
    if value is None:
        if holder is not None and "require" in leaf.given:
            errors.append(f"{place}: is missing")
        return leaf.given.get("default", None if leaf.new else zero(leaf.new_type))
    if "recode" not in leaf.given:
        return value
    if value in leaf.given["recode"]:
        return leaf.given["recode"][value]
    if not leaf.keeps:
        errors.append(f"{place}: isn't listed")
    elif leaf.new_type == "int8" and not -128 <= value < 128:
        errors.append(f"{place}: fit in int8")
    return value


def convert_struct(prefix, fields, holder, errors):
    result = {}
    for name, each in fields.items():
        place, value = only_item(prefix + name, each, (holder or {}).get(name), errors)
        if not each.fields:
            result[name] = convert_leaf(place, each, holder if place else None, value, errors)
        elif value is None and each.old is not None and each.new:
            result[name] = None
        elif each.new == "[]":
            result[name] = [convert_struct(f"{place}[{at}].", each.fields, item, errors) for at, item in enumerate(value)]
        else:
            result[name] = convert_struct(f"{place}.", each.fields, value, errors)
    return result


UNSHARED = """
import ("log"; "reflect")
func init() { inspect = checkUnshared }
var seen = map[any]bool{}
func checkUnshared(value reflect.Value) {
	switch value.Kind() {
	case reflect.Pointer:
		if value.IsNil() { return }
		if seen[value.Interface()] { log.Fatal("two results share a ", value.Type()) }
		seen[value.Interface()] = true
		checkUnshared(value.Elem())
	case reflect.Slice:
		for i := 0; i < value.Len(); i++ { checkUnshared(value.Index(i)) }
	case reflect.Struct:
		for i := 0; i < value.NumField(); i++ { checkUnshared(value.Field(i)) }
	}
}
"""

roots = {f"T{n}": Field("", "", new_struct(f"T{n}", [], [])) for n in range(FAMILIES)}
rng.shuffle(hints)

enter_module()
for package, side in [("v3", "old"), ("v4", "new")]:
    write_package(package, CONSTANTS + "".join(declare(name, root.fields, side) for name, root in roots.items()))

report = generate(roots, hints).stdout.split("\n")
sets = sum(hint.startswith("set") for hint in hints)
assert " 0 unfilled " in report[-2] and sum(line.startswith("  set ") for line in report) == sets, report[-2]
assert not any(line.startswith("  inferred ") for line in report)
go("vet", "./conv")
build_driver(roots, inspector=UNSHARED)

cases = [(name, make(root, "")) for name, root in roots.items() for _ in range(TRIALS)]
outcomes = Counter()
for (name, value), result in zip(cases, convert(cases)):
    errors = []
    wanted = convert_struct("", roots[name].fields, value, errors)
    if errors:
        assert isinstance(result, str), (name, value, result, errors)
        [ending] = [end for place, end in (error.split(": ") for error in errors) if result.startswith(f"{place}: ")]
        assert result.endswith(ending), (name, value, result, errors)
    else:
        assert result == wanted, (name, value, result, wanted)
    outcomes[ending if errors else "converted"] += 1
assert len(outcomes) == 5 and outcomes["converted"] > len(cases) / 2, outcomes
print(len(hints), "hints,", report[-2], dict(outcomes))
