#!/usr/bin/env python3
"""Checks that sharing a struct changes nothing that a hint does, on random families.

Each family is converted twice, with the same hints and the same values: once with its structs in a
package that both revisions import, and once with a copy of them in each, which can only be converted
field by field. The results have to be the same, and a required nil has to fail with its path in both.
A renumbered code has to be refused in both. Only the shared structs that have such a code somewhere
inside them, or a field with a hint other than a `require`, may get a converter.

A number on the command line is the seed.
"""
from helpers import build_driver, convert, enter_module, generate, seeded_rng, write_package

FAMILIES = 200
TRIALS = 20  # for each family
WRAPPERS = ["", "", "*", "[]", "[]*", "[2]"]
OPENING_HINTS = ["skip @.A", "drop @.B", "pair @.A = @.B", "pair @.B = @.B via negate", "set @.A = -1"]
OPENING_HINTS.append("recode @.B = " + ", ".join(f"{n} -> {-n}" for n in range(0, 1000, 2)) + " else keep")

rng = seeded_rng()
structs = {}  # For each name, a dict from each field's name to its wrapper and its type.
unnamed = set()  # These are written as aliases, so Go knows them by their fields alone.
hints, hinted, required = [], set(), set()


def new_struct(family, name, depth):
    fields = structs[name] = {"A": ("", "int"), "B": ("", "int"), "P": (rng.choice(["*", "[]*"]), "int")}
    if rng.random() < 0.3:
        fields["Valor"] = (rng.choice(WRAPPERS), f"cents.C{family}")
    if rng.random() < 0.05:
        fields["Modo"] = (rng.choice(WRAPPERS), "cents.Modo")
    for at in range(rng.randrange(3) if depth < 3 else 0):
        fields[f"In{at}"] = (rng.choice(WRAPPERS), new_struct(family, f"{name}x{at}", depth + 1))
    if rng.random() < 0.15:
        fields["Back"] = (rng.choice(["*", "[]"]), f"S{family}")
    if depth > 0 and rng.random() < 0.2:
        unnamed.add(name)
        fields[name] = ("", "int")  # No two are identical.
    return name


def within(name, found=frozenset()):
    found = found | {name}
    for _, kind in structs[name].values():
        if kind in structs and kind not in found:
            found = within(kind, found)
    return found


for family in range(FAMILIES):
    names = sorted(within(new_struct(family, f"S{family}", 0)))
    priced = {name for name in names if "Valor" in structs[name]}
    if priced and rng.random() < 0.5:
        hints.append(f"use scale{family}")
        hinted |= priced
    for name in [name for name in names if name not in unnamed]:
        if rng.random() < 0.15:
            defaults = ["default @.P = -1"] if structs[name]["P"][0] == "*" else []
            hints.append(rng.choice(OPENING_HINTS + defaults).replace("@", name))
            hinted.add(name)
        if rng.random() < 0.2:
            hints.append(f"require {name}.P")
            required.add(name)
renumbered = {name for name in structs if "Modo" in structs[name]}


def declarations(tag):
    def members(name):
        return "; ".join(f"{field} {wrapper}{kind} {tag}" for field, (wrapper, kind) in structs[name].items())

    types = "".join(f"type {name} {'=' if name in unnamed else ''} struct {{ {members(name)} }}\n" for name in structs)
    return f'import "notas/cents"\n{types}'


def make(wrapper, kind, depth):
    if wrapper.startswith("["):
        size = 2 if wrapper[1] == "2" else rng.randrange(3) if depth < 5 else 0
        return [make(wrapper.split("]")[1], kind, depth) for _ in range(size)]
    if wrapper == "*" and (depth >= 5 or rng.random() < 0.1):
        return None
    if kind in structs:
        return {name: make(*field, depth + 1) for name, field in structs[kind].items()}
    return rng.randrange(1, 1000)


# The error for each nil that a hint requires.
def missing(path, kind, value, is_required=False):
    if isinstance(value, list):
        for at, item in enumerate(value):
            yield from missing(f"{path}[{at}]", kind, item, is_required)
    elif isinstance(value, dict):
        for name, inner in value.items():
            yield from missing(f"{path}.{name}", structs[kind][name][1], inner, name == "P" and kind in required)
    elif value is None and is_required:
        yield f"{path}: is missing"


def for_families(pattern):
    return "".join(pattern.replace("@", str(family)) for family in range(FAMILIES))


# Returns the number of converters, and the result for each case.
def try_revision(old, new, cases):
    write_package("v3", old + "const Terceiros cents.Modo = 2\n")
    write_package("v4", new + "const Terceiros cents.Modo = 3\n")
    names = for_families("T@ ").split()
    report = generate(names, hints, exit_codes=[1]).stdout
    assert report.count("Terceiros was 2 and is now 3") == len(renumbered) > 0, "a renumbered code got through"
    assert f"(0 too close to call, {len(renumbered)} refused)" in report
    build_driver(names)
    return int(report.splitlines()[-1].split()[0]), convert([(f"T{family}", value) for family, value in cases])


enter_module()
write_package("cents", for_families("type C@ int\n") + "type Modo int\n")
write_package("comum", declarations(""))
scales = for_families("func scale@(c cents.C@) cents.C@ { return c * 1000 }\n")
write_package("conv", 'import "notas/cents"\nfunc negate(n int) int { return -n }\n' + scales)

cases = [(family, {"S": make("", f"S{family}", 0)}) for family in range(FAMILIES) for _ in range(TRIALS)]
roots = for_families("type T@ struct { S S@ }\n")
copied_count, expected = try_revision(declarations('`in:"old"`') + roots, declarations('`in:"new"`') + roots, cases)
assert copied_count == FAMILIES + len(structs)

roots = 'import ("notas/comum"; "notas/cents")\n' + for_families("type T@ struct { S comum.S@ }\n")
count, results = try_revision(roots, roots, cases)
for (family, value), result, wanted in zip(cases, results, expected):
    errors = list(missing("S", f"S{family}", value["S"]))
    assert (result in errors and wanted in errors) if errors else result == wanted, (value, result, wanted)
assert sum("is missing" in result for result in results) > FAMILIES
assert count == FAMILIES + sum(bool(within(name) & (hinted | renumbered)) for name in structs) < copied_count
print(len(hints), "hints,", count, "of", copied_count, "converters")
