#!/usr/bin/env python3
"""Checks the report against what the generated code really does, on random revisions.

First every source field is given a number of its own, and the converters are run. A destination
field has to be zero exactly when it's listed as unfilled, and a number has to be missing from the
result exactly when its field is listed as dropped. No value may land in a field of another name,
unless a hint put it there.

That shows where each field goes. Then the converters are run on values near every limit, with some
pointers nil and lists of several lengths. One has to fail exactly when a number doesn't fit, a
required pointer is nil or a list has two items for one place, and say where. Otherwise every number
has to arrive, and no zero may appear unless a `zero` hint allows it.

A number on the command line is the seed.
"""
import re
from collections import Counter

from helpers import build_driver, convert, enter_module, generate, seeded_rng, write_package

FAMILIES = 150
TRIALS = 100  # for each family
LEAVES = ["Cep", "CEP", "Nome", "Valor", "Uf", "Qtd"]
GROUPS = ["Emit", "Dest", "Local", "Total"]
WRAPPERS = ["", "", "", "*", "*", "[]", "[]*"]

# The whole numbers that each type holds, on a 64-bit machine. integers.sh has 32-bit ones.
RANGES = {
    "int16": range(-2**15, 2**15),
    "int32": range(-2**31, 2**31),
    "int64": range(-2**63, 2**63),
    "uint16": range(2**16),
    "uint": range(2**64),
    "float64": range(-2**53, 2**53 + 1),
}
NUMBERS = list(RANGES)
LIMITS = sorted({end + step for held in RANGES.values() for end in [held.start, held.stop] for step in [-1, 0]} - {0})

rng = seeded_rng()


# A struct is a dict from each field's name to its wrapper and its type, which may be a struct too.
def new_struct(depth):
    fields = {name: (rng.choice(WRAPPERS), rng.choice(NUMBERS)) for name in rng.sample(LEAVES, 3)}
    for name in rng.sample(GROUPS, rng.randrange(3) if depth < 3 else 0):
        fields[name] = (rng.choice(WRAPPERS), new_struct(depth + 1))
    return fields


def revised(struct):
    fields = {}
    for name, (wrapper, kind) in struct.items():
        is_group = isinstance(kind, dict)
        kind = revised(kind) if is_group else rng.choice([kind, kind, rng.choice(NUMBERS)])
        wrapper = rng.choice([wrapper, wrapper, rng.choice(WRAPPERS)])
        change = rng.randrange(10)
        if change == 0 and is_group:
            fields.update(kind)
        elif change == 1:
            fields[rng.choice(GROUPS)] = (rng.choice(["", "*"]), {name: (wrapper, kind)})
        elif change == 2:
            fields[rng.choice(GROUPS if is_group else LEAVES)] = (wrapper, kind)
        else:
            fields[name] = (wrapper, kind)
    return fields


# Each struct's type is named after its path, so that a line of the report gives a whole path.
def declare(path, struct):
    text, members = "", ""
    for name, (wrapper, kind) in struct.items():
        if isinstance(kind, dict):
            text += declare(f"{path}_{name}", kind)
            kind = f"{path}_{name}"
        members += f"{name} {wrapper}{kind}; "
    return text + f"type {path} struct {{ {members}}}\n"


def leaves(path, struct, enters_lists):
    for name, (wrapper, kind) in struct.items():
        if not isinstance(kind, dict):
            yield f"{path}.{name}"
        elif enters_lists or "[]" not in wrapper:
            yield from leaves(f"{path}.{name}", kind, enters_lists)


# The wrapper and type of every field, by its path.
def all_fields(path, struct):
    for name, (wrapper, kind) in struct.items():
        yield f"{path}.{name}", (wrapper, kind)
        if isinstance(kind, dict):
            yield from all_fields(f"{path}.{name}", kind)


def is_within(path, group):
    return f"{path}.".startswith(f"{group}.")


# Makes a value as JSON has it. The three functions choose its numbers, nils and lists' lengths.
def make(path, wrapper, kind, number, is_nil, length):
    if wrapper.startswith("[]"):
        size = length(path)
        return None if size is None else [make(path, wrapper[2:], kind, number, is_nil, length) for _ in range(size)]
    if wrapper == "*" and is_nil(path):
        return None
    if isinstance(kind, dict):
        return {name: make(f"{path}.{name}", *field, number, is_nil, length) for name, field in kind.items()}
    return number(path)


# Each number and nil in a value, with its field's path and its place as an error would give it.
def contents(path, place, value):
    if isinstance(value, dict):
        for name, inner in value.items():
            yield from contents(f"{path}.{name}", f"{place}.{name}".lstrip("."), inner)
    elif isinstance(value, list):
        for at, item in enumerate(value):
            yield from contents(path, f"{place}[{at}]", item)
    else:
        yield path, place, value


old = {f"F{n}": new_struct(0) for n in range(FAMILIES)}
new = {root: revised(struct) for root, struct in old.items()}
old_fields = {path: field for root in old for path, field in all_fields(root, old[root])}
new_fields = {path: field for root in new for path, field in all_fields(root, new[root])}

enter_module()
for package, family in [("v3", old), ("v4", new)]:
    write_package(package, "".join(declare(root, struct) for root, struct in family.items()))

hints = {}  # Each line gives the whole path of the field that it decides, and its source or its word.
for root in list(old)[::2]:
    targets, sources = list(leaves(root, new[root], False)), list(leaves(root, old[root], False))
    if targets and sources:
        target, source = rng.choice(targets), rng.choice(sources)
        hints[f"pair {target} = {source}"] = (target, source)


# Returns the report, without the hints about a group that's too close to call or converted whole.
def settled_report():
    while True:
        run = generate(old, hints, exit_codes=[1, 2])
        if run.returncode == 1:
            return run.stdout
        refused = re.match(r"invconv: hint on line (\d+): .* is inside ", run.stderr)
        assert refused, run.stderr
        del hints[list(hints)[int(refused[1]) - 1]]


def listed(report, pattern):
    return [name.replace("_", ".") for name in re.findall(pattern, report, re.M)]


# Says what a nil means for some of the pointers that have a match, in two families out of three.
def add_nil_hints(report):
    dropped, refused = listed(report, r"^  dropped +(\S+)"), listed(report, r" refused (\S+),")
    decided = {path for path, word in hints.values() if word in ["require", "zero"]}
    for root in [root for at, root in enumerate(old) if at % 3]:
        unread = [name for name in dropped if is_within(name, root)]
        for path, (wrapper, _) in all_fields(root, old[root]):
            has_match = any(is_within(name, path) for name in refused) or not any(is_within(path, name) for name in unread)
            if "*" not in wrapper or path in decided or not has_match or rng.random() < 0.5:
                continue

            # A hint may start from the struct around the field's own, which takes the inner one apart.
            parts, start = path.split("."), -1
            group = ".".join(parts[:-1])
            if len(parts) > 2 and rng.random() < 0.3 and "[]" not in old_fields[group][0] + new_fields.get(group, ["[]"])[0]:
                start = -2
            word = rng.choice(["require", "zero"])
            hints[f"{word} {'_'.join(parts[:start])}.{'.'.join(parts[start:])}"] = (path, word)


# A group that a hint has settled has matches inside it, so there are two rounds.
add_nil_hints(settled_report())
add_nil_hints(settled_report())
report = settled_report()
build_driver(old)
paired = dict(hint for line, hint in hints.items() if line.startswith("pair"))
required = {path for path, word in hints.values() if word == "require"}
zeroed = {path for path, word in hints.values() if word == "zero"}
assert len(paired) > FAMILIES / 3

source_of, filled = {}, {}


def own_number(path):
    source_of[len(source_of) + 1] = path
    return len(source_of)


cases = [(root, make(root, "", old[root], own_number, lambda _: False, lambda _: 1)) for root in old]
for root, result in zip(old, convert(cases)):
    assert isinstance(result, dict), result
    filled.update((path, source_of[number]) for path, _, number in contents(root, "", result) if number)

unfilled, dropped = (Counter(listed(report, rf"^  {kind} +(\S+)")) for kind in ["unfilled", "dropped"])


def times_listed(names, path):
    parts = path.split(".")
    return sum(names[".".join(parts[:size + 1])] for size in range(len(parts)))


readers = {path: [] for path in source_of.values()}
for target, source in filled.items():
    readers[source].append(target)
for root, struct in new.items():
    for path in leaves(root, struct, True):
        assert (path in filled) + times_listed(unfilled, path) == 1, path
for path, targets in readers.items():
    by_hint = sum(paired.get(target) == path for target in targets)
    # A hint may read a field whose group is also converted as a whole, as when it becomes a list.
    assert len(targets) - by_hint + times_listed(dropped, path) in ([0, 1] if by_hint else [1]), path
for target, source in filled.items():
    if target in paired:
        assert source == paired[target], target
    else:
        assert target.split(".")[-1].lower() == source.split(".")[-1].lower(), target
assert len(filled) > len(source_of) / 3 and "too close to call: " in report

# The rules don't say whether a nil fails in a required field from which no number is read.
unspecified = {path for path in required if not any(is_within(source, path) for source in filled.values())}


def with_empty(root, emptied):
    return root, make(root, "", old[root], lambda _: 1, lambda _: False, lambda path: int(path != emptied))


def nil_fields(root, result):
    return {path for path, _, each in contents(root, "", result) if each is None}


# A list fills an optional value if emptying it turns something to nil, since a new list would be empty.
lists = [(path.split(".")[0], path) for path, (wrapper, _) in old_fields.items() if "[]" in wrapper]
full = dict(zip(old, convert([with_empty(root, None) for root in old])))
emptied = zip(lists, convert([with_empty(*each) for each in lists]))
narrowed = {path for (root, path), result in emptied if nil_fields(root, result) - nil_fields(root, full[root])}


def long_lists(path, place, value):
    if isinstance(value, dict):
        for name, inner in value.items():
            yield from long_lists(f"{path}.{name}", f"{place}.{name}".lstrip("."), inner)
    elif isinstance(value, list):
        if path in narrowed and len(value) > 1:
            yield f"{place}: has {len(value)} items, but only one fits"
        for at, item in enumerate(value):
            yield from long_lists(path, f"{place}[{at}]", item)


def misfits(path, number):
    return [kind for target in readers[path] if number not in RANGES[kind := new_fields[target][1]]]


# A converter stops at its first error, so most values have few faults or none. No number is zero.
def trial(root):
    fault_chance, nil_chance = rng.choice([0, 0, 0.1, 0.5]), rng.choice([0, 0.2, 0.5, 1])

    def number(path):
        may_misfit = rng.random() < fault_chance
        return rng.choice([n for n in LIMITS if n in RANGES[old_fields[path][1]] and (may_misfit or not misfits(path, n))])

    def is_nil(path):
        return path not in unspecified and rng.random() < (fault_chance if path in required else nil_chance)

    def length(path):
        return rng.choice([None, 0, 1, 1, 2 if fault_chance or path not in narrowed else 1])

    return root, make(root, "", old[root], number, is_nil, length)


def is_nil_pointer(path, place, value):
    return value is None and old_fields[path][0] == ("[]*" if place.endswith("]") else "*")


# A field's numbers, each with its indexes. A single value may become item 0 of a list.
def numbers_at(found, field):
    return [(re.findall(r"\[[^0]", place), value) for path, place, value in found if path == field and value]


def check_trial(root, value, result):
    given = list(contents(root, "", value))
    nils = [(path, place) for path, place, each in given if is_nil_pointer(path, place, each)]
    errors = [f"{place}: is missing" for path, place in nils if path in required]
    errors += [f"{place}: {n} doesn't fit in {kind}" for path, place, n in given if n for kind in misfits(path, n)]
    errors += long_lists(root, "", value)
    if errors:
        assert result in errors, (root, value, result, errors)
        return "missing" if result.endswith("missing") else "too long" if result.endswith("fits") else "too large"

    assert isinstance(result, dict), (root, value, result)
    got, outcome = list(contents(root, "", result)), "converted"
    for target in leaves(root, new[root], True):
        source = filled.get(target)
        assert numbers_at(got, target) == numbers_at(given, source), (target, value, result)
        if source and (zeros := sum(path == target and each == 0 for path, _, each in got)):
            assert zeros <= sum(path in zeroed and is_within(source, path) for path, _ in nils), (target, value, result)
            outcome = "zeroed"
    return outcome


cases = [trial(root) for root in old for _ in range(TRIALS)]
outcomes = Counter(check_trial(*case, result) for case, result in zip(cases, convert(cases)))
assert len(outcomes) == 5 and min(outcomes.values()) > FAMILIES, outcomes

# Nor may a converter panic on an empty struct, whose pointers are all nil.
convert([(root, {}) for root in old])
print(report.splitlines()[-1], dict(outcomes), sep="\n")
