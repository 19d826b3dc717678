#!/usr/bin/env python3
"""Runs the program on families far larger than any invoice layout: many, wide and deep."""
import random
import time

from helpers import enter_module, generate, write_package

enter_module()


def struct(name, fields):
    return f"type {name} struct {{\n" + "".join(f"{field}\n" for field in fields) + "}\n"


def check(title, old, new, totals, hints="", exit_code=0, seconds=120):
    write_package("v3", old)
    write_package("v4", new)
    start = time.monotonic()
    report = generate(["T0"], hints.splitlines(), [exit_code], seconds).stdout
    print(f"{title}: {time.monotonic() - start:.1f} s")
    assert report.splitlines()[-1].startswith(totals), report[-200:]


def chain(number, renamed):
    fields = [f"F{n} {number}" for n in range(20)] + [f"{renamed} string"]
    return "".join(struct(f"T{n}", fields + [f"Next []T{(n + 1) % 2000}"]) for n in range(2000))


hints = "".join(f"pair T{n}.New = T{n}.Old\n" for n in range(2000))
check("2,000 structs", chain("int64", "Old"), chain("int32", "New"), "2000 converters: 44000 filled, 0 ", hints)

flat = [f"F{n} int" for n in range(5000)]
grouped = struct("T0", ["G *Group"]) + struct("Group", flat)
moved = struct("T0", ["H Outer"]) + struct("Outer", ["G *Group"]) + struct("Group", flat)
check("5,000 moved fields", grouped, moved, "1 converter: 5000 filled, 0 ")

alike = struct("T0", [f"F{n} *Money" for n in range(1000)]) + struct("Money", ["Cents int64"])
check("1,000 fields of one type", alike, alike, "2 converters: 1001 filled, 0 ")


def bushy(prefix):
    levels = [struct(f"{prefix}{n}", [f"{prefix}{m} *{prefix}{n + 1}" for m in range(8)]) for n in range(30)]
    return struct("T0", [f"{prefix} {prefix}0"]) + "".join(levels) + struct(f"{prefix}30", ["V int"])


check("8^30 paths that don't match", bushy("A"), bushy("B"), "1 converter: 0 filled, 1 unfilled")

fields = [f"F{n} int" for n in range(20)] + ["Need *int"]
shared = "".join(struct(f"S{n}", fields + [f"Next []S{(n + 1) % 2000}"]) for n in range(2000))
write_package("comum", f"{shared}{struct('Leaf', ['Need *int'])}")
holder = 'import "notas/comum"\n' + struct("T0", ["S comum.S0"])
check("2,000 shared structs that are opened", holder, holder, "2001 converters: 44000 filled, 1 ", "skip S1999.F0")
hints = "".join(f"require S{n}.Need\n" for n in range(2000))
check("2,000 shared structs that are checked", holder, holder, "1 converter: 1 filled, 0 ", hints)

write_package("comum", f"type Code int\n{shared.replace('F0 int', 'F0 Code')}{struct('Leaf', ['Need *int'])}")
hints = "".join(f"recode S{n}.F0 = C -> C\n" for n in range(1000))
old, new = (f"{holder}const C comum.Code = {value}\n" for value in [1, 2])
check("2,000 shared structs with a renumbered code", old, new, "2001 converters: 43001 filled, 1000 ", hints, exit_code=1)

levels = 'import "notas/comum"\n' + struct("T500", ["Leaf comum.Leaf"])
levels += "".join(struct(f"T{n}", ["Leaf comum.Leaf", f"A, B *T{n + 1}"]) for n in range(500))
hints = "".join(f"require T{n}.{path}.Leaf.Need\n" for n in range(499) for path in ["A.B", "B.A"])
check("500 levels of paths into a shared struct", levels, levels, "501 converters: 1501 filled, 0 ", hints)

hints = "".join(f'set T{n}.New = "{n}"\nrecode T{n}.F0 = {n} -> 0 else keep\ndefault T{n}.F1 = {n}\n' for n in range(2000))
check("2,000 structs with values", chain("*int64", "Old"), chain("*int32", "New"), "2000 converters: 44000 filled, 0 ", hints)

lists = chain("[]int64", "Old")
check("2,000 structs of lists that fill pointers", lists, chain("*int32", "Old").replace("[]", "*"), "2000 converters: 44000 filled, 0 ")


def cities(first):
    constants = "".join(f"const C{n} City = {first + n}\n" for n in range(10000))
    return f"type City int32\n{constants}" + struct("T0", [f"F{n} City" for n in range(1000)])


check("1,000 fields with 10,000 codes", cities(0), cities(0), "1 converter: 1000 filled, 0 ")
rows = ", ".join(f"C{n} -> C{n}" for n in range(10000))
hints = f"recode T0.F0 = {rows}\n" + "".join(f"recode T0.F{n} = C1 -> C1\n" for n in range(1, 1000))
check("a table of 10,000 codes", cities(0), cities(1), "1 converter: 1000 filled, 0 ", hints)


# 60 structs that reuse one another, as those from an XML schema do, and wrap each value in a Text.
def reused(fields, neighbors=lambda n: [(n + step) % 60 for step in range(1, 16)]):
    types = struct("Text", ["Value, Scheme, Agency, Version, Lang string"])
    for n in range(60):
        types += struct(f"A{n}", [f"F{n}x{m} *Text" for m in range(20)] + [f"A{m} *A{m}" for m in neighbors(n)])
    return types + struct("T0", fields)


old_groups = [f"Velho{n} *A{n}" for n in range(4)]
new_groups = [f"Novo{n} *A{10 + n}" for n in range(4)]
unmatched = "1 converter: 0 filled, 4 unfilled (0 too close to call, 0 refused), 4 dropped"
check("four reused groups with no partner", reused(old_groups), reused(new_groups), unmatched, seconds=30)

# The same, with the groups around the fields alike or different in each way that could mislead a
# search. Only the fields that really could match should cost any time.
rng = random.Random(1)
chosen = [rng.sample(range(60), 15) for _ in range(60)]
check("reused at random", reused(old_groups, chosen.__getitem__), reused(new_groups, chosen.__getitem__), unmatched, seconds=30)

old, new = (reused(["Inf Inf"]) + struct("Inf", groups + ["N int"]) for groups in [old_groups, new_groups])
check("reused in a group that's taken apart", old, new, "1 converter: 1 filled, 4 unfilled", "set T0.Inf.N = 1", seconds=30)

lists = [f"List{n} []Text" for n in range(1000)]
check("reused beside lists of their type", reused(old_groups), reused(lists), "1 converter: 0 filled, 1000 unfilled", seconds=30)

moved = reused(new_groups + ["Velho0F0x0Value *string", "A45 *A45"])
check("reused, with fields that have moved", reused(old_groups), moved, "1 converter: 1 filled, 5 unfilled (0 too close to call, 0 refused), 41 dropped", seconds=30)

wrapped = reused(["All All"]) + struct("All", old_groups)
check("reused groups that have all moved", reused(old_groups), wrapped, "1 converter: 400 filled, 60 unfilled (0 too close to call, 0 refused), 60 dropped", seconds=30)
