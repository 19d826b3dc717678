# Reviews

## 2027-01-08, at 683ddd6
I read the code, built it, and ran about 35 cases by hand: lists that fill optional values, hints
that meet, shared, embedded, generic and recursive structs, and codes. I tried outputs that were cut
short, linked, written twice or in a family's own package, and families of 2,000 structs, one with
6,000 hints. I also ran the converters of 900 random families with random hints, on 300 values each.
None of those lost a value or left a zero unreported, passed a required nil, or changed its source.

Each case below is run with `--from ./v3 --to ./v4 --hints hints.txt --out conv/gen.go NFe`, and
gives its data as JSON.

### Bugs, worst first
**1. A renumbered code inside a shared struct changes its meaning, with no warning.**

    comum: type Frete int; type Transp struct { ModFrete Frete; Obs string }
    v3:    const Terceiros comum.Frete = 2; type NFe struct { Transp comum.Transp }
    v4:    const Terceiros comum.Frete = 3; type NFe struct { Transp comum.Transp }

- Right: exit 1, with `Terceiros was 2 and is now 3`. NOTES.md counts a family's constants among a
  type's codes, and README.md said that no renumbered code is carried over unasked. The tool does
  refuse that field if it's directly in `NFe`, or after the unrelated hint `skip Transp.Obs`.
- Seen, with no hints: exit 0, and only totals in the report. `{"Transp":{"ModFrete":2}}` arrives
  with 2, which is no longer `Terceiros`.

**2. An accepted hint is passed over where its struct is embedded and unexported.**

    v3:    type base struct { ID *int }; type NFe struct { base; Ref base }
    v4:    type NFe struct { ID, RefID *int }
    hints: require base.ID

- Right: `{"Ref":{"ID":1}}` fails, by rule 8, since the embedded `ID` is reachable, read, required
  and nil. It does fail if the struct is called `Base`.
- Seen: exit 0, and that value converts to `{"ID":null,"RefID":1}`. Only `Ref.ID` is checked.
  `drop base.ID` is accepted too, and `ID` is still filled from it, against rule 9.

**3. A family of 62 structs takes over five minutes if a few groups have no partner.** This writes
it, and there are no hints:

    for side, name, first in ("v3", "Velho", 0), ("v4", "Novo", 10):
        text = f"package {side}\ntype Text struct {{ Value, Scheme, Agency, Version, Lang string }}\n"
        for i in range(60):
            fields = [f"F{i}x{j} *Text" for j in range(20)]
            fields += [f"A{(i + j) % 60} *A{(i + j) % 60}" for j in range(1, 16)]
            text += f"type A{i} struct {{ {'; '.join(fields)} }}\n"
        fields = [f"{name}{j} *A{first + j}" for j in range(4)]
        open(f"{side}/a.go", "w").write(text + f"type NFe struct {{ {'; '.join(fields)} }}\n")

- Right: seconds. README.md gives a few for 44,000 fields, and this has about 2,100. Structs that
  are generated from an XML schema often wrap each value and reuse their groups like this.
- Seen: 335 s, to list four groups as unfilled and four as dropped. With a `drop` for each old group
  it takes 0.3 s. A random family of the same size and shape was stopped after 150 s.

**4. With cgo, the written code may not compile.** Both families `import "C"`.

    v3: type NFe struct { A struct { X C.long }; B C.int }
    v4: type NFe struct { A struct { X C.short }; B C.int }

- Right: `A` is refused as `B` is, or nothing is written, by rule 5.
- Seen: `A` counts as filled, and the file is written with `dst.A = src.A`, which Go won't compile.

**5. A pointer or a list around a map that holds itself is refused.**

    comum: type M map[string]M
    v3:    type NFe struct { A []comum.M; C comum.M }
    v4:    type NFe struct { A, C *comum.M }

- Right: both are filled, since the item is the same type on both sides.
- Seen: exit 1, with `no conversion between these types is known to be safe` for both.

### For the owner to decide
These are documented, or could be meant, but each could hurt a user.
- **A `use` is passed over where the types nearly fit.** With `func(*Centavos) Milesimos`, which
  multiplies by ten, a 5 arrives as 50 in a `Milesimos`, but as 5 in a `*Milesimos`. Likewise, a
  function for `[]Centavos` isn't called on a `type Lista []Centavos`. If the hint suits any other
  field, the exit code is 0 and the report says nothing.
- **Nothing looks into a map.** A `use` for `Centavos` converts a field, but copies a
  `map[string]Centavos` raw, with exit 0. A renumbered code in a map is copied too.
- **Bytes now fill an optional number.** `json.RawMessage` to `*int` exits with 0, and the JSON `7`
  arrives as 55.
- **`else keep` also keeps a renumbered code that the table forgot.** If `A` and `B` go from 1 and 2
  to 2 and 3, `recode NFe.F = A -> A else keep` exits with 0, and an old `B` becomes an `A`. Codes
  whose constants were renamed or have no type are carried over with no warning too.
- **A list of structs that also moved isn't matched,** though the ticket says "at any depth". From
  `Prod.Med []Med` to `Med *Med`, it's listed as dropped, with exit 0. With `set Med.B = 1`, every
  invoice then gets a `Med`, even one with no medicine. From `Prod.Med *Med`, both come out right.
- **A field of a list's item can't be paired with one outside its group.**
  `pair NFe.NLote = NFe.Med.NLote` is an error if `Med` is a list.
- **A list with two items fails only when the converter runs.** The report gives no sign of that.
- **A family's file that Go rejects may be skipped.** If the file with v3's constants starts with
  the mistaken `//go:build linux,amd64`, a renumbered code isn't refused, and the exit code is 0.
- **A chain of ten million links** ends the caller's process with a stack overflow.

### What's called proved
In a scratch copy with both of these slips, `stet prove` still passed. No claim says that:
- a conversion is told of a default only if its field has one. The slip was `has_default: true` in
  `Guide.rules`, which lets any nil pointer become a zero.
- a round's winner reaches the plan. The slip made every match by type too close to call.
