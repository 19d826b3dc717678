# Reviews

## 2027-01-08, at 683ddd6
I read the code, built it, and ran about 35 cases by hand: lists that fill optional values, hints
that meet, shared, embedded, generic and recursive structs, and codes. I tried outputs that were cut
short, linked, written twice or in a family's own package, and families of 2,000 structs, one with
6,000 hints. I also ran the converters of 900 random families with random hints, on 300 values each.
None of those lost a value or left a zero unreported, passed a required nil, or changed its source.

Each case below is run with `--from ./v3 --to ./v4 --hints hints.txt --out conv/gen.go NFe`, and
gives its data as JSON.

### Bugs, worst first
**1. A renumbered code inside a shared struct changes its meaning, with no warning.**

    comum: type Frete int; type Transp struct { ModFrete Frete; Obs string }
    v3:    const Terceiros comum.Frete = 2; type NFe struct { Transp comum.Transp }
    v4:    const Terceiros comum.Frete = 3; type NFe struct { Transp comum.Transp }

- Right: exit 1, with `Terceiros was 2 and is now 3`. NOTES.md counts a family's constants among a
  type's codes, and README.md said that no renumbered code is carried over unasked. The tool does
  refuse that field if it's directly in `NFe`, or after the unrelated hint `skip Transp.Obs`.
- Seen, with no hints: exit 0, and only totals in the report. `{"Transp":{"ModFrete":2}}` arrives
  with 2, which is no longer `Terceiros`.

**2. An accepted hint is passed over where its struct is embedded and unexported.**

    v3:    type base struct { ID *int }; type NFe struct { base; Ref base }
    v4:    type NFe struct { ID, RefID *int }
    hints: require base.ID

- Right: `{"Ref":{"ID":1}}` fails, by rule 8, since the embedded `ID` is reachable, read, required
  and nil. It does fail if the struct is called `Base`.
- Seen: exit 0, and that value converts to `{"ID":null,"RefID":1}`. Only `Ref.ID` is checked.
  `drop base.ID` is accepted too, and `ID` is still filled from it, against rule 9.

**3. A family of 62 structs takes over five minutes if a few groups have no partner.** This writes
it, and there are no hints:

    for side, name, first in ("v3", "Velho", 0), ("v4", "Novo", 10):
        text = f"package {side}\ntype Text struct {{ Value, Scheme, Agency, Version, Lang string }}\n"
        for i in range(60):
            fields = [f"F{i}x{j} *Text" for j in range(20)]
            fields += [f"A{(i + j) % 60} *A{(i + j) % 60}" for j in range(1, 16)]
            text += f"type A{i} struct {{ {'; '.join(fields)} }}\n"
        fields = [f"{name}{j} *A{first + j}" for j in range(4)]
        open(f"{side}/a.go", "w").write(text + f"type NFe struct {{ {'; '.join(fields)} }}\n")

- Right: seconds. README.md gives a few for 44,000 fields, and this has about 2,100. Structs that
  are generated from an XML schema often wrap each value and reuse their groups like this.
- Seen: 335 s, to list four groups as unfilled and four as dropped. With a `drop` for each old group
  it takes 0.3 s. A random family of the same size and shape was stopped after 150 s.

**4. With cgo, the written code may not compile.** Both families `import "C"`.

    v3: type NFe struct { A struct { X C.long }; B C.int }
    v4: type NFe struct { A struct { X C.short }; B C.int }

- Right: `A` is refused as `B` is, or nothing is written, by rule 5.
- Seen: `A` counts as filled, and the file is written with `dst.A = src.A`, which Go won't compile.

**5. A pointer or a list around a map that holds itself is refused.**

    comum: type M map[string]M
    v3:    type NFe struct { A []comum.M; C comum.M }
    v4:    type NFe struct { A, C *comum.M }

- Right: both are filled, since the item is the same type on both sides.
- Seen: exit 1, with `no conversion between these types is known to be safe` for both.

### For the owner to decide
These are documented, or could be meant, but each could hurt a user.
- **A `use` is passed over where the types nearly fit.** With `func(*Centavos) Milesimos`, which
  multiplies by ten, a 5 arrives as 50 in a `Milesimos`, but as 5 in a `*Milesimos`. Likewise, a
  function for `[]Centavos` isn't called on a `type Lista []Centavos`. If the hint suits any other
  field, the exit code is 0 and the report says nothing.
- **Nothing looks into a map.** A `use` for `Centavos` converts a field, but copies a
  `map[string]Centavos` raw, with exit 0. A renumbered code in a map is copied too.
- **Bytes now fill an optional number.** `json.RawMessage` to `*int` exits with 0, and the JSON `7`
  arrives as 55.
- **`else keep` also keeps a renumbered code that the table forgot.** If `A` and `B` go from 1 and 2
  to 2 and 3, `recode NFe.F = A -> A else keep` exits with 0, and an old `B` becomes an `A`. Codes
  whose constants were renamed or have no type are carried over with no warning too.
- **A list of structs that also moved isn't matched,** though the ticket says "at any depth". From
  `Prod.Med []Med` to `Med *Med`, it's listed as dropped, with exit 0. With `set Med.B = 1`, every
  invoice then gets a `Med`, even one with no medicine. From `Prod.Med *Med`, both come out right.
- **A field of a list's item can't be paired with one outside its group.**
  `pair NFe.NLote = NFe.Med.NLote` is an error if `Med` is a list.
- **A list with two items fails only when the converter runs.** The report gives no sign of that.
- **A family's file that Go rejects may be skipped.** If the file with v3's constants starts with
  the mistaken `//go:build linux,amd64`, a renumbered code isn't refused, and the exit code is 0.
- **A chain of ten million links** ends the caller's process with a stack overflow.

### What's called proved
In a scratch copy with both of these slips, `stet prove` still passed. No claim says that:
- a conversion is told of a default only if its field has one. The slip was `has_default: true` in
  `Guide.rules`, which lets any nil pointer become a zero.
- a round's winner reaches the plan. The slip made every match by type too close to call.

## 2027-01-09, at 475fd22
I read the code and looked where the review above didn't, with about 70 cases by hand: groups that
hints take apart, structs that move, embedding, tags, generic aliases, workspaces, vendoring,
GOPATH, build tags, `go generate`, `go vet`, a 32-bit run, and six runs at once on one output. For
size, I tried 1,000 tied fields (3 s), a struct of 8,000 fields (14 s), 1,815 hints with long paths
(1 s) and a table of 5,570 codes (under 1 s). I also planned 399 random families with embedded,
tagged and generic structs and random hints, with their fields and their hints in two orders. None
crashed, failed its type check or changed its report. I didn't run their converters, or check what's
called proved. The code hasn't changed since the review above, so its bugs still stand.

The cases are run as above.

### Bugs, worst first
**1. A group that a `pair` fills gets a field from another group, and the report doesn't say so.**

    v3:    type Local struct { Rua, Nro string }; type Posto struct { Rua string }
           type NFe struct { Entrega Local; Retirada Posto }
    v4:    type Local struct { Rua, Nro, Pais string }; type NFe struct { Entrega Local }
    hints: pair NFe.Entrega = NFe.Retirada
           set NFe.Entrega.Pais = "BR"

- Right: `Entrega.Nro` is listed as unfilled, as it is with `set Local.Pais`, since the hint says
  that `Entrega` comes from `Retirada` (rule 9). NOTES.md does let leftover fields compete, but then
  this is a match by nesting, which README.md says is marked `inferred`.
- Seen: exit 0, and no line about `Nro`. `{"Entrega":{"Rua":"A","Nro":"1"},"Retirada":{"Rua":"B"}}`
  becomes `{"Entrega":{"Rua":"B","Nro":"1","Pais":"BR"}}`: one address's street with the other's
  number.

**2. A `use` between a struct and a number is passed over where the field has moved.**

    v3:    type Money struct { Valor int64 }
           type NFe struct { Frete Money; Total struct { Valor Money } }
    v4:    type NFe struct { Frete, Valor int64 }
    conv:  func centavos(m v3.Money) int64 { return m.Valor * 100 }
    hints: use centavos

- Right: exit 2, or `centavos` is called for both. README.md gives a `Money` that has moved as its
  example of a field that would be filled without its hint. It is an error if the function returns
  a struct and the new fields have that type.
- Seen: exit 0. `{"Frete":{"Valor":5},"Total":{"Valor":{"Valor":5}}}` becomes
  `{"Frete":500,"Valor":5}`. The report marks `NFe.Valor` as `inferred`, and says nothing of the
  hint. The same happens from `Seguro Money` to `ValorSeguro int64`, and in the other direction,
  with a function from `int64` to `Money`.

**3. A field is lost with no report line if an unexported struct is embedded at two depths.**

    both:  type base struct { ID int }; type doc struct { base; Serie int }
           type NFe struct { doc; base }
    hints: pair NFe.ID = NFe.ID

- Right: `NFe.ID` is filled once, with or without the hint. `NFe.doc.base.ID` is listed as unfilled
  and as dropped, since the output package can't reach it (rules 1 and 4).
- Seen: exit 0, with `3 filled, 0 unfilled` and `0 dropped`. The code has `dst.ID = src.ID` twice,
  and a 2 that a method of `doc` had put in the inner `ID` arrives as 0. With no hint, it exits
  with 1 and `may be NFe.ID or NFe.ID`, which is what leads a user to that hint.
- If just one side is like this, and the other is `type NFe struct { ID, Serie int }`, then
  `drop NFe.ID` on that old side or `skip NFe.ID` on that new side is reported as obeyed. But `ID`
  is still copied, against rule 9.

**4. The order of two hints' lines breaks a tie.**

    v3:    type Med struct { Lote string `xml:"nLote"`; NLote string `xml:"serie"` }
           type NFe struct { Med Med }
    v4:    type Med struct { NLote string `xml:"nLote"`; B int }
           type Rastro struct { Cod string; A int }; type NFe struct { Rastro Rastro; Med Med }
    hints: pair NFe.Rastro = NFe.Med
           pair NFe.Med = NFe.Med
           pair Rastro.Cod = Med.NLote
           set NFe.Rastro.A = 1
           set NFe.Med.B = 1

- Right: exit 1, with `Med.NLote` too close to call (rule 2). One source has its name and the other
  its tag, and the third hint is only about `Rastro`. That's the answer with the first two lines
  swapped, and in either order with `set Rastro.A` and `set Med.B`.
- Seen: exit 0, with no line about it. `{"Med":{"Lote":"a","NLote":"b"}}` gives the new `Med.NLote`
  the value `"a"`. Where the field has just the one source, the order decides whether it's filled
  or has "no match".

**5. Without modules, the written imports may not build.** Run with `GO111MODULE=off`, in the folder
src/n of a GOPATH.

    vendor/e.com/lib/x: type N int8
    v3:                 type NFe struct { A int }
    v4:                 import "e.com/lib/x"; type NFe struct { A x.N }

- Right: the file imports `e.com/lib/x`, or nothing is written (rule 5).
- Seen: exit 0, and Go then says `n/vendor/e.com/lib/x must be imported as e.com/lib/x`. Outside a
  GOPATH, any family is imported by a path that starts with `_/`, which Go can't find.

### For the owner to decide
These are documented, or could be meant, but each could hurt a user. All but the last exit with 0,
and have no line in the report.
- **An interface keeps its old value.** If each family has `type Imposto interface { Valor() int }`,
  or the field is an `any`, the new invoice holds a `v3.ICMS`. A type switch on `v4.ICMS` misses it.
- **A field jumps between embedded groups, even if their tags differ.** An embedded `Retirada` with
  the tag `json:"retirada"` fills an embedded `Entrega` with `json:"entrega"`, though in JSON those
  are two unrelated groups.
- **A change of unit is a plain cast.** 5 `v3.Centavos` arrive as 5 `v4.Milesimos`, and an `int` of
  30 days as a `time.Duration` of 30 ns.
- **A `use` doesn't reach the promoted fields of an embedded, unexported pointer.** A shared
  `type Total struct { *valores; N int }` is assigned whole, though `Total.Valor` has the function's
  type and the output package can read it.
- **A hints file whose lines end in a lone CR is one line.** If that starts with a comment, every
  hint is ignored.
- **Two generated files in one package block each other.** After a change to the structs that both
  use, each run exits with 2 because the other file no longer compiles, until one is deleted.
