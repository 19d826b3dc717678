# invconv
Each revision of an invoice layout leaves you with another large family of Go structs that nearly
matches the last one. invconv pairs the fields of two such families, and writes the Go functions
that convert the old one to the new.

It won't choose between equally good matches, or write a conversion that could lose data. It prints
a report of what it didn't carry over, and you settle those fields with a few hints.

## Converting a family
You need Go on the PATH. The folder example/ has two revisions of a small invoice, in v3 and v4.
From the top of this project, build the program and run it on them:

    stet build
    cd example
    ../tmp/main --from ./v3 --to ./v4 --out convert/v3_to_v4.go NFe

That writes `func ConvertNFe(src *v3.NFe) (*v4.NFe, error)` and prints this report:

    v3.NFe -> v4.NFe
      unfilled  NFe.RespTec  no match for this *string
      dropped   NFe.IndPag   nothing reads this *int

    v3.Ide -> v4.Identificacao
      unfilled  Identificacao.Serie    refused Ide.Serie, *int to int: a missing value would look like a zero
      unfilled  Identificacao.Emissao  no match for this time.Time
      dropped   Ide.Serie              nothing reads this *int
      dropped   Ide.DEmi               nothing reads this string

    v3.Emitente -> v4.Emitente
      inferred  Emitente.Endereco.Logradouro  from Emitente.Logradouro, by name or tag, at another depth
      inferred  Emitente.Endereco.CEP         from Emitente.CEP, by name or tag, at another depth

    v3.Cliente -> v4.Cliente
      unfilled  Cliente.Email     too close to call: may be Cliente.Cobranca.Email or Cliente.Entrega.Email
      dropped   Cliente.Cobranca  nothing reads this v3.Contato
      dropped   Cliente.Entrega   nothing reads this v3.Contato

    v3.Item -> v4.Item
      unfilled  Item.Peso  refused Item.Peso, float64 to float32: some values would be rounded
      dropped   Item.Peso  nothing reads this float64

    6 converters: 14 filled, 5 unfilled (1 too close to call, 2 refused), 6 dropped

An `unfilled` field is a new one that gets no value, and a `dropped` field is an old one that
nothing reads. An `inferred` field is filled, but on weak evidence, so look it over.

**This run exits with 1,** because two matches were refused and one is too close to call. The hints
in convert/hints.txt settle them. They call two functions that are in convert/convert.go.

    # The date got a new name, a new tag and a new type.
    pair Identificacao.Emissao = Ide.DEmi via parseDate
    require Ide.Serie

    # Of a customer's two addresses, v4 keeps the one for billing.
    pair Cliente.Email = Cliente.Cobranca.Email

    pair Item.Peso = Item.Peso via roundToGrams
    drop NFe.IndPag

Run it again with those hints:

    ../tmp/main --from ./v3 --to ./v4 --hints convert/hints.txt --out convert/v3_to_v4.go NFe

**This run exits with 0,** and `go test ./...` now passes. The report still lists what's left out:

    v3.NFe -> v4.NFe
      unfilled  NFe.RespTec  no match for this *string
      dropped   NFe.IndPag   as a hint asks

    v3.Emitente -> v4.Emitente
      inferred  Emitente.Endereco.Logradouro  from Emitente.Logradouro, by name or tag, at another depth
      inferred  Emitente.Endereco.CEP         from Emitente.CEP, by name or tag, at another depth

    v3.Cliente -> v4.Cliente
      dropped  Cliente.Entrega  nothing reads this v3.Contato

    6 converters: 18 filled, 1 unfilled (0 too close to call, 0 refused), 2 dropped

| Exit code | Meaning |
|-|-|
| 0 | The file was written. Fields with no match at all may still be listed. |
| 1 | It was written, but a match was refused or is too close to call. |
| 2 | Nothing was written, and the message says why. |
| 3 | It was written, but the report couldn't be printed. |

When you run it on your own packages:
- Name as many structs as you like, with `Old=New` for one that was renamed. `--prefix` replaces
  `Convert` in the functions' names.
- The output's folder has to hold a Go package already, and a file with just a `package` line will
  do. It may be either family's own package.
- The output needs a name that Go builds for the current system, which `v3_to_js.go` isn't, and it
  can't be a pipe or a device. Each run replaces the file, so any edits of yours to it are lost.
- The modules that your packages import have to be downloaded or vendored already.
- If you move tmp/main, keep the folder tmp/main.foreign beside it.

## How fields are paired
A field that's a struct, or a pointer to one, is called a *group*. The evidence for a match runs
from the strongest to the weakest:
1. A hint.
2. The name and a tag.
3. The exact name, or a tag.
4. The name, ignoring case, accents and underscores.
5. The struct type, if it's the only field of that type on each side.
6. Nesting, among what's left: `EntregaCEP` and `Entrega.CEP`, and then `CEP` and `Entrega.CEP`.

Between equal matches, one whose type converts beats one whose type doesn't. Otherwise they're too
close to call. The report marks a match of kind 5 or 6 as `inferred`.

## What's converted
Structs, slices, arrays and pointers are converted at any depth, and a single value may become a
list. These are refused: rounding, a slice to a single value that isn't optional, an array to any
single value, a list to a deeper list, an optional value to a required one, unrelated types such as
a string and a number, and renumbered codes.

Some things can only be checked when the converter runs, so the report doesn't mention them. The
converter then returns an error with the value's path.

| What's checked | The error |
|-|-|
| A narrowed integer has to fit. | `Det[1].CFOP: 70000 doesn't fit in uint16` |
| A slice that fills an optional value may have one item at most. | `Det[2].Med: has 2 items, but only one fits` |
| The data may have no cycle that the written code would follow. | `Det[0].Nota: closes a cycle` |
| A pointer that you `require` may not be nil. | `Ide.Serie: is missing` |
| A value that you `recode` has to be listed. | `Transp.ModFrete: 7 isn't listed` |

## Hints
Write one hint to a line, naming fields as the report does. `#` starts a comment. A hint that's
mistaken or applies to nothing is an error.

| Hint | Effect |
|-|-|
| `pair New.Field = Old.Field` | Fills the first from the second. |
| `pair New.Field = Old.Field via f` | The same, by calling `f`. |
| `use f` | Calls `f` wherever a pair of fields has its types. |
| `skip New.Field` | Leaves it unfilled. |
| `drop Old.Field` | Looks for no match for it. |
| `require Old.Field` | A nil pointer there is an error. |
| `zero Old.Field` | A nil pointer there may become a zero. |
| `set New.Field = value` | Fills it with the value, and looks for no match for it. |
| `default New.Field = value` | Gives it the value when its source is nil or in a missing group. |
| `recode New.Field = a -> b, c -> d` | Replaces its source's values by the table. Any other is an error. |
| `recode New.Field = a -> b else keep` | The same, but any other is carried over by value. |

`f` is a function of yours in the output package, either a `func(A) B` or a `func(A) (B, error)`.
It may be for what the fields point to or list.

A path may go through groups, as in `NFe.Ide.DEmi`, but not into a list. If `Med` is a list, write
`Med.NLote` for the field that the report calls `NFe.Med.NLote`.

## Known limits
The numbers are those of the rules in [NOTES.md](NOTES.md) that must always hold. The first five
limits came up as bugs. The others can give you a result that you didn't mean, often with exit 0.

| Limit | The way round it |
|-|-|
| A hint that starts with an unexported struct's name, such as `require base.ID`, doesn't reach the fields that are promoted from it. That's by design, so rules 8 and 9 stop there. | Name them from the outer struct, as in `NFe.ID`. |
| If two `pair` lines read one group and other hints take both targets apart, their order can break a tie or cost a field its match. **This falls short of rule 2.** | Give that field its own `pair`, or start the other hints from the inner struct, as in `set Med.B`. |
| With cgo, two structs with no name that differ only in their C types are taken for one, and the code doesn't compile. **This falls short of rule 5.** | `skip` that field, and fill it by hand. |
| Without modules, the written imports might not build. **This falls short of rule 5.** | Work in a module. |
| A map that holds itself, as `type M map[string]M` does, is refused where it gains or loses a pointer or a list. That's safe to convert, but no numbered rule is broken. | `use` a function for the fields' own types. |
| No hint looks into a map, an interface, a struct of the standard library or a field that the output package can't reach, which includes those of an embedded, unexported pointer. What's in those is carried over as it is, so an interface may still hold a v3 value, and a map a renumbered code. | `use` a function for the whole map, interface or struct. |
| A `use` is passed over where its types only nearly fit. A `func(*A) B` isn't called for a `*B`, and one for `[]A` isn't called for a `type List []A`. | Write it for the innermost types, as `func(A) B`. |
| Units aren't known, so 5 `Centavos` become 5 `Milesimos`. Bytes are a list of numbers, so the `json.RawMessage` `7` becomes 55 in a `*int`. | Convert those with a function. |
| A code is carried over by value if it has no constant, if its constant was renamed or has no type, or if a table with `else keep` forgets it. | List every code in a `recode`, without `else keep`. |
| A list of structs that has moved isn't matched with an optional group. A `set` inside that group then makes it in every result. | `pair` the group with the list. |
| A field of a list's item can't be paired with one outside its group, and a list with two items fails only when the converter runs. | `pair` the field with the whole list, `via` a function. |
| Embedded groups' names and tags don't count, so a field may jump from one to an unrelated one. | `drop` the old group. |
| A file that Go leaves out, as it does for a mistaken `//go:build` line, is passed over along with its codes. | Run `go vet` on the families first. |
| A hints file whose lines end in a lone CR is read as one line, which may all be a comment. | Save it with LF or CR LF. |
| Two generated files in one package block each other, once a change to the structs breaks both. | Delete them and run again. |
| A chain or a cycle of many millions of links overflows Go's stack, so rule 10 stops there. | There's none. |
| A family of 44,000 fields takes a few seconds, but hints with paths on ten or more nested levels can take minutes. So can a `require` deep in structs that the output package can't name. | Start each hint from the innermost struct. |

## What's proved, and what's only tested
The tool first makes a *plan*, which says what becomes of each field. It then writes the Go code and
the report from that plan. The proofs are mostly about the plan, so these are **only tested**:
- reading your types, constants and hints
- writing the report
- what the Go code does when it runs, such as finding a cycle
- that a good hint is accepted, which hint wins if two name one field, and that a hint is obeyed,
  except where a proof below says so.

Your own functions and tables are trusted, and nothing is proved of a run that crashes.

**Nothing is left out.**
- Proved: Each struct that you name has exactly one converter, and so does each nested pair that's
  left to one. In each, every new field is filled, set or listed as unfilled, exactly once, and
  every old field is read or listed as dropped.

**No tie is broken.**
- Proved: A field is filled only from a source that your `pair` names, or by a match whose rivals
  are all weaker or have better matches of their own.
- Only tested: How strong each match is, which fields compete, that a clear winner reaches the plan,
  and that the order of the fields makes no difference.

**No number or item is lost.**
- Proved: No conversion changes a number, leaves out items or makes each item a list of its own. An
  integer is checked against just the limits that it could pass, on 32-bit and 64-bit machines. A
  slice fills a single value only if that's optional, and with a check for a second item.

**A missing value doesn't become a zero unless you ask.**
- Proved: A pointer fills a required field only under a `require`, a `zero` or a default. A field
  from an optional group or a list's only item needs a hint, unless it can be nil or is in an
  optional group that's filled only from the source's. A `set` or a `default` never makes that group
  while the source's is missing.
- Only tested: That a pointer isn't taken to have a default when it has none.

**No value is made up.**
- Proved: Each value, default and table comes from a hint for that very field, and only `else keep`
  keeps an unlisted value. An integer is accepted only if its type holds it on 32-bit and 64-bit
  machines, and a constant only if it has that type or none.
- Only tested: Which values a float holds, which groups are made for a value, and that a default
  never replaces a value that's there.

**A renumbered code isn't carried over by value.**
- Proved: A matched field with such a code is filled only by a `recode` or a function of yours, and
  a shared struct that holds one is never assigned whole. "Renumbered codes" below says which count.
- Only tested: Whether that struct gets a converter or is refused.

**What's safe is converted.**
- Proved: Once two fields are paired, the new one is filled if their types convert, the output
  package can name them, no missing value would become a zero, and no renumbered code is found.
- Only tested: Which types can be named, that no field is paired twice or along with its group, that
  no code is found where there's none, and that a `recode` or a function settles one.

**A required nil fails.**
- Proved: If a converter reads a field that you `require`, a nil pointer there fails the conversion,
  even in a list or if a function of yours takes the field.
- Only tested: The checks inside a struct that's assigned whole or given to your function.

**A shared struct isn't copied against a hint.**
- Proved: Once a hint other than a `require` or a `zero` is found to apply to a struct, neither that
  struct nor any struct, pointer or list that holds it is assigned whole.
- Only tested: Finding just those structs, and telling each converter of them.

**A hint that applies to nothing is an error.** In at least one converter, each accepted hint names
what this table says.

| Hint | It's proved to name | Only tested |
|-|-|-|
| `pair`, `skip`, `set`, `drop` | A field of a struct that's converted | |
| `use` | A function that could convert a match | |
| `zero` | A pointer that has a match, or has one inside it | |
| `require` | The same, or a pointer inside a matched field | That such a field is passed on whole |
| `default` | A field that's matched, skipped or set | That it has a source that could be missing |
| `recode` | The same | That it has a match, unless another hint overrules it |

**The planned checks are written.**
- Proved: Each converter's Go function has the text of its checks for a range, a nil, an empty list
  and a second item, also for a group that it takes apart. It has each case of a table, the error
  for any other value, and the lines that pass on an error from a call.
- Only tested: That each check stands in the right place, the assignments between them, and the test
  for a nil before a function whose field has a default.

**Your files are safe.**
- Proved: The tool saves only the plan's code, as Go formatted it, just after its type check has
  passed. It saves only where it has just found no file, or one with its own "Code generated" line.
- Only tested: The type check itself.

Three more things aren't proved, but are **checked on every run**, and nothing is written if one
fails:
- The code passes type checking, along with the rest of its package. Files for other systems don't
  count, and of the package's own tests only the top-level names do.
- No match goes against a hint about the structs around it.
- No match by nesting takes apart a value that a `use` would convert.

## Fine points
[NOTES.md](NOTES.md) has the rules for rarer cases than these.

### Lists and cycles
A slice fills an optional single value if its item could, as `[]Med` fills a `*Med`. The value is
nil if the slice is nil or empty, and an error in the item gives its index. To choose among several
items, write a function that takes the whole list.

Two pointers to one value are no cycle, and each gets its own copy.

### Renumbered codes
A match is refused, also through pointers and lists, if an exported constant of the source's type
has a namesake of the target's type with another value. The report gives the first by name, as in
`Terceiros was 2 and is now 3`. A `recode` or a function of yours settles it, and a list needs the
function. Nothing counts as a code between two plain types, such as `int` and `int`.

### Structs that both families share
A struct that's the same type on both sides is assigned whole. It gets a converter like any other
in two cases, at any depth of structs, pointers and lists:
- **It holds a renumbered code.** The field is then refused in that converter. If the struct can't
  have one, as when it has a field that the output package can't reach, the match that holds it is
  refused for that code.
- **A hint other than a `require` or a `zero` would apply to a field in it.** If the struct has a
  field that the output package can't reach, that's an error, unless a function of yours takes it.

A `require` is also checked inside whatever is assigned whole or given to your function, at any
depth. That takes nothing apart and changes nothing in the report. A `zero` doesn't apply there. A
required nil always fails before your function is called.

### When a hint is an error
A `use` has to suit the types of some match. A `require` or a `zero` has to name a pointer, or a
list with pointers among its layers, and that field or one inside it has to have a match. A match
counts even if it's refused or too close to call, and one converter is enough. For a `require`, so
is one place where it's checked inside something that's passed on whole.

It's also an error if a field would be filled without its hint. Say that you `use` a function for
`Money`, and one `Money` has moved into a group, so that its fields are matched one by one. Then
pair it yourself, as in `pair NFe.Total.Frete = NFe.Frete`.

The same goes for a function between `Money` and a number, wherever a match by nesting takes a
`Money` apart and the field on the other side is such a number, behind any pointers.
`pair NFe.ValorSeguro = NFe.Seguro` calls the function, and
`pair NFe.ValorSeguro = NFe.Seguro.Valor` copies the inner field as it is.

### Values
    set NFe.Versao = "4.00"
    default Ide.Serie = 1
    recode Transp.ModFrete = 2 -> Terceiros, 3 -> 2 else keep

Each of these names a new field that's a string, a number or a bool, or a pointer to one. A value is
a string in double quotes with Go's escapes, a whole decimal number, `true`, `false`, or the name of
an exported constant in that side's family. It's an error if its field can't hold it exactly on both
32-bit and 64-bit machines, or if it's a constant of another type. No two results share a pointer to
a value.

- A `set` field counts as filled, and has a line in the report. Any other hint that names it by the
  same path is an error.
- A `default` lets an optional source fill a required field. An empty or zero source isn't missing,
  except for a list whose item would fill the field. It overrules a `zero`, but a `require` still
  fails. The field needs a match whose source could be missing.
- A `recode` replaces all values at once, so codes may be swapped. Its source may be any of the same
  kinds, such as a number for a string. With `else keep`, an unlisted value is converted with the
  usual checks, so the types have to convert. A `recode` overrules a `use`, and can't go with a
  `via`.

A field may have a `pair`, a `default` and a `recode` together, and the default isn't recoded. A
`default` or a `recode` changes no match and settles no tie.

An optional group stays nil when its partner, or every group that it's filled from, is missing,
whatever is set or defaulted inside it. One with no partner that only `set` hints fill is always
made.

## Working on it
A change has to pass `stet prove --thorough`, and then `stet test --thorough --scripts`. A run goes
through these modules in src/, starting from main.stet:

| Stage | Modules |
|-|-|
| Reading the packages and the hints | `packages`, `golang`, `hints` |
| Finding what holds for the whole run | `context`, `user_functions`, `sharing`, `codes`, `holders` |
| Pairing one converter's fields | `pairing`, with `marks` for the hints, `evidence` for the rules, `index` for speed, `rounds` and `contest` to choose, and `obedience` to check the result |
| Deciding each conversion | `guide`, `conversions`, `refusals` |
| Putting the plan together | `plan`, `screens`, `zeros`, `idle_hints` |
| Writing the code and the report | `writer`, `statements`, `routines`, `report` |

There are three patterns for a new test:
- To test a plan, a report or the text of the code, build two families with src/samples.tests, and
  take them through the tool with src/outcomes.tests. src/codes.tests does that.
- To run the built program and its converters on a few cases, write a shell script that uses
  test/helpers.sh, as test/lists.sh does.
- To compare them with a model on random families, write a Python script that uses test/helpers.py,
  as test/values.py does.

Each script says at its top what it checks. checks.stet, the `_terms` files and the Python models
restate some rules on purpose, so don't merge them with the code that they check.
