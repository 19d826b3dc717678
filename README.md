# invconv
Pairs the fields of two families of Go structs, such as two revisions of an invoice layout, and
writes the functions that convert the old one to the new. It won't choose between equally good
matches or write a conversion that could lose data. Its report lists what it didn't carry over, and
a few hints settle the rest.

## Running it
`stet build` writes tmp/main, which needs the folder tmp/main.foreign beside it. It needs Go on the
PATH too, and the modules that your packages import have to be downloaded or vendored already.

    cd example
    ../tmp/main --from ./v3 --to ./v4 --out convert/v3_to_v4.go NFe

That writes `func ConvertNFe(src *v3.NFe) (*v4.NFe, error)`, and prints a report with lines like

    v3.Cliente -> v4.Cliente
      unfilled  Cliente.Email     too close to call: may be Cliente.Cobranca.Email or Cliente.Entrega.Email
      dropped   Cliente.Cobranca  nothing reads this v3.Contato

With the example's hints, nothing is left to settle:

    ../tmp/main --from ./v3 --to ./v4 --hints convert/hints.txt --out convert/v3_to_v4.go NFe
    go test ./...

Name as many structs as you like, with `Old=New` for one that was renamed. The output's folder has
to hold a Go package already, and a file with just a `package` line will do. It may be either
family's own. The file needs a name that Go builds for the current system, which `v3_to_js.go`
isn't, and can't be a pipe or a device. `--prefix` replaces `Convert` in the functions' names.

| Exit code | Meaning |
|-|-|
| 0 | The file was written. Fields with no match at all may still be listed. |
| 1 | It was written, but a match was refused or is too close to call. |
| 2 | Nothing was written, and the message says why. |
| 3 | It was written, but the report couldn't be printed. |

## How fields are paired
From the strongest evidence to the weakest:
1. A hint.
2. The name and a tag.
3. The exact name, or a tag.
4. The name, ignoring case, accents and underscores.
5. The struct type, if it's the only field of that type on each side.
6. Nesting, among what's left: `EntregaCEP` and `Entrega.CEP`, and then `CEP` and `Entrega.CEP`.

Between equal matches, one whose type converts beats one whose type doesn't. Otherwise they're too
close to call. The report marks a match of kind 5 or 6 as `inferred`, for you to look over.

Structs, slices, arrays and pointers are converted at any depth, and a single value may become a
list. A narrowed integer is checked as the converter runs, with an error such as
`Det[1].CFOP: 70000 doesn't fit in uint16`. These are refused: rounding, a slice to a single value
that isn't optional, an array to any single value, a list to a deeper list, an optional value to a
required one, and unrelated types such as a string and a number.

**A slice fills an optional single value** if its item could, as `[]Med` fills a `*Med`. The value
is nil if the slice is nil or empty, and an error in the item gives its index. Two or more items are
an error too, such as `Det[2].Med: has 2 items, but only one fits`. To choose among them, write a
function that takes the whole list.

A cycle in the data is an error too, such as `Det[0].Nota: closes a cycle`, if the written code
would follow it. Two pointers to one value are no cycle, and each gets its own copy. Each link of a
chain takes some stack, so Go's limit on that allows a few million.

**Renumbered codes are refused.** That's a match, also through pointers and lists, where an exported
constant of the source's type has a namesake of the target's type with another value. The report
gives the first by name, as in `Terceiros was 2 and is now 3`. A `recode` or a function of yours
settles it, and a list needs the function. A code that has no constant, or whose constant was
renamed, is still carried over by value. So is one between two plain types, such as `int` and `int`.

A struct that both families share gets a converter of its own if it holds such a code, at any depth
of structs, pointers and lists, and the field is refused there. If it can't have one, as when it has
a field that the output package can't reach, the match that holds it is refused for that code. Maps
and interfaces aren't looked into.

## Hints
Write one to a line, naming fields as the report does. `#` starts a comment. A path may go through
nested structs, as in `NFe.Ide.DEmi`, but not into a list. So start from the item's struct for a
field that the report calls `NFe.Med.NLote`, if `Med` is a list. A hint that's mistaken or applies
to nothing is an error.

| Hint | Effect |
|-|-|
| `pair New.Field = Old.Field` | Fills the first from the second. |
| `pair New.Field = Old.Field via f` | The same, by calling `f`. |
| `use f` | Calls `f` wherever a pair of fields has its types. |
| `skip New.Field` | Leaves it unfilled. |
| `drop Old.Field` | Looks for no match for it. |
| `require Old.Field` | A nil pointer there is an error. |
| `zero Old.Field` | A nil pointer there may become a zero. |
| `set New.Field = value` | Fills it with the value, and looks for no match for it. |
| `default New.Field = value` | Gives it the value when its source is nil or in a missing group. |
| `recode New.Field = a -> b, c -> d` | Replaces its source's values by the table. Any other is an error. |
| `recode New.Field = a -> b else keep` | The same, but any other is carried over by value. |

`f` is yours, in the output package: a `func(A) B` or a `func(A) (B, error)`. It may be for what
the fields point to or list. A nil in a required field fails the conversion before `f` is called.

A struct that's the same type on both sides is assigned whole, unless it holds a renumbered code,
or a hint other than a `require` or a `zero` would apply to a field in it, at any depth. For such a
hint it gets a converter like any other. If it has a field that the output package can't reach,
that's an error, unless `f` takes the struct.

A `require` is also checked inside whatever is assigned whole or given to `f`, at any depth of
structs, pointers and lists. That comes first, takes nothing apart and changes nothing in the
report. A `zero` doesn't apply there.

**No hint looks into a map, an interface, a struct of the standard library or a field that the
output package can't reach.** What's in those is carried over as it is.

A `use` has to suit the types of some match. A `require` or a `zero` has to name a pointer, or a
list with pointers among its layers, and that field or one inside it has to have a match. A match
counts even if it's refused or too close to call, and one converter is enough. For a `require`, so
is one place where it's checked inside something that's passed on whole.

It's also an error if a field would be filled without its hint. Say that you `use` a
function for `Money`, and one `Money` has moved into a group, so that its fields are matched one by
one. Then pair it yourself, as in `pair NFe.Total.Frete = NFe.Frete`. That also goes for a function
between `Money` and a number, wherever a match by nesting takes a `Money` apart and the field on the
other side is such a number, behind any pointers. `pair NFe.ValorSeguro = NFe.Seguro` calls the
function, and `pair NFe.ValorSeguro = NFe.Seguro.Valor` copies the inner field as it is.

### Values
    set NFe.Versao = "4.00"
    default Ide.Serie = 1
    recode Transp.ModFrete = 2 -> Terceiros, 3 -> 2 else keep

Each of these names a new field that's a string, a number or a bool, or a pointer to one. A value is
a string in double quotes with Go's escapes, a whole decimal number, `true`, `false`, or the name of
an exported constant in that side's family. It's an error if its field can't hold it exactly on both
32-bit and 64-bit machines, or if it's a constant of another type. No two results share a pointer to
a value.

- A `set` field counts as filled, and has a line in the report. Any other hint that names it by the
  same path is an error.
- A `default` lets an optional source fill a required field. An empty or zero source isn't missing,
  except for a list whose item would fill the field. It overrules a `zero`, but a `require` still
  fails. The field needs a match whose source could be missing.
- A `recode` replaces all values at once, so codes may be swapped. Its source may be any of the same
  kinds, such as a number for a string. An unlisted value gives an error such as
  `Transp.ModFrete: 7 isn't listed`. With `else keep` it's converted with the usual checks, so the
  types have to convert. A `recode` overrules a `use`, and can't go with a `via`.

A field may have a `pair`, a `default` and a `recode` together, and the default isn't recoded. A
`default` or a `recode` changes no match and settles no tie.

An optional group stays nil when its partner, or every group that it's filled from, is missing,
whatever is set or defaulted inside it. One with no partner that only `set` hints fill is always
made.

## What's proved
The tool first makes a *plan*, which says what becomes of each field, and then writes the Go code
and the report from it. All but the last two rules below are proved of the plan. They share these
gaps:
- Reading your types, constants and hints, writing the report, and what the Go code does when it
  runs are only tested.
- So are that a good hint is accepted, which hint wins if two name one field, and that a hint is
  obeyed, except as a rule says.
- Your own functions and tables are trusted, and nothing is proved of a run that crashes.

**Nothing is left out.** Each struct that you name has exactly one converter, and so does each
nested pair of structs that's left to one. In each converter, every new field is filled, set or
listed as unfilled, exactly once, and every old field is read or listed as dropped.

**No tie is broken.** A field is filled only from a source that your `pair` names, or by a match
whose rivals are all weaker or have better matches of their own. Only tested are how strong each
match is, which fields compete, that a clear winner ends up in the plan, and that the order of the
fields makes no difference.

**No number or item is lost.** No conversion changes a number, leaves out items of a list or makes
each item a list of its own. An integer is checked against just the limits that it could pass, on
32-bit and 64-bit machines. A slice fills a single value only if that's optional, and with a check
that there's no second item.

**A missing value doesn't become a zero,** unless you ask for that with a `zero`. A field that comes
from an optional group, or from a list's only item, needs a hint or a way to show that its source is
missing: it can be nil, or it's in an optional group that's filled only from the source's. A `set`
or a `default` never makes that group while the source's is missing. For a pointer field itself,
just part of the rule is proved: it fills a required field only under a `require`, a `zero` or a
default, but that no field is taken to have a default when it has none is only tested.

**No value is made up.** Each value, default and table is one that a hint gives for that very field,
and a table keeps unlisted values just if its hint says `else keep`. An integer is accepted only if
its type holds it on 32-bit and 64-bit machines, and a constant only if it has that type or none.
Only tested are which values a float holds, which groups are made for a value, and that a default
never replaces a value that's there.

**A matched field with a renumbered code is only filled by a `recode` or a function of yours.** That
covers the codes that "Renumbered codes are refused" describes above, and a shared struct that holds
one at any depth is never assigned whole. Only tested is whether that struct gets a converter or is
refused. A code inside a map or an interface is carried over with no warning.

**What's safe is converted.** Once two fields are paired, the new one is filled if their types
convert, as listed above, the output package can name them, no missing value would become a zero,
and no code is renumbered, in the field or in a shared struct that it holds. Only tested are which
types the output package can name, that a field is never paired twice or along with a group around
it, that no other shared struct is taken to hold such a code, and that a `recode` or a function
settles one.

**A required nil fails.** If a converter reads a field that you `require`, a nil pointer there fails
the conversion, also in a list, and even if a function of yours takes the field. The checks inside a
struct that's assigned whole or given to your function are only tested.

**A shared struct isn't copied against a hint.** Once a hint other than a `require` or a `zero` is
found to apply to a struct, neither that struct nor any struct, pointer or list that holds it is
assigned whole. Finding those structs and no others, and telling each converter of them, are only
tested.

**A hint that applies to nothing is an error.** Each accepted hint names what this table says, in at
least one converter.

| Hint | It's proved to name | Only tested |
|-|-|-|
| `pair`, `skip`, `set`, `drop` | A field of a struct that's converted | |
| `use` | A function that could convert a match | |
| `zero` | A pointer that has a match, or has one inside it | |
| `require` | The same, or a pointer inside a matched field | That such a field is passed on whole |
| `default` | A field that's matched, skipped or set | That it has a source that could be missing |
| `recode` | The same | That it has a match, unless another hint overrules it |

**The planned checks are written.** Each converter's Go function has the text of its checks for a
range, a nil, an empty list and a second item, also for a group or a list that it takes apart. It
has a case for each value in a table, the error for any other, and the lines that pass on an error
from a nested converter or a function of yours. The proof is only that this text is there. Only
tested are that each check stands in the right place, the assignments between the checks, and the
test for a nil before a function whose field has a default.

**Your files are safe.** The tool saves only the plan's code, as Go formatted it, just after its
type check has passed. It saves only where it has just found no file, or one that starts with the
tool's own "Code generated" line. So your edits to a generated file are lost. The type check itself
is only tested.

## What's checked as it runs, or only tested
- That the generated code passes type checking is checked on every run, along with the rest of its
  package, apart from files for other systems. If it doesn't, nothing is written. Of the package's
  own tests, only the top-level names count, so that the written ones don't clash with them.
  test/naming.sh has the go command build it too, for each way to name the packages, and
  test/output.sh compares the names that are accepted for the output with those that Go builds.
- That no match goes against a hint about the structs around it is checked on every run.
  src/random_hints.tests tries that with random hints on structs that stay, move or hold themselves,
  and tests that a `require`, a `zero`, a `default` or a `recode` changes no match, and that each
  field gets the value of the outermost hint about it.
- That no match by nesting takes apart a value that a `use` would convert is checked on every run
  too. That a group that a `pair` fills takes nothing from the old one of its name is only tested.
- Reading types from Go, parsing hints and writing the report are only tested. src/golang.tests
  compares random structs that are embedded in many places with a copy of them in each.
- src/plan.tests plans random families with their fields in two orders, and with two fields that
  nothing tells apart.
- The scripts in test/ run the generated code: for every pair of integer types around every limit,
  with a nil in each kind of required place, and on random revisions. Those have `pair`, `require`
  and `zero` hints, values near every limit, and a mix of nil and set pointers. The report, the
  errors and the values that arrive are all compared with what the rules say.
- test/values.py runs the code for random families with `set`, `default` and `recode` hints, by
  short and long paths, and compares the results with a model of the rules. Some of their optional
  values come from lists, whose items have to arrive as if they were held directly. That's only
  tested, there and in test/lists.sh.
- test/shared.py converts random families with their structs shared and with a copy on each side,
  and compares the results under every kind of hint but `zero`, and with renumbered codes.
- That a cycle is an error, and that nothing else is taken for one, is only tested. test/graphs.py
  runs the generated code on random graphs, and test/cycles.sh on 100,000 links and from several
  goroutines at once.
- A family of 2,000 structs and 44,000 fields takes a few seconds, and searching 38,000 nested
  fields on each side for moved ones takes about one. But a group that a hint takes apart is written
  out in place, so hints with long paths on ten or more nested levels can take minutes. So are the
  checks inside a struct that the output package can't name.
