# invconv
Pairs the fields of two families of Go structs, such as two revisions of an invoice layout, and
writes the functions that convert the old one to the new. It won't choose between equally good
matches or write a conversion that could lose data. Its report lists what it didn't carry over, and
a few hints settle the rest.

## Running it
`stet build` writes tmp/main, which needs the folder tmp/main.foreign beside it. It needs Go on the
PATH too, and the modules that your packages import have to be downloaded or vendored already.

    cd example
    ../tmp/main --from ./v3 --to ./v4 --out convert/v3_to_v4.go NFe

That writes `func ConvertNFe(src *v3.NFe) (*v4.NFe, error)`, and prints a report with lines like

    v3.Cliente -> v4.Cliente
      unfilled  Cliente.Email     too close to call: may be Cliente.Cobranca.Email or Cliente.Entrega.Email
      dropped   Cliente.Cobranca  nothing reads this v3.Contato

With the example's hints, nothing is left to settle:

    ../tmp/main --from ./v3 --to ./v4 --hints convert/hints.txt --out convert/v3_to_v4.go NFe
    go test ./...

Name as many structs as you like, with `Old=New` for one that was renamed. The output's folder has
to hold a Go package already, and a file with just a `package` line will do. It may be either
family's own. `--prefix` replaces `Convert` in the functions' names.

| Exit code | Meaning |
|-|-|
| 0 | The file was written. Fields with no match at all may still be listed. |
| 1 | It was written, but a match was refused or is too close to call. |
| 2 | Nothing was written, and the message says why. |
| 3 | It was written, but the report couldn't be printed. |

## How fields are paired
From the strongest evidence to the weakest:
1. A hint.
2. The name and a tag.
3. The exact name, or a tag.
4. The name, ignoring case, accents and underscores.
5. The struct type, if it's the only field of that type on each side.
6. Nesting, among what's left: `EntregaCEP` and `Entrega.CEP`, and then `CEP` and `Entrega.CEP`.

Between equal matches, one whose type converts beats one whose type doesn't. Otherwise they're too
close to call. The report marks a match of kind 5 or 6 as `inferred`, for you to look over.

Structs, slices, arrays and pointers are converted at any depth, and a single value may become a
list. A narrowed integer is checked as the converter runs, with an error such as
`Det[1].CFOP: 70000 doesn't fit in uint16`. These are refused: rounding, a list to a single value,
an optional value to a required one, and unrelated types such as a string and a number.

**Codes are carried over by value, even if a revision renumbers them.** Named constants aren't
compared, so an old number keeps its value and takes on its new meaning, and the report says nothing.
Map such a code with a `use` or a `via` hint.

## Hints
Write one to a line, naming fields as the report does. `#` starts a comment. A path may go through
nested structs, as in `NFe.Ide.DEmi`. A hint that's mistaken or applies to nothing is an error.

| Hint | Effect |
|-|-|
| `pair New.Field = Old.Field` | Fills the first from the second. |
| `pair New.Field = Old.Field via f` | The same, by calling `f`. |
| `use f` | Calls `f` wherever a pair of fields has its types. |
| `skip New.Field` | Leaves it unfilled. |
| `drop Old.Field` | Looks for no match for it. |
| `require Old.Field` | A nil pointer there is an error. |
| `zero Old.Field` | A nil pointer there may become a zero. |

`f` is yours, in the output package: a `func(A) B` or a `func(A) (B, error)`. It may be for what
the fields point to or list. A nil in a required field fails the conversion before `f` is called.
But `require Local.CEP` isn't checked where `f` takes a whole `Local`.

A `use` has to suit the types of some match. A `require` or a `zero` has to name a pointer, or a list
with pointers among its layers, and that field or one inside it has to have a match. A match counts
even if it's refused or too close to call, and one converter is enough.

## What's proved
The code and the report are both written from a plan, which has a part for each pair of structs.
- In each part, every destination field has exactly one entry, which is filled or unfilled. Every
  source field is read or listed as dropped. A nested struct may count as one field, and that it
  then gets a part of its own is only tested.
- Of the scored matches that compete for a field, one is chosen only if all the others have been
  beaten by better ones, and a tie is only declared between equals. Finding and scoring the matches,
  and applying hints, are only tested.
- No planned conversion changes a number, leaves out items of a list, or turns a field's nil into a
  zero without a `zero` hint. An integer is range-checked at just the ends that it could pass, on
  32-bit and 64-bit machines. Your own functions are trusted. That a missing *group* of fields isn't
  turned into zeros is only tested.
- Once a field is known to be required, its planned conversion fails on a nil pointer in any of its
  layers, even if a function of yours takes it. Finding the required fields, and the checks on a
  required *group* that's taken apart or on a field inside a group that isn't, are only tested.
- The tool saves only text that has just passed its type check, and only where its check for a
  hand-written file has just passed. Those two checks are themselves only tested.

## What's checked as it runs, or only tested
- That the generated code passes type checking is checked on every run, along with the rest of its
  package. If it doesn't, nothing is written.
- Reading types from Go, and turning the plan into code and a report, are only tested. The scripts in
  test/ run the generated code: for every pair of integer types around every limit, with a nil in
  each kind of required place, and on random revisions, where the report is compared with what really
  arrives. A family of 2,000 structs and 44,000 fields takes about three seconds.
- That a hint which applies to nothing is an error is only tested.
