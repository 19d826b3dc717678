# Notes

## What must always hold
1. Every field of my new structs is filled exactly once, or the report lists it as unfilled.
2. When two matches are equally good, the tool never picks one for me. Nor does the order of the
   fields decide a match, except that Go counts it when it says whether two types are identical.
3. An integer is never narrowed without a check, on a 32-bit or a 64-bit machine, and no other
   conversion that could lose data is written unless I ask for it.
4. Every field of my old structs is read, or the report lists it as dropped.
5. The code that's written passes type checking.
6. A file that I wrote by hand is never overwritten.
7. A hint that applies to nothing is never accepted.
8. When a field is read and I required it, a nil there always makes the conversion fail, also inside
   a struct that's passed on whole.
9. No field is filled against a hint that was accepted, unless a more specific one asks for it. That
   holds in a struct that both families share, too.
10. A converter returns a result or an error, whatever cycles my data has.
11. A value from a hint arrives exactly as I wrote it, and only where I asked: a default never
    replaces a value that's there, and an unlisted code never arrives without `else keep`.
12. A list's item arrives in an optional value just as it would if the old field had held it
    directly, and my hints about its fields are obeyed.
13. A renumbered code is refused in a shared struct as in any other, unless it's in a map or an
    interface.

Rules 8 and 9 stop at maps, interfaces, the standard library's structs and unreachable fields, and
at the fields that are promoted from an unexported struct that a hint starts with. Rule 10 stops
where Go's stack does. README.md's "Known limits" has those, and where rules 2 and 5 aren't yet met.

## Other rules
README.md gives the main ones, and they aren't repeated here.

### Pairing fields
- The tags that name a field are xml, json, yaml, toml, bson and db, and any may match any other. A
  field with none is taken to have its own name as its tag.
- A refused match isn't replaced by a weaker one. The fields inside a group that's refused or too
  close to call have no match until that's settled.
- A moved field is looked for only in groups that found no partner, up to three groups down, and
  never in a list. It doesn't jump from one named group to an unrelated one. A `set` reaches as far
  into a new group with no partner. A hint's path can go further.
- An embedded struct's fields count as the outer struct's own when they're looked for as moved. If
  it's unexported, a name means the field that Go would select, and any other with that name is
  listed by its whole path as unreachable, even if one struct is embedded twice.
- A struct with no name is called after the first place that it's found, as in `NFe_Total`, and a
  hint that starts with that name is about every place that has it. It pairs by type only with an
  identical struct, or by the name of a list type around it.
- Structs that share a name, as those of two packages or `Box[int]` and `Box[string]` do, pair by
  type, and a hint about one is about all. A path from an outer struct names just one. In a struct
  that would otherwise be passed on whole, a hint that names no field of it is passed over.

### Hints with paths
- A path takes apart the groups that it goes through, unless it's a `require` that ends inside
  something that's passed on whole. After a `pair`, `skip`, `set` or `drop`, a group's leftover
  fields compete with the outer struct's. No other hint changes a match.
- Once a `pair` fills a new group, only a hint gives it a field from another old group with its name
  or tag, at any depth, embedded or not. What's inside the `pair`'s own source is never ruled out,
  and nor is a field with a joined name, such as `EntregaCEP`.
- Where a list fills an optional group, a new field's path may go into the group, and takes the item
  apart, but an old field's can't. The list may be empty whatever a `require` or a `zero` says of
  its pointers, so its fields need targets that can show that.
- A `pair`, `skip`, `drop`, `set`, `default` or `recode` whose path leads back into its own struct,
  such as `skip T.Next.N`, is an error unless a hint settles the next level, as `skip T.Next.Next`
  does. After `pair T.Next.Next = T.Next.Next`, the hints start again from there. If only a `pair`'s
  source leads back, its target on the next level may just be listed as unfilled.

### Hints that meet on one field
- A hint on an outer struct overrules one on a nested struct, where it takes that struct apart. That
  goes for a `recode` against a `via`, too. If a `pair` has already had the nested struct's fields
  decided, the other hint is an error.
- An outer `default` or `recode` overrules a nested `set`, so the field is matched there. It doesn't
  overrule a `skip`, and is then an error for having no match.
- A hint that has a match is accepted even if it's overruled everywhere. So is a `recode` under an
  outer `set` or `skip`, but not a `default`, since it has no match.

### The user's functions
- A `via` comes before any `use`, and a function for a list before one for its item. A list's is
  called for an empty list too, and may return the optional value or what that points to.
- A `pair` or a `use` doesn't follow its struct when that moves, and is an error until the moved
  struct is paired.
- Groups that a hint takes apart don't count as a match, so a `use` for just those is an error. So
  is one that's used elsewhere, unless every field that's filled between them has a `pair`. A
  `require` inside what's passed on whole gives a `use` no match there either.
- A `use` between a struct and a number is also an error where nesting matches a field of that
  struct with a list of those numbers, if a `pair` would have the function called. It has no say in
  the fields that go between the struct and its partner, even if a hint takes those two apart.

### Values
- A number in a hint may have a sign, and leading zeros don't make it octal. A constant with no type
  suits any field that holds it exactly, which 0.1 never is.
- No value can be given to a `uintptr`, a complex number, or a pointer to a type that the output
  package can't name. A `set` isn't applied to what a user's function returns.
- For a `default`, a source is missing if any pointer on the way to it is nil, even the item of a
  list that fills an optional value, and no function is called then. For a function that takes a
  whole slice, a nil one is missing and an empty one isn't. A map or an interface never is.
- A source could also be missing if a path takes its optional group apart, as
  `default NFe.Entrega.CEP` does and `default Local.CEP` doesn't, even if the target's group is then
  nil. So could any source in a struct that a `zero` leaves empty, which still gets what's set or
  defaulted in it.
- A `recode` has to suit the source in every place where it isn't overruled, or one of the sources
  of a tie. A nil that a `zero` allows becomes a zero, and isn't recoded.

### Lists and optional groups
- A nil list stays nil, and an empty one stays empty. One with two items can't fill an optional
  value, even if they're nil or equal. A pointer to a list or an array isn't a single value, so
  `[][]byte` can't fill a `*[]byte`.
- A new optional group is always made if it's filled from fields that aren't in an optional group,
  even if they're all empty. If a `pair` fills it from outside its partner, it's made even when the
  partner is missing.
- One with a value inside it is made when its partner is there, unless it's also filled from outside
  that partner, or has to stay nil to show that a group in the partner is missing. One that only
  `set` hints fill is left out if an optional group around it is nil.
- A group that's there but empty may become nil, if it has moved or a hint takes it apart, and all
  of its fields are in further optional groups that are nil. So may a pointer to a nil pointer or
  list.

### Whole values, codes and cycles
- Values of identical types are assigned, so the result may share slices, maps and pointers with
  the source. Maps, interfaces, the standard library's structs and structs with no reachable field
  convert only to the same underlying type, or by a user's function.
- A shared struct that needs a converter is refused if the output package can't name it. One that's
  named on the command line, or that any hint but a `require` or a `zero` takes apart by a path from
  an outer struct, only has its unreachable fields listed in the report.
- A type's codes are the exported constants of that type in its own package and in the family's.
  Those of a plain type, such as `const Versao string`, count if either field's type has a name of
  its own. Types that don't convert at all are refused for that, and not for a code.
- A code also counts in an unreachable field, and as a type argument of a standard struct, as in
  `sql.Null[Frete]`. Only a function for the struct settles it there. A struct that's refused for
  several codes is refused for the first by name.
- A cycle is an error even if only the check for a `require` follows it. Its path ends where a
  converter or a check is called on a value that it's still in, which can be past the pointer that
  closes it.
- A `require` is an error inside a struct that holds itself and that the output package can't name.

### The report and the packages
- The report goes converter by converter, so a group's own converter may list a field as dropped
  though a hint reads it from outside. A group that's wholly unfilled or dropped gets one line, and
  a field named `_` gets none.
- Packages are loaded for the current GOOS, GOARCH and GOFLAGS, and nothing is downloaded. A package
  can't be named by one of its files, and the output's folder can't be a link to a family.
- A name in one of the output package's test files can't be used in a hint. Test files that Go
  leaves out for the current system, and those of a `_test` package, don't count at all.
