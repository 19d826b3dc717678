# Notes

## Open questions about the spec
- Should a hint be an error if it has a match, but a more specific hint overrules it everywhere, as
  a `via` does a `use`? It's accepted, since it meets the rule in README.md.
- Should `require Local.CEP` be checked where a function of the user's takes a whole `Local`? It
  isn't: the converter doesn't read CEP there, and can't tell whether the function does. If that's
  all that happens to `Local`, the hint is an error, but one converter that matches CEP is enough.
- Should a group that's there but empty stay distinct from one that's missing? It doesn't if it has
  moved or a hint takes it apart, and all of its fields are in further optional groups that are nil.
  A pointer to a nil pointer or a nil list may become a plain nil too. No value is lost.
- Should structs that share a name be told apart? Those of two packages, or `Box[int]` and
  `Box[string]`, pair by type, and a hint about one is about both. A path from an outer struct names
  just one.
- Should a `pair` or a `use` follow its struct when that moves? It's an error until the user pairs
  the moved struct, since the tool has only matched the fields inside it.

## What must always hold
1. Every field of my new structs is filled exactly once, or the report lists it as unfilled.
2. When two matches are equally good, the tool never picks one for me. Nor does the order of the
   fields decide a match, except that Go counts it when it says whether two types are identical.
3. An integer is never narrowed without a check, on a 32-bit or a 64-bit machine, and no other
   conversion that could lose data is written unless I ask for it.
4. Every field of my old structs is read, or the report lists it as dropped.
5. The code that's written passes type checking.
6. A file that I wrote by hand is never overwritten.
7. A hint that applies to nothing is never accepted.
8. When a field is read and I required it, a nil there always makes the conversion fail.
9. No field is filled against a hint that was accepted, unless a more specific one asks for it. That
   holds in a struct that both families share, too.
10. A converter returns a result or an error, whatever cycles my data has.

Rule 8 doesn't reach into a struct that's assigned whole or given to my own function, as the
open questions say.

## Other rules
- The tags that name a field are xml, json, yaml, toml, bson and db, and any may match any other. A
  field with none is taken to have its own name as its tag.
- When a field's best match can't be converted, it's refused, and a weaker one doesn't replace it.
- A moved field is looked for only in groups that found no partner, up to three groups down, and
  never in a list. It doesn't jump from one group to an unrelated one. A hint can go further, though
  not into a list.
- The fields of an embedded struct count as the outer struct's own when they're looked for as moved.
- A group that's wholly unfilled or dropped gets one line in the report. Fields named `_` get none.
- The report goes converter by converter. If a hint reads a field from inside a group that also has
  its own converter, that converter may still list the field as dropped.
- Values of identical types are assigned, so the result may share slices, maps and pointers with
  the source.
- A shared struct that needs a converter is refused if the output package can't name it. One that
  you name on the command line, or that a `pair`, `skip` or `drop` takes apart by a path from an
  outer struct, only has its unreachable fields listed in the report.
- Maps, interfaces, the standard library's structs and structs with no reachable field are never
  taken apart. They convert only to the same underlying type, or by a function of the user's.
- A cycle's path ends where a converter is called on a value that it's still in. So it can go past
  the pointer that closes the cycle, if that leads to a group that a hint takes apart.
- A nil list stays nil, and an empty one stays empty. A new optional group is always made if it's
  filled from fields that aren't in an optional group themselves, even if they're all empty.
- A struct with no name is called after the first place that it's found, as in `NFe_Total`. That
  name doesn't pair it by type. Only an identical struct does, or the name of a list type around it.
  A hint that starts with the name is about every place that has the struct.
- A hint on an outer struct overrules one on a nested struct, where it takes that struct apart. If a
  `pair` has already had the nested struct's fields decided, the other hint is an error.
- When a `pair`, `skip` or `drop` takes a group apart, its leftover fields compete with the outer
  struct's. A `require` or a `zero` changes no match.
- A `pair`, `skip` or `drop` whose path leads back into its own struct, such as `skip T.Next.N`,
  can't be obeyed on every level. It's an error unless a hint settles the next one, as
  `skip T.Next.Next` does. After `pair T.Next.Next = T.Next.Next`, the hints start again from there.
  If only a `pair`'s source leads back, its target on the next level may just be listed as unfilled.
- A field with a `via` is converted by that function, even if a `use` suits it more closely.
- Groups that a hint takes apart no longer count as a match, so a `use` for just those is an error.
  So is one that's used elsewhere, unless every field that's filled between them has a `pair`.
- The fields inside a group that's refused or too close to call have no match until that's settled.
- A package can't be named by one of its files, and the output's folder can't be a link to a family.
- Packages are loaded for the current GOOS, GOARCH and GOFLAGS, and nothing is downloaded.
