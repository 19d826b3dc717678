# Notes

## Open questions about the spec
- Should a cycle be an error if only the check for a `require` follows it, inside a value that's
  passed on whole? It is, since the written code follows it. The check could stop there and succeed
  instead.
- Should a `require` be checked inside a struct that holds itself and that the output package can't
  name, such as an unexported list node? The hint is an error, since no function can be declared for
  that struct. Checking it would take reflection.
- Should a chain of many millions of links convert? It overflows Go's stack, which held three
  million small links but not five on a 64-bit machine, and so does a cycle that long, in spite of
  rule 10. A limit on the depth would make that an error, but the spec gives none.

## What must always hold
1. Every field of my new structs is filled exactly once, or the report lists it as unfilled.
2. When two matches are equally good, the tool never picks one for me. Nor does the order of the
   fields decide a match, except that Go counts it when it says whether two types are identical.
3. An integer is never narrowed without a check, on a 32-bit or a 64-bit machine, and no other
   conversion that could lose data is written unless I ask for it.
4. Every field of my old structs is read, or the report lists it as dropped.
5. The code that's written passes type checking.
6. A file that I wrote by hand is never overwritten.
7. A hint that applies to nothing is never accepted.
8. When a field is read and I required it, a nil there always makes the conversion fail, also inside
   a struct that's passed on whole.
9. No field is filled against a hint that was accepted, unless a more specific one asks for it. That
   holds in a struct that both families share, too.
10. A converter returns a result or an error, whatever cycles my data has.

Rules 8 and 9 stop at maps, interfaces, the standard library's structs and unreachable fields.

## Other rules
- The tags that name a field are xml, json, yaml, toml, bson and db, and any may match any other. A
  field with none is taken to have its own name as its tag.
- When a field's best match can't be converted, it's refused, and a weaker one doesn't replace it.
- A moved field is looked for only in groups that found no partner, up to three groups down, and
  never in a list. It doesn't jump from one group to an unrelated one. A hint can go further, though
  not into a list.
- The fields of an embedded struct count as the outer struct's own when they're looked for as moved.
- A group that's wholly unfilled or dropped gets one line in the report. Fields named `_` get none.
- The report goes converter by converter. If a hint reads a field from inside a group that also has
  its own converter, that converter may still list the field as dropped.
- Values of identical types are assigned, so the result may share slices, maps and pointers with
  the source.
- A shared struct that needs a converter is refused if the output package can't name it. One that
  you name on the command line, or that a `pair`, `skip` or `drop` takes apart by a path from an
  outer struct, only has its unreachable fields listed in the report.
- Maps, interfaces, the standard library's structs and structs with no reachable field are never
  taken apart. They convert only to the same underlying type, or by a function of the user's.
- A cycle's path ends where a converter or a check is called on a value that it's still in. So it
  can go past the pointer that closes the cycle, as when that leads to a group that a hint takes
  apart.
- A nil list stays nil, and an empty one stays empty. A new optional group is always made if it's
  filled from fields that aren't in an optional group themselves, even if they're all empty.
- A group that's there but empty may become nil, if it has moved or a hint takes it apart, and all
  of its fields are in further optional groups that are nil. So may a pointer to a nil pointer or
  list.
- A struct with no name is called after the first place that it's found, as in `NFe_Total`. That
  name doesn't pair it by type. Only an identical struct does, or the name of a list type around it.
  A hint that starts with the name is about every place that has the struct.
- Structs that share a name, as those of two packages or `Box[int]` and `Box[string]` do, pair by
  type, and a hint about one is about all. A path from an outer struct names just one. In a struct
  that would otherwise be passed on whole, a hint that names no field of it is passed over.
- A hint that has a match is accepted, even if a more specific one overrules it everywhere.
- A `pair` or a `use` doesn't follow its struct when that moves. It's an error until the moved
  struct is paired.
- A hint on an outer struct overrules one on a nested struct, where it takes that struct apart. If a
  `pair` has already had the nested struct's fields decided, the other hint is an error.
- When a `pair`, `skip` or `drop` takes a group apart, its leftover fields compete with the outer
  struct's. A `require` or a `zero` changes no match.
- A `pair`, `skip` or `drop` whose path leads back into its own struct, such as `skip T.Next.N`,
  can't be obeyed on every level. It's an error unless a hint settles the next one, as
  `skip T.Next.Next` does. After `pair T.Next.Next = T.Next.Next`, the hints start again from there.
  If only a `pair`'s source leads back, its target on the next level may just be listed as unfilled.
- A `require` or a `zero` with a path takes the groups on that path apart, unless it's a `require`
  that ends inside something that's passed on whole. That doesn't count as a reason to `use` a
  function there, either, even one that only suits a required pointer.
- A field with a `via` is converted by that function, even if a `use` suits it more closely.
- Groups that a hint takes apart no longer count as a match, so a `use` for just those is an error.
  So is one that's used elsewhere, unless every field that's filled between them has a `pair`.
- The fields inside a group that's refused or too close to call have no match until that's settled.
- A package can't be named by one of its files, and the output's folder can't be a link to a family.
- A name in one of the output package's test files can't be used in a hint. Test files that Go
  leaves out for the current system, and those of a `_test` package, don't count at all.
- Packages are loaded for the current GOOS, GOARCH and GOFLAGS, and nothing is downloaded.
