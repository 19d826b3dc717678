# Notes

## What must always hold
1. Every field of my new structs is filled exactly once, or the report lists it as unfilled.
2. When two matches are equally good, the tool never picks one for me. Nor does the order of the
   fields decide a match, except that Go counts it when it says whether two types are identical.
3. An integer is never narrowed without a check, on a 32-bit or a 64-bit machine, and no other
   conversion that could lose data is written unless I ask for it.
4. Every field of my old structs is read, or the report lists it as dropped.
5. The code that's written passes type checking.
6. A file that I wrote by hand is never overwritten.
7. A hint that applies to nothing is never accepted.
8. When a field is read and I required it, a nil there always makes the conversion fail, also inside
   a struct that's passed on whole.
9. No field is filled against a hint that was accepted, unless a more specific one asks for it. That
   holds in a struct that both families share, too.
10. A converter returns a result or an error, whatever cycles my data has.
11. A value from a hint arrives exactly as I wrote it, and only where I asked: a default never
    replaces a value that's there, and an unlisted code never arrives without `else keep`.
12. A list's item arrives in an optional value just as it would if the old field had held it
    directly, and my hints about its fields are obeyed.
13. A renumbered code is refused in a shared struct as in any other, unless it's in a map or an
    interface.

Rules 8 and 9 stop at maps, interfaces, the standard library's structs and unreachable fields. Rule
10 stops where Go's stack does: a chain or a cycle of many millions of links overflows it, and
there's no limit on the depth.

## Other rules
- The tags that name a field are xml, json, yaml, toml, bson and db, and any may match any other. A
  field with none is taken to have its own name as its tag.
- When a field's best match can't be converted, it's refused, and a weaker one doesn't replace it.
- A moved field is looked for only in groups that found no partner, up to three groups down, and
  never in a list. It doesn't jump from one group to an unrelated one. A hint can go further, though
  not into a list. So a list of structs needs a `pair` to fill an optional group at another depth.
- A list with two or more items can't fill an optional value, even if the others are nil or equal.
- A pointer to a list or to an array isn't a single value, so `[][]byte` can't fill a `*[]byte`.
- An old field's path can't go into a list that fills an optional group, as `drop NFe.Med.NLote`
  would. `drop Med.NLote` names that field. A new field's path may go into the group.
- A path into an optional group that a list fills, as in `set NFe.Med.CProdANVISA`, takes the item
  apart like any optional group. The list may be empty whatever a `require` or a `zero` says of its
  pointers, so its fields need targets that can show that.
- If I have a function for a list and one for its item, the list's is called. It's called for an
  empty list too, and may return the optional value or what that points to.
- The fields of an embedded struct count as the outer struct's own when they're looked for as moved.
- The name of a field in an unexported embedded struct means the one that Go would select. Any other
  with that name is listed by its whole path as unreachable, even if one struct is embedded twice.
- A hint that starts with an unexported struct's name doesn't reach the fields that are promoted
  from it. The user names those from the outer struct, as in `NFe.ID`.
- A group that's wholly unfilled or dropped gets one line in the report. Fields named `_` get none.
- The report goes converter by converter. If a hint reads a field from inside a group that also has
  its own converter, that converter may still list the field as dropped.
- Values of identical types are assigned, so the result may share slices, maps and pointers with
  the source.
- A shared struct that needs a converter is refused if the output package can't name it. One that
  you name on the command line, or that any hint but a `require` or a `zero` takes apart by a path
  from an outer struct, only has its unreachable fields listed in the report.
- Maps, interfaces, the standard library's structs and structs with no reachable field are never
  taken apart. They convert only to the same underlying type, or by a function of the user's.
- A cycle's path ends where a converter or a check is called on a value that it's still in. So it
  can go past the pointer that closes the cycle, as when that leads to a group that a hint takes
  apart.
- A cycle is an error even if only the check for a `require` follows it, inside a value that's
  passed on whole.
- A `require` is an error inside a struct that holds itself and that the output package can't name,
  such as an unexported list node.
- A nil list stays nil, and an empty one stays empty. A new optional group is always made if it's
  filled from fields that aren't in an optional group themselves, even if they're all empty.
- A group that's there but empty may become nil, if it has moved or a hint takes it apart, and all
  of its fields are in further optional groups that are nil. So may a pointer to a nil pointer or
  list.
- A struct with no name is called after the first place that it's found, as in `NFe_Total`. That
  name doesn't pair it by type. Only an identical struct does, or the name of a list type around it.
  A hint that starts with the name is about every place that has the struct.
- Structs that share a name, as those of two packages or `Box[int]` and `Box[string]` do, pair by
  type, and a hint about one is about all. A path from an outer struct names just one. In a struct
  that would otherwise be passed on whole, a hint that names no field of it is passed over.
- A hint that has a match is accepted, even if a more specific one overrules it everywhere.
- A `pair` or a `use` doesn't follow its struct when that moves. It's an error until the moved
  struct is paired.
- A `use` between a struct and a number is also an error where nesting matches a field of that
  struct with a list of those numbers, if a `pair` would have the function called. It has no say in
  the fields that go between the struct and its partner, even if a hint takes those two apart.
- A hint on an outer struct overrules one on a nested struct, where it takes that struct apart. If a
  `pair` has already had the nested struct's fields decided, the other hint is an error.
- When a `pair`, `skip`, `set` or `drop` takes a group apart, its leftover fields compete with the
  outer struct's. A `require` or a `zero` changes no match.
- Once a `pair` fills a new group, only a hint gives it a field from another old group with its name
  or tag, at any depth, embedded or not. What's inside the `pair`'s own source is never ruled out,
  and nor is a field with a joined name, such as `EntregaCEP`.
- A `pair`, `skip` or `drop` whose path leads back into its own struct, such as `skip T.Next.N`,
  can't be obeyed on every level. It's an error unless a hint settles the next one, as
  `skip T.Next.Next` does. After `pair T.Next.Next = T.Next.Next`, the hints start again from there.
  If only a `pair`'s source leads back, its target on the next level may just be listed as unfilled.
  A `set`, a `default` and a `recode` are like a `skip` in this.
- A `require` or a `zero` with a path takes the groups on that path apart, unless it's a `require`
  that ends inside something that's passed on whole. That doesn't count as a reason to `use` a
  function there, either, even one that only suits a required pointer.
- A field with a `via` is converted by that function, even if a `use` suits it more closely.
- Groups that a hint takes apart no longer count as a match, so a `use` for just those is an error.
  So is one that's used elsewhere, unless every field that's filled between them has a `pair`.
- The fields inside a group that's refused or too close to call have no match until that's settled.
- A string in a hint has Go's escapes. A number may have a sign, and leading zeros don't make it
  octal. A constant with no type suits any field that holds it exactly, which 0.1 never is.
- No value can be given to a `uintptr`, a complex number, or a pointer to a type that the output
  package can't name.
- A type's codes are the exported constants of that type in its own package and in the family's.
  Types that don't convert at all are refused for that, and not for being renumbered.
- A renumbered code also counts in a field that the output package can't reach, and as a type
  argument of a standard struct, as in `sql.Null[Frete]`. Only a function for the struct settles it.
  A struct that holds several codes and can't have a converter is refused for the first by name.
- Constants of a plain type, such as `const Versao string`, are codes only if either field's type
  has a name of its own.
- A `set` reaches into a new group with no partner as far as a moved field is looked for, or further
  by a path. It isn't applied to what a function of mine returns.
- A `default` or a `recode` with a path takes the groups on that path apart, as a `zero` does.
- A `default` looks at each pointer that leads to its source, and my function isn't called for a
  nil. If that function takes a whole slice, a nil one is missing and an empty one isn't. A nil map
  or interface is never missing. If a list fills an optional value, an item that's nil is missing.
- A `default` or a `recode` on an outer struct overrules a `set` on a nested one, so the field is
  matched there. It doesn't overrule a `skip`, and is an error for having no match.
- A source counts as in a missing group wherever a path takes that group apart, so
  `default NFe.Entrega.CEP` is accepted even if its target's group is nil whenever it's missing. It
  doesn't in the group's own converter, so `default Local.CEP` is an error there.
- An optional group that a `pair` fills from outside its partner is made even if the partner is
  missing.
- A struct that a `zero` leaves empty still gets what's set or defaulted in it, so a `default` is
  accepted for any matched field of that struct.
- An optional group with a value inside it is made when its partner is there, unless it's also
  filled from outside that partner, or has to stay nil to show that a group in the partner is
  missing. A group that only `set` hints fill is still left out if an optional group around it is
  nil.
- A `recode` and a `via` by different paths are no error, and the one on the outer struct wins.
- A `recode` is accepted even if a `set` or a `skip` on an outer struct overrules it everywhere. A
  `default` isn't, since it has no match.
- A `recode` has to suit the source in every place where it isn't overruled, or one of the sources
  of a tie. A nil that a `zero` allows becomes a zero, and isn't recoded.
- A package can't be named by one of its files, and the output's folder can't be a link to a family.
- A name in one of the output package's test files can't be used in a hint. Test files that Go
  leaves out for the current system, and those of a `_test` package, don't count at all.
- Packages are loaded for the current GOOS, GOARCH and GOFLAGS, and nothing is downloaded.
