import random
import ./model { Field, GoType, Model }
import ./samples { go_package, sources }

fn problem_with(job: Sources, code: Str) -> Text {
  _ = Go.format_and_check(job, "gen.go", "package conv\n{code}") catch e { return e.message }
  ""
}

test "code is formatted, and checked along with the rest of its package" {
  job = sources("", "", output: "var total = double(2)")
  expect Go.format_and_check(job, "gen.go", `package conv;func double( n int )int{return 2*n}`)
    == "package conv\n\nfunc double(n int) int \{ return 2 * n }\n"
  expect problem_with(job, "") == "conv.go:2:13: undefined: double"
}

test "mistakes in syntax and in a function's body are found" {
  expect problem_with(sources("", ""), "func (").starts_with("gen.go:2:")
  expect problem_with(sources("", ""), `func f(n int64) int8 { return n }`)
    .starts_with("gen.go:3:31: cannot use n")
}

test "an import that the go command would refuse is refused" {
  var job = sources(`import _ "shop/conv"`, "")
  for path in ["shop/internal/ours", "other/internal/theirs", "shop/main"] {
    job.packages.push(go_package(path, ""))
  }

  expect problem_with(job, `import _ "shop/internal/ours"`) == ""
  expect problem_with(job, `import _ "other/internal/theirs"`).contains("isn't allowed")
  expect problem_with(job, `import _ "shop/main"`).contains("isn't allowed")
  expect problem_with(job, `import _ "shop/missing"`).contains("wasn't found")
  expect problem_with(job, `import _ "shop/v3"`)
    .starts_with("import cycle: shop/conv -> shop/v3 -> shop/conv")
}

// The fields of the struct T in the package v3.
fn fields_in(found: Model) -> List<Field> {
  :record(fields) = found.shape(found.from_types["T"]) else panic("T isn't a struct")
  fields
}

fn types_in(code: Str) -> List<GoType> {
  found = Go.describe(sources(code, ""))
  fields_in(found).map(field => found.types[field.type_id])
}

test "identical types share an id, however they're spelled" {
  code = `type B = byte; type N uint8; type T struct { A []uint8; B []B; C []N }`
  [a, b, c] = fields_in(Go.describe(sources(code, ""))) else panic("expected three fields")
  expect a.type_id == b.type_id and a.type_id != c.type_id
}

test "only the tags that name a field are read" {
  code = `type T struct { A int "xml:\"urn:nfe vNF,attr\" json:\"total\" db:\"-\" validate:\"required\"" }`
  expect fields_in(Go.describe(sources(code, "")))[0].tags == ["vNF", "total"]
}

test "the fields of a hidden embedded struct are promoted, unless they're shadowed" {
  code = `type base struct { ID, N, x int }; type T struct { base; N string; _ int; y int }`
  expect fields_in(Go.describe(sources(code, ""))).map(each => "{each.name} {each.is_accessible}")
    == ["ID true", "base.N false", "base.x false", "N true", "y false"]
}

test "some types are never taken apart" {
  code = """
    import ("time"; "database/sql")
    type Date time.Time
    type Tree []Tree
    type T struct \{ A time.Time; B Date; C sql.NullString; D Tree; E map[string]int; F uintptr }
    """
  found = types_in(code)
  expect found.all(each => each.shape is :opaque(_))
  expect found[0].shape == found[1].shape and found[0].shape != found[2].shape
}

test "a type is spelled as the output package has to write it" {
  found = types_in(
    `type G[X any] struct { V X }; type h int; type T struct { A []*T; B G[h]; C struct { D int } }`
  )
  expect found.map(each => each.spelling) == ["[]*v3.T", "v3.G[v3.h]", `struct{D int}`]
  expect found.map(each => each.is_nameable) == [true, false, true]
  expect found[0].imports == [`"shop/v3"`] and found[2].name == "T_C"
}

test "a package's name gives way to the output package's own names" {
  found = Go.describe(sources(`type T struct{}`, "", output: "var v3 int"))
  expect found.types[0].spelling == "v3_2.T" and found.types[0].imports == [`v3_2 "shop/v3"`]
}

test "a family has to be sound, but the output package may still lack its converters" {
  expect Go.describe(sources("", "", output: "var f = ConvertT")).output_declarations == ["f"]
  expect Go.describe(sources("type T Missing", "")) fails GoError {
    message: "v3.go:2:8: undefined: Missing",
  }
}

// Declares a struct that has some of two fields, and embeds some of the structs after it. If
// `is_copied`, each of those is declared anew, with a suffix that tells it from the others.
fn declare(structs: [List<Text>], at: Size, name: Str, is_copied: Bool) -> Text {
  var members = List<Text>(), copies = ""
  for member in structs[at] {
    inner = member.trim_prefix("*").strip_prefix("s")?.to_int()
    if is_copied and inner is some(next) {
      suffix = "_{name}"
      members.push(member + suffix)
      copies += declare(structs, next, "s{next}{suffix}", is_copied)
    } else {
      members.push(member)
    }
  }

  "type {name} struct \{ {members.join("; ")} }\n{copies}"
}

// T's fields, without the suffixes of the copies in their names.
fn reach_of(code: Str) -> List<(Text, Bool)> {
  fields_in(Go.describe(sources(code, ""))).map(field => {
    (field.name.split('.').map(part => "{part.cut('_').0}").join("."), field.is_accessible)
  })
}

test "a struct that's embedded in many places has the fields that a copy in each would" (
  seed: u64,
) {
  var rng = random.new(seed)
  structs = List.filled_by(5, at => {
    var members = List<Text>()
    for field in ["A int", "B int"] {
      if rng.chance(0.3) { members.push(field) }
    }

    for next in at + 1..5 {
      if rng.chance(0.5) {
        members.push("{if rng.chance(0.2) { "*" } else { "" }}s{next}")
      }
    }

    if at == 0 { members + ["Own int"] } else { members }
  })

  var code = declare(structs, 0, "T", is_copied: false)
  for at in 1..5 { code += declare(structs, at, "s{at}", is_copied: false) }
  found = reach_of(code)
  expect found == reach_of(declare(structs, 0, "T", is_copied: true))
  expect Set.of(found.map(field => field.0)).size == found.size
}

test "an exported struct that's embedded at two depths is only reached at the outer one" {
  base = `type Base struct { ID int }; type a struct { Base }; type doc struct { a }`
  expect reach_of(base + `; type T struct { doc; a }`) == [("doc.a.Base.ID", false), ("Base", true)]
  expect reach_of(base + `; type T struct { a; Base }`) == [("a.Base.ID", false), ("Base", true)]
}
