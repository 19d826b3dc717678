import ./hints
import ./outcomes { code_of }
import ./samples

test "nested records, lists and optional groups" {
  job = samples.families(
    `Items []Item; Old *struct { A, B int8 }`,
    `Items []*Item; New int; All struct { Old *struct { A, B int } }`,
    shared: `type Item struct { N int }`,
  )

  expect code_of(job).replace("\t", "  ").ends_with("""
    func fillT(dst *v4.T, src *v3.T) (err error) \{
      if src.Items != nil \{
        dst.Items = make([]*v4.Item, len(src.Items))
        for i := range src.Items \{
          dst.Items[i] = new(v4.Item)
          if err = fillItem(dst.Items[i], &src.Items[i]); err != nil \{
            return fmt.Errorf("Items[%d].%w", i, err)
          }
        }
      }
      // dst.New is left unfilled.
      if src.Old != nil \{
        if dst.All.Old == nil \{
          dst.All.Old = new(struct \{
            A int
            B int
          })
        }
        dst.All.Old.A = int(src.Old.A)
        dst.All.Old.B = int(src.Old.B)
      }
      return nil
    }

    func fillItem(dst *v4.Item, src *v3.Item) (err error) \{
      dst.N = src.N
      return nil
    }

    """)
}

test "a function's name gives way to the package's own" {
  file = code_of(samples.families("A int", "A int", output: "var fillT, fillT2 int"))
  expect file.contains("func fillT3(")
}

test "only the structs that can hold themselves have a guard" {
  links = `type Link struct { Next *Link; Leaf Leaf }; type Leaf struct { N int }`
  file = code_of(samples.families("A Link", "A Link", links))
  expect file.contains("func fillT(dst *v4.T, src *v3.T) (err error) \{\n\tif err = fillLink(")
  expect file.contains("func fillLeaf(dst *v4.Leaf, src *v3.Leaf) (err error) \{\n\tdst.N = ")
  expect file.contains("err = cycleGuard.fillLink(dst.Next, src.Next)")
  expect not code_of(samples.families("A Link", "A Link", links), "skip Link.Next")
    .contains("cycle")
}

test "the guard clashes with no name of the package's" {
  name = each("cycleGuard", "guard", "g", "delete", "enter", "text")
  job = samples.families("N int; Next *T", "N int; Next *T", output: "func {name}(int) int")
  expect code_of(job, "use {name}").contains("dst.N = {name}(src.N)")
}

test "the converters can go in either family's own package, where hidden fields can be reached" {
  var job = samples.families("Code, Secret int", "Code, secret int")
  job.output = "shop/v4"
  expect code_of(job).contains("func fillT(dst *T, src *v3.T)")
  expect code_of(job).contains("dst.secret = src.Secret")
  job.output = "shop/v3"
  expect code_of(job).contains("// dst.secret is left unfilled.")
}

test "a required value or group fails if it's missing, and a zeroed one doesn't" {
  job = samples.families(`A, B *int; G *struct { C int }`, "A, B, C int")
  expect code_of(job, "require T.A\nzero T.B\nrequire T.G").replace("\t", "  ").ends_with("""
      if src.A == nil \{
        return fmt.Errorf("A: is missing")
      }
      dst.A = *src.A
      if src.B != nil \{
        dst.B = *src.B
      }
      if src.G == nil \{
        return fmt.Errorf("G: is missing")
      }
      dst.C = src.G.C
      return nil
    }

    """)
}

const own_functions = """
  func parse(s string) (int, error) \{ return len(s), nil }
  func count(s string) int \{ return len(s) }
  func trim(s string) string \{ return s }
  func both(a, b string) int \{ return 0 }
  """

test "the user's functions are called wherever they fit, and a via comes first" {
  job = samples.families(
    "A, C string; B *string; D []string",
    "A, C int; B *int; D []string",
    output: own_functions,
  )
  file = code_of(job, "use parse\npair T.C = T.C via count\npair T.D = T.D via trim")
  expect file.contains(
    "if dst.A, err = parse(src.A); err != nil \{\n\t\treturn fmt.Errorf(\"A: %w\", err)"
  )
  expect file.contains("if *dst.B, err = parse(*src.B); err != nil")
  expect file.contains("dst.C = count(src.C)")
  expect file.contains("dst.D[i] = trim(src.D[i])")
}

test "every layer of a required field is tested before a function gets it whole" {
  job = samples.families("A, B *[]*int", "A, B int", output: `func sum(*[]*int) int { return 0 }`)
  expect code_of(job, "use sum\nrequire T.A").replace("\t", "  ").ends_with("""
      if src.A == nil \{
        return fmt.Errorf("A: is missing")
      }
      for i := range *src.A \{
        if (*src.A)[i] == nil \{
          return fmt.Errorf("A[%d]: is missing", i)
        }
      }
      dst.A = sum(src.A)
      dst.B = sum(src.B)
      return nil
    }

    """)
}

test "a function that's missing, doesn't fit or has a rival is refused" {
  job = samples.families("A int8", "A int", output: own_functions)
  expect code_of(job, each("use absent", "use both")) fails hints.HintError { line: 1, .. }
  expect code_of(job, "pair T.A = T.A via count") fails hints.HintError {
    line: 1,
    message: "count doesn't convert int8 to int",
  }

  expect code_of(job, "use parse\nuse count") fails hints.HintError {
    line: 2,
    message: "parse already converts the same types",
  }
}

const awkward_declarations = """
  import "time"
  type Item struct \{ N int; Next *Item }
  type Items []Item
  type Ref *Item
  type Box[X any] struct \{ V X }
  type Date time.Time
  type Tree []Tree
  type Loop *Loop
  type Feed <-chan int
  type hidden struct \{ N int }
  type Hiding struct \{ hidden }
  type Shown = hidden
  """

const awkward_types: List<Text> = [
  "int",
  "uint8",
  "int64",
  "uint",
  "float64",
  "string",
  "*int8",
  "**int",
  "[]int",
  "[2]uint",
  "*[]int16",
  "[][]uint64",
  "*[]Item",
  "Item",
  "*Item",
  "[]*Item",
  "Items",
  "Ref",
  "Box[int]",
  "Box[*Item]",
  "Date",
  "time.Time",
  "*time.Time",
  "time.Duration",
  "Tree",
  "Loop",
  "Feed",
  "<-chan int",
  "hidden",
  "[]hidden",
  "*hidden",
  "Hiding",
  "[]Shown",
  "any",
  "error",
  "func()",
  "map[string]Item",
  `struct { N int8 'xml:"n"' }`,
  `*struct { N uint; x int }`,
  `struct{}`,
]

test "the code for any two types passes type checking, side by side or in a group" {
  from = each(awkward_types)
  var old_fields = "", new_fields = ""
  for at, to in awkward_types {
    old_fields.add("A{at} {from}; B{at} *struct \{ C{at} {from} }; D{at} {from}\n")
    new_fields.add("A{at} {to}; C{at} {to}; E{at} *struct \{ D{at} {to} }\n")
  }

  expect code_of(samples.families(old_fields, new_fields, awkward_declarations)).starts_with(marker)
}

test "the code for hints inside shared structs passes type checking, for any two types" {
  from = each(awkward_types)
  var old_fields = "Sure Item\n", new_fields = "Sure Item\n"
  for at, to in awkward_types {
    old_fields.add("A{at} {from}; B{at} []struct \{ C {from}; D Box[*Item] }\n")
    new_fields.add("A{at} {to}; B{at} []struct \{ C {from}; D Box[*Item] }\n")
  }

  var job = samples.sources(
    "{awkward_declarations}\ntype Old struct \{ {old_fields} }; type New struct \{ {new_fields} }".replace(
      "'",
      "`",
    ),
    `import "shop/v3"; type T = v3.New`,
  )
  job.packages.push(samples.go_package("shop/v2", `import "shop/v3"; type T = v3.Old`))
  job.from = "shop/v2"
  hinted = each("require Item.Next\nrequire Box.V", "skip Item.N")
  expect code_of(job, hinted).starts_with(marker)
}

test "a type that the output package can name isn't refused for the alias that it was written with" {
  job = samples.families("A []cents; B []int32", "A []cents; B []int64", `type cents = int64`)
  expect code_of(job).contains("dst.B = make([]int64, len(src.B))")
}

test "a struct of an internal package is converted under the alias that its family exports" {
  var job = samples.sources(
    `type T struct { A *struct { N int } }`,
    `import "shop/v4/internal/parts"; type Item = parts.Item; type T struct { A *Item }`,
  )
  job.packages.push(samples.go_package("shop/v4/internal/parts", `type Item struct { N int }`))
  expect code_of(job).contains("dst.A = new(v4.Item)")
}

// Ways to write one type. Each list starts with one that the output package can use.
const synonyms: List<List<Text>> = [
  ["int64", "Cents", "cents", "alsoCents"],
  ["Shown", "alsoShown"],
]

test "how a type is written, and which way comes first, makes no difference to what's filled" {
  ways = each(synonyms)
  (first, second) = (each(ways), each(ways))
  var old_fields = "", new_fields = ""
  for at, form in ["@", "*@", "[]@", "*[][2]*@", "*Box[@]", `*struct { N @ }`, "*map[int]@"] {
    if ways[0] == "Shown" and form.contains("map") { continue }  // Maps aren't taken apart.
    old_type = if form.contains("map") { "map[int]int64" } else { form.replace("@", "int8") }
    old_fields.add("A{at}, B{at} {old_type}\n")
    new_fields.add("A{at} {form.replace("@", first)}; B{at} {form.replace("@", second)}\n")
  }

  shared = """
    type Box[X any] struct \{ V X }; type hidden int64
    type (Cents = int64; cents = int64; alsoCents = Cents; Shown = hidden; alsoShown = Shown)
    """
  expect not code_of(samples.families(old_fields, new_fields, shared)).contains("unfilled")
}

test "the code for a zeroed struct's values passes type checking, for any two types" {
  from = each(awkward_types + ["*[2]Item", "[2]*Item", "**Item", "*Box[Item]"])
  var old_fields = "Sure *Item\n", new_fields = "Sure Item\n"
  var hinted = "zero T.Sure\ndefault Item.N = 1\n"
  for at, to in awkward_types + ["[2]Item", "*[2]Item", "Box[Item]"] {
    old_fields.add("A{at} *{from}; B{at} *Group\n")
    new_fields.add("A{at} {to}; C{at} {to}\n")
    hinted.add("zero T.B{at}\npair T.C{at} = T.B{at}.C\n")

    // A pointer to one of these is never taken apart, so it takes no hint.
    if from is not "Tree" | "Loop" { hinted.add("zero T.A{at}\n") }
  }

  declarations = "{awkward_declarations}\ntype Group struct \{ C {from} }"
  expect code_of(samples.families(old_fields, new_fields, declarations), hinted)
    .contains("zeroItem(&dst.Sure)")
}
