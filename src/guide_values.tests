import ./outcomes
import ./samples

const declared = """
  type Code int8; const One Code = 1; type Ref *int; type hidden int
  type Place struct \{ CEP string; Country int }
  """

fn converted(from: Str, to: Str, hinted: Str, output: Str = "") -> Text {
  outcomes.outcome(samples.families(from, to, declared, output), hinted)
}

// The statements of the one converter, or else the hint error.
fn statements(from: Str, to: Str, hinted: Str, output: Str = "") -> Text {
  got = converted(from, to, hinted, output)
  (got.cut_text(`(err error) { `).1 else got).trim_suffix(" return nil }")
}

test "a set field takes part in no match, and counts as filled" {
  got = converted(
    "A string; VBc int",
    "A string; VBC, Vbc int",
    "set T.A = \"4.00\"\nset T.VBC = 010",
  )
  expect got.starts_with(
    `v3.T -> v4.T set T.A to "4.00" set T.VBC to 010 dropped T.A nothing reads this string `
      + "1 converter: 3 filled, 0 unfilled"
  )
  expect got.ends_with(`dst.Vbc = src.VBc dst.A = "4.00" dst.VBC = 10 return nil }`)
}

fn setting(type_name: Str, value: Str) -> Text {
  statements("", "A {type_name}", "set T.A = {value}")
}

test setting {
  "Code", "One"                 => "dst.A = v4.One"
  "*Code", "One"                => "dst.A = new(v4.Code) *dst.A = v4.One"
  "Ref", "-1"                   => "dst.A = new(int) *dst.A = -1"
  "hidden", "1"                 => "dst.A = 1"
  "*hidden", "1"                => "1: the output package can't name v4.hidden"
  "*int8", "128"                => "1: int8 can't hold 128 exactly"
  "string", "\"\u{0}\u{feff}\"" => `dst.A = "\x00\ufeff"`
}

test "only a string, a number, a bool or a pointer to one takes a value" {
  expect setting(each("[]int", "**int", "Place", "*Place", "any", `map[int]int`), "1")
    .ends_with("which isn't a string, a number, a bool or a pointer to one")
}

test "a set is overruled by a hint on an outer struct, and overrules one on a nested struct" {
  fields = "A, B Place; N int"
  got = converted(fields, fields, "set Place.Country = 1\npair T.A.Country = T.N")
  expect got.contains("dst.A.Country = src.N") and got.count("Country = 1") == 1
  got_set = converted(fields, fields, "skip Place.Country\nset T.A.Country = 2")
  expect got_set.contains("dst.A.Country = 2") and got_set.contains("Place.Country as a hint asks")
}

test "a set that would be passed over is an error" {
  expect converted("A Place", "A []Place", "set T.A.Country = 1").starts_with("1: ")
  expect converted("A Place", "A Place", "skip T.A\nset T.A.Country = 1").starts_with("2: ")
  expect converted("N int; Next *T", "N int; Next *T", "set T.Next.N = 1").starts_with("1: ")
  expect converted("", "", "set Place.Country = 1").starts_with("1: this hint doesn't apply")
}

// The code for one recoded field, or else its line in the report or the hint error.
fn recoding(from: Str, to: Str, hinted: Str) -> Text {
  got = converted("A {from}", "A {to}", "recode T.A = {hinted}")
  if got.cut_text("refused T.A, ").1 is some(reason) { return reason.cut_text(" dropped").0 }
  (got.cut_text(`(err error) { `).1 else got).trim_suffix(" return nil }")
}

test recoding {
  "Code", "Code", "One -> 2, 2 -> One else keep" => `switch src.A { case v3.One: dst.A = 2 case 2: dst.A = v4.One default: dst.A = v4.Code(src.A) }`
  "hidden", "hidden", "1 -> 2"                   => `switch src.A { case 1: dst.A = 2 default: return fmt.Errorf("A: %d isn't listed", src.A) }`
  "*int", "*int", "1 -> 2 else keep"             => `if src.A != nil { dst.A = new(int) switch *src.A { case 1: *dst.A = 2 default: *dst.A = *src.A } }`
  "*int", "string", `1 -> "a"`                   => "*int to string: a missing value would look like a zero"
  "int8", "int", "128 -> 1"                      => "1: int8 can't hold 128 exactly"
  "int", "int8", "1 -> 128"                      => "1: int8 can't hold 128 exactly"
  "Code", "int", "01 -> 1, One -> 1"             => "1: One is already listed, as 01"
  "string", "int", `"A" -> 1, "\x41" -> 2`       => `1: "\x41" is already listed, as "A"`
  "float64", "int", "0 -> 1, -0 -> 2"            => "1: -0 is already listed, as 0"
  "float64", "float32", "1 -> 2 else keep"       => "1: else keep can't carry float64 over to float32: some values would be rounded"
  "[]int", "int", "1 -> 2"                       => "1: A has type []int, which isn't a string, a number, a bool or a pointer to one"
  "int", "[]int", "1 -> 2"                       => "1: A has type []int, which isn't a string, a number, a bool or a pointer to one"
}

test "a recode needs a match, and settles no tie" {
  hint = `recode T.VBc = 1 -> "a"`
  expect converted("N int", "VBc string", hint) == "1: T.VBc has no match"
  expect converted("VBc int", "VBc string", "{hint}\nskip T.VBc") == "1: T.VBc has no match"
  expect converted(each("VBC int; Vbc bool", "VBC bool; Vbc int"), "VBc string", hint)
    .contains("too close to call: may be T.VBC or T.Vbc")
  expect converted("VBC, Vbc bool", "VBc string", hint) == "1: bool can't hold 1 exactly"
}

test "a recode overrules a use, and between it and a via or a set the outer one wins" {
  fields = "A, B Place"
  output = "func f(int) int"
  inner = each(
    "use f",
    "pair Place.Country = Place.Country via f",
    "set Place.Country = 5",
    "recode Place.Country = 3 -> 4",
  )
  got = converted(fields, fields, "{inner}\nrecode T.A.Country = 1 -> 2 else keep", output)
  expect got.contains(
    `switch src.A.Country { case 1: dst.A.Country = 2 default: dst.A.Country = src.A.Country }`
  )
  outer = each("pair T.A.Country = T.A.Country via f", "set T.A.Country = 5")
  overruled = converted(fields, fields, "{outer}\nrecode Place.Country = 1 -> 2", output)
  expect overruled.contains("switch src.Country") and not overruled.contains("switch src.A")
  expect converted("A Place", "A Place", "{outer}\nrecode Place.Country = 1 -> 2", output)
    .contains("1 converter: 2 filled")
}

test "a recode follows its field into a group that has moved, or to the source of an outer pair" {
  hint = "recode Place.Country = 1 -> 2"
  expect converted("A Place", `All struct { A Place }`, hint).contains("switch src.A.Country")
  expect converted("A Place; N int", "A Place", "{hint}\npair T.A.Country = T.N")
    .contains("switch src.N")
}

test "a recode that would be passed over is an error" {
  hint = "recode T.A.Country = 1 -> 2"
  output = `import ("shop/v3"; "shop/v4"); func f(v3.Place) v4.Place`
  whole = each("use f", "pair T.A = T.A via f", "skip T.A")
  expect converted("A Place", "A Place", "{hint}\n{whole}", output).get(1) == ':'
  expect converted("N int; Next *T", "N int; Next *T", "recode T.Next.N = 1 -> 2")
    .starts_with("1: ")
}

test "a default is given only if its source is nil, with or without a zero" {
  hinted = "default T.A = 1\n{each("", "zero T.A")}"
  expect statements("A *int", "A int", hinted)
    == `if src.A != nil { dst.A = *src.A } if src.A == nil { dst.A = 1 }`
  expect statements("A **int", "A *int", hinted)
    .ends_with(`if src.A == nil || *src.A == nil { dst.A = new(int) *dst.A = 1 }`)
}

test "a require still fails, for the field or for its group" {
  expect statements("A *int", "A int", "default T.A = 1\nrequire T.A")
    .starts_with(`if src.A == nil { return fmt.Errorf("A: is missing") }`)
  expect statements("G *Place", "CEP string", "default T.CEP = \"0\"\nrequire T.G")
    .starts_with(`if src.G == nil { return fmt.Errorf("G: is missing") }`)
}

test "a function isn't called for a source that's missing" {
  source = each("*int", "[]int")
  expect statements("A {source}", "A int", "use f\ndefault T.A = 1", "func f({source}) int")
    == `if src.A != nil { dst.A = f(src.A) } if src.A == nil { dst.A = 1 }`
}

test "a default needs a match whose source could be missing, in one place at least" {
  hint = "default T.VBc = 1"
  expect statements("VBc int", "VBc *int", hint)
    == "1: T.VBc has no match whose source could be missing"
  expect statements("N *int", "VBc int", hint) == "1: T.VBc has no match"
  expect statements("VBc *int", "VBc int", "{hint}\ndrop T.VBc") == "1: T.VBc has no match"
  expect statements("VBc *int", "VBc int", "{hint}\n{hint}") == "2: line 1 also decides VBc"
  expect converted("VBC int; Vbc *int", "VBc int", hint).contains("too close to call: may be")
  expect converted("VBc *string", "VBc int", hint).contains("refused T.VBc")
  two = converted(`A Place; B struct { Country *int }`, "A, B Place", "default Place.Country = 1")
  expect two.count("dst.Country = 1") == 1
}

test "a default on an outer struct overrules a default or a set on a nested one" {
  from = `A, B struct { Country *int }`
  got = converted(
    from,
    "A, B Place",
    "{each("set", "default")} Place.Country = 1\ndefault T.A.Country = 2",
  )
  expect got.contains(`if src.A.Country == nil { dst.A.Country = 2 }`)
  expect got.contains("dst.Country = 1") and not got.contains("dst.A.Country = 1")
}

test "a default for a required source is accepted just if its struct may be zeroed" {
  hint = `default Place.CEP = "0"`
  expect converted("A *Place", "A Place", "zero T.A\n{hint}")
    .ends_with(`func zeroPlace(dst *v4.Place) { dst.CEP = "0" }`)
  expect converted("A *Place", "A *Place", "{each("", "zero T.A", "require T.A")}\n{hint}")
    == "2: Place.CEP has no match whose source could be missing"
}

test "a zeroed struct with no values gets no function" {
  expect not converted("A *Place; N int", "A Place; N int", "zero T.A\nset T.N = 1")
    .contains("zero")
}
