import ./outcomes
import ./samples

const declared = """
  type Code int8; const One Code = 1; type Ref *int; type hidden int
  type Place struct \{ CEP string; Country int }
  """

fn converted(from: Str, to: Str, hinted: Str, output: Str = "") -> Text {
  outcomes.outcome(samples.families(from, to, declared, output), hinted)
}

test "a set field takes part in no match, and counts as filled" {
  got = converted(
    "A string; VBc int",
    "A string; VBC, Vbc int",
    "set T.A = \"4.00\"\nset T.VBC = 010",
  )
  expect got.starts_with(
    `v3.T -> v4.T set T.A to "4.00" set T.VBC to 010 dropped T.A nothing reads this string `
      + "1 converter: 3 filled, 0 unfilled"
  )
  expect got.ends_with(`dst.Vbc = src.VBc dst.A = "4.00" dst.VBC = 10 return nil }`)
}

fn setting(type_name: Str, value: Str) -> Text {
  got = converted("", "A {type_name}", "set T.A = {value}")
  (got.cut_text(`(err error) { `).1 else got).trim_suffix(" return nil }")
}

test setting {
  "Code", "One"                 => "dst.A = v4.One"
  "*Code", "One"                => "dst.A = new(v4.Code) *dst.A = v4.One"
  "Ref", "-1"                   => "dst.A = new(int) *dst.A = -1"
  "hidden", "1"                 => "dst.A = 1"
  "*hidden", "1"                => "1: the output package can't name v4.hidden"
  "*int8", "128"                => "1: int8 can't hold 128 exactly"
  "string", "\"\u{0}\u{feff}\"" => `dst.A = "\x00\ufeff"`
}

test "only a string, a number, a bool or a pointer to one takes a value" {
  expect setting(each("[]int", "**int", "Place", "*Place", "any", `map[int]int`), "1")
    .ends_with("which isn't a string, a number, a bool or a pointer to one")
}

test "a set is overruled by a hint on an outer struct, and overrules one on a nested struct" {
  fields = "A, B Place; N int"
  got = converted(fields, fields, "set Place.Country = 1\npair T.A.Country = T.N")
  expect got.contains("dst.A.Country = src.N") and got.count("Country = 1") == 1
  got_set = converted(fields, fields, "skip Place.Country\nset T.A.Country = 2")
  expect got_set.contains("dst.A.Country = 2") and got_set.contains("Place.Country as a hint asks")
}

test "a set that would be passed over is an error" {
  expect converted("A Place", "A []Place", "set T.A.Country = 1").starts_with("1: ")
  expect converted("A Place", "A Place", "skip T.A\nset T.A.Country = 1").starts_with("2: ")
  expect converted("N int; Next *T", "N int; Next *T", "set T.Next.N = 1").starts_with("1: ")
  expect converted("", "", "set Place.Country = 1").starts_with("1: this hint doesn't apply")
}
