import ./golang { Go, Sources }
import ./outcomes { outcome, report_of }
import ./samples

const common = """
  import "database/sql"
  type Cents int
  type Total struct \{ Value Cents; Note *string }
  type Secret struct \{ Value Cents; Note *string; rate int }
  type Opaque struct \{ M map[int]Total; I any; S sql.NullString; total Total; Name int }
  type Outer struct \{ Total Total; Opaque Opaque }
  type Unnamed struct \{ Inner struct \{ Value Cents; rate int } }
  type unexported struct \{ Value Cents }
  type Exposing struct \{ Inner unexported }
  type link struct \{ Next *link; Total Total }
  type Chain struct \{ First link }
  """

const functions = """
  import "shop/common"
  func scale(common.Cents) common.Cents; func trim(string) string
  func whole(common.Secret) common.Secret
  """

// Two structs that both have these fields.
fn both_with(fields: Str) -> Sources {
  own = `import . "shop/common"; type Own struct { N int; Outer Outer }`
  var job = samples.families("Price Cents; {fields}", "Price Cents; {fields}", own, functions)
  job.packages.push(samples.go_package("shop/common", common))
  job
}

test "a shared struct gets a converter for a hint at any depth, and its neighbors don't" {
  hint =
    each("use scale", "use trim", "skip Total.Note", "pair Total.Value = Total.Value via scale")
  got = outcome(both_with("A [][2]*Outer"), hint)
  expect got.contains("3 converters: ") and got.contains("dst.Opaque = src.Opaque")
}

test "a struct with no name takes hints under the name that it's given" {
  expect outcome(both_with(`A []struct { N, X int }`), "skip T_A.N")
    .contains("T_A.N as a hint asks")
}

test "no hint looks into a map, an interface, a standard struct or a hidden field" {
  expect outcome(both_with("A Opaque; S string"), "use scale\nuse trim")
    .starts_with("1 converter: ")
  hint = each("drop Total.Note", "require Total.Note", "drop Opaque.total", "drop NullString.Valid")
  expect outcome(both_with("A Opaque"), hint)
    == "1: this hint doesn't apply to anything that's converted"
}

test "a field that would be lost is an error, on the line of the hint that opens its struct" {
  expect outcome(both_with(each("A Secret", "A []*Secret")), "skip T.Price\nuse scale")
    == "2: common.Secret needs a converter of its own for this hint, "
      + "but the output package can't reach Secret.rate"
  expect outcome(both_with("A Unnamed"), "use scale").ends_with("can't reach Unnamed_Inner.rate")
  expect outcome(both_with("A Secret"), "use scale\n{each("require", "zero")} T.A.Note")
    .ends_with("can't reach Secret.rate")
}

test "a function may take a struct with a hidden field, and a path may take it apart" {
  expect outcome(
    both_with("A []Secret"),
    "use scale\n{each("use whole", "pair T.A = T.A via whole")}",
  ).contains("dst.A[i] = whole(src.A[i])")
  got = outcome(both_with("A Secret"), "use scale\nskip T.A.Note")
  expect got.contains("T.A.rate the output package can't") and got.contains("scale(src.A.Value)")
}

test "a struct that can't be named is refused, and not copied against a hint" {
  expect outcome(both_with("A Exposing"), "use scale")
    .contains("the output package can't name the type")
}

test "a hint has no say in a shared struct that has its name but not its field" {
  var job = samples.families(
    "A Own; B common.Own",
    "A Own; B common.Own",
    """
      import "shop/common"; type Own struct \{ N, X int }
      """,
  )
  job.packages.push(samples.go_package("shop/common", `type Own struct { N int }`))
  found = Go.describe(job)
  expect not find_opened(found, hints.parse(each("drop Own.X", "pair Own.N = Own.X")), Map())
    .any(id => found.types[id].spelling == "common.Own")
}

const long_requires: List<Text> = [
  "require Total.Note",
  "require Outer.Total.Note",
  "require T.A.Total.Note",
  "require T.B.Outer.Total.Note",
  "require Own.Outer.Total.Note",
  "require T.C.Total.Note",
  "require T.D.Note",
]

test "a require inside what's passed on whole is accepted, and changes nothing in the report" {
  job = both_with("A Outer; B Own; C *Outer; D Secret")
  other = each("", "use whole", "pair T.D = T.D via whole", "skip T.B.N", "zero T.C")
  hinted = "{other}\n{each(long_requires)}"
  expect report_of(job, hinted) == report_of(job, other)
  expect outcome(job, hinted).contains("Note: is missing")
  expect not outcome(job, other).contains("Note: is missing")
}

test "a require inside what's passed on whole still has to name a pointer that's read" {
  expect outcome(
    both_with("A Outer"),
    each("require Total.Value", "require T.A.Total.Value", "require Total.N"),
  ).starts_with("1: ")
  expect outcome(both_with("A Outer"), "require {each("Total", "T.A.Total")}.Note\nskip T.A")
    .starts_with("1: ")
  expect outcome(both_with("A Outer"), "require Total.Note\ndrop Total.Note").starts_with("1: ")
}

test "a zero doesn't reach into what's passed on whole, and takes a group apart by its path" {
  expect outcome(both_with("A Total"), "zero Total.Note").starts_with("1: ")
  expect outcome(both_with("A Total"), "zero T.A.Note").contains("dst.A.Note = src.A.Note")
  got = outcome(both_with("A, B Total"), "zero T.A.Note\nrequire Total.Note")
  expect got.contains("checkTotal(&src.B)") and not got.contains("&src.A")
}

test "a require that can't be written is an error" {
  expect outcome(both_with("A Chain"), "require Total.Note")
    == "1: this can't be checked inside common.link, "
      + "which holds itself and which the output package can't name"
}
