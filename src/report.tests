import ./outcomes { report_of }
import ./samples

fn reported(from: Str, to: Str) -> Text {
  report_of(samples.families(from, to, `type Place struct{}`))
}

test "a clean conversion has only its totals" {
  expect reported("A int", "A int8")
    == "1 converter: 1 filled, 0 unfilled (0 too close to call, 0 refused), 0 dropped\n"
}

test "each kind of line" {
  from = `VBC, Vbc int; Total float64; CEP string; x int; Pag []struct { Old bool }`
  to = `VBc, Total, y int; Home struct { CEP string }; Pag []struct { New *int }`
  expect reported(from, to) == """
    v3.T -> v4.T
      unfilled  T.VBc       too close to call: may be T.VBC or T.Vbc
      unfilled  T.Total     refused T.Total, float64 to int: some values would be rounded
      unfilled  T.y         the output package can't reach it
      inferred  T.Home.CEP  from T.CEP, by name or tag, at another depth
      dropped   T.VBC       nothing reads this int
      dropped   T.Vbc       nothing reads this int
      dropped   T.Total     nothing reads this float64
      dropped   T.x         the output package can't reach it

    T_Pag -> T_Pag
      unfilled  T_Pag.New  no match for this *int
      dropped   T_Pag.Old  nothing reads this bool

    2 converters: 2 filled, 4 unfilled (1 too close to call, 1 refused), 5 dropped

    """
}

test "a tie over one source says where the doubt lies" {
  expect reported("VBc int", "VBC, Vbc int")
    .contains("T.VBC  too close to call: may be T.VBc, which suits T.Vbc just as well")
  expect reported("Home, Pickup Place", "Home, Delivery Place")
    .contains("may be T.Pickup, but other fields have its type too")
}

test "a struct with no name is shown by its place" {
  expect reported(`A []*struct { N int }`, "B int").contains("nothing reads this []*T_A\n")
}

test "a set's value is shown as it was written" {
  value = "\"a\t\\t\u{200e}  \""
  expect report_of(samples.families("", "A string"), "set T.A = {value}")
    .contains("\n  set  T.A  to {value}\n")
}
