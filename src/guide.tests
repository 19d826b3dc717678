import ./outcomes { outcome }
import ./samples
import ./writer

fn is_accepted(got: Str) -> Bool { got.contains(writer.marker) }

// What can become of the old field G.Ab, whose type is Y on each side.
table Fate   | has_match: Bool | from: Str    | to: Str                  | hint: Str {
  paired     | true            | `G Group`    | `G Group`                | ""
  hinted     | true            | `G Group`    | `Z Y`                    | "pair T.Z = T.G.Ab"
  moved      | true            | `G Group`    | `Ab Y`                   | ""
  listed     | true            | `G []Group`  | `G []Group`              | ""
  one_of_two | true            | `H, G Group` | `H Rest; G Group`        | ""
  tied       | true            | `G Group`    | `G struct { AB, A_b Y }` | ""
  removed    | false           | `G Group`    | `G Rest`                 | ""
  dropped    | false           | `G Group`    | `G Group`                | "drop T.G.Ab"
  skipped    | false           | `G Group`    | `G Group`                | "skip T.G.Ab"
}

// Gives Y as `old_type` and `new_type`, and puts `hint` on line 1. Each side has its own Code.
fn Fate.try_with(self, old_type: Str, new_type: Str, hint: Str, output: Str = "") -> Text {
  shared = `type Code int; type Group struct { N int; Ab Y }; type Rest struct { N int }`
  job = samples.sources(
    "{shared}; type Y = {old_type}; type T struct \{ {@from} }",
    "{shared}; type Y = {new_type}; type T struct \{ {@to} }",
    `import ("shop/v3"; "shop/v4"); var (_ v3.T; _ v4.T); ` + output,
  )
  outcome(job, "{hint}\n{@hint}")
}

test "a require or a zero is accepted just where a pointer has a match" {
  fate = each(Fate.all)
  old_type = each("string", "[]string", "map[int]*int", "*int", "[][2]*int")
  is_refused = each(false, true)
  word = each("require", "zero")
  got = fate.try_with(old_type, if is_refused { "bool" } else { old_type }, "{word} Group.Ab")
  if fate.has_match and old_type is "*int" | "[][2]*int" {
    expect is_accepted(got)
    expect got.contains(": is missing") == (word == "require" and not is_refused and fate != :tied)
  } else {
    expect got.starts_with("1: ")
  }
}

test "a use is accepted just where its function suits a match" {
  fate = each(Fate.all)
  (old_type, new_type) =
    each(("Code", "Code"), ("*Code", "[]Code"), ("[]*Code", "[]Code"), ("[]Code", "Code"))
  is_refused = old_type == "[]*Code"  // until a hint says what a nil means
  signature = each("(v3.Code) v4.Code", "(v4.Code) v3.Code", "(int) v4.Code")
  got = fate.try_with(old_type, new_type, "use f", "func f{signature}")
  if fate.has_match and signature == "(v3.Code) v4.Code" and old_type != "[]Code" {
    expect is_accepted(got)
    expect got.contains(" = f(") == (not is_refused and fate != :tied)
  } else {
    expect got.starts_with("1: ")
  }
}

test "a match inside a pointer counts for it, and a match around it doesn't" {
  job = samples.families(`G, H *struct { A int; B *int }`, `A int; H struct { C int }`)
  expect is_accepted(outcome(job, "require T.G"))
  expect outcome(job, "require T.G.B") == "1: T.G.B has no match, and nor has any field inside it"
  expect outcome(job, "zero T.H.B") == "1: T.H.B has no match, and nor has any field inside it"
}

test "a use for a group does nothing once a hint takes that group apart" {
  output = `import ("shop/v3"; "shop/v4"); func f(v3.Group) v4.Group`
  job = samples.families("G Group", "G Group", `type Group struct { A *int }`, output)
  expect outcome(job, "use f").contains("dst.G = f(src.G)")
  expect outcome(job, "use f\nzero T.G.A")
    == "1: G.A would be filled from G.A without this hint, "
      + "so settle it or its group with a hint on T"
  expect outcome(job, "use f\npair T.G.A = T.G.A")
    == "1: f converts v3.Group to v4.Group, which suits no pair of matched fields "
      + "(groups that a hint takes apart don't count)"
}

test "a use that only suits a required pointer needs the require" {
  job = samples.families("A *int", "A *int", output: "func f(int) *int")
  expect outcome(job, "use f\nrequire T.A").contains("dst.A = f(*src.A)")
  expect outcome(job, "use f").starts_with("1: f converts int to *int")
}

test "a hint that a more specific one overrules still applies" {
  group = `G struct { A *int }`
  job = samples.families(group + "; B int", "A, B int", output: "func f(int) int; func g(int) int")
  expect outcome(job, "zero T_G.A\nrequire T.G.A").contains("G.A: is missing")
  expect outcome(job, "use f\ndrop T.G\npair T.B = T.B via g").contains("dst.B = g(src.B)")
}

test "a via for what a field points to comes before a use for the pointer" {
  job = samples.families("A, B *int", "A, B *string", output: """
    func digits(int) string
    func text(*int) *string
    """)
  code = outcome(job, "use text\npair T.A = T.A via digits")
  expect code.contains("*dst.A = digits(*src.A)")
  expect code.contains("dst.B = text(src.B)")
}

test "a via is called, whichever layers it and a use are for" {
  layers = ["[]*[]", "*[]", "[]", ""]
  (via, used) = (each(layers), each(layers))
  output = "func chosen({via}int) {via}string; func other({used}int) {used}string"
  job = samples.families("A []*[]int", "A []*[]string", output: output)
  absence = each("", "require T.A", "zero T.A")
  code = outcome(job, "use other\npair T.A = T.A via chosen\n{absence}")
  expect code.contains(" = chosen(") and not code.contains(" = other(")
}

const needy = `type Group struct { A *int }`

test "a struct's require holds for a field that a hint reads from a dropped group" {
  job = samples.families("G, H Group", "Z *int; H Group", needy)
  expect outcome(job, "require Group.A\ndrop T.G\npair T.Z = T.G.A").contains(`"G.A: is missing"`)
}

test "a require holds inside a group that's converted whole, even if its own pair is refused" {
  job = samples.families("G Group", "G []Group; Z bool", needy)
  expect outcome(job, "require T.G.A\npair T.Z = T.G.A").contains(`"G.A: is missing"`)
}

const skips_next = "skip T.Next.N\npair T.Next.Next = T.Next.Next"

test "a require with a path holds where a struct that holds itself is taken apart" {
  fields = "N int; G Group; Next *T"
  code = outcome(samples.families(fields, fields, needy), "require T.G.A\n{skips_next}")
  expect code.contains(`"Next.G.A: is missing"`)
}

const money = `type Money struct { N int; P *int }`

const money_functions = """
  import ("shop/v3"; "shop/v4")
  func scale(int) int; func exchange(v3.Money) v4.Money
  """

test "a struct's pair or use isn't passed over where that struct has moved" {
  job = samples.families("A, B Money", `A Money; All struct { B Money }`, money, money_functions)
  for hint in ["pair Money.N = Money.N via scale", "use exchange"] {
    expect outcome(job, hint).starts_with("1: All.B.N would be filled from B.N without this hint")
    expect is_accepted(outcome(job, "{hint}\npair T.All.B = T.B"))
  }
}

test "a require or a zero doesn't turn off a use" {
  job = samples.families("A, B Money", "A, B Money", money, money_functions)
  expect outcome(job, "use exchange\nrequire T.B.P")
    .contains(`"B.P: is missing") } dst.B = exchange(src.B)`)
  expect outcome(job, "use exchange\nzero T.B.P")
    .starts_with("1: B.N would be filled from B.N without this hint")
}

test "a pair with a path holds where a struct that holds itself is taken apart" {
  fields = "N int; A Money; Next *T"
  job = samples.families(fields, fields, money, money_functions)
  expect outcome(job, "pair T.A.N = T.A.N via scale\n{skips_next}")
    .contains("dst.Next.A.N = scale(src.Next.A.N)")
}

test "a drop isn't ignored in a group that an outer hint has paired already" {
  job = samples.families("G Group", "G Group", money + `; type Group struct { A Money }`)
  expect outcome(job, "pair T.G.A = T.G.A\nskip T.G.A.P\ndrop Group.A.N").starts_with("3: ")
}

test "a require doesn't let a field leave a group that's paired" {
  job = samples.families(
    `Emit struct { IE *int; CNPJ string }`,
    `Emit struct { IE int }; CNPJ string`,
  )
  expect outcome(job, "require T.Emit.IE").contains("// dst.CNPJ is left unfilled.")
}

test "a require doesn't cost a field its match in a group that was renamed" {
  job = samples.sources(
    `type Firm struct { IE *int; CEP string }; type T struct { Emit Firm }`,
    `type Firm struct { IE int; Home struct { CEP string } }; type T struct { Seller Firm }`,
  )
  expect outcome(job, "require T.Emit.IE").contains("dst.Seller.Home.CEP = src.Emit.CEP")
}

test "a hint that leads back into its own struct isn't obeyed on every other level only" {
  job = samples.families("N int; Next *T", "N int; Next *T", output: "func scale(int) int")
  expect outcome(job, "pair T.Next.N = T.Next.N via scale")
    .starts_with("1: Next.Next would be filled from Next.Next without this hint")
}

const amount = `type Money struct { Valor int64 }`
const to_cents = `import "shop/v3"; func f(v3.Money) int64`
const from_cents = `import "shop/v4"; func f(int64) v4.Money`

test "a use between a struct and a number isn't passed over where the field has moved" {
  job = samples.families("Frete, Seguro Money", "Frete, ValorSeguro int64", amount, to_cents)
  expect outcome(job, "use f")
    == "1: ValorSeguro would be filled from Seguro.Valor without this hint, "
      + "so settle it or its group with a hint on T"
  expect outcome(job, "use f\npair T.ValorSeguro = T.Seguro")
    .contains("dst.ValorSeguro = f(src.Seguro)")
  expect outcome(job, "use f\npair T.ValorSeguro = T.Seguro.Valor")
    .contains("dst.ValorSeguro = src.Seguro.Valor")
}

test "nor is one from a number to a struct" {
  job = samples.families(
    "Frete, SeguroValor int64",
    "Frete Money; Seguro *Money",
    amount,
    from_cents,
  )
  expect outcome(job, "use f")
    .starts_with("1: Seguro.Valor would be filled from SeguroValor without this hint")
}

// Ways for a Money to be taken apart for a field on the other side, whose type is N. M is the type
// of the field that has the Money, and `whole` is its path.
table Move  | nested: Str        | whole: Str | flat: Str              | leaf: Str {
  joined    | `B M`              | "B"        | `ValorB N`             | "ValorB"
  hoisted   | `B M`              | "B"        | `Valor N`              | "Valor"
  tagged    | `B M`              | "B"        | `X N 'xml:"b>valor"'`  | "X"
  deep      | `G struct { B M }` | "G.B"      | `Valor N`              | "Valor"
  embedded  | `M`                | "M"        | `Valor N`              | "Valor"
  regrouped | `G struct { B M }` | "G.B"      | `B struct { Valor N }` | "B.Valor"
}

test "a field that a use could fill is never filled from a part of its value, except by a pair" {
  move = each(Move.all)
  money_layers = if move == :embedded { "" } else { each("", "*") }
  number_layers = each("", "*", "**")
  (in_signature, is_to_money) = (each("", money_layers), each(false, true))
  shared = "{amount}; type M = {money_layers}Money; type N = {number_layers}int64"
  (nested, flat) = ("A {in_signature}Money; {move.nested}", "A int64; {move.flat}")
  (whole, leaf) = ("T.{move.whole}", "T.{move.leaf}")
  job = if is_to_money {
    samples.families(flat, nested, shared, from_cents.replace("v4.", "{in_signature}v4."))
  } else {
    samples.families(nested, flat, shared, to_cents.replace("v3.", "{in_signature}v3."))
  }

  (filled, source) = if is_to_money {
    ("{move.whole}.Valor", move.leaf)
  } else {
    (move.leaf, "{move.whole}.Valor")
  }

  expect outcome(job, "use f")
    .starts_with("1: {filled} would be filled from {source} without this hint")
  if in_signature == "" {
    settled = if is_to_money { "{whole} = {leaf}" } else { "{leaf} = {whole}" }
    expect is_accepted(outcome(job, "use f\npair {settled}"))
    expect is_accepted(outcome(job, "use f\npair T.{filled} = T.{source}"))
  }
}

test "a use for a struct and a number has no say where the field has another type" {
  job = samples.families(
    "A, B Money",
    "A int64; ValorB {each("int32", "string")}",
    amount,
    to_cents,
  )
  expect is_accepted(outcome(job, "use f"))
}

test "nor where the struct has a partner, whichever hint takes the two apart" {
  shared = `type Money struct { Valor int64; P *int }; type Inner struct { Valor int64 }`
  partner = each("Valor int64; P *int", "B Inner; P *int")
  job = samples.families("A, B Money", "A int64; B struct \{ {partner} }", shared, to_cents)
  hint = each("", "zero T.B.P", "require T.B.P", "default T.B.P = 1", "skip T.B.P", "drop T.B.P")
  expect outcome(job, "use f\n{hint}").contains(".Valor = src.")
}
