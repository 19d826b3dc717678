import ./golang { Sources }
import ./outcomes { outcome, report_of }
import ./samples

const old_codes = `type Frete int; const (Emitente Frete = iota; Terceiros; Destinatario)`
const new_codes = `type Frete int; const (Emitente Frete = iota; Proprio; Terceiros; Destinatario)`

fn renumbered(from: Str, to: Str, output: Str = "") -> Sources {
  samples.sources(
    "{old_codes}; type T struct \{ {from} }",
    "{new_codes}; type T struct \{ {to} }",
    output,
  )
}

test "a renumbered code is refused through pointers and lists, for the first constant by name" {
  from = each("Frete", "*Frete", "[]Frete", "*[2]*Frete")
  to = if from.contains("[") {
    each("[]Frete", "[]*Frete")
  } else {
    each("Frete", "*Frete", "[]Frete")
  }

  got = outcome(renumbered("A {from}", "A {to}"))
  expect got.contains("v4.Frete: Destinatario was 2 and is now 3 dropped T.A")
  expect got.contains("0 filled, 1 unfilled (0 too close to call, 1 refused)")
}

test "a function of the user's settles it" {
  output = `import ("shop/v3"; "shop/v4"); func f(v3.Frete) v4.Frete`
  hint = each("use f", "pair T.A = T.A via f")
  expect outcome(renumbered("A []Frete", "A []Frete", output), hint).contains("f(src.A[i])")
  expect outcome(renumbered("A *Frete", "A Frete", output), hint).contains("look like a zero")
}

test "it changes no pairing" {
  expect outcome(renumbered("CEP Frete; C_ep int", "Cep Frete")).contains("too close to call: ")
}

// The reason for refusing a field of type C, which each side declares along with its constants.
fn reason(from: Str, to: Str) -> Text {
  holder = `; type T struct { A C }`
  var job = samples.sources(from + holder, to + holder)
  job.packages.push(samples.go_package("shop/a", `type C int; const X C = 1`))
  job.packages.push(samples.go_package("shop/b", `type C int; const X C = 2`))
  after = outcome(job).cut_text("refused T.A, ").1 else return ""
  (after.cut_text(": ").1 else after).cut_text(" dropped").0
}

test reason {
  "type C int; const X C = 1", "type C int8; const X, Y C = 1, 2"      => ""
  "type C int; const X C = 1", "type C int; const Y C = 2"             => ""
  "type C int; const x C = 1", "type C int; const x C = 2"             => ""
  "type C int; const X = 1", "type C int; const X = 2"                 => ""
  "type C int; const X C = 1", "type C int; type D int; const X D = 2" => ""
  "type C int8; const X C = 1", "type C float32; const X C = 1.0"      => ""
  "type C = int; const X C = 1", "type C = int; const X C = 2"         => ""
  "type C = int; const X C = 1", "type C int; const X C = -2"          => "X was 1 and is now -2"
  "type C float32; const X C = .5", "type C float64; const X C = .1"   => "X was 0.5 and is now 0.1"
  "type C bool; const X C = true", "type C bool; const X C = false"    => "X was true and is now false"
  `type C string; const X C = "a"`, `type C string; const X C = "b"`   => `X was "a" and is now "b"`
}

test "a type's codes may be in its own package or in the family's" {
  (a, b) = (`import "shop/a"; type C = a.C`, `import "shop/b"; type C = b.C`)
  expect reason(a, b) == "X was 1 and is now 2"
  expect reason(a, a) == ""
  expect reason("{a}; const Y C = 3", "{a}; const Y C = 4") == "Y was 3 and is now 4"
}

test "types that don't convert are refused for that" {
  expect reason(`type C int; const X C = 1`, `type C string; const X C = "1"`)
    == "no conversion between these types is known to be safe"
}

const common = """
  type Frete int
  type Transp struct \{ ModFrete Frete; Obs string }
  type Carga struct \{ Trechos []Transp; Peso int }
  type Local struct \{ Rua string }
  type Secret struct \{ ModFrete Frete; obs string }
  """

// Both families have these fields, of types from one package, but each has its own Terceiros.
fn sharing(fields: Str, more_types: Str = "", output: Str = "") -> Sources {
  [from, to] = [2, 3].map(
    code => "import . \"shop/comum\"; const Terceiros Frete = {code}; type T struct \{ {fields} }"
  ) else panic("two were given")
  var job = samples.sources(from, to, "import . \"shop/comum\"; var _ Frete; {output}")
  job.packages.push(samples.go_package("shop/comum", "{common}\n{more_types}"))
  job
}

test "a shared struct gets a converter that refuses its renumbered code" {
  expect report_of(sharing("Transp Transp; Carga *Carga; Local Local")) == """
    comum.Transp -> comum.Transp
      unfilled  Transp.ModFrete  refused Transp.ModFrete, comum.Frete to comum.Frete: Terceiros was 2 and is now 3
      dropped   Transp.ModFrete  nothing reads this comum.Frete

    3 converters: 6 filled, 1 unfilled (0 too close to call, 1 refused), 1 dropped
    """
}

test "one that can't have a converter is refused whole" {
  expect report_of(sharing("Transp Secret; Serie int")) == """
    v3.T -> v4.T
      unfilled  T.Transp  refused T.Transp, comum.Secret to comum.Secret: Terceiros was 2 and is now 3
      dropped   T.Transp  nothing reads this comum.Secret

    1 converter: 1 filled, 1 unfilled (0 too close to call, 1 refused), 1 dropped
    """
}
