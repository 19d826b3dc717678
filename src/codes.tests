import ./golang { Sources }
import ./outcomes { outcome, report_of }
import ./samples

const old_codes = `type Frete int; const (Emitente Frete = iota; Terceiros; Destinatario)`
const new_codes = `type Frete int; const (Emitente Frete = iota; Proprio; Terceiros; Destinatario)`

fn renumbered(from: Str, to: Str, output: Str = "") -> Sources {
  samples.sources(
    "{old_codes}; type T struct \{ {from} }",
    "{new_codes}; type T struct \{ {to} }",
    output,
  )
}

test "a renumbered code is refused through pointers and lists, for the first constant by name" {
  from = each("Frete", "*Frete", "[]Frete", "*[2]*Frete")
  to = if from.contains("[") {
    each("[]Frete", "[]*Frete")
  } else {
    each("Frete", "*Frete", "[]Frete")
  }

  got = outcome(renumbered("A {from}", "A {to}"))
  expect got.contains("v4.Frete: Destinatario was 2 and is now 3 dropped T.A")
  expect got.contains("0 filled, 1 unfilled (0 too close to call, 1 refused)")
}

test "a function of the user's settles it" {
  output = `import ("shop/v3"; "shop/v4"); func f(v3.Frete) v4.Frete`
  hint = each("use f", "pair T.A = T.A via f")
  expect outcome(renumbered("A []Frete", "A []Frete", output), hint).contains("f(src.A[i])")
  expect outcome(renumbered("A *Frete", "A Frete", output), hint).contains("look like a zero")
}

test "it changes no pairing" {
  expect outcome(renumbered("CEP Frete; C_ep int", "Cep Frete")).contains("too close to call: ")
}

// The reason for refusing a field of type C, which each side declares along with its constants.
fn reason(from: Str, to: Str) -> Text {
  holder = `; type T struct { A C }`
  var job = samples.sources(from + holder, to + holder)
  job.packages.push(samples.go_package("shop/a", `type C int; const X C = 1`))
  job.packages.push(samples.go_package("shop/b", `type C int; const X C = 2`))
  after = outcome(job).cut_text("refused T.A, ").1 else return ""
  (after.cut_text(": ").1 else after).cut_text(" dropped").0
}

test reason {
  "type C int; const X C = 1", "type C int8; const X, Y C = 1, 2"      => ""
  "type C int; const X C = 1", "type C int; const Y C = 2"             => ""
  "type C int; const x C = 1", "type C int; const x C = 2"             => ""
  "type C int; const X = 1", "type C int; const X = 2"                 => ""
  "type C int; const X C = 1", "type C int; type D int; const X D = 2" => ""
  "type C int8; const X C = 1", "type C float32; const X C = 1.0"      => ""
  "type C = int; const X C = 1", "type C = int; const X C = 2"         => ""
  "type C = int; const X C = 1", "type C int; const X C = -2"          => "X was 1 and is now -2"
  "type C float32; const X C = .5", "type C float64; const X C = .1"   => "X was 0.5 and is now 0.1"
  "type C bool; const X C = true", "type C bool; const X C = false"    => "X was true and is now false"
  `type C string; const X C = "a"`, `type C string; const X C = "b"`   => `X was "a" and is now "b"`
}

test "a type's codes may be in its own package or in the family's" {
  (a, b) = (`import "shop/a"; type C = a.C`, `import "shop/b"; type C = b.C`)
  expect reason(a, b) == "X was 1 and is now 2"
  expect reason(a, a) == ""
  expect reason("{a}; const Y C = 3", "{a}; const Y C = 4") == "Y was 3 and is now 4"
}

test "types that don't convert are refused for that" {
  expect reason(`type C int; const X C = 1`, `type C string; const X C = "1"`)
    == "no conversion between these types is known to be safe"
}

const common = """
  import "database/sql"; var _ sql.NullString
  type Frete int; type Modo int
  type Fixo int; const Unico Fixo = 1
  type Transp struct \{ ModFrete Frete; Obs string }
  type Carga struct \{ Trechos []Transp; Peso int }
  type Local struct \{ Rua string }
  type Secret struct \{ ModFrete Frete; obs string }
  type Sealed struct \{ modFrete Frete }; type Renamed Sealed
  """

// The fields' types are from one package, but each family has its own Terceiros and Avulso.
fn revised(from: Str, to: Str, more_types: Str = "", output: Str = "") -> Sources {
  [old_code, new_code] = [(from, 2), (to, 3)].map(((fields, code)) => """
    import . "shop/comum"
    const Terceiros Frete = {code}; const Avulso Modo = {code}
    type T struct \{ {fields} }
    """)
    else panic("two were given")
  var job = samples.sources(old_code, new_code, "import . \"shop/comum\"; var _ Frete; {output}")
  job.packages.push(samples.go_package("shop/comum", "{common}\n{more_types}"))
  job
}

fn sharing(fields: Str, more_types: Str = "", output: Str = "") -> Sources {
  revised(fields, fields, more_types, output)
}

test "a shared struct gets a converter that refuses its renumbered code" {
  expect report_of(sharing("Transp Transp; Carga *Carga; Local Local")) == """
    comum.Transp -> comum.Transp
      unfilled  Transp.ModFrete  refused Transp.ModFrete, comum.Frete to comum.Frete: Terceiros was 2 and is now 3
      dropped   Transp.ModFrete  nothing reads this comum.Frete

    3 converters: 6 filled, 1 unfilled (0 too close to call, 1 refused), 1 dropped

    """
}

test "one that can't have a converter is refused whole" {
  expect report_of(sharing("Transp Secret; Serie int")) == """
    v3.T -> v4.T
      unfilled  T.Transp  refused T.Transp, comum.Secret to comum.Secret: Terceiros was 2 and is now 3
      dropped   T.Transp  nothing reads this comum.Secret

    1 converter: 1 filled, 1 unfilled (0 too close to call, 1 refused), 1 dropped

    """
}

// The fields of a shared struct Box, with @ for a Frete in some pointers and lists. Each comes with
// the field that's refused if T has an Outer, and that has a Box.
const boxes: List<(Text, Text)> = [
  (`Box struct { F @; N int }`, "Box.F"),
  (`Box struct { Next *Box; In struct { F @ } }`, "Box_In.F"),
  (`Box struct { inner }; type inner struct { F @ }`, "Box.F"),
  (`Box = Of[@]; type Of[X any] struct { F X }`, "Of.F"),
  (`Box struct { F @; n int }`, "Outer.Box"),
  (`Box struct { f @; N int }`, "Outer.Box"),
  (`Box struct { f @ }`, "Outer.Box"),
  (`Box struct { *inner; N int }; type inner struct { F @ }`, "Outer.Box"),
  (`Box = sql.Null[@]`, "Outer.Box"),
  (`Box struct { In inner }; type inner struct { F @ }`, "Box.In"),
  (`Box struct { In list }; type list []Item; type Item struct { F @ }`, "Box.In"),
]

test "a renumbered code is refused wherever it is in a shared struct, and nothing else is" {
  (box, refused) = each(boxes)
  (inner, outer) = each(("", ""), ("*", "[]"), ("[]*", "*"), ("[2]", "[][2]*"))
  types = "type Outer struct \{ Box {outer}Box; Local Local }; type {box}"
  got = outcome(sharing("A {outer}Outer", types.replace("@", "{inner}Frete")))
  expect got.contains("unfilled {refused} refused {refused}, ")
  expect got.contains(": Terceiros was 2 and is now 3 ")
  expect got.contains(" 1 unfilled (0 too close to call, 1 refused)")
  expect got.contains("dst.Local = src.Local")
}

test "so is one in a struct that's optional on just one side, or has another name there" {
  (from, to) = each(("*Secret", "Secret"), ("Secret", "[]Secret"), ("Sealed", "Renamed"))
  expect report_of(revised("A {from}", "A {to}")).contains("Terceiros was 2 and is now 3")
}

test "the reason for refusing a shared struct is its first code by name" {
  job = sharing("A Box", "type Box struct \{ {each("f Frete; M Modo", "M Modo; f Frete")} }")
  expect report_of(job).contains("Avulso was 2 and is now 3")
}

test "maps, interfaces and codes that are the same don't cost a shared struct its assignment" {
  field = each("map[Frete]Transp", "[]map[int]Secret", `interface { F() Frete }`, "*Fixo")
  got = outcome(sharing("A Box", "type Box struct \{ F {field}; n int }"))
  expect got.starts_with("1 converter: 1 filled, 0 unfilled") and got.contains("dst.A = src.A")
}

test "a recode or a function settles a code in a shared struct" {
  output = `func f(Frete) Frete; func whole(Secret) Secret; func load(Transp) Transp`
  (fields, hint) = each(
    ("A *Carga", "recode Transp.ModFrete = Terceiros -> Terceiros"),
    ("A *Carga", "use f"),
    ("A *Carga", "use load"),
    ("A *Carga", "pair Transp.ModFrete = Transp.ModFrete via f"),
    ("A Transp", "recode T.A.ModFrete = Terceiros -> Terceiros"),
    ("A Secret", "recode T.A.ModFrete = Terceiros -> Terceiros"),
    ("A []Secret", "use whole"),
  )
  expect report_of(sharing(fields, output: output), hint).contains(" 0 refused)")
}
