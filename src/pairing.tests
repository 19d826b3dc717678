import ./golang { Go, Sources }
import ./outcomes
import ./samples

// Lists each decision as Target=Source, or for a tie as Target?Source|Source.
fn pairs(from: Str, to: Str) -> Text {
  shared = `type Place struct { CEP string }; type Item struct { N int }`
  pairs_in(samples.families(from, to, shared))
}

fn pairs_in(job: Sources) -> Text {
  found = Go.describe(job)
  records = outcomes.records_named(found, "T")
  pair_fields(found, [], Frozen.of(Context(found, [], Map())), records).decisions
    .map(decision => match decision.choice {
      :paired(source, _) => "{decision.target.dotted()}={source.dotted()}"
      :skipped | :set(_) => panic("there are no hints")
      :too_close(rivals) =>
        "{decision.target.dotted()}?{rivals.map(each => each.dotted()).join("|")}"
    })
    .join(" ")
}

test "names match whatever their case, accents and underscores" {
  expect pairs("CNPJ, Razão_Social, Old string", "RazaoSocial, Cnpj, New string")
    == "RazaoSocial=Razão_Social Cnpj=CNPJ"
  expect pairs("VBC, Vbc int", "Vbc, VBC int") == "Vbc=Vbc VBC=VBC"
  expect pairs("A, b int", "a, B int") == ""
}

test "tags match, across encodings and against a field with none" {
  expect pairs(`VNF int 'xml:"vNF"'`, `Total int 'json:"v_nf,omitempty"'`) == "Total=VNF"
  expect pairs(`VNF int`, `Total int 'xml:"vNF"'`) == "Total=VNF"
  expect pairs(`A int 'json:"-" validate:"min"'`, `B int 'json:"-" validate:"min"'`) == ""
}

test "equally good matches are left to the user" {
  expect pairs("VBC, Vbc int", "VBc int") == "VBc?VBC|Vbc"
  expect pairs("VBc int", "VBC, Vbc int") == "VBC?VBc Vbc?VBc"
  expect pairs(`Total int 'xml:"vProd"'; Nota int 'xml:"vNF"'`, `Total int 'xml:"vNF"'`)
    == "Total?Total|Nota"
}

test "a name and a tag together beat either alone" {
  expect pairs(`A int 'xml:"x"'; B int 'xml:"x"'`, `A int 'xml:"x"'`) == "A=A"
  expect pairs(`Ab int 'xml:"x"'; AB int 'xml:"y"'`, `AB int 'xml:"x"'`) == "AB=Ab"
}

test "types choose between equal matches, but don't promote a worse one" {
  expect pairs("VBC float64; Vbc int", "VBc int") == "VBc=Vbc"
  expect pairs("VBC *int; Vbc int", "VBc int") == "VBc?VBC|Vbc"
  expect pairs("VBC float64; Vbc int", "VBC int") == "VBC=VBC"
}

test "structs of different types aren't paired by type" {
  expect pairs("Old Item", "New Place") == ""
}

test "a struct's type pairs its field only if it's the one field of that type" {
  expect pairs("Det []Item; N int", "Itens []*Item; M int") == "Itens=Det"
  expect pairs("Home, Pickup Place", "Home, Delivery Place") == "Home=Home Delivery?Pickup"
  expect pairs("Home Place", "Home, Delivery Place") == "Home=Home"
}

test "a struct with no name is paired by type with itself, or by the name of its list" {
  expect pairs(`Det struct { N int }`, `Itens []struct { N int }`) == "Itens=Det"
  job = samples.sources(
    `type List []struct { A int }; type T struct { Det List }`,
    `type List []struct { B int }; type T struct { Itens *List }`,
  )
  expect pairs_in(job) == "Itens=Det"
}

test "a field is followed into and out of a group" {
  expect pairs("CEP string", "Home *Place") == "Home.CEP=CEP"
  expect pairs("Home Place", "CEP string") == "CEP=Home.CEP"
  expect pairs(`All struct { Home, Work Place }`, "Work, Home Place")
    == "Work.CEP=All.Work.CEP Home.CEP=All.Home.CEP"
}

test "a field doesn't jump to an unrelated group, or leave one that's paired" {
  expect pairs("Pickup Place", `Delivery struct { CEP string }`) == ""
  expect pairs("Home Place", "Home Place; CEP string") == "Home=Home"
}

test "a group's name may be joined to its fields' names" {
  expect pairs("HomeCEP, CEPWork, CEP string", "Home, Work Place")
    == "Home.CEP=HomeCEP Work.CEP=CEPWork"
  expect pairs("Home Place", `Zip string 'xml:"home>CEP"'`) == "Zip=Home.CEP"
}

test "a field that could have come from two groups is left to the user, however deep they are" {
  expect pairs(`Home Place; All struct { Work Place }`, "CEP string") == "CEP?Home.CEP|All.Work.CEP"
  expect pairs("CEP string", "Home, Work Place") == "Home.CEP?CEP Work.CEP?CEP"
}

test "the fields of an embedded struct count as the outer struct's own" {
  expect pairs(`Place; Work struct { CEP string }`, "CEP string") == "CEP=Place.CEP"
}

test "the search stops at a struct that holds itself, and three groups down" {
  expect pairs("Next *T; Home Place", "CEP string") == "CEP=Home.CEP"
  expect pairs(`A struct { B struct { C Place } }`, "CEP string") == "CEP=A.B.C.CEP"
  expect pairs(`A struct { B struct { C struct { D Place } } }`, "CEP string") == ""
}

test "a joined name is found in an embedded struct" {
  job = samples.families(
    "Base; CEP string",
    `Home struct { CEP string }`,
    `type Base struct { HomeCEP string }`,
  )
  expect pairs_in(job) == "Home.CEP=Base.HomeCEP"
}

// Declares T, with the fields that are in brackets either in an embedded struct or left in place.
fn family(fields: Str, is_embedded: Bool) -> Text {
  code = fields.replace("'", "`")
  (before, some(marked)) = code.cut('[') else panic("it has brackets")
  (inside, some(after)) = marked.cut(']') else panic("it has brackets")
  middle = if is_embedded { "Base" } else { inside }
  "type Base struct \{ {inside} }; type T struct \{ {before}{middle}{after} }"
}

test "a moved field has the same match if it or its group is in an embedded struct" {
  flat = each(
    "[HomeCEP string]; CEP string",
    "[CEPHome string]; CEP string",
    `[Zip string 'xml:"home>CEP"']; CEP string`,
    "HomeCEP string; [CEP string]",
    "[HomeCEP, CEPHome string]",
    "[CEP string]",
    `[Zip string 'xml:"z"']`,
  )
  nested = each(
    `[Home struct { CEP string }]`,
    `Home *struct { [CEP string] }`,
    `[Home, Work struct { CEP string }]`,
    `[Z string 'xml:"y"']; Home struct { CEP string }`,
  )
  (from, to) = each((flat, nested), (nested, flat))
  (in_from, in_to) = each((true, false), (false, true))
  expect pairs_in(samples.sources(family(from, in_from), family(to, in_to))).replace("Base.", "")
    == pairs_in(samples.sources(family(from, false), family(to, false)))
}

// The report for a new Entrega with one more field, where the old Retirada has only a street.
fn addresses(old_fields: Str, new_fields: Str, hint: Str) -> Text {
  job = samples.sources(
    `type T struct { Entrega Local; Retirada Posto }; type Posto struct { Rua string }`
      + "; type Local struct \{ {old_fields} string }",
    `type T struct { Entrega Local }` + "; type Local struct \{ {new_fields} string }",
  )
  outcomes.report_of(job, "pair T.Entrega = T.Retirada\n{hint}")
}

test "a group that a pair fills takes nothing from the old group of its name, except by a hint" {
  expect addresses("Rua, Nro", "Rua, Nro, Pais", `set T.Entrega.Pais = "BR"`) == """
    v3.T -> v4.T
      unfilled  T.Entrega.Nro   no match for this string
      set       T.Entrega.Pais  to "BR"
      dropped   T.Entrega       nothing reads this v3.Local

    1 converter: 2 filled, 1 unfilled (0 too close to call, 0 refused), 1 dropped

    """
  expect addresses("Rua, Nro, CEP", "Rua, Nro, CEP", "pair T.Entrega.CEP = T.Entrega.CEP") == """
    v3.T -> v4.T
      unfilled  T.Entrega.Nro  no match for this string
      dropped   T.Entrega.Rua  nothing reads this string
      dropped   T.Entrega.Nro  nothing reads this string

    1 converter: 2 filled, 1 unfilled (0 too close to call, 0 refused), 2 dropped

    """
}

// Each of these takes the new Entrega apart, or leaves it to a converter of its own.
const entrega_hints: List<Text> = [
  "set Local.Pais = \"BR\"",
  "set T.Entrega.Pais = \"BR\"",
  "set T.Entrega.End.UF = \"SP\"",
  "skip T.Entrega.Pais",
  "drop T.Retirada.Box",
  "pair T.Entrega.Pais = T.Retirada.Box",
  "pair T.Entrega.Pais = T.Pais",
  "default T.Entrega.Obs = \"\"",
  "recode T.Entrega.Rua = \"a\" -> \"b\"",
  "zero T.Retirada.Obs",
  "require T.Retirada.Obs",
]

// The report once Retirada fills Entrega. The types Entrega and Local are one.
fn after_pickup(old_fields: Str, new_fields: Str, hint: Str) -> Text {
  job = samples.sources(
    `type Local struct { Rua, Nro string; End struct { CEP string } }; type Entrega = Local`
      + `; type Posto struct { Rua, Box string; Obs *string; End struct { UF string } }`
      + "; type T struct \{ Retirada Posto; Pais string; {old_fields} }".replace("'", "`"),
    `type Local struct { Rua, Nro, Pais string; Obs *string; End struct { CEP, UF string } }`
      + "; type Entrega = Local; type T struct \{ {new_fields} }",
  )
  outcomes.report_of(job, "pair T.Entrega = T.Retirada\n{hint}")
}

test "once a pair fills a group, it makes no difference whether an old one has its name or tag" {
  old_fields = each(
    "@ Local",
    "@_ *Local",
    `X Local 'xml:"@"'`,
    `Dest struct { @ Local }`,
    `@ struct { Dest Local }`,
  )
  new_fields = each("Entrega Local", "Entrega *Local; Nro string")
  hint = each(entrega_hints)
  expect after_pickup(old_fields.replace("@", "Entrega"), new_fields, hint)
    == after_pickup(old_fields.replace("@", "Estoque"), new_fields, hint)
      .replace("Estoque", "Entrega")
}

test "nor is the old group read if either is embedded" {
  (old_fields, new_fields) =
    each(("Entrega", "Entrega"), ("Entrega Local", "Entrega"), ("Entrega", "Entrega Local"))
  got = after_pickup(old_fields, new_fields, each(entrega_hints))
  expect got.words().list().join(" ").contains("dropped T.Entrega nothing reads")
}

test "a group that a pair fills still takes fields from anywhere in its source, or from outside" {
  job = samples.families(
    `Dest struct { Rua string; Home struct { Nro string } }; UF, HomeCEP string`,
    `Home struct { Rua, Nro, UF, CEP string; N int }`,
  )
  expect outcomes.report_of(job, "pair T.Home = T.Dest\nset T.Home.N = 1").contains("5 filled, 0 ")
}
