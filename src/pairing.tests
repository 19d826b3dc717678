import ./golang { Go }
import ./samples

// Lists each decision as Target=Source, or for a tie as Target?Source|Source.
fn pairs(from: Str, to: Str) -> Text {
  shared = `type Place struct { CEP string }; type Item struct { N int }`
  found = Go.describe(samples.families(from, to, shared))
  records = RecordPair { from: found.from_types["T"], to: found.to_types["T"] }
  pair_fields(found, records)
    .map(decision => match decision.choice {
      :paired(source, _) => "{decision.target.dotted()}={source.dotted()}"
      :too_close(rivals) =>
        "{decision.target.dotted()}?{rivals.map(each => each.dotted()).join("|")}"
    })
    .join(" ")
}

test "names match whatever their case, accents and underscores" {
  expect pairs("CNPJ, Razão_Social, Old string", "RazaoSocial, Cnpj, New string")
    == "RazaoSocial=Razão_Social Cnpj=CNPJ"
  expect pairs("VBC, Vbc int", "Vbc, VBC int") == "Vbc=Vbc VBC=VBC"
  expect pairs("A, b int", "a, B int") == ""
}

test "tags match, across encodings and against a field with none" {
  expect pairs(`VNF int 'xml:"vNF"'`, `Total int 'json:"v_nf,omitempty"'`) == "Total=VNF"
  expect pairs(`VNF int`, `Total int 'xml:"vNF"'`) == "Total=VNF"
  expect pairs(`A int 'json:"-" validate:"min"'`, `B int 'json:"-" validate:"min"'`) == ""
}

test "equally good matches are left to the user" {
  expect pairs("VBC, Vbc int", "VBc int") == "VBc?VBC|Vbc"
  expect pairs("VBc int", "VBC, Vbc int") == "VBC?VBc Vbc?VBc"
  expect pairs(`Total int 'xml:"vProd"'; Nota int 'xml:"vNF"'`, `Total int 'xml:"vNF"'`)
    == "Total?Total|Nota"
}

test "a name and a tag together beat either alone" {
  expect pairs(`A int 'xml:"x"'; B int 'xml:"x"'`, `A int 'xml:"x"'`) == "A=A"
}

test "types choose between equal matches, but don't promote a worse one" {
  expect pairs("VBC float64; Vbc int", "VBc int") == "VBc=Vbc"
  expect pairs("VBC *int; Vbc int", "VBc int") == "VBc?VBC|Vbc"
  expect pairs("VBC float64; Vbc int", "VBC int") == "VBC=VBC"
}

test "a struct's type pairs its field only if it's the one field of that type" {
  expect pairs("Det []Item; N int", "Itens []*Item; M int") == "Itens=Det"
  expect pairs("Home, Pickup Place", "Home, Delivery Place") == "Home=Home Delivery?Pickup"
  expect pairs("Home Place", "Home, Delivery Place") == "Home=Home"
}
