import random { Rng }
import ./golang { Go }
import ./outcomes
import ./samples

fn summary(entry: Entry) -> Text {
  entry.target.dotted() + match entry.outcome {
    :filled(fill) => "={fill.source.dotted()}"
    :set(value) => "={value.written}"
    :unfilled(:refused(_, refusal)) => ":{refusal}"
    :unfilled(:too_close(_)) => ":too_close"
    :unfilled(gap) => ":{gap}"
  }
}

const place = `type Place struct { CEP string; n int }`

// A line for each converter, with its entries and then, after a minus, what it drops.
fn planned(from: Str, to: Str, hinted: Str = "") -> List<Text> {
  outcomes.plan_of(Go.describe(samples.families(from, to, place)), hinted).converters.map(
    each => (each.entries.map(summary) + each.dropped.map(path => "-{path.dotted()}")).join(" ")
  )
}

test "each field is filled, or unfilled for a reason" {
  expect planned("A, VBC, Vbc, Old int; F float64", "A, New, VBc, x, F int")
    == ["A=A New:no_match VBc:too_close x:hidden F:loses_precision -VBC -Vbc -Old -F"]
}

test "a group is listed whole, unless a part of it is used" {
  expect planned("Old Place", `New struct { A, B int }`) == ["New:no_match -Old"]
  expect planned("Old Place", "CEP string") == ["CEP=Old.CEP -Old.n"]
  expect planned("CEP string", "New Place") == ["New.CEP=CEP New.n:hidden"]
}

test "each pair of structs gets one converter, even if it holds itself" {
  expect planned("A Place; B []Place; Next *T", "A *Place; B []*Place; Next *T")
    == ["A=A B=B Next=Next", "CEP=CEP n:hidden -n"]
}

test "a field from an optional group needs a target that can show its absence" {
  group = `Old *struct { A int }`
  expect planned(group, "A int") == ["A:loses_absence -Old"]
  expect planned(group, "A *int") == ["A=Old.A"]
  expect planned(group, `Old2 struct { Old *struct { A, B int } }`)
    == ["Old2.Old.A=Old.A Old2.Old.B:no_match"]
  expect planned("{group}; B int", `Old2 struct { Old *struct { A, B int } }`)
    == ["Old2.Old.A:loses_absence Old2.Old.B=B -Old"]
}

test "any of three hints settles a tie" {
  expect planned("VBC, Vbc int", "VBc int", each("pair T.VBc = T.Vbc", "drop T.VBC"))
    == ["VBc=Vbc -VBC"]
  expect planned("VBc int", "VBC, Vbc int", "skip T.VBC") == ["VBC:skipped Vbc=VBc"]
}

test "a hint overrules names, and may use a source twice, but can't force a lossy conversion" {
  expect planned("A, B int", "A, B int", "pair T.A = T.B") == ["A=B B:no_match -A"]
  expect planned("A int", "A, B int", "pair T.A = T.A\npair T.B = T.A") == ["A=A B=A"]
  expect planned("A float32", "B int", "pair T.B = T.A") == ["B:loses_precision -A"]
}

test "a hint that reaches into paired groups has them filled in place" {
  expect planned("Home Place; Zip string", "Home Place", "pair T.Home.CEP = T.Zip")
    == ["Home.CEP=Zip Home.n:hidden -Home"]
  expect planned(
    `G struct { A, B int; P Place }`,
    `B int; G struct { A int; P Place }`,
    "pair T.B = T.G.B",
  ) == ["B=G.B G.A=G.A G.P=G.P", "CEP=CEP n:hidden -n"]
  expect planned(
    `G struct { A int }; B int`,
    `H struct { A, C int }`,
    "pair T.H = T.G\npair T.H.C = T.B",
  ) == ["H.A=G.A H.C=B"]
  expect planned("Home, Zip string", "Home Place", "pair T.Home.CEP = T.Zip")
    == ["Home.CEP=Zip Home.n:hidden -Home"]
}

test "a struct's hints hold where it's taken apart, unless an outer one overrules them" {
  (from, to) = (`G struct { A, B int }; C int`, `G struct { X, Y int }`)
  expect planned(from, to, "pair T_G.X = T_G.A\npair T_G.Y = T_G.B\npair T.G.Y = T.C")
    == ["G.X=G.A G.Y=C -G.B"]
  expect planned("CEP string", "Home Place", "skip Place.CEP")
    == ["Home.CEP:skipped Home.n:hidden -CEP"]
  expect planned("Home Place", "CEP string", "drop Place.CEP") == ["CEP:no_match -Home"]
}

test "a hint may reach into a struct that holds itself, if another settles the next level" {
  fields = "A int; Next *T"
  expect planned(fields, fields, "skip T.Next.A") fails HintError { line: 1, .. }
  expect planned(fields, fields, "skip T.Next.A\npair T.Next.Next = T.Next.Next")
    == ["A=A Next.A:skipped Next.Next=Next.Next -Next.A"]
}

test "a hint settles the absence of just the field or group that it names" {
  from = `G *struct { A int; B *int }`
  expect planned(from, "A, B int", each("zero T.G", "require T.G"))
    == ["A=G.A B:loses_absence -G.B"]
  expect planned(from, "A, B int", "zero T_G.B") == ["A:loses_absence B:loses_absence -G"]
  expect planned(from, "A, B int", "zero T.G\nrequire T.G.B") == ["A=G.A B=G.B"]
  expect planned(from, `G *struct { A, B int }`, "zero T.G.B") == ["G.A=G.A G.B=G.B"]
  expect planned(from, "A int", "zero T.G\nrequire T.G") fails HintError { line: 2, .. }
}

fn hint_problem(hinted: Str) -> Text {
  job = samples.families("A, b int; P Place; L []Place", "A int; P []Place; Q Place", place)
  outcomes.outcome(job, hinted)
}

test hint_problem {
  "skip T.Z"                 => "1: T has no field Z"
  "drop T.b"                 => "1: the output package can't reach T.b"
  "drop T.L.CEP"             => "1: T.L isn't a struct or a pointer to one"
  "pair T.A = U.A"           => "1: this hint doesn't apply to anything that's converted"
  "pair T.A = T.A\nskip T.A" => "2: line 1 also decides A"
  "skip T.Q\nskip T.Q.CEP"   => "2: Q.CEP is inside Q, which is skipped, too close to call or converted as a whole"
  "drop T.P.CEP"             => "1: P.CEP is inside P, which is skipped, too close to call or converted as a whole"
}

// A field of a random struct. Its type is a struct with no name if it has `inner` fields.
data Sample { name: Text, type_name: Text, inner: List<Sample> = [], tag: Text = "" }

// The names are few, so that fields often compete, and by every kind of evidence.
const sample_names: List<Text> = [
  "Cep", "CEP", "Uf", "UF", "Home", "HOME", "Work", "HomeCep", "CepWork",
]

const sample_types: List<Text> = ["int", "int8", "*int", "string", "Place", "*Place", "[]Place"]

fn random_fields(edit rng: Rng, depth: Int) -> List<Sample> {
  var fields = List<Sample>()
  for name in rng.sample(sample_names, 4 - depth) {
    var field = Sample { name, type_name: sample_types[rng.below(sample_types.size)] }
    if depth < 2 and rng.chance(0.3) {
      field = Sample { name, type_name: if rng.chance(0.5) { "*" } else { "" } }
      field.inner = random_fields(edit rng, depth + 1)
    }

    if rng.chance(0.2) { field.tag = sample_names[rng.below(sample_names.size)] }
    fields.push(field)
  }

  // Two fields may have one type, as in `Home, Work struct { … }`.
  if rng.chance(0.5) { fields[1] = Sample { ..fields[0], name: fields[1].name } }
  fields
}

// Declares the fields in the order that their names have in `order`.
fn declared(fields: [Sample], order: [Text]) -> Text {
  fields
    .sorted_by(field => order.find(field.name) else -1)
    .map(field => {
      inner = if field.inner.is_empty() { "" } else { "struct \{ {declared(field.inner, order)} }" }
      "{field.name} {field.type_name}{inner} 'xml:\"{field.tag}\"'"
    })
    .join("; ")
}

fn sorted_plan(from: Str, to: Str) -> List<List<Text>> {
  planned(from, to).map(line => line.split(' ').map(word => "{word}").sorted()).sorted()
}

test "the order of the fields makes no difference" (seed: u64) {
  var rng = random.new(seed), order = copy sample_names
  for _ in 0..10 {
    (from, to) = (random_fields(edit rng, 0), random_fields(edit rng, 0))
    rng.shuffle(edit order)
    expect sorted_plan(declared(from, order), declared(to, order))
      == sorted_plan(declared(from, sample_names), declared(to, sample_names))
  }
}

// Spells one field in two ways that the other family never uses, so nothing can tell them apart.
fn with_twins(edit rng: Rng, take fields: List<Sample>) -> List<Sample> {
  at = rng.below(fields.size)
  if not fields[at].inner.is_empty() and rng.chance(0.5) {
    fields[at].inner = with_twins(edit rng, fields[at].inner)
  } else {
    fields.push(Sample { ..fields[at], name: "{fields[at].name}__" })
    fields[at].name.add("_")
  }

  fields
}

test "neither of two fields that are alike is ever picked" (seed: u64) {
  var rng = random.new(seed), order = copy sample_names
  for _ in 0..10 {
    twins = declared(with_twins(edit rng, random_fields(edit rng, 0)), order)
    rng.shuffle(edit order)
    other = declared(random_fields(edit rng, 0), order)
    for entry in (planned(twins, other) + planned(other, twins)).join(" ").words() {
      expect not (entry.contains("=") and entry.contains("_"))
    }
  }
}

test "a struct with no name isn't paired by the first place that it's found" {
  (x, y, both) = (`struct { X int }`, `struct { Y int }`, `struct { X, Y int }`)
  from = "A {x}; B {y}; G struct \{ C {x}; D {y} }"
  first = each("A, B", "B, A")
  expect planned(from, "{first} {both}; G struct \{ E {both} }").has("E:no_match -C -D")
}

test "a field doesn't tie with itself when its group fills two others" {
  hinted = "pair T.X = T.G\npair T.Y = T.G\ndrop T.G.B"
  expect planned(`G struct { A, B, C int }`, `X, Y struct { A int }; C int`, hinted)
    == ["X.A=G.A Y.A=G.A C=G.C -G.B"]
}

// The report for two structs with these fields. Both base and doc's own base have an ID.
fn embedding(from: Str, to: Str, hinted: Str = "") -> Text {
  shared = `type base struct { ID int }; type doc struct { base; Serie int }`
  outcomes.report_of(samples.families(from, to, shared), hinted)
}

test "a struct that's embedded at two depths has its outer field filled, and its inner one listed" {
  expect embedding("doc; base", "doc; base", each("", "pair T.ID = T.ID")) == """
    v3.T -> v4.T
      unfilled  T.doc.base.ID  the output package can't reach it
      dropped   T.doc.base.ID  the output package can't reach it

    1 converter: 2 filled, 1 unfilled (0 too close to call, 0 refused), 1 dropped

    """
}

test "a drop or a skip of that outer field is obeyed" {
  expect embedding("doc; base", "ID, Serie int", "drop T.ID").contains(": 1 filled, 1 unfilled")
  expect embedding("ID, Serie int", "doc; base", "skip T.ID").contains(": 1 filled, 2 unfilled")
}
