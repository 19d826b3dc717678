import ./golang { Go }
import ./samples

fn summary(entry: Entry) -> Text {
  entry.target.dotted() + match entry.outcome {
    :filled(fill) => "={fill.source.dotted()}"
    :unfilled(:refused(_, refusal)) => ":{refusal.name}"
    :unfilled(:too_close(_)) => ":too_close"
    :unfilled(gap) => ":{gap}"
  }
}

// A line for each converter, with its entries and then, after a minus, what it drops.
fn planned(from: Str, to: Str) -> List<Text> {
  shared = `type Place struct { CEP string; n int }`
  found = Go.describe(samples.families(from, to, shared))
  converters = plan(found, [RecordPair { from: found.from_types["T"], to: found.to_types["T"] }])
  converters.map(
    each => (each.entries.map(summary) + each.dropped.map(path => "-{path.dotted()}")).join(" ")
  )
}

test "each field is filled, or unfilled for a reason" {
  expect planned("A, VBC, Vbc, Old int; F float64", "A, New, VBc, x, F int")
    == ["A=A New:no_match VBc:too_close x:hidden F:loses_precision -VBC -Vbc -Old -F"]
}

test "a group is listed whole, unless a part of it is used" {
  expect planned("Old Place", `New struct { A, B int }`) == ["New:no_match -Old"]
  expect planned("Old Place", "CEP string") == ["CEP=Old.CEP -Old.n"]
  expect planned("CEP string", "New Place") == ["New.CEP=CEP New.n:hidden"]
}

test "each pair of structs gets one converter, even if it holds itself" {
  expect planned("A Place; B []Place; Next *T", "A *Place; B []*Place; Next *T")
    == ["A=A B=B Next=Next", "CEP=CEP n:hidden -n"]
}

test "a field from an optional group needs a target that can show its absence" {
  group = `Old *struct { A int }`
  expect planned(group, "A int") == ["A:loses_absence -Old"]
  expect planned(group, "A *int") == ["A=Old.A"]
  expect planned(group, `Old2 struct { Old *struct { A, B int } }`)
    == ["Old2.Old.A=Old.A Old2.Old.B:no_match"]
  expect planned("{group}; B int", `Old2 struct { Old *struct { A, B int } }`)
    == ["Old2.Old.A:loses_absence Old2.Old.B=B -Old"]
}
