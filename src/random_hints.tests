// Plans revisions whose structs are each used in several places, with random sets of hints.
import random { Rng }
import ./golang { Go }
import ./hints { HintError }
import ./model { Model, RecordPair, TypeId }
import ./outcomes
import ./paths { FieldPath }
import ./plan { Converter, Fill }
import ./routes
import ./samples

// Each ~ stands for a pointer or for a list, which fills an optional value just as well.
const old_family = """
  type T struct \{ N int; P ~int; A Group; B ~Group; M Money; Next ~T }
  type Group struct \{ N, X int; P *int; M Money }
  type Money struct \{ N, X int; P *int }
  """

// The new T and the new Group each have one of these sets of fields.
const new_tops: List<Text> = [
  `N int; P *int; A Group; B *Group; M Money; Next *T`,
  `N, X int; A Group; All struct { B *Group }; M Money; Next *T`,
  `X int; P *int; A, C Group; All struct { M Money }`,
  `X int; A Group; B *Group; Cash Money; Next *T`,
]

const new_groups: List<Text> = [
  `N, X int; P *int; M Money`,
  `N int; P *int; Inner struct { X int; M Money }`,
  `P *int; M Money`,
]

fn revision_with(top: Str, group: Str) -> Model {
  new_family = """
    type T struct \{ {top} }
    type Group struct \{ {group} }
    type Money struct \{ N, X int; P *int }
    """
  output = `import ("shop/v3"; "shop/v4"); func exchange(v3.Money) v4.Money`
  Go.describe(samples.sources(old_family.replace("~", each("*", "[]")), new_family, output))
}

fn random_revision(edit rng: Rng) -> Model {
  revision_with(new_tops[rng.below(new_tops.size)], new_groups[rng.below(new_groups.size)])
}

// Returns a name such as Group.M.N, and the struct that it leads to, if any.
fn random_name(edit rng: Rng, model: Model, record: TypeId) -> (Text, Text?) {
  var name = copy model.types[record].name, group = record
  loop {
    field = rng.choice(routes.fields_of(model, group)) else panic("no struct is empty")
    name.add(".{field.name}")
    group = routes.group_in(model, field.type_id) else return (name, none)
    if rng.chance(0.3) { return (name, model.types[group].name) }
  }
}

fn random_hint(edit rng: Rng, model: Model, words: [Str]) -> Text {
  word = words[rng.below(words.size)]
  record = ["T", "T", "Group", "Money"][rng.below(4)]
  loop {
    (target, new_group) = random_name(edit rng, model, model.to_types[record])
    (source, old_group) = random_name(edit rng, model, model.from_types[record])
    match word {
      "use" => return "use exchange"
      "skip" => return "skip {target}"
      "set" | "default" => return "{word} {target} = {rng.below(100)}"
      "recode" => return "recode {target} = 0 -> {rng.below(100)}"
      "pair" => if new_group == old_group { return "pair {target} = {source}" }
      else => return "{word} {source}"
    }
  }
}

// Returns none if the hints are refused.
fn planned(model: Model, lines: [Text]) -> List<Converter>? {
  roots = ["T", "Group", "Money"].map(name => outcomes.records_named(model, name))
  plan.plan(model, hints.parse(lines.join("\n")), roots).converters catch HintError(_) {
    return none
  }
}

// What a hint could call a field, starting from each struct around it, outermost first.
fn names_of(model: Model, top: TypeId, path: FieldPath) -> List<Text> {
  List.filled_by(path.steps.size, depth => {
    record = routes.find_group(model, top, path.route[..depth]) else panic("it's in a group")
    "{model.types[record].name}.{path.steps[depth..].map(step => step.field.name).join(".")}"
  })
}

fn is_in(names: [Text], record: Str) -> Bool { names.any(name => name.starts_with("{record}.")) }

// Finds the outermost of `names` that a hint names, or names a field inside.
fn depth_named(names: [Text], named: Str) -> Size? {
  names.find_where(name => "{named}.".starts_with("{name}."))
}

// How far in the struct of a hint is, if the hint has a say in filling one field from the other.
fn depth_of_say(line: Str, targets: [Text], sources: [Text]) -> Size? {
  match line.words().list() {
    ["skip", target] => depth_named(targets, target)
    ["drop", source] => depth_named(sources, source)
    ["pair", target, "=", source] if is_in(sources, source.cut('.').0) =>
      depth_named(targets, target)
    ["use", _] if targets.size == 1 and sources.size == 1 => none  // It's only for fields.
    ["use", _] if is_in(targets, "Money") and is_in(sources, "Money") => 0
    else => none
  }
}

// Lists the fields that are filled against a hint.
fn faults(model: Model, lines: [Text], converter: Converter) -> List<Text> {
  var found = List<Text>()
  for entry in converter.entries {
    targets = names_of(model, converter.records.to, entry.target)
    :filled(fill) = entry.outcome else continue
    sources = names_of(model, converter.records.from, fill.source)

    // Only a pair can overrule another hint about its target, and only from further out.
    own = targets.find_where(target => sources.any(source => lines.has("pair {target} = {source}")))
    for line in lines {
      depth = depth_of_say(line, targets, sources) else continue
      is_overruled = fill.evidence == :hint
        and own is some(own_depth)
        and (own_depth <= depth or line.starts_with("drop") or line.starts_with("use"))
      if not is_overruled {
        found.push("{targets[0]} = {sources[0]}, despite {line}, in {lines}")
      }
    }
  }

  found
}

test "a hint that's accepted is obeyed wherever its struct is, unless another overrules it" (
  seed: u64,
) {
  var rng = random.new(seed)
  revision = random_revision(edit rng)
  for _ in 0..3 {
    var accepted = List<Text>()
    for _ in 0..10 {
      var lines = copy accepted
      hint = random_hint(edit rng, revision, ["pair", "pair", "skip", "drop", "require", "use"])
      lines.insert(rng.below(lines.size + 1), hint)
      converters = planned(revision, lines) else continue
      expect converters.flat_map(each => faults(revision, lines, each)) == []
      accepted = lines
    }
  }
}

// Random hints seldom meet on one field, as these do, from each of the structs around it.
const meeting_hints: List<Text> = [
  "pair T.A.M = T.A.M",
  "pair T.A = T.A",
  "skip T.A.M.P",
  "drop T.A",
  "drop Group.M.N",
  "skip Group.M.N",
  "pair Group.M.N = Group.X",
  "pair Money.N = Money.X",
]

test "hints that meet on one field are obeyed or refused, in any combination" {
  revision = revision_with(new_tops[0], new_groups[0])
  for chosen in 0..1 << meeting_hints.size {
    var lines = List<Text>()
    for at, hint in meeting_hints {
      if ((chosen >> at) & 1) == 1 { lines.push(hint) }
    }

    converters = planned(revision, lines) else continue
    expect converters.flat_map(each => faults(revision, lines, each)) == []
  }
}

// Follows the plan into nested converters, and lists the sources that each field is matched with.
// It stops at the third level of T. A match that's refused counts, since a hint may settle that.
fn matches_in(
  model: Model,
  converters: [Converter],
  records: RecordPair,
  target: Str,
  source: Str,
) -> List<Text> {
  converter = converters.first_where(each => each.records == records) else panic("it's planned")
  converter.entries.flat_map(entry => {
    to = "{target}.{entry.target.dotted()}"
    if to.count("Next") > 2 { return [] }
    match entry.outcome {
      :filled(Fill { source: path, .. }) | :unfilled(:refused(path, _)) => {
        from = "{source}.{path.dotted()}"
        (some(old_group), some(new_group)) = (
          model.record_in(path.type_id()),
          model.record_in(entry.target.type_id()),
        ) else return ["{to} = {from}"]
        matches_in(model, converters, RecordPair { from: old_group, to: new_group }, to, from)
      }
      :unfilled(:too_close(rivals)) => rivals.map(from => "{to} ? {source}.{from.dotted()}")
      :set(_) | :unfilled(_) => []
    }
  })
}

fn all_matches(model: Model, lines: [Text]) -> List<Text>? {
  converters = try planned(model, lines)
  matches_in(model, converters, converters[0].records, "T", "T").sorted()
}

test "a require or a zero changes no match" (seed: u64) {
  check_no_match_changes(seed, ["require", "zero"])
}

test "a default or a recode changes no match" (seed: u64) {
  check_no_match_changes(seed, ["default", "recode", "default", "recode", "zero"])
}

fn check_no_match_changes(seed: u64, words: [Str]) {
  var rng = random.new(seed)
  revision = random_revision(edit rng)
  var accepted = List<Text>()
  for _ in 0..rng.below(4) {
    lines = accepted + [random_hint(edit rng, revision, ["pair", "skip", "drop"])]
    if planned(revision, lines) is not none { accepted = lines }
  }

  before = all_matches(revision, accepted) else panic("they were accepted")
  for _ in 0..20 {
    lines = accepted + [random_hint(edit rng, revision, words)]
    after = all_matches(revision, lines) else continue
    expect after + lines == before + lines  // The hints are there to be shown if it fails.
    accepted = lines
  }
}

// The value in the outermost hint of one kind about a field, and how far in its struct is.
fn outermost(lines: [Text], word: Str, targets: [Text]) -> (Size, Text)? {
  for depth, target in targets {
    line = lines.first_where(each => each.starts_with("{word} {target} = ")) else continue
    return (depth, line.cut_last(' ').1 else panic("it has spaces"))
  }

  none
}

// Lists the fields that lack a value that a hint gives them, or have one that no hint does.
fn wrong_values(model: Model, lines: [Text], converter: Converter) -> List<Text> {
  converter.entries.filter_map(entry => {
    targets = names_of(model, converter.records.to, entry.target)
    fixed = outermost(lines, "set", targets)
    (fallback, recoded) =
      (outermost(lines, "default", targets), outermost(lines, "recode", targets))
    is_right = match entry.outcome {
      :set(value) => fixed is some((depth, written))
        and written == value.written
        and [fallback, recoded].all(other => other is none or other is some((at, _)) and at > depth)
      :filled(fill) => {
        given = if fill.conversion.innermost() is :recode(rows, _) {
          rows[0].to.written
        } else {
          ""
        }

        is_set_overruled = fixed is some((depth, _))
          and ["pair", "default", "recode"].any(
            word => outermost(lines, word, targets[..depth]) is not none
          )
        (fixed is none or is_set_overruled)
          and fill.fallback?.written == fallback?.1
          and given == (recoded?.1 else "")
      }
      :unfilled(_) => true
    }

    // A field that's converted whole would take no hint from the structs around it.
    is_passed_over = entry.outcome is :filled(fill)
      and fill.evidence != :hint
      and lines.any(line => {
        line.words().list() is ["set" | "default" | "recode", name, ..]
          and targets.any(target => name.starts_with("{target}."))
      })

    if is_right and not is_passed_over { none } else { "{targets[0]}, in {lines}" }
  })
}

test "a field gets the value of the outermost hint about it, and no other" (seed: u64) {
  var rng = random.new(seed), accepted = List<Text>()
  revision = random_revision(edit rng)
  for _ in 0..30 {
    var lines = copy accepted
    hint = random_hint(edit rng, revision, ["set", "default", "recode", "pair", "skip", "zero"])
    lines.insert(rng.below(lines.size + 1), hint)
    converters = planned(revision, lines) else continue
    expect converters.flat_map(each => wrong_values(revision, lines, each)) == []
    accepted = lines
  }
}
