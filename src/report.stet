// Tells the user what wasn't carried over, and which matches are worth a second look.
import unicode
import ./model { Model }
import ./paths { FieldPath }
import ./plan { Converter, Entry, Gap }

// Whether the tool found a match that it wouldn't act on, which a hint has to settle.
pub fn needs_a_hint(entry: Entry) -> Bool {
  entry.outcome is :unfilled(:too_close(_) | :refused(_, _))
}

pub fn write(model: Model, converters: [Converter]) -> Text {
  var text = ""
  for converter in converters {
    rows = rows_for(model, converter)
    if rows.is_empty() { continue }
    text.add("{model.label(converter.records.from)} -> {model.label(converter.records.to)}\n")

    // The last column is kept from format_table, which would change a tab in a hint's value.
    table = unicode.format_table(rows.map(row => [row[0], row[1], "."]), [])
    for at, line in table.lines() { text.add("  {line.trim_suffix(".")}{rows[at][2]}\n") }
    text.add("\n")
  }

  text + totals(converters)
}

// Fields are named as a hint would name them.
fn rows_for(model: Model, converter: Converter) -> List<List<Text>> {
  from = model.types[converter.records.from].name
  to = model.types[converter.records.to].name
  var rows = List<List<Text>>()
  for entry in converter.entries {
    target = "{to}.{entry.target.dotted()}"
    match entry.outcome {
      :unfilled(gap) =>
        rows.push(["unfilled", target, explain(model, converter, entry.target, gap)])
      :set(value) => rows.push(["set", target, "to {value.written}"])
      :filled(fill) => if fill.evidence.is_inferred {
        rows.push([
          "inferred",
          target,
          "from {from}.{fill.source.dotted()}, {fill.evidence.explanation}",
        ])
      }
    }
  }

  for path in converter.dropped {
    rows.push(["dropped", "{from}.{path.dotted()}", explain_drop(model, converter, path)])
  }

  rows
}

fn explain_drop(model: Model, converter: Converter, path: FieldPath) -> Text {
  if not path.is_accessible() { return hidden }
  if converter.marks.drops(path) {
    hinted
  } else {
    "nothing reads this {model.label(path.type_id())}"
  }
}

const hinted = "as a hint asks"
const hidden = "the output package can't reach it"

fn explain(model: Model, converter: Converter, target: FieldPath, gap: Gap) -> Text {
  from = model.types[converter.records.from].name
  match gap {
    :no_match => "no match for this {model.label(target.type_id())}"
    :hidden => hidden
    :skipped => hinted
    :too_close(sources) => "too close to call: {explain_tie(model, converter, target, sources)}"
    :refused(source, refusal) => {
      types = "{model.label(source.type_id())} to {model.label(target.type_id())}"
      "refused {from}.{source.dotted()}, {types}: {refusal.explanation()}"
    }
  }
}

fn explain_tie(
  model: Model,
  converter: Converter,
  target: FieldPath,
  sources: [FieldPath],
) -> Text {
  from = model.types[converter.records.from].name
  choices = sources.map(path => "{from}.{path.dotted()}").join(" or ")
  [source] = sources else return "may be {choices}"

  // With one source, the doubt is over which target it's for, or else only its type matches.
  rival = converter.entries.first_where(entry => {
    entry.outcome is :unfilled(:too_close(others))
      and entry.target.route != target.route
      and others.any(other => other.route == source.route)
  }) else return "may be {choices}, but other fields have its type too"

  "may be {choices}, which suits {model.types[converter.records.to].name}.{rival.target.dotted()} just as well"
}

fn totals(converters: [Converter]) -> Text {
  outcomes = converters.flat_map(converter => converter.entries.map(entry => entry.outcome))
  filled = outcomes.count(outcome => outcome is :filled(_) | :set(_))
  too_close = outcomes.count(outcome => outcome is :unfilled(:too_close(_)))
  refused = outcomes.count(outcome => outcome is :unfilled(:refused(_, _)))
  dropped = converters.sum(converter => converter.dropped.size)
  noun = if converters.size == 1 { "converter" } else { "converters" }
  "{converters.size} {noun}: {filled} filled, {outcomes.size - filled} unfilled "
    + "({too_close} too close to call, {refused} refused), {dropped} dropped\n"
}
