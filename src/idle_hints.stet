// Stops the run for a hint that does nothing. It's probably misspelled, or left over from an
// earlier revision.
import ./hints { Hint, HintError, Recode }
import ./marks { Marks }
import ./model { Model, RecordPair }
import ./plan { Converter }
import ./routes
import ./screens { Screens }

pub fn check(
  model: Model,
  hints: [Hint],
  converters: [Converter],
  screened: Screens,
  zeroed: Set<RecordPair>,
) {
  claim if succeeds {
    every hint in hints { is_used(hint.line, converters, screened) }
  }

  used = lines_used(converters, screened)
  if hints.first_where(hint => not used.has(hint.line)) is some(hint) {
    reasons = converters.filter_map(converter => why_unused(model, converter.marks, hint))
    fail HintError {
      line: hint.line,
      message: reasons.first() else "this hint doesn't apply to anything that's converted",
    }
  }

  // A `default` that has a match is still idle if its source is always there.
  for hint in hints {
    :fallback(name, _) = hint.advice else continue
    if not converters.any(converter => needs_default(converter, hint, zeroed)) {
      fail HintError {
        line: hint.line,
        message: "{name.dotted()} has no match whose source could be missing",
      }
    }
  }
}

pub spec fn is_used(line: Int, converters: [Converter], screened: Screens) -> Bool {
  screened.required_by.has(line) or any converter in converters {
    converter.marks.lines_used.has(line) or converter.guide.lines_used.has(line)
  }
}

fn lines_used(converters: [Converter], screened: Screens) -> Set<Int> {
  claim every line in result { is_used(line, converters, screened) }

  var lines = Set.of(screened.required_by.keys())
  for converter in converters {
    lines.add_all(converter.marks.lines_used)
    lines.add_all(converter.guide.lines_used)
  }

  lines
}

// Every source of a struct that's zeroed could be missing.
fn needs_default(converter: Converter, hint: Hint, zeroed: Set<RecordPair>) -> Bool {
  converter.guide.default_needs.get(hint.line) is some(could_be_missing)
    and (could_be_missing or zeroed.has(converter.records))
}

// Says why a hint does nothing in one converter, if its function or field was at least found.
fn why_unused(model: Model, marks: Marks, hint: Hint) -> Text? {
  match hint.advice {
    :use_function(name) => {
      function = marks.context.used[hint.line]
      types = "{model.label(function.from)} to {model.label(function.to)}"
      is_for_groups = routes.single_group_in(model, function.from) is not none
      "{name} converts {types}, which suits no pair of matched fields"
        + if is_for_groups { " (groups that a hint takes apart don't count)" } else { "" }
    }
    :absent(name, _) => {
      nil = try marks.nils.first_where(each => each.mark.line == hint.line)
      (field, type_id) = (name.dotted(), nil.mark.path.type_id())
      if model.holds_pointer(type_id) {
        "{field} has no match, and nor has any field inside it"
      } else {
        "{field} has type {model.label(type_id)}, which isn't a pointer or a list of pointers"
      }
    }
    :fallback(name, _) | :recode(Recode { target: name, .. }) => {
      if not marks.valued.any(mark => mark.line == hint.line) { return none }
      "{name.dotted()} has no match"
    }
    :pair(_) | :skip(_) | :drop(_) | :set(_, _) => none
  }
}
