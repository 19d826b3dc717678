// The hints that give values, checked against the fields that they name.
part of guide

// Whether a `default` or a `recode` needs this group taken apart. Those have no say in which fields
// are paired.
pub fn Guide.gives_value_inside(self, group: FieldPath) -> Bool {
  @value_marks.any(mark => group.encloses(mark.path))
}

// Whether a hint on an outer struct needs a match for the field that a `set` names.
pub fn Guide.overrules_set(self, mark: Mark) -> Bool {
  @value_marks.any(other => other.path.route == mark.path.route and other.depth < mark.depth)
}

// Whether a hint on an outer struct pairs, skips or sets this field.
fn Guide.has_outer_hint(self, mark: Mark) -> Bool {
  @targets.any(other => other.path.route == mark.path.route and other.depth < mark.depth)
}

// This goes from the outermost group in, so the first hint about a field is the most specific.
fn Guide.enter_values(edit self, model: Model, hints: [Hint], decisions: [Decision]) {
  proved require @counts_fairly(model, hints, decisions)
  claim if succeeds { @counts_fairly(model, hints, decisions) }
  claim if succeeds { @has_only_hinted_values(model, hints) }

  @defaults = Map()
  @tables = Map()
  choices = Map.of(decisions, decision => (decision.target.route, decision.choice))
  for group in groups_around(choices.keys()) {
    invariant @counts_fairly(model, hints, decisions) and @has_only_hinted_values(model, hints)

    for hint in hints {
      invariant @counts_fairly(model, hints, decisions) and @has_only_hinted_values(model, hints)

      if hint.advice is not :fallback(_, _) | :recode(_) { continue }
      name = hint.advice.target() else panic("both name a target")
      if not names_group(model, @records.to, group, name) { continue }
      mark = follow(model, @records.to, group, name, hint.line)
      choice = choices.get(mark.path.route) else continue
      if choice is :skipped | :set(_) and not @has_outer_hint(mark) { continue }
      prove names(model, @records.to, name, mark.path.route)
      prove names_decided(model, @records.to, hint, decisions)
      if hint.advice is :fallback(_, literal) { @enter_default(model, literal, mark, choice) }
      if hint.advice is :recode(recode) { @enter_recode(model, recode, mark, choice) }
      @lines_used.add(hint.line)
    }
  }
}

fn Guide.enter_default(edit self, model: Model, literal: Literal, mark: Mark, choice: Choice) {
  _ = @defaults.get_or_insert(mark.path.route, new_value(model, mark, literal))
  for source in choice.sources() {
    edit is_needed = @default_needs.get_or_insert(mark.line, false)
    is_needed = is_needed or could_be_missing(model, source)
  }
}

fn could_be_missing(model: Model, source: FieldPath) -> Bool {
  conversions.can_be_absent(model.shape(source.type_id()))
    or not source.optional_groups(model).is_empty()
}

fn Guide.enter_recode(edit self, model: Model, recode: Recode, mark: Mark, choice: Choice) {
  check_replacements(model, recode, mark)
  route = mark.path.route
  if @tables.has(route) or @vias.has(route) and @has_outer_hint(mark) { return }

  // In a tie, it's enough that the user has a choice that would work.
  sources = choice.sources()
  for at, source in sources {
    @tables[route] = table_for(model, recode, mark, source) catch HintError(e) {
      if at + 1 < sources.size { continue }
      fail e
    }

    return
  }
}

// Finds the mistakes that don't depend on the source.
fn check_replacements(model: Model, recode: Recode, mark: Mark) {
  var listed = Map<Scalar, Text>()
  for each in recode.replacements {
    _ = new_value(model, mark, each.to)
    written = each.from.written
    value = each.from.scalar else (model.from_constants.get(written) else continue).value
    if listed.get(value) is some(first) {
      fail HintError { line: mark.line, message: "{written} is already listed, as {first}" }
    }

    listed[value] = written
  }
}

fn table_for(model: Model, recode: Recode, mark: Mark, source: FieldPath) -> Table {
  claim if succeeds {
    lists_rows(model, recode, result.rows) and result.keeps_unlisted == recode.keeps_unlisted
  }

  from = scalar_type(model, source, mark.line)
  to = scalar_type(model, mark.path, mark.line)
  rows = recode.replacements.map(each => Row {
    from: value_of(model, model.from_constants, each.from, from, mark.line),
    to: new_value(model, mark, each.to),
  })

  if recode.keeps_unlisted {
    _ = conversions.find(model, from, to, Rules {}) catch refusal {
      fail HintError {
        line: mark.line,
        message: "else keep can't carry {model.label(from)} over to {model.label(to)}: "
          + refusal.explanation,
      }
    }
  }

  Table { rows, keeps_unlisted: recode.keeps_unlisted }
}

// The value that a hint gives the target at `mark`.
fn new_value(model: Model, mark: Mark, literal: Literal) -> Constant {
  claim if succeeds { values.stands_for(literal, model.to_constants, result) }
  claim if succeeds {
    values.scalar_in(model, mark.path.type_id()) is some(id)
      and values.holds(model.shape(id), result.value)
  }

  id = scalar_type(model, mark.path, mark.line)
  if id != mark.path.type_id() and not model.types[id].is_nameable {
    fail HintError { line: mark.line, message: "the output package can't name {model.label(id)}" }
  }

  value_of(model, model.to_constants, literal, id, mark.line)
}

fn value_of(
  model: Model,
  constants: Map<Text, Constant>,
  literal: Literal,
  id: TypeId,
  line: Int,
) -> Constant {
  values.resolve(model, constants, literal, id) catch ValueError(e) {
    fail HintError { line, message: e.message }
  }
}

fn scalar_type(model: Model, path: FieldPath, line: Int) -> TypeId {
  values.scalar_in(model, path.type_id()) else fail HintError {
    line,
    message: "{path.dotted()} has type {model.label(path.type_id())}, "
      + "which isn't a string, a number, a bool or a pointer to one",
  }
}
