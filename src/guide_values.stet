// Finds the default and the table of each field that has a match.
part of guide

// This goes from the outermost group in, so the first hint about a field is the most specific.
fn Guide.enter_values(edit self, model: Model, hints: [Hint], paired: Pairing) {
  proved require @counts_fairly(model, hints, paired.decisions)
  proved require @has_only_hinted_values(model, hints)
  claim if succeeds { @counts_fairly(model, hints, paired.decisions) }
  claim if succeeds { @has_only_hinted_values(model, hints) }

  choices = Map.of(paired.decisions, decision => (decision.target.route, decision.choice))
  for group in groups_around(choices.keys()) {
    invariant @counts_fairly(model, hints, paired.decisions)
      and @has_only_hinted_values(model, hints)

    for hint in hints {
      invariant @counts_fairly(model, hints, paired.decisions)
        and @has_only_hinted_values(model, hints)

      if hint.advice is not :fallback(_, _) | :recode(_) { continue }
      name = hint.advice.target() else panic("both name a target")
      if not names_group(model, @records.to, group, name) { continue }
      mark = follow(model, @records.to, group, name, hint.line)
      choice = choices.get(mark.path.route) else continue
      if choice is :skipped | :set(_) and not paired.marks.has_outer_hint(mark) { continue }
      prove names(model, @records.to, name, mark.path.route)
      prove names_decided(model, @records.to, hint, paired.decisions)
      if hint.advice is :fallback(_, literal) { @enter_default(model, literal, mark, choice) }
      if hint.advice is :recode(recode) { @enter_recode(model, paired.marks, recode, mark, choice) }
      @lines_used.add(hint.line)
    }
  }
}

fn Guide.enter_default(edit self, model: Model, literal: Literal, mark: Mark, choice: Choice) {
  _ = @defaults.get_or_insert(mark.path.route, hint_values.for_target(model, mark, literal))
  for source in choice.sources() {
    edit is_needed = @default_needs.get_or_insert(mark.line, false)
    is_needed = is_needed or could_be_missing(model, source)
  }
}

fn could_be_missing(model: Model, source: FieldPath) -> Bool {
  conversions.can_be_absent(model.shape(source.type_id()))
    or not source.optional_groups(model).is_empty()
}

fn Guide.enter_recode(
  edit self,
  model: Model,
  marks: Marks,
  recode: Recode,
  mark: Mark,
  choice: Choice,
) {
  hint_values.check_replacements(model, recode, mark)
  route = mark.path.route
  if @tables.has(route) or @vias.has(route) and marks.has_outer_hint(mark) { return }

  // In a tie, it's enough that the user has a choice that would work.
  sources = choice.sources()
  for at, source in sources {
    @tables[route] = hint_values.table_for(model, recode, mark, source) catch HintError(e) {
      if at + 1 < sources.size { continue }
      fail e
    }

    return
  }
}
