// What a mark says of its hint, as claims put it. None of this is built.
part of marks

// Whether a `skip`, `set`, `pair` or `drop` names a field that this converter has set aside.
pub spec fn Marks.is_marked(self, model: Model, hint: Hint) -> Bool {
  match hint.advice {
    :skip(name) => @targets.any(mark => names(model, @records.to, name, mark.path.route))
    :set(name, _) => @targets.any(mark => names(model, @records.to, name, mark.path.route))
      or @valued.any(mark => names(model, @records.to, name, mark.path.route))
    :pair(pair) => @targets.any(mark => names(model, @records.to, pair.target, mark.path.route))
      and any source: [Size] { names(model, @records.from, pair.source, source) }
    :drop(name) => @dropped.any(mark => names(model, @records.from, name, mark.path.route))
    :absent(_, _) | :use_function(_) | :fallback(_, _) | :recode(_) => false
  }
}

// Whether each line that counts as used has a hint that has marked a field.
pub spec fn Marks.counts_fairly(self, model: Model, hints: [Hint]) -> Bool {
  every line in @lines_used {
    any hint in hints { hint.line == line and @is_marked(model, hint) }
  }
}

// Whether a `pair` hint names both of these fields.
pub spec fn asks_for(
  model: Model,
  hints: [Hint],
  records: RecordPair,
  target: [Size],
  source: [Size],
) -> Bool {
  opaque
  any hint in hints {
    hint.advice is :pair(pair)
      and names(model, records.to, pair.target, target)
      and names(model, records.from, pair.source, source)
  }
}

// Whether a `set` hint names this field and this value.
pub spec fn is_set_to(
  model: Model,
  hints: [Hint],
  top: TypeId,
  target: [Size],
  value: Constant,
) -> Bool {
  opaque
  any hint in hints {
    hint.advice is :set(name, literal)
      and names(model, top, name, target)
      and values.stands_for(literal, model.to_constants, value)
  }
}
