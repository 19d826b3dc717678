// What a hint names and when it applies, as claims say it. None of this is built.
part of guide

spec fn can_be_nil(model: Model, top: TypeId, route: [Size]) -> Bool {
  routes.field_at(model, top, route) is some(field)
    and any depth: Size { has_pointer_at(model, field.type_id, depth) }
}

// Whether each absence comes from a hint that names its field, and no `require` or `zero` was
// missed in a group that has a match inside it.
pub spec fn Guide.knows_absences(self, model: Model, hints: [Hint], decisions: [Decision]) -> Bool {
  opaque
  @has_only_hinted_absences(model, hints) and every group: [Size] {
    if encloses_match(decisions, group) {
      every hint in hints { is_entered(model, @records.from, @absences, group, hint) }
    }
  }
}

// Whether the first `size` steps of a source lead to a group that could be missing, with no hint to
// say what that means. A list could always be empty.
pub spec fn Guide.could_lack(self, model: Model, source: FieldPath, size: Size) -> Bool {
  paths.is_optional_group(model, source, size)
    and (@absence(source.route[..size]) == :must_be_kept
      or model.listed_in(source.steps[size - 1].field.type_id) is not none)
}

spec fn encloses_match(decisions: [Decision], group: [Size]) -> Bool {
  opaque
  any decision in decisions {
    any source: FieldPath {
      rounds.offers(decision.choice, source) and routes.is_inside(source.route, group)
    }
  }
}

spec fn Guide.has_only_hinted_absences(self, model: Model, hints: [Hint]) -> Bool {
  every route, nil in @absences {
    nil.mark.path.route == route and any hint in hints {
      hint.advice is :absent(name, given)
        and given == nil.absence
        and names(model, @records.from, name, route)
    }
  }
}

// Whether a `require` or a `zero` about the group at `group` has an absence, if it names a pointer.
spec fn is_entered(
  model: Model,
  top: TypeId,
  absences: Map<Route, NilMark>,
  group: [Size],
  hint: Hint,
) -> Bool {
  if hint.advice is :absent(name, _)
      and is_about(model, top, name, group)
      and routes.by_names(model, top, group, name.path) is some(route)
      and can_be_nil(model, top, route) {
    absences.has(route)
  } else {
    true
  }
}

// Whether a `require` or a `zero` names a pointer that has a match or has one inside it, a
// `require` names one inside a match, or a `use` names a function that suits a match.
spec fn bears_on(model: Model, top: TypeId, hint: Hint, decisions: [Decision]) -> Bool {
  opaque
  any decision in decisions {
    any source: FieldPath {
      rounds.offers(decision.choice, source) and match hint.advice {
        :absent(name, absence) => any route: [Size] {
          names(model, top, name, route)
            and (routes.holds(route, source.route)
              or absence == :is_error and routes.is_inside(route, source.route))
            and routes.field_at(model, top, route) is some(field)
            and has_pointer(model, field.type_id)
        }
        :use_function(name) => any function in model.functions {
          function.name == name
            and can_serve(model, function, paths.type_of(source), paths.type_of(decision.target))
        }
        :pair(_) | :skip(_) | :drop(_) | :set(_, _) | :fallback(_, _) | :recode(_) => false
      }
    }
  }
}

// Whether a `default` or a `recode` names a field that has a match, or that another hint has
// decided.
spec fn names_decided(model: Model, top: TypeId, hint: Hint, decisions: [Decision]) -> Bool {
  opaque
  hint.advice is :fallback(name, _) | :recode(Recode { target: name, .. })
    and any decision in decisions { names(model, top, name, decision.target.route) }
}

pub spec fn Guide.applies(self, model: Model, hint: Hint, decisions: [Decision]) -> Bool {
  bears_on(model, @records.from, hint, decisions)
    or names_decided(model, @records.to, hint, decisions)
}

// Whether each line that counts as used has a hint that applies.
pub spec fn Guide.counts_fairly(self, model: Model, hints: [Hint], decisions: [Decision]) -> Bool {
  every line in @lines_used {
    any hint in hints { hint.line == line and @applies(model, hint, decisions) }
  }
}

// Whether a `default` hint names this field and this value.
pub spec fn is_default_of(
  model: Model,
  hints: [Hint],
  top: TypeId,
  target: [Size],
  value: Constant,
) -> Bool {
  opaque
  any hint in hints {
    hint.advice is :fallback(name, literal)
      and names(model, top, name, target)
      and values.stands_for(literal, model.to_constants, value)
  }
}

// Whether a `recode` hint names this field, lists just these rows, and keeps the rest just if
// `keeps`.
pub spec fn is_table_of(
  model: Model,
  hints: [Hint],
  top: TypeId,
  target: [Size],
  rows: [Row],
  keeps: Bool,
) -> Bool {
  opaque
  any hint in hints {
    hint.advice is :recode(recode)
      and names(model, top, recode.target, target)
      and recode.keeps_unlisted == keeps
      and hint_values.lists_rows(model, recode, rows)
  }
}

pub spec fn Guide.has_only_hinted_values(self, model: Model, hints: [Hint]) -> Bool {
  (every target, value in @defaults { is_default_of(model, hints, @records.to, target, value) })
    and every target, given in @tables {
      is_table_of(model, hints, @records.to, target, given.rows, given.keeps_unlisted)
    }
}
