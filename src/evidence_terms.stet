// What any two fields with some evidence between them have in common, as claims say it. This
// decides no match: it's what lets index.stet leave the other pairs uncompared. None of it is
// built.
part of evidence

pub spec fn has_key(step: Step, key: Text) -> Bool {
  opaque
  step.key == key or step.wire_keys.has(key)
}

spec fn is_join_of(steps: [Step], name: [u8]) -> Bool {
  keys = steps.map(step => step.key)
  steps.size > 1 and (name == keys.join("") or name == keys.reversed().join(""))
}

pub spec fn is_joined_name(path: FieldPath, name: [u8]) -> Bool {
  is_join_of(path.inner_steps(), name)
    or path.inner_steps().any(step => step.field.is_embedded)
      and path.inner_steps().last() is some(last)
      and is_join_of(named_groups(path) + [last], name)
}

pub spec fn is_name_of(path: FieldPath, name: Text) -> Bool {
  path.steps.last() is some(step) and has_key(step, name) or is_joined_name(path, name)
}

spec fn has_namesake(step: Step, others: [Step]) -> Bool {
  any other in others {
    any key: Text { has_key(step, key) and has_key(other, key) }
  }
}

// Whether the other field has a joined name of this one, or has its name and each of its groups.
spec fn brings_up_across(path: FieldPath, other: FieldPath) -> Bool {
  (any name: Text {
    is_name_of(other, name)
      and (is_joined_name(path, name) or is_name_of(path, name) and named_groups(path).is_empty())
  })
    or path.steps.last() is some(own)
      and other.steps.last() is some(its)
      and (any key: Text { has_key(own, key) and has_key(its, key) })
      and every group in named_groups(path) { has_namesake(group, named_groups(other)) }
}

// Whether a search that starts from `path` has to find `other`.
pub spec fn brings_up(model: Model, how: Comparison, path: FieldPath, other: FieldPath) -> Bool {
  if how is :across_groups(_) { return brings_up_across(path, other) }
  (any name: Text { is_name_of(path, name) and is_name_of(other, name) })
    or record_key(model, paths.type_of(path)) is some(key)
      and record_key(model, paths.type_of(other)) == key
}

// Two fields have no evidence between them unless this holds, so others needn't be compared.
pub spec fn could_match(
  model: Model,
  how: Comparison,
  target: FieldPath,
  source: FieldPath,
) -> Bool {
  brings_up(model, how, target, source)
    or how is :across_groups(_) and brings_up(model, how, source, target)
}
