// The reasons to believe that two fields hold the same thing, and how strong each is.
import ./model { Model, TypeId }
import ./paths { FieldPath, Step }
import ./routes { Route }

// A name and a tag rank the same, so when they point at different fields the user has to choose.
// An inferred match is one that the report asks the user to look over.
pub table Evidence     | rank: u8 | is_inferred: Bool | explanation: Str {
  hint                 | 7        | false             | "by a hint"
  name_and_tag         | 6        | false             | "by name and tag"
  similar_name_and_tag | 5        | false             | "by name and tag"
  same_name            | 4        | false             | "by name"
  tag                  | 4        | false             | "by tag"
  similar_name         | 3        | false             | "by name"
  joined_name          | 3        | true              | "by its joined name"
  record_type          | 2        | true              | "by type alone"
  moved                | 1        | true              | "by name or tag, at another depth"
}

spec fn has_key(step: Step, key: Text) -> Bool {
  opaque
  step.key == key or step.wire_keys.has(key)
}

fn by_name_or_tag(target: Step, source: Step) -> Evidence? {
  claim if result is not none {
    any key: Text { has_key(target, key) and has_key(source, key) }
  }

  prove has_key(target, target.key)
  has_tags = not target.field.tags.is_empty() or not source.field.tags.is_empty()
  shares_tag = has_tags and target.wire_keys.any(key => source.wire_keys.has(key))
  is_similar_name = target.key == source.key
  strength(is_similar_name and target.field.name == source.field.name, is_similar_name, shares_tag)
}

table strength(is_same_name: Bool, is_similar_name: Bool, shares_tag: Bool) -> Evidence? {
  true  | _     | true  => :name_and_tag
  true  | _     | false => :same_name
  false | true  | true  => :similar_name_and_tag
  false | true  | false => :similar_name
  false | false | true  => :tag
  false | false | false => none
}

// Only a struct counts. A number or a text says too little about a field's meaning. A struct with
// no name goes by a named list or pointer around it, or else matches only itself. The place that
// it's called after won't do, since which place is found first depends on the order of the fields.
pub fn record_name(model: Model, id: TypeId) -> Text? {
  described = model.types[id]
  if described.shape is :record(_) {
    return if described.spelling.starts_with("struct\{") { "#{id}" } else { described.name }
  }

  inner = try record_name(model, try model.item_of(id))
  if inner.starts_with("#") and not described.name.is_empty() { described.name } else { inner }
}

// For each target group that a `pair` fills and that's taken apart, its source.
pub type HintedGroups = Map<Route, FieldPath>

pub type Comparison = side_by_side | across_groups(HintedGroups)

pub fn compare(model: Model, how: Comparison, target: FieldPath, source: FieldPath) -> Evidence? {
  claim if result is not none { could_match(model, how, target, source) }

  match how {
    :side_by_side => side_by_side(model, target, source)
    :across_groups(hinted) => if is_ruled_out(hinted, target, source) {
      none
    } else {
      across_groups(target, source)
    }
  }
}

// Whether a `pair` fills a group around the target from elsewhere, and the source is in the group
// that has its name or tag. Taking a field from there would mix the two.
fn is_ruled_out(hinted: HintedGroups, target: FieldPath, source: FieldPath) -> Bool {
  around_source = source.steps[source.outer..source.steps.size - 1]
  for at in target.outer..target.steps.size - 1 {
    chosen = hinted.get(target.route[..=at]) else continue
    if not chosen.encloses(source)
        and around_source.any(group => by_name_or_tag(target.steps[at], group) is not none) {
      return true
    }
  }

  false
}

// Compares a field of each of two structs that have been paired.
fn side_by_side(model: Model, target: FieldPath, source: FieldPath) -> Evidence? {
  claim if result is not none { leads_to(model, :side_by_side, target, source) }

  if by_name_or_tag(target.last(), source.last()) is some(found) { return found }
  name = try record_name(model, target.type_id())
  if record_name(model, source.type_id()) == name { :record_type } else { none }
}

// Compares fields that may be nested to different depths. Groups may have been added or removed,
// but not swapped for others, so CEP matches Entrega.CEP and Retirada.CEP doesn't.
fn across_groups(target: FieldPath, source: FieldPath) -> Evidence? {
  claim if result is not none { leads_across(target, source) or leads_across(source, target) }

  in_target = named_groups(target)
  in_source = named_groups(source)
  own = by_name_or_tag(target.last(), source.last())
  is_moved = own is not none and (is_among(in_target, in_source) or is_among(in_source, in_target))
  if is_moved and in_target.size == in_source.size { return own }

  (target_names, source_names) = (joined_names(target), joined_names(source))
  if target_names.any(name => source_names.has(name))
      or in_target.is_empty() and goes_by_any(target.last(), source_names)
      or in_source.is_empty() and goes_by_any(source.last(), target_names) {
    return :joined_name
  }

  if is_moved { :moved } else { none }
}

// An embedded struct's name is left out, since Go promotes its fields.
fn named_groups(path: FieldPath) -> List<Step> {
  path.steps[path.outer..path.steps.size - 1].filter(step => not step.field.is_embedded)
}

// Whether each of `some_groups` has a match in `all_groups`, in the same order.
fn is_among(some_groups: [Step], all_groups: [Step]) -> Bool {
  claim if result {
    every group in some_groups { has_namesake(group, all_groups) }
  }

  var matched = 0
  for group in all_groups {
    invariant every done in some_groups[..matched] { has_namesake(done, all_groups) }

    if some_groups.get(matched) is some(wanted) and by_name_or_tag(wanted, group) is not none {
      matched += 1
    }
  }

  matched == some_groups.size
}

fn goes_by_any(step: Step, names: [Text]) -> Bool {
  claim if result {
    any name in names { has_key(step, name) }
  }

  names.any(name => step.key == name or step.wire_keys.has(name))
}

// Entrega.CEP may be flattened to EntregaCEP or, in Portuguese order, to CEPEntrega.
spec fn is_join_of(steps: [Step], name: [u8]) -> Bool {
  keys = steps.map(step => step.key)
  steps.size > 1 and (name == keys.join("") or name == keys.reversed().join(""))
}

fn joins(steps: [Step]) -> List<Text> {
  claim every name: Text { result.has(name) == is_join_of(steps, name) }

  if steps.size < 2 { return [] }
  keys = steps.map(step => step.key)
  [keys.join(""), keys.reversed().join("")]
}

// The names of embedded structs may be left out.
spec fn is_joined_name(path: FieldPath, name: [u8]) -> Bool {
  is_join_of(path.inner_steps(), name)
    or path.inner_steps().any(step => step.field.is_embedded)
      and path.inner_steps().last() is some(last)
      and is_join_of(named_groups(path) + [last], name)
}

fn joined_names(path: FieldPath) -> List<Text> {
  claim every name: Text { result.has(name) == is_joined_name(path, name) }

  steps = path.inner_steps()
  if not steps.any(step => step.field.is_embedded) { return joins(steps) }
  joins(steps) + joins(named_groups(path) + [path.last()])
}

// What a field is indexed by: a name, and perhaps the name of a group around it.
pub data Clue { name: Text, group: Text? = none }

spec fn is_name_of(path: FieldPath, name: Text) -> Bool {
  path.steps.last() is some(step) and has_key(step, name) or is_joined_name(path, name)
}

pub spec fn is_clue(model: Model, how: Comparison, path: FieldPath, clue: Clue) -> Bool {
  key = clue.group
    else return is_name_of(path, clue.name)
      or how is :side_by_side and record_name(model, paths.type_of(path)) == clue.name
  how is :across_groups(_)
    and path.steps.last() is some(step)
    and has_key(step, clue.name)
    and named_groups(path).any(group => has_key(group, key))
}

spec fn has_namesake(step: Step, others: [Step]) -> Bool {
  any other in others {
    any key: Text { has_key(step, key) and has_key(other, key) }
  }
}

// Whether the other field has a joined name of this one, or has its name and each of its groups.
spec fn leads_across(path: FieldPath, other: FieldPath) -> Bool {
  (any name: Text {
    is_name_of(other, name)
      and (is_joined_name(path, name) or is_name_of(path, name) and named_groups(path).is_empty())
  })
    or path.steps.last() is some(own)
      and other.steps.last() is some(its)
      and (any key: Text { has_key(own, key) and has_key(its, key) })
      and every group in named_groups(path) { has_namesake(group, named_groups(other)) }
}

pub spec fn leads_to(model: Model, how: Comparison, path: FieldPath, other: FieldPath) -> Bool {
  if how is :across_groups(_) { return leads_across(path, other) }
  (any name: Text { is_name_of(path, name) and is_name_of(other, name) })
    or record_name(model, paths.type_of(path)) is some(name)
      and record_name(model, paths.type_of(other)) == name
}

// Two fields have no evidence between them unless this holds, so others needn't be compared.
pub spec fn could_match(
  model: Model,
  how: Comparison,
  target: FieldPath,
  source: FieldPath,
) -> Bool {
  leads_to(model, how, target, source)
    or how is :across_groups(_) and leads_to(model, how, source, target)
}

pub fn clues(model: Model, how: Comparison, path: FieldPath) -> List<Clue> {
  claim every clue: Clue {
    if is_clue(model, how, path, clue) { result.has(clue) }
  }

  var names = keys_of(path.last()) + joined_names(path)
  if how is :across_groups(_) {
    return plain(names) + named_groups(path).flat_map(group => inside(group, path.last()))
  }

  if record_name(model, path.type_id()) is some(name) { names.push(name) }
  plain(names)
}

// Returns lists of clues. Any field that this one leads to has a clue from each, so it's enough to
// follow one. A name such as Value may be in thousands of places, but seldom along with each group.
pub fn leads(model: Model, how: Comparison, path: FieldPath) -> List<List<Clue>> {
  claim not result.is_empty()
  claim every other: FieldPath {
    if leads_to(model, how, path, other) {
      every lead in result { lead.any(clue => is_clue(model, how, other, clue)) }
    }
  }

  groups = named_groups(path)
  if how is :side_by_side or groups.is_empty() { return [clues(model, how, path)] }
  groups.map(group => lead_through(group, path))
}

fn lead_through(group: Step, path: FieldPath) -> List<Clue> {
  claim every name: Text {
    if is_joined_name(path, name) { result.has(Clue { name }) }
  }

  claim every key: Text {
    every name: Text {
      if has_key(group, key) and has_key(path.last(), name) {
        result.has(Clue { name, group: key })
      }
    }
  }

  inside(group, path.last()) + plain(joined_names(path))
}

fn keys_of(step: Step) -> List<Text> {
  claim every key: Text { result.has(key) == has_key(step, key) }

  var keys = copy step.wire_keys
  keys.push_unique(step.key)
  keys
}

fn plain(names: [Text]) -> List<Clue> {
  claim every name in names { result.has(Clue { name }) }

  names.map(name => Clue { name })
}

fn inside(group: Step, field: Step) -> List<Clue> {
  claim every key: Text {
    every name: Text {
      if has_key(group, key) and has_key(field, name) { result.has(Clue { name, group: key }) }
    }
  }

  keys_of(group).flat_map(key => keys_of(field).map(name => Clue { name, group: key }))
}
