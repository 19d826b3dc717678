// The reasons to believe that two fields hold the same thing, and how strong each is. A match is
// decided by these rules alone, and `compare` is where they start.
part evidence_terms

import ./model { Model, TypeId }
import ./paths { FieldPath, Step }
import ./routes { Route }

// A name and a tag rank the same, so when they point at different fields the user has to choose.
// An inferred match is one that the report asks the user to look over.
pub table Evidence     | rank: u8 | is_inferred: Bool | explanation: Str {
  hint                 | 7        | false             | "by a hint"
  name_and_tag         | 6        | false             | "by name and tag"
  similar_name_and_tag | 5        | false             | "by name and tag"
  same_name            | 4        | false             | "by name"
  tag                  | 4        | false             | "by tag"
  similar_name         | 3        | false             | "by name"
  joined_name          | 3        | true              | "by its joined name"
  record_type          | 2        | true              | "by type alone"
  moved                | 1        | true              | "by name or tag, at another depth"
}

fn by_name_or_tag(target: Step, source: Step) -> Evidence? {
  claim if result is not none {
    any key: Text { has_key(target, key) and has_key(source, key) }
  }

  prove has_key(target, target.key)
  has_tags = not target.field.tags.is_empty() or not source.field.tags.is_empty()
  shares_tag = has_tags and target.wire_keys.any(key => source.wire_keys.has(key))
  is_similar_name = target.key == source.key
  strength(is_similar_name and target.field.name == source.field.name, is_similar_name, shares_tag)
}

table strength(is_same_name: Bool, is_similar_name: Bool, shares_tag: Bool) -> Evidence? {
  true  | _     | true  => :name_and_tag
  true  | _     | false => :same_name
  false | true  | true  => :similar_name_and_tag
  false | true  | false => :similar_name
  false | false | true  => :tag
  false | false | false => none
}

// What two fields have to share, to match by type. A struct with no name matches only itself. The
// place that it's called after won't do, since which is found first depends on the fields' order.
pub type RecordKey = named(Text) | unnamed(TypeId)

// Only a struct counts. A number or a text says too little about a field's meaning. A struct with
// no name goes by a named list or pointer around it, if there is one.
pub fn record_key(model: Model, id: TypeId) -> RecordKey? {
  described = model.types[id]
  if described.shape is :record(_) {
    return if described.spelling.starts_with("struct\{") {
      :unnamed(id)
    } else {
      :named(described.name)
    }
  }

  inner = try record_key(model, try model.item_of(id))
  if inner is :unnamed(_) and not described.name.is_empty() {
    :named(described.name)
  } else {
    inner
  }
}

// For each target group that a `pair` fills and that's taken apart, its source.
pub type PinnedSources = Map<Route, FieldPath>

pub type Comparison = side_by_side | across_groups(PinnedSources)

pub fn compare(model: Model, how: Comparison, target: FieldPath, source: FieldPath) -> Evidence? {
  claim if result is not none { could_match(model, how, target, source) }

  match how {
    :side_by_side => side_by_side(model, target, source)
    :across_groups(pinned) => if is_ruled_out(pinned, target, source) {
      none
    } else {
      across_groups(target, source)
    }
  }
}

// Whether a `pair` fills a group around the target from elsewhere, and the source is in the group
// that has its name or tag. Taking a field from there would mix the two.
fn is_ruled_out(pinned: PinnedSources, target: FieldPath, source: FieldPath) -> Bool {
  around_source = source.steps[source.outer..source.steps.size - 1]
  for at in target.outer..target.steps.size - 1 {
    chosen = pinned.get(target.route[..=at]) else continue
    if not chosen.encloses(source)
        and around_source.any(group => by_name_or_tag(target.steps[at], group) is not none) {
      return true
    }
  }

  false
}

// Compares a field of each of two structs that have been paired.
fn side_by_side(model: Model, target: FieldPath, source: FieldPath) -> Evidence? {
  claim if result is not none { brings_up(model, :side_by_side, target, source) }

  if by_name_or_tag(target.last(), source.last()) is some(found) { return found }
  key = try record_key(model, target.type_id())
  if record_key(model, source.type_id()) == key { :record_type } else { none }
}

// Compares fields that may be nested to different depths. Groups may have been added or removed,
// but not swapped for others, so CEP matches Entrega.CEP and Retirada.CEP doesn't.
fn across_groups(target: FieldPath, source: FieldPath) -> Evidence? {
  claim if result is not none {
    brings_up_across(target, source) or brings_up_across(source, target)
  }

  in_target = named_groups(target)
  in_source = named_groups(source)
  own = by_name_or_tag(target.last(), source.last())
  is_moved = own is not none and (is_among(in_target, in_source) or is_among(in_source, in_target))
  if is_moved and in_target.size == in_source.size { return own }

  (target_names, source_names) = (joined_names(target), joined_names(source))
  if target_names.any(name => source_names.has(name))
      or in_target.is_empty() and goes_by_any(target.last(), source_names)
      or in_source.is_empty() and goes_by_any(source.last(), target_names) {
    return :joined_name
  }

  if is_moved { :moved } else { none }
}

// An embedded struct's name is left out, since Go promotes its fields.
pub fn named_groups(path: FieldPath) -> List<Step> {
  path.steps[path.outer..path.steps.size - 1].filter(step => not step.field.is_embedded)
}

// Whether each of `some_groups` has a match in `all_groups`, in the same order.
fn is_among(some_groups: [Step], all_groups: [Step]) -> Bool {
  claim if result {
    every group in some_groups { has_namesake(group, all_groups) }
  }

  var matched = 0
  for group in all_groups {
    invariant every done in some_groups[..matched] { has_namesake(done, all_groups) }

    if some_groups.get(matched) is some(wanted) and by_name_or_tag(wanted, group) is not none {
      matched += 1
    }
  }

  matched == some_groups.size
}

fn goes_by_any(step: Step, names: [Text]) -> Bool {
  claim if result {
    any name in names { has_key(step, name) }
  }

  names.any(name => step.key == name or step.wire_keys.has(name))
}

// Entrega.CEP may be flattened to EntregaCEP or, in Portuguese order, to CEPEntrega.
fn joins(steps: [Step]) -> List<Text> {
  claim every name: Text { result.has(name) == is_join_of(steps, name) }

  if steps.size < 2 { return [] }
  keys = steps.map(step => step.key)
  [keys.join(""), keys.reversed().join("")]
}

// The names of embedded structs may be left out.
pub fn joined_names(path: FieldPath) -> List<Text> {
  claim every name: Text { result.has(name) == is_joined_name(path, name) }

  steps = path.inner_steps()
  if not steps.any(step => step.field.is_embedded) { return joins(steps) }
  joins(steps) + joins(named_groups(path) + [path.last()])
}
