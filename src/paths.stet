// A field along with the groups that it's nested in, and the forms in which its names are compared.
import text_search
import ./model { Field, Model, TypeId }
import ./routes { Route }

pub data Step {
  field: Field,
  key: Text,
  wire_keys: List<Text>,  // the keys of its tags, or else of its name, which encoders fall back on
}

// A path with no steps stands for the struct itself. If the field only competes with others of one
// group, its first `outer` steps lead to that group.
pub data FieldPath { route: Route = [], steps: List<Step> = [], outer: Size = 0 }
  where route.size == steps.size and outer <= steps.size

// Drops what spellings of one name differ in, so that Endereço, endereco and ENDE_RECO are alike.
pub fn name_key(name: Str) -> Text {
  text_search.fold(name).replace("_", "").replace("-", "").replace(">", "")
}

fn Step.new(field: Field) -> Step {
  key = name_key(field.name)
  wire_keys: List<Text> = if field.tags.is_empty() {
    [key]
  } else {
    field.tags.map(tag => name_key(tag))
  }

  Step { field, key, wire_keys }
}

// Whether a path ends in the field that its route leads to from `top`.
pub spec fn is_real(model: Model, top: TypeId, path: FieldPath) -> Bool {
  path.steps.last()?.field == routes.field_at(model, top, path.route)
}

pub fn FieldPath.at(model: Model, record: TypeId, route: Route) -> FieldPath {
  claim result.route == route and is_real(model, record, result)

  var steps = List<Step>(), group: TypeId? = record
  for size, at in route {
    invariant steps.size == size and group == routes.group_at(model, record, route[..size])

    field = routes.fields_of(model, group else panic("a route only leads through groups"))[at]
    steps.push(Step(field))
    group = routes.group_in(model, field.type_id)
  }

  FieldPath { route, steps }
}

// The struct at this path, if there's a group here. `top` is the struct that the path starts from.
pub fn FieldPath.group(self, model: Model, top: TypeId) -> TypeId? {
  if @steps.is_empty() { top } else { routes.group_in(model, @type_id()) }
}

// Whether the field is or points to a slice.
pub fn FieldPath.is_list(self, model: Model) -> Bool {
  @steps.last() is some(step) and model.listed_in(step.field.type_id) is not none
}

// The same field, to be compared as if `group` were the whole struct.
pub fn FieldPath.within(self, group: FieldPath) -> FieldPath {
  FieldPath { ..self, outer: group.steps.size }
}

pub fn FieldPath.inner_steps(self) -> [Step] { @steps[@outer..] }

// Whether the group here is nested in another of the same type, leaving out the `skipped`
// outermost.
pub fn FieldPath.is_recursive(self, model: Model, top: TypeId, skipped: Size = 0) -> Bool {
  own = @group(model, top) else return false
  groups = [top] + @steps.filter_map(step => routes.group_in(model, step.field.type_id))
  groups[skipped..].count(group => group == own) > 1
}

pub fn FieldPath.children(self, model: Model, top: TypeId) -> List<FieldPath> {
  fields = routes.fields_of(model, @group(model, top) else return [])
  List.filled_by(fields.size, at => @child(at, fields[at]))
}

pub fn FieldPath.child(self, at: Size, field: Field) -> FieldPath {
  FieldPath { route: copy @route + [at], steps: copy @steps + [Step(field)], outer: @outer }
}

pub fn FieldPath.last(self) -> read Step { @steps[@steps.size - 1] }
pub fn FieldPath.type_id(self) -> TypeId { @last().field.type_id }
pub fn FieldPath.is_accessible(self) -> Bool { @steps.all(step => step.field.is_accessible) }

// What `type_id` returns, for claims that need a value even if the path has no steps.
pub spec fn type_of(path: FieldPath) -> TypeId { path.steps.last()?.field.type_id else 0 }

pub spec fn dotted_names(steps: [Step]) -> [u8] {
  opaque
  steps.map(step => step.field.name).join(".")
}

pub fn FieldPath.dotted(self) -> Text {
  claim result == dotted_names(@steps)

  @steps.map(step => step.field.name).join(".")
}

// Whether `inner` is nested in this field.
pub fn FieldPath.encloses(self, inner: FieldPath) -> Bool {
  claim result == routes.is_inside(inner.route, @route)

  inner.route.size > @route.size and inner.route.first_items(@route.size) == @route
}

// Whether the first `size` steps of a path lead to a group around it that's in a pointer or a
// slice.
pub spec fn is_optional_group(model: Model, path: FieldPath, size: Int) -> Bool {
  0 < size < path.steps.size
    and model.types.get(path.steps[size - 1].field.type_id) is some(described)
    and described.shape is :pointer(_) | :slice(_)
}

pub spec fn leads_to(group: FieldPath, path: FieldPath) -> Bool {
  group.steps.size <= path.steps.size
    and group.route == path.route[..group.steps.size]
    and group.steps == path.steps[..group.steps.size]
}

// The groups around this field that are in a pointer or a slice, outermost first.
pub fn FieldPath.optional_groups(self, model: Model) -> List<FieldPath> {
  claim every group in result {
    leads_to(group, self) and is_optional_group(model, self, group.steps.size)
  }

  claim every size in 1..@steps.size {
    if is_optional_group(model, self, size) { result.any(group => group.steps.size == size) }
  }

  claim every i in 0..result.size {
    every j in 0..i { result[j].steps.size < result[i].steps.size }
  }

  var groups = List<FieldPath>()
  for size in 1..@steps.size {
    if model.shape(@steps[size - 1].field.type_id) is :pointer(_) | :slice(_) {
      groups.push(FieldPath { route: copy @route[..size], steps: copy @steps[..size] })
    }
  }

  groups
}

expect name_key("Endereço_Fiscal") == name_key("enderecoFISCAL")
