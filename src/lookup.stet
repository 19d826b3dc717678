// Finds the field that a name in a hint stands for. A name starts with a struct's, and is looked up
// from any group that has that struct, inside the struct `top` that's being converted.
import ./hints { FieldName, HintError }
import ./model { Model, TypeId }
import ./paths { FieldPath }
import ./routes { Route }

// A field that a hint names. `depth` is that of the group whose struct the name starts with.
pub data Mark { line: Int, depth: Size, path: FieldPath }

// Whether a hint's name starts with the struct of the group at `group`.
pub spec fn is_about(model: Model, top: TypeId, name: FieldName, group: [Size]) -> Bool {
  routes.group_at(model, top, group) is some(record)
    and model.types.get(record) is some(described)
    and described.name == name.record
}

// Whether a name in a hint stands for the field at `route`.
pub spec fn names(model: Model, top: TypeId, name: FieldName, route: [Size]) -> Bool {
  opaque
  any group: [Size] {
    is_about(model, top, name, group) and routes.by_names(model, top, group, name.path) == route
  }
}

pub fn names_group(model: Model, top: TypeId, at: [Size], name: FieldName) -> Bool {
  claim result == is_about(model, top, name, at)

  routes.find_group(model, top, at) is some(record) and model.types[record].name == name.record
}

// Returns none if the hint isn't about the group at `at`.
pub fn find_mark(model: Model, top: TypeId, at: FieldPath, name: FieldName, line: Int) -> Mark? {
  if not names_group(model, top, at.route, name) { return none }
  follow(model, top, at.route, name, line)
}

// The field that a name stands for in this struct, if it has one that the output package can reach.
pub fn field_named(model: Model, record: TypeId, name: FieldName) -> FieldPath? {
  claim if result is some(path) {
    names(model, record, name, path.route) and paths.is_real(model, record, path)
  }

  mark = find_mark(model, record, FieldPath {}, name, line: 0) catch _ { return none }
  mark?.path
}

// Finds the mark for a hint that's about to be acted on. A path that leads back into a struct that
// it's in would take apart every level in turn, so it only does that to the first.
pub fn resolve(model: Model, top: TypeId, at: FieldPath, name: FieldName, line: Int) -> Mark? {
  claim if succeeds and result is some(mark) {
    mark.line == line and names(model, top, name, mark.path.route)
  }

  mark = try find_mark(model, top, at, name, line)
  if at.is_recursive(model, top) {
    for size in at.route.size + 1..mark.path.route.size {
      if FieldPath.at(model, top, copy mark.path.route[..size]).is_recursive(model, top) {
        return none
      }
    }
  }

  mark
}

pub fn follow(model: Model, top: TypeId, at: Route, name: FieldName, line: Int) -> Mark {
  claim if succeeds {
    result.line == line
      and paths.is_real(model, top, result.path)
      and routes.by_names(model, top, at, name.path) == result.path.route
  }

  var path = FieldPath.at(model, top, at), written = copy name.record
  for done, part in name.path {
    invariant routes.by_names(model, top, at, name.path[..done]) == path.route

    enters_list = done > 0 and path.is_list(model)
    group = (if enters_list { none } else { routes.find_group(model, top, path.route) })
      else fail HintError { line, message: "{written} isn't a struct or a pointer to one" }
    fields = routes.fields_of(model, group)
    position = fields.find_where(field => field.name == part)
      else fail HintError { line, message: "{written} has no field {part}" }
    written.add(".{part}")
    path = path.child(position, fields[position])
    if not path.is_accessible() {
      fail HintError { line, message: "the output package can't reach {written}" }
    }
  }

  Mark { line, depth: at.size, path }
}

// Returns false if a hint on an outer struct, which is more specific, has decided this field. One
// on an inner struct only comes first if a `pair` reached into its group, and it can't be undone.
pub fn is_first(mark: Mark, on_same_field: read Mark?) -> Bool {
  earlier = on_same_field else return true
  if earlier.depth < mark.depth { return false }
  fail HintError {
    line: mark.line,
    message: "line {earlier.line} also decides {mark.path.dotted()}",
  }
}
