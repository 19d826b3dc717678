// Divides a struct into parts that leave out no field and hold none twice. The lists of filled and
// unfilled fields are made from such parts, and so is the list of dropped ones.
import ./model { Field, Model, TypeId }

// The way to a nested field: its position in each struct on the way.
pub type Route = List<Size>

pub fn fields_of(model: Model, record: TypeId) -> [Field] {
  if model.types.get(record) is some(described) and described.shape is :record(fields) {
    fields
  } else {
    []
  }
}

// If a field of this type is a group of other fields, returns the struct that has them. A slice of
// groups is one too, though it's only taken apart where it fills an optional group.
pub fn group_in(model: Model, id: TypeId) -> TypeId? {
  single_group_in(model, model.listed_in(id) else id)
}

// A group is optional if it's reached by a pointer, and then the generated code has to be able to
// make one.
pub fn single_group_in(model: Model, id: TypeId) -> TypeId? {
  if not fields_of(model, id).is_empty() { return id }
  :pointer(item) = (try model.types.get(id)).shape else return none
  if (try model.types.get(item)).is_nameable and not fields_of(model, item).is_empty() {
    item
  } else {
    none
  }
}

// The struct of the group at `route`. An empty route stands for `top` itself.
pub spec fn group_at(model: Model, top: TypeId, route: [Size]) -> TypeId? {
  last = route.last() else return top
  fields = fields_of(model, try group_at(model, top, route[..route.size - 1]))
  group_in(model, (try fields.get(last)).type_id)
}

pub spec fn field_at(model: Model, top: TypeId, route: [Size]) -> Field? {
  last = try route.last()
  fields_of(model, try group_at(model, top, route[..route.size - 1])).get(last)
}

// Where some names of fields lead, from the group at `start`.
pub spec fn by_names(model: Model, top: TypeId, start: [Size], names: [Text]) -> List<Size>? {
  last = names.last() else return start
  group = try by_names(model, top, start, names[..names.size - 1])
  fields = fields_of(model, try group_at(model, top, group))
  group + [try fields.find_where(field => field.name == last)]
}

pub fn find_group(model: Model, top: TypeId, route: [Size]) -> TypeId? {
  claim result == group_at(model, top, route)

  last = route.last() else return top
  fields = fields_of(model, try find_group(model, top, route[..route.size - 1]))
  group_in(model, (try fields.get(last)).type_id)
}

// Whether `route` leads through groups to a field that isn't one.
pub spec fn is_leaf(model: Model, record: TypeId, route: [Size]) -> Bool {
  if route.size == 0 or route[0] >= fields_of(model, record).size { return false }
  inner = group_in(model, fields_of(model, record)[route[0]].type_id) else return route.size == 1
  is_leaf(model, inner, route[1..])
}

// Whether `route` leads through groups to a field, which may be a group too.
pub spec fn is_field(model: Model, record: TypeId, route: [Size]) -> Bool {
  if route.size == 0 or route[0] >= fields_of(model, record).size { return false }
  route.size == 1
    or group_in(model, fields_of(model, record)[route[0]].type_id) is some(inner)
      and is_field(model, inner, route[1..])
}

// Whether the field at `inner` is the one at `outer`, or is nested in it.
pub spec fn holds(outer: [Size], inner: [Size]) -> Bool {
  outer.size <= inner.size and every i in 0..outer.size { outer[i] == inner[i] }
}

pub spec fn is_inside(inner: [Size], group: [Size]) -> Bool {
  group.size < inner.size and holds(group, inner)
}

pub spec fn leaves_nothing_out(model: Model, record: TypeId, parts: [Route]) -> Bool {
  every leaf: [Size] {
    if is_leaf(model, record, leaf) {
      any part in parts { holds(part, leaf) }
    }
  }
}

pub spec fn holds_nothing_twice(parts: [Route]) -> Bool {
  every i in 0..parts.size {
    every j in 0..parts.size { i == j or not holds(parts[i], parts[j]) }
  }
}

// Whether none of `routes` is a group around `route`.
pub spec fn is_outermost(route: [Size], routes: [Route]) -> Bool {
  every size in 1..route.size { not routes.has(route[..size]) }
}

// Whether the groups on the way from `above` down `route` are divided, and its own field isn't.
spec fn is_reached(above: [Size], route: [Size], divided: Set<Route>) -> Bool {
  not divided.has(above + route)
    and every size in 1..route.size { divided.has(above + route[..size]) }
}

// Returns the struct's fields in order. A group is replaced by its own fields if one of `wanted`
// lies inside it, unless the whole group is wanted too.
pub fn divide(model: Model, record: TypeId, wanted: [Route]) -> List<Route> {
  claim leaves_nothing_out(model, record, result)
  claim holds_nothing_twice(result)
  claim every route in wanted {
    if is_field(model, record, route) and is_outermost(route, wanted) { result.has(route) }
  }

  var divided = Set<Route>()
  for at, route in wanted {
    invariant every done in wanted[..at] {
      every size in 1..done.size { divided.has(done[..size]) }
    }

    for size in 1..route.size {
      invariant every done in wanted[..at] {
        every shorter in 1..done.size { divided.has(done[..shorter]) }
      }

      divided.add(copy route[..size])
    }
  }

  for at, route in wanted {
    invariant every done in wanted[..at] { not divided.has(done) }
    invariant every each in wanted {
      every size in 1..each.size { divided.has(each[..size]) or wanted.has(each[..size]) }
    }

    _ = divided.swap_remove(route)
  }

  divide_below(model, record, [], divided)
}

// The parts that it returns start at `record`, which is the group at `above`.
fn divide_below(model: Model, record: TypeId, above: Route, divided: Set<Route>) -> List<Route> {
  claim leaves_nothing_out(model, record, result)
  claim holds_nothing_twice(result)
  claim every wanted: [Size] {
    if is_field(model, record, wanted) and is_reached(above, wanted, divided) { result.has(wanted) }
  }

  var parts = List<Route>()
  for at, field in fields_of(model, record) {
    invariant every part in parts { part.size > 0 and part[0] < at }
    invariant every leaf: [Size] {
      if is_leaf(model, record, leaf) and leaf[0] < at {
        any part in parts { holds(part, leaf) }
      }
    }

    invariant every wanted: [Size] {
      if is_field(model, record, wanted) and is_reached(above, wanted, divided) and wanted[0] < at {
        parts.has(wanted)
      }
    }

    route = copy above + [at]
    if divided.has(route) and group_in(model, field.type_id) is some(inner) {
      below = divide_below(model, inner, route, divided)
      prove every wanted: [Size] {
        if is_field(model, record, wanted)
            and is_reached(above, wanted, divided)
            and wanted[0] == at {
          below.has(wanted[1..]) and wanted == [at] + wanted[1..]
        }
      } by {
        is_reached_below(above, wanted, divided)
      }

      parts.append(below.map(rest => [at] + rest))
    } else {
      parts.push([at])
    }
  }

  parts
}

proof fn is_reached_below(above: [Size], route: [Size], divided: Set<Route>) {
  require route.size > 0, is_reached(above, route, divided)
  claim divided.has(above + [route[0]]) == (route.size > 1)
  claim is_reached(above + [route[0]], route[1..], divided)
}
