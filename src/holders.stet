// Answers what a type holds, and what holds it.
part holders_terms

import graph
import ./model { Depth, Model, TypeId }
import ./routes

// There are two answers. Both count what a type points to or lists, and neither looks into a map or
// an interface. They differ over the fields that the output package can't reach.
pub type View =
  // Leaves them out. This is for hints, since no code could be written to obey a hint there.
  | parts
  // Counts them, along with what an opaque struct holds. This is for renumbered codes, since
  // assigning a struct copies all of its fields, and a code changes its meaning in any of them.
  | contents

fn types_inside(model: Model, view: View, id: TypeId) -> List<TypeId> {
  claim every inner: TypeId { result.has(inner) == has_inside(model, view, id, inner) }

  if model.item_of(id) is some(item) { return [item] }
  fields = routes.fields_of(model, id)
  match view {
    :parts => fields.filter(field => field.is_accessible).map(field => field.type_id)
    :contents => if model.shape(id) is :record(_) {
      fields.map(field => field.type_id)
    } else {
      model.types[id].sealed
    }
  }
}

// For each type that's directly inside others, those others.
pub type Holders = Map<TypeId, List<TypeId>>

pub fn find(model: Model, view: View) -> Holders {
  claim every outer: TypeId {
    every inner: TypeId {
      if has_inside(model, view, outer, inner) { is_filed(result, outer, inner) }
    }
  }

  invert(List.filled_by(model.types.size, id => types_inside(model, view, id)))
}

// `inside_by_id` has a list for each type.
fn invert(inside_by_id: [List<TypeId>]) -> Holders {
  claim every outer, inside in inside_by_id {
    every inner in inside { is_filed(result, outer, inner) }
  }

  var holders = Map<TypeId, List<TypeId>>()
  for id, inside in inside_by_id {
    invariant every outer in 0..id {
      every inner in inside_by_id[outer] { is_filed(holders, outer, inner) }
    }

    for at, each in inside {
      invariant every outer in 0..id {
        every inner in inside_by_id[outer] { is_filed(holders, outer, inner) }
      }

      invariant every done in inside[..at] { is_filed(holders, id, done) }

      holders.get_or_insert(each, []).push(id)
    }
  }

  holders
}

// Returns these types, and their parts at any depth.
pub fn with_parts(model: Model, tops: [TypeId]) -> Set<TypeId> {
  claim every id in result { lies_in(model, tops, id) }

  var found = Set.of(tops), waiting = found.keys()
  while waiting.pop() is some(outer) {
    invariant every id in found { lies_in(model, tops, id) }
    invariant every id in waiting { found.has(id) }

    for part in types_inside(model, :parts, outer) {
      invariant every id in found { lies_in(model, tops, id) }
      invariant every id in waiting { found.has(id) }

      if found.has(part) { continue }
      proof part_lies_in(model, tops, outer, part)
      found.add(part)
      waiting.push(part)
    }
  }

  found
}

// Returns these types, and all that have one of them as a part, at any depth.
pub fn with_holders(model: Model, wanted: [TypeId]) -> Set<TypeId> {
  claim every id in wanted { result.has(id) }
  claim is_closed(model, result)

  around = find(model, :parts)
  graph.reachable(wanted, id => around.get(id) else [])
}
