// What a type holds, as claims say it. It's written apart from the code, so that one slip can't
// change both. None of this is built.
part of holders

// Whether `outer` has `inner` as its item or as a field, even one that can't be reached.
pub spec fn has_content(model: Model, outer: TypeId, inner: TypeId) -> Bool {
  opaque
  described = model.types.get(outer) else return false
  match described.shape {
    :pointer(item) | :slice(item) => item == inner
    :array(array) => array.item == inner
    :record(fields) => fields.any(field => field.type_id == inner)
    else => described.sealed.has(inner)
  }
}

// Whether `outer` has `inner` as its item, or as a field that the output package can reach.
spec fn has_part(model: Model, outer: TypeId, inner: TypeId) -> Bool {
  opaque
  match model.types.get(outer)?.shape {
    some(:pointer(item) | :slice(item)) => item == inner
    some(:array(array)) => array.item == inner
    some(:record(fields)) => fields.any(field => field.is_accessible and field.type_id == inner)
    else => false
  }
}

spec fn has_inside(model: Model, view: View, outer: TypeId, inner: TypeId) -> Bool {
  match view {
    :parts => has_part(model, outer, inner)
    :contents => has_content(model, outer, inner)
  }
}

// Whether a type is found by going `depth` parts into one of `tops`.
pub spec fn lies_at(model: Model, tops: [TypeId], depth: Int, id: TypeId) -> Bool {
  if depth <= 0 { return tops.has(id) }
  any outer: TypeId {
    has_part(model, outer, id) and lies_at(model, tops, depth - 1, outer)
  }
}

pub spec fn lies_in(model: Model, tops: [TypeId], id: TypeId) -> Bool {
  any depth: Depth { depth.layers >= 0 and lies_at(model, tops, depth.layers, id) }
}

proof fn part_lies_in(model: Model, tops: [TypeId], outer: TypeId, inner: TypeId) {
  require lies_in(model, tops, outer), has_part(model, outer, inner)
  claim lies_in(model, tops, inner)

  prove every depth: Depth {
    if depth.layers >= 0 and lies_at(model, tops, depth.layers, outer) {
      lies_at(model, tops, Depth { layers: depth.layers + 1 }.layers, inner)
    }
  }
}

pub spec fn is_closed(model: Model, ids: Set<TypeId>) -> Bool {
  every inner in ids {
    every outer: TypeId {
      if has_part(model, outer, inner) { ids.has(outer) }
    }
  }
}

pub spec fn is_filed(holders: Holders, outer: TypeId, inner: TypeId) -> Bool {
  holders.get(inner) is some(ids) and ids.has(outer)
}
