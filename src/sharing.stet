// Finds the structs that can't be assigned whole where both sides have them, because a hint other
// than a `require` or a `zero` applies to a field somewhere inside, or a renumbered code is there.
// Those are *opened*.
import graph
import ./codes { Held }
import ./hints { FieldName, Hint, HintError }
import ./holders { Holders }
import ./lookup
import ./model { Depth, Model, TypeId }
import ./routes
import ./user_functions { Used }

// Returns the structs that are opened for a hint, and the pointers and lists that lead to them.
pub fn find_opened(model: Model, hints: [Hint], used: Used) -> Set<TypeId> {
  // **A struct is opened for a hint about its own fields, and for one about any that it holds.**
  claim every hint in hints {
    every record in hinted_structs(model, used, hint) { result.has(record) }
  }

  claim is_closed(model, result)

  with_holders(model, hints.flat_map(hint => hinted_structs(model, used, hint)))
}

// Returns the structs that are opened for a code, and the pointers and lists around them. Any other
// that holds one can't have a converter, so its match is refused.
pub fn opened_for_codes(model: Model, held: Held) -> Set<TypeId> {
  Set.of(held.keys().filter(id => {
    model.record_in(id) is some(record)
      and model.types[record].is_nameable
      and routes.fields_of(model, record).all(field => field.is_accessible)
  }))
}

// What a type points to or lists, or the types of the fields that the output package can reach.
fn parts_of(model: Model, id: TypeId) -> List<TypeId> {
  claim every part: TypeId { result.has(part) == has_part(model, id, part) }

  if model.item_of(id) is some(item) { return [item] }
  routes.fields_of(model, id).filter(field => field.is_accessible).map(field => field.type_id)
}

// Whether `outer` has `inner` as its item, or as a field that the output package can reach.
spec fn has_part(model: Model, outer: TypeId, inner: TypeId) -> Bool {
  opaque
  match model.types.get(outer)?.shape {
    some(:pointer(item) | :slice(item)) => item == inner
    some(:array(array)) => array.item == inner
    some(:record(fields)) => fields.any(field => field.is_accessible and field.type_id == inner)
    else => false
  }
}

// Whether a type is found by going `depth` parts into one of `tops`.
pub spec fn lies_at(model: Model, tops: [TypeId], depth: Int, id: TypeId) -> Bool {
  if depth <= 0 { return tops.has(id) }
  any outer: TypeId {
    has_part(model, outer, id) and lies_at(model, tops, depth - 1, outer)
  }
}

pub spec fn lies_in(model: Model, tops: [TypeId], id: TypeId) -> Bool {
  any depth: Depth { depth.layers >= 0 and lies_at(model, tops, depth.layers, id) }
}

proof fn part_lies_in(model: Model, tops: [TypeId], outer: TypeId, inner: TypeId) {
  require lies_in(model, tops, outer), has_part(model, outer, inner)
  claim lies_in(model, tops, inner)

  prove every depth: Depth {
    if depth.layers >= 0 and lies_at(model, tops, depth.layers, outer) {
      lies_at(model, tops, Depth { layers: depth.layers + 1 }.layers, inner)
    }
  }
}

// Returns these types, and all that they hold at any depth.
pub fn with_parts(model: Model, tops: [TypeId]) -> Set<TypeId> {
  claim every id in result { lies_in(model, tops, id) }

  var found = Set.of(tops), waiting = found.keys()
  while waiting.pop() is some(outer) {
    invariant every id in found { lies_in(model, tops, id) }
    invariant every id in waiting { found.has(id) }

    for part in parts_of(model, outer) {
      invariant every id in found { lies_in(model, tops, id) }
      invariant every id in waiting { found.has(id) }

      if found.has(part) { continue }
      proof part_lies_in(model, tops, outer, part)
      found.add(part)
      waiting.push(part)
    }
  }

  found
}

pub spec fn is_closed(model: Model, ids: Set<TypeId>) -> Bool {
  every inner in ids {
    every outer: TypeId {
      if has_part(model, outer, inner) { ids.has(outer) }
    }
  }
}

// Returns these types, and all that hold one of them at any depth.
pub fn with_holders(model: Model, held: [TypeId]) -> Set<TypeId> {
  claim every id in held { result.has(id) }
  claim is_closed(model, result)

  around = find_holders(model)
  graph.reachable(held, id => around.get(id) else [])
}

fn find_holders(model: Model) -> Holders {
  claim every outer: TypeId {
    every inner: TypeId {
      if has_part(model, outer, inner) { holders.is_filed(result, outer, inner) }
    }
  }

  holders.find(List.filled_by(model.types.size, id => parts_of(model, id)))
}

// The structs in which a hint would apply to a field, if both sides had them.
fn hinted_structs(model: Model, used: Used, hint: Hint) -> List<TypeId> {
  match hint.advice {
    :skip(name) | :drop(name) | :set(name, _) | :fallback(name, _) => structs_with(model, name)
    :recode(recode) => structs_with(model, recode.target)
    :pair(pair) => structs_with(model, pair.target)
      .filter(record => lookup.field_named(model, record, pair.source) is not none)
    :use_function(_) => {
      function = used[hint.line]
      if function.from != function.to { return [] }
      types_where(model, id => {
        routes.fields_of(model, id)
          .any(field => field.is_accessible and has_layer(model, field.type_id, function.from))
      })
    }
    :absent(_, _) => []
  }
}

// Structs may share a name, and a hint has no say in one that lacks its field.
fn structs_with(model: Model, name: FieldName) -> List<TypeId> {
  types_where(model, id => {
    model.types[id].name == name.record and lookup.field_named(model, id, name) is not none
  })
}

fn types_where(model: Model, is_wanted: fn(TypeId) -> Bool) -> List<TypeId> {
  var ids = List<TypeId>()
  for id in 0..model.types.size {
    if is_wanted(id) { ids.push(id) }
  }

  ids
}

// Whether a type is, points to or lists `layer`.
fn has_layer(model: Model, id: TypeId, layer: TypeId) -> Bool {
  id == layer or model.item_of(id) is some(item) and has_layer(model, item, layer)
}

// Fails if an opened struct would lose a field by not being assigned whole.
pub fn check_reachable(model: Model, hints: [Hint], used: Used, record: TypeId) {
  hidden = routes.fields_of(model, record).first_where(field => not field.is_accessible) else return
  inside = with_parts(model, [record])
  cause = hints.first_where(hint => inside.has_any(Set.of(hinted_structs(model, used, hint))))
    else panic("only a hint opens a struct with a hidden field")
  fail HintError {
    line: cause.line,
    message: "{model.label(record)} needs a converter of its own for this hint, "
      + "but the output package can't reach {model.types[record].name}.{hidden.name}",
  }
}
