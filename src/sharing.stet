// Finds the structs that can't be assigned whole where both sides have them, because a `use`,
// `pair`, `skip` or `drop` applies to a field somewhere inside. Those are *opened*.
import graph
import ./guide
import ./hints { FieldName, Hint, HintError }
import ./model { Model, TypeId }
import ./routes

// Returns the opened structs, and the pointers and lists that lead to them.
pub fn find_opened(model: Model, hints: [Hint]) -> Set<TypeId> {
  // **A struct is opened for a hint about its own fields, and for one about any that it holds.**
  claim every hint in hints {
    every record in hinted_structs(model, hint) { result.has(record) }
  }

  claim is_closed(model, result)

  with_holders(model, hints.flat_map(hint => hinted_structs(model, hint)))
}

// What a type points to or lists, or the types of the fields that the output package can reach.
pub fn parts_of(model: Model, id: TypeId) -> List<TypeId> {
  if model.item_of(id) is some(item) { return [item] }
  routes.fields_of(model, id).filter(field => field.is_accessible).map(field => field.type_id)
}

// Whether `outer` has `inner` as its item, or as a field that the output package can reach.
pub spec fn has_part(model: Model, outer: TypeId, inner: TypeId) -> Bool {
  match model.types.get(outer)?.shape {
    some(:pointer(item) | :slice(item)) => item == inner
    some(:array(array)) => array.item == inner
    some(:record(fields)) => fields.any(field => field.is_accessible and field.type_id == inner)
    else => false
  }
}

pub spec fn is_closed(model: Model, ids: Set<TypeId>) -> Bool {
  every inner in ids {
    every outer: TypeId {
      if has_part(model, outer, inner) { ids.has(outer) }
    }
  }
}

// Returns these types, and all that hold one of them at any depth.
pub fn with_holders(model: Model, held: [TypeId]) -> Set<TypeId> {
  claim every id in held { result.has(id) }
  claim is_closed(model, result)

  var holders = List.filled(model.types.size, List<TypeId>())
  for id in 0..model.types.size {
    for part in parts_of(model, id) { holders[part].push(id) }
  }

  graph.reachable(held, id => holders[id])
}

// The structs in which a hint would apply to a field, if both sides had them.
fn hinted_structs(model: Model, hint: Hint) -> List<TypeId> {
  match hint.advice {
    :skip(name) | :drop(name) => structs_with(model, name)
    :pair(pair) => structs_with(model, pair.target)
      .filter(record => guide.field_named(model, record, pair.source) is not none)
    :use_function(name) => {
      function = model.functions.first_where(each => each.name == name and each.from == each.to)
        else return []
      types_where(model, id => {
        routes.fields_of(model, id)
          .any(field => field.is_accessible and has_layer(model, field.type_id, function.from))
      })
    }
    :absent(_, _) => []
  }
}

// Structs may share a name, and a hint has no say in one that lacks its field.
pub fn structs_with(model: Model, name: FieldName) -> List<TypeId> {
  types_where(model, id => {
    model.types[id].name == name.record and guide.field_named(model, id, name) is not none
  })
}

fn types_where(model: Model, is_wanted: fn(TypeId) -> Bool) -> List<TypeId> {
  var ids = List<TypeId>()
  for id in 0..model.types.size {
    if is_wanted(id) { ids.push(id) }
  }

  ids
}

// Whether a type is, points to or lists `layer`.
fn has_layer(model: Model, id: TypeId, layer: TypeId) -> Bool {
  id == layer or model.item_of(id) is some(item) and has_layer(model, item, layer)
}

// Fails if an opened struct would lose a field by not being assigned whole.
pub fn check_reachable(model: Model, hints: [Hint], record: TypeId) {
  hidden = routes.fields_of(model, record).first_where(field => not field.is_accessible) else return
  inside = graph.reachable([record], id => parts_of(model, id))
  cause = hints.first_where(hint => inside.has_any(Set.of(hinted_structs(model, hint))))
    else panic("a struct is only opened for a hint")
  fail HintError {
    line: cause.line,
    message: "{model.label(record)} needs a converter of its own for this hint, "
      + "but the output package can't reach {model.types[record].name}.{hidden.name}",
  }
}
