// Finds the structs that can't be assigned whole where both sides have them, because a hint other
// than a `require` or a `zero` applies to a field somewhere inside, or a renumbered code is there.
// Those are *opened*.
import ./codes { ChangesInside }
import ./hints { FieldName, Hint, HintError }
import ./holders
import ./lookup
import ./model { Model, TypeId }
import ./routes
import ./user_functions { Used }

// Returns the structs that are opened for a hint, and the pointers and lists that lead to them.
pub fn find_opened(model: Model, hints: [Hint], used: Used) -> Set<TypeId> {
  // **A struct is opened for a hint about its own fields, and for one about any that it holds.**
  claim every hint in hints {
    every record in hinted_structs(model, used, hint) { result.has(record) }
  }

  claim holders.is_closed(model, result)

  holders.with_holders(model, hints.flat_map(hint => hinted_structs(model, used, hint)))
}

// Returns the structs that are opened for a code, and the pointers and lists around them. Any other
// that holds one can't have a converter, so its match is refused.
pub fn opened_for_codes(model: Model, changes_inside: ChangesInside) -> Set<TypeId> {
  Set.of(changes_inside.keys().filter(id => {
    model.record_in(id) is some(record)
      and model.types[record].is_nameable
      and routes.fields_of(model, record).all(field => field.is_accessible)
  }))
}

// The structs in which a hint would apply to a field, if both sides had them.
fn hinted_structs(model: Model, used: Used, hint: Hint) -> List<TypeId> {
  match hint.advice {
    :skip(name) | :drop(name) | :set(name, _) | :fallback(name, _) => structs_with(model, name)
    :recode(recode) => structs_with(model, recode.target)
    :pair(pair) => structs_with(model, pair.target)
      .filter(record => lookup.field_named(model, record, pair.source) is not none)
    :use_function(_) => {
      function = used[hint.line]
      if function.from != function.to { return [] }
      types_where(model, id => {
        routes.fields_of(model, id)
          .any(field => field.is_accessible and has_layer(model, field.type_id, function.from))
      })
    }
    :absent(_, _) => []
  }
}

// Structs may share a name, and a hint has no say in one that lacks its field.
fn structs_with(model: Model, name: FieldName) -> List<TypeId> {
  types_where(model, id => {
    model.types[id].name == name.record and lookup.field_named(model, id, name) is not none
  })
}

fn types_where(model: Model, is_wanted: fn(TypeId) -> Bool) -> List<TypeId> {
  var ids = List<TypeId>()
  for id in 0..model.types.size {
    if is_wanted(id) { ids.push(id) }
  }

  ids
}

// Whether a type is, points to or lists `layer`.
fn has_layer(model: Model, id: TypeId, layer: TypeId) -> Bool {
  id == layer or model.item_of(id) is some(item) and has_layer(model, item, layer)
}

// Fails if an opened struct would lose a field by not being assigned whole.
pub fn check_reachable(model: Model, hints: [Hint], used: Used, record: TypeId) {
  hidden = routes.fields_of(model, record).first_where(field => not field.is_accessible) else return
  inside = holders.with_parts(model, [record])
  cause = hints.first_where(hint => inside.has_any(Set.of(hinted_structs(model, used, hint))))
    else panic("only a hint opens a struct with a hidden field")
  fail HintError {
    line: cause.line,
    message: "{model.label(record)} needs a converter of its own for this hint, "
      + "but the output package can't reach {model.types[record].name}.{hidden.name}",
  }
}
