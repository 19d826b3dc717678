// Finds the codes that a revision has renumbered, which would change their meaning if they were
// carried over by value.
import ./model { Depth, Model, TypeId, has_core_at }

pub data Change { name: Text, before: Text, after: Text }

// Whether the constant `name` of one type has a namesake of the other, with another value. Between
// two plain types none counts, or one `const Versao string` would have every string refused.
pub spec fn is_changed(model: Model, from: TypeId, to: TypeId, name: Text) -> Bool {
  model.from_codes.get(from) is some(old_codes)
    and model.to_codes.get(to) is some(new_codes)
    and old_codes.get(name) is some(before)
    and new_codes.get(name) is some(after)
    and before != after
    and [from, to].any(id => model.types.get(id) is some(described) and described.name != "")
}

// Whether `outer` has `inner` as its item or as a field, even one that can't be reached.
spec fn has_content(model: Model, outer: TypeId, inner: TypeId) -> Bool {
  opaque
  match model.types.get(outer)?.shape {
    some(:pointer(item) | :slice(item)) => item == inner
    some(:array(array)) => array.item == inner
    some(:record(fields)) => fields.any(field => field.type_id == inner)
    else => false
  }
}

// Whether going `depth` levels into a type finds one whose codes differ between the families.
spec fn has_change_at(model: Model, id: TypeId, depth: Int) -> Bool {
  if depth <= 0 {
    return any name: Text { is_changed(model, id, id, name) }
  }

  any inner: TypeId {
    has_content(model, id, inner) and has_change_at(model, inner, depth - 1)
  }
}

spec fn holds_change(model: Model, id: TypeId) -> Bool {
  any depth: Depth { depth.layers > 0 and has_change_at(model, id, depth.layers) }
}

// Whether a code has changed between two types, or between what they point to or list, or anywhere
// inside a struct that's in both.
pub spec fn is_renumbered(model: Model, from: TypeId, to: TypeId) -> Bool {
  opaque
  any old_core: TypeId {
    any new_core: TypeId {
      (any depth: Size { has_core_at(model, from, depth, old_core) })
        and (any depth: Size { has_core_at(model, to, depth, new_core) })
        and ((any name: Text { is_changed(model, old_core, new_core, name) })
          or old_core == new_core and holds_change(model, old_core))
    }
  }
}

pub fn first_change(model: Model, from: TypeId, to: TypeId) -> Change? {
  claim if is_renumbered(model, from, to) { result is not none }

  changes(model, model.core_of(from), model.core_of(to)).min_by(change => change.name[..])
}

fn changes(model: Model, from: TypeId, to: TypeId) -> List<Change> {
  claim every name: Text {
    is_changed(model, from, to, name) == result.any(change => change.name == name)
  }

  if model.types[from].name.is_empty() and model.types[to].name.is_empty() { return [] }
  old_codes = model.from_codes.get(from) else return []
  new_codes = model.to_codes.get(to) else return []
  var found = List<Change>()
  for name, before in old_codes {
    if new_codes.get(name) is some(after) and after != before {
      found.push(Change { name, before, after })
    }
  }

  found
}
