// Finds the codes that a revision has renumbered, which would change their meaning if they were
// carried over by value.
import graph
import ./model { Depth, Model, TypeId, has_core_at }

pub data Change { name: Text, before: Text, after: Text }

// Whether the constant `name` of one type has a namesake of the other, with another value. Between
// two plain types none counts, or one `const Versao string` would have every string refused.
pub spec fn is_changed(model: Model, from: TypeId, to: TypeId, name: Text) -> Bool {
  model.from_codes.get(from) is some(old_codes)
    and model.to_codes.get(to) is some(new_codes)
    and old_codes.get(name) is some(before)
    and new_codes.get(name) is some(after)
    and before != after
    and [from, to].any(id => model.types.get(id) is some(described) and described.name != "")
}

// Whether `outer` has `inner` as its item or as a field, even one that can't be reached.
spec fn has_content(model: Model, outer: TypeId, inner: TypeId) -> Bool {
  opaque
  described = model.types.get(outer) else return false
  match described.shape {
    :pointer(item) | :slice(item) => item == inner
    :array(array) => array.item == inner
    :record(fields) => fields.any(field => field.type_id == inner)
    else => described.sealed.has(inner)
  }
}

// Whether going `depth` levels into a type finds one whose codes differ between the families.
spec fn has_change_at(model: Model, id: TypeId, depth: Int) -> Bool {
  if depth <= 0 {
    return any name: Text { is_changed(model, id, id, name) }
  }

  any inner: TypeId {
    has_content(model, id, inner) and has_change_at(model, inner, depth - 1)
  }
}

spec fn holds_change(model: Model, id: TypeId) -> Bool {
  any depth: Depth { depth.layers > 0 and has_change_at(model, id, depth.layers) }
}

// A struct that's never taken apart may have another name on each side.
spec fn is_one_struct(model: Model, from: TypeId, to: TypeId) -> Bool {
  from == to
    or model.types.get(from)?.shape is some(:opaque(a))
      and model.types.get(to)?.shape is some(:opaque(b))
      and a == b
}

// Whether a code has changed between two types, or between what they point to or list, or anywhere
// inside a struct that's in both.
pub spec fn is_renumbered(model: Model, from: TypeId, to: TypeId) -> Bool {
  opaque
  any old_core: TypeId {
    any new_core: TypeId {
      (any depth: Size { has_core_at(model, from, depth, old_core) })
        and (any depth: Size { has_core_at(model, to, depth, new_core) })
        and ((any name: Text { is_changed(model, old_core, new_core, name) })
          or is_one_struct(model, old_core, new_core) and holds_change(model, old_core))
    }
  }
}

// For each type that holds a renumbered code at any depth, the first such code by name.
pub type Held = Map<TypeId, Change>

pub spec fn misses_none(model: Model, held: Held) -> Bool {
  opaque
  every id: TypeId {
    if holds_change(model, id) { held.has(id) }
  }
}

pub fn first_change(model: Model, held: Held, from: TypeId, to: TypeId) -> Change? {
  claim if misses_none(model, held) and is_renumbered(model, from, to) { result is not none }

  (old_core, new_core) = (model.core_of(from), model.core_of(to))
  is_shared = old_core == new_core
    or model.shape(old_core) is :opaque(_) and model.shape(old_core) == model.shape(new_core)
  if is_shared and held.get(old_core) is some(change) { return change }
  changes(model, old_core, new_core).min_by(change => change.name[..])
}

pub fn find_held(model: Model) -> Held {
  claim misses_none(model, result)

  var changed = List<(TypeId, Change)>()
  for id, _ in model.from_codes {
    if changes(model, id, id).min_by(change => change.name[..]) is some(first) {
      changed.push((id, first))
    }
  }

  changed.sort_by(((_, change)) => change.name[..])
  holders = find_holders(model)
  var held = Map<TypeId, Change>()
  for (id, change) in changed {
    for holder in graph.reachable(holders.get(id) else [], inner => holders.get(inner) else []) {
      _ = held.get_or_insert(holder, change)
    }
  }

  held
}

fn find_holders(model: Model) -> Map<TypeId, List<TypeId>> {
  var holders = Map<TypeId, List<TypeId>>()
  for id in 0..model.types.size {
    for inner in contents_of(model, id) { holders.get_or_insert(inner, []).push(id) }
  }

  holders
}

fn contents_of(model: Model, id: TypeId) -> List<TypeId> {
  claim every inner: TypeId { result.has(inner) == has_content(model, id, inner) }

  if model.item_of(id) is some(item) { return [item] }
  :record(fields) = model.shape(id) else return model.types[id].sealed
  fields.map(field => field.type_id)
}

fn changes(model: Model, from: TypeId, to: TypeId) -> List<Change> {
  claim every name: Text {
    is_changed(model, from, to, name) == result.any(change => change.name == name)
  }

  if model.types[from].name.is_empty() and model.types[to].name.is_empty() { return [] }
  old_codes = model.from_codes.get(from) else return []
  new_codes = model.to_codes.get(to) else return []
  var found = List<Change>()
  for name, before in old_codes {
    if new_codes.get(name) is some(after) and after != before {
      found.push(Change { name, before, after })
    }
  }

  found
}
