// Finds the codes that a revision has renumbered, which would change their meaning if they were
// carried over by value.
import graph
import ./holders { has_content }
import ./model { Depth, Model, TypeId, has_core_at }

pub data Change { name: Text, before: Text, after: Text }

// Whether the constant `name` of one type has a namesake of the other, with another value. Between
// two plain types none counts, or one `const Versao string` would have every string refused.
pub spec fn is_changed(model: Model, from: TypeId, to: TypeId, name: Text) -> Bool {
  model.from_codes.get(from) is some(old_codes)
    and model.to_codes.get(to) is some(new_codes)
    and old_codes.get(name) is some(before)
    and new_codes.get(name) is some(after)
    and before != after
    and [from, to].any(id => model.types.get(id) is some(described) and described.name != "")
}

// Whether going `depth` levels into a type finds one whose codes differ between the families.
spec fn has_change_at(model: Model, id: TypeId, depth: Int) -> Bool {
  if depth <= 0 {
    return any name: Text { is_changed(model, id, id, name) }
  }

  any inner: TypeId {
    has_content(model, id, inner) and has_change_at(model, inner, depth - 1)
  }
}

spec fn holds_change(model: Model, id: TypeId) -> Bool {
  any depth: Depth { depth.layers > 0 and has_change_at(model, id, depth.layers) }
}

// A struct that's never taken apart may have another name on each side.
spec fn is_one_struct(model: Model, from: TypeId, to: TypeId) -> Bool {
  from == to
    or model.types.get(from)?.shape is some(:opaque(a))
      and model.types.get(to)?.shape is some(:opaque(b))
      and a == b
}

// Whether a code has changed between two types, or between what they point to or list, or anywhere
// inside a struct that's in both.
pub spec fn is_renumbered(model: Model, from: TypeId, to: TypeId) -> Bool {
  opaque
  any old_core: TypeId {
    any new_core: TypeId {
      (any depth: Size { has_core_at(model, from, depth, old_core) })
        and (any depth: Size { has_core_at(model, to, depth, new_core) })
        and ((any name: Text { is_changed(model, old_core, new_core, name) })
          or is_one_struct(model, old_core, new_core) and holds_change(model, old_core))
    }
  }
}

// For each type that holds a renumbered code at any depth, the first such code by name.
pub type ChangesInside = Map<TypeId, Change>

pub spec fn misses_none(model: Model, inside: ChangesInside) -> Bool {
  opaque
  every id: TypeId {
    if holds_change(model, id) { inside.has(id) }
  }
}

pub fn first_change(model: Model, inside: ChangesInside, from: TypeId, to: TypeId) -> Change? {
  claim if misses_none(model, inside) and is_renumbered(model, from, to) { result is not none }

  (old_core, new_core) = (model.core_of(from), model.core_of(to))
  is_shared = old_core == new_core
    or model.shape(old_core) is :opaque(_) and model.shape(old_core) == model.shape(new_core)
  if is_shared and inside.get(old_core) is some(change) { return change }
  changes(model, old_core, new_core).min_by(change => change.name[..])
}

pub fn find_changes_inside(model: Model) -> ChangesInside {
  claim misses_none(model, result)

  around = holders.find(model, :contents)
  changed = changed_types(model)
  var inside = Map<TypeId, Change>()
  for at, (id, change) in changed {
    invariant every inner, _ in inside { has_holders(model, inside, inner) }
    invariant every done in changed[..at] { has_holders(model, inside, done.0) }

    found = graph.reachable(around.get(id) else [], inner => around.get(inner) else [])
    prove every inner in found {
      every outer: TypeId {
        if has_content(model, outer, inner) { found.has(outer) }
      }
    }

    spec before = inside
    for holder in found { _ = inside.get_or_insert(holder, change) }
    prove every each: TypeId { inside.has(each) == (before.has(each) or found.has(each)) }
  }

  prove every id: TypeId {
    every depth: Depth {
      if depth.layers > 0 and has_change_at(model, id, depth.layers) { inside.has(id) }
    }
  } by {
    holds_at_any_depth(model, inside, id, depth.layers)
  }

  inside
}

spec fn has_holders(model: Model, inside: ChangesInside, inner: TypeId) -> Bool {
  every outer: TypeId {
    if has_content(model, outer, inner) { inside.has(outer) }
  }
}

proof fn holds_at_any_depth(model: Model, inside: ChangesInside, id: TypeId, depth: Int) {
  require every inner: TypeId {
    if inside.has(inner) or has_change_at(model, inner, 0) { has_holders(model, inside, inner) }
  }

  claim if depth > 0 and has_change_at(model, id, depth) { inside.has(id) }

  if depth > 1 {
    prove every inner: TypeId {
      if has_change_at(model, inner, depth - 1) { inside.has(inner) }
    } by {
      holds_at_any_depth(model, inside, inner, depth - 1)
    }
  }
}

// The types whose codes differ between the families, each with its first change, in order by name.
fn changed_types(model: Model) -> List<(TypeId, Change)> {
  claim every id: TypeId {
    if has_change_at(model, id, 0) { result.any(each => each.0 == id) }
  }

  model.from_codes.keys()
    .filter_map(id => (id, try changes(model, id, id).min_by(change => change.name[..])))
    .sorted_by(((_, change)) => change.name[..])
}

fn changes(model: Model, from: TypeId, to: TypeId) -> List<Change> {
  claim every name: Text {
    is_changed(model, from, to, name) == result.any(change => change.name == name)
  }

  if model.types[from].name.is_empty() and model.types[to].name.is_empty() { return [] }
  old_codes = model.from_codes.get(from) else return []
  new_codes = model.to_codes.get(to) else return []
  var found = List<Change>()
  for name, before in old_codes {
    if new_codes.get(name) is some(after) and after != before {
      found.push(Change { name, before, after })
    }
  }

  found
}
