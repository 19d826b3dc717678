// What's worked out once for a whole run, before any fields are paired.
import ./codes { ChangesInside }
import ./conversions { Rules }
import ./hints { Hint }
import ./model { Function, Model, TypeId }
import ./sharing
import ./user_functions { Used }

pub data Context {
  used: Used,
  opened: Set<TypeId>,  // the types that can't be assigned whole
}

pub fn Context.new(model: Model, hints: [Hint], changes_inside: ChangesInside) -> Context {
  claim if succeeds { user_functions.are_named(model, hints, result.used) }

  used = user_functions.find_used(model, hints)
  opened =
    sharing.find_opened(model, hints, used).union(sharing.opened_for_codes(model, changes_inside))
  Context { used, opened }
}

// The rules for a source of this type. A field's `via` takes the place of every `use`.
pub fn Context.rules(self, source: TypeId, via: Function?) -> Rules {
  Rules {
    functions: if via is some(function) { [function] } else { @used.values() },
    is_opened: @opened.has(source),
  }
}
