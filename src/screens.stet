// Finds what `require` hints ask of the structs inside the values that are passed on whole, which
// is to say assigned, or given to a function of the user's. No converter reads those structs'
// fields.
import graph
import ./hints { Hint, HintError }
import ./holders
import ./lookup
import ./model { Model, TypeId, has_pointer }
import ./paths { FieldPath }

pub data Check {
  path: FieldPath,
  is_required: Bool,  // or else the field leads to a struct that has checks of its own
}

pub data Screens {
  checks: Map<TypeId, List<Check>> = Map(),     // by struct, in the order of its fields
  required_by: Map<Int, List<TypeId>> = Map(),  // by line, the structs that a hint has a check in
}

// Whether a hint is a `require` that names a pointer in a struct that's somewhere in one of `tops`.
pub spec fn applies(model: Model, hint: Hint, tops: [TypeId]) -> Bool {
  opaque
  hint.advice is :absent(name, :is_error) and any record: TypeId {
    holders.lies_in(model, tops, record) and any path: FieldPath {
      lookup.names(model, record, name, path.route)
        and paths.is_real(model, record, path)
        and has_pointer(model, paths.type_of(path))
    }
  }
}

pub spec fn counts_fairly(
  model: Model,
  hints: [Hint],
  tops: [TypeId],
  lines: Map<Int, List<TypeId>>,
) -> Bool {
  every line, _ in lines {
    any hint in hints { hint.line == line and applies(model, hint, tops) }
  }
}

pub fn plan(model: Model, hints: [Hint], passed_on: [TypeId]) -> Screens {
  claim if succeeds { counts_fairly(model, hints, passed_on, result.required_by) }

  inside = holders.with_parts(model, passed_on)
  var screens = Screens {}
  for hint in hints {
    invariant counts_fairly(model, hints, passed_on, screens.required_by)

    :absent(name, :is_error) = hint.advice else continue
    for record in inside {
      invariant counts_fairly(model, hints, passed_on, screens.required_by)

      if model.types[record].name != name.record { continue }
      path = lookup.field_named(model, record, name) else continue
      if not model.holds_pointer(path.type_id()) { continue }
      screens.checks.get_or_insert(record, []).push_unique(Check { path, is_required: true })
      screens.required_by.get_or_insert(hint.line, []).push(record)
    }
  }

  screened = holders.with_holders(model, screens.checks.keys()).intersection(inside)
  for record in screened {
    if model.shape(record) is not :record(_) { continue }
    edit checks = screens.checks.get_or_insert(record, [])
    for path in FieldPath {}.children(model, record) {
      if path.is_accessible() and screened.has(path.type_id()) {
        checks.push(Check { path, is_required: false })
      }
    }

    checks.sort_by(check => check.path.route[..])
  }

  screens.check_writable(model)
  screens
}

// The struct that a type is, points to or lists, if that has checks.
pub fn Screens.record_in(self, model: Model, id: TypeId) -> TypeId? {
  record = try model.record_in(id)
  if @checks.has(record) { record } else { none }
}

// The structs whose checks come next.
pub fn Screens.inner_records(self, model: Model, record: TypeId) -> List<TypeId> {
  @checks[record]
    .filter(check => not check.is_required)
    .filter_map(check => model.record_in(check.path.type_id()))
}

// A struct that can't be named can't have a function, so its checks are written out wherever it is.
// That would never end if it held itself.
fn Screens.check_writable(self, model: Model) {
  unnameable = @checks.keys().filter(record => not model.types[record].is_nameable)
  edges = unnameable.flat_map(record => @inner_records(model, record).map(inner => (record, inner)))
  :cycle(records) = graph.dependency_order(unnameable, edges) else return
  inside = graph.reachable(records, record => @inner_records(model, record))
  for line, hinted in @required_by {
    if hinted.any(record => inside.has(record)) {
      fail HintError {
        line,
        message: "this can't be checked inside {model.label(records[0])}, "
          + "which holds itself and which the output package can't name",
      }
    }
  }
}
