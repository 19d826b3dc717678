// Decides how a field is filled from its match, or why it isn't. conversions.stet only sees the two
// types, so this adds what depends on the codes and on the groups around the fields.
import ./codes { ChangesInside }
import ./conversions { Conversion, Refusal, Rules }
import ./guide { Guide }
import ./model { Model, TypeId }
import ./pairing { Pairing }
import ./paths { FieldPath }
import ./routes

// Whether nothing in the target group is paired with a field outside the source group.
spec fn is_only_filled_from(target: [Size], source: [Size], paired: Pairing) -> Bool {
  every other in paired.decisions {
    if other.choice is :paired(from, _) and routes.is_inside(other.target.route, target) {
      routes.is_inside(from.route, source)
    }
  }
}

// Whether the target, or a group around it, stays nil whenever a group around the source is nil,
// unless it has a default.
pub spec fn keeps_absence(
  model: Model,
  source: FieldPath,
  target: FieldPath,
  paired: Pairing,
  guide: Guide,
) -> Bool {
  guide.defaults.has(target.route) or every size in 1..source.steps.size {
    if guide.could_lack(model, source, size) {
      model.shape(target.type_id()) is :pointer(_) | :slice(_)
        or any around in 1..target.steps.size {
          paths.is_optional_group(model, target, around)
            and is_only_filled_from(target.route[..around], source.route[..size], paired)
        }
    }
  }
}

pub spec fn must_fill(
  model: Model,
  changes_inside: ChangesInside,
  source: FieldPath,
  target: FieldPath,
  paired: Pairing,
  guide: Guide,
) -> Bool {
  opaque
  rules = guide.rules(target, source)
  conversions.must_convert(model, source.type_id(), target.type_id(), rules, is_item: false)
    and keeps_absence(model, source, target, paired, guide)
    and codes.first_change(model, changes_inside, source.type_id(), target.type_id()) is none
}

pub fn convert(
  model: Model,
  changes_inside: ChangesInside,
  source: FieldPath,
  target: FieldPath,
  paired: Pairing,
  guide: Guide,
) -> Conversion fails Refusal {
  claim if must_fill(model, changes_inside, source, target, paired, guide) { succeeds }

  (from, to) = (source.type_id(), target.type_id())
  rules = guide.rules(target, source)
  how = conversions.find(model, from, to, rules) catch refusal {
    if is_otherwise_by_value(model, from, to, rules, refusal) {
      check_codes(model, changes_inside, from, to)
    }

    fail refusal
  }

  if how.is_by_value() { check_codes(model, changes_inside, from, to) }
  if hides_absence(model, source, target, paired, guide) { fail Refusal.loses_absence }
  how
}

fn check_codes(model: Model, changes_inside: ChangesInside, from: TypeId, to: TypeId) {
  if codes.first_change(model, changes_inside, from, to) is some(change) {
    fail Refusal.renumbered(change)
  }
}

// Whether only this refusal keeps the values from being carried over as they are. If so, a code is
// the better reason to give. A user who settled a lost absence with a hint would only be refused
// again, and a type may need a name only because a shared struct was opened for that very code.
fn is_otherwise_by_value(
  model: Model,
  from: TypeId,
  to: TypeId,
  rules: Rules,
  refusal: Refusal,
) -> Bool {
  if refusal is not :loses_absence | :unnameable { return false }
  without_cause = Rules { ..rules, is_opened: rules.is_opened and refusal != :unnameable }
  conversions.step_for_values(model, from, to, without_cause).is_by_value() catch _ { false }
}

// Whether the source's group may be missing with nothing in the target to show it. The target shows
// it by its default, by being nil, or by being in an optional group that only that source group
// fills.
fn hides_absence(
  model: Model,
  source: FieldPath,
  target: FieldPath,
  paired: Pairing,
  guide: Guide,
) -> Bool {
  claim result == not keeps_absence(model, source, target, paired, guide)

  if guide.defaults.has(target.route) { return false }
  around = source.optional_groups(model)
  source_group = around.last_where(group => guide.is_unsettled(model, group)) else return false
  if conversions.can_be_absent(model.shape(target.type_id())) { return false }
  target_group = target.optional_groups(model).pop() else return true
  paired.decisions.any(other => {
    other.choice is :paired(other_source, _)
      and target_group.encloses(other.target)
      and not source_group.encloses(other_source)
  })
}
