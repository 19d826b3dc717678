// Stops the run if a converter's fields have been paired in a way that passes a hint over.
import ./hints { Hint, HintError, Pair, Recode }
import ./lookup { Mark, find_mark, names_group }
import ./marks { Marks }
import ./model { Model, TypeId }
import ./pairing { Pairing, Partner }
import ./paths { FieldPath }
import ./routes { Route }
import ./user_functions { suits }
import ./wholes

// A hint can be passed over in three ways.
pub fn check(model: Model, hints: [Hint], paired: Pairing) {
  // Too little was taken apart: the hint names a field in a group that's dealt with whole.
  check_named_fields_are_reached(model, hints, paired)

  // The hint wasn't read in time: it's about a struct whose fields were paired without it.
  check_no_match_contradicts_a_hint(model, hints, paired)

  // Too much was taken apart: a `use` would convert a struct, but one of its fields was matched.
  check_no_used_struct_is_split(model, paired)
}

fn check_named_fields_are_reached(model: Model, hints: [Hint], paired: Pairing) {
  marks = paired.marks

  // A field that a hint pairs is read by itself, even if its group is converted as well.
  unread = marks.nils.filter(each => not marks.has_decided(:source, each.mark.path))
  for decision in paired.decisions {
    fail_if_inside(decision.target, marks.targets)
    fail_if_inside(decision.target, marks.valued)
    :paired(source, _) = decision.choice else continue
    for each in unread {
      if not wholes.is_checked_whole(model, hints, marks, decision, each) {
        fail_if_inside(source, [each.mark])
      }
    }

    fail_if_inside(source, marks.dropped)
  }
}

fn fail_if_inside(group: FieldPath, named: [Mark]) {
  mark = named.first_where(each => group.encloses(each.path)) else return
  fail HintError {
    line: mark.line,
    message: "{mark.path.dotted()} is inside {group.dotted()}, which is skipped, too close to call or converted as a whole",
  }
}

data PairedFields { target: FieldPath, source: FieldPath, is_by_hint: Bool }

// A hint about two groups isn't read if they have moved apart, and is read too late if another hint
// has had their fields paired already.
fn check_no_match_contradicts_a_hint(model: Model, hints: [Hint], paired: Pairing) {
  marks = paired.marks
  for (target_route, source_route), inside in pairs_by_groups(paired) {
    target_group = FieldPath.at(model, marks.records.to, target_route)
    source_group = FieldPath.at(model, marks.records.from, source_route)
    for hint in hints {
      found = first_against(model, marks, hint, target_group, source_group, inside) else continue
      fail passed_over(model, marks, hint.line, found.target, found.source)
    }
  }
}

// Files each pair of fields under every target group and source group around it. One that a hint
// made only answers to the target groups outside that hint's own.
fn pairs_by_groups(paired: Pairing) -> Map<(Route, Route), List<PairedFields>> {
  hint_depths = Map.of(paired.marks.targets, mark => (mark.path.route, mark.depth))
  var between = Map<(Route, Route), List<PairedFields>>()
  for decision in paired.decisions {
    :paired(source, found) = decision.choice else continue
    target = decision.target
    is_by_hint = found == :hint
    for target_size in 0..if is_by_hint { hint_depths[target.route] } else { target.route.size } {
      for source_size in 0..source.route.size {
        groups = (copy target.route[..target_size], copy source.route[..source_size])
        between.get_or_insert(groups, []).push(PairedFields { target, source, is_by_hint })
      }
    }
  }

  between
}

// Finds a pair that a hint has a say in, among those that are `inside` two groups.
fn first_against(
  model: Model,
  marks: Marks,
  hint: Hint,
  target_group: FieldPath,
  source_group: FieldPath,
  inside: [PairedFields],
) -> PairedFields? {
  records = marks.records
  match hint.advice {
    :pair(pair) if not names_group(model, records.from, source_group.route, pair.source) => none
    :pair(Pair { target: name, .. }) | :skip(name) | :set(name, _) => {
      mark = try find_mark(model, records.to, target_group, name, hint.line)
      if hint.advice is :set(_, _) and marks.overrules_set(mark) { return none }
      inside.first_where(each => mark.path.route.starts_with(each.target.route))
    }
    :fallback(name, _) | :recode(Recode { target: name, .. }) => {
      mark = try find_mark(model, records.to, target_group, name, hint.line)
      inside.first_where(each => each.target.encloses(mark.path))
    }
    :drop(name) => {
      mark = try find_mark(model, records.from, source_group, name, hint.line)
      inside.first_where(
        each => not each.is_by_hint and mark.path.route.starts_with(each.source.route)
      )
    }
    :use_function(_) => {
      // The converter's own two structs aren't a pair of fields.
      if target_group.steps.is_empty() and source_group.steps.is_empty() { return none }
      from = source_group.steps.last()?.field.type_id else records.from
      to = target_group.steps.last()?.field.type_id else records.to
      if not suits(model, marks.context.used[hint.line], from, to) { return none }

      inside.first_where(each => not each.is_by_hint)
    }
    :absent(_, _) => none
  }
}

// Fails if a match by nesting takes apart a value that has one of the types of a `use`, and the
// field on the other side has the other.
fn check_no_used_struct_is_split(model: Model, paired: Pairing) {
  for decision in paired.decisions {
    :paired(source, found) = decision.choice else continue
    if found == :hint { continue }
    for (from, to) in whole_types(paired.partners, decision.target, source) {
      for line, function in paired.marks.context.used {
        if suits(model, function, from, to)
            or model.is_or_points_to(from, function.from)
              and model.is_or_points_to(to, function.to) {
          fail passed_over(model, paired.marks, line, decision.target, source)
        }
      }
    }
  }
}

// The type of each group that a match takes apart, along with that of the field on the other side.
// Two groups that are partners were matched as wholes, so only those inside them count.
fn whole_types(
  partners: Map<Route, Partner>,
  target: FieldPath,
  source: FieldPath,
) -> List<(TypeId, TypeId)> {
  for size in reverse 0..target.steps.size {
    partner = partners.get(target.route[..size])?.source else continue
    if not partner.encloses(source) { continue }
    old_groups = source.steps[partner.steps.size..source.steps.size - 1]
    new_groups = target.steps[size..target.steps.size - 1]
    return old_groups.map(group => (group.field.type_id, target.type_id()))
      + new_groups.map(group => (source.type_id(), group.field.type_id))
  }

  panic("a converter's own two structs are partners")
}

fn passed_over(
  model: Model,
  marks: Marks,
  line: Int,
  target: FieldPath,
  source: FieldPath,
) -> HintError {
  HintError {
    line,
    message: "{target.dotted()} would be filled from {source.dotted()} without this hint, "
      + "so settle it or its group with a hint on {model.types[marks.records.to].name}",
  }
}
