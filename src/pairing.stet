// Decides which source field, if any, belongs with each field of a target struct.
import ./evidence
import ./model { Model, RecordPair, TypeId }
import ./paths { FieldPath }
import ./rounds { Decision, Fields }
import ./routes

// A target that has no decision has no match.
pub fn pair_fields(model: Model, records: RecordPair) -> List<Decision> {
  top = FieldPath {}
  fields = Fields {
    targets: accessible_fields(model, top, records.to),
    sources: accessible_fields(model, top, records.from),
  }

  direct =
    rounds.hold(model, fields, (target, source) => evidence.side_by_side(model, target, source))

  // Only the groups that found no partner are searched for fields that have moved.
  inner_fields = Fields {
    targets: direct.spare.targets.flat_map(path => leaves(model, path, [records.to])),
    sources: direct.spare.sources.flat_map(path => leaves(model, path, [records.from])),
  }

  nested = rounds.hold(model, inner_fields, evidence.across_groups)
  direct.decisions.map(decision => doubt_common_type(model, records, decision)) + nested.decisions
}

// The number of paths can grow exponentially with their length, and a field seldom moves far.
const max_groups_searched = 3

// The fields in the group at `path`, or just `path` if it isn't one. `around` has the structs that
// it's nested in, which aren't entered a second time.
fn leaves(model: Model, path: FieldPath, around: List<TypeId>) -> List<FieldPath> {
  group = routes.group_in(model, path.type_id()) else return [path]
  if around.has(group) or around.size > max_groups_searched { return [path] }
  inside = around + [group]
  accessible_fields(model, path, group).flat_map(child => leaves(model, child, inside))
}

fn accessible_fields(model: Model, path: FieldPath, record: TypeId) -> List<FieldPath> {
  path.children(model, record).filter(child => child.is_accessible())
}

// A type only identifies a field if it's the one field of that type. Otherwise a pickup address
// that was removed could be taken for a delivery address that was added.
fn doubt_common_type(model: Model, records: RecordPair, decision: Decision) -> Decision {
  :paired(source, :record_type) = decision.choice else return decision
  name = evidence.record_name(model, source.type_id())
  is_common = [records.from, records.to].any(record => {
    fields = routes.fields_of(model, record)
    fields.count(field => evidence.record_name(model, field.type_id) == name) > 1
  })

  if is_common { Decision { ..decision, choice: :too_close([source]) } } else { decision }
}
