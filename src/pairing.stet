// Decides which source field, if any, belongs with each field of a target struct.
import ./contest { Match }
import ./conversions
import ./evidence { Evidence }
import ./model { Model, TypeId }
import ./paths { FieldPath }
import ./routes

pub data RecordPair { from: TypeId, to: TypeId }

pub type Choice =
  | paired(FieldPath, Evidence)
  | too_close(List<FieldPath>)  // the sources that the user has to choose among

pub data Decision { target: FieldPath, choice: Choice }

data Fields { targets: List<FieldPath> = [], sources: List<FieldPath> = [] }
data Round { decisions: List<Decision>, spare: Fields }

// A target that has no decision has no match.
pub fn pair_fields(model: Model, records: RecordPair) -> List<Decision> {
  top = FieldPath {}
  fields = Fields {
    targets: accessible_fields(model, top, records.to),
    sources: accessible_fields(model, top, records.from),
  }

  direct =
    hold_round(model, fields, (target, source) => evidence.side_by_side(model, target, source))

  // Only the groups that found no partner are searched for fields that have moved.
  inner_fields = Fields {
    targets: direct.spare.targets.flat_map(path => leaves(model, path, [records.to])),
    sources: direct.spare.sources.flat_map(path => leaves(model, path, [records.from])),
  }

  nested = hold_round(model, inner_fields, evidence.across_groups)
  direct.decisions.map(decision => doubt_common_type(model, records, decision)) + nested.decisions
}

// The number of paths can grow exponentially with their length, and a field seldom moves far.
const max_groups_searched = 3

// The fields in the group at `path`, or just `path` if it isn't one. `around` has the structs that
// it's nested in, which aren't entered a second time.
fn leaves(model: Model, path: FieldPath, around: List<TypeId>) -> List<FieldPath> {
  group = routes.group_in(model, path.type_id()) else return [path]
  if around.has(group) or around.size > max_groups_searched { return [path] }
  inside = around + [group]
  accessible_fields(model, path, group).flat_map(child => leaves(model, child, inside))
}

fn accessible_fields(model: Model, path: FieldPath, record: TypeId) -> List<FieldPath> {
  path.children(model, record).filter(child => child.is_accessible())
}

// A type only identifies a field if it's the one field of that type. Otherwise a pickup address
// that was removed could be taken for a delivery address that was added.
fn doubt_common_type(model: Model, records: RecordPair, decision: Decision) -> Decision {
  :paired(source, :record_type) = decision.choice else return decision
  name = evidence.record_name(model, source.type_id())
  is_common = [records.from, records.to].any(record => {
    fields = routes.fields_of(model, record)
    fields.count(field => evidence.record_name(model, field.type_id) == name) > 1
  })

  if is_common { Decision { ..decision, choice: :too_close([source]) } } else { decision }
}

data Candidate { entry: Match, evidence: Evidence }

// Lets all of these fields compete. Those that are neither paired nor tied are spare.
fn hold_round(
  model: Model,
  fields: Fields,
  compare: fn(FieldPath, FieldPath) -> Evidence?,
) -> Round {
  var candidates = find_candidates(model, fields, compare)
  candidates.sort_by(candidate => -Int(candidate.entry.score))
  verdicts = contest.judge(candidates.map(candidate => candidate.entry))

  var choices = Map<Size, Choice>(), held_sources = Set<Size>()
  for at, candidate in candidates {
    if verdicts[at] == :beaten { continue }
    source = fields.sources[candidate.entry.source]
    held_sources.add(candidate.entry.source)
    if verdicts[at] == :chosen {
      choices[candidate.entry.target] = :paired(copy source, candidate.evidence)
    } else if edit choices.get_or_insert(candidate.entry.target, :too_close([]))
        is :too_close(rivals) {
      rivals.push(copy source)
    }
  }

  var round = Round { decisions: [], spare: Fields {} }
  for at, target in fields.targets {
    if choices.get(at) is some(choice) {
      round.decisions.push(Decision { target, choice })
    } else {
      round.spare.targets.push(target)
    }
  }

  for at, source in fields.sources {
    if not held_sources.has(at) { round.spare.sources.push(source) }
  }

  round
}

fn find_candidates(
  model: Model,
  fields: Fields,
  compare: fn(FieldPath, FieldPath) -> Evidence?,
) -> List<Candidate> {
  var sources_by_clue = Map<Text, List<Size>>()
  for at, source in fields.sources {
    for clue in evidence.clues(model, source) { sources_by_clue.get_or_insert(clue, []).push(at) }
  }

  var candidates = List<Candidate>()
  for target_at, target in fields.targets {
    var likely = Set<Size>()
    for clue in evidence.clues(model, target) {
      if sources_by_clue.get(clue) is some(sharing) { likely.extend(sharing) }
    }

    for source_at in likely.keys().sorted() {
      source = fields.sources[source_at]
      found = compare(target, source) else continue

      // Types only choose between matches that are otherwise equal. So when the best match can't be
      // converted, it's refused, and a worse one doesn't take its place.
      score = found.rank * 2 + if converts(model, source, target) { 1 } else { 0 }
      entry = Match { target: target_at, source: source_at, score }
      candidates.push(Candidate { entry, evidence: found })
    }
  }

  candidates
}

// Being optional doesn't count against a source, since a hint can settle that.
fn converts(model: Model, source: FieldPath, target: FieldPath) -> Bool {
  _ = conversions.find(model, source.type_id(), target.type_id(), :is_zero) catch _ { return false }
  true
}
