// Decides which source field, if any, belongs with each field of a target struct.
import ./context { Context }
import ./evidence { Comparison, PinnedSources }
import ./hints { Hint }
import ./marks { Marks }
import ./model { Model, RecordPair, Side, TypeId }
import ./obedience
import ./paths { FieldPath }
import ./rounds { Decision, Fields, Lineup, Round }
import ./routes { Route }
import ./sharing
import ./wholes

pub type Pairing {
  pub readonly marks: Marks,
  pub readonly decisions: List<Decision> = [],         // a target that has none has no match
  pub readonly partners: Map<Route, Partner> = Map(),  // of the target groups that are taken apart
  spare: Fields = Fields {},
  history: ProofOnly<List<PastRound>> = proof_only([]),
}

// A partner is pinned if a `pair` chose it, and the group's leftover fields go on to compete with
// the outer struct's. They then have to be kept from the old group that has the same name.
pub data Partner { source: FieldPath, is_pinned: Bool = false }

// A round that was held: who took part, and what came of it.
spec data PastRound { lineup: Lineup, decisions: List<Decision> }

// Whether a decision pairs two fields only as a hint asks, or as a round that broke no tie did,
// and sets one only as a hint asks.
pub spec fn Pairing.is_no_guess(self, model: Model, hints: [Hint], decision: Decision) -> Bool {
  if decision.choice is :set(value) {
    return marks.is_set_to(model, hints, @marks.records.to, decision.target.route, value)
  }

  :paired(source, _) = decision.choice else return true
  marks.asks_for(model, hints, @marks.records, decision.target.route, source.route)
    or any round in @history {
      round.decisions.has(decision)
        and identical(round.lineup.model, model)
        and round.lineup.breaks_no_tie(round.decisions)
    }
}

pub spec fn Pairing.is_sound(self, model: Model, hints: [Hint]) -> Bool {
  @marks.counts_fairly(model, hints)
    and every decision in @decisions { @is_no_guess(model, hints, decision) }
}

pub fn pair_fields(
  model: Model,
  hints: [Hint],
  context: Frozen<Context>,
  records: RecordPair,
) -> Pairing {
  claim if succeeds {
    result.is_sound(model, hints) and result.marks.records == records
  }

  claim if succeeds { identical(result.marks.context, context) }

  var pairing = Pairing { marks: Marks(context, records) }
  pairing.pair_alone(model, hints, FieldPath {}, FieldPath {})
  obedience.check(model, hints, pairing)
  pairing
}

// Holds a round, and notes it for the claim that nothing is guessed.
fn Pairing.hold(edit self, model: Model, fields: Fields, how: Comparison) -> Round {
  // No source is its own rival.
  proved require fields.sources.all_distinct(path => path.route)

  functions = @marks.context.used.values()
  round = rounds.hold(model, functions, fields, how)
  spec lineup = Lineup { model, functions, fields, how }
  @history = proof_only(@history + [PastRound { lineup, decisions: round.decisions }])
  round
}

// Pairs the fields of two groups with each other only, as their own converter would.
fn Pairing.pair_alone(
  edit self,
  model: Model,
  hints: [Hint],
  target: FieldPath,
  source: FieldPath,
) {
  proved require @is_sound(model, hints)
  claim if succeeds {
    @is_sound(model, hints) and (old @history).is_prefix_of(@history)
  }

  outside = replace(edit @spare, Fields {})
  @pair_groups(model, hints, target, Partner { source })
  spare = replace(edit @spare, outside)
  @pair_spares(model, hints, Fields {
    targets: spare.targets.map(path => path.within(target)),
    sources: spare.sources.map(path => path.within(source)),
  })
}

// Pairs the fields of two groups that belong together: first by hints, and then side by side.
fn Pairing.pair_groups(
  edit self,
  model: Model,
  hints: [Hint],
  target: FieldPath,
  partner: Partner,
) {
  proved require @is_sound(model, hints)
  claim if succeeds {
    @is_sound(model, hints) and (old @history).is_prefix_of(@history)
  }

  @partners[target.route] = copy partner
  source = partner.source
  hinted = @marks.enter_pair(model, hints, target, source)
  fields = Fields {
    targets: @enter(model, hints, :target, target),
    sources: @enter(model, hints, :source, source),
  }

  round = @hold(model, fields, :side_by_side)
  @spare.targets.extend(round.spare.targets)
  @spare.sources.extend(round.spare.sources)

  groups = RecordPair {
    from: source.group(model, @marks.records.from) else panic("only groups are paired"),
    to: target.group(model, @marks.records.to) else panic("only groups are paired"),
  }

  spec entered = @history
  for decision in hinted + round.decisions {
    invariant entered.is_prefix_of(@history)

    @decide(model, hints, doubt_common_type(model, groups, decision))
  }
}

// Paired groups are left to a converter of their own, unless a hint reaches into either. Then both
// are taken apart here, so that no field is filled first by that converter and again by the hint.
fn Pairing.decide(edit self, model: Model, hints: [Hint], decision: Decision) {
  proved require @is_sound(model, hints) and @is_no_guess(model, hints, decision)
  claim if succeeds {
    @is_sound(model, hints) and (old @history).is_prefix_of(@history)
  }

  target = decision.target
  :paired(source, found) = decision.choice else return @decisions.push(decision)
  reach = furthest_reach(model, hints, @marks, decision)

  // A shared struct only loses its unreachable fields if the user asks to change what's in it.
  if reach is :nothing | :nils { check_opened(model, hints, @marks, target, source) }

  match reach {
    :matches => @pair_groups(model, hints, target, Partner { source, is_pinned: found == :hint })
    :values | :nils => @pair_alone(model, hints, target, source)
    :nothing => if found != :hint and @marks.reaches_into(:target, target) {
      @spare.targets.push(target)  // Its match isn't a group, and the hint overrules it.
    } else {
      @decisions.push(decision)
    }
  }
}

// What hints change inside two paired groups. Each of these allows all that the later ones do, so
// the first that applies decides.
type Reach =
  // A `pair`, `skip`, `set` or `drop`. The fields that are left over compete with the outer
  // struct's.
  | matches
  // A `default` or a `recode`. Neither may change a match, so the groups are paired alone.
  | values
  // A `require` or a `zero`. The same goes for these, and they may not cost the result a field.
  | nils
  | nothing

fn furthest_reach(model: Model, hints: [Hint], marks: Marks, decision: Decision) -> Reach {
  target = decision.target
  :paired(source, _) = decision.choice else return :nothing
  if marks.has_via(target) or not are_groups(model, target, source) { return :nothing }
  if marks.reaches_into(:target, target) or marks.reaches_into(:source, source) { return :matches }
  if marks.gives_value_inside(target) { return :values }
  settles_nil = marks.nils.any(nil => {
    source.encloses(nil.mark.path)
      and not wholes.is_checked_whole(model, hints, marks, decision, nil)
  })

  if settles_nil { :nils } else { :nothing }
}

// A list counts as a group if its item would fill an optional one.
fn are_groups(model: Model, target: FieldPath, source: FieldPath) -> Bool {
  routes.single_group_in(model, target.type_id()) is not none
    and routes.group_in(model, source.type_id()) is not none
    and (model.shape(target.type_id()) is :pointer(_) or not source.is_list(model))
}

// Fails if a struct that both fields have would lose a field to its converter.
fn check_opened(model: Model, hints: [Hint], marks: Marks, target: FieldPath, source: FieldPath) {
  if not marks.context.opened.has(source.type_id()) { return }
  record = model.record_in(source.type_id()) else panic("only structs are opened")
  if model.record_in(target.type_id()) != record { return }

  // The field's name says more than the refusal of a type that can't be named.
  needs_converter = (marks.step_for_values(model, target, source) == :record) catch refusal {
    refusal == :unnameable and not model.types[record].is_nameable
  }

  if needs_converter {
    sharing.check_reachable(model, hints, marks.context.used, record)
  }
}

// The structs of two fields that are left to a converter.
pub fn converted_records(model: Model, target: FieldPath, source: FieldPath) -> RecordPair {
  RecordPair {
    from: model.record_in(source.type_id()) else panic("a struct is converted"),
    to: model.record_in(target.type_id()) else panic("a struct is converted"),
  }
}

// Only the groups that found no partner are searched for fields that have moved.
fn Pairing.pair_spares(edit self, model: Model, hints: [Hint], spare: Fields) {
  proved require @is_sound(model, hints)
  claim if succeeds {
    @is_sound(model, hints) and (old @history).is_prefix_of(@history)
  }

  var leaves = Fields {}
  for path in spare.targets {
    @add_leaves(model, hints, :target, path, 0, edit leaves.targets)
  }

  for path in spare.sources {
    @add_leaves(model, hints, :source, path, 0, edit leaves.sources)
  }

  // Hints may have paired one group with several, which each left the same fields spare.
  leaves.sources = Map.of(leaves.sources, path => (path.route, path)).values()
  round = @hold(model, leaves, :across_groups(@pinned_sources()))
  for decision in round.decisions { @decide(model, hints, decision) }
}

fn Pairing.pinned_sources(self) -> PinnedSources {
  var pinned = Map<Route, FieldPath>()
  for target, partner in @partners {
    if partner.is_pinned { pinned[target] = partner.source }
  }

  pinned
}

// The number of paths can grow exponentially with their length, and a field seldom moves far.
const max_groups_searched = 3

fn is_searched(model: Model, top: TypeId, path: FieldPath, depth: Int) -> Bool {
  depth < max_groups_searched
    and routes.single_group_in(model, path.type_id()) is not none
    and not path.is_recursive(model, top, skipped: path.outer)
}

// Adds a field to `leaves`, or else those inside it, if it's a group that's searched.
fn Pairing.add_leaves(
  edit self,
  model: Model,
  hints: [Hint],
  side: Side,
  path: FieldPath,
  depth: Int,
  edit leaves: List<FieldPath>,
) {
  proved require @is_sound(model, hints)
  claim if succeeds {
    @is_sound(model, hints) and (old @history).is_prefix_of(@history)
  }

  if not is_searched(model, @marks.records.on(side), path, depth)
      and not @marks.reaches_into(side, path) {
    return leaves.push(path)
  }

  for child in @enter(model, hints, side, path) {
    @add_leaves(model, hints, side, child, depth + 1, edit leaves)
  }
}

// Takes in the hints about a group, and returns its fields that are still to be matched.
fn Pairing.enter(
  edit self,
  model: Model,
  hints: [Hint],
  side: Side,
  group: FieldPath,
) -> List<FieldPath> {
  proved require @is_sound(model, hints)
  claim if succeeds {
    @is_sound(model, hints) and (old @history).is_prefix_of(@history)
  }

  match side {
    :source => @marks.enter_source(model, hints, group)
    :target => {
      settled = @marks.enter_target(model, hints, group)
      @decisions.append(settled)
    }
  }

  group.children(model, @marks.records.on(side))
    .filter(path => path.is_accessible() and not @marks.has_decided(side, path))
}

// A type only identifies a field if it's the one field of that type. Otherwise a pickup address
// that was removed could be taken for a delivery address that was added.
fn doubt_common_type(model: Model, records: RecordPair, decision: Decision) -> Decision {
  :paired(source, :record_type) = decision.choice else return decision
  key = evidence.record_key(model, source.type_id())
  is_common = [records.from, records.to].any(record => {
    fields = routes.fields_of(model, record)
    fields.count(field => evidence.record_key(model, field.type_id) == key) > 1
  })

  if is_common { Decision { ..decision, choice: :too_close([source]) } } else { decision }
}
