// What the hints say about converting each field of one converter. It's made once the fields are
// paired, since a hint about a struct counts wherever a match lies inside that struct.
part guide_terms, guide_values

import ./context { Context }
import ./conversions { Absence, Row, Rules, Table }
import ./hint_values
import ./hints { Hint, HintError, Recode }
import ./lookup { Mark, follow, is_about, names, names_group }
import ./marks { Marks, NilMark }
import ./model { Constant, Function, Model, RecordPair, TypeId, has_pointer, has_pointer_at }
import ./pairing { Pairing }
import ./paths { FieldPath }
import ./rounds { Choice, Decision }
import ./routes { Route }
import ./user_functions { can_serve, suits, suits_required }
import ./values { Literal }
import ./wholes

pub type Guide {
  pub readonly records: RecordPair,
  pub readonly context: Frozen<Context>,
  absences: Map<Route, NilMark> = Map(),  // by source
  vias: Map<Route, Function>,             // by target, as are the next two
  pub readonly defaults: Map<Route, Constant> = Map(),
  pub readonly tables: Map<Route, Table> = Map(),
  pub readonly lines_used: Set<Int> = Set(),
  // For the line of each `default` that has a match, whether some source of it could be missing.
  pub readonly default_needs: Map<Int, Bool> = Map(),
}

// Takes in each `require`, `zero`, `use`, `default` and `recode` that applies to a match. One
// that's too close to call or will be refused counts, since the user needs the report to settle it.
pub fn Guide.new(model: Model, hints: [Hint], paired: Pairing) -> Guide {
  claim if succeeds { result.records == paired.marks.records }
  claim if succeeds and user_functions.are_named(model, hints, paired.marks.context.used) {
    result.counts_fairly(model, hints, paired.decisions)
  }

  // **No `require` is missed, and no nil becomes a zero without a `zero` that names its field.**
  claim if succeeds { result.knows_absences(model, hints, paired.decisions) }

  claim if succeeds { result.has_only_hinted_values(model, hints) }

  marks = paired.marks
  var guide = Guide { records: marks.records, context: marks.context, vias: marks.vias }
  guide.enter_values(model, hints, paired)
  guide.enter_absences(model, hints, paired)
  guide.enter_uses(model, hints, paired.decisions)
  guide
}

// This goes by the sources that are matched, and not by the groups that were taken apart, since a
// `pair` can read a field from any group.
fn Guide.enter_absences(edit self, model: Model, hints: [Hint], paired: Pairing) {
  proved require @counts_fairly(model, hints, paired.decisions) and @absences.is_empty()
  claim if succeeds { @counts_fairly(model, hints, paired.decisions) }
  claim if succeeds { @knows_absences(model, hints, paired.decisions) }

  decisions = paired.decisions
  sources = matched_sources(decisions)
  groups = groups_around(sources.keys())
  ordered = groups.keys()
  for done, group in ordered {
    invariant @counts_fairly(model, hints, decisions)
    invariant @has_only_hinted_absences(model, hints)
    invariant every earlier in ordered[..done] {
      every hint in hints { is_entered(model, @records.from, @absences, earlier, hint) }
    }

    spec before = @absences
    for count, hint in hints {
      invariant @counts_fairly(model, hints, decisions)
      invariant every route, _ in before { @absences.has(route) }
      invariant @has_only_hinted_absences(model, hints)
      invariant every earlier in hints[..count] {
        is_entered(model, @records.from, @absences, group, earlier)
      }

      :absent(name, absence) = hint.advice else continue
      if not names_group(model, @records.from, group, name) { continue }
      mark = follow(model, @records.from, group, name, hint.line)
      if not model.holds_pointer(mark.path.type_id()) { continue }
      nil = NilMark { mark, absence }
      if sources.has(mark.path.route)
          or groups.has(mark.path.route)
          or decisions.any(
            decision => wholes.is_checked_whole(model, hints, paired.marks, decision, nil)
          ) {
        prove names(model, @records.from, name, mark.path.route)
        prove bears_on(model, @records.from, hint, decisions)
        @lines_used.add(hint.line)
      }

      route = mark.path.route
      if lookup.is_first(mark, @absences.get(route)?.mark) { @absences[route] = nil }
    }
  }
}

fn matched_sources(decisions: [Decision]) -> Set<Route> {
  claim every route: [Size] {
    result.has(route) == any decision in decisions {
      any source: FieldPath {
        rounds.offers(decision.choice, source) and source.route == route
      }
    }
  }

  Set.of(decisions.flat_map(decision => decision.choice.sources().map(source => source.route)))
}

// A group comes before those inside it.
fn groups_around(fields: [Route]) -> Set<Route> {
  claim every group: [Size] {
    result.has(group) == any route in fields { routes.is_inside(route, group) }
  }

  var groups = Set<Route>()
  for route in fields {
    spec before = groups
    for size in 0..route.size {
      invariant every group: [Size] {
        groups.has(group) == (before.has(group) or group.size < size and routes.holds(group, route))
      }

      groups.add(copy route[..size])
    }
  }

  groups
}

fn Guide.enter_uses(edit self, model: Model, hints: [Hint], decisions: [Decision]) {
  proved require @counts_fairly(model, hints, decisions)
  claim if user_functions.are_named(model, hints, @context.used) {
    @counts_fairly(model, hints, decisions)
  }

  types = @matched_types(decisions)
  for line, function in @context.used {
    is_used = types.any(((from, to, is_required)) => {
      if is_required {
        suits_required(model, function, from, to)
      } else {
        suits(model, function, from, to)
      }
    })

    if is_used { @lines_used.add(line) }
  }
}

// The source's type and the target's for each match, and whether the source is required.
fn Guide.matched_types(self, decisions: [Decision]) -> Set<(TypeId, TypeId, Bool)> {
  claim every types in result {
    any decision in decisions {
      any source: FieldPath {
        rounds.offers(decision.choice, source)
          and types.0 == paths.type_of(source)
          and types.1 == paths.type_of(decision.target)
      }
    }
  }

  Set.of(
    decisions.flat_map(
      decision => decision.choice.sources().map(
        source => (source.type_id(), decision.target.type_id(), @absence(source.route) == :is_error)
      )
    )
  )
}

pub fn Guide.absence(self, source: [Size]) -> Absence {
  claim if @absences.get(source) is some(nil) {
    result == nil.absence
  } else {
    result == :must_be_kept
  }

  @absences.get(source)?.absence else :must_be_kept
}

// Whether the target has to show that an optional group is missing. No hint settles an empty list.
pub fn Guide.is_unsettled(self, model: Model, group: FieldPath) -> Bool {
  @absence(group.route) == :must_be_kept or group.is_list(model)
}

pub spec fn Guide.requires(self, path: FieldPath) -> Bool {
  any _, nil in @absences { nil.absence == :is_error and nil.mark.path == path }
}

// The required fields inside a group. The group's own conversion may know nothing of them.
pub fn Guide.required_inside(self, group: FieldPath) -> List<FieldPath> {
  claim every path: FieldPath {
    if @requires(path) and routes.is_inside(path.route, group.route) { result.has(path) }
  }

  @absences.filter_map((_, nil) => {
    if nil.absence == :is_error and group.encloses(nil.mark.path) { nil.mark.path } else { none }
  })
}

pub fn Guide.rules(self, target: FieldPath, source: FieldPath) -> Rules {
  claim result.absence == @absence(source.route)

  var rules = @context.rules(source.type_id(), @vias.get(target.route))
  rules.absence = @absence(source.route)
  rules.has_default = @defaults.has(target.route)
  if @tables.get(target.route) is some(given) {
    rules.recoding = given
    rules.functions = []  // A `recode` overrules them.
  }

  rules
}
