// The hints that bear on one converter, with their names resolved to paths from its two structs.
// A hint about a struct also counts where that struct is a group that's taken apart.
part guide_terms, guide_values

import ./context { Context }
import ./conversions { Absence, Conversion, Row, Rules, Table }
import ./hints { FieldName, Hint, HintError, Pair, Recode }
import ./lookup { Mark, find_mark, follow, is_about, names, names_group, resolve }
import ./model {
  Constant, Function, Model, RecordPair, Scalar, TypeId, has_pointer, has_pointer_at,
}
import ./pairing
import ./paths { FieldPath }
import ./rounds { Choice, Decision }
import ./routes { Route }
import ./user_functions { can_serve, suits }
import ./values { Literal, ValueError }

pub data Absent { mark: Mark, absence: Absence }

pub type Guide {
  pub readonly records: RecordPair,
  pub readonly context: Frozen<Context>,
  pub readonly targets: List<Mark> = [],  // paired, skipped or set
  paired_sources: List<Mark> = [],
  pub readonly dropped: List<Mark> = [],
  // required or zeroed, by the hints of groups that are taken apart
  pub readonly nil_marks: List<Absent> = [],
  absences: List<Absent> = [],         // by the hints of every group that has a match inside it
  vias: Map<Route, Function> = Map(),  // by target
  // defaulted or recoded, by the hints of groups that are taken apart
  pub readonly value_marks: List<Mark> = [],
  pub readonly defaults: Map<Route, Constant> = Map(),  // by target
  pub readonly tables: Map<Route, Table> = Map(),       // by target
  pub readonly lines_used: Set<Int> = Set(),
  // For the line of each `default` that has a match, whether some source of it could be missing.
  pub readonly default_needs: Map<Int, Bool> = Map(),
}

pub fn Guide.new(context: Frozen<Context>, records: RecordPair) -> Guide {
  Guide { records, context }
}

// Takes in the hints about the target group at `at`, and returns the fields that they skip or set.
pub fn Guide.enter_target(edit self, model: Model, hints: [Hint], at: FieldPath) -> List<Decision> {
  proved require @counts_only_marks(model, hints)
  claim if succeeds { @counts_only_marks(model, hints) }
  claim if succeeds {
    every decision in result {
      decision.choice is :skipped
        or decision.choice is :set(value)
          and is_set_to(model, hints, @records.to, decision.target.route, value)
    }
  }

  var decisions = List<Decision>()
  for hint in hints {
    match hint.advice {
      :skip(name) => {
        mark = resolve(model, @records.to, at, name, hint.line) else continue
        if @claim_target(mark) {
          decisions.push(Decision { target: mark.path, choice: :skipped })
        }
      }
      :set(name, literal) => {
        mark = resolve(model, @records.to, at, name, hint.line) else continue
        value = new_value(model, mark, literal)
        if @overrules_set(mark) {
          @lines_used.add(hint.line)
        } else if @claim_target(mark) {
          decisions.push(Decision { target: mark.path, choice: :set(value) })
        }
      }
      :fallback(name, _) | :recode(Recode { target: name, .. }) =>
        @value_marks.push(resolve(model, @records.to, at, name, hint.line) else continue)
      :pair(_) | :drop(_) | :absent(_, _) | :use_function(_) => {}
    }
  }

  decisions
}

pub fn Guide.enter_source(edit self, model: Model, hints: [Hint], at: FieldPath) {
  proved require @counts_only_marks(model, hints)
  claim if succeeds { @counts_only_marks(model, hints) }

  for hint in hints {
    match hint.advice {
      :drop(name) => {
        @dropped.push(resolve(model, @records.from, at, name, hint.line) else continue)
        @lines_used.add(hint.line)
      }
      :absent(name, absence) => {
        mark = resolve(model, @records.from, at, name, hint.line) else continue
        @nil_marks.push(Absent { mark, absence })
      }
      :pair(_) | :skip(_) | :use_function(_) | :set(_, _) | :fallback(_, _) | :recode(_) => {}
    }
  }
}

// Takes in the hints about two groups that are paired, and returns the pairs that they make.
pub fn Guide.enter_pair(
  edit self,
  model: Model,
  hints: [Hint],
  target: FieldPath,
  source: FieldPath,
) -> List<Decision> {
  proved require @counts_only_marks(model, hints)
  claim if succeeds { @counts_only_marks(model, hints) }
  claim if succeeds {
    every decision in result {
      decision.choice is :paired(from, _)
        and asks_for(model, hints, @records, decision.target.route, from.route)
    }
  }

  var decisions = List<Decision>()
  for hint in hints {
    :pair(pair) = hint.advice else continue
    if not names_group(model, @records.from, source.route, pair.source) { continue }
    to = resolve(model, @records.to, target, pair.target, hint.line) else continue
    from = resolve(model, @records.from, source, pair.source, hint.line) else continue
    if not @claim_target(to) { continue }
    if pair.via is some(name) {
      function = user_functions.find(model, name, hint.line)
      user_functions.check_fit(model, function, from.path.type_id(), to.path.type_id(), hint.line)
      @vias[to.path.route] = function
    }

    decisions.push(Decision { target: to.path, choice: :paired(from.path, :hint) })
    @paired_sources.push(from)
  }

  decisions
}

// Takes in each `require`, `zero`, `use`, `default` and `recode` that applies to one of these
// matches. One that's too close to call or will be refused counts, since the user needs the report
// to settle it.
pub fn Guide.enter_matches(edit self, model: Model, hints: [Hint], decisions: [Decision]) {
  proved require @counts_only_marks(model, hints)
  claim if succeeds and user_functions.are_named(model, hints, @context.used) {
    @counts_fairly(model, hints, decisions)
  }

  claim if succeeds { @knows_absences(model, hints, decisions) }
  claim if succeeds { @has_only_hinted_values(model, hints) }

  @enter_values(model, hints, decisions)
  @enter_absences(model, hints, decisions)
  @enter_uses(model, hints, decisions)
}

// This goes by the sources that are matched, and not by the groups that were taken apart, since a
// `pair` can read a field from any group.
fn Guide.enter_absences(edit self, model: Model, hints: [Hint], decisions: [Decision]) {
  proved require @counts_fairly(model, hints, decisions)
  claim if succeeds { @counts_fairly(model, hints, decisions) }
  claim if succeeds { @knows_absences(model, hints, decisions) }

  @absences = []
  sources = matched_sources(decisions)
  groups = groups_around(sources.keys())
  ordered = groups.keys()
  for done, group in ordered {
    invariant @counts_fairly(model, hints, decisions)
    invariant every each in @absences { is_hinted(model, @records.from, hints, each) }
    invariant every earlier in ordered[..done] {
      every hint in hints { is_entered(model, @records.from, @absences, earlier, hint) }
    }

    spec before = @absences
    for count, hint in hints {
      invariant @counts_fairly(model, hints, decisions)
      invariant before.is_prefix_of(@absences)
      invariant every each in @absences { is_hinted(model, @records.from, hints, each) }
      invariant every earlier in hints[..count] {
        is_entered(model, @records.from, @absences, group, earlier)
      }

      :absent(name, absence) = hint.advice else continue
      if not names_group(model, @records.from, group, name) { continue }
      mark = follow(model, @records.from, group, name, hint.line)
      if not model.holds_pointer(mark.path.type_id()) { continue }
      absent = Absent { mark, absence }
      if sources.has(mark.path.route)
          or groups.has(mark.path.route)
          or decisions.any(decision => @checks_whole(model, hints, decision, absent)) {
        prove names(model, @records.from, name, mark.path.route)
        prove bears_on(model, @records.from, hint, decisions)
        @lines_used.add(hint.line)
      }

      if is_first(@absences.map(each => each.mark), mark) { @absences.push(absent) }
    }
  }
}

fn matched_sources(decisions: [Decision]) -> Set<Route> {
  claim every route: [Size] {
    result.has(route) == any decision in decisions {
      any source: FieldPath {
        rounds.offers(decision.choice, source) and source.route == route
      }
    }
  }

  Set.of(decisions.flat_map(decision => decision.choice.sources().map(source => source.route)))
}

// A group comes before those inside it.
fn groups_around(fields: [Route]) -> Set<Route> {
  claim every group: [Size] {
    result.has(group) == any route in fields { routes.is_inside(route, group) }
  }

  var groups = Set<Route>()
  for route in fields {
    spec before = groups
    for size in 0..route.size {
      invariant every group: [Size] {
        groups.has(group) == (before.has(group) or group.size < size and routes.holds(group, route))
      }

      groups.add(copy route[..size])
    }
  }

  groups
}

fn Guide.enter_uses(edit self, model: Model, hints: [Hint], decisions: [Decision]) {
  proved require @counts_fairly(model, hints, decisions)
  claim if user_functions.are_named(model, hints, @context.used) {
    @counts_fairly(model, hints, decisions)
  }

  types = @matched_types(decisions)
  for line, function in @context.used {
    if types.any(((from, to, is_required)) => suits(model, function, from, to, is_required)) {
      @lines_used.add(line)
    }
  }
}

// The source's type and the target's for each match, and whether the source is required.
fn Guide.matched_types(self, decisions: [Decision]) -> Set<(TypeId, TypeId, Bool)> {
  claim every types in result {
    any decision in decisions {
      any source: FieldPath {
        rounds.offers(decision.choice, source)
          and types.0 == paths.type_of(source)
          and types.1 == paths.type_of(decision.target)
      }
    }
  }

  Set.of(
    decisions.flat_map(
      decision => decision.choice.sources().map(
        source => (source.type_id(), decision.target.type_id(), @absence(source.route) == :is_error)
      )
    )
  )
}

// Says why an unused hint does nothing here, if its function or field was at least found.
pub fn Guide.why_unused(self, model: Model, hint: Hint) -> Text? {
  match hint.advice {
    :use_function(name) => {
      function = @context.used[hint.line]
      types = "{model.label(function.from)} to {model.label(function.to)}"
      is_for_groups = routes.single_group_in(model, function.from) is not none
      "{name} converts {types}, which suits no pair of matched fields"
        + if is_for_groups { " (groups that a hint takes apart don't count)" } else { "" }
    }
    :absent(name, _) => {
      type_id =
        (try @nil_marks.first_where(each => each.mark.line == hint.line)).mark.path.type_id()
      field = name.dotted()
      if model.holds_pointer(type_id) {
        "{field} has no match, and nor has any field inside it"
      } else {
        "{field} has type {model.label(type_id)}, which isn't a pointer or a list of pointers"
      }
    }
    :fallback(name, _) | :recode(Recode { target: name, .. }) => if @value_marks.any(
      mark => mark.line == hint.line
    ) {
      "{name.dotted()} has no match"
    } else {
      none
    }
    :pair(_) | :skip(_) | :drop(_) | :set(_, _) => none
  }
}

fn Guide.claim_target(edit self, mark: Mark) -> Bool {
  @lines_used.add(mark.line)
  if not is_first(@targets, mark) { return false }
  @targets.push(mark)
  true
}

// Returns false if a hint on an outer struct, which is more specific, has decided this field. One
// on an inner struct only comes first if a `pair` reached into its group, and it can't be undone.
fn is_first(marks: [Mark], mark: Mark) -> Bool {
  earlier = marks.first_where(other => other.path.route == mark.path.route) else return true
  if earlier.depth < mark.depth { return false }
  fail HintError {
    line: mark.line,
    message: "line {earlier.line} also decides {mark.path.dotted()}",
  }
}

pub fn Guide.has_target(self, path: FieldPath) -> Bool {
  @targets.any(mark => mark.path.route == path.route)
}

pub fn Guide.has_source(self, path: FieldPath) -> Bool {
  @drops(path) or @paired_sources.any(mark => mark.path.route == path.route)
}

pub fn Guide.drops(self, path: FieldPath) -> Bool {
  @dropped.any(mark => mark.path.route == path.route)
}

pub fn Guide.absence(self, source: [Size]) -> Absence {
  claim if @absences.any(each => each.mark.path.route == source) {
    @absences.any(each => each.mark.path.route == source and each.absence == result)
  } else {
    result == :must_be_kept
  }

  @absences.first_where(each => each.mark.path.route == source)?.absence else :must_be_kept
}

// Whether the target has to show that an optional group is missing. No hint settles an empty list.
pub fn Guide.is_unsettled(self, model: Model, group: FieldPath) -> Bool {
  @absence(group.route) == :must_be_kept or group.is_list(model)
}

pub spec fn Guide.requires(self, path: FieldPath) -> Bool {
  @absences.any(each => each.absence == :is_error and each.mark.path == path)
}

// The required fields inside a group. The group's own conversion may know nothing of them.
pub fn Guide.required_inside(self, group: FieldPath) -> List<FieldPath> {
  claim every path: FieldPath {
    if @requires(path) and routes.is_inside(path.route, group.route) { result.has(path) }
  }

  @absences
    .filter(each => each.absence == :is_error and group.encloses(each.mark.path))
    .map(each => each.mark.path)
}

pub fn Guide.has_via(self, target: FieldPath) -> Bool { @vias.has(target.route) }

pub fn Guide.rules(self, target: FieldPath, source: FieldPath) -> Rules {
  claim result.absence == @absence(source.route)

  var rules = @context.rules(source.type_id(), @vias.get(target.route))
  rules.absence = @absence(source.route)
  rules.has_default = @defaults.has(target.route)
  if @tables.get(target.route) is some(given) {
    rules.recoding = given
    rules.functions = []  // A `recode` overrules them.
  }

  rules
}

pub fn Guide.reaches_into_target(self, group: FieldPath) -> Bool {
  @targets.any(mark => group.encloses(mark.path))
}

// A `require` or a `zero` doesn't count, since it has no say in which fields are paired.
pub fn Guide.reaches_into_source(self, group: FieldPath) -> Bool {
  [@paired_sources, @dropped].any(marks => marks.any(mark => group.encloses(mark.path)))
}

// Whether a `require` or a `zero` needs a match's source taken apart.
pub fn Guide.settles_nil_inside(self, model: Model, hints: [Hint], decision: Decision) -> Bool {
  :paired(source, _) = decision.choice else return false
  @nil_marks.any(each => {
    source.encloses(each.mark.path) and not @checks_whole(model, hints, decision, each)
  })
}

// Whether this is a `require` for a field inside something that a match passes on whole.
pub fn Guide.checks_whole(
  self,
  model: Model,
  hints: [Hint],
  decision: Decision,
  absent: Absent,
) -> Bool {
  absent.absence == :is_error
    and decision.choice is :paired(source, _)
    and source.encloses(absent.mark.path)
    and pairing.passes_on_whole(model, hints, self, decision, absent.mark.path.route)
}
