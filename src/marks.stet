// Notes the fields that hints name, group by group, while a converter's fields are being paired.
// The marks say which fields are spoken for and which groups have to be taken apart. What a hint
// means for a field's conversion is only settled afterwards, in guide.stet.
part marks_terms

import ./context { Context }
import ./conversions { Absence, Conversion }
import ./hint_values
import ./hints { Hint, Recode }
import ./lookup { Mark, names, names_group, resolve }
import ./model { Constant, Function, Model, RecordPair, Side, TypeId }
import ./paths { FieldPath }
import ./rounds { Decision }
import ./routes { Route }
import ./user_functions
import ./values

// The mark of a `require` or a `zero`.
pub data NilMark { mark: Mark, absence: Absence }

pub type Marks {
  pub readonly records: RecordPair,
  pub readonly context: Frozen<Context>,
  pub readonly targets: List<Mark> = [],  // paired, skipped or set
  pub readonly valued: List<Mark> = [],   // defaulted or recoded
  paired_sources: List<Mark> = [],
  pub readonly dropped: List<Mark> = [],
  pub readonly nils: List<NilMark> = [],
  pub readonly vias: Map<Route, Function> = Map(),  // by target
  pub readonly lines_used: Set<Int> = Set(),        // by a `pair`, a `skip`, a `set` or a `drop`
}

pub fn Marks.new(context: Frozen<Context>, records: RecordPair) -> Marks {
  Marks { records, context }
}

// Takes in the hints about the target group at `at`, and returns the fields that they skip or set.
pub fn Marks.enter_target(edit self, model: Model, hints: [Hint], at: FieldPath) -> List<Decision> {
  proved require @counts_fairly(model, hints)
  claim if succeeds { @counts_fairly(model, hints) }
  claim if succeeds {
    every decision in result {
      decision.choice is :skipped
        or decision.choice is :set(value)
          and is_set_to(model, hints, @records.to, decision.target.route, value)
    }
  }

  var decisions = List<Decision>()
  for hint in hints {
    match hint.advice {
      :skip(name) => {
        mark = resolve(model, @records.to, at, name, hint.line) else continue
        if @claim_target(mark) {
          decisions.push(Decision { target: mark.path, choice: :skipped })
        }
      }
      :set(name, literal) => {
        mark = resolve(model, @records.to, at, name, hint.line) else continue
        value = hint_values.for_target(model, mark, literal)
        if @overrules_set(mark) {
          @lines_used.add(hint.line)
        } else if @claim_target(mark) {
          decisions.push(Decision { target: mark.path, choice: :set(value) })
        }
      }
      :fallback(name, _) | :recode(Recode { target: name, .. }) =>
        @valued.push(resolve(model, @records.to, at, name, hint.line) else continue)
      :pair(_) | :drop(_) | :absent(_, _) | :use_function(_) => {}
    }
  }

  decisions
}

pub fn Marks.enter_source(edit self, model: Model, hints: [Hint], at: FieldPath) {
  proved require @counts_fairly(model, hints)
  claim if succeeds { @counts_fairly(model, hints) }

  for hint in hints {
    match hint.advice {
      :drop(name) => {
        @dropped.push(resolve(model, @records.from, at, name, hint.line) else continue)
        @lines_used.add(hint.line)
      }
      :absent(name, absence) => {
        mark = resolve(model, @records.from, at, name, hint.line) else continue
        @nils.push(NilMark { mark, absence })
      }
      :pair(_) | :skip(_) | :use_function(_) | :set(_, _) | :fallback(_, _) | :recode(_) => {}
    }
  }
}

// Takes in the hints about two groups that are paired, and returns the pairs that they make.
pub fn Marks.enter_pair(
  edit self,
  model: Model,
  hints: [Hint],
  target: FieldPath,
  source: FieldPath,
) -> List<Decision> {
  proved require @counts_fairly(model, hints)
  claim if succeeds { @counts_fairly(model, hints) }
  claim if succeeds {
    every decision in result {
      decision.choice is :paired(from, _)
        and asks_for(model, hints, @records, decision.target.route, from.route)
    }
  }

  var decisions = List<Decision>()
  for hint in hints {
    :pair(pair) = hint.advice else continue
    if not names_group(model, @records.from, source.route, pair.source) { continue }
    to = resolve(model, @records.to, target, pair.target, hint.line) else continue
    from = resolve(model, @records.from, source, pair.source, hint.line) else continue
    if not @claim_target(to) { continue }
    if pair.via is some(name) {
      function = user_functions.find(model, name, hint.line)
      user_functions.check_fit(model, function, from.path.type_id(), to.path.type_id(), hint.line)
      @vias[to.path.route] = function
    }

    decisions.push(Decision { target: to.path, choice: :paired(from.path, :hint) })
    @paired_sources.push(from)
  }

  decisions
}

fn Marks.claim_target(edit self, mark: Mark) -> Bool {
  @lines_used.add(mark.line)
  earlier: read Mark? = @targets.first_where(other => other.path.route == mark.path.route)
  if not lookup.is_first(mark, earlier) { return false }
  @targets.push(mark)
  true
}

// Whether a hint has decided this field, so that no match is looked for.
pub fn Marks.has_decided(self, side: Side, path: FieldPath) -> Bool {
  @any_decided(side, field => field.route == path.route)
}

// Whether a hint has decided a field inside this group.
pub fn Marks.reaches_into(self, side: Side, group: FieldPath) -> Bool {
  @any_decided(side, field => group.encloses(field))
}

// Only a `pair`, a `skip`, a `set` and a `drop` have a say in which fields are paired.
fn Marks.any_decided(self, side: Side, is_wanted: fn(FieldPath) -> Bool) -> Bool {
  match side {
    :target => @targets.any(mark => is_wanted(mark.path))
    :source => @paired_sources.any(mark => is_wanted(mark.path))
      or @dropped.any(mark => is_wanted(mark.path))
  }
}

pub fn Marks.drops(self, path: FieldPath) -> Bool {
  @dropped.any(mark => mark.path.route == path.route)
}

pub fn Marks.has_via(self, target: FieldPath) -> Bool { @vias.has(target.route) }

// What would be done with each value of a source, as far as that's known while fields are paired.
pub fn Marks.step_for_values(
  self,
  model: Model,
  target: FieldPath,
  source: FieldPath,
) -> Conversion {
  rules = @context.rules(source.type_id(), @vias.get(target.route))
  conversions.step_for_values(model, source.type_id(), target.type_id(), rules)
}

// Whether a `default` or a `recode` needs this group taken apart. Those have no say in which fields
// are paired.
pub fn Marks.gives_value_inside(self, group: FieldPath) -> Bool {
  @valued.any(mark => group.encloses(mark.path))
}

// Whether a hint on an outer struct needs a match for the field that a `set` names.
pub fn Marks.overrules_set(self, mark: Mark) -> Bool {
  @valued.any(other => other.path.route == mark.path.route and other.depth < mark.depth)
}

// Whether a hint on an outer struct pairs, skips or sets this field.
pub fn Marks.has_outer_hint(self, mark: Mark) -> Bool {
  @targets.any(other => other.path.route == mark.path.route and other.depth < mark.depth)
}
