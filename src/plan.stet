// Settles what becomes of every field. The code and the report are both written from this plan.
import ./codes { ChangesInside }
import ./context { Context }
import ./conversions { Conversion, Refusal, Row, Rules }
import ./evidence { Evidence }
import ./groups { Made }
import ./guide { Guide }
import ./hints { Hint, HintError }
import ./idle_hints
import ./marks { Marks }
import ./model { Constant, Model, RecordPair, TypeId, has_record_at }
import ./pairing { Pairing }
import ./paths { FieldPath }
import ./refusals { keeps_absence, must_fill }
import ./rounds { Choice, Decision }
import ./routes { Route }
import ./screens { Screens }
import ./zeros

pub data Fill { source: FieldPath, evidence: Evidence, conversion: Conversion, fallback: Constant? }

pub type Gap =
  | no_match
  | hidden   // the output package can't reach the field
  | skipped  // by a hint
  | too_close(List<FieldPath>)
  | refused(FieldPath, Refusal)

pub type Outcome = filled(Fill) | set(Constant) | unfilled(Gap)
pub data Entry { target: FieldPath, outcome: Outcome }

// What a `set` or a `default` gives the field.
pub fn Entry.hinted_value(self) -> Constant? {
  match @outcome {
    :set(value) => value
    :filled(fill) => fill.fallback
    :unfilled(_) => none
  }
}

pub type Converter {
  pub readonly records: RecordPair,
  pub readonly entries: List<Entry>,
  pub readonly dropped: List<FieldPath>,
  pub readonly made: List<Made>,
  pub readonly marks: Marks,
  pub readonly guide: Guide,
  paired: ProofOnly<Pairing>,  // what the entries were made from
}

pub data Plan { converters: List<Converter>, screens: Screens, zeroed: List<RecordPair> }

// Whether an entry leaves the fields inside it to the converter for `nested`.
spec fn leaves_to(model: Model, entry: Entry, nested: RecordPair) -> Bool {
  entry.outcome is :filled(fill)
    and conversions.ends_in(fill.conversion, :record)
    and (any depth: Size {
      has_record_at(model, fill.source.type_id(), depth, nested.from)
    })
    and any depth: Size {
      has_record_at(model, entry.target.type_id(), depth, nested.to)
    }
}

// Whether each line that a converter counts as used has a hint that applies to it.
spec fn counts_fairly(model: Model, hints: [Hint], converter: Converter) -> Bool {
  converter.marks.counts_fairly(model, hints)
    and converter.guide.counts_fairly(model, hints, converter.paired.decisions)
}

// Whether each field is filled from a source that a hint names, or that won a round with no tie.
spec fn guesses_nothing(model: Model, hints: [Hint], converter: Converter) -> Bool {
  opaque
  every entry in converter.entries {
    if entry.outcome is :filled(fill) {
      any decision in converter.paired.decisions {
        decision.target.route == entry.target.route
          and decision.choice == :paired(fill.source, fill.evidence)
          and converter.paired.is_no_guess(model, hints, decision)
      }
    }
  }
}

// Whether each value, default and table is one that a hint gives for its field.
spec fn invents_no_value(model: Model, hints: [Hint], converter: Converter) -> Bool {
  opaque
  every entry in converter.entries { has_hinted_values(model, hints, converter.records.to, entry) }
}

spec fn has_hinted_values(model: Model, hints: [Hint], top: TypeId, entry: Entry) -> Bool {
  target = entry.target.route
  match entry.outcome {
    :set(value) => marks.is_set_to(model, hints, top, target, value)
    :filled(fill) => (if fill.fallback is some(value) {
      guide.is_default_of(model, hints, top, target, value)
    } else {
      true
    })
      and every rows: List<Row> {
        every kept: Conversion? {
          if conversions.ends_in(fill.conversion, :recode(rows, kept)) {
            guide.is_table_of(model, hints, top, target, rows, keeps: kept is not none)
          }
        }
      }
    :unfilled(_) => true
  }
}

pub fn plan(model: Model, hints: [Hint], roots: [RecordPair]) -> Plan {
  proved require hints.all_distinct(hint => hint.line)

  // **A hint that applies to nothing is never accepted.**
  claim if succeeds {
    every hint in hints {
      result.converters.any(
        converter => converter.marks.is_marked(model, hint)
          or converter.guide.applies(model, hint, converter.paired.decisions)
      ) or screens.applies(model, hint, types_passed_on(result.converters))
    }
  }

  // **No tie is broken.**
  claim if succeeds {
    every converter in result.converters { guesses_nothing(model, hints, converter) }
  }

  // **A field gets a value only from a hint that names both, and keeps an unlisted code only if its
  // hint says so.**
  claim if succeeds {
    every converter in result.converters { invents_no_value(model, hints, converter) }
  }

  // **Each struct that's asked for or nested has exactly one converter.**
  claim if succeeds {
    every root in roots {
      result.converters.any(converter => converter.records == root)
    }
  }

  claim if succeeds {
    every converter in result.converters {
      every entry in converter.entries {
        every nested: RecordPair {
          if leaves_to(model, entry, nested) {
            result.converters.any(other => other.records == nested)
          }
        }
      }
    }
  }

  claim if succeeds {
    result.converters.all_distinct(converter => converter.records)
  }

  converters = plan_converters(model, hints, roots)
  checked = screens.plan(model, hints, types_passed_on(converters))
  zeroed = zeros.find(model, converters)
  idle_hints.check(model, hints, converters, checked, zeroed.all)
  Plan { converters, screens: checked, zeroed: zeroed.with_values }
}

// Plans a converter for each of `roots`, and then for each pair of structs that those need.
fn plan_converters(model: Model, hints: [Hint], roots: [RecordPair]) -> List<Converter> {
  claim if succeeds {
    every converter in result { counts_fairly(model, hints, converter) }
  }

  claim if succeeds {
    every converter in result { guesses_nothing(model, hints, converter) }
  }

  claim if succeeds {
    every converter in result { invents_no_value(model, hints, converter) }
  }

  claim if succeeds {
    every root in roots { result.any(converter => converter.records == root) }
  }

  claim if succeeds {
    every converter in result {
      every entry in converter.entries {
        every nested: RecordPair {
          if leaves_to(model, entry, nested) { result.any(other => other.records == nested) }
        }
      }
    }
  }

  claim if succeeds { result.all_distinct(converter => converter.records) }

  changes_inside = codes.find_changes_inside(model)
  context = Frozen.of(Context(model, hints, changes_inside))
  var wanted = List<RecordPair>(), converters = List<Converter>()
  for root in roots { wanted.push_unique(root) }
  while converters.size < wanted.size {
    invariant converters.size <= wanted.size
    invariant wanted.all_distinct(records => records)
    invariant every converter in converters { counts_fairly(model, hints, converter) }
    invariant every converter in converters { guesses_nothing(model, hints, converter) }
    invariant every converter in converters { invents_no_value(model, hints, converter) }
    invariant every root in roots { wanted.has(root) }
    invariant every at, converter in converters { converter.records == wanted[at] }
    invariant every converter in converters {
      every entry in converter.entries {
        every nested: RecordPair {
          if leaves_to(model, entry, nested) { wanted.has(nested) }
        }
      }
    }

    next = wanted[converters.size]
    paired = pairing.pair_fields(model, hints, context, next)
    converter = plan_converter(model, changes_inside, next, paired, Guide(model, hints, paired))
    prove invents_no_value(model, hints, converter)
    spec earlier = wanted
    for at, entry in converter.entries {
      invariant earlier.is_prefix_of(wanted) and wanted.all_distinct(records => records)
      invariant every done in converter.entries[..at] {
        every nested: RecordPair {
          if leaves_to(model, done, nested) { wanted.has(nested) }
        }
      }

      if records_needed(model, entry) is some(records) { wanted.push_unique(records) }
    }

    converters.push(converter)
  }

  converters
}

fn types_passed_on(converters: [Converter]) -> List<TypeId> {
  converters.flat_map(converter => converter.entries.filter_map(type_passed_on))
}

// The source's type, if an entry assigns what's in it or gives that to a function of the user's.
pub fn type_passed_on(entry: Entry) -> TypeId? {
  :filled(fill) = entry.outcome else return none
  if fill.conversion.passes_on_whole() { fill.source.type_id() } else { none }
}

pub fn records_needed(model: Model, entry: Entry) -> RecordPair? {
  claim every nested: RecordPair {
    if leaves_to(model, entry, nested) { result == nested }
  }

  :filled(fill) = entry.outcome else return none
  if fill.conversion.innermost() is not :record { return none }
  pairing.converted_records(model, entry.target, fill.source)
}

// Whether a decision is about a real field, and no other is about that field or a group around it.
spec fn stands_alone(
  model: Model,
  records: RecordPair,
  decision: Decision,
  paired: Pairing,
) -> Bool {
  routes.is_field(model, records.to, decision.target.route) and every other in paired.decisions {
    other == decision or not routes.holds(other.target.route, decision.target.route)
  }
}

fn plan_converter(
  model: Model,
  changes_inside: ChangesInside,
  records: RecordPair,
  paired: Pairing,
  guide: Guide,
) -> Converter {
  proved require codes.misses_none(model, changes_inside)
  claim result.records == records
  claim identical(result.guide, guide) and identical(result.paired, paired)
  claim identical(result.marks, paired.marks)

  // **Every target field has exactly one entry,** its own or that of a group that it's in.
  claim routes.leaves_nothing_out(
    model,
    records.to,
    result.entries.map(entry => entry.target.route),
  )
  claim routes.holds_nothing_twice(result.entries.map(entry => entry.target.route))

  // **Every source field is read or listed as dropped.**
  claim every leaf: [Size] {
    if routes.is_leaf(model, records.from, leaf) {
      (any entry in result.entries {
        entry.outcome is :filled(fill) and routes.holds(fill.source.route, leaf)
      }) or any path in result.dropped { routes.holds(path.route, leaf) }
    }
  }

  // **No field is filled by a conversion that could lose data.**
  claim every entry in result.entries {
    if entry.outcome is :filled(fill) {
      conversions.loses_nothing(
        model,
        fill.source.type_id(),
        entry.target.type_id(),
        guide.rules(entry.target, fill.source),
        fill.conversion,
      )
    }
  }

  // **A renumbered code is never carried over by value.**
  claim every entry in result.entries {
    if entry.outcome is :filled(fill)
        and codes.is_renumbered(model, fill.source.type_id(), entry.target.type_id()) {
      not fill.conversion.is_by_value()
    }
  }

  // **A nil pointer in a required field always fails the conversion that reads it.**
  claim every entry in result.entries {
    if entry.outcome is :filled(fill) and guide.absence(fill.source.route) == :is_error {
      conversions.fails_on_every_nil(model, fill.source.type_id(), fill.conversion)
    }
  }

  // **A struct that's opened is never assigned whole.**
  claim every entry in result.entries {
    if entry.outcome is :filled(fill) and guide.context.opened.has(fill.source.type_id()) {
      not conversions.ends_in(fill.conversion, :assign)
    }
  }

  // **A field is only filled from the source that it was paired with.**
  claim every entry in result.entries {
    if entry.outcome is :filled(fill) {
      any decision in paired.decisions {
        decision.target.route == entry.target.route
          and decision.choice == :paired(fill.source, fill.evidence)
      }
    }
  }

  // **A field has just the value, the default and the table that were found for it.**
  claim every entry in result.entries {
    match entry.outcome {
      :set(value) => any decision in paired.decisions {
        decision.target.route == entry.target.route and decision.choice == :set(value)
      }
      :filled(fill) => fill.fallback == guide.defaults.get(entry.target.route)
        and conversions.follows(fill.conversion.innermost(), guide.tables.get(entry.target.route))
      :unfilled(_) => true
    }
  }

  // **A missing group never becomes zeros,** unless a hint says what its nil means.
  claim every entry in result.entries {
    if entry.outcome is :filled(fill) {
      keeps_absence(model, fill.source, entry.target, paired, guide)
    }
  }

  // **A pair is never refused without cause.**
  claim every decision in paired.decisions {
    if decision.choice is :paired(source, _) and stands_alone(model, records, decision, paired) {
      any entry in result.entries {
        entry.target.route == decision.target.route
          and (entry.outcome is :filled(_)
            or not must_fill(model, changes_inside, source, entry.target, paired, guide))
      }
    }
  }

  choices = Map.of(paired.decisions, decision => (decision.target.route, decision.choice))
  parts = routes.divide(model, records.to, choices.keys())
  prove every decision in paired.decisions {
    if stands_alone(model, records, decision, paired) {
      parts.has(decision.target.route) and choices.get(decision.target.route) == decision.choice
    }
  }

  entries = parts.map(route => {
    target = FieldPath.at(model, records.to, route)
    Entry {
      target,
      outcome: outcome_for(model, changes_inside, target, choices.get(route), paired, guide),
    }
  })

  used = entries.filter_map(route_read)
  unread = routes.divide(model, records.from, used).filter(route => not used.has(route))
  Converter {
    records,
    entries,
    dropped: unread.map(route => FieldPath.at(model, records.from, route)),
    made: groups.made_for_values(model, entries, paired, guide),
    marks: paired.marks,
    guide,
    paired: proof_only(paired),
  }
}

fn route_read(entry: Entry) -> Route? {
  if entry.outcome is :filled(fill) { fill.source.route } else { none }
}

fn outcome_for(
  model: Model,
  changes_inside: ChangesInside,
  target: FieldPath,
  choice: read Choice?,
  paired: Pairing,
  guide: Guide,
) -> Outcome {
  claim if choice is some(:paired(source, _))
      and must_fill(model, changes_inside, source, target, paired, guide) {
    result is :filled(_)
  }

  match choice {
    none => :unfilled(if target.is_accessible() { :no_match } else { :hidden })
    some(:skipped) => :unfilled(:skipped)
    some(:set(value)) => :set(value)
    some(:too_close(rivals)) => :unfilled(:too_close(rivals))
    some(:paired(source, evidence)) => {
      conversion = refusals.convert(
        model, changes_inside, source, target, paired, guide,
      ) catch refusal {
        return :unfilled(:refused(source, refusal))
      }

      :filled(Fill { source, evidence, conversion, fallback: guide.defaults.get(target.route) })
    }
  }
}
