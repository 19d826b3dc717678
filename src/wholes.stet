// Tells whether a `require` ends inside a value that's passed on whole, which is to say assigned,
// or given to a function of the user's. Such a hint takes no group apart, since it can be checked
// first.
import ./context { Context }
import ./guide { Guide }
import ./hints { Hint, HintError }
import ./marks { Marks, NilMark }
import ./model { Model, RecordPair }
import ./pairing { Pairing }
import ./rounds { Decision }

// Whether this is a `require` for a field inside something that a match passes on whole.
pub fn is_checked_whole(
  model: Model,
  hints: [Hint],
  marks: Marks,
  decision: Decision,
  nil: NilMark,
) -> Bool {
  nil.absence == :is_error
    and decision.choice is :paired(source, _)
    and source.encloses(nil.mark.path)
    and arrives_in_a_whole(model, hints, marks, decision, nil.mark.path.route)
}

// Whether the source field at `route` only arrives as a part of something that's passed on whole,
// here or in a nested converter.
fn arrives_in_a_whole(
  model: Model,
  hints: [Hint],
  marks: Marks,
  decision: Decision,
  route: [Size],
) -> Bool {
  :paired(source, _) = decision.choice else return false
  if route.size <= source.route.size { return false }
  step = marks.step_for_values(model, decision.target, source) catch _ { return false }
  if step != :record { return step.passes_on_whole() }

  rest = route[source.route.size..]
  if rest.size == 1 { return false }  // It's one of the nested converter's own fields.
  records = pairing.converted_records(model, decision.target, source)
  nested = preview(model, hints, marks.context, records) else return false
  readers = nested.decisions.filter(each => {
    each.choice.sources().any(from => rest.starts_with(from.route) or from.route.starts_with(rest))
  })

  not readers.is_empty()
    and readers.all(each => arrives_in_a_whole(model, hints, nested.marks, each, rest))
}

// Pairs the fields of a nested converter afresh. It hasn't been planned yet, and whether it ever is
// depends on the answer. Every `require` is left out, since each would ask this question again, and
// in a struct that holds itself that would never end.
fn preview(model: Model, hints: [Hint], context: Frozen<Context>, records: RecordPair) -> Pairing? {
  others = hints.filter(hint => hint.advice is not :absent(_, :is_error))

  // An error is no reason to stop, since that converter may never be written. The group is taken
  // apart instead, which enters the same hints, and reports any mistake that's still there.
  nested = pairing.pair_fields(model, others, context, records) catch HintError(_) { return none }
  _ = Guide(model, others, nested) catch HintError(_) { return none }
  nested
}
