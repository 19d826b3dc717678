// Finds the structs that are *zeroed*: there in the result, though a `zero` has let their source be
// missing. No converter is called for one, but it still gets what's set or defaulted in it.
import graph
import ./conversions { Conversion }
import ./guide { Guide }
import ./model { Model, RecordPair, TypeId }
import ./paths { FieldPath }
import ./plan { Converter, Entry }

pub data Zeros {
  all: Set<RecordPair>,
  with_values: List<RecordPair>,  // of their own, or in a struct that's zeroed along with them
}

pub fn find(model: Model, converters: [Converter]) -> Zeros {
  var outermost = List<RecordPair>()
  var inner = Map<RecordPair, List<RecordPair>>(), outer = Map<RecordPair, List<RecordPair>>()
  for converter in converters {
    for entry in converter.entries {
      nested = plan.records_needed(model, entry) else continue
      if may_be_zeroed(model, converter.guide, entry) { outermost.push(nested) }
      if is_in_place(model, entry.target.type_id()) {
        inner.get_or_insert(converter.records, []).push(nested)
        outer.get_or_insert(nested, []).push(converter.records)
      }
    }
  }

  all = graph.reachable(outermost, records => inner.get(records) else [])
  hinted = converters
    .filter(converter => converter.entries.any(entry => entry.hinted_value() is not none))
    .map(converter => converter.records)
  with_values = graph.reachable(hinted, records => outer.get(records) else []).intersection(all)
  Zeros { all, with_values: with_values.keys() }
}

fn may_be_zeroed(model: Model, guide: Guide, entry: Entry) -> Bool {
  :filled(fill) = entry.outcome else return false
  skips_struct(model, fill.conversion, entry.target.type_id())
    or is_in_zeroed_group(model, guide, fill.source) and is_in_place(model, entry.target.type_id())
}

pub fn is_in_zeroed_group(model: Model, guide: Guide, source: FieldPath) -> Bool {
  source.optional_groups(model).any(group => guide.absence(group.route) == :is_zero)
}

// Whether a conversion passes over a nil whose target has no nil to show for it.
fn skips_struct(model: Model, how: Conversion, to: TypeId) -> Bool {
  match how {
    :if_present(inner) => is_in_place(model, to) or skips_struct(model, inner, to)
    :required(inner) | :screened(inner) | :unless_nil(inner) | :only_item(inner) =>
      skips_struct(model, inner, to)
    :allocate(inner) | :each(inner) | :single(inner) =>
      skips_struct(model, inner, model.item_of(to) else panic("it fills a pointer or a list"))
    :assign | :cast | :checked(_) | :record | :call(_) | :recode(_, _) => false
  }
}

// Whether a type is a struct or an array of them, which is there even if nothing fills it.
pub fn is_in_place(model: Model, id: TypeId) -> Bool {
  match model.shape(id) {
    :record(_) => true
    :array(array) => is_in_place(model, array.item)
    else => false
  }
}
