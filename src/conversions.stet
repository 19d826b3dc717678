// Decides how a value of one type becomes a value of another, or why it mustn't.
import ./codes { Change }
import ./model { Constant, Depth, Function, Model, Shape, TypeId, has_pointer_at }
import ./numbers { RangeCheck }

pub type Conversion =
  | assign  // the types are identical
  | cast  // every value fits
  | checked(RangeCheck)  // a cast between integers, which fails if the value doesn't fit
  | record  // calls the converter for this pair of structs
  | call(Function)  // a function of the user's
  | recode(List<Row>, Conversion?)  // by a table. An unlisted value is converted, or else fails
  | if_present(Conversion)  // follows a pointer, and leaves the target alone if it's nil
  | required(Conversion)  // follows a pointer, and fails if it's nil
  | screened(Conversion)  // fails if a pointer in any layer is nil, and then converts the whole
  | unless_nil(Conversion)  // converts the whole, unless it is or points to a nil
  | allocate(Conversion)  // makes a pointer to the result
  | each(Conversion)  // converts a list's items, in order
  | single(Conversion)  // makes a list of the one result
  | only_item(Conversion)  // converts a list's item, if it has one, and fails if it has more

pub data Row { from: Constant, to: Constant }
pub data Table { rows: List<Row>, keeps_unlisted: Bool }

// What's done to each value, once the pointers and lists around it are dealt with.
pub fn Conversion.innermost(self) -> Conversion {
  claim every last: Conversion { ends_in(self, last) == (result == last) }

  match self {
    :if_present(inner) | :required(inner) | :screened(inner) | :unless_nil(inner) =>
      inner.innermost()
    :allocate(inner) | :each(inner) | :single(inner) | :only_item(inner) => inner.innermost()
    :assign | :cast | :checked(_) | :record | :call(_) | :recode(_, _) => self
  }
}

// How many of the source's outermost lists stand for their only items.
pub fn Conversion.lists_unwrapped(self) -> Size {
  match self {
    :only_item(inner) => inner.lists_unwrapped() + 1
    :if_present(inner) | :required(inner) => inner.lists_unwrapped()
    else => 0
  }
}

// Whether any struct in the source goes on as it is, with no converter to read its fields.
pub fn Conversion.passes_on_whole(self) -> Bool { @innermost() is :assign | :call(_) }

// Whether a code would arrive with the value that it had.
pub fn Conversion.is_by_value(self) -> Bool { @innermost() is :assign | :cast | :checked(_) }

pub spec fn ends_in(how: Conversion, last: Conversion) -> Bool {
  match how {
    :if_present(inner) | :required(inner) | :screened(inner) | :unless_nil(inner) =>
      ends_in(inner, last)
    :allocate(inner) | :each(inner) | :single(inner) | :only_item(inner) => ends_in(inner, last)
    :assign | :cast | :checked(_) | :record | :call(_) | :recode(_, _) => how == last
  }
}

// What a nil in the source means. Only the user can choose one of the last two.
pub type Absence = must_be_kept | is_error | is_zero

// What the user's hints say about one conversion. The first function that fits is used.
pub data Rules {
  absence: Absence = :must_be_kept,
  functions: List<Function> = [],
  recoding: Table? = none,
  has_default: Bool = false,  // which the target gets afterwards, if the source is missing
  // whether the struct that the source is or holds can't be assigned whole
  is_opened: Bool = false,
}

// Why two fields that match aren't converted.
pub type Refusal =
  | loses_precision
  | loses_absence
  | loses_items
  | invents_items
  | splits_list
  | unnameable
  | unrelated
  | renumbered(Change)  // The types convert, so only refusals.stet finds this one.

pub fn Refusal.explanation(self) -> Text {
  match self {
    :loses_precision => "some values would be rounded"
    :loses_absence => "a missing value would look like a zero"
    :loses_items => "some items could be left out"
    :invents_items => "the list would be padded with zeros"
    :splits_list => "either the whole list or each item could become an inner list"
    :unnameable => "the output package can't name the type"
    :unrelated => "no conversion between these types is known to be safe"
    :renumbered(change) => "{change.name} was {change.before} and is now {change.after}"
  }
}

// Whether a type has a nil, which can stand for a missing value.
pub fn can_be_absent(shape: Shape) -> Bool { shape is :pointer(_) | :slice(_) }

spec fn item_of(shape: Shape) -> TypeId? {
  match shape {
    :slice(item) => item
    :array(array) => array.item
    else => none
  }
}

spec fn has_room(source: Shape, target: Shape) -> Bool {
  target is :slice(_) or source is :array(a) and target is :array(b) and a.size == b.size
}

spec fn every_value_fits(source: Shape, target: Shape) -> Bool {
  match (source, target) {
    (:integer(a), :integer(b)) => not numbers.can_go_under(a, b) and not numbers.can_go_over(a, b)
    (:integer(a), :float(b)) => numbers.is_exact_in(a, b)
    (:float(a), :float(b)) => a == :float32 or b == :float64
    (:boolean, :boolean) | (:string, :string) => true
    (:opaque(a), :opaque(b)) => a == b
    else => false
  }
}

// Whether every value arrives whole or raises an error, at any depth of lists and pointers. A
// struct's fields are left to its own converter, and a function that the user named is trusted.
pub spec fn loses_nothing(
  model: Model,
  from: TypeId,
  to: TypeId,
  rules: Rules,
  how: Conversion,
) -> Bool {
  if from >= model.types.size or to >= model.types.size { return false }
  source = model.types[from].shape
  target = model.types[to].shape
  match how {
    :assign => from == to
    :cast => every_value_fits(source, target)
    :checked(check) => source is :integer(a)
      and target is :integer(b)
      and check.low == numbers.can_go_under(a, b)
      and check.high == numbers.can_go_over(a, b)
    :record => source is :record(_) and target is :record(_)
    :call(function) => rules.functions.has(function) and function.from == from and function.to == to
    :recode(rows, kept) => rules.recoding is some(given)
      and rows == given.rows
      and (kept is not none) == given.keeps_unlisted
      and (if kept is some(inner) { loses_nothing(model, from, to, Rules {}, inner) } else { true })
    :if_present(inner) => (target is :pointer(_) | :slice(_)
        or rules.absence == :is_zero
        or rules.has_default)
      and source is :pointer(item)
      and loses_nothing(model, item, to, rules, inner)
    :required(inner) => source is :pointer(item) and loses_nothing(model, item, to, rules, inner)
    :screened(inner) => loses_nothing(model, from, to, rules, inner)
    :unless_nil(inner) => rules.has_default and loses_nothing(model, from, to, rules, inner)
    :allocate(inner) => target is :pointer(item) and loses_nothing(model, from, item, rules, inner)
    :each(inner) => has_room(source, target)
      and item_of(source) is some(a)
      and item_of(target) is some(b)
      and loses_nothing(model, a, b, rules, inner)
    :single(inner) => target is :slice(item) and loses_nothing(model, from, item, rules, inner)
    :only_item(inner) => source is :slice(item)
      and target is :pointer(_)
      and loses_nothing(model, item, to, rules, inner)
  }
}

// Whether no item of a list is made into a list of its own. `is_item` says that this value is one.
spec fn breaks_up_no_list(how: Conversion, is_item: Bool) -> Bool {
  match how {
    :single(inner) => not is_item and breaks_up_no_list(inner, is_item)
    :each(inner) | :only_item(inner) => breaks_up_no_list(inner, true)
    :if_present(inner)
      | :required(inner)
      | :screened(inner)
      | :unless_nil(inner)
      | :allocate(inner) => breaks_up_no_list(inner, is_item)
    :assign | :cast | :checked(_) | :record | :call(_) | :recode(_, _) => true
  }
}

// Whether the last step of a conversion recodes by just this table, or by none if there's none.
pub spec fn follows(last: Conversion, recoding: Table?) -> Bool {
  :recode(rows, kept) = last else return recoding is none
  recoding is some(given) and rows == given.rows and (kept is not none) == given.keeps_unlisted
}

spec fn has_no_layer(model: Model, id: TypeId) -> Bool {
  model.types.get(id)?.shape is not some(:pointer(_) | :slice(_) | :array(_))
}

// Whether `to` is a single value behind `depth` pointers, and no function makes any of those
// types from the whole list.
spec fn wants_item(model: Model, list: TypeId, to: TypeId, rules: Rules, depth: Int) -> Bool {
  if to >= model.types.size { return false }
  if rules.functions.any(each => each.from == list and each.to == to) { return false }
  if depth <= 0 { return has_no_layer(model, to) }
  model.types[to].shape is :pointer(item) and wants_item(model, list, item, rules, depth - 1)
}

// Whether README.md promises a conversion, for types that have at most `layers` pointers and lists
// between them. Without this, refusing everything would lose nothing.
pub spec fn is_promised(
  model: Model,
  from: TypeId,
  to: TypeId,
  rules: Rules,
  is_item: Bool,
  layers: Size,
) -> Bool {
  if from >= model.types.size or to >= model.types.size { return false }
  if rules.functions.any(each => each.from == from and each.to == to) { return true }
  if rules.recoding is some(given) and has_no_layer(model, from) and has_no_layer(model, to) {
    return not given.keeps_unlisted
      or layers > 0 and is_promised(model, from, to, Rules {}, is_item, layers - 1)
  }

  has_no_work = rules.absence != :is_error and rules.functions.is_empty() and not rules.is_opened
  if from == to and has_no_work and rules.recoding is none { return true }

  source = model.types[from].shape
  target = model.types[to].shape
  if source is :slice(item)
      and target is :pointer(_)
      and (any depth: Depth { wants_item(model, from, to, rules, depth.layers) }) {
    return layers > 0 and is_promised(model, item, to, rules, true, layers - 1)
  }

  if not model.types[from].is_nameable or not model.types[to].is_nameable { return false }
  if source is :pointer(item) {
    (target is :pointer(_) | :slice(_) or rules.absence != :must_be_kept or rules.has_default)
      and layers > 0
      and is_promised(model, item, to, rules, is_item, layers - 1)
  } else if target is :pointer(item) {
    item < model.types.size
      and model.types[item].is_nameable
      and layers > 0
      and is_promised(model, from, item, rules, is_item, layers - 1)
  } else if item_of(target) is some(b) {
    is_list = item_of(source) is not none
    has_room(source, target)
      and (is_list or not is_item)
      and layers > 0
      and is_promised(model, item_of(source) else from, b, rules, is_list, layers - 1)
  } else {
    source is :record(_) and target is :record(_)
      or source is :integer(_) and target is :integer(_)
      or every_value_fits(source, target)
  }
}

pub spec fn must_convert(
  model: Model,
  from: TypeId,
  to: TypeId,
  rules: Rules,
  is_item: Bool,
) -> Bool {
  any layers: Size { is_promised(model, from, to, rules, is_item, layers) }
}

// Whether a conversion fails on a nil that's `depth` pointers and lists into its source.
spec fn fails_on_nil_at(how: Conversion, depth: Size) -> Bool {
  match how {
    :screened(_) => true
    :unless_nil(_) => false
    :required(inner) => depth == 0 or fails_on_nil_at(inner, depth - 1)
    :if_present(inner) | :each(inner) | :only_item(inner) =>
      depth > 0 and fails_on_nil_at(inner, depth - 1)
    :allocate(inner) | :single(inner) => fails_on_nil_at(inner, depth)
    :assign | :cast | :checked(_) | :record | :call(_) | :recode(_, _) => false
  }
}

pub spec fn fails_on_every_nil(model: Model, from: TypeId, how: Conversion) -> Bool {
  every depth: Size {
    if has_pointer_at(model, from, depth) { fails_on_nil_at(how, depth) }
  }
}

// `is_item` says that the value is an item of a list.
pub fn find(
  model: Model,
  from: TypeId,
  to: TypeId,
  rules: Rules,
  is_item: Bool = false,
) -> Conversion fails Refusal {
  claim if succeeds { loses_nothing(model, from, to, rules, result) }
  claim if succeeds and rules.absence == :is_error { fails_on_every_nil(model, from, result) }
  claim if succeeds { breaks_up_no_list(result, is_item) }
  claim if succeeds and rules.is_opened { not ends_in(result, :assign) }
  claim if succeeds and (rules.recoding is none or rules.functions.is_empty()) {
    follows(result.innermost(), rules.recoding)
  }

  claim if must_convert(model, from, to, rules, is_item) { succeeds }

  source = model.types[from]
  target = model.types[to]
  if rules.functions.first_where(each => each.from == from and each.to == to) is some(function) {
    var call = Conversion.call(function)
    if rules.has_default and can_be_absent(source.shape) { call = :unless_nil(call) }
    return if has_required_pointer(model, from, rules) { :screened(call) } else { call }
  }

  if source.shape is :pointer(item) and rules.absence == :is_error {
    return :required(find(model, item, to, rules, is_item))
  }

  if rules.recoding is some(given) and model.item_of(from) is none and model.item_of(to) is none {
    if not given.keeps_unlisted { return :recode(copy given.rows, none) }
    return :recode(copy given.rows, find(model, from, to, Rules {}, is_item))
  }

  may_be_assigned = from == to and not rules.is_opened and rules.recoding is none
  if may_be_assigned and not has_work_inside(model, from, rules) { return :assign }

  if source.shape is :slice(item)
      and target.shape is :pointer(_)
      and takes_item(model, from, to, rules) {
    return :only_item(find(model, item, to, rules, is_item: true))
  }

  if not target.is_nameable { fail Refusal.unnameable }
  match (source.shape, target.shape) {
    (:pointer(item), _) => {
      inner = find(model, item, to, rules, is_item)
      if not can_be_absent(target.shape) and rules.absence != :is_zero and not rules.has_default {
        fail Refusal.loses_absence
      }

      :if_present(inner)
    }
    (_, :pointer(item)) => {
      if not model.types[item].is_nameable { fail Refusal.unnameable }
      :allocate(find(model, from, item, rules, is_item))
    }
    (:slice(a), :slice(b)) => :each(find(model, a, b, rules, is_item: true))
    (:array(a), :slice(b)) => :each(find(model, a.item, b, rules, is_item: true))
    (:array(a), :array(b)) if a.size == b.size =>
      :each(find(model, a.item, b.item, rules, is_item: true))
    (:array(a), :array(b)) if a.size < b.size => fail Refusal.invents_items
    (:slice(_) | :array(_), _) => fail Refusal.loses_items
    (_, :slice(item)) => {
      inner = find(model, from, item, rules)
      if is_item { fail Refusal.splits_list }
      :single(inner)
    }
    (:record(_), :record(_)) => if source.is_nameable { :record } else { fail Refusal.unnameable }
    else => between_scalars(source.shape, target.shape)
  }
}

// What would be done with each value, if being optional didn't count against the source. A hint can
// always settle that, so it has no say in which fields are paired or which function suits them.
pub fn step_for_values(model: Model, from: TypeId, to: TypeId, take rules: Rules) -> Conversion
    fails Refusal {
  rules.absence = :is_zero
  find(model, from, to, rules).innermost()
}

// Whether `to` is a single value behind any pointers, which no function makes of the whole list.
fn takes_item(model: Model, list: TypeId, to: TypeId, rules: Rules) -> Bool {
  claim result == any depth: Depth { wants_item(model, list, to, rules, depth.layers) }

  prove every depth: Depth {
    if wants_item(model, list, to, rules, depth.layers + 1) {
      any deeper: Depth { wants_item(model, list, to, rules, deeper.layers) }
    }
  }

  if rules.functions.any(each => each.from == list and each.to == to) { return false }
  match model.shape(to) {
    :pointer(item) => takes_item(model, list, item, rules)
    :slice(_) | :array(_) => false
    else => true
  }
}

fn has_required_pointer(model: Model, id: TypeId, rules: Rules) -> Bool {
  rules.absence == :is_error and model.holds_pointer(id)
}

// Whether assigning a pointer or a list whole would get round one of the rules.
fn has_work_inside(model: Model, id: TypeId, rules: Rules) -> Bool {
  claim every depth: Size {
    if rules.absence == :is_error and has_pointer_at(model, id, depth) { result }
  }

  claim if result { rules.absence == :is_error or not rules.functions.is_empty() }

  item = model.item_of(id) else return false
  has_required_pointer(model, id, rules)
    or rules.functions.any(each => each.from == item and each.to == item)
    or has_work_inside(model, item, rules)
}

fn between_scalars(source: Shape, target: Shape) -> Conversion fails Refusal {
  // Two integers always convert, and so does anything that fits.
  claim succeeds
    == (every_value_fits(source, target) or source is :integer(_) and target is :integer(_))

  match (source, target) {
    (:integer(a), :integer(b)) => {
      check = numbers.range_check(a, b)
      if check.low or check.high { :checked(check) } else { :cast }
    }
    (:integer(a), :float(b)) if b.holds_every(a) => :cast
    (:float(a), :float(b)) if a.significand_bits <= b.significand_bits => :cast
    (:integer(_) | :float(_), :integer(_) | :float(_)) => fail Refusal.loses_precision
    (:boolean, :boolean) | (:string, :string) => :cast
    (:opaque(a), :opaque(b)) if a == b => :cast
    else => fail Refusal.unrelated
  }
}
