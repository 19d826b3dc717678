// The lines of Go that the written code has to have, so that no planned check is left out. Only
// claims use these. They're kept apart from the code that writes Go, so one slip can't change both.
import ./conversions { Conversion, Row }
import ./model { Model, TypeId, Wrapper, has_pointer_at }
import ./numbers { Integer, RangeCheck }
import ./paths { Step }

// A Go expression, its type, and the number of loops that it's in.
pub spec data Value { code: List<u8>, type_id: TypeId, loops: Int }

pub spec fn returns_error_if(condition: [u8]) -> [u8] { "if " + condition + error_branch() }
pub spec fn error_branch() -> [u8] { " \{\nreturn fmt.Errorf(" }
pub spec fn fails_if_nil(pointer: [u8]) -> [u8] { returns_error_if(pointer + " == nil") }
pub spec fn skips_if_nil(pointer: [u8]) -> [u8] { "if " + pointer + " != nil \{\n" }
pub spec fn fails_if_several(list: [u8]) -> [u8] { returns_error_if("len(" + list + ") > 1") }
pub spec fn skips_if_empty(list: [u8]) -> [u8] { "if len(" + list + ") != 0 \{\n" }

// test/integers.sh shows that Go gives these tests the meaning that numbers.stet assumes.
pub spec fn fails_outside(check: RangeCheck, from: Integer, to: Integer, value: [u8]) -> [u8] {
  wide = (if from.is_signed and to.is_signed { "int64(" } else { "uint64(" }) + value + ")"
  is_under = if to.is_signed { wide + " < math.Min" + to.limit } else { value + " < 0" }
  is_over = wide + " > math.Max" + to.limit
  returns_error_if(match (check.low, check.high) {
    (true, true) => is_under + " || " + is_over
    (true, false) => is_under
    (false, true) => is_over
    (false, false) => ""
  })
}

pub spec fn recodes(row: Row) -> [u8] { "case " + row.from.spelling + ":\n" }
pub spec fn fails_otherwise() -> [u8] { "default:\nreturn fmt.Errorf(" }

// The end of a call whose last argument is `argument`, and whose error is returned.
pub spec fn passes_error_on(argument: [u8]) -> [u8] { argument + "); err != nil" + error_branch() }

pub spec fn index_in(loops: Int) -> [u8] {
  if loops == 0 { "i" } else { "i" + signed_decimal(loops + 1) }
}

pub spec fn loops_over(list: Value) -> [u8] {
  "for " + index_in(list.loops) + " := range " + list.code + " \{\n"
}

pub spec fn inner_type(model: Model, id: TypeId) -> TypeId {
  match model.types.get(id)?.shape {
    some(:pointer(item) | :slice(item)) => item
    some(:array(array)) => array.item
    else => id
  }
}

pub spec fn pointee(model: Model, pointer: Value) -> Value {
  Value { ..pointer, code: "*" + pointer.code, type_id: inner_type(model, pointer.type_id) }
}

spec fn operand(code: [u8]) -> [u8] {
  if code.starts_with("*") { "(" + code + ")" } else { code }
}

pub spec fn first_item(model: Model, list: Value) -> Value {
  Value { ..list, code: operand(list.code) + "[0]", type_id: inner_type(model, list.type_id) }
}

pub spec fn item(model: Model, list: Value) -> Value {
  Value {
    code: operand(list.code) + "[" + index_in(list.loops) + "]",
    type_id: inner_type(model, list.type_id),
    loops: list.loops + 1,
  }
}

// What a group's fields are selected from. Go follows a pointer to a struct by itself.
pub spec fn holder(code: [u8], wrappers: [Wrapper]) -> [u8] {
  if not wrappers.has(:slice) { return code }
  holder(if wrappers[0] == :slice { operand(code) + "[0]" } else { "*" + code }, wrappers[1..])
}

pub spec fn field_code(model: Model, variable: [u8], steps: [Step]) -> [u8] {
  opaque
  last = steps.last() else return variable
  outer = steps[..steps.size - 1]
  group = outer.last() else return variable + "." + last.field.name
  holder(field_code(model, variable, outer), model.wrappers(group.field.type_id))
    + "."
    + last.field.name
}

// Whether `line` is needed to get through the first `layers` pointers and slices around a group.
pub spec fn enters(
  model: Model,
  group: Value,
  is_required: Bool,
  layers: Size,
  line: [u8],
) -> Bool {
  if layers == 0 { return false }
  match model.types.get(group.type_id)?.shape {
    some(:pointer(_)) => line
        == (if is_required { fails_if_nil(group.code) } else { skips_if_nil(group.code) })
      or enters(model, pointee(model, group), is_required, layers - 1, line)
    some(:slice(_)) => line == fails_if_several(group.code)
      or line == skips_if_empty(group.code)
      or enters(model, first_item(model, group), is_required, layers - 1, line)
    else => false
  }
}

// Whether `line` is needed to fail on a nil that's `depth` pointers and lists into `src`.
pub spec fn screens(model: Model, src: Value, depth: Size, line: [u8]) -> Bool {
  if not has_pointer_at(model, src.type_id, depth) { return false }
  if model.types[src.type_id].shape is :pointer(_) {
    line == fails_if_nil(src.code)
      or depth > 0 and screens(model, pointee(model, src), depth - 1, line)
  } else {
    line == loops_over(src) or depth > 0 and screens(model, item(model, src), depth - 1, line)
  }
}

// Whether `line` is one of the checks for converting `src` to the type `to`.
pub spec fn is_check(model: Model, how: Conversion, src: Value, to: TypeId, line: [u8]) -> Bool {
  match how {
    :assign | :cast => false
    :checked(check) => model.types.get(src.type_id)?.shape is some(:integer(a))
      and model.types.get(to)?.shape is some(:integer(b))
      and line == fails_outside(check, a, b, src.code)
    :record => line == passes_error_on(src.code.strip_prefix("*") else ("&" + src.code))
    :call(function) => function.can_fail and line == passes_error_on(src.code)
    :recode(rows, kept) => line == "switch " + src.code + " \{\n"
      or rows.any(row => line == recodes(row))
      or if kept is some(inner) {
        is_check(model, inner, src, to, line)
      } else {
        line == fails_otherwise()
      }
    :if_present(inner) =>
      line == skips_if_nil(src.code) or is_check(model, inner, pointee(model, src), to, line)
    :required(inner) =>
      line == fails_if_nil(src.code) or is_check(model, inner, pointee(model, src), to, line)
    :screened(inner) => (any depth: Size { screens(model, src, depth, line) })
      or is_check(model, inner, src, to, line)
    :unless_nil(inner) => is_check(model, inner, src, to, line)
    :allocate(inner) | :single(inner) => is_check(model, inner, src, inner_type(model, to), line)
    :each(inner) => line == loops_over(src)
      or is_check(model, inner, item(model, src), inner_type(model, to), line)
    :only_item(inner) => line == fails_if_several(src.code)
      or line == skips_if_empty(src.code)
      or is_check(model, inner, first_item(model, src), to, line)
  }
}

pub spec fn extends(before: [u8], after: [u8]) -> Bool {
  opaque
  before.is_prefix_of(after)
}

// Whether `line` is in the text that was added to `before` to make `after`.
pub spec fn adds(before: [u8], after: [u8], line: [u8]) -> Bool {
  opaque
  any at in before.size..after.size + 1 { appears_at(after, line, at) }
}

pub proof fn extends_in_turn(first: [u8], second: [u8], third: [u8]) {
  about extends(first, second), extends(second, third)
  claim if extends(first, second) and extends(second, third) { extends(first, third) }
}

pub proof fn stays_added(first: [u8], second: [u8], third: [u8], line: [u8]) {
  about adds(first, second, line), extends(second, third)
  claim if adds(first, second, line) and extends(second, third) { adds(first, third, line) }
}

pub proof fn is_added_later(first: [u8], second: [u8], third: [u8], line: [u8]) {
  about extends(first, second), adds(second, third, line)
  claim if extends(first, second) and adds(second, third, line) { adds(first, third, line) }
}

pub proof fn adds_its_end(before: [u8], after: [u8], line: [u8], end: [u8]) {
  require adds(before, after, line), line.ends_with(end)
  claim adds(before, after, end)

  prove every at in before.size..after.size + 1 {
    if appears_at(after, line, at) { appears_at(after, end, at + line.size - end.size) }
  }
}
