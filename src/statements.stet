// Writes the Go statements that carry out one conversion. go/format indents them afterwards.
import ./checks { Value, adds, extends }
import ./conversions { Conversion, Row }
import ./model { Constant, Model, RecordPair, TypeId, Wrapper }
import ./numbers { RangeCheck }
import ./paths { FieldPath, Step }
import ./routines { Routines, Task }
import ./screens { Screens }

// An addressable Go expression, and its type.
pub data Place { code: Text, type_id: TypeId }

// Where in the source a value is, for an error's message: a format such as Det[%d].Qtd, and the
// variables that fill it.
pub data Position { format: Text, indexes: List<Text> = [] }

// A pointer or a list on the way to a value, which is missing if this is nil or has no item.
pub type Layer = nilable(Text) | list(Text)

pub fn Layer.is_there(self) -> Text {
  match self {
    :nilable(code) => "{code} != nil"
    :list(code) => "len({code}) != 0"
  }
}

pub fn Layer.is_missing(self) -> Text {
  match self {
    :nilable(code) => "{code} == nil"
    :list(code) => "len({code}) == 0"
  }
}

pub spec fn value_at(place: Place, at: Position) -> Value {
  Value { code: place.code, type_id: place.type_id, loops: at.indexes.size }
}

pub type Code {
  pub readonly routines: Routines,
  ring: Size? = none,  // of the function that's being written
  pub readonly body: Text = "",
  pub readonly imports: Set<Text> = Set(),
}

pub fn Code.new(take routines: Routines) -> Code { Code { routines } }

pub fn Code.line(edit self, text: Str) {
  claim extends(old @body, @body)
  claim adds(old @body, @body, text + "\n")

  @body.add("{text}\n")
}

pub fn Code.open_function(edit self, task: Task, parameters: Str, arguments: Str) {
  claim extends(old @body, @body)

  routine = @routines.by_task[task]
  @ring = routine.ring
  @line(@routines.opening(routine, parameters, arguments))
}

pub fn Code.declare_guard(edit self, model: Model) {
  claim extends(old @body, @body)

  declaration = @routines.guard_declaration(model) else return
  @imports.add(`"fmt"`)
  @line(declaration)
}

pub fn Code.close_blocks(edit self, count: Int) {
  claim extends(old @body, @body)

  for _ in 0..count { @line("}") }
}

// Returns a type's spelling, and notes the imports that it needs.
pub fn Code.spell(edit self, model: Model, id: TypeId) -> Text {
  @imports.extend(model.types[id].imports)
  model.types[id].spelling
}

pub fn Code.convert(
  edit self,
  model: Model,
  how: Conversion,
  dst: Place,
  src: Place,
  at: Position,
) {
  claim extends(old @body, @body)

  // **Every check that's planned is written.**
  claim every line: [u8] {
    if checks.is_check(model, how, value_at(src, at), dst.type_id, line) {
      adds(old @body, @body, line)
    }
  }

  match how {
    :assign => @line("{dst.code} = {src.code}")
    :cast => @cast(model, dst, src)
    :checked(check) => {
      @check_range(model, check, dst, src, at)
      @cast(model, dst, src)
    }
    :record => {
      name = @routines.callee(@ring, :fill(RecordPair { from: src.type_id, to: dst.type_id }))
      @call_or_fail("err = {name}({dst.address()}, ", src.address(), at, ".%w")
    }
    :call(function) => if function.can_fail {
      @call_or_fail("{dst.code}, err = {function.name}(", src.code, at, ": %w")
    } else {
      @line("{dst.code} = {function.name}({src.code})")
    }
    :recode(rows, kept) => {
      @list_cases(model, rows, dst, src)
      if kept is some(inner) {
        @line("default:")
        @convert(model, inner, dst, src, at)
      } else {
        @fail_as_unlisted(model, src, at)
      }

      @line("}")
    }
    :if_present(inner) => {
      @line("if {src.code} != nil \{")
      @convert(model, inner, dst, src.pointee(model), at)
      if @routines.zeroer(model, inner, src.type_id, dst.type_id) is some(function) {
        @line("} else \{")
        @zero(model, function, dst, at)
      }

      @line("}")
    }
    :required(inner) => {
      @fail_if_missing(src.code, at)
      @convert(model, inner, dst, src.pointee(model), at)
    }
    :screened(inner) => {
      @fail_if_any_missing(model, src, at)
      @convert(model, inner, dst, src, at)
    }
    :unless_nil(inner) => {
      blocks = @open_if(src.layers(model, lists: 0).map(layer => layer.is_there()))
      @convert(model, inner, dst, src, at)
      @close_blocks(blocks)
    }
    :allocate(inner) => {
      @allocate(model, dst)
      @convert(model, inner, dst.pointee(model), src, at)
    }
    :each(inner) => @convert_items(model, inner, dst, src, at)
    :single(inner) => {
      list = @spell(model, dst.type_id)
      @line("{dst.code} = make({list}, 1)")
      @convert(model, inner, dst.item(model, "0"), src, at)
    }
    :only_item(inner) => {
      @open_only_item(src.code, at)
      @convert(model, inner, dst, src.item(model, "0"), at.followed_by("[0]"))
      @line("}")
    }
  }
}

// A pointer gets a value of its own, so that no two results share one.
pub fn Code.give(edit self, model: Model, dst: Place, value: Constant) {
  claim extends(old @body, @body)

  if model.shape(dst.type_id) is :pointer(_) {
    @allocate(model, dst)
    return @give(model, dst.pointee(model), value)
  }

  @imports.extend(value.imports)
  @line("{dst.code} = {value.spelling}")
}

// Calls a function on a struct, or on each one in an array.
pub fn Code.zero(edit self, model: Model, function: Str, dst: Place, at: Position) {
  claim extends(old @body, @body)

  if model.shape(dst.type_id) is :record(_) { return @line("{function}({dst.address()})") }
  (index, inside) = @open_loop(dst, at)
  @zero(model, function, dst.item(model, index), inside)
  @line("}")
}

// Begins a block that runs if all of the tests pass, and returns the number of blocks to close.
pub fn Code.open_if(edit self, tests: [Text]) -> Int {
  claim extends(old @body, @body)

  if tests.is_empty() { return 0 }
  @line("if {tests.join(" && ")} \{")
  1
}

pub fn Code.allocate(edit self, model: Model, pointer: Place) {
  claim extends(old @body, @body)

  item = @spell(model, pointer.pointee(model).type_id)
  @line("{pointer.code} = new({item})")
}

fn Code.fail_if_missing(edit self, pointer: Str, at: Position) {
  claim extends(old @body, @body)
  claim adds(old @body, @body, checks.fails_if_nil(pointer))

  @fail_if("{pointer} == nil", at, ": is missing", [])
}

// Begins the blocks that run if a source's group is there, and returns how many there are.
pub fn Code.open_group(
  edit self,
  model: Model,
  group: Place,
  at: Position,
  is_required: Bool,
) -> Int {
  claim extends(old @body, @body)
  claim every line: [u8] {
    every layers: Size {
      if checks.enters(model, value_at(group, at), is_required, layers, line) {
        adds(old @body, @body, line)
      }
    }
  }

  match model.shape(group.type_id) {
    :pointer(_) if is_required => {
      @fail_if_missing(group.code, at)
      @open_group(model, group.pointee(model), at, is_required)
    }
    :pointer(_) => {
      @line("if {group.code} != nil \{")
      1 + @open_group(model, group.pointee(model), at, is_required)
    }
    :slice(_) => {
      @open_only_item(group.code, at)
      1 + @open_group(model, group.item(model, "0"), at.followed_by("[0]"), is_required)
    }
    else => 0
  }
}

// Tests the pointers in every layer of a value.
pub fn Code.fail_if_any_missing(edit self, model: Model, src: Place, at: Position) {
  claim extends(old @body, @body)
  claim every line: [u8] {
    every depth: Size {
      if checks.screens(model, value_at(src, at), depth, line) { adds(old @body, @body, line) }
    }
  }

  if model.shape(src.type_id) is :pointer(_) {
    @fail_if_missing(src.code, at)
    @fail_if_any_missing(model, src.pointee(model), at)
  } else if model.holds_pointer(src.type_id) {
    (index, inside) = @open_loop(src, at)
    @fail_if_any_missing(model, src.item(model, index), inside)
    @line("}")
  }
}

// Makes the checks of each struct that a value is, points to or lists.
pub fn Code.screen(edit self, model: Model, screened: Screens, src: Place, at: Position) {
  claim extends(old @body, @body)

  if model.shape(src.type_id) is :pointer(_) {
    @line("if {src.code} != nil \{")
    @screen(model, screened, src.pointee(model), at)
    @line("}")
  } else if model.item_of(src.type_id) is not none {
    (index, inside) = @open_loop(src, at)
    @screen(model, screened, src.item(model, index), inside)
    @line("}")
  } else if model.types[src.type_id].is_nameable {
    name = @routines.callee(@ring, :check(src.type_id))
    @call_or_fail("err = {name}(", src.address(), at, ".%w")
  } else {
    @screen_fields(model, screened, src, at.followed_by("."))
  }
}

// `at` is what comes before a field's name.
pub fn Code.screen_fields(edit self, model: Model, screened: Screens, record: Place, at: Position) {
  claim extends(old @body, @body)

  for check in screened.checks[record.type_id] {
    groups = check.path.optional_groups(model)
    for group in groups { @line("if {record.field(group).code} != nil \{") }
    inside = at.followed_by(check.path.dotted())
    if check.is_required {
      @fail_if_any_missing(model, record.field(check.path), inside)
    } else {
      @screen(model, screened, record.field(check.path), inside)
    }

    @close_blocks(groups.size)
  }
}

fn Code.fail_if(edit self, condition: Str, at: Position, message: Str, values: List<Text>) {
  claim extends(old @body, @body)
  claim adds(old @body, @body, checks.returns_error_if(condition))

  arguments = @error_arguments(at, message, values)
  @line("if {condition} \{\nreturn fmt.Errorf({arguments})\n}")
}

fn Code.error_arguments(edit self, at: Position, message: Str, values: List<Text>) -> Text {
  @imports.add(`"fmt"`)
  "\"{at.format}{message}\"" + (at.indexes + values).map(argument => ", {argument}").join("")
}

// `start` is a call that sets err, as far as its last argument.
fn Code.call_or_fail(edit self, start: Str, argument: Str, at: Position, message: Str) {
  claim extends(old @body, @body)
  claim adds(old @body, @body, checks.passes_error_on(argument))

  condition = "{start}{argument}); err != nil"
  @fail_if(condition, at, message, ["err"])
  proof checks.adds_its_end(
    old @body,
    @body,
    checks.returns_error_if(condition),
    checks.passes_error_on(argument),
  )
}

// Begins a switch, so that no value is replaced twice.
fn Code.list_cases(edit self, model: Model, rows: [Row], dst: Place, src: Place) {
  claim extends(old @body, @body)
  claim adds(old @body, @body, "switch " + src.code + " \{\n")
  claim every row in rows { adds(old @body, @body, checks.recodes(row)) }

  @line("switch {src.code} \{")
  for row in rows {
    @imports.extend(row.from.imports)
    @line("case {row.from.spelling}:")
    @give(model, dst, row.to)
  }
}

// The value is shown as a hint would list it, whatever String method its type has.
fn Code.fail_as_unlisted(edit self, model: Model, src: Place, at: Position) {
  claim extends(old @body, @body)
  claim adds(old @body, @body, checks.fails_otherwise())

  (verb, value): (Str, Text) = match model.shape(src.type_id) {
    :string => ("%q", "string({src.code})")
    :boolean => ("%t", src.code)
    :float(_) => ("%g", src.code)
    else => ("%d", src.code)
  }

  arguments = @error_arguments(at, ": {verb} isn't listed", [value])
  @line("default:\nreturn fmt.Errorf({arguments})")
}

fn Code.cast(edit self, model: Model, dst: Place, src: Place) {
  claim extends(old @body, @body)

  target = @spell(model, dst.type_id)
  needs_parentheses = target.starts_with("*") or target.starts_with("<-")
  @line("{dst.code} = {if needs_parentheses { "({target})" } else { target }}({src.code})")
}

// The value is widened to 64 bits first, since Go won't compare it with a constant that its own
// type can't hold. A negative one has been ruled out by the time that it's widened to a uint64.
fn Code.check_range(
  edit self,
  model: Model,
  check: RangeCheck,
  dst: Place,
  src: Place,
  at: Position,
) {
  claim extends(old @body, @body)
  claim every line: [u8] {
    if checks.is_check(model, :checked(check), value_at(src, at), dst.type_id, line) {
      adds(old @body, @body, line)
    }
  }

  (:integer(from), :integer(to)) =
    (model.shape(src.type_id), model.shape(dst.type_id)) else panic("only integers are checked")
  wide = if from.is_signed and to.is_signed { "int64({src.code})" } else { "uint64({src.code})" }
  var tests = List<Text>()
  if check.low {
    tests.push(if to.is_signed { "{wide} < math.Min{to.limit}" } else { "{src.code} < 0" })
  }

  if check.high {
    tests.push("{wide} > math.Max{to.limit}")
    @imports.add(`"math"`)
  }

  @fail_if(tests.join(" || "), at, ": %d doesn't fit in {to.name}", [src.code])
}

// A nil slice stays nil, and an empty one stays empty.
fn Code.convert_items(
  edit self,
  model: Model,
  how: Conversion,
  dst: Place,
  src: Place,
  at: Position,
) {
  claim extends(old @body, @body)
  claim every line: [u8] {
    if checks.is_check(model, :each(how), value_at(src, at), dst.type_id, line) {
      adds(old @body, @body, line)
    }
  }

  may_be_nil = model.shape(src.type_id) is :slice(_)
  if may_be_nil { @line("if {src.code} != nil \{") }
  if model.shape(dst.type_id) is :slice(_) {
    list = @spell(model, dst.type_id)
    @line("{dst.code} = make({list}, len({src.code}))")
  }

  (index, inside) = @open_loop(src, at)
  @convert(model, how, dst.item(model, index), src.item(model, index), inside)
  @line("}")
  if may_be_nil { @line("}") }
}

// Begins a block that runs if a list has an item. A second one would be lost, so that's an error.
fn Code.open_only_item(edit self, list: Str, at: Position) {
  claim extends(old @body, @body)
  claim adds(old @body, @body, checks.fails_if_several(list))
  claim adds(old @body, @body, checks.skips_if_empty(list))

  @fail_if("len({list}) > 1", at, ": has %d items, but only one fits", ["len({list})"])
  @line("if len({list}) != 0 \{")
}

// Begins a loop over a list, and returns its variable and the position of its item.
fn Code.open_loop(edit self, list: Place, at: Position) -> (Text, Position) {
  claim extends(old @body, @body)
  claim adds(old @body, @body, checks.loops_over(value_at(list, at)))
  claim result.0 == checks.index_in(at.indexes.size)
    and result.1.indexes.size == at.indexes.size + 1

  index: Text = if at.indexes.is_empty() { "i" } else { "i{at.indexes.size + 1}" }
  @line("for {index} := range {list.code} \{")
  (index, Position { format: "{at.format}[%d]", indexes: at.indexes + [index] })
}

// A list on the way to a field stands for its only item, here and in `Place.of`.
pub fn Position.of(model: Model, path: FieldPath) -> Position {
  claim result.indexes.is_empty()

  groups = path.steps[..path.steps.size - 1].map(step => {
    lists = model.wrappers(step.field.type_id).count(wrapper => wrapper == :slice)
    "{step.field.name}{"[0]".repeat(lists)}."
  })

  Position { format: groups.join("") + path.last().field.name }
}

pub fn Place.of(model: Model, variable: Str, path: FieldPath) -> Place {
  Place { code: selector(model, variable, path.steps), type_id: path.type_id() }
}

fn selector(model: Model, variable: Str, steps: [Step]) -> Text {
  claim result == checks.field_code(model, variable, steps)

  name = steps[steps.size - 1].field.name
  outer = steps[..steps.size - 1]
  group = outer.last() else return "{variable}.{name}"
  "{unwrapped(selector(model, variable, outer), model.wrappers(group.field.type_id))}.{name}"
}

fn unwrapped(code: Str, wrappers: [Wrapper]) -> Text {
  claim result == checks.holder(code, wrappers)

  if not wrappers.has(:slice) { return code }
  match wrappers[0] {
    :pointer => unwrapped("*{code}", wrappers[1..])
    :slice => unwrapped("{operand(code)}[0]", wrappers[1..])
  }
}

fn Position.followed_by(self, text: Str) -> Position { Position { ..self, format: @format + text } }

fn Place.address(self) -> Text {
  if @code.strip_prefix("*") is some(pointer) { pointer } else { "&{@code}" }
}

fn Place.pointee(self, model: Model) -> Place {
  :pointer(type_id) = model.shape(@type_id) else panic("only a pointer is followed")
  Place { code: "*{@code}", type_id }
}

// The value and what it points to in turn, as far as those can be missing. The first `lists` slices
// stand for their only items.
pub fn Place.layers(self, model: Model, lists: Size) -> List<Layer> {
  match model.shape(@type_id) {
    :pointer(_) => [Layer.nilable(@code)] + @pointee(model).layers(model, lists)
    :slice(_) if lists > 0 => [Layer.list(@code)] + @item(model, "0").layers(model, lists - 1)
    :slice(_) => [:nilable(@code)]
    else => []
  }
}

// Those of a group, whose slices all stand for their only items.
pub fn Place.group_layers(self, model: Model) -> List<Layer> {
  @layers(model, lists: model.wrappers(@type_id).count(wrapper => wrapper == :slice))
}

fn Place.item(self, model: Model, index: Str) -> Place {
  type_id = model.item_of(@type_id) else panic("only a list has items")
  Place { code: "{operand(@code)}[{index}]", type_id }
}

fn Place.field(self, path: FieldPath) -> Place {
  Place { code: "{operand(@code)}.{path.dotted()}", type_id: path.type_id() }
}

fn operand(code: Str) -> Text {
  if code.starts_with("*") { "({code})" } else { code }
}
