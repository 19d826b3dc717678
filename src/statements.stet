// Writes the Go statements that carry out one conversion. go/format indents them afterwards.
import ./conversions { Conversion }
import ./model { Model, RecordPair, TypeId }
import ./numbers { RangeCheck }

// An addressable Go expression, and its type.
pub data Place { code: Text, type_id: TypeId }

// Where in the source a value is, for an error's message: a format such as Det[%d].Qtd, and the
// variables that fill it.
pub data Position { format: Text, indexes: List<Text> = [] }

pub type Code {
  function_names: Map<RecordPair, Text>,
  pub readonly body: Text = "",
  pub readonly imports: Set<Text> = Set(),
}

pub fn Code.new(take function_names: Map<RecordPair, Text>) -> Code { Code { function_names } }

pub fn Code.line(edit self, text: Str) { @body.add("{text}\n") }

// Returns a type's spelling, and notes the imports that it needs.
pub fn Code.spell(edit self, model: Model, id: TypeId) -> Text {
  @imports.extend(model.types[id].imports)
  model.types[id].spelling
}

pub fn Code.convert(
  edit self,
  model: Model,
  how: Conversion,
  dst: Place,
  src: Place,
  at: Position,
) {
  match how {
    :assign => @line("{dst.code} = {src.code}")
    :cast => @cast(model, dst, src)
    :checked(check) => {
      @check_range(model, check, dst, src, at)
      @cast(model, dst, src)
    }
    :record => {
      name = @function_names[RecordPair { from: src.type_id, to: dst.type_id }]
      @fail_if("err = {name}({dst.address()}, {src.address()}); err != nil", at, ".%w", ["err"])
    }
    :call(function) => if function.can_fail {
      @fail_if("{dst.code}, err = {function.name}({src.code}); err != nil", at, ": %w", ["err"])
    } else {
      @line("{dst.code} = {function.name}({src.code})")
    }
    :if_present(inner) => {
      @line("if {src.code} != nil \{")
      @convert(model, inner, dst, src.pointee(model), at)
      @line("}")
    }
    :required(inner) => {
      @fail_if_missing(src.code, at)
      @convert(model, inner, dst, src.pointee(model), at)
    }
    :screened(inner) => {
      @fail_if_any_missing(model, src, at)
      @convert(model, inner, dst, src, at)
    }
    :allocate(inner) => {
      @allocate(model, dst)
      @convert(model, inner, dst.pointee(model), src, at)
    }
    :each(inner) => @convert_items(model, inner, dst, src, at)
    :single(inner) => {
      list = @spell(model, dst.type_id)
      @line("{dst.code} = make({list}, 1)")
      @convert(model, inner, dst.item(model, "0"), src, at)
    }
  }
}

pub fn Code.allocate(edit self, model: Model, pointer: Place) {
  item = @spell(model, pointer.pointee(model).type_id)
  @line("{pointer.code} = new({item})")
}

pub fn Code.fail_if_missing(edit self, pointer: Str, at: Position) {
  @fail_if("{pointer} == nil", at, ": is missing", [])
}

// Tests the pointers in every layer of a value.
pub fn Code.fail_if_any_missing(edit self, model: Model, src: Place, at: Position) {
  if model.shape(src.type_id) is :pointer(_) {
    @fail_if_missing(src.code, at)
    @fail_if_any_missing(model, src.pointee(model), at)
  } else if model.holds_pointer(src.type_id) {
    (index, inside) = @open_loop(src, at)
    @fail_if_any_missing(model, src.item(model, index), inside)
    @line("}")
  }
}

fn Code.fail_if(edit self, condition: Str, at: Position, message: Str, values: List<Text>) {
  @imports.add(`"fmt"`)
  arguments = (at.indexes + values).map(argument => ", {argument}").join("")
  @line("if {condition} \{\nreturn fmt.Errorf(\"{at.format}{message}\"{arguments})\n}")
}

fn Code.cast(edit self, model: Model, dst: Place, src: Place) {
  target = @spell(model, dst.type_id)
  needs_parentheses = target.starts_with("*") or target.starts_with("<-")
  @line("{dst.code} = {if needs_parentheses { "({target})" } else { target }}({src.code})")
}

// The value is widened to 64 bits first, since Go won't compare it with a constant that its own
// type can't hold. A negative one has been ruled out by the time that it's widened to a uint64.
fn Code.check_range(
  edit self,
  model: Model,
  check: RangeCheck,
  dst: Place,
  src: Place,
  at: Position,
) {
  (:integer(from), :integer(to)) =
    (model.shape(src.type_id), model.shape(dst.type_id)) else panic("only integers are checked")
  wide = if from.is_signed and to.is_signed { "int64({src.code})" } else { "uint64({src.code})" }
  var tests = List<Text>()
  if check.low {
    tests.push(if to.is_signed { "{wide} < math.Min{to.limit}" } else { "{src.code} < 0" })
  }

  if check.high {
    tests.push("{wide} > math.Max{to.limit}")
    @imports.add(`"math"`)
  }

  @fail_if(tests.join(" || "), at, ": %d doesn't fit in {to.name}", [src.code])
}

// A nil slice stays nil, and an empty one stays empty.
fn Code.convert_items(
  edit self,
  model: Model,
  how: Conversion,
  dst: Place,
  src: Place,
  at: Position,
) {
  may_be_nil = model.shape(src.type_id) is :slice(_)
  if may_be_nil { @line("if {src.code} != nil \{") }
  if model.shape(dst.type_id) is :slice(_) {
    list = @spell(model, dst.type_id)
    @line("{dst.code} = make({list}, len({src.code}))")
  }

  (index, inside) = @open_loop(src, at)
  @convert(model, how, dst.item(model, index), src.item(model, index), inside)
  @line("}")
  if may_be_nil { @line("}") }
}

// Begins a loop over a list, and returns its variable and the position of its item.
fn Code.open_loop(edit self, list: Place, at: Position) -> (Text, Position) {
  index: Text = if at.indexes.is_empty() { "i" } else { "i{at.indexes.size + 1}" }
  @line("for {index} := range {list.code} \{")
  (index, Position { format: "{at.format}[%d]", indexes: at.indexes + [index] })
}

fn Place.address(self) -> Text {
  if @code.strip_prefix("*") is some(pointer) { pointer } else { "&{@code}" }
}

fn Place.pointee(self, model: Model) -> Place {
  :pointer(type_id) = model.shape(@type_id) else panic("only a pointer is followed")
  Place { code: "*{@code}", type_id }
}

fn Place.item(self, model: Model, index: Str) -> Place {
  type_id = model.item_of(@type_id) else panic("only a list has items")
  Place {
    code: if @code.starts_with("*") { "({@code})[{index}]" } else { "{@code}[{index}]" },
    type_id,
  }
}
