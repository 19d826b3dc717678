// What go/types found in the two families, as plain data.
import ./numbers { Float, Integer }

// A position in `Model.types`. Two types have the same id exactly when Go calls them identical.
pub type TypeId = Size

pub data RecordPair { from: TypeId, to: TypeId }

// A source is a field of the old family, and a target is one of the new.
pub type Side = source | target

pub fn RecordPair.on(self, side: Side) -> TypeId {
  match side {
    :source => @from
    :target => @to
  }
}

// What a type is made of, whatever it's called.
pub type Shape =
  | boolean
  | string
  | integer(Integer)
  | float(Float)
  | pointer(TypeId)
  | slice(TypeId)
  | array(Array)
  | record(List<Field>)
  // A type that's never taken apart, such as a map or a time.Time. Types with the same underlying
  // type have the same number here.
  | opaque(Int)

pub data Array { size: Int, item: TypeId }

pub data Field {
  name: Text,
  type_id: TypeId,
  tags: List<Text>,  // the names that its struct tags give it in XML, JSON and so on
  is_embedded: Bool,
  is_accessible: Bool,  // by code in the output package
}

pub data GoType {
  name: Text,           // as declared. A struct with no name gets one such as NFe_Total
  spelling: Text,       // as the output package writes it
  imports: List<Text>,  // the import declarations that its spelling needs
  is_nameable: Bool,    // whether the output package may write it at all
  shape: Shape,
  // What an opaque struct holds: its fields' types, or in the standard library its type arguments.
  sealed: List<TypeId> = [],
}

// A function of the output package that takes one value and returns one, perhaps with an error.
pub data Function { name: Text, from: TypeId, to: TypeId, can_fail: Bool }

// An exact value, whatever its type and however it's spelled.
pub type Scalar =
  | boolean(Bool)
  | string(List<u8>)
  | number(Text)  // in decimal and in lowest terms, as -12 or 1/10
  | other         // one that no field can hold, such as an imaginary number

// A constant of one of the families, or a value that a hint spells out.
pub data Constant {
  written: Text,  // as a hint writes it
  value: Scalar,
  type_id: TypeId? = none,
  spelling: Text,
  imports: List<Text> = [],
}

// The exported constants of one type, by name. Two values are written alike just if they're equal.
pub type Codes = Map<Text, Text>

pub data Model {
  types: List<GoType>,
  from_types: Map<Text, TypeId>,
  to_types: Map<Text, TypeId>,
  from_constants: Map<Text, Constant>,  // the exported ones
  to_constants: Map<Text, Constant>,
  from_codes: Map<TypeId, Codes>,
  to_codes: Map<TypeId, Codes>,
  functions: List<Function>,
  output_name: Text,
  output_declarations: List<Text>,  // with those of its tests
}

pub fn Model.shape(self, id: TypeId) -> read Shape { @types[id].shape }

// What a type points to or lists.
pub fn Model.item_of(self, id: TypeId) -> TypeId? {
  match @shape(id) {
    :pointer(item) | :slice(item) => item
    :array(array) => array.item
    else => none
  }
}

// The item of the innermost slice, if a type is or points to a slice.
pub fn Model.listed_in(self, id: TypeId) -> TypeId? {
  match (try @types.get(id)).shape {
    :pointer(item) => @listed_in(item)
    :slice(item) => @listed_in(item) else item
    else => none
  }
}

pub fn Model.is_or_points_to(self, id: TypeId, wanted: TypeId) -> Bool {
  id == wanted or @shape(id) is :pointer(item) and @is_or_points_to(item, wanted)
}

pub type Wrapper = pointer | slice

// The pointers and slices around a type, outermost first.
pub fn Model.wrappers(self, id: TypeId) -> List<Wrapper> {
  match @shape(id) {
    :pointer(item) => [Wrapper.pointer] + @wrappers(item)
    :slice(item) => [Wrapper.slice] + @wrappers(item)
    else => []
  }
}

// Whether a pointer is found after going into `depth` of a type's pointers and lists.
pub spec fn has_pointer_at(model: Model, id: TypeId, depth: Int) -> Bool {
  if id >= model.types.size { return false }
  match model.types[id].shape {
    :pointer(item) => depth == 0 or depth > 0 and has_pointer_at(model, item, depth - 1)
    :slice(item) => depth > 0 and has_pointer_at(model, item, depth - 1)
    :array(array) => depth > 0 and has_pointer_at(model, array.item, depth - 1)
    else => false
  }
}

pub spec data Depth { layers: Int }  // It has no limit, as an `any depth: Size` would.

pub spec fn has_pointer(model: Model, id: TypeId) -> Bool {
  any depth: Depth { has_pointer_at(model, id, depth.layers) }
}

// Whether a type is a pointer, or a list with pointers among its layers.
pub fn Model.holds_pointer(self, id: TypeId) -> Bool {
  claim every depth: Size {
    if has_pointer_at(self, id, depth) { result }
  }

  claim if result { has_pointer(self, id) }

  prove every depth: Depth {
    if has_pointer_at(self, id, depth.layers + 1) { has_pointer(self, id) }
  }

  @shape(id) is :pointer(_) or @item_of(id) is some(item) and @holds_pointer(item)
}

// Whether the struct `record` is found after going into `depth` of a type's pointers and lists.
pub spec fn has_record_at(model: Model, id: TypeId, depth: Size, record: TypeId) -> Bool {
  if id >= model.types.size { return false }
  match model.types[id].shape {
    :record(_) => depth == 0 and id == record
    :pointer(item) | :slice(item) => depth > 0 and has_record_at(model, item, depth - 1, record)
    :array(array) => depth > 0 and has_record_at(model, array.item, depth - 1, record)
    else => false
  }
}

// The struct that a type is, points to or lists.
pub fn Model.record_in(self, id: TypeId) -> TypeId? {
  claim every depth: Size {
    every record: TypeId {
      if has_record_at(self, id, depth, record) { result == record }
    }
  }

  if @shape(id) is :record(_) { id } else { @record_in(try @item_of(id)) }
}

// Whether `core` is what's left after going into all `depth` of a type's pointers and lists.
pub spec fn has_core_at(model: Model, id: TypeId, depth: Size, core: TypeId) -> Bool {
  if id >= model.types.size { return false }
  match model.types[id].shape {
    :pointer(item) | :slice(item) => depth > 0 and has_core_at(model, item, depth - 1, core)
    :array(array) => depth > 0 and has_core_at(model, array.item, depth - 1, core)
    else => depth == 0 and id == core
  }
}

// A type without the pointers and lists around it.
pub fn Model.core_of(self, id: TypeId) -> TypeId {
  claim every depth: Size {
    every core: TypeId {
      if has_core_at(self, id, depth, core) { result == core }
    }
  }

  @core_of(@item_of(id) else return id)
}

// A short name for messages, since the spelling of a struct with no name lists all of its fields.
pub fn Model.label(self, id: TypeId) -> Text {
  described = @types[id]
  if not described.spelling.contains("struct\{") { return described.spelling }
  match described.shape {
    :record(_) => described.name
    :pointer(item) => "*{@label(item)}"
    :slice(item) => "[]{@label(item)}"
    :array(array) => "[{array.size}]{@label(array.item)}"
    else => described.spelling
  }
}
