// Reads the values that hints give, and checks that their fields can hold them.
import big
import ./model { Constant, Model, Scalar, Shape, TypeId }
import ./numbers

// A value as a hint has it. One with no scalar is the name of a constant.
pub data Literal { written: Text, scalar: Scalar? }

pub data ValueError { message: Text }

pub fn parse(word: Str) -> Literal {
  claim if succeeds { result.written == word }

  if word is "true" | "false" {
    return Literal { written: word, scalar: :boolean(word == "true") }
  }

  if is_name(word) { return Literal { written: word, scalar: none } }
  scalar = (if word.starts_with("\"") { parse_string(word) } else { parse_number(word) })
    else fail ValueError {
      message: "expected a Go string, a whole number, true, false or a constant, but found {word}",
    }

  Literal { written: word, scalar }
}

fn is_name(word: Str) -> Bool {
  word.get(0) is some(first)
    and not first.is_digit()
    and word.bytes.all(byte => byte.is_letter() or byte.is_digit() or byte == '_' or byte > 0x7f)
}

fn parse_number(word: Str) -> Scalar? {
  unsigned = word.strip_prefix("-") else word.trim_prefix("+")
  if unsigned.is_empty() or not unsigned.bytes.all(byte => byte.is_digit()) { return none }
  first = unsigned.bytes.find_where(byte => byte != '0') else return :number("0")
  :number("{if word.starts_with("-") { "-" } else { "" }}{unsigned[first..]}")
}

fn parse_string(word: Str) -> Scalar? {
  inside = try (try word.strip_prefix("\"")).strip_suffix("\"")
  var bytes = List<u8>(), at = 0
  while inside.get(at) is some(byte) {
    if byte == '"' { return none }
    (meaning, size) = if byte == '\\' {
      try unescape(inside.bytes[at + 1..])
    } else {
      (concat([[byte]]), 0)
    }

    bytes.append(meaning)
    at += 1 + size
  }

  :string(bytes)
}

// What follows a backslash stands for these bytes, and is this long.
fn unescape(after: [u8]) -> (List<u8>, Size)? {
  first = try after.first()
  match first {
    '0'..='7' => ([try u8.of(try (try after.slice(0, 3)).parse_digits(8))], 3)
    'x' => ([try u8.of(try (try after.slice(1, 3)).parse_digits(16))], 3)
    'u' | 'U' => {
      size = if first == 'u' { 5 } else { 9 }
      char = try Char.of(try u32.of(try (try after.slice(1, size)).parse_digits(16)))
      (concat(["{char}"]), size)
    }
    else => ([try escaped_byte(first)], 1)
  }
}

table escaped_byte(letter: u8) -> u8? {
  'a'  => 7
  'b'  => 8
  't'  => 9
  'n'  => 10
  'v'  => 11
  'f'  => 12
  'r'  => 13
  '"'  => '"'
  '\\' => '\\'
  else => none
}

// The string, number or bool that a type is or points to.
pub fn scalar_in(model: Model, id: TypeId) -> TypeId? {
  inner = if model.shape(id) is :pointer(item) { item } else { id }
  if model.shape(inner) is :boolean | :string | :integer(_) | :float(_) { inner } else { none }
}

// Whether a constant is the one that a literal spells out or names.
pub spec fn stands_for(
  literal: Literal,
  constants: Map<Text, Constant>,
  constant: Constant,
) -> Bool {
  if literal.scalar is some(scalar) {
    constant.written == literal.written and constant.value == scalar
  } else {
    constants.get(literal.written) == constant
  }
}

// `constants` are those of the family that the type `id` is on the side of.
pub fn resolve(
  model: Model,
  constants: Map<Text, Constant>,
  literal: Literal,
  id: TypeId,
) -> Constant {
  claim if succeeds { stands_for(literal, constants, result) }
  claim if succeeds {
    holds(model.shape(id), result.value) and (result.type_id else id) == id
  }

  constant = if literal.scalar is some(value) {
    Constant { written: literal.written, value, spelling: spell(literal, value, model.shape(id)) }
  } else {
    constants.get(literal.written)
      else fail ValueError { message: "{literal.written} isn't an exported constant of its family" }
  }

  if constant.type_id is some(declared) and declared != id {
    fail ValueError {
      message: "{literal.written} has type {model.label(declared)}, and not {model.label(id)}",
    }
  }

  if not holds(model.shape(id), constant.value) {
    machine = if model.shape(id) is :integer(:int | :uint) { " on every machine" } else { "" }
    fail ValueError { message: "{model.label(id)} can't hold {literal.written} exactly{machine}" }
  }

  constant
}

// Go takes a leading zero for octal, limits the size of a whole constant, and allows two characters
// in a string only as escapes.
fn spell(literal: Literal, value: Scalar, shape: Shape) -> Text {
  :number(digits) =
    value else return literal.written.replace("\u{0}", `\x00`).replace("\u{feff}", `\ufeff`)
  if shape is :float(_) { "{digits}.0" } else { digits }
}

pub fn holds(shape: Shape, value: Scalar) -> Bool {
  // **An integer field is given only what it holds on every machine.**
  claim if shape is :integer(integer) {
    result
      == (value is :number(text)
        and whole_number(text) is some(whole)
        and every word: numbers.Word { numbers.is_in_range(integer, word, whole) })
  }

  match (shape, value) {
    (:boolean, :boolean(_)) | (:string, :string(_)) => true
    (:integer(integer), :number(text)) => whole_number(text) is some(whole) and integer.holds(whole)
    (:float(float), :number(text)) => {
      (above, below) = text.trim_prefix("-").cut('/')
      big.Nat.parse_decimal(above) is some(numerator)
        and big.Nat.parse_decimal(below else "1") is some(denominator)
        and float.holds(numerator, denominator)
    }
    else => false
  }
}

fn whole_number(text: Str) -> i128? { (try big.Integer.parse_decimal(text)).to_i128() }
