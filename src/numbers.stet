// Go's number types, and what it takes to move a value from one to another without losing it.
import big

// `int` and `uint` are as wide as the machine's word, and generated code has to be right on both.
pub type Word = bits32 | bits64

// `limit` is how package math spells the type, as in math.MaxInt16.
pub table Integer | is_signed: Bool | min_bits: Int | max_bits: Int | limit: Str {
  int8            | true            | 8             | 8             | "Int8"
  int16           | true            | 16            | 16            | "Int16"
  int32           | true            | 32            | 32            | "Int32"
  int64           | true            | 64            | 64            | "Int64"
  int             | true            | 32            | 64            | "Int"
  uint8           | false           | 8             | 8             | "Uint8"
  uint16          | false           | 16            | 16            | "Uint16"
  uint32          | false           | 32            | 32            | "Uint32"
  uint64          | false           | 64            | 64            | "Uint64"
  uint            | false           | 32            | 64            | "Uint"
}

// Every finite value is below 2 to the power of `max_exponent`, and is a multiple of 2 to the power
// of `min_exponent`.
pub table Float | significand_bits: Int | min_exponent: Int | max_exponent: Int {
  float32       | 24                    | -149              | 128
  float64       | 53                    | -1074             | 1024
}

// The ends of the target's range that a value has to be tested against before it's converted.
pub data RangeCheck { low: Bool, high: Bool }

// The ranges are taken from the Go specification, and not from the table above.
pub spec fn lowest(integer: Integer, word: Word) -> Int {
  match integer {
    :int8 => -128
    :int16 => -32_768
    :int32 => -2_147_483_648
    :int64 => -9_223_372_036_854_775_808
    :int => if word == :bits32 { -2_147_483_648 } else { -9_223_372_036_854_775_808 }
    :uint8 | :uint16 | :uint32 | :uint64 | :uint => 0
  }
}

pub spec fn highest(integer: Integer, word: Word) -> Int {
  match integer {
    :int8 => 127
    :int16 => 32_767
    :int32 => 2_147_483_647
    :int64 => 9_223_372_036_854_775_807
    :int => if word == :bits32 { 2_147_483_647 } else { 9_223_372_036_854_775_807 }
    :uint8 => 255
    :uint16 => 65_535
    :uint32 => 4_294_967_295
    :uint64 => 18_446_744_073_709_551_615
    :uint => if word == :bits32 { 4_294_967_295 } else { 18_446_744_073_709_551_615 }
  }
}

pub spec fn can_go_under(from: Integer, to: Integer) -> Bool {
  lowest(from, :bits32) < lowest(to, :bits32) or lowest(from, :bits64) < lowest(to, :bits64)
}

pub spec fn can_go_over(from: Integer, to: Integer) -> Bool {
  highest(from, :bits32) > highest(to, :bits32) or highest(from, :bits64) > highest(to, :bits64)
}

// The bits that hold a value's size, which leaves out its sign.
fn Integer.value_bits(self, word: Word) -> Int {
  bits = if word == :bits32 { @min_bits } else { @max_bits }
  if @is_signed { bits - 1 } else { bits }
}

pub fn range_check(from: Integer, to: Integer) -> RangeCheck {
  // An end is tested exactly when some value, on some machine, lies beyond it.
  claim result.low == can_go_under(from, to)
  claim result.high == can_go_over(from, to)

  is_wider = from.value_bits(:bits32) > to.value_bits(:bits32)
    or from.value_bits(:bits64) > to.value_bits(:bits64)
  RangeCheck { low: from.is_signed and (is_wider or not to.is_signed), high: is_wider }
}

// **No integer changes.** A value gets past the check exactly when the target can hold it.
pub proof fn only_what_fits_passes(from: Integer, to: Integer, word: Word, value: i128) {
  require lowest(from, word) <= value <= highest(from, word)
  claim (lowest(to, word) <= value <= highest(to, word))
    == not (range_check(from, to).low and value < lowest(to, word)
      or range_check(from, to).high and value > highest(to, word))
}

// A float holds every whole number up to 2 to the power of its significand's bits.
pub spec fn is_exact_in(integer: Integer, float: Float) -> Bool {
  limit = if float == :float32 { 16_777_216 } else { 9_007_199_254_740_992 }
  -limit <= lowest(integer, :bits64) and highest(integer, :bits64) <= limit
}

pub fn Float.holds_every(self, integer: Integer) -> Bool {
  claim result == is_exact_in(integer, self)

  integer.value_bits(:bits64) <= @significand_bits
}

pub spec fn is_in_range(integer: Integer, word: Word, value: Int) -> Bool {
  lowest(integer, word) <= value <= highest(integer, word)
}

pub fn Integer.holds(self, value: i128) -> Bool {
  claim result == (is_in_range(self, :bits32, value) and is_in_range(self, :bits64, value))

  end = i128(1) << @value_bits(:bits32)
  (if @is_signed { -end } else { 0 }) <= value < end
}

// The fraction is in its lowest terms.
pub fn Float.holds(self, numerator: big.Nat, denominator: big.Nat) -> Bool {
  zeros = numerator.trailing_zeros() else return true
  scale = denominator.bit_length() - 1
  denominator.count_ones() == 1
    and numerator.bit_length() - zeros <= @significand_bits
    and zeros - scale >= @min_exponent
    and numerator.bit_length() - scale <= @max_exponent
}
