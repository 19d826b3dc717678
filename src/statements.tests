import ./golang { Go }
import ./samples

// The statements that convert `src` to `dst`, on one line.
fn written(from: Str, to: Str) -> Text {
  found = Go.describe(samples.sources("type T = {from}", "type T = {to}"))
  src = Place { code: "src", type_id: found.from_types["T"] }
  dst = Place { code: "dst", type_id: found.to_types["T"] }
  how = conversions.find(found, src.type_id, dst.type_id, conversions.Rules {})
  var code = Code(Routines {})
  code.convert(found, how, dst, src, Position { format: "F" })
  code.body.lines().join(" ")
}

test "a narrowed integer is tested at just the ends that it could pass" {
  expect written("int16", "int32") == "dst = int32(src)"
  expect written("int8", "uint")
    == `if src < 0 { return fmt.Errorf("F: %d doesn't fit in uint", src) } dst = uint(src)`
  expect written("uint32", "int").starts_with(`if uint64(src) > math.MaxInt {`)
  expect written("int", "uint8").starts_with(`if src < 0 || uint64(src) > math.MaxUint8 {`)
  expect written("int", "int32")
    .starts_with(`if int64(src) < math.MinInt32 || int64(src) > math.MaxInt32 {`)
}

test "pointers and lists keep their nils" {
  expect written("*int8", "*int") == `if src != nil { dst = new(int) *dst = int(*src) }`
  expect written("*int", "[]int") == `if src != nil { dst = make([]int, 1) dst[0] = *src }`
  expect written("[]int8", "*[]int")
    == `dst = new([]int) if src != nil { *dst = make([]int, len(src)) `
      + `for i := range src { (*dst)[i] = int(src[i]) } }`
}

test "an error names the item in each list" {
  expect written("[2][2]int8", "[2][2]uint8")
    .contains(`fmt.Errorf("F[%d][%d]: %d doesn't fit in uint8", i, i2, src[i][i2])`)
}
