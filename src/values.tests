import ./golang { Go }
import ./samples

fn scalar_of(word: Str) -> Scalar? { parse(word).scalar }

test scalar_of {
  "true"                  => :boolean(true)
  "010"                   => :number("10")
  "-00"                   => :number("0")
  "-07"                   => :number("-7")
  "+7"                    => :number("7")
  `""`                    => :string([])
  `"a\"\\\n\101\x41\xff"` => :string(['a', '"', '\\', '\n', 'A', 'A', 0xff])
  `"é\u00e9\U000000E9"`   => :string(concat(["ééé"]))
  "Produção2"             => none
}

test "anything else is an error that quotes it" {
  word = each(
    "1.5",
    "0x10",
    "1_0",
    "1e3",
    "-",
    "--1",
    "-A",
    "v4.A",
    "'a'",
    "=",
    `"`,
    `"a`,
    `"a\"`,
    `"a"b"`,
    `"\q"`,
    `"\'"`,
    `"\x4"`,
    `"\x+4"`,
    `"\400"`,
    `"\ud800"`,
    `"\U00110000"`,
  )
  expect (parse(word).written catch e { e.message }).ends_with("but found {word}")
}

const declarations = """
  type Code int8; type Other int8; type Same = Code
  const (Typed Code = 1; Plain int8 = 1; Rounded float32 = 0.1; hidden = 1)
  const (Whole = 2.0; Half = 0.5; Tenth = 0.1; Letter = 'A'; Word = "w"; Yes = 1 < 2; Root = 1i)
  const (Least = 0x1p-149; Less = 0x1p-150; Most = 0x1p127; More = 0x1p128; Vast = 1e9999)
  """

// The value as it's written in Go, or else what's wrong with it.
fn given(type_name: Str, word: Str) -> Text {
  found = Go.describe(samples.sources("", "{declarations}\ntype T = {type_name}"))
  resolve(found, found.to_constants, parse(word), found.to_types["T"]).spelling catch e {
    e.message
  }
}

test given {
  "int8", "-128"                   => "-128"
  "int8", "0127"                   => "127"
  "int8", "128"                    => "int8 can't hold 128 exactly"
  "uint8", "-1"                    => "uint8 can't hold -1 exactly"
  "int", "2147483647"              => "2147483647"
  "int", "2147483648"              => "int can't hold 2147483648 exactly on every machine"
  "uint64", "18446744073709551615" => "18446744073709551615"
  "float32", "-16777216"           => "-16777216.0"
  "float32", "16777217"            => "float32 can't hold 16777217 exactly"
  "float64", "9007199254740993"    => "float64 can't hold 9007199254740993 exactly"
  "float64", "9007199254740994"    => "9007199254740994.0"
  "string", "1"                    => "string can't hold 1 exactly"
  "int8", `"1"`                    => `int8 can't hold "1" exactly`
  "bool", "1"                      => "bool can't hold 1 exactly"
  "Same", "Typed"                  => "v4.Typed"
  "Other", "Typed"                 => "Typed has type v4.Code, and not v4.Other"
  "Code", "Plain"                  => "Plain has type int8, and not v4.Code"
  "int8", "hidden"                 => "hidden isn't an exported constant of its family"
}

test "a constant suits just the types that hold it exactly" {
  suited = Map.of_pairs([
    ("Code", "Whole Letter"),
    ("float32", "Rounded Whole Half Letter Least Most"),
    ("float64", "Whole Half Letter Least Less Most More"),
    ("string", "Word"),
    ("bool", "Yes"),
  ])
  type_name = each(suited.keys())
  names = "Rounded Whole Half Tenth Letter Word Yes Root Least Less Most More Vast".words()
  expect names.filter(name => given(type_name, name) == "v4.{name}").join(" ") == suited[type_name]
}

test "a number of any length is an error if it doesn't fit" {
  expect given(each("int64", "float64"), "9".repeat(each(39, 400, 6000))).contains("can't hold 999")
}
