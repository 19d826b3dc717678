// Builds small Go modules in memory, for the tests of other modules.
import ./golang { Package, SourceFile, Sources }

// A package of one file, which is named after the last part of its path.
pub fn go_package(path: Str, code: Str) -> Package {
  (whole, last) = path.cut_last('/')
  name = last else whole
  contents = concat(["package {name}\n{code}\n"])
  Package { path, name, files: [SourceFile { name: "{name}.go", contents }] }
}

// Just as much of the standard library as the samples and their converters use.
fn standard_library() -> List<Package> {
  limits = """
    const (
      MinInt8, MaxInt8, MaxUint8 = -1 << 7, 1<<7 - 1, 1<<8 - 1
      MinInt16, MaxInt16, MaxUint16 = -1 << 15, 1<<15 - 1, 1<<16 - 1
      MinInt32, MaxInt32, MaxUint32 = -1 << 31, 1<<31 - 1, 1<<32 - 1
      MinInt64, MaxInt64, MaxUint64 = -1 << 63, 1<<63 - 1, 1<<64 - 1
      MinInt, MaxInt, MaxUint = MinInt64, MaxInt64, MaxUint64
    )
    """
  nullable = """
    type NullString struct \{ String string; Valid bool }
    type Null[T any] struct \{ V T; Valid bool }
    """
  packages = [
    go_package("fmt", "func Errorf(string, ...any) error"),
    go_package("math", limits),
    go_package("time", `type Time struct { wall uint64 }; type Duration int64`),
    go_package("database/sql", nullable),
  ]
  packages.map(each => Package { ..each, is_standard: true })
}

// A job that converts from the package v3 to v4, and writes to the package conv.
pub fn sources(from: Str, to: Str, output: Str = "") -> Sources {
  var packages = standard_library()
  packages.push(go_package("shop/v3", from))
  packages.push(go_package("shop/v4", to))
  packages.push(go_package("shop/conv", output))
  Sources { packages, from: "shop/v3", to: "shop/v4", output: "shop/conv" }
}

// Describes two families whose struct T has these fields, with ' in place of each backtick. The
// declarations in `shared` are made in both.
pub fn families(from: Str, to: Str, shared: Str = "", output: Str = "") -> Sources {
  [old_code, new_code] = [from, to].map(
    fields => "{shared}\ntype T struct \{ {fields} }".replace("'", "`")
  ) else panic("two were given")
  sources(old_code, new_code, output)
}
