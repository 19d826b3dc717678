test split_output {
  "gen.go"         => (".", "gen.go")
  "conv/gen.go"    => ("./conv", "gen.go")
  "../conv/gen.go" => ("./../conv", "gen.go")
  "/conv/gen.go"   => ("/conv/", "gen.go")
}

test "a file that Go would leave out of the package is refused" {
  expect split_output(
    each("conv/", "gen.txt", "gen_test.go", "conv/_gen.go", ".go")
  ) fails UsageError { .. }
}
