import ./samples { go_package, sources }

fn problem_with(job: Sources, code: Str) -> Text {
  _ = Go.format_and_check(job, "gen.go", "package conv\n{code}") catch e { return e.message }
  ""
}

test "code is formatted, and checked along with the rest of its package" {
  job = sources("", "", output: "var total = double(2)")
  expect Go.format_and_check(job, "gen.go", `package conv;func double( n int )int{return 2*n}`)
    == "package conv\n\nfunc double(n int) int \{ return 2 * n }\n"
  expect problem_with(job, "") == "conv.go:2:13: undefined: double"
}

test "mistakes in syntax and in a function's body are found" {
  expect problem_with(sources("", ""), "func (").starts_with("gen.go:2:")
  expect problem_with(sources("", ""), `func f(n int64) int8 { return n }`)
    .starts_with("gen.go:3:31: cannot use n")
}

test "an import that the go command would refuse is refused" {
  var job = sources(`import _ "shop/conv"`, "")
  for path in ["shop/internal/ours", "other/internal/theirs", "shop/main"] {
    job.packages.push(go_package(path, ""))
  }

  expect problem_with(job, `import _ "shop/internal/ours"`) == ""
  expect problem_with(job, `import _ "other/internal/theirs"`).contains("isn't allowed")
  expect problem_with(job, `import _ "shop/main"`).contains("isn't allowed")
  expect problem_with(job, `import _ "shop/missing"`).contains("wasn't found")
  expect problem_with(job, `import _ "shop/v3"`)
    .starts_with("import cycle: shop/conv -> shop/v3 -> shop/conv")
}
