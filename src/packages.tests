import exec { Exec, FakeExec, FakeStreams, Script, Scripts }
import net { Net }
import system { FakeDisk }

fn disk() -> FakeDisk {
  var files = FakeDisk.new()
  for name in ["v3/a.go", "v4/a.go", "v4/gen.go", "fmt/print.go"] {
    files.files["/src/{name}"] = concat([name])
  }

  files
}

with Exec, Scripts = FakeExec.new(),
  Net = FakeStreams.new(),
  Fs, Disk, FileInfo, FileControl = disk()

// Has `go list` print an object with each of these lists of members.
fn answer(pattern: Str, objects: [Str]) {
  printed = objects.map(members => "\{\n\t{members}\n}\n").join("")
  Exec.register("go", Script { steps: [:stdout(printed)] }, [pattern])
}

const fmt_members =
  `"ImportPath": "fmt", "Name": "fmt", "Dir": "/src/fmt", "GoFiles": ["print.go"], "Standard": true`

test "each package is read once, without the file that's being replaced" {
  answer("fmt", [fmt_members])
  answer("./v3", [
    fmt_members + `, "DepOnly": true`,
    `"ImportPath": "shop/v3", "Name": "v3", "Dir": "/src/v3", "GoFiles": ["a.go"], "Module": {"GoVersion": "1.21"}`,
  ])
  answer("./v4", [
    `"ImportPath": "shop/v4", "Name": "v4", "Dir": "/src/v4", "GoFiles": ["a.go", "gen.go"]`,
  ])

  found = read_sources("./v3", "./v4", "./v4", "gen.go")
  expect (found.from, found.to, found.output) == ("shop/v3", "shop/v4", "shop/v4")
  expect found.packages.flat_map(each => each.files.map(file => file.name))
    == ["/src/fmt/print.go", "/src/v3/a.go", "/src/v4/a.go"]
  expect found.packages[0].is_standard and found.packages[1].go_version == "1.21"
}

test "what the go command can't find is reported in its words" {
  answer("./none", [`"ImportPath": "./none", "Error": {"Err": "directory not found"}`])
  answer("./...", [`"ImportPath": "a"`, `"ImportPath": "b"`])
  Exec.register("go", Script { code: 1, steps: [:stderr("go: no go.mod\n")] }, ["./v3"])

  expect read_sources("./none", "", "", "") fails PackageError {
    message: "can't load ./none: directory not found",
  }

  expect read_sources("./...", "", "", "") fails PackageError {
    message: "./... has to name exactly one package",
  }

  expect read_sources("./v3", "", "", "") fails PackageError { message: "go: no go.mod" }
}
