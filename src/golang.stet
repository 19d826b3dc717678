// The calls to Go's go/types and go/format, which golang.go answers. It's handed the text of every
// file, so its sandbox is granted no folder.
import ./model { Model }

pub data SourceFile { name: Text, contents: List<u8> }

pub data Package {
  path: Text,
  name: Text,
  files: List<SourceFile>,
  is_standard: Bool = false,
  go_version: Text = "",                // from its go.mod, if it has one
  import_map: Map<Text, Text> = Map(),  // imports that stand for another path, as vendored ones may
}

// The three packages of a job, by import path, and all that they import. They needn't differ.
pub data Sources {
  packages: List<Package>,
  from: Text,
  to: Text,
  output: Text,  // where the converters go. It leaves out the file that's about to be replaced
  output_tests: List<SourceFile> = [],  // only their names count
}

// What the go command builds for: GOOS, GOARCH and the tags in GOFLAGS.
pub data System { os: Text, arch: Text, tags: List<Text> }

pub data GoError { message: Text }

pub port Go {
  // Loads the two families, and describes every type that they declare or refer to.
  describe(sources: Sources) readonly -> Model fails GoError

  // Formats `code`, and type-checks the output package with it as the file `name`. It also fails
  // if a name in that file would clash with one in the package's tests.
  format_and_check(sources: Sources, name: Str, code: Str) readonly -> Text fails GoError

  // Whether a file of this name is built for a system, as far as its name decides that.
  is_built_for(system: System, name: Str) readonly -> Bool
}
