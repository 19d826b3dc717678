// Reads Go packages from disk. `go list` says where they are and which files count, so modules,
// workspaces, vendoring and build constraints work just as they do in a build.
import exec { any_argument }
import io
import json { Json }
import system
import unicode
import ./golang { Package, SourceFile, Sources, System }

pub data PackageError { message: Text }

// What `go list -json` prints about a package.
data Listing {
  import_path: Text,
  name: Text = "",
  dir: Text = "",
  go_files: List<Text> = [],
  cgo_files: List<Text> = [],
  ignored_go_files: List<Text> = [],
  test_go_files: List<Text> = [],
  x_test_go_files: List<Text> = [],
  import_map: Map<Text, Text> = Map(),
  standard: Bool = false,
  dep_only: Bool = false,
  in_module: ModuleListing = ModuleListing {},
  error: ListingError = ListingError {},
}

data ModuleListing { go_version: Text = "" }
data ListingError { err: Text = "it has no Go files" }

Listing is Json {
  casing = :pascal
  in_module as "Module"
}

ModuleListing is Json { casing = :pascal }
ListingError is Json { casing = :pascal }

// The import path that the go command makes up when it's given files. Nothing can import it.
const loose_files = "command-line-arguments"

// The packages are named as for the go command. The file `replaced` of `output` is left out.
pub fn read_sources(from: Str, to: Str, output: Str, replaced: Str) -> Sources {
  var listings = Map<Text, Listing>()
  from_path = list(from, edit listings)
  to_path = list(to, edit listings)
  output_path = list(output, edit listings)
  _ = list("fmt", edit listings)  // The converters import fmt, and math, which fmt imports.
  check_not_linked(listings[output_path], listings.values())
  check_no_twin(listings[output_path], replaced)

  var packages = List<Package>()
  for path, listing in listings {
    names = listing.go_files + listing.cgo_files
    if names.is_empty() { continue }
    packages.push(Package {
      path,
      name: listing.name,
      files: names
        .filter(name => path != output_path or name != replaced)
        .map(name => read_file("{listing.dir}/{name}")),
      is_standard: listing.standard,
      go_version: listing.in_module.go_version,
      import_map: listing.import_map,
    })
  }

  own = listings[output_path]
  output_tests = own.test_go_files.map(name => read_file("{own.dir}/{name}"))
  Sources { packages, from: from_path, to: to_path, output: output_path, output_tests }
}

// Go takes a link to a package's folder for a second package, so a file that's written there could
// import the package that it's in.
fn check_not_linked(output: Listing, listings: [Listing]) {
  for other in listings {
    if other.import_path == output.import_path or other.dir.is_empty() { continue }
    if io.is_same_file(listed_path(other.dir), listed_path(output.dir)) {
      fail PackageError {
        message: "{output.import_path} and {other.import_path} are one folder, so give it one name",
      }
    }
  }
}

// Go won't build a package in which two files' names differ only in case.
fn check_no_twin(output: Listing, name: Str) {
  tests = output.test_go_files + output.x_test_go_files
  for other in output.go_files + output.cgo_files + output.ignored_go_files + tests {
    if other != name and unicode.lower(other) == unicode.lower(name) {
      fail PackageError { message: "Go wouldn't build a file named {name} beside {other}" }
    }
  }
}

fn read_file(name: Text) -> SourceFile { SourceFile { name, contents: io.read(listed_path(name)) } }

// These may be anywhere that the go command keeps source, such as GOROOT or the module cache.
fn listed_path(name: Str) -> Path { system.any_path(name) }

pub fn current_system() -> System {
  printed =
    run_go("go list -e -f \{\{context.GOOS}}/\{\{context.GOARCH}}/\{\{context.BuildTags}} unsafe")
  [os, arch, tags] = printed.trim().split('/').list()
    else fail PackageError { message: "can't understand go list: {printed}" }
  System { os, arch, tags: tags.trim_prefix("[").trim_suffix("]").words().map(tag => "{tag}") }
}

fn run_go(command: Command) -> Text {
  offline = exec.Start { settings: [exec.EnvVar { name: "GOPROXY", value: "off" }] }
  run = exec.run(command, offline)
  printed = run.output_if_ok() else fail PackageError { message: run.error.utf8_lossy().trim() }
  printed.utf8_lossy()
}

// Adds the package and all that it imports to `listings`, and returns its import path.
fn list(pattern: Str, edit listings: Map<Text, Listing>) -> Text {
  found = decode_listings(run_go("go list -e -deps -json -- {any_argument(pattern)}"))
  [named] = found.filter(listing => not listing.dep_only)
    else fail PackageError { message: "{pattern} has to name exactly one package" }
  if named.name.is_empty() {
    fail PackageError { message: "can't load {pattern}: {named.error.err}" }
  }

  if named.import_path == loose_files {
    fail PackageError { message: "{pattern} is a file, so name its folder" }
  }

  var missing = List<Text>()
  for listing in found {
    if listing.name.is_empty() {
      if listings.has(listing.import_path) { continue }
      missing.push(listing.import_path)
    }

    listings[listing.import_path] = copy listing
  }

  // The go command finds none of a package's imports if it can't read one of its tests. An import
  // that's really missing is left for the type check to report.
  for path in missing {
    _ = list(path, edit listings) catch PackageError(_) { continue }
  }

  named.import_path
}

// The objects follow one another with no commas, and only an outermost brace starts a line.
fn decode_listings(printed: Str) -> List<Listing> {
  json.decode<List<Listing>>("[{printed.replace("\n}\n\{", "},\{")}]")
}
