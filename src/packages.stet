// Reads Go packages from disk. `go list` says where they are and which files count, so modules,
// workspaces, vendoring and build constraints work just as they do in a build.
import exec { any_argument }
import io
import json { Json }
import system
import ./golang { Package, SourceFile, Sources }

pub data PackageError { message: Text }

// What `go list -json` prints about a package.
data Listing {
  import_path: Text,
  name: Text = "",
  dir: Text = "",
  go_files: List<Text> = [],
  cgo_files: List<Text> = [],
  import_map: Map<Text, Text> = Map(),
  standard: Bool = false,
  dep_only: Bool = false,
  in_module: ModuleListing = ModuleListing {},
  error: ListingError = ListingError {},
}

data ModuleListing { go_version: Text = "" }
data ListingError { err: Text = "it has no Go files" }

Listing is Json {
  casing = :pascal
  in_module as "Module"
}

ModuleListing is Json { casing = :pascal }
ListingError is Json { casing = :pascal }

// The packages are named as for the go command. The file `replaced` of `output` is left out.
pub fn read_sources(from: Str, to: Str, output: Str, replaced: Str) -> Sources {
  var listings = Map<Text, Listing>()
  from_path = list(from, edit listings)
  to_path = list(to, edit listings)
  output_path = list(output, edit listings)
  _ = list("fmt", edit listings)  // The converters import fmt, and math, which fmt imports.

  var packages = List<Package>()
  for path, listing in listings {
    names = listing.go_files + listing.cgo_files
    if names.is_empty() { continue }
    packages.push(Package {
      path,
      name: listing.name,
      files: names
        .filter(name => path != output_path or name != replaced)
        .map(name => read_file("{listing.dir}/{name}")),
      is_standard: listing.standard,
      go_version: listing.in_module.go_version,
      import_map: listing.import_map,
    })
  }

  Sources { packages, from: from_path, to: to_path, output: output_path }
}

// These may be anywhere that the go command keeps source, such as GOROOT or the module cache.
fn read_file(name: Text) -> SourceFile {
  SourceFile { name, contents: io.read(system.any_path(name)) }
}

// Adds the package and all that it imports to `listings`, and returns its import path.
fn list(pattern: Str, edit listings: Map<Text, Listing>) -> Text {
  offline = exec.Start { settings: [exec.EnvVar { name: "GOPROXY", value: "off" }] }
  run = exec.run("go list -e -deps -json -- {any_argument(pattern)}", offline)
  printed = run.output_if_ok() else fail PackageError { message: run.error.utf8_lossy().trim() }

  found = decode_listings(printed.utf8_lossy())
  [named] = found.filter(listing => not listing.dep_only)
    else fail PackageError { message: "{pattern} has to name exactly one package" }
  if named.name.is_empty() {
    fail PackageError { message: "can't load {pattern}: {named.error.err}" }
  }

  for listing in found { listings[listing.import_path] = copy listing }
  named.import_path
}

// The objects follow one another with no commas, and only an outermost brace starts a line.
fn decode_listings(printed: Str) -> List<Listing> {
  json.decode<List<Listing>>("[{printed.replace("\n}\n\{", "},\{")}]")
}
