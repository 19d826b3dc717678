// The command: loads two families of Go structs, writes their converters and prints the report.
import cli
import exec
import io
import json
import system
import ./golang { Go, GoError }
import ./hints { HintError }
import ./model { Model, RecordPair, TypeId }
import ./packages { PackageError }
import ./plan { Converter }
import ./report
import ./writer { Root }

// Only text that has passed type checking is saved, and only over a file that this tool wrote.
claim before io.save(_, code, _) {
  last Go.format_and_check returned checked and checked.bytes == code
}

// What's checked is the writer's text, and that's written from the plan.
claim before Go.format_and_check(_, _, code) { last writer.write returned text and text == code }

claim before writer.write(_, _, written) {
  last plan.plan returned planned and identical(planned, written)
}

claim before io.save(path, _, _) { last is_replaceable(path) returned true }

// The limits only let it run go list.
claim never uses files except [files.read, io.save, exec.run]

// Pairs the fields of two families of Go structs, writes the functions that convert one to the
// other, and reports what was dropped, left unfilled or too close to call.
//
// Exits with 1 if the file was written but some matches need a hint, and 2 if it wasn't written.
data Options {
  from: Text,                // the source package, as a folder such as ./v3 or an import path
  to: Text,                  // the destination package
  out: cli.File,             // the Go file to write, in a package that exists
  hints: cli.File?,          // a file of hints, one to a line
  prefix: Text = "Convert",  // how the names of the exported functions begin
  types: TypeNames,          // the structs to convert, each as Name or OldName=NewName
}

type TypeNames = List<Text> where it.size > 0

Options is cli.Cli {
  from as "--from PACKAGE", to as "--to PACKAGE", types as "TYPE"
}

data UsageError { message: Text }

// Returns the plan that the file was written from, and the types that it refers to.
fn generate(options: Options) -> (Model, List<Converter>) {
  (folder, name) = split_output(options.out.text())
  path = options.out.path()

  // This comes before go list, which would wait on a pipe that's in the package's folder.
  if io.stat(path) is some(found) and found.kind != :file {
    fail UsageError { message: "{options.out.text()} isn't a regular file" }
  }

  check_built(name)
  advice = if options.hints is some(file) { hints.parse(io.read_text(file.path())) } else { [] }
  sources = packages.read_sources(options.from, options.to, folder, name)
  model = Go.describe(sources)
  roots = Set.of(options.types.map(argument => find_root(model, argument, options.prefix))).keys()
  planned = plan.plan(model, advice, roots.map(root => root.records))
  code = Go.format_and_check(
    sources,
    options.out.text(),
    writer.write(model, roots, planned),
  ) catch e {
    fail GoError {
      message: "the output package wouldn't compile, so nothing was written:\n{e.message}",
    }
  }

  if not is_replaceable(path) {
    fail UsageError {
      message: "{options.out.text()} wasn't written by invconv, so it's left alone",
    }
  }

  io.save(path, code)
  (model, planned.converters)
}

// Returns the output's folder as the go command wants it, and its name.
fn split_output(path: Str) -> (Text, Text) {
  (before, after) = path.cut_last('/')
  name = after else path
  is_built = name.ends_with(".go")
    and not name.ends_with("_test.go")
    and (name[0].is_letter() or name[0].is_digit() or name[0] > 0x7f)
  if not is_built {
    fail UsageError { message: "Go wouldn't build a file named {path}" }
  }

  if after is none { return (".", name) }
  (if path.starts_with("/") { "{before}/" } else { "./{before}" }, name)
}

fn check_built(name: Str) {
  current = packages.current_system()
  if not Go.is_built_for(current, name) {
    fail UsageError {
      message: "Go wouldn't build a file named {name} for {current.os}/{current.arch}",
    }
  }
}

// Git may have changed the file's line ends, so only the start of its first line is compared.
fn is_replaceable(path: Path) -> Bool {
  // **A file that was written by hand is never replaced,** nor is one that couldn't be read.
  claim if succeeds and result {
    (last io.read(from, _) returned found
        and from == path
        and found.starts_with("// Code generated by invconv."))
      or io.read(path) failed io.Error { reason: :missing, .. }
  }

  contents = io.read(path) catch io.Error { reason: :missing, .. } { return true }
  contents.starts_with(writer.marker)
}

fn find_root(model: Model, argument: Str, prefix: Str) -> Root {
  (from, renamed) = argument.cut('=')
  to = renamed else from
  records = RecordPair {
    from: find_struct(model, model.from_types, from, "source"),
    to: find_struct(model, model.to_types, to, "destination"),
  }

  Root {
    records,
    function_name: if from == to { "{prefix}{from}" } else { "{prefix}{from}To{to}" },
  }
}

fn find_struct(model: Model, declared: Map<Text, TypeId>, name: Str, side: Str) -> TypeId {
  id = declared.get(name) else fail UsageError { message: "the {side} package has no type {name}" }
  if model.shape(id) is not :record(_) or not model.types[id].is_nameable {
    fail UsageError {
      message: "{model.label(id)} isn't a struct whose fields the output package can reach",
    }
  }

  id
}

fn stop(message: Str) -> u8 {
  io.print_error("invconv: {message}")
  2
}

fn main() -> u8 {
  options = cli.read<Options>("invconv") catch e { return cli.report(e) }
  (model, converters) = generate(options) catch e {
    return match e {
      UsageError(problem) => stop(problem.message)
      HintError(problem) => stop("hint on line {problem.line}: {problem.message}")
      PackageError(problem) => stop(problem.message)
      GoError(problem) => stop(problem.message)
      exec.RunError(problem) => stop("can't run the go command: {problem}")
      json.Error(problem) => stop("can't understand go list: {problem}")
      else => stop("{e}")
    }
  }

  io.write_stdout(report.write(model, converters)) catch e {
    return io.report(3, "invconv: the file was written, but the report was lost: {e}")
  }

  if converters.any(converter => converter.entries.any(report.needs_a_hint)) { 1 } else { 0 }
}
