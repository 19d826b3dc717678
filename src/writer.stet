// Writes the Go file: a function that fills each planned struct, and an exported one for each root.
part writer_values

import ./checks { Value, adds, extends }
import ./groups { Made }
import ./guide { Guide }
import ./model { Model, RecordPair, TypeId }
import ./paths { FieldPath, Step }
import ./plan { Converter, Entry, Fill, Plan }
import ./statements { Code, Layer, Place, Position }
import ./routes
import ./routines
import ./screens { Screens }
import ./zeros

// The first line of every file that this tool writes, in the form that Go's tools look for.
pub const marker = "// Code generated by invconv. DO NOT EDIT."

// A pair of structs that the user asked for, and the name of its exported function.
pub data Root { records: RecordPair, function_name: Text }

spec fn source_value(model: Model, steps: [Step]) -> Value {
  type_id = steps.last()?.field.type_id else 0
  Value { code: checks.field_code(model, "src", steps), type_id, loops: 0 }
}

// Whether `line` is a check that an entry needs: for its own conversion, for an optional group
// around its source, or for a required field inside its source.
spec fn needs(model: Model, guide: Guide, entry: Entry, line: [u8]) -> Bool {
  entry.outcome is :filled(fill)
    and (checks.is_check(
      model,
      fill.conversion,
      source_value(model, fill.source.steps),
      paths.type_of(entry.target),
      line,
    )
      or guards_group(model, guide, fill.source, line)
      or screens_inside(model, guide, fill.source, line))
}

spec fn guards_group(model: Model, guide: Guide, source: FieldPath, line: [u8]) -> Bool {
  any size in 1..source.steps.size {
    paths.is_optional_group(model, source, size)
      and is_group_check(model, guide, source.route[..size], source.steps[..size], line)
  }
}

spec fn is_group_check(
  model: Model,
  guide: Guide,
  route: [Size],
  steps: [Step],
  line: [u8],
) -> Bool {
  is_required = guide.absence(route) == :is_error
  any layers: Size {
    checks.enters(model, source_value(model, steps), is_required, layers, line)
  }
}

spec fn screens_inside(model: Model, guide: Guide, source: FieldPath, line: [u8]) -> Bool {
  any path: FieldPath {
    guide.requires(path) and routes.is_inside(path.route, source.route) and any depth: Size {
      checks.screens(model, source_value(model, path.steps), depth, line)
    }
  }
}

spec fn any_needs(model: Model, guide: Guide, entries: [Entry], line: [u8]) -> Bool {
  any entry in entries { needs(model, guide, entry, line) }
}

pub fn write(model: Model, roots: [Root], planned: Plan) -> Text {
  // **The file has every check that's planned.**
  claim every converter in planned.converters {
    every line: [u8] {
      if any_needs(model, converter.guide, converter.entries, line) { result.bytes.contains(line) }
    }
  }

  var code = Code(
    routines.arrange(
      model,
      planned,
      roots.map(root => root.records),
      roots.map(root => root.function_name),
    )
  )

  for root in roots { write_root(edit code, model, root) }
  spec start = code.body
  for at, converter in planned.converters {
    invariant extends(start, code.body)
    invariant every done in planned.converters[..at] {
      every line: [u8] {
        if any_needs(model, done.guide, done.entries, line) { adds(start, code.body, line) }
      }
    }

    write_filler(edit code, model, planned.screens, converter)
  }

  spec filled = code.body
  for record, _ in planned.screens.checks {
    invariant extends(filled, code.body)

    if model.types[record].is_nameable { write_checker(edit code, model, planned.screens, record) }
  }

  for converter in planned.converters {
    invariant extends(filled, code.body)

    write_zeroer(edit code, model, converter)
  }

  code.declare_guard(model)

  imports = code.imports.keys().sorted().join("\n")
  declaration = if imports.is_empty() { "" } else { "import (\n{imports}\n)\n" }
  "{marker}\n\npackage {model.output_name}\n\n{declaration}{code.body}"
}

fn write_root(edit code: Code, model: Model, root: Root) {
  filler = code.routines.callee(none, :fill(root.records))
  from = code.spell(model, root.records.from)
  to = code.spell(model, root.records.to)
  code.line("""

    // {root.function_name} converts src, or fails with the path of a value that can't be converted.
    // It returns nil for nil. The result may share slices, maps and pointers with src.
    func {root.function_name}(src *{from}) (*{to}, error) \{
    if src == nil \{
    return nil, nil
    }
    dst := new({to})
    if err := {filler}(dst, src); err != nil \{
    return nil, err
    }
    return dst, nil
    }
    """)
}

fn write_checker(edit code: Code, model: Model, screened: Screens, record: TypeId) {
  claim extends(old code.body, code.body)

  from = code.spell(model, record)
  code.open_function(:check(record), "src *{from}", "src")
  code.screen_fields(
    model,
    screened,
    Place { code: "src", type_id: record },
    Position { format: "" },
  )
  code.line("return nil\n}")
}

fn write_filler(edit code: Code, model: Model, screened: Screens, converter: Converter) {
  claim extends(old code.body, code.body)

  // **Each converter's own function has its checks.**
  claim every line: [u8] {
    if any_needs(model, converter.guide, converter.entries, line) {
      adds(old code.body, code.body, line)
    }
  }

  from = code.spell(model, converter.records.from)
  to = code.spell(model, converter.records.to)
  code.open_function(:fill(converter.records), "dst *{to}, src *{from}", "dst, src")
  runs = runs_of(model, converter.entries)
  for at, run in runs {
    invariant every done in runs[..at] {
      every line: [u8] {
        if any_needs(model, converter.guide, done, line) { adds(old code.body, code.body, line) }
      }
    }

    write_run(edit code, model, screened, converter.guide, run)
  }

  write_values(edit code, model, converter)
  code.line("return nil\n}")
}

// Neighbors that are in the same optional groups share the tests for those.
fn runs_of(model: Model, entries: [Entry]) -> List<[Entry]> {
  claim every entry in entries {
    any run in result { run.has(entry) }
  }

  claim every run in result {
    every entry in run { shares_groups(model, run[0], entry) }
  }

  runs = entries.chunks_by(entry => groups_of(model, entry))
  prove identical(runs.flat_map(run => run), entries)
  runs
}

// The optional groups around an entry's source and around its target.
fn groups_of(model: Model, entry: Entry) -> (List<FieldPath>, List<FieldPath>)? {
  :filled(fill) = entry.outcome else return none
  (fill.source.optional_groups(model), entry.target.optional_groups(model))
}

// Whether each optional group around `entry`'s source is around `first`'s too.
spec fn shares_groups(model: Model, first: Entry, entry: Entry) -> Bool {
  :filled(fill) = entry.outcome else return true
  first.outcome is :filled(other) and every size in 1..fill.source.steps.size {
    if paths.is_optional_group(model, fill.source, size) {
      paths.is_optional_group(model, other.source, size)
        and other.source.route[..size] == fill.source.route[..size]
        and other.source.steps[..size] == fill.source.steps[..size]
    }
  }
}

// Writes entries that are all in the same optional groups. The target's groups are only made once
// the source's are known to be there.
fn write_run(edit code: Code, model: Model, screened: Screens, guide: Guide, run: [Entry]) {
  proved require every entry in run { shares_groups(model, run[0], entry) }
  claim extends(old code.body, code.body)
  claim every line: [u8] {
    if any_needs(model, guide, run, line) { adds(old code.body, code.body, line) }
  }

  var open_blocks = 0
  if run[0].outcome is :filled(fill) {
    groups = fill.source.optional_groups(model)
    for at, group in groups {
      invariant every done in groups[..at] {
        every line: [u8] {
          if is_group_check(model, guide, done.route, done.steps, line) {
            adds(old code.body, code.body, line)
          }
        }
      }

      is_required = guide.absence(group.route) == :is_error
      open_blocks += code.open_group(
        model,
        Place.of(model, "src", group),
        Position.of(model, group),
        is_required,
      )
    }

    for group in run[0].target.optional_groups(model) {
      code.line("if dst.{group.dotted()} == nil \{")
      code.allocate(model, Place.of(model, "dst", group))
      code.line("}")
    }
  }

  for at, entry in run {
    invariant every line: [u8] {
      if any_needs(model, guide, run[..at], line) { adds(old code.body, code.body, line) }
    }

    match entry.outcome {
      :filled(fill) => write_fill(edit code, model, screened, guide, entry.target, fill)
      :set(_) => {}  // It waits until its groups have been made.
      :unfilled(_) => code.line("// dst.{entry.target.dotted()} is left unfilled.")
    }
  }

  code.close_blocks(open_blocks)
}

fn write_fill(
  edit code: Code,
  model: Model,
  screened: Screens,
  guide: Guide,
  target: FieldPath,
  fill: Fill,
) {
  claim extends(old code.body, code.body)
  claim every line: [u8] {
    if checks.is_check(
      model,
      fill.conversion,
      source_value(model, fill.source.steps),
      paths.type_of(target),
      line,
    ) or screens_inside(model, guide, fill.source, line) {
      adds(old code.body, code.body, line)
    }
  }

  required = guide.required_inside(fill.source)
  for done, path in required {
    invariant extends(old code.body, code.body)
    invariant every earlier in required[..done] {
      every line: [u8] {
        every depth: Size {
          if checks.screens(model, source_value(model, earlier.steps), depth, line) {
            adds(old code.body, code.body, line)
          }
        }
      }
    }

    groups = path.optional_groups(model).filter(group => not group.encloses(fill.source))
    spec before = code.body
    layers = groups.flat_map(group => Place.of(model, "src", group).group_layers(model))
    for layer in layers {
      invariant extends(before, code.body)

      code.line("if {layer.is_there()} \{")
    }

    code.fail_if_any_missing(model, Place.of(model, "src", path), Position.of(model, path))
    code.close_blocks(layers.size)
  }

  at = Position.of(model, fill.source)
  if fill.conversion.passes_on_whole()
      and screened.record_in(model, fill.source.type_id()) is not none {
    code.screen(model, screened, Place.of(model, "src", fill.source), at)
  }

  code.convert(
    model,
    fill.conversion,
    Place.of(model, "dst", target),
    Place.of(model, "src", fill.source),
    at,
  )
}
