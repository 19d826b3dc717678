// Writes the Go file: a function that fills each planned struct, and an exported one for each root.
import unicode
import ./guide { Guide }
import ./model { Model, RecordPair }
import ./paths { FieldPath }
import ./plan { Converter, Entry, Fill }
import ./statements { Code, Place, Position }

// The first line of every file that this tool writes, in the form that Go's tools look for.
pub const marker = "// Code generated by invconv. DO NOT EDIT."

// A pair of structs that the user asked for, and the name of its exported function.
pub data Root { records: RecordPair, function_name: Text }

pub fn write(model: Model, roots: [Root], converters: [Converter]) -> Text {
  names = filler_names(model, roots, converters)
  var code = Code(names)
  for root in roots { write_root(edit code, model, root, names[root.records]) }
  for converter in converters {
    write_filler(edit code, model, converter, names[converter.records])
  }

  imports = code.imports.keys().sorted().join("\n")
  declaration = if imports.is_empty() { "" } else { "import (\n{imports}\n)\n" }
  "{marker}\n\npackage {model.output_name}\n\n{declaration}{code.body}"
}

// The package may hold other generated files, so a name that's in use gets a number.
fn filler_names(model: Model, roots: [Root], converters: [Converter]) -> Map<RecordPair, Text> {
  var taken = Set.of(model.output_declarations), names = Map<RecordPair, Text>()
  taken.extend(roots.map(root => root.function_name))
  for converter in converters {
    wanted = "fill{capitalized(model.types[converter.records.to].name)}"
    var name = copy wanted, number = 1
    while taken.has(name) {
      number += 1
      name = "{wanted}{number}"
    }

    taken.add(name)
    names[converter.records] = name
  }

  names
}

fn capitalized(name: Str) -> Text {
  var chars = name.char_list()
  if edit chars.get(0) is some(first) { first = unicode.upper_char(first) }
  chars.map(char => "{char}").join("")
}

fn write_root(edit code: Code, model: Model, root: Root, filler: Str) {
  from = code.spell(model, root.records.from)
  to = code.spell(model, root.records.to)
  code.line("""

    // {root.function_name} converts src, or fails with the path of a value that can't be converted.
    // It returns nil for nil. The result may share slices, maps and pointers with src.
    func {root.function_name}(src *{from}) (*{to}, error) \{
    if src == nil \{
    return nil, nil
    }
    dst := new({to})
    if err := {filler}(dst, src); err != nil \{
    return nil, err
    }
    return dst, nil
    }
    """)
}

fn write_filler(edit code: Code, model: Model, converter: Converter, name: Str) {
  from = code.spell(model, converter.records.from)
  to = code.spell(model, converter.records.to)
  code.line("\nfunc {name}(dst *{to}, src *{from}) (err error) \{")
  for run in converter.entries.chunks_by(entry => groups_of(model, entry)) {
    write_run(edit code, model, converter.guide, run)
  }

  code.line("return nil\n}")
}

// The optional groups around an entry's source and around its target.
fn groups_of(model: Model, entry: Entry) -> List<List<Text>> {
  :filled(fill) = entry.outcome else return []
  [
    fill.source.optional_groups(model).map(group => group.dotted()),
    entry.target.optional_groups(model).map(group => group.dotted()),
  ]
}

// Writes entries that are all in the same optional groups. The target's groups are only made once
// the source's are known to be there.
fn write_run(edit code: Code, model: Model, guide: Guide, run: [Entry]) {
  var open_blocks = 0
  if run[0].outcome is :filled(fill) {
    for group in fill.source.optional_groups(model) {
      if guide.absence(group.route) == :is_error {
        code.fail_if_missing(place("src", group).code, Position { format: group.dotted() })
      } else {
        code.line("if src.{group.dotted()} != nil \{")
        open_blocks += 1
      }
    }

    for group in run[0].target.optional_groups(model) {
      code.line("if dst.{group.dotted()} == nil \{")
      code.allocate(model, place("dst", group))
      code.line("}")
    }
  }

  for entry in run {
    match entry.outcome {
      :filled(fill) => write_fill(edit code, model, guide, entry.target, fill)
      :unfilled(_) => code.line("// dst.{entry.target.dotted()} is left unfilled.")
    }
  }

  for _ in 0..open_blocks { code.line("}") }
}

fn write_fill(edit code: Code, model: Model, guide: Guide, target: FieldPath, fill: Fill) {
  for path in guide.required_inside(fill.source) {
    groups = path.optional_groups(model).filter(group => not group.encloses(fill.source))
    for group in groups { code.line("if src.{group.dotted()} != nil \{") }
    code.fail_if_any_missing(model, place("src", path), Position { format: path.dotted() })
    for _ in groups { code.line("}") }
  }

  at = Position { format: fill.source.dotted() }
  code.convert(model, fill.conversion, place("dst", target), place("src", fill.source), at)
}

fn place(variable: Str, path: FieldPath) -> Place {
  Place { code: "{variable}.{path.dotted()}", type_id: path.type_id() }
}
