// Writes the values that hints give. They come last in a converter, when it's known which of the
// target's optional groups are there.
part of writer

fn write_values(edit code: Code, model: Model, converter: Converter) {
  claim extends(old code.body, code.body)

  for made in converter.made { make_group(edit code, model, made) }
  for entry in converter.entries {
    match entry.outcome {
      :set(_) => give(edit code, model, entry, [])
      :filled(fill) => {
        tests = missing_tests(model, converter.guide, fill)
        if not tests.is_empty() { give(edit code, model, entry, ["({tests.join(" || ")})"]) }
      }
      :unfilled(_) => {}
    }
  }
}

// What a converter would give if all of its sources were missing.
fn write_zeroer(edit code: Code, model: Model, converter: Converter) {
  claim extends(old code.body, code.body)

  routine = copy (code.routines.by_task.get(:zero(converter.records)) else return)
  to = code.spell(model, converter.records.to)
  code.line("\nfunc {routine.name}(dst *{to}) \{")
  for made in converter.made {
    if made.partner is none { make_group(edit code, model, made) }
  }

  for entry in converter.entries { give(edit code, model, entry, []) }
  code.line("}")
}

// If one of these passes, the source is missing. A struct's own pointers are left to its
// conversion.
fn missing_tests(model: Model, guide: Guide, fill: Fill) -> List<Text> {
  if fill.fallback is none and not zeros.is_in_zeroed_group(model, guide, fill.source) { return [] }
  var layers = layers_around(model, "src", fill.source)
  if fill.fallback is not none {
    layers.append(
      Place.of(model, "src", fill.source).layers(model, fill.conversion.lists_unwrapped())
    )
  }

  layers.map(layer => layer.is_missing())
}

// Gives a field its value, or a zeroed struct the values inside it, if its groups are there and the
// tests pass.
fn give(edit code: Code, model: Model, entry: Entry, tests: [Text]) {
  claim extends(old code.body, code.body)

  if entry.hinted_value() is some(value) {
    blocks = code.open_if(groups_are_there(model, "dst", entry.target) + tests)
    code.give(model, Place.of(model, "dst", entry.target), value)
    code.close_blocks(blocks)
  } else if entry.outcome is :filled(fill) {
    (from, to) = (fill.source.type_id(), entry.target.type_id())
    function = code.routines.zeroer(model, fill.conversion, from, to) else return
    blocks = code.open_if(groups_are_there(model, "dst", entry.target) + tests)
    code.zero(model, function, Place.of(model, "dst", entry.target), Position { format: "" })
    code.close_blocks(blocks)
  }
}

fn make_group(edit code: Code, model: Model, made: Made) {
  claim extends(old code.body, code.body)

  var tests = List<Text>()
  if made.partner is some(partner) {
    tests = groups_are_there(model, "src", partner)
    tests.append(Place.of(model, "src", partner).group_layers(model).map(layer => layer.is_there()))
  }

  tests.append(groups_are_there(model, "dst", made.group))
  tests.push("dst.{made.group.dotted()} == nil")
  blocks = code.open_if(tests)
  code.allocate(model, Place.of(model, "dst", made.group))
  code.close_blocks(blocks)
}

fn groups_are_there(model: Model, variable: Str, path: FieldPath) -> List<Text> {
  layers_around(model, variable, path).map(layer => layer.is_there())
}

fn layers_around(model: Model, variable: Str, path: FieldPath) -> List<Layer> {
  path.optional_groups(model)
    .flat_map(group => Place.of(model, variable, group).group_layers(model))
}
