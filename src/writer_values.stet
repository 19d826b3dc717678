// Writes the values that hints give. They come last in a converter, when it's known which of the
// target's optional groups are there.
part of writer

fn write_values(edit code: Code, model: Model, converter: Converter) {
  claim extends(old code.body, code.body)

  for made in converter.made { make_group(edit code, model, made) }
  for entry in converter.entries {
    value = entry.hinted_value() else continue
    var tests = groups_are_there(model, "dst", entry.target)
    if entry.outcome is :filled(fill) { tests.push(is_missing(model, fill.source) else continue) }
    blocks = code.open_if(tests)
    code.give(model, place("dst", entry.target), value)
    code.close_blocks(blocks)
  }
}

// The test for a source that's nil or in a missing group, if it could be either.
fn is_missing(model: Model, source: FieldPath) -> Text? {
  nilable = source.optional_groups(model).map(group => place("src", group).code)
    + place("src", source).nilable_layers(model)
  if nilable.is_empty() { return none }
  "({nilable.map(each => "{each} == nil").join(" || ")})"
}

fn make_group(edit code: Code, model: Model, made: Made) {
  claim extends(old code.body, code.body)

  var tests = List<Text>()
  if made.partner is some(partner) {
    tests = groups_are_there(model, "src", partner)
    if model.shape(partner.type_id()) is :pointer(_) { tests.push("src.{partner.dotted()} != nil") }
  }

  tests.append(groups_are_there(model, "dst", made.group))
  tests.push("dst.{made.group.dotted()} == nil")
  blocks = code.open_if(tests)
  code.allocate(model, place("dst", made.group))
  code.close_blocks(blocks)
}

fn groups_are_there(model: Model, variable: Str, path: FieldPath) -> List<Text> {
  path.optional_groups(model).map(group => "{variable}.{group.dotted()} != nil")
}
