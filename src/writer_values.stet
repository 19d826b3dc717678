// Writes the values that hints give. They come last in a converter, when it's known which of the
// target's optional groups are there.
part of writer

fn write_values(edit code: Code, model: Model, converter: Converter) {
  claim extends(old code.body, code.body)

  for made in converter.made { make_group(edit code, model, made) }
  for entry in converter.entries {
    :set(value) = entry.outcome else continue
    blocks = code.open_if(groups_are_there(model, "dst", entry.target))
    code.give(model, place("dst", entry.target), value)
    code.close_blocks(blocks)
  }
}

fn make_group(edit code: Code, model: Model, made: Made) {
  claim extends(old code.body, code.body)

  var tests = List<Text>()
  if made.partner is some(partner) {
    tests = groups_are_there(model, "src", partner)
    if model.shape(partner.type_id()) is :pointer(_) { tests.push("src.{partner.dotted()} != nil") }
  }

  tests.append(groups_are_there(model, "dst", made.group))
  tests.push("dst.{made.group.dotted()} == nil")
  blocks = code.open_if(tests)
  code.allocate(model, place("dst", made.group))
  code.close_blocks(blocks)
}

fn groups_are_there(model: Model, variable: Str, path: FieldPath) -> List<Text> {
  path.optional_groups(model).map(group => "{variable}.{group.dotted()} != nil")
}
