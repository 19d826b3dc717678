// The hints that give values, checked against the fields that they name.
part of guide

// The value that a hint gives the target at `mark`.
fn new_value(model: Model, mark: Mark, literal: Literal) -> Constant {
  claim if succeeds { values.stands_for(literal, model.to_constants, result) }

  id = scalar_type(model, mark.path, mark.line)
  if id != mark.path.type_id() and not model.types[id].is_nameable {
    fail HintError { line: mark.line, message: "the output package can't name {model.label(id)}" }
  }

  values.resolve(model, model.to_constants, literal, id) catch ValueError(e) {
    fail HintError { line: mark.line, message: e.message }
  }
}

fn scalar_type(model: Model, path: FieldPath, line: Int) -> TypeId {
  values.scalar_in(model, path.type_id()) else fail HintError {
    line,
    message: "{path.dotted()} has type {model.label(path.type_id())}, "
      + "which isn't a string, a number, a bool or a pointer to one",
  }
}
