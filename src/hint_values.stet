// Checks the values that a hint gives against the field that it names.
import ./conversions { Row, Rules, Table }
import ./hints { HintError, Recode }
import ./lookup { Mark }
import ./model { Constant, Model, Scalar, TypeId }
import ./paths { FieldPath }
import ./values { Literal, ValueError }

// Finds the mistakes in a `recode` that don't depend on the source.
pub fn check_replacements(model: Model, recode: Recode, mark: Mark) {
  var listed = Map<Scalar, Text>()
  for each in recode.replacements {
    _ = for_target(model, mark, each.to)
    written = each.from.written
    value = each.from.scalar else (model.from_constants.get(written) else continue).value
    if listed.get(value) is some(first) {
      fail HintError { line: mark.line, message: "{written} is already listed, as {first}" }
    }

    listed[value] = written
  }
}

pub spec fn lists_rows(model: Model, recode: Recode, rows: [Row]) -> Bool {
  rows.size == recode.replacements.size and every at, row in rows {
    values.stands_for(recode.replacements[at].from, model.from_constants, row.from)
      and values.stands_for(recode.replacements[at].to, model.to_constants, row.to)
  }
}

pub fn table_for(model: Model, recode: Recode, mark: Mark, source: FieldPath) -> Table {
  claim if succeeds {
    lists_rows(model, recode, result.rows) and result.keeps_unlisted == recode.keeps_unlisted
  }

  from = scalar_type(model, source, mark.line)
  to = scalar_type(model, mark.path, mark.line)
  rows = recode.replacements.map(each => Row {
    from: value_of(model, model.from_constants, each.from, from, mark.line),
    to: for_target(model, mark, each.to),
  })

  if recode.keeps_unlisted {
    _ = conversions.find(model, from, to, Rules {}) catch refusal {
      fail HintError {
        line: mark.line,
        message: "else keep can't carry {model.label(from)} over to {model.label(to)}: "
          + refusal.explanation(),
      }
    }
  }

  Table { rows, keeps_unlisted: recode.keeps_unlisted }
}

// The value that a hint gives the target at `mark`.
pub fn for_target(model: Model, mark: Mark, literal: Literal) -> Constant {
  claim if succeeds { values.stands_for(literal, model.to_constants, result) }
  claim if succeeds {
    values.scalar_in(model, mark.path.type_id()) is some(id)
      and values.holds(model.shape(id), result.value)
  }

  id = scalar_type(model, mark.path, mark.line)
  if id != mark.path.type_id() and not model.types[id].is_nameable {
    fail HintError { line: mark.line, message: "the output package can't name {model.label(id)}" }
  }

  value_of(model, model.to_constants, literal, id, mark.line)
}

fn value_of(
  model: Model,
  constants: Map<Text, Constant>,
  literal: Literal,
  id: TypeId,
  line: Int,
) -> Constant {
  values.resolve(model, constants, literal, id) catch ValueError(e) {
    fail HintError { line, message: e.message }
  }
}

fn scalar_type(model: Model, path: FieldPath, line: Int) -> TypeId {
  values.scalar_in(model, path.type_id()) else fail HintError {
    line,
    message: "{path.dotted()} has type {model.label(path.type_id())}, "
      + "which isn't a string, a number, a bool or a pointer to one",
  }
}
