fn name(record: Text, path: List<Text>) -> FieldName { FieldName { record, path } }

test "hints are read with their line numbers, past comments and blank lines" {
  expect parse("\u{feff}# v4\r\n\r\npair A.B.C=D.E  # moved\r\n\tskip A.Ç\ndrop D.F") == [
    Hint {
      line: 3,
      advice: :pair(Pair { target: name("A", ["B", "C"]), source: name("D", ["E"]) }),
    },
    Hint { line: 4, advice: :skip(name("A", ["Ç"])) },
    Hint { line: 5, advice: :drop(name("D", ["F"])) },
  ]
}

test "a mistake is reported with the form that was expected" {
  expect parse("\nskip A.B C") fails HintError { line: 2, message: "expected skip NewType.Field" }
  expect parse("drop A") fails HintError { line: 1, message: "expected Type.Field, but found A" }
  expect parse(each("drop A.", "drop .B", "pair A.B", "keep A.B", "=")) fails HintError {
    line: 1,
    ..,
  }
}
