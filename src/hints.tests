fn name(record: Text, path: List<Text>) -> FieldName { FieldName { record, path } }

test "hints are read with their line numbers, past comments and blank lines" {
  expect parse("\u{feff}# v4\r\n\r\npair A.B.C=D.E  # moved\r\n\tskip A.Ç\ndrop D.F") == [
    Hint {
      line: 3,
      advice: :pair(Pair { target: name("A", ["B", "C"]), source: name("D", ["E"]) }),
    },
    Hint { line: 4, advice: :skip(name("A", ["Ç"])) },
    Hint { line: 5, advice: :drop(name("D", ["F"])) },
  ]
}

test "a mistake is reported with the form that was expected" {
  expect parse("\nskip A.B C") fails HintError { line: 2, message: "expected skip NewType.Field" }
  expect parse("drop A") fails HintError { line: 1, message: "expected Type.Field, but found A" }
  expect parse(each("drop A.", "drop .B", "pair A.B", "keep A.B", "=")) fails HintError {
    line: 1,
    ..,
  }
}

test "a string may hold anything that would end a word" {
  string = `"a # b = \" c\\"`
  [Hint { advice: :set(_, value), .. }] = parse("set A.B={string}# \"d") else panic("it's a set")
  expect value.written == string
  expect parse(
    each(`set A.B = "a # b`, `set A.B = "a\`, `set A.B = "a" "b"`, "set A.B =")
  ) fails HintError { line: 1, .. }
}

test "a set clashes with any other hint that names its field by the same path" {
  other = each("set A.B.C = 1", "default A.B.C = 1", "skip A.B.C", "pair A.B.C = D.E")
  expect parse(each("set A.B.C = 1\n{other}", "{other}\nset A.B.C = 1")) fails HintError {
    line: 2,
    message: "line 1 also decides B.C",
  }

  expect parse("set A.B.C = 1\ndrop A.B.C\nskip B.C").size == 3
}

test "a table needs no spaces, and its strings may hold its signs" {
  [Hint { advice: :recode(recode), .. }] =
    parse(`recode A.B=-1->-2,"a,b"->"->",X->Y else keep`) else panic("it's a recode")
  expect recode.replacements.map(each => "{each.from.written} {each.to.written}")
    == ["-1 -2", `"a,b" "->"`, "X Y"]
  expect recode.keeps_unlisted
}

test "a table that's malformed is an error" {
  rows = each("", "else keep", "1 -> 2,", ", 1 -> 2", "1 -> 2 3 -> 4", "1 -> 2 else", "1, 2 -> 3")
  expect parse("recode A.B = {rows}") fails HintError { line: 1, .. }
}

test "a recode clashes with a via, a set or another recode, but not with a plain pair" {
  recode = "recode A.B = 1 -> 2"
  other = each("pair A.B = C.D via f", "set A.B = 1", "recode A.B = 3 -> 4")
  expect parse(each("{recode}\n{other}", "{other}\n{recode}")) fails HintError { line: 2, .. }
  expect parse("{recode}\npair A.B = C.D").size == 2
}

const pieces: List<Text> = [
  "\"", "\\", "é", "#", "=", ",", "->", "-", " ", "0", "u", "x", "A", "else", "keep", "\r",
]

test "any mix of signs, quotes and escapes is one hint or an error on its line" (picks: List<u8>) {
  rest = picks.map(pick => pieces[pick % pieces.size]).join("")
  expect (parse("{each("set", "recode")} A.B = {rest}").size catch e { e.line }) == 1
}
