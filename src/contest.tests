// Each match is a target, a source and a score.
fn verdicts(matches: [(Size, Size, u8)]) -> List<Verdict> {
  var sorted = matches.map(((target, source, score)) => Match { target, source, score })
  sorted.sort_by(each => -Int(each.score))
  judge(sorted)
}

expect verdicts([]) == []

test "a field whose best match is taken gets its next best" {
  expect verdicts([(0, 0, 3), (1, 0, 2), (1, 1, 1)]) == [:chosen, :beaten, :chosen]
}

test "a tie on either side is left alone, and so are the weaker matches of its fields" {
  expect verdicts([(0, 0, 2), (0, 1, 2), (1, 1, 1)]) == [:tied, :tied, :beaten]
  expect verdicts([(0, 0, 2), (1, 0, 2), (1, 1, 1)]) == [:tied, :tied, :beaten]
}

test "a rival that's been beaten makes no tie" {
  expect verdicts([(0, 0, 3), (1, 0, 2), (1, 1, 2)]) == [:chosen, :beaten, :chosen]
}
