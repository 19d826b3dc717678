// Chooses among the possible matches between target and source fields, and never breaks a tie.

// The fields are known by their numbers. A higher score is a better match.
pub data Match { target: Size, source: Size, score: u8 }

pub type Verdict = chosen | tied | beaten

pub spec fn are_rivals(a: Match, b: Match) -> Bool { a.target == b.target or a.source == b.source }

// Gives the verdict on each match, which are in order with the best first. A tie holds all of its
// fields back from weaker matches too, since the user may yet choose any of them.
pub fn judge(matches: [Match]) -> List<Verdict> {
  proved require every i in 0..matches.size {
    every j in 0..i { matches[j].score >= matches[i].score }
  }

  claim result.size == matches.size

  // A match is beaten exactly when a better rival is still standing.
  claim every i in 0..matches.size {
    (result[i] == :beaten) == any j in 0..matches.size {
      are_rivals(matches[i], matches[j])
        and matches[j].score > matches[i].score
        and result[j] != :beaten
    }
  }

  // **No guessing.** Every rival of a chosen match has been beaten, so no field is chosen twice.
  claim every i in 0..matches.size {
    every j in 0..matches.size {
      if result[i] == :chosen and i != j and are_rivals(matches[i], matches[j]) {
        result[j] == :beaten
      }
    }
  }

  // The user is only asked when a rival that's just as good is standing too.
  claim every i in 0..matches.size {
    if result[i] == :tied {
      any j in 0..matches.size {
        i != j
          and are_rivals(matches[i], matches[j])
          and matches[j].score == matches[i].score
          and result[j] == :tied
      }
    }
  }

  var verdicts = List<Verdict>()

  // For each field, the first match that's standing with it.
  var by_target = Map<Size, Size>(), by_source = Map<Size, Size>()
  for at, each in matches {
    invariant verdicts.size == at
    invariant every field, i in by_target {
      i < at and matches[i].target == field and verdicts[i] != :beaten
    }

    invariant every field, i in by_source {
      i < at and matches[i].source == field and verdicts[i] != :beaten
    }

    invariant every i in 0..at {
      if verdicts[i] != :beaten {
        by_target.get(matches[i].target) is some(t)
          and matches[t].score == matches[i].score
          and (t == i or verdicts[t] == :tied and verdicts[i] == :tied)
      }
    }

    invariant every i in 0..at {
      if verdicts[i] != :beaten {
        by_source.get(matches[i].source) is some(s)
          and matches[s].score == matches[i].score
          and (s == i or verdicts[s] == :tied and verdicts[i] == :tied)
      }
    }

    invariant every i in 0..at {
      if verdicts[i] == :tied {
        any j in 0..at {
          i != j
            and are_rivals(matches[i], matches[j])
            and matches[j].score == matches[i].score
            and verdicts[j] == :tied
        }
      }
    }

    target_rival = by_target.get(each.target)
    source_rival = by_source.get(each.source)
    if target_rival is some(t) and matches[t].score > each.score
        or source_rival is some(s) and matches[s].score > each.score {
      verdicts.push(:beaten)
      continue
    }

    verdicts.push(if target_rival is none and source_rival is none { :chosen } else { :tied })
    if target_rival is some(t) { verdicts[t] = :tied } else { by_target[each.target] = at }
    if source_rival is some(s) { verdicts[s] = :tied } else { by_source[each.source] = at }
  }

  verdicts
}
