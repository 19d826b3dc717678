// Scores every plausible match between some target and source fields, and has them judged.
part rounds_terms

import ./contest { Match, Verdict }
import ./conversions { Rules }
import ./evidence { Comparison, Evidence, could_match }
import ./index
import ./model { Constant, Function, Model }
import ./paths { FieldPath }

pub type Choice =
  | paired(FieldPath, Evidence)
  | too_close(List<FieldPath>)  // the sources that the user has to choose among
  | skipped
  | set(Constant)

pub spec fn offers(choice: Choice, source: FieldPath) -> Bool {
  choice is :paired(only, _) and only == source or choice is :too_close(all) and all.has(source)
}

pub fn Choice.sources(self) -> List<FieldPath> {
  claim every source: FieldPath { result.has(source) == offers(self, source) }

  match self {
    :paired(source, _) => [source]
    :too_close(sources) => sources
    :skipped | :set(_) => []
  }
}

pub data Decision { target: FieldPath, choice: Choice }

pub data Fields { targets: List<FieldPath> = [], sources: List<FieldPath> = [] }
pub data Round { decisions: List<Decision>, spare: Fields }

data Weight { score: u8, evidence: Evidence }
data Candidate { entry: Match, evidence: Evidence }

// Lets all of these fields compete. Those that are neither paired nor tied are spare.
pub fn hold(model: Model, functions: [Function], fields: Fields, how: Comparison) -> Round {
  spec lineup = Lineup { model, functions, fields, how }

  // **No tie is broken.**
  claim lineup.breaks_no_tie(result.decisions)

  claim result.decisions.all(decision => decision.choice is not :set(_))

  // **A clear winner is always paired.**
  claim every target in 0..fields.targets.size {
    every source in 0..fields.sources.size {
      if lineup.is_clear(target, source) {
        pairs(result.decisions, fields.targets[target], fields.sources[source])
      }
    }
  }

  var candidates = find_candidates(model, functions, fields, how)
  candidates.sort_by(candidate => -Int(candidate.entry.score))
  prove lineup.gives(candidates)
  verdicts = contest.judge(candidates.map(candidate => candidate.entry))
  round = settle(fields, candidates, verdicts)

  prove every at, each in candidates {
    if verdicts[at] != :beaten {
      lineup.stands(round.decisions, each.entry.target, each.entry.source)
    }
  }

  prove every at, each in candidates {
    every i, rival in candidates {
      if verdicts[at] == :chosen and i != at and rival.entry.score >= each.entry.score {
        (rival.entry.target != each.entry.target
            or lineup.has_better_target(round.decisions, rival.entry.target, rival.entry.source))
          and (rival.entry.source != each.entry.source
            or lineup.has_better_source(round.decisions, rival.entry.target, rival.entry.source))
      }
    }
  }

  prove every at, each in candidates {
    if verdicts[at] == :chosen {
      lineup.has_no_equal(round.decisions, each.entry.target, each.entry.source)
    }
  }

  prove every at, each in candidates {
    if lineup.is_clear(each.entry.target, each.entry.source) { verdicts[at] == :chosen }
  }

  round
}

// Turns the verdicts on matches into a decision for each target.
fn settle(fields: Fields, candidates: [Candidate], verdicts: [Verdict]) -> Round {
  proved require verdicts.size == candidates.size
  proved require every each in candidates {
    each.entry.target < fields.targets.size and each.entry.source < fields.sources.size
  }

  proved require every i in 0..candidates.size {
    every j in 0..candidates.size {
      if verdicts[i] == :chosen
          and i != j
          and candidates[i].entry.target == candidates[j].entry.target {
        verdicts[j] == :beaten
      }
    }
  }

  claim result.decisions.all(decision => decision.choice is not :set(_))
  claim every at, each in candidates {
    if verdicts[at] != :beaten {
      result.decisions.any(
        decision => decision.target == fields.targets[each.entry.target]
          and offers(decision.choice, fields.sources[each.entry.source])
      )
    }
  }

  claim every at, each in candidates {
    if verdicts[at] == :chosen {
      pairs(result.decisions, fields.targets[each.entry.target], fields.sources[each.entry.source])
    }
  }

  claim every decision in result.decisions {
    if decision.choice is :paired(source, _) {
      any at in 0..candidates.size {
        verdicts[at] == :chosen
          and decision.target == fields.targets[candidates[at].entry.target]
          and source == fields.sources[candidates[at].entry.source]
      }
    }
  }

  var choices = Map<Size, Choice>(), held_sources = Set<Size>()
  for at, candidate in candidates {
    invariant every i, each in candidates[..at] {
      if verdicts[i] != :beaten {
        choices.get(each.entry.target) is some(choice)
          and offers(choice, fields.sources[each.entry.source])
          and (choice is :paired(_, _)) == (verdicts[i] == :chosen)
      }
    }

    invariant every target, _ in choices {
      any i in 0..at {
        candidates[i].entry.target == target and verdicts[i] != :beaten
      }
    }

    if verdicts[at] == :beaten { continue }
    source = fields.sources[candidate.entry.source]
    held_sources.add(candidate.entry.source)
    if verdicts[at] == :chosen {
      choices[candidate.entry.target] = :paired(copy source, candidate.evidence)
    } else if edit choices.get_or_insert(candidate.entry.target, :too_close([]))
        is :too_close(rivals) {
      rivals.push(copy source)
    }
  }

  var round = Round { decisions: [], spare: Fields {} }
  for at, target in fields.targets {
    invariant every done in 0..at {
      if choices.get(done) is some(choice) {
        round.decisions.any(each => each.target == fields.targets[done] and each.choice == choice)
      }
    }

    if choices.get(at) is some(choice) {
      round.decisions.push(Decision { target, choice })
    } else {
      round.spare.targets.push(target)
    }
  }

  for at, source in fields.sources {
    if not held_sources.has(at) { round.spare.sources.push(source) }
  }

  round
}

// Returns none if there's no reason to pair the two fields.
fn weigh(
  model: Model,
  functions: [Function],
  how: Comparison,
  target: FieldPath,
  source: FieldPath,
) -> Weight? {
  claim if result is not none { could_match(model, how, target, source) }

  found = try evidence.compare(model, how, target, source)

  // Types only choose between matches that are otherwise equal. So when the best match can't be
  // converted, it's refused, and a worse one doesn't take its place.
  score = found.rank * 2 + if converts(model, functions, source, target) { 1 } else { 0 }
  Weight { score, evidence: found }
}

fn find_candidates(
  model: Model,
  functions: [Function],
  fields: Fields,
  how: Comparison,
) -> List<Candidate> {
  spec lineup = Lineup { model, functions, fields, how }
  claim every candidate in result { is_real(lineup, candidate) }

  claim result.all_distinct(each => (each.entry.target, each.entry.source))

  // **The index hides no rival.** It finds all that comparing every two fields would.
  claim every target in 0..fields.targets.size {
    every source in 0..fields.sources.size {
      if lineup.weight(target, source) is not none { lists(result, target, source) }
    }
  }

  likely_sources = index.find_likely(model, fields, how)
  var candidates = List<Candidate>()
  for target_at, target in fields.targets {
    invariant every candidate in candidates { is_real(lineup, candidate) }
    invariant every each in candidates { each.entry.target < target_at }
    invariant every done in 0..target_at {
      every source in 0..fields.sources.size {
        if lineup.weight(done, source) is not none { lists(candidates, done, source) }
      }
    }

    likely = likely_sources[target_at].keys().sorted()
    prove every source in 0..fields.sources.size {
      if lineup.weight(target_at, source) is not none { likely.has(source) }
    }

    spec earlier = candidates
    for at, source_at in likely {
      invariant earlier.is_prefix_of(candidates)
      invariant every each in candidates {
        each.entry.target < target_at
          or each.entry.target == target_at and likely[..at].has(each.entry.source)
      }

      invariant candidates.all_distinct(each => (each.entry.target, each.entry.source))
      invariant every candidate in candidates { is_real(lineup, candidate) }
      invariant every source in likely[..at] {
        if lineup.weight(target_at, source) is not none { lists(candidates, target_at, source) }
      }

      weight = weigh(model, functions, how, target, fields.sources[source_at]) else continue
      entry = Match { target: target_at, source: source_at, score: weight.score }
      candidates.push(Candidate { entry, evidence: weight.evidence })
    }
  }

  candidates
}

fn converts(model: Model, functions: [Function], source: FieldPath, target: FieldPath) -> Bool {
  rules = Rules { functions: copy functions }
  _ = conversions.step_for_values(model, source.type_id(), target.type_id(), rules) catch _ {
    return false
  }

  true
}
